// The screen as the caller describes it.
import ./geometry { Axis, Length, Position, Rect, Span, rect_of }
import ./track { Track, hide_all }

// A vertical hinge is a book's, and a horizontal one is a laptop's.
pub type Orientation = vertical | horizontal

// A hinge runs all the way across the screen, and hides what's under its thickness. One with no
// thickness is a fold. It may be partly or wholly outside the screen.
pub data Hinge { orientation: Orientation, start: Position, thickness: Length = 0 }

pub fn Hinge.vertical(left: Position, width: Length = 0) -> Hinge {
  Hinge { orientation: :vertical, start: left, thickness: width }
}

pub fn Hinge.horizontal(top: Position, height: Length = 0) -> Hinge {
  Hinge { orientation: :horizontal, start: top, thickness: height }
}

// The axis that this hinge cuts in two.
internal fn Hinge.axis(self) -> Axis {
  match @orientation {
    :vertical => :x
    :horizontal => :y
  }
}

// The margins that panes keep out of, such as a status bar.
pub data Insets { left: Length = 0, top: Length = 0, right: Length = 0, bottom: Length = 0 }

// The reading direction. From right to left, the list is on the right.
pub type Direction = left_to_right | right_to_left

pub data Screen {
  width: Length,
  height: Length,
  hinges: List<Hinge> = [],
  insets: Insets = Insets {},
  direction: Direction = :left_to_right,
}

// Returns the rectangles that the hinges and insets leave, row by row from the top left.
pub fn Screen.regions(self) -> List<Rect> {
  columns = @track(:x).pieces
  @track(:y).pieces.flat_map(row => columns.map(column => rect_of(column, row)))
}

internal fn Screen.track(self, axis: Axis, is_mirrored: Bool = false) -> Track {
  claim @has_track(result, axis, is_mirrored)

  bounds = @bounds(axis)
  spans = @hinge_spans(axis)
  if not is_mirrored { return Track.new(bounds, spans) }

  mirrored = spans.map(span => bounds.mirror(span))
  track = Track.new(bounds, mirrored)
  prove if track.pieces.is_empty() { hide_all(spans, bounds.start, bounds.end) } by {
    prove every point in bounds.start..bounds.end {
      any span in spans { span.start <= point < span.end }
    } by {
      prove any span in mirrored {
        span.start <= bounds.start + bounds.end - 1 - point < span.end
      }
    }
  }

  track
}

// Returns what each hinge that cuts this axis hides of it.
fn Screen.hinge_spans(self, axis: Axis) -> List<Span> {
  bounds = @bounds(axis)
  hinges = @hinges.filter(hinge => hinge.axis() == axis)
  hinges.map(hinge => bounds.clip(hinge.start, hinge.start + hinge.thickness))
}

// Whether no hinge touches a piece of the track, which is empty only if hinges hide the whole axis.
internal spec fn Screen.has_track(self, track: Track, axis: Axis, is_mirrored: Bool) -> Bool {
  bounds = @bounds(axis)
  track.bounds == bounds
    and (every piece in track.pieces {
      if is_mirrored {
        @is_clear(
          axis,
          bounds.start + bounds.end - piece.end,
          bounds.start + bounds.end - piece.start,
        )
      } else {
        @is_clear(axis, piece.start, piece.end)
      }
    })
    and if track.pieces.is_empty() {
      every point in bounds.start..bounds.end { not @is_clear(axis, point, point + 1) }
    }
}

internal spec fn Screen.is_clear(self, axis: Axis, start: Int, end: Int) -> Bool {
  every hinge in @hinges {
    if hinge.axis() == axis { end <= hinge.start or hinge.start + hinge.thickness <= start }
  }
}

// What's between the insets, which is empty if they meet.
internal fn Screen.bounds(self, axis: Axis) -> Span {
  (start, end) = match axis {
    :x => (@insets.left, @width - @insets.right)
    :y => (@insets.top, @height - @insets.bottom)
  }

  Span { start, end: max(start, end) }
}
