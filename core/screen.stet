// The screen as the caller describes it.
import ./geometry { Axis, Length, Position, Rect, Span, rect_of }
import ./rules { are_in_reading_order, count_visible, is_hidden, is_in_the_clear, is_within }
import ./track { Track, is_between }

// A vertical hinge is a book's, and a horizontal one is a laptop's.
pub type Orientation = vertical | horizontal

// A hinge runs all the way across the screen, and hides what's under its thickness. One with no
// thickness is a fold. It may be partly or wholly outside the screen.
pub data Hinge { orientation: Orientation, start: Position, thickness: Length = 0 }

pub fn Hinge.vertical(left: Position, width: Length = 0) -> Hinge {
  Hinge { orientation: :vertical, start: left, thickness: width }
}

pub fn Hinge.horizontal(top: Position, height: Length = 0) -> Hinge {
  Hinge { orientation: :horizontal, start: top, thickness: height }
}

// The axis that this hinge cuts in two.
internal fn Hinge.axis(self) -> Axis {
  match @orientation {
    :vertical => :x
    :horizontal => :y
  }
}

// The margins that panes keep out of, such as a status bar.
pub data Insets { left: Length = 0, top: Length = 0, right: Length = 0, bottom: Length = 0 }

// The reading direction. From right to left, the list is on the right.
pub type Direction = left_to_right | right_to_left

pub data Screen {
  width: Length,
  height: Length,
  hinges: List<Hinge> = [],
  insets: Insets = Insets {},
  direction: Direction = :left_to_right,
}

// Returns the rectangles that the hinges and insets leave, row by row from the top left.
pub fn Screen.regions(self) -> List<Rect> {
  claim every region in result { is_in_the_clear(region, self) }

  // Each is as large as it could be, and none is left out.
  claim every rect: Rect {
    if is_in_the_clear(rect, self) {
      any region in result { is_within(rect, region) }
    }
  }

  claim are_in_reading_order(result)

  columns = @track(:x)
  rows = @track(:y)
  prove every rect: Rect {
    if is_in_the_clear(rect, self) { columns.holds(rect.along(:x)) and rows.holds(rect.along(:y)) }
  }

  var regions = List<Rect>()
  for at, row in rows.pieces {
    invariant every region in regions {
      is_in_the_clear(region, self) and any done in rows.pieces[..at] { region.bottom == done.end }
    }

    invariant every done in rows.pieces[..at] {
      every column in columns.pieces { regions.has(rect_of(column, done)) }
    }

    regions.append(columns.pieces.map(column => rect_of(column, row)))
  }

  regions
}

internal fn Screen.track(self, axis: Axis, is_mirrored: Bool = false) -> Track {
  claim @has_track(result, axis, is_mirrored)

  bounds = @bounds(axis)
  spans = @hinge_spans(axis)
  if not is_mirrored { return Track.new(bounds, spans) }

  mirrored = spans.map(span => bounds.mirror(span))
  prove every span: Span {
    if span.start < span.end and bounds.contains(span) and @is_clear(axis, bounds.mirror(span)) {
      is_between(span, mirrored)
    }
  }

  Track.new(bounds, mirrored)
}

// Returns what each hinge that cuts this axis hides of it.
fn Screen.hinge_spans(self, axis: Axis) -> List<Span> {
  bounds = @bounds(axis)
  hinges = @hinges.filter(hinge => hinge.axis() == axis)
  hinges.map(hinge => bounds.clip(hinge.start, hinge.start + hinge.thickness))
}

// Whether the track's pieces hold just those spans that no hinge hides or cuts.
internal spec fn Screen.has_track(self, track: Track, axis: Axis, is_mirrored: Bool) -> Bool {
  bounds = @bounds(axis)
  track.bounds == bounds and every span: Span {
    if span.start < span.end and bounds.contains(span) {
      track.holds(span) == @is_clear(axis, if is_mirrored { bounds.mirror(span) } else { span })
    }
  }
}

internal spec fn Screen.is_clear(self, axis: Axis, span: Span) -> Bool {
  every hinge in @hinges {
    if hinge.axis() == axis {
      span.end <= hinge.start or hinge.start + hinge.thickness <= span.start
    }
  }
}

// A track shows as many units of a span as the hinges leave of it on the screen.
internal proof fn track_counts_what_is_visible(
  screen: Screen,
  track: Track,
  axis: Axis,
  is_mirrored: Bool,
  span: Span,
) {
  require screen.has_track(track, axis, is_mirrored), track.bounds.contains(span)

  spec orientation = if axis == :x { Orientation.vertical } else { :horizontal }
  spec real = if is_mirrored { track.bounds.mirror(span) } else { span }
  claim track.count_shown(span.start, span.end)
    == count_visible(screen, orientation, real.start, real.end)

  decreases span.length()

  if span.start < span.end {
    track_counts_what_is_visible(screen, track, axis, is_mirrored, Span {
      ..span,
      end: span.end - 1,
    })

    last = Span { ..span, start: span.end - 1 }
    at = if is_mirrored { real.start } else { last.start }
    prove track.shows(last.start) == track.holds(last)
    prove track.shows(last.start) == not is_hidden(screen, orientation, at)
  }
}

// What's between the insets, which is empty if they meet.
internal fn Screen.bounds(self, axis: Axis) -> Span {
  (start, end) = match axis {
    :x => (@insets.left, @width - @insets.right)
    :y => (@insets.top, @height - @insets.bottom)
  }

  Span { start, end: max(start, end) }
}
