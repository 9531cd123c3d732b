// The screen as the caller describes it.
import ./geometry { Axis, Length, Position, Rect, Span, rect_of }
import ./track { Track }

// A vertical hinge is a book's, and a horizontal one is a laptop's.
pub type Orientation = vertical | horizontal

// A hinge runs all the way across the screen, and hides what's under its thickness. One with no
// thickness is a fold. It may be partly or wholly outside the screen.
pub data Hinge { orientation: Orientation, start: Position, thickness: Length = 0 }

pub fn Hinge.vertical(left: Position, width: Length = 0) -> Hinge {
  Hinge { orientation: :vertical, start: left, thickness: width }
}

pub fn Hinge.horizontal(top: Position, height: Length = 0) -> Hinge {
  Hinge { orientation: :horizontal, start: top, thickness: height }
}

// The axis that this hinge cuts in two.
fn Hinge.axis(self) -> Axis {
  match @orientation {
    :vertical => :x
    :horizontal => :y
  }
}

// The margins that panes keep out of, such as a status bar.
pub data Insets { left: Length = 0, top: Length = 0, right: Length = 0, bottom: Length = 0 }

// The reading direction. From right to left, the list is on the right.
pub type Direction = left_to_right | right_to_left

pub data Screen {
  width: Length,
  height: Length,
  hinges: List<Hinge> = [],
  insets: Insets = Insets {},
  direction: Direction = :left_to_right,
}

// Returns the rectangles that the hinges and insets leave, row by row from the top left.
pub fn Screen.regions(self) -> List<Rect> {
  columns = @track(:x).pieces
  @track(:y).pieces.flat_map(row => columns.map(column => rect_of(column, row)))
}

internal fn Screen.track(self, axis: Axis, is_mirrored: Bool = false) -> Track {
  bounds = @bounds(axis)
  hinges = @hinges.filter(hinge => hinge.axis() == axis)
  Track.new(bounds, hinges.map(hinge => {
    span = bounds.clip(hinge.start, hinge.start + hinge.thickness)
    if is_mirrored { bounds.mirror(span) } else { span }
  }))
}

// What's between the insets, which is empty if they meet.
fn Screen.bounds(self, axis: Axis) -> Span {
  (start, end) = match axis {
    :x => (@insets.left, @width - @insets.right)
    :y => (@insets.top, @height - @insets.bottom)
  }

  Span { start, end: max(start, end) }
}
