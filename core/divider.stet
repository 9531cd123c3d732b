// The line between two panes, as a caller sees it.
import ./app { Pane }
import ./geometry { Length, Rect }
import ./screen { Orientation }

// The pane is the list or the supporting pane, and the rectangle is the gap. The divider can be
// dragged from lowest to highest, while the other one is held still.
pub data Divider {
  pane: Pane,
  orientation: Orientation,
  rect: Rect,
  lowest: Length,
  highest: Length,
}

// This is the left or the top edge, whichever way the screen is read.
pub fn Divider.position(self) -> Length {
  match @orientation {
    :vertical => @rect.left
    :horizontal => @rect.top
  }
}
