// What's on the screen.
import ./app { Pane }
import ./geometry { Rect }

pub data Placement { rect: Rect, item: Text = "" }

// A pane that's none is waiting offscreen.
pub data Layout {
  list: Placement? = none,
  detail: Placement? = none,
  supporting: Placement? = none,
}

// Returns none if the pane is offscreen.
pub fn Layout.get(self, pane: Pane) -> read Placement? {
  match pane {
    :list => @list
    :detail => @detail
    :supporting => @supporting
  }
}

internal fn Layout.set(edit self, pane: Pane, take placement: Placement?) {
  match pane {
    :list => @list = placement
    :detail => @detail = placement
    :supporting => @supporting = placement
  }
}
