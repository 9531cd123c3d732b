// The sizes that a user has dragged panes to. The caller keeps them, and passes them to each call.
import ./app { Pane }
import ./geometry { Axis, Length }

// A size doesn't count what a hinge hides. To forget one, set it to none.
pub data Sizes {
  list_width: Length? = none,
  list_height: Length? = none,
  supporting_width: Length? = none,
  supporting_height: Length? = none,
}

// The detail pane has no size of its own, and takes what the others leave.
internal fn Sizes.get(self, pane: Pane, axis: Axis) -> Length? {
  match pane {
    :list => if axis == :x { @list_width } else { @list_height }
    :detail => none
    :supporting => if axis == :x { @supporting_width } else { @supporting_height }
  }
}

internal fn Sizes.and_size(self, pane: Pane, axis: Axis, size: Length) -> Sizes {
  require pane != :detail

  match (pane, axis) {
    (:list, :x) => Sizes { ..self, list_width: size }
    (:list, :y) => Sizes { ..self, list_height: size }
    (_, :x) => Sizes { ..self, supporting_width: size }
    (_, :y) => Sizes { ..self, supporting_height: size }
  }
}
