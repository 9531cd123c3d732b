// What a user would see change between two layouts.
import ./app { Pane }
import ./layout { Layout, Placement }

// A pane that stays on the screen may have several changes. It moves if its position or its size
// changes, floats if it becomes a sheet, and docks if it stops being one.
pub type Change =
  | appears(Pane)
  | disappears(Pane)
  | moves(Pane)
  | changes_item(Pane)
  | floats(Pane)
  | docks(Pane)

Change is Shown {
  fn text(self) -> Text {
    match self {
      :appears(pane) => "{pane.name} appears"
      :disappears(pane) => "{pane.name} disappears"
      :moves(pane) => "{pane.name} moves"
      :changes_item(pane) => "{pane.name} shows another item"
      :floats(pane) => "{pane.name} becomes a sheet"
      :docks(pane) => "{pane.name} stops being a sheet"
    }
  }
}

// Returns the changes in the order of their panes. There are none if the layouts look the same.
pub fn between(from: Layout, to: Layout) -> List<Change> {
  pane_changes(:list, from.list, to.list)
    + pane_changes(:detail, from.detail, to.detail)
    + pane_changes(:supporting, from.supporting, to.supporting)
}

fn pane_changes(pane: Pane, from: Placement?, to: Placement?) -> List<Change> {
  before = from else return if to is none { [] } else { [:appears(pane)] }
  after = to else return [:disappears(pane)]

  // A change between tiled and stacked shows only in the rectangles, so it isn't one of its own.
  var changes = List<Change>()
  if before.rect != after.rect { changes.push(:moves(pane)) }
  if before.item != after.item { changes.push(:changes_item(pane)) }
  if before.mode != :sheet and after.mode == :sheet { changes.push(:floats(pane)) }
  if before.mode == :sheet and after.mode != :sheet { changes.push(:docks(pane)) }
  changes
}
