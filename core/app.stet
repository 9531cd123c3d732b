// An app's panes, and what each one needs.
import ./geometry { Axis, Length }

// Panes that are on screen together are always in this order.
pub type Pane = list | detail | supporting

// What a pane does when there's no room for it beside the others. One that stacks shares a column
// with the detail pane. One that floats gives way to those that don't, and is a sheet over them
// while it's current.
pub type WhenCrowded = hide | stack | float

pub data Needs {
  min_width: Length = 0,
  min_height: Length = 0,
  // The size that the pane grows to when it shares a region. With none, it takes what's left.
  preferred_width: Length? = none,
  preferred_height: Length? = none,
  // Whether the pane may lie across a hinge or a fold.
  may_straddle: Bool = false,
  when_crowded: WhenCrowded = :hide,
  // Whether the pane stays offscreen until the history has a visit to it, even if there's room.
  waits_for_visit: Bool = false,
}

// Even a pane that asks for nothing needs one unit, or it couldn't be seen.
internal fn Needs.minimum(self, axis: Axis) -> Length {
  max(1, if axis == :x { @min_width } else { @min_height })
}

// A preferred size that's below the minimum counts as the minimum.
internal fn Needs.preferred(self, axis: Axis) -> Length? {
  preferred = if axis == :x { @preferred_width } else { @preferred_height }
  max(try preferred, @minimum(axis))
}

// Every app has a detail pane, which holds its main content.
pub data App {
  list: Needs? = none,
  detail: Needs,
  supporting: Needs? = none,
  // The room between two panes in one region. A hinge takes its place.
  gap: Length = 0,
}

// Returns none if the app has no such pane.
pub fn App.needs(self, pane: Pane) -> Needs? {
  match pane {
    :list => @list
    :detail => @detail
    :supporting => @supporting
  }
}
