// Chooses which panes to show.
import ./app { Needs }
import ./grid { Grid }
import ./history { Visit }
import ./layout { Layout, Placement }

// Returns none if the screen has no usable region.
pub fn choose(grid: Grid, needs: Needs, current: Visit) -> Layout? {
  rect = try grid.best_rect(grid.bounds(), needs.may_straddle)
  Layout {}.and_pane(current.pane, Placement { rect, item: current.item })
}
