// Chooses which panes to show.
import ./app { App, Needs }
import ./divide { divide }
import ./grid { Grid }
import ./history { Recents }
import ./layout { Layout, Placement }
import ./shape { Guest }

// Returns none if the screen has no usable region.
pub fn choose(grid: Grid, app: App, recents: Recents) -> Layout? {
  needs = app.needs(recents.current) else panic("the history was checked against the app")
  most = try grid.best_rect(grid.bounds(), needs.may_straddle)

  // The current pane has to be shown, so it can't insist on more than the screen could give it.
  current = Guest {
    pane: recents.current,
    needs: Needs {
      ..needs,
      min_width: min(needs.min_width, grid.visible_length(most, :x)),
      min_height: min(needs.min_height, grid.visible_length(most, :y)),
    },
  }

  var guests: List<Guest> = [current]
  var layout = Layout {}.and_pane(current.pane, Placement { rect: most })
  for guest in companions(app, recents) {
    layout = divide(grid, guests + [guest]) else continue
    guests.push(guest)
  }

  with_items(layout, recents)
}

// Returns the panes that could join the current one, in the order in which they're offered room.
fn companions(app: App, recents: Recents) -> List<Guest> {
  recents.latest_first().filter_map(pane => {
    needs = try app.needs(pane)
    is_held_back = needs.waits_for_visit and not recents.has_visited(pane)
    if pane == recents.current or is_held_back { none } else { Guest { pane, needs } }
  })
}

fn with_items(layout: Layout, recents: Recents) -> Layout {
  layout.map((pane, placement) => Placement { ..placement, item: recents.item(pane) })
}
