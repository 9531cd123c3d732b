// Chooses which panes to show.
import ./app { App, Needs }
import ./divide { divide }
import ./geometry { Rect }
import ./grid { Grid }
import ./history { Recents }
import ./layout { Layout, Placement }
import ./shape { Guest }
import ./sheet { sheet_rect }

// Returns none if the screen has no usable region.
pub fn choose(grid: Grid, app: App, recents: Recents) -> Layout? {
  needs = app.needs(recents.current) else panic("the history was checked against the app")
  most = try grid.best_rect(grid.bounds(), needs.may_straddle)

  // The current pane has to be shown, so it can't insist on more than the screen could give it.
  current = Guest {
    pane: recents.current,
    needs: Needs {
      ..needs,
      min_width: min(needs.min_width, grid.visible_length(most, :x)),
      min_height: min(needs.min_height, grid.visible_length(most, :y)),
    },
  }

  others = companions(app, recents)
  layout = if current.floats() {
    join_or_float(grid, current, most, others)
  } else {
    alone = Layout {}.and_pane(current.pane, Placement { rect: most })
    Party { guests: [current], layout: alone }.admit(grid, others).layout
  }

  layout.map((pane, placement) => {
    Placement { ..placement, rect: grid.on_screen(placement.rect), item: recents.item(pane) }
  })
}

// Returns the panes that could join the current one, in the order in which they're offered room.
fn companions(app: App, recents: Recents) -> List<Guest> {
  guests = recents.latest_first().filter_map(pane => {
    needs = try app.needs(pane)
    is_held_back = needs.waits_for_visit and not recents.has_visited(pane)
    if pane == recents.current or is_held_back { none } else { Guest { pane, needs } }
  })

  guests.sorted_by(guest => guest.floats())
}

// Some panes that fit on the screen together, and their layout.
data Party { guests: List<Guest> = [], layout: Layout = Layout {} }

// Adds each candidate in turn, if it fits with those that are already in.
fn Party.admit(take self, grid: Grid, candidates: [Guest]) -> Party {
  var party = self
  for candidate in candidates {
    guests = party.guests + [candidate]
    if divide(grid, guests) is some(layout) { party = Party { guests, layout } }
  }

  party
}

// The other panes have first call on the room, and the current one floats if they leave too little.
fn join_or_float(grid: Grid, current: Guest, most: Rect, others: [Guest]) -> Layout {
  behind = Party {}.admit(grid, others)
  if divide(grid, behind.guests + [current]) is some(layout) { return layout }

  rect = sheet_rect(grid, current.needs, most)
  behind.layout
    .map((_, placement) => if rect.contains(placement.rect) { none } else { placement })
    .and_pane(current.pane, Placement { rect, mode: :sheet })
}
