// Chooses which panes to show.
part choose_proofs

import ./app { App, Needs, Pane }
import ./closed as marks { Closed, without_closed }
import ./fit { fit_guests, seats }
import ./geometry { Axis, Rect }
import ./grid { Grid, grid_is_faithful, grid_measures_truly, grid_misses_no_place }
import ./history { Recents, Visit }
import ./layout { Layout, Placement }
import ./rules {
  borders_its_pane, have_the_same_panes, gives_current_its_due, is_usable,
  keeps_companions_large_enough, keeps_off_hinges, no_gain_is_free, none_is_buried,
  only_sheets_overlap, shortfall, shows_uncovered, stays_visible,
}
import ./screen { Screen }
import ./shape { Guest, most_guests }
import ./sheet { sheet_rect }
import ./sizes { Sizes }
import ./snug { is_snug }
import ./resizer { Resizer, dragging_is_never_free }

// The panes that were chosen for a history, before any remembered size applies. A layout, its
// dividers and a drag all come from this.
pub type Choice { pub readonly recents: Recents, pub readonly resizer: Resizer }
  claim shows_uncovered(@resizer.layout, @recents.current)

// Returns none if the screen has no usable region.
pub fn choose(screen: Screen, app: App, take recents: Recents, closed: Closed) -> Choice? {
  require app.needs(recents.current) is not none
  claim (result is none) == not any x: Int, y: Int { is_usable(screen, x, y) }
  claim if result is some(choice) { choice.recents == recents }
  claim if result is some(choice) { choice.is_on(screen) and choice.meets_needs() }

  remaining = without_closed(app, closed, recents.current)
  current = Guest { pane: recents.current, needs: remaining.needs(recents.current) else never }
  grid = Grid.new(screen, app.gap)
  proof grid_is_faithful(grid, screen)
  layout = try choose_on_grid(grid, current, companions(remaining, recents))
  Choice { recents, resizer: Resizer.new(grid, remaining, layout) }
}

// Returns the layout that the user sees: with the sizes applied, on the screen and with its items.
pub fn Choice.layout(self, sizes: Sizes) -> Layout {
  claim shows_uncovered(result, @recents.current) and only_sheets_overlap(result)
  claim none_is_buried(result)
  claim every pane: Pane {
    if result.get(pane) is some(placement) { placement.item == @recents.item(pane) }
  }

  var layout = @resizer.resized(sizes)
  if layout.has_sheet() { layout = without_buried(layout, @recents.current) }
  layout.map((pane, placement) => {
    rect = @resizer.grid.on_screen(placement.rect)
    Placement { ..placement, rect, item: @recents.item(pane) }
  })
}

// A pane that a sheet covers completely is offscreen. Only the current pane can be a sheet.
fn without_buried(layout: Layout, current: Pane) -> Layout {
  proved require layout.get(current) is not none

  own = layout.get(current) else never
  layout.map((pane, placement) => {
    if pane != current and own.rect.contains(placement.rect) { none } else { placement }
  })
}

// Returns the panes that could join the current one, in the order in which they're offered room.
fn companions(app: App, recents: Recents) -> List<Guest> {
  claim result.size < most_guests
  claim every guest in result {
    guest.pane != recents.current and app.needs(guest.pane) == guest.needs
  }

  guests = recents.latest_first().filter_map(pane => {
    needs = try app.needs(pane)
    is_held_back = needs.waits_for_visit and not recents.has_visited(pane)
    if pane == recents.current or is_held_back { none } else { Guest { pane, needs } }
  })

  guests.sorted_by(guest => guest.floats())
}

fn choose_on_grid(grid: Grid, current: Guest, others: [Guest]) -> Layout? {
  proved require others.size < most_guests
  proved require every guest in others { guest.pane != current.pane }
  claim (result is none) == grid.is_empty()
  claim if result is some(layout) { is_sound(grid, layout, current, others) }
  claim if result is some(layout) and layout.get(current.pane) is some(own) {
    has_its_due(grid, own.rect, current.needs)
  }

  most = try grid.best_rect(grid.bounds(), current.needs.may_straddle)

  // The current pane has to be shown, so it can't insist on more than the screen could give it.
  needs = Needs {
    ..current.needs,
    min_width: min(current.needs.min_width, grid.visible_length(most, :x)),
    min_height: min(current.needs.min_height, grid.visible_length(most, :y)),
  }

  host = Guest { ..current, needs }

  // Adding panes one at a time could miss this, since two may only stack with the third between
  // them.
  if fit_guests(grid, [host] + others) is some(layout) { return layout }

  if host.floats() { return join_or_float(grid, host, most, others) }
  alone = Layout {}.and_pane(host.pane, Placement { rect: most })
  Party { guests: [host], layout: alone }.admit(grid, others).layout
}

// Some panes that fit on the screen together, and their layout.
data Party { guests: List<Guest> = [], layout: Layout = Layout {} }

// Adds each candidate in turn, if it fits with those that are already in.
fn Party.admit(self, grid: Grid, candidates: [Guest]) -> Party {
  proved require @guests.size + candidates.size <= most_guests
  proved require seats(grid, @layout, @guests)
  claim seats(grid, result.layout, result.guests)
  claim every guest in @guests { result.guests.has(guest) }
  claim every guest in result.guests { @guests.has(guest) or candidates.has(guest) }

  var party = self
  for candidate in candidates {
    guests = party.guests + [candidate]
    if fit_guests(grid, guests) is some(layout) { party = Party { guests, layout } }
  }

  party
}

// Panes that don't float have first call on the room, and the current one floats if they leave too
// little.
fn join_or_float(grid: Grid, current: Guest, most: Rect, others: [Guest]) -> Layout {
  proved require others.size < most_guests
  proved require grid.suits(most, current.needs)
  proved require every guest in others { guest.pane != current.pane }
  claim is_sound(grid, result, current, others)
  claim result.get(current.pane) is some(own) and grid.suits(own.rect, current.needs)

  queue =
    others.filter(guest => not guest.floats()) + [current] + others.filter(guest => guest.floats())
  layout = Party {}.admit(grid, queue).layout
  if layout.get(current.pane) is not none { return layout }

  rect = sheet_rect(grid, current.needs, most)
  layout.and_pane(current.pane, Placement { rect, mode: :sheet })
}

// The package's rules, for a layout that's still in the grid's coordinates.
spec fn is_sound(grid: Grid, layout: Layout, current: Guest, others: [Guest]) -> Bool {
  own = layout.get(current.pane) else return false
  only_sheets_overlap(layout)
    and is_snug(grid, layout)
    and grid.admits(own.rect, current.needs.may_straddle)
    and every pane: Pane {
      if pane != current.pane and layout.get(pane) is some(placement) {
        placement.mode != :sheet and any guest in others {
          guest.pane == pane and grid.suits(placement.rect, guest.needs)
        }
      }
    }
}

// Whether rect has the minimum along each axis, or else as much as any place on the grid would
// give.
spec fn has_its_due(grid: Grid, rect: Rect, needs: Needs) -> Bool {
  every other: Rect {
    if grid.admits(other, needs.may_straddle) {
      grid.count_shown(rect, :x) >= min(needs.min_width, grid.count_shown(other, :x))
        and grid.count_shown(rect, :y) >= min(needs.min_height, grid.count_shown(other, :y))
    }
  }
}
