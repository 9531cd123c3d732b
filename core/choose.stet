// Chooses which panes to show.
import ./app { App, Needs, Pane }
import ./divide { divide, seats }
import ./geometry { Axis, Rect }
import ./grid { Grid, grid_is_faithful, grid_measures_truly, grid_misses_no_place }
import ./history { Recents, Visit }
import ./layout { Layout, Placement }
import ./rules {
  borders_its_pane, have_the_same_panes, gives_current_its_due, is_usable,
  keeps_companions_large_enough, keeps_off_hinges, no_gain_is_free, none_is_buried,
  only_sheets_overlap, shortfall, shows_uncovered, stays_visible,
}
import ./screen { Screen }
import ./shape { Guest, most_guests }
import ./sheet { sheet_rect }
import ./sizes { Sizes }
import ./snug { is_snug }
import ./tiling { Tiling, dragging_is_never_free }

// Returns none if the screen has no usable region.
pub fn choose(screen: Screen, app: App, recents: Recents, sizes: Sizes) -> Layout? {
  require app.needs(recents.current) is not none
  claim if result is none {
    every x: Int, y: Int { not is_usable(screen, x, y) }
  }

  claim if result is some(layout) {
    shows_uncovered(layout, recents.current)
      and stays_visible(layout, screen)
      and keeps_off_hinges(layout, screen, app)
      and keeps_companions_large_enough(layout, screen, app, recents.current)
      and only_sheets_overlap(layout)
  }

  claim if result is some(layout) { none_is_buried(layout) }
  claim if result is some(layout) { gives_current_its_due(layout, screen, app, recents.current) }
  claim every pane: Pane {
    if result is some(layout) and layout.get(pane) is some(placement) {
      placement.item == recents.item(pane)
    }
  }

  needs = app.needs(recents.current) else never
  grid = Grid.new(screen, app.gap)
  proof grid_is_faithful(grid, screen)
  proof grid_measures_truly(grid, screen)
  proof grid_misses_no_place(grid, screen, needs)
  current = Guest { pane: recents.current, needs }
  var layout = try choose_on_grid(grid, current, companions(app, recents))
  layout = Tiling.new(grid, app, layout).resized(sizes)
  if layout.has_sheet() { layout = without_buried(layout, recents.current) }
  layout.map((pane, placement) => {
    Placement { ..placement, rect: grid.on_screen(placement.rect), item: recents.item(pane) }
  })
}

// A pane that a sheet covers completely is offscreen. Only the current pane can be a sheet.
fn without_buried(layout: Layout, current: Pane) -> Layout {
  proved require layout.get(current) is not none

  own = layout.get(current) else never
  layout.map((pane, placement) => {
    if pane != current and own.rect.contains(placement.rect) { none } else { placement }
  })
}

// Chooses the layout that remembered sizes apply to, in which a sheet may still bury a pane.
// Returns none if the screen has no usable region.
pub fn choose_tiling(screen: Screen, app: App, recents: Recents) -> Tiling? {
  require app.needs(recents.current) is not none
  claim (result is none) == not any x: Int, y: Int { is_usable(screen, x, y) }

  needs = app.needs(recents.current) else never
  grid = Grid.new(screen, app.gap)
  proof grid_is_faithful(grid, screen)
  current = Guest { pane: recents.current, needs }
  layout = try choose_on_grid(grid, current, companions(app, recents))
  Tiling.new(grid, app, layout)
}

// The dividers are found apart from the layout, so this says that the two agree.
pub proof fn dividers_border_their_panes(screen: Screen, app: App, recents: Recents, sizes: Sizes) {
  require app.needs(recents.current) is not none
  claim if choose(screen, app, recents, sizes) returns some(layout)
      and choose_tiling(screen, app, recents) returns some(tiling) {
    every divider in tiling.dividers(sizes) { borders_its_pane(divider, layout, screen, app) }
  }
}

// Sizes only decide whether a pane shows if there's a sheet, and a drag changes nothing then.
pub proof fn dragging_keeps_the_panes(
  screen: Screen,
  app: App,
  recents: Recents,
  sizes: Sizes,
  pane: Pane,
  position: Int,
) {
  require app.needs(recents.current) is not none
  claim if choose_tiling(screen, app, recents) returns some(tiling)
      and choose(screen, app, recents, sizes) returns some(before)
      and choose(screen, app, recents, tiling.drag(sizes, pane, position)) returns some(after) {
    have_the_same_panes(before, after)
  }
}

// What a drag does to the panes on the grid, it does on the screen.
pub proof fn dragging_has_a_cost(
  screen: Screen,
  app: App,
  recents: Recents,
  pane: Pane,
  position: Int,
) {
  require app.needs(recents.current) is not none
  claim if choose_tiling(screen, app, recents) returns some(tiling)
      and choose(screen, app, recents, Sizes {}) returns some(before)
      and choose(screen, app, recents, tiling.drag(Sizes {}, pane, position)) returns some(after) {
    no_gain_is_free(before, after, screen, app)
  }

  if choose_tiling(screen, app, recents) returns some(tiling)
      and choose(screen, app, recents, Sizes {}) returns some(before)
      and choose(screen, app, recents, tiling.drag(Sizes {}, pane, position)) returns some(after)
      and not tiling.layout.has_sheet() {
    sizes = tiling.drag(Sizes {}, pane, position)
    dragging_is_never_free(tiling, pane, position)
    shortfalls_are_on_screen(screen, app, recents, Sizes {})
    shortfalls_are_on_screen(screen, app, recents, sizes)
    prove no_gain_is_free(before, after, screen, app) by {
      same_shortfalls_are_as_fair(
        tiling,
        tiling.resized(Sizes {}),
        tiling.resized(sizes),
        before,
        after,
        screen,
        app,
      )
    }
  }
}

proof fn same_shortfalls_are_as_fair(
  tiling: Tiling,
  a: Layout,
  b: Layout,
  before: Layout,
  after: Layout,
  screen: Screen,
  app: App,
) {
  require has_shortfalls(tiling, a, before, screen, app),
    has_shortfalls(tiling, b, after, screen, app)
  require every pane: Pane, axis: Axis {
    if tiling.shortfall_in(b, pane, axis) < tiling.shortfall_in(a, pane, axis) {
      any other: Pane {
        tiling.shortfall_in(b, other, axis) > tiling.shortfall_in(a, other, axis)
      }
    }
  }

  claim no_gain_is_free(before, after, screen, app)
}

// Whether each pane is as short on the screen as it is in the layout on the grid.
spec fn has_shortfalls(
  tiling: Tiling,
  on_grid: Layout,
  layout: Layout,
  screen: Screen,
  app: App,
) -> Bool {
  every pane: Pane {
    shortfall(layout, screen, app, pane, :vertical) == tiling.shortfall_in(on_grid, pane, :x)
      and shortfall(layout, screen, app, pane, :horizontal)
        == tiling.shortfall_in(on_grid, pane, :y)
  }
}

proof fn shortfalls_are_on_screen(screen: Screen, app: App, recents: Recents, sizes: Sizes) {
  require app.needs(recents.current) is not none
  claim if choose_tiling(screen, app, recents) returns some(tiling)
      and choose(screen, app, recents, sizes) returns some(layout)
      and not tiling.layout.has_sheet() {
    has_shortfalls(tiling, tiling.resized(sizes), layout, screen, app)
  }

  if choose_tiling(screen, app, recents) returns some(tiling) {
    grid_measures_truly(tiling.grid, screen)
  }
}

// A visit that repeats the one before it leaves the layout as it was.
pub proof fn repeated_visit_changes_nothing(
  screen: Screen,
  app: App,
  history: [Visit],
  sizes: Sizes,
) {
  require history.size >= 2, app.needs(history[history.size - 1].pane) is not none

  spec later = Recents.of(history)
  spec earlier = Recents.of(history[..history.size - 1])
  claim if history[history.size - 1] == history[history.size - 2]
      and choose(screen, app, later, sizes) returns a
      and choose(screen, app, earlier, sizes) returns b {
    a == b
  }

  if history[history.size - 1] == history[history.size - 2] {
    prove later.latest_first() == earlier.latest_first()
    prove every pane: Pane {
      later.item(pane) == earlier.item(pane)
        and later.has_visited(pane) == earlier.has_visited(pane)
    }

    prove companions(app, later) == companions(app, earlier)
  }
}

// A layout doesn't depend on the visits to a pane that the app lacks.
pub proof fn absent_panes_change_nothing(
  screen: Screen,
  app: App,
  one: Recents,
  other: Recents,
  sizes: Sizes,
) {
  require app.needs(one.current) is not none, one.agrees_with(other, app)
  claim if choose(screen, app, one, sizes) returns a
      and choose(screen, app, other, sizes) returns b {
    a == b
  }

  prove every pane: Pane {
    if app.needs(pane) is not none {
      one.item(pane) == other.item(pane) and one.has_visited(pane) == other.has_visited(pane)
    }
  }

  prove companions(app, one) == companions(app, other)
}

// Returns the panes that could join the current one, in the order in which they're offered room.
fn companions(app: App, recents: Recents) -> List<Guest> {
  claim result.size < most_guests
  claim every guest in result {
    guest.pane != recents.current and app.needs(guest.pane) == guest.needs
  }

  guests = recents.latest_first().filter_map(pane => {
    needs = try app.needs(pane)
    is_held_back = needs.waits_for_visit and not recents.has_visited(pane)
    if pane == recents.current or is_held_back { none } else { Guest { pane, needs } }
  })

  guests.sorted_by(guest => guest.floats())
}

fn choose_on_grid(grid: Grid, current: Guest, others: [Guest]) -> Layout? {
  proved require others.size < most_guests
  proved require every guest in others { guest.pane != current.pane }
  claim (result is none) == grid.is_empty()
  claim if result is some(layout) { is_sound(grid, layout, current, others) }
  claim if result is some(layout) and layout.get(current.pane) is some(own) {
    every rect: Rect {
      if grid.admits(rect, current.needs.may_straddle) {
        grid.count_shown(own.rect, :x) >= min(current.needs.min_width, grid.count_shown(rect, :x))
          and grid.count_shown(own.rect, :y)
            >= min(current.needs.min_height, grid.count_shown(rect, :y))
      }
    }
  }

  most = try grid.best_rect(grid.bounds(), current.needs.may_straddle)

  // The current pane has to be shown, so it can't insist on more than the screen could give it.
  needs = Needs {
    ..current.needs,
    min_width: min(current.needs.min_width, grid.visible_length(most, :x)),
    min_height: min(current.needs.min_height, grid.visible_length(most, :y)),
  }

  host = Guest { ..current, needs }

  // Adding panes one at a time could miss this, since two may only stack with the third between
  // them.
  if divide(grid, [host] + others) is some(layout) { return layout }

  if host.floats() { return join_or_float(grid, host, most, others) }
  alone = Layout {}.and_pane(host.pane, Placement { rect: most })
  Party { guests: [host], layout: alone }.admit(grid, others).layout
}

// Some panes that fit on the screen together, and their layout.
data Party { guests: List<Guest> = [], layout: Layout = Layout {} }

// Adds each candidate in turn, if it fits with those that are already in.
fn Party.admit(self, grid: Grid, candidates: [Guest]) -> Party {
  proved require @guests.size + candidates.size <= most_guests
  proved require seats(grid, @layout, @guests)
  claim seats(grid, result.layout, result.guests)
  claim every guest in @guests { result.guests.has(guest) }
  claim every guest in result.guests { @guests.has(guest) or candidates.has(guest) }

  var party = self
  for candidate in candidates {
    guests = party.guests + [candidate]
    if divide(grid, guests) is some(layout) { party = Party { guests, layout } }
  }

  party
}

// Panes that don't float have first call on the room, and the current one floats if they leave too
// little.
fn join_or_float(grid: Grid, current: Guest, most: Rect, others: [Guest]) -> Layout {
  proved require others.size < most_guests
  proved require grid.suits(most, current.needs)
  proved require every guest in others { guest.pane != current.pane }
  claim is_sound(grid, result, current, others)
  claim result.get(current.pane) is some(own) and grid.suits(own.rect, current.needs)

  queue =
    others.filter(guest => not guest.floats()) + [current] + others.filter(guest => guest.floats())
  layout = Party {}.admit(grid, queue).layout
  if layout.get(current.pane) is not none { return layout }

  rect = sheet_rect(grid, current.needs, most)
  layout.and_pane(current.pane, Placement { rect, mode: :sheet })
}

// The package's rules, for a layout that's still in the grid's coordinates.
spec fn is_sound(grid: Grid, layout: Layout, current: Guest, others: [Guest]) -> Bool {
  own = layout.get(current.pane) else return false
  only_sheets_overlap(layout)
    and is_snug(grid, layout)
    and grid.admits(own.rect, current.needs.may_straddle)
    and every pane: Pane {
      if pane != current.pane and layout.get(pane) is some(placement) {
        placement.mode != :sheet and any guest in others {
          guest.pane == pane and grid.suits(placement.rect, guest.needs)
        }
      }
    }
}
