// Why a choice keeps the package's rules on the screen, whatever is dragged, and which visits make
// no difference to it.
part of choose

// Whether the choice's grid was made from this screen.
pub spec fn Choice.is_on(self, screen: Screen) -> Bool {
  @resizer.grid.is_of(screen)
    and @resizer.grid.gap == @resizer.app.gap
    and @resizer.grid.mirrors(:x) == (screen.direction == :right_to_left)
}

// Whether each pane has a place on the grid that suits it, or the current one the best there is.
pub spec fn Choice.meets_needs(self) -> Bool {
  grid = @resizer.grid
  every pane: Pane {
    if @resizer.layout.get(pane) is some(own) {
      @resizer.app.needs(pane) is some(needs)
        and if pane == @recents.current {
          grid.admits(own.rect, needs.may_straddle) and has_its_due(grid, own.rect, needs)
        } else {
          grid.suits(own.rect, needs)
        }
    }
  }
}

// The panes were chosen on the grid, and these rules are about the screen.
pub proof fn layout_keeps_the_rules(screen: Screen, choice: Choice, sizes: Sizes) {
  require choice.is_on(screen), choice.meets_needs()

  spec layout = choice.layout(sizes)
  spec app = choice.resizer.app
  spec current = choice.recents.current
  claim stays_visible(layout, screen) and keeps_off_hinges(layout, screen, app)
  claim keeps_companions_large_enough(layout, screen, app, current)
  claim gives_current_its_due(layout, screen, app, current)

  grid_is_faithful(choice.resizer.grid, screen)
  grid_measures_truly(choice.resizer.grid, screen)
  grid_misses_no_place(choice.resizer.grid, screen, app.needs(current) else never)
}

// The dividers are found apart from the layout, so this says that the two agree.
pub proof fn dividers_border_their_panes(screen: Screen, choice: Choice, sizes: Sizes) {
  require choice.is_on(screen)
  claim every divider in choice.resizer.dividers(sizes) {
    borders_its_pane(divider, choice.layout(sizes), screen, choice.resizer.app)
  }
}

// Sizes only decide whether a pane shows if there's a sheet, and a drag changes nothing then.
pub proof fn dragging_keeps_the_panes(choice: Choice, sizes: Sizes, pane: Pane, position: Int) {
  spec dragged = choice.resizer.drag(sizes, pane, position)
  claim have_the_same_panes(choice.layout(sizes), choice.layout(dragged))
}

// Whether each pane that isn't put away has the needs that the caller's app gives it.
pub spec fn Choice.has_needs_of(self, app: App) -> Bool {
  every pane: Pane {
    if @resizer.app.needs(pane) is some(needs) { app.needs(pane) == needs }
  }
}

// What a drag does to the panes on the grid, it does on the screen.
pub proof fn dragging_has_a_cost(
  screen: Screen,
  app: App,
  choice: Choice,
  pane: Pane,
  position: Int,
) {
  require choice.is_on(screen), choice.has_needs_of(app)

  spec resizer = choice.resizer
  spec dragged = resizer.drag(Sizes {}, pane, position)
  spec before = choice.layout(Sizes {})
  spec after = choice.layout(dragged)
  claim no_gain_is_free(before, after, screen, app)

  if not resizer.layout.has_sheet() {
    dragging_is_never_free(resizer, pane, position)
    shortfalls_are_on_screen(screen, app, choice, Sizes {})
    shortfalls_are_on_screen(screen, app, choice, dragged)
    same_shortfalls_are_as_fair(
      resizer,
      resizer.resized(Sizes {}),
      resizer.resized(dragged),
      before,
      after,
      screen,
      app,
    )
  }
}

proof fn same_shortfalls_are_as_fair(
  resizer: Resizer,
  a: Layout,
  b: Layout,
  before: Layout,
  after: Layout,
  screen: Screen,
  app: App,
) {
  require has_shortfalls(resizer, a, before, screen, app),
    has_shortfalls(resizer, b, after, screen, app)
  require every pane: Pane, axis: Axis {
    if resizer.shortfall_in(b, pane, axis) < resizer.shortfall_in(a, pane, axis) {
      any other: Pane {
        resizer.shortfall_in(b, other, axis) > resizer.shortfall_in(a, other, axis)
      }
    }
  }

  claim no_gain_is_free(before, after, screen, app)
}

// Whether each pane is as short on the screen as it is in the layout on the grid.
spec fn has_shortfalls(
  resizer: Resizer,
  on_grid: Layout,
  layout: Layout,
  screen: Screen,
  app: App,
) -> Bool {
  every pane: Pane {
    shortfall(layout, screen, app, pane, :vertical) == resizer.shortfall_in(on_grid, pane, :x)
      and shortfall(layout, screen, app, pane, :horizontal)
        == resizer.shortfall_in(on_grid, pane, :y)
  }
}

proof fn shortfalls_are_on_screen(screen: Screen, app: App, choice: Choice, sizes: Sizes) {
  require choice.is_on(screen), choice.has_needs_of(app), not choice.resizer.layout.has_sheet()

  spec resizer = choice.resizer
  claim has_shortfalls(resizer, resizer.resized(sizes), choice.layout(sizes), screen, app)

  grid_measures_truly(resizer.grid, screen)
}

// A visit that repeats the one before it leaves the layout as it was.
pub proof fn repeated_visit_changes_nothing(
  screen: Screen,
  app: App,
  history: [Visit],
  closed: Closed,
  sizes: Sizes,
) {
  require history.size >= 2, app.needs(history[history.size - 1].pane) is not none

  spec later = Recents.of(history)
  spec earlier = Recents.of(history[..history.size - 1])
  claim if history[history.size - 1] == history[history.size - 2]
      and choose(screen, app, later, closed) returns some(a)
      and choose(screen, app, earlier, closed) returns some(b) {
    a.layout(sizes) == b.layout(sizes)
  }

  if history[history.size - 1] == history[history.size - 2] {
    prove later.latest_first() == earlier.latest_first()
    prove every pane: Pane {
      later.item(pane) == earlier.item(pane)
        and later.has_visited(pane) == earlier.has_visited(pane)
    }

    remaining = without_closed(app, closed, later.current)
    prove companions(remaining, later) == companions(remaining, earlier)
  }
}

// A layout doesn't depend on the visits to a pane that's put away, or that the app lacks.
pub proof fn absent_panes_change_nothing(
  screen: Screen,
  app: App,
  closed: Closed,
  one: Recents,
  other: Recents,
  sizes: Sizes,
) {
  spec remaining = without_closed(app, closed, one.current)

  require app.needs(one.current) is not none, one.agrees_with(other, remaining)

  claim if choose(screen, app, one, closed) returns some(a)
      and choose(screen, remaining, other, Closed {}) returns some(b) {
    a.layout(sizes) == b.layout(sizes)
  }

  prove every pane: Pane {
    if remaining.needs(pane) is not none {
      one.item(pane) == other.item(pane) and one.has_visited(pane) == other.has_visited(pane)
    }
  }

  prove companions(remaining, one) == companions(remaining, other)
}
