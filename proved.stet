// Laws that compare several calls.
import ./core/choose {
  absent_panes_change_nothing, dividers_border_their_panes, dragging_has_a_cost,
  dragging_keeps_the_panes, repeated_visit_changes_nothing,
}
import ./core/closed as marks { without_closed }
import ./core/history { Recents, stripping_keeps_the_rest }
import ./core/rules {
  borders_its_pane, have_the_same_panes, is_put_away, lands, differ_at, differ_in_plain_sight,
  look_the_same, no_gain_is_free, shows_uncovered, stays_visible,
}
import ./core/resizer { dragging_lands }
import ./panes {
  App, Closed, Layout, Pane, Screen, Sizes, Visit, arrange, choose_for, dividers, drag,
  preview_back,
}

// Going back never stops at a step whose only change is under a sheet or a hinge. The last two
// calls repeat work that preview_back has done, for the step that it stops at and the one after it.
pub proof fn going_back_can_be_seen(
  screen: Screen,
  app: App,
  history: [Visit],
  sizes: Sizes,
  closed: Closed,
) {
  claim if arrange(screen, app, history, sizes, closed) returns now
      and preview_back(screen, app, history, sizes, closed) returns some(back)
      and arrange(screen, app, history[..back.history_size], sizes, closed) returns _
      and arrange(screen, app, history[..back.history_size + 1], sizes, closed) returns _ {
    differ_in_plain_sight(now, back.layout, screen)
  }

  if arrange(screen, app, history, sizes, closed) returns now
      and preview_back(screen, app, history, sizes, closed) returns some(back)
      and arrange(screen, app, history[..back.history_size], sizes, closed) returns earlier
      and arrange(screen, app, history[..back.history_size + 1], sizes, closed) returns later {
    steps = history[..back.history_size + 1]
    prove look_the_same(now, later)
    one_step_can_be_seen(screen, app, steps, sizes, closed)

    // The step that going back stops at is the one whose layout it returns.
    prove earlier == back.layout
    twin_differs_too(screen, now, later, earlier)
  }
}

// A layout that looks the same as another differs from a third at the same points.
proof fn twin_differs_too(screen: Screen, one: Layout, twin: Layout, other: Layout) {
  require look_the_same(one, twin), differ_in_plain_sight(twin, other, screen)
  claim differ_in_plain_sight(one, other, screen)
}

proof fn one_step_can_be_seen(
  screen: Screen,
  app: App,
  history: [Visit],
  sizes: Sizes,
  closed: Closed,
) {
  require history.size >= 2
  claim if arrange(screen, app, history, sizes, closed) returns later
      and arrange(screen, app, history[..history.size - 1], sizes, closed) returns earlier {
    look_the_same(later, earlier) or differ_in_plain_sight(later, earlier, screen)
  }

  last = history[history.size - 1]
  before = history[history.size - 2]
  if arrange(screen, app, history, sizes, closed) returns later
      and arrange(screen, app, history[..history.size - 1], sizes, closed) returns earlier
      and not look_the_same(later, earlier) {
    repeated_visit_changes_nothing(screen, app, history, closed, sizes)
    prove last != before
    prove later.get(last.pane)?.item == last.item and earlier.get(before.pane)?.item == before.item
    difference_shows(screen, later, last.pane, earlier, before.pane)
  }
}

// Only the current pane can be a sheet. So a sheet could only hide a difference if it's the same
// pane in both layouts, and then its own item differs.
proof fn difference_shows(screen: Screen, one: Layout, a: Pane, other: Layout, b: Pane) {
  require stays_visible(one, screen), stays_visible(other, screen)
  require shows_uncovered(one, a), shows_uncovered(other, b), not look_the_same(one, other)
  require a != b or one.get(a)?.item != other.get(b)?.item
  claim differ_in_plain_sight(one, other, screen)

  prove any pane: Pane {
    differ_at_corner(one, other, pane) or differ_at_corner(other, one, pane)
  }
}

spec fn differ_at_corner(one: Layout, other: Layout, pane: Pane) -> Bool {
  one.get(pane) is some(own)
    and (differ_at(one, other, pane, own.rect.left, own.rect.top)
      or differ_at(one, other, pane, own.rect.right - 1, own.rect.bottom - 1))
}

// A dragged divider lands where it was put, or at the nearer end of the range that the caller was
// told, and the other one keeps its position.
pub proof fn a_drag_lands(
  screen: Screen,
  app: App,
  history: [Visit],
  sizes: Sizes,
  pane: Pane,
  position: Int,
  closed: Closed,
) {
  claim if dividers(screen, app, history, sizes, closed) returns before
      and drag(screen, app, history, sizes, pane, position, closed) returns dragged
      and dividers(screen, app, history, dragged, closed) returns after {
    lands(before, after, pane, position)
  }

  if choose_for(screen, app, history, closed) returns choice {
    dragging_lands(choice.resizer, sizes, pane, position)
  }
}

// No pane appears, disappears or changes its mode in a drag.
pub proof fn a_drag_keeps_the_panes(
  screen: Screen,
  app: App,
  history: [Visit],
  sizes: Sizes,
  pane: Pane,
  position: Int,
  closed: Closed,
) {
  claim if arrange(screen, app, history, sizes, closed) returns before
      and drag(screen, app, history, sizes, pane, position, closed) returns dragged
      and arrange(screen, app, history, dragged, closed) returns after {
    have_the_same_panes(before, after)
  }

  if choose_for(screen, app, history, closed) returns choice {
    dragging_keeps_the_panes(choice, sizes, pane, position)
  }
}

// With no size remembered, no drag helps a pane toward its preferred size at no cost to another.
pub proof fn shares_are_fair(
  screen: Screen,
  app: App,
  history: [Visit],
  pane: Pane,
  position: Int,
  closed: Closed,
) {
  claim if arrange(screen, app, history, Sizes {}, closed) returns before
      and drag(screen, app, history, Sizes {}, pane, position, closed) returns dragged
      and arrange(screen, app, history, dragged, closed) returns after {
    no_gain_is_free(before, after, screen, app)
  }

  if choose_for(screen, app, history, closed) returns choice {
    dragging_has_a_cost(screen, app, choice, pane, position)
  }
}

// A divider is listed where the layout has it, so its pane's edge lands wherever it does.
pub proof fn a_divider_borders_its_pane(
  screen: Screen,
  app: App,
  history: [Visit],
  sizes: Sizes,
  closed: Closed,
) {
  claim if arrange(screen, app, history, sizes, closed) returns layout
      and dividers(screen, app, history, sizes, closed) returns listed {
    every divider in listed { borders_its_pane(divider, layout, screen, app) }
  }

  if choose_for(screen, app, history, closed) returns choice {
    dividers_border_their_panes(screen, choice, sizes)
  }
}

// The layout is just that of an app that lacks the panes that are put away, never visited them and
// has nothing closed.
pub proof fn closing_is_like_lacking(
  screen: Screen,
  app: App,
  history: [Visit],
  sizes: Sizes,
  closed: Closed,
  smaller: App,
  stripped: [Visit],
) {
  require history.size > 0

  spec current = history[history.size - 1].pane

  require smaller.gap == app.gap and every pane: Pane {
    smaller.needs(pane) == if is_put_away(pane, closed, current) { none } else { app.needs(pane) }
  }

  require stripped == history.filter(visit => not is_put_away(visit.pane, closed, current))

  claim if arrange(screen, app, history, sizes, closed) returns layout {
    layout == arrange(screen, smaller, stripped, sizes)
  }

  if arrange(screen, app, history, sizes, closed) returns _ {
    prove smaller == without_closed(app, closed, current)
    stripping_keeps_the_rest(smaller, history, stripped)
    absent_panes_change_nothing(
      screen,
      app,
      closed,
      Recents.of(history),
      Recents.of(stripped),
      sizes,
    )
  }
}
