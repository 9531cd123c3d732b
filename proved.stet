// Laws that compare several calls.
import ./core/choose { repeated_visit_changes_nothing }
import ./core/rules {
  differ_at, differ_in_plain_sight, look_the_same, shows_uncovered, stays_visible,
}
import ./panes { App, Layout, Pane, Screen, Sizes, Visit, arrange, preview_back }

// Going back never stops at a step whose only change is under a sheet or a hinge. The last two
// calls repeat work that preview_back has done, for the step that it stops at and the one after it.
pub proof fn going_back_can_be_seen(screen: Screen, app: App, history: [Visit], sizes: Sizes) {
  claim if arrange(screen, app, history, sizes) returns now
      and preview_back(screen, app, history, sizes) returns some(back)
      and arrange(screen, app, history[..back.history_size], sizes) returns _
      and arrange(screen, app, history[..back.history_size + 1], sizes) returns _ {
    differ_in_plain_sight(now, back.layout, screen)
  }

  if arrange(screen, app, history, sizes) returns now
      and preview_back(screen, app, history, sizes) returns some(back)
      and arrange(screen, app, history[..back.history_size], sizes) returns earlier
      and arrange(screen, app, history[..back.history_size + 1], sizes) returns later {
    steps = history[..back.history_size + 1]
    prove look_the_same(now, later)
    one_step_can_be_seen(screen, app, steps, sizes)

    // The step that going back stops at is the one whose layout it returns.
    prove earlier == back.layout
    twin_differs_too(screen, now, later, earlier)
  }
}

// A layout that looks the same as another differs from a third at the same points.
proof fn twin_differs_too(screen: Screen, one: Layout, twin: Layout, other: Layout) {
  require look_the_same(one, twin), differ_in_plain_sight(twin, other, screen)
  claim differ_in_plain_sight(one, other, screen)
}

proof fn one_step_can_be_seen(screen: Screen, app: App, history: [Visit], sizes: Sizes) {
  require history.size >= 2
  claim if arrange(screen, app, history, sizes) returns later
      and arrange(screen, app, history[..history.size - 1], sizes) returns earlier {
    look_the_same(later, earlier) or differ_in_plain_sight(later, earlier, screen)
  }

  last = history[history.size - 1]
  before = history[history.size - 2]
  if arrange(screen, app, history, sizes) returns later
      and arrange(screen, app, history[..history.size - 1], sizes) returns earlier
      and not look_the_same(later, earlier) {
    repeated_visit_changes_nothing(screen, app, history, sizes)
    prove last != before
    prove later.get(last.pane)?.item == last.item and earlier.get(before.pane)?.item == before.item
    difference_shows(screen, later, last.pane, earlier, before.pane)
  }
}

// Only the current pane can be a sheet. So a sheet could only hide a difference if it's the same
// pane in both layouts, and then its own item differs.
proof fn difference_shows(screen: Screen, one: Layout, a: Pane, other: Layout, b: Pane) {
  require stays_visible(one, screen), stays_visible(other, screen)
  require shows_uncovered(one, a), shows_uncovered(other, b), not look_the_same(one, other)
  require a != b or one.get(a)?.item != other.get(b)?.item
  claim differ_in_plain_sight(one, other, screen)

  prove any pane: Pane {
    differ_at_corner(one, other, pane) or differ_at_corner(other, one, pane)
  }
}

spec fn differ_at_corner(one: Layout, other: Layout, pane: Pane) -> Bool {
  one.get(pane) is some(own)
    and (differ_at(one, other, pane, own.rect.left, own.rect.top)
      or differ_at(one, other, pane, own.rect.right - 1, own.rect.bottom - 1))
}
