// Chooses which of an app's list, detail and supporting panes to show, and where, on a screen that
// hinges or folds may divide.

pub module

// A panic or an endless loop in a layout would take the caller's app down with it.
must not panic
must terminate

import ./core/app as apps
import ./core/change
import ./core/choose { Choice, choose, layout_keeps_the_rules }
import ./core/closed as marks
import ./core/divider
import ./core/geometry
import ./core/history as histories { Recents, stepping_back_is_exact }
import ./core/layout as layouts
import ./core/rules
import ./core/screen as screens
import ./core/sizes as remembered

pub type Length = geometry.Length
pub type Position = geometry.Position
pub type Rect = geometry.Rect

pub type Screen = screens.Screen
pub type Hinge = screens.Hinge
pub type Orientation = screens.Orientation
pub type Insets = screens.Insets
pub type Direction = screens.Direction

pub type App = apps.App
pub type Pane = apps.Pane
pub type Needs = apps.Needs
pub type WhenCrowded = apps.WhenCrowded
pub type Visit = histories.Visit

pub type Layout = layouts.Layout
pub type Placement = layouts.Placement
pub type Mode = layouts.Mode
pub type Change = change.Change

pub type Divider = divider.Divider
pub type Sizes = remembered.Sizes
pub type Closed = marks.Closed

pub type Problem = no_usable_region | empty_history | no_such_pane(Pane)

Problem is Shown {
  fn text(self) -> Text {
    match self {
      :no_usable_region => "the screen has no room outside its hinges and insets"
      :empty_history => "the history is empty, so there's no current pane"
      :no_such_pane(pane) => "the history visits the {pane.name} pane, which the app doesn't have"
    }
  }
}

// Lays the app out on the screen. The history is oldest first, and ends with the current pane.
// A closed pane is put away unless it's current. The remembered sizes move the dividers once the
// layout has been chosen.
pub fn arrange(
  screen: Screen,
  app: App,
  history: [Visit],
  sizes: Sizes = Sizes {},
  closed: Closed = Closed {},
) -> Layout fails Problem {
  claim succeeds == has_answer(screen, app, history)
  claim if succeeds { rules.shows_uncovered(result, current_pane(history)) }
  claim if succeeds { rules.draws_uncovered(result.shown(), current_pane(history)) }
  claim if succeeds {
    rules.stays_visible(result, screen) and rules.only_sheets_overlap(result)
  }

  claim if succeeds { rules.none_is_buried(result) }
  claim if succeeds { rules.keeps_off_hinges(result, screen, app) }
  claim if succeeds {
    rules.keeps_companions_large_enough(result, screen, app, current_pane(history))
  }

  claim if succeeds {
    rules.gives_current_its_due(result, screen, app, current_pane(history))
  }

  claim if succeeds { rules.shows_latest_items(result, history) }
  claim every pane: Pane {
    if succeeds and rules.is_put_away(pane, closed, current_pane(history)) {
      result.get(pane) is none
    }
  }

  choice = choose_for(screen, app, history, closed)
  proof layout_keeps_the_rules(screen, choice, sizes)
  choice.layout(sizes)
}

// What going back would do. To go back, truncate the history to history_size.
pub data Back { history_size: Size, layout: Layout, changes: List<Change> }

// Finds the latest point in the history at which this screen would look different. Returns none if
// there isn't one, so that going back should leave these panes altogether.
pub fn preview_back(
  screen: Screen,
  app: App,
  history: [Visit],
  sizes: Sizes = Sizes {},
  closed: Closed = Closed {},
) -> Back? fails Problem {
  claim succeeds == has_answer(screen, app, history)
  claim if succeeds and result is some(back) {
    1 <= back.history_size < history.size
      and back.layout == arrange(screen, app, history[..back.history_size], sizes, closed)
      and back.changes == changes_between(arrange(screen, app, history, sizes, closed), back.layout)
      and not rules.look_the_same(arrange(screen, app, history, sizes, closed), back.layout)
  }

  claim if succeeds {
    every skipped in (result?.history_size else 0) + 1..history.size {
      rules.look_the_same(
        arrange(screen, app, history, sizes, closed),
        arrange(screen, app, history[..skipped], sizes, closed),
      )
    }
  }

  var choice = choose_for(screen, app, history, closed)
  now = choice.layout(sizes)

  // The claims speak of arrange, so each layout is shown to be the one that it gives.
  prove now == arrange(screen, app, history, sizes, closed)
  for size in reverse 1..history.size {
    invariant choice.recents == Recents.of(history[..size])

    // Each step that has been passed over looks the same as the screen does now.
    invariant every skipped in size..history.size {
      rules.look_the_same(now, arrange(screen, app, history[..skipped], sizes, closed))
    }

    // Calling choose_for would read the whole history again at each step.
    proof stepping_back_is_exact(history[..size + 1])
    recents = choice.recents.step_back(history[..size])
    prove recents == Recents.of(history[..size])
    choice = choose(screen, app, recents, closed) else never
    layout = choice.layout(sizes)

    // So is this one.
    prove layout == arrange(screen, app, history[..size], sizes, closed)
    changes = changes_between(now, layout)
    if not changes.is_empty() { return Back { history_size: size, layout, changes } }
  }

  none
}

// Says what a user would see change, such as when the device is unfolded. It's empty if nothing.
pub fn changes_between(from: Layout, to: Layout) -> List<Change> {
  claim result.is_empty() == rules.look_the_same(from, to)
  claim every each: Change { result.has(each) == rules.happens(each, from, to) }

  change.between(from, to)
}

// Lists the dividers of the layout that arrange gives, the list's first. There are none while a
// sheet shows.
pub fn dividers(
  screen: Screen,
  app: App,
  history: [Visit],
  sizes: Sizes = Sizes {},
  closed: Closed = Closed {},
) -> List<Divider> fails Problem {
  claim succeeds == has_answer(screen, app, history)
  claim if succeeds {
    every each in result { each.lowest <= rules.position_of(each) <= each.highest }
  }

  // A pane has one divider at most, so it can name it.
  claim if succeeds {
    result.map(each => each.pane) is [] | [:list] | [:supporting] | [:list, :supporting]
  }

  claim if succeeds {
    every each in result {
      not rules.is_put_away(each.pane, closed, current_pane(history))
    }
  }

  choose_for(screen, app, history, closed).resizer.dividers(sizes)
}

// Drags the pane's divider to position, or to the nearer end of its range, and returns the sizes to
// pass to later calls. If the pane has no divider listed, they're the same as before.
pub fn drag(
  screen: Screen,
  app: App,
  history: [Visit],
  sizes: Sizes,
  pane: Pane,
  position: Int,
  closed: Closed = Closed {},
) -> Sizes fails Problem {
  claim succeeds == has_answer(screen, app, history)
  claim if succeeds
      and dividers(screen, app, history, sizes, closed).all(each => each.pane != pane) {
    result == sizes
  }

  claim every away: Pane {
    if succeeds and rules.is_put_away(away, closed, current_pane(history)) {
      rules.remember_the_same(result, sizes, away)
    }
  }

  choose_for(screen, app, history, closed).resizer.drag(sizes, pane, position)
}

// Every call begins here, so they all fail for the same reason.
internal fn choose_for(screen: Screen, app: App, history: [Visit], closed: Closed) -> Choice
    fails Problem {
  if history.is_empty() { fail :empty_history }
  if history.first_where(visit => app.needs(visit.pane) is none) is some(visit) {
    fail :no_such_pane(visit.pane)
  }

  choose(screen, app, Recents.of(history), closed) else fail :no_usable_region
}

spec fn has_answer(screen: Screen, app: App, history: [Visit]) -> Bool {
  history.size > 0
    and (every visit in history { app.needs(visit.pane) is not none })
    and any x: Int, y: Int { rules.is_usable(screen, x, y) }
}

spec fn current_pane(history: [Visit]) -> Pane { history.last()?.pane else :detail }
