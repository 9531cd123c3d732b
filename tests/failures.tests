// When a call fails, and the reason that it gives.
import panes { App, Needs, Pane, Screen, Sizes, Visit, arrange, dividers, drag, preview_back }
import ./support/geometry { is_usable }
import ./support/helpers { flat, mail, one_visit, phone, reader, tablet, two_visits, visits }
import ./support/worlds { layout_of, world_count, world_of }

type Call = arranging | going_back | listing | dragging

// How the call's failure prints on a screen with no width, for an app with only a detail pane.
fn reason(call: Call, history: [Visit]) -> Text? {
  screen = flat(0)
  app = App { detail: Needs {}, gap: 24 }
  {
    match call {
      :arranging => _ = arrange(screen, app, history)
      :going_back => _ = preview_back(screen, app, history)
      :listing => _ = dividers(screen, app, history)
      :dragging => _ = drag(screen, app, history, Sizes {}, :list, 0)
    }
  } catch problem {
    return "{problem}"
  }

  none
}

test "every call gives the same reason, and blames the history before the screen" {
  call = each(Call.all)
  expect reason(call, []) == "the history is empty, so there's no current pane"
  expect reason(call, visits([:supporting, :list, :detail]))
    == "the history visits the supporting pane, which the app doesn't have"
  expect reason(call, one_visit) == "the screen has no room outside its hinges and insets"
}

test "a call that has no answer says why" {
  app = App { detail: Needs {} }
  expect arrange(phone, app, []) fails :empty_history
  expect arrange(phone, app, visits([:list, :detail])) fails :no_such_pane(:list)
  expect arrange(Screen { ..phone, height: 0 }, app, one_visit) fails :no_usable_region
}

test "going back fails for the same reasons as arranging" {
  inbox = Visit { pane: :list }
  message = Visit { pane: :detail, item: "a" }
  expect preview_back(phone, mail, []) fails :empty_history
  expect preview_back(flat(0), mail, [inbox]) fails :no_usable_region
  expect preview_back(phone, App { ..mail, list: none }, [inbox, message]) fails :no_such_pane(
    :list
  )
}

test "listing dividers fails for the same reasons as arranging" {
  expect dividers(tablet, reader, []) fails :empty_history
  expect dividers(flat(0), reader, two_visits) fails :no_usable_region
  expect dividers(tablet, App { ..reader, list: none }, two_visits) fails :no_such_pane(:list)
}

test "a drag fails for the same reasons as arranging" {
  pane = each(Pane.all)
  expect drag(tablet, reader, [], Sizes {}, pane, 0) fails :empty_history
  expect drag(flat(0), reader, two_visits, Sizes {}, pane, 0) fails :no_usable_region

  listless = App { ..reader, list: none }
  expect drag(tablet, listless, two_visits, Sizes {}, pane, 0) fails :no_such_pane(:list)
  expect drag(tablet, listless, two_visits[1..], Sizes {}, pane, 0) == Sizes {}
}

test "a call fails only on a screen with no visible point" {
  for seed in 0..world_count {
    world = world_of(seed)
    if is_usable(world.screen) {
      _ = layout_of(world)
    } else {
      expect layout_of(world) fails :no_usable_region
    }
  }
}
