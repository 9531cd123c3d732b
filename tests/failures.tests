// When a call fails, and the reason that it gives.
import panes { App, Needs, Sizes, Visit, arrange, dividers, drag, preview_back }
import ./support/helpers { flat, one_visit, visits }

type Call = arranging | going_back | listing | dragging

// How the call's failure prints on a screen with no width, for an app with only a detail pane.
fn reason(call: Call, history: [Visit]) -> Text? {
  screen = flat(0)
  app = App { detail: Needs {}, gap: 24 }
  {
    match call {
      :arranging => _ = arrange(screen, app, history)
      :going_back => _ = preview_back(screen, app, history)
      :listing => _ = dividers(screen, app, history)
      :dragging => _ = drag(screen, app, history, Sizes {}, :list, 0)
    }
  } catch problem {
    return "{problem}"
  }

  none
}

test "every call gives the same reason, and blames the history before the screen" {
  call = each(Call.all)
  expect reason(call, []) == "the history is empty, so there's no current pane"
  expect reason(call, visits([:supporting, :list, :detail]))
    == "the history visits the supporting pane, which the app doesn't have"
  expect reason(call, one_visit) == "the screen has no room outside its hinges and insets"
}
