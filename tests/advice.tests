// Follows the README's advice, and shows what happens to an app that doesn't.
import panes { App, Change, Closed, Insets, Needs, Pane, Screen, Visit, arrange, preview_back }
import ./support/helpers { laptop, reader, rects, tablet, two_visits, visits }

test "minimum heights keep a keyboard from squeezing the detail pane on a laptop" {
  typing = Screen { ..laptop, insets: Insets { bottom: 400 } }
  list = Needs { min_width: 280, preferred_width: 320 }
  detail = Needs { min_width: 360 }
  expect rects(typing, App { list, detail, gap: 24 }, two_visits)
    == ["700x420 at (0, 0)", "700x20 at (0, 420)"]

  app = App {
    list: Needs { ..list, min_height: 200 },
    detail: Needs { ..detail, min_height: 280 },
    supporting: Needs {
      min_width: 280,
      min_height: 160,
      when_crowded: :float,
      waits_for_visit: true,
    },
    gap: 24,
  }

  expect rects(typing, app, two_visits) == ["316x420 at (0, 0)", "360x420 at (340, 0)"]
  expect rects(laptop, app, two_visits) == ["700x420 at (0, 0)", "700x420 at (0, 420)"]
}

const reading: List<Visit> = [
  Visit { pane: :list },
  Visit { pane: :detail, item: "message 7" },
  Visit { pane: :detail, item: "message 8" },
  Visit { pane: :supporting, item: "message 8" },
]

const supporting_closed = Closed { supporting: true }

// What each press of back changes, until there's nothing to go back to.
fn presses(history: [Visit], closed: Closed) -> List<List<Change>> {
  back = preview_back(tablet, reader, history, closed: closed) else return []
  [back.changes] + presses(history[..back.history_size], closed)
}

// This is the README's function.
fn leave_closed_panes(edit history: List<Visit>, closed: Closed) {
  while history.last() is some(visit)
      and ((visit.pane == :list and closed.list)
        or (visit.pane == :supporting and closed.supporting)) {
    _ = history.pop()
  }

  if history.is_empty() { history.push(Visit { pane: :detail }) }
}

test "a dismissed pane comes back if the app only adds a visit to another" {
  history = reading + [Visit { pane: :detail, item: "message 8" }]
  expect presses(history, supporting_closed)[..3] == [
    [:moves(:detail), :appears(:supporting)],
    [:moves(:detail), :disappears(:supporting)],
    [:changes_item(:detail)],
  ]
}

test "once a dismissed pane's visits are dropped, one press of back shows the message before" {
  var history = copy reading
  leave_closed_panes(edit history, supporting_closed)
  expect rects(tablet, reader, history, closed: supporting_closed)
    == ["320x800 at (0, 0)", "936x800 at (344, 0)"]
  expect arrange(tablet, reader, history, closed: supporting_closed).detail?.item == "message 8"

  back = preview_back(tablet, reader, history, closed: supporting_closed) else panic("7 differs")
  expect back.changes == [:changes_item(:detail)] and back.layout.detail?.item == "message 7"
}

test "after that advice, no closed pane shows, even if the history visited no other" (
  order: List<Pane>,
  closed: Closed,
) {
  var history = visits(order)
  leave_closed_panes(edit history, closed)
  layout = arrange(tablet, reader, history, closed: closed)
  expect not (closed.list and layout.list is not none)
  expect not (closed.supporting and layout.supporting is not none)
}
