// Where the current pane goes when it has the screen to itself.
import panes { App, Hinge, Needs, Rect, Screen, Visit, arrange }
import ./support/helpers { book, one_visit, phone, rect }

fn alone(screen: Screen, needs: Needs) -> Rect? {
  arrange(screen, App { detail: needs }, one_visit).detail?.rect
}

test "a lone pane fills a flat screen, and shows the item of its visit" {
  layout = arrange(phone, App { detail: Needs {} }, [Visit { pane: :detail, item: "mail 7" }])
  expect layout.detail?.rect == rect(0, 0, 400, 800) and layout.detail?.item == "mail 7"
}

test "a lone pane crosses a hinge only if it may" {
  expect alone(book, Needs {}) == rect(0, 0, 400, 700)
  expect alone(book, Needs { may_straddle: true }) == rect(0, 0, 840, 700)
}

test "a lone pane takes the largest region, or of equal ones the most central" {
  expect alone(Screen { ..book, width: 900 }, Needs {}) == rect(440, 0, 900, 700)
  trifold = Screen { width: 900, height: 700, hinges: [Hinge.vertical(300), Hinge.vertical(600)] }
  expect alone(trifold, Needs {}) == rect(300, 0, 600, 700)
}

test "the current pane is shown below its minimum before it's hidden or crosses a hinge" {
  expect alone(book, Needs { min_width: 600, min_height: 900 }) == rect(0, 0, 400, 700)
}

test "a pane that may straddle doesn't end under a hinge" {
  expect alone(Screen { ..book, width: 420 }, Needs { may_straddle: true }) == rect(0, 0, 400, 700)
}
