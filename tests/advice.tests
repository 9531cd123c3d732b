// Follows the README's advice, and shows what happens to an app that doesn't.
import panes { App, Insets, Needs, Screen, Sizes }
import ./helpers { laptop, rects, two_visits }

test "minimum heights keep a keyboard from squeezing the detail pane on a laptop" {
  typing = Screen { ..laptop, insets: Insets { bottom: 400 } }
  list = Needs { min_width: 280, preferred_width: 320 }
  detail = Needs { min_width: 360 }
  expect rects(typing, App { list, detail, gap: 24 }, two_visits, Sizes {})
    == ["700x420 at (0, 0)", "700x20 at (0, 420)"]

  app = App {
    list: Needs { ..list, min_height: 200 },
    detail: Needs { ..detail, min_height: 280 },
    supporting: Needs {
      min_width: 280,
      min_height: 160,
      when_crowded: :float,
      waits_for_visit: true,
    },
    gap: 24,
  }

  expect rects(typing, app, two_visits, Sizes {}) == ["316x420 at (0, 0)", "360x420 at (340, 0)"]
  expect rects(laptop, app, two_visits, Sizes {}) == ["700x420 at (0, 0)", "700x420 at (0, 420)"]
}
