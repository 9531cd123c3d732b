// Checks that room only goes to a preferred size that it serves, beside panes that cross a hinge.
import panes { App, Hinge, Needs, Screen, Sizes }
import ./helpers { rects, three_visits }

test "a preferred width that a pane can't have takes no room from the list" {
  screen = Screen { width: 840, height: 700, hinges: [Hinge.vertical(420)] }
  app = App {
    list: Needs { min_width: 160, preferred_width: 400 },
    detail: Needs { min_width: 480, may_straddle: true },
    supporting: Needs { min_width: 400, preferred_width: each(420, 800), when_crowded: :stack },
    gap: 24,
  }

  expect rects(screen, app, three_visits, Sizes {})
    == ["336x700 at (0, 0)", "480x338 at (360, 0)", "420x338 at (420, 362)"]
}
