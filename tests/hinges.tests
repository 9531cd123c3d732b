// Which hinge panes meet at.
import panes { App, Hinge, Needs, Screen, arrange }
import ./support/helpers { flat, one_visit, three_columns, widths }

test "the detail pane shares whichever side of a hinge suits the preferred widths" {
  expect widths(Screen { ..flat(2000), hinges: [Hinge.vertical(1200)] }, three_columns, one_visit)
    == [300, 900, 800]
  expect widths(Screen { ..flat(2000), hinges: [Hinge.vertical(800)] }, three_columns, one_visit)
    == [800, 800, 400]
}

test "of two hinges, panes meet at the one that's nearer their preferred widths" {
  trifold = Screen { ..flat(1200), hinges: [Hinge.vertical(400), Hinge.vertical(800)] }
  wide = App { ..three_columns, detail: Needs { may_straddle: true } }
  expect widths(trifold, App { ..wide, supporting: none }, one_visit) == [400, 800]
  expect widths(trifold, App { ..wide, list: none }, one_visit) == [800, 400]
  expect widths(trifold, wide, one_visit) == [400, 400, 400]
}

test "of several hinges, panes meet at the one that leaves the least blank" {
  trifold = Screen { ..flat(880), hinges: [Hinge.vertical(280), Hinge.vertical(580)] }
  expect widths(trifold, App { list: Needs {}, detail: Needs { may_straddle: true } }, one_visit)
    == [280, 600]

  // The hinge that's nearest to their preferred widths would leave the detail pane a sliver.
  sliver = Screen { ..flat(900), hinges: [Hinge.vertical(400), Hinge.vertical(800)] }
  expect widths(sliver, App { list: Needs {}, detail: Needs { preferred_width: 200 } }, one_visit)
    == [400, 400]
}

test "of many hinges, those nearest to the preferred widths are compared" {
  screen = Screen { ..flat(2000), hinges: List.filled_by(19, at => Hinge.vertical(100 + at * 100)) }
  list = Needs { preferred_width: 1320, may_straddle: true }
  expect widths(
    screen,
    App { list, detail: Needs { min_width: 200, may_straddle: true } },
    one_visit,
  ) == [1300, 700]
}

test "four hinges are all compared, even the one that's farthest from the preferred widths" {
  screen = Screen { ..flat(500), hinges: List.filled_by(4, at => Hinge.vertical(100 + at * 100)) }
  list = Needs { preferred_width: 400 }
  expect widths(screen, App { list, detail: Needs { may_straddle: true } }, one_visit) == [100, 400]
}

test "of two hinges that are equally good, panes meet at the first" {
  trifold = Screen { ..flat(1200), hinges: [Hinge.vertical(400), Hinge.vertical(800)] }
  layout = arrange(trifold, App { list: Needs {}, detail: Needs {} }, one_visit)
  expect layout.list?.rect.left == 0 and layout.detail?.rect.left == 400
}

test "three panes don't pass up a hinge for a layout that's only as good" {
  hinges = [Hinge.vertical(100), Hinge.vertical(400), Hinge.vertical(500, 200)]
  row = App {
    list: Needs { min_width: 100, may_straddle: true },
    detail: Needs { min_width: 300, preferred_width: 300, may_straddle: true },
    supporting: Needs { min_width: 100, preferred_width: 500 },
  }

  expect widths(Screen { ..flat(1300), hinges }, row, one_visit) == [100, 400, 600]
}

test "two panes sit side by side if meeting at a horizontal hinge would leave more blank" {
  screen = Screen { ..flat(1200), hinges: [Hinge.horizontal(100), Hinge.horizontal(700)] }
  list = Needs { min_height: 200, preferred_width: 300 }
  expect widths(screen, App { list, detail: Needs { may_straddle: true } }, one_visit) == [300, 900]
}
