import panes { App, Hinge, Insets, Needs, Screen }
import ./support/helpers { book, described, flat, mail, one_visit, visits }

test "from right to left, the list is on the right" {
  expect described(Screen { ..flat(700), direction: :right_to_left }, mail, visits([:list]))
    == ["list tiled 300x800 at (400, 0)", "detail tiled 380x800 at (0, 0)"]
}

test "hinges and insets stay where they are" {
  screen = Screen {
    ..flat(900),
    hinges: [Hinge.vertical(500, 20)],
    insets: Insets { left: 30 },
    direction: :right_to_left,
  }

  expect described(screen, mail, visits([:list]))
    == ["list tiled 380x800 at (520, 0)", "detail tiled 470x800 at (30, 0)"]
}

test "a lone pane takes the page that's read first" {
  expect described(
    Screen { ..book, direction: :right_to_left },
    App { detail: Needs {} },
    one_visit,
  ) == ["detail tiled 400x700 at (440, 0)"]
}
