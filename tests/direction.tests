// Screens that are read from right to left.
import panes { App, Hinge, Insets, Needs, Rect, Screen }
import ./support/helpers { book, described, flat, mail, one_visit, visits }
import ./support/worlds { World, layout_of, sized_worlds }

test "from right to left, the list is on the right" {
  expect described(Screen { ..flat(700), direction: :right_to_left }, mail, visits([:list]))
    == ["list tiled 300x800 at (400, 0)", "detail tiled 380x800 at (0, 0)"]
}

test "hinges and insets stay where they are" {
  screen = Screen {
    ..flat(900),
    hinges: [Hinge.vertical(500, 20)],
    insets: Insets { left: 30 },
    direction: :right_to_left,
  }

  expect described(screen, mail, visits([:list]))
    == ["list tiled 380x800 at (520, 0)", "detail tiled 470x800 at (30, 0)"]
}

test "a lone pane takes the page that's read first" {
  expect described(
    Screen { ..book, direction: :right_to_left },
    App { detail: Needs {} },
    one_visit,
  ) == ["detail tiled 400x700 at (440, 0)"]
}

test "turning the screen around and reading it the other way mirrors the layout" {
  for world in sized_worlds() {
    screen = world.screen
    turned = Screen {
      ..screen,
      hinges: screen.hinges.map(hinge => if hinge.orientation == :horizontal {
        hinge
      } else {
        Hinge { ..hinge, start: screen.width - hinge.start - hinge.thickness }
      }),
      insets: Insets { ..screen.insets, left: screen.insets.right, right: screen.insets.left },
      direction: if screen.direction == :left_to_right { :right_to_left } else { :left_to_right },
    }

    expect layout_of(World { ..world, screen: turned }).shown().map(((_, p)) => p.rect)
      == layout_of(world).shown().map(((_, p)) => {
        Rect { ..p.rect, left: screen.width - p.rect.right, right: screen.width - p.rect.left }
      })
  }
}
