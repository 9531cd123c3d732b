// Compares closing a pane with what an app had to do before it could: pretend that it has no such
// pane, and strip its visits from the history.
import panes { App, Closed, Pane, Sizes, dividers, drag }
import ./support/fit_model { current_member }
import ./support/worlds { World, closed_worlds, layout_of }

fn marked(world: World) -> List<Pane> {
  Pane.all.filter(pane => match pane {
    :list => world.closed.list
    :detail => false
    :supporting => world.closed.supporting
  })
}

fn put_away(world: World) -> List<Pane> {
  marked(world).filter(pane => pane != current_member(world).pane)
}

fn pretended(world: World) -> World {
  away = put_away(world)
  app = App {
    ..world.app,
    list: if away.has(:list) { none } else { world.app.list },
    supporting: if away.has(:supporting) { none } else { world.app.supporting },
  }

  history = world.history.filter(visit => not away.has(visit.pane))
  World { ..world, app, history, closed: Closed {} }
}

fn dragged(world: World, pane: Pane, position: Int) -> Sizes {
  drag(world.screen, world.app, world.history, world.sizes, pane, position, world.closed)
}

test "the other panes sit just where they would in an app without those that are put away" {
  var appeared = 0, changed_mode = 0, closed_but_current = 0
  for world in closed_worlds() {
    layout = layout_of(world)
    expect layout == layout_of(pretended(world))

    open = layout_of(World { ..world, closed: Closed {} })
    for (pane, placement) in layout.shown() {
      if open.get(pane) is none { appeared += 1 }
      if open.get(pane) is some(before) and before.mode != placement.mode { changed_mode += 1 }
      if marked(world).has(pane) { closed_but_current += 1 }
    }
  }

  expect appeared >= 100 and changed_mode >= 100 and closed_but_current >= 100
}

test "dividers and drags are those of an app without the panes that are put away" {
  var resized = 0
  for at, world in closed_worlds() {
    plain = pretended(world)
    expect dividers(world.screen, world.app, world.history, world.sizes, world.closed)
      == dividers(plain.screen, plain.app, plain.history, plain.sizes)

    for pane in Pane.all {
      sizes = dragged(world, pane, at % 17 - 1)
      expect sizes == dragged(plain, pane, at % 17 - 1)
      if sizes != world.sizes { resized += 1 }
    }
  }

  expect resized >= 1000
}
