// Checks that room only goes to a preferred size that it serves, beside panes that cross a hinge.
import panes { App, Hinge, Layout, Length, Needs, Orientation, Pane, Screen, Sizes }
import ./helpers { arrangement_of, rects, three_visits }
import ./model { layout_of, usable_worlds }
import ./worlds { World, enlarged, uneven_world_of }

const uneven_world_count = 20_000

// They're enlarged, so that a wrong share can't pass for rounding.
fn large_worlds() -> List<World> {
  worlds = usable_worlds() + List.filled_by(uneven_world_count, seed => uneven_world_of(seed))
  worlds.map(world => enlarged(world, 12))
}

test "a preferred width that a pane can't have takes no room from the list" {
  screen = Screen { width: 840, height: 700, hinges: [Hinge.vertical(420)] }
  app = App {
    list: Needs { min_width: 160, preferred_width: 400 },
    detail: Needs { min_width: 480, may_straddle: true },
    supporting: Needs { min_width: 400, preferred_width: each(420, 800), when_crowded: :stack },
    gap: 24,
  }

  expect rects(screen, app, three_visits, Sizes {})
    == ["336x700 at (0, 0)", "480x338 at (360, 0)", "420x338 at (420, 362)"]
}

fn preferring(world: World, pane: Pane, axis: Orientation, size: Length) -> World {
  var needs = world.app.needs(pane) else panic("only the app's panes are shown")
  if axis == :vertical { needs.preferred_width = size } else { needs.preferred_height = size }
  app = match pane {
    :list => App { ..world.app, list: needs }
    :detail => App { ..world.app, detail: needs }
    :supporting => App { ..world.app, supporting: needs }
  }

  World { ..world, app }
}

fn lengths(layout: Layout) -> List<(Int, Int)> {
  layout.shown().map(((_, own)) => (Int(own.rect.width()), Int(own.rect.height())))
}

test "a pane that stays as it is however much it prefers takes no room from the others" {
  set_time_limit(120s)
  axis = each(Orientation.all)
  var unmoved = 0
  for world in large_worlds() {
    for (pane, _) in layout_of(world).shown() {
      modest = layout_of(preferring(world, pane, axis, 0))
      greedy = layout_of(preferring(world, pane, axis, 150))
      if greedy.get(pane) != modest.get(pane) { continue }

      // Growing in one arrangement can leave so much blank that another is chosen.
      if arrangement_of(greedy) != arrangement_of(modest) { continue }
      expect lengths(greedy) == lengths(modest)
      unmoved += 1
    }
  }

  expect unmoved >= 10_000
}
