// Resizes a window a unit at a time, and watches how its panes are arranged.
import panes { App, Mode, Needs, Orientation, Screen, arrange }
import ./support/fit_model { current_member, expected_members, without_sheet }
import ./support/helpers {
  Arrangement, arrangement_of, described, flat, has_sheet, three_visits, two_visits,
}
import ./support/worlds { World, layout_of, window_world_of, with_sizes }

// Returns the arrangements in the order that they're gone through.
fn expect_none_comes_back(steps: [Arrangement]) -> List<Arrangement> {
  var seen = copy steps
  seen.dedup()
  for at, each in seen { expect not seen[..at].has(each) }

  seen
}

test "a window that's widened between one column and three changes over once at most" {
  side = Needs { min_width: 280, preferred_width: 320, when_crowded: :stack }
  detail = Needs { min_width: 360, preferred_width: 600 }
  app = App { list: side, detail, supporting: side, gap: 24 }

  steps = List.filled_by(304, at => arrangement_of(arrange(flat(664 + at), app, two_visits)))
  seen = expect_none_comes_back(steps)
  expect seen.size <= 2
  for each in seen {
    expect each.modes.size == 3 and each.modes.count(((_, mode)) => mode == :stacked) == 1
  }

  expect arrangement_of(arrange(flat(663), app, two_visits)).pairs == ["above", "above", "above"]
  expect described(flat(968), app, two_visits) == [
    "list tiled 280x800 at (0, 0)",
    "detail tiled 360x800 at (304, 0)",
    "supporting tiled 280x800 at (688, 0)",
  ]
}

test "a window that's made taller keeps three panes, and no arrangement comes back" {
  supporting = Needs {
    min_width: 360,
    min_height: 400,
    preferred_width: 560,
    preferred_height: 600,
  }

  app = App {
    list: Needs { ..supporting, min_width: 480, when_crowded: :stack },
    detail: Needs { min_width: 600, min_height: 200, preferred_height: 600, when_crowded: :stack },
    supporting,
    gap: 8,
  }

  steps = List.filled_by(801, at => {
    arrangement_of(arrange(Screen { width: 1114, height: 700 + at }, app, three_visits))
  })

  expect expect_none_comes_back(steps).all(each => each.modes.size == 3)
}

// A sheet may bury a pane at one size and not at the next, so this looks behind it.
fn arrangement_in(world: World) -> Arrangement {
  layout = layout_of(world)
  if not has_sheet(layout) { return arrangement_of(layout) }

  behind = arrangement_of(without_sheet(world, expected_members(world).0))
  Arrangement { ..behind, modes: behind.modes + [(current_member(world).pane, Mode.sheet)] }
}

test "as a window with no hinge grows wider or taller, no arrangement comes back" {
  set_time_limit(120s)
  axis = each(Orientation.all)
  var all = Set<Arrangement>()
  for seed in 0..1500 {
    plain = window_world_of(seed)
    world = if seed % 4 == 0 { with_sizes(plain, -seed) } else { plain }
    steps = List.filled_by(40, at => {
      var screen = world.screen
      if axis == :vertical { screen.width = 2 + at } else { screen.height = 2 + at }
      arrangement_in(World { ..world, screen })
    })

    all.extend(expect_none_comes_back(steps))
  }

  // The worlds reach all six ways to put three panes beside and above each other, and sheets.
  expect Set.of(all.filter_map(each => if each.pairs.size == 3 { each.pairs } else { none })).size
    == 6
  expect all.any(each => each.modes.any(((_, mode)) => mode == :sheet))
}
