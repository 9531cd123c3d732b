// Checks that the package chose the best of all the layouts that a small screen allows.
import panes { App, Hinge, Needs, Screen }
import ./support/divider_model { settled }
import ./support/fit_model { expected_members }
import ./support/geometry { area_of, runs, whole }
import ./support/helpers { described, listed, three_visits }
import ./support/layout_model { at_most_hinges, cuts, judged }
import ./support/worlds { World, layout_of, usable_worlds }

// The other direction is tested as a mirror image, and so is left out here.
test "of all the layouts that the rules allow, the one with the fewest faults is chosen" {
  set_time_limit(120s)
  for seeded in usable_worlds() {
    world = World { ..seeded, screen: Screen { ..seeded.screen, direction: :left_to_right } }
    (members, floats) = expected_members(world)
    if floats { continue }

    area = whole(world.screen)
    ordered = members.sorted_by(member => Int(member.pane))
    all = cuts(world, area, ordered).map(one => judged(one, ordered))
    areas = layout_of(world).shown().map(((_, placement)) => area_of(placement.rect))
    var matches = all.filter(one => one.areas == areas)

    // Layouts are compared as they're cut, and a divider may then leave a pane behind.
    if matches.is_empty() {
      matches = all.filter(one => {
        cut = Map.of_pairs(List.filled_by(areas.size, at => (ordered[at].pane, one.areas[at])))
        settled(world, cut).values() == areas
      })
    }

    expect not matches.is_empty()
    chosen = matches.sorted_by(one => (-one.hinge_count(), one.faults))[0]

    // Only three panes may pass up a hinge, and only for a layout with fewer faults.
    rivals = at_most_hinges(all)
    expect rivals.has(chosen)
      or (members.size == 3
        and rivals.all(one => one.shape != chosen.shape or chosen.faults < one.faults))

    // Sharing has a rule of its own, so other cuts only win if they're better with any shares.
    for better in rivals.filter(one => one.faults < chosen.faults) {
      expect rivals.any(
        one => one.shape == better.shape
          and one.hinges == better.hinges
          and one.faults >= chosen.faults
      )
    }

    // In a single row, that rule also comes nearest to the preferred sizes.
    if chosen.faults.stacks == 0 and runs(world.screen, :horizontal, area.y).size == 1 {
      expect rivals.all(one => one.faults >= chosen.faults)
    }
  }
}

test "of two layouts that are equally good on four regions, the same one is always chosen" {
  screen = Screen { width: 800, height: 800, hinges: [Hinge.vertical(400), Hinge.horizontal(400)] }
  needs = Needs { min_width: 280, min_height: 200 }
  app = App { list: needs, detail: needs, supporting: needs, gap: 24 }

  // The supporting pane would do as well at (0, 400).
  expect described(screen, app, three_visits) == [
    "list tiled 400x400 at (0, 0)",
    "detail tiled 400x400 at (400, 0)",
    "supporting tiled 400x400 at (400, 400)",
  ]

  expect listed(screen, app, three_visits) == []
}
