// Which dividers are listed, where they are and how far they go.
import panes { App, Hinge, Needs, Orientation, Pane, Screen, dividers }
import ./support/divider_model { expected_dividers, leaves_a_pane_behind, lines_of }
import ./support/geometry { tiles_of }
import ./support/helpers {
  flat, floating_reader, folded, has_sheet, hinged, laptop, listed, phone, reader,
  straddling_reader, tablet, three_visits, two_visits, upright, visits,
}
import ./support/worlds { layout_of, sized_worlds }

test "two panes side by side have the list's divider" {
  expect listed(tablet, reader, two_visits) == ["list vertical 24x800 at (320, 0), 280 to 896"]
}

test "from right to left, a position is still the left edge" {
  screen = Screen { ..tablet, direction: :right_to_left }
  expect listed(screen, reader, two_visits) == ["list vertical 24x800 at (936, 0), 360 to 976"]
  expect dividers(screen, reader, two_visits)[0].position() == 936
}

test "each of two dividers has the range that the other leaves it" {
  expect listed(tablet, reader, three_visits) == [
    "list vertical 24x800 at (320, 0), 280 to 552",
    "supporting vertical 24x800 at (936, 0), 704 to 976",
  ]
}

test "a stack has a horizontal divider" {
  expect listed(folded, reader, three_visits)
    == ["supporting horizontal 421x24 at (420, 437), 280 to 517"]
  expect dividers(folded, reader, three_visits)[0].position() == 437

  expect listed(upright, reader, three_visits) == [
    "list vertical 24x1280 at (320, 0), 280 to 416",
    "supporting horizontal 456x24 at (344, 1016), 280 to 1096",
  ]
}

test "what a hinge hides doesn't widen a range" {
  expect listed(hinged, straddling_reader, three_visits) == [
    "list vertical 24x720 at (320, 0), 280 to 352",
    "supporting vertical 24x720 at (770, 0), 738 to 810",
  ]
}

test "a lone pane, a hinge, a fold and a sheet have no divider" {
  expect listed(phone, reader, two_visits) == []
  expect listed(hinged, App { ..reader, gap: each(0, 24, 34) }, two_visits) == []
  expect listed(folded, App { ..reader, gap: each(0, 24) }, two_visits) == []
  expect listed(upright, floating_reader, three_visits) == []
}

test "a gap of 0 is a divider" {
  expect listed(tablet, App { ..reader, gap: 0 }, two_visits)
    == ["list vertical 0x800 at (320, 0), 280 to 920"]
}

test "with no detail pane showing, the divider is the list's" {
  expect listed(flat(600), reader, visits([:list, :supporting]))
    == ["list vertical 24x800 at (288, 0), 280 to 296"]
}

test "a pane that straddles keeps a unit in the divider's region" {
  app = App {
    list: Needs { min_width: 100 },
    detail: Needs { min_width: 450, may_straddle: true },
    gap: 10,
  }

  screen = Screen { ..flat(1000), hinges: [Hinge.vertical(551)] }
  expect dividers(screen, app, two_visits).map(each => each.highest) == [540]
}

test "a divider below the list is the supporting pane's, though the detail pane ends at a fold" {
  app = App {
    list: Needs { min_width: 300, min_height: 500, may_straddle: true },
    detail: Needs { min_width: 400 },
    supporting: Needs { min_width: 700, min_height: 200, when_crowded: :stack },
  }

  expect listed(laptop, app, three_visits) == [
    "list vertical 0x420 at (300, 0), 300 to 300",
    "supporting horizontal 300x0 at (0, 570), 500 to 640",
  ]
}

test "the dividers are just where panes face each other, and go as far as their panes allow" {
  var kinds = Map<(Pane, Orientation, Int), Int>(), ragged = 0
  for world in sized_worlds() {
    layout = layout_of(world)
    expect dividers(world.screen, world.app, world.history, world.sizes)
      == expected_dividers(world, layout)
    if has_sheet(layout) { continue }

    tiles = tiles_of(layout)
    for line in lines_of(world, tiles) {
      kinds.increment((line.pane, line.axis, line.followers.size))
      if leaves_a_pane_behind(tiles, line) { ragged += 1 }
    }
  }

  // The worlds reach each pane's divider on each axis, with two followers and with three.
  expect kinds.size == 8 and kinds.all((_, count) => count >= 10)
  expect ragged >= 10
}
