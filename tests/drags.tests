// Where a dragged divider lands, and which sizes that remembers.
import panes {
  App, Divider, Hinge, Needs, Pane, Screen, Sizes, arrange, changes_between, dividers, drag,
}
import ./support/divider_model { expected_sizes, lines_of, slid, with_tiles }
import ./support/geometry { rect_of, tiles_of }
import ./support/helpers {
  flat, floating_reader, folded, hinged, listed, phone, reader, rects, straddling_reader, tablet,
  three_visits, two_visits, upright, widths,
}
import ./support/worlds { World, layout_of, sized_worlds }

test "a divider goes where it's dragged" {
  sizes = drag(tablet, reader, two_visits, Sizes {}, :list, 500)
  expect sizes == Sizes { list_width: 500 }
  expect rects(tablet, reader, two_visits, sizes) == ["500x800 at (0, 0)", "756x800 at (524, 0)"]

  before = arrange(tablet, reader, two_visits)
  after = arrange(tablet, reader, two_visits, sizes)
  expect changes_between(before, after) == [:moves(:list), :moves(:detail)]
}

test "a drag off the screen stops at the nearer end of the range" {
  expect drag(tablet, reader, two_visits, Sizes {}, :list, -50) == Sizes { list_width: 280 }
  expect drag(tablet, reader, two_visits, Sizes {}, :list, 5000) == Sizes { list_width: 896 }
}

test "from right to left, a drag to the left widens the list" {
  screen = Screen { ..tablet, direction: :right_to_left }
  sizes = drag(screen, reader, two_visits, Sizes {}, :list, 756)
  expect rects(screen, reader, two_visits, sizes)[0] == "500x800 at (780, 0)"
}

test "dragging a divider that isn't listed changes nothing" {
  sizes = Sizes { list_width: 500 }
  expect drag(hinged, reader, two_visits, sizes, :list, 300) == sizes
  expect drag(upright, floating_reader, three_visits, sizes, :list, 300) == sizes
  expect drag(upright, reader, two_visits, sizes, each(:detail, :supporting), 300) == sizes
}

test "a drag doesn't push the other divider" {
  sizes = drag(tablet, reader, three_visits, Sizes {}, :list, 700)
  expect sizes == Sizes { list_width: 552 }
  expect widths(tablet, reader, three_visits, sizes) == [552, 360, 320]

  narrow = drag(tablet, reader, three_visits, Sizes {}, :supporting, 976)
  both = drag(tablet, reader, three_visits, narrow, :list, 700)
  expect widths(tablet, reader, three_visits, both) == [592, 360, 280]
}

test "a drag doesn't pull the other divider, whose size becomes the one shown" {
  wanted = Sizes { list_width: 600, supporting_width: 500 }
  sizes = drag(flat(1400), reader, three_visits, wanted, :list, 400)
  expect sizes == Sizes { list_width: 400, supporting_width: 392 }
  expect widths(flat(1400), reader, three_visits, sizes) == [400, 560, 392]
}

test "a drag in a stack remembers a height, and leaves the sizes that have no divider" {
  sizes = drag(folded, reader, three_visits, Sizes { list_width: 999 }, :supporting, 300)
  expect sizes == Sizes { list_width: 999, supporting_height: 377 }
  expect rects(folded, reader, three_visits, sizes)[1..]
    == ["421x300 at (420, 0)", "421x377 at (420, 324)"]
  expect arrange(folded, reader, three_visits, sizes).supporting?.mode == :stacked
}

test "both panes of a stack follow the divider that's beside them" {
  sizes = drag(upright, reader, three_visits, Sizes {}, :list, 400)
  expect rects(upright, reader, three_visits, sizes)[1..]
    == ["376x1016 at (424, 0)", "376x240 at (424, 1040)"]
}

test "a pane that straddles keeps its minimum in plain sight" {
  sizes = drag(hinged, straddling_reader, three_visits, Sizes {}, :list, 550)
  expect sizes == Sizes { list_width: 352 }
  expect rects(hinged, straddling_reader, three_visits, sizes)[1] == "394x720 at (376, 0)"
}

test "from right to left, a drag leaves behind a pane that's only in line with the divider" {
  screen = Screen { ..flat(800), hinges: [Hinge.horizontal(200)], direction: :right_to_left }
  app = App {
    list: Needs { min_width: 100, min_height: 500, preferred_width: 400 },
    detail: Needs { min_width: 600 },
    supporting: Needs { min_width: 300, min_height: 300 },
    gap: 24,
  }

  expect rects(screen, app, three_visits)
    == ["400x600 at (400, 200)", "600x200 at (0, 0)", "376x600 at (0, 200)"]
  expect listed(screen, app, three_visits) == ["list vertical 24x600 at (376, 200), 300 to 676"]

  sizes = drag(screen, app, three_visits, Sizes {}, :list, 626)
  expect sizes == Sizes { list_width: 150 }
  expect rects(screen, app, three_visits, sizes)
    == ["150x600 at (650, 200)", "600x200 at (0, 0)", "626x600 at (0, 200)"]
}

test "a stacked list's divider stops at the detail pane's minimum height" {
  app = App {
    list: Needs { min_width: 280, min_height: 200, preferred_height: 300, when_crowded: :stack },
    detail: reader.detail,
    gap: 24,
  }

  expect listed(phone, app, two_visits) == ["list horizontal 400x24 at (0, 300), 200 to 496"]

  sizes = drag(phone, app, two_visits, Sizes {}, :list, 600)
  expect sizes == Sizes { list_height: 496 }
  expect rects(phone, app, two_visits, sizes) == ["400x496 at (0, 0)", "400x280 at (0, 520)"]
  expect arrange(phone, app, two_visits, sizes).list?.mode == :stacked
}

fn expect_drag_lands(world: World, listed: [Divider], pane: Pane, position: Int) {
  sizes = drag(world.screen, world.app, world.history, world.sizes, pane, position)
  own = listed.first_where(each => each.pane == pane) else {
    expect sizes == world.sizes
    return
  }

  landing = position.clamp(own.lowest, own.highest)
  expect dividers(world.screen, world.app, world.history, sizes)
      .map(each => (each.pane, Int(each.position())))
    == listed.map(each => (each.pane, if each == own { landing } else { each.position() }))

  before = layout_of(world)
  line = lines_of(world, tiles_of(before))
      .first_where(each => each.axis == own.orientation and rect_of(each.area) == own.rect)
    else panic("the model has each divider")
  tiles = slid(tiles_of(before), line, landing)
  expect layout_of(World { ..world, sizes }) == with_tiles(before, tiles)
  expect sizes == expected_sizes(world, listed, pane, tiles)
}

test "a drag slides just its divider, and remembers just the sizes that it should" {
  for at, world in sized_worlds() {
    listed = dividers(world.screen, world.app, world.history, world.sizes)
    for pane in Pane.all { expect_drag_lands(world, listed, pane, at % 17 - 1) }
  }
}
