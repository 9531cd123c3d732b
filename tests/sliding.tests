// Compares dividers with a slow model, which looks for them on every line of a small screen and
// slides them a unit at a time. It calls none of the package's own geometry.
import panes { Divider, Orientation, Pane, Sizes, dividers, drag }
import ./support/divider_model {
  expected_dividers, expected_resizing, expected_sizes, leaves_a_pane_behind, lines_of, slid,
  with_tiles,
}
import ./support/fit_model {
  current_member, expect_only_covered_are_dropped, expected_members, without_sheet,
}
import ./support/geometry { rect_of, tiles_of }
import ./support/helpers { has_sheet }
import ./support/worlds { World, layout_of, sized_worlds }

test "the dividers are just where panes face each other, and go as far as their panes allow" {
  var kinds = Map<(Pane, Orientation, Int), Int>(), ragged = 0
  for world in sized_worlds() {
    layout = layout_of(world)
    expect dividers(world.screen, world.app, world.history, world.sizes)
      == expected_dividers(world, layout)
    if has_sheet(layout) { continue }

    tiles = tiles_of(layout)
    for line in lines_of(world, tiles) {
      kinds.increment((line.pane, line.axis, line.followers.size))
      if leaves_a_pane_behind(tiles, line) { ragged += 1 }
    }
  }

  // The worlds reach each pane's divider on each axis, with two followers and with three.
  expect kinds.size == 8 and kinds.all((_, count) => count >= 10)
  expect ragged >= 10
}

test "the sizes move the dividers as near as they can go, and change nothing else" {
  var resized = 0, buried_or_bared = 0
  for world in sized_worlds() {
    layout = layout_of(world)
    chosen = layout_of(World { ..world, sizes: Sizes {} })
    if layout != chosen { resized += 1 }
    if not has_sheet(chosen) {
      expect layout == expected_resizing(world, chosen)
      continue
    }

    current = current_member(world).pane
    expect layout.get(current) == chosen.get(current)
    behind = without_sheet(world, expected_members(world).0)
    expect_only_covered_are_dropped(expected_resizing(world, behind), layout, current)
    if layout.shown().size != chosen.shown().size { buried_or_bared += 1 }
  }

  expect resized >= 1000 and buried_or_bared >= 1
}

fn expect_drag_lands(world: World, listed: [Divider], pane: Pane, position: Int) {
  sizes = drag(world.screen, world.app, world.history, world.sizes, pane, position)
  own = listed.first_where(each => each.pane == pane) else {
    expect sizes == world.sizes
    return
  }

  landing = position.clamp(own.lowest, own.highest)
  expect dividers(world.screen, world.app, world.history, sizes)
      .map(each => (each.pane, Int(each.position())))
    == listed.map(each => (each.pane, if each == own { landing } else { each.position() }))

  before = layout_of(world)
  line = lines_of(world, tiles_of(before))
      .first_where(each => each.axis == own.orientation and rect_of(each.area) == own.rect)
    else panic("the model has each divider")
  tiles = slid(tiles_of(before), line, landing)
  expect layout_of(World { ..world, sizes }) == with_tiles(before, tiles)
  expect sizes == expected_sizes(world, listed, pane, tiles)
}

test "a drag slides just its divider, and remembers just the sizes that it should" {
  for at, world in sized_worlds() {
    listed = dividers(world.screen, world.app, world.history, world.sizes)
    for pane in Pane.all { expect_drag_lands(world, listed, pane, at % 17 - 1) }
  }
}
