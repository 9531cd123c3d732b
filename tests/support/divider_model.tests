// A slow model of dividers. It looks for them on every line of a small screen, and slides them a
// unit at a time.
import panes { Divider, Layout, Orientation, Pane, Placement, Sizes }
import ./geometry {
  Area, Range, Tiles, across, minimum_of, overlap, preference_of, rect_of, runs, size_of, tiles_of,
  whole,
}
import ./helpers { has_sheet }
import ./worlds { World, layout_of, needs_of }

// The axis is the one that the divider moves along. The followers have an edge on its area,
// and those that are before it end there.
pub data Line {
  pane: Pane,
  axis: Orientation,
  area: Area,
  followers: List<Pane>,
  before: List<Pane>,
}

fn Line.gap(self) -> Range { @area.range(@axis) }

pub fn lines_of(world: World, tiles: Tiles) -> List<Line> {
  var lines = List<Line>()
  for axis in Orientation.all {
    for run in runs(world.screen, axis, whole(world.screen).range(axis)) {
      for start in run.start + 1..run.end - world.app.gap {
        gap = Range { start, end: start + world.app.gap }
        if line_at(tiles, axis, run, gap) is some(line) { lines.push(line) }
      }
    }
  }

  lines.sorted_by(line => Int(line.pane))
}

fn line_at(tiles: Tiles, axis: Orientation, run: Range, gap: Range) -> Line? {
  before = tiles.values().filter(area => area.range(axis).end == gap.start)
  after = tiles.values().filter(area => area.range(axis).start == gap.end)
  facing = before.flat_map(a => after.filter_map(b => {
    one = a.range(across(axis))
    other = b.range(across(axis))
    if not overlap(one, other) { return none }
    Range { start: max(one.start, other.start), end: min(one.end, other.end) }
  }))

  length = Range {
    start: try facing.map(range => range.start).min(),
    end: try facing.map(range => range.end).max(),
  }

  followers = tiles.keys().filter(pane => {
    (before + after).has(tiles[pane]) and overlap(tiles[pane].range(across(axis)), length)
  })

  // The detail pane doesn't reach the end of the run on the supporting pane's side.
  parts_supporting = followers.has(:supporting)
    and tiles.get(:detail) is some(detail)
    and if before.has(tiles[:supporting]) {
      run.start < detail.range(axis).start
    } else {
      detail.range(axis).end < run.end
    }

  Line {
    pane: if parts_supporting { :supporting } else { :list },
    axis,
    area: Area { x: length, y: length }.with_range(axis, gap),
    followers,
    before: followers.filter(pane => before.has(tiles[pane])),
  }
}

// The tiles with the divider at this position, whether or not it could go there.
pub fn slid(tiles: Tiles, line: Line, position: Int) -> Tiles {
  var moved = copy tiles
  for pane in line.followers {
    range = tiles[pane].range(line.axis)
    moved[pane] = tiles[pane].with_range(
      line.axis,
      if line.before.has(pane) {
        Range { ..range, end: position }
      } else {
        Range { ..range, start: position + line.gap().end - line.gap().start }
      },
    )
  }

  moved
}

// Whether each of the divider's followers has its minimum, and a unit in the divider's region.
fn is_allowed(world: World, tiles: Tiles, line: Line) -> Bool {
  region = runs(world.screen, line.axis, whole(world.screen).range(line.axis))
      .first_where(run => run.start < line.gap().start < run.end)
    else panic("it's in a region")
  line.followers.all(pane => {
    minimum = minimum_of(needs_of(world, pane), line.axis)
    size_of(world.screen, tiles[pane], line.axis) >= max(1, minimum)
      and overlap(tiles[pane].range(line.axis), region)
  })
}

// Every position that the divider could have, in order.
fn positions(world: World, tiles: Tiles, line: Line) -> List<Int> {
  size = whole(world.screen).range(line.axis).end
  List.filled_by(size, at => at).filter(at => is_allowed(world, slid(tiles, line, at), line))
}

pub fn expected_dividers(world: World, layout: Layout) -> List<Divider> {
  if has_sheet(layout) { return [] }

  // A divider keeps its name as it moves, so that's taken from the layout as it was chosen.
  chosen = lines_of(world, tiles_of(layout_of(World { ..world, sizes: Sizes {} })))
  tiles = tiles_of(layout)
  lines = lines_of(world, tiles)
  expect lines.size == chosen.size
  chosen.map(home => {
    line = lines.first_where(each => each.axis == home.axis and each.followers == home.followers)
      else panic("a divider keeps its followers")
    reached = positions(world, tiles, line)
    Divider {
      pane: home.pane,
      orientation: line.axis,
      rect: rect_of(line.area),
      lowest: reached[0],
      highest: reached[reached.size - 1],
    }
  })
}

// Whether a pane has an edge in line with the divider, but beyond its end.
pub fn leaves_a_pane_behind(tiles: Tiles, line: Line) -> Bool {
  tiles.any((pane, area) => {
    range = area.range(line.axis)
    not line.followers.has(pane)
      and (range.end == line.gap().start or range.start == line.gap().end)
  })
}

// Slides each divider that leaves a pane behind, for as long as that helps a pane that's short of
// its preferred size and leaves no other short or shorter.
pub fn settled(world: World, cut: Tiles) -> Tiles {
  var tiles = copy cut
  for line in lines_of(world, cut).filter(line => leaves_a_pane_behind(cut, line)) {
    for step in [-1, 1] {
      var position = line.gap().start + step
      while is_allowed(world, slid(tiles, line, position), line)
          and helps_for_free(world, tiles, slid(tiles, line, position), line.axis) {
        tiles = slid(tiles, line, position)
        position += step
      }
    }
  }

  tiles
}

fn helps_for_free(world: World, before: Tiles, after: Tiles, axis: Orientation) -> Bool {
  changes = shortfall_changes(world, before, after, axis)
  changes.any(change => change < 0) and changes.all(change => change <= 0)
}

// How much further below its preferred size each pane is after than before.
pub fn shortfall_changes(
  world: World,
  before: Tiles,
  after: Tiles,
  axis: Orientation,
) -> List<Int> {
  before.keys()
    .map(pane => shortfall(world, after, pane, axis) - shortfall(world, before, pane, axis))
}

fn shortfall(world: World, tiles: Tiles, pane: Pane, axis: Orientation) -> Int {
  preferred = preference_of(needs_of(world, pane), axis) else 0
  max(0, preferred - size_of(world.screen, tiles[pane], axis))
}

fn remembered(sizes: Sizes, pane: Pane, axis: Orientation) -> Int? {
  match (pane, axis) {
    (:list, :vertical) => sizes.list_width
    (:list, :horizontal) => sizes.list_height
    (_, :vertical) => sizes.supporting_width
    (_, :horizontal) => sizes.supporting_height
  }
}

// Tries the dividers that have a size at every pair of positions. It keeps the pair that's nearest
// to the list's size, and then to the supporting pane's.
pub fn expected_resizing(world: World, chosen: Layout) -> Layout {
  start = tiles_of(chosen)
  lines =
    lines_of(world, start).filter(line => remembered(world.sizes, line.pane, line.axis) is not none)
  var tries: List<Tiles> = [start]
  for line in lines {
    size = whole(world.screen).range(line.axis).end
    tries = tries.flat_map(tiles => List.filled_by(size, at => slid(tiles, line, at)))
  }

  allowed = tries.filter(tiles => lines.all(line => is_allowed(world, tiles, line)))
  best = allowed.min_by(tiles => lines.map(line => {
    wanted = remembered(world.sizes, line.pane, line.axis) else panic("the others were left out")
    (size_of(world.screen, tiles[line.pane], line.axis) - wanted).abs()
  })) else panic("the dividers can stay where they are")

  with_tiles(chosen, best)
}

pub fn with_tiles(layout: Layout, tiles: Tiles) -> Layout {
  Layout {
    list: layout.list.map(own => Placement { ..own, rect: rect_of(tiles[:list]) }),
    detail: layout.detail.map(own => Placement { ..own, rect: rect_of(tiles[:detail]) }),
    supporting: layout.supporting.map(own => Placement {
      ..own,
      rect: rect_of(tiles[:supporting]),
    }),
  }
}

fn remembering(sizes: Sizes, divider: Divider, size: Int) -> Sizes {
  match (divider.pane, divider.orientation) {
    (:list, :vertical) => Sizes { ..sizes, list_width: size }
    (:list, :horizontal) => Sizes { ..sizes, list_height: size }
    (_, :vertical) => Sizes { ..sizes, supporting_width: size }
    (_, :horizontal) => Sizes { ..sizes, supporting_height: size }
  }
}

// What a drag of the pane's divider leaves remembered, if it gives these tiles.
pub fn expected_sizes(world: World, listed: [Divider], pane: Pane, tiles: Tiles) -> Sizes {
  var sizes = world.sizes
  for each in listed {
    if each.pane == pane or remembered(sizes, each.pane, each.orientation) is not none {
      sizes = remembering(sizes, each, size_of(world.screen, tiles[each.pane], each.orientation))
    }
  }

  sizes
}
