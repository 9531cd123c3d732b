// How panes share the room beyond their minimums, with and without a hinge in the way.
import panes {
  App, Hinge, Insets, Layout, Length, Needs, Orientation, Pane, Screen, Sizes, dividers, drag,
}
import ./support/divider_model { shortfall_changes }
import ./support/fit_model { current_member }
import ./support/geometry {
  Range, across, area_of, minimum_of, overlap, preference_of, runs, size_of, tiles_of, whole,
}
import ./support/helpers {
  arrangement_of, book, flat, has_sheet, one_visit, rects, three_columns, three_visits, two_visits,
  upright, widths, with_needs,
}
import ./support/worlds { World, layout_of, magnified, needs_of, usable_worlds, worlds_for_sharing }

test "panes grow toward their preferred widths together, and a flexible one takes the rest" {
  expect widths(flat(800), three_columns, one_visit) == [200, 400, 200]
  expect widths(flat(950), three_columns, one_visit) == [250, 400, 300]
  expect widths(flat(1100), three_columns, one_visit) == [300, 400, 400]
  expect widths(flat(2000), three_columns, one_visit) == [300, 1300, 400]
}

test "with no flexible pane, all share the rest" {
  fixed = App { ..three_columns, detail: Needs { min_width: 400, preferred_width: 500 } }
  expect widths(flat(1500), fixed, one_visit) == [400, 600, 500]
}

test "a preferred width below the minimum is the minimum" {
  odd = App { ..three_columns, list: Needs { min_width: 200, preferred_width: 50 } }
  expect widths(flat(2000), odd, one_visit) == [200, 1400, 400]
}

test "a stack grows from the larger of its panes' minimum widths toward the larger preferred one" {
  // The list needs the whole height, so nothing can stack under it.
  list = Needs { min_width: 200, preferred_width: 300, min_height: 800 }
  detail = Needs { min_width: 400, preferred_width: 600 }
  supporting = Needs { min_width: 300, preferred_width: 800, when_crowded: :stack }
  expect widths(flat(800), App { list, detail, supporting }, one_visit) == [240, 560, 560]
}

test "a pane beyond a hinge has no part in how the others share their region" {
  flexible = App {
    list: Needs { min_width: 100 },
    detail: Needs { min_width: 100 },
    supporting: Needs { min_width: 100 },
  }

  expect widths(Screen { ..flat(1000), hinges: [Hinge.vertical(850)] }, flexible, one_visit)
    == [425, 425, 150]
}

test "a preferred width that a pane can't have takes no room from the list" {
  screen = Screen { width: 840, height: 700, hinges: [Hinge.vertical(420)] }
  app = App {
    list: Needs { min_width: 160, preferred_width: 400 },
    detail: Needs { min_width: 480, may_straddle: true },
    supporting: Needs { min_width: 400, preferred_width: each(420, 800), when_crowded: :stack },
    gap: 24,
  }

  expect rects(screen, app, three_visits)
    == ["336x700 at (0, 0)", "480x338 at (360, 0)", "420x338 at (420, 362)"]
}

test "on a book with a bar at one side, both panes get their preferred widths and share the rest" {
  screen = Screen { ..book, insets: Insets { right: 48 } }
  app = App {
    list: Needs { min_width: 160, preferred_width: 320, may_straddle: each(false, true) },
    detail: Needs { min_width: 240, preferred_width: 400, may_straddle: true },
    supporting: Needs { min_width: 360, when_crowded: :stack },
    gap: 24,
  }

  expect rects(screen, app, two_visits)
    == ["324x338 at (0, 0)", "444x338 at (348, 0)", "400x338 at (0, 362)"]
}

test "with too little room on that book, they grow together, and one stops at its preferred width" {
  screen = Screen { ..book, insets: Insets { right: 48 } }
  app = App {
    list: Needs { min_width: 160, preferred_width: 320 },
    detail: Needs { min_width: 240, preferred_width: 500, may_straddle: true },
    supporting: Needs { min_width: 360, when_crowded: :stack },
    gap: 24,
  }

  // The hinge hides 40 of the detail pane.
  expect widths(screen, app, two_visits) == [241, 527, 400]

  modest = App { ..app, detail: Needs { ..app.detail, preferred_width: 420 } }
  expect widths(screen, modest, two_visits) == [308, 460, 400]
}

test "a row whose panes begin on either side of a fold takes only the height that they prefer" {
  screen = Screen { ..upright, hinges: [Hinge.horizontal(300)] }
  flexible = Needs { min_width: 600, min_height: 160, when_crowded: :stack }
  app = App {
    list: Needs { min_width: 280, min_height: 400, preferred_height: 400 },
    detail: Needs { min_width: 360, min_height: 280, preferred_height: 700, may_straddle: true },
    supporting: Needs { ..flexible, preferred_height: 500 },
    gap: 24,
  }

  expect rects(screen, app, three_visits)
    == ["348x428 at (0, 300)", "428x728 at (372, 0)", "800x528 at (0, 752)"]
  expect rects(screen, App { ..app, supporting: flexible }, three_visits)
    == ["348x400 at (0, 300)", "428x700 at (372, 0)", "800x556 at (0, 724)"]
}

test "a stack whose panes begin on either side of a fold takes only the width that they prefer" {
  screen = Screen { width: 1600, height: 800, hinges: [Hinge.vertical(300)] }
  app = App {
    list: Needs { min_width: 600, min_height: 100, preferred_width: 600 },
    detail: Needs {
      min_width: 480,
      min_height: 160,
      preferred_width: 900,
      may_straddle: true,
      when_crowded: :stack,
    },
    supporting: Needs { min_width: 400, min_height: 600, preferred_width: 600 },
    gap: 24,
  }

  expect rects(screen, app, three_visits)
    == ["638x358 at (300, 0)", "938x418 at (0, 382)", "638x800 at (962, 0)"]
}

test "a pane that's only in line with a divider doesn't keep the list short of its preferred width" {
  // The list has the bottom of the screen, so it faces the supporting pane and not the detail pane.
  screen = Screen { width: 800, height: 800, hinges: [Hinge.horizontal(200)] }
  app = App {
    list: Needs { min_width: 100, min_height: 500, preferred_width: 400 },
    detail: Needs { min_width: 600 },
    supporting: Needs { min_width: 300, min_height: 300 },
    gap: 24,
  }

  expect rects(screen, app, three_visits)
    == ["400x600 at (0, 200)", "600x200 at (200, 0)", "376x600 at (424, 200)"]
}

// What a pane asked for along one axis, what it got, and where it is on the other axis.
data Sharer { minimum: Int, preferred: Int?, range: Range, across: Range }

fn sharers(world: World, axis: Orientation) -> List<Sharer> {
  current = current_member(world)
  layout_of(world).shown().map(((pane, placement)) => {
    needs = if pane == current.pane { current.needs } else { needs_of(world, pane) }
    area = area_of(placement.rect)
    Sharer {
      minimum: minimum_of(needs, axis),
      preferred: preference_of(needs, axis),
      range: area.range(axis),
      across: area.range(across(axis)),
    }
  })
}

fn Sharer.want(self) -> Int { max((@preferred else 0) - @minimum, 0) }

// It's worked out in floats, so it shares no rounding with the package.
fn fair_length(one: Sharer, row: [Sharer], room: Int) -> F64 {
  spare = room - row.sum(each => each.minimum)
  wanted = row.sum(each => each.want())
  if spare < wanted {
    return F64(one.minimum) + F64(one.want() * spare) / F64(wanted)
  }

  flexible = row.count(each => each.preferred is none)
  rest = F64(spare - wanted)
  extra = if flexible == 0 {
    rest / F64(row.size)
  } else if one.preferred is none {
    rest / F64(flexible)
  } else {
    0.0
  }

  F64(one.minimum + one.want()) + extra
}

// Returns the panes that lie in a line along the run, if they have it to themselves. Any other pane
// has to be clear of the run, or cross all of it elsewhere.
fn row_in(run: Range, all: [Sharer]) -> List<Sharer> {
  row = all.filter(
    one => overlap(one.range, run)
      and not (one.range.start <= run.start and run.end <= one.range.end)
  )
  is_a_line = row.all(a => {
    run.start <= a.range.start
      and a.range.end <= run.end
      and row.all(b => a == b or (overlap(a.across, b.across) and not overlap(a.range, b.range)))
  })

  if is_a_line { row } else { [] }
}

test "panes that share a region fill it, grow together, and leave the rest to the flexible ones" {
  set_time_limit(120s)
  var rows_seen = Map<(Orientation, Int), Int>()
  for world in magnified(usable_worlds()) {
    if has_sheet(layout_of(world)) { continue }

    for axis in Orientation.all {
      all = sharers(world, axis)
      for run in runs(world.screen, axis, whole(world.screen).range(axis)) {
        row = row_in(run, all)
        if row.size < 2 { continue }
        rows_seen.increment((axis, row.size))
        room = run.end - run.start - world.app.gap * (row.size - 1)
        expect row.sum(one => one.range.end - one.range.start) == room

        // Each of up to two cuts rounds down.
        for one in row {
          expect (F64(one.range.end - one.range.start) - fair_length(one, row, room)).abs() < 2.0
        }
      }
    }
  }

  // The worlds have rows and stacks, of two panes and of three.
  expect rows_seen.size == 4
}

fn preferring(world: World, pane: Pane, axis: Orientation, size: Length) -> World {
  var needs = needs_of(world, pane)
  if axis == :vertical { needs.preferred_width = size } else { needs.preferred_height = size }
  World { ..world, app: with_needs(world.app, pane, needs) }
}

fn lengths(layout: Layout) -> List<(Int, Int)> {
  layout.shown().map(((_, own)) => (Int(own.rect.width()), Int(own.rect.height())))
}

test "a pane that stays as it is however much it prefers takes no room from the others" {
  set_time_limit(120s)
  axis = each(Orientation.all)
  var unmoved = 0
  for world in magnified(worlds_for_sharing()) {
    for (pane, _) in layout_of(world).shown() {
      modest = layout_of(preferring(world, pane, axis, 0))
      greedy = layout_of(preferring(world, pane, axis, 150))
      if greedy.get(pane) != modest.get(pane) { continue }

      // Growing in one arrangement can leave so much blank that another is chosen.
      if arrangement_of(greedy) != arrangement_of(modest) { continue }
      expect lengths(greedy) == lengths(modest)
      unmoved += 1
    }
  }

  expect unmoved >= 10_000
}

test "no drag helps a pane toward its preferred size, unless another ends up short or shorter" {
  set_time_limit(120s)
  var helped = 0
  for world in worlds_for_sharing() {
    before = tiles_of(layout_of(world))
    for divider in dividers(world.screen, world.app, world.history) {
      for position in divider.lowest..=divider.highest {
        sizes = drag(world.screen, world.app, world.history, Sizes {}, divider.pane, position)
        after = tiles_of(layout_of(World { ..world, sizes }))
        changes = shortfall_changes(world, before, after, divider.orientation)
        if changes.all(change => change >= 0) { continue }
        expect changes.any(change => change > 0)
        helped += 1
      }
    }
  }

  expect helped >= 10_000
}

test "panes that all have preferred sizes leave the rest to a neighbor that has none" {
  set_time_limit(120s)
  var tried = 0
  for world in worlds_for_sharing() {
    before = tiles_of(layout_of(world))
    panes = before.keys()
    for divider in dividers(world.screen, world.app, world.history) {
      axis = divider.orientation
      gap = area_of(divider.rect).range(axis)
      for position in [gap.start - 1, gap.start + 1] {
        sizes = drag(world.screen, world.app, world.history, Sizes {}, divider.pane, position)
        after = tiles_of(layout_of(World { ..world, sizes }))
        gainers = panes.filter(
          pane => size_of(world.screen, after[pane], axis)
            > size_of(world.screen, before[pane], axis)
        )
        if gainers.all(pane => preference_of(needs_of(world, pane), axis) is not none) { continue }

        // A pane that doesn't follow the divider may have had a share in the cut, unless it crosses
        // it.
        losers = panes.filter(
          pane => size_of(world.screen, after[pane], axis)
            < size_of(world.screen, before[pane], axis)
        )
        has_idle_pane = before.any((pane, area) => {
          range = area.range(axis)
          not (gainers + losers).has(pane) and not (range.start < gap.start and gap.end < range.end)
        })

        if has_idle_pane { continue }
        expect losers.any(pane => {
          preferred = preference_of(needs_of(world, pane), axis) else return true
          size_of(world.screen, after[pane], axis) < preferred
        })

        tried += 1
      }
    }
  }

  expect tried >= 1000
}
