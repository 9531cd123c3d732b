// Checks the sizes of panes that share a region, against shares that are worked out in floats.
import panes { Orientation }
import ./support/fit_model { current_member }
import ./support/geometry {
  Range, across, area_of, minimum_of, overlap, preference_of, runs, whole,
}
import ./support/helpers { has_sheet }
import ./support/worlds { World, layout_of, magnified, needs_of, usable_worlds }

// What a pane asked for along one axis, what it got, and where it is on the other axis.
data Sharer { minimum: Int, preferred: Int?, range: Range, across: Range }

fn sharers(world: World, axis: Orientation) -> List<Sharer> {
  current = current_member(world)
  layout_of(world).shown().map(((pane, placement)) => {
    needs = if pane == current.pane { current.needs } else { needs_of(world, pane) }
    area = area_of(placement.rect)
    Sharer {
      minimum: minimum_of(needs, axis),
      preferred: preference_of(needs, axis),
      range: area.range(axis),
      across: area.range(across(axis)),
    }
  })
}

fn Sharer.want(self) -> Int { max((@preferred else 0) - @minimum, 0) }

fn fair_length(one: Sharer, row: [Sharer], room: Int) -> F64 {
  spare = room - row.sum(each => each.minimum)
  wanted = row.sum(each => each.want())
  if spare < wanted {
    return F64(one.minimum) + F64(one.want() * spare) / F64(wanted)
  }

  flexible = row.count(each => each.preferred is none)
  rest = F64(spare - wanted)
  extra = if flexible == 0 {
    rest / F64(row.size)
  } else if one.preferred is none {
    rest / F64(flexible)
  } else {
    0.0
  }

  F64(one.minimum + one.want()) + extra
}

// Returns the panes that lie in a line along the run, if they have it to themselves. Any other pane
// has to be clear of the run, or cross all of it elsewhere.
fn row_in(run: Range, all: [Sharer]) -> List<Sharer> {
  row = all.filter(
    one => overlap(one.range, run)
      and not (one.range.start <= run.start and run.end <= one.range.end)
  )
  is_a_line = row.all(a => {
    run.start <= a.range.start
      and a.range.end <= run.end
      and row.all(b => a == b or (overlap(a.across, b.across) and not overlap(a.range, b.range)))
  })

  if is_a_line { row } else { [] }
}

test "panes that share a region fill it, grow together, and leave the rest to the flexible ones" {
  set_time_limit(120s)
  var rows_seen = Map<(Orientation, Int), Int>()
  for world in magnified(usable_worlds()) {
    if has_sheet(layout_of(world)) { continue }

    for axis in Orientation.all {
      all = sharers(world, axis)
      for run in runs(world.screen, axis, whole(world.screen).range(axis)) {
        row = row_in(run, all)
        if row.size < 2 { continue }
        rows_seen.increment((axis, row.size))
        room = run.end - run.start - world.app.gap * (row.size - 1)
        expect row.sum(one => one.range.end - one.range.start) == room

        // Each of up to two cuts rounds down.
        for one in row {
          expect (F64(one.range.end - one.range.start) - fair_length(one, row, room)).abs() < 2.0
        }
      }
    }
  }

  // The worlds have rows and stacks, of two panes and of three.
  expect rows_seen.size == 4
}
