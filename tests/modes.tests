// Checks where sheets go and which panes are called stacked, on the small worlds.
import panes { Needs, Orientation, Screen }
import ./support/fit_model { current_member }
import ./support/geometry { Area, Range, area_of, overlap, runs, whole }
import ./support/helpers { has_sheet }
import ./support/worlds { World, layout_of, usable_worlds }

fn length(range: Range) -> Int { range.end - range.start }

// The runs that a sheet could sit in along one axis, or all of them as one if none is long enough.
fn homes(screen: Screen, axis: Orientation, minimum: Int) -> (List<Range>, Bool) {
  all = runs(screen, axis, whole(screen).range(axis))
  long = all.filter(run => length(run) >= minimum)
  if long.is_empty() {
    return ([Range { ..all[0], end: all[all.size - 1].end }], true)
  }

  (long, false)
}

// Tries each region in reading order, and keeps the last that's as near to the sheet's size as any.
fn expected_sheet(screen: Screen, needs: Needs) -> Area? {
  (columns, takes_width) = homes(screen, :vertical, needs.min_width)
  (rows, takes_height) = homes(screen, :horizontal, needs.min_height)
  var best: Area? = none, most_room = 0
  for row in rows {
    for column in columns {
      width = if takes_width {
        length(column)
      } else {
        room_used(column, needs.min_width, needs.preferred_width)
      }

      tallest = if takes_height {
        length(row)
      } else {
        room_used(row, needs.min_height, needs.preferred_height)
      }

      if width * tallest < most_room { continue }

      is_halved = needs.preferred_height is none and not takes_height
      height = if is_halved { max(tallest / 2, max(needs.min_height, 1)) } else { tallest }
      left = (column.start + column.end - width) / 2
      most_room = width * tallest
      best = Area {
        x: Range { start: left, end: left + width },
        y: Range { ..row, start: row.end - height },
      }
    }
  }

  best
}

fn room_used(run: Range, minimum: Int, preferred: Int?) -> Int {
  (preferred else length(run)).clamp(max(minimum, 1), length(run))
}

// The other direction is tested as a mirror image, and so is left out here.
test "a sheet is centered at the bottom of the last region that suits it best" {
  var sheets = 0
  for seeded in usable_worlds() {
    world = World { ..seeded, screen: Screen { ..seeded.screen, direction: :left_to_right } }
    current = current_member(world)
    if layout_of(world).get(current.pane) is some(own) and own.mode == :sheet {
      expect area_of(own.rect) == expected_sheet(world.screen, current.needs)
      sheets += 1
    }
  }

  expect sheets >= 100
}

// Whether one area is above the other with just the gap between them, inside one run.
fn is_stack(world: World, upper: Area, lower: Area) -> Bool {
  rows = runs(world.screen, :horizontal, whole(world.screen).y)
  overlap(upper.x, lower.x)
    and upper.y.end + world.app.gap == lower.y.start
    and rows.any(row => row.start < upper.y.end and lower.y.start < row.end)
}

test "a stacked pane is one that may stack, and is above or below another with no hinge between" {
  var stacks = 0
  for world in usable_worlds() {
    layout = layout_of(world)
    if has_sheet(layout) { continue }

    shown = layout.shown()
    for (pane, own) in shown.filter(((_, placement)) => placement.mode == :stacked) {
      stacks += 1
      expect world.app.needs(pane)?.when_crowded == :stack
      expect shown.any(((other_pane, other)) => {
        if Int(pane) < Int(other_pane) {
          is_stack(world, area_of(own.rect), area_of(other.rect))
        } else {
          is_stack(world, area_of(other.rect), area_of(own.rect))
        }
      })
    }
  }

  expect stacks >= 100
}

test "the list is only stacked on the supporting pane if the detail pane is above or below one" {
  var stacks = 0
  for world in usable_worlds() {
    layout = layout_of(world)
    if has_sheet(layout) { continue }

    list = area_of(layout.list?.rect else continue)
    supporting = area_of(layout.supporting?.rect else continue)
    if not is_stack(world, list, supporting) { continue }

    stacks += 1
    detail = area_of(layout.detail?.rect else panic("a stack includes the detail pane"))
    expect overlap(detail.x, list.x) or overlap(detail.x, supporting.x)
  }

  expect stacks >= 50
}
