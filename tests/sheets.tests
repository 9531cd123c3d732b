// When a pane floats, and where its sheet goes.
import panes { App, Needs, Orientation, Screen }
import ./support/fit_model { current_member }
import ./support/geometry { Area, Range, area_of, runs, whole }
import ./support/helpers {
  book, described, flat, mail, one_visit, phone, shown, three_visits, visits,
}
import ./support/worlds { World, layout_of, usable_worlds }

const sheet = Needs { min_width: 240, preferred_width: 300, when_crowded: :float }
const app = App { ..mail, supporting: sheet }

// The supporting pane's line, when it has just been opened from the detail pane.
fn opened(screen: Screen, needs: Needs) -> Text? {
  lines = described(screen, App { ..mail, supporting: needs }, three_visits)
  lines.first_where(line => line.starts_with("supporting"))
}

test "a pane floats over the one it was opened from, which stays where it was" {
  expect described(phone, app, three_visits)
    == ["detail tiled 400x800 at (0, 0)", "supporting sheet 300x400 at (50, 400)"]
}

test "a pane floats before it would push another offscreen, and joins them if there's room" {
  expect shown(flat(959), app, three_visits) == [:list, :detail, :supporting]
  expect opened(flat(959), sheet) == "supporting sheet 300x400 at (329, 400)"
  expect opened(flat(960), sheet) == "supporting tiled 240x800 at (720, 0)"
}

test "a sheet goes away when another pane is visited" {
  expect shown(flat(959), app, visits([:list, :supporting, :detail])) == [:list, :detail]
}

test "a sheet keeps to the last region that suits it, even if it may straddle" {
  needs = Needs { ..sheet, preferred_height: 100, may_straddle: each(false, true) }
  expect opened(book, needs) == "supporting sheet 300x100 at (490, 600)"
}

test "a sheet crosses a hinge only if it may, and its minimum takes that" {
  wide = Needs { ..sheet, min_width: 500 }
  expect opened(book, wide) == "supporting sheet 400x350 at (440, 350)"
  expect opened(book, Needs { ..wide, may_straddle: true })
    == "supporting sheet 840x350 at (0, 350)"
}

test "a pane that a sheet would hide completely is offscreen" {
  tall = App { ..mail, supporting: Needs { min_width: 400, min_height: 700, when_crowded: :float } }
  expect shown(book, tall, three_visits) == [:list, :supporting]
}

test "a pane with nothing to float over has the screen" {
  expect described(phone, App { detail: sheet }, one_visit) == ["detail tiled 400x800 at (0, 0)"]
}

test "a sheet is drawn last" {
  expect shown(phone, App { ..mail, list: sheet }, visits([:detail, :list])) == [:detail, :list]
}

test "of two panes that float, the one that's showing keeps its place when it's visited" {
  both = App { ..app, list: sheet }
  expect described(flat(700), both, visits([:supporting, :list, :detail, :list]))
    == described(flat(700), both, visits([:supporting, :list, :detail]))
}

fn length(range: Range) -> Int { range.end - range.start }

// The runs that a sheet could sit in along one axis, or all of them as one if none is long enough.
fn homes(screen: Screen, axis: Orientation, minimum: Int) -> (List<Range>, Bool) {
  all = runs(screen, axis, whole(screen).range(axis))
  long = all.filter(run => length(run) >= minimum)
  if long.is_empty() {
    return ([Range { ..all[0], end: all[all.size - 1].end }], true)
  }

  (long, false)
}

// Tries each region in reading order, and keeps the last that's as near to the sheet's size as any.
fn expected_sheet(screen: Screen, needs: Needs) -> Area? {
  (columns, takes_width) = homes(screen, :vertical, needs.min_width)
  (rows, takes_height) = homes(screen, :horizontal, needs.min_height)
  var best: Area? = none, most_room = 0
  for row in rows {
    for column in columns {
      width = if takes_width {
        length(column)
      } else {
        room_used(column, needs.min_width, needs.preferred_width)
      }

      tallest = if takes_height {
        length(row)
      } else {
        room_used(row, needs.min_height, needs.preferred_height)
      }

      if width * tallest < most_room { continue }

      is_halved = needs.preferred_height is none and not takes_height
      height = if is_halved { max(tallest / 2, max(needs.min_height, 1)) } else { tallest }
      left = (column.start + column.end - width) / 2
      most_room = width * tallest
      best = Area {
        x: Range { start: left, end: left + width },
        y: Range { ..row, start: row.end - height },
      }
    }
  }

  best
}

fn room_used(run: Range, minimum: Int, preferred: Int?) -> Int {
  (preferred else length(run)).clamp(max(minimum, 1), length(run))
}

// The other direction is tested as a mirror image, and so is left out here.
test "a sheet is centered at the bottom of the last region that suits it best" {
  var sheets = 0
  for seeded in usable_worlds() {
    world = World { ..seeded, screen: Screen { ..seeded.screen, direction: :left_to_right } }
    current = current_member(world)
    if layout_of(world).get(current.pane) is some(own) and own.mode == :sheet {
      expect area_of(own.rect) == expected_sheet(world.screen, current.needs)
      sheets += 1
    }
  }

  expect sheets >= 100
}
