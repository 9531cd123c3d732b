import panes { App, Needs, Screen }
import ./support/helpers {
  book, described, flat, mail, one_visit, phone, shown, three_visits, visits,
}

const sheet = Needs { min_width: 240, preferred_width: 300, when_crowded: :float }
const app = App { ..mail, supporting: sheet }

// The supporting pane's line, when it has just been opened from the detail pane.
fn opened(screen: Screen, needs: Needs) -> Text? {
  lines = described(screen, App { ..mail, supporting: needs }, three_visits)
  lines.first_where(line => line.starts_with("supporting"))
}

test "a pane floats over the one it was opened from, which stays where it was" {
  expect described(phone, app, three_visits)
    == ["detail tiled 400x800 at (0, 0)", "supporting sheet 300x400 at (50, 400)"]
}

test "a pane floats before it would push another offscreen, and joins them if there's room" {
  expect shown(flat(959), app, three_visits) == [:list, :detail, :supporting]
  expect opened(flat(959), sheet) == "supporting sheet 300x400 at (329, 400)"
  expect opened(flat(960), sheet) == "supporting tiled 240x800 at (720, 0)"
}

test "a sheet goes away when another pane is visited" {
  expect shown(flat(959), app, visits([:list, :supporting, :detail])) == [:list, :detail]
}

test "a sheet keeps to the last region that suits it, even if it may straddle" {
  needs = Needs { ..sheet, preferred_height: 100, may_straddle: each(false, true) }
  expect opened(book, needs) == "supporting sheet 300x100 at (490, 600)"
}

test "a sheet crosses a hinge only if it may, and its minimum takes that" {
  wide = Needs { ..sheet, min_width: 500 }
  expect opened(book, wide) == "supporting sheet 400x350 at (440, 350)"
  expect opened(book, Needs { ..wide, may_straddle: true })
    == "supporting sheet 840x350 at (0, 350)"
}

test "a pane that a sheet would hide completely is offscreen" {
  tall = App { ..mail, supporting: Needs { min_width: 400, min_height: 700, when_crowded: :float } }
  expect shown(book, tall, three_visits) == [:list, :supporting]
}

test "a pane with nothing to float over has the screen" {
  expect described(phone, App { detail: sheet }, one_visit) == ["detail tiled 400x800 at (0, 0)"]
}

test "a sheet is drawn last" {
  expect shown(phone, App { ..mail, list: sheet }, visits([:detail, :list])) == [:detail, :list]
}

test "of two panes that float, the one that's showing keeps its place when it's visited" {
  both = App { ..app, list: sheet }
  expect described(flat(700), both, visits([:supporting, :list, :detail, :list]))
    == described(flat(700), both, visits([:supporting, :list, :detail]))
}
