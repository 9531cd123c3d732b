// Which panes are shown beside the current one, and with which items.
import panes { App, Mode, Needs, Screen, Visit, arrange }
import ./support/fit_model {
  all_fit, current_member, expect_only_covered_are_dropped, expected_members, without_sheet,
}
import ./support/helpers { book, flat, mail, panes_in, phone, rect, shown, two_visits, visits }
import ./support/worlds { World, layout_of, sized_worlds, usable_worlds }

test "a wider screen shows more panes" {
  expect shown(flat(559), mail, visits([:list])) == [:list]
  expect shown(flat(700), mail, visits([:list])) == [:list, :detail]
  expect shown(flat(959), mail, visits([:list])) == [:list, :detail]
  expect shown(flat(960), mail, visits([:list])) == [:list, :detail, :supporting]
}

test "the pane that was visited later gets the room" {
  expect shown(flat(800), mail, visits([:list, :supporting, :detail])) == [:detail, :supporting]
  expect shown(flat(800), mail, visits([:supporting, :list, :detail])) == [:list, :detail]
}

test "a pane that doesn't fit leaves the room to one that does" {
  expect shown(flat(650), mail, visits([:supporting, :list, :detail])) == [:detail, :supporting]
}

test "a pane can wait for its first visit" {
  app = App { ..mail, supporting: Needs { waits_for_visit: true } }
  expect shown(flat(2000), app, two_visits) == [:list, :detail]
  expect shown(flat(2000), app, visits([:supporting, :detail])) == [:list, :detail, :supporting]
}

test "a companion that's too tall stays offscreen" {
  app = App { ..mail, list: Needs { min_height: 801 }, supporting: none }
  expect shown(flat(2000), app, two_visits) == [:detail]
}

test "a current pane that's short of its minimum gets the largest region, and leaves the rest" {
  app = App { ..mail, detail: Needs { min_width: 600 } }
  layout = arrange(Screen { ..book, width: 900 }, app, visits([:list, :detail]))
  expect layout.list?.rect == rect(0, 0, 400, 700) and layout.detail?.rect == rect(440, 0, 900, 700)
  expect shown(phone, app, two_visits) == [:detail]
}

test "each pane shows the item of its latest visit" {
  history = [
    Visit { pane: :detail, item: "first" },
    Visit { pane: :detail, item: "second" },
    Visit { pane: :list, item: "inbox" },
  ]

  items = arrange(flat(2000), mail, history).shown().map(((_, placement)) => placement.item)
  expect items == ["inbox", "second", ""]
}

test "nothing moves when the user steps between panes that are showing" {
  screen = each(book, flat(800), flat(2000))
  expect arrange(screen, mail, visits([:list, :detail]))
    == arrange(screen, mail, visits([:list, :detail, :list]))
}

test "a pane is hidden, stacked or floated only when no cuts could avoid it" {
  var modes = Map<(Int, Mode), Int>()
  for world in usable_worlds() {
    layout = layout_of(world)
    (members, floats) = expected_members(world)
    current = current_member(world).pane
    expect (layout.get(current)?.mode == :sheet) == floats

    // What's behind a sheet is laid out as if the sheet's pane weren't there.
    behind = if floats { without_sheet(world, members) } else { layout }
    expect panes_in(behind) == members.map(m => m.pane).sorted_by(p => Int(p))
    is_stacked = behind.shown().any(((_, placement)) => placement.mode == :stacked)
    expect is_stacked == not all_fit(world, members, may_stack: false)
    if floats { expect_only_covered_are_dropped(behind, layout, current) }
    for (_, placement) in layout.shown() { modes.increment((layout.shown().size, placement.mode)) }
  }

  // The worlds reach every mode, with two panes and with three.
  expect modes.size == 8 and modes.all((_, count) => count >= 10)
}

test "nothing moves when the user steps to a pane that's showing" {
  for world in sized_worlds() {
    layout = layout_of(world)
    current = current_member(world)

    // A sheet, or a pane that's below its minimum, only stays while it's current.
    if layout.get(current.pane)?.mode == :sheet or world.app.needs(current.pane) != current.needs {
      continue
    }

    for (pane, placement) in layout.shown() {
      history = world.history + [Visit { pane, item: placement.item }]
      expect layout_of(World { ..world, history }) == layout
    }
  }
}
