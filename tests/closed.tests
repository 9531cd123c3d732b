// Panes that the user has closed.
import panes {
  App, Closed, Pane, Screen, Sizes, Visit, arrange, changes_between, dividers, drag, preview_back,
}
import ./support/fit_model { current_member }
import ./support/helpers {
  flat, floating_reader, hinged, listed, phone, reader, rects, straddling_reader, tablet,
  three_visits, two_visits, upright, visits, widths,
}
import ./support/worlds { World, closed_worlds, layout_of }

const list_closed = Closed { list: true }
const supporting_closed = Closed { supporting: true }
const both_closed = Closed { list: true, supporting: true }

const inbox = Visit { pane: :list }
const message_7 = Visit { pane: :detail, item: "message 7" }
const message_8 = Visit { pane: :detail, item: "message 8" }
const about_7 = Visit { pane: :supporting, item: "message 7" }

test "with the list closed, the detail pane has the whole tablet" {
  history = [inbox, message_7, message_8]
  expect rects(tablet, reader, history, closed: list_closed) == ["1280x800 at (0, 0)"]

  before = arrange(tablet, reader, history)
  after = arrange(tablet, reader, history, closed: list_closed)
  expect changes_between(before, after) == [:disappears(:list), :moves(:detail)]

  back = preview_back(tablet, reader, history, closed: list_closed) else panic("message 7 differs")
  expect back.history_size == 2 and back.changes == [:changes_item(:detail)]
}

test "either pane or both can be closed, and one that's opened again has its item" {
  history = [inbox, message_7, about_7, message_8]
  expect rects(tablet, reader, history, closed: supporting_closed)
    == ["320x800 at (0, 0)", "936x800 at (344, 0)"]
  expect rects(tablet, reader, history, closed: list_closed)
    == ["936x800 at (0, 0)", "320x800 at (960, 0)"]
  expect rects(tablet, reader, history, closed: both_closed) == ["1280x800 at (0, 0)"]

  expect widths(tablet, reader, history, closed: Closed {}) == [320, 592, 320]
  expect arrange(tablet, reader, history, closed: Closed {}).supporting?.item == "message 7"
}

test "a pane that would stack or float takes the room that a closed one leaves" {
  expect arrange(upright, reader, three_visits).supporting?.mode == :stacked
  expect arrange(upright, floating_reader, three_visits).supporting?.mode == :sheet

  app = each(reader, floating_reader)
  expect rects(upright, app, three_visits, closed: list_closed)
    == ["456x1280 at (0, 0)", "320x1280 at (480, 0)"]
  expect arrange(upright, app, three_visits, closed: list_closed).supporting?.mode == :tiled

  back = preview_back(upright, app, three_visits, closed: list_closed) else panic("a pane leaves")
  expect back.history_size == 2 and back.changes == [:moves(:detail), :disappears(:supporting)]
}

test "a closed pane leaves its side of a hinge to the others" {
  expect rects(hinged, reader, three_visits, closed: list_closed)
    == ["540x720 at (0, 0)", "540x720 at (574, 0)"]
  expect rects(hinged, reader, two_visits, closed: list_closed) == ["540x720 at (0, 0)"]
  expect rects(hinged, straddling_reader, two_visits, closed: list_closed) == ["1114x720 at (0, 0)"]
}

test "closing a pane that has no room anyway makes no change" {
  screen = Screen { width: 411, height: 891 }
  layout = arrange(screen, reader, three_visits, closed: list_closed)
  expect layout == arrange(screen, reader, three_visits) and layout.supporting?.mode == :stacked
  expect rects(screen, reader, three_visits, closed: list_closed)
    == ["411x627 at (0, 0)", "411x240 at (0, 651)"]
}

test "closing a pane that the app lacks changes nothing" {
  app = App { ..reader, supporting: none }
  expect rects(tablet, app, two_visits, closed: supporting_closed)
    == ["320x800 at (0, 0)", "936x800 at (344, 0)"]
  expect preview_back(tablet, app, two_visits, closed: supporting_closed) is none
  expect arrange(tablet, app, three_visits, closed: supporting_closed) fails :no_such_pane(
    :supporting
  )
}

test "a closed pane shows while it's current, and the other one stays away" {
  expect arrange(each(phone, tablet), reader, [inbox], closed: list_closed).list is not none
  expect rects(tablet, reader, three_visits, closed: both_closed)
    == ["936x800 at (0, 0)", "320x800 at (960, 0)"]
  expect arrange(upright, floating_reader, three_visits, closed: supporting_closed)
    == arrange(upright, floating_reader, three_visits)
}

test "going back stops at a closed pane's visit, and shows that pane" {
  // With the list open, this step would look the same and be skipped.
  history = visits([:list, :detail, :detail])
  expect preview_back(tablet, reader, history) is none

  back = preview_back(tablet, reader, history, closed: list_closed) else panic("the list appears")
  expect back.history_size == 1 and back.changes == [:appears(:list), :moves(:detail)]
}

test "going back from a closed pane puts it away" {
  history = [inbox, message_7, inbox]
  back = preview_back(tablet, reader, history, closed: list_closed) else panic("the list leaves")
  expect back.history_size == 2 and back.changes == [:disappears(:list), :moves(:detail)]
}

test "a pane that's put away has no divider" {
  expect listed(tablet, reader, [inbox, message_7, message_8], closed: list_closed) == []

  history = [inbox, message_7, about_7, message_8]
  expect listed(tablet, reader, history, closed: supporting_closed)
    == ["list vertical 24x800 at (320, 0), 280 to 896"]
  expect listed(tablet, reader, history, closed: list_closed)
    == ["supporting vertical 24x800 at (936, 0), 360 to 976"]
  expect listed(tablet, reader, history, closed: both_closed) == []
}

test "a pane that's put away keeps its size through a drag, and has it when it's opened" {
  screen = flat(1400)
  sizes = Sizes { list_width: 500, supporting_width: 400 }
  expect rects(screen, reader, three_visits, sizes, list_closed)
    == ["976x800 at (0, 0)", "400x800 at (1000, 0)"]
  expect drag(screen, reader, three_visits, sizes, :list, 300, list_closed) == sizes

  dragged = drag(screen, reader, three_visits, sizes, :supporting, 776, list_closed)
  expect dragged == Sizes { list_width: 500, supporting_width: 600 }
  expect widths(screen, reader, three_visits, dragged, list_closed) == [776, 600]
  expect widths(screen, reader, three_visits, dragged) == [500, 360, 492]
}

test "a closed pane has its divider while it's current" {
  history = [message_7, inbox]
  expect listed(tablet, reader, history, closed: list_closed)
    == ["list vertical 24x800 at (320, 0), 280 to 896"]
  expect drag(tablet, reader, history, Sizes {}, :list, 500, list_closed).list_width == 500
}

test "closing a pane that the app lacks leaves the other's divider" {
  app = App { ..reader, supporting: none }
  expect listed(tablet, app, two_visits, closed: supporting_closed)
    == listed(tablet, app, two_visits)
  expect drag(tablet, app, two_visits, Sizes {}, :list, 500, supporting_closed).list_width == 500
  expect drag(tablet, app, two_visits, Sizes {}, :supporting, 500, supporting_closed) == Sizes {}
}

fn marked(world: World) -> List<Pane> {
  Pane.all.filter(pane => match pane {
    :list => world.closed.list
    :detail => false
    :supporting => world.closed.supporting
  })
}

fn put_away(world: World) -> List<Pane> {
  marked(world).filter(pane => pane != current_member(world).pane)
}

// The world of an app that has no such panes, and has never visited them.
fn pretended(world: World) -> World {
  away = put_away(world)
  app = App {
    ..world.app,
    list: if away.has(:list) { none } else { world.app.list },
    supporting: if away.has(:supporting) { none } else { world.app.supporting },
  }

  history = world.history.filter(visit => not away.has(visit.pane))
  World { ..world, app, history, closed: Closed {} }
}

fn dragged(world: World, pane: Pane, position: Int) -> Sizes {
  drag(world.screen, world.app, world.history, world.sizes, pane, position, world.closed)
}

test "the other panes sit just where they would in an app without those that are put away" {
  var appeared = 0, changed_mode = 0, closed_but_current = 0
  for world in closed_worlds() {
    layout = layout_of(world)
    expect layout == layout_of(pretended(world))

    open = layout_of(World { ..world, closed: Closed {} })
    for (pane, placement) in layout.shown() {
      if open.get(pane) is none { appeared += 1 }
      if open.get(pane) is some(before) and before.mode != placement.mode { changed_mode += 1 }
      if marked(world).has(pane) { closed_but_current += 1 }
    }
  }

  expect appeared >= 100 and changed_mode >= 100 and closed_but_current >= 100
}

test "dividers and drags are those of an app without the panes that are put away" {
  var resized = 0
  for at, world in closed_worlds() {
    plain = pretended(world)
    expect dividers(world.screen, world.app, world.history, world.sizes, world.closed)
      == dividers(plain.screen, plain.app, plain.history, plain.sizes)

    for pane in Pane.all {
      sizes = dragged(world, pane, at % 17 - 1)
      expect sizes == dragged(plain, pane, at % 17 - 1)
      if sizes != world.sizes { resized += 1 }
    }
  }

  expect resized >= 1000
}
