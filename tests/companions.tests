import panes { App, Needs, Screen, Visit, arrange }
import ./support/helpers { book, flat, mail, phone, rect, shown, two_visits, visits }

test "a wider screen shows more panes" {
  expect shown(flat(559), mail, visits([:list])) == [:list]
  expect shown(flat(700), mail, visits([:list])) == [:list, :detail]
  expect shown(flat(959), mail, visits([:list])) == [:list, :detail]
  expect shown(flat(960), mail, visits([:list])) == [:list, :detail, :supporting]
}

test "the pane that was visited later gets the room" {
  expect shown(flat(800), mail, visits([:list, :supporting, :detail])) == [:detail, :supporting]
  expect shown(flat(800), mail, visits([:supporting, :list, :detail])) == [:list, :detail]
}

test "a pane that doesn't fit leaves the room to one that does" {
  expect shown(flat(650), mail, visits([:supporting, :list, :detail])) == [:detail, :supporting]
}

test "a pane can wait for its first visit" {
  app = App { ..mail, supporting: Needs { waits_for_visit: true } }
  expect shown(flat(2000), app, two_visits) == [:list, :detail]
  expect shown(flat(2000), app, visits([:supporting, :detail])) == [:list, :detail, :supporting]
}

test "a companion that's too tall stays offscreen" {
  app = App { ..mail, list: Needs { min_height: 801 }, supporting: none }
  expect shown(flat(2000), app, two_visits) == [:detail]
}

test "a current pane that's short of its minimum gets the largest region, and leaves the rest" {
  app = App { ..mail, detail: Needs { min_width: 600 } }
  layout = arrange(Screen { ..book, width: 900 }, app, visits([:list, :detail]))
  expect layout.list?.rect == rect(0, 0, 400, 700) and layout.detail?.rect == rect(440, 0, 900, 700)
  expect shown(phone, app, two_visits) == [:detail]
}

test "each pane shows the item of its latest visit" {
  history = [
    Visit { pane: :detail, item: "first" },
    Visit { pane: :detail, item: "second" },
    Visit { pane: :list, item: "inbox" },
  ]

  items = arrange(flat(2000), mail, history).shown().map(((_, placement)) => placement.item)
  expect items == ["inbox", "second", ""]
}

test "nothing moves when the user steps between panes that are showing" {
  screen = each(book, flat(800), flat(2000))
  expect arrange(screen, mail, visits([:list, :detail]))
    == arrange(screen, mail, visits([:list, :detail, :list]))
}
