import panes { App, Needs, Screen }
import ./helpers { book, described, flat, laptop, phone, shown }

const app = App {
  list: Needs { min_width: 300, preferred_width: 300 },
  detail: Needs { min_width: 380, min_height: 300 },
  supporting: Needs {
    min_width: 240,
    min_height: 100,
    preferred_height: 200,
    when_crowded: :stack,
  },
  gap: 20,
}

test "a pane stacks under the detail pane when it can't sit beside it" {
  expect described(phone, app, [:detail])
    == ["detail tiled 400x580 at (0, 0)", "supporting stacked 400x200 at (0, 600)"]

  expect described(flat(800), app, [:detail]) == [
    "list tiled 300x800 at (0, 0)",
    "detail tiled 480x580 at (320, 0)",
    "supporting stacked 480x200 at (320, 600)",
  ]
}

test "a pane doesn't stack if it can sit beside the others, or across a fold from them" {
  expect described(flat(960), app, [:detail])[2] == "supporting tiled 240x800 at (720, 0)"
  expect described(laptop, app, [:detail])[2] == "supporting tiled 700x420 at (0, 420)"
}

test "a stack keeps to one page of a book" {
  expect described(book, app, [:detail]) == [
    "list tiled 400x700 at (0, 0)",
    "detail tiled 400x480 at (440, 0)",
    "supporting stacked 400x200 at (440, 500)",
  ]
}

test "a stack needs both minimum heights and the gap" {
  expect shown(Screen { ..phone, height: 420 }, app, [:detail]) == [:detail, :supporting]
  expect shown(Screen { ..phone, height: 419 }, app, [:detail]) == [:detail]
  expect shown(Screen { ..phone, height: 419 }, app, [:detail, :supporting]) == [:supporting]
}

test "the list and the supporting pane don't stack without the detail pane" {
  expect shown(phone, app, [:supporting, :list]) == [:list]
}

test "a list stacks above the detail pane" {
  list = Needs { min_width: 300, preferred_height: 150, when_crowded: :stack }
  expect described(phone, App { ..app, list, supporting: none }, [:list])
    == ["list stacked 400x150 at (0, 0)", "detail tiled 400x630 at (0, 170)"]
}

test "all three stack, whichever was visited last" {
  list = Needs { min_width: 300, when_crowded: :stack }
  expect shown(phone, App { ..app, list }, [:supporting, :list]) == [:list, :detail, :supporting]
}

test "of two panes that may stack, the lower is the stacked one" {
  detail = Needs { min_width: 380, when_crowded: :stack }
  expect described(phone, App { ..app, list: none, detail }, [:detail])
    == ["detail tiled 400x580 at (0, 0)", "supporting stacked 400x200 at (0, 600)"]
}
