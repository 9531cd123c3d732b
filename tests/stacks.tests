// When panes stack, where they go, and which of them is called stacked.
import panes { App, Hinge, Insets, Needs, Screen }
import ./support/geometry { Area, area_of, overlap, runs, whole }
import ./support/helpers {
  book, described, flat, has_sheet, laptop, one_visit, phone, shown, three_visits, visits,
}
import ./support/worlds { World, layout_of, usable_worlds }

const app = App {
  list: Needs { min_width: 300, preferred_width: 300 },
  detail: Needs { min_width: 380, min_height: 300 },
  supporting: Needs {
    min_width: 240,
    min_height: 100,
    preferred_height: 200,
    when_crowded: :stack,
  },
  gap: 20,
}

test "a pane stacks under the detail pane when it can't sit beside it" {
  expect described(phone, app, one_visit)
    == ["detail tiled 400x580 at (0, 0)", "supporting stacked 400x200 at (0, 600)"]

  expect described(flat(800), app, one_visit) == [
    "list tiled 300x800 at (0, 0)",
    "detail tiled 480x580 at (320, 0)",
    "supporting stacked 480x200 at (320, 600)",
  ]
}

test "a pane doesn't stack if it can sit beside the others, or across a fold from them" {
  expect described(flat(960), app, one_visit)[2] == "supporting tiled 240x800 at (720, 0)"
  expect described(laptop, app, one_visit)[2] == "supporting tiled 700x420 at (0, 420)"
}

test "a stack keeps to one page of a book" {
  expect described(book, app, one_visit) == [
    "list tiled 400x700 at (0, 0)",
    "detail tiled 400x480 at (440, 0)",
    "supporting stacked 400x200 at (440, 500)",
  ]
}

test "a stack needs both minimum heights and the gap" {
  expect shown(Screen { ..phone, height: 420 }, app, one_visit) == [:detail, :supporting]
  expect shown(Screen { ..phone, height: 419 }, app, one_visit) == [:detail]
  expect shown(Screen { ..phone, height: 419 }, app, visits([:detail, :supporting]))
    == [:supporting]
}

test "the list and the supporting pane don't stack without the detail pane" {
  expect shown(phone, app, visits([:supporting, :list])) == [:list]
}

test "a list stacks above the detail pane" {
  list = Needs { min_width: 300, preferred_height: 150, when_crowded: :stack }
  expect described(phone, App { ..app, list, supporting: none }, visits([:list]))
    == ["list stacked 400x150 at (0, 0)", "detail tiled 400x630 at (0, 170)"]
}

test "all three stack, whichever was visited last" {
  list = Needs { min_width: 300, when_crowded: :stack }
  expect shown(phone, App { ..app, list }, visits([:supporting, :list]))
    == [:list, :detail, :supporting]
}

test "of two panes that may stack, the lower is the stacked one" {
  detail = Needs { min_width: 380, when_crowded: :stack }
  expect described(phone, App { ..app, list: none, detail }, one_visit)
    == ["detail tiled 400x580 at (0, 0)", "supporting stacked 400x200 at (0, 600)"]
}

// A bar on one side leaves a book with a page that's 400 wide and one that's 352.
const narrow_right = Screen { ..book, insets: Insets { right: 48 } }
const narrow_left = Screen { ..book, insets: Insets { left: 48 } }

const wide_stacker = Needs { min_width: 360, when_crowded: :stack }

test "a pane that's too wide for the detail pane's page doesn't stack on the other page" {
  detail = Needs { min_width: 320 }
  other = Needs { min_width: 280 }
  expect described(narrow_right, App { list: other, detail, supporting: wide_stacker }, one_visit)
    == ["list tiled 400x700 at (0, 0)", "detail tiled 352x700 at (440, 0)"]

  expect described(narrow_left, App { list: wide_stacker, detail, supporting: other }, visits([
    :supporting,
    :detail,
  ])) == ["detail tiled 352x700 at (48, 0)", "supporting tiled 400x700 at (440, 0)"]
}

test "two panes share a page if a third can only stack with them there" {
  small = Needs { min_width: 150 }
  expect described(
    narrow_right,
    App { list: small, detail: small, supporting: wide_stacker },
    one_visit,
  )
    == [
      "list tiled 200x350 at (0, 0)",
      "detail tiled 200x350 at (200, 0)",
      "supporting stacked 400x350 at (0, 350)",
    ]
}

test "a pane stacks on the detail pane's page, though the list has the first" {
  list = Needs { min_width: 500, may_straddle: true }
  detail = Needs { min_width: 300 }
  expect described(book, App { list, detail, supporting: wide_stacker }, one_visit) == [
    "list tiled 540x350 at (0, 0)",
    "detail tiled 300x350 at (540, 0)",
    "supporting stacked 400x350 at (440, 350)",
  ]
}

test "a pane that's beside a stack, and ends at a fold, isn't called stacked" {
  list = Needs { min_width: 300, when_crowded: :stack }
  detail = Needs { min_width: 400, min_height: 600, may_straddle: true, when_crowded: :stack }
  supporting = Needs { min_width: 700, min_height: 240 }
  expect described(laptop, App { list, detail, supporting }, one_visit) == [
    "list tiled 300x420 at (0, 0)",
    "detail stacked 400x600 at (300, 0)",
    "supporting tiled 700x240 at (0, 600)",
  ]
}

test "the most panes are side by side, and then the list is beside the detail pane" {
  // These would have their preferred sizes if the list were above the other two.
  list = Needs { min_width: 200, preferred_width: 600, when_crowded: :stack }
  detail = Needs { min_width: 300, preferred_width: 300 }
  supporting = Needs { min_width: 300, preferred_width: 300, when_crowded: :stack }
  expect described(flat(600), App { list, detail, supporting }, one_visit) == [
    "list tiled 300x800 at (0, 0)",
    "detail tiled 300x400 at (300, 0)",
    "supporting stacked 300x400 at (300, 400)",
  ]

  // The list can't be beside both, so the supporting pane is.
  tall = Needs { ..supporting, min_height: 700 }
  short = Needs { ..detail, min_height: 200 }
  expect described(flat(600), App { list, detail: short, supporting: tall }, one_visit)[2]
    == "supporting tiled 300x800 at (300, 0)"
}

test "a stacked pane stays on its page, though it could be wider on the list's" {
  screen = Screen { width: 1200, height: 700, hinges: [Hinge.vertical(700)] }
  paged = App {
    list: Needs { min_width: 100, min_height: 700 },
    detail: Needs { min_width: 760, preferred_width: 760, may_straddle: true },
    supporting: Needs { min_width: 380, preferred_width: 560, when_crowded: :stack },
    gap: 24,
  }

  expect described(screen, paged, three_visits) == [
    "list tiled 416x700 at (0, 0)",
    "detail tiled 760x338 at (440, 0)",
    "supporting stacked 500x338 at (700, 362)",
  ]
}

// Whether one area is above the other with just the gap between them, inside one run.
fn is_stack(world: World, upper: Area, lower: Area) -> Bool {
  rows = runs(world.screen, :horizontal, whole(world.screen).y)
  overlap(upper.x, lower.x)
    and upper.y.end + world.app.gap == lower.y.start
    and rows.any(row => row.start < upper.y.end and lower.y.start < row.end)
}

test "a stacked pane is one that may stack, and is above or below another with no hinge between" {
  var stacks = 0
  for world in usable_worlds() {
    layout = layout_of(world)
    if has_sheet(layout) { continue }

    shown = layout.shown()
    for (pane, own) in shown.filter(((_, placement)) => placement.mode == :stacked) {
      stacks += 1
      expect world.app.needs(pane)?.when_crowded == :stack
      expect shown.any(((other_pane, other)) => {
        if Int(pane) < Int(other_pane) {
          is_stack(world, area_of(own.rect), area_of(other.rect))
        } else {
          is_stack(world, area_of(other.rect), area_of(own.rect))
        }
      })
    }
  }

  expect stacks >= 100
}

test "the list is only stacked on the supporting pane if the detail pane is above or below one" {
  var stacks = 0
  for world in usable_worlds() {
    layout = layout_of(world)
    if has_sheet(layout) { continue }

    list = area_of(layout.list?.rect else continue)
    supporting = area_of(layout.supporting?.rect else continue)
    if not is_stack(world, list, supporting) { continue }

    stacks += 1
    detail = area_of(layout.detail?.rect else panic("a stack includes the detail pane"))
    expect overlap(detail.x, list.x) or overlap(detail.x, supporting.x)
  }

  expect stacks >= 50
}
