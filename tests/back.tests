// Where going back stops, and what it says will change.
import panes { App, Change, Layout, Needs, Screen, Visit, arrange, preview_back }
import ./support/geometry { points }
import ./support/helpers { book, flat, mail, phone, visits }
import ./support/worlds { closed_worlds, layout_of, sized_worlds }

const inbox = Visit { pane: :list }

fn message(item: Str) -> Visit { Visit { pane: :detail, item } }

fn back(screen: Screen, history: [Visit], app: App = mail) -> (Int, List<Change>)? {
  found = try preview_back(screen, app, history)
  (found.history_size, found.changes)
}

test "on a phone, each visit is a step" {
  expect back(phone, [inbox, message("a")]) == (1, [:appears(:list), :disappears(:detail)])
  expect back(phone, [inbox, message("a"), inbox]) == (2, [:disappears(:list), :appears(:detail)])
}

test "a step between panes that are both showing is skipped" {
  expect back(book, [inbox, message("a"), inbox]) == (1, [:changes_item(:detail)])
}

test "an earlier item is a step, and a repeated one isn't" {
  history = [inbox, message("a"), message("b"), message("b")]
  expect back(each(phone, book), history) == (2, [:changes_item(:detail)])
}

test "there's no going back if every earlier step looks the same" {
  expect back(phone, [inbox]) is none
  expect back(flat(2000), visits([:list, :detail, :supporting, :detail])) is none
}

test "going back says which panes make way" {
  expect back(flat(800), visits([:list, :detail, :supporting]))
    == (2, [:appears(:list), :moves(:detail), :disappears(:supporting)])
}

test "going back closes a sheet, and can open it again" {
  app = App { ..mail, supporting: Needs { min_width: 240, when_crowded: :float } }
  expect back(phone, visits([:detail, :supporting]), app) == (1, [:disappears(:supporting)])
  expect back(phone, visits([:supporting, :detail]), app) == (1, [:appears(:supporting)])
}

test "going back skips a long run of steps" {
  history = [message("a")] + List.filled(20_000, message("b"))
  expect back(phone, history) == (1, [:changes_item(:detail)])
}

// What's on top at each point: the pane, its item and whether it's a sheet. It leaves out the
// pane's rectangle, which could change under a sheet without being seen.
fn picture(layout: Layout) -> Map<(Int, Int), Text> {
  var painted = Map<(Int, Int), Text>()
  for (pane, placement) in layout.shown() {
    look = "{pane.name} {placement.item} {placement.mode == :sheet}"
    for point in points(placement.rect) { painted[point] = look }
  }

  painted
}

test "going back stops at the latest step that paints another picture" {
  set_time_limit(120s)
  for world in sized_worlds() + closed_worlds() {
    layouts = List
      .filled_by(world.history.size, at => at + 1)
      .map(
        size => arrange(world.screen, world.app, world.history[..size], world.sizes, world.closed)
      )
    now = picture(layout_of(world))
    at = layouts.find_last_where(layout => picture(layout) != now)
    back = preview_back(world.screen, world.app, world.history, world.sizes, world.closed)
    expect back?.history_size == at.map(index => index + 1)
    if at is some(index) { expect back?.layout == layouts[index] }
  }
}
