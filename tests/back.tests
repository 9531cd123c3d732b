import panes { App, Change, Needs, Screen, Visit, arrange, changes_between, preview_back }
import ./support/helpers { book, flat, mail, phone, visits }

const inbox = Visit { pane: :list }

fn message(item: Str) -> Visit { Visit { pane: :detail, item } }

fn back(screen: Screen, history: [Visit], app: App = mail) -> (Int, List<Change>)? {
  found = try preview_back(screen, app, history)
  (found.history_size, found.changes)
}

test "on a phone, each visit is a step" {
  expect back(phone, [inbox, message("a")]) == (1, [:appears(:list), :disappears(:detail)])
  expect back(phone, [inbox, message("a"), inbox]) == (2, [:disappears(:list), :appears(:detail)])
}

test "a step between panes that are both showing is skipped" {
  expect back(book, [inbox, message("a"), inbox]) == (1, [:changes_item(:detail)])
}

test "an earlier item is a step, and a repeated one isn't" {
  history = [inbox, message("a"), message("b"), message("b")]
  expect back(each(phone, book), history) == (2, [:changes_item(:detail)])
}

test "there's no going back if every earlier step looks the same" {
  expect back(phone, [inbox]) is none
  expect back(flat(2000), visits([:list, :detail, :supporting, :detail])) is none
}

test "going back says which panes make way" {
  expect back(flat(800), visits([:list, :detail, :supporting]))
    == (2, [:appears(:list), :moves(:detail), :disappears(:supporting)])
}

test "going back closes a sheet, and can open it again" {
  app = App { ..mail, supporting: Needs { min_width: 240, when_crowded: :float } }
  expect back(phone, visits([:detail, :supporting]), app) == (1, [:disappears(:supporting)])
  expect back(phone, visits([:supporting, :detail]), app) == (1, [:appears(:supporting)])
}

test "a sheet docks when the screen grows, and floats when it shrinks" {
  app = App {
    detail: Needs { min_width: 380 },
    supporting: Needs { min_width: 99, when_crowded: :float },
  }

  small = arrange(phone, app, visits([:supporting]))
  large = arrange(book, app, visits([:supporting]))
  expect changes_between(small, large)
    == [:moves(:detail), :moves(:supporting), :docks(:supporting)]
  expect changes_between(large, small).last() == :floats(:supporting)
}

test "going back fails for the same reasons as arranging" {
  expect preview_back(phone, mail, []) fails :empty_history
  expect preview_back(flat(0), mail, [inbox]) fails :no_usable_region
  expect preview_back(phone, App { ..mail, list: none }, [inbox, message("a")]) fails :no_such_pane(
    :list
  )
}

test "going back skips a long run of steps" {
  history = [message("a")] + List.filled(20_000, message("b"))
  expect back(phone, history) == (1, [:changes_item(:detail)])
}
