// What changes between two layouts, and how that prints.
import panes { App, Needs, Screen, arrange, changes_between }
import ./support/helpers { book, described, floating_reader, phone, tablet, three_visits, visits }

test "the changes from a book with a sheet to a tablet, and back, print in plain words" {
  small = Screen { ..book, direction: :right_to_left }
  expect described(small, floating_reader, three_visits) == [
    "list tiled 400x700 at (440, 0)",
    "detail tiled 400x700 at (0, 0)",
    "supporting sheet 320x240 at (40, 460)",
  ]

  before = arrange(small, floating_reader, three_visits)
  after = arrange(Screen { ..tablet, direction: :right_to_left }, floating_reader, three_visits)
  expect changes_between(before, after).map(change => "{change}")
    == ["list moves", "detail moves", "supporting moves", "supporting stops being a sheet"]
  expect changes_between(after, before).map(change => "{change}")
    == ["list moves", "detail moves", "supporting moves", "supporting becomes a sheet"]
}

test "a sheet docks when the screen grows, and floats when it shrinks" {
  app = App {
    detail: Needs { min_width: 380 },
    supporting: Needs { min_width: 99, when_crowded: :float },
  }

  small = arrange(phone, app, visits([:supporting]))
  large = arrange(book, app, visits([:supporting]))
  expect changes_between(small, large)
    == [:moves(:detail), :moves(:supporting), :docks(:supporting)]
  expect changes_between(large, small).last() == :floats(:supporting)
}
