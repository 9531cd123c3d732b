// What changes between two layouts, and how that prints.
import panes { Screen, arrange, changes_between }
import ./support/helpers { book, described, floating_reader, tablet, three_visits }

test "the changes from a book with a sheet to a tablet, and back, print in plain words" {
  small = Screen { ..book, direction: :right_to_left }
  expect described(small, floating_reader, three_visits) == [
    "list tiled 400x700 at (440, 0)",
    "detail tiled 400x700 at (0, 0)",
    "supporting sheet 320x240 at (40, 460)",
  ]

  before = arrange(small, floating_reader, three_visits)
  after = arrange(Screen { ..tablet, direction: :right_to_left }, floating_reader, three_visits)
  expect changes_between(before, after).map(change => "{change}")
    == ["list moves", "detail moves", "supporting moves", "supporting stops being a sheet"]
  expect changes_between(after, before).map(change => "{change}")
    == ["list moves", "detail moves", "supporting moves", "supporting becomes a sheet"]
}
