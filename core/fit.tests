import ./app { Needs }
import ./geometry { Length }
import ./screen { Hinge, Screen }

const list = Guest { pane: :list, needs: Needs { min_width: 200 } }
const detail = Guest { pane: :detail, needs: Needs { min_width: 300 } }
const supporting = Guest { pane: :supporting, needs: Needs { min_width: 100 } }

// Fits the guests on a screen that's 600 high, with a gap of 20.
fn rects(width: Length, hinges: [Hinge], guests: [Guest]) -> List<Text>? {
  grid = Grid.new(Screen { width, height: 600, hinges: copy hinges }, 20)
  (try fit_guests(grid, guests)).shown().map(((_, placement)) => "{placement.rect}")
}

test "panes sit side by side, in their own order, if their minimums and the gap fit" {
  expect rects(520, [], [detail, list]) == ["200x600 at (0, 0)", "300x600 at (220, 0)"]
  expect rects(519, [], [detail, list]) is none
}

test "spare room is shared equally" {
  expect rects(670, [], [list, detail, supporting])
    == ["210x600 at (0, 0)", "310x600 at (230, 0)", "110x600 at (560, 0)"]
}

test "two panes meet at a hinge, and need no gap there" {
  expect rects(500, [Hinge.vertical(200)], [list, detail])
    == ["200x600 at (0, 0)", "300x600 at (200, 0)"]
  expect rects(900, [Hinge.horizontal(290, 20)], [list, detail])
    == ["900x290 at (0, 0)", "900x290 at (0, 310)"]
}

test "two of three panes share the side of a hinge that has room for them" {
  expect rects(650, [Hinge.vertical(230)], [list, detail, supporting])
    == ["230x600 at (0, 0)", "300x600 at (230, 0)", "100x600 at (550, 0)"]
  expect rects(650, [Hinge.vertical(520)], [list, detail, supporting])
    == ["200x600 at (0, 0)", "300x600 at (220, 0)", "130x600 at (520, 0)"]
  expect rects(520, [Hinge.horizontal(300)], [list, detail, supporting])
    == ["200x300 at (0, 0)", "300x300 at (220, 0)", "520x300 at (0, 300)"]
}

test "a pane that may straddle does so when it has to, and what's hidden doesn't count" {
  wide = Guest { pane: :detail, needs: Needs { min_width: 300, may_straddle: true } }
  hinges = [Hinge.vertical(260, 30)]
  expect rects(550, hinges, [list, detail]) is none
  expect rects(550, hinges, [list, wide]) == ["200x600 at (0, 0)", "330x600 at (220, 0)"]
  expect rects(549, hinges, [list, wide]) is none
  expect rects(590, hinges, [list, wide]) == ["260x600 at (0, 0)", "300x600 at (290, 0)"]
}
