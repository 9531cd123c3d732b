// The regions that hinges and insets leave.
import panes { Hinge, Insets, Screen }
import ./support/helpers { book, laptop, phone, rect }

expect phone.regions() == [rect(0, 0, 400, 800)]
expect book.regions() == [rect(0, 0, 400, 700), rect(440, 0, 840, 700)]
expect laptop.regions() == [rect(0, 0, 700, 420), rect(0, 420, 700, 840)]

test "hinges that cross make a grid, inside the insets" {
  screen = Screen {
    width: 100,
    height: 100,
    hinges: [Hinge.horizontal(50), Hinge.vertical(40, 20)],
    insets: Insets { left: 1, top: 2, right: 3, bottom: 4 },
  }

  expect screen.regions()
    == [rect(1, 2, 40, 50), rect(60, 2, 97, 50), rect(1, 50, 40, 96), rect(60, 50, 97, 96)]
}

test "hinges may overlap, repeat and come in any order" {
  hinges = [(70, 0), (30, 20), (20, 15), (70, 0), (40, 0)].map(((x, w)) => Hinge.vertical(x, w))
  expect Screen { width: 100, height: 9, hinges }.regions()
    == [rect(0, 0, 20, 9), rect(50, 0, 70, 9), rect(70, 0, 100, 9)]
}

test "only the part of a hinge that's on the screen counts" {
  hinges = [(-50, 9), (-5, 10), (100, 0), (300, 9)].map(((x, w)) => Hinge.vertical(x, w))
  expect Screen { width: 100, height: 9, hinges }.regions() == [rect(5, 0, 100, 9)]
}

test "a screen may have no regions" {
  expect Screen { ..phone, width: 0 }.regions().is_empty()
  expect Screen { ..phone, insets: Insets { top: 500, bottom: 500 } }.regions().is_empty()
  expect Screen { ..phone, hinges: [Hinge.vertical(-1, 500)] }.regions().is_empty()
}

test "rectangles overlap only if they share a point" {
  middle = rect(10, 10, 20, 20)
  expect middle.overlaps(each(middle, rect(0, 0, 11, 11), rect(19, 19, 30, 30)))
  expect not middle.overlaps(each(rect(0, 0, 10, 30), rect(20, 0, 30, 30), rect(0, 20, 30, 30)))
}
