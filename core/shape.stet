// The ways to arrange some panes, before any sizes are known.
import ./app { Needs, Pane }
import ./geometry { Axis }

// A pane that's a candidate for the screen.
pub data Guest { pane: Pane, needs: Needs }

pub fn Guest.floats(self) -> Bool { @needs.when_crowded == :float }

// A split along x puts its first part before its second, and one along y puts it above.
pub type Shape = single(Guest) | split(Axis, Shape, Shape)

pub spec fn Shape.guests(self) -> [Guest] {
  match self {
    :single(guest) => [guest]
    :split(_, first, second) => first.guests() + second.guests()
  }
}

// Returns every shape that keeps the guests in the order given. Where nothing else tells two apart,
// the one that comes first is the more usual.
// allow(deep-input): each call has fewer guests than its caller, and there are at most three.
pub fn shapes_of(guests: [Guest]) -> List<Shape> {
  claim every shape in result { shape.guests() == guests }
  decreases guests.size

  if guests is [only] { return [:single(only)] }

  var shapes = List<Shape>()
  for at in 1..guests.size {
    shapes.append(splits_of(:x, shapes_of(guests[..at]), shapes_of(guests[at..])))
  }

  for at in reverse 1..guests.size {
    shapes.append(splits_of(:y, shapes_of(guests[..at]), shapes_of(guests[at..])))
  }

  shapes
}

fn splits_of(axis: Axis, firsts: [Shape], seconds: [Shape]) -> List<Shape> {
  claim every shape in result {
    shape is :split(_, first, second) and firsts.has(first) and seconds.has(second)
  }

  firsts.flat_map(first => seconds.map(second => Shape.split(axis, first, second)))
}

pub type Side = first | second

// Says which part of a split would be the stacked one, if they were one above the other in a
// region. Returns none if they mayn't be.
pub fn stacked_side(first: Shape, second: Shape) -> Side? {
  if not (first.has(:detail) or second.has(:detail)) { return none }
  if second.may_stack() { :second } else if first.may_stack() { :first } else { none }
}

fn Shape.has(self, pane: Pane) -> Bool {
  match self {
    :single(guest) => guest.pane == pane
    :split(_, first, second) => first.has(pane) or second.has(pane)
  }
}

fn Shape.may_stack(self) -> Bool {
  match self {
    :single(guest) => guest.needs.when_crowded == :stack
    :split(_, first, second) => first.may_stack() and second.may_stack()
  }
}
