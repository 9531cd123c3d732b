// The ways to arrange some panes, before any sizes are known.
import ./app { Needs, Pane }
import ./geometry { Axis }

// There are only this many panes, which limits every recursion over a shape.
pub const most_guests = 3

// A pane that's a candidate for the screen.
pub data Guest { pane: Pane, needs: Needs }

pub fn Guest.floats(self) -> Bool { @needs.when_crowded == :float }

pub type Shape = single(Guest) | split(Split)

type GuestCount = Int where 1 <= it <= most_guests

// A split along x puts its first part before its second, and one along y puts it above.
pub data Split { axis: Axis, first: Shape, second: Shape, size: GuestCount }
  where size == first.size() + second.size()

// How many guests it has.
pub fn Shape.size(self) -> GuestCount {
  match self {
    :single(_) => 1
    :split(split) => split.size
  }
}

pub spec fn Shape.guests(self) -> [Guest] {
  claim result.size == @size()

  match self {
    :single(guest) => [guest]
    :split(Split { first, second, .. }) => first.guests() + second.guests()
  }
}

// Whether the guests are in the order of their panes, with no pane twice.
pub spec fn are_in_order(guests: [Guest]) -> Bool {
  every j in 0..guests.size {
    every i in 0..j { Int(guests[i].pane) < Int(guests[j].pane) }
  }
}

pub fn in_order(guests: [Guest]) -> List<Guest> {
  claim are_in_order(result) and result.size <= most_guests
  claim every guest in result { guests.has(guest) }
  claim every guest in guests {
    any kept in result { kept.pane == guest.pane }
  }

  Pane.all.filter_map(pane => copy try guests.first_where(guest => guest.pane == pane))
}

// Returns every shape that keeps the guests in the order given. Where nothing else tells two apart,
// the one that comes first is the more usual.
pub fn shapes_of(guests: [Guest]) -> List<Shape> {
  require guests.size <= most_guests
  claim every shape in result { shape.guests() == guests }
  decreases guests.size

  if guests is [only] { return [:single(only)] }

  var shapes = List<Shape>()
  for at in 1..guests.size {
    shapes.append(splits_of(:x, shapes_of(guests[..at]), shapes_of(guests[at..])))
  }

  for at in reverse 1..guests.size {
    shapes.append(splits_of(:y, shapes_of(guests[..at]), shapes_of(guests[at..])))
  }

  shapes
}

fn splits_of(axis: Axis, firsts: [Shape], seconds: [Shape]) -> List<Shape> {
  proved require every first in firsts {
    every second in seconds { first.size() + second.size() <= most_guests }
  }

  claim every shape in result {
    shape is :split(Split { first, second, .. }) and firsts.has(first) and seconds.has(second)
  }

  firsts.flat_map(first => seconds.map(second => Shape.split(Split {
    axis,
    first,
    second,
    size: first.size() + second.size(),
  })))
}

pub type Side = first | second

// Says which part of a split would be the stacked one, if they were one above the other in a
// region. Returns none if they mayn't be.
pub fn stacked_side(first: Shape, second: Shape) -> Side? {
  if not (first.has(:detail) or second.has(:detail)) { return none }
  if second.may_stack() { :second } else if first.may_stack() { :first } else { none }
}

fn Shape.has(self, pane: Pane) -> Bool {
  decreases @size()

  match self {
    :single(guest) => guest.pane == pane
    :split(Split { first, second, .. }) => first.has(pane) or second.has(pane)
  }
}

fn Shape.may_stack(self) -> Bool {
  decreases @size()

  match self {
    :single(guest) => guest.needs.when_crowded == :stack
    :split(Split { first, second, .. }) => first.may_stack() and second.may_stack()
  }
}
