// Shares out the room that's left once every pane has its minimum.
import ./app { Pane }
import ./berth { Berth }
import ./geometry { Axis, Length, longest }
import ./shape { Shape, Split, most_guests }

// What a shape asks for along one axis. A pane that has no preferred size is flexible.
data Appetite { minimum: Int, preferred: Int, flexible_panes: Int, panes: Int }

// Whether this many panes could have it, which keeps the products from overflowing.
spec fn Appetite.is_bounded(self, panes: Int) -> Bool {
  0 <= @minimum <= @preferred <= panes * longest
    and 0 <= @flexible_panes <= panes
    and 1 <= @panes <= panes
}

// Returns how much of spare would go to the first of two neighbors, if no hinge were in their way.
pub fn plain_share(spare: Length, split: Split) -> Int {
  claim 0 <= result <= spare

  first_share(spare, appetite(split.first, split.axis), appetite(split.second, split.axis))
}

// Returns how much of spare goes to the first of two neighbors that have the gap between them.
pub fn share_at_gap(spare: Length, split: Split, before: Berth, after: Berth) -> Int {
  claim 0 <= result <= spare

  Split { axis, first, second, .. } = split
  plain = plain_share(spare, split)
  a = appetite(first, axis, before.bystander(first, axis, plain))
  b = appetite(second, axis, after.bystander(second, axis, spare - plain))
  first_share(spare, a, b)
}

// The two grow toward their preferred sizes together. The rest goes to the flexible panes, or to
// all if none is flexible.
fn first_share(spare: Length, a: Appetite, b: Appetite) -> Int {
  proved require any n in 1..most_guests { a.is_bounded(n) and b.is_bounded(most_guests - n) }
  claim 0 <= result <= spare

  a_wants = a.preferred - a.minimum
  both_want = a_wants + b.preferred - b.minimum
  if spare < both_want { return spare * a_wants / both_want }

  rest = spare - both_want
  flexible_panes = a.flexible_panes + b.flexible_panes
  if flexible_panes > 0 {
    a_wants + rest * a.flexible_panes / flexible_panes
  } else {
    a_wants + rest * a.panes / (a.panes + b.panes)
  }
}

// A bystander asks for no more than its minimum.
fn appetite(shape: Shape, axis: Axis, bystander: Pane? = none) -> Appetite {
  claim result.is_bounded(shape.size())
  decreases shape.size()

  match shape {
    :single(guest) => {
      minimum = guest.needs.minimum(axis)
      preferred = guest.needs.preferred(axis)
      Appetite {
        minimum,
        preferred: if guest.pane == bystander { minimum } else { preferred else minimum },
        flexible_panes: if preferred is none { 1 } else { 0 },
        panes: 1,
      }
    }
    :split(Split { axis: along, first, second, .. }) => {
      combine(appetite(first, axis, bystander), appetite(second, axis, bystander), (a, b) => {
        if along == axis { a + b } else { max(a, b) }
      })
    }
  }
}

fn combine(a: Appetite, b: Appetite, join: fn(Int, Int) -> Int) -> Appetite {
  Appetite {
    minimum: join(a.minimum, b.minimum),
    preferred: join(a.preferred, b.preferred),
    flexible_panes: join(a.flexible_panes, b.flexible_panes),
    panes: join(a.panes, b.panes),
  }
}
