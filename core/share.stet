// Shares out the room that's left once every pane has its minimum.
import ./app { Pane }
import ./berth { Berth }
import ./geometry { Axis, Length, longest }
import ./shape { Guest, Shape, Split, most_guests }

// What a shape asks for along one axis. A pane that has no preferred size is flexible.
data Appetite { minimum: Int, preferred: Int, flexible_panes: Int, panes: Int }

fn Appetite.wants(self) -> Int {
  proved require @is_bounded(most_guests)

  @preferred - @minimum
}

// Whether this many panes could have it, which keeps the products from overflowing.
spec fn Appetite.is_bounded(self, panes: Int) -> Bool {
  0 <= @minimum <= @preferred <= panes * longest
    and 0 <= @flexible_panes <= panes
    and 1 <= @panes <= panes
}

spec fn are_neighbors(a: Appetite, b: Appetite) -> Bool {
  any panes in 1..most_guests { a.is_bounded(panes) and b.is_bounded(most_guests - panes) }
}

// Returns how much of spare would go to the first of two neighbors, if no hinge were in their way.
pub fn plain_share(spare: Length, split: Split) -> Int {
  claim 0 <= result <= spare

  first_share(spare, appetite(split.first, split.axis), appetite(split.second, split.axis))
}

// Returns how much of spare goes to the first of two neighbors that have the gap between them.
pub fn share_at_gap(spare: Length, split: Split, before: Berth, after: Berth) -> Int {
  claim 0 <= result <= spare

  Split { axis, first, second, .. } = split
  plain = plain_share(spare, split)
  a_bystander = before.bystander(first, axis, plain)
  b_bystander = after.bystander(second, axis, spare - plain)
  a = appetite(first, axis, a_bystander)
  b = appetite(second, axis, b_bystander)
  a_lacks = lack(first, axis, before, a_bystander)
  b_lacks = lack(second, axis, after, b_bystander)
  if a_lacks + b_lacks <= spare {
    return a_lacks + share_of_rest(spare - a_lacks - b_lacks, a, b)
  }

  // There isn't enough for both, so neither gets more than it lacks.
  first_share(spare, a, b).clamp(spare - b_lacks, a_lacks)
}

// The two grow toward their preferred sizes together, and then share the rest.
fn first_share(spare: Length, a: Appetite, b: Appetite) -> Int {
  proved require are_neighbors(a, b)
  claim 0 <= result <= spare

  both_want = a.wants() + b.wants()
  if spare < both_want { return spare * a.wants() / both_want }
  a.wants() + share_of_rest(spare - both_want, a, b)
}

// The rest goes to the flexible panes, or to all if none is flexible.
fn share_of_rest(rest: Length, a: Appetite, b: Appetite) -> Int {
  proved require are_neighbors(a, b)
  claim 0 <= result <= rest

  flexible_panes = a.flexible_panes + b.flexible_panes
  if flexible_panes > 0 {
    rest * a.flexible_panes / flexible_panes
  } else {
    rest * a.panes / (a.panes + b.panes)
  }
}

// How much a berth has to grow for its panes to have their preferred sizes. That's what they want,
// unless a hinge gives one of them a head start.
fn lack(shape: Shape, axis: Axis, berth: Berth, bystander: Pane?) -> Int {
  claim 0 <= result <= shape.size() * longest
  decreases shape.size()

  match shape {
    :single(Guest { pane, needs }) => {
      has = if needs.may_straddle { berth.visible } else { berth.at_gap }
      if pane == bystander { 0 } else { max(0, (needs.preferred(axis) else 0) - has) }
    }
    :split(Split { axis: along, first, second, .. }) => {
      if along == axis { return appetite(shape, axis).wants() }
      max(lack(first, axis, berth, bystander), lack(second, axis, berth, bystander))
    }
  }
}

// A bystander asks for no more than its minimum.
fn appetite(shape: Shape, axis: Axis, bystander: Pane? = none) -> Appetite {
  claim result.is_bounded(shape.size())
  decreases shape.size()

  match shape {
    :single(guest) => {
      minimum = guest.needs.minimum(axis)
      preferred = guest.needs.preferred(axis)
      Appetite {
        minimum,
        preferred: if guest.pane == bystander { minimum } else { preferred else minimum },
        flexible_panes: if preferred is none { 1 } else { 0 },
        panes: 1,
      }
    }
    :split(Split { axis: along, first, second, .. }) => {
      combine(appetite(first, axis, bystander), appetite(second, axis, bystander), (a, b) => {
        if along == axis { a + b } else { max(a, b) }
      })
    }
  }
}

fn combine(a: Appetite, b: Appetite, join: fn(Int, Int) -> Int) -> Appetite {
  Appetite {
    minimum: join(a.minimum, b.minimum),
    preferred: join(a.preferred, b.preferred),
    flexible_panes: join(a.flexible_panes, b.flexible_panes),
    panes: join(a.panes, b.panes),
  }
}
