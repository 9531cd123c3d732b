// Shares out the room that's left once every pane has its minimum.
import ./geometry { Axis, Length, longest }
import ./shape { Shape, Split }

// What a shape asks for along one axis. A pane that has no preferred size is flexible.
data Appetite { minimum: Int, preferred: Int, flexible_panes: Int, panes: Int }

// Returns how much of spare goes to the first of two neighbors. They grow toward their preferred
// sizes together. The rest goes to the flexible panes, or to all if none is flexible.
pub fn first_share(spare: Length, split: Split) -> Int {
  claim 0 <= result <= spare

  a = appetite(split.first, split.axis)
  b = appetite(split.second, split.axis)
  a_wants = a.preferred - a.minimum
  both_want = a_wants + b.preferred - b.minimum
  if spare < both_want { return spare * a_wants / both_want }

  rest = spare - both_want
  flexible_panes = a.flexible_panes + b.flexible_panes
  if flexible_panes > 0 {
    a_wants + rest * a.flexible_panes / flexible_panes
  } else {
    a_wants + rest * a.panes / (a.panes + b.panes)
  }
}

fn appetite(shape: Shape, axis: Axis) -> Appetite {
  claim 0 <= result.minimum <= result.preferred <= shape.size() * longest
  claim 0 <= result.flexible_panes <= shape.size() and 1 <= result.panes <= shape.size()
  decreases shape.size()

  match shape {
    :single(guest) => {
      minimum = guest.needs.minimum(axis)
      preferred = guest.needs.preferred(axis)
      Appetite {
        minimum,
        preferred: preferred else minimum,
        flexible_panes: if preferred is none { 1 } else { 0 },
        panes: 1,
      }
    }
    :split(Split { axis: along, first, second, .. }) => {
      combine(appetite(first, axis), appetite(second, axis), (a, b) => {
        if along == axis { a + b } else { max(a, b) }
      })
    }
  }
}

fn combine(a: Appetite, b: Appetite, join: fn(Int, Int) -> Int) -> Appetite {
  Appetite {
    minimum: join(a.minimum, b.minimum),
    preferred: join(a.preferred, b.preferred),
    flexible_panes: join(a.flexible_panes, b.flexible_panes),
    panes: join(a.panes, b.panes),
  }
}
