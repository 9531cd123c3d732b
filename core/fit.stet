// Fits some panes on the screen. It tries each shape at each of its cuts, and keeps the best.
import ./app { Pane }
import ./geometry { Axis, Rect, Span, longest }
import ./grid { Grid }
import ./layout { Layout, Placement }
import ./rules { only_sheets_overlap }
import ./cut { Cut, find_cuts, is_column }
import ./shape { Guest, Shape, Split, are_in_order, in_order, most_guests, shapes_of, stacked_side }
import ./snug { fills, is_inside, is_snug, joining_is_snug }

// What counts against some panes' places, which adds up over the two sides of a cut. It's compared
// field by field, so the worst faults come first.
data Cost {
  stacks: Int = 0,
  blank_area: Int = 0,
  straddling_panes: Int = 0,
  distance_from_preferred: Int = 0,
  // Panes meet at a hinge where they can. So of two shapes that are otherwise as good, the one with
  // a hinge where the other has a gap wins.
  gaps: Int = 0,
}

Cost is Ordered

inline fn Cost.plus(self, other: Cost) -> Cost {
  Cost {
    stacks: @stacks + other.stacks,
    blank_area: @blank_area + other.blank_area,
    straddling_panes: @straddling_panes + other.straddling_panes,
    distance_from_preferred: @distance_from_preferred + other.distance_from_preferred,
    gaps: @gaps + other.gaps,
  }
}

// The most that this many panes could cost in an area, which keeps the sums from overflowing.
spec fn Cost.is_bounded(self, panes: Int, area: Rect) -> Bool {
  0 <= @stacks < panes
    and 0 <= @gaps < panes
    and 0 <= @straddling_panes <= panes
    and 0 <= @blank_area <= area.width() * area.height()
    and 0 <= @distance_from_preferred <= panes * 2 * longest
}

// Places for some panes, and what they cost.
data Fit { layout: Layout, cost: Cost }

// How a fit for the whole screen compares with the others, the best first. Its rank is only known
// once every pane has its place, and counts for more than the rest of its cost.
data Score { stacks: Int, blank_area: Int, straddling_panes: Int, rank: Rank, rest: Cost }

Score is Ordered

fn score_of(fit: Fit) -> Score {
  Cost { stacks, blank_area, straddling_panes, .. } = fit.cost
  Score { stacks, blank_area, straddling_panes, rank: rank_of(fit.layout), rest: fit.cost }
}

// A fixed order of arrangements. In a window with no hinge, one that fits still fits when the
// window grows, so the best can only improve. Anything that depended on sizes here could make it
// flicker.
data Rank { pairs_not_beside: Int = 0, is_list_not_beside_detail: Bool = false }

Rank is Ordered

fn rank_of(layout: Layout) -> Rank {
  pairs: [(Pane, Pane); 3] = [(:list, :detail), (:list, :supporting), (:detail, :supporting)]
  Rank {
    pairs_not_beside: pairs.count(((one, other)) => is_not_beside(layout, one, other)),
    is_list_not_beside_detail: is_not_beside(layout, :list, :detail),
  }
}

// Whether both panes are shown, and one is wholly higher than the other.
fn is_not_beside(layout: Layout, one: Pane, other: Pane) -> Bool {
  layout.tile(one) is some(a)
    and layout.tile(other) is some(b)
    and not a.along(:y).overlaps(b.along(:y))
}

// Returns the best layout that gives every guest its minimum, if any does. The guests' order
// doesn't matter, so nothing moves when the user steps between panes that are already showing.
pub fn fit_guests(grid: Grid, guests: [Guest]) -> Layout? {
  require guests.size <= most_guests
  claim if result is some(layout) { seats(grid, layout, guests) }

  var best: (Score, Layout)? = none
  for shape in shapes_of(in_order(guests)) {
    invariant if best is some((_, layout)) { seats(grid, layout, guests) }

    fit = fill(grid, shape, grid.bounds(), none) else continue
    score = score_of(fit)
    if best is some((least, _)) and least <= score { continue }
    best = (score, fit.layout)
  }

  (try best).1
}

// Returns the cheapest fit for the shape in area, which is one side of the outer cut if there is
// one. Of equal fits, the first is kept.
fn fill(grid: Grid, shape: Shape, area: Rect, outer: Cut?) -> Fit? {
  proved require are_in_order(shape.guests()), is_column(grid, outer?.column)
  claim if result is some(fit) { seats(grid, fit.layout, shape.guests()) }
  claim if result is some(fit) { fills(grid, fit.layout, area) }
  claim if result is some(fit) { is_inside(fit.layout, area) }
  claim if result is some(fit) { fit.cost.is_bounded(shape.size(), area) }
  decreases shape.size()

  match shape {
    :single(guest) => seat(grid, guest, area, outer?.column)
    :split(split) => {
      var best: Fit? = none
      for cut in find_cuts(grid, split, area, outer) {
        invariant if best is some(fit) {
          seats(grid, fit.layout, shape.guests()) and is_inside(fit.layout, area)
        }

        // The join at a cut further out relies on this to stay snug.
        invariant if best is some(fit) { fills(grid, fit.layout, area) }

        first = fill(grid, split.first, cut.before(area), cut) else continue
        second = fill(grid, split.second, cut.after(area), cut) else continue
        proof areas_add(area, cut)
        cost = first.cost.plus(second.cost).plus(cut_cost(cut))
        if best is some(other) and other.cost <= cost { continue }

        layout = join(grid, split, cut, first.layout, second.layout)
        proof joining_is_snug(grid, area, cut.axis, cut.span, first.layout, second.layout, layout)
        best = Fit { layout, cost }
      }

      best
    }
  }
}

fn cut_cost(cut: Cut) -> Cost {
  Cost { stacks: if cut.makes_stack() { 1 } else { 0 }, gaps: if cut.is_hinge { 0 } else { 1 } }
}

// Puts the two sides of a cut in one layout.
inline fn join(grid: Grid, split: Split, cut: Cut, first: Layout, second: Layout) -> Layout {
  proved require if cut.makes_stack() { stacked_side(split.first, split.second) is not none }

  if not cut.makes_stack() { return first.merged(second) }
  match stacked_side(split.first, split.second) else never {
    :first => marked_stacked(grid, first, cut).merged(second)
    :second => first.merged(marked_stacked(grid, second, cut))
  }
}

// A pane that a hinge parts from the cut is only beside the stack, so it keeps its mode.
fn marked_stacked(grid: Grid, side: Layout, cut: Cut) -> Layout {
  side.map((_, placement) => {
    is_in_stack = grid.track(:y).share_a_piece(placement.rect.along(:y), cut.span)
    Placement { ..placement, mode: if is_in_stack { :stacked } else { placement.mode } }
  })
}

// The two sides of a cut are no larger than the whole area.
proof fn areas_add(area: Rect, cut: Cut) {
  require area.along(cut.axis).contains(cut.span)

  spec first = cut.before(area)
  spec second = cut.after(area)
  claim first.width() * first.height() + second.width() * second.height()
    <= area.width() * area.height()
}

// Gives the guest as much of area as it can have, if that meets its minimum.
fn seat(grid: Grid, guest: Guest, area: Rect, column: Span?) -> Fit? {
  proved require is_column(grid, column)
  claim if result is some(fit) { fills(grid, fit.layout, area) }
  claim if result is some(fit) {
    seats(grid, fit.layout, [guest]) and is_inside(fit.layout, area)
  }

  claim if result is some(fit) { fit.cost.is_bounded(1, area) }

  var within = area
  if column is some(span) and not guest.needs.may_straddle {
    within = area.with_span(:x, area.along(:x).clip(span.start, span.end))
  }

  rect = try grid.best_rect(within, guest.needs.may_straddle)
  if not grid.meets_minimum(rect, guest.needs) { return none }

  cost = Cost {
    blank_area: grid.visible_area(area) - grid.visible_area(rect),
    straddling_panes: if grid.is_in_one_region(rect) { 0 } else { 1 },
    distance_from_preferred: Axis.all.sum(axis => {
      preferred = guest.needs.preferred(axis) else return 0
      (grid.visible_length(rect, axis) - preferred).abs()
    }),
  }

  Fit { layout: Layout {}.and_pane(guest.pane, Placement { rect }), cost }
}

// Whether the layout shows these guests and no others, each in a place of its own that suits it.
pub spec fn seats(grid: Grid, layout: Layout, guests: [Guest]) -> Bool {
  only_sheets_overlap(layout)
    and is_snug(grid, layout)
    and (every guest in guests { layout.get(guest.pane) is not none })
    and every pane: Pane {
      if layout.get(pane) is some(placement) {
        placement.mode != :sheet and any guest in guests {
          guest.pane == pane and grid.suits(placement.rect, guest.needs)
        }
      }
    }
}
