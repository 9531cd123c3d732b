// Divides the screen among panes that have already been chosen.
import ./app { Pane }
import ./geometry { Axis, Rect, Span, longest }
import ./grid { Grid }
import ./layout { Layout, Placement }
import ./rules { only_sheets_overlap }
import ./seam { find_seams, is_column }
import ./shape { Guest, Shape, Split, are_in_order, in_order, most_guests, shapes_of, stacked_side }
import ./snug { fills, is_inside, is_snug, joining_is_snug }

// What counts against a layout. It's compared field by field, so the worst faults come first.
data Cost {
  stacks: Int = 0,
  blank_area: Int,
  straddling_panes: Int,
  // This is only known once every pane has its place.
  rank: Rank = Rank {},
  distance_from_preferred: Int,
  gaps: Int = 0,
}

Cost is Ordered

// A fixed order of arrangements. In a window with no hinge, one that fits still fits when the
// window grows, so the best can only improve. Anything that depended on sizes here could make it
// flicker.
data Rank { pairs_not_beside: Int = 0, is_list_not_beside_detail: Bool = false }

Rank is Ordered

fn rank_of(layout: Layout) -> Rank {
  pairs: [(Pane, Pane); 3] = [(:list, :detail), (:list, :supporting), (:detail, :supporting)]
  Rank {
    pairs_not_beside: pairs.count(((one, other)) => is_not_beside(layout, one, other)),
    is_list_not_beside_detail: is_not_beside(layout, :list, :detail),
  }
}

// Whether both panes are shown, and one is wholly higher than the other.
fn is_not_beside(layout: Layout, one: Pane, other: Pane) -> Bool {
  layout.tile(one) is some(a)
    and layout.tile(other) is some(b)
    and not a.along(:y).overlaps(b.along(:y))
}

inline fn Cost.plus(self, other: Cost) -> Cost {
  Cost {
    stacks: @stacks + other.stacks,
    blank_area: @blank_area + other.blank_area,
    straddling_panes: @straddling_panes + other.straddling_panes,
    distance_from_preferred: @distance_from_preferred + other.distance_from_preferred,
    gaps: @gaps + other.gaps,
  }
}

// The most that this many panes could cost in an area, which keeps the sums from overflowing.
spec fn Cost.is_bounded(self, panes: Int, area: Rect) -> Bool {
  0 <= @stacks < panes
    and 0 <= @gaps < panes
    and 0 <= @straddling_panes <= panes
    and 0 <= @blank_area <= area.width() * area.height()
    and 0 <= @distance_from_preferred <= panes * 2 * longest
}

// The hinge axis is the one along which the plan's two parts meet at a hinge, if they do.
data Plan { layout: Layout, cost: Cost, hinge_axis: Axis? = none }

// A pane that a hinge parts from the seam is only beside the stack, so it keeps its mode.
inline fn Plan.stacked(self, grid: Grid, seam: Span) -> Plan {
  Plan {
    ..self,
    layout: @layout.map((_, placement) => {
      is_in_stack = grid.track(:y).share_a_piece(placement.rect.along(:y), seam)
      Placement { ..placement, mode: if is_in_stack { :stacked } else { placement.mode } }
    }),
    cost: Cost { ..@cost, stacks: @cost.stacks + 1 },
  }
}

// Returns the best layout that gives every guest its minimum, if any does. The guests' order
// doesn't matter, so nothing moves when the user steps between panes that are already showing.
pub fn divide(grid: Grid, guests: [Guest]) -> Layout? {
  require guests.size <= most_guests
  claim if result is some(layout) { seats(grid, layout, guests) }

  var best: Plan? = none
  for shape in shapes_of(in_order(guests)) {
    invariant if best is some(plan) { seats(grid, plan.layout, guests) }

    var plan = fill(grid, shape, grid.bounds(), none) else continue
    plan.cost.rank = rank_of(plan.layout)
    if best is some(other) and other.cost <= plan.cost { continue }
    best = plan
  }

  best?.layout
}

// If there's a column, every pane has to reach it.
fn fill(grid: Grid, shape: Shape, area: Rect, column: Span?) -> Plan? {
  proved require are_in_order(shape.guests()), is_column(grid, column)
  claim if result is some(plan) { seats(grid, plan.layout, shape.guests()) }
  claim if result is some(plan) { fills(grid, plan.layout, area) }
  claim if result is some(plan) { is_inside(plan.layout, area) }
  claim if result is some(plan) { plan.cost.is_bounded(shape.size(), area) }
  decreases shape.size()

  match shape {
    :single(guest) => seat(grid, guest, area, column)
    :split(split) => {
      Split { axis, first, second, .. } = split
      range = area.along(axis)
      var best: Plan? = none
      for seam in find_seams(grid, split, area, column) {
        invariant if best is some(plan) {
          seats(grid, plan.layout, shape.guests()) and is_inside(plan.layout, area)
        }

        // The join at a seam further out relies on this to stay snug.
        invariant if best is some(plan) { fills(grid, plan.layout, area) }

        first_area = area.with_span(axis, Span { ..range, end: seam.span.start })
        second_area = area.with_span(axis, Span { ..range, start: seam.span.end })
        proof areas_add(area, axis, seam.span)
        var before = fill(grid, first, first_area, seam.column) else continue
        var after = fill(grid, second, second_area, seam.column) else continue
        spec parts = (before.layout, after.layout)

        // The shares at this gap counted a pane that's beyond a hinge. Another shape has the same
        // row, and cuts at that hinge first.
        if not seam.is_hinge and (before.hinge_axis == axis or after.hinge_axis == axis) {
          continue
        }

        if axis == :y and not seam.is_hinge {
          match stacked_side(first, second) else never {
            :first => before = before.stacked(grid, seam.span)
            :second => after = after.stacked(grid, seam.span)
          }
        }

        var cost = before.cost.plus(after.cost)
        if not seam.is_hinge { cost.gaps += 1 }
        if best is some(other) and other.cost <= cost { continue }
        hinge_axis = if seam.is_hinge { axis } else { none }
        layout = before.layout.merged(after.layout)
        proof joining_is_snug(grid, area, axis, seam.span, parts.0, parts.1, layout)
        best = Plan { layout, cost, hinge_axis }
      }

      best
    }
  }
}

// The two sides of a seam are no larger than the area that it cuts.
proof fn areas_add(area: Rect, axis: Axis, seam: Span) {
  require area.along(axis).contains(seam)

  spec first = area.with_span(axis, Span { ..area.along(axis), end: seam.start })
  spec second = area.with_span(axis, Span { ..area.along(axis), start: seam.end })
  claim first.width() * first.height() + second.width() * second.height()
    <= area.width() * area.height()
}

// Gives the guest as much of area as it can have, if that meets its minimum.
fn seat(grid: Grid, guest: Guest, area: Rect, column: Span?) -> Plan? {
  proved require is_column(grid, column)
  claim if result is some(plan) { fills(grid, plan.layout, area) }
  claim if result is some(plan) {
    seats(grid, plan.layout, [guest]) and is_inside(plan.layout, area)
  }

  claim if result is some(plan) { plan.cost.is_bounded(1, area) }

  var within = area
  if column is some(span) and not guest.needs.may_straddle {
    within = area.with_span(:x, area.along(:x).clip(span.start, span.end))
  }

  rect = try grid.best_rect(within, guest.needs.may_straddle)
  if not grid.meets_minimum(rect, guest.needs) { return none }

  cost = Cost {
    blank_area: grid.visible_area(area) - grid.visible_area(rect),
    straddling_panes: if grid.is_in_one_region(rect) { 0 } else { 1 },
    distance_from_preferred: Axis.all.sum(axis => {
      preferred = guest.needs.preferred(axis) else return 0
      (grid.visible_length(rect, axis) - preferred).abs()
    }),
  }

  Plan { layout: Layout {}.and_pane(guest.pane, Placement { rect }), cost }
}

// Whether the layout shows these guests and no others, each in a place of its own that suits it.
pub spec fn seats(grid: Grid, layout: Layout, guests: [Guest]) -> Bool {
  only_sheets_overlap(layout)
    and is_snug(grid, layout)
    and (every guest in guests { layout.get(guest.pane) is not none })
    and every pane: Pane {
      if layout.get(pane) is some(placement) {
        placement.mode != :sheet and any guest in guests {
          guest.pane == pane and grid.suits(placement.rect, guest.needs)
        }
      }
    }
}
