// Why resized panes never overlap, why a drag lands, and why it never helps a pane for free.
part of tiling

// The layout is snug, so two panes either follow the same divider or have something between them.
proof fn panes_stay_apart(tiling: Tiling, growths: Growths) {
  require tiling.allows(growths)
  claim if tiling.layout.tile(:list) is some(a) and tiling.layout.tile(:detail) is some(b) {
    are_apart(tiling.resized_rect(:list, a, growths), tiling.resized_rect(:detail, b, growths))
  }

  claim if tiling.layout.tile(:detail) is some(a) and tiling.layout.tile(:supporting) is some(b) {
    are_apart(
      tiling.resized_rect(:detail, a, growths),
      tiling.resized_rect(:supporting, b, growths),
    )
  }

  claim if tiling.layout.tile(:list) is some(a) and tiling.layout.tile(:supporting) is some(b) {
    are_apart(tiling.resized_rect(:list, a, growths), tiling.resized_rect(:supporting, b, growths))
  }
}

pub proof fn dragging_lands(tiling: Tiling, sizes: Sizes, pane: Pane, position: Int) {
  spec dragged = tiling.drag(sizes, pane, position)
  claim lands(tiling.dividers(sizes), tiling.dividers(dragged), pane, position)

  if not tiling.layout.has_sheet() and tiling.splitter(pane) is some(own) {
    before = tiling.growths(sizes)
    told = tiling.divider(own, before)
    growth = own.growth_at(position.clamp(told.lowest, told.highest))
    prove -own.room_to_shrink <= growth <= tiling.most_growth(own, before.of(opposite(pane)))
    after = if pane == :list {
      Growths { ..before, list: growth }
    } else {
      Growths { ..before, supporting: growth }
    }

    sizes_that_fit_are_met(tiling, dragged, after)
    prove position_of(tiling.divider(own, after)) == position.clamp(told.lowest, told.highest)
  }
}

// Neither pane has to give way if the sizes can both be had.
proof fn sizes_that_fit_are_met(tiling: Tiling, sizes: Sizes, growths: Growths) {
  require tiling.allows(growths)
  require tiling.asks_for(sizes, :list, growths.list)
  require tiling.asks_for(sizes, :supporting, growths.supporting)
  claim tiling.growths(sizes) == growths
}

spec fn Tiling.asks_for(self, sizes: Sizes, owner: Pane, growth: Int) -> Bool {
  own = @splitter(owner) else return true
  size = sizes.get(owner, own.axis) else return growth == @fair_growths().of(owner)
  size == own.size + growth
}

// How far a pane is below its preferred size, once the dividers have made their owners grow so
// much.
spec fn Tiling.shortfall_at(self, growths: Growths, pane: Pane, axis: Axis) -> Int {
  rect = @layout.tile(pane) else return 0
  needs = @app.needs(pane) else return 0
  size = @grid.count_shown(rect, axis)
    + @gain(:list, growths.list, pane, axis)
    + @gain(:supporting, growths.supporting, pane, axis)
  max(0, (needs.preferred(axis) else 0) - size)
}

// The same, for a layout on the tiling's grid.
pub spec fn Tiling.shortfall_in(self, layout: Layout, pane: Pane, axis: Axis) -> Int {
  rect = layout.tile(pane) else return 0
  needs = @app.needs(pane) else return 0
  max(0, (needs.preferred(axis) else 0) - @grid.count_shown(rect, axis))
}

pub proof fn dragging_is_never_free(tiling: Tiling, dragged: Pane, position: Int) {
  spec before = tiling.resized(Sizes {})
  spec after = tiling.resized(tiling.drag(Sizes {}, dragged, position))
  claim every pane: Pane, axis: Axis {
    if tiling.shortfall_in(after, pane, axis) < tiling.shortfall_in(before, pane, axis) {
      any other: Pane {
        tiling.shortfall_in(after, other, axis) > tiling.shortfall_in(before, other, axis)
      }
    }
  }

  sizes = tiling.drag(Sizes {}, dragged, position)
  dragging_moves_one_divider(tiling, dragged, position)
  resizing_changes_shortfalls(tiling, Sizes {})
  resizing_changes_shortfalls(tiling, sizes)
  fair_growths_are_settled(tiling)
  unsettling_is_never_free(
    tiling,
    tiling.fair_growths(),
    tiling.growths(sizes),
    if dragged == :list { :list } else { :supporting },
  )
}

proof fn dragging_moves_one_divider(tiling: Tiling, pane: Pane, position: Int) {
  spec fair = tiling.fair_growths()
  spec after = tiling.growths(tiling.drag(Sizes {}, pane, position))
  claim tiling.growths(Sizes {}) == fair
  claim if pane == :list { after.supporting == fair.supporting } else { after.list == fair.list }
}

proof fn resizing_changes_shortfalls(tiling: Tiling, sizes: Sizes) {
  claim every pane: Pane, axis: Axis {
    tiling.shortfall_in(tiling.resized(sizes), pane, axis)
      == tiling.shortfall_at(tiling.growths(sizes), pane, axis)
  } by {
    if tiling.layout.tile(pane) is some(rect) {
      span = tiling.resized_span(pane, axis, rect.along(axis), tiling.growths(sizes))
      sliding_keeps_a_span_in_place(tiling.grid.track(axis), rect.along(axis), span)
    }
  }
}

// Whether the divider can't move a unit toward panes that all have a surplus, from one that's
// short.
spec fn Tiling.is_settled(self, growths: Growths, owner: Pane) -> Bool {
  own = @splitter(owner) else return true
  growth = growths.of(owner)
  other_growth = growths.of(opposite(owner))
  behind = @surplus(own, owner, other_growth) + growth
  ahead = @surplus_across(own, other_growth) - growth
  not (behind < 0 < ahead and growth < @most_growth(own, other_growth))
    and not (ahead < 0 < behind and -own.room_to_shrink < growth)
}

// Two dividers on one axis both push just the detail pane. The second only takes its surplus or
// makes up what it lacks, so that doesn't unsettle the first.
proof fn fair_growths_are_settled(tiling: Tiling) {
  claim tiling.is_settled(tiling.fair_growths(), :supporting)
  claim tiling.is_settled(tiling.fair_growths(), :list)

  prove if tiling.list is some(a) and tiling.supporting is some(b) and a.axis == b.axis {
    not a.moves_opposite and not b.moves_opposite
  }
}

proof fn unsettling_is_never_free(tiling: Tiling, fair: Growths, moved: Growths, owner: Pane) {
  require tiling.allows(fair),
    tiling.allows(moved),
    tiling.is_settled(fair, owner),
    owner != :detail
  require moved.of(opposite(owner)) == fair.of(opposite(owner))
  claim every pane: Pane, axis: Axis {
    if tiling.is_shorter(fair, moved, pane, axis) {
      tiling.is_shorter(moved, fair, :list, axis)
        or tiling.is_shorter(moved, fair, :detail, axis)
        or tiling.is_shorter(moved, fair, :supporting, axis)
    }
  } by {
    cases pane
  }
}

spec fn Tiling.is_shorter(self, one: Growths, other: Growths, pane: Pane, axis: Axis) -> Bool {
  @shortfall_at(one, pane, axis) > @shortfall_at(other, pane, axis)
}
