// Why resized panes never overlap, why a drag lands, and why it never helps a pane for free.
part of resizer

// The layout is snug, so two panes either follow the same divider or have something between them.
proof fn panes_stay_apart(resizer: Resizer, growths: Growths) {
  require resizer.allows(growths)
  claim if resizer.layout.tile(:list) is some(a) and resizer.layout.tile(:detail) is some(b) {
    are_apart(resizer.resized_rect(:list, a, growths), resizer.resized_rect(:detail, b, growths))
  }

  claim if resizer.layout.tile(:detail) is some(a) and resizer.layout.tile(:supporting) is some(b) {
    are_apart(
      resizer.resized_rect(:detail, a, growths),
      resizer.resized_rect(:supporting, b, growths),
    )
  }

  claim if resizer.layout.tile(:list) is some(a) and resizer.layout.tile(:supporting) is some(b) {
    are_apart(
      resizer.resized_rect(:list, a, growths),
      resizer.resized_rect(:supporting, b, growths),
    )
  }
}

pub proof fn dragging_lands(resizer: Resizer, sizes: Sizes, pane: Pane, position: Int) {
  spec dragged = resizer.drag(sizes, pane, position)
  claim lands(resizer.dividers(sizes), resizer.dividers(dragged), pane, position)

  if not resizer.layout.has_sheet() and resizer.divider_of(pane) is some(own) {
    before = resizer.growths(sizes)
    told = resizer.on_screen(own, before)
    growth = own.growth_at(position.clamp(told.lowest, told.highest))
    prove -own.room_to_shrink <= growth <= resizer.most_growth(own, before.of(opposite(pane)))
    after = if pane == :list {
      Growths { ..before, list: growth }
    } else {
      Growths { ..before, supporting: growth }
    }

    sizes_that_fit_are_met(resizer, dragged, after)
    prove position_of(resizer.on_screen(own, after)) == position.clamp(told.lowest, told.highest)
  }
}

// Neither pane has to give way if the sizes can both be had.
proof fn sizes_that_fit_are_met(resizer: Resizer, sizes: Sizes, growths: Growths) {
  require resizer.allows(growths)
  require resizer.asks_for(sizes, :list, growths.list)
  require resizer.asks_for(sizes, :supporting, growths.supporting)
  claim resizer.growths(sizes) == growths
}

spec fn Resizer.asks_for(self, sizes: Sizes, owner: Pane, growth: Int) -> Bool {
  own = @divider_of(owner) else return true
  size = sizes.get(owner, own.axis) else return growth == @fair_growths().of(owner)
  size == own.size + growth
}

// How far a pane is below its preferred size, once the dividers have made their owners grow so
// much.
spec fn Resizer.shortfall_at(self, growths: Growths, pane: Pane, axis: Axis) -> Int {
  rect = @layout.tile(pane) else return 0
  needs = @app.needs(pane) else return 0
  size = @grid.count_shown(rect, axis)
    + @gain(:list, growths.list, pane, axis)
    + @gain(:supporting, growths.supporting, pane, axis)
  max(0, (needs.preferred(axis) else 0) - size)
}

// The same, for a layout on the resizer's grid.
pub spec fn Resizer.shortfall_in(self, layout: Layout, pane: Pane, axis: Axis) -> Int {
  rect = layout.tile(pane) else return 0
  needs = @app.needs(pane) else return 0
  max(0, (needs.preferred(axis) else 0) - @grid.count_shown(rect, axis))
}

pub proof fn dragging_is_never_free(resizer: Resizer, dragged: Pane, position: Int) {
  spec before = resizer.resized(Sizes {})
  spec after = resizer.resized(resizer.drag(Sizes {}, dragged, position))
  claim every pane: Pane, axis: Axis {
    if resizer.shortfall_in(after, pane, axis) < resizer.shortfall_in(before, pane, axis) {
      any other: Pane {
        resizer.shortfall_in(after, other, axis) > resizer.shortfall_in(before, other, axis)
      }
    }
  }

  sizes = resizer.drag(Sizes {}, dragged, position)
  dragging_moves_one_divider(resizer, dragged, position)
  resizing_changes_shortfalls(resizer, Sizes {})
  resizing_changes_shortfalls(resizer, sizes)
  fair_growths_are_settled(resizer)
  unsettling_is_never_free(
    resizer,
    resizer.fair_growths(),
    resizer.growths(sizes),
    if dragged == :list { :list } else { :supporting },
  )
}

proof fn dragging_moves_one_divider(resizer: Resizer, pane: Pane, position: Int) {
  spec fair = resizer.fair_growths()
  spec after = resizer.growths(resizer.drag(Sizes {}, pane, position))
  claim resizer.growths(Sizes {}) == fair
  claim if pane == :list { after.supporting == fair.supporting } else { after.list == fair.list }
}

proof fn resizing_changes_shortfalls(resizer: Resizer, sizes: Sizes) {
  claim every pane: Pane, axis: Axis {
    resizer.shortfall_in(resizer.resized(sizes), pane, axis)
      == resizer.shortfall_at(resizer.growths(sizes), pane, axis)
  } by {
    if resizer.layout.tile(pane) is some(rect) {
      span = resizer.resized_span(pane, axis, rect.along(axis), resizer.growths(sizes))
      sliding_keeps_a_span_in_place(resizer.grid.track(axis), rect.along(axis), span)
    }
  }
}

// Whether the divider can't move a unit toward panes that all have a surplus, from one that's
// short.
spec fn Resizer.is_settled(self, growths: Growths, owner: Pane) -> Bool {
  own = @divider_of(owner) else return true
  growth = growths.of(owner)
  other_growth = growths.of(opposite(owner))
  behind = @surplus(own, owner, other_growth) + growth
  ahead = @surplus_across(own, other_growth) - growth
  not (behind < 0 < ahead and growth < @most_growth(own, other_growth))
    and not (ahead < 0 < behind and -own.room_to_shrink < growth)
}

// Two dividers on one axis both push just the detail pane. The second only takes its surplus or
// makes up what it lacks, so that doesn't unsettle the first.
proof fn fair_growths_are_settled(resizer: Resizer) {
  claim resizer.is_settled(resizer.fair_growths(), :supporting)
  claim resizer.is_settled(resizer.fair_growths(), :list)

  prove if resizer.list is some(a) and resizer.supporting is some(b) and a.axis == b.axis {
    not a.moves_opposite and not b.moves_opposite
  }
}

proof fn unsettling_is_never_free(resizer: Resizer, fair: Growths, moved: Growths, owner: Pane) {
  require resizer.allows(fair),
    resizer.allows(moved),
    resizer.is_settled(fair, owner),
    owner != :detail
  require moved.of(opposite(owner)) == fair.of(opposite(owner))
  claim every pane: Pane, axis: Axis {
    if resizer.is_shorter(fair, moved, pane, axis) {
      resizer.is_shorter(moved, fair, :list, axis)
        or resizer.is_shorter(moved, fair, :detail, axis)
        or resizer.is_shorter(moved, fair, :supporting, axis)
    }
  } by {
    cases pane
  }
}

spec fn Resizer.is_shorter(self, one: Growths, other: Growths, pane: Pane, axis: Axis) -> Bool {
  @shortfall_at(one, pane, axis) > @shortfall_at(other, pane, axis)
}
