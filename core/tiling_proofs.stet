// Why resized panes never overlap, and why a drag lands.
part of tiling

// The layout is snug, so two panes either follow the same divider or have something between them.
proof fn panes_stay_apart(tiling: Tiling, growths: Growths) {
  require tiling.allows(growths)
  claim if tiling.layout.tile(:list) is some(a) and tiling.layout.tile(:detail) is some(b) {
    are_apart(tiling.resized_rect(:list, a, growths), tiling.resized_rect(:detail, b, growths))
  }

  claim if tiling.layout.tile(:detail) is some(a) and tiling.layout.tile(:supporting) is some(b) {
    are_apart(
      tiling.resized_rect(:detail, a, growths),
      tiling.resized_rect(:supporting, b, growths),
    )
  }

  claim if tiling.layout.tile(:list) is some(a) and tiling.layout.tile(:supporting) is some(b) {
    are_apart(tiling.resized_rect(:list, a, growths), tiling.resized_rect(:supporting, b, growths))
  }
}

pub proof fn dragging_lands(tiling: Tiling, sizes: Sizes, pane: Pane, position: Int) {
  spec dragged = tiling.drag(sizes, pane, position)
  claim lands(tiling.dividers(sizes), tiling.dividers(dragged), pane, position)

  if not tiling.layout.has_sheet() and tiling.splitter(pane) is some(own) {
    before = tiling.growths(sizes)
    told = tiling.divider(own, before)
    growth = own.growth_at(position.clamp(told.lowest, told.highest))
    prove -own.room_to_shrink <= growth <= tiling.most_growth(own, before.of(opposite(pane)))
    after = if pane == :list {
      Growths { ..before, list: growth }
    } else {
      Growths { ..before, supporting: growth }
    }

    prove tiling.allows(after)
    sizes_that_fit_are_met(tiling, dragged, after)
    prove position_of(tiling.divider(own, after)) == position.clamp(told.lowest, told.highest)
  }
}

// Neither pane has to give way if the sizes can both be had.
proof fn sizes_that_fit_are_met(tiling: Tiling, sizes: Sizes, growths: Growths) {
  require tiling.allows(growths)
  require tiling.asks_for(sizes, :list, growths.list)
  require tiling.asks_for(sizes, :supporting, growths.supporting)
  claim tiling.growths(sizes) == growths
}

spec fn Tiling.asks_for(self, sizes: Sizes, owner: Pane, growth: Int) -> Bool {
  own = @splitter(owner) else return true
  size = sizes.get(owner, own.axis) else return growth == @fair_growths().of(owner)
  size == own.size + growth
}
