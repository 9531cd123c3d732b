// Where the gap goes between the two sides of a split. It takes four steps, which are in order
// below, and then a remembered size may move the gap's divider wherever it can go.
//
// 1. Each side gets its minimum. The room between them is the leeway, and what the gap doesn't take
//    of that is spare. If a hinge is in the leeway, the sides meet there and need no gap.
// 2. The sides share the spare room, by how far each is from its preferred size.
// 3. A hinge elsewhere on the axis changes what a side really lacks, so they share it again.
// 4. Once the layout is chosen, the gap moves on if a pane that's only in line with it held it
//    back.
//
// cut.stet takes the first three for each split that's tried, and resizer.stet takes the last.
import ./app { Needs }
import ./geometry { Axis, Length, Position, Span, longest }
import ./grid { Grid }
import ./shape { Shape, Split, most_guests, stacked_side }
import ./track { Track }

// Returns the gap's place in range, by steps 2 and 3, or none if there can't be one. The leeway has
// no hinge in it.
pub inline fn place_gap(grid: Grid, split: Split, range: Span, leeway: Leeway) -> Span? {
  proved require range.start <= leeway.earliest, leeway.latest <= range.end
  claim if result is some(gap) { gap.length() == grid.gap and range.contains(gap) }

  Split { axis, first, second, .. } = split
  length = try gap_length(grid, split)
  spare = leeway.latest - leeway.earliest - length
  if spare < 0 { return none }

  var share = plain_share(spare, split)

  // This test is only for speed. With no hinge on the axis, step 3 would give the same share, and
  // make a layout about 10% slower.
  track = grid.track(axis)
  if track.pieces.size > 1 {
    before = Room.new(track, range.start, edge: leeway.earliest).demand(first, axis, share)
    after = Room.new(track, range.end, edge: leeway.latest).demand(second, axis, spare - share)
    share = first_share(spare, before, after)
  }

  Span { start: leeway.earliest + share, end: leeway.earliest + share + length }
}

// Returns the room to leave between the sides in one region, or none if only a hinge may part them.
pub fn gap_length(grid: Grid, split: Split) -> Length? {
  may_share = split.axis == :x or stacked_side(split.first, split.second) is not none
  if may_share { grid.gap } else { none }
}

// Step 1: the minimums.

// The first place where a split's first side could end, and the last where its second could begin.
pub data Leeway { earliest: Size, latest: Position }

// Returns none if either side is too large for range, even without the other.
pub fn leeway_of(grid: Grid, split: Split, range: Span) -> Leeway? {
  Leeway {
    earliest: try earliest_end(grid, split.axis, split.first, range.start),
    latest: try latest_start(grid, split.axis, split.second, range),
  }
}

// Returns where the shape ends if it's packed as tightly as it can be from start on, or none if it
// runs off the screen.
fn earliest_end(grid: Grid, axis: Axis, shape: Shape, start: Length) -> Length? {
  claim if result is some(end) { start <= end }
  decreases shape.size()

  track = grid.track(axis)
  match shape {
    :single(guest) => track.earliest_end(start, guest.needs.minimum(axis), guest.needs.may_straddle)
    :split(split) => {
      end = try earliest_end(grid, axis, split.first, start)
      if split.axis != axis {
        return max(end, try earliest_end(grid, axis, split.second, start))
      }

      earliest_end(grid, axis, split.second, try track.next_start(end, gap_length(grid, split)))
    }
  }
}

// Returns the last place in range from which the shape still fits in it. It's a binary search,
// since a shape that fits from one place also fits from any before it.
fn latest_start(grid: Grid, axis: Axis, shape: Shape, range: Span) -> Length? {
  claim if result is some(start) { start <= range.end }

  var low = range.start, high = range.end, found: Length? = none
  while low < high {
    middle = low + (high - low) / 2
    if earliest_end(grid, axis, shape, middle) is some(end) and end <= range.end {
      found = middle
      low = middle + 1
    } else {
      high = middle
    }
  }

  found
}

// Step 2: the shares.

// Returns how much of spare would go to the first side, if no hinge were in the way.
pub fn plain_share(spare: Length, split: Split) -> Int {
  claim 0 <= result <= spare

  first_share(spare, plain_demand(split.first, split.axis), plain_demand(split.second, split.axis))
}

// What one side asks for. Its lack is how much it has to grow for its panes to have their preferred
// sizes. A pane that has no preferred size is flexible.
data Demand { minimum: Int, preferred: Int, lack: Int, flexible_panes: Int, panes: Int }

// Whether this many panes could have it, which keeps the products from overflowing.
spec fn Demand.is_bounded(self, panes: Int) -> Bool {
  0 <= @minimum <= @preferred <= panes * longest
    and 0 <= @lack <= panes * longest
    and 0 <= @flexible_panes <= panes
    and 1 <= @panes <= panes
}

spec fn are_neighbors(a: Demand, b: Demand) -> Bool {
  any panes in 1..most_guests { a.is_bounded(panes) and b.is_bounded(most_guests - panes) }
}

// With no hinge in the way, a side begins at its minimum. Two panes that follow each other along
// the axis add up, and two that are abreast ask for whichever is more.
fn plain_demand(side: Shape, axis: Axis) -> Demand {
  claim result.is_bounded(side.size())
  decreases side.size()

  match side {
    :single(guest) => {
      minimum = guest.needs.minimum(axis)
      preferred = guest.needs.preferred(axis) else minimum
      flexible_panes = if guest.needs.preferred(axis) is none { 1 } else { 0 }
      Demand { minimum, preferred, lack: preferred - minimum, flexible_panes, panes: 1 }
    }
    :split(Split { axis: along, first, second, .. }) => {
      combine(plain_demand(first, axis), plain_demand(second, axis), (a, b) => {
        if along == axis { a + b } else { max(a, b) }
      })
    }
  }
}

fn combine(a: Demand, b: Demand, join: fn(Int, Int) -> Int) -> Demand {
  minimum = join(a.minimum, b.minimum)
  preferred = join(a.preferred, b.preferred)
  Demand {
    minimum,
    preferred,
    lack: preferred - minimum,
    flexible_panes: join(a.flexible_panes, b.flexible_panes),
    panes: join(a.panes, b.panes),
  }
}

// Each side gets what it lacks, and they share the rest. If there's too little for that, they grow
// together, and neither gets more than it lacks.
fn first_share(spare: Length, a: Demand, b: Demand) -> Int {
  proved require are_neighbors(a, b)
  claim 0 <= result <= spare

  rest = spare - a.lack - b.lack
  if rest >= 0 { return a.lack + share_of_rest(rest, a, b) }
  grow_together(spare, a, b).clamp(spare - b.lack, a.lack)
}

// Both sides go the same fraction of the way from their minimums to their preferred sizes.
fn grow_together(spare: Length, a: Demand, b: Demand) -> Int {
  proved require are_neighbors(a, b)
  claim 0 <= result <= spare

  first_way = a.preferred - a.minimum
  both_ways = first_way + b.preferred - b.minimum
  if spare < both_ways { return spare * first_way / both_ways }

  // A side may go all the way and still lack some, if a hinge cuts one of its panes short.
  first_way + share_of_rest(spare - both_ways, a, b)
}

// The rest goes to the flexible panes, or to all if none is flexible.
fn share_of_rest(rest: Length, a: Demand, b: Demand) -> Int {
  proved require are_neighbors(a, b)
  claim 0 <= result <= rest

  flexible_panes = a.flexible_panes + b.flexible_panes
  if flexible_panes > 0 {
    rest * a.flexible_panes / flexible_panes
  } else {
    rest * a.panes / (a.panes + b.panes)
  }
}

// Step 3: the hinges.

// What a side has before it gets a share: all that can be seen, the part that's in the gap's own
// piece, and the most that's in any other.
data Room { visible: Length, at_gap: Length = 0, elsewhere: Length = 0 }

// It reaches from its far end to its edge at the gap, in either direction.
fn Room.new(track: Track, far_end: Length, edge: Length) -> Room {
  range = Span { start: min(far_end, edge), end: max(far_end, edge) }
  var room = Room { visible: track.visible_length(range) }
  for piece in track.pieces {
    length = range.clip(piece.start, piece.end).length()
    if piece.start < edge < piece.end {
      room.at_gap = length
    } else {
      room.elsewhere = max(room.elsewhere, length)
    }
  }

  room
}

// Returns what the side really asks for in this room, where step 2 gave it this share.
fn Room.demand(self, side: Shape, axis: Axis, share: Length) -> Demand {
  claim result.is_bounded(side.size())

  plain = plain_demand(side, axis)
  match side {
    :single(guest) => Demand { ..plain, lack: @lack(guest.needs, axis) }
    :split(Split { axis: along, first: :single(a), second: :single(b), .. }) if along != axis => {
      // One of two panes that are abreast may cross a hinge that the other stays beyond. No share
      // would help the one that stays, so only the other's preferred size counts.
      (crossing, other) = if a.needs.may_straddle { (a.needs, b.needs) } else { (b.needs, a.needs) }
      lack = @lack(crossing, axis)
      if @stays_beyond_hinge(other, axis, share) {
        Demand { ..plain, preferred: max(plain.minimum, crossing.preferred(axis) else 0), lack }
      } else {
        Demand { ..plain, lack: max(lack, @lack(other, axis)) }
      }
    }

    // Two panes that follow each other along the axis are taken to begin at their minimums.
    else => plain
  }
}

// A pane that may straddle counts all that it can see, and any other has just the gap's piece.
fn Room.lack(self, needs: Needs, axis: Axis) -> Length {
  size = if needs.may_straddle { @visible } else { @at_gap }
  max(0, (needs.preferred(axis) else 0) - size)
}

// Whether the pane would do as well in another piece as in the gap's, even with this share.
fn Room.stays_beyond_hinge(self, needs: Needs, axis: Axis, share: Length) -> Bool {
  wanted = needs.preferred(axis) else needs.minimum(axis)
  not needs.may_straddle and min(wanted, @at_gap + share) <= @elsewhere
}

// Step 4: the last move.

// The steps above had to suit every pane on both sides, even one that ends up only in line with the
// gap. Its divider leaves such a pane behind, so it may have further to go.
//
// A surplus is how far the panes that follow the divider on one side are above their preferred
// sizes, and is negative if one is short. Returns how much the divider's own side grows, which is
// nearly always 0. A side that's short takes what it lacks, but no more than the other's surplus.
pub fn fair_move(own_surplus: Int, other_surplus: Int) -> Int {
  proved require own_surplus > Int.min_value(), other_surplus > Int.min_value()

  if own_surplus < 0 < other_surplus { return min(-own_surplus, other_surplus) }
  if other_surplus < 0 < own_surplus { return -min(-other_surplus, own_surplus) }
  0
}
