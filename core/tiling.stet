// A layout as it was chosen, in the grid's coordinates, with the dividers between its panes. Which
// panes follow a divider is settled here once, so the remembered sizes only say how far it moves.
part tiling_proofs

import ./app { App, Needs, Pane }
import ./divider { Divider }
import ./gap { fair_move }
import ./geometry { Axis, Rect, Span, longest, rect_of }
import ./grid { Grid }
import ./layout { Layout, Placement }
import ./rules { are_apart, lands, position_of, only_sheets_overlap }
import ./sizes { Sizes }
import ./snug { is_snug }
import ./splitter { Splitter, is_on_grid, opposite, spare_of }
import ./track { sliding_keeps_a_span_in_place }

pub type Tiling {
  pub readonly grid: Grid,
  pub readonly app: App,
  pub readonly layout: Layout,
  list: Splitter?,
  supporting: Splitter?,
}
  claim is_on_grid(@grid, @app, @layout) and is_snug(@grid, @layout)
  claim if @list is some(own) { own.owner == :list and own.is_in(@grid, @app, @layout) }
  claim if @supporting is some(own) { own.owner == :supporting and own.is_in(@grid, @app, @layout) }

pub fn Tiling.new(take grid: Grid, app: App, take layout: Layout) -> Tiling {
  proved require is_on_grid(grid, app, layout), is_snug(grid, layout)

  list = Splitter.find(grid, app, layout, :list)
  supporting = Splitter.find(grid, app, layout, :supporting)
  Tiling { grid, app, layout, list, supporting }
}

fn Tiling.splitter(self, pane: Pane) -> Splitter? {
  match pane {
    :list => @list
    :detail => none
    :supporting => @supporting
  }
}

// How much larger than it was chosen each divider makes its owner, which may be negative.
type Growth = Int where -longest <= it <= longest

data Growths { list: Growth, supporting: Growth }

fn Growths.of(self, owner: Pane) -> Growth {
  if owner == :list { @list } else { @supporting }
}

// Whether each divider is within its room, and the two leave the detail pane its minimum.
spec fn Tiling.allows(self, growths: Growths) -> Bool {
  @has_room(:list, growths.list)
    and @has_room(:supporting, growths.supporting)
    and (if @list is some(own) { growths.list <= @most_growth(own, growths.supporting) })
    and if @supporting is some(own) { growths.supporting <= @most_growth(own, growths.list) }
}

spec fn Tiling.has_room(self, owner: Pane, growth: Int) -> Bool {
  own = @splitter(owner) else return growth == 0
  -own.room_to_shrink <= growth <= own.room_to_grow
}

// The supporting pane gives way first, so the list is sized as if that one were at its smallest.
fn Tiling.growths(self, sizes: Sizes) -> Growths {
  claim @allows(result)

  fair = @fair_growths()
  var supporting = fair.supporting
  if @supporting is some(splitter) and sizes.get(:supporting, splitter.axis) is not none {
    supporting = -splitter.room_to_shrink
  }

  list = @nearest_growth(:list, sizes, supporting) else fair.list
  Growths { list, supporting: @nearest_growth(:supporting, sizes, list) else fair.supporting }
}

// Returns none if the owner has no divider, or no size for it.
fn Tiling.nearest_growth(self, owner: Pane, sizes: Sizes, other_growth: Growth) -> Growth? {
  proved require if @splitter(owner) is some(own) and sizes.get(owner, own.axis) is not none {
    -own.room_to_shrink <= @most_growth(own, other_growth)
  }

  splitter = try @splitter(owner)
  size = try sizes.get(owner, splitter.axis)
  (size - splitter.size).clamp(-splitter.room_to_shrink, @most_growth(splitter, other_growth))
}

// Where the dividers are while no size is remembered, which is after step 4 of gap.stet.
fn Tiling.fair_growths(self) -> Growths {
  claim @allows(result)

  list = @fair_growth(:list, 0)
  Growths { list, supporting: @fair_growth(:supporting, list) }
}

fn Tiling.fair_growth(self, owner: Pane, other_growth: Growth) -> Growth {
  proved require if @splitter(owner) is some(own) { 0 <= @most_growth(own, other_growth) }

  splitter = @splitter(owner) else return 0
  growth =
    fair_move(@surplus(splitter, owner, other_growth), @surplus_across(splitter, other_growth))
  growth.clamp(-splitter.room_to_shrink, @most_growth(splitter, other_growth))
}

// The least surplus of the one or two panes that the divider pushes.
fn Tiling.surplus_across(self, splitter: Splitter, other_growth: Growth) -> Int {
  proved require @splitter(splitter.owner) == splitter

  far = opposite(splitter.owner)
  if not splitter.pushes(far) { return @surplus(splitter, :detail, other_growth) }
  if not splitter.pushes(:detail) { return @surplus(splitter, far, other_growth) }
  min(@surplus(splitter, :detail, other_growth), @surplus(splitter, far, other_growth))
}

// How far a pane that follows the divider is above its preferred size. It's negative if it's short.
fn Tiling.surplus(self, splitter: Splitter, pane: Pane, other_growth: Growth) -> Int {
  proved require @layout.tile(pane) is not none

  Splitter { owner, axis, .. } = splitter
  rect = @layout.tile(pane) else never
  needs = @app.needs(pane) else never
  size = @grid.visible_length(rect, axis) + @gain(opposite(owner), other_growth, pane, axis)
  size - (needs.preferred(axis) else 0)
}

// The detail pane is the only one that two dividers can squeeze between them.
fn Tiling.most_growth(self, splitter: Splitter, other_growth: Growth) -> Int {
  spare = splitter.detail_spare else return splitter.room_to_grow
  taken = -@gain(opposite(splitter.owner), other_growth, :detail, splitter.axis)
  min(splitter.room_to_grow, spare - taken)
}

// How much a pane gains along the axis, when the owner's divider makes that one grow by this much.
fn Tiling.gain(self, owner: Pane, growth: Growth, pane: Pane, axis: Axis) -> Growth {
  splitter = @splitter(owner) else return 0
  if splitter.axis != axis { return 0 }
  if pane == owner { growth } else if splitter.pushes(pane) { -growth } else { 0 }
}

// Returns the layout with each divider as near as it can be to its pane's size. A sheet has no
// divider, so it stays as it is.
pub fn Tiling.resized(self, sizes: Sizes) -> Layout {
  claim only_sheets_overlap(result)
  claim every pane: Pane {
    if @layout.get(pane) is some(before) {
      result.get(pane) is some(after)
        and after.mode == before.mode
        and @app.needs(pane) is some(needs)
        and is_as_good(@grid, needs, before.rect, after.rect)
    } else {
      result.get(pane) is none
    }
  }

  growths = @growths(sizes)
  proof panes_stay_apart(self, growths)
  @layout.map((pane, placement) => {
    Placement { ..placement, rect: @resized_rect(pane, placement.rect, growths) }
  })
}

fn Tiling.resized_rect(self, pane: Pane, rect: Rect, growths: Growths) -> Rect {
  proved require @allows(growths), @layout.get(pane)?.rect == rect
  claim @app.needs(pane) is some(needs) and is_as_good(@grid, needs, rect, result)

  x = @resized_span(pane, :x, rect.along(:x), growths)
  y = @resized_span(pane, :y, rect.along(:y), growths)
  proof sliding_keeps_a_span_in_place(@grid.track(:x), rect.along(:x), x)
  proof sliding_keeps_a_span_in_place(@grid.track(:y), rect.along(:y), y)
  rect_of(x, y)
}

// The list's edges at the start of an axis never move, and nor do the supporting pane's at its end.
fn Tiling.resized_span(self, pane: Pane, axis: Axis, span: Span, growths: Growths) -> Span {
  proved require @allows(growths), @layout.get(pane) is some(own) and own.rect.along(axis) == span
  spec track = @grid.track(axis)
  claim track.slides(span.start, result.start) and track.slides(span.end, result.end)
  claim result.start < result.end
  claim result.length() >= span.length() - spare_of(@grid, @app, @layout, pane, axis)

  by_list = @gain(:list, growths.list, pane, axis)
  by_supporting = @gain(:supporting, growths.supporting, pane, axis)
  prove by_list + by_supporting >= -spare_of(@grid, @app, @layout, pane, axis)
  match pane {
    :list => Span { ..span, end: span.end + by_list + by_supporting }
    :detail => Span { start: span.start - by_list, end: span.end + by_supporting }
    :supporting => Span { ..span, start: span.start - by_list - by_supporting }
  }
}

// Whether a pane could have after wherever it could have before, and is no further below its
// minimum.
pub spec fn is_as_good(grid: Grid, needs: Needs, before: Rect, after: Rect) -> Bool {
  grid.admits(after, true)
    and (if grid.admits(before, false) { grid.admits(after, false) })
    and grid.count_shown(after, :x) >= min(needs.min_width, grid.count_shown(before, :x))
    and grid.count_shown(after, :y) >= min(needs.min_height, grid.count_shown(before, :y))
}

// Returns the dividers that a user can drag, the list's first.
pub fn Tiling.dividers(self, sizes: Sizes) -> List<Divider> {
  claim every each in result {
    @resized(sizes).get(each.pane) is some(own) and @is_at_edge(each, own.rect)
  }

  if @layout.has_sheet() { return [] }

  growths = @growths(sizes)
  var dividers = List<Divider>()
  if @list is some(splitter) { dividers.push(@divider(splitter, growths)) }
  if @supporting is some(splitter) { dividers.push(@divider(splitter, growths)) }
  dividers
}

// Returns the sizes that put the pane's divider as near to position as it can go.
pub fn Tiling.drag(self, sizes: Sizes, pane: Pane, position: Int) -> Sizes {
  if @layout.has_sheet() { return sizes }

  splitter = @splitter(pane) else return sizes
  growths = @growths(sizes)
  Divider { lowest, highest, .. } = @divider(splitter, growths)
  growth = splitter.growth_at(position.clamp(lowest, highest))
  dragged = sizes.and_size(pane, splitter.axis, splitter.size + growth)

  // If the other divider still wanted a size that it doesn't have, this drag could move it.
  other = @splitter(opposite(pane)) else return dragged
  if sizes.get(other.owner, other.axis) is none { return dragged }
  dragged.and_size(other.owner, other.axis, other.size + growths.of(other.owner))
}

fn Tiling.divider(self, splitter: Splitter, growths: Growths) -> Divider {
  proved require @allows(growths), @splitter(splitter.owner) == splitter
  claim result.pane == splitter.owner
  claim position_of(result) == splitter.position_at(growths.of(splitter.owner))
  claim @is_at_edge(result, @tile(splitter.owner, growths))

  Splitter { owner, axis, .. } = splitter
  position = splitter.position_at(growths.of(owner))
  at_smallest = splitter.position_at(-splitter.room_to_shrink)
  at_largest = splitter.position_at(@most_growth(splitter, growths.of(opposite(owner))))
  gap = Span { start: position, end: position + @grid.gap }
  Divider {
    pane: owner,
    orientation: if axis == :x { :vertical } else { :horizontal },
    rect: @grid.on_screen(@faced_part(splitter, growths)).with_span(axis, gap),
    lowest: min(at_smallest, at_largest),
    highest: max(at_smallest, at_largest),
  }
}

// Whether the divider is the gap at the edge of rect, which is its owner's place on the grid.
pub spec fn Tiling.is_at_edge(self, divider: Divider, rect: Rect) -> Bool {
  axis = if divider.orientation == :vertical { Axis.x } else { :y }
  gap = divider.rect.along(axis)
  @grid.bounds().contains(rect)
    and gap.length() == @grid.gap
    and if (divider.pane == :list) != @grid.mirrors(axis) {
      @grid.on_screen(rect).along(axis).end == gap.start
    } else {
      @grid.on_screen(rect).along(axis).start == gap.end
    }
}

// The part of the owner from where a pane first faces it across the divider to where one last does.
fn Tiling.faced_part(self, splitter: Splitter, growths: Growths) -> Rect {
  proved require @allows(growths), @splitter(splitter.owner) == splitter
  claim @grid.bounds().contains(result)

  across = splitter.axis.other()
  far = opposite(splitter.owner)
  one = @tile(if splitter.pushes(:detail) { :detail } else { far }, growths).along(across)
  other = @tile(if splitter.pushes(far) { far } else { :detail }, growths).along(across)
  own = @tile(splitter.owner, growths)
  faced = own.along(across).clip(min(one.start, other.start), max(one.end, other.end))
  own.with_span(across, faced)
}

fn Tiling.tile(self, pane: Pane, growths: Growths) -> Rect {
  proved require @allows(growths), @layout.tile(pane) is not none

  @resized_rect(pane, @layout.tile(pane) else never, growths)
}
