// Moves the dividers of a layout that has been chosen, and is still in the grid's coordinates.
// Which panes follow a divider is settled once, so the remembered sizes only say how far it moves.
part resizer_proofs

import ./app { App, Needs, Pane }
import ./divider as dividers { Divider, GridDivider, is_on_grid, opposite, spare_of }
import ./gap { fair_move }
import ./geometry { Axis, Rect, Span, longest, rect_of }
import ./grid { Grid }
import ./layout { Layout, Placement }
import ./rules { are_apart, lands, position_of, only_sheets_overlap, remember_the_same }
import ./sizes { Sizes }
import ./snug { is_snug }
import ./track { sliding_keeps_a_span_in_place }

pub type Resizer {
  pub readonly grid: Grid,
  pub readonly app: App,
  pub readonly layout: Layout,
  list: GridDivider?,
  supporting: GridDivider?,
}
  claim is_on_grid(@grid, @app, @layout) and is_snug(@grid, @layout)
  claim if @list is some(own) { own.owner == :list and own.is_in(@grid, @app, @layout) }
  claim if @supporting is some(own) { own.owner == :supporting and own.is_in(@grid, @app, @layout) }

pub fn Resizer.new(take grid: Grid, app: App, take layout: Layout) -> Resizer {
  proved require is_on_grid(grid, app, layout), is_snug(grid, layout)

  list = GridDivider.find(grid, app, layout, :list)
  supporting = GridDivider.find(grid, app, layout, :supporting)
  Resizer { grid, app, layout, list, supporting }
}

fn Resizer.divider_of(self, pane: Pane) -> GridDivider? {
  match pane {
    :list => @list
    :detail => none
    :supporting => @supporting
  }
}

// How much larger than it was chosen each divider makes its owner, which may be negative.
type Growth = Int where -longest <= it <= longest

data Growths { list: Growth, supporting: Growth }

fn Growths.of(self, owner: Pane) -> Growth {
  if owner == :list { @list } else { @supporting }
}

// Whether each divider is within its room, and the two leave the detail pane its minimum.
spec fn Resizer.allows(self, growths: Growths) -> Bool {
  @has_room(:list, growths.list)
    and @has_room(:supporting, growths.supporting)
    and (if @list is some(own) { growths.list <= @most_growth(own, growths.supporting) })
    and if @supporting is some(own) { growths.supporting <= @most_growth(own, growths.list) }
}

spec fn Resizer.has_room(self, owner: Pane, growth: Int) -> Bool {
  own = @divider_of(owner) else return growth == 0
  -own.room_to_shrink <= growth <= own.room_to_grow
}

// The supporting pane gives way first, so the list is sized as if that one were at its smallest.
fn Resizer.growths(self, sizes: Sizes) -> Growths {
  claim @allows(result)

  fair = @fair_growths()
  var supporting = fair.supporting
  if @supporting is some(divider) and sizes.get(:supporting, divider.axis) is not none {
    supporting = -divider.room_to_shrink
  }

  list = @nearest_growth(:list, sizes, supporting) else fair.list
  Growths { list, supporting: @nearest_growth(:supporting, sizes, list) else fair.supporting }
}

// Returns none if the owner has no divider, or no size for it.
fn Resizer.nearest_growth(self, owner: Pane, sizes: Sizes, other_growth: Growth) -> Growth? {
  proved require if @divider_of(owner) is some(own) and sizes.get(owner, own.axis) is not none {
    -own.room_to_shrink <= @most_growth(own, other_growth)
  }

  divider = try @divider_of(owner)
  size = try sizes.get(owner, divider.axis)
  (size - divider.size).clamp(-divider.room_to_shrink, @most_growth(divider, other_growth))
}

// Where the dividers are while no size is remembered, which is after step 4 of gap.stet.
fn Resizer.fair_growths(self) -> Growths {
  claim @allows(result)

  list = @fair_growth(:list, 0)
  Growths { list, supporting: @fair_growth(:supporting, list) }
}

fn Resizer.fair_growth(self, owner: Pane, other_growth: Growth) -> Growth {
  proved require if @divider_of(owner) is some(own) { 0 <= @most_growth(own, other_growth) }

  divider = @divider_of(owner) else return 0
  growth = fair_move(@surplus(divider, owner, other_growth), @surplus_across(divider, other_growth))
  growth.clamp(-divider.room_to_shrink, @most_growth(divider, other_growth))
}

// The least surplus of the one or two panes that the divider pushes.
fn Resizer.surplus_across(self, divider: GridDivider, other_growth: Growth) -> Int {
  proved require @divider_of(divider.owner) == divider

  far = opposite(divider.owner)
  if not divider.pushes(far) { return @surplus(divider, :detail, other_growth) }
  if not divider.pushes(:detail) { return @surplus(divider, far, other_growth) }
  min(@surplus(divider, :detail, other_growth), @surplus(divider, far, other_growth))
}

// How far a pane that follows the divider is above its preferred size. It's negative if it's short.
fn Resizer.surplus(self, divider: GridDivider, pane: Pane, other_growth: Growth) -> Int {
  proved require @layout.tile(pane) is not none

  GridDivider { owner, axis, .. } = divider
  rect = @layout.tile(pane) else never
  needs = @app.needs(pane) else never
  size = @grid.visible_length(rect, axis) + @gain(opposite(owner), other_growth, pane, axis)
  size - (needs.preferred(axis) else 0)
}

// The detail pane is the only one that two dividers can squeeze between them.
fn Resizer.most_growth(self, divider: GridDivider, other_growth: Growth) -> Int {
  spare = divider.detail_spare else return divider.room_to_grow
  taken = -@gain(opposite(divider.owner), other_growth, :detail, divider.axis)
  min(divider.room_to_grow, spare - taken)
}

// How much a pane gains along the axis, when the owner's divider makes that one grow by this much.
fn Resizer.gain(self, owner: Pane, growth: Growth, pane: Pane, axis: Axis) -> Growth {
  divider = @divider_of(owner) else return 0
  if divider.axis != axis { return 0 }
  if pane == owner { growth } else if divider.pushes(pane) { -growth } else { 0 }
}

// Returns the layout with each divider as near as it can be to its pane's size. A sheet has no
// divider, so it stays as it is.
pub fn Resizer.resized(self, sizes: Sizes) -> Layout {
  claim only_sheets_overlap(result)
  claim every pane: Pane {
    if @layout.get(pane) is some(before) {
      result.get(pane) is some(after)
        and after.mode == before.mode
        and @app.needs(pane) is some(needs)
        and is_as_good(@grid, needs, before.rect, after.rect)
    } else {
      result.get(pane) is none
    }
  }

  growths = @growths(sizes)
  proof panes_stay_apart(self, growths)
  @layout.map((pane, placement) => {
    Placement { ..placement, rect: @resized_rect(pane, placement.rect, growths) }
  })
}

fn Resizer.resized_rect(self, pane: Pane, rect: Rect, growths: Growths) -> Rect {
  proved require @allows(growths), @layout.get(pane)?.rect == rect
  claim @app.needs(pane) is some(needs) and is_as_good(@grid, needs, rect, result)

  x = @resized_span(pane, :x, rect.along(:x), growths)
  y = @resized_span(pane, :y, rect.along(:y), growths)
  proof sliding_keeps_a_span_in_place(@grid.track(:x), rect.along(:x), x)
  proof sliding_keeps_a_span_in_place(@grid.track(:y), rect.along(:y), y)
  rect_of(x, y)
}

// The list's edges at the start of an axis never move, and nor do the supporting pane's at its end.
fn Resizer.resized_span(self, pane: Pane, axis: Axis, span: Span, growths: Growths) -> Span {
  proved require @allows(growths), @layout.get(pane) is some(own) and own.rect.along(axis) == span
  spec track = @grid.track(axis)
  claim track.slides(span.start, result.start) and track.slides(span.end, result.end)
  claim result.start < result.end
  claim result.length() >= span.length() - spare_of(@grid, @app, @layout, pane, axis)

  by_list = @gain(:list, growths.list, pane, axis)
  by_supporting = @gain(:supporting, growths.supporting, pane, axis)
  prove by_list + by_supporting >= -spare_of(@grid, @app, @layout, pane, axis)
  match pane {
    :list => Span { ..span, end: span.end + by_list + by_supporting }
    :detail => Span { start: span.start - by_list, end: span.end + by_supporting }
    :supporting => Span { ..span, start: span.start - by_list - by_supporting }
  }
}

// Whether a pane could have after wherever it could have before, and is no further below its
// minimum.
pub spec fn is_as_good(grid: Grid, needs: Needs, before: Rect, after: Rect) -> Bool {
  grid.admits(after, true)
    and (if grid.admits(before, false) { grid.admits(after, false) })
    and grid.count_shown(after, :x) >= min(needs.min_width, grid.count_shown(before, :x))
    and grid.count_shown(after, :y) >= min(needs.min_height, grid.count_shown(before, :y))
}

// Returns the dividers that a user can drag, the list's first.
pub fn Resizer.dividers(self, sizes: Sizes) -> List<Divider> {
  claim every each in result {
    @resized(sizes).get(each.pane) is some(own) and @is_at_edge(each, own.rect)
  }

  claim every each in result { each.lowest <= position_of(each) <= each.highest }
  claim result.map(each => each.pane) is [] | [:list] | [:supporting] | [:list, :supporting]
  claim every each in result { @app.needs(each.pane) is not none }

  if @layout.has_sheet() { return [] }

  growths = @growths(sizes)
  var listed = List<Divider>()
  if @list is some(divider) { listed.push(@on_screen(divider, growths)) }
  if @supporting is some(divider) { listed.push(@on_screen(divider, growths)) }
  listed
}

// Returns the sizes that put the pane's divider as near to position as it can go.
pub fn Resizer.drag(self, sizes: Sizes, pane: Pane, position: Int) -> Sizes {
  claim if @dividers(sizes).all(each => each.pane != pane) { result == sizes }
  claim every away: Pane {
    if @app.needs(away) is none { remember_the_same(result, sizes, away) }
  }

  if @layout.has_sheet() { return sizes }

  divider = @divider_of(pane) else return sizes
  growths = @growths(sizes)
  Divider { lowest, highest, .. } = @on_screen(divider, growths)
  growth = divider.growth_at(position.clamp(lowest, highest))
  dragged = sizes.and_size(pane, divider.axis, divider.size + growth)

  // If the other divider still wanted a size that it doesn't have, this drag could move it.
  other = @divider_of(opposite(pane)) else return dragged
  if sizes.get(other.owner, other.axis) is none { return dragged }
  dragged.and_size(other.owner, other.axis, other.size + growths.of(other.owner))
}

fn Resizer.on_screen(self, divider: GridDivider, growths: Growths) -> Divider {
  proved require @allows(growths), @divider_of(divider.owner) == divider
  claim result.pane == divider.owner
  claim position_of(result) == divider.position_at(growths.of(divider.owner))
  claim result.lowest <= position_of(result) <= result.highest
  claim @is_at_edge(result, @tile(divider.owner, growths))

  GridDivider { owner, axis, .. } = divider
  position = divider.position_at(growths.of(owner))
  at_smallest = divider.position_at(-divider.room_to_shrink)
  at_largest = divider.position_at(@most_growth(divider, growths.of(opposite(owner))))
  gap = Span { start: position, end: position + @grid.gap }
  Divider {
    pane: owner,
    orientation: if axis == :x { :vertical } else { :horizontal },
    rect: @grid.on_screen(@faced_part(divider, growths)).with_span(axis, gap),
    lowest: min(at_smallest, at_largest),
    highest: max(at_smallest, at_largest),
  }
}

// Whether the divider is the gap at the edge of rect, which is its owner's place on the grid.
pub spec fn Resizer.is_at_edge(self, divider: Divider, rect: Rect) -> Bool {
  axis = if divider.orientation == :vertical { Axis.x } else { :y }
  gap = divider.rect.along(axis)
  @grid.bounds().contains(rect)
    and gap.length() == @grid.gap
    and if (divider.pane == :list) != @grid.mirrors(axis) {
      @grid.on_screen(rect).along(axis).end == gap.start
    } else {
      @grid.on_screen(rect).along(axis).start == gap.end
    }
}

// The part of the owner from where a pane first faces it across the divider to where one last does.
fn Resizer.faced_part(self, divider: GridDivider, growths: Growths) -> Rect {
  proved require @allows(growths), @divider_of(divider.owner) == divider
  claim @grid.bounds().contains(result)

  across = divider.axis.other()
  far = opposite(divider.owner)
  one = @tile(if divider.pushes(:detail) { :detail } else { far }, growths).along(across)
  other = @tile(if divider.pushes(far) { far } else { :detail }, growths).along(across)
  own = @tile(divider.owner, growths)
  faced = own.along(across).clip(min(one.start, other.start), max(one.end, other.end))
  own.with_span(across, faced)
}

fn Resizer.tile(self, pane: Pane, growths: Growths) -> Rect {
  proved require @allows(growths), @layout.tile(pane) is not none

  @resized_rect(pane, @layout.tile(pane) else never, growths)
}
