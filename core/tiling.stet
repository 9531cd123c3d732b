// A layout as it was chosen, in the grid's coordinates, with the dividers between its panes. Which
// panes follow a divider is settled here once, so the remembered sizes only say how far it moves.
import ./app { App, Pane }
import ./divider { Divider }
import ./geometry { Axis, Rect, Span, rect_of }
import ./grid { Grid }
import ./layout { Layout, Placement }
import ./sizes { Sizes }
import ./splitter { Splitter, opposite }

pub type Tiling { grid: Grid, layout: Layout, list: Splitter?, supporting: Splitter? }

pub fn Tiling.new(take grid: Grid, app: App, take layout: Layout) -> Tiling {
  list = Splitter.find(grid, app, layout, :list)
  supporting = Splitter.find(grid, app, layout, :supporting)
  Tiling { grid, layout, list, supporting }
}

fn Tiling.splitter(self, pane: Pane) -> Splitter? {
  match pane {
    :list => @list
    :detail => none
    :supporting => @supporting
  }
}

// How much larger than it was chosen each divider makes its owner, which may be negative.
data Growths { list: Int, supporting: Int }

fn Growths.of(self, owner: Pane) -> Int {
  if owner == :list { @list } else { @supporting }
}

// The supporting pane gives way first, so the list is sized as if that one were at its smallest.
fn Tiling.growths(self, sizes: Sizes) -> Growths {
  var supporting = 0
  if @supporting is some(splitter) and sizes.get(:supporting, splitter.axis) is not none {
    supporting = -splitter.room_to_shrink
  }

  list = @nearest_growth(:list, sizes, supporting)
  Growths { list, supporting: @nearest_growth(:supporting, sizes, list) }
}

fn Tiling.nearest_growth(self, owner: Pane, sizes: Sizes, other_growth: Int) -> Int {
  splitter = @splitter(owner) else return 0
  size = sizes.get(owner, splitter.axis) else return 0
  (size - splitter.size).clamp(-splitter.room_to_shrink, @most_growth(splitter, other_growth))
}

// The detail pane is the only one that two dividers can squeeze between them.
fn Tiling.most_growth(self, splitter: Splitter, other_growth: Int) -> Int {
  spare = splitter.detail_spare else return splitter.room_to_grow
  taken = -@gain(opposite(splitter.owner), other_growth, :detail, splitter.axis)
  min(splitter.room_to_grow, spare - taken)
}

// How much a pane gains along the axis, when the owner's divider makes that one grow by this much.
fn Tiling.gain(self, owner: Pane, growth: Int, pane: Pane, axis: Axis) -> Int {
  splitter = @splitter(owner) else return 0
  if splitter.axis != axis { return 0 }
  if pane == owner { growth } else if splitter.pushes(pane) { -growth } else { 0 }
}

// Returns the layout with each divider as near as it can be to its pane's size. A sheet has no
// divider, so it stays as it is.
pub fn Tiling.resized(self, sizes: Sizes) -> Layout {
  growths = @growths(sizes)
  @layout.map((pane, placement) => {
    Placement { ..placement, rect: @resized_rect(pane, placement.rect, growths) }
  })
}

fn Tiling.resized_rect(self, pane: Pane, rect: Rect, growths: Growths) -> Rect {
  rect_of(
    @resized_span(pane, :x, rect.along(:x), growths),
    @resized_span(pane, :y, rect.along(:y), growths),
  )
}

// The list's edges at the start of an axis never move, and nor do the supporting pane's at its end.
fn Tiling.resized_span(self, pane: Pane, axis: Axis, span: Span, growths: Growths) -> Span {
  by_list = @gain(:list, growths.list, pane, axis)
  by_supporting = @gain(:supporting, growths.supporting, pane, axis)
  match pane {
    :list => Span { ..span, end: span.end + by_list + by_supporting }
    :detail => Span { start: span.start - by_list, end: span.end + by_supporting }
    :supporting => Span { ..span, start: span.start - by_list - by_supporting }
  }
}

// Returns the dividers that a user can drag, the list's first.
pub fn Tiling.dividers(self, sizes: Sizes) -> List<Divider> {
  if @layout.has_sheet() { return [] }

  growths = @growths(sizes)
  var dividers = List<Divider>()
  if @list is some(splitter) { dividers.push(@divider(splitter, growths)) }
  if @supporting is some(splitter) { dividers.push(@divider(splitter, growths)) }
  dividers
}

// Returns the sizes that put the pane's divider as near to position as it can go.
pub fn Tiling.drag(self, sizes: Sizes, pane: Pane, position: Int) -> Sizes {
  if @layout.has_sheet() { return sizes }

  splitter = @splitter(pane) else return sizes
  growths = @growths(sizes)
  Divider { lowest, highest, .. } = @divider(splitter, growths)
  growth = splitter.growth_at(position.clamp(lowest, highest))
  dragged = sizes.and_size(pane, splitter.axis, splitter.size + growth)

  // If the other divider still wanted a size that it doesn't have, this drag could move it.
  other = @splitter(opposite(pane)) else return dragged
  if sizes.get(other.owner, other.axis) is none { return dragged }
  dragged.and_size(other.owner, other.axis, other.size + growths.of(other.owner))
}

fn Tiling.divider(self, splitter: Splitter, growths: Growths) -> Divider {
  Splitter { owner, axis, .. } = splitter
  position = splitter.position_at(growths.of(owner))
  at_smallest = splitter.position_at(-splitter.room_to_shrink)
  at_largest = splitter.position_at(@most_growth(splitter, growths.of(opposite(owner))))
  gap = Span { start: position, end: position + @grid.gap }
  Divider {
    pane: owner,
    orientation: if axis == :x { :vertical } else { :horizontal },
    rect: @grid.on_screen(@faced_part(splitter, growths)).with_span(axis, gap),
    lowest: min(at_smallest, at_largest),
    highest: max(at_smallest, at_largest),
  }
}

// The part of the owner from where a pane first faces it across the divider to where one last does.
fn Tiling.faced_part(self, splitter: Splitter, growths: Growths) -> Rect {
  across = splitter.axis.other()
  far = opposite(splitter.owner)
  one = @tile(if splitter.pushes(:detail) { :detail } else { far }, growths).along(across)
  other = @tile(if splitter.pushes(far) { far } else { :detail }, growths).along(across)
  own = @tile(splitter.owner, growths)
  faced = own.along(across).clip(min(one.start, other.start), max(one.end, other.end))
  own.with_span(across, faced)
}

fn Tiling.tile(self, pane: Pane, growths: Growths) -> Rect {
  @resized_rect(pane, @layout.tile(pane) else never, growths)
}
