// The line between two panes. A Divider is what a caller sees, and a GridDivider is the same line
// in the layout that was chosen, from which core/resizer.stet works out the Divider for any sizes.
import ./app { App, Pane }
import ./geometry { Axis, Length, Rect, Span }
import ./grid { Grid }
import ./layout { Layout }
import ./screen { Orientation }

// The pane is the list or the supporting pane, and the rectangle is the gap. The divider can be
// dragged from lowest to highest, while the other one is held still.
pub data Divider {
  pane: Pane,
  orientation: Orientation,
  rect: Rect,
  lowest: Length,
  highest: Length,
}

// This is the left or the top edge, whichever way the screen is read.
pub fn Divider.position(self) -> Length {
  match @orientation {
    :vertical => @rect.left
    :horizontal => @rect.top
  }
}

// A divider as it is in the layout that was chosen, and how far it can go from there. The list is
// always alone on the near side of its divider, and the supporting pane on the far side of its own.
// So either pane is the divider's owner, and a move is told as how much its owner grows.
pub data GridDivider {
  owner: Pane,
  axis: Axis,
  // The owner's size along the axis, not counting what a hinge hides.
  size: Length,
  // Its position on the screen, and whether that rises as its owner grows.
  home: Length,
  grows_forward: Bool,
  // These leave out the detail pane's minimum, since the other divider may draw on its room too.
  room_to_shrink: Length,
  room_to_grow: Length,
  // How much the detail pane can spare, or none if it doesn't follow this divider.
  detail_spare: Length?,
  moves_opposite: Bool,
}

// The pane at the other end of the order.
pub fn opposite(owner: Pane) -> Pane {
  if owner == :list { :supporting } else { :list }
}

pub fn GridDivider.find(grid: Grid, app: App, layout: Layout, owner: Pane) -> GridDivider? {
  proved require is_on_grid(grid, app, layout), owner != :detail
  claim if result is some(found) { found.owner == owner and found.is_in(grid, app, layout) }

  find_along(grid, app, layout, owner, :x) else find_along(grid, app, layout, owner, :y)
}

fn find_along(grid: Grid, app: App, layout: Layout, owner: Pane, axis: Axis) -> GridDivider? {
  proved require is_on_grid(grid, app, layout), owner != :detail
  claim if result is some(found) { found.owner == owner and found.is_in(grid, app, layout) }

  moves_detail = faces(grid, layout, owner, :detail, axis)
  moves_opposite =
    faces(grid, layout, owner, opposite(owner), axis) and owner_between_ends(layout, axis) == owner
  if not (moves_detail or moves_opposite) { return none }

  own = layout.tile(owner) else never
  start = if owner == :list { own.along(axis).end } else { own.along(axis).start - grid.gap }
  gap = Span { start, end: start + grid.gap }

  // If no piece reaches both sides of the gap, the panes meet at a hinge.
  piece = try grid.track(axis).pieces
    .first_where(each => { each.start < gap.start and gap.end < each.end })

  // The panes on both sides keep a unit of the piece.
  before = gap.start - piece.start - 1
  after = piece.end - gap.end - 1
  (behind, ahead) = if owner == :list { (before, after) } else { (after, before) }

  GridDivider {
    owner,
    axis,
    size: grid.visible_length(own, axis),
    home: grid.on_screen(own.with_span(axis, gap)).along(axis).start,
    grows_forward: (owner == :list) != grid.mirrors(axis),
    room_to_shrink: min(behind, spare(grid, app, layout, owner, axis)),
    room_to_grow: if moves_opposite {
      min(ahead, spare(grid, app, layout, opposite(owner), axis))
    } else {
      ahead
    },
    detail_spare: if moves_detail { spare(grid, app, layout, :detail, axis) } else { none },
    moves_opposite,
  }
}

// Whether the other pane is across the gap from the owner.
fn faces(grid: Grid, layout: Layout, owner: Pane, other: Pane, axis: Axis) -> Bool {
  own = layout.tile(owner) else return false
  neighbor = layout.tile(other) else return false
  (first, second) = if owner == :list { (own, neighbor) } else { (neighbor, own) }
  first.along(axis).end + grid.gap == second.along(axis).start
    and first.along(axis.other()).overlaps(second.along(axis.other()))
}

// A divider across which the list faces the supporting pane is the supporting pane's, unless the
// detail pane is offscreen or reaches the supporting pane's end of that region. This looks at the
// layout before any divider has moved, where it reaches that end just if it goes on past the list.
fn owner_between_ends(layout: Layout, axis: Axis) -> Pane {
  list = layout.tile(:list) else return :supporting
  detail = layout.tile(:detail) else return :list
  if detail.along(axis).end <= list.along(axis).end { :supporting } else { :list }
}

// How much a pane has beyond its minimum. The current pane may be below that, and has none then.
fn spare(grid: Grid, app: App, layout: Layout, pane: Pane, axis: Axis) -> Length {
  proved require layout.tile(pane) is not none, app.needs(pane) is not none
  claim result == spare_of(grid, app, layout, pane, axis)

  rect = layout.tile(pane) else never
  needs = app.needs(pane) else never
  max(0, grid.visible_length(rect, axis) - needs.minimum(axis))
}

// Whether the pane is across this divider from its owner, and so gives what the owner gains.
pub fn GridDivider.pushes(self, pane: Pane) -> Bool {
  if pane == :detail { @detail_spare is not none } else { pane != @owner and @moves_opposite }
}

// Where the divider is on the screen, once its owner has grown by this much.
pub fn GridDivider.position_at(self, growth: Int) -> Int {
  proved require -@room_to_shrink <= growth <= @room_to_grow

  if @grows_forward { @home + growth } else { @home - growth }
}

pub fn GridDivider.growth_at(self, position: Length) -> Int {
  if @grows_forward { position - @home } else { @home - position }
}

// Whether each pane of the layout is one of the app's, and has a place on the grid.
pub spec fn is_on_grid(grid: Grid, app: App, layout: Layout) -> Bool {
  every pane: Pane {
    if layout.get(pane) is some(placement) {
      app.needs(pane) is not none and grid.admits(placement.rect, true)
    }
  }
}

// Whether this is a divider of the layout, whose room fits in its piece and in what its panes
// spare.
pub spec fn GridDivider.is_in(self, grid: Grid, app: App, layout: Layout) -> Bool {
  own = layout.tile(@owner) else return false
  far = opposite(@owner)
  track = grid.track(@axis)
  start = if @owner == :list { own.along(@axis).end } else { own.along(@axis).start - grid.gap }
  lowest = start - (if @owner == :list { @room_to_shrink } else { @room_to_grow })
  highest = start + (if @owner == :list { @room_to_grow } else { @room_to_shrink })
  (@pushes(:detail) or @moves_opposite)
    and @pushes(:detail) == faces(grid, layout, @owner, :detail, @axis)
    and @moves_opposite
      == (faces(grid, layout, @owner, far, @axis) and owner_between_ends(layout, @axis) == @owner)
    and (any piece in track.pieces { piece.start < lowest and highest + grid.gap < piece.end })
    and @size == grid.count_shown(own, @axis)
    and @home
      == (if grid.mirrors(@axis) {
        track.bounds.start + track.bounds.end - start - grid.gap
      } else {
        start
      })
    and @grows_forward == ((@owner == :list) != grid.mirrors(@axis))
    and @room_to_shrink <= spare_of(grid, app, layout, @owner, @axis)
    and (if @moves_opposite { @room_to_grow <= spare_of(grid, app, layout, far, @axis) })
    and if @detail_spare is some(length) { length == spare_of(grid, app, layout, :detail, @axis) }
}

pub spec fn spare_of(grid: Grid, app: App, layout: Layout, pane: Pane, axis: Axis) -> Int {
  rect = layout.tile(pane) else return 0
  needs = app.needs(pane) else return 0
  max(0, grid.count_shown(rect, axis) - needs.minimum(axis))
}
