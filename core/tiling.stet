// A layout as it was chosen, in the grid's coordinates, with the dividers between its panes.
import ./app { App, Pane }
import ./divider { Divider }
import ./geometry { Span }
import ./grid { Grid }
import ./layout { Layout }
import ./splitter { Splitter, opposite }

pub type Tiling {
  pub readonly grid: Grid,
  pub readonly layout: Layout,
  list: Splitter?,
  supporting: Splitter?,
}

pub fn Tiling.new(take grid: Grid, app: App, take layout: Layout) -> Tiling {
  list = Splitter.find(grid, app, layout, :list)
  supporting = Splitter.find(grid, app, layout, :supporting)
  Tiling { grid, layout, list, supporting }
}

// Returns the dividers that a user can drag, the list's first.
pub fn Tiling.dividers(self) -> List<Divider> {
  if @layout.has_sheet() { return [] }

  var dividers = List<Divider>()
  if @list is some(splitter) { dividers.push(@divider(splitter)) }
  if @supporting is some(splitter) { dividers.push(@divider(splitter)) }
  dividers
}

fn Tiling.divider(self, splitter: Splitter) -> Divider {
  position = splitter.position_at(0)
  at_smallest = splitter.position_at(-splitter.room_to_shrink)
  at_largest = splitter.position_at(most_growth(splitter))
  own = @layout.tile(splitter.owner) else never
  faced = own.with_span(splitter.axis.other(), faced_span(@layout, splitter))
  Divider {
    pane: splitter.owner,
    orientation: if splitter.axis == :x { :vertical } else { :horizontal },
    rect: @grid.on_screen(faced)
      .with_span(splitter.axis, Span { start: position, end: position + @grid.gap }),
    lowest: min(at_smallest, at_largest),
    highest: max(at_smallest, at_largest),
  }
}

fn most_growth(splitter: Splitter) -> Int {
  spare = splitter.detail_spare else return splitter.room_to_grow
  min(splitter.room_to_grow, spare)
}

// The part of the owner's edge from where a pane first faces it to where one last does.
fn faced_span(layout: Layout, splitter: Splitter) -> Span {
  across = splitter.axis.other()
  far = opposite(splitter.owner)
  one = layout.tile(if splitter.pushes(:detail) { :detail } else { far }) else never
  other = layout.tile(if splitter.pushes(far) { far } else { :detail }) else never
  own = layout.tile(splitter.owner) else never
  own.along(across).clip(
    min(one.along(across).start, other.along(across).start),
    max(one.along(across).end, other.along(across).end),
  )
}
