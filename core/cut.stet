// Finds where to cut an area for the two sides of a split, which is at a hinge or at the app's gap.
// gap.stet tells where a gap goes.
import ./gap { Leeway, gap_length, leeway_of, place_gap, plain_share }
import ./geometry { Axis, Length, Rect, Span }
import ./grid { Grid }
import ./shape { Shape, Split, stacked_side }

// Its span is what lies between the sides. The column, if there is one, is a piece of the x axis
// that every pane on both sides has to reach.
pub data Cut { axis: Axis, span: Span, is_hinge: Bool, column: Span? = none }

// Whether its sides are one above the other in a region.
pub fn Cut.makes_stack(self) -> Bool { @axis == :y and not @is_hinge }

pub fn Cut.before(self, area: Rect) -> Rect {
  proved require area.along(@axis).contains(@span)

  area.with_span(@axis, Span { ..area.along(@axis), end: @span.start })
}

pub fn Cut.after(self, area: Rect) -> Rect {
  proved require area.along(@axis).contains(@span)

  area.with_span(@axis, Span { ..area.along(@axis), start: @span.end })
}

pub spec fn is_column(grid: Grid, column: Span?) -> Bool {
  if column is some(span) { grid.track(:x).is_pinned(span) }
}

// Each cut that's offered gets laid out in full, so with no limit the work would grow as the cube
// of the number of hinges. Devices have one or two.
const most_cuts = 4

// Returns the cuts that leave both sides their minimum along the axis. They're hinges whenever a
// hinge would do, unless both sides have to reach a column. Otherwise there's just the gap. The
// outer cut, if there is one, has this area as one of its sides.
pub fn find_cuts(grid: Grid, split: Split, area: Rect, outer: Cut?) -> List<Cut> {
  proved require is_column(grid, outer?.column)
  claim every cut in result { cut.axis == split.axis and is_column(grid, cut.column) }
  claim every cut in result {
    if cut.is_hinge {
      grid.track(split.axis).is_pinned(cut.span)
    } else {
      cut.span.length() == grid.gap
    }
  }

  claim every cut in result { area.along(split.axis).contains(cut.span) }
  claim every cut in result {
    if cut.makes_stack() { stacked_side(split.first, split.second) is not none }
  }

  axis = split.axis
  var column = outer?.column
  var leeway = leeway_of(grid, split, area.along(axis)) else return []
  if column is some(span) { leeway = within_column(leeway, span, split) }

  hinges = nearest_hinges(grid, split, leeway)
  if not hinges.is_empty() {
    // A line of panes is cut at its hinges before its gaps, or a gap's shares would count a pane
    // that's beyond a hinge. Another shape has the same line, and cuts it in that order.
    if outer is some(cut) and cut.axis == axis and not cut.is_hinge { return [] }
    return hinges.map(span => Cut { axis, span, is_hinge: true })
  }

  span = place_gap(grid, split, area.along(axis), leeway) else return []
  if row_needing_column(split) is some(row) {
    column = some(column_for(grid, row, area.along(:x)) else return [])
  }

  [Cut { axis, span, is_hinge: false, column }]
}

// Returns the hinges in the leeway that are nearest to where the sides would meet with no hinge,
// the nearest first.
inline fn nearest_hinges(grid: Grid, split: Split, leeway: Leeway) -> List<Span> {
  Leeway { earliest, latest } = leeway
  var hinges =
    grid.track(split.axis).hinges().filter(hinge => earliest <= hinge.start and hinge.end <= latest)
  if hinges.is_empty() { return hinges }

  spare = latest - earliest - (gap_length(grid, split) else 0)
  ideal = earliest + plain_share(max(spare, 0), split)
  hinges.sort_by(hinge => (hinge.start - ideal).abs())
  hinges.truncate(most_cuts)
  hinges
}

// What's left of a row's leeway if both of its panes have to reach the column.
fn within_column(leeway: Leeway, column: Span, row: Split) -> Leeway {
  Leeway {
    earliest: max(leeway.earliest, column.start + foothold(row.first)),
    latest: min(leeway.latest, column.end - foothold(row.second)),
  }
}

// How much a pane needs of a column that it has to reach.
fn foothold(shape: Shape) -> Length {
  if shape is :single(guest) and not guest.needs.may_straddle { guest.needs.minimum(:x) } else { 1 }
}

// Returns the two panes that are side by side, if the split stacks them with a third that can't
// straddle. Left to take the largest region, that one could end up above or below just one of them.
fn row_needing_column(split: Split) -> read Split? {
  if split.axis != :y { return none }
  match (split.first, split.second) {
    (:split(row), :single(lone)) | (:single(lone), :split(row)) => {
      if row.axis == :x and not lone.needs.may_straddle { row } else { none }
    }
    else => none
  }
}

// Returns the largest column in which the row's two panes could meet.
fn column_for(grid: Grid, row: Split, range: Span) -> Span? {
  leeway = try leeway_of(grid, row, range)
  track = grid.track(:x)
  track.largest(track.pieces.filter(column => {
    Leeway { earliest, latest } = within_column(leeway, column, row)
    earliest + grid.gap <= latest
  }))
}
