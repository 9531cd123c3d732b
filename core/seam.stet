// Finds where to cut an area for the two parts of a split. What lies between them is their seam,
// which is either a hinge or the app's gap.
import ./berth { Berth }
import ./geometry { Axis, Length, Rect, Span }
import ./grid { Grid }
import ./shape { Shape, Split, stacked_side }
import ./share { plain_share, share_at_gap }

// The column, if there is one, is a piece of the x axis that every pane on both sides has to reach.
pub data Seam { span: Span, is_hinge: Bool, column: Span? = none }

pub spec fn is_column(grid: Grid, column: Span?) -> Bool {
  if column is some(span) { grid.track(:x).is_pinned(span) }
}

// Each seam that's offered gets laid out in full, so with no limit the work would grow as the cube
// of the number of hinges. Devices have one or two.
const most_seams = 4

// Returns the seams that leave both parts their minimum along the axis, nearest to their preferred
// sizes first. They're hinges whenever a hinge would do, unless both parts have to reach a column.
pub fn find_seams(grid: Grid, split: Split, area: Rect, column: Span?) -> List<Seam> {
  proved require is_column(grid, column)
  claim every seam in result { is_column(grid, seam.column) }
  claim every seam in result {
    if seam.is_hinge {
      grid.track(split.axis).is_pinned(seam.span)
    } else {
      seam.span.length() == grid.gap
    }
  }

  claim every seam in result { area.along(split.axis).contains(seam.span) }
  claim every seam in result {
    seam.is_hinge or split.axis == :x or stacked_side(split.first, split.second) is not none
  }

  Split { axis, first, second, .. } = split
  var leeway = leeway_of(grid, split, area.along(axis)) else return []
  if column is some(span) { leeway = leeway.within(span, split) }
  Leeway { earliest, latest } = leeway

  var hinges =
    grid.track(axis).hinges().filter(hinge => earliest <= hinge.start and hinge.end <= latest)
  gap = gap_between(grid, axis, first, second)
  spare = latest - earliest - (gap else 0)
  if not hinges.is_empty() {
    ideal = earliest + plain_share(max(spare, 0), split)
    hinges.sort_by(hinge => (hinge.start - ideal).abs())
    return hinges.first_items(most_seams).map(hinge => Seam { span: hinge, is_hinge: true })
  }

  // No hinge is between earliest and latest, so the two are in one region.
  length = gap else return []
  if spare < 0 { return [] }
  track = grid.track(axis)
  share = if track.pieces.size == 1 {
    plain_share(spare, split)
  } else {
    before = Berth.new(track, area.along(axis).start, edge: earliest)
    after = Berth.new(track, area.along(axis).end, edge: latest)
    share_at_gap(spare, split, before, after)
  }

  start = earliest + share
  seam = Seam { span: Span { start, end: start + length }, is_hinge: false, column }
  row = row_needing_column(split) else return [seam]
  [Seam { ..seam, column: column_for(grid, row, area.along(:x)) else return [] }]
}

// The first place where a split's first part could end, and the last where its second could begin.
data Leeway { earliest: Int, latest: Int }

fn leeway_of(grid: Grid, split: Split, range: Span) -> Leeway? {
  Leeway {
    earliest: try earliest_end(grid, split.axis, split.first, range.start),
    latest: try latest_start(grid, split.axis, split.second, range),
  }
}

// What's left of a row's leeway if both of its panes have to reach the column.
fn Leeway.within(self, column: Span, row: Split) -> Leeway {
  Leeway {
    earliest: max(@earliest, column.start + foothold(row.first)),
    latest: min(@latest, column.end - foothold(row.second)),
  }
}

// How much a pane needs of a column that it has to reach.
fn foothold(shape: Shape) -> Length {
  if shape is :single(guest) and not guest.needs.may_straddle { guest.needs.minimum(:x) } else { 1 }
}

// Returns the two panes that are side by side, if the split stacks them with a third that can't
// straddle. Left to take the largest region, that one could end up above or below just one of them.
fn row_needing_column(split: Split) -> Split? {
  (row, lone) = match (split.first, split.second) {
    (:split(row), :single(lone)) | (:single(lone), :split(row)) => (row, lone)
    else => return none
  }

  if split.axis == :y and row.axis == :x and not lone.needs.may_straddle { row } else { none }
}

// Returns the largest column in which the row's two panes could meet.
fn column_for(grid: Grid, row: Split, range: Span) -> Span? {
  leeway = try leeway_of(grid, row, range)
  track = grid.track(:x)
  track.largest(track.pieces.filter(column => {
    Leeway { earliest, latest } = leeway.within(column, row)
    earliest + grid.gap <= latest
  }))
}

// Returns the room to leave between two parts in one region, or none if only a hinge may part them.
fn gap_between(grid: Grid, axis: Axis, first: Shape, second: Shape) -> Length? {
  if axis == :x or stacked_side(first, second) is not none { grid.gap } else { none }
}

// Returns where the shape ends if it's packed as tightly as it can be from start on, or none if it
// runs off the screen.
fn earliest_end(grid: Grid, axis: Axis, shape: Shape, start: Length) -> Length? {
  claim if result is some(end) { start <= end }
  decreases shape.size()

  track = grid.track(axis)
  match shape {
    :single(guest) => track.earliest_end(start, guest.needs.minimum(axis), guest.needs.may_straddle)
    :split(Split { axis: along, first, second, .. }) => {
      end = try earliest_end(grid, axis, first, start)
      if along != axis { return max(end, try earliest_end(grid, axis, second, start)) }
      gap = gap_between(grid, axis, first, second)
      earliest_end(grid, axis, second, try track.next_start(end, gap))
    }
  }
}

// Returns the last place in range from which the shape still fits in it. It's a binary search,
// since a shape that fits from one place also fits from any before it.
fn latest_start(grid: Grid, axis: Axis, shape: Shape, range: Span) -> Length? {
  claim if result is some(start) { start <= range.end }

  var low = range.start, high = range.end, found: Length? = none
  while low < high {
    middle = low + (high - low) / 2
    if earliest_end(grid, axis, shape, middle) is some(end) and end <= range.end {
      found = middle
      low = middle + 1
    } else {
      high = middle
    }
  }

  found
}
