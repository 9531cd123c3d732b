// Finds where to cut an area for the two parts of a split. What lies between them is their seam,
// which is either a hinge or the app's gap.
import ./geometry { Axis, Length, Span }
import ./grid { Grid }
import ./shape { Shape, Split, stacked_side }
import ./share { first_share }

pub data Seam { span: Span, is_hinge: Bool }

// Each seam that's offered gets laid out in full, so with no limit the work would grow as the cube
// of the number of hinges. Devices have one or two.
const most_seams = 4

// Returns the seams that leave both parts their minimum along the axis, nearest to their preferred
// sizes first. They're hinges whenever a hinge would do.
pub fn find_seams(grid: Grid, split: Split, range: Span) -> List<Seam> {
  claim every seam in result { range.contains(seam.span) }

  Split { axis, first, second, .. } = split
  earliest = earliest_end(grid, axis, first, range.start) else return []
  latest = latest_start(grid, axis, second, range) else return []

  var hinges =
    grid.track(axis).hinges().filter(hinge => earliest <= hinge.start and hinge.end <= latest)
  gap = gap_between(grid, axis, first, second)
  spare = latest - earliest - (gap else 0)
  ideal = earliest + first_share(max(spare, 0), split)
  if not hinges.is_empty() {
    hinges.sort_by(hinge => (hinge.start - ideal).abs())
    return hinges.first_items(most_seams).map(hinge => Seam { span: hinge, is_hinge: true })
  }

  // No hinge is between earliest and latest, so the two are in one region.
  length = gap else return []
  if spare < 0 { return [] }
  [Seam { span: Span { start: ideal, end: ideal + length }, is_hinge: false }]
}

// Returns the room to leave between two parts in one region, or none if only a hinge may part them.
fn gap_between(grid: Grid, axis: Axis, first: Shape, second: Shape) -> Length? {
  if axis == :x or stacked_side(first, second) is not none { grid.gap } else { none }
}

// Returns where the shape ends if it's packed as tightly as it can be from start on, or none if it
// runs off the screen.
fn earliest_end(grid: Grid, axis: Axis, shape: Shape, start: Length) -> Length? {
  claim if result is some(end) { start <= end }
  decreases shape.size()

  track = grid.track(axis)
  match shape {
    :single(guest) => track.earliest_end(start, guest.needs.minimum(axis), guest.needs.may_straddle)
    :split(Split { axis: along, first, second, .. }) => {
      end = try earliest_end(grid, axis, first, start)
      if along != axis { return max(end, try earliest_end(grid, axis, second, start)) }
      gap = gap_between(grid, axis, first, second)
      earliest_end(grid, axis, second, try track.next_start(end, gap))
    }
  }
}

// Returns the last place in range from which the shape still fits in it. It's a binary search,
// since a shape that fits from one place also fits from any before it.
fn latest_start(grid: Grid, axis: Axis, shape: Shape, range: Span) -> Length? {
  claim if result is some(start) { start <= range.end }

  var low = range.start, high = range.end, found: Length? = none
  while low < high {
    middle = low + (high - low) / 2
    if earliest_end(grid, axis, shape, middle) is some(end) and end <= range.end {
      found = middle
      low = middle + 1
    } else {
      high = middle
    }
  }

  found
}
