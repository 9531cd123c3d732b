// Why a divider can't push one pane into another. A divider only looks at the panes that face each
// other across it, so it relies on every chosen layout having no other pane in its way.
import ./app { Pane }
import ./geometry { Axis, Rect, Span }
import ./grid { Grid }
import ./layout { Layout }

// Whether every two panes have a hinge between them, face each other across the gap, or have the
// detail pane between them.
pub spec fn is_snug(grid: Grid, layout: Layout) -> Bool {
  opaque
  (if layout.tile(:list) is some(list) and layout.tile(:detail) is some(detail) {
    are_parted(grid, list, detail)
  })
    and (if layout.tile(:detail) is some(detail) and layout.tile(:supporting) is some(supporting) {
      are_parted(grid, detail, supporting)
    })
    and (if layout.tile(:list) is some(list) and layout.tile(:supporting) is some(supporting) {
      are_parted(grid, list, supporting)
        or (layout.tile(:detail) is some(detail) and any axis: Axis {
          precedes(grid, list, detail, axis) and precedes(grid, detail, supporting, axis)
        })
    })
}

spec fn are_parted(grid: Grid, first: Rect, second: Rect) -> Bool {
  any axis: Axis {
    is_walled_off(grid, first, second, axis)
      or is_walled_off(grid, second, first, axis)
      or are_facing(grid, first, second, axis)
  }
}

// Whether the first is before the second, and one of their near edges is at a hinge.
spec fn is_walled_off(grid: Grid, first: Rect, second: Rect, axis: Axis) -> Bool {
  track = grid.track(axis)
  end = first.along(axis).end
  start = second.along(axis).start
  end <= start and not (track.is_mid_piece(end) and track.is_mid_piece(start))
}

spec fn are_facing(grid: Grid, first: Rect, second: Rect, axis: Axis) -> Bool {
  first.along(axis).end + grid.gap == second.along(axis).start
    and first.along(axis.other()).overlaps(second.along(axis.other()))
}

spec fn precedes(grid: Grid, first: Rect, second: Rect, axis: Axis) -> Bool {
  first.along(axis).end + grid.gap <= second.along(axis).start
}

// Whether only a hinge or another pane stops a pane short of an edge of the area.
pub spec fn fills(grid: Grid, layout: Layout, area: Rect) -> Bool {
  opaque
  every pane: Pane, axis: Axis {
    if layout.tile(pane) is some(rect) {
      span = rect.along(axis)
      (span.start == area.along(axis).start
          or not grid.track(axis).is_mid_piece(span.start)
          or any earlier: Pane {
            Int(earlier) < Int(pane)
              and layout.tile(earlier) is some(other)
              and precedes(grid, other, rect, axis)
          })
        and (span.end == area.along(axis).end
          or not grid.track(axis).is_mid_piece(span.end)
          or any later: Pane {
            Int(later) > Int(pane)
              and layout.tile(later) is some(other)
              and precedes(grid, rect, other, axis)
          })
    }
  }
}

pub spec fn is_inside(layout: Layout, area: Rect) -> Bool {
  every pane: Pane {
    if layout.get(pane) is some(placement) { area.contains(placement.rect) }
  }
}

// Two layouts that fill the two sides of a cut make a snug whole. One of them is a single pane, so
// if that's only in line with a pane of the other, a hinge must have cut it short.
pub proof fn joining_is_snug(
  grid: Grid,
  area: Rect,
  axis: Axis,
  cut: Span,
  first: Layout,
  second: Layout,
  whole: Layout,
) {
  require area.along(axis).contains(cut)
  require grid.track(axis).is_pinned(cut) or cut.length() == grid.gap
  require is_snug_in(grid, first, area.with_span(axis, Span { ..area.along(axis), end: cut.start }))

  require is_snug_in(grid, second, area.with_span(axis, Span {
    ..area.along(axis),
    start: cut.end,
  }))

  require every a: Pane, b: Pane {
    if first.tile(a) is not none and second.tile(b) is not none { Int(a) < Int(b) }
  }

  require every pane: Pane {
    whole.tile(pane) == (first.tile(pane) else second.tile(pane))
  }

  claim is_snug(grid, whole)
  claim fills(grid, whole, area)
}

spec fn is_snug_in(grid: Grid, layout: Layout, area: Rect) -> Bool {
  is_snug(grid, layout)
    and fills(grid, layout, area)
    and is_inside(layout, area)
    and (any pane: Pane { layout.tile(pane) is not none })
    and every pane: Pane {
      if layout.tile(pane) is some(rect) { rect.width() > 0 and rect.height() > 0 }
    }
}
