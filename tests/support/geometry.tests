// Measures a small screen unit by unit, for the slow models. It calls none of the package's own
// geometry.
import panes { Layout, Needs, Orientation, Pane, Rect, Screen }
import ./helpers { rect }

pub data Range { start: Int, end: Int }

pub fn overlap(a: Range, b: Range) -> Bool { a.start < b.end and b.start < a.end }

// An axis is named by the orientation of the hinges that cut it.
pub data Area { x: Range, y: Range }

pub fn Area.range(self, axis: Orientation) -> Range {
  if axis == :vertical { @x } else { @y }
}

pub fn Area.with_range(self, axis: Orientation, range: Range) -> Area {
  if axis == :vertical { Area { ..self, x: range } } else { Area { ..self, y: range } }
}

pub fn across(axis: Orientation) -> Orientation {
  if axis == :vertical { :horizontal } else { :vertical }
}

pub fn area_of(rect: Rect) -> Area {
  Area {
    x: Range { start: rect.left, end: rect.right },
    y: Range { start: rect.top, end: rect.bottom },
  }
}

pub fn whole(screen: Screen) -> Area {
  Area {
    x: Range { start: screen.insets.left, end: screen.width - screen.insets.right },
    y: Range { start: screen.insets.top, end: screen.height - screen.insets.bottom },
  }
}

pub fn is_hidden(screen: Screen, axis: Orientation, at: Int) -> Bool {
  screen.hinges.any(h => h.orientation == axis and h.start <= at < h.start + h.thickness)
}

// Whether a hinge touches the line between units at - 1 and at.
pub fn is_at_hinge(screen: Screen, axis: Orientation, at: Int) -> Bool {
  screen.hinges.any(h => h.orientation == axis and h.start <= at <= h.start + h.thickness)
}

// The most visible units of range that one pane could have.
pub fn room(screen: Screen, axis: Orientation, range: Range, may_straddle: Bool) -> Int {
  var most = 0, run = 0
  for at in range.start..range.end {
    if not may_straddle and is_at_hinge(screen, axis, at) { run = 0 }
    if not is_hidden(screen, axis, at) { run += 1 }
    most = max(most, run)
  }

  most
}

// Returns the stretches of range that no hinge hides or cuts.
pub fn runs(screen: Screen, axis: Orientation, range: Range) -> List<Range> {
  var found = List<Range>()
  for at in range.start..range.end {
    if is_hidden(screen, axis, at) { continue }
    if not is_at_hinge(screen, axis, at) and edit found.last() is some(run) {
      run.end = at + 1
    } else {
      found.push(Range { start: at, end: at + 1 })
    }
  }

  found
}

pub fn has_room(screen: Screen, area: Area, needs: Needs) -> Bool {
  room(screen, :vertical, area.x, needs.may_straddle) >= max(1, needs.min_width)
    and room(screen, :horizontal, area.y, needs.may_straddle) >= max(1, needs.min_height)
}

// How much of the area's width or height no hinge hides.
pub fn size_of(screen: Screen, area: Area, axis: Orientation) -> Int {
  room(screen, axis, area.range(axis), true)
}

pub fn minimum_of(needs: Needs, axis: Orientation) -> Int {
  if axis == :vertical { needs.min_width } else { needs.min_height }
}

pub fn preference_of(needs: Needs, axis: Orientation) -> Int? {
  if axis == :vertical { needs.preferred_width } else { needs.preferred_height }
}

pub type Tiles = Map<Pane, Area>

pub fn tiles_of(layout: Layout) -> Tiles {
  Map.of(layout.shown(), ((pane, placement)) => (pane, area_of(placement.rect)))
}

pub fn rect_of(area: Area) -> Rect { rect(area.x.start, area.y.start, area.x.end, area.y.end) }

pub fn is_usable(screen: Screen) -> Bool { has_room(screen, whole(screen), Needs {}) }

pub fn points(rect: Rect) -> List<(Int, Int)> {
  var all = List<(Int, Int)>()
  for y in rect.top..rect.bottom {
    for x in rect.left..rect.right { all.push((x, y)) }
  }

  all
}
