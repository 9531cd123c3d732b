// The usable regions of a screen, as a track for each axis. A grid always reads from left to right,
// so that of a right-to-left screen is its mirror image.
import ./app { Needs }
import ./geometry { Axis, Length, Rect, rect_of }
import ./rules { can_be_seen, is_allowed, is_usable, straddles, visible_height, visible_width }
import ./screen { Screen, track_counts_what_is_visible }
import ./track { Track }

// The gap is the room to leave between two panes in one region.
pub type Grid { columns: Track, rows: Track, is_mirrored: Bool, pub readonly gap: Length }

pub fn Grid.new(screen: Screen, gap: Length) -> Grid {
  claim result.is_of(screen)

  is_mirrored = screen.direction == :right_to_left
  Grid { columns: screen.track(:x, is_mirrored), rows: screen.track(:y), is_mirrored, gap }
}

pub spec fn Grid.is_of(self, screen: Screen) -> Bool {
  screen.has_track(@columns, :x, @is_mirrored) and screen.has_track(@rows, :y, false)
}

pub spec fn Grid.is_empty(self) -> Bool { @columns.pieces.is_empty() or @rows.pieces.is_empty() }

// Whether a pane could have this rectangle of the grid, if it needed no particular size.
pub spec fn Grid.admits(self, rect: Rect, may_straddle: Bool) -> Bool {
  @columns.admits(rect.along(:x), may_straddle) and @rows.admits(rect.along(:y), may_straddle)
}

// Whether a pane with these needs could have this rectangle of the grid.
pub spec fn Grid.suits(self, rect: Rect, needs: Needs) -> Bool {
  @admits(rect, needs.may_straddle)
    and @count_shown(rect, :x) >= needs.min_width
    and @count_shown(rect, :y) >= needs.min_height
}

pub spec fn Grid.count_shown(self, rect: Rect, axis: Axis) -> Int {
  @track(axis).count_shown(rect.along(axis).start, rect.along(axis).end)
}

// What a grid admits is safe on the screen that it was made from, and it's empty only if that is.
pub proof fn grid_is_faithful(grid: Grid, screen: Screen) {
  require grid.is_of(screen)
  claim if grid.is_empty() {
    every x: Int, y: Int { not is_usable(screen, x, y) }
  }

  claim every rect: Rect {
    if grid.admits(rect, true) { can_be_seen(grid.on_screen(rect), screen) }
  }

  claim every rect: Rect {
    if grid.admits(rect, false) {
      every hinge in screen.hinges { not straddles(grid.on_screen(rect), hinge) }
    }
  }

  prove every x: Int, y: Int {
    if is_usable(screen, x, y) {
      grid.is_in_one_region(grid.on_screen(Rect { left: x, top: y, right: x + 1, bottom: y + 1 }))
    }
  }
}

// The grid admits every place on the screen that a pane could have. Mirroring is its own inverse.
pub proof fn grid_misses_no_place(grid: Grid, screen: Screen, needs: Needs) {
  require grid.is_of(screen)
  claim every rect: Rect {
    if is_allowed(rect, screen, needs) {
      grid.admits(grid.on_screen(rect), needs.may_straddle)
        and grid.on_screen(grid.on_screen(rect)) == rect
    }
  } by {
    prove grid.is_in_one_region(grid.on_screen(Rect {
      ..rect,
      right: rect.left + 1,
      bottom: rect.top + 1,
    }))

    prove grid.is_in_one_region(grid.on_screen(Rect {
      ..rect,
      left: rect.right - 1,
      top: rect.bottom - 1,
    }))
  }
}

// A rectangle shows as much on the screen as it does on the grid.
pub proof fn grid_measures_truly(grid: Grid, screen: Screen) {
  require grid.is_of(screen)
  claim every rect: Rect {
    if grid.bounds().contains(rect) {
      grid.count_shown(rect, :x) == visible_width(grid.on_screen(rect), screen)
        and grid.count_shown(rect, :y) == visible_height(grid.on_screen(rect), screen)
    }
  } by {
    track_counts_what_is_visible(screen, grid.columns, :x, grid.is_mirrored, rect.along(:x))
    track_counts_what_is_visible(screen, grid.rows, :y, false, rect.along(:y))
  }
}

// Returns where a rectangle of this grid is on the screen.
pub fn Grid.on_screen(self, rect: Rect) -> Rect {
  proved require @bounds().contains(rect)

  if @is_mirrored { rect.with_span(:x, @columns.bounds.mirror(rect.along(:x))) } else { rect }
}

pub fn Grid.mirrors(self, axis: Axis) -> Bool { @is_mirrored and axis == :x }

pub fn Grid.track(self, axis: Axis) -> read Track {
  match axis {
    :x => @columns
    :y => @rows
  }
}

pub fn Grid.bounds(self) -> Rect { rect_of(@columns.bounds, @rows.bounds) }

// Returns the most of area that one pane could have, or none if hinges hide all of it.
pub fn Grid.best_rect(self, area: Rect, may_straddle: Bool) -> Rect? {
  claim if result is some(rect) { area.contains(rect) and @admits(rect, may_straddle) }
  claim if result is some(rect) {
    every axis: Axis { @track(axis).fills(rect.along(axis), area.along(axis)) }
  }

  claim if area == @bounds() { (result is none) == @is_empty() }
  claim if area == @bounds() and result is some(best) {
    every rect: Rect, axis: Axis {
      if @admits(rect, may_straddle) { @count_shown(rect, axis) <= @count_shown(best, axis) }
    }
  }

  x = try @columns.best_span(area.along(:x), may_straddle)
  y = try @rows.best_span(area.along(:y), may_straddle)
  rect_of(x, y)
}

pub fn Grid.is_in_one_region(self, rect: Rect) -> Bool {
  @columns.holds(rect.along(:x)) and @rows.holds(rect.along(:y))
}

// How much of rect's width or height no hinge hides.
pub fn Grid.visible_length(self, rect: Rect, axis: Axis) -> Length {
  @track(axis).visible_length(rect.along(axis))
}

pub fn Grid.visible_area(self, rect: Rect) -> Int {
  @visible_length(rect, :x) * @visible_length(rect, :y)
}

// What a hinge hides doesn't count toward a pane's minimum.
pub fn Grid.meets_minimum(self, rect: Rect, needs: Needs) -> Bool {
  @visible_length(rect, :x) >= needs.minimum(:x) and @visible_length(rect, :y) >= needs.minimum(:y)
}
