// The usable regions of a screen, as a track for each axis. A grid always reads from left to right,
// so that of a right-to-left screen is its mirror image.
import ./app { Needs }
import ./geometry { Axis, Length, Rect, rect_of }
import ./screen { Screen }
import ./track { Track }

// The gap is the room to leave between two panes in one region.
pub type Grid { columns: Track, rows: Track, is_mirrored: Bool, pub readonly gap: Length }

pub fn Grid.new(screen: Screen, gap: Length) -> Grid {
  is_mirrored = screen.direction == :right_to_left
  Grid { columns: screen.track(:x, is_mirrored), rows: screen.track(:y), is_mirrored, gap }
}

// Returns where a rectangle of this grid is on the screen.
pub fn Grid.on_screen(self, rect: Rect) -> Rect {
  if @is_mirrored { rect.with_span(:x, @columns.bounds.mirror(rect.along(:x))) } else { rect }
}

pub fn Grid.track(self, axis: Axis) -> read Track {
  match axis {
    :x => @columns
    :y => @rows
  }
}

pub fn Grid.bounds(self) -> Rect { rect_of(@columns.bounds, @rows.bounds) }

// Returns the most of area that one pane could have, or none if hinges hide all of it.
pub fn Grid.best_rect(self, area: Rect, may_straddle: Bool) -> Rect? {
  x = try @columns.best_span(area.along(:x), may_straddle)
  y = try @rows.best_span(area.along(:y), may_straddle)
  rect_of(x, y)
}

pub fn Grid.is_in_one_region(self, rect: Rect) -> Bool {
  @columns.holds(rect.along(:x)) and @rows.holds(rect.along(:y))
}

// How much of rect's width or height no hinge hides.
pub fn Grid.visible_length(self, rect: Rect, axis: Axis) -> Int {
  @track(axis).visible_length(rect.along(axis))
}

pub fn Grid.visible_area(self, rect: Rect) -> Int {
  @visible_length(rect, :x) * @visible_length(rect, :y)
}

// What a hinge hides doesn't count toward a pane's minimum.
pub fn Grid.meets_minimum(self, rect: Rect, needs: Needs) -> Bool {
  @visible_length(rect, :x) >= needs.minimum(:x) and @visible_length(rect, :y) >= needs.minimum(:y)
}
