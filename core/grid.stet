// The usable regions of a screen, as a track for each axis.
import ./geometry { Axis, Rect, rect_of }
import ./screen { Screen }
import ./track { Track }

pub type Grid { columns: Track, rows: Track }

pub fn Grid.new(screen: Screen) -> Grid {
  Grid { columns: screen.track(:x), rows: screen.track(:y) }
}

pub fn Grid.track(self, axis: Axis) -> read Track {
  match axis {
    :x => @columns
    :y => @rows
  }
}

pub fn Grid.bounds(self) -> Rect { rect_of(@columns.bounds, @rows.bounds) }

// Returns the most of area that one pane could have, or none if hinges hide all of it.
pub fn Grid.best_rect(self, area: Rect, may_straddle: Bool) -> Rect? {
  x = try @columns.best_span(area.along(:x), may_straddle)
  y = try @rows.best_span(area.along(:y), may_straddle)
  rect_of(x, y)
}
