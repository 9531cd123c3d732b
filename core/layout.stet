// What's on the screen.
import ./app { Pane }
import ./geometry { Rect }

// A tiled pane has a region to itself or sits beside others. A stacked one is above or below
// another in the same region. A sheet lies over the others.
pub type Mode = tiled | stacked | sheet

pub data Placement { rect: Rect, mode: Mode = :tiled, item: Text = "" }

// A pane that's none is waiting offscreen.
pub data Layout {
  list: Placement? = none,
  detail: Placement? = none,
  supporting: Placement? = none,
}

// Returns none if the pane is offscreen.
pub fn Layout.get(self, pane: Pane) -> read Placement? {
  match pane {
    :list => @list
    :detail => @detail
    :supporting => @supporting
  }
}

// Returns the panes that are on the screen, in the order to draw them, so a sheet comes last.
pub fn Layout.shown(self) -> List<(Pane, Placement)> {
  claim every (pane, placement) in result { @get(pane) == placement }
  claim every pane: Pane {
    if @get(pane) is some(placement) { result.has((pane, placement)) }
  }

  // No pane is listed twice, and only a sheet comes after a sheet.
  claim every j in 0..result.size {
    every i in 0..j {
      result[i].0 != result[j].0 and if result[i].1.mode == :sheet { result[j].1.mode == :sheet }
    }
  }

  shown = Pane.all.filter_map(pane => (pane, copy try @get(pane)))
  shown.sorted_by(((_, placement)) => placement.mode == :sheet)
}

// Returns none if the pane is offscreen or a sheet.
internal fn Layout.tile(self, pane: Pane) -> Rect? {
  placement = try @get(pane)
  if placement.mode == :sheet { none } else { placement.rect }
}

internal fn Layout.has_sheet(self) -> Bool {
  @list?.mode == :sheet or @detail?.mode == :sheet or @supporting?.mode == :sheet
}

internal fn Layout.and_pane(self, pane: Pane, placement: Placement) -> Layout {
  match pane {
    :list => Layout { ..self, list: placement }
    :detail => Layout { ..self, detail: placement }
    :supporting => Layout { ..self, supporting: placement }
  }
}

internal fn Layout.merged(self, other: Layout) -> Layout {
  Layout {
    list: @list else other.list,
    detail: @detail else other.detail,
    supporting: @supporting else other.supporting,
  }
}

// Replaces each placement with what change makes of it.
internal fn Layout.map(self, change: fn(Pane, Placement) -> Placement?) -> Layout {
  Layout {
    list: if @list is some(placement) { change(:list, placement) } else { none },
    detail: if @detail is some(placement) { change(:detail, placement) } else { none },
    supporting: if @supporting is some(placement) { change(:supporting, placement) } else { none },
  }
}
