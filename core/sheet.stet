// Floats the current pane over the others.
import ./app { Needs }
import ./geometry { Axis, Rect, Span, rect_of }
import ./grid { Grid }

// Returns a sheet's place, which is centered at the bottom of a region. The needs have to be ones
// that most meets, where most is the largest rectangle that the pane could have.
pub fn sheet_rect(grid: Grid, needs: Needs, most: Rect) -> Rect {
  proved require grid.suits(most, needs)
  claim grid.suits(result, needs)

  rect_of(sheet_span(grid, :x, needs, most), sheet_span(grid, :y, needs, most))
}

fn sheet_span(grid: Grid, axis: Axis, needs: Needs, most: Rect) -> Span {
  claim result == most.along(axis)
    or (grid.track(axis).admits(result, false) and result.length() >= needs.minimum(axis))

  minimum = needs.minimum(axis)
  preferred = needs.preferred(axis)

  // Of the pieces that suit it equally, the last is nearest to the user's hands.
  pieces = grid.track(axis).pieces.filter(each => each.length() >= minimum).reversed()
  piece = pieces.max_by(each => min(each.length(), preferred else each.length())) else {
    // Its minimum takes more than one piece, so this is a pane that may straddle.
    return most.along(axis)
  }

  match axis {
    :x => {
      width = min(preferred else piece.length(), piece.length())
      start = piece.start + (piece.length() - width) / 2
      Span { start, end: start + width }
    }
    :y => {
      height = min(preferred else max(minimum, piece.length() / 2), piece.length())
      Span { start: piece.end - height, end: piece.end }
    }
  }
}
