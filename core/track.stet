// One axis of the screen, as the pieces that its hinges leave. A hinge runs from edge to edge, so
// each axis can be worked out without looking at the other.
import ./geometry { Span }

pub type Track { pub readonly bounds: Span, pub readonly pieces: List<Span> }

// The hinges have to be inside bounds, but may overlap and come in any order.
pub fn Track.new(bounds: Span, hinges: [Span]) -> Track {
  var pieces = List<Span>(), start = bounds.start
  for hinge in hinges.sorted_by(each => each.start) {
    if start < hinge.start { pieces.push(Span { start, end: hinge.start }) }
    start = max(start, hinge.end)
  }

  if start < bounds.end { pieces.push(Span { start, end: bounds.end }) }
  Track { bounds, pieces }
}

// Returns the parts of the pieces that are inside range, in order.
fn Track.pieces_in(self, range: Span) -> List<Span> {
  @pieces.map(piece => range.clip(piece.start, piece.end)).filter(piece => piece.length() > 0)
}

// Returns the most of range that one pane could have, or none if hinges hide all of it.
pub fn Track.best_span(self, range: Span, may_straddle: Bool) -> Span? {
  pieces = @pieces_in(range)
  if may_straddle {
    return Span { start: (try pieces.first()).start, end: (try pieces.last()).end }
  }

  // Of equal pieces, the one nearest the middle keeps the panes of a three-part screen together.
  middle_twice = @bounds.start + @bounds.end
  pieces.min_by(piece => (-piece.length(), (piece.start + piece.end - middle_twice).abs()))
}
