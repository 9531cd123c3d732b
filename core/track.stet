// One axis of the screen, as the pieces that its hinges leave. A hinge runs from edge to edge, so
// each axis can be worked out without looking at the other.
import ./geometry { Length, Span }

pub type Track { pub readonly pieces: List<Span> }

// The hinges have to be inside bounds, but may overlap and come in any order.
pub fn Track.new(bounds: Span, hinges: [Span]) -> Track {
  var pieces = List<Span>(), start = bounds.start
  for hinge in hinges.sorted_by(each => each.start) {
    if start < hinge.start { pieces.push(Span { start, end: hinge.start }) }
    start = max(start, hinge.end)
  }

  if start < bounds.end { pieces.push(Span { start, end: bounds.end }) }
  Track { pieces }
}
