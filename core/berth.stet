// The room on one side of a gap, when the gap is as far toward that side as it can go. If hinges
// cut it, a pane that may straddle has more of it than one that may not.
import ./app { Pane }
import ./geometry { Axis, Length, Span }
import ./shape { Shape, Split }
import ./track { Track }

// All of it that can be seen, what it has of the gap's own piece, and the most of any other.
pub data Berth { visible: Length, at_gap: Length = 0, elsewhere: Length = 0 }

// It reaches from its far end to its edge at the gap, in either direction.
pub fn Berth.new(track: Track, far_end: Length, edge: Length) -> Berth {
  range = Span { start: min(far_end, edge), end: max(far_end, edge) }
  var berth = Berth { visible: track.visible_length(range) }
  for piece in track.pieces {
    length = range.clip(piece.start, piece.end).length()
    if piece.start < edge < piece.end {
      berth.at_gap = length
    } else {
      berth.elsewhere = max(berth.elsewhere, length)
    }
  }

  berth
}

// Returns the pane that would do as well beyond a hinge, if the side grew by this much. There's
// only one if two panes lie along the gap, and the other is so large that it has to cross that
// hinge.
pub fn Berth.bystander(self, shape: Shape, axis: Axis, growth: Length) -> Pane? {
  :split(Split { axis: along, first: :single(one), second: :single(other), .. }) =
    shape else return none
  guest = if one.needs.may_straddle { other } else { one }
  if along == axis or guest.needs.may_straddle { return none }

  wanted = guest.needs.preferred(axis) else guest.needs.minimum(axis)
  if min(wanted, @at_gap + growth) <= @elsewhere { guest.pane } else { none }
}
