// One axis of the screen, as the pieces that its hinges leave. A hinge runs from edge to edge, so
// each axis can be worked out without looking at the other.
import ./geometry { Length, Span }

pub type Track { pub readonly bounds: Span, pub readonly pieces: List<Span> }
  claim every piece in @pieces { piece.start < piece.end and @bounds.contains(piece) }
  claim every j in 0..@pieces.size {
    every i in 0..j { @pieces[i].end <= @pieces[j].start }
  }

// The hinges have to be inside bounds, but may overlap and come in any order.
pub fn Track.new(bounds: Span, hinges: [Span]) -> Track {
  proved require every hinge in hinges { bounds.contains(hinge) }
  claim result.bounds == bounds
  claim every piece in result.pieces {
    every hinge in hinges { not piece.overlaps(hinge) }
  }

  claim every span: Span {
    if bounds.contains(span) and is_between(span, hinges) { result.holds(span) }
  }

  sorted = hinges.sorted_by(each => each.start)
  var pieces = List<Span>(), start = bounds.start
  for at, hinge in sorted {
    invariant bounds.start <= start <= bounds.end
    invariant every done in sorted[..at] { done.end <= start }
    invariant every piece in pieces { bounds.start <= piece.start < piece.end <= start }

    invariant every span: Span {
      if bounds.start <= span.start < start and is_between(span, sorted) {
        any piece in pieces { piece.contains(span) }
      }
    }

    if start < hinge.start { pieces.push(Span { start, end: hinge.start }) }
    start = max(start, hinge.end)
  }

  if start < bounds.end { pieces.push(Span { start, end: bounds.end }) }
  Track { bounds, pieces }
}

// Whether the span isn't empty, and no hinge hides or cuts any of it.
pub spec fn is_between(span: Span, hinges: [Span]) -> Bool {
  span.start < span.end and every hinge in hinges { not span.overlaps(hinge) }
}

// Returns the parts of the pieces that are inside range, in order.
fn Track.pieces_in(self, range: Span) -> List<Span> {
  claim every part in result {
    part.start < part.end and range.contains(part) and @holds(part)
  }

  claim every part in result { @fills(part, range) }
  claim every j in 0..result.size {
    every i in 0..j { result[i].end <= result[j].start }
  }

  claim if range == @bounds { result == @pieces }

  @pieces.map(piece => range.clip(piece.start, piece.end)).filter(piece => piece.length() > 0)
}

// Returns the most of range that one pane could have, or none if hinges hide all of it.
pub fn Track.best_span(self, range: Span, may_straddle: Bool) -> Span? {
  claim if result is some(span) { range.contains(span) and @admits(span, may_straddle) }
  claim if result is some(span) { @fills(span, range) }
  claim if range == @bounds { (result is none) == @pieces.is_empty() }
  claim if range == @bounds and result is some(best) {
    every span: Span {
      if @admits(span, may_straddle) {
        @count_shown(span.start, span.end) <= @count_shown(best.start, best.end)
      }
    }
  }

  pieces = @pieces_in(range)
  if may_straddle {
    whole = Span { start: (try pieces.first()).start, end: (try pieces.last()).end }
    prove every span: Span {
      if range == @bounds and @admits(span, true) {
        @count_shown(span.start, span.end) <= @count_shown(whole.start, whole.end)
      }
    }

    return whole
  }

  best = try @largest(pieces)
  proof held_span_is_all_shown(self, best)
  best
}

// Of equal pieces, the one nearest the middle keeps the panes of a three-part screen together.
pub fn Track.largest(self, pieces: [Span]) -> Span? {
  middle_twice = @bounds.start + @bounds.end
  pieces.min_by(piece => (-piece.length(), (piece.start + piece.end - middle_twice).abs()))
}

// Whether range is inside one piece, and so clear of every hinge.
pub fn Track.holds(self, range: Span) -> Bool { @pieces.any(piece => piece.contains(range)) }

pub fn Track.share_a_piece(self, one: Span, other: Span) -> Bool {
  @pieces.any(piece => piece.overlaps(one) and piece.overlaps(other))
}

// Whether a pane could have this span. Even one that may straddle begins and ends in the open.
pub spec fn Track.admits(self, span: Span, may_straddle: Bool) -> Bool {
  span.start < span.end
    and (any piece in @pieces { piece.start <= span.start < piece.end })
    and (any piece in @pieces { piece.start < span.end <= piece.end })
    and (may_straddle or @holds(span))
}

// Whether a piece reaches both sides of this position. Only an edge that's there can be dragged.
pub spec fn Track.is_mid_piece(self, at: Int) -> Bool {
  any piece in @pieces { piece.start < at < piece.end }
}

// Whether each end of the span is at a hinge, or at the end of the track.
pub spec fn Track.is_pinned(self, span: Span) -> Bool {
  not @is_mid_piece(span.start) and not @is_mid_piece(span.end)
}

// Whether only a hinge stops the span short of either end of range.
pub spec fn Track.fills(self, span: Span, range: Span) -> Bool {
  (span.start == range.start or not @is_mid_piece(span.start))
    and (span.end == range.end or not @is_mid_piece(span.end))
}

// Whether the unit that begins at this position is in a piece.
pub spec fn Track.shows(self, at: Int) -> Bool {
  any piece in @pieces { piece.start <= at < piece.end }
}

pub spec fn Track.count_shown(self, start: Int, end: Int) -> Int {
  range_list(start, end).count(at => @shows(at))
}

// How much of range no hinge hides.
pub fn Track.visible_length(self, range: Span) -> Length {
  claim result == @count_shown(range.start, range.end)
  claim result <= range.length()

  var total = 0
  spec var done: Int = range.start
  for at, piece in @pieces {
    invariant done
      == if at == 0 { range.start } else { @pieces[at - 1].end.clamp(range.start, range.end) }
    invariant total == @count_shown(range.start, done) and 0 <= total <= done - range.start

    part = range.clip(piece.start, piece.end)
    prove @count_shown(done, part.start) == 0
    prove @count_shown(part.start, part.end) == part.length()
    total += part.length()
    spec done = part.end
  }

  prove @count_shown(done, range.end) == 0
  total
}

proof fn held_span_is_all_shown(track: Track, span: Span) {
  claim if track.holds(span) { track.count_shown(span.start, span.end) == span.length() }
}

// Whether an edge stays where it is, or moves without leaving the middle of its piece.
pub spec fn Track.slides(self, from: Int, to: Int) -> Bool {
  from == to or any piece in @pieces {
    piece.start < from < piece.end and piece.start < to < piece.end
  }
}

// A span whose ends slide crosses no new hinge, and all that it gains or loses can be seen.
pub proof fn sliding_keeps_a_span_in_place(track: Track, from: Span, to: Span) {
  require track.slides(from.start, to.start), track.slides(from.end, to.end), to.start < to.end
  claim every may_straddle: Bool {
    if track.admits(from, may_straddle) { track.admits(to, may_straddle) }
  }

  claim track.count_shown(to.start, to.end) - track.count_shown(from.start, from.end)
    == to.length() - from.length()

  sliding_is_all_shown(track, from.start, to.start)
  sliding_is_all_shown(track, from.end, to.end)
}

proof fn sliding_is_all_shown(track: Track, from: Length, to: Length) {
  require track.slides(from, to)
  claim track.count_shown(0, to) - track.count_shown(0, from) == to - from
}

// Returns what lies between each piece and the next.
pub fn Track.hinges(self) -> List<Span> {
  claim every hinge in result { @is_pinned(hinge) }

  var hinges = List<Span>()
  for at in 1..@pieces.size {
    hinges.push(Span { start: @pieces[at - 1].end, end: @pieces[at].start })
  }

  hinges
}

// Returns the first place where a pane could end, if it begins at start or later and needs this
// visible length.
pub fn Track.earliest_end(self, start: Length, length: Length, may_straddle: Bool) -> Length? {
  var missing = length
  for piece in @pieces {
    if piece.end <= start { continue }
    part = Span { ..piece, start: max(start, piece.start) }
    if part.length() >= missing { return part.start + missing }
    if may_straddle { missing -= part.length() }
  }

  none
}

// Returns the first place where a pane could begin, after one that stops at end. That's past the
// next hinge, or past the gap if there is one and it's nearer.
pub fn Track.next_start(self, end: Length, gap: Length?) -> Length? {
  past_hinge = @pieces.first_where(piece => piece.start >= end)?.start
  if gap is some(length) and end + length < (past_hinge else @bounds.end) { return end + length }
  past_hinge
}
