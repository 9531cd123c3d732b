// Lengths, spans and rectangles, in whole units of the caller's choice. The origin is the screen's
// top left corner.

// Window systems give coordinates as 32-bit integers, so these types hold any that they report.
pub const longest = 0x7fff_ffff
pub type Length = Int where 0 <= it <= longest
pub type Position = Int where -0x8000_0000 <= it <= 0x7fff_ffff

pub type Axis = x | y

pub fn Axis.other(self) -> Axis {
  if self == :x { :y } else { :x }
}

// A stretch of one axis, which includes its start and not its end.
pub data Span { start: Length, end: Length } where start <= end

pub fn Span.length(self) -> Length { @end - @start }

pub fn Span.contains(self, other: Span) -> Bool { @start <= other.start and other.end <= @end }

// An empty span, such as a fold, overlaps a span that reaches both sides of it.
pub fn Span.overlaps(self, other: Span) -> Bool { @start < other.end and other.start < @end }

// Returns the part of start..end that's in this span. If there's none, it's empty and at an edge.
pub fn Span.clip(self, start: Int, end: Int) -> Span {
  require start <= end

  Span { start: start.clamp(@start, @end), end: end.clamp(@start, @end) }
}

// Returns inner's mirror image about this span's middle.
pub fn Span.mirror(self, inner: Span) -> Span {
  require @contains(inner)

  Span { start: @start + @end - inner.end, end: @start + @end - inner.start }
}

// A rectangle, which includes its left and top edges, and not its right and bottom ones.
pub data Rect { left: Length, top: Length, right: Length, bottom: Length }
  where left <= right and top <= bottom

Rect is Shown {
  fn text(self) -> Text { "{@width()}x{@height()} at ({@left}, {@top})" }
}

pub fn Rect.width(self) -> Length { @right - @left }

pub fn Rect.height(self) -> Length { @bottom - @top }

pub fn Rect.contains(self, other: Rect) -> Bool {
  @along(:x).contains(other.along(:x)) and @along(:y).contains(other.along(:y))
}

pub fn Rect.overlaps(self, other: Rect) -> Bool {
  @along(:x).overlaps(other.along(:x)) and @along(:y).overlaps(other.along(:y))
}

pub fn rect_of(x: Span, y: Span) -> Rect {
  Rect { left: x.start, top: y.start, right: x.end, bottom: y.end }
}

internal fn Rect.along(self, axis: Axis) -> Span {
  match axis {
    :x => Span { start: @left, end: @right }
    :y => Span { start: @top, end: @bottom }
  }
}

internal fn Rect.with_span(self, axis: Axis, span: Span) -> Rect {
  match axis {
    :x => rect_of(span, @along(:y))
    :y => rect_of(@along(:x), span)
  }
}
