// Stretches of a line. The lists here are in order, and their spans neither overlap nor touch.

pub data Span { start: Int, end: Int } where start <= end

pub type Side = start | end

pub fn between(a: Int, b: Int) -> Span { Span { start: min(a, b), end: max(a, b) } }

// Returns the shortest span that holds all the positions.
pub fn around(positions: [Int]) -> Span? { between(try positions.min(), try positions.max()) }

pub fn Span.length(self) -> Int { @end - @start }

pub fn Span.middle(self) -> Int { @start + @length() / 2 }

pub fn Span.at(self, side: Side) -> Int {
  if side is :start { @start } else { @end }
}

pub fn Span.has(self, position: Int) -> Bool { @start <= position <= @end }

pub fn Span.nearest(self, position: Int) -> Int { position.clamp(@start, @end) }

pub fn Span.distance_to(self, position: Int) -> Int { (@nearest(position) - position).abs() }

// Spans that only touch have an overlap of no length.
pub fn Span.overlap(self, other: Span) -> Span? {
  start = max(@start, other.start)
  end = min(@end, other.end)
  if start <= end { Span { start, end } } else { none }
}

// Returns the shortest span that holds both.
pub fn Span.joined(self, other: Span) -> Span {
  Span { start: min(@start, other.start), end: max(@end, other.end) }
}

// Takes a margin off each end, or returns none if there isn't room for both.
pub fn Span.inset(self, margin: Int) -> Span? {
  if @length() < 2 * margin { none } else { Span { start: @start + margin, end: @end - margin } }
}

// Like `inset`, but leaves the middle if there isn't room.
pub fn Span.core(self, margin: Int) -> Span { @inset(margin) else between(@middle(), @middle()) }

pub fn Span.outset(self, margin: Size) -> Span {
  Span { start: @start - margin, end: @end + margin }
}

// Lengthens a span about its middle, if it's shorter than `length`.
pub fn Span.grown_to(self, length: Int) -> Span { @outset(max(length - @length(), 0).ceil_div(2)) }

// Accepts spans in any order.
pub fn union(take spans: List<Span>) -> List<Span> {
  spans.sort_by(span => span.start)
  var merged = List<Span>()
  for span in spans {
    if merged.last() is some(last) and span.start <= last.end {
      merged[merged.size - 1] = last.joined(span)
    } else {
      merged.push(span)
    }
  }

  merged
}

// Returns the parts of `spans` that lie in `window`, including any that only touch it.
pub fn within(spans: [Span], window: Span) -> List<Span> {
  var parts = List<Span>()
  for span in spans[spans.partition_point(each => each.end < window.start)..] {
    parts.push(span.overlap(window) else break)
  }

  parts
}

// Leaves out the places where the two only touch.
pub fn intersection(a: [Span], b: [Span]) -> List<Span> {
  a.flat_map(span => within(b, span)).filter(span => span.length() > 0)
}

pub fn difference(spans: [Span], removed: [Span]) -> List<Span> {
  var left = List<Span>()
  for span in spans {
    var start = span.start
    for gap in within(removed, span) {
      if start < gap.start { left.push(between(start, gap.start)) }
      start = gap.end
    }

    if start < span.end { left.push(between(start, span.end)) }
  }

  left
}
