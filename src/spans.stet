// Stretches of a line. The lists here are in order, and their spans neither overlap nor touch.

pub data Span { start: Int, end: Int } where start <= end

pub type Side = start | end

pub fn between(a: Int, b: Int) -> Span { Span { start: min(a, b), end: max(a, b) } }

// Returns the shortest span that holds all the positions.
pub fn around(positions: [Int]) -> Span? { between(try positions.min(), try positions.max()) }

pub fn Span.length(self) -> Int { @end - @start }

pub fn Span.middle(self) -> Int { @start + @length() / 2 }

pub fn Span.at(self, side: Side) -> Int {
  if side is :start { @start } else { @end }
}

pub fn Span.has(self, position: Int) -> Bool { @start <= position <= @end }

pub fn Span.nearest(self, position: Int) -> Int { position.clamp(@start, @end) }

// Returns the part of another span that's in this one, or else this one's nearer end.
pub fn Span.nearest_part(self, other: Span) -> Span {
  Span { start: @nearest(other.start), end: @nearest(other.end) }
}

pub fn Span.distance_to(self, position: Int) -> Int { (@nearest(position) - position).abs() }

// Spans that only touch have an overlap of no length.
pub fn Span.overlap(self, other: Span) -> Span? {
  start = max(@start, other.start)
  end = min(@end, other.end)
  if start <= end { Span { start, end } } else { none }
}

// Returns the shortest span that holds both.
pub fn Span.joined(self, other: Span) -> Span {
  Span { start: min(@start, other.start), end: max(@end, other.end) }
}

// Takes a margin off each end, or returns none if there isn't room for both.
pub fn Span.inset(self, margin: Int) -> Span? {
  if @length() < 2 * margin { none } else { Span { start: @start + margin, end: @end - margin } }
}

// Like `inset`, but leaves the middle if there isn't room.
pub fn Span.core(self, margin: Int) -> Span { @inset(margin) else between(@middle(), @middle()) }

pub fn Span.outset(self, margin: Size) -> Span {
  Span { start: @start - margin, end: @end + margin }
}

// Lengthens a span about its middle, if it's shorter than `length`.
pub fn Span.grown_to(self, length: Int) -> Span { @outset(max(length - @length(), 0).ceil_div(2)) }

// Accepts spans in any order.
pub fn union(take spans: List<Span>) -> List<Span> {
  claim are_in_order(result)
  claim every cell: Int { covers(result, cell) == covers(old spans, cell) }

  spans.sort_by(span => span.start)
  var merged = List<Span>()
  for at, span in spans {
    invariant merged.is_empty()
      or every later in spans[at..] { merged[merged.size - 1].start <= later.start }
    invariant every cell: Int { covers(merged, cell) == covers(spans[..at], cell) }

    if merged.last() is some(last) and span.start <= last.end {
      merged[merged.size - 1] = last.joined(span)
    } else {
      merged.push(span)
    }
  }

  merged
}

// Returns the parts of `spans` that lie in `window`, including any that only touch it.
pub fn within(spans: [Span], window: Span) -> List<Span> {
  claim every part in result { window.holds(part) and is_part_of(part, spans) }
  claim if are_in_order(spans) { are_in_order(result) }
  claim if are_in_order(spans) {
    every cell in window.start..window.end { covers(result, cell) == covers(spans, cell) }
  }

  var parts = List<Span>()
  for span in spans[spans.partition_point(each => each.end < window.start)..] {
    parts.push(span.overlap(window) else break)
  }

  parts
}

// Leaves out the places where the two only touch.
pub fn intersection(a: [Span], b: [Span]) -> List<Span> {
  claim every part in result {
    part.start < part.end and is_part_of(part, a) and is_part_of(part, b)
  }

  claim if are_in_order(a) and are_in_order(b) { are_in_order(result) }
  claim if are_in_order(b) {
    every cell: Int {
      covers(result, cell) == (covers(a, cell) and covers(b, cell))
    }
  }

  var shared = List<Span>()
  for at, span in a {
    invariant every part in shared {
      part.start < part.end and is_part_of(part, a[..at]) and is_part_of(part, b)
    }

    var parts = within(b, span)
    parts.retain(part => part.length() > 0)
    if shared.is_empty() { shared = parts } else { shared.append(parts) }
  }

  shared
}

pub fn difference(spans: [Span], removed: [Span]) -> List<Span> {
  claim every part in result { part.start < part.end and is_part_of(part, spans) }
  claim if are_in_order(spans) and are_in_order(removed) { are_in_order(result) }
  claim if are_in_order(removed) {
    every cell: Int {
      covers(result, cell) == (covers(spans, cell) and not covers(removed, cell))
    }
  }

  var left = List<Span>()
  for span in spans {
    gaps = within(removed, span)
    if gaps.is_empty() and span.length() > 0 {
      left.push(span)
    } else {
      left.append(span.without(gaps))
    }
  }

  left
}

// This is `union` for one more span. It works in place, and only looks at the spans that it meets.
pub fn add(edit spans: List<Span>, added: Span) {
  first = spans.partition_point(each => each.end < added.start)
  var last = first, whole = added
  while last < spans.size and spans[last].start <= added.end {
    whole = whole.joined(spans[last])
    last += 1
  }

  if first == last { return spans.insert(first, whole) }
  spans[first] = whole
  spans.remove_range(first + 1, last)
}

// This is `difference` for one span. It works in place, and only looks at the spans that it meets.
pub fn remove(edit spans: List<Span>, removed: Span) {
  claim every window: Span {
    if every span in old spans { window.holds(span) } {
      every span in spans { window.holds(span) }
    }
  }

  first = spans.partition_point(each => each.end <= removed.start)
  var last = first
  while last < spans.size and spans[last].start < removed.end { last += 1 }
  if first == last or removed.length() == 0 { return }

  whole = spans[first].joined(spans[last - 1])
  spans.remove_range(first, last)
  if removed.end < whole.end { spans.insert(first, between(removed.end, whole.end)) }
  if whole.start < removed.start { spans.insert(first, between(whole.start, removed.start)) }
}

fn Span.without(self, gaps: [Span]) -> List<Span> {
  proved require every gap in gaps { @holds(gap) }
  claim every part in result { part.start < part.end and @holds(part) }
  claim if are_in_order(gaps) { are_in_order(result) }
  claim if are_in_order(gaps) {
    every cell in @start..@end { covers(result, cell) != covers(gaps, cell) }
  }

  var left = List<Span>(), start = @start
  for at, gap in gaps {
    invariant start == if at == 0 { @start } else { gaps[at - 1].end }
    invariant if are_in_order(gaps) {
      are_in_order(left) and every part in left { part.end <= start }
    }

    invariant if are_in_order(gaps) {
      every cell in @start..start { covers(left, cell) != covers(gaps, cell) }
    }

    if start < gap.start { left.push(between(start, gap.start)) }
    start = gap.end
  }

  if start < @end { left.push(between(start, @end)) }
  left
}

pub spec fn Span.holds(self, other: Span) -> Bool { @start <= other.start and other.end <= @end }

pub spec fn is_part_of(part: Span, spans: [Span]) -> Bool {
  any span in spans { span.holds(part) }
}

// The cell n is the micrometer from n to n + 1.
pub spec fn covers(spans: [Span], cell: Int) -> Bool {
  any span in spans { span.start <= cell < span.end }
}

pub spec fn are_in_order(spans: [Span]) -> Bool {
  every j in 0..spans.size {
    every i in 0..j { spans[i].end <= spans[j].start }
  }
}
