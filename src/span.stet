// Ranges of time, and what's left of one when others are taken out of it.

// Seconds since 1970 in UTC, from the start of the year 0 to the end of 9999.
pub type Second = Int where -62_167_219_200 <= it <= 253_402_300_800

// The seconds from `start` up to, but not including, `end`.
pub data Span { start: Second, end: Second } where start < end

pub fn Span.has(self, second: Int) -> Bool { @start <= second < @end }

pub fn Span.contains(self, other: Span) -> Bool { @start <= other.start and other.end <= @end }

pub fn Span.length(self) -> Size { @end - @start }

// This is 0 for a second that's inside the span.
pub fn Span.distance_to(self, second: Second) -> Size {
  max(max(@start - second, second - (@end - 1)), 0)
}

pub fn Span.intersection(self, other: Span) -> Span? {
  start = max(@start, other.start)
  end = min(@end, other.end)
  if start < end { Span { start, end } } else { none }
}

pub spec fn covers(spans: [Span], second: Second) -> Bool {
  any span in spans { span.start <= second < span.end }
}

// Each span ends before the next one starts, or just as it does.
pub spec fn are_apart(spans: [Span]) -> Bool {
  every later in 0..spans.size {
    every earlier in 0..later { spans[earlier].end <= spans[later].start }
  }
}

pub proof fn lengths_fit(spans: [Span], start: Int, end: Int) {
  require are_apart(spans) and start <= end
  require every span in spans { start <= span.start and span.end <= end }

  claim spans.sum(span => span.length()) <= end - start

  if spans.last() is some(last) { lengths_fit(spans[..spans.size - 1], start, last.start) }
}

// Returns the parts of this span that none of `covered` reaches, earliest first.
pub fn Span.without(self, covered: [Span]) -> List<Span> {
  claim every second: Second {
    covers(result, second) == (@has(second) and not covers(covered, second))
  }

  claim are_apart(result)

  in_order = covered.sorted_by(span => span.start)
  var gaps = List<Span>(), reached: Second = @start
  for at, span in in_order {
    invariant @start <= reached
    invariant are_apart(gaps) and every gap in gaps { gap.end <= reached }
    invariant every done in in_order[..at] { done.end <= reached }
    invariant every second: Second {
      covers(gaps, second) == (@has(second) and second < reached and not covers(in_order, second))
    }

    gap_end = min(span.start, @end)
    if reached < gap_end { gaps.push(Span { start: reached, end: gap_end }) }
    reached = max(reached, span.end)
  }

  if reached < @end { gaps.push(Span { start: reached, end: @end }) }
  gaps
}

// Cuts this span at each of the points that fall inside it, and returns the pieces in order.
pub fn Span.cut_at(self, points: [Int]) -> List<Span> {
  claim every second: Second { covers(result, second) == @has(second) }
  claim are_apart(result) and every piece in result { @contains(piece) }

  var pieces = List<Span>(), start: Second = @start
  for point in points.filter(point => @has(point)).sorted() {
    if point <= start { continue }
    pieces.push(Span { start, end: point })
    start = point
  }

  pieces.push(Span { start, end: @end })
  pieces
}
