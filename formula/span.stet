// The numbers from `low` to `high`, including both.
pub data Span { low: Int, high: Int }

pub spec fn Span.has(self, number: Int) -> Bool { @low <= number <= @high }

pub fn Span.between(a: Int, b: Int) -> Span { Span { low: min(a, b), high: max(a, b) } }

// The smallest span that holds all of these.
pub fn Span.around(spans: [Span]) -> Span {
  require not spans.is_empty()
  claim every span in spans { result.holds(span) }
  claim any span in spans { span.high == result.high }

  var all = spans[0]
  for span in spans {
    all = Span { low: min(all.low, span.low), high: max(all.high, span.high) }
  }

  all
}

pub fn Span.shifted(self, distance: Int) -> Span {
  Span { low: @low + distance, high: @high + distance }
}

pub fn Span.size(self) -> Int { @high - @low + 1 }
pub fn Span.meets(self, other: Span) -> Bool { @low <= other.high and other.low <= @high }
pub fn Span.holds(self, other: Span) -> Bool { @low <= other.low and other.high <= @high }
