// Carton numbers, spans of them, and sets that are stored as spans.
import bytes { Bytes }

// Eighteen digits hold a whole SSCC, the standard shipping container code, and fit in an Int.
const max_serial = 999_999_999_999_999_999

pub type Serial = Int where 0 <= it <= max_serial

// Where a span starts or stops, which may be just past the highest number.
pub type Bound = Int where 0 <= it <= max_serial + 1

// The numbers from `first` up to but not including `end`.
pub data Span { first: Bound, end: Bound } where first <= end

pub fn Span.size(self) -> Int { @end - @first }
pub fn Span.is_empty(self) -> Bool { @first == @end }
pub fn Span.has(self, number: Int) -> Bool { @first <= number < @end }

// The numbers that both spans have, if there are any.
pub fn Span.overlap(self, other: Span) -> Span? {
  first = max(@first, other.first)
  end = min(@end, other.end)
  if first < end { Span { first, end } } else { none }
}

// People write a span with its last number, as in 100-199.
pub fn Span.label(self) -> Text {
  if @size() == 1 { "{@first}" } else { "{@first}-{@end - 1}" }
}

pub spec fn cover(spans: [Span], n: Int) -> Bool {
  any span in spans { span.first <= n < span.end }
}

// The spans are in order and don't overlap, but they may touch.
pub type SpanSet { pub readonly spans: List<Span> }
  claim every span in @spans { span.first < span.end }
  claim every i in 1..@spans.size { @spans[i - 1].end <= @spans[i].first }

pub SpanSet is Bytes

pub fn SpanSet.new() -> SpanSet { SpanSet { spans: [] } }

// The spans may come in any order, and those that touch or overlap are joined.
pub fn SpanSet.of(take spans: List<Span>) -> SpanSet {
  claim every n: Int { result.holds(n) == cover(old spans, n) }

  spans.retain(span => not span.is_empty())
  spans.sort_by(span => span.first)
  joined(spans)
}

pub spec fn SpanSet.holds(self, number: Int) -> Bool {
  any span in @spans { span.first <= number < span.end }
}

// Returns the span that has `number`, or else the nearest one above it.
pub fn SpanSet.span_from(self, number: Int) -> Span? {
  claim (result is none) == every span in @spans { span.end <= number }
  claim if result is some(found) {
    @spans.has(found) and number < found.end and every span in @spans {
      span.end <= number or span == found or found.end <= span.first
    }
  }

  @spans.get(@spans.partition_point(span => span.end <= number))
}

pub fn SpanSet.has(self, number: Int) -> Bool {
  claim result == @holds(number)

  @span_from(number) is some(span) and span.has(number)
}

pub fn SpanSet.has_any(self, bounds: Span) -> Bool {
  claim result == any n in bounds.first..bounds.end { @holds(n) }

  @first_gap(bounds) != bounds
}

// How many of the set's numbers are in `bounds`.
pub fn SpanSet.count_in(self, bounds: Span) -> Int {
  from = @spans.partition_point(span => span.end <= bounds.first)
  to = @spans.partition_point(span => span.first < bounds.end)
  @spans[from..to].sum(span => min(span.end, bounds.end) - max(span.first, bounds.first))
}

// The first run of numbers in `bounds` that the set doesn't have. It's empty if there's none.
pub fn SpanSet.first_gap(self, bounds: Span) -> Span {
  claim bounds.first <= result.first and result.end <= bounds.end
  claim every n in bounds.first..result.first { @holds(n) }
  claim every n in result.first..result.end { not @holds(n) }
  claim result.end == bounds.end or (not result.is_empty() and @holds(result.end))

  var first = bounds.first
  while @span_from(first) is some(span) and span.first < bounds.end and first < bounds.end {
    if first < span.first { return Span { first, end: span.first } }
    first = min(span.end, bounds.end)
  }

  Span { first, end: bounds.end }
}

// The numbers in `bounds` that are above all that the set has there.
pub fn SpanSet.gap_at_end(self, bounds: Span) -> Span {
  claim bounds.first <= result.first and result.end == bounds.end
  claim every n in result.first..result.end { not @holds(n) }
  claim result.first == bounds.first or @holds(result.first - 1)

  top = @spans[..@spans.partition_point(span => span.first < bounds.end)].last() else return bounds
  Span { first: max(bounds.first, min(top.end, bounds.end)), end: bounds.end }
}

// Returns whether the set has `at`, and a bound of at most `limit` up to which that stays so.
pub fn SpanSet.run_from(self, at: Serial, limit: Bound) -> (Bool, Bound) {
  proved require at < limit
  claim at < result.1 <= limit
  claim every n in at..result.1 { @holds(n) == result.0 }

  span = @span_from(at) else return (false, limit)
  if span.has(at) { (true, min(span.end, limit)) } else { (false, min(span.first, limit)) }
}

pub fn SpanSet.without(self, other: SpanSet) -> SpanSet {
  claim every n: Int { result.holds(n) == (@holds(n) and not other.holds(n)) }

  var kept = List<Span>()
  for at, span in @spans {
    var first: Bound = span.first
    while first < span.end {
      invariant every n: Int {
        cover(kept, n)
          == ((cover(@spans[..at], n) or span.first <= n < first) and not other.holds(n))
      }

      (is_dropped, end) = other.run_from(first, span.end)
      if not is_dropped { kept.push(Span { first, end }) }
      first = end
    }
  }

  SpanSet.of(kept)
}

// Equal sets are the usual case, and comparing them saves a search for each span.
pub fn SpanSet.has_all(self, other: SpanSet) -> Bool {
  claim result == every n: Serial { @holds(n) or not other.holds(n) }

  @spans == other.spans or other.spans.all(span => @first_gap(span).is_empty())
}

// Adds a span above all the others. It stays apart from one that it touches.
pub fn SpanSet.push(edit self, added: Span) {
  proved require added.first < added.end, every span in @spans { span.end <= added.first }
  claim @spans == old @spans + [added]

  @spans.push(added)
}

// Adds numbers that come in any order, and joins the spans that then touch.
pub fn SpanSet.add_all(edit self, numbers: [Serial]) {
  claim every n: Serial { @holds(n) == ((old self).holds(n) or numbers.has(n)) }

  self = SpanSet.of(@spans + numbers.map(number => Span { first: number, end: number + 1 }))
}

fn joined(spans: [Span]) -> SpanSet {
  proved require every span in spans { span.first < span.end }
  proved require every i in 1..spans.size { spans[i - 1].first <= spans[i].first }
  claim every n: Int {
    result.holds(n) == any span in spans { span.first <= n < span.end }
  }

  var set = SpanSet.new()
  for span in spans { set.join(span) }

  set
}

fn SpanSet.join(edit self, added: Span) {
  proved require added.first < added.end
  proved require if @spans.last() is some(top) { top.first <= added.first }
  claim @spans.last() is some(top) and top.first <= added.first
  claim every n: Int {
    @holds(n) == ((old self).holds(n) or added.first <= n < added.end)
  }

  if @spans.last() is some(top) and added.first <= top.end {
    @spans[@spans.size - 1] = Span { first: top.first, end: max(top.end, added.end) }
  } else {
    @spans.push(added)
  }
}
