// One range that a customer has supplied. It's used from the bottom up:
//
//     numbers.first      settled        next        numbers.end
//          |     spent      |  reserved  |  not reached  |
//
// `settled` never goes down, which is why no number comes back. Dock scans don't move either mark.
// A number that hasn't been reached needn't be untouched, since it may have been scanned, or used
// in another range that had it. A reservation skips those.
import bytes { Bytes }
import ./numbers { Bound, Serial, Span, SpanSet, cover }

pub type Range {
  pub readonly numbers: Span,
  pub readonly settled: Bound,
  pub readonly next: Bound,

  // The numbers left in doubt, with a span of its own for each crash and each failed write.
  pub readonly abandoned: SpanSet,
  pub readonly scanned: SpanSet,

  // A removed range is kept, since what has gone out of it must never go out again.
  pub readonly is_removed: Bool = false,
}
  claim @numbers.first < @numbers.end
  claim @numbers.first <= @settled <= @next <= @numbers.end
  claim every span in @abandoned.spans { @numbers.first <= span.first and span.end <= @settled }
  claim every span in @scanned.spans { @numbers.first <= span.first and span.end <= @numbers.end }

  // What's spent stays spent.
  claim every method { @numbers == old @numbers and @settled >= old @settled }

  claim every method except [remove] { @is_removed == old @is_removed }

  // No scan is forgotten.
  claim every method {
    every n: Serial {
      if (old @scanned).holds(n) { @scanned.holds(n) }
    }
  }

pub Range is Bytes

pub fn Range.new(span: Span) -> Range {
  require not span.is_empty()

  Range {
    numbers: span,
    settled: span.first,
    next: span.first,
    abandoned: SpanSet.new(),
    scanned: SpanSet.new(),
  }
}

pub fn Range.reserved(self) -> Span { Span { first: @settled, end: @next } }

// The numbers that are spent or reserved.
pub fn Range.passed(self) -> Span { Span { first: @numbers.first, end: @next } }

pub fn Range.supplies(self, number: Int) -> Bool { not @is_removed and @numbers.has(number) }

pub fn Range.remove(edit self) { @is_removed = true }

// Whether this is the same range, with all that was spent, scanned or removed in `earlier`.
pub fn Range.continues(self, earlier: Range) -> Bool {
  @numbers == earlier.numbers
    and @settled >= earlier.settled
    and @scanned.has_all(earlier.scanned)
    and (@is_removed or not earlier.is_removed)
}

pub spec fn Range.has_touched(self, n: Int) -> Bool {
  @numbers.first <= n < @next or @scanned.holds(n)
}

// Spans with just the numbers that are spent, reserved or scanned here.
pub fn Range.touched(self) -> List<Span> {
  claim every n: Int { cover(result, n) == @has_touched(n) }

  // Nearly all scans are of numbers that have been passed, and needn't be looked at.
  var spans: List<Span> = [@passed()]
  spans.extend(@scanned.spans[@scanned.spans.partition_point(span => span.end <= @next)..])
  spans
}

// The first run of numbers from `next` on that aren't `touched`. It's empty if there's none.
pub fn Range.first_run(self, touched: SpanSet) -> Span {
  touched.first_gap(Span { first: @next, end: @numbers.end })
}

// Reserves `size` numbers, or as many as come before a touched one or the range's end. A scan
// inside a block vouches for the numbers below it, so an earlier scan must never end up in one.
pub fn Range.reserve(edit self, size: Int, touched: SpanSet) {
  proved require size >= 1, @settled == @next
  claim @settled == old @first_run(touched).first
  claim @reserved().size() == min(size, old @first_run(touched).size())
  claim every n in old @next..@settled { touched.holds(n) }
  claim every n in @settled..@next { not touched.holds(n) }
  claim @abandoned == old @abandoned and @scanned == old @scanned

  run = @first_run(touched)
  @next = run.first + min(size, run.size())
  @settled = run.first
}

// Ends the reservation. Its numbers below `doubtful` were handed out, and those above it certainly
// weren't, so they can be reserved again.
pub fn Range.settle(edit self, doubtful: Span) {
  proved require @settled <= doubtful.first, doubtful.end <= @next
  claim @settled == doubtful.end and @next == doubtful.end
  claim @abandoned.spans
    == if doubtful.is_empty() { old @abandoned.spans } else { old @abandoned.spans + [doubtful] }
  claim every n: Serial {
    @abandoned.holds(n) == ((old @abandoned).holds(n) or doubtful.has(n))
  }

  claim @scanned == old @scanned

  if not doubtful.is_empty() { @abandoned.push(doubtful) }
  @settled = doubtful.end
  @next = doubtful.end
}

// Records those of the scans that this range supplies.
pub fn Range.record_scans(edit self, scans: [Serial]) {
  claim @settled == old @settled and @next == old @next and @abandoned == old @abandoned
  claim every n: Serial {
    @scanned.holds(n) == ((old @scanned).holds(n) or (scans.has(n) and @supplies(n)))
  }

  @scanned.add_all(scans.filter(number => @supplies(number)))
}
