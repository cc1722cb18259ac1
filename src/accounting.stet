// Divides a range into shipped, issued, doubtful and untouched numbers.
import ./ledger { Ledger }
import ./numbers { Bound, Serial, Span, SpanSet }
import ./range { Range }

pub type Category = shipped | issued | doubtful | untouched
pub data Piece { numbers: Span, category: Category }

// What each category means, one number at a time.
pub spec fn category_of(range: Range, n: Int) -> Category {
  if range.scanned.holds(n) { return :shipped }
  if n >= range.next { return :untouched }
  if n >= range.settled and has_no_scan(range, n, range.next) { return :doubtful }
  if is_left_by_crash(range, n) { :doubtful } else { :issued }
}

// A block is handed out in order, so a scan also vouches for the numbers below it in its block.
spec fn is_left_by_crash(range: Range, n: Int) -> Bool {
  any block in range.abandoned.spans {
    block.first <= n < block.end and has_no_scan(range, n, block.end)
  }
}

spec fn has_no_scan(range: Range, first: Int, end: Int) -> Bool {
  every span in range.scanned.spans { span.end <= first or end <= span.first }
}

// The pieces run from `first` to `end`, and each starts where the one before it stops.
spec fn cover_exactly(pieces: [Piece], first: Int, end: Int) -> Bool {
  if pieces.size == 0 { return first == end }
  pieces[0].numbers.first == first
    and pieces[pieces.size - 1].numbers.end == end
    and every i in 1..pieces.size { pieces[i - 1].numbers.end == pieces[i].numbers.first }
}

spec fn is_right(range: Range, piece: Piece) -> Bool {
  piece.numbers.first < piece.numbers.end and every n in piece.numbers.first..piece.numbers.end {
    category_of(range, n) == piece.category
  }
}

pub fn divide(range: Range) -> List<Piece> {
  claim cover_exactly(result, range.numbers.first, range.numbers.end)
  claim every piece in result { is_right(range, piece) }
  claim every piece in result {
    range.numbers.first <= piece.numbers.first and piece.numbers.end <= range.numbers.end
  }

  claim result.sum(piece => piece.numbers.size()) == range.numbers.size()

  var pieces = List<Piece>(), at: Bound = range.numbers.first
  while at < range.numbers.end {
    invariant cover_exactly(pieces, range.numbers.first, at)

    // Joining two pieces of one category keeps this true.
    invariant every piece in pieces { is_right(range, piece) }
    invariant pieces.sum(piece => piece.numbers.size()) == at - range.numbers.first

    (category, end) = stretch_from(range, at)
    if pieces.last() is some(last) and last.category == category {
      pieces[pieces.size - 1] = Piece { numbers: Span { first: last.numbers.first, end }, category }
    } else {
      pieces.push(Piece { numbers: Span { first: at, end }, category })
    }

    at = end
  }

  pieces
}

pub fn category_at(range: Range, number: Serial) -> Category {
  require range.numbers.has(number)
  claim result == category_of(range, number)

  stretch_from(range, number).0
}

// Returns the category of `at`, and a bound up to which the numbers share it.
fn stretch_from(range: Range, at: Serial) -> (Category, Bound) {
  proved require range.numbers.has(at)
  claim at < result.1 <= range.numbers.end
  claim every n in at..result.1 { category_of(range, n) == result.0 }

  var next_scan = range.numbers.end
  if range.scanned.span_from(at) is some(scanned) {
    if scanned.has(at) { return (:shipped, min(scanned.end, range.numbers.end)) }
    next_scan = min(scanned.first, range.numbers.end)
  }

  if at >= range.next { return (:untouched, next_scan) }

  // An open reservation counts as it would if its issuer were killed now.
  block = range.abandoned.span_from(at) else range.reserved()
  if at < block.first { return (:issued, min(block.first, next_scan)) }
  if next_scan < block.end { (:issued, next_scan) } else { (:doubtful, block.end) }
}

// The scanned numbers that a removal has left in no range. They're still shipped.
pub fn shipped_outside(ledger: Ledger) -> SpanSet {
  claim every n: Serial {
    result.holds(n) == (ledger.is_scanned(n) and not ledger.is_supplied(n))
  }

  SpanSet.of(ledger.ranges.filter(range => range.is_removed).flat_map(range => range.scanned.spans))
}

pub fn total(pieces: [Piece], category: Category) -> Int {
  pieces.sum(piece => if piece.category == category { piece.numbers.size() } else { 0 })
}

pub proof fn totals_add_up(pieces: [Piece]) {
  claim total(pieces, :shipped)
      + total(pieces, :issued)
      + total(pieces, :doubtful)
      + total(pieces, :untouched)
    == pieces.sum(piece => piece.numbers.size())
}
