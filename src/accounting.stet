// Divides a range into shipped, issued, doubtful and untouched numbers.
import ./ledger { Ledger }
import ./numbers { Bound, Serial, Span, SpanSet, cover }

pub type Category = shipped | issued | doubtful | untouched
pub data Piece { numbers: Span, category: Category }

// What each category means, one number at a time. It doesn't matter which range it was used in.
pub spec fn category_of(ledger: Ledger, n: Int) -> Category {
  if ledger.is_scanned(n) { return :shipped }
  if is_in_doubt(ledger, n) { return :doubtful }
  if ledger.is_spent(n) or ledger.is_reserved(n) { :issued } else { :untouched }
}

// A block is handed out in order, so a scan also vouches for the numbers below it in its block.
spec fn is_in_doubt(ledger: Ledger, n: Int) -> Bool {
  any range in ledger.ranges {
    (range.settled <= n < range.next and ledger.is_clear(n, range.next))
      or any block in range.abandoned.spans {
        block.first <= n < block.end and ledger.is_clear(n, block.end)
      }
  }
}

// What all of a ledger's ranges know, including the removed ones.
pub type Account {
  scanned: SpanSet,
  doubtful: SpanSet,
  passed: SpanSet,  // spent or reserved
}

pub spec fn Account.category_of(self, n: Int) -> Category {
  if @scanned.holds(n) { return :shipped }
  if @doubtful.holds(n) { return :doubtful }
  if @passed.holds(n) { :issued } else { :untouched }
}

pub fn Account.new(ledger: Ledger) -> Account {
  claim every n: Serial { result.category_of(n) == category_of(ledger, n) }

  scanned = scans_of(ledger)
  passed = SpanSet.of(ledger.ranges.map(range => range.passed()))

  Account { scanned, doubtful: doubts_of(ledger, scanned), passed }
}

fn scans_of(ledger: Ledger) -> SpanSet {
  claim every n: Int { result.holds(n) == ledger.is_scanned(n) }

  var spans = List<Span>()
  for at, range in ledger.ranges {
    invariant every n: Int {
      cover(spans, n) == any done in ledger.ranges[..at] { done.scanned.holds(n) }
    }

    spans.extend(range.scanned.spans)
  }

  SpanSet.of(spans)
}

// An open reservation counts as it would if its issuer were killed now.
fn doubts_of(ledger: Ledger, scanned: SpanSet) -> SpanSet {
  proved require every n: Int { scanned.holds(n) == ledger.is_scanned(n) }
  claim every n: Int { result.holds(n) == is_in_doubt(ledger, n) }

  blocks = ledger.ranges.flat_map(range => range.abandoned.spans + [range.reserved()])
  prove every n: Int {
    is_in_doubt(ledger, n) == any block in blocks {
      block.first <= n < block.end and ledger.is_clear(n, block.end)
    }
  }

  var gaps = List<Span>()
  for at, block in blocks {
    invariant every n: Int {
      cover(gaps, n)
        == any done in blocks[..at] { done.first <= n < done.end and ledger.is_clear(n, done.end) }
    }

    gaps.push(scanned.gap_at_end(block))
  }

  SpanSet.of(gaps)
}

// The pieces run from `first` to `end`, and each starts where the one before it stops.
spec fn cover_exactly(pieces: [Piece], first: Int, end: Int) -> Bool {
  if pieces.size == 0 { return first == end }
  pieces[0].numbers.first == first
    and pieces[pieces.size - 1].numbers.end == end
    and every i in 1..pieces.size { pieces[i - 1].numbers.end == pieces[i].numbers.first }
}

spec fn Account.is_right(self, piece: Piece) -> Bool {
  piece.numbers.first < piece.numbers.end
    and every n in piece.numbers.first..piece.numbers.end { @category_of(n) == piece.category }
}

pub fn Account.divide(self, range: Span) -> List<Piece> {
  claim cover_exactly(result, range.first, range.end)
  claim every piece in result { @is_right(piece) }
  claim every piece in result {
    range.first <= piece.numbers.first and piece.numbers.end <= range.end
  }

  claim result.sum(piece => piece.numbers.size()) == range.size()

  var pieces = List<Piece>(), at: Bound = range.first
  while at < range.end {
    invariant cover_exactly(pieces, range.first, at)

    // Joining two pieces of one category keeps this true.
    invariant every piece in pieces { @is_right(piece) }
    invariant pieces.sum(piece => piece.numbers.size()) == at - range.first

    (category, end) = @stretch_from(at, range.end)
    if pieces.last() is some(last) and last.category == category {
      pieces[pieces.size - 1] = Piece { numbers: Span { first: last.numbers.first, end }, category }
    } else {
      pieces.push(Piece { numbers: Span { first: at, end }, category })
    }

    at = end
  }

  pieces
}

pub fn Account.category_at(self, number: Serial) -> Category {
  claim result == @category_of(number)

  @stretch_from(number, number + 1).0
}

// Returns the category of `at`, and a bound of at most `limit` up to which the numbers share it.
fn Account.stretch_from(self, at: Serial, limit: Bound) -> (Category, Bound) {
  proved require at < limit
  claim at < result.1 <= limit
  claim every n in at..result.1 { @category_of(n) == result.0 }

  (is_scanned, scan_end) = @scanned.run_from(at, limit)
  if is_scanned { return (:shipped, scan_end) }
  (is_doubtful, doubt_end) = @doubtful.run_from(at, scan_end)
  if is_doubtful { return (:doubtful, doubt_end) }
  (is_passed, end) = @passed.run_from(at, doubt_end)
  (if is_passed { :issued } else { :untouched }, end)
}

// The shipped, issued and doubtful numbers that a removal has left in no range.
pub fn used_outside(ledger: Ledger) -> SpanSet {
  claim every n: Serial {
    result.holds(n) == (category_of(ledger, n) != :untouched and not ledger.is_supplied(n))
  }

  var used = List<Span>(), supplied = List<Span>()
  for at, range in ledger.ranges {
    invariant every n: Int {
      cover(used, n) == any done in ledger.ranges[..at] { done.is_removed and done.has_touched(n) }
    }

    invariant every n: Int {
      cover(supplied, n) == any done in ledger.ranges[..at] { done.supplies(n) }
    }

    if range.is_removed { used.append(range.touched()) } else { supplied.push(range.numbers) }
  }

  SpanSet.of(used).without(SpanSet.of(supplied))
}

// The report divides each range, and each span outside them. Just one of those has a used number.
pub proof fn has_one_place(ledger: Ledger, n: Serial) {
  require category_of(ledger, n) != :untouched
  claim ledger.ranges.count(range => range.supplies(n))
      + used_outside(ledger).spans.count(span => span.has(n))
    == 1
}

pub fn total(pieces: [Piece], category: Category) -> Int {
  pieces.sum(piece => if piece.category == category { piece.numbers.size() } else { 0 })
}

pub proof fn totals_add_up(pieces: [Piece]) {
  claim total(pieces, :shipped)
      + total(pieces, :issued)
      + total(pieces, :doubtful)
      + total(pieces, :untouched)
    == pieces.sum(piece => piece.numbers.size())
}
