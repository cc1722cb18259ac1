// All that's saved about one customer. This file has its rules, the terms that claims use, and what
// anyone may ask of it. The ways that it may change are in the parts, by who makes the change.
part ledger/office, ledger/issuing, ledger/scanning, ledger/saved

import bytes { Bytes }
import ./block { Block }
import ./numbers { Serial, Span, SpanSet, cover }
import ./range { Range }
import ./shipments { Id, Shipments }
import ./sizing { Pace }

// How many numbers one crash may waste.
pub type Allowance = Int where it >= 1, "must be at least 1, since a crash can always cost a number"

pub type Count = Int where it >= 1

pub type Ledger {
  pub readonly allowance: Allowance,
  pub readonly ranges: List<Range>,  // Removed ones stay in place, so a block's index stays right.
  pub readonly shipments: Shipments = shipments.empty,

  // The numbers that were untouched when their first scan was recorded, so we never issued them.
  pub readonly withheld: SpanSet,
}
  // No number is in two ranges, unless the earlier one has been removed.
  // allow(slow-guard): ranges are added by hand, so a customer has hundreds at most.
  claim every i in 0..@ranges.size {
    every j in 0..i {
      @ranges[j].is_removed
        or @ranges[i].numbers.end <= @ranges[j].numbers.first
        or @ranges[j].numbers.end <= @ranges[i].numbers.first
    }
  }

  // Even then, a reserved number isn't spent or reserved in any other.
  // allow(slow-guard): as above.
  claim every i, one in @ranges {
    every j, other in @ranges {
      i == j or min(one.next, other.next) <= max(one.settled, other.numbers.first)
    }
  }

  // No more is ever at risk than the customer allows.
  claim @ranges.sum(range => range.next - range.settled) <= @allowance

  // The allowance and the numbers are just what the customer has given.
  claim every method except [set_allowance] { @allowance == old @allowance }
  claim every method except [add_range, remove_range] {
    every n: Serial { @is_supplied(n) == (old self).is_supplied(n) }
  }

  // Only the issuer's methods open or end a reservation.
  claim every method except [reserve, settle, renew, abandon] {
    every n: Serial { @is_reserved(n) == (old self).is_reserved(n) }
  }

  // Only a block that ends puts numbers in doubt.
  claim every method except [settle, renew, abandon] { has_same_doubts(old self, self) }

  // Only the dock ships a number.
  claim every method except [record_scans] {
    every n: Serial { @is_scanned(n) == (old self).is_scanned(n) }
  }

  // A number is withheld for good if its first scan finds it untouched, and otherwise never.
  claim every method except [record_scans] { @withheld == old @withheld }
  claim every method { @has_withheld_since(old self) }

  // Nothing makes a spent number usable again, or forgets a scan.
  claim every method { @follows(old self) }

  // Only the dock's commands for shipments change them, and never against the rules.
  claim every method except [load, unload, close] { @shipments == old @shipments }
  claim every method { @shipments.keeps_closed(old @shipments) }
  claim every method {
    if (old self).has_sound_shipments() { @has_sound_shipments() }
  }

  // No change makes it look like an old copy to a running issuer.
  claim every method { @continues(old self) }

pub spec fn Ledger.is_spent(self, n: Int) -> Bool {
  any range in @ranges { range.numbers.first <= n < range.settled }
}

pub spec fn Ledger.is_reserved(self, n: Int) -> Bool {
  any range in @ranges { range.settled <= n < range.next }
}

pub spec fn Ledger.is_supplied(self, n: Int) -> Bool {
  any range in @ranges {
    not range.is_removed and range.numbers.first <= n < range.numbers.end
  }
}

pub spec fn Ledger.is_scanned(self, n: Int) -> Bool {
  any range in @ranges { range.scanned.holds(n) }
}

pub spec fn Ledger.is_untouched(self, n: Int) -> Bool {
  not (@is_spent(n) or @is_reserved(n) or @is_scanned(n))
}

// Whether the dock has seen nothing from `first` up to but not including `end`.
pub spec fn Ledger.is_clear(self, first: Int, end: Int) -> Bool {
  every n in first..end { not @is_scanned(n) }
}

// Whether one crash or failed write left all the numbers from `low` to `high` in doubt.
pub spec fn Ledger.are_abandoned(self, low: Int, high: Int) -> Bool {
  any range in @ranges {
    any span in range.abandoned.spans { span.first <= low <= high < span.end }
  }
}

pub spec fn Ledger.are_reserved(self, low: Int, high: Int) -> Bool {
  any range in @ranges { range.settled <= low <= high < range.next }
}

pub spec fn Ledger.has_block(self, block: Block) -> Bool {
  @ranges.get(block.range_index) is some(range)
    and range.settled == block.reserved.first
    and range.next == block.reserved.end
}

// Whether a block's range hasn't been removed, and the dock has seen nothing in it from `number`
// on.
pub spec fn Ledger.may_go_on(self, block: Block, number: Int) -> Bool {
  @is_clear(number, block.reserved.end)
    and not (@ranges.get(block.range_index) is some(range) and range.is_removed)
}

spec fn Ledger.spent_count(self) -> Int {
  @ranges.sum(range => range.settled - range.numbers.first)
}

spec fn Ledger.reserves_only(self, held: Block?) -> Bool {
  (if held is some(block) { @has_block(block) })
    and every i, range in @ranges { range.settled == range.next or held?.range_index == i }
}

// Whether all that was spent or scanned in an earlier ledger still is.
pub spec fn Ledger.follows(self, earlier: Ledger) -> Bool {
  every n: Serial {
    (@is_spent(n) or not earlier.is_spent(n)) and (@is_scanned(n) or not earlier.is_scanned(n))
  }
}

pub spec fn Ledger.has_withheld_since(self, earlier: Ledger) -> Bool {
  every n: Serial {
    @withheld.holds(n)
      == (earlier.withheld.holds(n) or (earlier.is_untouched(n) and @is_scanned(n)))
  }
}

// Whether no number is on two shipments, and each one that's on a shipment has been scanned.
pub spec fn Ledger.has_sound_shipments(self) -> Bool {
  @shipments.are_apart() and every n: Serial {
    if @shipments.has(n) { @is_scanned(n) }
  }
}

pub spec fn has_same_doubts(was: Ledger, now: Ledger) -> Bool {
  every low: Serial {
    every high: Serial { now.are_abandoned(low, high) == was.are_abandoned(low, high) }
  }
}

pub fn Ledger.new(allowance: Allowance) -> Ledger {
  claim result.allowance == allowance and result.ranges.is_empty()
  claim result.has_sound_shipments() and result.withheld.spans.is_empty()

  Ledger { allowance, ranges: [], withheld: SpanSet.new() }
}

pub fn Ledger.supplies(self, number: Serial) -> Bool {
  claim result == @is_supplied(number)

  @ranges.any(range => range.supplies(number))
}

// The range that first spent or reserved a number, which may have been removed since.
pub fn Ledger.source_of(self, number: Serial) -> read Range? {
  @ranges.first_where(range => range.passed().has(number))
}

// The scan may have been recorded in a range that has been removed since.
pub fn Ledger.has_scan(self, number: Serial) -> Bool {
  claim result == @is_scanned(number)

  @ranges.any(range => range.numbers.has(number) and range.scanned.has(number))
}

pub fn Ledger.reserved_count(self) -> Int { @ranges.sum(range => range.next - range.settled) }

// The numbers that no new block may have, whichever range they were used in.
fn Ledger.touched(self) -> SpanSet {
  claim every n: Int {
    result.holds(n) == (@is_spent(n) or @is_reserved(n) or @is_scanned(n))
  }

  var spans = List<Span>()
  for at, range in @ranges {
    invariant every n: Int {
      cover(spans, n) == any done in @ranges[..at] { done.has_touched(n) }
    }

    spans.append(range.touched())
  }

  SpanSet.of(spans)
}

pub type Refusal =
  | overlaps(Span)
  | no_range(Span)
  | over_allowance
  | used_up
  | reservation_lost
  | went_back

pub Refusal is Shown {
  fn text(self) -> LogLine {
    match self {
      :overlaps(span) => "those numbers overlap the range {span.label()}"
      :no_range(span) => "the customer has no range that's exactly {span.label()}"
      :over_allowance => "an issuer that's running or was killed holds more numbers than that"
      :used_up => "no numbers are left, so ask the customer for another range"
      :reservation_lost => "the ledger has lost this issuer's reservation, and may be an old copy"
      :went_back => "the ledger has lost numbers or scans that it had, and may be an old copy"
    }
  }
}
