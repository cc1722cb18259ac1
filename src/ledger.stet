// All that's saved about one customer, and the ways that it may change.
import bytes { Bytes }
import ./block { Block }
import ./numbers { Serial, Span, SpanSet, cover }
import ./range { Range }
import ./shipments { Id, Shipments }
import ./sizing { Pace }

// How many numbers one crash may waste.
pub type Allowance = Int where it >= 1, "must be at least 1, since a crash can always cost a number"

pub type Count = Int where it >= 1

pub type Ledger {
  pub readonly allowance: Allowance,
  pub readonly ranges: List<Range>,  // Removed ones stay in place, so a block's index stays right.
  pub readonly shipments: Shipments = shipments.empty,

  // The numbers that were untouched when their first scan was recorded, so we never issued them.
  pub readonly withheld: SpanSet,
}
  // No number is in two ranges, unless the earlier one has been removed.
  // allow(slow-guard): ranges are added by hand, so a customer has hundreds at most.
  claim every i in 0..@ranges.size {
    every j in 0..i {
      @ranges[j].is_removed
        or @ranges[i].numbers.end <= @ranges[j].numbers.first
        or @ranges[j].numbers.end <= @ranges[i].numbers.first
    }
  }

  // Even then, a reserved number isn't spent or reserved in any other.
  // allow(slow-guard): as above.
  claim every i, one in @ranges {
    every j, other in @ranges {
      i == j or min(one.next, other.next) <= max(one.settled, other.numbers.first)
    }
  }

  // No more is ever at risk than the customer allows.
  claim @ranges.sum(range => range.next - range.settled) <= @allowance

  // The allowance and the numbers are just what the customer has given.
  claim every method except [set_allowance] { @allowance == old @allowance }
  claim every method except [add_range, remove_range] {
    every n: Serial { @is_supplied(n) == (old self).is_supplied(n) }
  }

  // Only the issuer's methods open or end a reservation.
  claim every method except [reserve, settle, renew, abandon] {
    every n: Serial { @is_reserved(n) == (old self).is_reserved(n) }
  }

  // Only a block that ends puts numbers in doubt.
  claim every method except [settle, renew, abandon] { has_same_doubts(old self, self) }

  // Only the dock ships a number.
  claim every method except [record_scans] {
    every n: Serial { @is_scanned(n) == (old self).is_scanned(n) }
  }

  // A number is withheld for good if its first scan finds it untouched, and otherwise never.
  claim every method except [record_scans] { @withheld == old @withheld }
  claim every method { @has_withheld_since(old self) }

  // Nothing makes a spent number usable again, or forgets a scan.
  claim every method { @follows(old self) }

  // Only the dock's commands for shipments change them, and never against the rules.
  claim every method except [load, unload, close] { @shipments == old @shipments }
  claim every method { @shipments.keeps_closed(old @shipments) }
  claim every method {
    if (old self).has_sound_shipments() { @has_sound_shipments() }
  }

  // No change makes it look like an old copy to a running issuer.
  claim every method { @continues(old self) }

pub Ledger is Bytes {
  is_saved = true
  version = 2

  fn upgrade(take old: LedgerV1) -> Ledger {
    withheld = scanned_ahead(old.ranges)
    Ledger { allowance: old.allowance, ranges: old.ranges, shipments: old.shipments, withheld }
  }
}

// A ledger as releases saved it before it had `withheld`.
type LedgerV1 { allowance: Allowance, ranges: List<Range>, shipments: Shipments = shipments.empty }
  // allow(slow-guard): as in Ledger.
  claim every i in 0..@ranges.size {
    every j in 0..i {
      @ranges[j].is_removed
        or @ranges[i].numbers.end <= @ranges[j].numbers.first
        or @ranges[j].numbers.end <= @ranges[i].numbers.first
    }
  }

  // allow(slow-guard): as in Ledger.
  claim every i, one in @ranges {
    every j, other in @ranges {
      i == j or min(one.next, other.next) <= max(one.settled, other.numbers.first)
    }
  }

  claim @ranges.sum(range => range.next - range.settled) <= @allowance

pub LedgerV1 is Bytes

// The scans that neither their own range nor an older one has passed, so they were never issued. A
// newer range can only have skipped them.
fn scanned_ahead(ranges: [Range]) -> SpanSet {
  claim never panics

  var passed = List<Span>(), ahead = List<Span>()
  for range in ranges {
    passed.push(range.passed())
    ahead.extend(range.scanned.without(SpanSet.of(copy passed)).spans)
  }

  SpanSet.of(ahead)
}

pub type Refusal =
  | overlaps(Span)
  | no_range(Span)
  | over_allowance
  | used_up
  | reservation_lost
  | went_back

pub Refusal is Shown {
  fn text(self) -> LogLine {
    match self {
      :overlaps(span) => "those numbers overlap the range {span.label()}"
      :no_range(span) => "the customer has no range that's exactly {span.label()}"
      :over_allowance => "an issuer that's running or was killed holds more numbers than that"
      :used_up => "no numbers are left, so ask the customer for another range"
      :reservation_lost => "the ledger has lost this issuer's reservation, and may be an old copy"
      :went_back => "the ledger has lost numbers or scans that it had, and may be an old copy"
    }
  }
}

pub spec fn Ledger.is_spent(self, n: Int) -> Bool {
  any range in @ranges { range.numbers.first <= n < range.settled }
}

pub spec fn Ledger.is_reserved(self, n: Int) -> Bool {
  any range in @ranges { range.settled <= n < range.next }
}

pub spec fn Ledger.is_supplied(self, n: Int) -> Bool {
  any range in @ranges {
    not range.is_removed and range.numbers.first <= n < range.numbers.end
  }
}

pub spec fn Ledger.is_scanned(self, n: Int) -> Bool {
  any range in @ranges { range.scanned.holds(n) }
}

pub spec fn Ledger.is_untouched(self, n: Int) -> Bool {
  not (@is_spent(n) or @is_reserved(n) or @is_scanned(n))
}

// Whether the dock has seen nothing from `first` up to but not including `end`.
pub spec fn Ledger.is_clear(self, first: Int, end: Int) -> Bool {
  every n in first..end { not @is_scanned(n) }
}

// Whether one crash or failed write left all the numbers from `low` to `high` in doubt.
pub spec fn Ledger.are_abandoned(self, low: Int, high: Int) -> Bool {
  any range in @ranges {
    any span in range.abandoned.spans { span.first <= low <= high < span.end }
  }
}

pub spec fn Ledger.are_reserved(self, low: Int, high: Int) -> Bool {
  any range in @ranges { range.settled <= low <= high < range.next }
}

pub spec fn Ledger.has_block(self, block: Block) -> Bool {
  @ranges.get(block.range_index) is some(range)
    and range.settled == block.reserved.first
    and range.next == block.reserved.end
}

// Whether a block's range hasn't been removed, and the dock has seen nothing in it from `number`
// on.
pub spec fn Ledger.may_go_on(self, block: Block, number: Int) -> Bool {
  @is_clear(number, block.reserved.end)
    and not (@ranges.get(block.range_index) is some(range) and range.is_removed)
}

spec fn Ledger.spent_count(self) -> Int {
  @ranges.sum(range => range.settled - range.numbers.first)
}

spec fn Ledger.reserves_only(self, held: Block?) -> Bool {
  (if held is some(block) { @has_block(block) })
    and every i, range in @ranges { range.settled == range.next or held?.range_index == i }
}

// Whether all that was spent or scanned in an earlier ledger still is.
pub spec fn Ledger.follows(self, earlier: Ledger) -> Bool {
  every n: Serial {
    (@is_spent(n) or not earlier.is_spent(n)) and (@is_scanned(n) or not earlier.is_scanned(n))
  }
}

pub spec fn Ledger.has_withheld_since(self, earlier: Ledger) -> Bool {
  every n: Serial {
    @withheld.holds(n)
      == (earlier.withheld.holds(n) or (earlier.is_untouched(n) and @is_scanned(n)))
  }
}

// Whether no number is on two shipments, and each one that's on a shipment has been scanned.
pub spec fn Ledger.has_sound_shipments(self) -> Bool {
  @shipments.are_apart() and every n: Serial {
    if @shipments.has(n) { @is_scanned(n) }
  }
}

spec fn has_same_doubts(was: Ledger, now: Ledger) -> Bool {
  every low: Serial {
    every high: Serial { now.are_abandoned(low, high) == was.are_abandoned(low, high) }
  }
}

pub fn Ledger.new(allowance: Allowance) -> Ledger {
  claim result.allowance == allowance and result.ranges.is_empty()
  claim result.has_sound_shipments() and result.withheld.spans.is_empty()

  Ledger { allowance, ranges: [], withheld: SpanSet.new() }
}

pub fn Ledger.add_range(edit self, added: Span) {
  require not added.is_empty()
  claim fails == any range in old @ranges {
    not range.is_removed
      and max(range.numbers.first, added.first) < min(range.numbers.end, added.end)
  }

  claim if succeeds { @ranges == old @ranges + [Range(added)] } else { self == old self }
  claim if succeeds {
    every n: Serial {
      @is_supplied(n) == ((old self).is_supplied(n) or added.has(n))
    }
  }

  for range in @ranges {
    if not range.is_removed and range.numbers.overlap(added) is not none {
      fail Refusal.overlaps(range.numbers)
    }
  }

  @ranges.push(Range(added))
}

// What was spent, reserved or scanned in the range still is. Only the issuer knows how much of its
// block has gone out, so it's left to end that reservation.
pub fn Ledger.remove_range(edit self, removed: Span) {
  claim succeeds == any range in old @ranges { not range.is_removed and range.numbers == removed }
  claim if fails { self == old self }
  claim if succeeds {
    every n: Serial {
      @is_supplied(n) == ((old self).is_supplied(n) and not removed.has(n))
    }
  }

  // The other ranges stay as they were, and in their order.
  claim @ranges.size == (old @ranges).size and every at, was in old @ranges {
    (was.numbers == removed and not was.is_removed) or @ranges[at] == was
  }

  at = @ranges.find_where(range => not range.is_removed and range.numbers == removed)
    else fail Refusal.no_range(removed)
  @ranges[at].remove()
}

pub fn Ledger.set_allowance(edit self, allowance: Allowance) {
  claim succeeds == ((old @ranges).sum(range => range.next - range.settled) <= allowance)
  claim @allowance == if succeeds { allowance } else { old @allowance }
  claim @ranges == old @ranges

  if @reserved_count() > allowance { fail Refusal.over_allowance }
  @allowance = allowance
}

pub fn Ledger.supplies(self, number: Serial) -> Bool {
  claim result == @is_supplied(number)

  @ranges.any(range => range.supplies(number))
}

// The range that first spent or reserved a number, which may have been removed since.
pub fn Ledger.source_of(self, number: Serial) -> read Range? {
  @ranges.first_where(range => range.passed().has(number))
}

// The scan may have been recorded in a range that has been removed since.
pub fn Ledger.has_scan(self, number: Serial) -> Bool {
  claim result == @is_scanned(number)

  @ranges.any(range => range.numbers.has(number) and range.scanned.has(number))
}

pub fn Ledger.reserved_count(self) -> Int { @ranges.sum(range => range.next - range.settled) }

// The numbers that no new block may have, whichever range they were used in.
fn Ledger.touched(self) -> SpanSet {
  claim every n: Int {
    result.holds(n) == (@is_spent(n) or @is_reserved(n) or @is_scanned(n))
  }

  var spans = List<Span>()
  for at, range in @ranges {
    invariant every n: Int {
      cover(spans, n) == any done in @ranges[..at] { done.has_touched(n) }
    }

    spans.append(range.touched())
  }

  SpanSet.of(spans)
}

fn Ledger.untouched_count(self) -> Int {
  touched = @touched()
  @ranges.sum(range => {
    if range.is_removed { 0 } else { range.numbers.size() - touched.count_in(range.numbers) }
  })
}

// Reserves up to `wanted` numbers from the oldest range that has any left. Whatever is wanted, the
// allowance is the limit.
pub fn Ledger.reserve(edit self, wanted: Int) -> Block? {
  proved require wanted >= 1, @ranges.all(range => range.settled == range.next)
  claim (result is none) == every n: Serial {
    if (old self).is_supplied(n) { (old self).is_spent(n) or (old self).is_scanned(n) }
  }

  claim if result is some(block) { 1 <= block.reserved.size() <= min(wanted, @allowance) }
  claim if result is some(block) {
    every n in block.reserved.first..block.reserved.end {
      @is_reserved(n) and (old self).is_supplied(n) and not (old self).is_spent(n)
    }
  }

  claim if result is some(block) { @has_block(block) and block.next == block.reserved.first }
  claim if result is some(block) {
    every n in block.reserved.first..block.reserved.end { not @is_scanned(n) }
  }

  // It spends nothing but the scanned numbers that it passes over.
  claim every n: Serial {
    if @is_spent(n) { (old self).is_spent(n) or @is_scanned(n) }
  }

  touched = @touched()
  at = try @ranges.find_where(
    range => not range.is_removed and not range.first_run(touched).is_empty()
  )
  @ranges[at].reserve(min(wanted, @allowance), touched)
  Block(at, @ranges[at].reserved())
}

// Ends a block's reservation, and takes back the numbers that never left the issuer.
pub fn Ledger.settle(edit self, block: Block) {
  claim succeeds == (old self).has_block(block)
  claim if succeeds {
    every n: Serial {
      @is_spent(n) == ((old self).is_spent(n) or block.reserved.first <= n < block.next)
    }
  }

  // Of the block itself, just what the issuer passed is spent, and the rest can go out again.
  claim if succeeds {
    every n in block.reserved.first..block.reserved.end {
      @is_spent(n) == (n < block.next) and not @is_reserved(n)
    }
  }

  // What becomes doubtful is just what the issuer passed and didn't confirm.
  claim if succeeds {
    every low: Serial {
      every high: Serial {
        @are_abandoned(low, high)
          == ((old self).are_abandoned(low, high) or block.delivered <= low <= high < block.next)
      }
    }
  }

  claim if succeeds {
    every n: Serial {
      @is_reserved(n) == ((old self).is_reserved(n) and not block.reserved.has(n))
    }
  } else {
    self == old self
  }

  @check_block(block)
  @ranges[block.range_index].settle(block.doubtful())
}

// Settles the block that an issuer has finished with, if it has one, and reserves its next. An
// issuer that knows how many more numbers are `needed` gets no more than that.
pub fn Ledger.renew(edit self, finished: Block?, pace: Pace, needed: Count?) -> Block? {
  claim if succeeds and result is some(block) {
    @has_block(block)
      and block.peek() == block.reserved.first
      and every n in block.reserved.first..block.reserved.end {
        @is_supplied(n) and not @is_spent(n) and not @is_scanned(n)
      }
  }

  claim if succeeds and finished is some(block) {
    every n in block.reserved.first..block.next { @is_spent(n) }
  }

  // The rest of that block can go out again.
  claim if succeeds and finished is some(block) {
    every n in block.next..block.reserved.end { @is_scanned(n) or not @is_spent(n) }
  }

  // It spends only what the finished block passed or the dock has seen, and doubts only the former.
  claim if succeeds {
    every n: Serial {
      if @is_spent(n) and not (old self).is_spent(n) and not @is_scanned(n) {
        finished is some(block) and block.reserved.first <= n < block.next
      }
    }
  }

  claim if succeeds {
    every low: Serial {
      every high: Serial {
        @are_abandoned(low, high)
          == ((old self).are_abandoned(low, high)
            or (finished is some(block) and block.delivered <= low <= high < block.next))
      }
    }
  }

  // It reserves no more than is needed.
  claim if succeeds and result is some(block) and needed is some(most) {
    block.reserved.size() <= most
  }

  // It's only refused if the reservation isn't the issuer's, and only runs out when all is used.
  claim if (old self).reserves_only(finished) { succeeds }
  claim if succeeds and result is none {
    every n: Serial {
      if @is_supplied(n) { @is_spent(n) or @is_scanned(n) }
    }
  }

  // Beforehand, only the finished block was reserved.
  claim if succeeds {
    every n: Serial {
      (old self).is_reserved(n) == (finished is some(block) and block.reserved.has(n))
    }
  }

  // Afterward, only the new block is reserved.
  claim if succeeds {
    every n: Serial {
      @is_reserved(n) == (result is some(block) and block.reserved.has(n))
    }
  }

  if finished is some(block) {
    @settle(block)

    // The block was reserved, and no other range has its numbers.
    prove every n in block.reserved.first..block.reserved.end { not (old self).is_spent(n) }
  }

  if @reserved_count() > 0 { fail Refusal.reservation_lost }
  size = sizing.block_size(pace, @untouched_count())
  @reserve(min(size, needed else size))
}

pub fn Ledger.check_block(self, block: Block) {
  claim succeeds == @has_block(block)

  if @ranges.get(block.range_index)?.reserved() != block.reserved { fail Refusal.reservation_lost }
}

// Whether this can be a later state of `earlier`, and not an old copy.
pub fn Ledger.continues(self, earlier: Ledger) -> Bool {
  claim if result { @follows(earlier) }
  claim result
    == (earlier.ranges.size <= @ranges.size
      and every at, was in earlier.ranges { @ranges[at].continues(was) })

  if @ranges.size < earlier.ranges.size { return false }
  for at, was in earlier.ranges {
    if not @ranges[at].continues(was) { return false }
  }

  true
}

// Gives up what a dead issuer had reserved, since any of it may be on a carton.
pub fn Ledger.abandon(edit self) {
  claim every n: Serial {
    @is_spent(n) == ((old self).is_spent(n) or (old self).is_reserved(n))
  }

  // What becomes doubtful is just what was reserved.
  claim every low: Serial {
    every high: Serial {
      @are_abandoned(low, high)
        == ((old self).are_abandoned(low, high) or (old self).are_reserved(low, high))
    }
  }

  claim every range in @ranges { range.settled == range.next }

  // One crash costs no more than the allowance.
  claim @spent_count() - (old self).spent_count() <= old @allowance

  for edit range in @ranges { range.settle(range.reserved()) }
}

// The number to hand out next, or none if it's time for a new block. A scan in the rest of the
// block is of a carton that was labeled elsewhere, and after a kill it would vouch for those below
// it.
pub fn Ledger.next_in(self, block: Block) -> Serial? {
  claim result == if @may_go_on(block, block.next) { block.peek() } else { none }
  claim if @has_block(block) and result is some(number) { @is_supplied(number) }

  if @ranges.get(block.range_index) is some(owner) and owner.is_removed { return none }
  rest = Span { first: block.next, end: block.reserved.end }
  if @ranges.any(range => range.scanned.has_any(rest)) { none } else { block.peek() }
}

pub fn Ledger.record_scans(edit self, scans: [Serial]) {
  claim every n: Serial {
    @is_scanned(n) == ((old self).is_scanned(n) or (scans.has(n) and @is_supplied(n)))
  }

  // Scans never free a number, whatever they suggest.
  claim every n: Serial {
    @is_spent(n) == (old self).is_spent(n) and @is_reserved(n) == (old self).is_reserved(n)
  }

  touched = @touched()
  @withheld.add_all(scans.filter(number => not touched.has(number) and @supplies(number)))
  for edit range in @ranges { range.record_scans(scans) }
}

// Puts on a shipment those of `numbers` that are supplied and scanned, and on no other shipment.
pub fn Ledger.load(edit self, id: Id, numbers: [Serial]) {
  claim if fails { self == old self }
  claim if succeeds {
    every n: Serial {
      @shipments.is_on(id, n)
        == ((old @shipments).is_on(id, n)
          or (numbers.has(n)
            and @is_supplied(n)
            and @is_scanned(n)
            and not (old @shipments).is_elsewhere(id, n)))
    }
  }

  var scanned = numbers.sorted()  // A large batch is looked up much faster in order.
  scanned.retain(number => @supplies(number) and @has_scan(number))
  @shipments.load(id, scanned)
}

// Takes cartons off a shipment, and returns how many. They stay scanned.
pub fn Ledger.unload(edit self, id: Id, numbers: [Serial]) -> Int { @shipments.unload(id, numbers) }

pub fn Ledger.close(edit self, id: Id) { @shipments.close(id) }
