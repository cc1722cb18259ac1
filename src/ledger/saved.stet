// How a ledger is saved, and how one from an earlier release is read.
part of ledger

pub Ledger is Bytes {
  is_saved = true
  version = 2

  fn upgrade(take old: LedgerV1) -> Ledger {
    withheld = scanned_ahead(old.ranges)
    Ledger { allowance: old.allowance, ranges: old.ranges, shipments: old.shipments, withheld }
  }
}

// A ledger as releases saved it before it had `withheld`.
type LedgerV1 { allowance: Allowance, ranges: List<Range>, shipments: Shipments = shipments.empty }
  // allow(slow-guard): as in Ledger.
  claim every i in 0..@ranges.size {
    every j in 0..i {
      @ranges[j].is_removed
        or @ranges[i].numbers.end <= @ranges[j].numbers.first
        or @ranges[j].numbers.end <= @ranges[i].numbers.first
    }
  }

  // allow(slow-guard): as in Ledger.
  claim every i, one in @ranges {
    every j, other in @ranges {
      i == j or min(one.next, other.next) <= max(one.settled, other.numbers.first)
    }
  }

  claim @ranges.sum(range => range.next - range.settled) <= @allowance

pub LedgerV1 is Bytes

// Works out which numbers to withhold in a version 1 ledger, which recorded that a number had been
// scanned, but not whether it was untouched at the time.
//
// A scan that's still ahead of where the issuer got to in its range can't have been issued there.
// It may have been in an older range that had the same number, so what those passed is left out
// too. Newer ranges don't matter: the scan came before any of them had the number, so they skip it.
//
// This misses a scan that its range has since skipped, which looks just like an issued carton's.
fn scanned_ahead(ranges: [Range]) -> SpanSet {
  claim never panics

  var passed = List<Span>(), ahead = List<Span>()
  for range in ranges {
    passed.push(range.passed())
    ahead.extend(range.scanned.without(SpanSet.of(copy passed)).spans)
  }

  SpanSet.of(ahead)
}
