// What the office changes: a customer's ranges, and its allowance.
part of ledger

pub fn Ledger.add_range(edit self, added: Span) {
  require not added.is_empty()
  claim fails == any range in old @ranges {
    not range.is_removed
      and max(range.numbers.first, added.first) < min(range.numbers.end, added.end)
  }

  claim if succeeds { @ranges == old @ranges + [Range(added)] } else { self == old self }
  claim if succeeds {
    every n: Serial {
      @is_supplied(n) == ((old self).is_supplied(n) or added.has(n))
    }
  }

  for range in @ranges {
    if not range.is_removed and range.numbers.overlap(added) is not none {
      fail Refusal.overlaps(range.numbers)
    }
  }

  @ranges.push(Range(added))
}

// What was spent, reserved or scanned in the range still is. Only the issuer knows how much of its
// block has gone out, so it's left to end that reservation.
pub fn Ledger.remove_range(edit self, removed: Span) {
  claim succeeds == any range in old @ranges { not range.is_removed and range.numbers == removed }
  claim if fails { self == old self }
  claim if succeeds {
    every n: Serial {
      @is_supplied(n) == ((old self).is_supplied(n) and not removed.has(n))
    }
  }

  // The other ranges stay as they were, and in their order.
  claim @ranges.size == (old @ranges).size and every at, was in old @ranges {
    (was.numbers == removed and not was.is_removed) or @ranges[at] == was
  }

  at = @ranges.find_where(range => not range.is_removed and range.numbers == removed)
    else fail Refusal.no_range(removed)
  @ranges[at].remove()
}

pub fn Ledger.set_allowance(edit self, allowance: Allowance) {
  claim succeeds == ((old @ranges).sum(range => range.next - range.settled) <= allowance)
  claim @allowance == if succeeds { allowance } else { old @allowance }
  claim @ranges == old @ranges

  if @reserved_count() > allowance { fail Refusal.over_allowance }
  @allowance = allowance
}
