// What the issuer changes and asks: it reserves blocks, and ends their reservations.
part of ledger

// Reserves up to `wanted` numbers from the oldest range that has any left. Whatever is wanted, the
// allowance is the limit.
pub fn Ledger.reserve(edit self, wanted: Int) -> Block? {
  proved require wanted >= 1, @ranges.all(range => range.settled == range.next)
  claim (result is none) == every n: Serial {
    if (old self).is_supplied(n) { (old self).is_spent(n) or (old self).is_scanned(n) }
  }

  claim if result is some(block) { 1 <= block.reserved.size() <= min(wanted, @allowance) }
  claim if result is some(block) {
    every n in block.reserved.first..block.reserved.end {
      @is_reserved(n) and (old self).is_supplied(n) and not (old self).is_spent(n)
    }
  }

  claim if result is some(block) { @has_block(block) and block.next == block.reserved.first }
  claim if result is some(block) {
    every n in block.reserved.first..block.reserved.end { not @is_scanned(n) }
  }

  // It spends nothing but the scanned numbers that it passes over.
  claim every n: Serial {
    if @is_spent(n) { (old self).is_spent(n) or @is_scanned(n) }
  }

  touched = @touched()
  at = try @ranges.find_where(
    range => not range.is_removed and not range.first_run(touched).is_empty()
  )
  @ranges[at].reserve(min(wanted, @allowance), touched)
  Block(at, @ranges[at].reserved())
}

// Ends a block's reservation, and takes back the numbers that never left the issuer.
pub fn Ledger.settle(edit self, block: Block) {
  claim succeeds == (old self).has_block(block)
  claim if succeeds {
    every n: Serial {
      @is_spent(n) == ((old self).is_spent(n) or block.reserved.first <= n < block.next)
    }
  }

  // Of the block itself, just what the issuer passed is spent, and the rest can go out again.
  claim if succeeds {
    every n in block.reserved.first..block.reserved.end {
      @is_spent(n) == (n < block.next) and not @is_reserved(n)
    }
  }

  // What becomes doubtful is just what the issuer passed and didn't confirm.
  claim if succeeds {
    every low: Serial {
      every high: Serial {
        @are_abandoned(low, high)
          == ((old self).are_abandoned(low, high) or block.delivered <= low <= high < block.next)
      }
    }
  }

  claim if succeeds {
    every n: Serial {
      @is_reserved(n) == ((old self).is_reserved(n) and not block.reserved.has(n))
    }
  } else {
    self == old self
  }

  @check_block(block)
  @ranges[block.range_index].settle(block.doubtful())
}

// Settles the block that an issuer has finished with, if it has one, and reserves its next. An
// issuer that knows how many more numbers are `needed` gets no more than that.
pub fn Ledger.renew(edit self, finished: Block?, pace: Pace, needed: Count?) -> Block? {
  claim if succeeds and result is some(block) {
    @has_block(block)
      and block.peek() == block.reserved.first
      and every n in block.reserved.first..block.reserved.end {
        @is_supplied(n) and not @is_spent(n) and not @is_scanned(n)
      }
  }

  claim if succeeds and finished is some(block) {
    every n in block.reserved.first..block.next { @is_spent(n) }
  }

  // The rest of that block can go out again.
  claim if succeeds and finished is some(block) {
    every n in block.next..block.reserved.end { @is_scanned(n) or not @is_spent(n) }
  }

  // It spends only what the finished block passed or the dock has seen, and doubts only the former.
  claim if succeeds {
    every n: Serial {
      if @is_spent(n) and not (old self).is_spent(n) and not @is_scanned(n) {
        finished is some(block) and block.reserved.first <= n < block.next
      }
    }
  }

  claim if succeeds {
    every low: Serial {
      every high: Serial {
        @are_abandoned(low, high)
          == ((old self).are_abandoned(low, high)
            or (finished is some(block) and block.delivered <= low <= high < block.next))
      }
    }
  }

  // It reserves no more than is needed.
  claim if succeeds and result is some(block) and needed is some(most) {
    block.reserved.size() <= most
  }

  // It's only refused if the reservation isn't the issuer's, and only runs out when all is used.
  claim if (old self).reserves_only(finished) { succeeds }
  claim if succeeds and result is none {
    every n: Serial {
      if @is_supplied(n) { @is_spent(n) or @is_scanned(n) }
    }
  }

  // Beforehand, only the finished block was reserved.
  claim if succeeds {
    every n: Serial {
      (old self).is_reserved(n) == (finished is some(block) and block.reserved.has(n))
    }
  }

  // Afterward, only the new block is reserved.
  claim if succeeds {
    every n: Serial {
      @is_reserved(n) == (result is some(block) and block.reserved.has(n))
    }
  }

  if finished is some(block) {
    @settle(block)

    // The block was reserved, and no other range has its numbers.
    prove every n in block.reserved.first..block.reserved.end { not (old self).is_spent(n) }
  }

  if @reserved_count() > 0 { fail Refusal.reservation_lost }
  size = sizing.block_size(pace, @untouched_count())
  @reserve(min(size, needed else size))
}

// Gives up what a dead issuer had reserved, since any of it may be on a carton.
pub fn Ledger.abandon(edit self) {
  claim every n: Serial {
    @is_spent(n) == ((old self).is_spent(n) or (old self).is_reserved(n))
  }

  // What becomes doubtful is just what was reserved.
  claim every low: Serial {
    every high: Serial {
      @are_abandoned(low, high)
        == ((old self).are_abandoned(low, high) or (old self).are_reserved(low, high))
    }
  }

  claim every range in @ranges { range.settled == range.next }

  // One crash costs no more than the allowance.
  claim @spent_count() - (old self).spent_count() <= old @allowance

  for edit range in @ranges { range.settle(range.reserved()) }
}

// The number to hand out next, or none if it's time for a new block. A scan in the rest of the
// block is of a carton that was labeled elsewhere, and after a kill it would vouch for those below
// it.
pub fn Ledger.next_in(self, block: Block) -> Serial? {
  claim result == if @may_go_on(block, block.next) { block.peek() } else { none }
  claim if @has_block(block) and result is some(number) { @is_supplied(number) }

  if @ranges.get(block.range_index) is some(owner) and owner.is_removed { return none }
  rest = Span { first: block.next, end: block.reserved.end }
  if @ranges.any(range => range.scanned.has_any(rest)) { none } else { block.peek() }
}

pub fn Ledger.check_block(self, block: Block) {
  claim succeeds == @has_block(block)

  if @ranges.get(block.range_index)?.reserved() != block.reserved { fail Refusal.reservation_lost }
}

// Whether this can be a later state of `earlier`, and not an old copy.
pub fn Ledger.continues(self, earlier: Ledger) -> Bool {
  claim if result { @follows(earlier) }
  claim result
    == (earlier.ranges.size <= @ranges.size
      and every at, was in earlier.ranges { @ranges[at].continues(was) })

  if @ranges.size < earlier.ranges.size { return false }
  for at, was in earlier.ranges {
    if not @ranges[at].continues(was) { return false }
  }

  true
}

fn Ledger.untouched_count(self) -> Int {
  touched = @touched()
  @ranges.sum(range => {
    if range.is_removed { 0 } else { range.numbers.size() - touched.count_in(range.numbers) }
  })
}
