// Everything that can happen to one customer, in any order. The program doesn't run this. It drives
// the real Ledger and Block as the commands do, and remembers what really went out. History's
// claims hold at the start and after each event, so they hold for a history of any length.
//
// Saves take turns and are all or nothing, so each is one event. A save that fails or is cut off is
// a `crash`, either before that event or after it. history.tests checks that the program agrees.
import ./accounting { Account, Piece }
import ./block { Block }
import ./ledger { Allowance, Count, Ledger }
import ./numbers { Serial, Span }
import ./range { Range }
import ./shipments { Id }
import ./sizing { Pace }

// The numbers that one crash or failed write put at risk, and the allowance at that time.
pub data Loss { numbers: Span, allowance: Allowance }

pub type History {
  pub readonly ledger: Ledger,              // what's on the disk
  pub readonly block: Block? = none,        // what the issuer has in memory
  pub readonly sent: List<Serial> = [],     // each number that was written, even in part
  pub readonly printed: List<Serial> = [],  // those that were written whole
  pub readonly shipped: List<Serial> = [],  // the customer's numbers that the dock has scanned
  pub readonly losses: List<Loss> = [],

  // A stray is a number in a reserved or abandoned block that its issuer hadn't sent.
  pub readonly has_stray_scan: ProofOnly<Bool> = proof_only(false),
}
  // No number is issued twice.
  claim every i in 0..@sent.size {
    every j in 0..i { @sent[i] != @sent[j] }
  }

  // Each was saved first, and no issuer can come to it again.
  claim every n in @sent {
    @ledger.is_spent(n) or (@ledger.is_reserved(n) and not is_ahead(@block, n))
  }

  claim every n in @printed { @sent.has(n) }
  claim every n: Serial { @ledger.is_scanned(n) == @shipped.has(n) }
  claim if @block is some(block) { @ledger.has_block(block) }

  // Nothing that went out is forgotten, and no number goes out once it's recorded as scanned.
  claim every method {
    (old @sent).is_prefix_of(@sent)
      and every i in (old @sent).size..@sent.size { not (old @ledger).is_scanned(@sent[i]) }
  }

  // Each number is in one of the customer's ranges when it goes out.
  claim every method {
    every i in (old @sent).size..@sent.size { (old @ledger).is_supplied(@sent[i]) }
  }

  // Only a crash or a failed write wastes a number, and each wastes no more than the allowance.
  claim every n: Serial {
    if @ledger.is_spent(n) {
      @printed.has(n) or @ledger.is_scanned(n) or is_lost(@losses, n)
    }
  }
  claim every loss in @losses { loss.numbers.size() <= loss.allowance }
  claim every method except [crash, recover, fail_write] { @losses == old @losses }
  claim every method {
    @losses == old @losses or any loss in @losses {
      @losses == old @losses + [loss] and loss.allowance == old @ledger.allowance
    }
  }

  // What's reserved is the running issuer's, or else a crash has lost it.
  claim every n: Serial {
    if @ledger.is_reserved(n) { is_held(@block, n) or is_lost(@losses, n) }
  }

  // The issuer passes a number only by printing it.
  claim if @block is some(block) {
    block.delivered == block.next
      and every n in block.reserved.first..block.next { @printed.has(n) }
  }

  // All that's in doubt was lost, and all else that's spent went out.
  claim every n: Serial {
    if @ledger.is_spent(n) and not @ledger.is_scanned(n) {
      if @ledger.are_abandoned(n, n) { is_lost(@losses, n) } else { @printed.has(n) }
    }
  }

  // A block goes out in order, which is why a scan vouches for the numbers below it.
  claim every high in @sent {
    every low: Serial {
      if low < high and share_block(@ledger, low, high) {
        @printed.has(low) or @ledger.is_scanned(low)
      }
    }
  }

  // No scan from before a block was reserved ends up inside it.
  claim @has_stray_scan or every n: Serial {
    if @ledger.is_scanned(n) and share_block(@ledger, n, n) { @sent.has(n) }
  }

  // A withheld number was never issued, and never will be.
  claim every n: Serial {
    if @ledger.withheld.holds(n) { @ledger.is_scanned(n) and not @sent.has(n) }
  }

  // No number is on two shipments or on one without its scan, and a closed shipment never changes.
  claim @ledger.has_sound_shipments()
  claim every method { @ledger.shipments.keeps_closed(old @ledger.shipments) }

spec fn is_ahead(block: Block?, n: Int) -> Bool {
  block is some(held) and held.next <= n < held.reserved.end
}

spec fn is_held(block: Block?, n: Int) -> Bool {
  block is some(held) and held.reserved.first <= n < held.reserved.end
}

spec fn is_lost(losses: [Loss], n: Int) -> Bool {
  any loss in losses { loss.numbers.first <= n < loss.numbers.end }
}

spec fn share_block(ledger: Ledger, low: Int, high: Int) -> Bool {
  ledger.are_reserved(low, high) or ledger.are_abandoned(low, high)
}

spec fn has_same_categories(was: Ledger, now: Ledger) -> Bool {
  every n: Serial {
    accounting.category_of(now, n) == accounting.category_of(was, n)
  }
}

pub fn History.new(allowance: Allowance) -> History { History { ledger: Ledger(allowance) } }

pub fn History.add_range(edit self, added: Span) {
  claim has_same_categories(old @ledger, @ledger)

  if not added.is_empty() { @ledger.add_range(added) }
}

pub fn History.remove_range(edit self, removed: Span) {
  claim has_same_categories(old @ledger, @ledger)

  @ledger.remove_range(removed)
}

pub fn History.set_allowance(edit self, allowance: Allowance) { @ledger.set_allowance(allowance) }

pub fn History.scan(edit self, numbers: [Serial]) {
  @has_stray_scan = proof_only(
    @has_stray_scan or any n in numbers { share_block(@ledger, n, n) and not @sent.has(n) }
  )
  @shipped.append(numbers.filter(n => @ledger.ranges.any(range => range.supplies(n))))
  @ledger.record_scans(numbers)
}

// A batch for a shipment is this and a `scan` just before it, in one save.
pub fn History.load(edit self, id: Id, numbers: [Serial]) { @ledger.load(id, numbers) }

pub fn History.unload(edit self, id: Id, numbers: [Serial]) { _ = @ledger.unload(id, numbers) }
pub fn History.close(edit self, id: Id) { @ledger.close(id) }

// A kill, a power cut or a failure ends the issuer, and its block is forgotten.
pub fn History.crash(edit self) {
  block = @block.take() else return
  @losses.push(Loss { numbers: block.reserved, allowance: @ledger.allowance })
}

// An issuer starts. It has the lock, so any other has ended.
pub fn History.recover(edit self) {
  @crash()
  @ledger.abandon()
}

pub fn History.renew(edit self, pace: Pace, needed: Count?) {
  var ledger = copy @ledger
  @block = ledger.renew(@block, pace, needed)

  // Nothing in the new block has gone out, so it's in order so far.
  prove every n in @sent { ledger.is_spent(n) and not ledger.is_reserved(n) }

  // A finished block adds no doubt, since all that it passed was printed.
  prove every n: Serial {
    if ledger.are_abandoned(n, n) and not @ledger.is_scanned(n) { @ledger.are_abandoned(n, n) }
  }

  prove every n: Serial {
    if @ledger.are_abandoned(n, n) { @ledger.is_spent(n) }
  }

  prove every n: Serial { ledger.is_scanned(n) == @ledger.is_scanned(n) }
  @ledger = ledger
}

// The issuer stops cleanly, or is idle.
pub fn History.release(edit self) {
  block = @block else return
  @ledger.settle(block)
  @block = Block(block.range_index, Span { first: block.next, end: block.next })
}

// The issuer writes its next number, unless it needs a new block. A scan that's recorded during the
// write counts as coming after it.
pub fn History.hand_out(edit self) {
  claim if old @block is some(block) and @ledger.next_in(block) is some(number) {
    @sent == old @sent + [number]
  } else {
    @sent == old @sent
  }

  if edit @block is some(block) and @ledger.next_in(block) is some(number) {
    block.advance()
    @sent.push(number)
    @printed.push(number)
    block.confirm()
  }
}

// A write fails, perhaps partway. The issuer stops, and gives back the rest if it still can.
pub fn History.fail_write(edit self, can_save: Bool) {
  var block = copy @block else return
  number = @ledger.next_in(block) else return
  block.advance()
  if can_save { @ledger.settle(block) }
  @sent.push(number)
  numbers = if can_save { Span { first: number, end: number + 1 } } else { block.reserved }
  @losses.push(Loss { numbers, allowance: @ledger.allowance })
  @block = none
}

// The report is true of what happened.
pub proof fn report_is_true(history: History, range: Range, piece: Piece, n: Serial) {
  require history.ledger.ranges.has(range)
  require Account(history.ledger).divide(range.numbers).has(piece), piece.numbers.has(n)
  claim (piece.category == :shipped) == history.shipped.has(n)
  claim if history.ledger.shipments.has(n) { piece.category == :shipped }
  claim if piece.category == :issued { history.printed.has(n) or history.has_stray_scan }
  claim if piece.category == :doubtful { is_held(history.block, n) or is_lost(history.losses, n) }
  claim if piece.category == :untouched { not history.sent.has(n) }

  prove accounting.category_of(history.ledger, n) == piece.category

  if piece.category == :issued { issued_is_vouched_for(history.ledger, n) }
}

// Two trucks never have the same carton, and each that's on a truck is shipped in the report.
pub proof fn trucks_share_no_carton(history: History, one: Id, other: Id, n: Serial) {
  require history.ledger.shipments.is_on(one, n)
  claim one == other or not history.ledger.shipments.is_on(other, n)
  claim history.ledger.is_supplied(n) or accounting.used_outside(history.ledger).holds(n)
  claim accounting.category_of(history.ledger, n) == :shipped
}

// A number counts as issued if it was never in doubt, or there's a scan above it in its block.
proof fn issued_is_vouched_for(ledger: Ledger, n: Serial) {
  require accounting.category_of(ledger, n) == :issued
  claim (ledger.is_spent(n) and not ledger.are_abandoned(n, n)) or any high: Serial {
    n < high and ledger.is_scanned(high) and share_block(ledger, n, high)
  }
}
