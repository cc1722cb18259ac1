// Hands out one customer's numbers on standard output, from a block that it has saved first.
import error
import io
import tasks
import ./block { Block }
import ./ledger { Allowance, Count, Ledger, Refusal }
import ./numbers { Serial, Span }
import ./sizing { Pace }
import ./store { Snapshot, Store }

// An issuer that waits this long gives back its block, so a crash during a break wastes nothing.
const idle_time = 10s

type Issuer {
  store: Store,
  snapshot: Snapshot,
  block: Block? = none,
  saving: Duration = 0s,  // how long the block took to save
  saved_at: MonotonicTime,
}
  // It never goes on with a ledger that has lost a spent number or a scan that it has read of.
  claim every method { @snapshot.ledger.follows(old @snapshot.ledger) }

// Whether the latest save succeeded, and has this block's reservation.
spec fn is_saved(block: Block) -> Bool {
  last io.update returned _ and last store.encode(saved) returned _ and saved.has_block(block)
}

// Whether any numbers that the issuer holds are in the latest save. If a function hasn't tried to
// save, they're in the reservation that it started with, which is `held`.
spec fn Issuer.is_backed(self, held: Block?) -> Bool {
  if @block is some(block) and not block.reserved.is_empty() {
    is_saved(block)
      or (not has_tried_to_save()
        and held is some(was)
        and was.range_index == block.range_index
        and was.reserved == block.reserved)
  }
}

spec fn has_tried_to_save() -> Bool { io.update called or store.encode called }

// Whether the latest save spent all that it found reserved, and nothing else.
spec fn has_spent_reservations() -> Bool {
  last Store.decode returned was and last store.encode(saved) returned _ and every n: Serial {
    saved.is_spent(n) == (was.is_spent(n) or was.is_reserved(n)) and not saved.is_reserved(n)
  }
}

// Issues `count` numbers, or with no count, one for each line of standard input. If it's
// canceled, it stops between two numbers. Only a bulk run's count may be more than the allowance.
pub fn run(store: Store, count: Int?, is_bulk: Bool) {
  claim never uses Stdout except [deliver]
  claim never uses deliver except [Issuer.hand_out]

  // It takes the lock before it changes the ledger, and first abandons what a dead issuer held.
  claim before Store.change(_, _) { Store.lock_for_issuing returned _ }
  claim before Issuer.serve(_, _) { recover returned _ }

  // No number goes out until its reservation is on the disk.
  claim before deliver(block, _) { is_saved(block) }

  // All that a counted run writes may be lost in a pipe, so it writes no more than is allowed.
  claim before deliver(_, _) {
    count is none
      or is_bulk
      or (last Store.load returned at_start and deliver.calls.size < at_start.allowance)
  }

  // It writes no more than its count.
  claim before deliver(_, _) {
    if count is some(total) { deliver.calls.size < total }
  }

  // Nor do what it has written and what it reserves ever add up to more.
  claim never uses Ledger.reserve except [Ledger.renew]
  claim before Ledger.renew(_, _, _, needed) {
    if count is some(total) { needed is some(most) and deliver.calls.size + most <= total }
  }

  // A count that's too large is refused before anything changes.
  claim before Store.change(_, _) {
    if count is some(total) and not is_bulk {
      last Store.load returned at_start and total <= at_start.allowance
    }
  }

  if count is some(total) and not is_bulk { check_count(total, store.load().allowance) }
  _lock = store.lock_for_issuing()
  recover(store)

  var issuer = Issuer { store, snapshot: store.snapshot(), saved_at: Clock.monotonic() }
  issuer.serve(count) catch e {
    issuer.release()
    fail e
  }

  issuer.release()
}

fn check_count(count: Int, allowance: Allowance) {
  if count > allowance {
    fail error.other(
      "a run of {count} could waste more than the allowance of {allowance}, so it needs --bulk"
    )
  }
}

// The caller has the issuer's lock, so a reservation that's still open has lost its owner.
fn recover(store: Store) {
  claim if succeeds { has_spent_reservations() }

  abandoned = store.change((edit ledger) => {
    open = ledger.ranges.map(range => range.reserved()).filter(span => not span.is_empty())
    ledger.abandon()
    open
  })

  for span in abandoned {
    io.print_error("cartons: the last issuer didn't finish, so {span.label()} is abandoned")
  }
}

fn Issuer.serve(edit self, count: Int?) {
  proved require @block is none
  claim before deliver(block, _) { is_saved(block) }
  claim before deliver(_, _) {
    if count is some(total) { deliver.calls.size < total }
  }

  if count is some(total) {
    for done in 0..total {
      invariant @is_backed(old @block)
      invariant deliver.calls.size <= done

      if not tasks.yield_now() { break }
      @hand_out(needed: total - done)
    }
  } else {
    var requests = io.stdin()
    while @wait_for_request(edit requests) {
      invariant @is_backed(old @block)

      @hand_out(needed: none)
    }
  }
}

// Returns false at the end of the input, or after a cancel.
fn Issuer.wait_for_request(edit self, edit requests: io.Reader) -> Bool {
  while tasks.yield_now() {
    invariant @is_backed(old @block)

    line = tasks.limit_waits(idle_time, () => requests.read_line()) catch e {
      if e.reason is not :busy | :canceled { fail e }
      @release()
      continue
    }

    return line is not none
  }

  false
}

// `needed` is what's left of a counted run, including this number.
fn Issuer.hand_out(edit self, needed: Count?) {
  // No scan from before a number was asked for is of that number, or of a later one in its block,
  // where a kill would leave it vouching for numbers that never went out. Nor had its block's range
  // been removed by then.
  claim before deliver(block, number) {
    (last Store.is_current(_, seen) returned true and seen.ledger.may_go_on(block, number))
      or (last Store.snapshot returned _
        and last Store.decode returned fresh
        and fresh.may_go_on(block, number))
  }

  // The number's block is in the latest save, or it's the one that the issuer came with.
  claim before deliver(block, _) {
    is_saved(block) or (not has_tried_to_save() and old @block == block)
  }

  // It carries on from where the last call stopped, unless it has a new block.
  claim before deliver(_, number) { Issuer.renew returned _ or old @block?.peek() == number }

  claim every deliver(block, _) returned _ { @block == block }

  // It passes no number without writing it.
  claim never uses Block.advance except [deliver]
  claim deliver.calls.size <= 1

  while not tasks.is_canceled() {
    invariant @is_backed(old @block)
    invariant Issuer.renew returned _ or @block == old @block

    if not @store.is_current(@snapshot) { @reload() }
    if edit @block is some(block) and @snapshot.ledger.next_in(block) is some(number) {
      return deliver(edit block, number)
    }

    @renew(needed)
  }
}

// This mustn't buffer, or a kill would lose numbers that the ledger counts as issued. It uses the
// port because `io.write_stdout` doesn't say whether a canceled write got anything out.
fn deliver(edit block: Block, number: Serial) {
  proved require block.peek() == number

  // The block moves past the number unless none of it was written.
  claim block.next == number + 1 or Stdout.write_unbuffered returned :canceled | :timed_out

  // That number is written, once, and stays doubtful unless all of it was.
  claim before Stdout.write_unbuffered(line, _) { line == "{number}\n".bytes }
  claim Stdout.write_unbuffered.calls.size == 1
  claim block.delivered
    == if Stdout.write_unbuffered returned :done { number + 1 } else { old block.delivered }

  // A write that goes wrong is a failure, since a later `confirm` would count its number as issued.
  claim succeeds == (Stdout.write_unbuffered returned :done | :canceled | :timed_out)

  outcome = Stdout.write_unbuffered("{number}\n", more_ms: 2000)
  if outcome is :canceled | :timed_out { return }
  block.advance()
  match outcome {
    :done => block.confirm()
    :failed(reason) => fail io.error("standard output", reason)
    else => fail error.other("{number} may be only partly written")
  }
}

// Fails if the ledger no longer has the block's reservation, or something that it had before.
fn Issuer.reload(edit self) {
  fresh = @store.snapshot()
  if @block is some(block) { fresh.ledger.check_block(block) }
  if not fresh.ledger.continues(@snapshot.ledger) { fail Refusal.went_back }
  @snapshot = fresh
}

// Settles the block, used up or not, and reserves the next, in one save.
fn Issuer.renew(edit self, needed: Count?) {
  // The issuer only gets a block that has been saved.
  claim if @block is some(block) { succeeds and is_saved(block) }
  claim if succeeds {
    @block is some(block) and block.peek() == block.reserved.first
  }

  // That block is the saved one, and nothing in it was spent or scanned.
  claim if @block is some(block) {
    last store.encode(saved) returned _
      and saved.has_block(block)
      and every n in block.reserved.first..block.reserved.end {
        saved.is_supplied(n) and not saved.is_spent(n) and not saved.is_scanned(n)
      }
  }

  // The same save spends all that the last block gave out, and of the rest only what's scanned.
  claim if succeeds and old @block is some(finished) {
    last store.encode(saved) returned _
      and every n in finished.reserved.first..finished.next { saved.is_spent(n) }
      and every n in finished.next..finished.reserved.end {
        saved.is_scanned(n) or not saved.is_spent(n)
      }
  }

  finished = @block.take()
  started = Clock.monotonic()
  pace = Pace {
    cartons: finished?.used_count() else 0,
    packing: started - @saved_at,
    saving: @saving,
  }

  reserved = @store.change((edit ledger) => ledger.renew(finished, pace, needed))
  @block = reserved else fail Refusal.used_up
  @saved_at = Clock.monotonic()
  @saving = @saved_at - started
}

// Gives back the rest of the block. An empty one takes its place, to remember where the ledger
// stood.
fn Issuer.release(edit self) {
  // It keeps nothing that it may have given back, even if the save fails.
  claim if @block is some(block) { block.reserved.is_empty() }
  claim if succeeds and old @block is some(block) and not block.reserved.is_empty() {
    last store.encode(saved) returned _ and every n in block.reserved.first..block.reserved.end {
      saved.is_spent(n) == (n < block.next) and not saved.is_reserved(n)
    }
  }

  block = @block.take() else return
  if not block.reserved.is_empty() { @store.change((edit ledger) => ledger.settle(block)) }
  @block = Block(block.range_index, Span { first: block.next, end: block.next })
}
