// Hands out one customer's numbers on standard output, from a block that it has saved first.
import io
import tasks
import ./block { Block }
import ./ledger { Refusal }
import ./numbers { Serial }
import ./sizing { Pace }
import ./store { Store }

// An issuer that waits this long gives back its block, so a crash during a break wastes nothing.
const idle_time = 10s

type Issuer {
  store: Store,
  block: Block? = none,
  saving: Duration = 0s,  // how long the block took to save
  saved_at: MonotonicTime,
}

// Issues `count` numbers, or with no count, one for each line of standard input. If it's
// canceled, it stops between two numbers.
pub fn run(store: Store, count: Int?) {
  _lock = store.lock_for_issuing()
  recover(store)

  var issuer = Issuer { store, saved_at: Clock.monotonic() }
  issuer.serve(count) catch e {
    issuer.release()
    fail e
  }

  issuer.release()
}

// The caller has the issuer's lock, so a reservation that's still open has lost its owner.
fn recover(store: Store) {
  abandoned = store.change((edit ledger) => {
    open = ledger.ranges.map(range => range.reserved()).filter(span => not span.is_empty())
    ledger.abandon()
    open
  })

  for span in abandoned {
    io.print_error("cartons: the last issuer didn't finish, so {span.label()} is abandoned")
  }
}

fn Issuer.serve(edit self, count: Int?) {
  if count is some(total) {
    for _ in 0..total {
      if not tasks.yield_now() { break }
      @hand_out()
    }
  } else {
    var requests = io.stdin()
    while @wait_for_request(edit requests) { @hand_out() }
  }
}

// Returns false at the end of the input, or after a cancel.
fn Issuer.wait_for_request(edit self, edit requests: io.Reader) -> Bool {
  while tasks.yield_now() {
    line = tasks.limit_waits(idle_time, () => requests.read_line()) catch e {
      if e.reason is not :busy | :canceled { fail e }
      @release()
      continue
    }

    return line is not none
  }

  false
}

// If the write fails, part of it may have got through, so the number stays doubtful.
fn Issuer.hand_out(edit self) {
  while not tasks.is_canceled() {
    if edit @block is some(block) and block.draw() is some(number) {
      print_number(number)
      block.confirm()
      return
    }

    @renew()
  }
}

// This mustn't buffer, or a kill would lose numbers that the ledger counts as issued.
fn print_number(number: Serial) { io.write_stdout("{number}\n") }

// Settles the finished block and reserves the next, in one save.
fn Issuer.renew(edit self) {
  // The issuer only gets a block that has been saved.
  claim if @block is not none { succeeds and io.update returned _ }

  finished = @block.take()
  started = Clock.monotonic()
  pace = Pace {
    cartons: finished?.reserved.size() else 0,
    packing: started - @saved_at,
    saving: @saving,
  }

  reserved = @store.change((edit ledger) => {
    if finished is some(block) { ledger.settle(block) }
    if ledger.reserved_count() > 0 { fail Refusal.reservation_lost }
    ledger.reserve(sizing.block_size(pace, ledger.available_count()))
  })

  @block = Block(reserved else fail Refusal.used_up)
  @saved_at = Clock.monotonic()
  @saving = @saved_at - started
}

// Gives back the rest of the block.
fn Issuer.release(edit self) {
  block = @block.take() else return
  @store.change((edit ledger) => ledger.settle(block))
}
