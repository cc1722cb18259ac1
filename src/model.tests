// Compares the ledger and its report with a plain model that keeps a record for every number.
import ./accounting { Account, Category }
import ./ledger { Ledger }
import ./numbers { Serial, Span }
import ./sizing { Pace }

type Few = Int where 1 <= it <= 7
type Number = Int where 0 <= it < 40
type Ending = stop | failed_write | kill
type Event = shift(Shift) | scan(Number)

// The dock records `scans` after the block has been reserved.
data Shift { wanted: Few, scans: List<Number>, cartons: Few, ending: Ending }

data Model {
  printed: Set<Int> = Set(),
  scanned: Set<Int> = Set(),
  lost_blocks: List<List<Int>> = [],
}

fn Model.category(self, number: Int) -> Category {
  if @scanned.has(number) { return :shipped }
  if @lost_blocks.first_where(block => block.has(number)) is some(lost) {
    return if lost.any(n => n > number and @scanned.has(n)) { :issued } else { :doubtful }
  }

  if @printed.has(number) { :issued } else { :untouched }
}

fn scan(edit ledger: Ledger, edit model: Model, number: Number) {
  ledger.record_scans([number])
  model.scanned.add(number)
}

fn work_shift(edit ledger: Ledger, edit model: Model, shift: Shift) {
  var block = ledger.reserve(shift.wanted) else return
  expect not model.scanned.any(number => block.reserved.has(number))
  for number in shift.scans { scan(edit ledger, edit model, number) }
  for carton in 1..=shift.cartons {
    if block.peek() is none { break }
    has_scan_ahead = model.scanned.any(n => block.next <= n < block.reserved.end)
    expect (ledger.next_in(block) is none) == has_scan_ahead
    if has_scan_ahead {
      ledger.settle(block)
      block = ledger.reserve(shift.wanted) else return
    }

    number = ledger.next_in(block) else panic("a new block has no scans")
    block.advance()
    expect model.category(number) == :untouched
    if shift.ending is :failed_write and carton == shift.cartons {
      model.lost_blocks.push([number])
      break
    }

    model.printed.add(number)
    block.confirm()
  }

  if shift.ending is :kill {
    expect block.reserved.size() <= 5
    model.lost_blocks.push(List.filled_by(block.reserved.size(), i => block.reserved.first + i))
    ledger.abandon()
  } else {
    ledger.settle(block)
  }
}

test "the report matches a model of every number" (events: List<Event>) {
  var ledger = Ledger(5), model = Model {}
  ledger.add_range(Span { first: 20, end: 33 })
  ledger.add_range(Span { first: 3, end: 20 })
  for event in events {
    match event {
      :shift(shift) => work_shift(edit ledger, edit model, shift)
      :scan(number) => scan(edit ledger, edit model, number)
    }

    pieces = ledger.ranges.flat_map(range => Account(ledger).divide(range.numbers))
    for n in 0..40 {
      reported = pieces.filter(piece => piece.numbers.has(n)).map(piece => piece.category)
      expected: List<Category> = if 3 <= n < 33 { [model.category(n)] } else { [] }
      expect reported == expected
    }
  }
}

type Position = Int where 0 <= it < 400
type Length = Int where 0 <= it <= 150

// The dock sees a run of numbers, anywhere, and then the line takes a block and uses some of it.
data Round { first_scan: Position, scans: Length, cartons: Few }

test "a fast line's block is a twentieth of the numbers that can still go out" (
  rounds: List<Round>,
) {
  var ledger = Ledger(1000)
  ledger.add_range(Span { first: 200, end: 400 })
  ledger.add_range(Span { first: 0, end: 150 })
  var usable = List.filled_by(200, i => 200 + i) + List.filled_by(150, i => i)
  for round in rounds {
    scans: List<Serial> = List.filled_by(round.scans, i => round.first_scan + i)
    ledger.record_scans(scans)
    usable.retain(number => not scans.has(number))

    reserved = ledger.renew(none, Pace { cartons: 1000 }, needed: none)
    expect reserved?.reserved.first == usable.first()
    var block = copy reserved else return

    // It stops short only at a gap in those numbers.
    share = usable[..max(1, usable.size / 20)]
    expect block.reserved.size() == share.count(n => share.find(n) == n - share[0])

    for _ in 0..min(round.cartons, block.reserved.size()) {
      block.advance()
      block.confirm()
      _ = usable.remove(0)
    }

    ledger.settle(block)
  }
}
