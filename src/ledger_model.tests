// Compares the ledger, its report and the dock with a plain model that has a record for every
// number.
import ./accounting { Account, Category }
import ./dock { Batch }
import ./findings { Findings }
import ./ledger { Ledger }
import ./numbers { Serial, Span }
import ./report
import ./sizing { Pace }

type Few = Int where 1 <= it <= 7
type Number = Int where 0 <= it < 40
type Ending = stop | failed_write | kill
type Event = shift(Shift) | scan(Number) | add(Number, Number) | remove(Few)

// The dock records `scans` after the block has been reserved.
data Shift { wanted: Few, scans: List<Number>, cartons: Few, ending: Ending }

data Model {
  ranges: List<Span> = [],
  printed: Set<Int> = Set(),
  scanned: Set<Int> = Set(),
  withheld: Set<Int> = Set(),  // those that were untouched at their first scan
  lost_blocks: List<List<Int>> = [],
}

fn Model.category(self, number: Int) -> Category {
  if @scanned.has(number) { return :shipped }
  if @lost_blocks.first_where(block => block.has(number)) is some(lost) {
    return if lost.any(n => n > number and @scanned.has(n)) { :issued } else { :doubtful }
  }

  if @printed.has(number) { :issued } else { :untouched }
}

fn numbers_of(span: Span) -> List<Int> { List.filled_by(span.size(), i => span.first + i) }
fn Model.supplies(self, number: Int) -> Bool { @ranges.any(range => range.has(number)) }

fn Model.next(self) -> Int? {
  @ranges.flat_map(numbers_of).first_where(number => @category(number) == :untouched)
}

// A number that an issuer holds isn't untouched, whether or not it has gone out.
fn scan(edit ledger: Ledger, edit model: Model, number: Number, is_held: Bool = false) {
  ledger.record_scans([number])
  if not model.supplies(number) { return }
  if model.category(number) == :untouched and not is_held { model.withheld.add(number) }
  model.scanned.add(number)
}

fn needs_attention(ledger: Ledger, number: Int) -> Bool {
  var batch = Batch.new()
  batch.add_line("{number}")
  Findings(batch, ledger, none).needs_attention()
}

fn add(edit ledger: Ledger, edit model: Model, added: Span) {
  if numbers_of(added).any(number => model.supplies(number)) {
    expect ledger.add_range(added) fails :overlaps(_)
  } else {
    ledger.add_range(added)
    model.ranges.push(added)
  }
}

fn work_shift(edit ledger: Ledger, edit model: Model, shift: Shift) {
  reserved = ledger.reserve(shift.wanted)
  expect reserved?.reserved.first == model.next()
  var block = copy reserved else return
  expect not model.scanned.any(number => block.reserved.has(number))
  for number in shift.scans {
    scan(edit ledger, edit model, number, is_held: block.reserved.has(number))
  }

  for carton in 1..=shift.cartons {
    if block.peek() is none { break }
    has_scan_ahead = model.scanned.any(n => block.next <= n < block.reserved.end)
    expect (ledger.next_in(block) is none) == has_scan_ahead
    if has_scan_ahead {
      ledger.settle(block)
      block = ledger.reserve(shift.wanted) else return
    }

    number = ledger.next_in(block) else panic("a new block has no scans")
    block.advance()
    expect number == model.next()
    if shift.ending is :failed_write and carton == shift.cartons {
      model.lost_blocks.push([number])
      break
    }

    model.printed.add(number)
    block.confirm()
  }

  if shift.ending is :kill {
    expect block.reserved.size() <= 5
    model.lost_blocks.push(numbers_of(block.reserved))
    ledger.abandon()
  } else {
    ledger.settle(block)
  }
}

// The lines that the report should end with.
fn Model.outside(self) -> Text {
  used = numbers_of(Span { first: 0, end: 40 })
    .filter(n => not @supplies(n) and @category(n) != :untouched)
  if used.is_empty() { return "" }

  count = [Category.shipped, :issued, :doubtful].map(kind => used.count(n => @category(n) == kind))
  var text = "  outside the ranges: {count[0]} shipped, {count[1]} issued, {count[2]} doubtful\n"
  for n in used {
    alike = used.filter(other => @category(other) == @category(n))
    if not alike.has(n - 1) { text.add("    {@category(n).name.pad_end(9)} {n}") }
    if not alike.has(n + 1) {
      text.add(if alike.has(n - 1) { "-{n}\n" } else { "\n" })
    }
  }

  text
}

fn Model.trace_number(self, n: Int) -> Text? {
  if @supplies(n) { return "{n}: {@category(n).name}\n" }
  if @category(n) == :untouched { none } else { "{n}: {@category(n).name}, outside the ranges\n" }
}

test "the report and the dock match a model of every number" (events: List<Event>) {
  var ledger = Ledger(5), model = Model {}
  add(edit ledger, edit model, Span { first: 20, end: 33 })
  add(edit ledger, edit model, Span { first: 3, end: 20 })
  for event in events {
    match event {
      :shift(shift) => work_shift(edit ledger, edit model, shift)
      :scan(number) => scan(edit ledger, edit model, number)
      :add(a, b) => add(edit ledger, edit model, Span { first: min(a, b), end: max(a, b) + 1 })
      :remove(at) => if not model.ranges.is_empty() {
        ledger.remove_range(model.ranges.remove(at % model.ranges.size))
      }
    }

    ranges = ledger.ranges.filter(range => not range.is_removed).map(range => range.numbers)
    expect ranges == model.ranges
    pieces = ranges.flat_map(range => Account(ledger).divide(range))
    printed = report.format("acme", ledger, lists_numbers: true)
    expect printed[(printed.find_bytes("  outside") else printed.size)..] == model.outside()
    for n in 0..40 {
      reported = pieces.filter(piece => piece.numbers.has(n)).map(piece => piece.category)
      expected: List<Category> = if model.supplies(n) { [model.category(n)] } else { [] }
      expect reported == expected
      traced: Text? = report.trace_number(ledger, n) catch _ { none }
      expect traced == model.trace_number(n)

      is_wrong = not model.supplies(n) or model.category(n) == :untouched or model.withheld.has(n)
      expect needs_attention(ledger, n) == is_wrong
    }
  }
}

type Position = Int where 0 <= it < 400
type Length = Int where 0 <= it <= 150

// The dock sees a run of numbers, anywhere, and then the line takes a block and uses some of it.
data Round { first_scan: Position, scans: Length, cartons: Few }

test "a fast line's block is a twentieth of the numbers that can still go out" (
  rounds: List<Round>,
) {
  var ledger = Ledger(1000)
  ledger.add_range(Span { first: 200, end: 400 })
  ledger.add_range(Span { first: 0, end: 150 })
  var usable = List.filled_by(200, i => 200 + i) + List.filled_by(150, i => i)
  for round in rounds {
    scans: List<Serial> = List.filled_by(round.scans, i => round.first_scan + i)
    ledger.record_scans(scans)
    usable.retain(number => not scans.has(number))

    reserved = ledger.renew(none, Pace { cartons: 1000 }, needed: none)
    expect reserved?.reserved.first == usable.first()
    var block = copy reserved else return

    // It stops short only at a gap in those numbers.
    share = usable[..max(1, usable.size / 20)]
    expect block.reserved.size() == share.count(n => share.find(n) == n - share[0])

    for _ in 0..min(round.cartons, block.reserved.size()) {
      block.advance()
      block.confirm()
      _ = usable.remove(0)
    }

    ledger.settle(block)
  }
}
