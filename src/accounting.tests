const whole = Span { first: 1, end: 31 }

fn describe(ledger: Ledger) -> Text {
  pieces = Account(ledger).divide(whole)
  pieces.map(piece => "{piece.numbers.label()} {piece.category.name}").join(", ")
}

// 1-4 are issued, and two crashes have left 5-9 and 10-14.
fn crashed_twice() -> Ledger {
  var ledger = Ledger(6)
  ledger.add_range(whole)
  var block = ledger.reserve(4) else panic("there are numbers left")
  for _ in 0..4 { block.advance() }
  block.confirm()
  ledger.settle(block)
  for _ in 0..2 {
    _ = ledger.reserve(5)
    ledger.abandon()
  }

  ledger
}

test "with no scans, all that a crash left is doubtful" {
  expect describe(crashed_twice()) == "1-4 issued, 5-14 doubtful, 15-30 untouched"
}

test "a scan vouches for the numbers below it, but only in its own block" {
  var ledger = crashed_twice()
  ledger.record_scans([12])
  expect describe(ledger)
    == "1-4 issued, 5-9 doubtful, 10-11 issued, 12 shipped, 13-14 doubtful, 15-30 untouched"
}

test "a scan of an untouched number vouches for nothing else" {
  var ledger = crashed_twice()
  ledger.record_scans([30])
  expect describe(ledger) == "1-4 issued, 5-14 doubtful, 15-29 untouched, 30 shipped"
}

test "an open reservation counts as it does once it's abandoned" (scans: List<u8>) {
  var ledger = crashed_twice()
  _ = ledger.reserve(6)
  ledger.record_scans(scans.map(number => Serial(number % 32)))
  before = describe(ledger)
  ledger.abandon()
  expect describe(ledger) == before
}
