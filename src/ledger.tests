import ./numbers { Bound }

fn span(first: Bound, end: Bound) -> Span { Span { first, end } }

fn two_ranges() -> Ledger {
  var ledger = Ledger(4)
  ledger.add_range(span(50, 56))
  ledger.add_range(span(10, 12))
  ledger
}

test "a range may touch another, but not overlap it" {
  var ledger = two_ranges()
  overlapping = each(span(55, 60), span(40, 51), span(52, 53), span(40, 60))
  expect ledger.add_range(overlapping) fails :overlaps(_)
  ledger.add_range(span(12, 50))
}

test "ranges are used in the order they came, within the allowance" {
  var ledger = two_ranges()
  for expected in [span(50, 54), span(54, 56), span(10, 12)] {
    expect ledger.reserve(100)?.reserved == expected
    ledger.abandon()
  }

  expect ledger.reserve(1) is none
}

test "a number that was sent but not confirmed is doubtful, and the rest come back" {
  var ledger = two_ranges()
  var block = ledger.reserve(4) else panic("there are numbers left")
  expect block.peek() == 50
  block.advance()
  block.confirm()
  expect block.peek() == 51
  block.advance()
  ledger.settle(block)
  expect ledger.ranges[0].abandoned.spans == [span(51, 52)]
  expect ledger.settle(block) fails :reservation_lost
  expect ledger.reserve(1)?.reserved == span(52, 53)
}

test "the allowance can't go below what's reserved" {
  var ledger = two_ranges()
  _ = ledger.reserve(3)
  expect ledger.set_allowance(2) fails :over_allowance
  ledger.set_allowance(3)
}
