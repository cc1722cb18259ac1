fn describe(range: Range) -> Text {
  divide(range).map(piece => "{piece.numbers.label()} {piece.category.name}").join(", ")
}

// 1-4 are issued, and two crashes have left 5-9 and 10-14.
fn crashed_twice() -> Range {
  var range = Range(Span { first: 1, end: 31 })
  range.reserve(4, SpanSet.of(range.touched()))
  range.settle(Span { first: 5, end: 5 })
  for _ in 0..2 {
    range.reserve(5, SpanSet.of(range.touched()))
    range.settle(range.reserved())
  }

  range
}

test "with no scans, all that a crash left is doubtful" {
  expect describe(crashed_twice()) == "1-4 issued, 5-14 doubtful, 15-30 untouched"
}

test "a scan vouches for the numbers below it, but only in its own block" {
  var range = crashed_twice()
  range.record_scans([12])
  expect describe(range)
    == "1-4 issued, 5-9 doubtful, 10-11 issued, 12 shipped, 13-14 doubtful, 15-30 untouched"
}

test "a scan of an untouched number vouches for nothing else" {
  var range = crashed_twice()
  range.record_scans([30])
  expect describe(range) == "1-4 issued, 5-14 doubtful, 15-29 untouched, 30 shipped"
}

test "an open reservation counts as it does once it's abandoned" (scans: List<u8>) {
  var range = crashed_twice()
  range.reserve(6, SpanSet.of(range.touched()))
  range.record_scans(scans.map(number => Serial(number % 32)))
  before = divide(range)
  range.settle(range.reserved())
  expect divide(range) == before
}
