fn span(first: Bound, end: Bound) -> Span { Span { first, end } }

test "a reservation starts above one that was abandoned, and stops at the range's end" {
  var range = Range(span(10, 20))
  range.reserve(6, SpanSet.of(range.touched()))
  range.settle(range.reserved())
  range.reserve(6, SpanSet.of(range.touched()))
  expect range.reserved() == span(16, 20)
  expect range.abandoned.spans == [span(10, 16)]
}

test "numbers that certainly weren't handed out are reserved again" {
  var range = Range(span(10, 20))
  range.reserve(6, SpanSet.of(range.touched()))
  range.settle(span(12, 12))
  range.reserve(2, SpanSet.of(range.touched()))
  expect range.reserved() == span(12, 14)
  expect range.abandoned.spans.is_empty()
}

test "a reservation starts above numbers that the dock has seen" {
  var range = Range(span(10, 20))
  range.record_scans([11, 9, 10, 20])
  range.reserve(2, SpanSet.of(range.touched()))
  expect range.reserved() == span(12, 14)
  expect range.scanned.spans == [span(10, 12)]
}

test "a reservation stops below a number that the dock has seen" {
  var range = Range(span(10, 20))
  range.record_scans([13, 19])
  for expected in [span(10, 13), span(14, 19), span(20, 20)] {
    range.reserve(6, SpanSet.of(range.touched()))
    expect range.reserved() == expected
    range.settle(range.reserved())
  }
}

test "a reservation goes around numbers that were used in another range" {
  var range = Range(span(10, 20))
  for expected in [span(12, 15), span(17, 20), span(20, 20)] {
    range.reserve(6, SpanSet.of(range.touched() + [span(5, 12), span(15, 17)]))
    expect range.reserved() == expected
    range.settle(range.reserved())
  }
}
