test "numbers that touch are joined, whatever their order" {
  var set = SpanSet.new()
  set.add_all([7, 3, 1, 3, max_serial])
  set.add_all([2])
  expect set.spans.map(span => span.label()).join(" ") == "1-3 7 999999999999999999"
}

test "a pushed span stays apart from its neighbor" {
  var set = SpanSet.new()
  set.push(Span { first: 1, end: 4 })
  set.push(Span { first: 4, end: 6 })
  expect set.span_from(0) == Span { first: 1, end: 4 }
  expect set.span_from(4) == Span { first: 4, end: 6 }
  expect set.span_from(6) is none
}

test "a set has just the numbers that were added" (batches: List<List<u8>>) {
  var set = SpanSet.new()
  for batch in batches { set.add_all(batch.map(number => Serial(number))) }
  for n in 0..=255 { expect set.has(n) == batches.any(batch => batch.has(u8(n))) }
}

test "a gap starts above all the spans that touch" {
  var set = SpanSet.new()
  for first in [1, 3, 7] { set.push(Span { first, end: first + 2 }) }
  expect set.first_gap(Span { first: 2, end: 20 }) == Span { first: 5, end: 7 }
  expect set.first_gap(Span { first: 2, end: 4 }) == Span { first: 4, end: 4 }
  expect set.first_gap(Span { first: 7, end: 20 }) == Span { first: 9, end: 20 }
}

fn between(one: u8, other: u8) -> Span { Span { first: min(one, other), end: max(one, other) } }

test "a count has just the set's numbers that are in bounds" (
  ends: List<(u8, u8)>,
  one: u8,
  other: u8,
) {
  spans = ends.map(((a, b)) => between(a, b))
  bounds = between(one, other)
  numbers = List.filled_by(bounds.size(), i => bounds.first + i)
  expect SpanSet.of(spans).count_in(bounds) == numbers.count(n => spans.any(span => span.has(n)))
}
