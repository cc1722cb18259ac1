// Lays out a customer's report, a batch's summary, and what's on the shipments.
import error
import ./accounting { Account, Category, Piece }
import ./findings { Findings }
import ./ledger { Ledger }
import ./numbers { Serial, Span, SpanSet }
import ./shipments { Id, Shipments }

pub fn format(customer: Str, ledger: Ledger, lists_numbers: Bool) -> Text {
  var text = "{customer}: allowance {ledger.allowance} per crash\n"
  account = Account(ledger)
  for range in ledger.ranges {
    if range.is_removed { continue }
    text.add(format_range(account, range.numbers, lists_numbers))
    text.add(format_held(ledger, range.numbers))
  }

  text.add(format_outside(account, accounting.used_outside(ledger), lists_numbers))
  text
}

fn format_range(account: Account, range: Span, lists_numbers: Bool) -> Text {
  pieces = account.divide(range)
  var text = "  range {range.label()}: {totals(pieces, Category.all)}\n"
  if lists_numbers { text.add(list_pieces(pieces)) }
  text
}

// The block may have been reserved in a removed range that had some of these numbers.
fn format_held(ledger: Ledger, range: Span) -> Text {
  held = ledger.ranges.filter_map(owner => owner.reserved().overlap(range))
  held
    .map(span => "    ({span.label()} is held by an issuer that's running or was killed)\n")
    .join("")
}

fn format_outside(account: Account, used: SpanSet, lists_numbers: Bool) -> Text {
  if used.spans.is_empty() { return "" }
  pieces = used.spans.flat_map(span => account.divide(span))
  var text = "  outside the ranges: {totals(pieces, [:shipped, :issued, :doubtful])}\n"
  if lists_numbers { text.add(list_pieces(pieces)) }
  text
}

fn totals(pieces: [Piece], categories: [Category]) -> Text {
  categories.map(category => "{accounting.total(pieces, category)} {category.name}").join(", ")
}

fn list_pieces(pieces: [Piece]) -> Text {
  var text = ""
  for piece in pieces {
    text.add("    {piece.category.name.pad_end(9)} {piece.numbers.label()}\n")
  }

  text
}

pub fn summary(found: Findings, shipments: Shipments) -> Text {
  var text = "{counted(found.scan_count, "scan")}\n"
  for group in found.groups(shipments) {
    text.add("  {group.scans.size} {group.finding.heading}")
    if group.holder is some(id) { text.add(" {id}") }
    if group.finding.is_listed { text.add(": {as_spans(group.scans)}") }
    text.add("\n")
  }

  if not found.unreadable_positions.is_empty() {
    text.add("lines that aren't a number: {as_spans(found.unreadable_positions)}\n")
  }

  text
}

// Writes carton numbers or lines' positions as in "2-3, 7".
fn as_spans(values: [Int]) -> Text {
  set = SpanSet.of(values.map(value => Span { first: value, end: value + 1 }))
  set.spans.map(span => span.label()).join(", ")
}

pub fn list_shipments(shipments: Shipments) -> Text {
  var text = ""
  for shipment in shipments.all {
    state = if shipment.is_closed { "closed" } else { "open" }
    text.add("{shipment.id}: {counted(shipment.cartons.size, "carton")}, {state}\n")
  }

  text
}

pub fn manifest(shipments: Shipments, id: Id) -> Text {
  var text = ""
  for number in shipments.all[shipments.find(id)].cartons { text.add("{number}\n") }
  text
}

pub fn trace_number(ledger: Ledger, number: Serial) -> Text {
  category = Account(ledger).category_at(number)
  is_outside = not ledger.supplies(number)
  if is_outside and category is :untouched {
    fail error.other("{number} is outside the customer's ranges")
  }

  var text = "{number}: {category.name}"
  if ledger.shipments.holder_of(number) is some(holder) { text.add(", on {holder.id}") }
  if is_outside { text.add(", outside the ranges") }
  "{text}\n"
}

// `with_noun` would put commas in the count.
fn counted(count: Int, noun: Str) -> Text {
  if count == 1 { "1 {noun}" } else { "{count} {noun}s" }
}
