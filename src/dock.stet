// Reads a batch of dock scans, and says what's new or wrong in it.
import error
import ./ledger { Ledger }
import ./numbers { Serial, SpanSet }
import ./report
import ./shipments { Id, Shipment, Shipments }

pub type Batch {
  pub readonly numbers: List<Serial> = [],
  number_lines: List<Serial> = [],  // the line that each of those is on
  unreadable_lines: List<Serial> = [],
  first_unreadable: Line? = none,
  line_count: Size = 0,
}

data Line { position: Serial, text: Text }

pub fn Batch.new() -> Batch { Batch {} }

pub fn Batch.add_line(edit self, line: [u8]) {
  @line_count += 1
  digits = line.trim()
  if digits.is_empty() { return }
  match parse_serial(digits) {
    some(number) => {
      @numbers.push(number)
      @number_lines.push(@line_count)
    }
    none => {
      @unreadable_lines.push(@line_count)
      if @first_unreadable is none {
        @first_unreadable = Line { position: @line_count, text: digits.utf8_lossy() }
      }
    }
  }
}

fn parse_serial(digits: [u8]) -> Serial? { Serial.of(try digits.parse_digits(10)) }

// Records the scans, and loads them if they're for a shipment. Returns the ledger as it was.
pub fn Batch.record(self, edit ledger: Ledger, shipment: Id?) -> Ledger {
  claim if succeeds { result == old ledger }
  claim if shipment is none { succeeds and ledger.shipments == old ledger.shipments }

  // Each of the customer's numbers is scanned, and joins unless another shipment has it.
  claim if succeeds {
    every n in @numbers {
      ledger.is_scanned(n) == ((old ledger).is_supplied(n) or (old ledger).is_scanned(n))
    }
  }

  claim if succeeds and shipment is some(id) {
    every n: Serial {
      ledger.shipments.is_on(id, n)
        == ((old ledger).shipments.is_on(id, n)
          or (@numbers.has(n)
            and (old ledger).is_supplied(n)
            and not (old ledger).shipments.is_elsewhere(id, n)))
    }
  }

  was = copy ledger
  ledger.record_scans(@numbers)
  if shipment is some(id) { ledger.load(id, @numbers) }
  was
}

// Refuses the batch if a line that isn't blank is not a number on this shipment.
fn Batch.check_aboard(self, shipment: Shipment) {
  aboard = Set.of(shipment.cartons)
  var wrong = List<Line>()
  if @first_unreadable is some(line) { wrong.push(line) }
  if @numbers.find_where(number => not aboard.has(number)) is some(at) {
    wrong.push(Line { position: @number_lines[at], text: "{@numbers[at]}" })
  }

  first = wrong.min_by(line => line.position) else return
  fail error.other("line {first.position} isn't a number on shipment {shipment.id}: {first.text}")
}

// Takes all of the batch off a shipment, or none of it. Returns how many cartons came off.
pub fn Batch.unload(self, edit ledger: Ledger, id: Id) -> Int {
  claim if succeeds {
    every n in @numbers { (old ledger).shipments.is_on(id, n) }
  }

  claim if succeeds and (old ledger).has_sound_shipments() {
    every n: Serial {
      ledger.shipments.is_on(id, n) == ((old ledger).shipments.is_on(id, n) and not @numbers.has(n))
    }
  }

  @check_aboard(ledger.shipments.all[ledger.shipments.find_open(id)])
  ledger.unload(id, @numbers)
}

table Finding | heading: Str                                 | is_listed: Bool | needs_attention: Bool {
  ordinary    | "shipped"                                    | false           | false
  reserved    | "shipped from a block that's still reserved" | true            | false
  recovered   | "shipped from abandoned blocks"              | true            | false
  elsewhere   | "already on shipment"                        | true            | true
  known       | "scanned before"                             | true            | false
  repeated    | "repeated in this batch"                     | true            | true
  withheld    | "never issued, and now withheld"             | true            | true
  foreign     | "outside the customer's ranges"              | true            | true
}

fn examine(ledger: Ledger, number: Serial, is_repeat: Bool, is_elsewhere: Bool) -> Finding {
  claim (result == :repeated) == (is_repeat and ledger.is_supplied(number))
  claim (result == :elsewhere) == (is_elsewhere and not is_repeat and ledger.is_supplied(number))
  claim if ends_up_withheld(ledger, number) { result.needs_attention }

  if ledger.range_of(number) is none { return :foreign }
  if is_repeat { return :repeated }
  if is_elsewhere { return :elsewhere }

  // An earlier scan found it untouched, and withheld it.
  if ledger.withheld.has(number) { return :withheld }
  if ledger.has_scan(number) { return :known }

  // If no issuer has come to it, it's untouched now, and this scan is the one that withholds it.
  range = ledger.source_of(number) else return :withheld
  if number >= range.settled { return :reserved }
  if range.abandoned.has(number) { :recovered } else { :ordinary }
}

// Whether a number is withheld already, or is untouched, so that a scan would withhold it.
spec fn ends_up_withheld(ledger: Ledger, n: Int) -> Bool {
  ledger.withheld.holds(n) or ledger.is_untouched(n)
}

pub spec fn has_withheld(scans: [Serial], ledger: Ledger) -> Bool {
  any n in scans { ends_up_withheld(ledger, n) }
}

// Whether one of the customer's numbers is among the scans twice.
pub spec fn has_repeat(scans: [Serial], ledger: Ledger) -> Bool {
  any n in scans { ledger.is_supplied(n) and scans.count_of(n) > 1 }
}

// Whether one of the customer's numbers among the scans is on a shipment other than theirs.
pub spec fn has_elsewhere(scans: [Serial], ledger: Ledger, shipment: Id?) -> Bool {
  shipment is some(id) and any n in scans {
    ledger.is_supplied(n) and ledger.shipments.is_elsewhere(id, n)
  }
}

pub data Summary { text: Text, needs_attention: Bool }

// Compares a batch with the ledger as it was before the batch was recorded.
pub fn Batch.summarize(self, ledger: Ledger, shipment: Id?) -> Summary {
  claim if has_repeat(@numbers, ledger) { result.needs_attention }
  claim if has_elsewhere(@numbers, ledger, shipment) { result.needs_attention }
  claim if has_withheld(@numbers, ledger) { result.needs_attention }

  sorted = @numbers.sorted()
  elsewhere = if shipment is some(id) {
    ledger.shipments.elsewhere(id, sorted)
  } else {
    Set<Serial>()
  }

  var found = Map<Finding, List<Serial>>()
  for at, number in sorted {
    invariant every i in 1..at {
      if sorted[i - 1] == sorted[i] and ledger.is_supplied(sorted[i]) { found.has(:repeated) }
    }

    invariant every n in sorted[..at] {
      if elsewhere.has(n) and ledger.is_supplied(n) {
        found.has(:elsewhere) or found.has(:repeated)
      }
    }

    invariant every n in sorted[..at] {
      if ends_up_withheld(ledger, n) {
        found.has(:withheld) or found.has(:foreign) or found.has(:repeated) or found.has(:elsewhere)
      }
    }

    is_repeat = at > 0 and sorted[at - 1] == number
    finding = examine(ledger, number, is_repeat, is_elsewhere: elsewhere.has(number))
    found.get_or_insert(finding, []).push(number)
  }

  var summary = Summary { text: "{report.counted(sorted.size, "scan")}\n", needs_attention: false }

  for at, finding in Finding.all {
    invariant every listed in Finding.all[..at] {
      if found.has(listed) and listed.needs_attention { summary.needs_attention }
    }

    scans = found.get(finding) else continue
    if finding is :elsewhere {
      summary.text.add(list_elsewhere(ledger.shipments, Set.of(scans)))
    } else {
      details = if finding.is_listed { ": {as_spans(scans)}" } else { "" }
      summary.text.add("  {scans.size} {finding.heading}{details}\n")
    }

    if finding.needs_attention { summary.needs_attention = true }
  }

  if not @unreadable_lines.is_empty() {
    summary.text.add("lines that aren't a number: {as_spans(@unreadable_lines)}\n")
    summary.needs_attention = true
  }

  summary
}

// Gives a line to each shipment that has any of these numbers.
fn list_elsewhere(shipments: Shipments, elsewhere: Set<Serial>) -> Text {
  var text = ""
  for shipment in shipments.all {
    aboard = shipment.cartons.filter(number => elsewhere.has(number))
    if aboard.is_empty() { continue }
    text.add("  {aboard.size} {Finding.elsewhere.heading} {shipment.id}: {as_spans(aboard)}\n")
  }

  text
}

fn as_spans(values: [Serial]) -> Text {
  var set = SpanSet.new()
  set.add_all(values)
  set.spans.map(span => span.label()).join(", ")
}
