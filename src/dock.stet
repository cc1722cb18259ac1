// Reads a batch of dock scans, and records it or unloads it.
import error
import ./ledger { Ledger }
import ./numbers { Serial }
import ./shipments { Id, Shipment }

pub type Batch {
  pub readonly numbers: List<Serial> = [],
  number_lines: List<Serial> = [],  // the line that each of those is on
  pub readonly unreadable_lines: List<Serial> = [],
  first_unreadable: Line? = none,
  line_count: Size = 0,
}

data Line { position: Serial, text: Text }

pub fn Batch.new() -> Batch { Batch {} }

pub fn Batch.add_line(edit self, line: [u8]) {
  @line_count += 1
  digits = line.trim()
  if digits.is_empty() { return }
  match parse_serial(digits) {
    some(number) => {
      @numbers.push(number)
      @number_lines.push(@line_count)
    }
    none => {
      @unreadable_lines.push(@line_count)
      if @first_unreadable is none {
        @first_unreadable = Line { position: @line_count, text: digits.utf8_lossy() }
      }
    }
  }
}

fn parse_serial(digits: [u8]) -> Serial? { Serial.of(try digits.parse_digits(10)) }

// Records the scans, and loads them if they're for a shipment. Returns the ledger as it was.
pub fn Batch.record(self, edit ledger: Ledger, shipment: Id?) -> Ledger {
  claim if succeeds { result == old ledger }
  claim if shipment is none { succeeds and ledger.shipments == old ledger.shipments }

  // Each of the customer's numbers is scanned, and joins unless another shipment has it.
  claim if succeeds {
    every n in @numbers {
      ledger.is_scanned(n) == ((old ledger).is_supplied(n) or (old ledger).is_scanned(n))
    }
  }

  claim if succeeds and shipment is some(id) {
    every n: Serial {
      ledger.shipments.is_on(id, n)
        == ((old ledger).shipments.is_on(id, n)
          or (@numbers.has(n)
            and (old ledger).is_supplied(n)
            and not (old ledger).shipments.is_elsewhere(id, n)))
    }
  }

  was = copy ledger
  ledger.record_scans(@numbers)
  if shipment is some(id) { ledger.load(id, @numbers) }
  was
}

// Refuses the batch if a line that isn't blank is not a number on this shipment.
fn Batch.check_aboard(self, shipment: Shipment) {
  aboard = Set.of(shipment.cartons)
  var wrong = List<Line>()
  if @first_unreadable is some(line) { wrong.push(line) }
  if @numbers.find_where(number => not aboard.has(number)) is some(at) {
    wrong.push(Line { position: @number_lines[at], text: "{@numbers[at]}" })
  }

  first = wrong.min_by(line => line.position) else return
  fail error.other("line {first.position} isn't a number on shipment {shipment.id}: {first.text}")
}

// Takes all of the batch off a shipment, or none of it. Returns how many cartons came off.
pub fn Batch.unload(self, edit ledger: Ledger, id: Id) -> Int {
  claim if succeeds {
    every n in @numbers { (old ledger).shipments.is_on(id, n) }
  }

  claim if succeeds and (old ledger).has_sound_shipments() {
    every n: Serial {
      ledger.shipments.is_on(id, n) == ((old ledger).shipments.is_on(id, n) and not @numbers.has(n))
    }
  }

  @check_aboard(ledger.shipments.all[ledger.shipments.find_open(id)])
  ledger.unload(id, @numbers)
}
