// Reads a batch of dock scans, and records it or unloads it.
import error
import ./ledger { Ledger }
import ./numbers { Serial }
import ./shipments { Id, Shipment }

// Where a line is in the input. The first is 1, and blank lines count too.
pub type Position = Size

// The numbers have a list of their own, since the ledger takes them that way, and copying a million
// of them out of records slows a batch down.
pub type Batch {
  pub readonly numbers: List<Serial> = [],
  number_positions: List<Position> = [],
  pub readonly unreadable_positions: List<Position> = [],
  first_unreadable: Text = "",  // A refused unloading quotes only its first wrong line.
  line_count: Size = 0,
}
  claim @number_positions.size == @numbers.size

pub fn Batch.new() -> Batch { Batch {} }

pub fn Batch.add_line(edit self, line: [u8]) {
  @line_count += 1
  digits = line.trim()
  if digits.is_empty() { return }
  if parse_serial(digits) is some(number) {
    @numbers.push(number)
    @number_positions.push(@line_count)
  } else {
    if @unreadable_positions.is_empty() { @first_unreadable = digits.utf8_lossy() }
    @unreadable_positions.push(@line_count)
  }
}

fn parse_serial(digits: [u8]) -> Serial? { Serial.of(try digits.parse_digits(10)) }

// Records the scans, and loads them if they're for a shipment. Returns the ledger as it was.
pub fn Batch.record(self, edit ledger: Ledger, shipment: Id?) -> Ledger {
  claim if succeeds { result == old ledger }
  claim if shipment is none { succeeds and ledger.shipments == old ledger.shipments }

  // Each of the customer's numbers is scanned, and joins unless another shipment has it.
  claim if succeeds {
    every n in @numbers {
      ledger.is_scanned(n) == ((old ledger).is_supplied(n) or (old ledger).is_scanned(n))
    }
  }

  claim if succeeds and shipment is some(id) {
    every n: Serial {
      ledger.shipments.is_on(id, n)
        == ((old ledger).shipments.is_on(id, n)
          or (@numbers.has(n)
            and (old ledger).is_supplied(n)
            and not (old ledger).shipments.is_elsewhere(id, n)))
    }
  }

  was = copy ledger
  ledger.record_scans(@numbers)
  if shipment is some(id) { ledger.load(id, @numbers) }
  was
}

// Refuses the batch if a line that isn't blank is not a number on this shipment.
fn Batch.check_aboard(self, shipment: Shipment) {
  aboard = Set.of(shipment.cartons)
  unreadable = @unreadable_positions.first()
  for at, number in @numbers {
    position = @number_positions[at]
    if unreadable is some(earlier) and earlier < position { break }
    if not aboard.has(number) { fail not_aboard(shipment.id, position, "{number}") }
  }

  if unreadable is some(position) { fail not_aboard(shipment.id, position, @first_unreadable) }
}

fn not_aboard(id: Id, position: Position, line: Str) -> error.Error {
  error.other("line {position} isn't a number on shipment {id}: {line}")
}

// Takes all of the batch off a shipment, or none of it. Returns how many cartons came off.
pub fn Batch.unload(self, edit ledger: Ledger, id: Id) -> Int {
  claim if succeeds {
    every n in @numbers { (old ledger).shipments.is_on(id, n) }
  }

  claim if succeeds and (old ledger).has_sound_shipments() {
    every n: Serial {
      ledger.shipments.is_on(id, n) == ((old ledger).shipments.is_on(id, n) and not @numbers.has(n))
    }
  }

  @check_aboard(ledger.shipments.all[ledger.shipments.find_open(id)])
  ledger.unload(id, @numbers)
}
