// Says what's new or wrong in a batch of dock scans, and whether that needs anyone's attention.
import ./dock { Batch, Position }
import ./ledger { Ledger }
import ./numbers { Serial }
import ./shipments { Id, Shipments }

// Each scan gets one of these. A summary has them in this order.
pub table Finding | heading: Str                                 | is_listed: Bool | needs_attention: Bool {
  ordinary        | "shipped"                                    | false           | false
  reserved        | "shipped from a block that's still reserved" | true            | false
  recovered       | "shipped from abandoned blocks"              | true            | false
  elsewhere       | "already on shipment"                        | true            | true
  known           | "scanned before"                             | true            | false
  repeated        | "repeated in this batch"                     | true            | true
  withheld        | "never issued, and now withheld"             | true            | true
  foreign         | "outside the customer's ranges"              | true            | true
}

pub type Findings {
  pub readonly scan_count: Size,
  // Each list is in order, and a finding with no scans has none.
  scans: Map<Finding, List<Serial>>,
  pub readonly unreadable_positions: List<Position>,
}

// Compares a batch with the ledger as it was before the batch was recorded.
pub fn Findings.new(batch: Batch, ledger: Ledger, shipment: Id?) -> Findings {
  claim if has_repeat(batch.numbers, ledger) { result.needs_attention() }
  claim if has_elsewhere(batch.numbers, ledger, shipment) { result.needs_attention() }
  claim if has_withheld(batch.numbers, ledger) { result.needs_attention() }

  sorted = batch.numbers.sorted()
  elsewhere = if shipment is some(id) {
    ledger.shipments.elsewhere(id, sorted)
  } else {
    Set<Serial>()
  }

  var scans = Map<Finding, List<Serial>>()
  for at, number in sorted {
    invariant every i in 1..at {
      if sorted[i - 1] == sorted[i] and ledger.is_supplied(sorted[i]) { scans.has(:repeated) }
    }

    invariant every n in sorted[..at] {
      if elsewhere.has(n) and ledger.is_supplied(n) {
        scans.has(:elsewhere) or scans.has(:repeated)
      }
    }

    invariant every n in sorted[..at] {
      if ends_up_withheld(ledger, n) {
        scans.has(:withheld) or scans.has(:foreign) or scans.has(:repeated) or scans.has(:elsewhere)
      }
    }

    is_repeat = at > 0 and sorted[at - 1] == number
    finding = examine(ledger, number, is_repeat, is_elsewhere: elsewhere.has(number))
    scans.get_or_insert(finding, []).push(number)
  }

  Findings { scan_count: sorted.size, scans, unreadable_positions: batch.unreadable_positions }
}

fn examine(ledger: Ledger, number: Serial, is_repeat: Bool, is_elsewhere: Bool) -> Finding {
  claim (result == :repeated) == (is_repeat and ledger.is_supplied(number))
  claim (result == :elsewhere) == (is_elsewhere and not is_repeat and ledger.is_supplied(number))
  claim if ends_up_withheld(ledger, number) { result.needs_attention }

  if not ledger.supplies(number) { return :foreign }
  if is_repeat { return :repeated }
  if is_elsewhere { return :elsewhere }

  // An earlier scan found it untouched, and withheld it.
  if ledger.withheld.has(number) { return :withheld }
  if ledger.has_scan(number) { return :known }

  // If no issuer has come to it, it's untouched now, and this scan is the one that withholds it.
  range = ledger.source_of(number) else return :withheld
  if number >= range.settled { return :reserved }
  if range.abandoned.has(number) { :recovered } else { :ordinary }
}

pub fn Findings.needs_attention(self) -> Bool {
  not @unreadable_positions.is_empty()
    or Finding.all.any(finding => finding.needs_attention and @scans.has(finding))
}

// Scans that share a finding. Those that are elsewhere also share the shipment that has them.
pub data Group { finding: Finding, holder: Id? = none, scans: List<Serial> }

// Puts each scan in one group. The groups are in the order of their findings, and then of their
// shipments.
pub fn Findings.groups(self, shipments: Shipments) -> List<Group> {
  Finding.all.flat_map(finding => {
    scans = @scans.get(finding) else return List<Group>()
    if finding is :elsewhere { by_holder(scans, shipments) } else { [Group { finding, scans }] }
  })
}

fn by_holder(scans: [Serial], shipments: Shipments) -> List<Group> {
  elsewhere = Set.of(scans)
  shipments.all.filter_map(shipment => {
    aboard = shipment.cartons.filter(number => elsewhere.has(number))
    if aboard.is_empty() { return none }
    Group { finding: :elsewhere, holder: shipment.id, scans: aboard }
  })
}

// Whether a number is withheld already, or is untouched, so that a scan would withhold it.
spec fn ends_up_withheld(ledger: Ledger, n: Int) -> Bool {
  ledger.withheld.holds(n) or ledger.is_untouched(n)
}

pub spec fn has_withheld(scans: [Serial], ledger: Ledger) -> Bool {
  any n in scans { ends_up_withheld(ledger, n) }
}

// Whether one of the customer's numbers is among the scans twice.
pub spec fn has_repeat(scans: [Serial], ledger: Ledger) -> Bool {
  any n in scans { ledger.is_supplied(n) and scans.count_of(n) > 1 }
}

// Whether one of the customer's numbers among the scans is on a shipment other than theirs.
pub spec fn has_elsewhere(scans: [Serial], ledger: Ledger, shipment: Id?) -> Bool {
  shipment is some(id) and any n in scans {
    ledger.is_supplied(n) and ledger.shipments.is_elsewhere(id, n)
  }
}
