// How many numbers to reserve. A larger block saves less often, and loses more in a crash. This
// only proposes a size: the ledger holds it to the customer's allowance.
import ./numbers { Bound }

// A block should last this many times as long as it takes to save.
const packing_per_saving = 100

// One crash should cost at most one part in this many of the numbers that are left.
const parts_of_remainder = 20

// A block may be this many times what the last one gave out, so a short burst can't get a huge one.
const max_growth = 2

// What was measured of the last block. A new issuer has measured nothing.
pub data Pace {
  cartons: Bound = 0,
  packing: Duration = 0s,  // how long those cartons took
  saving: Duration = 0s,   // how long their reservation took to save
}

pub fn block_size(pace: Pace, available: Int) -> Int {
  claim 1 <= result <= max(1, available / 20)
  claim result <= max(1, pace.cartons * 2)

  ceiling = min(pace.cartons * max_growth, available / parts_of_remainder)
  max(1, min(ceiling, size_for_speed(pace) else ceiling))
}

// Returns none if packing was too fast to measure, or for any block to keep up.
fn size_for_speed(pace: Pace) -> Int? {
  if pace.packing <= 0s { return none }
  lifetime = pace.saving * packing_per_saving
  pace.cartons.mul_div(lifetime.micros(), pace.packing.micros(), :ceiling)
}
