// Which cartons are on which of a customer's trucks.
import bytes { Bytes }
import ./numbers { Serial }

// An ID as someone typed it, in either case.
pub type TypedId = Text
  where is_id(it),
    "must have 1 to 40 ASCII letters, digits and hyphens, and not begin with a hyphen"

pub type Id = Text where is_id(it) and it == it.upper_ascii()

fn is_id(text: Str) -> Bool {
  1 <= text.size <= 40
    and text[0] != '-'
    and text.bytes.all(byte => byte is 'a'..='z' | 'A'..='Z' | '0'..='9' | '-')
}

pub fn to_id(typed: TypedId) -> Id { Id(typed.upper_ascii()) }

pub type Shipment {
  pub readonly id: Id,
  pub readonly is_closed: Bool,

  // The issuer reads and saves these with every block, and a plain list is much quicker than spans.
  pub readonly cartons: List<Serial>,
}
  // They're in order, and none is there twice.
  claim every i in 1..@cartons.size { @cartons[i - 1] < @cartons[i] }

pub Shipment is Bytes

fn Shipment.new(id: Id) -> Shipment { Shipment { id, is_closed: false, cartons: [] } }

fn Shipment.add(edit self, numbers: [Serial]) {
  claim every n: Serial { @cartons.has(n) == ((old @cartons).has(n) or numbers.has(n)) }

  @cartons.extend(numbers)
  @cartons.sort()
  @cartons.dedup()
}

// Returns how many of them were aboard.
fn Shipment.remove(edit self, numbers: [Serial]) -> Int {
  claim every n: Serial {
    @cartons.has(n) == ((old @cartons).has(n) and not numbers.has(n))
  }

  leaving = Set.of(numbers)
  before = @cartons.size
  @cartons.retain(number => not leaving.has(number))
  before - @cartons.size
}

// The oldest comes first.
pub type Shipments { pub readonly all: List<Shipment> }
  claim every method { @keeps_closed(old self) }

  // As a claim of the type itself, this would be tested each time that the issuer reads the ledger.
  claim every method {
    if (old self).are_apart() { @are_apart() }
  }

pub Shipments is Bytes

pub const empty = Shipments { all: [] }

pub type Refusal = unknown(Id) | closed(Id)

pub Refusal is Shown {
  fn text(self) -> LogLine {
    match self {
      :unknown(id) => "there's no shipment named {id}"
      :closed(id) => "shipment {id} is closed"
    }
  }
}

pub spec fn Shipments.is_on(self, id: Id, n: Serial) -> Bool {
  any shipment in @all { shipment.id == id and shipment.cartons.has(n) }
}

pub spec fn Shipments.is_elsewhere(self, id: Id, n: Serial) -> Bool {
  any shipment in @all { shipment.id != id and shipment.cartons.has(n) }
}

pub spec fn Shipments.has(self, n: Serial) -> Bool {
  any shipment in @all { shipment.cartons.has(n) }
}

pub spec fn Shipments.is_closed(self, id: Id) -> Bool {
  any shipment in @all { shipment.id == id and shipment.is_closed }
}

// Whether no two shipments share an ID or a number.
pub spec fn Shipments.are_apart(self) -> Bool {
  every i, one in @all {
    every j, other in @all {
      i == j or (one.id != other.id and every n in one.cartons { not other.cartons.has(n) })
    }
  }
}

// Whether each shipment that was closed is still there, just as it was.
pub spec fn Shipments.keeps_closed(self, earlier: Shipments) -> Bool {
  every i, was in earlier.all {
    if was.is_closed { i < @all.size and @all[i] == was }
  }
}

// Whether only the shipment `id` is new or has changed.
spec fn Shipments.keeps_others(self, earlier: Shipments, id: Id) -> Bool {
  earlier.all.size <= @all.size and every i, now in @all {
    if i < earlier.all.size and earlier.all[i].id != id {
      now == earlier.all[i]
    } else {
      now.id == id
    }
  }
}

pub fn Shipments.find(self, id: Id) -> Size {
  @all.find_where(shipment => shipment.id == id) else fail Refusal.unknown(id)
}

pub fn Shipments.find_open(self, id: Id) -> Size {
  @check_open(id)
  @find(id)
}

// Refuses a shipment that's unknown or closed.
pub fn Shipments.check_open(self, id: Id) {
  if @all[@find(id)].is_closed { fail Refusal.closed(id) }
}

// An unknown shipment passes, since its first batch creates it.
pub fn Shipments.check_not_closed(self, id: Id) {
  claim fails == @is_closed(id)

  if @all.any(shipment => shipment.id == id and shipment.is_closed) { fail Refusal.closed(id) }
}

pub fn Shipments.holder_of(self, number: Serial) -> read Shipment? {
  @all.first_where(shipment => shipment.cartons.has(number))
}

// Those of `numbers` that are on a shipment other than `id`.
pub fn Shipments.elsewhere(self, id: Id, numbers: [Serial]) -> Set<Serial> {
  claim every n: Serial { result.has(n) == (numbers.has(n) and @is_elsewhere(id, n)) }

  wanted = Set.of(numbers)
  var found = Set<Serial>()
  for shipment in @all {
    if shipment.id != id {
      found.extend(shipment.cartons.filter(number => wanted.has(number)))
    }
  }

  found
}

// Creates the shipment if it's new. A number that's on another one stays there.
pub fn Shipments.load(edit self, id: Id, numbers: [Serial]) {
  claim if (old self).are_apart() { fails == (old self).is_closed(id) }
  claim if fails { self == old self }
  claim if succeeds {
    every n: Serial {
      @is_on(id, n)
        == ((old self).is_on(id, n) or (numbers.has(n) and not (old self).is_elsewhere(id, n)))
    }
  }

  claim @keeps_others(old self, id)

  if not @all.any(shipment => shipment.id == id) { @all.push(Shipment(id)) }
  at = @find_open(id)
  elsewhere = @elsewhere(id, numbers)
  @all[at].add(numbers.filter(number => not elsewhere.has(number)))
}

pub fn Shipments.unload(edit self, id: Id, numbers: [Serial]) -> Int {
  claim if succeeds and (old self).are_apart() {
    every n: Serial {
      @is_on(id, n) == ((old self).is_on(id, n) and not numbers.has(n))
    }
  }

  claim @keeps_others(old self, id)

  @all[@find_open(id)].remove(numbers)
}

pub fn Shipments.close(edit self, id: Id) {
  claim succeeds == any shipment in old @all { shipment.id == id }
  claim if succeeds { @is_closed(id) }
  claim every n: Serial { @is_on(id, n) == (old self).is_on(id, n) }
  claim @keeps_others(old self, id)

  @all[@find(id)].is_closed = true
}
