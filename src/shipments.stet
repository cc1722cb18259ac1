// Which cartons are on which of a customer's trucks.
import bytes { Bytes }
import ./numbers { Serial }

// An ID as someone typed it, in either case.
pub type TypedId = Text
  where is_id(it),
    "must have 1 to 40 ASCII letters, digits and hyphens, and not begin with a hyphen"

pub type Id = Text where is_id(it) and it == it.upper_ascii()

fn is_id(text: Str) -> Bool {
  1 <= text.size <= 40
    and text[0] != '-'
    and text.bytes.all(byte => byte is 'a'..='z' | 'A'..='Z' | '0'..='9' | '-')
}

pub fn to_id(typed: TypedId) -> Id { Id(typed.upper_ascii()) }

pub type Shipment {
  pub readonly id: Id,
  pub readonly is_closed: Bool,

  // The issuer reads and saves these with every block, and a plain list is much quicker than spans.
  pub readonly cartons: List<Serial>,
}
  // They're in order, and none is there twice.
  claim every i in 1..@cartons.size { @cartons[i - 1] < @cartons[i] }

pub Shipment is Bytes

fn Shipment.new(id: Id) -> Shipment { Shipment { id, is_closed: false, cartons: [] } }

fn Shipment.add(edit self, numbers: [Serial]) {
  @cartons.extend(numbers)
  @cartons.sort()
  @cartons.dedup()
}

// Returns how many of them were aboard.
fn Shipment.remove(edit self, numbers: [Serial]) -> Int {
  leaving = Set.of(numbers)
  before = @cartons.size
  @cartons.retain(number => not leaving.has(number))
  before - @cartons.size
}

// The oldest comes first.
pub type Shipments { pub readonly all: List<Shipment> }

pub Shipments is Bytes

pub const empty = Shipments { all: [] }

pub type Refusal = unknown(Id) | closed(Id)

pub Refusal is Shown {
  fn text(self) -> LogLine {
    match self {
      :unknown(id) => "there's no shipment named {id}"
      :closed(id) => "shipment {id} is closed"
    }
  }
}

pub fn Shipments.find(self, id: Id) -> Size {
  @all.find_where(shipment => shipment.id == id) else fail Refusal.unknown(id)
}

pub fn Shipments.find_open(self, id: Id) -> Size {
  at = @find(id)
  if @all[at].is_closed { fail Refusal.closed(id) }
  at
}

pub fn Shipments.holder_of(self, number: Serial) -> read Shipment? {
  @all.first_where(shipment => shipment.cartons.has(number))
}

// Those of `numbers` that are on a shipment other than `id`.
pub fn Shipments.elsewhere(self, id: Id, numbers: [Serial]) -> Set<Serial> {
  wanted = Set.of(numbers)
  var found = Set<Serial>()
  for shipment in @all {
    if shipment.id != id {
      found.extend(shipment.cartons.filter(number => wanted.has(number)))
    }
  }

  found
}

// Creates the shipment if it's new. A number that's on another one stays there.
pub fn Shipments.load(edit self, id: Id, numbers: [Serial]) {
  if not @all.any(shipment => shipment.id == id) { @all.push(Shipment(id)) }
  at = @find_open(id)
  taken = @elsewhere(id, numbers)
  @all[at].add(numbers.filter(number => not taken.has(number)))
}

pub fn Shipments.unload(edit self, id: Id, numbers: [Serial]) -> Int {
  @all[@find_open(id)].remove(numbers)
}

pub fn Shipments.close(edit self, id: Id) { @all[@find(id)].is_closed = true }
