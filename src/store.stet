// Keeps each customer's ledger in DATA/CUSTOMER/ledger, with a checksum at its end.
import bytes
import crc
import error
import file_details
import io
import tasks
import unix
import ./ledger { Allowance, Ledger }

// With capitals, "Acme" and "acme" would have a ledger each, and could issue the same numbers.
pub type Customer = Text
  where is_customer_name(it), "may only have the letters a to z, digits and hyphens"

fn is_customer_name(name: Str) -> Bool {
  not name.is_empty() and name.bytes.all(byte => byte is 'a'..='z' | '0'..='9' | '-')
}

pub type Store { pub readonly customer: Customer, folder: Path }

pub fn Store.new(data: Path, customer: Customer) -> Store {
  Store { customer, folder: "{data}/{customer}" }
}

// Includes any customer whose ledger can't be looked up, so that loading it says what's wrong.
pub fn Store.list(data: Path) -> List<Store> {
  var stores = List<Store>()
  for name in io.list_names(data) {
    store = Store(data, Customer.of(name) else continue)
    may_have_ledger = io.exists(store.path()) catch _ { true }
    if may_have_ledger { stores.push(store) }
  }

  stores
}

fn Store.path(self) -> Path { "{@folder}/ledger" }

// A save makes a new file, so an open one stays as it was however slowly it's read. `io.read` would
// start over at each save, and in the end give up.
fn Store.open(self) -> io.File {
  io.open(@path()) catch io.Error { reason: :missing, .. } { fail @unknown() }
}

pub fn Store.load(self) -> Ledger { @decode(@open().read_all()) }

// A ledger as it was read. Its file is kept open so that no later one can get the same inode.
pub type Snapshot { pub readonly ledger: Ledger, file: io.File, identity: unix.Metadata }

pub fn Store.snapshot(self) -> Snapshot {
  claim if succeeds {
    last Store.decode returned ledger and result.ledger == ledger
  }

  file = @open()
  Snapshot { ledger: @decode(file.read_all()), identity: file_details.metadata_of(file), file }
}

// Every save makes a new file, so one stat tells whether there has been a save since. The size and
// the time are for a file that someone has copied over it.
pub fn Store.is_current(self, snapshot: Snapshot) -> Bool {
  was = snapshot.identity
  file_details.metadata(@path(), follow: true) is some(now)
    and now.is_same_file(was)
    and now.size == was.size
    and now.changed == was.changed
}

// Gives the customer an empty ledger, unless it has one already.
pub fn Store.create(self, allowance: Allowance) {
  io.make_folders(@folder)
  io.update(@path(), saved => {
    claim if saved is some(kept) { result == kept }

    if saved is some(kept) { copy kept } else { encode(Ledger(allowance)) }
  })
}

// Changes the ledger while other processes wait their turn. The file is replaced as a whole, and
// has been synced when this returns. A signal doesn't cancel it, since a save that stopped partway
// would leave a whole block in doubt.
pub fn Store.change<R: Copy + Equal, E>(self, apply: readonly fn(edit Ledger) -> R fails E) -> R {
  // No command's save frees a spent number or forgets a scan, even by replacing the whole ledger.
  claim before encode(now) { last Store.decode returned was and now.follows(was) }

  // Nor does one stop withholding a number, or scan an untouched one without withholding it.
  claim before encode(now) {
    last Store.decode returned was and now.has_withheld_since(was)
  }

  // Nor does one change a closed shipment, or put a number on two, or on one without its scan.
  claim before encode(now) {
    last Store.decode returned was
      and now.shipments.keeps_closed(was.shipments)
      and (now.has_sound_shipments() or not was.has_sound_shipments())
  }

  // The answer and the saved ledger come from the same try, since `io.update` may make several.
  claim if succeeds {
    last io.update returned _
      and last Store.decode returned was
      and last encode(now) returned _
      and applied(was, apply) returns (changed, answer)
      and changed == now
      and answer == result
  }

  var outcome: R? = none
  tasks.uncanceled(forever, () => io.update(@path(), saved => {
    // It starts from what's on the disk during its turn, and not from an earlier read.
    claim before Store.decode(_, contents) { saved is some(current) and contents == current }
    claim if succeeds { last encode returned encoded and result == encoded }

    (ledger, answer) = applied(@decode(saved else fail @unknown()), apply)
    outcome = some(answer)
    encode(ledger)
  })) catch io.Error { reason: :missing, .. } {
    fail @unknown()
  }

  outcome else panic("an update that succeeds has applied the change")
}

// A claim can call this, where it can't call `apply`, which edits its argument.
fn applied<R, E>(take ledger: Ledger, apply: readonly fn(edit Ledger) -> R fails E) -> (Ledger, R) {
  outcome = apply(edit ledger)
  (ledger, outcome)
}

// Keeps out other issuers. The kernel lets go of the lock however its holder ends, and the short
// wait is for one that has only just been killed.
pub fn Store.lock_for_issuing(self) -> io.Lock {
  io.lock("{@folder}/", 1s) catch e {
    if e.reason is :missing { fail @unknown() }
    if e.reason is :busy {
      fail error.other("another issuer is running for {@customer}")
    }

    fail e
  }
}

fn encode(ledger: Ledger) -> List<u8> {
  var saved = bytes.encode(ledger)
  saved.put_le32(crc.crc32(0, saved))
  saved
}

// One flipped bit could lower a mark, so a damaged ledger is never used.
fn Store.decode(self, saved: [u8]) -> Ledger {
  end = saved.size - 4
  if end > 0 and saved.le32(end) == crc.crc32(0, saved[..end]) {
    if bytes.try_decode<Ledger>(saved[..end]) is some(ledger) { return ledger }
  }

  fail error.other("the ledger of {@customer} is damaged, so it can't say which numbers are safe")
}

// What's saved is what the next command finds.
pub proof fn reads_back(store: Store, ledger: Ledger) {
  claim store.decode(encode(ledger)) == ledger
}

fn Store.unknown(self) -> error.Error { error.other("there's no customer named {@customer}") }
