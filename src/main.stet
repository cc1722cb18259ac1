// The command line of `cartons`.
import cli
import error
import io
import sockets
import ./dock { Batch }
import ./findings { Findings }
import ./issuer
import ./ledger { Allowance, Ledger }
import ./numbers { Serial, Span }
import ./report
import ./shipments { Id, TypedId, to_id }
import ./store { Customer, Store }

// There's no other way to write a ledger.
claim never uses files except [files.read, Store.change, Store.create, Store.lock_for_issuing]

// No other command opens or ends a reservation.
claim never uses Ledger.reserve except [issuer.run]
claim never uses Ledger.settle except [issuer.run]
claim never uses Ledger.abandon except [issuer.run]

// Nor can one drop a reservation by starting the ledger over.
claim never uses Ledger.new except [Store.create]

// Issues carton numbers from customers' ranges, and never the same one twice.
data Options {
  data: cli.File,  // the folder that holds the ledgers
  command: Command,
}

type Command =
  | customer(name: Customer, Terms)  // register a customer, or change its allowance
  // add a range that the customer has supplied
  | add(customer: Customer, first: Serial, last: Serial)
  // take off a range that was added by mistake
  | remove(customer: Customer, first: Serial, last: Serial)
  | issue(customer: Customer, IssueOptions)  // print a number for each line of input
  // record dock scans, one number on each line
  | scan(customer: Customer, file: cli.File?, ScanOptions)
  // take cartons off a shipment, one number on each line
  | unload(customer: Customer, id: TypedId, file: cli.File?)
  | close(customer: Customer, id: TypedId)      // seal a shipment when its truck leaves
  | shipments(customer: Customer)               // list the shipments, oldest first
  | manifest(customer: Customer, id: TypedId)   // print a shipment's numbers
  | trace(customer: Customer, number: Serial)   // print a number's category and shipment
  | report(customer: Customer?, ReportOptions)  // account for every number

data Terms {
  allowance: Allowance,  // how many numbers one crash may waste
}

data IssueOptions {
  count: Size?,  // print this many, and read no input
  bulk: Bool,    // let the count be more than the allowance, at your own risk
} where count is not none or not bulk, "--bulk needs -n"

data ScanOptions {
  shipment: TypedId?,  // put the cartons on this shipment
  check: Bool,         // say what recording would do, and change nothing
}

data ReportOptions {
  numbers: Bool,  // list the numbers in each category
}

Options is cli.Cli { data as "-d --data FOLDER", command as "COMMAND" }
IssueOptions is cli.Cli { count as "-n --count" }
ScanOptions is cli.Cli { shipment as "--shipment ID" }

fn set_terms(store: Store, terms: Terms) {
  store.create(terms.allowance)
  store.change((edit ledger) => ledger.set_allowance(terms.allowance))
}

fn to_span(first: Serial, last: Serial) -> Span {
  if last < first {
    fail error.other("the range's last number is below its first")
  }

  Span { first, end: last + 1 }
}

fn add_range(store: Store, first: Serial, last: Serial) {
  added = to_span(first, last)
  store.change((edit ledger) => ledger.add_range(added))
}

fn remove_range(store: Store, first: Serial, last: Serial) {
  removed = to_span(first, last)
  store.change((edit ledger) => ledger.remove_range(removed))
}

// A request to stop lets the issuer give back its block before the signal ends the process.
fn issue(store: Store, options: IssueOptions) {
  (_, received) = sockets.until_signal(
    [:int, :term, :hup],
    30s,
    () => issuer.run(store, options.count, options.bulk),
  )
  if received is some(signal) { Signals.exit_with_signal(signal) }
}

// The input may be a hand scanner, so callers first refuse what they can, before any carton has
// been scanned. That takes no lock, and the ledger may have changed by the time that this returns.
fn read_batch(take input: io.Reader) -> Batch {
  var batch = Batch.new()
  input.each_line(line => batch.add_line(line))
  batch
}

// Refuses an unknown customer, a damaged ledger or a closed shipment.
fn check_can_scan(store: Store, shipment: Id?) {
  ledger = store.load()
  if shipment is some(id) { ledger.shipments.check_not_closed(id) }
}

// The summary is made after the save, so that a running issuer doesn't have to wait for it.
fn scan(store: Store, file: Path?, options: ScanOptions) -> u8 {
  // A batch never exits with 0 if it has one of the customer's numbers twice, one that's withheld
  // by this scan or an earlier one, or one that's on a shipment other than its own.
  claim if succeeds and result == 0 {
    last Store.decode returned ledger
      and last Findings.new(scans, _, _) returned _
      and not findings.has_repeat(scans.numbers, ledger)
      and not findings.has_withheld(scans.numbers, ledger)
      and if options.shipment is some(typed) {
        not findings.has_elsewhere(scans.numbers, ledger, to_id(typed))
      }
  }

  // A check changes nothing, and a batch's scans and its loading share one save.
  claim Store.change.calls.size <= if options.check { 0 } else { 1 }

  shipment = options.shipment.map(typed => to_id(typed))
  input = io.reader_or_stdin(file)
  check_can_scan(store, shipment)
  batch = read_batch(input)

  before = if options.check {
    var unsaved = store.load()
    batch.record(edit unsaved, shipment)
  } else {
    store.change((edit ledger) => batch.record(edit ledger, shipment))
  }

  found = Findings(batch, before, shipment)
  print(report.summary(found, before.shipments))
  if options.check { print("nothing was recorded\n") }
  if found.needs_attention() { 3 } else { 0 }
}

fn unload(store: Store, id: Id, file: Path?) {
  claim Store.change.calls.size <= 1

  input = io.reader_or_stdin(file)
  store.load().shipments.check_open(id)
  batch = read_batch(input)
  count = store.change((edit ledger) => batch.unload(edit ledger, id))
  print("{count} unloaded\n")
}

fn close(store: Store, id: Id) { store.change((edit ledger) => ledger.close(id)) }

fn print_shipments(store: Store) { print(report.list_shipments(store.load().shipments)) }
fn print_manifest(store: Store, id: Id) { print(report.manifest(store.load().shipments, id)) }
fn print_trace(store: Store, number: Serial) { print(report.trace_number(store.load(), number)) }

// A ledger that can't be read doesn't keep the others out of the report.
fn print_reports(stores: [Store], options: ReportOptions) -> u8 {
  var exit_code: u8 = 0
  for store in stores {
    ledger = store.load() catch e {
      exit_code = io.report(1, "cartons: {e}")
      continue
    }

    print(report.format(store.customer, ledger, options.numbers))
  }

  exit_code
}

fn print(text: Str) { io.with_stdout(add => add(text)) }

fn run(data: Path, command: Command) -> u8 {
  // Only the whole report is about more than one customer.
  store = match command {
    :report(none, options) => return print_reports(Store.list(data), options)
    :customer(name, _)
      | :add(name, _, _)
      | :remove(name, _, _)
      | :issue(name, _)
      | :scan(name, _, _)
      | :unload(name, _, _)
      | :close(name, _)
      | :shipments(name)
      | :manifest(name, _)
      | :trace(name, _)
      | :report(some(name), _) => Store(data, name)
  }

  match command {
    :customer(_, terms) => set_terms(store, terms)
    :add(_, first, last) => add_range(store, first, last)
    :remove(_, first, last) => remove_range(store, first, last)
    :issue(_, options) => issue(store, options)
    :scan(_, file, options) => return scan(store, file?.path(), options)
    :unload(_, id, file) => unload(store, to_id(id), file?.path())
    :close(_, id) => close(store, to_id(id))
    :shipments(_) => print_shipments(store)
    :manifest(_, id) => print_manifest(store, to_id(id))
    :trace(_, number) => print_trace(store, number)
    :report(_, options) => return print_reports([store], options)
  }

  0
}

fn main() -> u8 {
  options = cli.read<Options>("cartons") catch e { return cli.report(e) }
  run(options.data.path(), options.command) catch e { io.report(1, "cartons: {e}") }
}
