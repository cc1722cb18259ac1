// Compares the shipment commands with a plain model.
import server/scenarios { CommandResult }
import ./scenes { accept, as_input, cartons, manifest, refusal, with_acme }

type Truck = z | a | m
type Number = Int where 99 <= it <= 105  // At first, 99 isn't acme's, and 100-103 are issued.
type Numbers = List<Number> where it.size <= 5

type Step =
  | scan(Truck?, Numbers)
  | try_scan(Truck?, Numbers)
  | unload(Truck, Numbers)
  | unload_aboard(Truck, Numbers)  // It leaves out the numbers that would have it refused.
  | close(Truck)
  | issue
  | correct(Number)  // The range gets this as its first number.

type Steps = List<Step> where it.size <= 12

data Model {
  first: Int = 100,
  issued: Set<Int> = Set.of([100, 101, 102, 103]),
  trucks: List<Truck> = [],
  closed: Set<Truck> = Set(),
  scanned: Set<Int> = Set(),
  holders: Map<Int, Truck> = Map(),
}

fn Truck.id(self) -> Text { @name.upper_ascii() }

fn Model.aboard(self, truck: Truck) -> List<Int> {
  @holders.keys().filter(n => @holders.get(n) == truck).sorted()
}

fn spans(numbers: [Int]) -> Text {
  var text = ""
  for n in Set.of(numbers).keys().sorted() {
    if not numbers.has(n - 1) {
      text.add(if text.is_empty() { "{n}" } else { ", {n}" })
    } else if not numbers.has(n + 1) {
      text.add("-{n}")
    }
  }

  text
}

fn Model.heading(self, truck: Truck?, n: Int, earlier: [Int]) -> Text {
  if n < @first { return "outside the customer's ranges" }
  if earlier.has(n) { return "repeated in this batch" }
  if truck is not none and @holders.get(n) is some(other) and other != truck {
    return "already on shipment {other.id()}"
  }

  if not @issued.has(n) { return "never issued, and now withheld" }
  if @scanned.has(n) { "scanned before" } else { "shipped" }
}

fn Model.scan(edit self, truck: Truck?, numbers: [Int]) -> CommandResult {
  if truck is some(to) {
    if @closed.has(to) { return refusal("shipment {to.id()} is closed") }
    @trucks.push_unique(to)
  }

  var found = Map<Text, List<Int>>()
  for at, n in numbers {
    found.get_or_insert(@heading(truck, n, numbers[..at]), []).push(n)
  }

  var order: List<Text> = ["shipped"]
  for other in @trucks { order.push("already on shipment {other.id()}") }
  order.append([
    "scanned before",
    "repeated in this batch",
    "never issued, and now withheld",
    "outside the customer's ranges",
  ])

  var stdout = if numbers.size == 1 { "1 scan\n" } else { "{numbers.size} scans\n" }
  for heading in order {
    scans = found.get(heading) else continue
    details = if heading == "shipped" { "" } else { ": {spans(scans)}" }
    stdout.add("  {scans.size} {heading}{details}\n")
  }

  for n in numbers.filter(each_number => each_number >= @first) {
    @scanned.add(n)
    if truck is some(to) and not @holders.has(n) { @holders[n] = to }
  }

  is_fine = found.keys().all(heading => heading is "shipped" | "scanned before")
  CommandResult { exit_code: if is_fine { 0 } else { 3 }, stdout }
}

fn Model.unload(edit self, truck: Truck, numbers: [Int]) -> CommandResult {
  if not @trucks.has(truck) { return refusal("there's no shipment named {truck.id()}") }
  if @closed.has(truck) { return refusal("shipment {truck.id()} is closed") }
  for at, n in numbers {
    if @holders.get(n) != truck {
      return refusal("line {at + 1} isn't a number on shipment {truck.id()}: {n}")
    }
  }

  @holders.retain((n, _) => not numbers.has(n))
  CommandResult { stdout: "{Set.of(numbers).size} unloaded\n" }
}

fn Model.close(edit self, truck: Truck) -> CommandResult {
  if not @trucks.has(truck) { return refusal("there's no shipment named {truck.id()}") }
  @closed.add(truck)
  CommandResult {}
}

fn Model.issue(edit self) -> CommandResult {
  var next = @first
  while @issued.has(next) or @scanned.has(next) { next += 1 }
  @issued.add(next)
  CommandResult { stdout: "{next}\n" }
}

fn Model.trace_number(self, n: Int) -> CommandResult {
  unscanned = if @issued.has(n) { "issued" } else { "untouched" }
  category = if @scanned.has(n) { "shipped" } else { unscanned }
  if n < @first and category == "untouched" {
    return refusal("{n} is outside the customer's ranges")
  }

  place = if @holders.get(n) is some(truck) { ", on {truck.id()}" } else { "" }
  outside = if n < @first { ", outside the ranges" } else { "" }
  CommandResult { stdout: "{n}: {category}{place}{outside}\n" }
}

fn scan_command(truck: Truck?) -> Text {
  if truck is some(to) { "scan acme --shipment {to.name}" } else { "scan acme" }
}

fn take_step(edit model: Model, step: Step) {
  match step {
    :scan(truck, numbers) =>
      expect cartons(scan_command(truck), as_input(numbers)) == model.scan(truck, numbers)
    :try_scan(truck, numbers) => {
      var trial = copy model
      var expected = trial.scan(truck, numbers)
      if expected.exit_code != 1 { expected.stdout.add("nothing was recorded\n") }
      expect cartons("{scan_command(truck)} --check", as_input(numbers)) == expected
    }
    :unload(truck, numbers) =>
      expect cartons("unload acme {truck.name}", as_input(numbers)) == model.unload(truck, numbers)
    :unload_aboard(truck, numbers) => {
      aboard = numbers.filter(n => model.holders.get(n) == truck)
      expect cartons("unload acme {truck.name}", as_input(aboard)) == model.unload(truck, aboard)
    }
    :close(truck) => expect cartons("close acme {truck.name}") == model.close(truck)
    :issue => expect cartons("issue acme -n 1") == model.issue()
    :correct(first) => {
      accept(["remove acme {model.first} 999", "add acme {first} 999"])
      model.first = first
    }
  }
}

fn compare_lookups(model: Model) {
  var listed = ""
  for truck in model.trucks {
    aboard = model.aboard(truck)
    expect manifest(truck.name) == aboard
    noun = if aboard.size == 1 { "carton" } else { "cartons" }
    state = if model.closed.has(truck) { "closed" } else { "open" }
    listed.add("{truck.id()}: {aboard.size} {noun}, {state}\n")
  }

  expect cartons("shipments acme").stdout == listed
  for n in 99..=105 { expect cartons("trace acme {n}") == model.trace_number(n) }
}

test "the commands match a model of every truck" (steps: Steps) with scenarios {
  with_acme(() => {
    _ = cartons("issue acme -n 4")
    var model = Model {}
    for step in steps {
      take_step(edit model, step)
      compare_lookups(model)
    }
  })
}
