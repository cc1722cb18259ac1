// Helpers for tests that run the real main on a simulated machine.
import bytes
import server/scenarios {
  CommandResult, HostProcess, becomes_true, read_file_bytes, run_command, set_disk_fault,
  start_command, write_file,
}
import ./ledger { Ledger }
import ./main

pub fn cartons(arguments: Str, input: Str = "") -> CommandResult {
  run_command("-d plant {arguments}", input: input)
}

// Runs commands that should succeed, and print nothing.
pub fn accept(commands: [Str]) {
  for command in commands { expect cartons(command) == CommandResult {} }
}

pub fn refusal(message: Str) -> CommandResult {
  CommandResult { exit_code: 1, stderr: "cartons: {message}\n" }
}

// The customer acme has the range 100-999, and allows a crash to waste 8 numbers.
pub fn with_acme(scene: fn()) {
  scenarios.run(main.main, autostart: false, () => {
    accept(["customer acme --allowance 8", "add acme 100 999"])
    scene()
  })
}

// OPEN has 100, and GONE has left with 101. 102 has been issued.
pub fn with_trucks(scene: fn()) {
  with_acme(() => {
    _ = cartons("issue acme -n 3")
    expect load("OPEN", [100]).exit_code == 0 and load("GONE", [101]).exit_code == 0
    accept(["close acme GONE"])
    scene()
  })
}

pub fn as_input(numbers: [Int]) -> Text { numbers.map(number => "{number}\n").join("") }

pub fn numbers_in(output: Str) -> List<Int> {
  output.lines().map(line => line.to_int() else panic("the issuer prints only numbers"))
}

// The numbers that a label such as "100-104" or "7" stands for.
pub fn expand(label: Str) -> List<Int> {
  ends = numbers_in(label.replace("-", "\n"))
  List.filled_by(ends[ends.size - 1] - ends[0] + 1, i => ends[0] + i)
}

// The lines that acme's report has for its first range, as in "issued 100-104, untouched 105-999".
pub fn listing() -> Text {
  lines = cartons("report acme --numbers").stdout.lines().map(line => line.words().list().join(" "))
  lines[2..].join(", ")
}

pub fn load(shipment: Str, numbers: [Int]) -> CommandResult {
  cartons("scan acme --shipment {shipment}", as_input(numbers))
}

pub fn manifest(shipment: Str) -> List<Int> {
  listed = cartons("manifest acme {shipment}")
  expect listed.exit_code == 0
  numbers_in(listed.stdout)
}

pub fn ask(issuer: HostProcess, count: Size) {
  total = issuer.stdout().lines().size + count
  issuer.type_text("\n".repeat(count))
  expect becomes_true(5s, () => issuer.stdout().lines().size == total)
}

// It has used blocks of 1, 2 and 4 numbers, and then 107 and 108 from the block 107-114.
pub fn issuer_in_mid_block() -> HostProcess {
  set_disk_fault(:slow(5ms))
  issuer = start_command("-d plant issue acme")
  ask(issuer, 9)
  issuer
}

pub fn ledger_bytes(customer: Str = "acme") -> List<u8> {
  read_file_bytes("plant/{customer}/ledger") else panic("the customer has a ledger")
}

pub fn replace_ledger(saved: [u8], customer: Str = "acme") {
  write_file("plant/{customer}/ledger", saved)
}

pub fn saved_ledger(customer: Str) -> Ledger {
  saved = ledger_bytes(customer)
  bytes.try_decode<Ledger>(saved[..saved.size - 4]) else panic("the ledger isn't damaged")
}

// Expects `steps` to leave every byte of acme's ledger as it was, and returns their result.
pub fn without_change<R>(steps: fn() -> R) -> R {
  before = ledger_bytes()
  outcome = steps()
  expect ledger_bytes() == before
  outcome
}
