// A dock's input may be a hand scanner, which stays open until the whole truck has been scanned.
import server/scenarios { CommandResult, HostProcess, start_command }
import ./scenes { cartons, load, refusal, with_acme }

// OPEN has 100, and GONE has left with 101. 102 has been issued.
fn with_trucks(scene: fn()) {
  with_acme(() => {
    _ = cartons("issue acme -n 3")
    expect load("OPEN", [100]).exit_code == 0 and load("GONE", [101]).exit_code == 0
    expect cartons("close acme GONE") == CommandResult {}
    scene()
  })
}

// It's none if the command is still waiting.
fn outcome(dock: HostProcess) -> CommandResult? {
  exit_code = try dock.wait_for_exit(5s)
  CommandResult { exit_code, stdout: dock.stdout(), stderr: dock.stderr() }
}

test "a mistyped customer is refused before any carton is scanned" with scenarios {
  with_trucks(() => {
    expect outcome(start_command("-d plant scan acmee"))
      == refusal("there's no customer named acmee")
  })
}
