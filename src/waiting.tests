// A dock's input may be a hand scanner, which stays open until the whole truck has been scanned.
import server/scenarios { CommandResult, HostProcess, start_command }
import ./scenes { cartons, load, refusal, with_trucks, without_change }

// It's none if the command is still waiting.
fn outcome(dock: HostProcess) -> CommandResult? {
  exit_code = try dock.wait_for_exit(5s)
  CommandResult { exit_code, stdout: dock.stdout(), stderr: dock.stderr() }
}

test "a mistyped customer is refused before any carton is scanned" with scenarios {
  with_trucks(() => {
    expect outcome(start_command("-d plant scan acmee"))
      == refusal("there's no customer named acmee")
  })
}

test "whatever would be refused with no scans is refused at once, and the rest waits for them"
    with scenarios {
  with_trucks(() => {
    customer = each("acme", "acmee")
    id = each("open", "gone", "new")
    command = each(
      "scan {customer}",
      "scan {customer} --check",
      "scan {customer} --shipment {id}",
      "scan {customer} --shipment {id} --check",
      "unload {customer} {id}",
    )

    early = without_change(() => outcome(start_command("-d plant {command}")))
    ended = cartons(command)
    expect early == if ended.exit_code == 0 { none } else { some(ended) }
  })
}

test "a dock that's waiting holds up nobody, and is refused if its truck leaves meanwhile"
    with scenarios {
  with_trucks(() => {
    command =
      each("scan acme --shipment open", "scan acme --shipment open --check", "unload acme open")
    dock = start_command("-d plant {command}")
    dock.type_text("100\n")
    expect outcome(dock) is none

    expect cartons("issue acme -n 1").stdout == "103\n" and load("OPEN", [102]).exit_code == 0
    expect cartons("close acme OPEN") == CommandResult {}
    without_change(() => {
      dock.close_input()
      expect outcome(dock) == refusal("shipment OPEN is closed")
    })
  })
}

test "a batch is compared with the ledger as it is when its input ends" with scenarios {
  with_trucks(() => {
    dock = start_command("-d plant scan acme --shipment new{each("", " --check")}")
    dock.type_text("102\n103\n")
    expect outcome(dock) is none

    expect cartons("issue acme -n 1").stdout == "103\n" and load("OPEN", [102]).exit_code == 0
    dock.close_input()
    expect dock.wait_for_exit(5s) == 3
    expect dock.stdout().starts_with("2 scans\n  1 shipped\n  1 already on shipment OPEN: 102\n")
  })
}

test "a file that's missing is named before a customer that is" with scenarios {
  with_trucks(() => {
    expect cartons(each("scan acmee truck", "unload acmee T1 truck"))
      == refusal(`"truck": no such file or folder`)
  })
}
