// A label that was never issued is withheld, and needs attention each time that it's scanned.
import server/scenarios { CommandResult }
import ./scenes { ask, cartons, issuer_in_mid_block, listing, load, manifest, with_acme }

fn withheld(number: Int) -> CommandResult {
  CommandResult { exit_code: 3, stdout: "1 scan\n  1 never issued, and now withheld: {number}\n" }
}

test "a label that was never issued is listed as withheld again, and is still shipped and loaded"
    with scenarios {
  with_acme(() => {
    _ = cartons("issue acme -n 5")
    expect cartons("scan acme", "106") == withheld(106)
    expect cartons("scan acme", "106") == withheld(106)
    expect cartons("scan acme --check", "106").stdout
      == "{withheld(106).stdout}nothing was recorded\n"
    expect load("T1", [106]) == withheld(106) and manifest("T1") == [106]
    expect listing() == "issued 100-104, untouched 105, shipped 106, untouched 107-999"
  })
}

test "it stays withheld after the line has passed it, an unloading and a correction"
    with scenarios {
  with_acme(() => {
    expect load("T1", [101]) == withheld(101)
    expect cartons("issue acme -n 2").stdout == "100\n102\n"
    expect load("T1", [101]) == withheld(101)

    expect cartons("unload acme T1", "101").exit_code == 0
    expect load("T2", [101]) == withheld(101)

    for command in ["remove acme 100 999", "add acme 101 499", "issue acme -n 1"] {
      expect cartons(command).exit_code == 0
    }

    expect load("T2", [101]) == withheld(101) and manifest("T2") == [101]
  })
}

test "a number that was held or abandoned at its first scan is only scanned before" with scenarios {
  with_acme(() => {
    issuer = issuer_in_mid_block()
    expect cartons("scan acme", "108\n113").exit_code == 0
    if each(true, false) { ask(issuer, 1) }
    issuer.signal(:kill)
    _ = cartons("issue acme -n 0")
    expect cartons("scan acme", "110").exit_code == 0
    expect cartons("scan acme", "108\n110\n113")
      == CommandResult { stdout: "3 scans\n  3 scanned before: 108, 110, 113\n" }
  })
}

test "a repeat, another truck and a removal still come before being withheld" with scenarios {
  with_acme(() => {
    expect load("T1", [100, 101]).exit_code == 3 and load("T2", [102]).exit_code == 3
    expect cartons("remove acme 100 999").exit_code == 0
      and cartons("add acme 101 999").exit_code == 0
    expect load("T2", [100, 101, 102, 102]).stdout == """
      4 scans
        1 already on shipment T1: 101
        1 repeated in this batch: 102
        1 never issued, and now withheld: 102
        1 outside the customer's ranges: 100

      """
  })
}
