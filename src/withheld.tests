// A label that was never issued needs attention each time that it's scanned.
import server/scenarios { CommandResult }
import ./scenes { cartons, listing, load, manifest, with_acme }

fn flagged(number: Int) -> CommandResult {
  CommandResult { exit_code: 3, stdout: "1 scan\n  1 never issued, and now withheld: {number}\n" }
}

test "a label that was never issued is flagged again, and is still shipped and loaded"
    with scenarios {
  with_acme(() => {
    _ = cartons("issue acme -n 5")
    expect cartons("scan acme", "106") == flagged(106)
    expect cartons("scan acme", "106") == flagged(106)
    expect cartons("scan acme --check", "106").stdout
      == "{flagged(106).stdout}nothing was recorded\n"
    expect load("T1", [106]) == flagged(106) and manifest("T1") == [106]
    expect listing() == "issued 100-104, untouched 105, shipped 106, untouched 107-999"
  })
}

test "it stays flagged after the line has passed it, an unloading and a correction" with scenarios {
  with_acme(() => {
    expect load("T1", [101]) == flagged(101)
    expect cartons("issue acme -n 2").stdout == "100\n102\n"
    expect load("T1", [101]) == flagged(101)

    expect cartons("unload acme T1", "101").exit_code == 0
    expect load("T2", [101]) == flagged(101)

    for command in ["remove acme 100 999", "add acme 101 499", "issue acme -n 1"] {
      expect cartons(command).exit_code == 0
    }

    expect load("T2", [101]) == flagged(101) and manifest("T2") == [101]
  })
}
