// Worked examples of the shipment commands.
import server/scenarios { CommandResult, write_file }
import ./scenes {
  accept, cartons, issuer_in_mid_block, listing, load, manifest, refusal, with_acme, without_change,
}

test "the first batch creates a shipment, and later ones add to it" with scenarios {
  with_acme(() => {
    _ = cartons("issue acme -n 8")
    expect cartons("shipments acme") == CommandResult {}
    expect load("z-9", []) == CommandResult { stdout: "0 scans\n" }
    expect load("t1", [103, 100]) == CommandResult { stdout: "2 scans\n  2 shipped\n" }

    write_file("truck", "103\n101\n")
    expect cartons("scan acme truck --shipment T1")
      == CommandResult { stdout: "2 scans\n  1 shipped\n  1 scanned before: 103\n" }
    expect load("A", [107]).exit_code == 0

    expect cartons("shipments acme").stdout
      == "Z-9: 0 cartons, open\nT1: 3 cartons, open\nA: 1 carton, open\n"
    expect cartons("manifest acme t1") == CommandResult { stdout: "100\n101\n103\n" }
    expect cartons("manifest acme Z-9") == CommandResult {}
    expect listing()
      == "shipped 100-101, issued 102, shipped 103, issued 104-106, shipped 107, untouched 108-999"
  })
}

test "every number in the ranges joins, unless it's on another shipment" with scenarios {
  with_acme(() => {
    _ = cartons("issue acme -n 3")
    _ = cartons("scan acme", "100")
    _ = load("T1", [101])
    _ = load("T2", [500, 7, 102, 101, 100, 102])
    expect manifest("T1") == [101] and manifest("T2") == [100, 102, 500]
  })
}

test "a carton on two trucks needs attention, but a file that's loaded again doesn't"
    with scenarios {
  with_acme(() => {
    _ = cartons("issue acme -n 3")
    expect load("T1", [100, 101]).exit_code == 0
    expect load("T1", [100, 101])
      == CommandResult { stdout: "2 scans\n  2 scanned before: 100-101\n" }
    expect load("T2", [101, 102]) == CommandResult {
      exit_code: 3,
      stdout: "2 scans\n  1 shipped\n  1 already on shipment T1: 101\n",
    }

    expect manifest("T1") == [100, 101] and manifest("T2") == [102]
  })
}

test "each shipment that has some of a batch gets a line, oldest first" with scenarios {
  with_acme(() => {
    issuer_in_mid_block().signal(:kill)
    _ = load("Z", [103, 104, 106])
    _ = load("M", [102])
    _ = load("B", [105])
    _ = load("A", [100])
    expect load("B", [100, 101, 103, 104, 105, 106, 108, 100]).stdout == """
      8 scans
        1 shipped
        1 shipped from a block that's still reserved: 108
        3 already on shipment Z: 103-104, 106
        1 already on shipment A: 100
        1 scanned before: 105
        1 repeated in this batch: 100

      """
  })
}

test "a scan without a shipment touches none" with scenarios {
  with_acme(() => {
    _ = cartons("issue acme -n 2")
    _ = load("T1", [100])
    expect cartons("scan acme", "100\n101")
      == CommandResult { stdout: "2 scans\n  1 shipped\n  1 scanned before: 100\n" }
    expect cartons("shipments acme").stdout == "T1: 1 carton, open\n"
  })
}

test "each customer has its own shipments" with scenarios {
  with_acme(() => {
    accept(["customer sol --allowance 1", "add sol 100 999"])
    _ = load("T-1", [100])
    expect cartons("manifest sol t-1") == refusal("there's no shipment named T-1")

    _ = cartons("scan sol --shipment T2", "100")
    expect cartons("manifest sol T2").stdout == "100\n"
    expect cartons("shipments acme").stdout == "T-1: 1 carton, open\n"
    expect cartons("shipments acne") == refusal("there's no customer named acne")
  })
}

test "any other ID is a wrong command line" with scenarios {
  with_acme(() => {
    longest = "9{"a-".repeat(19)}z"
    expect load(longest, []).exit_code == 0
    expect cartons("shipments acme").stdout == "{longest.upper_ascii()}: 0 cartons, open\n"

    without_change(() => {
      id = each("", "-", "-1", "-a", "a_1", "a.b", "a/b", "ñ", "a".repeat(41))
      expect cartons("scan acme --shipment={id}", "100").exit_code == 2
      for command in ["manifest", "close", "unload"] {
        expect cartons("{command} acme -- {id}").exit_code == 2
      }
    })
  })
}

test "a shipment's count has no commas" with scenarios {
  with_acme(() => {
    accept(["add acme 1000 1999"])
    _ = load("T1", List.filled_by(1000, i => 1000 + i))
    expect cartons("shipments acme").stdout == "T1: 1000 cartons, open\n"
  })
}

test "a closed shipment takes no batch, and keeps its cartons from the others" with scenarios {
  with_acme(() => {
    _ = cartons("issue acme -n 3")
    _ = load("T1", [100])
    expect cartons("close acme t1") == CommandResult {}

    without_change(() => {
      expect cartons("close acme T1") == CommandResult {}
      expect cartons("close acme T2") == refusal("there's no shipment named T2")
      expect cartons("scan acme --shipment t1", each("", "100", "101", "7\nx"))
        == refusal("shipment T1 is closed")
    })

    expect load("T2", [100])
      == CommandResult { exit_code: 3, stdout: "1 scan\n  1 already on shipment T1: 100\n" }
    expect cartons("shipments acme").stdout == "T1: 1 carton, closed\nT2: 0 cartons, open\n"
    expect manifest("T1") == [100]
  })
}

test "unloaded cartons stay shipped, and may join any open shipment" with scenarios {
  with_acme(() => {
    _ = cartons("issue acme -n 4")
    _ = load("T1", [100, 101, 102, 103])
    write_file("left", "103\r\n\n 0101 \n103")
    expect cartons("unload acme t1 left") == CommandResult { stdout: "2 unloaded\n" }
    expect cartons("unload acme T1") == CommandResult { stdout: "0 unloaded\n" }
    expect manifest("T1") == [100, 102] and listing() == "shipped 100-103, untouched 104-999"

    expect load("T2", [103]) == CommandResult { stdout: "1 scan\n  1 scanned before: 103\n" }
    expect load("T1", [101]).exit_code == 0
    expect manifest("T1") == [100, 101, 102] and manifest("T2") == [103]
  })
}

test "an unloading with a wrong line is refused, and names the first" with scenarios {
  with_acme(() => {
    _ = load("T1", [100, 101])
    _ = load("T2", [102])
    _ = cartons("scan acme", "103")
    without_change(() => {
      // These are on another shipment, on none, never scanned, foreign and unreadable.
      first = each("102", "103", "104", "7", "1O1", "99999999999999999999")
      expect cartons("unload acme T1", "100\n\n{first}\n101\n{each("", "1", "x")}")
        == refusal("line 3 isn't a number on shipment T1: {first}")
    })
  })
}

test "a closed or unknown shipment can't be unloaded" with scenarios {
  with_acme(() => {
    _ = load("T1", [100])
    _ = cartons("close acme T1")
    without_change(() => {
      input = each("", "100", "101")
      expect cartons("unload acme T1", input) == refusal("shipment T1 is closed")
      expect cartons("unload acme T2", input) == refusal("there's no shipment named T2")
    })
  })
}

test "two trucks are loaded, and a third is tried" with scenarios {
  with_acme(() => {
    accept(["customer sol --allowance 10", "add sol 1000 9999"])
    expect cartons("issue sol -n 8").stdout == "1000\n1001\n1002\n1003\n1004\n1005\n1006\n1007\n"
    expect cartons("scan sol --shipment t1", "1003\n1000\n1002\n1001\n")
      == CommandResult { stdout: "4 scans\n  4 shipped\n" }
    expect cartons("unload sol T1", "1003\n\n01003\n") == CommandResult { stdout: "1 unloaded\n" }

    second = cartons("scan sol --shipment T2", "1004\n1002\n1003\n1001\n5000\n1001\n7\n1004\n")
    expect second.exit_code == 3
    expect second.stdout == """
      8 scans
        1 shipped
        2 already on shipment T1: 1001-1002
        1 scanned before: 1003
        2 repeated in this batch: 1001, 1004
        1 never issued, and now withheld: 5000
        1 outside the customer's ranges: 7

      """

    third = cartons("scan sol --shipment T3 --check", "1003\n1005\n1000\n")
    expect third.exit_code == 3
    expect third.stdout == """
      3 scans
        1 shipped
        1 already on shipment T1: 1000
        1 already on shipment T2: 1003
      nothing was recorded

      """
    expect cartons("shipments sol")
      == CommandResult { stdout: "T1: 3 cartons, open\nT2: 3 cartons, open\n" }
  })
}
