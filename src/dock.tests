import server/scenarios { CommandResult, check_all_or_nothing, check_concurrent, write_file }
import ./scenes { ask, cartons, issuer_in_mid_block, listing, with_acme }

test "scans account for an abandoned block, and free none of it" with scenarios {
  with_acme(() => {
    issuer_in_mid_block().signal(:kill)
    write_file("truck", "108\r\n 0100 \n\n101")
    expect cartons("scan acme truck") == CommandResult {
      stdout: "3 scans\n  2 shipped\n  1 shipped from a block that's still reserved: 108\n",
    }

    expect cartons("issue acme -n 1").stdout == "115\n"
    expect listing()
      == "shipped 100-101, issued 102-107, shipped 108, doubtful 109-114, issued 115, untouched 116-999"
  })
}

test "scans that come after the restart account for the block too" with scenarios {
  with_acme(() => {
    issuer_in_mid_block().signal(:kill)
    _ = cartons("issue acme -n 0")
    expect cartons("scan acme", "108").stdout == "1 scan\n  1 shipped from abandoned blocks: 108\n"
    expect listing() == "issued 100-107, shipped 108, doubtful 109-114, untouched 115-999"
  })
}

test "a batch that's recorded again changes nothing" with scenarios {
  with_acme(() => {
    _ = cartons("issue acme -n 3")
    _ = cartons("scan acme", "100\n101\n")
    expect cartons("scan acme", "100\n101\n")
      == CommandResult { stdout: "2 scans\n  2 scanned before: 100-101\n" }
    expect cartons("scan acme") == CommandResult { stdout: "0 scans\n" }
    expect listing() == "shipped 100-101, issued 102, untouched 103-999"
  })
}

test "odd scans are pointed out, and the rest are still recorded" with scenarios {
  with_acme(() => {
    _ = cartons("issue acme -n 1")
    scanned = cartons("scan acme", "100\n1O1\n-5\n101\n100\n1000\n99999999999999999999\n")
    expect scanned.exit_code == 3
    expect scanned.stdout == """
      4 scans
        1 shipped
        1 scanned before: 100
        1 never issued, and now withheld: 101
        1 outside the customer's ranges: 1000
      lines that aren't a number: 2-3, 7

      """
    expect cartons("issue acme -n 1").stdout == "102\n"
  })
}

test "whatever fails, a batch is recorded completely or not at all" with scenarios {
  with_acme(() => {
    _ = cartons("issue acme -n 3")
    check_all_or_nothing("-d plant scan acme", "100\n102\n", reads: ["-d plant report --numbers"])
  })
}

test "two docks at once lose no scan" with scenarios {
  with_acme(() => {
    _ = cartons("issue acme -n 3")
    check_concurrent(
      "-d plant scan acme",
      "-d plant scan acme",
      reads: ["-d plant report --numbers"],
      first_input: "100\n101\n",
      second_input: "101\n102\n",
    )
  })
}

test "a scan from before a block was reserved vouches for nothing in it" with scenarios {
  with_acme(() => {
    expect cartons("scan acme", "112").exit_code == 3
    issuer_in_mid_block().signal(:kill)
    _ = cartons("issue acme -n 0")
    expect listing() == "issued 100-106, doubtful 107-111, shipped 112, untouched 113-999"
  })
}

test "a scan that the issuer has seen ahead of it vouches for nothing" with scenarios {
  with_acme(() => {
    issuer = issuer_in_mid_block()
    _ = cartons("scan acme", "113")
    ask(issuer, 1)
    issuer.signal(:kill)
    _ = cartons("issue acme -n 0")
    expect listing() == "issued 100-108, doubtful 109-112, shipped 113, untouched 114-999"
  })
}
