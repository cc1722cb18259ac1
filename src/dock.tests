// What `scan` records, and what its summary says.
import server/scenarios { CommandResult, check_all_or_nothing, check_concurrent, write_file }
import ./scenes {
  accept, as_input, ask, cartons, expand, issuer_in_mid_block, ledger_bytes, listing,
  replace_ledger, with_acme, with_trucks, without_change,
}

test "scans account for an abandoned block, and free none of it" with scenarios {
  with_acme(() => {
    issuer_in_mid_block().signal(:kill)
    write_file("truck", "108\r\n 0100 \n\n101")
    expect cartons("scan acme truck") == CommandResult {
      stdout: "3 scans\n  2 shipped\n  1 shipped from a block that's still reserved: 108\n",
    }

    expect cartons("issue acme -n 1").stdout == "115\n"
    expect listing()
      == "shipped 100-101, issued 102-107, shipped 108, doubtful 109-114, issued 115, untouched 116-999"
  })
}

test "scans that come after the restart account for the block too" with scenarios {
  with_acme(() => {
    issuer_in_mid_block().signal(:kill)
    _ = cartons("issue acme -n 0")
    expect cartons("scan acme", "108").stdout == "1 scan\n  1 shipped from abandoned blocks: 108\n"
    expect listing() == "issued 100-107, shipped 108, doubtful 109-114, untouched 115-999"
  })
}

test "a batch that's recorded again changes nothing" with scenarios {
  with_acme(() => {
    _ = cartons("issue acme -n 3")
    _ = cartons("scan acme", "100\n101\n")
    expect cartons("scan acme", "100\n101\n")
      == CommandResult { stdout: "2 scans\n  2 scanned before: 100-101\n" }
    expect cartons("scan acme") == CommandResult { stdout: "0 scans\n" }
    expect listing() == "shipped 100-101, issued 102, untouched 103-999"
  })
}

test "a count has no commas" with scenarios {
  with_acme(() => {
    expect cartons("scan acme", "7\n".repeat(1000)).stdout
      == "1000 scans\n  1000 outside the customer's ranges: 7\n"
  })
}

test "odd scans are pointed out, and the rest are still recorded" with scenarios {
  with_acme(() => {
    _ = cartons("issue acme -n 1")
    scanned = cartons("scan acme", "100\n1O1\n-5\n101\n100\n1000\n99999999999999999999\n")
    expect scanned.exit_code == 3
    expect scanned.stdout == """
      4 scans
        1 shipped
        1 repeated in this batch: 100
        1 never issued, and now withheld: 101
        1 outside the customer's ranges: 1000
      lines that aren't a number: 2-3, 7

      """
    expect cartons("issue acme -n 1").stdout == "102\n"
  })
}

test "a number that a batch has twice needs attention, and is still recorded" with scenarios {
  with_acme(() => {
    accept(["customer sol --allowance 7", "add sol 1000 9999"])
    _ = cartons("issue sol -n 7")
    expect cartons("scan sol", "1000\n1001\n01000\n1000\n") == CommandResult {
      exit_code: 3,
      stdout: "4 scans\n  2 shipped\n  2 repeated in this batch: 1000\n",
    }

    scanned = cartons("scan sol", "1001\n5000\n1002\n7\n1001\n5000\n7\n")
    expect scanned.exit_code == 3
    expect scanned.stdout == """
      7 scans
        1 shipped
        1 scanned before: 1001
        2 repeated in this batch: 1001, 5000
        1 never issued, and now withheld: 5000
        2 outside the customer's ranges: 7

      """
    expect cartons("report sol --numbers").stdout == """
      sol: allowance 7 per crash
        range 1000-9999: 4 shipped, 4 issued, 0 doubtful, 8992 untouched
          shipped   1000-1002
          issued    1003-1006
          untouched 1007-4999
          shipped   5000
          untouched 5001-9999

      """
  })
}

test "a check answers as recording would, and changes nothing" with scenarios {
  with_trucks(() => {
    option = each("", " --shipment open", " --shipment gone", " --shipment new")
    command = "scan {each("acme", "acne", "acme no-file")}{option}"
    input = each("", "100\n102", "101\n500\nx")
    checked = without_change(() => cartons("{command} --check", input))

    recorded = cartons(command, input)
    ending = if recorded.exit_code == 1 { "" } else { "nothing was recorded\n" }
    expect checked == CommandResult { ..recorded, stdout: recorded.stdout + ending }
  })
}

// After a kill in the block 107-114, these cover every class of scan.
type Nearby = Int where 97 <= it <= 117

test "repeats add their own line to a summary, and change nothing else" (
  earlier: List<Nearby>,
  batch: List<Nearby>,
  is_abandoned: Bool,
) with scenarios {
  with_acme(() => {
    issuer_in_mid_block().signal(:kill)
    if is_abandoned { _ = cartons("issue acme -n 0") }
    _ = cartons("scan acme", as_input(earlier))

    var plain = List<Nearby>(), repeats = 0
    for number in batch {
      if number >= 100 and plain.has(number) { repeats += 1 } else { plain.push(number) }
    }

    before = ledger_bytes()
    expected = cartons("scan acme", as_input(plain))
    expected_listing = listing()
    replace_ledger(before)

    scanned = cartons("scan acme", as_input(batch))
    expect scanned.exit_code == if repeats > 0 { 3 } else { expected.exit_code }
    expect scanned.stdout.contains("\n  {repeats} repeated in this batch: ") == (repeats > 0)
    others = scanned.stdout.lines()[1..].filter(line => not line.contains("repeated"))
    expect others == expected.stdout.lines()[1..]
    expect not expected.stdout.contains("repeated") and listing() == expected_listing
  })
}

// The count and the numbers on each line of a summary. Ordinary cartons aren't listed.
fn findings(summary: Str) -> List<(Int, List<Int>)> {
  summary.lines().filter(line => line.starts_with("  ")).map(line => {
    count = line.trim().cut(' ').0.to_int() else panic("a finding begins with its count")
    listed = (line.cut(':').1 else "").replace(",", "").words().list().flat_map(expand)
    (count, listed)
  })
}

table Place | option: Str {
  no_truck  | ""
  first     | " --shipment T1"
  second    | " --shipment T2"
}

test "a summary counts each scan exactly once, however the range was corrected" (
  earlier: [Place?; 18],  // how each of 100-117 was scanned before, if it was
  first: Nearby,
  place: Place,
  others: List<Nearby>,
) with scenarios {
  with_acme(() => {
    issuer_in_mid_block().signal(:kill)
    numbers = List.filled_by(earlier.size, i => Nearby(100 + i))
    for to in Place.all {
      _ = cartons("scan acme{to.option}", as_input(numbers.filter(n => earlier[n - 100] == to)))
    }

    accept(["remove acme 100 999", "add acme {first} 999"])

    batch = numbers + others
    for check in [" --check", ""] {
      lines = findings(cartons("scan acme{place.option}{check}", as_input(batch)).stdout)
      expect lines.sum(((count, _)) => count) == batch.size
      for n in 97..=117 {
        expect lines.count(((_, listed)) => listed.has(n)) <= batch.count(scanned => scanned == n)
      }
    }
  })
}

test "whatever fails, a batch is recorded completely or not at all" with scenarios {
  with_acme(() => {
    _ = cartons("issue acme -n 3")
    check_all_or_nothing("-d plant scan acme", "100\n102\n", reads: ["-d plant report --numbers"])
  })
}

test "two docks at once lose no scan" with scenarios {
  with_acme(() => {
    _ = cartons("issue acme -n 3")
    check_concurrent(
      "-d plant scan acme",
      "-d plant scan acme",
      reads: ["-d plant report --numbers"],
      first_input: "100\n101\n",
      second_input: "101\n102\n",
    )
  })
}

test "a scan from before a block was reserved vouches for nothing in it" with scenarios {
  with_acme(() => {
    expect cartons("scan acme", "112").exit_code == 3
    issuer_in_mid_block().signal(:kill)
    _ = cartons("issue acme -n 0")
    expect listing() == "issued 100-106, doubtful 107-111, shipped 112, untouched 113-999"
  })
}

test "a scan that the issuer has seen ahead of it vouches for nothing" with scenarios {
  with_acme(() => {
    issuer = issuer_in_mid_block()
    _ = cartons("scan acme", "113")
    ask(issuer, 1)
    issuer.signal(:kill)
    _ = cartons("issue acme -n 0")
    expect listing() == "issued 100-108, doubtful 109-112, shipped 113, untouched 114-999"
  })
}
