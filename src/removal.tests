// Removes ranges, used or not, and while the line works.
import tasks
import server/scenarios { CommandResult, power_loss, wait }
import ./scenes {
  accept, ask, cartons, issuer_in_mid_block, listing, load, manifest, numbers_in, refusal,
  with_acme, without_change,
}

const heading = "acme: allowance 8 per crash\n"

test "a mistyped range is removed, and the right one is used after the others" with scenarios {
  with_acme(() => {
    accept(["customer sol --allowance 50", "add sol 1000 99999", "add sol 200000 200099"])
    expect cartons("remove sol 1000 9999")
      == refusal("the customer has no range that's exactly 1000-9999")
    accept(["remove sol 001000 99999", "add sol 1000 9999"])
    expect cartons("issue sol -n 2") == CommandResult { stdout: "200000\n200001\n" }
    expect cartons("report sol").stdout == """
      sol: allowance 50 per crash
        range 200000-200099: 0 shipped, 2 issued, 0 doubtful, 98 untouched
        range 1000-9999: 0 shipped, 0 issued, 0 doubtful, 9000 untouched

      """
  })
}

test "only a whole range is removed, and a refusal changes nothing" with scenarios {
  with_acme(() => {
    accept(["add acme 1000 1999", "add acme 7 7", "remove acme 007 07"])
    without_change(() => {
      for span in ["100-998", "101-999", "99-999", "100-1999", "5000-5999"] {
        expect cartons("remove acme {span.replace("-", " ")}")
          == refusal("the customer has no range that's exactly {span}")
      }

      expect cartons("remove acme 7 7") == refusal("the customer has no range that's exactly 7")
      expect cartons("remove acme 999 100") == refusal("the range's last number is below its first")
      expect cartons("remove acne 100 999") == refusal("there's no customer named acne")
      expect cartons("remove acme 100 1000000000000000000").exit_code == 2
    })
  })
}

test "a removed range isn't issued from, and its numbers are outside the ranges" with scenarios {
  with_acme(() => {
    accept(["add acme 50 59", "add acme 1 9"])
    _ = cartons("issue acme -n 2")
    accept(["remove acme 100 999"])
    expect cartons("issue acme -n 1").stdout == "50\n"
    expect cartons("trace acme 100").stdout == "100: issued, outside the ranges\n"
    expect cartons("trace acme 102") == refusal("102 is outside the customer's ranges")
    expect load("T1", [100])
      == CommandResult { exit_code: 3, stdout: "1 scan\n  1 outside the customer's ranges: 100\n" }
    expect manifest("T1").is_empty()
    expect cartons("report").stdout == heading + """
        range 50-59: 0 shipped, 1 issued, 0 doubtful, 9 untouched
        range 1-9: 0 shipped, 0 issued, 0 doubtful, 9 untouched
        outside the ranges: 0 shipped, 2 issued, 0 doubtful

      """
  })
}

test "a customer whose only range is removed keeps its allowance" with scenarios {
  with_acme(() => {
    accept(["remove acme 100 999"])
    expect cartons("report").stdout == heading
    expect cartons("issue acme -n 1")
      == refusal("no numbers are left, so ask the customer for another range")
  })
}

test "a removed range's shipped numbers stay in the report and on their trucks" with scenarios {
  with_acme(() => {
    _ = cartons("issue acme -n 5")
    expect load("T1", [100, 101]).exit_code == 0 and load("T2", [103]).exit_code == 0
    accept(["close acme T1", "remove acme 100 999"])
    expect cartons("report").stdout
      == heading + "  outside the ranges: 3 shipped, 2 issued, 0 doubtful\n"
    expect manifest("T1") == [100, 101]
    expect cartons("unload acme T2", "103").stdout == "1 unloaded\n"
    expect load("T3", [100, 103]).exit_code == 3 and manifest("T3").is_empty()
    expect cartons("report --numbers").stdout == heading + """
        outside the ranges: 3 shipped, 2 issued, 0 doubtful
          shipped   100-101
          issued    102
          shipped   103
          issued    104

      """
  })
}

test "a correction leaves the wrong labels in sight" with scenarios {
  with_acme(() => {
    accept(["customer sol --allowance 50", "add sol 1000 99999"])
    expect cartons("issue sol -n 5") == CommandResult { stdout: "1000\n1001\n1002\n1003\n1004\n" }
    expect cartons("scan sol --shipment t1", "1001\n1003\n1006\n") == CommandResult {
      exit_code: 3,
      stdout: "3 scans\n  2 shipped\n  1 never issued, and now withheld: 1006\n",
    }

    accept(["remove sol 1000 99999", "add sol 1003 9999"])
    expect cartons("scan sol --shipment t1", "1006\n1003\n") == CommandResult {
      exit_code: 3,
      stdout: "2 scans\n  1 scanned before: 1003\n  1 never issued, and now withheld: 1006\n",
    }

    expect cartons("report sol --numbers").stdout == """
      sol: allowance 50 per crash
        range 1003-9999: 2 shipped, 1 issued, 0 doubtful, 8994 untouched
          shipped   1003
          issued    1004
          untouched 1005
          shipped   1006
          untouched 1007-9999
        outside the ranges: 1 shipped, 2 issued, 0 doubtful
          issued    1000
          shipped   1001
          issued    1002

      """
    expect cartons("trace sol 1001")
      == CommandResult { stdout: "1001: shipped, on T1, outside the ranges\n" }
    expect cartons("trace sol 1002")
      == CommandResult { stdout: "1002: issued, outside the ranges\n" }
    for n in [999, 10000] {
      expect cartons("trace sol {n}") == refusal("{n} is outside the customer's ranges")
    }

    expect cartons("scan sol", "1001\n1002\n").stdout
      == "2 scans\n  2 outside the customer's ranges: 1001-1002\n"
  })
}

test "a block that's held or abandoned in a removed range is doubtful outside the ranges"
    with scenarios {
  with_acme(() => {
    issuer_in_mid_block().signal(:kill)
    if each(true, false) { _ = cartons("issue acme -n 0") }
    _ = cartons("scan acme", "108")
    accept(["remove acme 100 999"])
    expect cartons("report --numbers").stdout == heading + """
        outside the ranges: 1 shipped, 8 issued, 6 doubtful
          issued    100-107
          shipped   108
          doubtful  109-114

      """
    expect cartons("trace acme 114").stdout == "114: doubtful, outside the ranges\n"
    expect cartons("trace acme 115") == refusal("115 is outside the customer's ranges")
  })
}

test "a scan outside the ranges is counted only there, even if it's on another truck"
    with scenarios {
  with_acme(() => {
    _ = cartons("issue acme -n 5")
    expect load("T1", [101, 103]).exit_code == 0
    accept(["remove acme 100 999", "add acme 103 499"])
    summary = "2 scans\n  1 already on shipment T1: 103\n  1 outside the customer's ranges: 101\n"
    expect cartons("scan acme --shipment t2 --check", "101\n103\n")
      == CommandResult { exit_code: 3, stdout: summary + "nothing was recorded\n" }
    expect load("t2", [101, 103]) == CommandResult { exit_code: 3, stdout: summary }
  })
}

test "a running issuer carries on when a range before or after its own is removed" with scenarios {
  with_acme(() => {
    accept(["add acme 1000 1999", "add acme 2000 2999", "add acme 3000 3999"])
    _ = cartons("issue acme -n 900 --bulk")
    issuer = issuer_in_mid_block()
    wait(each(0s, 1m))
    accept([each("remove acme 100 999", "remove acme 2000 2999")])
    ask(issuer, 20)
    expect numbers_in(issuer.stdout()) == List.filled_by(29, i => 1000 + i)
  })
}

test "a running issuer leaves a removed range at its next request" with scenarios {
  with_acme(() => {
    accept(["add acme 1000 1999"])
    issuer = issuer_in_mid_block()
    wait(each(0s, 1m))
    accept(["remove acme 100 999"])
    ask(issuer, 2)
    expect numbers_in(issuer.stdout())[9..] == [1000, 1001]
  })
}

test "numbers that are added again keep their categories, and none goes out twice" with scenarios {
  with_acme(() => {
    issuer_in_mid_block().signal(:kill)
    _ = cartons("scan acme", "100\n108\n116\n900")
    accept(["remove acme 100 999", "add acme 98 499"])
    expect cartons("issue acme -n 4").stdout == "98\n99\n115\n117\n"
    expect listing()
      == "issued 98-99, shipped 100, issued 101-107, shipped 108, doubtful 109-114, "
        + "issued 115, shipped 116, issued 117, untouched 118-499, "
        + "outside the ranges: 1 shipped, 0 issued, 0 doubtful, shipped 900"
  })
}

test "the dock knows numbers from before their range was added again" with scenarios {
  with_acme(() => {
    issuer_in_mid_block().signal(:kill)
    _ = cartons("issue acme -n 0")
    expect load("T1", [100]).exit_code == 0 and cartons("scan acme", "101").exit_code == 0
    accept(["remove acme 100 999", "add acme 100 999"])
    expect load("T2", [100, 101, 102, 108, 115]) == CommandResult {
      exit_code: 3,
      stdout: """
        5 scans
          1 shipped
          1 shipped from abandoned blocks: 108
          1 already on shipment T1: 100
          1 scanned before: 101
          1 never issued, and now withheld: 115

        """,
    }

    expect manifest("T2") == [101, 102, 108, 115]
    expect cartons("trace acme 100").stdout == "100: shipped, on T1\n"
    expect cartons("trace acme 107").stdout == "107: issued\n"
  })
}

test "a range is corrected under a running issuer, and no number is wasted" with scenarios {
  with_acme(() => {
    issuer = issuer_in_mid_block()
    accept(["add acme 1 2", "remove acme 100 999", "add acme 100 111"])
    expect cartons("report --numbers").stdout.ends_with("""
          issued    100-106
          doubtful  107-111
          (107-111 is held by an issuer that's running or was killed)
        outside the ranges: 0 shipped, 0 issued, 3 doubtful
          doubtful  112-114

      """)
    ask(issuer, 5)
    issuer.type_text("\n")
    expect issuer.wait_for_exit(5s) == 1 and issuer.stderr().contains("no numbers are left")
    expect numbers_in(issuer.stdout())[9..] == [1, 2, 109, 110, 111]
    accept(["add acme 112 999"])
    expect cartons("issue acme -n 1") == CommandResult { stdout: "112\n" }
  })
}

test "numbers that were removed or used before don't count as left" with scenarios {
  with_acme(() => {
    _ = cartons("issue acme -n 500 --bulk")
    accept(["remove acme 100 999", "add acme 100 629"])
    _ = issuer_in_mid_block()
    expect cartons("report").stdout.contains("508 issued, 1 doubtful, 21 untouched")
  })
}

test "whatever fails as a range is corrected while the line works, no number repeats"
    with scenarios {
  set_time_limit(120s)
  with_acme(() => {
    accept(["add acme 1000 1999"])
    runs = simulate(() => tasks.map_index(2, i => {
      cartons(if i == 0 { "issue acme -n 3" } else { "remove acme 100 999" })
    }))

    power_loss()
    is_removed = not cartons("report").stdout.contains("range 100-999")
    expect is_removed or runs[1].exit_code != 0
    if not is_removed { accept(["remove acme 100 999"]) }
    accept(["remove acme 1000 1999", "add acme 98 109", "add acme 1000 1009"])

    // These ranges have 22 numbers, and the run may have wasted the rest of its count.
    before = numbers_in(runs[0].stdout)
    after = numbers_in(cartons("issue acme -n 22 --bulk").stdout)
    expect Set.of(before + after).size == before.size + after.size
    expect after.size >= 22 - 3
  })
}
