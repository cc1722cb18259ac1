// Removes ranges, used or not, and while the line works.
import server/scenarios { CommandResult, read_file_bytes, wait, write_file }
import ./scenes {
  ask, cartons, issuer_in_mid_block, load, manifest, numbers_in, refusal, with_acme,
}

const heading = "acme: allowance 8 per crash\n"

fn accept(commands: [Str]) {
  for command in commands { expect cartons(command) == CommandResult {} }
}

test "only a whole range is removed, and a refusal changes nothing" with scenarios {
  with_acme(() => {
    accept(["add acme 1000 1999", "add acme 7 7", "remove acme 007 07"])
    before = read_file_bytes("plant/acme/ledger")
    for span in ["100-998", "101-999", "99-999", "100-1999", "5000-5999"] {
      expect cartons("remove acme {span.replace("-", " ")}")
        == refusal("the customer has no range that's exactly {span}")
    }

    expect cartons("remove acme 7 7") == refusal("the customer has no range that's exactly 7")
    expect cartons("remove acme 999 100") == refusal("the range's last number is below its first")
    expect cartons("remove acne 100 999") == refusal("there's no customer named acne")
    expect cartons("remove acme 100 1000000000000000000").exit_code == 2
    expect read_file_bytes("plant/acme/ledger") == before
  })
}

test "a removed range isn't issued from, and its numbers are outside the ranges" with scenarios {
  with_acme(() => {
    accept(["add acme 50 59", "add acme 1 9"])
    _ = cartons("issue acme -n 2")
    accept(["remove acme 100 999"])
    expect cartons("issue acme -n 1").stdout == "50\n"
    expect cartons("trace acme 100") == refusal("100 is outside the customer's ranges")
    expect load("T1", [100])
      == CommandResult { exit_code: 3, stdout: "1 scan\n  1 outside the customer's ranges: 100\n" }
    expect manifest("T1").is_empty()
    expect cartons("report").stdout == heading + """
        range 50-59: 0 shipped, 1 issued, 0 doubtful, 9 untouched
        range 1-9: 0 shipped, 0 issued, 0 doubtful, 9 untouched

      """
  })
}

test "a customer whose only range is removed keeps its allowance" with scenarios {
  with_acme(() => {
    accept(["remove acme 100 999"])
    expect cartons("report").stdout == heading
    expect cartons("issue acme -n 1")
      == refusal("no numbers are left, so ask the customer for another range")
  })
}

test "a removed range's shipped numbers stay in the report and on their trucks" with scenarios {
  with_acme(() => {
    _ = cartons("issue acme -n 5")
    expect load("T1", [100, 101]).exit_code == 0 and load("T2", [103]).exit_code == 0
    accept(["close acme T1", "remove acme 100 999"])
    expect cartons("report").stdout == heading + "  outside the ranges: 3 shipped\n"
    expect manifest("T1") == [100, 101]
    expect cartons("unload acme T2", "103").stdout == "1 unloaded\n"
    expect load("T3", [100, 103]).exit_code == 3 and manifest("T3").is_empty()
    expect cartons("report --numbers").stdout == heading + """
        outside the ranges: 3 shipped
          shipped   100-101
          shipped   103

      """
  })
}

test "a running issuer carries on when a range before or after its own is removed" with scenarios {
  with_acme(() => {
    accept(["add acme 1000 1999", "add acme 2000 2999", "add acme 3000 3999"])
    _ = cartons("issue acme -n 900 --bulk")
    issuer = issuer_in_mid_block()
    wait(each(0s, 1m))
    accept([each("remove acme 100 999", "remove acme 2000 2999")])
    ask(issuer, 20)
    expect numbers_in(issuer.stdout()) == List.filled_by(29, i => 1000 + i)
  })
}

test "a running issuer leaves a removed range at its next request" with scenarios {
  with_acme(() => {
    accept(["add acme 1000 1999"])
    issuer = issuer_in_mid_block()
    wait(each(0s, 1m))
    accept(["remove acme 100 999"])
    ask(issuer, 2)
    expect numbers_in(issuer.stdout())[9..] == [1000, 1001]
  })
}

test "a running issuer notices an old ledger that lacks only a removal" with scenarios {
  with_acme(() => {
    accept(["add acme 1000 1999"])
    issuer = issuer_in_mid_block()
    backup = read_file_bytes("plant/acme/ledger") else panic("acme has a ledger")
    accept(["remove acme 1000 1999"])
    ask(issuer, 1)
    write_file("plant/acme/ledger", backup)
    issuer.type_text("\n")
    expect issuer.wait_for_exit(5s) == 1 and issuer.stderr().contains("may be an old copy")
    expect numbers_in(issuer.stdout()).last() == 109
  })
}
