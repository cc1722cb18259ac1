// The commands as a whole: with mistakes, with failures, two at once, and from start to finish.
import server/scenarios { CommandResult, check_all_or_nothing, check_concurrent, write_file }
import ./scenes { accept, cartons, ledger_bytes, refusal, replace_ledger, with_acme }

test "mistakes are refused, and change nothing" with scenarios {
  with_acme(() => {
    before = cartons("report")
    expect cartons("add acme 999 2000") == refusal("those numbers overlap the range 100-999")
    expect cartons("add acme 9 8") == refusal("the range's last number is below its first")
    expect cartons("add acne 1 9") == refusal("there's no customer named acne")
    expect cartons("issue acne") == refusal("there's no customer named acne")
    expect cartons("report acne") == refusal("there's no customer named acne")
    expect cartons("add acme 1000 1000000000000000000").exit_code == 2
    expect cartons("customer acme --allowance 0").exit_code == 2
    expect cartons("customer Acme --allowance 1").exit_code == 2
    expect cartons("customer ../acme --allowance 1").exit_code == 2
    expect cartons("report") == before
  })
}

test "a damaged ledger is neither used nor replaced" (position: u8, is_cut: Bool) with scenarios {
  with_acme(() => {
    accept(["customer sol --allowance 1"])
    var saved = ledger_bytes()
    at = Int(position) % saved.size
    if is_cut { saved.truncate(at) } else { saved[at] ^= 1 }
    replace_ledger(saved)

    damaged = refusal("the ledger of acme is damaged, so it can't say which numbers are safe")
    expect cartons("customer acme --allowance 8") == damaged
    expect cartons("issue acme -n 1") == damaged
    expect cartons("report") == CommandResult { ..damaged, stdout: "sol: allowance 1 per crash\n" }
  })
}

table Action | arguments: Str {
  register   | "-d plant customer sol --allowance 3"
  allow      | "-d plant customer acme --allowance 3"
  add        | "-d plant add acme 1000 1999"
  add_across | "-d plant add acme 1500 2500"
  remove     | "-d plant remove acme 100 999"
  add_again  | "-d plant add acme 100 499"
  report     | "-d plant report"
}

test "two commands at once act as if one ran after the other" (first: Action, second: Action)
    with scenarios {
  with_acme(() => check_concurrent(first.arguments, second.arguments, reads: ["-d plant report"]))
}

test "whatever fails, a command happens completely or not at all" with scenarios {
  action = each(Action.register, Action.allow, Action.add, Action.remove)
  with_acme(() => check_all_or_nothing(action.arguments, reads: ["-d plant report"]))
}

test "a small range is issued, scanned, shipped and removed, and its cartons are still found"
    with scenarios {
  with_acme(() => {
    accept(["customer sol --allowance 5", "add sol 1000 1003"])
    used_up = refusal("no numbers are left, so ask the customer for another range")
    expect cartons("issue sol", "small\n\nlarge\nlarge\nlarge\n")
      == CommandResult { ..used_up, stdout: "1000\n1001\n1002\n1003\n" }

    write_file("truck.txt", "1002\r\n\n10O1\n 01000 \n")
    expect cartons("scan sol truck.txt --shipment t1") == CommandResult {
      exit_code: 3,
      stdout: "2 scans\n  2 shipped\nlines that aren't a number: 3\n",
    }

    accept(["close sol T1", "remove sol 1000 1003"])
    expect cartons("manifest sol t1") == CommandResult { stdout: "1000\n1002\n" }
    expect cartons("trace sol 1002")
      == CommandResult { stdout: "1002: shipped, on T1, outside the ranges\n" }
  })
}
