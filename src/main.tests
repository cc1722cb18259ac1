// The office's commands, with mistakes, with failures and two at once.
import server/scenarios { CommandResult, check_all_or_nothing, check_concurrent }
import ./scenes { accept, cartons, ledger_bytes, refusal, replace_ledger, with_acme }

test "mistakes are refused, and change nothing" with scenarios {
  with_acme(() => {
    before = cartons("report")
    expect cartons("add acme 999 2000") == refusal("those numbers overlap the range 100-999")
    expect cartons("add acme 9 8") == refusal("the range's last number is below its first")
    expect cartons("add acne 1 9") == refusal("there's no customer named acne")
    expect cartons("issue acne") == refusal("there's no customer named acne")
    expect cartons("report acne") == refusal("there's no customer named acne")
    expect cartons("add acme 1000 1000000000000000000").exit_code == 2
    expect cartons("customer acme --allowance 0").exit_code == 2
    expect cartons("customer Acme --allowance 1").exit_code == 2
    expect cartons("customer ../acme --allowance 1").exit_code == 2
    expect cartons("report") == before
  })
}

test "a damaged ledger is neither used nor replaced" (position: u8, is_cut: Bool) with scenarios {
  with_acme(() => {
    accept(["customer sol --allowance 1"])
    var saved = ledger_bytes()
    at = Int(position) % saved.size
    if is_cut { saved.truncate(at) } else { saved[at] ^= 1 }
    replace_ledger(saved)

    damaged = refusal("the ledger of acme is damaged, so it can't say which numbers are safe")
    expect cartons("customer acme --allowance 8") == damaged
    expect cartons("issue acme -n 1") == damaged
    expect cartons("report") == CommandResult { ..damaged, stdout: "sol: allowance 1 per crash\n" }
  })
}

table Action | arguments: Str {
  register   | "-d plant customer sol --allowance 3"
  allow      | "-d plant customer acme --allowance 3"
  add        | "-d plant add acme 1000 1999"
  add_across | "-d plant add acme 1500 2500"
  remove     | "-d plant remove acme 100 999"
  add_again  | "-d plant add acme 100 499"
  report     | "-d plant report"
}

test "two commands at once act as if one ran after the other" (first: Action, second: Action)
    with scenarios {
  with_acme(() => check_concurrent(first.arguments, second.arguments, reads: ["-d plant report"]))
}

test "whatever fails, a command happens completely or not at all" with scenarios {
  action = each(Action.register, Action.allow, Action.add, Action.remove)
  with_acme(() => check_all_or_nothing(action.arguments, reads: ["-d plant report"]))
}
