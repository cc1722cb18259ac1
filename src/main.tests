// These tests run the real main on a simulated machine.
import codec
import server/scenarios { CommandResult, check_all_or_nothing, check_concurrent, main_host }
import ./scenes {
  accept, cartons, ledger_bytes, listing, load, manifest, refusal, replace_ledger, with_acme,
}

test "the report has every range of every customer" with scenarios {
  with_acme(() => {
    accept([
      "add acme 007 7",
      "customer acme --allowance 9",
      "customer sol-2 --allowance 1",
      "add sol-2 0 999999999999999999",
    ])
    expect cartons("report").stdout == """
      acme: allowance 9 per crash
        range 100-999: 0 shipped, 0 issued, 0 doubtful, 900 untouched
        range 7: 0 shipped, 0 issued, 0 doubtful, 1 untouched
      sol-2: allowance 1 per crash
        range 0-999999999999999999: 0 shipped, 0 issued, 0 doubtful, 1000000000000000000 untouched

      """
  })
}

test "mistakes are refused, and change nothing" with scenarios {
  with_acme(() => {
    before = cartons("report")
    expect cartons("add acme 999 2000") == refusal("those numbers overlap the range 100-999")
    expect cartons("add acme 9 8") == refusal("the range's last number is below its first")
    expect cartons("add acne 1 9") == refusal("there's no customer named acne")
    expect cartons("issue acne") == refusal("there's no customer named acne")
    expect cartons("report acne") == refusal("there's no customer named acne")
    expect cartons("add acme 1000 1000000000000000000").exit_code == 2
    expect cartons("customer acme --allowance 0").exit_code == 2
    expect cartons("customer Acme --allowance 1").exit_code == 2
    expect cartons("customer ../acme --allowance 1").exit_code == 2
    expect cartons("report") == before
  })
}

test "a damaged ledger is neither used nor replaced" (position: u8, is_cut: Bool) with scenarios {
  with_acme(() => {
    accept(["customer sol --allowance 1"])
    var saved = ledger_bytes()
    at = Int(position) % saved.size
    if is_cut { saved.truncate(at) } else { saved[at] ^= 1 }
    replace_ledger(saved)

    damaged = refusal("the ledger of acme is damaged, so it can't say which numbers are safe")
    expect cartons("customer acme --allowance 8") == damaged
    expect cartons("issue acme -n 1") == damaged
    expect cartons("report") == CommandResult { ..damaged, stdout: "sol: allowance 1 per crash\n" }
  })
}

test "a customer's folder that can't be opened doesn't keep the others out of the report"
    with scenarios {
  with_acme(() => {
    others = cartons("report").stdout
    accept(["customer abc --allowance 1"])
    main_host().edit_disk(disk => { disk.denied = ["plant/abc/ledger"] })
    denied = refusal(`"plant/abc/ledger": access is denied`)
    expect cartons("report") == CommandResult { ..denied, stdout: others }
  })
}

const first_release_ledger = "8214682d7aa205ba39c66713775ed1a9e682241fc09019e80318641868815681a202"
  + "241fc0901865186419e80319e7031868815681a102241fc0901867186682241fc090060101815681a102241fc090"
  + "0201018156816008785a0805"

test "a ledger that the first release saved still reads" with scenarios {
  with_acme(() => {
    replace_ledger(codec.from_hex(first_release_ledger) else panic("it's hex"))
    expect cartons("issue acme -n 1") == CommandResult { stdout: "104\n" }
    expect listing().starts_with(
      "shipped 100, issued 101, doubtful 102, issued 103-104, untouched 105-998, shipped 999,"
    )
  })
}

test "a ledger from before shipments has none, and its scanned numbers may join one"
    with scenarios {
  with_acme(() => {
    replace_ledger(codec.from_hex(first_release_ledger) else panic("it's hex"))
    expect cartons("shipments acme") == CommandResult {}
    expect load("T1", [100]) == CommandResult { stdout: "1 scan\n  1 scanned before: 100\n" }
    expect manifest("T1") == [100]
  })
}

table Action | arguments: Str {
  register   | "-d plant customer sol --allowance 3"
  allow      | "-d plant customer acme --allowance 3"
  add        | "-d plant add acme 1000 1999"
  add_across | "-d plant add acme 1500 2500"
  remove     | "-d plant remove acme 100 999"
  add_again  | "-d plant add acme 100 499"
  report     | "-d plant report"
}

test "two commands at once act as if one ran after the other" (first: Action, second: Action)
    with scenarios {
  with_acme(() => check_concurrent(first.arguments, second.arguments, reads: ["-d plant report"]))
}

test "whatever fails, a command happens completely or not at all" with scenarios {
  action = each(Action.register, Action.allow, Action.add, Action.remove)
  with_acme(() => check_all_or_nothing(action.arguments, reads: ["-d plant report"]))
}
