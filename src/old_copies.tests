// Someone puts back an old copy of a ledger while its issuer is running.
import server/scenarios { HostProcess, start_command, wait }
import ./scenes {
  accept, ask, cartons, issuer_in_mid_block, ledger_bytes, listing, numbers_in, replace_ledger,
  with_acme,
}

// Puts back `backup` and asks for more numbers, which has to end the issuer.
fn expect_stop(issuer: HostProcess, backup: [u8], customer: Str = "acme", requests: Size = 1) {
  replace_ledger(backup, customer)
  issuer.type_text("\n".repeat(requests))
  expect issuer.wait_for_exit(5s) == 1 and issuer.stderr().contains("may be an old copy")
}

test "a running issuer stops if an old ledger is put back" with scenarios {
  with_acme(() => {
    backup = ledger_bytes()
    issuer = issuer_in_mid_block()
    wait(each(0s, 1m))
    expect_stop(issuer, backup)
    expect numbers_in(issuer.stdout()).last() == 108
  })
}

test "an issuer that's waiting for its first request notices an old ledger" with scenarios {
  with_acme(() => {
    backup = ledger_bytes()
    expect cartons("issue acme -n 1").stdout == "100\n"
    issuer = start_command("-d plant issue acme")
    wait(1s)
    expect_stop(issuer, backup)
    expect issuer.stdout() == ""
  })
}

test "a running issuer notices an old ledger that lacks only a scan" with scenarios {
  with_acme(() => {
    issuer = issuer_in_mid_block()
    backup = ledger_bytes()
    expect cartons("scan acme", "115").exit_code == 3
    ask(issuer, 1)
    expect_stop(issuer, backup, requests: 6)
    expect numbers_in(issuer.stdout()).last() == 109
    expect listing() == "issued 100-109, untouched 110-999"
  })
}

test "a running issuer notices an old ledger that lacks only a removal" with scenarios {
  with_acme(() => {
    accept(["add acme 1000 1999"])
    issuer = issuer_in_mid_block()
    backup = ledger_bytes()
    accept(["remove acme 1000 1999"])
    ask(issuer, 1)
    expect_stop(issuer, backup)
    expect numbers_in(issuer.stdout()).last() == 109
  })
}

test "an idle issuer notices an old ledger where two ranges touch" with scenarios {
  with_acme(() => {
    accept(["customer sol --allowance 5", "add sol 1 3", "add sol 4 9"])
    backup = ledger_bytes("sol")
    issuer = start_command("-d plant issue sol")
    ask(issuer, 3)
    wait(1m)
    expect_stop(issuer, backup, "sol")
    expect issuer.stdout() == "1\n2\n3\n"
  })
}
