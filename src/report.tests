// What `report` and `trace` print. removal.tests has the numbers outside the ranges.
import server/scenarios { CommandResult, main_host }
import ./scenes { accept, cartons, issuer_in_mid_block, load, refusal, with_acme }

test "the report has every range of every customer" with scenarios {
  with_acme(() => {
    accept([
      "add acme 007 7",
      "customer acme --allowance 9",
      "customer sol-2 --allowance 1",
      "add sol-2 0 999999999999999999",
    ])
    expect cartons("report").stdout == """
      acme: allowance 9 per crash
        range 100-999: 0 shipped, 0 issued, 0 doubtful, 900 untouched
        range 7: 0 shipped, 0 issued, 0 doubtful, 1 untouched
      sol-2: allowance 1 per crash
        range 0-999999999999999999: 0 shipped, 0 issued, 0 doubtful, 1000000000000000000 untouched

      """
  })
}

test "a customer's folder that can't be opened doesn't keep the others out of the report"
    with scenarios {
  with_acme(() => {
    others = cartons("report").stdout
    accept(["customer abc --allowance 1"])
    main_host().edit_disk(disk => { disk.denied = ["plant/abc/ledger"] })
    denied = refusal(`"plant/abc/ledger": access is denied`)
    expect cartons("report") == CommandResult { ..denied, stdout: others }
  })
}

test "a trace gives a number's category in the report, and its shipment" with scenarios {
  with_acme(() => {
    issuer_in_mid_block().signal(:kill)
    if each(true, false) { _ = cartons("issue acme -n 0") }
    _ = load("t1", [100, 101, 108])
    _ = load("t2", [101, 999])
    _ = cartons("unload acme T1", "100")
    _ = cartons("close acme T1")

    traces = ["100", "0101", "107", "109", "115", "999"].map(n => cartons("trace acme {n}").stdout)
    expect traces.join("") == """
      100: shipped
      101: shipped, on T1
      107: issued
      109: doubtful
      115: untouched
      999: shipped, on T2

      """
    for n in [99, 1000] {
      expect cartons("trace acme {n}") == refusal("{n} is outside the customer's ranges")
    }

    expect cartons("trace acme 1O1").exit_code == 2
  })
}
