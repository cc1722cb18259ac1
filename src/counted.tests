// What a run with `-n` can cost a customer.
import server/scenarios { CommandResult, power_loss, set_disk_fault, start_command, wait }
import ./accounting
import ./scenes {
  accept, cartons, issuer_in_mid_block, listing, numbers_in, refusal, saved_ledger, with_acme,
  without_change,
}

test "a printer that dies doesn't cost more than the allowance" with scenarios {
  with_acme(() => {
    accept(["customer sol --allowance 50", "add sol 1000 9999"])
    issuer = start_command("-d plant issue sol -n 5000", has_piped_output: true)
    wait(1m)
    issuer.close_output()
    expect cartons("report sol").stdout.contains("0 issued, 0 doubtful, 9000 untouched")
    expect issuer.wait_for_exit(5s) == 1
  })
}

test "a count above the allowance needs --bulk" with scenarios {
  with_acme(() => {
    accept(["customer acme --allowance 3"])
    expect cartons("issue acme -n 4")
      == refusal("a run of 4 could waste more than the allowance of 3, so it needs --bulk")
    expect cartons("issue acme -n 3") == CommandResult { stdout: "100\n101\n102\n" }
    expect cartons("issue acme -n 4 --bulk") == CommandResult { stdout: "103\n104\n105\n106\n" }
    expect cartons("issue acme -n 0 --bulk") == CommandResult {}

    uncounted = cartons("issue acme --bulk", "\n")
    expect uncounted.exit_code == 2 and uncounted.stderr.contains("--bulk needs -n")
    expect listing() == "issued 100-106, untouched 107-999"
  })
}

test "a refused count leaves another issuer's block alone, even a dead one's" with scenarios {
  with_acme(() => {
    issuer = issuer_in_mid_block()
    if each(true, false) { issuer.signal(:kill) }
    without_change(() => {
      expect cartons("issue acme -n 9")
        == refusal("a run of 9 could waste more than the allowance of 8, so it needs --bulk")
    })
  })
}

test "a count is held to the allowance that the run started with" with scenarios {
  with_acme(() => {
    set_disk_fault(:slow(5ms))
    issuer = start_command("-d plant issue acme -n 8")
    wait(5ms)
    accept(["customer acme --allowance 2"])
    expect numbers_in(issuer.stdout()).size < 8
    expect issuer.wait_for_exit(5s) == 0
    expect listing() == "issued 100-107, untouched 108-999"
  })
}

test "a run that's killed partway has taken no more than its count" with scenarios {
  with_acme(() => {
    accept(["customer sol --allowance 50", "add sol 1000 9999"])
    set_disk_fault(:slow(5ms))
    issuer = start_command("-d plant issue sol -n 50")
    while saved_ledger("sol").ranges[0].settled < 1031 { wait(1ms) }
    issuer.signal(:kill)
    expect cartons("report sol").stdout.contains("31 issued, 19 doubtful, 8950 untouched")
  })
}

type Few = Int where 1 <= it <= 20
type Ending = finish | stop | kill | power_cut | closed_output

// The run starts `room` numbers from a range's end. The dock has seen the number `stray` places on,
// or sees it while the run is under way.
data Run { allowance: Few, count: Few, is_bulk: Bool, room: Few, stray: Few, scans_first: Bool }

// How many of sol's numbers are issued or doubtful, as they'd stay if the issuer were killed now.
fn taken() -> Int {
  ledger = saved_ledger("sol")
  pieces = ledger.ranges.flat_map(range => accounting.Account(ledger).divide(range.numbers))
  accounting.total(pieces, :issued) + accounting.total(pieces, :doubtful)
}

test "however a run ends, it takes no more than its count" (run: Run, ending: Ending, steps: Few)
    with scenarios {
  with_acme(() => {
    accept([
      "customer sol --allowance {run.allowance}",
      "add sol 1 {run.room}",
      "add sol {run.room + 1} 9999",
    ])
    if run.scans_first { expect cartons("scan sol", "{run.stray}").exit_code == 3 }

    set_disk_fault(:slow(5ms), optional: true)
    bulk = if run.is_bulk { " --bulk" } else { "" }
    issuer = start_command("-d plant issue sol -n {run.count}{bulk}")
    limit = if run.is_bulk or run.count <= run.allowance { run.count } else { 0 }
    for step in 0..steps {
      wait(10ms)
      if step == 4 and not run.scans_first { _ = cartons("scan sol", "{run.stray}") }
      expect taken() <= limit
    }

    match ending {
      :finish => {}
      :stop => issuer.signal(:term)
      :kill => issuer.signal(:kill)
      :power_cut => power_loss()
      :closed_output => issuer.close_output()
    }

    exit_code = issuer.wait_for_exit(5s)
    written = numbers_in(issuer.stdout()).size
    expect written <= limit and taken() <= min(limit, written + run.allowance)
    if ending is :finish {
      expect written == limit and exit_code == if limit == 0 { 1 } else { 0 }
    }
  })
}
