// What a run with `-n` can cost a customer.
import server/scenarios { CommandResult, read_file_bytes, set_disk_fault, start_command, wait }
import ./scenes {
  cartons, issuer_in_mid_block, listing, numbers_in, refusal, saved_ledger, with_acme,
}

test "a printer that dies doesn't cost more than the allowance" with scenarios {
  with_acme(() => {
    expect cartons("customer sol --allowance 50") == CommandResult {}
    expect cartons("add sol 1000 9999") == CommandResult {}
    issuer = start_command("-d plant issue sol -n 5000", has_piped_output: true)
    wait(1m)
    issuer.close_output()
    expect cartons("report sol").stdout.contains("0 issued, 0 doubtful, 9000 untouched")
    expect issuer.wait_for_exit(5s) == 1
  })
}

test "a count above the allowance needs --bulk" with scenarios {
  with_acme(() => {
    expect cartons("customer acme --allowance 3") == CommandResult {}
    expect cartons("issue acme -n 4")
      == refusal("a run of 4 could waste more than the allowance of 3, so it needs --bulk")
    expect cartons("issue acme -n 3") == CommandResult { stdout: "100\n101\n102\n" }
    expect cartons("issue acme -n 4 --bulk") == CommandResult { stdout: "103\n104\n105\n106\n" }
    expect cartons("issue acme -n 0 --bulk") == CommandResult {}

    uncounted = cartons("issue acme --bulk", "\n")
    expect uncounted.exit_code == 2 and uncounted.stderr.contains("--bulk needs -n")
    expect listing() == "issued 100-106, untouched 107-999"
  })
}

test "a refused count leaves another issuer's block alone, even a dead one's" with scenarios {
  with_acme(() => {
    issuer = issuer_in_mid_block()
    if each(true, false) { issuer.signal(:kill) }
    before = read_file_bytes("plant/acme/ledger")
    expect cartons("issue acme -n 9")
      == refusal("a run of 9 could waste more than the allowance of 8, so it needs --bulk")
    expect read_file_bytes("plant/acme/ledger") == before
  })
}

test "a count is held to the allowance that the run started with" with scenarios {
  with_acme(() => {
    set_disk_fault(:slow(5ms))
    issuer = start_command("-d plant issue acme -n 8")
    wait(5ms)
    expect cartons("customer acme --allowance 2") == CommandResult {}
    expect numbers_in(issuer.stdout()).size < 8
    expect issuer.wait_for_exit(5s) == 0
    expect listing() == "issued 100-107, untouched 108-999"
  })
}

test "a run that's killed partway has taken no more than its count" with scenarios {
  with_acme(() => {
    expect cartons("customer sol --allowance 50") == CommandResult {}
    expect cartons("add sol 1000 9999") == CommandResult {}
    set_disk_fault(:slow(5ms))
    issuer = start_command("-d plant issue sol -n 50")
    while saved_ledger("sol").ranges[0].settled < 1031 { wait(1ms) }
    issuer.signal(:kill)
    expect cartons("report sol").stdout.contains("31 issued, 19 doubtful, 8950 untouched")
  })
}
