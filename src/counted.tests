// What a run with `-n` can cost a customer.
import server/scenarios { CommandResult, start_command, wait }
import ./scenes { cartons, with_acme }

test "a printer that dies doesn't cost more than the allowance" with scenarios {
  with_acme(() => {
    expect cartons("customer sol --allowance 50") == CommandResult {}
    expect cartons("add sol 1000 9999") == CommandResult {}
    issuer = start_command("-d plant issue sol -n 5000", has_piped_output: true)
    wait(1m)
    issuer.close_output()
    expect cartons("report sol").stdout.contains("0 issued, 0 doubtful, 9000 untouched")
    expect issuer.wait_for_exit(5s) == 1
  })
}
