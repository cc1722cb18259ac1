import sim
import tasks
import unix
import server/scenarios { CommandResult, power_loss, set_disk_fault, start_command, wait }
import ./scenes {
  accept, as_input, ask, cartons, issuer_in_mid_block, listing, numbers_in, refusal, with_acme,
}

test "each line gets a number, and a clean stop wastes none" with scenarios {
  with_acme(() => {
    expect cartons("issue acme", "small\n\nlarge\nlarge")
      == CommandResult { stdout: "100\n101\n102\n103\n" }
    expect cartons("issue acme -n 2") == CommandResult { stdout: "104\n105\n" }
    expect listing() == "issued 100-105, untouched 106-999"
  })
}

test "the issuer goes on to the next range, and stops when none is left" with scenarios {
  with_acme(() => {
    accept(["customer sol --allowance 5", "add sol 8 9", "add sol 1 1"])
    used_up = refusal("no numbers are left, so ask the customer for another range")
    expect cartons("issue sol -n 4") == CommandResult { ..used_up, stdout: "8\n9\n1\n" }
    expect cartons("report sol").stdout.contains("range 1: 0 shipped, 1 issued, 0 doubtful")
  })
}

test "after a kill or a power cut, the whole block is abandoned" with scenarios {
  with_acme(() => {
    issuer = issuer_in_mid_block()
    if each(true, false) { issuer.signal(:kill) } else { power_loss() }
    expect cartons("issue acme -n 1") == CommandResult {
      stdout: "115\n",
      stderr: "cartons: the last issuer didn't finish, so 107-114 is abandoned\n",
    }

    expect listing() == "issued 100-106, doubtful 107-114, issued 115, untouched 116-999"
  })
}

test "blocks shrink when the line slows down" with scenarios {
  sim.set_max_delay(0ms)  // A save then takes only as long as its syncs.
  with_acme(() => {
    issuer = issuer_in_mid_block()
    for _ in 0..9 {
      wait(2s)
      ask(issuer, 1)
    }

    expect listing().starts_with("issued 100-116, doubtful 117, untouched 118-999, (117 is held")
  })
}

test "a fast line gets small blocks when few numbers are left" with scenarios {
  with_acme(() => {
    accept(["customer sol --allowance 50", "add sol 1 30"])
    set_disk_fault(:slow(5ms))
    ask(start_command("-d plant issue sol"), 9)
    expect cartons("report sol").stdout.contains("8 issued, 1 doubtful, 21 untouched")
  })
}

test "numbers that the dock has already seen don't count as left" with scenarios {
  with_acme(() => {
    labeled_elsewhere = List.filled_by(885, i => 115 + i)
    expect cartons("scan acme", as_input(labeled_elsewhere)).exit_code == 3
    issuer_in_mid_block().signal(:kill)
    expect cartons("issue acme -n 1").stdout == "109\n"
  })
}

test "a signal to stop wastes nothing" with scenarios {
  with_acme(() => {
    issuer = issuer_in_mid_block()
    signal: unix.SignalKind = each(:int, :term, :hup)
    issuer.signal(signal)
    expect issuer.wait_for_exit(5s) == Int(signal.exit_code())
    expect listing() == "issued 100-108, untouched 109-999"
  })
}

test "a signal in the middle of a save wastes nothing" with scenarios {
  with_acme(() => {
    set_disk_fault(:slow(5ms))
    issuer = start_command("-d plant issue acme -n 900 --bulk")
    wait(100ms + each(0..40) * 1ms)
    issuer.signal(:term)
    expect issuer.wait_for_exit(5s) == 143
    last = numbers_in(issuer.stdout()).last() else panic("nothing was issued")
    expect listing() == "issued 100-{last}, untouched {last + 1}-999"
  })
}

test "an idle issuer gives back its block, and then carries on" with scenarios {
  with_acme(() => {
    issuer = issuer_in_mid_block()
    issuer.type_text("half a requ")
    wait(1m)
    expect listing() == "issued 100-108, untouched 109-999"
    ask(issuer, 1)
    expect numbers_in(issuer.stdout()).last() == 109
  })
}

test "a second issuer is refused, and the first goes on" with scenarios {
  with_acme(() => {
    issuer = issuer_in_mid_block()
    expect cartons("issue acme -n 1") == refusal("another issuer is running for acme")
    ask(issuer, 1)
    expect numbers_in(issuer.stdout()).last() == 109
  })
}

test "a running issuer skips a number as soon as the dock has seen it" with scenarios {
  with_acme(() => {
    issuer = issuer_in_mid_block()
    _ = cartons("scan acme", "109\n111\n114\n115\n")
    ask(issuer, 4)
    expect numbers_in(issuer.stdout())[9..] == [110, 112, 113, 116]
  })
}

test "nothing is issued if it can't be saved" with scenarios {
  with_acme(() => {
    set_disk_fault(each(:full, :error))
    refused = cartons("issue acme -n 1")
    expect refused.exit_code == 1 and refused.stdout == ""
  })
}

test "a number that couldn't be written is doubtful" with scenarios {
  with_acme(() => {
    issuer = issuer_in_mid_block()
    issuer.close_output()
    issuer.type_text("\n")
    expect issuer.wait_for_exit(5s) == 1
    expect listing() == "issued 100-108, doubtful 109, untouched 110-999"
  })
}

test "issuers that start together share no number" with scenarios {
  with_acme(() => {
    runs = simulate(only: [], () => tasks.map_index(3, _ => cartons("issue acme -n 2")))
    issued = runs.flat_map(result => numbers_in(result.stdout)).sorted()
    served = runs.count(result => result.exit_code == 0)
    expect served >= 1 and issued == List.filled_by(served * 2, i => 100 + i)
  })
}

test "the line, the dock and the office lose none of each other's changes" with scenarios {
  with_acme(() => {
    _ = cartons("issue acme -n 1")
    commands = ["issue acme -n 4", "scan acme", "customer acme --allowance 6"]
    runs = simulate(only: [], () => tasks.map_index(3, i => cartons(commands[i], "100")))
    expect runs[0] == CommandResult { stdout: "101\n102\n103\n104\n" }
    expect listing() == "shipped 100, issued 101-104, untouched 105-999"
    expect cartons("report").stdout.starts_with("acme: allowance 6 ")
  })
}

test "whatever fails, no number repeats and the waste is within the allowance" with scenarios {
  with_acme(() => {
    accept(["customer acme --allowance 3"])

    // A counted run uses up its last block, and a line has part of one to give back.
    command = each("issue acme -n 8 --bulk", "issue acme")
    before = numbers_in(simulate(() => cartons(command, "\n".repeat(8))).stdout)
    expect before == List.filled_by(before.size, i => 100 + i)

    power_loss()
    [after] = numbers_in(cartons("issue acme -n 1").stdout) else panic("the issuer didn't recover")
    wasted = after - (100 + before.size)
    expect 0 <= wasted <= 3

    power_loss()
    expect cartons("issue acme -n 1") == CommandResult { stdout: "{after + 1}\n" }
  })
}
