// Crashes at the step from one range to the next, and while the dock is recording scans.
import tasks
import server/scenarios { CommandResult, power_loss, set_disk_fault, start_command, wait }
import ./scenes {
  accept, as_input, ask, cartons, expand, issuer_in_mid_block, listing, numbers_in, with_acme,
}

const allowance = 3

// Gives sol the range 500-504 and then a long one, and returns their numbers in the order of use.
fn add_two_ranges(second: Int) -> List<Int> {
  accept([
    "customer sol --allowance {allowance}",
    "add sol 500 504",
    "add sol {second} {second + 99}",
  ])
  List.filled_by(5, i => 500 + i) + List.filled_by(100, i => second + i)
}

// The numbers that a customer's report puts in a category, range by range.
fn reported(customer: Str, category: Str) -> List<Int> {
  cartons("report {customer} --numbers").stdout.lines().flat_map(line => {
    [name, span] = line.words().list() else return List<Int>()
    if name == category { expand(span) } else { List<Int>() }
  })
}

// Restarts after a run that printed `before`, and accounts for every number.
fn check_recovery(order: [Int], before: [Int]) {
  expect before == order[..before.size]

  power_loss()
  after = numbers_in(cartons("issue sol -n 6 --bulk").stdout)
  resumed = order.find(after[0]) else panic("{after[0]} isn't one of sol's numbers")
  expect before.size <= resumed <= before.size + allowance
  expect after == order[resumed..resumed + 6]
  expect reported("sol", "issued").all(n => before.has(n) or after.has(n))
  expect reported("sol", "doubtful").size <= allowance

  // Once every carton has been scanned, the doubtful numbers are exactly the wasted ones.
  expect cartons("scan sol", as_input(before + after)).exit_code == 0
  expect reported("sol", "shipped") == before + after
  expect reported("sol", "doubtful") == order[before.size..resumed]
  expect reported("sol", "untouched") == order[resumed + 6..]
}

test "a kill at a range's end abandons nothing of the next range" with scenarios {
  with_acme(() => {
    _ = add_two_ranges(505)
    set_disk_fault(:slow(5ms))
    issuer = start_command("-d plant issue sol")
    ask(issuer, 4)
    issuer.signal(:kill)
    expect cartons("issue sol -n 1") == CommandResult {
      stdout: "505\n",
      stderr: "cartons: the last issuer didn't finish, so 503-504 is abandoned\n",
    }
  })
}

test "whatever fails at the step to the next range, every number is accounted for" with scenarios {
  set_time_limit(120s)
  with_acme(() => {
    // The second range either touches the first, or lies below it.
    order = add_two_ranges(each(505, 100))
    expect numbers_in(cartons("issue sol -n 4 --bulk").stdout) == order[..4]
    run = simulate(() => cartons("issue sol -n 2"))
    check_recovery(order, order[..4] + numbers_in(run.stdout))
  })
}

test "a kill at any moment of a run across two ranges is accounted for" with scenarios {
  with_acme(() => {
    order = add_two_ranges(each(505, 100))
    set_disk_fault(:slow(5ms), optional: true)
    issuer = start_command("-d plant issue sol -n 80 --bulk")
    wait(each(0..40) * 4ms)  // The step to the next range takes from about 110 to 135 ms.
    issuer.signal(:kill)
    check_recovery(order, numbers_in(issuer.stdout()))
  })
}

test "whatever fails while the line and the dock both work, neither loses anything" with scenarios {
  set_time_limit(120s)
  with_acme(() => {
    order = add_two_ranges(505)
    earlier = numbers_in(cartons("issue sol -n 4 --bulk").stdout)

    // 511 is on a carton that was labeled elsewhere, and is beyond the reach of this run's blocks.
    batch = [500, 503, 511]
    runs = simulate(() => tasks.map_index(2, i => if i == 0 {
      cartons("issue sol -n 2")
    } else {
      cartons("scan sol", as_input(batch))
    }))

    power_loss()
    shipped = reported("sol", "shipped")
    expect shipped == batch or (shipped.is_empty() and runs[1].exit_code != 3)

    before = earlier + numbers_in(runs[0].stdout)
    after = numbers_in(cartons("issue sol -n 9 --bulk").stdout)
    resumed = order.find(after[0]) else panic("{after[0]} isn't one of sol's numbers")
    expect before == order[..before.size] and before.size <= resumed <= before.size + allowance
    expect after == order[resumed..].filter(n => not shipped.has(n))[..9]
    expect reported("sol", "shipped") == shipped
  })
}

test "a kill at any moment of the dock's save loses no scan and repeats no number" with scenarios {
  with_acme(() => {
    issuer = issuer_in_mid_block()
    dock = start_command("-d plant scan acme", piped_input: "100\n108\n200\n".bytes)

    // The issuer finishes its block, and takes turns with the dock to save the next.
    issuer.type_text("\n".repeat(7))
    wait(each(0..26) * 2ms)  // The two saves take about 45 ms.
    issuer.signal(:kill)
    [after] = numbers_in(cartons("issue acme -n 1").stdout) else panic("the issuer didn't recover")
    expect dock.wait_for_exit(5s) == 3

    before = numbers_in(issuer.stdout())
    expect before == List.filled_by(before.size, i => 100 + i)
    expect 0 <= after - (100 + before.size) <= 8
    expect reported("acme", "shipped") == [100, 108, 200]
    expect reported("acme", "issued").all(n => before.has(n) or n == after)
    expect reported("acme", "untouched").first() == after + 1
  })
}

test "an issuer carries on if the dock is killed in the middle of a save" with scenarios {
  with_acme(() => {
    issuer = issuer_in_mid_block()
    dock = start_command("-d plant scan acme", piped_input: "110\n116\n".bytes)
    wait(each(0..16) * 2ms)
    dock.signal(:kill)
    is_recorded = listing().contains("shipped")

    ask(issuer, 9)
    expected = List.filled_by(11, i => 109 + i).filter(n => not (is_recorded and n is 110 | 116))
    expect numbers_in(issuer.stdout())[9..] == expected[..9]
  })
}
