// Tries the shipment commands with crashes, and beside other docks and a running issuer.
import tasks
import server/scenarios { CommandResult, check_all_or_nothing, check_concurrent }
import ./scenes {
  ask, cartons, issuer_in_mid_block, listing, load, manifest, numbers_in, with_acme,
}

// T1 has 100 and 101, and T2 is empty. 102 and 103 have been issued.
fn with_two_trucks(scene: fn()) {
  with_acme(() => {
    _ = cartons("issue acme -n 4")
    expect load("T1", [100, 101]).exit_code == 0 and load("T2", []).exit_code == 0
    scene()
  })
}

const lookups: List<Text> = [
  "-d plant report --numbers",
  "-d plant shipments acme",
  "-d plant manifest acme T1",
  "-d plant manifest acme T2",
]

table Action  | arguments: Str                             | input: Str {
  load_first  | "-d plant scan acme --shipment T1"         | "102\n103\n"
  load_second | "-d plant scan acme --shipment T2"         | "101\n102\n"
  load_new    | "-d plant scan acme --shipment T3"         | "100\n103\n"
  try_second  | "-d plant scan acme --shipment T2 --check" | "101\n102\n"
  unload      | "-d plant unload acme T1"                  | "100\n101\n"
  close       | "-d plant close acme T1"                   | ""
}

test "whatever fails, a loading, an unloading or a closing is saved whole or not at all"
    with scenarios {
  set_time_limit(120s)
  action = each(Action.load_first, Action.load_new, Action.unload, Action.close)
  with_two_trucks(() => check_all_or_nothing(action.arguments, action.input, reads: lookups))
}

test "two docks at once act as if one went after the other" with scenarios {
  set_time_limit(120s)
  first = each(Action.all)
  second = each(Action.all)
  with_two_trucks(
    () => check_concurrent(
      first.arguments,
      second.arguments,
      reads: lookups,
      first_input: first.input,
      second_input: second.input,
    )
  )
}

test "of three docks with the same carton, just one loads it while the line works" with scenarios {
  with_acme(() => {
    _ = cartons("issue acme -n 4")
    runs = simulate(only: [], () => tasks.map_index(4, i => if i < 3 {
      load("T{i}", [100 + i, 103])
    } else {
      cartons("issue acme -n 3")
    }))

    winner = runs[..3].find_where(run => run.exit_code == 0) else panic("no dock got the carton")
    for i in 0..3 {
      if i == winner {
        expect manifest("T{i}") == [100 + i, 103]
      } else {
        expect manifest("T{i}") == [100 + i] and runs[i].exit_code == 3
        expect runs[i].stdout == "2 scans\n  1 shipped\n  1 already on shipment T{winner}: 103\n"
      }
    }

    expect runs[3] == CommandResult { stdout: "104\n105\n106\n" }
    expect listing() == "shipped 100-103, issued 104-106, untouched 107-999"
  })
}

test "a running issuer carries on through changes to shipments, and undoes none" with scenarios {
  with_acme(() => {
    issuer = issuer_in_mid_block()
    for command in ["scan acme --shipment T1", "unload acme T1", "scan acme --shipment T2"] {
      expect cartons(command, "100\n108").exit_code == 0
      ask(issuer, 5)
    }

    expect cartons("close acme T2") == CommandResult {}
    ask(issuer, 9)
    issuer.close_input()
    expect issuer.wait_for_exit(5s) == 0
    expect numbers_in(issuer.stdout()) == List.filled_by(33, i => 100 + i)
    expect cartons("shipments acme").stdout == "T1: 0 cartons, open\nT2: 2 cartons, closed\n"
  })
}
