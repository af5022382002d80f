// Commands that run at the same time.
import tasks
import server/scenarios { check_concurrent, power_loss, run_command }
import ../main { printed, with_store }

// Every command that writes, and one that reads.
table Concurrent | arguments: Str {
  init           | "db init"
  add_x          | "db add x"
  add_y          | "db add y"
  link           | "db link d b"
  opposite_link  | "db link b d"
  prefer         | "db prefer d b"
  unlink         | "db unlink d b"
  remove         | "db remove b d"
  load           | "db load"
  scan           | "db scan"
}

test "two commands at once act as if one ran after the other" (
  first: Concurrent,
  second: Concurrent,
) with scenarios {
  plan = "add z\nlink z -> b\nlink b -> d\n"
  with_store(
    () => check_concurrent(
      first.arguments,
      second.arguments,
      reads: ["db scan", "db check"],
      first_input: plan,
      second_input: plan,
    )
  )
}

test "when three planners race to close a loop, what's confirmed is kept" with scenarios {
  pairs = ["e c", "c a", "a e"]
  with_store(() => {
    results = simulate(() => tasks.map(pairs, pair => run_command("db link {pair}")))

    // This builds on whatever the failure left behind.
    expect run_command("db add f") == printed("6 f\n")
    power_loss()

    expect run_command("db check").stdout.starts_with("ok: 6 movements")
    expect results.count(result => result.exit_code == 0) <= 2
    for index, pair in pairs {
      if results[index].exit_code == 0 { expect run_command("db forces {pair}").exit_code == 0 }
    }
  })
}

test "when a train is cancelled as two planners link it, none of its constraints is left"
    with scenarios {
  with_store(() => {
    changes = ["db link e c", "db remove c", "db link c a"]
    results = simulate(() => tasks.map(changes, change => run_command(change)))

    repeated = run_command("db remove c")
    expect repeated.exit_code == 0
    if results[1].exit_code == 0 { expect repeated == printed("not there: c\n") }
    power_loss()
    expect run_command("db check") == printed("ok: 4 movements, 0 constraints\n")
  })
}

test "when two planners prefer a train as a third links it, the constraint holds" with scenarios {
  with_store(() => {
    changes = ["db prefer e a", "db link c e", "db prefer e b"]
    results = simulate(() => tasks.map(changes, change => run_command(change)))

    expect run_command("db add f") == printed("6 f\n")
    power_loss()
    expect run_command("db check").stdout.starts_with("ok: 6 movements")
    expect run_command("db position d") == printed("4 d\n")
    if results[1].exit_code == 0 {
      expect run_command("db forces c e") == printed("yes: c -> e\n")
    }
  })
}
