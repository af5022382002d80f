// These tests run the real main on a simulated machine.
import server/scenarios { CommandResult, check_concurrent, run_command, start_command }

// Runs a test's commands on a machine whose store, db, has the movements a to e in that order.
fn with_store(scene: fn()) {
  scenarios.run(main, autostart: false, () => {
    expect run_command("db init") == CommandResult {}
    expect run_command("db add a b c d e") == printed("1 a\n2 b\n3 c\n4 d\n5 e\n")
    scene()
  })
}

fn printed(stdout: Str, exit_code: Int = 0) -> CommandResult { CommandResult { exit_code, stdout } }

fn failed(exit_code: Int, message: Str) -> CommandResult {
  CommandResult { exit_code, stderr: "order: {message}\n" }
}

test "a new movement goes last, and repeating add or init changes nothing" with scenarios {
  with_store(() => {
    expect run_command("db add f b f") == printed("6 f\n2 b\n6 f\n")
    expect run_command("db init") == CommandResult {}
    expect run_command("db scan") == printed("1 a\n2 b\n3 c\n4 d\n5 e\n6 f\n")
    expect run_command("db position f") == printed("6 f\n")
  })
}

test "scan lists a stretch" with scenarios {
  with_store(() => {
    expect run_command("db scan --from 2 --to 3") == printed("2 b\n3 c\n")
    expect run_command("db scan --from 5 --to {Int.max_value()}") == printed("5 e\n")
    expect run_command("db scan --from {Int.max_value()}") == printed("")
    expect run_command("db scan --from 0").exit_code == 2
  })
}

test "a wrong request exits with 2" with scenarios {
  with_store(() => {
    expect run_command("db position x") == failed(2, "there's no movement named \"x\"")
    expect run_command("other scan") == failed(2, "other isn't a store")
    expect run_command("other add a") == failed(2, "other isn't a store")
    expect run_command("db add 'x->y'").exit_code == 2
    expect run_command("--help").stdout.contains("usage")
  })
}

test "a reader that goes away ends the tool with 141" with scenarios {
  with_store(() => {
    process = start_command("db scan")
    process.close_output()
    expect process.wait_for_exit(1m) == 141
  })
}

// Every command that writes, and one that reads.
table Concurrent | arguments: Str {
  init           | "db init"
  add_x          | "db add x"
  add_y          | "db add y"
  scan           | "db scan"
}

test "two commands at once act as if one ran after the other" (
  first: Concurrent,
  second: Concurrent,
) with scenarios {
  with_store(() => check_concurrent(first.arguments, second.arguments, reads: ["db scan"]))
}
