// What `load` answers and saves.
import server/scenarios { run_command }
import ../main { failed, has_journal, pages_file, printed, set_up, with_store }

test "load reports refusals, and saves the rest" with scenarios {
  with_store(() => {
    plan = "# Friday\nadd IC 7\nlink IC 7 -> e\nlink e -> IC 7\nlink b -> a\n"
    refusal = "refused: e -> IC 7 would close the loop e -> IC 7 -> e\n"
    expect run_command("db load", input: plan)
      == printed("{refusal}added 1 movement, 2 constraints; refused 1\n", 1)
    expect run_command("db load", input: plan)
      == printed("{refusal}added 0 movements, 0 constraints; refused 1\n", 1)
    expect run_command("db scan") == printed("1 b\n2 a\n3 c\n4 d\n5 IC 7\n6 e\n")
  })
}

test "load applies removals in order, and counts what's added and removed in both lines"
    with scenarios {
  with_store(() => {
    plan = """
      add f
      link a -> f
      unlink f -> a
      link f -> a
      remove x
      unlink a -> f
      link f -> a
      remove f
      """
    reply = """
      not there: f -> a
      refused: f -> a would close the loop f -> a -> f
      not there: x
      removed 1 movement, 2 constraints
      added 1 movement, 2 constraints; refused 1
      """
    expect run_command("db load", input: plan) == printed("{reply}\n", 1)
    expect run_command("db scan") == printed("2 b\n3 c\n4 d\n5 e\n6 a\n")

    nothing = "0 movements, 0 constraints"
    expect run_command("db load", input: "unlink a -> f")
      == printed("not there: a -> f\nremoved {nothing}\nadded {nothing}; refused 0\n")
  })
}

test "a strict load saves an overtaking only if every link is accepted" with scenarios {
  with_store(() => {
    for pair in ["a b", "c d"] { set_up("db link {pair}") }
    before = pages_file()
    plan = "unlink a -> b\nlink b -> a\nlink d -> c\n"
    reply = """
      refused: d -> c would close the loop d -> c -> d
      refused: e -> e would close the loop e -> e
      nothing was saved; refused 2
      """
    expect run_command("db load --strict", input: "{plan}link e -> e") == printed("{reply}\n", 1)
    expect pages_file() == before and not has_journal()

    swapped = "0 movements, 2 constraints"
    expect run_command("db load --strict", input: "remove x\nunlink c -> d\n{plan}")
      == printed("not there: x\nremoved {swapped}\nadded {swapped}; refused 0\n")
    expect run_command("db scan") == printed("1 b\n2 a\n3 d\n4 c\n5 e\n")
  })
}

pub const line_forms =
  "`add NAME`, `link FIRST -> SECOND`, `unlink FIRST -> SECOND` or `remove NAME`"

test "load saves nothing if a line has a mistake" with scenarios {
  with_store(() => {
    expect run_command("db load", input: "add f\nlink b -> a\nlink a -> x")
      == failed(2, "line 3: there's no movement named \"x\"; nothing was saved")
    expect run_command("db load", input: "remove b\nlink a -> b")
      == failed(2, "line 2: there's no movement named \"b\"; nothing was saved")
    expect run_command("db load", input: "add f\nlink a b")
      == failed(2, "line 2: expected {line_forms}; nothing was saved")
    expect run_command("db check") == printed("ok: 5 movements, 0 constraints\n")
  })
}
