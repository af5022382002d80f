// What each single command answers, and how it exits.
import server/scenarios { CommandResult, read_file_bytes, run_command }
import ../main { failed, junction_plan, pages_file, printed, set_up, with_store }
import ./crashes { stop_in_first_write }

test "a new movement goes last, and repeating add or init changes nothing" with scenarios {
  with_store(() => {
    expect run_command("db add f b f") == printed("6 f\n2 b\n6 f\n")
    expect run_command("db init") == CommandResult {}
    expect run_command("db scan") == printed("1 a\n2 b\n3 c\n4 d\n5 e\n6 f\n")
    expect run_command("db position f") == printed("6 f\n")
  })
}

test "scan lists a stretch" with scenarios {
  with_store(() => {
    expect run_command("db scan --from 2 --to 3") == printed("2 b\n3 c\n")
    expect run_command("db scan --from 5 --to {Int.max_value()}") == printed("5 e\n")
    expect run_command("db scan --from {Int.max_value()}") == printed("")
    expect run_command("db scan --from 0").exit_code == 2
  })
}

test "a backward constraint moves only what it has to" with scenarios {
  with_store(() => {
    expect run_command("db link a e") == printed("added: a -> e\n")
    expect run_command("db link d b")
      == printed("added: d -> b\nmoved from 4 to 2: d\nmoved from 2 to 4: b\n")
    expect run_command("db link d b") == printed("already there: d -> b\n")
    expect run_command("db scan") == printed("1 a\n2 d\n3 c\n4 b\n5 e\n")
  })
}

test "a loop is refused and shown, and nothing is written" with scenarios {
  with_store(() => {
    for pair in ["a c", "c e"] { set_up("db link {pair}") }
    before = read_file_bytes("db/pages")
    for command in ["link", "why"] {
      expect run_command("db {command} e a")
        == printed("refused: e -> a would close the loop e -> a -> c -> e\n", 1)
      expect run_command("db {command} b b")
        == printed("refused: b -> b would close the loop b -> b\n", 1)
    }

    expect run_command("db why e b") == printed("allowed: e -> b closes no loop\n")
    expect read_file_bytes("db/pages") == before
  })
}

test "a movement forces another by constraints, and not just by coming first" with scenarios {
  with_store(() => {
    for pair in ["a c", "c e"] { set_up("db link {pair}") }
    expect run_command("db forces a e") == printed("yes: a -> c -> e\n")
    for pair in ["a b", "e a", "a a"] {
      expect run_command("db forces {pair}") == printed("no\n", 1)
    }
  })
}

test "a trade that would break a constraint is refused, until that's taken back" with scenarios {
  with_store(() => {
    plan = "link a -> c\nlink b -> e\nlink a -> b\nlink a -> e\nlink d -> e"
    set_up("db load", input: plan)
    for (first, second) in [("a", "b"), ("a", "c"), ("a", "e"), ("b", "e"), ("d", "e")] {
      before = pages_file()
      expect run_command("db prefer e a")
        == printed("refused: trading e and a would break {first} -> {second}\n", 1)
      expect pages_file() == before
      set_up("db unlink {first} {second}")
    }

    expect run_command("db prefer e a") == printed("moved from 5 to 1: e\nmoved from 1 to 5: a\n")
  })
}

test "a preference that's already met, or is a mistake, writes nothing" with scenarios {
  with_store(() => {
    before = pages_file()
    expect run_command("db prefer a e") == printed("already ahead: a\n")
    expect run_command("db prefer c c") == failed(2, "\"c\" can't be put ahead of itself")
    for pair in ["x a", "a x", "x x"] {
      expect run_command("db prefer {pair}") == failed(2, "there's no movement named \"x\"")
    }

    expect run_command("db load", input: "prefer e -> a").exit_code == 2
    expect pages_file() == before
  })
}

test "unlink takes back one constraint, and says whether it's still forced" with scenarios {
  with_store(() => {
    for pair in ["a c", "a e", "c e"] { set_up("db link {pair}") }
    expect run_command("db unlink a e") == printed("removed: a -> e\nstill forced: a -> c -> e\n")
    expect run_command("db unlink a e") == printed("not there: a -> e\nstill forced: a -> c -> e\n")
    expect run_command("db unlink c e") == printed("removed: c -> e\n")
    expect run_command("db forces a e") == printed("no\n", 1)
    expect run_command("db links e") == printed("")
    expect run_command("db check") == printed("ok: 5 movements, 1 constraint\n")
  })
}

test "a constraint that was taken back refuses and moves nothing, and can be entered again"
    with scenarios {
  with_store(() => {
    for command in ["link a c", "link a e", "unlink a c", "unlink a e"] { set_up("db {command}") }

    expect run_command("db link e a")
      == printed("added: e -> a\nmoved from 5 to 1: e\nmoved from 1 to 5: a\n")
    expect run_command("db link a c")
      == printed("added: a -> c\nmoved from 5 to 3: a\nmoved from 3 to 5: c\n")
    expect run_command("db check") == printed("ok: 5 movements, 2 constraints\n")
  })
}

test "remove takes a movement's constraints with it, and bridges nothing" with scenarios {
  with_store(() => {
    set_up("db load", input: junction_plan)
    links = "removed: a -> c\nremoved: d -> c\nremoved: c -> b\nremoved: c -> e\n"
    expect run_command("db remove c c b")
      == printed("{links}removed from 3: c\nnot there: c\nremoved: d -> b\nremoved from 4: b\n")
    expect run_command("db forces a e") == printed("no\n", 1)
    expect run_command("db export") == printed("add a\nadd d\nadd e\n")
    expect run_command("db check") == printed("ok: 3 movements, 0 constraints\n")
  })
}

test "a removed name is unknown, until it's added as a new movement" with scenarios {
  with_store(() => {
    for command in ["link a e", "remove e"] { set_up("db {command}") }
    for command in ["position e", "links e", "link a e", "link e a", "forces a e", "why e a"] {
      expect run_command("db {command}") == failed(2, "there's no movement named \"e\"")
    }

    expect run_command("db unlink a e") == printed("not there: a -> e\n")
    expect run_command("db add e e") == printed("6 e\n6 e\n")
    expect run_command("db links e") == printed("")
  })
}

test "a gap stays empty when movements cross it, and scan's bounds are positions" with scenarios {
  with_store(() => {
    expect run_command("db remove b c") == printed("removed from 2: b\nremoved from 3: c\n")
    set_up("db link e a")
    expect run_command("db scan") == printed("1 e\n4 d\n5 a\n")
    expect run_command("db scan --from 2 --to 4") == printed("4 d\n")
    expect run_command("db scan --from 2 --to 3") == printed("")
  })
}

test "taking back what isn't there writes nothing" with scenarios {
  with_store(() => {
    set_up("db link a b")
    before = pages_file()
    expect run_command("db remove x") == printed("not there: x\n")
    for (first, second) in [("b", "a"), ("a", "a"), ("a", "x"), ("x", "a")] {
      expect run_command("db unlink {first} {second}")
        == printed("not there: {first} -> {second}\n")
    }

    expect pages_file() == before
  })
}

test "links and export list constraints by position, and write nothing" with scenarios {
  with_store(() => {
    expect run_command("db links c") == printed("")
    expect run_command("db links x") == failed(2, "there's no movement named \"x\"")
    set_up("db load", input: junction_plan)
    stop_in_first_write("db link a e")
    before = pages_file()

    expect run_command("db links c") == printed("a -> c\nd -> c\nc -> b\nc -> e\n")
    adds = "add a\nadd d\nadd c\nadd b\nadd e\n"
    links = "link a -> c\nlink a -> e\nlink d -> c\nlink d -> b\nlink c -> b\nlink c -> e\n"
    expect run_command("db export") == printed(adds + links)
    expect pages_file() == before
  })
}

test "a wrong request exits with 2" with scenarios {
  with_store(() => {
    expect run_command("db position x") == failed(2, "there's no movement named \"x\"")
    expect run_command("db link a x") == failed(2, "there's no movement named \"x\"")
    expect run_command("other scan") == failed(2, "other isn't a store")
    expect run_command("other add a") == failed(2, "other isn't a store")
    expect run_command("db add 'x->y'").exit_code == 2
    expect run_command("--help").stdout.contains("usage")
  })
}
