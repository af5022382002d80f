// Kills, power cuts and failing disks, and the advice that follows a failed commit.
import server/scenarios {
  CommandResult, check_all_or_nothing, main_host, power_loss, run_command, set_disk_fault,
  write_file,
}
import ../main { has_journal, junction_plan, pages_file, printed, set_up, with_store }
import ./requests { Request }

test "whatever fails, init makes a whole store or none" with scenarios {
  with_store(() => check_all_or_nothing("new init", reads: ["new check"]))
}

test "whatever fails, a renumbering is all there or not there at all" with scenarios {
  with_store(() => {
    set_up("db load", input: "link a -> c\nlink d -> e")
    check_all_or_nothing("db link e a", reads: ["db scan", "db check"])
  })
}

test "whatever fails, a load that adds pages is all there or not there at all" with scenarios {
  plan = "add f\nlink f -> a\nlink e -> b"
  with_store(() => check_all_or_nothing("db load", input: plan, reads: ["db scan", "db check"]))
}

test "whatever fails, a removal is all there or not there at all" with scenarios {
  set_time_limit(120s)
  with_store(() => {
    set_up("db load", input: junction_plan)
    check_all_or_nothing(
      each("db unlink a c", "db remove c b", "db load --strict"),
      input: "unlink a -> c\nremove b\nlink c -> a",
      reads: ["db scan", "db export", "db check"],
    )
  })
}

test "whatever fails, a trade is all there or not there at all" with scenarios {
  with_store(() => check_all_or_nothing("db prefer d b", reads: ["db scan", "db check"]))
}

// A command here makes fewer file operations than this.
pub const max_steps = 60

// Has the disk fail the command a step later each time, until it gets far enough. Returns how that
// run ended.
fn fail_until(is_far_enough: fn() -> Bool, arguments: Str, input: Str = "") -> CommandResult {
  for steps in 0..max_steps {
    main_host().edit_disk((edit disk) => disk.failing_changes = [steps])
    result = run_command(arguments, input)
    expect result.exit_code == 3 and result.stdout == ""
    if is_far_enough() { return result }
  }

  panic("the command gets that far before its last step")
}

// Leaves the command's journal saved, and half of a page written.
pub fn stop_in_first_write(arguments: Str) {
  before = pages_file()
  _ = fail_until(() => not before.starts_with(pages_file()), arguments)
  expect has_journal()
}

test "whatever fails, a change on top of a leftover journal is all there or not at all"
    with scenarios {
  set_time_limit(120s)
  with_store(() => {
    stop_in_first_write("db link d b")
    expect run_command("db scan") == printed("1 a\n2 d\n3 c\n4 b\n5 e\n")

    // The first of these changes the same pages as the journal, and the second only some of them.
    command = each("db link e d", "db add f")
    check_all_or_nothing(command, reads: ["db scan", "db check", "db forces d b"])
  })
}

test "repeating an interrupted prefer finishes the trade, and doesn't undo it" with scenarios {
  with_store(() => {
    stop_in_first_write("db prefer d b")
    expect run_command("db prefer d b") == printed("already ahead: d\n")
    expect not has_journal()
    power_loss()
    expect run_command("db scan") == printed("1 a\n2 d\n3 c\n4 b\n5 e\n")
  })
}

test "on a full disk, a change fails with 3 and questions are still answered" with scenarios {
  with_store(() => {
    set_disk_fault(:full)
    result = run_command("db link e a")
    expect result.exit_code == 3 and result.stdout == "" and result.stderr.contains("run it again")
    expect run_command("db position e") == printed("5 e\n")
  })
}

const run_again = "; the change may not have been saved, so run it again\n"
const look_first = "; the change may have been saved, so look before you repeat it\n"

test "a failed load that links and unlinks says to look before repeating it" with scenarios {
  with_store(() => {
    set_up("db link a b")
    expect fail_until(has_journal, "db load", "link b -> a\nunlink a -> b").stderr
      .ends_with(look_first)
    expect run_command("db links a") == printed("")
  })
}

test "a repeat is advised for all but a mixed load, and gives the same store as one run" (
  requests: [Request; 4],
) with scenarios {
  set_time_limit(120s)
  with_store(() => {
    set_up("db link a b")
    for request in requests {
      before = pages_file()
      _ = run_command(request.arguments(), request.input())
      if pages_file() == before { continue }
      once = (run_command("db scan"), run_command("db export"))

      write_file("db/pages", before)
      advice = fail_until(has_journal, request.arguments(), request.input()).stderr
      next = if advice.ends_with(run_again) { request.arguments() } else { "db init" }
      expect run_command(next, request.input()).exit_code <= 1
      expect (run_command("db scan"), run_command("db export")) == once

      additions = request.lines().count(change => change is :add(_) | :link(_, _))
      expect advice.ends_with(
        if 0 < additions < request.lines().size { look_first } else { run_again }
      )
    }
  })
}
