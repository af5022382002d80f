// Backups that are put back, beside a leftover journal or while a command runs.
import sim
import server/scenarios {
  CommandResult, main_host, read_file_bytes, run_command, start_command, write_file,
}
import ../main { pages_file, printed, set_up, store_files, with_store }
import ../pager
import ./crashes { max_steps, stop_in_first_write }
import ./damage { expect_left_alone }
import ./requests { Request }

test "a backup that's put beside a crash's journal isn't overwritten" with scenarios {
  with_store(() => {
    set_up("db link a b")
    backup = pages_file()
    set_up("db add f")
    stop_in_first_write("db link a c")
    write_file("db/pages", backup)
    expect run_command("db init").exit_code == 3 and pages_file() == backup
  })
}

test "pages that were copied after a kill in mid-commit aren't overwritten by a later journal"
    with scenarios {
  with_store(() => {
    set_up("db link a e")
    stop_in_first_write("db link a b")
    backup = pages_file()
    set_up("db add f")
    stop_in_first_write("db link a c")
    write_file("db/pages", backup)
    expect_left_alone()
  })
}

fn rename(from: Path, to: Path) {
  main_host().edit_disk((edit disk) => {
    with Fs = edit disk { expect Fs.rename(:path(from), :path(to)) is :done }
  })
}

type Replacement = pages | folder | deleted_folder | folder_with_same_pages

// Puts the folder `backup`, or just its pages, in the store's place, without taking its lock.
fn restore(how: Replacement) {
  if how is not :pages {
    rename("db", "old")
    rename("backup", "db")
  }

  match how {
    :pages => rename("backup/pages", "db/pages")
    :folder => {}
    :deleted_folder => scenarios.remove_file("old/pages")
    :folder_with_same_pages => rename("old/pages", "db/pages")
  }
}

// Runs a command that has to wait for a slow question, and calls `meanwhile` as it does.
fn run_after_wait(arguments: Str, input: Str, meanwhile: fn()) -> CommandResult {
  var question: pager.Pager? = main_host().run_function(() => pager.open_pager("db", :read))
  waiting = start_command(arguments, piped_input: input.bytes)
  expect waiting.wait_for_exit(1s) is none
  meanwhile()
  main_host().run_function(() => { _ = question.take() })
  exit_code = waiting.wait_for_exit(1m) else panic("nothing else holds the store")
  CommandResult { exit_code, stdout: waiting.stdout(), stderr: waiting.stderr() }
}

test "a writer that waits through a restore doesn't answer from the old pages" with scenarios {
  with_store(() => {
    backup = pages_file()
    write_file("backup/pages", backup)
    for command in ["link a b", "remove c"] { set_up("db {command}") }
    command = each("db link a b", "db link b a", "db remove c")
    result = run_after_wait(command, "", () => restore(:folder))
    expect result.stdout == "" and result.exit_code == 3 and pages_file() == backup
  })
}

test "any writer whose store is replaced as it waits exits with 3, and answers and saves nothing" (
  request: Request,
) with scenarios {
  set_time_limit(120s)
  with_store(() => {
    write_file("backup/pages", pages_file())
    set_up("db link a b")
    how = each(Replacement.all)
    var restored = store_files()
    result = run_after_wait(request.arguments(), request.input(), () => {
      restore(how)
      restored = store_files()
    })

    expect result.stdout == "" and result.exit_code == 3
    expect store_files() == restored and read_file_bytes("old/journal") is none
  })
}

test "a store that's restored at any step of a command is sound, and keeps its own changes"
    with scenarios {
  set_time_limit(120s)
  with_store(() => {
    // The backup has a journal, which the command mustn't take for its own.
    stop_in_first_write("db link a b")
    for name in ["pages", "journal"] {
      write_file("backup/{name}", read_file_bytes("db/{name}") else panic("both are there"))
    }

    set_up("db link a c")
    (how, step) = (each(Replacement.folder, :deleted_folder), each(1..=max_steps))
    (_, later) = sim.pause_at_file_operation(
      step,
      1m,
      () => run_command("db link d b"),
      _ => {
        restore(how)
        run_command("db link c e")
      },
    )

    if step == max_steps { expect later is none }  // So no step was left out.
    if later is none { return }
    expect later == printed("added: c -> e\n")
    expect run_command("db check").exit_code == 0
    expect run_command("db forces a b") == printed("yes: a -> b\n")
    expect run_command("db forces c e") == printed("yes: c -> e\n")
    expect run_command("db forces a c") == printed("no\n", 1)
  })
}

test "a change isn't confirmed if its store is replaced at any step before it's finished"
    with scenarios {
  set_time_limit(120s)
  with_store(() => {
    backup = pages_file()
    write_file("backup/pages", backup)
    (result, was_finished) = sim.pause_at_file_operation(
      each(1..=max_steps),
      1m,
      () => run_command("db link a b"),
      _ => {
        (pages, leftover) = store_files()
        restore(:folder)
        pages != backup and leftover is none
      },
    )

    if was_finished == false {
      is_stored = run_command("db forces a b").exit_code == 0
      expect (result.exit_code, result.stdout)
        == if is_stored { (0, "added: a -> b\n") } else { (3, "") }
    }
  })
}
