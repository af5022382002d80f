// These tests run the real main on a simulated machine.
import sim
import server/scenarios {
  CommandResult, check_all_or_nothing, main_host, read_file_bytes, run_command, start_command,
  write_file,
}
import ./format/page { page_size }
import ./scenes/crashes { stop_in_first_write }
import ./scenes/requests { Request }

// Runs a test's commands on a machine whose store, db, has the movements a to e in that order.
pub fn with_store(scene: fn()) {
  scenarios.run(main, autostart: false, () => {
    expect run_command("db init") == CommandResult {}
    expect run_command("db add a b c d e") == printed("1 a\n2 b\n3 c\n4 d\n5 e\n")
    scene()
  })
}

// Runs a command that only prepares the store, and has to succeed.
pub fn set_up(arguments: Str, input: Str = "") {
  expect run_command(arguments, input).exit_code == 0
}

pub fn printed(stdout: Str, exit_code: Int = 0) -> CommandResult {
  CommandResult { exit_code, stdout }
}

pub fn failed(exit_code: Int, message: Str) -> CommandResult {
  CommandResult { exit_code, stderr: "order: {message}\n" }
}

test "with any page damaged, check says so, and scan does too or is right" with scenarios {
  with_store(() => {
    set_up("db link d b")
    expect run_command("db check") == printed("ok: 5 movements, 1 constraint\n")
    sound = run_command("db scan")

    var bytes = pages_file()
    page = each(0..bytes.size / page_size)
    bytes[page * page_size + 1] ^= 1
    write_file("db/pages", bytes)

    reported = failed(3, "the store is damaged: page {page} has a wrong checksum")
    expect run_command("db check") == reported
    expect [sound, reported].has(run_command("db scan"))
  })
}

pub fn pages_file() -> List<u8> {
  read_file_bytes("db/pages") else panic("init makes this file")
}

fn journal_file() -> List<u8>? { read_file_bytes("db/journal") }

pub fn has_journal() -> Bool { journal_file() is not none }

fn store_files() -> (List<u8>, List<u8>?) { (pages_file(), journal_file()) }

test "an older copy of a page is reported, and lets no loop in" with scenarios {
  with_store(() => {
    set_up("db link a e")
    older = pages_file()
    set_up("db link d b")

    // These are the pages that the second link changed.
    page = each(0, 4, 5, 6)
    (start, end) = (page * page_size, (page + 1) * page_size)
    var bytes = pages_file()
    bytes[start..end].copy_from(older[start..end])
    write_file("db/pages", bytes)

    for command in ["forces d b", "why b d", "link b d", "check"] {
      expect run_command("db {command}")
        == failed(3, "the store is damaged: page {page} isn't the copy that the manifest lists")
    }

    expect pages_file() == bytes
  })
}

test "a file that's cut short is damage, even if it's empty, and init doesn't hide that"
    with scenarios {
  with_store(() => {
    whole = pages_file()
    cut = whole[..each(0, 1, page_size, whole.size - whole.size % page_size, whole.size - 1)]
    write_file("db/pages", cut)
    expect_left_alone()
  })
}

// Makes a command's change, and returns a copy of its journal.
fn journal_of(arguments: Str) -> List<u8> {
  stop_in_first_write(arguments)
  saved = journal_file() else panic("the command has saved it")
  expect run_command("db init") == CommandResult {}
  saved
}

// A kill leaves this, if it comes just before a commit's first write.
fn without_manifest(pages: [u8]) -> [u8] { pages[..pages.size - pages.size % page_size] }

test "an older journal is reported even after a kill has cut the manifest off" with scenarios {
  with_store(() => {
    older = journal_of("db link a e")
    later = each("db link d b", "db prefer d b", "db unlink a e", "db remove c")
    set_up(later)
    write_file("db/pages", without_manifest(pages_file()))
    write_file("db/journal", older)
    expect run_command("db forces d b")
      == failed(3, "the store is damaged: the journal is older than the pages")
  })
}

test "the journal of one trade is reported as older than the next" with scenarios {
  with_store(() => {
    older = journal_of("db prefer d b")
    set_up("db prefer b d")
    write_file("db/pages", without_manifest(pages_file()))
    write_file("db/journal", older)
    expect run_command("db scan")
      == failed(3, "the store is damaged: the journal is older than the pages")
  })
}

test "a backup that's put beside a crash's journal isn't overwritten" with scenarios {
  with_store(() => {
    set_up("db link a b")
    backup = pages_file()
    set_up("db add f")
    stop_in_first_write("db link a c")
    write_file("db/pages", backup)
    expect run_command("db init").exit_code == 3 and pages_file() == backup
  })
}

test "pages and a journal from any two times keep every change, or are reported" with scenarios {
  set_time_limit(120s)
  changes = ["db link a e", "db link d b", "db link e d", "db add f", "db link f c", "db add g"]
  with_store(() => {
    var journals = List<List<u8>>(), files = List<List<u8>>(), checks = List<CommandResult>()
    for change in changes {
      journals.push(journal_of(change))
      files.push(pages_file())
      checks.push(run_command("db check"))
    }

    (pages_time, journal_time) = (each(0..changes.size), each(0..changes.size))
    is_whole = each(true, false)
    pages = if is_whole { files[pages_time][..] } else { without_manifest(files[pages_time]) }
    write_file("db/pages", pages)
    write_file("db/journal", journals[journal_time])

    recovery = run_command("db init")
    checked = run_command("db check")
    if checked == checks[max(pages_time, journal_time)] {
      expect recovery == CommandResult {}
      return
    }

    // A crash leaves a journal beside the pages from just before it, so that isn't damage.
    expect checked.exit_code == 3 and journal_time != pages_time + 1
    expect recovery.exit_code == 3 and pages_file() == pages
    expect journal_file() == journals[journal_time]
  })
}

fn rename(from: Path, to: Path) {
  main_host().edit_disk((edit disk) => {
    with Fs = edit disk { expect Fs.rename(:path(from), :path(to)) is :done }
  })
}

type Replacement = pages | folder | deleted_folder | folder_with_same_pages

// Puts the folder `backup`, or just its pages, in the store's place, without taking its lock.
fn restore(how: Replacement) {
  if how is not :pages {
    rename("db", "old")
    rename("backup", "db")
  }

  match how {
    :pages => rename("backup/pages", "db/pages")
    :folder => {}
    :deleted_folder => scenarios.remove_file("old/pages")
    :folder_with_same_pages => rename("old/pages", "db/pages")
  }
}

// Runs a command that has to wait for a slow question, and calls `meanwhile` as it does.
fn run_after_wait(arguments: Str, input: Str, meanwhile: fn()) -> CommandResult {
  var question: pager.Pager? = main_host().run_function(() => pager.open_pager("db", :read))
  waiting = start_command(arguments, piped_input: input.bytes)
  expect waiting.wait_for_exit(1s) is none
  meanwhile()
  main_host().run_function(() => { _ = question.take() })
  exit_code = waiting.wait_for_exit(1m) else panic("nothing else holds the store")
  CommandResult { exit_code, stdout: waiting.stdout(), stderr: waiting.stderr() }
}

test "a writer that waits through a restore doesn't answer from the old pages" with scenarios {
  with_store(() => {
    backup = pages_file()
    write_file("backup/pages", backup)
    for command in ["link a b", "remove c"] { set_up("db {command}") }
    command = each("db link a b", "db link b a", "db remove c")
    result = run_after_wait(command, "", () => restore(:folder))
    expect result.stdout == "" and result.exit_code == 3 and pages_file() == backup
  })
}

// A command here makes fewer file operations than this.
const max_steps = 60

test "a store that's restored at any step of a command is sound, and keeps its own changes"
    with scenarios {
  set_time_limit(120s)
  with_store(() => {
    // The backup has a journal, which the command mustn't take for its own.
    stop_in_first_write("db link a b")
    for name in ["pages", "journal"] {
      write_file("backup/{name}", read_file_bytes("db/{name}") else panic("both are there"))
    }

    set_up("db link a c")
    (how, step) = (each(Replacement.folder, :deleted_folder), each(1..=max_steps))
    (_, later) = sim.pause_at_file_operation(
      step,
      1m,
      () => run_command("db link d b"),
      _ => {
        restore(how)
        run_command("db link c e")
      },
    )

    if step == max_steps { expect later is none }  // So no step was left out.
    if later is none { return }
    expect later == printed("added: c -> e\n")
    expect run_command("db check").exit_code == 0
    expect run_command("db forces a b") == printed("yes: a -> b\n")
    expect run_command("db forces c e") == printed("yes: c -> e\n")
    expect run_command("db forces a c") == printed("no\n", 1)
  })
}

test "any writer whose store is replaced as it waits exits with 3, and answers and saves nothing" (
  request: Request,
) with scenarios {
  set_time_limit(120s)
  with_store(() => {
    write_file("backup/pages", pages_file())
    set_up("db link a b")
    how = each(Replacement.all)
    var restored = store_files()
    result = run_after_wait(request.arguments(), request.input(), () => {
      restore(how)
      restored = store_files()
    })

    expect result.stdout == "" and result.exit_code == 3
    expect store_files() == restored and read_file_bytes("old/journal") is none
  })
}

test "a change isn't confirmed if its store is replaced at any step before it's finished"
    with scenarios {
  set_time_limit(120s)
  with_store(() => {
    backup = pages_file()
    write_file("backup/pages", backup)
    (result, was_finished) = sim.pause_at_file_operation(
      each(1..=max_steps),
      1m,
      () => run_command("db link a b"),
      _ => {
        (pages, leftover) = store_files()
        restore(:folder)
        pages != backup and leftover is none
      },
    )

    if was_finished == false {
      is_stored = run_command("db forces a b").exit_code == 0
      expect (result.exit_code, result.stdout)
        == if is_stored { (0, "added: a -> b\n") } else { (3, "") }
    }
  })
}

// The last build without a manifest wrote these. The pages have a to e and a -> e, and the journal
// is from an interrupted `link d b`.
const format_1_pages: [u8] = embed "format_1/pages"
const format_1_journal: [u8] = embed "format_1/journal"

test "a store in format 1 is read as it is, and upgraded by the first writer" with scenarios {
  with_store(() => {
    is_interrupted = each(false, true)
    write_file("db/pages", format_1_pages)
    if is_interrupted { write_file("db/journal", format_1_journal) }
    order = if is_interrupted { "1 a\n2 d\n3 c\n4 b\n5 e\n" } else { "1 a\n2 b\n3 c\n4 d\n5 e\n" }
    expect run_command("db scan") == printed(order) and pages_file() == format_1_pages

    expect run_command("db init") == CommandResult {}
    expect pages_file().starts_with("stored order of events 2\n")
    expect run_command("db scan") == printed(order) and run_command("db check").exit_code == 0
    expect run_command("db forces a e") == printed("yes: a -> e\n")
  })
}

test "a removal takes a store from format 1 straight to format 3" with scenarios {
  with_store(() => {
    write_file("db/pages", format_1_pages)
    if each(false, true) { write_file("db/journal", format_1_journal) }
    expect run_command(each("db unlink a e", "db remove e")).stdout.starts_with("removed: a -> e\n")
    expect pages_file().starts_with("stored order of events 3\n")
    expect run_command("db links a") == printed("") and run_command("db check").exit_code == 0
  })
}

test "whatever fails, a change that upgrades format 1 is all there or not at all" with scenarios {
  with_store(() => {
    write_file("db/pages", format_1_pages)
    if each(false, true) { write_file("db/journal", format_1_journal) }
    check_all_or_nothing("db link e b", reads: ["db scan", "db check"])
  })
}

// Questions and changes alike report damage, and touch neither file.
fn expect_left_alone() {
  before = store_files()
  for command in ["init", "add g", "link a e", "position a", "scan", "check"] {
    result = run_command("db {command}")
    expect result.exit_code == 3 and result.stdout == ""
    expect result.stderr.starts_with("order: the store is damaged: ")
    expect store_files() == before
  }
}

test "a backup in format 1 isn't overwritten by a journal from after its upgrade" with scenarios {
  with_store(() => {
    write_file("db/pages", format_1_pages)
    set_up("db add f")
    stop_in_first_write("db link a c")
    write_file("db/pages", format_1_pages)
    expect_left_alone()
  })
}

// The same build wrote this, for an interrupted `link a c` that followed `add f`.
const later_format_1_journal: [u8] = embed "format_1/later_journal"

test "a backup in format 1 isn't overwritten by a later journal in format 1" with scenarios {
  with_store(() => {
    write_file("db/pages", format_1_pages)
    write_file("db/journal", later_format_1_journal)
    expect_left_alone()
  })
}

test "pages that were copied after a kill in mid-commit aren't overwritten by a later journal"
    with scenarios {
  with_store(() => {
    set_up("db link a e")
    stop_in_first_write("db link a b")
    backup = pages_file()
    set_up("db add f")
    stop_in_first_write("db link a c")
    write_file("db/pages", backup)
    expect_left_alone()
  })
}
