// Files that are damaged, cut short or out of date.
import server/scenarios { CommandResult, run_command, write_file }
import ../format/page { page_size }
import ../main { failed, journal_file, pages_file, printed, set_up, store_files, with_store }
import ./crashes { stop_in_first_write }

test "with any page damaged, check says so, and scan does too or is right" with scenarios {
  with_store(() => {
    set_up("db link d b")
    expect run_command("db check") == printed("ok: 5 movements, 1 constraint\n")
    sound = run_command("db scan")

    var bytes = pages_file()
    page = each(0..bytes.size / page_size)
    bytes[page * page_size + 1] ^= 1
    write_file("db/pages", bytes)

    reported = failed(3, "the store is damaged: page {page} has a wrong checksum")
    expect run_command("db check") == reported
    expect [sound, reported].has(run_command("db scan"))
  })
}

test "an older copy of a page is reported, and lets no loop in" with scenarios {
  with_store(() => {
    set_up("db link a e")
    older = pages_file()
    set_up("db link d b")

    // These are the pages that the second link changed.
    page = each(0, 4, 5, 6)
    (start, end) = (page * page_size, (page + 1) * page_size)
    var bytes = pages_file()
    bytes[start..end].copy_from(older[start..end])
    write_file("db/pages", bytes)

    for command in ["forces d b", "why b d", "link b d", "check"] {
      expect run_command("db {command}")
        == failed(3, "the store is damaged: page {page} isn't the copy that the manifest lists")
    }

    expect pages_file() == bytes
  })
}

// Questions and changes alike report damage, and touch neither file.
pub fn expect_left_alone() {
  before = store_files()
  for command in ["init", "add g", "link a e", "position a", "scan", "check"] {
    result = run_command("db {command}")
    expect result.exit_code == 3 and result.stdout == ""
    expect result.stderr.starts_with("order: the store is damaged: ")
    expect store_files() == before
  }
}

test "a file that's cut short is damage, even if it's empty, and init doesn't hide that"
    with scenarios {
  with_store(() => {
    whole = pages_file()
    cut = whole[..each(0, 1, page_size, whole.size - whole.size % page_size, whole.size - 1)]
    write_file("db/pages", cut)
    expect_left_alone()
  })
}

// Makes a command's change, and returns a copy of its journal.
fn journal_of(arguments: Str) -> List<u8> {
  stop_in_first_write(arguments)
  saved = journal_file() else panic("the command has saved it")
  expect run_command("db init") == CommandResult {}
  saved
}

// A kill leaves this, if it comes just before a commit's first write.
fn without_manifest(pages: [u8]) -> [u8] { pages[..pages.size - pages.size % page_size] }

test "an older journal is reported even after a kill has cut the manifest off" with scenarios {
  with_store(() => {
    older = journal_of("db link a e")
    later = each("db link d b", "db prefer d b", "db unlink a e", "db remove c")
    set_up(later)
    write_file("db/pages", without_manifest(pages_file()))
    write_file("db/journal", older)
    expect run_command("db forces d b")
      == failed(3, "the store is damaged: the journal is older than the pages")
  })
}

test "the journal of one trade is reported as older than the next" with scenarios {
  with_store(() => {
    older = journal_of("db prefer d b")
    set_up("db prefer b d")
    write_file("db/pages", without_manifest(pages_file()))
    write_file("db/journal", older)
    expect run_command("db scan")
      == failed(3, "the store is damaged: the journal is older than the pages")
  })
}

test "pages and a journal from any two times keep every change, or are reported" with scenarios {
  set_time_limit(120s)
  changes = ["db link a e", "db link d b", "db link e d", "db add f", "db link f c", "db add g"]
  with_store(() => {
    var journals = List<List<u8>>(), files = List<List<u8>>(), checks = List<CommandResult>()
    for change in changes {
      journals.push(journal_of(change))
      files.push(pages_file())
      checks.push(run_command("db check"))
    }

    (pages_time, journal_time) = (each(0..changes.size), each(0..changes.size))
    is_whole = each(true, false)
    pages = if is_whole { files[pages_time][..] } else { without_manifest(files[pages_time]) }
    write_file("db/pages", pages)
    write_file("db/journal", journals[journal_time])

    recovery = run_command("db init")
    checked = run_command("db check")
    if checked == checks[max(pages_time, journal_time)] {
      expect recovery == CommandResult {}
      return
    }

    // A crash leaves a journal beside the pages from just before it, so that isn't damage.
    expect checked.exit_code == 3 and journal_time != pages_time + 1
    expect recovery.exit_code == 3 and pages_file() == pages
    expect journal_file() == journals[journal_time]
  })
}
