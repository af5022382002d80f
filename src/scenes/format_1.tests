// Stores and journals from before the manifest.
import server/scenarios { CommandResult, check_all_or_nothing, run_command, write_file }
import ../main { pages_file, printed, set_up, with_store }
import ./crashes { stop_in_first_write }
import ./damage { expect_left_alone }

// The last build without a manifest wrote these. The pages have a to e and a -> e, and the journal
// is from an interrupted `link d b`.
const format_1_pages: [u8] = embed "format_1/pages"
const format_1_journal: [u8] = embed "format_1/journal"

test "a store in format 1 is read as it is, and upgraded by the first writer" with scenarios {
  with_store(() => {
    is_interrupted = each(false, true)
    write_file("db/pages", format_1_pages)
    if is_interrupted { write_file("db/journal", format_1_journal) }
    order = if is_interrupted { "1 a\n2 d\n3 c\n4 b\n5 e\n" } else { "1 a\n2 b\n3 c\n4 d\n5 e\n" }
    expect run_command("db scan") == printed(order) and pages_file() == format_1_pages

    expect run_command("db init") == CommandResult {}
    expect pages_file().starts_with("stored order of events 2\n")
    expect run_command("db scan") == printed(order) and run_command("db check").exit_code == 0
    expect run_command("db forces a e") == printed("yes: a -> e\n")
  })
}

test "a removal takes a store from format 1 straight to format 3" with scenarios {
  with_store(() => {
    write_file("db/pages", format_1_pages)
    if each(false, true) { write_file("db/journal", format_1_journal) }
    expect run_command(each("db unlink a e", "db remove e")).stdout.starts_with("removed: a -> e\n")
    expect pages_file().starts_with("stored order of events 3\n")
    expect run_command("db links a") == printed("") and run_command("db check").exit_code == 0
  })
}

test "whatever fails, a change that upgrades format 1 is all there or not at all" with scenarios {
  with_store(() => {
    write_file("db/pages", format_1_pages)
    if each(false, true) { write_file("db/journal", format_1_journal) }
    check_all_or_nothing("db link e b", reads: ["db scan", "db check"])
  })
}

test "a backup in format 1 isn't overwritten by a journal from after its upgrade" with scenarios {
  with_store(() => {
    write_file("db/pages", format_1_pages)
    set_up("db add f")
    stop_in_first_write("db link a c")
    write_file("db/pages", format_1_pages)
    expect_left_alone()
  })
}

// The same build wrote this, for an interrupted `link a c` that followed `add f`.
const later_format_1_journal: [u8] = embed "format_1/later_journal"

test "a backup in format 1 isn't overwritten by a later journal in format 1" with scenarios {
  with_store(() => {
    write_file("db/pages", format_1_pages)
    write_file("db/journal", later_format_1_journal)
    expect_left_alone()
  })
}
