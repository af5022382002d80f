// Opens a store, and decides whether a journal that was left in it belongs with its pages. One may
// not, if either file was put back from a backup. A journal belongs if it's no older than the
// pages, and was saved for the very pages that it lacks. Any other is reported as damage.
//
// Nothing is written here. The pages of a journal that belongs start out as the transaction's own
// changes, so a reader sees them, and a writer's commit finishes the journal.
import io
import ./areas { NotAStore }
import ./audit
import ./damage { Damaged }
import ./format/header { Header }
import ./format/journal { Journal }
import ./format/manifest
import ./format/page { page_size }
import ./locks { Access }
import ./pager { Pager }
import ./records { Records }

// A journal in format 1 doesn't list the pages that it lacks. So it `needs_audit`: only the records
// can show whether it belongs.
pub data Opened { pages: Pager, needs_audit: Bool }

pub fn open_records(store: Path, access: Access) -> Records {
  opened = open_pages(store, access) catch io.Error { reason: :missing, .. } { fail NotAStore {} }
  var found = records.open(take opened.pages, access)
  if opened.needs_audit { audit.check(edit found) }
  found
}

pub fn open_pages(store: Path, access: Access) -> Opened {
  // The next journal replaces a leftover one, so it has to take over every page.
  claim if succeeds {
    every journal.load returned leftover {
      if leftover is some(found) {
        every number, page in found.pages { result.pages.changed_page(number) == page }
      }
    }
  }

  // The harm that must never happen: a journal is finished over pages that it doesn't fit.
  claim if succeeds and access is not :read {
    last journal.load returned leftover and was_seen_to_fit(leftover)
  }

  claim if succeeds { journal.load returned _ }
  claim before journal.load(_) { io.File.lock(shared: access is :read) returned _ }

  turn = locks.take_turn(store, access)
  leftover = journal.load(turn.folder)
    else return Opened { pages: pager.without_journal(turn), needs_audit: false }
  check_age(leftover, turn.file)
  check_fit(leftover, turn.file, access)
  needs_audit = leftover.manifest is none
  Opened { pages: pager.with_journal(turn, leftover), needs_audit }
}

// A crash may have torn the file's manifest or its page 0, so both are looked at. Neither is ever
// written before its journal.
fn check_age(leftover: Journal, file: io.File) {
  if has_later_manifest(file, leftover) or has_later_header(file, leftover) {
    fail Damaged { what: "the journal is older than the pages" }
  }
}

fn has_later_manifest(file: io.File, leftover: Journal) -> Bool {
  written = manifest.load(file) else return false
  written.generation > (leftover.manifest?.generation else 0)
}

// Every change makes an area or a count of removals or trades grow, and none ever shrinks.
fn has_later_header(file: io.File, leftover: Journal) -> Bool {
  written = header_in_file(file) else return false
  saved = header_in_journal(leftover) else return false
  for index, area in written.layout.areas {
    if area.size > saved.layout.areas[index].size { return true }
  }

  written.removed.movements > saved.removed.movements
    or written.removed.links > saved.removed.links
    or written.trade_count > saved.trade_count
}

// Returns none if page 0 is torn or missing.
fn header_in_file(file: io.File) -> Header? {
  bytes = try file.read_exact(0, page_size)
  Header.read_from(try damage.verified(bytes))
}

fn header_in_journal(leftover: Journal) -> Header? { Header.read_from(try leftover.pages.get(0)) }

// A backup may have been copied in beside a later journal, and finishing that would spoil it. The
// file's manifest may be missing, or be older or newer than its pages, so only the pages can tell.
fn check_fit(leftover: Journal, file: io.File, access: Access) {
  claim if succeeds and access is not :read { was_seen_to_fit(leftover) }

  // Otherwise a writer would fill the gap with zeros, and confirm its change.
  if file.size() / page_size < leftover.old_page_count {
    fail Damaged { what: "the file of pages is cut short" }
  }

  next = leftover.manifest else return
  in_pages = manifest.from_pages(file, leftover.old_page_count)
  for number, expected in next.checksums {
    if leftover.pages.has(number) { continue }
    if in_pages.checksums.get(number) != expected {
      fail Damaged { what: "the journal was saved for other pages than these" }
    }

    // A torn page can end in the right checksum. A reader finds that out if it needs the page.
    if access is not :read { _ = pager.load_page(file, next, number) }
  }
}

// Each page that the journal lists but lacks has been read whole, and is the copy that's listed.
spec fn was_seen_to_fit(leftover: Journal?) -> Bool {
  if leftover is some(found) and found.manifest is some(next) {
    every number, listed in next.checksums { found.pages.has(number) or was_read(number, listed) }
  }
}

spec fn was_read(number: Size, checksum: u64) -> Bool {
  any io.File.read_exact(_, at, size) returned found {
    at == number * page_size
      and size == page_size
      and found is some(bytes)
      and damage.verified(bytes, number) is some(contents)
      and damage.checksum(contents, number) == checksum
  }
}
