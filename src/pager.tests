import system { FakeDisk }
import ./locks { Access }
import ./recovery

with Fs, Disk, FileInfo, FileControl = FakeDisk.new()

pub fn open_pager(store: Path, access: Access) -> Pager { recovery.open_pages(store, access).pages }

// Adds two pages, and fills every page with the mark.
pub fn grow_and_mark(mark: u8) {
  var pager = open_pager("db", :create)
  _ = pager.allocate(2)
  for number in 0..pager.page_count() { pager.change_page(number, (edit page) => page.fill(mark)) }
  pager.commit()
}

pub fn marks() -> List<u8> {
  var pager = open_pager("db", :read), found = List<u8>()
  for number in 0..pager.page_count() { found.push(pager.read_page(number, page => page[0])) }
  found
}

// Fills page 1 with the mark, and stops the commit once its journal is saved.
pub fn leave_journal(mark: u8) {
  var pager = open_pager("db", :write)
  pager.change_page(1, (edit page) => page.fill(mark))
  Disk.resize.answer_next(:failed(:full))
  expect pager.commit() fails io.Error { reason: :full, .. }
  expect Fs.files.has("db/journal")
}

test "committed pages are read back, and no journal is left" {
  grow_and_mark(1)
  grow_and_mark(2)
  expect marks() == [2, 2, 2, 2]
  expect not Fs.files.has("db/journal")
}

test "changes that aren't committed are abandoned" {
  grow_and_mark(1)
  var pager = open_pager("db", :write)
  pager.change_page(0, (edit page) => page.fill(2))
  _ = pager.allocate(1)
  _ = take pager
  expect marks() == [1, 1]
}

test "a power cut keeps all of a commit or none, and a writer finishes what a reader sees" {
  grow_and_mark(1)
  steps = each(0..=30)
  Disk.garbles_torn_writes = true
  Disk.power_loss_after = steps
  var is_confirmed = true
  grow_and_mark(2) catch _ { is_confirmed = false }
  if steps == 30 { expect is_confirmed }  // So no step was left out.
  Disk.restart(each(0..6))
  Disk.power_loss_after = -1

  seen = marks()
  expect seen == [2, 2, 2, 2] or (seen == [1, 1] and not is_confirmed)
  open_pager("db", :write).commit()
  expect marks() == seen and not Fs.files.has("db/journal")
}

// Adds a page, and fills that and the listed ones with the mark.
fn add_and_mark(numbers: [Size], mark: u8) {
  var pager = open_pager("db", :write)
  for number in numbers + [pager.allocate(1)] {
    pager.change_page(number, (edit page) => page.fill(mark))
  }

  pager.commit()
}

// A power cut's seed chooses which of the unsynced writes are lost or torn.
type Stop = kill | power_cut(seed: Int)

// A commit here makes fewer changes to the disk than this.
const max_steps = 16

// Tries each way of stopping `add_and_mark`, at each step. Returns the disk that's left, and
// whether the commit had been confirmed.
pub fn interrupted_commit(numbers: [Size], mark: u8) -> (FakeDisk, Bool) {
  steps = each(0..=max_steps)
  Disk.snapshot_at = steps
  add_and_mark(numbers, mark)
  is_confirmed = not Disk.has_snapshot()
  if steps == max_steps { expect is_confirmed }  // So no step was left out.

  var left = Disk.at_snapshot()
  left.garbles_torn_writes = true
  stop = each(Stop.kill, :power_cut(0), :power_cut(1), :power_cut(2))
  if stop is :power_cut(seed) { left.restart(seed) }
  (left, is_confirmed)
}

// Returns the marks that a power cut would leave, if it lost all that isn't synced.
fn durable_marks() -> List<u8> {
  var disk = Disk.at_snapshot()
  disk.restart(0)
  with Fs, Disk, FileInfo, FileControl = take disk { marks() }
}

test "a writer that's stopped while it finishes a journal keeps that, and all of its own or none" {
  grow_and_mark(1)
  grow_and_mark(1)
  (first_disk, is_first_confirmed) = interrupted_commit([0, 1], 2)
  with Fs, Disk, FileInfo, FileControl = take first_disk {
    // These differ if a kill came before the journal's name was synced.
    (seen, durable) = (marks(), durable_marks())
    for state in [seen, durable] {
      expect state == [2, 2, 1, 1, 2] or (state == [1, 1, 1, 1] and not is_first_confirmed)
    }

    if not Fs.files.has("db/journal") { return }

    // Page 0 is only in the leftover journal, page 2 only in the new change, and page 1 in both.
    (second_disk, is_confirmed) = interrupted_commit([1, 2], 3)
    with Fs, Disk, FileInfo, FileControl = take second_disk {
      kept = marks()
      expect kept == [2, 3, 3, 1, 2, 3] or ([seen, durable].has(kept) and not is_confirmed)

      open_pager("db", :write).commit()
      expect durable_marks() == kept
    }
  }
}

test "a damaged page is reported" {
  grow_and_mark(1)
  offset = each(0, page_size - 1)
  Fs.files["db/pages"][page_size + offset] ^= 1
  expect marks() fails Damaged { what: "page 1 has a wrong checksum" }
}

test "a file that's cut short is reported" {
  grow_and_mark(1)
  Fs.files["db/pages"].truncate(page_size + 1)
  expect marks() fails Damaged { what: "the file of pages doesn't end with a sound manifest" }

  Fs.files["db/pages"].truncate(page_size)
  var pager = open_pager("db", :read)
  expect pager.read_page(1, page => page[0]) fails Damaged { what: "page 1 is missing" }
}

test "a damaged manifest is reported" {
  grow_and_mark(1)
  offset = each(2 * page_size..Fs.files["db/pages"].size)
  Fs.files["db/pages"][offset] ^= 1
  expect marks() fails Damaged { what: "the file of pages doesn't end with a sound manifest" }
}

test "an older manifest is reported by a page that has changed since" {
  grow_and_mark(1)
  older = copy Fs.files["db/pages"][2 * page_size..]
  leave_journal(7)
  open_pager("db", :write).commit()
  Fs.files["db/pages"][2 * page_size..].copy_from(older)
  expect marks() fails Damaged { what: "page 1 isn't the copy that the manifest lists" }
}
