// One transaction on a file of numbered pages. A page is read when it's first needed, and changes
// stay in memory until `commit`, so dropping a Pager abandons them.
import io
import ./damage { Damaged }
import ./format/journal { Journal }
import ./format/manifest { Manifest }
import ./format/page { Page, page_capacity, page_size }

// Readers share the file, and a writer has it to itself. To create is to write, and to make the
// folder and the file if they're missing.
pub type Access = read | write | create

data CachedPage { page: Box<Page>, is_changed: Bool }

pub type Pager {
  folder: io.Folder,  // This is held open, since its name may come to mean another store.
  file: io.File,
  store: Path,  // the name that the folder was opened by
  when_locked: io.Stat,
  old_page_count: Size,      // The file is known to hold this many pages durably.
  cache: List<CachedPage?>,  // for every page, by its number. A Map here slows a search.
  committed: Manifest,       // A page that's read from the file has to match this.
  pub readonly had_manifest: Bool,
  pub readonly has_unchecked_journal: Bool,  // One in format 1 doesn't say which pages it fits.
}
  // No page is used unchecked, and none is edited without being marked for the commit.
  claim every number, slot in @cache {
    if slot is some(cached) and not cached.is_changed {
      @committed.checksums.get(number) == damage.checksum(cached.page, number)
    }
  }

// What the transaction has made of this page, if it has changed or added it.
spec fn Pager.changed_page(self, number: Int) -> Page? {
  if 0 <= number < @cache.size and @cache[number] is some(cached) and cached.is_changed {
    cached.page
  } else {
    none
  }
}

// Waits for its turn at the file. If a journal was left behind, its pages start out as this
// transaction's own changes. So a reader sees them without writing anything, and a writer's commit
// is also the recovery.
//
// `is_later` says whether one copy of page 0 is known to be from a later commit than another.
pub fn open(store: Path, access: Access, is_later: fn([u8], [u8]) -> Bool = never_later) -> Pager {
  // The next journal replaces a leftover one, so it has to take over every page.
  claim if succeeds {
    every journal.load returned leftover {
      if leftover is some(found) {
        every number, page in found.pages { result.changed_page(number) == page }
      }
    }
  }

  // The harm that must never happen: a journal is finished over pages that it doesn't fit.
  claim if succeeds and access is not :read {
    last journal.load returned leftover and was_seen_to_fit(leftover)
  }

  claim if succeeds { journal.load returned _ }
  claim before journal.load(_) { io.File.lock(shared: access is :read) returned _ }

  if access is :create { create_if_missing(store) }
  is_reader = access is :read
  folder = if is_reader { io.Folder.open_to_read(store) } else { io.Folder.open_to_edit(store) }
  file = if is_reader { folder.open("pages") } else { folder.open_to_write("pages", create: false) }
  wait_for_turn(folder, file, shared: is_reader)
  if not is_reader { fail_if_moved(store, folder, file) }
  when_locked = file.stat()

  unfinished = starting_point(journal.load(folder), file, access, is_later)
  var cache = List<CachedPage?>()
  cache.grow_to(unfinished.old_page_count, none)
  for number, page in unfinished.pages {
    invariant every slot in cache {
      if slot is some(cached) { cached.is_changed }
    }

    invariant every done, contents in unfinished.pages {
      _rest.has(done)
        or (done < cache.size and cache[done] is some(cached) and cached.page == contents)
    }

    cache.grow_to(number + 1, none)
    cache[number] = CachedPage { page: Box.of(page), is_changed: true }
  }

  committed = unfinished.manifest else manifest.from_pages(file, unfinished.old_page_count)
  had_manifest = unfinished.manifest is not none
  Pager {
    folder,
    file,
    store,
    when_locked,
    old_page_count: unfinished.old_page_count,
    cache,
    committed,
    had_manifest,
    has_unchecked_journal: not had_manifest and not unfinished.pages.is_empty(),
  }
}

pub fn never_later(_one: [u8], _other: [u8]) -> Bool { false }

// Each page that the journal lists but lacks has been read whole, and is the copy that's listed.
spec fn was_seen_to_fit(leftover: Journal?) -> Bool {
  if leftover is some(found) and found.manifest is some(next) {
    every number, listed in next.checksums { found.pages.has(number) or was_read(number, listed) }
  }
}

spec fn was_read(number: Size, checksum: u64) -> Bool {
  any io.File.read_exact(_, at, size) returned found {
    at == number * page_size
      and size == page_size
      and found is some(bytes)
      and damage.verified(bytes, number) is some(contents)
      and damage.checksum(contents, number) == checksum
  }
}

// Locks aren't granted in order, so a stream of commands could keep the file's from a waiter for
// ever. The folder's lock holds back newcomers while it waits.
fn wait_for_turn(folder: io.Folder, file: io.File, shared: Bool) {
  _next_in_line = folder.lock(shared: shared)
  file.lock(shared: shared)
}

// The file has a manifest from the moment that it exists, so an empty file is always damage.
pub fn create_if_missing(folder: Path) {
  claim never uses files except [files.read, io.make_folders, io.save_new]

  io.make_folders(folder)
  no_pages = manifest.encode(Manifest { generation: 0, checksums: [] })
  io.save_new("{folder}/pages", no_pages) catch io.Error { reason: :exists, .. } {}
}

// Returns the journal that was left behind, or else one that changes nothing.
fn starting_point(
  take leftover: Journal?,
  file: io.File,
  access: Access,
  is_later: fn([u8], [u8]) -> Bool,
) -> Journal {
  in_file = manifest.load(file)
  if take leftover is some(unfinished) {
    // The file's manifest may be torn here, but it's never written before its journal.
    if in_file is some(written) and written.generation > (unfinished.manifest?.generation else 0) {
      fail journal.outdated()
    }

    if first_page(file) is some(written)
        and unfinished.pages.get(0) is some(saved)
        and is_later(written, saved) {
      fail journal.outdated()
    }

    // Otherwise a writer would fill the gap with zeros, and confirm its change.
    if file.size() / page_size < unfinished.old_page_count {
      fail Damaged { what: "the file of pages is cut short" }
    }

    check_fit(unfinished, file, access)
    return unfinished
  }

  old_page_count = if in_file is some(written) {
    written.checksums.size
  } else {
    count_bare_pages(file)
  }

  Journal { old_page_count, pages: Map(), manifest: in_file }
}

// Returns none if it's torn or missing.
fn first_page(file: io.File) -> List<u8>? {
  bytes = try file.read_exact(0, page_size)
  copy try damage.verified(bytes)
}

// A backup may have been copied in beside a later journal, and finishing that would spoil it. The
// file's manifest may be missing, or be older or newer than its pages, so only the pages can tell.
fn check_fit(unfinished: Journal, file: io.File, access: Access) {
  claim if succeeds and access is not :read { was_seen_to_fit(unfinished) }

  next = unfinished.manifest else return
  in_pages = manifest.from_pages(file, unfinished.old_page_count)
  for number, expected in next.checksums {
    if unfinished.pages.has(number) { continue }
    if in_pages.checksums.get(number) != expected {
      fail Damaged { what: "the journal was saved for other pages than these" }
    }

    // A torn page can end in the right checksum. A reader finds that out if it needs the page.
    if access is not :read { _ = load_page(file, next, number) }
  }
}

// In format 1, the file has whole pages and nothing else.
fn count_bare_pages(file: io.File) -> Size {
  size = file.size()
  if size == 0 or size % page_size != 0 { fail manifest.lost() }
  size / page_size
}

pub fn Pager.page_count(self) -> Size { @cache.size }

pub fn Pager.read_page<T: Owned>(edit self, number: Size, look: fn(Page) -> T) -> T {
  claim every other: Size { @changed_page(other) == (old self).changed_page(other) }

  look(@cached(number).page)
}

pub fn Pager.change_page(edit self, number: Size, change: fn(edit Page)) {
  claim if succeeds { @changed_page(number) is not none }
  claim every other: Size {
    other == number or @changed_page(other) == (old self).changed_page(other)
  }

  edit cached = @cached(number)
  cached.is_changed = true
  change(edit cached.page)
}

// Fails if any page is damaged.
pub fn Pager.verify_pages(edit self) {
  for number in 0..@cache.size {
    @read_page(number, _ => {})
  }
}

fn Pager.cached(edit self, number: Size) -> edit CachedPage fails Damaged | io.Error {
  edit slot = @cache.get(number) else fail Damaged { what: "page {number} is missing" }
  if slot is none {
    slot = CachedPage { page: load_page(@file, @committed, number), is_changed: false }
  }

  slot else panic("the page has just been cached")
}

fn load_page(file: io.File, committed: Manifest, number: Size) -> Box<Page> {
  bytes = file.read_exact(number * page_size, page_size)
    else fail Damaged { what: "page {number} is missing" }
  contents = damage.verified(bytes, number)
    else fail Damaged { what: "page {number} has a wrong checksum" }
  if committed.checksums.get(number) != bytes.load_le64(page_capacity) {
    fail Damaged { what: "page {number} isn't the copy that the manifest lists" }
  }

  var page = Box.of([u8(0); page_capacity])
  page.copy_from(contents)
  page
}

// Adds pages of zeros at the end, and returns the number of the first.
pub fn Pager.allocate(edit self, count: Size) -> Size {
  claim every number in result..result + count { @changed_page(number) is not none }
  claim every other in 0..old @cache.size { @changed_page(other) == (old self).changed_page(other) }

  first = @cache.size
  @cache.grow_by(count, CachedPage { page: Box.of([0; page_capacity]), is_changed: true })
  first
}

// Makes the changes durable. If this fails or is killed, either all of them are kept or none is.
pub fn Pager.commit(take self) {
  // No page is touched until the journal is durable, and the journal stays until the pages are.
  claim before io.File.resize(_, _) { io.Folder.save returned _ and not io.File.sync called }
  claim before io.File.write_at(_, _, _) { io.Folder.save returned _ and not io.File.sync called }
  claim before io.Folder.remove(_, _, _) { io.File.sync returned _ }

  claim before journal.save(_, _) { Pager.fail_if_replaced returned _ }

  // The journal has exactly the changed pages, and nothing is written or cut that it doesn't give.
  claim before journal.save(_, change) {
    change.old_page_count == @old_page_count
      and change.manifest == @next_manifest()
      and every number: Size { change.pages.get(number) == @changed_page(number) }
  }

  claim before io.File.write_at(_, at, written) {
    last journal.save(_, change) returned _ and is_in_journal(change, at, written)
  }

  claim before io.File.resize(_, size) {
    size == @old_page_count * page_size and not io.File.write_at called
  }

  // The harm that must never happen: a change is confirmed, or its journal is removed, with one of
  // its pages unsaved.
  claim before io.File.sync(_) {
    every number: Size {
      if @changed_page(number) is some(page) { was_written(number, page) }
    }
  }

  claim before io.File.sync(_) {
    last journal.save(_, change) returned _
      and last io.File.write_at(_, at, written) returned _
      and is_manifest_write(change, at, written)
  }

  claim if succeeds {
    io.File.sync returned _ or every number: Size { @changed_page(number) is none }
  }

  pages = @changed_pages()
  if pages.is_empty() { return @abandon() }
  next = @next_manifest()
  change = Journal { old_page_count: @old_page_count, pages, manifest: next }
  @fail_if_replaced()
  journal.save(@folder, change)

  // After a failed sync, some file systems go on losing what's written to the blocks that it was
  // adding, until those are cut off.
  @file.resize(change.old_page_count * page_size)
  for number, page in change.pages {
    invariant every done, contents in change.pages {
      _rest.has(done) or was_written(done, contents)
    }

    @file.write_at(number * page_size, damage.with_checksum(page, number))
  }

  @file.write_at(@cache.size * page_size, manifest.encode(next))
  @file.sync()
  journal.remove(@folder)
  fail_if_moved(@store, @folder, @file)
}

// Ends a writer's turn with nothing saved. Its answer still has to be true of the store.
pub fn Pager.abandon(take self) { @fail_if_replaced() }

// A restore from a backup takes no lock, and a change to the old pages doesn't fit the new ones.
fn Pager.fail_if_replaced(self) {
  fail_if_moved(@store, @folder, @file)
  if @file.stat() != @when_locked { fail @file.error(:changed) }
}

// Fails unless the store's name still leads to this folder and this file.
fn fail_if_moved(store: Path, folder: io.Folder, file: io.File) {
  if not (leads_to(store, folder.stat()) and leads_to("{store}/pages", file.stat())) {
    fail file.error(:changed)
  }
}

fn leads_to(path: Path, opened: io.Stat?) -> Bool {
  io.stat(path) is some(found) and opened is some(held) and found.is_same_file(held)
}

// The bytes go to this page's place, and read back as its contents.
spec fn is_page_write(number: Size, page: Page, at: Int, written: [u8]) -> Bool {
  at == number * page_size and damage.verified(written, number) == page
}

spec fn is_manifest_write(change: Journal, at: Int, written: [u8]) -> Bool {
  change.manifest is some(next)
    and at == next.checksums.size * page_size
    and written == manifest.encode(next)
}

spec fn is_in_journal(change: Journal, at: Int, written: [u8]) -> Bool {
  is_manifest_write(change, at, written)
    or any number, page in change.pages { is_page_write(number, page, at, written) }
}

spec fn was_written(number: Size, page: Page) -> Bool {
  any io.File.write_at(_, at, written) returned _ { is_page_write(number, page, at, written) }
}

fn Pager.changed_pages(self) -> Map<Size, Page> {
  claim every number: Size { result.get(number) == @changed_page(number) }

  var pages = Map<Size, Page>()
  for number, slot in @cache {
    if slot is some(cached) and cached.is_changed { pages[number] = cached.page }
  }

  pages
}

fn Pager.next_manifest(self) -> Manifest {
  claim result.checksums.size == @cache.size
  claim every number, listed in result.checksums {
    match @changed_page(number) {
      some(page) => listed == damage.checksum(page, number)
      none => @committed.checksums.get(number) == listed
    }
  }

  var checksums = List<u64>()
  for number, slot in @cache {
    if slot is some(cached) and cached.is_changed {
      checksums.push(damage.checksum(cached.page, number))
    } else {
      checksums.push(@committed.checksums[number])
    }
  }

  Manifest { generation: @committed.generation + 1, checksums }
}
