// One transaction on a file of numbered pages. A page is read when it's first needed, and changes
// stay in memory until `commit`, so dropping a Pager abandons them.
import io
import ./damage { Damaged }
import ./format/journal { Journal }
import ./format/manifest { Manifest }
import ./format/page { Page, page_capacity, page_size }
import ./locks { Access, Turn }

part commit

data CachedPage { page: Box<Page>, is_changed: Bool }

pub type Pager {
  turn: Turn,
  old_page_count: Size,      // The file is known to hold this many pages durably.
  cache: List<CachedPage?>,  // for every page, by its number. A Map here slows a search.
  committed: Manifest,       // A page that's read from the file has to match this.
  pub readonly had_manifest: Bool,
  pub readonly has_unchecked_journal: Bool,  // One in format 1 doesn't say which pages it fits.
}
  // No page is used unchecked, and none is edited without being marked for the commit.
  claim every number, slot in @cache {
    if slot is some(cached) and not cached.is_changed {
      @committed.checksums.get(number) == damage.checksum(cached.page, number)
    }
  }

// What the transaction has made of this page, if it has changed or added it.
spec fn Pager.changed_page(self, number: Int) -> Page? {
  if 0 <= number < @cache.size and @cache[number] is some(cached) and cached.is_changed {
    cached.page
  } else {
    none
  }
}

// Waits for its turn at the file. If a journal was left behind, its pages start out as this
// transaction's own changes. So a reader sees them without writing anything, and a writer's commit
// is also the recovery.
//
// `is_later` says whether one copy of page 0 is known to be from a later commit than another.
pub fn open(store: Path, access: Access, is_later: fn([u8], [u8]) -> Bool = never_later) -> Pager {
  // The next journal replaces a leftover one, so it has to take over every page.
  claim if succeeds {
    every journal.load returned leftover {
      if leftover is some(found) {
        every number, page in found.pages { result.changed_page(number) == page }
      }
    }
  }

  // The harm that must never happen: a journal is finished over pages that it doesn't fit.
  claim if succeeds and access is not :read {
    last journal.load returned leftover and was_seen_to_fit(leftover)
  }

  claim if succeeds { journal.load returned _ }
  claim before journal.load(_) { io.File.lock(shared: access is :read) returned _ }

  turn = locks.take_turn(store, access)
  unfinished = starting_point(journal.load(turn.folder), turn.file, access, is_later)
  var cache = List<CachedPage?>()
  cache.grow_to(unfinished.old_page_count, none)
  for number, page in unfinished.pages {
    invariant every slot in cache {
      if slot is some(cached) { cached.is_changed }
    }

    invariant every done, contents in unfinished.pages {
      _rest.has(done)
        or (done < cache.size and cache[done] is some(cached) and cached.page == contents)
    }

    cache.grow_to(number + 1, none)
    cache[number] = CachedPage { page: Box.of(page), is_changed: true }
  }

  committed = unfinished.manifest else manifest.from_pages(turn.file, unfinished.old_page_count)
  had_manifest = unfinished.manifest is not none
  Pager {
    turn,
    old_page_count: unfinished.old_page_count,
    cache,
    committed,
    had_manifest,
    has_unchecked_journal: not had_manifest and not unfinished.pages.is_empty(),
  }
}

pub fn never_later(_one: [u8], _other: [u8]) -> Bool { false }

// Each page that the journal lists but lacks has been read whole, and is the copy that's listed.
spec fn was_seen_to_fit(leftover: Journal?) -> Bool {
  if leftover is some(found) and found.manifest is some(next) {
    every number, listed in next.checksums { found.pages.has(number) or was_read(number, listed) }
  }
}

spec fn was_read(number: Size, checksum: u64) -> Bool {
  any io.File.read_exact(_, at, size) returned found {
    at == number * page_size
      and size == page_size
      and found is some(bytes)
      and damage.verified(bytes, number) is some(contents)
      and damage.checksum(contents, number) == checksum
  }
}

// Returns the journal that was left behind, or else one that changes nothing.
fn starting_point(
  take leftover: Journal?,
  file: io.File,
  access: Access,
  is_later: fn([u8], [u8]) -> Bool,
) -> Journal {
  in_file = manifest.load(file)
  if take leftover is some(unfinished) {
    // The file's manifest may be torn here, but it's never written before its journal.
    if in_file is some(written) and written.generation > (unfinished.manifest?.generation else 0) {
      fail journal.outdated()
    }

    if first_page(file) is some(written)
        and unfinished.pages.get(0) is some(saved)
        and is_later(written, saved) {
      fail journal.outdated()
    }

    // Otherwise a writer would fill the gap with zeros, and confirm its change.
    if file.size() / page_size < unfinished.old_page_count {
      fail Damaged { what: "the file of pages is cut short" }
    }

    check_fit(unfinished, file, access)
    return unfinished
  }

  old_page_count = if in_file is some(written) {
    written.checksums.size
  } else {
    count_bare_pages(file)
  }

  Journal { old_page_count, pages: Map(), manifest: in_file }
}

// Returns none if it's torn or missing.
fn first_page(file: io.File) -> List<u8>? {
  bytes = try file.read_exact(0, page_size)
  copy try damage.verified(bytes)
}

// A backup may have been copied in beside a later journal, and finishing that would spoil it. The
// file's manifest may be missing, or be older or newer than its pages, so only the pages can tell.
fn check_fit(unfinished: Journal, file: io.File, access: Access) {
  claim if succeeds and access is not :read { was_seen_to_fit(unfinished) }

  next = unfinished.manifest else return
  in_pages = manifest.from_pages(file, unfinished.old_page_count)
  for number, expected in next.checksums {
    if unfinished.pages.has(number) { continue }
    if in_pages.checksums.get(number) != expected {
      fail Damaged { what: "the journal was saved for other pages than these" }
    }

    // A torn page can end in the right checksum. A reader finds that out if it needs the page.
    if access is not :read { _ = load_page(file, next, number) }
  }
}

// In format 1, the file has whole pages and nothing else.
fn count_bare_pages(file: io.File) -> Size {
  size = file.size()
  if size == 0 or size % page_size != 0 { fail manifest.lost() }
  size / page_size
}

pub fn Pager.page_count(self) -> Size { @cache.size }

pub fn Pager.read_page<T: Owned>(edit self, number: Size, look: fn(Page) -> T) -> T {
  claim every other: Size { @changed_page(other) == (old self).changed_page(other) }

  look(@cached(number).page)
}

pub fn Pager.change_page(edit self, number: Size, change: fn(edit Page)) {
  claim if succeeds { @changed_page(number) is not none }
  claim every other: Size {
    other == number or @changed_page(other) == (old self).changed_page(other)
  }

  edit cached = @cached(number)
  cached.is_changed = true
  change(edit cached.page)
}

// Fails if any page is damaged.
pub fn Pager.verify_pages(edit self) {
  for number in 0..@cache.size {
    @read_page(number, _ => {})
  }
}

fn Pager.cached(edit self, number: Size) -> edit CachedPage fails Damaged | io.Error {
  edit slot = @cache.get(number) else fail Damaged { what: "page {number} is missing" }
  if slot is none {
    slot = CachedPage { page: load_page(@turn.file, @committed, number), is_changed: false }
  }

  slot else panic("the page has just been cached")
}

fn load_page(file: io.File, committed: Manifest, number: Size) -> Box<Page> {
  bytes = file.read_exact(number * page_size, page_size)
    else fail Damaged { what: "page {number} is missing" }
  contents = damage.verified(bytes, number)
    else fail Damaged { what: "page {number} has a wrong checksum" }
  if committed.checksums.get(number) != bytes.load_le64(page_capacity) {
    fail Damaged { what: "page {number} isn't the copy that the manifest lists" }
  }

  var page = Box.of([u8(0); page_capacity])
  page.copy_from(contents)
  page
}

// Adds pages of zeros at the end, and returns the number of the first.
pub fn Pager.allocate(edit self, count: Size) -> Size {
  claim every number in result..result + count { @changed_page(number) is not none }
  claim every other in 0..old @cache.size { @changed_page(other) == (old self).changed_page(other) }

  first = @cache.size
  @cache.grow_by(count, CachedPage { page: Box.of([0; page_capacity]), is_changed: true })
  first
}
