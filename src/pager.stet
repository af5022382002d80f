// One transaction on a file of numbered pages. A page is read when it's first needed, and changes
// stay in memory until `commit`, so dropping a Pager abandons them.
import io
import ./damage { Damaged }
import ./format/journal { Journal }
import ./format/manifest { Manifest }
import ./format/page { Page, page_capacity, page_size }
import ./locks { Turn }

part commit

data CachedPage { page: Box<Page>, is_changed: Bool }

pub type Pager {
  turn: Turn,
  old_page_count: Size,      // The file is known to hold this many pages durably.
  cache: List<CachedPage?>,  // for every page, by its number. A Map here slows a search.
  committed: Manifest,       // A page that's read from the file has to match this.
  pub readonly had_manifest: Bool,
}
  // No page is used unchecked, and none is edited without being marked for the commit.
  claim every number, slot in @cache {
    if slot is some(cached) and not cached.is_changed {
      @committed.checksums.get(number) == damage.checksum(cached.page, number)
    }
  }

// What the transaction has made of this page, if it has changed or added it.
pub spec fn Pager.changed_page(self, number: Int) -> Page? {
  if 0 <= number < @cache.size and @cache[number] is some(cached) and cached.is_changed {
    cached.page
  } else {
    none
  }
}

pub fn without_journal(take turn: Turn) -> Pager {
  in_file = manifest.load(turn.file)
  had_manifest = in_file is not none
  committed = in_file else manifest.from_pages(turn.file, count_bare_pages(turn.file))
  old_page_count = committed.checksums.size
  Pager { turn, old_page_count, cache: List.filled(old_page_count, none), committed, had_manifest }
}

// The journal's pages start out as changed. recovery.stet decides whether it belongs here.
pub fn with_journal(take turn: Turn, leftover: Journal) -> Pager {
  claim if succeeds {
    every number, page in leftover.pages { result.changed_page(number) == page }
  }

  var cache = List<CachedPage?>()
  cache.grow_to(leftover.old_page_count, none)
  for number, page in leftover.pages {
    invariant every slot in cache {
      if slot is some(cached) { cached.is_changed }
    }

    invariant every done, contents in leftover.pages {
      _rest.has(done)
        or (done < cache.size and cache[done] is some(cached) and cached.page == contents)
    }

    cache.grow_to(number + 1, none)
    cache[number] = CachedPage { page: Box.of(page), is_changed: true }
  }

  committed = leftover.manifest else manifest.from_pages(turn.file, leftover.old_page_count)
  had_manifest = leftover.manifest is not none
  Pager { turn, old_page_count: leftover.old_page_count, cache, committed, had_manifest }
}

// In format 1, the file has whole pages and nothing else.
fn count_bare_pages(file: io.File) -> Size {
  size = file.size()
  if size == 0 or size % page_size != 0 { fail manifest.lost() }
  size / page_size
}

pub fn Pager.page_count(self) -> Size { @cache.size }

pub fn Pager.read_page<T: Owned>(edit self, number: Size, look: fn(Page) -> T) -> T {
  claim every other: Size { @changed_page(other) == (old self).changed_page(other) }

  look(@cached(number).page)
}

pub fn Pager.change_page(edit self, number: Size, change: fn(edit Page)) {
  claim if succeeds { @changed_page(number) is not none }
  claim every other: Size {
    other == number or @changed_page(other) == (old self).changed_page(other)
  }

  edit cached = @cached(number)
  cached.is_changed = true
  change(edit cached.page)
}

// Fails if any page is damaged.
pub fn Pager.verify_pages(edit self) {
  for number in 0..@cache.size {
    @read_page(number, _ => {})
  }
}

fn Pager.cached(edit self, number: Size) -> edit CachedPage fails Damaged | io.Error {
  edit slot = @cache.get(number) else fail Damaged { what: "page {number} is missing" }
  if slot is none {
    slot = CachedPage { page: load_page(@turn.file, @committed, number), is_changed: false }
  }

  slot else panic("the page has just been cached")
}

// Fails unless the page is sound, and is the copy that the manifest lists.
pub fn load_page(file: io.File, committed: Manifest, number: Size) -> Box<Page> {
  bytes = file.read_exact(number * page_size, page_size)
    else fail Damaged { what: "page {number} is missing" }
  contents = damage.verified(bytes, number)
    else fail Damaged { what: "page {number} has a wrong checksum" }
  if committed.checksums.get(number) != bytes.load_le64(page_capacity) {
    fail Damaged { what: "page {number} isn't the copy that the manifest lists" }
  }

  var page = Box.of([u8(0); page_capacity])
  page.copy_from(contents)
  page
}

// Adds pages of zeros at the end, and returns the number of the first.
pub fn Pager.allocate(edit self, count: Size) -> Size {
  claim every number in result..result + count { @changed_page(number) is not none }
  claim every other in 0..old @cache.size { @changed_page(other) == (old self).changed_page(other) }

  first = @cache.size
  @cache.grow_by(count, CachedPage { page: Box.of([0; page_capacity]), is_changed: true })
  first
}
