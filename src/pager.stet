// One transaction on a file of numbered pages. A page is read when it's first needed, and changes
// stay in memory until `commit`, so dropping a Pager abandons them.
import io
import ./damage { Damaged }
import ./journal { Journal, Page, page_capacity, page_size }

// Readers share the file, and a writer has it to itself. To create is to write, and to make the
// folder and the file if they're missing.
pub type Access = read | write | create

data CachedPage { page: Box<Page>, is_changed: Bool }

pub type Pager {
  folder: Path,
  file: io.File,
  old_page_count: Size,      // The file is known to hold this many pages durably.
  cache: List<CachedPage?>,  // for every page, by its number. A Map here slows a search.
}

// Waits for its turn at the file. If a journal was left behind, its pages start out as this
// transaction's own changes. So a reader sees them without writing anything, and a writer's commit
// is also the recovery.
pub fn open(folder: Path, access: Access) -> Pager {
  if access is :create { io.make_folders(folder) }
  path: Path = "{folder}/pages"
  file = if access is :read { io.open(path) } else { io.open_to_write(path, access is :create) }
  file.lock(shared: access is :read)

  unfinished = journal.load(folder) else Journal { old_page_count: count_pages(file), pages: Map() }
  var cache = List<CachedPage?>()
  cache.grow_to(unfinished.old_page_count, none)
  for number, page in unfinished.pages {
    cache.grow_to(number + 1, none)
    cache[number] = CachedPage { page: Box.of(page), is_changed: true }
  }

  Pager { folder, file, old_page_count: unfinished.old_page_count, cache }
}

fn count_pages(file: io.File) -> Size {
  size = file.size()
  if size % page_size != 0 { fail Damaged { what: "the last page is cut short" } }
  size / page_size
}

pub fn Pager.page_count(self) -> Size { @cache.size }

pub fn Pager.read_page<T: Owned>(edit self, number: Size, look: fn(Page) -> T) -> T {
  look(@cached(number).page)
}

pub fn Pager.change_page(edit self, number: Size, change: fn(edit Page)) {
  edit cached = @cached(number)
  cached.is_changed = true
  change(edit cached.page)
}

// Fails if any page is damaged.
pub fn Pager.verify_pages(edit self) {
  for number in 0..@cache.size {
    @read_page(number, _ => {})
  }
}

fn Pager.cached(edit self, number: Size) -> edit CachedPage fails Damaged | io.Error {
  edit slot = @cache.get(number) else fail Damaged { what: "page {number} is missing" }
  if slot is none {
    slot = CachedPage { page: load_page(@file, number), is_changed: false }
  }

  slot else panic("the page has just been cached")
}

fn load_page(file: io.File, number: Size) -> Box<Page> {
  bytes = file.read_exact(number * page_size, page_size)
    else fail Damaged { what: "page {number} is missing" }
  contents = damage.verified(bytes, number)
    else fail Damaged { what: "page {number} has a wrong checksum" }

  var page = Box.of([u8(0); page_capacity])
  page.copy_from(contents)
  page
}

// Adds pages of zeros at the end, and returns the number of the first.
pub fn Pager.allocate(edit self, count: Size) -> Size {
  first = @cache.size
  @cache.grow_by(count, CachedPage { page: Box.of([0; page_capacity]), is_changed: true })
  first
}

// Makes the changes durable. If this fails or is killed, either all of them are kept or none is.
pub fn Pager.commit(take self) {
  // No page is touched until the journal is durable, and the journal stays until the pages are.
  claim before io.File.resize(_, _) { io.save returned _ and not io.File.sync called }
  claim before io.File.write_at(_, _, _) { io.save returned _ and not io.File.sync called }
  claim before io.remove(_, _) { io.File.sync returned _ }

  var change = Journal { old_page_count: @old_page_count, pages: Map() }
  for number, slot in @cache {
    if slot is some(cached) and cached.is_changed { change.pages[number] = cached.page }
  }

  if change.pages.is_empty() { return }
  journal.save(@folder, change)

  // After a failed sync, some file systems go on losing what's written to the blocks that it was
  // adding, until those are cut off.
  @file.resize(change.old_page_count * page_size)
  for number, page in change.pages {
    @file.write_at(number * page_size, damage.with_checksum(page, number))
  }

  @file.sync()
  journal.remove(@folder)
}
