// One transaction on a file of numbered pages. A page is read when it's first needed, and changes
// stay in memory until `commit`, so dropping a Pager abandons them.
import io
import ./damage { Damaged }
import ./journal { Journal, Page, page_capacity, page_size }

// Readers share the file, and a writer has it to itself. To create is to write, and to make the
// folder and the file if they're missing.
pub type Access = read | write | create

pub type Pager {
  folder: Path,
  file: io.File,
  old_page_count: Size,  // The file is known to hold this many pages durably.
  pub readonly page_count: Size,
  cache: Map<Size, Page>,
  changed: Set<Size>,
}

// Waits for its turn at the file. If a journal was left behind, its pages start out as this
// transaction's own changes. So a reader sees them without writing anything, and a writer's commit
// is also the recovery.
pub fn open(folder: Path, access: Access) -> Pager {
  if access is :create { io.make_folders(folder) }
  path: Path = "{folder}/pages"
  file = if access is :read { io.open(path) } else { io.open_to_write(path, access is :create) }
  file.lock(shared: access is :read)

  unfinished = journal.load(folder) else Journal { old_page_count: count_pages(file), pages: Map() }
  Journal { old_page_count, pages } = take unfinished
  page_count = old_page_count + pages.count((number, _) => number >= old_page_count)
  Pager { folder, file, old_page_count, page_count, changed: Set.of(pages.keys()), cache: pages }
}

fn count_pages(file: io.File) -> Size {
  size = file.size()
  if size % page_size != 0 { fail Damaged { what: "the last page is cut short" } }
  size / page_size
}

pub fn Pager.read_page<T: Owned>(edit self, number: Size, look: fn(Page) -> T) -> T {
  slot = @cache_slot(number)
  look(@cache.value_at(slot))
}

pub fn Pager.change_page(edit self, number: Size, change: fn(edit Page)) {
  slot = @cache_slot(number)
  @changed.add(number)
  change(edit @cache.value_at(slot))
}

// Fails if any page is damaged.
pub fn Pager.verify_pages(edit self) {
  for number in 0..@page_count { _ = @cache_slot(number) }
}

fn Pager.cache_slot(edit self, number: Size) -> Int {
  @cache.position(number) else @cache.position_or_insert(number, load_page(@file, number))
}

fn load_page(file: io.File, number: Size) -> Page {
  bytes = file.read_exact(number * page_size, page_size)
    else fail Damaged { what: "page {number} is missing" }
  contents = damage.verified(bytes, number)
    else fail Damaged { what: "page {number} has a wrong checksum" }

  var page = [u8(0); page_capacity]
  page.copy_from(contents)
  page
}

// Adds pages of zeros at the end, and returns the number of the first.
pub fn Pager.allocate(edit self, count: Size) -> Size {
  first = @page_count
  @page_count += count
  for number in first..@page_count {
    @cache[number] = [0; page_capacity]
    @changed.add(number)
  }

  first
}

// Makes the changes durable. If this fails or is killed, either all of them are kept or none is.
pub fn Pager.commit(take self) {
  if @changed.is_empty() { return }
  pages = Map.of(@changed.keys().sorted(), number => (number, @cache[number]))
  change = Journal { old_page_count: @old_page_count, pages }
  journal.save(@folder, change)

  // After a failed sync, some file systems go on losing what's written to the blocks that it was
  // adding, until those are cut off.
  @file.resize(change.old_page_count * page_size)
  for number, page in change.pages {
    @file.write_at(number * page_size, damage.with_checksum(page, number))
  }

  @file.sync()
  journal.remove(@folder)
}
