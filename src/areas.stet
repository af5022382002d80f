// Divides the pages among a few areas, each of which is an array of bytes that can grow.
//
// An area's pages come in extents of 1, 2, 4, 8… consecutive pages. So page 0 has room to list them
// all, and any byte can be found without reading another page.
import ./damage { Damaged }
import ./format/header { Area, Counts, Header, Layout, is_in_format_1 }
import ./format/manifest
import ./format/page { page_capacity, word_size }
import ./locks { Access }
import ./pager { Pager }

// The folder has no store, or has one in a format that this program doesn't know.
pub data NotAStore {}

// Proofs can't see into the file. So `supposed` stands for the words that it holds, and follows
// each write, and `reads_agree` says that every word so far has been read as that has it. Claims
// are proved for any `supposed`, which includes the true one, so it doesn't matter that it starts
// empty. That the pages do behave like this is only tested.
pub type Areas {
  pages: Pager,
  header: Header,
  has_new_header: Bool,
  supposed: ProofOnly<SpecMap<(Area, Int), Size>> = proof_only(SpecMap()),
  pub readonly reads_agree: ProofOnly<Bool> = proof_only(true),
}

// The words in all of the areas at one moment.
pub spec type Words { values: SpecMap<(Area, Int), Size>, layout: Layout }

pub spec fn Words.at(self, area: Area, index: Int) -> Size { @values.get((area, index)) else 0 }

pub spec fn Words.count(self, area: Area) -> Size { @layout.areas[Int(area)].size / word_size }

pub spec fn Words.has_same(self, area: Area, other: Words) -> Bool {
  @count(area) == other.count(area)
    and every index: Size { @at(area, index) == other.at(area, index) }
}

pub spec fn Areas.words(self) -> Words { Words { values: @supposed, layout: @header.layout } }

pub spec fn Areas.has_only_read_since(self, earlier: Areas) -> Bool {
  identical(@words(), earlier.words()) and (earlier.reads_agree or not @reads_agree)
}

// No other area has been written or has grown.
pub spec fn Areas.has_only_changed(self, changed: [Area], earlier: Areas) -> Bool {
  (earlier.reads_agree or not @reads_agree) and every area: Area {
    changed.has(area) or @words().has_same(area, earlier.words())
  }
}

pub fn open(take pages: Pager, access: Access) -> Areas {
  if pages.page_count() > 0 {
    header = pages.read_page(0, page => Header.read_from(page)) else fail NotAStore {}
    check_page_count(header.layout, pages.page_count())
    is_format_1 = pages.read_page(0, page => is_in_format_1(page))
    if not is_format_1 and not pages.had_manifest { fail manifest.lost() }
    return Areas { pages, header, has_new_header: is_format_1 }
  }

  if access is not :create { fail NotAStore {} }
  _ = pages.allocate(1)
  Areas { pages, header: Header.empty(), has_new_header: true }
}

// If the file has lost its last pages, their numbers would be given out again, to another area.
fn check_page_count(layout: Layout, found: Size) {
  expected = 1 + layout.areas.sum(area => pages_in_extents(area.extents.size))
  if found != expected {
    fail Damaged { what: "it should have {expected} pages, but has {found}" }
  }
}

pub fn Areas.commit(take self) {
  // Page 0 holds no record.
  claim before Pager.change_page(_, number, _) { number == 0 }

  if @has_new_header {
    @pages.change_page(0, (edit page) => @header.write_to(edit page))
  }

  @pages.commit()
}

pub fn Areas.abandon(take self) { @pages.abandon() }

pub fn Areas.removed(self) -> Counts { @header.removed }

pub fn Areas.count_removed(edit self, more: Counts) {
  @has_new_header = true
  @header.removed.movements += more.movements
  @header.removed.links += more.links
}

pub fn Areas.count_trade(edit self) {
  @has_new_header = true
  @header.trade_count += 1
}

pub fn Areas.verify_pages(edit self) { @pages.verify_pages() }

pub fn Areas.word_count(self, area: Area) -> Size {
  @header.layout.areas[Int(area)].size / word_size
}

pub fn Areas.word(edit self, area: Area, index: Int) -> Size {
  claim @has_only_read_since(old self)
  claim if succeeds and @reads_agree {
    0 <= index < @words().count(area) and result == @words().at(area, index)
  }

  (number, at) = @locate(area, index * word_size)
  word = Size.of(@pages.read_page(number, page => page.load_le64(at)))
    else fail Damaged { what: "page {number} has a number that's too large" }
  @reads_agree =
    proof_only(@reads_agree and index < @words().count(area) and word == @words().at(area, index))
  word
}

pub fn Areas.set_word(edit self, area: Area, index: Size, word: Size) {
  spec before = (old self).words()
  claim @has_only_changed([area], old self) and @words().count(area) == before.count(area)
  claim if succeeds {
    every at: Size {
      @words().at(area, at) == if at == index { word } else { before.at(area, at) }
    }
  }

  (number, at) = @locate(area, index * word_size)
  @pages.change_page(number, (edit page) => page.store_le64(at, u64(word)))
  @supposed = proof_only(@supposed.with_entry((area, Int(index)), word))
}

pub fn Areas.append_words(edit self, area: Area, words: [Size]) {
  spec before = (old self).words()
  spec count = before.count(area)
  claim @has_only_changed([area], old self) and @words().count(area) == count + words.size
  claim every at in 0..count { @words().at(area, at) == before.at(area, at) }
  claim if succeeds {
    every at, word in words { @words().at(area, count + at) == word }
  }

  first = @grow(area, words.size * word_size) / word_size
  for index, word in words { @set_word(area, first + index, word) }
}

pub fn Areas.bytes_at(edit self, area: Area, start: Size, size: Size) -> List<u8> {
  claim @has_only_read_since(old self)

  var found = List<u8>()
  while found.size < size {
    (number, at) = @locate(area, start + found.size)
    @pages.read_page(number, page => found.extend(page[at..].first_items(size - found.size)))
  }

  found
}

// Returns where the bytes start.
pub fn Areas.append_bytes(edit self, area: Area, added: [u8]) -> Size {
  claim @has_only_changed([area], old self)

  start = @grow(area, added.size)
  var done = 0
  while done < added.size {
    (number, at) = @locate(area, start + done)
    piece = added[done..].first_items(page_capacity - at)
    @pages.change_page(number, (edit page) => page[at..at + piece.size].copy_from(piece))
    done += piece.size
  }

  start
}

// Adds zeros at the end, and returns where they start.
fn Areas.grow(edit self, area: Area, byte_count: Size) -> Size {
  @has_new_header = true
  edit allocation = @header.layout.areas[Int(area)]
  start = allocation.size
  allocation.size += byte_count
  while pages_in_extents(allocation.extents.size) < allocation.size.ceil_div(page_capacity) {
    allocation.extents.push(@pages.allocate(1 << allocation.extents.size))
  }

  start
}

// Returns the number of the page that has this byte, and the byte's offset there.
fn Areas.locate(self, area: Area, offset: Int) -> (Size, Size) {
  allocation = @header.layout.areas[Int(area)]
  if not 0 <= offset < allocation.size {
    fail Damaged { what: "a record points outside the {area.name} area" }
  }

  page = offset / page_capacity
  extent = Int(u64(page + 1).bit_width()) - 1
  (allocation.extents[extent] + page - pages_in_extents(extent), offset % page_capacity)
}

fn pages_in_extents(extent_count: Int) -> Int { (1 << extent_count) - 1 }
