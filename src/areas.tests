import random
import system { FakeDisk }
import ./format/page { page_size }
import ./pager { open_pager }

with Fs, Disk, FileInfo, FileControl = FakeDisk.new()

pub fn open_areas(store: Path, access: Access) -> Areas { open(open_pager(store, access), access) }

type PieceSize = Int where 0 <= it <= 3 * page_capacity
type Pieces = List<(Area, PieceSize)> where it.size <= 8

test "areas that grow by turns keep their own bytes" (pieces: Pieces) {
  var areas = open_areas("db", :create), model = Map<Area, List<u8>>()
  for turn, (area, size) in pieces {
    piece = List.filled_by(size, index => u8((turn + index) % 251))
    edit expected = model.get_or_insert(area, [])
    expect areas.append_bytes(area, piece) == expected.size
    expected.extend(piece)
  }

  areas.commit()
  var reopened = open_areas("db", :read)
  for area, expected in model { expect reopened.bytes_at(area, 0, expected.size) == expected }
}

test "words are found in every extent, and not past the end" {
  var areas = open_areas("db", :create)
  for index in 0..4000 {
    areas.append_words(:order, [index])
    areas.append_words(:links, [0, 0])
    areas.set_word(:links, index, index + 1)
  }

  areas.commit()
  var reopened = open_areas("db", :read)
  expect reopened.word_count(:order) == 4000
  for index in 0..4000 {
    expect reopened.word(:order, index) == index
    expect reopened.word(:links, index) == index + 1
  }

  expect reopened.word(:order, 4000) fails Damaged { .. }
}

type RunSize = Int where 1 <= it <= 1200
type Runs = List<(Area, RunSize)> where it.size <= 8

test "words read back as in plain lists, before and after each commit" (runs: Runs, seed: u32) {
  var rng = random.new(seed), model = Map<Area, List<Size>>()
  for (area, size) in runs {
    var areas = open_areas("db", :create)
    expect_words(edit areas, model)
    added = List.filled_by(size, _ => Size(rng.below(1 << 56)))
    areas.append_words(area, added)
    edit expected = model.get_or_insert(area, [])
    expected.extend(added)

    changed = rng.below(expected.size)
    areas.set_word(area, changed, size)
    expected[changed] = size
    expect_words(edit areas, model)
    areas.commit()
  }
}

fn expect_words(edit areas: Areas, model: Map<Area, List<Size>>) {
  for area, expected in model {
    expect List.filled_by(areas.word_count(area), index => areas.word(area, index)) == expected
  }
}

test "a store stays in format 2 until something is removed, and then in format 3" {
  var areas = open_areas("db", :create)
  areas.append_words(:order, [7])
  areas.commit()
  expect Fs.files["db/pages"].starts_with("stored order of events 2\n")

  removed = each(Counts { movements: 1 }, Counts { links: 1 })
  var remover = open_areas("db", :write)
  remover.count_removed(removed)
  remover.commit()

  var later = open_areas("db", :write)
  later.append_words(:order, [8])
  later.commit()
  expect Fs.files["db/pages"].starts_with("stored order of events 3\n")
  expect open_areas("db", :read).removed() == removed
}

test "the count of trades outlasts later changes, and leaves the format as it is" {
  for _ in 0..2 {
    var trader = open_areas("db", :create)
    trader.count_trade()
    trader.commit()
  }

  expect Fs.files["db/pages"].starts_with("stored order of events 2\n")

  var later = open_areas("db", :write)
  later.append_words(:order, [7])
  if each(false, true) { later.count_removed(Counts { links: 1 }) }
  later.commit()
  expect open_areas("db", :read).header.trade_count == 2
}

test "a file with no signature isn't a store" {
  _ = open_pager("db", :create)
  expect open_areas("db", :read) fails NotAStore {}

  var pages = open_pager("db", :write)
  _ = pages.allocate(1)
  pages.commit()
  expect open_areas("db", :create) fails NotAStore {}
}

test "a file that has lost whole pages is reported" {
  var areas = open_areas("db", :create)
  areas.append_words(:order, [7])
  areas.commit()
  Fs.files["db/pages"].truncate(page_size)
  expect open_areas("db", :write) fails Damaged { what: "it should have 2 pages, but has 1" }
}

test "a file that has lost just its manifest isn't taken for format 1" {
  open_areas("db", :create).commit()
  Fs.files["db/pages"].truncate(page_size)
  expect open_areas("db", :read) fails Damaged {
    what: "the file of pages doesn't end with a sound manifest",
  }
}
