// Page 0, which says what format the store is in, and which pages each area has. It begins with a
// signature, and the Layout follows. There are three formats:
//
//   1  has the same pages as format 2, but no manifest. The first command that writes upgrades it
//   2  is used until something has been removed, since builds without `remove` refuse format 3
//   3  may have records that are marked as removed, and their Counts follow the Layout
//
// Add a format if a record's fields change.
import bytes { Bytes }
import ./page { Page, page_capacity, word_size }

const format_1_signature = "stored order of events 1\n"
const format_2_signature = "stored order of events 2\n"
const format_3_signature = "stored order of events 3\n"

// In every format, the last word counts the trades. Builds without `prefer` start it at 0 and leave
// it alone, so it needs no format of its own.
const trade_count_at = page_capacity - word_size

pub type Area = movements | links | order | names | name_ends | name_index

// `extents` has the number of each extent's first page.
pub data Allocation { size: Size = 0, extents: List<Size> = [] }
pub data Layout { areas: List<Allocation> } where areas.size == Area.all.size

Layout is Bytes { is_saved = true }

pub data Counts { movements: Size = 0, links: Size = 0 }

Counts is Bytes { is_saved = true }

pub data Header {
  layout: Layout,
  removed: Counts = Counts {},
  trade_count: u64 = 0,  // how often `prefer` has had two movements trade positions
}

pub fn Header.empty() -> Header {
  Header { layout: Layout { areas: Area.all.map(_ => Allocation {}) } }
}

pub fn Header.write_to(self, edit page: Page) {
  start = if @removed == Counts {} {
    concat([format_2_signature, bytes.encode(@layout)])
  } else {
    concat([format_3_signature, bytes.encode(@layout), bytes.encode(@removed)])
  }

  page[..start.size].copy_from(start)
  page.store_le64(trade_count_at, @trade_count)
}

// Returns none unless the page is in one of the three formats.
pub fn Header.read_from(page: [u8]) -> Header? {
  signature = try [format_1_signature, format_2_signature, format_3_signature].first_where(
    known => page.starts_with(known)
  )
  var at = signature.size
  layout = try bytes.try_decode_at<Layout>(page, edit at)
  trade_count = page.load_le64(trade_count_at)
  if signature != format_3_signature { return Header { layout, trade_count } }
  Header { layout, removed: try bytes.try_decode_at<Counts>(page, edit at), trade_count }
}

pub fn is_in_format_1(page: [u8]) -> Bool { page.starts_with(format_1_signature) }
