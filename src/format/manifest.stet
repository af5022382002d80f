// The manifest follows the last page in the file, and has every page's checksum. A page's own
// checksum only shows that the page was once written there. This shows that it's the latest copy.
import bytes { Bytes }
import io
import ../damage { Damaged, checksum_size }
import ./page { page_capacity, page_size }

// `generation` counts the commits.
pub data Manifest { generation: u64, checksums: List<u64> }

pub Manifest is Bytes

// This has an odd size, so a file with a manifest is never a whole number of pages.
const tag = "manifest\n"
const header_size = tag.size + 8
const empty_size = header_size + checksum_size

// Every field has a fixed width, so that the file's size says where the manifest starts.
pub fn encode(manifest: Manifest) -> List<u8> {
  var contents = copy tag.bytes
  contents.put_le64(manifest.generation)
  for checksum in manifest.checksums { contents.put_le64(checksum) }
  damage.with_checksum(contents)
}

// Returns none unless the file ends with a sound manifest.
pub fn load(file: io.File) -> Manifest? {
  size = file.size()
  page_count = (try Size.of(size - empty_size)) / (page_size + checksum_size)
  start = page_count * page_size
  if size - start != empty_size + page_count * checksum_size { return none }

  saved = try file.read_exact(start, size - start)
  contents = try damage.verified(saved)
  Manifest {
    generation: contents.load_le64(tag.size),
    checksums: List.filled_by(
      page_count,
      at => contents.load_le64(header_size + at * checksum_size),
    ),
  }
}

pub fn lost() -> Damaged {
  Damaged { what: "the file of pages doesn't end with a sound manifest" }
}

// Lists the checksums that the pages end in, without checking them. Format 1 has no other manifest.
pub fn from_pages(file: io.File, page_count: Size) -> Manifest {
  var checksums = List<u64>()
  for number in 0..page_count {
    saved = file.read_exact(number * page_size + page_capacity, checksum_size)
      else fail Damaged { what: "page {number} is missing" }
    checksums.push(saved.load_le64(0))
  }

  Manifest { generation: 0, checksums }
}
