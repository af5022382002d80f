// The journal has the new contents of every page that a change writes. It's saved atomically before
// any of them is written in place, and removed once they're all on the disk. So a change is
// committed as soon as its journal exists.
import bytes { Bytes }
import io
import ../damage { Damaged }
import ./manifest { Manifest }
import ./page { Page }

const file_name = "journal"

pub data Journal {
  old_page_count: Size,  // The pages from here on are new, so `pages` has all of them.
  pages: Map<Size, Page>,
  manifest: Manifest?,  // as it is after the change. Format 1 had none.
}

Journal is Bytes { is_saved = true }

pub fn save(folder: io.Folder, journal: Journal) {
  // What's saved reads back as this journal.
  claim before io.Folder.save(_, name, saved, _, durable) {
    durable
      and name == file_name
      and damage.verified(saved) is some(contents)
      and bytes.try_decode<Journal>(contents) == journal
  }

  claim if succeeds { io.Folder.save returned _ }

  folder.save(file_name, damage.with_checksum(bytes.encode(journal)))
}

// Returns the journal that an interrupted change left behind, if there is one.
pub fn load(folder: io.Folder) -> Journal? {
  claim before io.Folder.read(_, name, _) { name == file_name }

  saved = folder.read(file_name) catch io.Error { reason: :missing, .. } { return none }
  contents = damage.verified(saved) else fail Damaged { what: "the journal has a wrong checksum" }
  bytes.try_decode<Journal>(contents) else fail Damaged { what: "the journal can't be decoded" }
}

pub fn remove(folder: io.Folder) { folder.remove(file_name) }
