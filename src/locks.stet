// How commands take turns at a store. A restore from a backup takes no lock, so a writer also has
// to check that the files it holds are still the store's.
import io
import ./format/manifest { Manifest }

// Readers share the store, and a writer has it to itself. To create is to write, and to make the
// folder and the file if they're missing.
pub type Access = read | write | create

// One command's hold on a store, which lasts until this is dropped.
pub type Turn {
  pub readonly folder: io.Folder,  // This is held open, since its name may come to mean another.
  pub readonly file: io.File,      // `pages`
  store: Path,                     // the name that the folder was opened by
  when_locked: io.Stat,
}

pub fn take_turn(store: Path, access: Access) -> Turn {
  if access is :create { create_if_missing(store) }
  is_reader = access is :read
  folder = if is_reader { io.Folder.open_to_read(store) } else { io.Folder.open_to_edit(store) }
  file = if is_reader { folder.open("pages") } else { folder.open_to_write("pages", create: false) }
  wait_for_lock(folder, file, shared: is_reader)
  when_locked = file.stat()
  turn = Turn { folder, file, store, when_locked }
  if not is_reader { turn.fail_if_swapped() }
  turn
}

// The file has a manifest from the moment that it exists, so an empty file is always damage.
fn create_if_missing(store: Path) {
  claim never uses files except [files.read, io.make_folders, io.save_new]

  io.make_folders(store)
  no_pages = manifest.encode(Manifest { generation: 0, checksums: [] })
  io.save_new("{store}/pages", no_pages) catch io.Error { reason: :exists, .. } {}
}

// Locks aren't granted in order, so a stream of commands could keep the file's from a waiter for
// ever. The folder's lock holds back newcomers while it waits.
fn wait_for_lock(folder: io.Folder, file: io.File, shared: Bool) {
  _next_in_line = folder.lock(shared: shared)
  file.lock(shared: shared)
}

// Fails if another folder or another `pages` has taken this one's place, as by `mv`.
pub fn Turn.fail_if_swapped(self) {
  if not (leads_to(@store, @folder.stat()) and leads_to("{@store}/pages", @file.stat())) {
    fail @file.error(:changed)
  }
}

// Also fails if the file has been written during this turn, as by `cp`. So it's only of use before
// the turn's own first write.
pub fn Turn.fail_if_swapped_or_overwritten(self) {
  @fail_if_swapped()
  if @file.stat() != @when_locked { fail @file.error(:changed) }
}

fn leads_to(path: Path, opened: io.Stat?) -> Bool {
  io.stat(path) is some(found) and opened is some(held) and found.is_same_file(held)
}
