// How a writer's transaction ends. Its changed pages are saved in the journal, and then in place.
part of pager

// Makes the changes durable. If this fails or is killed, either all of them are kept or none is.
pub fn Pager.commit(take self) {
  // No page is touched until the journal is durable, and the journal stays until the pages are.
  claim before io.File.resize(_, _) { io.Folder.save returned _ and not io.File.sync called }
  claim before io.File.write_at(_, _, _) { io.Folder.save returned _ and not io.File.sync called }
  claim before io.Folder.remove(_, _, _) { io.File.sync returned _ }

  claim before journal.save(_, _) { Turn.fail_if_swapped_or_overwritten returned _ }

  // The journal has exactly the changed pages, and nothing is written or cut that it doesn't give.
  claim before journal.save(_, change) {
    change.old_page_count == @old_page_count
      and change.manifest == @next_manifest()
      and every number: Size { change.pages.get(number) == @changed_page(number) }
  }

  claim before io.File.write_at(_, at, written) {
    last journal.save(_, change) returned _ and is_in_journal(change, at, written)
  }

  claim before io.File.resize(_, size) {
    size == @old_page_count * page_size and not io.File.write_at called
  }

  // The harm that must never happen: a change is confirmed, or its journal is removed, with one of
  // its pages unsaved.
  claim before io.File.sync(_) {
    every number: Size {
      if @changed_page(number) is some(page) { was_written(number, page) }
    }
  }

  claim before io.File.sync(_) {
    last journal.save(_, change) returned _
      and last io.File.write_at(_, at, written) returned _
      and is_manifest_write(change, at, written)
  }

  claim if succeeds {
    io.File.sync returned _ or every number: Size { @changed_page(number) is none }
  }

  pages = @changed_pages()
  if pages.is_empty() { return @abandon() }
  next = @next_manifest()
  change = Journal { old_page_count: @old_page_count, pages, manifest: next }
  @turn.fail_if_swapped_or_overwritten()
  journal.save(@turn.folder, change)

  // After a failed sync, some file systems go on losing what's written to the blocks that it was
  // adding, until those are cut off.
  @turn.file.resize(change.old_page_count * page_size)
  for number, page in change.pages {
    invariant every done, contents in change.pages {
      _rest.has(done) or was_written(done, contents)
    }

    @turn.file.write_at(number * page_size, damage.with_checksum(page, number))
  }

  @turn.file.write_at(@cache.size * page_size, manifest.encode(next))
  @turn.file.sync()
  journal.remove(@turn.folder)
  @turn.fail_if_swapped()
}

// Ends a writer's turn with nothing saved. Its answer still has to be true of the store.
pub fn Pager.abandon(take self) { @turn.fail_if_swapped_or_overwritten() }

// The bytes go to this page's place, and read back as its contents.
spec fn is_page_write(number: Size, page: Page, at: Int, written: [u8]) -> Bool {
  at == number * page_size and damage.verified(written, number) == page
}

spec fn is_manifest_write(change: Journal, at: Int, written: [u8]) -> Bool {
  change.manifest is some(next)
    and at == next.checksums.size * page_size
    and written == manifest.encode(next)
}

spec fn is_in_journal(change: Journal, at: Int, written: [u8]) -> Bool {
  is_manifest_write(change, at, written)
    or any number, page in change.pages { is_page_write(number, page, at, written) }
}

spec fn was_written(number: Size, page: Page) -> Bool {
  any io.File.write_at(_, at, written) returned _ { is_page_write(number, page, at, written) }
}

fn Pager.changed_pages(self) -> Map<Size, Page> {
  claim every number: Size { result.get(number) == @changed_page(number) }

  var pages = Map<Size, Page>()
  for number, slot in @cache {
    if slot is some(cached) and cached.is_changed { pages[number] = cached.page }
  }

  pages
}

fn Pager.next_manifest(self) -> Manifest {
  claim result.checksums.size == @cache.size
  claim every number, listed in result.checksums {
    match @changed_page(number) {
      some(page) => listed == damage.checksum(page, number)
      none => @committed.checksums.get(number) == listed
    }
  }

  var checksums = List<u64>()
  for number, slot in @cache {
    if slot is some(cached) and cached.is_changed {
      checksums.push(damage.checksum(cached.page, number))
    } else {
      checksums.push(@committed.checksums[number])
    }
  }

  Manifest { generation: @committed.generation + 1, checksums }
}
