import system { FakeDisk }
import ./pager { grow_and_mark, interrupted_commit, leave_journal, marks, open_pager }

with Fs, Disk, FileInfo, FileControl = FakeDisk.new()

test "a journal is finished over a copy from any moment exactly if its other pages are the same" {
  grow_and_mark(1)
  grow_and_mark(1)
  changed: List<List<Size>> = [[], [1], [0, 1], [2, 3]]
  (stopped, _) = interrupted_commit(each(changed), 2)
  backup = copy stopped.files["db/pages"]
  leave_journal(7)
  (own, leftover) = (copy Fs.files["db/pages"], copy Fs.files["db/journal"])
  later_marks = marks()

  Fs.files["db/pages"] = backup
  if [0, 2, 3, 4].all(number => page_of(backup, number) == page_of(own, number)) {
    open_pager("db", :write).commit()
    expect marks() == later_marks
  } else {
    expect open_pager("db", :write) fails Damaged { .. }
    expect Fs.files["db/pages"] == backup and Fs.files["db/journal"] == leftover
  }
}

fn page_of(file: [u8], number: Int) -> [u8]? {
  file.slice(number * page_size, (number + 1) * page_size)
}

test "a damaged journal is reported, and not taken for a change that never happened" {
  grow_and_mark(1)
  leave_journal(7)
  expect marks() == [1, 7]
  Fs.files["db/journal"][100] ^= 1
  expect marks() fails Damaged { what: "the journal has a wrong checksum" }
}

test "an older copy of a page is reported beside a journal, which isn't finished over it" {
  grow_and_mark(1)
  older = copy Fs.files["db/pages"][..page_size]
  grow_and_mark(2)
  leave_journal(7)
  Fs.files["db/pages"][..page_size].copy_from(older)
  expect open_pager("db", each(Access.all)) fails Damaged {
    what: "the journal was saved for other pages than these",
  }
}

test "a damaged page beside a journal stops a writer, and only the readers that need it" {
  grow_and_mark(1)
  leave_journal(7)
  Fs.files["db/pages"][0] ^= 1
  expect open_pager("db", :write) fails Damaged { what: "page 0 has a wrong checksum" }
  expect marks() fails Damaged { what: "page 0 has a wrong checksum" }

  var reader = open_pager("db", :read)
  expect reader.read_page(1, page => page[0]) == 7
}

test "an older manifest doesn't stop a journal that fits the pages from being finished" {
  grow_and_mark(1)
  older = copy Fs.files["db/pages"][2 * page_size..]
  var pager = open_pager("db", :write)
  pager.change_page(0, (edit page) => page.fill(2))
  pager.commit()
  leave_journal(7)
  Fs.files["db/pages"][2 * page_size..].copy_from(older)
  open_pager("db", :write).commit()
  expect marks() == [2, 7]
}

test "an old journal that's put back doesn't undo a later change" {
  grow_and_mark(1)
  leave_journal(7)
  older = copy Fs.files["db/journal"]
  grow_and_mark(2)
  Fs.files["db/journal"] = older
  expect open_pager("db", each(:read, :write)) fails Damaged {
    what: "the journal is older than the pages",
  }
}

test "a file that's cut short is reported beside a journal too" {
  grow_and_mark(1)
  leave_journal(7)
  size = each(0, 2 * page_size - 1)
  Fs.files["db/pages"].truncate(size)
  expect open_pager("db", :write) fails Damaged { what: "the file of pages is cut short" }
}
