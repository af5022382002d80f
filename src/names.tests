import system { FakeDisk }
import ./areas { open_areas }

with Fs, Disk, FileInfo, FileControl = FakeDisk.new()

test is_name {
  "IC 701 ab Zürich" => true
  "a-"               => true
  ""                 => false
  " a"               => false
  "a "               => false
  "a->b"             => false
  "a\nb"             => false
  "a\tb"             => false
}

test "every name is found again after the index has grown several times" {
  var written = open_areas("db", :create)
  for index in 0..600 {
    expect find(edit written, "train {index}") is none
    expect add(edit written, "train {index}") == Id(index)
  }

  written.commit()
  var reopened = open_areas("db", :read)
  for index in 0..600 {
    expect find(edit reopened, "train {index}") == Id(index)
    expect name_of(edit reopened, Id(index)) == "train {index}"
  }
}

test "a name that's added again leads to its newest id, as the index grows" {
  var written = open_areas("db", :create)
  for index in 0..600 {
    name = "train {index % 60}"
    known = find(edit written, name)
    expect known == if index < 60 { none } else { Id(index - 60) }
    expect add(edit written, name, replaced: known) == Id(index)
  }
}

test "a name may be longer than a page" {
  var written = open_areas("db", :create)
  long = "ü".repeat(5000)
  _ = add(edit written, "a")
  id = add(edit written, long)
  expect find(edit written, long) == id and name_of(edit written, id) == long
}
