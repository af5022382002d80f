import system { FakeDisk }
import ./areas { open_areas }
import ./format/header { Area }
import ./recovery

with Fs, Disk, FileInfo, FileControl = FakeDisk.new()

const mark = 1 << 55

// Saves the movements a and b, with the constraint a -> b.
fn save_sample() {
  var records = recovery.open_records("db", :create)
  a = records.add_movement("a")
  b = records.add_movement("b")
  records.add_link(a, b)
  records.commit()
}

// Writes wrong words under valid checksums, and returns what the check then finds.
fn finding(changes: [(Area, Size, Size)]) -> Text? {
  save_sample()
  var raw = open_areas("db", :write)
  for (area, index, word) in changes { raw.set_word(area, index, word) }
  raw.commit()

  var records = recovery.open_records("db", :read)
  check(edit records) catch Damaged(damage) { return damage.what }
  none
}

test "a sound store passes" { expect finding([]) is none }

test "one movement in two places is found" {
  expect finding([(:order, 1, 0)]) == `"a" is at position 2, but its record says 1`
}

test "an order that breaks a constraint is found" {
  expect finding([(:order, 0, 1), (:order, 1, 0), (:movements, 0, 2), (:movements, 3, 1)])
    == "a constraint points back from position 2 to 1"
}

test "a link that a list has lost is found" {
  expect finding([(:movements, each(1, 5), 0)])
    == "a constraint is repeated, or is missing from a movement's list"
}

test "a list that runs in a circle is found" {
  expect finding([(:links, 1, 1)]) == "link 1 doesn't point to an older one"
}

test "a name that the index has lost is found" {
  cleared = List.filled_by(256, index => (Area.name_index, Size(index), Size(0)))
  expect finding(cleared) == `"a" isn't in the index of names`
}

test "a huge number in a record is found, and causes no panic" {
  (area, words) = each((Area.order, 2), (Area.movements, 6), (Area.links, 4), (Area.name_ends, 2))
  expect finding([(area, each(0..words), 1 << 56)]) is not none
}

test "a link that's marked as removed at one end, or isn't counted as removed, is found" {
  both: List<(Area, Size, Size)> = [(:links, 0, mark + 1), (:links, 2, mark)]
  expect finding(each(both[..1], both[1..], both[..]))
    == "a constraint is repeated, or is missing from a movement's list"
}

test "a gap that no removal left is found" {
  expect finding([(:order, 1, mark + 1)])
    == "the empty positions don't match the count of removed movements"
}

test "a gap that names a movement from elsewhere is found" {
  expect finding([(:order, 1, mark)]) == "the movement that was removed from position 2 has another"
}
