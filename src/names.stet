// Numbers the movements' names in the order that they're added, and finds each from the other.
//
//   names       every name's bytes, end to end
//   name_ends   a word for each name: where its bytes end
//   name_index  a hash table with linear probing, which is at most half full. A slot is two words:
//               a name's hash, and its id plus one, or 0 if the slot is empty
import unicode
import xxh
import ./areas { Areas }
import ./damage { Damaged }

// This stands between the names in a constraint or a chain, so no name may contain it.
pub const arrow = "->"

pub type Name = Text
  where is_name(it),
    "can't be empty, have a space at either end, or contain -> or a control character"

// A movement's id never changes, unlike its position.
pub type Id = distinct Int where it >= 0

data Slot { hash: Size, id: Id }

const slot_words = 2
const first_slot_count = 128

pub fn is_name(text: Str) -> Bool {
  not text.is_empty()
    and unicode.trim(text) == text
    and not text.contains(arrow)
    and not text.chars.any(char => char.is_unsafe_to_print())
}

pub fn name_of(edit areas: Areas, id: Id) -> Text {
  claim areas.has_only_read_since(old areas)

  index = Int(id)
  start = if index == 0 { 0 } else { areas.word(:name_ends, index - 1) }
  size = Size.of(areas.word(:name_ends, index) - start)
    else fail Damaged { what: "a name ends before it starts" }
  areas.bytes_at(:names, start, size).into_text() else fail Damaged { what: "a name isn't UTF-8" }
}

pub fn find(edit areas: Areas, name: Str) -> Id? {
  claim areas.has_only_read_since(old areas)

  hash = hash_of(name)
  count = slot_count(areas)
  for probe in 0..count {
    slot = try read_slot(edit areas, (hash + probe) % count)
    if slot.hash == hash and name_of(edit areas, slot.id) == name { return slot.id }
  }

  none
}

// Gives the next id to a name. If `find` found it, `replaced` has to be that id, which is then
// never found again.
pub fn add(edit areas: Areas, name: Name, replaced: Id? = none) -> Id {
  spec count = (old areas).words().count(:name_ends)
  claim areas.has_only_changed([:names, :name_ends, :name_index], old areas)
  claim if succeeds {
    Int(result) == count and areas.words().count(:name_ends) == count + 1
  }

  index = areas.word_count(:name_ends)
  start = areas.append_bytes(:names, name)
  areas.append_words(:name_ends, [start + name.size])
  if 2 * index >= slot_count(areas) { grow_index(edit areas) }
  insert(edit areas, Slot { hash: hash_of(name), id: Id(index) }, replaced)
  Id(index)
}

fn grow_index(edit areas: Areas) {
  claim areas.has_only_changed([:name_index], old areas)

  count = slot_count(areas)
  var filled = List<Slot>()
  for index in 0..count {
    if read_slot(edit areas, index) is some(slot) { filled.push(slot) }
  }

  for index in 0..count * slot_words { areas.set_word(:name_index, index, 0) }
  areas.append_words(:name_index, List.filled(max(count, first_slot_count) * slot_words, 0))
  for slot in filled { insert(edit areas, slot) }
}

fn insert(edit areas: Areas, slot: Slot, replaced: Id? = none) {
  claim areas.has_only_changed([:name_index], old areas)

  count = slot_count(areas)
  for probe in 0..count {
    index = (slot.hash + probe) % count
    taken_by = read_slot(edit areas, index)?.id
    if taken_by is none or taken_by == replaced {
      areas.set_word(:name_index, index * slot_words, slot.hash)
      areas.set_word(:name_index, index * slot_words + 1, Int(slot.id) + 1)
      return
    }
  }

  fail Damaged { what: "the index of names is full" }
}

fn read_slot(edit areas: Areas, index: Size) -> Slot? {
  id = try Size.of(areas.word(:name_index, index * slot_words + 1) - 1)
  Slot { hash: areas.word(:name_index, index * slot_words), id: Id(id) }
}

fn slot_count(areas: Areas) -> Size { areas.word_count(:name_index) / slot_words }

// A word holds a Size, which has 56 bits.
fn hash_of(name: Str) -> Size { Size(xxh.xxh64(name) >> 8) }
