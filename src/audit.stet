// Checks a whole store, without relying on the search or the renumbering that wrote it.
import ./damage { Damaged }
import ./graph { Position }
import ./records { Records, UnknownMovement }

// Fails with the first damage that it finds.
pub fn check(edit records: Records) {
  records.verify_pages()
  for position in 1..=records.last_position() { check_movement(edit records, position) }
  check_links(edit records)
}

fn check_movement(edit records: Records, position: Position) {
  name = records.name_at(position)
  recorded = records.position_named(name) catch UnknownMovement(_) {
    fail Damaged { what: "\"{name}\" isn't in the index of names" }
  }

  if recorded != position {
    fail Damaged { what: "\"{name}\" is at position {position}, but its record says {recorded}" }
  }
}

fn check_links(edit records: Records) {
  var forward = Set<(Position, Position)>(), backward = Set<(Position, Position)>()
  for position in 1..=records.last_position() {
    for second in records.neighbors(position, :forward) { forward.add((position, second)) }
    for first in records.neighbors(position, :backward) { backward.add((first, position)) }
  }

  if forward != backward or forward.size != records.link_count() {
    fail Damaged { what: "a constraint is repeated, or is missing from a movement's list" }
  }

  for (first, second) in forward {
    if first >= second {
      fail Damaged { what: "a constraint points back from position {first} to {second}" }
    }
  }
}
