// Checks a whole store, without relying on the search or the renumbering that wrote it.
import ./damage { Damaged }
import ./graph { Position }
import ./records { Records, UnknownMovement }

// Fails with the first damage that it finds.
pub fn check(edit records: Records) {
  records.verify_pages()
  check_positions(edit records)
  check_links(edit records)
}

fn check_positions(edit records: Records) {
  var gap_count = 0
  for position in 1..=records.last_position() {
    if records.removed_from(position) is some(id) {
      if records.position_of(id) != position {
        fail Damaged { what: "the movement that was removed from position {position} has another" }
      }

      gap_count += 1
    } else {
      check_movement(edit records, position)
    }
  }

  if gap_count != records.ever_removed().movements {
    fail Damaged { what: "the empty positions don't match the count of removed movements" }
  }
}

fn check_movement(edit records: Records, position: Position) {
  name = records.name_at(position)
  recorded = records.position_named(name) catch UnknownMovement(_) {
    fail Damaged { what: "\"{name}\" isn't in the index of names" }
  }

  if recorded != position {
    fail Damaged { what: "\"{name}\" is at position {position}, but its record says {recorded}" }
  }
}

fn check_links(edit records: Records) {
  var forward = Set<(Position, Position)>(), backward = Set<(Position, Position)>()
  for position in 1..=records.last_position() {
    if records.is_gap(position) { continue }
    for second in records.neighbors(position, :forward) { forward.add((position, second)) }
    for first in records.neighbors(position, :backward) { backward.add((first, position)) }
  }

  if forward != backward or forward.size != records.stored_link_count() {
    fail Damaged { what: "a constraint is repeated, or is missing from a movement's list" }
  }

  for (first, second) in forward {
    if first >= second {
      fail Damaged { what: "a constraint points back from position {first} to {second}" }
    }
  }
}
