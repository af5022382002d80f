// Finds a movement's neighbors for a search, which only needs those up to its goal. A busy
// junction's list can be far longer than all those on the way there, and then it's quicker to try
// each position on the way for a link.
import ./graph { Direction, Position }
import ./model
import ./names { Id }
import ./records { LinkNumber, Records }
import ./search

// This many steps are taken along a list for each that's spent on trying the shortcut.
const steps_per_probe = 8

// Returns what `Records.neighbors` would, in the same order, but may leave out those past `goal`.
pub fn neighbors_up_to(
  edit records: Records,
  position: Position,
  direction: Direction,
  goal: Position,
) -> List<Position> {
  spec stored = (old records).model()
  claim records.has_only_read_since(old records)
  claim if succeeds and records.reads_agree() and stored.is_sound() {
    1 <= position <= stored.movement_count()
      and search.lists_neighbors(stored.links(), position, direction, goal, result)
  }

  id = records.movement_at(position)
  var walk = records.start_walk(id, direction), walked = 0
  spec at_start = records
  while not walk.is_finished() {
    invariant records.has_only_read_since(at_start)
    invariant if records.reads_agree() and stored.is_sound() {
      walk.is_along(stored, Int(id), direction)
    }

    // The lists' lengths aren't stored, so each time that this walk doubles, a little more is spent
    // on finding out whether the shortcut is quicker.
    walked += 1
    if walked >= steps_per_probe and walked.is_power_of_two() {
      max_steps = walked / steps_per_probe
      near = near_neighbors(edit records, position, direction, goal, max_steps)
      if near is some(positions) { return positions }
    }

    records.advance(edit walk)
  }

  proof model.steps_lead_to_neighbors(stored, position, direction)
  walk.found
}

// Finds the neighbors up to `goal` without walking this movement's whole list. Returns none if that
// could take more than `max_steps`.
fn near_neighbors(
  edit records: Records,
  position: Position,
  direction: Direction,
  goal: Position,
  max_steps: Int,
) -> List<Position>? {
  spec stored = (old records).model()
  claim records.has_only_read_since(old records)
  claim if succeeds and records.reads_agree() and stored.is_sound() and result is some(found) {
    search.lists_neighbors(stored.links(), position, direction, goal, found)
  }

  proof model.links_point_forward(stored)  // So no neighbor is on the side away from the goal.
  proof model.steps_lead_to_neighbors(stored, position, direction)
  (from, to) = if direction is :forward { (position + 1, goal) } else { (goal, position - 1) }
  if not is_quick_to_walk(edit records, from, to, direction.opposite(), max_steps) { return none }
  id = records.movement_at(position)
  neighbors_among(edit records, id, direction, from, to)
}

// Each position counts as a step, and so does each link in its list.
fn is_quick_to_walk(
  edit records: Records,
  from: Position,
  to: Position,
  direction: Direction,
  max_steps: Int,
) -> Bool {
  claim records.has_only_read_since(old records)

  var steps = to - from + 1
  if steps > max_steps { return false }
  for position in from..=to {
    if records.is_gap(position) { continue }
    id = records.movement_at(position)
    steps += records.list_size(id, direction, limit: max_steps - steps) else return false
  }

  true
}

// Finds a movement's neighbors in a stretch by trying each position there. They come in the order
// of its list, since that decides which of two equally short chains is shown.
fn neighbors_among(
  edit records: Records,
  id: Id,
  direction: Direction,
  from: Position,
  to: Position,
) -> List<Position> {
  spec stored = (old records).model()
  claim records.has_only_read_since(old records)
  claim if succeeds and records.reads_agree() and stored.is_sound() {
    every other: Position {
      result.has(other) == (from <= other <= to and stored.has_neighbor(Int(id), direction, other))
    }
  }

  var found = List<(LinkNumber, Position)>()
  for position in from..to + 1 {
    if link_to(edit records, id, direction, position) is some(link) { found.push((link, position)) }
  }

  found.sorted_by(((link, _)) => -link).map(((_, position)) => position)
}

fn link_to(edit records: Records, id: Id, direction: Direction, position: Position) -> LinkNumber? {
  spec stored = (old records).model()
  claim records.has_only_read_since(old records)
  claim if succeeds and records.reads_agree() and stored.is_sound() {
    (result is not none) == stored.has_neighbor(Int(id), direction, position)
  }

  proof model.every_position_is_taken(stored)
  if records.is_gap(position) { return none }
  other = records.movement_at(position)
  if direction is :forward { records.find_link(id, other) } else { records.find_link(other, id) }
}
