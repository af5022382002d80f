// Shares out the places of the movements that a backward constraint affects.
import ./graph { Position }

// The new position of each affected movement, by its old one.
pub type Moves = Map<Position, Position>

pub spec fn moved(moves: Moves, position: Position) -> Position {
  moves.get(position) else position
}

pub spec fn is_ascending(positions: [Position]) -> Bool {
  every j in 0..positions.size {
    every i in 0..j { positions[i] < positions[j] }
  }
}

pub spec fn are_separate_groups(left: [Position], right: [Position]) -> Bool {
  is_ascending(left) and is_ascending(right) and every position in left { not right.has(position) }
}

pub spec fn keeps_order_within(moves: Moves, group: [Position]) -> Bool {
  every a in group {
    every b in group {
      if a < b { moved(moves, a) < moved(moves, b) }
    }
  }
}

// One group only moves toward the start, the other only toward the end, and they no longer overlap.
pub spec fn pulls_apart(moves: Moves, earlier: [Position], later: [Position]) -> Bool {
  keeps_order_within(moves, earlier)
    and keeps_order_within(moves, later)
    and (every position in earlier { moved(moves, position) <= position })
    and (every position in later { moved(moves, position) >= position })
    and every a in earlier {
      every b in later { moved(moves, a) < moved(moves, b) }
    }
}

// Only these movements move, and only to each other's places.
pub spec fn trades_places(moves: Moves, earlier: [Position], later: [Position]) -> Bool {
  every position: Position {
    if earlier.has(position) or later.has(position) {
      earlier.has(moved(moves, position)) or later.has(moved(moves, position))
    } else {
      moved(moves, position) == position
    }
  }
}

// Pools the two groups' places, and gives the first of them to `earlier` and the rest to `later`.
// Each group has to be in ascending order, and keeps that order.
pub fn reassign(earlier: [Position], later: [Position]) -> Moves {
  claim trades_places(result, earlier, later)
  claim if are_separate_groups(earlier, later) { pulls_apart(result, earlier, later) }

  affected = earlier + later
  places = merge(earlier, later)
  var moves = Moves()

  for index, position in affected {
    invariant if are_separate_groups(earlier, later) {
      every at in 0..index { moved(moves, affected[at]) == places[at] }
    }

    moves[position] = places[index]
  }

  prove if are_separate_groups(earlier, later) {
    every at in 0..earlier.size {
      affected[at] == earlier[at] and moved(moves, earlier[at]) == places[at]
    }
  }

  prove if are_separate_groups(earlier, later) {
    every at in 0..later.size {
      affected[earlier.size + at] == later[at]
        and moved(moves, later[at]) == places[earlier.size + at]
    }
  }

  moves
}

fn merge(left: [Position], right: [Position]) -> List<Position> {
  claim result.size == left.size + right.size
  claim every position in result { left.has(position) or right.has(position) }
  claim if are_separate_groups(left, right) {
    is_ascending(result)
      and (every at in 0..left.size { result[at] <= left[at] })
      and every at in left.size..result.size { result[at] >= right[at - left.size] }
  }

  spec is_separate = are_separate_groups(left, right)
  var merged = List<Position>(), from_left: Size = 0, from_right: Size = 0
  while from_left < left.size or from_right < right.size {
    invariant from_left <= left.size
      and from_right <= right.size
      and merged.size == from_left + from_right
    invariant if is_separate and from_left < left.size {
      every position in merged { position < left[from_left] }
    }

    invariant if is_separate and from_right < right.size {
      every position in merged { position < right[from_right] }
    }

    invariant if is_separate and from_left < left.size {
      every at in 0..from_right { right[at] < left[from_left] }
    }

    invariant if is_separate {
      every at in 0..min(left.size, merged.size) { merged[at] <= left[at] }
    }

    if from_right == right.size or (from_left < left.size and left[from_left] < right[from_right]) {
      merged.push(left[from_left])
      from_left += 1
    } else {
      merged.push(right[from_right])
      from_right += 1
    }
  }

  merged
}

expect reassign([4, 9], [2, 5, 7]) == Map.of_pairs([(4, 2), (9, 4), (2, 5), (5, 7), (7, 9)])
