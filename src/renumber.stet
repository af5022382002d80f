// Shares out the places of the movements that a backward constraint affects.
import ./graph { Position }

// The new position of each affected movement, by its old one.
pub type Moves = Map<Position, Position>

// Pools the two groups' places, and gives the first of them to `earlier` and the rest to `later`.
// Each group has to be in ascending order, and keeps that order.
pub fn reassign(earlier: [Position], later: [Position]) -> Moves {
  places = merge(earlier, later)
  var moves = Moves()
  for index, position in earlier + later { moves[position] = places[index] }
  moves
}

fn merge(left: [Position], right: [Position]) -> List<Position> {
  var merged = List<Position>(), from_left: Size = 0, from_right: Size = 0
  while from_left < left.size or from_right < right.size {
    if from_right == right.size or (from_left < left.size and left[from_left] < right[from_right]) {
      merged.push(left[from_left])
      from_left += 1
    } else {
      merged.push(right[from_right])
      from_right += 1
    }
  }

  merged
}

expect reassign([4, 9], [2, 5, 7]) == Map.of_pairs([(4, 2), (9, 4), (2, 5), (5, 7), (7, 9)])
