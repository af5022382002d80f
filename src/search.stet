// A breadth-first search that stays between two positions.
import ./graph { Position }

pub type Search {
  goal: Position,
  pub readonly reached: List<Position>,  // in the order that they were found, from the start
  parents: List<Size>,                   // for each of those, the index of the one that led to it
}

pub fn is_between(position: Position, one_end: Position, other_end: Position) -> Bool {
  min(one_end, other_end) <= position <= max(one_end, other_end)
}

// Goes on until it reaches the goal, or has reached all that it can without leaving the stretch.
pub fn explore<E>(
  start: Position,
  goal: Position,
  neighbors: fn(Position) -> List<Position> fails E,
) -> Search {
  var reached: List<Position> = [start], parents: List<Size> = [0], seen = Set.of([start])
  var next: Size = 0
  while next < reached.size and not seen.has(goal) {
    for neighbor in neighbors(reached[next]) {
      if is_between(neighbor, start, goal) and seen.add(neighbor) {
        reached.push(neighbor)
        parents.push(next)
      }
    }

    next += 1
  }

  Search { goal, reached, parents }
}

// Returns a shortest chain from the start to the goal, including both, if the goal was reached.
pub fn Search.chain(self) -> List<Position>? {
  var index = try @reached.find(@goal)
  var chain: List<Position> = [@goal]
  while index > 0 {
    index = @parents[index]
    chain.push(@reached[index])
  }

  chain.reversed()
}
