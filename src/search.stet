// A breadth-first search that stays between two positions.
//
// A search never holds all of the links. So its claims are about every list of links that agrees
// with what it was told when it asked for a movement's neighbors.
import ./graph { Direction, Link, Position, is_chain, is_past, is_step }

pub type Search {
  pub readonly start: Position,
  pub readonly goal: Position,
  pub readonly reached: List<Position>,  // in the order that they were found
  pub readonly parents: List<Size>,      // for each of those, the index of the one that led to it
}
  claim @parents.size == @reached.size and @reached.size > 0 and @reached[0] == @start
  claim every at in 1..@parents.size { @parents[at] < at }
  claim every position in @reached { is_between(position, @start, @goal) }
  claim has_no_repeats(@reached)

pub spec fn has_no_repeats(positions: [Position]) -> Bool {
  every j in 0..positions.size {
    every i in 0..j { positions[i] != positions[j] }
  }
}

// Every answer so far listed the neighbors that these links give, at least as far as the goal.
pub spec fn answers_agree_with(links: [Link]) -> Bool {
  every ask(position, direction, goal, _) returned found {
    lists_neighbors(links, position, direction, goal, found)
  }
}

pub spec fn lists_neighbors(
  links: [Link],
  position: Position,
  direction: Direction,
  goal: Position?,
  found: [Position],
) -> Bool {
  opaque
  every other: Position {
    if found.has(other) {
      is_step(links, position, other, direction)
    } else {
      not is_step(links, position, other, direction)
        or (goal is some(end) and is_past(other, end, direction))
    }
  }
}

// Each movement after the first is one step from its parent.
pub spec fn follows_links(
  links: [Link],
  reached: [Position],
  parents: [Size],
  direction: Direction,
) -> Bool {
  parents.size == reached.size and every at in 1..reached.size {
    parents[at] < at and is_step(links, reached[parents[at]], reached[at], direction)
  }
}

// Every step from one of `sources` either leaves the stretch or ends in `reached`.
pub spec fn covers_steps(
  links: [Link],
  sources: [Position],
  reached: [Position],
  start: Position,
  goal: Position,
  direction: Direction,
) -> Bool {
  every from in sources {
    every to: Position {
      if is_step(links, from, to, direction) and is_between(to, start, goal) { reached.has(to) }
    }
  }
}

pub fn is_between(position: Position, one_end: Position, other_end: Position) -> Bool {
  min(one_end, other_end) <= position <= max(one_end, other_end)
}

// Every call of `neighbors` has to go through here, so that claims can name it. It may leave out
// those that are past the goal.
pub fn ask<E>(
  position: Position,
  direction: Direction,
  goal: Position,
  neighbors: fn(Position, Direction, Position) -> List<Position> fails E,
) -> List<Position> {
  neighbors(position, direction, goal)
}

// Goes on until it reaches the goal, or has reached all that it can without leaving the stretch.
pub fn explore<E>(
  start: Position,
  goal: Position,
  direction: Direction,
  neighbors: fn(Position, Direction, Position) -> List<Position> fails E,
) -> Search {
  proved require not is_past(start, goal, direction)
  claim if succeeds { result.start == start and result.goal == goal }
  claim if succeeds {
    every links: List<Link> {
      if answers_agree_with(links) {
        follows_links(links, result.reached, result.parents, direction)
          and (result.reached.has(goal)
            or covers_steps(links, result.reached, result.reached, start, goal, direction))
      }
    }
  }

  var reached: List<Position> = [start], parents: List<Size> = [0], seen = Set.of([start])
  var next: Size = 0
  while next < reached.size and not seen.has(goal) {
    invariant next <= reached.size
      and parents.size == reached.size
      and reached.size > 0
      and reached[0] == start
    invariant every at in 1..parents.size { parents[at] < at }
    invariant every position in reached { is_between(position, start, goal) }
    invariant every position: Position { seen.has(position) == reached.has(position) }
    invariant has_no_repeats(reached)
    invariant every links: List<Link> {
      if answers_agree_with(links) { follows_links(links, reached, parents, direction) }
    }

    invariant every links: List<Link> {
      if answers_agree_with(links) {
        covers_steps(links, reached[..next], reached, start, goal, direction)
      }
    }

    found = ask(reached[next], direction, goal, neighbors)
    spec before = reached
    spec old_parents = parents
    for index, neighbor in found {
      invariant parents.size == reached.size and before.size <= reached.size
      invariant every at in 0..before.size {
        reached[at] == before[at] and parents[at] == old_parents[at]
      }

      invariant every at in before.size..reached.size {
        parents[at] == next and found.has(reached[at])
      }

      invariant every position in reached { is_between(position, start, goal) }
      invariant every position: Position { seen.has(position) == reached.has(position) }
      invariant has_no_repeats(reached)
      invariant every position in found[..index] {
        if is_between(position, start, goal) { seen.has(position) }
      }

      if is_between(neighbor, start, goal) and seen.add(neighbor) {
        reached.push(neighbor)
        parents.push(next)
      }
    }

    next += 1
  }

  Search { start, goal, reached, parents }
}

// Returns a shortest chain from the start to the goal, including both, if the goal was reached.
pub fn Search.chain(self) -> List<Position>? {
  claim (result is none) == not @reached.has(@goal)
  claim if result is some(found) {
    every links: List<Link> {
      if follows_links(links, @reached, @parents, :forward) {
        is_chain(links, found, @start, @goal)
      }
    }
  }

  var index = try @reached.find(@goal)
  var chain: List<Position> = [@goal]
  while index > 0 {
    invariant 0 <= index < @reached.size
      and chain.size > 0
      and chain[0] == @goal
      and chain[chain.size - 1] == @reached[index]
    invariant every links: List<Link> {
      if follows_links(links, @reached, @parents, :forward) {
        every at in 1..chain.size { is_step(links, chain[at], chain[at - 1], :forward) }
      }
    }

    index = @parents[index]
    chain.push(@reached[index])
  }

  chain.reversed()
}
