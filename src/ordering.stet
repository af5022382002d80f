// Decides what a new constraint does to the order, by Pearce and Kelly's algorithm. It reads no
// files: its caller passes a function that lists the movements that one is linked to.
import ./graph { Direction, Link, Position }
import ./renumber { Moves }
import ./search

// A refusal has the chain of existing constraints that leads from the link's second movement back
// to its first.
pub type Decision = accept(Moves) | refuse(chain: List<Position>)

pub fn decide<E>(
  link: Link,
  neighbors: fn(Position, Direction) -> List<Position> fails E,
) -> Decision {
  if link.first < link.second { return :accept(Moves()) }

  later = search.explore(link.second, link.first, :forward, neighbors)
  if later.chain() is some(chain) { return :refuse(chain) }

  earlier = search.explore(link.first, link.second, :backward, neighbors)
  :accept(renumber.reassign(earlier.reached.sorted(), later.reached.sorted()))
}

// Returns the chain of constraints that forces `first` to come before `second`, if there is one.
pub fn forcing_chain<E>(
  first: Position,
  second: Position,
  neighbors: fn(Position, Direction) -> List<Position> fails E,
) -> List<Position>? {
  if first >= second { return none }
  search.explore(first, second, :forward, neighbors).chain()
}
