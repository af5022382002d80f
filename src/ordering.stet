// Decides what a new constraint does to the order, by Pearce and Kelly's algorithm. It reads no
// files: its caller passes a function that lists the movements that one is linked to.
import ./graph { Direction, Link, Position, all_point_forward, is_chain, is_step }
import ./renumber { Moves, moved }
import ./search { Search, answers_agree_with }

part proofs/ordering

// A refusal has the chain of existing constraints that leads from the link's second movement back
// to its first.
pub type Decision = accept(Moves) | refuse(chain: List<Position>)

// After the moves, no two movements share a position, and every link points forward.
pub spec fn gives_valid_order(moves: Moves, links: [Link]) -> Bool {
  (every a: Position {
    every b: Position { a == b or moved(moves, a) != moved(moves, b) }
  }) and every link in links { moved(moves, link.first) < moved(moves, link.second) }
}

// A movement in the link's stretch stays in it, and any other keeps its position. A link that
// already points forward has no stretch.
pub spec fn stays_in_stretch(moves: Moves, link: Link) -> Bool {
  every position: Position {
    if link.second <= position <= link.first {
      link.second <= moved(moves, position) <= link.first
    } else {
      moved(moves, position) == position
    }
  }
}

// Apart from the new link's own two movements, only those that these links name are moved.
pub spec fn moves_only_linked(moves: Moves, links: [Link], added: Link) -> Bool {
  opaque
  every position: Position {
    moved(moves, position) == position
      or position == added.first
      or position == added.second
      or is_linked(links, position)
  }
}

pub spec fn is_linked(links: [Link], position: Position) -> Bool {
  any link in links { link.first == position or link.second == position }
}

pub fn decide<E>(
  link: Link,
  neighbors: fn(Position, Direction, Position) -> List<Position> fails E,
) -> Decision {
  claim before search.ask(position, _, _, _) { link.second <= position <= link.first }
  claim if succeeds and result is :accept(moves) { stays_in_stretch(moves, link) }
  claim if succeeds and result is :accept(moves) {
    every links: List<Link> {
      if answers_agree_with(links) and all_point_forward(links) {
        gives_valid_order(moves, links + [link])
      }
    }
  }

  claim if succeeds and result is :accept(moves) {
    every links: List<Link> {
      if answers_agree_with(links) { moves_only_linked(moves, links, link) }
    }
  }

  claim if succeeds and result is :refuse(chain) {
    every links: List<Link> {
      if answers_agree_with(links) { is_chain(links, chain, link.second, link.first) }
    }
  }

  // The harm that must never happen: a constraint that closes a loop gets in.
  claim if succeeds and result is :accept(_) {
    link.first != link.second and every links: List<Link> {
      if answers_agree_with(links) and all_point_forward(links) {
        has_no_chain(links, link.second, link.first)
      }
    }
  }

  proof no_chain_leads_back(link.second, link.first)
  if link.first < link.second { return :accept(Moves()) }

  later = search.explore(link.second, link.first, :forward, neighbors)
  if later.chain() is some(chain) { return :refuse(chain) }
  proof no_chain_escapes(later)

  earlier = search.explore(link.first, link.second, :backward, neighbors)
  moves = moves_for(earlier, later)
  prove every links: List<Link> {
    if answers_agree_with(links) and all_point_forward(links) {
      gives_valid_order(moves, links + [link])
    }
  } by {
    searches_never_meet(links, earlier, later)
    order_is_restored(links, link, earlier, later, moves)
  }

  :accept(moves)
}

fn moves_for(earlier: Search, later: Search) -> Moves {
  claim renumber.trades_places(result, earlier.reached, later.reached)
  claim if (every position in earlier.reached { not later.reached.has(position) }) {
    renumber.pulls_apart(result, earlier.reached, later.reached)
  }

  renumber.reassign(in_order(earlier), in_order(later))
}

fn in_order(found: Search) -> List<Position> {
  claim renumber.is_ascending(result)
  claim every position: Position { result.has(position) == found.reached.has(position) }

  found.reached.sorted()
}

pub spec fn has_no_chain(links: [Link], from: Position, to: Position) -> Bool {
  every chain: List<Position> { not (chain.size > 1 and is_chain(links, chain, from, to)) }
}

// Returns the chain of constraints that forces `first` to come before `second`, if there is one.
pub fn forcing_chain<E>(
  first: Position,
  second: Position,
  neighbors: fn(Position, Direction, Position) -> List<Position> fails E,
) -> List<Position>? {
  claim if succeeds and result is some(chain) {
    every links: List<Link> {
      if answers_agree_with(links) { chain.size > 1 and is_chain(links, chain, first, second) }
    }
  }

  claim if succeeds and result is none {
    every links: List<Link> {
      if answers_agree_with(links) and all_point_forward(links) {
        has_no_chain(links, first, second)
      }
    }
  }

  proof no_chain_leads_back(first, second)
  if first >= second { return none }

  found = search.explore(first, second, :forward, neighbors)
  proof no_chain_escapes(found)
  found.chain()
}
