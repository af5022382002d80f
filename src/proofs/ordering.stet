// Why searching just one stretch is enough.
part of ordering

// The search missed its goal, having reached all that it could within its stretch.
spec fn is_exhausted(links: [Link], found: Search, direction: Direction) -> Bool {
  not found.reached.has(found.goal)
    and search.covers_steps(links, found.reached, found.reached, found.start, found.goal, direction)
}

// A movement that both searches reached would have led the forward one to its goal.
proof fn searches_never_meet(links: [Link], earlier: Search, later: Search) {
  require earlier.start == later.goal and earlier.goal == later.start
  require is_exhausted(links, later, :forward)
  require search.follows_links(links, earlier.reached, earlier.parents, :backward)
  claim every position in earlier.reached { not later.reached.has(position) }
}

proof fn order_is_restored(
  links: [Link],
  added: Link,
  earlier: Search,
  later: Search,
  moves: Moves,
) {
  require all_point_forward(links) and added.second <= added.first
  require earlier.start == added.first and earlier.goal == added.second
  require later.start == added.second and later.goal == added.first
  require is_exhausted(links, earlier, :backward) and is_exhausted(links, later, :forward)
  require renumber.trades_places(moves, earlier.reached, later.reached)
  require renumber.pulls_apart(moves, earlier.reached, later.reached)
  claim gives_valid_order(moves, links + [added])

  prove stays_in_stretch(moves, added)
  prove every link in links { moved(moves, link.first) < moved(moves, link.second) } by {
    // A link that leaves `later` ends beyond the stretch, so no move within it turns it around.
    prove if later.reached.has(link.first) {
      later.reached.has(link.second) or link.second > added.first
    }

    // In the same way, a link that enters `earlier` starts before the stretch.
    prove if earlier.reached.has(link.second) {
      earlier.reached.has(link.first) or link.first < added.second
    }
  }
}

proof fn chain_ascends(links: [Link], chain: [Position], from: Position, to: Position) {
  require all_point_forward(links) and is_chain(links, chain, from, to)
  claim renumber.is_ascending(chain)
}

proof fn no_chain_leads_back(from: Position, to: Position) {
  claim every links: List<Link> {
    if all_point_forward(links) and from >= to { has_no_chain(links, from, to) }
  } by {
    prove every chain: List<Position> {
      if is_chain(links, chain, from, to) { chain.size == 1 }
    } by {
      chain_ascends(links, chain, from, to)
    }
  }
}

// A chain to the goal would stay in the stretch, so the search would have followed all of it.
proof fn no_chain_escapes(found: Search) {
  claim every links: List<Link> {
    if all_point_forward(links) and is_exhausted(links, found, :forward) {
      has_no_chain(links, found.start, found.goal)
    }
  } by {
    prove every chain: List<Position> {
      if is_chain(links, chain, found.start, found.goal) { found.reached.has(found.goal) }
    } by {
      chain_ascends(links, chain, found.start, found.goal)
    }
  }
}
