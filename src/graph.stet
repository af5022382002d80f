// The terms that the search and the renumbering share. They know a movement only by its position.

// Positions run from 1. One whose movement was removed stays empty, and no link names it.
pub type Position = Size

// A constraint: `first` has to come before `second`.
pub data Link { first: Position, second: Position }

// Forward follows a link from its first movement to its second.
pub type Direction = forward | backward

pub fn Direction.opposite(self) -> Direction {
  if self is :forward { :backward } else { :forward }
}

pub spec fn is_past(position: Position, goal: Position, direction: Direction) -> Bool {
  if direction is :forward { position > goal } else { position < goal }
}

pub spec fn all_point_forward(links: [Link]) -> Bool {
  every link in links { link.first < link.second }
}

pub spec fn is_step(links: [Link], from: Position, to: Position, direction: Direction) -> Bool {
  match direction {
    :forward => links.has(Link { first: from, second: to })
    :backward => links.has(Link { first: to, second: from })
  }
}

// The chain runs between these two movements, and each of its steps is one of the links.
pub spec fn is_chain(links: [Link], chain: [Position], from: Position, to: Position) -> Bool {
  chain.size > 0
    and chain[0] == from
    and chain[chain.size - 1] == to
    and every at in 1..chain.size { is_step(links, chain[at - 1], chain[at], :forward) }
}
