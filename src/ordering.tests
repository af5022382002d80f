const movement_count = 5

// Each bit says whether one of the ten possible forward links is there.
fn links_of(bits: Int) -> List<Link> {
  var links = List<Link>(), bit = 0
  for second in 1..=movement_count {
    for first in 1..second {
      if (bits >> bit) & 1 == 1 { links.push(Link { first, second }) }
      bit += 1
    }
  }

  links
}

fn neighbors_in(links: [Link], position: Position, direction: Direction) -> List<Position> {
  match direction {
    :forward => links.filter(link => link.first == position).map(link => link.second)
    :backward => links.filter(link => link.second == position).map(link => link.first)
  }
}

fn leads_to(links: [Link], from: Position, to: Position) -> Bool {
  from == to or links.any(link => link.first == from and leads_to(links, link.second, to))
}

fn expect_chain(links: [Link], chain: [Position], from: Position, to: Position) {
  expect chain.first() == from and chain.last() == to
  for at in 1..chain.size {
    expect links.has(Link { first: chain[at - 1], second: chain[at] })
  }
}

fn check_decision(links: [Link], added: Link) {
  match decide(added, (position, direction, _) => neighbors_in(links, position, direction)) {
    :refuse(chain) => expect_chain(links, chain, added.second, added.first)
    :accept(moves) => {
      expect moves.keys().sorted() == moves.values().sorted()
      expect moves.all((from, _) => added.second <= from <= added.first)
      for link in links + [added] {
        expect (moves.get(link.first) else link.first) < (moves.get(link.second) else link.second)
      }
    }
  }
}

fn check_forcing(links: [Link], first: Position, second: Position) {
  found = forcing_chain(
    first,
    second,
    (position, direction, _) => neighbors_in(links, position, direction),
  )
  expect (found is not none) == (first != second and leads_to(links, first, second))
  if found is some(chain) { expect_chain(links, chain, first, second) }
}

test "every pair in every order of five movements" {
  for bits in 0..1024 {
    links = links_of(bits)
    for first in 1..=movement_count {
      for second in 1..=movement_count {
        check_decision(links, Link { first, second })
        check_forcing(links, first, second)
      }
    }
  }
}
