const links = [(2, 3), (3, 4), (4, 6), (2, 5), (5, 6), (3, 9), (9, 10)]

fn successors(position: Position) -> List<Position> {
  links.filter(link => link.0 == position).map(link => Position(link.1))
}

fn chain_between(start: Position, goal: Position) -> List<Position>? {
  explore(start, goal, :forward, (position, _, _) => successors(position)).chain()
}

test chain_between {
  2, 6  => [2, 5, 6]
  2, 10 => [2, 3, 9, 10]
  2, 2  => [2]
  4, 5  => none
}

test "each position in the stretch is looked at once, and none outside it" {
  var asked = List<Position>()
  search = explore(2, 8, :forward, (position, _, _) => {
    asked.push(position)
    successors(position)
  })

  expect asked == [2, 3, 5, 4, 6] and search.reached == asked
}
