// The terms for proving that `renumber` makes exactly the moves that it's given.
part of records

spec fn follow_moves(placements: [Placement], moves: Moves, stored: Model) -> Bool {
  every placed in placements {
    Int(placed.id) < stored.movement_count()
      and not stored.is_gap(stored.position(Int(placed.id)))
      and placed.position == moved(moves, stored.position(Int(placed.id)))
  }
}

// No movement is given two positions, and no position two movements.
spec fn are_consistent(placements: [Placement]) -> Bool {
  every a in placements {
    every b in placements { (a.id == b.id) == (a.position == b.position) }
  }
}

spec fn are_made(placements: [Placement], stored: Model) -> Bool {
  every placed in placements {
    stored.position(Int(placed.id)) == placed.position
      and stored.movement_at(placed.position) == Int(placed.id)
  }
}

spec fn leave_the_rest(placements: [Placement], before: Model, after: Model) -> Bool {
  (every id in 0..before.movement_count() {
    after.position(id) == before.position(id) or any placed in placements { Int(placed.id) == id }
  })
    and every position in 1..=before.movement_count() {
      after.movement_at(position) == before.movement_at(position)
        or any placed in placements { placed.position == position }
    }
}
