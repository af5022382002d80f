// Adds constraints to the stored records, and answers questions about them, by movements' names.
import ./graph { Link, Position }
import ./names { Name }
import ./ordering
import ./records { Records }
import ./renumber { Moves }

pub data Constraint { first: Name, second: Name }

Constraint is Shown {
  fn text(self) -> Text { "{@first} {names.arrow} {@second}" }
}

// Movements, each of which has to come before the next.
pub data Chain { movements: List<Text> }

Chain is Shown {
  fn text(self) -> Text { @movements.join(" {names.arrow} ") }
}

// A refusal has the loop, which begins with the constraint that was refused.
pub type Outcome = added(Moves) | already_there | refused(Chain)

pub fn add(edit records: Records, constraint: Constraint) -> Outcome {
  first = records.movement_named(constraint.first)
  second = records.movement_named(constraint.second)
  if records.has_link(first, second) { return :already_there }

  link = Link { first: records.position_of(first), second: records.position_of(second) }
  match ordering.decide(link, (position, direction) => records.neighbors(position, direction)) {
    :refuse(chain) => :refused(chain_at(edit records, [link.first] + chain))
    :accept(moves) => {
      records.renumber(moves)
      records.add_link(first, second)
      :added(moves)
    }
  }
}

// Returns a shortest chain of stored constraints that implies this one.
pub fn forcing_chain(edit records: Records, constraint: Constraint) -> Chain? {
  first = records.position_named(constraint.first)
  second = records.position_named(constraint.second)
  found = ordering.forcing_chain(first, second, (at, direction) => records.neighbors(at, direction))
  chain_at(edit records, try found)
}

// Returns the loop for which `add` would refuse this constraint.
pub fn closed_loop(edit records: Records, constraint: Constraint) -> Chain? {
  first = records.position_named(constraint.first)
  link = Link { first, second: records.position_named(constraint.second) }
  match ordering.decide(link, (position, direction) => records.neighbors(position, direction)) {
    :refuse(chain) => chain_at(edit records, [link.first] + chain)
    :accept(_) => none
  }
}

fn chain_at(edit records: Records, positions: [Position]) -> Chain {
  Chain { movements: positions.map(position => records.name_at(position)) }
}
