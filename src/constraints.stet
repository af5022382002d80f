// Adds and removes constraints, has movements trade positions, and answers questions about what
// the constraints imply. Requests come by movements' names, which are looked up here.
import ./graph { Link, Position, is_chain }
import ./model
import ./names { Id }
import ./ordering { Decision, has_no_chain }
import ./pager
import ./records { Records }
import ./renumber { Moves }
import ./search { answers_agree_with }
import ./shortcut { neighbors_up_to }

// If these were Names, each one that's read from the store would be validated again.
pub data Constraint { first: Text, second: Text }

Constraint is Shown {
  fn text(self) -> Text { "{@first} {names.arrow} {@second}" }
}

// Movements, each of which has to come before the next.
pub data Chain { movements: List<Text> }

Chain is Shown {
  fn text(self) -> Text { @movements.join(" {names.arrow} ") }
}

// A refusal has the loop, which begins with the constraint that was refused.
pub type Outcome = added(Moves) | already_there | refused(Chain)

// A refusal has the stored constraint that the trade would break.
pub type Preference = traded(Moves) | already_ahead | refused(Constraint)

pub data SameMovement { name: Text }

SameMovement is Shown {
  fn text(self) -> Text { "\"{@name}\" can't be put ahead of itself" }
}

pub fn add(edit records: Records, constraint: Constraint) -> Outcome {
  claim before insert(_, link) { was_looked_up(constraint, link) }
  claim if succeeds { last insert returned outcome and identical(outcome, result) }
  claim insert.calls.size <= 1
  claim never uses pager.Pager.change_page except [insert]

  link = look_up(edit records, constraint)
  insert(edit records, link)
}

fn insert(edit records: Records, link: Link) -> Outcome {
  spec before = (old records).model()
  claim (old records).reads_agree() or not records.reads_agree()

  // A refusal or a repeat changes nothing.
  claim if succeeds and result is not :added(_) { records.has_only_read_since(old records) }

  // Otherwise just these moves are made, and just this link is added, the right way round.
  claim if succeeds and records.reads_agree() and before.is_sound() and result is :added(moves) {
    ordering.stays_in_stretch(moves, link)
      and records.model().has_applied(moves, before)
      and records.model()
        .has_added_link(before.movement_at(link.first), before.movement_at(link.second), before)
  }

  claim if succeeds and records.reads_agree() and before.is_sound() {
    (result is :already_there)
      == before.has_link(before.movement_at(link.first), before.movement_at(link.second))
  }

  claim if succeeds
      and records.reads_agree()
      and before.is_sound()
      and result is not :already_there {
    (result is :refused(_)) == before.would_close_loop(link)
  }

  // The harm that must never happen: two movements share a position, or a constraint is lost or
  // broken.
  claim if succeeds and records.reads_agree() and before.is_sound() { records.model().is_sound() }

  proof model.every_position_is_taken(before)
  (first, second) = (records.movement_at(link.first), records.movement_at(link.second))
  if records.find_link(first, second) is not none { return :already_there }
  prove identical(records.model(), before)

  match decide(edit records, link) {
    :refuse(chain) => :refused(chain_at(edit records, [link.first] + chain))
    :accept(moves) => {
      renumber_and_link(edit records, first, second, moves)
      :added(moves)
    }
  }
}

fn renumber_and_link(edit records: Records, first: Id, second: Id, moves: Moves) {
  spec before = (old records).model()
  spec is_ready = before.is_sound()
    and max(Int(first), Int(second)) < before.movement_count()
    and not before.is_gap(before.position(Int(first)))
    and not before.is_gap(before.position(Int(second)))
    and not before.has_link(Int(first), Int(second))
    and before.makes_room(moves, before.link_between(Int(first), Int(second)))
  claim (old records).reads_agree() or not records.reads_agree()
  claim if succeeds and records.reads_agree() and is_ready {
    records.model().is_sound()
      and records.model().has_applied(moves, before)
      and records.model().has_added_link(Int(first), Int(second), before)
  }

  records.renumber(moves)
  records.add_link(first, second)
}

// Returns false if the constraint isn't stored, or either name is unknown.
pub fn remove(edit records: Records, constraint: Constraint) -> Bool {
  claim before Records.remove_link(_, from, to) {
    was_named(constraint.first, from) and was_named(constraint.second, to)
  }

  first = records.movement_named(constraint.first) else return false
  second = records.movement_named(constraint.second) else return false
  records.remove_link(first, second)
}

// Has two movements trade positions, if that's needed to put the first ahead. Nothing is stored.
pub fn prefer(edit records: Records, wanted: Constraint) -> Preference {
  claim before put_ahead(_, link) { was_looked_up(wanted, link) }
  claim if succeeds {
    last put_ahead returned outcome and identical(outcome, result)
  }

  claim put_ahead.calls.size <= 1
  claim never uses pager.Pager.change_page except [put_ahead]

  link = look_up(edit records, wanted)
  if link.first == link.second { fail SameMovement { name: wanted.first } }
  put_ahead(edit records, link)
}

fn put_ahead(edit records: Records, wanted: Link) -> Preference {
  spec before = (old records).model()
  claim if succeeds {
    (result is :already_ahead) == (wanted.first <= wanted.second)
  }

  claim if succeeds and result is not :traded(_) { records.has_only_read_since(old records) }
  claim if succeeds and records.reads_agree() and before.is_sound() {
    match result {
      :traded(_) => before.can_trade(wanted.first, wanted.second)
        and records.model().has_traded(wanted.first, wanted.second, before)
      :refused(_) => not before.can_trade(wanted.first, wanted.second)
      :already_ahead => true
    }
  }

  // The harm that must never happen: a constraint is broken, lost or made up.
  claim if succeeds and records.reads_agree() and before.is_sound() {
    records.model().is_sound()
      and records.model().keeps_links_of(before)
      and records.model().link_count() == before.link_count()
  }

  if wanted.first <= wanted.second { return :already_ahead }
  match broken_by_trade(edit records, wanted.second, wanted.first) {
    some(broken) => :refused(with_names(edit records, broken))
    none => :traded(records.trade(wanted.first, wanted.second))
  }
}

// Returns the first stored link, in listing order, that would point backward if the movements at
// these positions traded places.
fn broken_by_trade(edit records: Records, earlier: Position, later: Position) -> Link? {
  require earlier < later
  spec stored = (old records).model()
  claim records.has_only_read_since(old records)
  claim if succeeds and records.reads_agree() and stored.is_sound() {
    match result {
      some(link) => stored.links().has(link) and model.trade_breaks(link, later, earlier)
      none => 1 <= earlier and later <= stored.movement_count() and stored.can_trade(later, earlier)
    }
  }

  proof model.links_point_forward(stored)
  if records.neighbors(earlier, :forward).min() is some(second) and second <= later {
    return Link { first: earlier, second }
  }

  first = try records.neighbors(later, :backward).filter(position => position >= earlier).min()
  Link { first, second: later }
}

// Returns a shortest chain of stored constraints that implies this one.
pub fn forcing_chain(edit records: Records, constraint: Constraint) -> Chain? {
  claim before find_chain(_, link) { was_looked_up(constraint, link) }
  claim if succeeds {
    last find_chain returned found and (found is none) == (result is none)
  }

  link = look_up(edit records, constraint)
  found = find_chain(edit records, link)
  chain_at(edit records, try found)
}

// Returns the loop for which `add` would refuse this constraint.
pub fn closed_loop(edit records: Records, constraint: Constraint) -> Chain? {
  claim before decide(_, link) { was_looked_up(constraint, link) }
  claim if succeeds {
    last decide returned decision and (decision is :accept(_)) == (result is none)
  }

  link = look_up(edit records, constraint)
  match decide(edit records, link) {
    :refuse(chain) => chain_at(edit records, [link.first] + chain)
    :accept(_) => none
  }
}

// Returns the stored links that start at this position, in listing order. That's by the first
// movement's position, and then by the second's.
pub fn links_from(edit records: Records, first: Position) -> List<Link> {
  spec stored = (old records).model()
  claim records.has_only_read_since(old records)
  claim if succeeds and records.reads_agree() and stored.is_sound() {
    every link: Link {
      result.has(link) == (stored.links().has(link) and link.first == first)
    }
  }

  records.neighbors(first, :forward).sorted().map(second => Link { first, second })
}

// Returns the stored links that end or start at this position, in listing order.
pub fn links_naming(edit records: Records, position: Position) -> List<Link> {
  spec stored = (old records).model()
  claim if succeeds and records.reads_agree() and stored.is_sound() {
    every link: Link {
      result.has(link)
        == (stored.links().has(link) and (link.first == position or link.second == position))
    }
  }

  earlier = records.neighbors(position, :backward).sorted()
  earlier.map(first => Link { first, second: position }) + links_from(edit records, position)
}

pub fn with_names(edit records: Records, link: Link) -> Constraint {
  first = records.name_at(link.first)
  Constraint { first, second: records.name_at(link.second) }
}

fn look_up(edit records: Records, constraint: Constraint) -> Link {
  claim records.has_only_read_since(old records)

  first = records.position_named(constraint.first)
  Link { first, second: records.position_named(constraint.second) }
}

// The link has the positions that were found for the constraint's names, the right way round.
spec fn was_looked_up(constraint: Constraint, link: Link) -> Bool {
  was_found(constraint.first, link.first) and was_found(constraint.second, link.second)
}

spec fn was_found(name: Text, position: Position) -> Bool {
  any Records.position_named(_, asked) returned found { asked == name and found == position }
}

spec fn was_named(name: Text, id: Id) -> Bool {
  any Records.movement_named(_, asked) returned found { asked == name and found == id }
}

// This and `find_chain` carry the algorithm's claims over to the links that are really stored. The
// claim has to mention the answers that it rests on, or `insert`'s proof couldn't use it.
fn decide(edit records: Records, link: Link) -> Decision {
  spec stored = (old records).model()
  claim records.has_only_read_since(old records)
  claim if succeeds and result is :accept(moves) { ordering.stays_in_stretch(moves, link) }
  claim if succeeds and records.reads_agree() and stored.is_sound() {
    answers_agree_with(stored.links())
      and (result is :refuse(_)) == stored.would_close_loop(link)
      and match result {
        :refuse(chain) => is_chain(stored.links(), chain, link.second, link.first)
        :accept(moves) =>
          stored.makes_room(moves, link) and ordering.moves_only_linked(moves, stored.links(), link)
      }
  }

  proof model.links_point_forward(stored)
  decision = ordering.decide(
    link,
    (at, direction, goal) => neighbors_up_to(edit records, at, direction, goal),
  )
  prove if records.reads_agree() and stored.is_sound() { answers_agree_with(stored.links()) }
  proof if decision is :accept(moves) { model.accepted_moves_make_room(stored, link, moves) }
  decision
}

fn find_chain(edit records: Records, link: Link) -> List<Position>? {
  spec stored = (old records).model()
  claim if succeeds and records.reads_agree() and stored.is_sound() {
    answers_agree_with(stored.links()) and match result {
      some(chain) => chain.size > 1 and is_chain(stored.links(), chain, link.first, link.second)
      none => has_no_chain(stored.links(), link.first, link.second)
    }
  }

  proof model.links_point_forward(stored)
  Link { first, second } = link
  found = ordering.forcing_chain(
    first,
    second,
    (at, direction, goal) => neighbors_up_to(edit records, at, direction, goal),
  )
  prove if records.reads_agree() and stored.is_sound() { answers_agree_with(stored.links()) }
  found
}

fn chain_at(edit records: Records, positions: [Position]) -> Chain {
  claim records.has_only_read_since(old records)

  Chain { movements: positions.map(position => records.name_at(position)) }
}
