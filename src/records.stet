// The linked records, which are made of words:
//
//   order      for each position: the id of the movement that's there
//   movements  for each id: its position, and its newest link in each direction
//   links      for each constraint, and each direction: the id of the movement that it leads to, and
//              the next older link in that direction from the same movement
//
// Links are numbered from 1, and 0 ends a list. They hold ids, so renumbering never rewrites one.
import ./areas { Areas }
import ./damage { Damaged }
import ./graph { Direction, Position }
import ./model { Model }
import ./names { Id, Name }
import ./pager { Access }
import ./renumber { Moves, moved }
import ./search

part proofs/records

type LinkNumber = Size

const no_link = 0
const movement_words = 3
const link_words = 4

// A link, as seen from one of its ends.
data Step { neighbor: Id, next: LinkNumber }

// A movement and the position that it's going to.
data Placement { id: Id, position: Position }

pub data UnknownMovement { name: Text }

UnknownMovement is Shown {
  fn text(self) -> Text { "there's no movement named \"{@name}\"" }
}

pub type Records { areas: Areas }

pub spec fn Records.model(self) -> Model { Model { words: @areas.words() } }

// Every word has been read as the model has it. Claims about the records all suppose this.
pub spec fn Records.reads_agree(self) -> Bool { @areas.reads_agree }

pub spec fn Records.has_only_read_since(self, earlier: Records) -> Bool {
  @areas.has_only_read_since(earlier.areas)
}

pub fn open(folder: Path, access: Access) -> Records {
  // A new store is sound.
  claim if succeeds {
    any pager.open returned pages { pages.page_count() > 0 or result.model().is_sound() }
  }

  Records { areas: areas.open(folder, access) }
}

pub fn Records.commit(take self) { @areas.commit() }

pub fn Records.verify_pages(edit self) { @areas.verify_pages() }

pub fn Records.movement_count(self) -> Size { @areas.word_count(:order) }

// Puts a new movement last. One that's already there stays where it is.
pub fn Records.add_movement(edit self, name: Name) -> Id {
  spec before = (old self).model()
  claim (old self).reads_agree() or not @reads_agree()
  claim if succeeds and before.is_sound() {
    @model().is_sound()
      and @model().keeps_positions_of(before)
      and @model().keeps_links_of(before)
      and @model().link_count() == before.link_count()
      and @model().movement_count() >= before.movement_count()
  }

  if names.find(edit @areas, name) is some(existing) { return existing }
  id = names.add(edit @areas, name)
  @areas.append_words(:order, [Int(id)])
  @areas.append_words(:movements, [@movement_count(), no_link, no_link])
  prove if before.is_sound() { @model().is_sound() } by {
    model.new_movement_is_sound(before, @model())
  }

  id
}

pub fn Records.movement_named(edit self, name: Str) -> Id {
  names.find(edit @areas, name) else fail UnknownMovement { name }
}

pub fn Records.movement_at(edit self, position: Position) -> Id {
  claim @has_only_read_since(old self)
  claim if succeeds and @reads_agree() {
    1 <= position <= @model().movement_count() and Int(result) == @model().movement_at(position)
  }

  Id(@areas.word(:order, position - 1))
}

pub fn Records.name_at(edit self, position: Position) -> Text {
  claim @has_only_read_since(old self)

  id = @movement_at(position)
  names.name_of(edit @areas, id)
}

pub fn Records.position_of(edit self, id: Id) -> Position {
  @areas.word(:movements, position_word(id))
}

pub fn Records.position_named(edit self, name: Str) -> Position {
  id = @movement_named(name)
  @position_of(id)
}

pub fn Records.renumber(edit self, moves: Moves) {
  spec before = (old self).model()
  claim (old self).reads_agree() or not @reads_agree()
  claim if succeeds and @reads_agree() and before.is_sound() and before.allows(moves) {
    @model().is_sound()
      and @model().has_applied(moves, before)
      and @model().keeps_links_of(before)
      and @model().link_count() == before.link_count()
  }

  // The movements trade places, so all of them are looked up before any is moved.
  placements = @placements_for(moves)
  @place(placements)
  proof if @reads_agree() and before.is_sound() and before.allows(moves) {
    model.new_order_is_sound(before, @model(), moves)
  }
}

fn Records.placements_for(edit self, moves: Moves) -> List<Placement> {
  spec stored = (old self).model()
  claim @has_only_read_since(old self)
  claim if succeeds and @reads_agree() and stored.is_sound() { follow_moves(result, moves, stored) }

  claim if succeeds and @reads_agree() and stored.is_sound() {
    every id in 0..stored.movement_count() {
      moved(moves, stored.position(id)) == stored.position(id)
        or any placed in result { Int(placed.id) == id }
    }
  }

  proof model.every_position_is_taken(stored)
  var placements = List<Placement>()
  for from, to in moves {
    invariant if @reads_agree() {
      every done, target in moves {
        _rest.has(done)
          or done == target
          or any placed in placements { Int(placed.id) == stored.movement_at(done) }
      }
    }

    if from != to {
      placements.push(Placement { id: @movement_at(from), position: to })
    }
  }

  placements
}

fn Records.place(edit self, placements: [Placement]) {
  spec before = (old self).model()
  claim (old self).reads_agree() or not @reads_agree()
  claim if succeeds and before.has_whole_records() {
    model.differs_only_in_order(@model(), before) and leave_the_rest(placements, before, @model())
  }

  claim if succeeds and are_consistent(placements) { are_made(placements, @model()) }

  for done, placed in placements {
    invariant if before.has_whole_records() { model.differs_only_in_order(@model(), before) }
    invariant if before.has_whole_records() { leave_the_rest(placements, before, @model()) }
    invariant every earlier in placements[..done] {
      3 * Int(earlier.id) <= Size.largest() and earlier.position >= 1
    }

    @areas.set_word(:order, placed.position - 1, Int(placed.id))
    @areas.set_word(:movements, position_word(placed.id), placed.position)
  }
}

pub fn Records.link_count(self) -> Size { @areas.word_count(:links) / link_words }

pub fn Records.add_link(edit self, first: Id, second: Id) {
  require @link_count() < model.max_links
  spec before = (old self).model()
  claim (old self).reads_agree() or not @reads_agree()
  claim if succeeds and @reads_agree() and before.is_sound() {
    @model().has_added_link(Int(first), Int(second), before)
      and @model().keeps_positions_of(before)
      and @model().movement_count() == before.movement_count()
  }

  claim if succeeds and @reads_agree() and before.is_sound() {
    if before.position(Int(first)) < before.position(Int(second)) { @model().is_sound() }
  }

  older_forward = @newest_link(first, :forward)
  older_backward = @newest_link(second, :backward)
  @areas.append_words(:links, [Int(second), older_forward, Int(first), older_backward])
  @areas.set_word(:movements, newest_link_word(first, :forward), @link_count())
  @areas.set_word(:movements, newest_link_word(second, :backward), @link_count())
  proof if @reads_agree()
      and before.is_sound()
      and before.position(Int(first)) < before.position(Int(second)) {
    model.new_link_is_sound(before, @model())
  }
}

// The link would be in both movements' lists, so this walks them together and stops with the
// shorter. Otherwise each link from a busy junction would cost as much as all of its others.
pub fn Records.has_link(edit self, first: Id, second: Id) -> Bool {
  spec stored = (old self).model()
  claim @has_only_read_since(old self)
  claim if succeeds and @reads_agree() and stored.is_sound() {
    result == stored.has_link(Int(first), Int(second))
  }

  var forward = @newest_link(first, :forward), backward = @newest_link(second, :backward)
  while forward != no_link and backward != no_link {
    invariant if @reads_agree() and stored.is_sound() {
      forward <= stored.link_count()
        and backward <= stored.link_count()
        and (forward == no_link or stored.first(forward) == Int(first))
        and (backward == no_link or stored.second(backward) == Int(second))
        and every link in min(forward, backward) + 1..=stored.link_count() {
          stored.first(link) != Int(first) or stored.second(link) != Int(second)
        }
    }

    from_first = @follow(forward, :forward)
    from_second = @follow(backward, :backward)
    if from_first.neighbor == second or from_second.neighbor == first { return true }
    (forward, backward) = (from_first.next, from_second.next)
  }

  false
}

// Returns the positions of the movements that are linked to the one at this position.
pub fn Records.neighbors(edit self, position: Position, direction: Direction) -> List<Position> {
  spec stored = (old self).model()
  claim @has_only_read_since(old self)
  claim if succeeds and @reads_agree() and stored.is_sound() {
    search.lists_neighbors(stored.links(), position, direction, result)
  }

  proof model.every_position_is_taken(stored)
  id = @movement_at(position)
  var found = List<Position>(), link = @newest_link(id, direction)
  while link != no_link {
    invariant if @reads_agree() and stored.is_sound() {
      link <= stored.link_count() and (link == no_link or stored.source(link, direction) == Int(id))
    }

    invariant if @reads_agree() and stored.is_sound() {
      every other: Position {
        found.has(other) == any done in link + 1..=stored.link_count() {
          stored.source(done, direction) == Int(id)
            and stored.position(stored.target(done, direction)) == other
        }
      }
    }

    step = @follow(link, direction)
    found.push(@position_of(step.neighbor))
    link = step.next
  }

  proof model.steps_are_links(stored, position, direction)
  found
}

fn Records.newest_link(edit self, id: Id, direction: Direction) -> LinkNumber {
  claim @has_only_read_since(old self)
  claim if succeeds and @reads_agree() and @model().has_whole_records() {
    Int(id) < @model().movement_count() and result == @model().newest_link(Int(id), direction)
  }

  @areas.word(:movements, newest_link_word(id, direction))
}

fn Records.follow(edit self, link: LinkNumber, direction: Direction) -> Step {
  claim @has_only_read_since(old self)
  claim if succeeds and @reads_agree() {
    Int(result.neighbor) == @model().target(link, direction)
      and result.next == @model().older_link(link, direction)
  }

  word = (link - 1) * link_words + 2 * Int(direction)
  next = @areas.word(:links, word + 1)

  // Each link points to an older one, so even a damaged list comes to an end.
  if next >= link {
    fail Damaged { what: "link {link} doesn't point to an older one" }
  }

  Step { neighbor: Id(@areas.word(:links, word)), next }
}

fn position_word(id: Id) -> Int { Int(id) * movement_words }

fn newest_link_word(id: Id, direction: Direction) -> Int { position_word(id) + 1 + Int(direction) }
