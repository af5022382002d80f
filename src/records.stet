// The linked records, which are made of words:
//
//   order      for each position: the id of the movement that's there
//   movements  for each id: its position, and its newest link in each direction
//   links      for each constraint, and each direction: the id of the movement that it leads to, and
//              the next older link in that direction from the same movement
//
// Links are numbered from 1, and 0 ends a list. They hold ids, so renumbering never rewrites one.
//
// A removed link keeps its place in both lists, with `removed_mark` added to its two ids. To take
// it out would mean walking the lists, and a busy junction's are long. A removed movement keeps its
// record, and its id in the order is marked in the same way. That position is a gap.
import ./areas { Areas }
import ./damage { Damaged }
import ./format/header { Area, Counts }
import ./graph { Direction, Position }
import ./locks { Access }
import ./model { Model }
import ./names { Id, Name }
import ./pager { Pager }
import ./renumber { Moves, moved }
import ./search

part proofs/records

pub type LinkNumber = Size

const no_link = 0
const movement_words = 3
const link_words = 4

// No id is this large, since an area holds at most 2^53 words.
const removed_mark = 1 << 55

// A link, as seen from one of its ends. One that was removed has no neighbor.
data Step { neighbor: Id?, next: LinkNumber }

// A movement and the position that it's going to.
data Placement { id: Id, position: Position }

pub data UnknownMovement { name: Text }

UnknownMovement is Shown {
  fn text(self) -> Text { "there's no movement named \"{@name}\"" }
}

pub type Records { areas: Areas }

pub spec fn Records.model(self) -> Model { Model { words: @areas.words() } }

// Every word has been read as the model has it. Claims about the records all suppose this.
pub spec fn Records.reads_agree(self) -> Bool { @areas.reads_agree }

pub spec fn Records.has_only_read_since(self, earlier: Records) -> Bool {
  @areas.has_only_read_since(earlier.areas)
}

pub fn open(take pages: Pager, access: Access) -> Records {
  // A new store is sound.
  claim if succeeds and (old pages).page_count() == 0 { result.model().is_sound() }

  Records { areas: areas.open(pages, access) }
}

pub fn Records.commit(take self) { @areas.commit() }

pub fn Records.abandon(take self) { @areas.abandon() }

pub fn Records.verify_pages(edit self) { @areas.verify_pages() }

pub fn Records.ever_added(self) -> Counts {
  Counts { movements: @last_position(), links: @last_link() }
}

pub fn Records.ever_removed(self) -> Counts { @areas.removed() }

// The highest position that has ever been given.
pub fn Records.last_position(self) -> Position { @areas.word_count(:order) }

// Puts a new movement last. One that's already there stays where it is.
pub fn Records.add_movement(edit self, name: Name) -> Id {
  spec before = (old self).model()
  claim (old self).reads_agree() or not @reads_agree()
  claim if succeeds and before.is_sound() {
    @model().is_sound()
      and @model().keeps_positions_of(before)
      and @model().keeps_gaps_of(before)
      and @model().keeps_links_of(before)
      and @model().link_count() == before.link_count()
      and @model().movement_count() >= before.movement_count()
  }

  // A removed movement is never revived. A new one goes past every position that has been given.
  claim if succeeds and @reads_agree() and before.is_sound() {
    position = @model().position(Int(result))
    not @model().is_gap(position)
      and (@has_only_read_since(old self) or position == before.movement_count() + 1)
  }

  known = names.find(edit @areas, name)
  if known is some(existing) and not @is_removed(existing) { return existing }
  id = names.add(edit @areas, name, replaced: known)
  @areas.append_words(:order, [Int(id)])
  @areas.append_words(:movements, [@last_position(), no_link, no_link])
  prove if before.is_sound() { @model().is_sound() } by {
    model.new_movement_is_sound(before, @model())
  }

  id
}

pub fn Records.movement_named(edit self, name: Str) -> Id? {
  claim @has_only_read_since(old self)
  claim if succeeds and @reads_agree() and result is some(found) {
    not @model().is_gap(@model().position(Int(found)))
  }

  id = try names.find(edit @areas, name)
  if @is_removed(id) { none } else { id }
}

fn Records.is_removed(edit self, id: Id) -> Bool {
  claim @has_only_read_since(old self)
  claim if succeeds and @reads_agree() { result == @model().is_gap(@model().position(Int(id))) }

  position = @position_of(id)
  @is_gap(position)
}

pub fn Records.is_gap(edit self, position: Position) -> Bool { @removed_from(position) is not none }

pub fn Records.removed_from(edit self, position: Position) -> Id? {
  Id(try Size.of(@areas.word(:order, position - 1) - removed_mark))
}

pub fn Records.movement_at(edit self, position: Position) -> Id {
  claim @has_only_read_since(old self)
  claim if succeeds and @reads_agree() {
    1 <= position <= @model().movement_count()
      and not @model().is_gap(position)
      and Int(result) == @model().movement_at(position)
  }

  id_unless_removed(@areas.word(:order, position - 1))
    else fail Damaged { what: "a record points to position {position}, which is empty" }
}

pub fn Records.name_at(edit self, position: Position) -> Text {
  claim @has_only_read_since(old self)

  id = @movement_at(position)
  names.name_of(edit @areas, id)
}

pub fn Records.position_of(edit self, id: Id) -> Position {
  @areas.word(:movements, position_word(id))
}

pub fn Records.position_named(edit self, name: Str) -> Position {
  @find_position(name) else fail UnknownMovement { name }
}

pub fn Records.find_position(edit self, name: Str) -> Position? {
  id = try @movement_named(name)
  @position_of(id)
}

pub fn Records.renumber(edit self, moves: Moves) {
  spec before = (old self).model()
  claim (old self).reads_agree() or not @reads_agree()
  claim if succeeds and @reads_agree() and before.is_sound() and before.allows(moves) {
    @model().is_sound()
      and @model().has_applied(moves, before)
      and @model().keeps_links_of(before)
      and @model().link_count() == before.link_count()
  }

  // The movements trade places, so all of them are looked up before any is moved.
  placements = @placements_for(moves)
  @place(placements)
  proof if @reads_agree() and before.is_sound() and before.allows(moves) {
    model.new_order_is_sound(before, @model(), moves)
  }
}

// Has the movements at these two positions trade places, and returns their moves in that order.
pub fn Records.trade(edit self, one: Position, other: Position) -> Moves {
  spec before = (old self).model()
  spec is_ready = before.is_sound()
    and 1 <= min(one, other)
    and max(one, other) <= before.movement_count()
    and before.can_trade(one, other)
  claim (old self).reads_agree() or not @reads_agree()
  claim if succeeds and @reads_agree() and is_ready {
    @model().is_sound()
      and @model().has_traded(one, other, before)
      and @model().keeps_links_of(before)
      and @model().link_count() == before.link_count()
  }

  moves = Map.of_pairs([(one, other), (other, one)])
  proof if is_ready { model.trade_is_allowed(before, one, other, moves) }
  @renumber(moves)
  @areas.count_trade()
  moves
}

fn Records.placements_for(edit self, moves: Moves) -> List<Placement> {
  spec stored = (old self).model()
  claim @has_only_read_since(old self)
  claim if succeeds and @reads_agree() and stored.is_sound() { follow_moves(result, moves, stored) }
  claim if succeeds and @reads_agree() {
    every position: Position {
      if stored.is_gap(position) { moved(moves, position) == position }
    }
  }

  claim if succeeds and @reads_agree() and stored.is_sound() {
    every id in 0..stored.movement_count() {
      moved(moves, stored.position(id)) == stored.position(id)
        or any placed in result { Int(placed.id) == id }
    }
  }

  proof model.every_position_is_taken(stored)
  var placements = List<Placement>()
  for from, to in moves {
    invariant if @reads_agree() {
      every done, target in moves {
        _rest.has(done)
          or done == target
          or (not stored.is_gap(done)
            and any placed in placements { Int(placed.id) == stored.movement_at(done) })
      }
    }

    if from != to {
      placements.push(Placement { id: @movement_at(from), position: to })
    }
  }

  placements
}

fn Records.place(edit self, placements: [Placement]) {
  spec before = (old self).model()
  claim (old self).reads_agree() or not @reads_agree()
  claim if succeeds and before.has_whole_records() {
    model.differs_only_in_order(@model(), before) and leave_the_rest(placements, before, @model())
  }

  claim if succeeds and are_consistent(placements) { are_made(placements, @model()) }

  for done, placed in placements {
    invariant if before.has_whole_records() { model.differs_only_in_order(@model(), before) }
    invariant if before.has_whole_records() { leave_the_rest(placements, before, @model()) }
    invariant every earlier in placements[..done] {
      3 * Int(earlier.id) <= Size.largest() and earlier.position >= 1
    }

    @areas.set_word(:order, placed.position - 1, Int(placed.id))
    @areas.set_word(:movements, position_word(placed.id), placed.position)
  }
}

fn Records.last_link(self) -> LinkNumber { @areas.word_count(:links) / link_words }

pub fn Records.stored_link_count(self) -> Int { @last_link() - @areas.removed().links }

pub fn Records.add_link(edit self, first: Id, second: Id) {
  require @last_link() < model.max_links
  spec before = (old self).model()
  spec fits =
    before.can_link(Int(first), Int(second)) and not before.has_link(Int(first), Int(second))
  claim (old self).reads_agree() or not @reads_agree()
  claim if succeeds and @reads_agree() and before.is_sound() {
    @model().has_added_link(Int(first), Int(second), before) and @model().keeps_order_of(before)
  }

  claim if succeeds and @reads_agree() and before.is_sound() and fits { @model().is_sound() }

  older_forward = @newest_link(first, :forward)
  older_backward = @newest_link(second, :backward)
  @areas.append_words(:links, [Int(second), older_forward, Int(first), older_backward])
  @areas.set_word(:movements, newest_link_word(first, :forward), @last_link())
  @areas.set_word(:movements, newest_link_word(second, :backward), @last_link())
  proof if @reads_agree() and before.is_sound() and fits {
    model.new_link_is_sound(before, @model())
  }
}

// Returns false if there's no such link.
pub fn Records.remove_link(edit self, first: Id, second: Id) -> Bool {
  spec before = (old self).model()
  claim (old self).reads_agree() or not @reads_agree()
  claim if succeeds and not result { @has_only_read_since(old self) }
  claim if succeeds and @reads_agree() and before.is_sound() {
    result == before.has_link(Int(first), Int(second))
      and @model().is_sound()
      and @model().has_removed_link(Int(first), Int(second), before)
  }

  link = @find_link(first, second) else return false
  @mark_link(link)
  true
}

// Removes the movement that's at this position, and its links.
pub fn Records.remove_movement(edit self, position: Position) {
  spec before = (old self).model()
  claim (old self).reads_agree() or not @reads_agree()
  claim if succeeds and @reads_agree() and before.is_sound() {
    @model().is_sound() and @model().has_removed_movement(position, before)
  }

  id = @movement_at(position)
  @mark_list(id, :forward)
  @mark_list(id, :backward)
  spec unlinked = @model()
  @mark(:order, position - 1)
  @areas.count_removed(Counts { movements: 1 })
  proof if @reads_agree() and before.is_sound() {
    model.new_gap_is_sound(unlinked, @model(), position)
  }
}

fn Records.mark_list(edit self, id: Id, direction: Direction) {
  spec before = (old self).model()
  claim (old self).reads_agree() or not @reads_agree()
  claim if succeeds and @reads_agree() and before.is_sound() {
    @model().is_sound() and model.has_cleared_list(@model(), before, Int(id), direction, no_link)
  }

  var link = @newest_link(id, direction)
  while link != no_link {
    invariant (old self).reads_agree() or not @reads_agree()
    invariant if @reads_agree() and before.is_sound() {
      link <= before.link_count()
        and (link == no_link or before.source(link, direction) == Int(id))
        and @model().is_sound()
        and model.has_cleared_list(@model(), before, Int(id), direction, link)
    }

    step = @follow(link, direction)
    if step.neighbor is not none { @mark_link(link) }
    link = step.next
  }
}

fn Records.mark_link(edit self, link: LinkNumber) {
  spec before = (old self).model()
  claim (old self).reads_agree() or not @reads_agree()
  claim if succeeds and @reads_agree() and before.is_sound() {
    @model().is_sound()
      and model.has_only_lost_links(@model(), before)
      and every other in 1..=before.link_count() {
        @model().is_stored(other) == (before.is_stored(other) and other != link)
      }
  }

  @mark(:links, neighbor_word(link, :forward))
  @mark(:links, neighbor_word(link, :backward))
  @areas.count_removed(Counts { links: 1 })
  proof if @reads_agree() and before.is_sound() { model.fewer_links_are_sound(before, @model()) }
}

fn Records.mark(edit self, area: Area, index: Int) {
  id = @areas.word(area, index)
  if id >= removed_mark {
    fail Damaged { what: "a record that's in use is marked as removed" }
  }

  @areas.set_word(area, index, id + removed_mark)
}

// The link would be in both movements' lists, so this walks them together and stops with the
// shorter. Otherwise each link from a busy junction would cost as much as all of its others.
pub fn Records.find_link(edit self, first: Id, second: Id) -> LinkNumber? {
  spec stored = (old self).model()
  claim @has_only_read_since(old self)
  claim if succeeds and @reads_agree() and stored.is_sound() {
    match result {
      some(link) => 1 <= link <= stored.link_count() and stored.joins(link, Int(first), Int(second))
      none => not stored.has_link(Int(first), Int(second))
    }
  }

  var forward = @newest_link(first, :forward), backward = @newest_link(second, :backward)
  while forward != no_link and backward != no_link {
    invariant if @reads_agree() and stored.is_sound() {
      forward <= stored.link_count()
        and backward <= stored.link_count()
        and (forward == no_link or stored.first(forward) == Int(first))
        and (backward == no_link or stored.second(backward) == Int(second))
        and every link in min(forward, backward) + 1..=stored.link_count() {
          not stored.joins(link, Int(first), Int(second))
        }
    }

    from_first = @follow(forward, :forward)
    from_second = @follow(backward, :backward)
    if from_first.neighbor == second { return forward }
    if from_second.neighbor == first { return backward }
    (forward, backward) = (from_first.next, from_second.next)
  }

  none
}

// Returns the positions of all the movements that are linked to the one at this position, newest
// link first.
pub fn Records.neighbors(edit self, position: Position, direction: Direction) -> List<Position> {
  spec stored = (old self).model()
  claim @has_only_read_since(old self)
  claim if succeeds and @reads_agree() and stored.is_sound() {
    1 <= position <= stored.movement_count()
      and search.lists_neighbors(stored.links(), position, direction, none, result)
  }

  id = @movement_at(position)
  var walk = @start_walk(id, direction)
  spec at_start = self
  while not walk.is_finished() {
    invariant @has_only_read_since(at_start)
    invariant if @reads_agree() and stored.is_sound() { walk.is_along(stored, Int(id), direction) }

    @advance(edit walk)
  }

  proof model.steps_lead_to_neighbors(stored, position, direction)
  walk.found
}

// A walk along one movement's list. `found` has the positions of the neighbors so far.
pub type Walk { direction: Direction, next: LinkNumber, pub readonly found: List<Position> }

pub fn Walk.is_finished(self) -> Bool { @next == no_link }

pub spec fn Walk.is_along(self, stored: Model, id: Int, direction: Direction) -> Bool {
  @direction == direction
    and @next <= stored.link_count()
    and (@next == no_link or stored.source(@next, direction) == id)
    and every other: Position {
      @found.has(other) == any done in @next + 1..=stored.link_count() {
        stored.is_stored(done)
          and stored.source(done, direction) == id
          and stored.position(stored.target(done, direction)) == other
      }
    }
}

pub fn Records.start_walk(edit self, id: Id, direction: Direction) -> Walk {
  Walk { direction, next: @newest_link(id, direction), found: [] }
}

// Steps over one link, which may have been removed. A call for each would slow a search.
pub inline fn Records.advance(edit self, edit walk: Walk) {
  step = @follow(walk.next, walk.direction)
  if step.neighbor is some(neighbor) { walk.found.push(@position_of(neighbor)) }
  walk.next = step.next
}

// Counts the links in a movement's list, including removed ones. Returns none as soon as there
// prove to be more than `limit`.
pub fn Records.list_size(edit self, id: Id, direction: Direction, limit: Int) -> Int? {
  claim @has_only_read_since(old self)

  var link = @newest_link(id, direction), size = 0
  while link != no_link {
    if size >= limit { return none }
    size += 1
    link = @follow(link, direction).next
  }

  size
}

fn Records.newest_link(edit self, id: Id, direction: Direction) -> LinkNumber {
  claim @has_only_read_since(old self)
  claim if succeeds and @reads_agree() and @model().has_whole_records() {
    Int(id) < @model().movement_count() and result == @model().newest_link(Int(id), direction)
  }

  @areas.word(:movements, newest_link_word(id, direction))
}

fn Records.follow(edit self, link: LinkNumber, direction: Direction) -> Step {
  claim @has_only_read_since(old self)
  claim if succeeds and @reads_agree() {
    (if result.neighbor is some(id) { Int(id) == @model().target(link, direction) })
      and result.next == @model().older_link(link, direction)
  }

  claim if succeeds and @reads_agree() and @model().has_whole_records() {
    (result.neighbor is not none) == @model().is_stored(link)
  }

  word = neighbor_word(link, direction)
  next = @areas.word(:links, word + 1)

  // Each link points to an older one, so even a damaged list comes to an end.
  if next >= link {
    fail Damaged { what: "link {link} doesn't point to an older one" }
  }

  Step { neighbor: id_unless_removed(@areas.word(:links, word)), next }
}

fn id_unless_removed(word: Size) -> Id? {
  if word < removed_mark { Id(word) } else { none }
}

fn neighbor_word(link: LinkNumber, direction: Direction) -> Int {
  (link - 1) * link_words + 2 * Int(direction)
}

fn position_word(id: Id) -> Int { Int(id) * movement_words }

fn newest_link_word(id: Id, direction: Direction) -> Int { position_word(id) + 1 + Int(direction) }
