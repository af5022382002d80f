// What the records' words mean, and what makes a store sound. This is only for claims, so it spells
// out the layout again, and shares no helper with the code that it judges.
import ./areas { Words }
import ./format/header { Area }
import ./graph { Direction, Link, Position }
import ./ordering
import ./renumber { Moves, moved }

part proofs/model

// The algorithm's claims are about a List of the links, which holds no more. They'd fill 9 PB.
pub const max_links = 1 << 48

pub spec data Model { words: Words }

// This is added to the ids in a record that has been removed.
pub const mark = 1 << 55

pub spec fn unmarked(word: Size) -> Size {
  if word >= mark { word - mark } else { word }
}

// This and `link_count` count records, including those that have been removed.
pub spec fn Model.movement_count(self) -> Size { @words.count(:order) }

pub spec fn Model.link_count(self) -> Size { @words.count(:links) / 4 }

pub spec fn Model.position(self, id: Int) -> Position { @words.at(:movements, 3 * id) }

pub spec fn Model.movement_at(self, position: Int) -> Size { @words.at(:order, position - 1) }

pub spec fn Model.is_gap(self, position: Int) -> Bool {
  1 <= position <= @movement_count() and @movement_at(position) >= mark
}

// The ids of a link's movements. `first` has to come before `second`.
pub spec fn Model.first(self, link: Int) -> Size { unmarked(@words.at(:links, 4 * link - 2)) }

pub spec fn Model.second(self, link: Int) -> Size { unmarked(@words.at(:links, 4 * link - 4)) }

// The link hasn't been removed.
pub spec fn Model.is_stored(self, link: Int) -> Bool { @words.at(:links, 4 * link - 4) < mark }

pub spec fn Model.joins(self, link: Int, first: Int, second: Int) -> Bool {
  @is_stored(link) and @first(link) == first and @second(link) == second
}

pub spec fn Model.has_link(self, first: Int, second: Int) -> Bool {
  any link in 1..=@link_count() { @joins(link, first, second) }
}

pub spec fn Model.link_between(self, first: Int, second: Int) -> Link {
  Link { first: @position(first), second: @position(second) }
}

// Every stored constraint, by the positions that its movements now have.
pub spec fn Model.links(self) -> List<Link> {
  opaque
  range_list(1, @link_count() + 1)
    .filter(link => @is_stored(link))
    .map(link => @link_between(@first(link), @second(link)))
}

pub spec fn Model.would_close_loop(self, added: Link) -> Bool {
  opaque
  added.first == added.second or not ordering.has_no_chain(@links(), added.second, added.first)
}

// The movement whose list has this link, in this direction.
pub spec fn Model.source(self, link: Int, direction: Direction) -> Size {
  if direction is :forward { @first(link) } else { @second(link) }
}

pub spec fn Model.target(self, link: Int, direction: Direction) -> Size {
  if direction is :forward { @second(link) } else { @first(link) }
}

// A stored link leads from this movement to the one at this position.
pub spec fn Model.has_neighbor(self, id: Int, direction: Direction, position: Position) -> Bool {
  any link in 1..=@link_count() {
    @is_stored(link)
      and @source(link, direction) == id
      and @position(@target(link, direction)) == position
  }
}

pub spec fn Model.newest_link(self, id: Int, direction: Direction) -> Size {
  @words.at(:movements, if direction is :forward { 3 * id + 1 } else { 3 * id + 2 })
}

pub spec fn Model.older_link(self, link: Int, direction: Direction) -> Size {
  @words.at(:links, if direction is :forward { 4 * link - 3 } else { 4 * link - 1 })
}

// `found` is the movement's newest link that's older than `limit`, or 0 if there's none.
pub spec fn Model.is_newest_before(
  self,
  found: Int,
  limit: Int,
  id: Int,
  direction: Direction,
) -> Bool {
  found < limit
    and (found == 0 or @source(found, direction) == id)
    and every link in found + 1..limit { @source(link, direction) != id }
}

// Each movement's two lists run through all of its links, and no others.
pub spec fn Model.has_complete_lists(self) -> Bool {
  every direction: Direction {
    (every id in 0..@movement_count() {
      @is_newest_before(@newest_link(id, direction), @link_count() + 1, id, direction)
    })
      and every link in 1..=@link_count() {
        @is_newest_before(@older_link(link, direction), link, @source(link, direction), direction)
      }
  }
}

// Each movement has a position from 1 to their number, and is the one that the order lists there.
pub spec fn Model.has_distinct_positions(self) -> Bool {
  every id in 0..@movement_count() {
    1 <= @position(id) <= @movement_count() and unmarked(@movement_at(@position(id))) == id
  }
}

// Every stored link points forward, and neither of its movements has been removed.
pub spec fn Model.respects_links(self) -> Bool {
  every link in 1..=@link_count() {
    if @is_stored(link) { @can_link(@first(link), @second(link)) }
  }
}

pub spec fn Model.can_link(self, first: Int, second: Int) -> Bool {
  @position(first) < @position(second)
    and not @is_gap(@position(first))
    and not @is_gap(@position(second))
}

// No constraint is stored twice, so none can outlive its removal.
pub spec fn Model.has_distinct_links(self) -> Bool {
  every link in 1..=@link_count() {
    every older in 1..link {
      not (@is_stored(link) and @joins(older, @first(link), @second(link)))
    }
  }
}

// Every record is whole, and every link joins movements that exist.
pub spec fn Model.has_whole_records(self) -> Bool {
  @words.count(:movements) == 3 * @movement_count()
    and @words.count(:name_ends) == @movement_count()
    and @words.count(:links) == 4 * @link_count()
    and @link_count() <= max_links
    and every link in 1..=@link_count() {
      @first(link) < @movement_count()
        and @second(link) < @movement_count()
        and @is_stored(link) == (@words.at(:links, 4 * link - 2) < mark)
    }
}

pub spec fn Model.is_sound(self) -> Bool {
  opaque
  @has_whole_records()
    and @has_complete_lists()
    and @has_distinct_positions()
    and @respects_links()
    and @has_distinct_links()
}

// The earlier store's links are all still here, between the same movements, and none has been
// removed or brought back.
pub spec fn Model.keeps_links_of(self, earlier: Model) -> Bool {
  every link in 1..=earlier.link_count() {
    @first(link) == earlier.first(link)
      and @second(link) == earlier.second(link)
      and @is_stored(link) == earlier.is_stored(link)
  }
}

pub spec fn Model.has_added_link(self, first: Int, second: Int, earlier: Model) -> Bool {
  @link_count() == earlier.link_count() + 1
    and @joins(@link_count(), first, second)
    and @keeps_links_of(earlier)
}

pub spec fn Model.keeps_positions_of(self, earlier: Model) -> Bool {
  every id in 0..earlier.movement_count() { @position(id) == earlier.position(id) }
}

pub spec fn Model.keeps_gaps_of(self, earlier: Model) -> Bool {
  every position: Int { @is_gap(position) == earlier.is_gap(position) }
}

// No movement has been added, moved or removed.
pub spec fn Model.keeps_order_of(self, earlier: Model) -> Bool {
  @movement_count() == earlier.movement_count()
    and @keeps_positions_of(earlier)
    and @keeps_gaps_of(earlier)
}

// This constraint is gone, and nothing else has changed.
pub spec fn Model.has_removed_link(self, first: Int, second: Int, earlier: Model) -> Bool {
  @keeps_order_of(earlier) and every a: Int {
    every b: Int {
      @has_link(a, b) == (earlier.has_link(a, b) and (a != first or b != second))
    }
  }
}

// The movement that was here is gone, with its constraints, and nothing else has changed.
pub spec fn Model.has_removed_movement(self, position: Int, earlier: Model) -> Bool {
  id = earlier.movement_at(position)
  @movement_count() == earlier.movement_count()
    and @keeps_positions_of(earlier)
    and (every other: Int {
      @is_gap(other) == (earlier.is_gap(other) or other == position)
    })
    and every a: Int {
      every b: Int {
        @has_link(a, b) == (earlier.has_link(a, b) and a != id and b != id)
      }
    }
}

// Each movement is where the moves take it from its earlier position, and none has entered or left
// a gap.
pub spec fn Model.has_applied(self, moves: Moves, earlier: Model) -> Bool {
  @movement_count() == earlier.movement_count()
    and @keeps_gaps_of(earlier)
    and every id in 0..@movement_count() {
      @position(id) == moved(moves, earlier.position(id))
        and @is_gap(@position(id)) == earlier.is_gap(earlier.position(id))
    }
}

// Where the movement at this position would be, if those at `one` and `other` traded places.
pub spec fn traded(position: Position, one: Position, other: Position) -> Position {
  if position == one { other } else if position == other { one } else { position }
}

pub spec fn trade_breaks(link: Link, one: Position, other: Position) -> Bool {
  traded(link.first, one, other) >= traded(link.second, one, other)
}

pub spec fn Model.can_trade(self, one: Position, other: Position) -> Bool {
  every link in @links() { not trade_breaks(link, one, other) }
}

// These two movements have traded places, and every other is where it was, as is every gap.
pub spec fn Model.has_traded(self, one: Position, other: Position, earlier: Model) -> Bool {
  @movement_count() == earlier.movement_count()
    and @keeps_gaps_of(earlier)
    and every id in 0..@movement_count() {
      @position(id) == traded(earlier.position(id), one, other)
    }
}

// The moves only trade this store's positions, and leave its links pointing forward.
pub spec fn Model.allows(self, moves: Moves) -> Bool {
  opaque
  ordering.stays_in_stretch(moves, Link { first: @movement_count(), second: 1 })
    and ordering.gives_valid_order(moves, @links())
}

// The moves turn the new link forward, and are allowed if its ends are in this store.
pub spec fn Model.makes_room(self, moves: Moves, added: Link) -> Bool {
  moved(moves, added.first) < moved(moves, added.second)
    and if 1 <= added.second and added.first <= @movement_count() { @allows(moves) }
}
