// How the records' terms lead to the algorithm's.
part of model

// There are as many movements as positions, so each position has one, which may have been removed.
pub proof fn every_position_is_taken(model: Model) {
  claim if model.has_distinct_positions() {
    every position in 1..=model.movement_count() {
      unmarked(model.movement_at(position)) < model.movement_count()
        and model.position(unmarked(model.movement_at(position))) == position
    }
  } by {
    count = model.movement_count()
    pigeonhole_in_range(range_list(0, count), id => model.position(id), 1, count + 1)
  }
}

pub proof fn steps_lead_to_neighbors(model: Model, from: Position, direction: Direction) {
  claim if model.is_sound() and 1 <= from <= model.movement_count() and not model.is_gap(from) {
    every to: Position {
      graph.is_step(model.links(), from, to, direction)
        == model.has_neighbor(model.movement_at(from), direction, to)
    }
  } by {
    every_position_is_taken(model)
    steps_are_links(model, from, direction)
  }
}

proof fn steps_are_links(model: Model, from: Position, direction: Direction) {
  claim every to: Position {
    graph.is_step(model.links(), from, to, direction) == any link in 1..=model.link_count() {
      model.is_stored(link)
        and model.position(model.source(link, direction)) == from
        and model.position(model.target(link, direction)) == to
    }
  }

  links_are_those_stored(model)
}

proof fn links_are_those_stored(model: Model) {
  claim every found: Link {
    model.links().has(found) == any link in 1..=model.link_count() {
      model.is_stored(link) and model.link_between(model.first(link), model.second(link)) == found
    }
  }

  spec numbers = range_list(1, model.link_count() + 1)
  prove every link in 1..=model.link_count() { numbers[link - 1] == link and numbers.has(link) }
}

pub proof fn links_point_forward(model: Model) {
  claim if model.is_sound() {
    graph.all_point_forward(model.links()) and model.links().size <= max_links
  }

  links_are_those_stored(model)
}

// The earlier store's links still lead on to the same older ones.
pub spec fn keeps_older_links(after: Model, before: Model) -> Bool {
  every direction: Direction {
    every link in 1..=before.link_count() {
      after.older_link(link, direction) == before.older_link(link, direction)
        and after.source(link, direction) == before.source(link, direction)
    }
  }
}

pub spec fn keeps_newest_links(after: Model, before: Model) -> Bool {
  every direction: Direction {
    every id in 0..before.movement_count() {
      after.newest_link(id, direction) == before.newest_link(id, direction)
    }
  }
}

pub proof fn new_movement_is_sound(before: Model, after: Model) {
  spec id = before.movement_count()

  require before.is_sound() and after.has_whole_records()
  require after.movement_count() == id + 1 and after.link_count() == before.link_count()
  require after.keeps_positions_of(before) and after.keeps_links_of(before)
  require keeps_older_links(after, before) and keeps_newest_links(after, before)
  require every position in 1..=id { after.movement_at(position) == before.movement_at(position) }
  require after.position(id) == id + 1 and after.movement_at(id + 1) == id
  require after.newest_link(id, :forward) == 0 and after.newest_link(id, :backward) == 0

  claim after.is_sound()
}

// The new link goes at the head of its two movements' lists.
pub proof fn new_link_is_sound(before: Model, after: Model) {
  spec added = before.link_count() + 1

  require before.is_sound() and after.has_whole_records()
  require after.movement_count() == before.movement_count() and after.link_count() == added
  require after.keeps_positions_of(before) and after.words.has_same(:order, before.words)
  require after.keeps_links_of(before) and keeps_older_links(after, before)
  require before.can_link(after.first(added), after.second(added))
  require not before.has_link(after.first(added), after.second(added))
  require every direction: Direction {
    after.older_link(added, direction)
      == before.newest_link(after.source(added, direction), direction)
  }

  require every direction: Direction {
    every id in 0..before.movement_count() {
      after.newest_link(id, direction)
        == if id == after.source(added, direction) {
          added
        } else {
          before.newest_link(id, direction)
        }
    }
  }

  claim after.is_sound()

  prove after.has_complete_lists()
}

pub spec fn differs_only_in_order(after: Model, before: Model) -> Bool {
  after.movement_count() == before.movement_count()
    and after.words.count(:movements) == before.words.count(:movements)
    and after.words.count(:name_ends) == before.words.count(:name_ends)
    and after.words.has_same(:links, before.words)
    and keeps_newest_links(after, before)
}

pub proof fn new_order_is_sound(before: Model, after: Model, moves: Moves) {
  require before.is_sound() and before.allows(moves) and differs_only_in_order(after, before)
  require after.has_applied(moves, before) and after.has_distinct_positions()
  claim after.is_sound() and after.keeps_links_of(before)

  prove after.keeps_links_of(before) and keeps_older_links(after, before)

  links_are_those_stored(before)
  prove every link in 1..=before.link_count() {
    if before.is_stored(link) {
      before.links().has(before.link_between(before.first(link), before.second(link)))
    }
  }

  prove after.has_whole_records()
  prove after.has_complete_lists()
}

pub proof fn accepted_moves_make_room(model: Model, added: Link, moves: Moves) {
  claim if ordering.stays_in_stretch(moves, added)
      and ordering.gives_valid_order(moves, model.links() + [added]) {
    model.makes_room(moves, added)
  }
}

pub proof fn trade_is_allowed(model: Model, one: Position, other: Position, moves: Moves) {
  require 1 <= min(one, other) and max(one, other) <= model.movement_count()
  require model.can_trade(one, other)
  require every position: Position { moved(moves, position) == traded(position, one, other) }
  claim model.allows(moves)
}

// Some links may have been marked as removed, and nothing else has changed.
pub spec fn has_only_lost_links(after: Model, before: Model) -> Bool {
  after.words.has_same(:order, before.words)
    and after.words.has_same(:movements, before.words)
    and after.link_count() == before.link_count()
    and keeps_older_links(after, before)
    and every link in 1..=before.link_count() {
      after.first(link) == before.first(link)
        and after.second(link) == before.second(link)
        and (before.is_stored(link) or not after.is_stored(link))
    }
}

pub proof fn fewer_links_are_sound(before: Model, after: Model) {
  require before.is_sound() and after.has_whole_records() and has_only_lost_links(after, before)
  claim after.is_sound()

  prove after.has_complete_lists()
}

// Just the links in this list that are newer than `limit` have been removed.
pub spec fn has_cleared_list(
  after: Model,
  before: Model,
  id: Int,
  direction: Direction,
  limit: Int,
) -> Bool {
  has_only_lost_links(after, before) and every link in 1..=before.link_count() {
    after.is_stored(link)
      == (before.is_stored(link) and (link <= limit or before.source(link, direction) != id))
  }
}

pub proof fn new_gap_is_sound(before: Model, after: Model, position: Int) {
  spec id = before.movement_at(position)

  require before.is_sound() and 1 <= position <= before.movement_count() and id < mark
  require every area: Area { area is :order or after.words.has_same(area, before.words) }
  require after.movement_count() == before.movement_count()
  require every other in 1..=before.movement_count() {
    after.movement_at(other)
      == if other == position { id + mark } else { before.movement_at(other) }
  }

  require every link in 1..=before.link_count() {
    if before.is_stored(link) { before.first(link) != id and before.second(link) != id }
  }

  claim after.is_sound() and after.keeps_links_of(before) and after.keeps_positions_of(before)

  prove after.words.has_same(:links, before.words)
    and after.words.has_same(:movements, before.words)
  prove after.keeps_links_of(before) and keeps_older_links(after, before)
  prove after.keeps_positions_of(before) and keeps_newest_links(after, before)
  prove after.has_complete_lists()
}
