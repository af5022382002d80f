// How the records' terms lead to the algorithm's.
part of model

// There are as many movements as positions, so none of those is left empty.
pub proof fn every_position_is_taken(model: Model) {
  claim if model.has_distinct_positions() {
    every position in 1..=model.movement_count() {
      model.movement_at(position) < model.movement_count()
        and model.position(model.movement_at(position)) == position
    }
  } by {
    count = model.movement_count()
    pigeonhole_in_range(range_list(0, count), id => model.position(id), 1, count + 1)
  }
}

pub proof fn steps_are_links(model: Model, from: Position, direction: Direction) {
  claim every to: Position {
    graph.is_step(model.links(), from, to, direction) == any link in 1..=model.link_count() {
      model.position(model.source(link, direction)) == from
        and model.position(model.target(link, direction)) == to
    }
  }

  prove every link in 1..=model.link_count() {
    model.links()[link - 1] == Link {
      first: model.position(model.first(link)),
      second: model.position(model.second(link)),
    }
  }
}

pub proof fn links_point_forward(model: Model) {
  claim if model.is_sound() {
    graph.all_point_forward(model.links()) and model.links().size <= max_links
  }
}

// The earlier store's links still lead on to the same older ones.
pub spec fn keeps_older_links(after: Model, before: Model) -> Bool {
  every direction: Direction {
    every link in 1..=before.link_count() {
      after.older_link(link, direction) == before.older_link(link, direction)
        and after.source(link, direction) == before.source(link, direction)
    }
  }
}

pub spec fn keeps_newest_links(after: Model, before: Model) -> Bool {
  every direction: Direction {
    every id in 0..before.movement_count() {
      after.newest_link(id, direction) == before.newest_link(id, direction)
    }
  }
}

pub proof fn new_movement_is_sound(before: Model, after: Model) {
  spec id = before.movement_count()

  require before.is_sound() and after.has_whole_records()
  require after.movement_count() == id + 1 and after.link_count() == before.link_count()
  require after.keeps_positions_of(before) and after.keeps_links_of(before)
  require keeps_older_links(after, before) and keeps_newest_links(after, before)
  require every position in 1..=id { after.movement_at(position) == before.movement_at(position) }
  require after.position(id) == id + 1 and after.movement_at(id + 1) == id
  require after.newest_link(id, :forward) == 0 and after.newest_link(id, :backward) == 0

  claim after.is_sound()
}

// The new link goes at the head of its two movements' lists.
pub proof fn new_link_is_sound(before: Model, after: Model) {
  spec added = before.link_count() + 1

  require before.is_sound() and after.has_whole_records()
  require after.movement_count() == before.movement_count() and after.link_count() == added
  require after.keeps_positions_of(before) and after.words.has_same(:order, before.words)
  require after.keeps_links_of(before) and keeps_older_links(after, before)
  require after.position(after.first(added)) < after.position(after.second(added))
  require every direction: Direction {
    after.older_link(added, direction)
      == before.newest_link(after.source(added, direction), direction)
  }

  require every direction: Direction {
    every id in 0..before.movement_count() {
      after.newest_link(id, direction)
        == if id == after.source(added, direction) {
          added
        } else {
          before.newest_link(id, direction)
        }
    }
  }

  claim after.is_sound()

  prove after.has_complete_lists()
}

pub spec fn differs_only_in_order(after: Model, before: Model) -> Bool {
  after.movement_count() == before.movement_count()
    and after.words.count(:movements) == before.words.count(:movements)
    and after.words.count(:name_ends) == before.words.count(:name_ends)
    and after.words.has_same(:links, before.words)
    and keeps_newest_links(after, before)
}

pub proof fn new_order_is_sound(before: Model, after: Model, moves: Moves) {
  require before.is_sound() and before.allows(moves) and differs_only_in_order(after, before)
  require after.has_applied(moves, before) and after.has_distinct_positions()
  claim after.is_sound() and after.keeps_links_of(before)

  prove after.keeps_links_of(before) and keeps_older_links(after, before)
  prove every link in 1..=before.link_count() {
    before.links()[link - 1] == before.link_between(before.first(link), before.second(link))
  }

  prove after.has_whole_records()
  prove after.has_complete_lists()
}

pub proof fn accepted_moves_make_room(model: Model, added: Link, moves: Moves) {
  claim if ordering.stays_in_stretch(moves, added)
      and ordering.gives_valid_order(moves, model.links() + [added]) {
    model.makes_room(moves, added)
  }
}
