// How the records' terms lead to the algorithm's.
part of model

// There are as many movements as positions, so none of those is left empty.
pub proof fn every_position_is_taken(model: Model) {
  claim if model.has_distinct_positions() {
    every position in 1..=model.movement_count() {
      model.movement_at(position) < model.movement_count()
        and model.position(model.movement_at(position)) == position
    }
  } by {
    count = model.movement_count()
    pigeonhole_in_range(range_list(0, count), id => model.position(id), 1, count + 1)
  }
}

pub proof fn steps_are_links(model: Model, from: Position, direction: Direction) {
  claim every to: Position {
    graph.is_step(model.links(), from, to, direction) == any link in 1..=model.link_count() {
      model.position(model.source(link, direction)) == from
        and model.position(model.target(link, direction)) == to
    }
  }

  prove every link in 1..=model.link_count() {
    model.links()[link - 1] == Link {
      first: model.position(model.first(link)),
      second: model.position(model.second(link)),
    }
  }
}

pub proof fn links_point_forward(model: Model) {
  claim if model.is_sound() {
    graph.all_point_forward(model.links()) and model.links().size <= max_links
  }
}
