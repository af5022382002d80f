// The linked records, which are made of words:
//
//   movements  for each id: its position
//   order      for each position: the id of the movement that's there
import ./areas { Areas }
import ./graph { Position }
import ./names { Id, Name }
import ./pager { Access }

pub data UnknownMovement { name: Text }

UnknownMovement is Shown {
  fn text(self) -> Text { "there's no movement named \"{@name}\"" }
}

pub type Records { areas: Areas }

pub fn open(folder: Path, access: Access) -> Records {
  Records { areas: areas.open(folder, access) }
}

pub fn Records.commit(take self) { @areas.commit() }

pub fn Records.movement_count(self) -> Size { @areas.word_count(:order) }

// Puts a new movement last. One that's already there stays where it is.
pub fn Records.add_movement(edit self, name: Name) -> Id {
  if names.find(edit @areas, name) is some(existing) { return existing }
  id = names.add(edit @areas, name)
  @areas.append_words(:order, [Int(id)])
  @areas.append_words(:movements, [@movement_count()])
  id
}

pub fn Records.movement_named(edit self, name: Str) -> Id {
  names.find(edit @areas, name) else fail UnknownMovement { name }
}

pub fn Records.movement_at(edit self, position: Position) -> Id {
  Id(@areas.word(:order, position - 1))
}

pub fn Records.name_of(edit self, id: Id) -> Text { names.name_of(edit @areas, id) }

pub fn Records.position_of(edit self, id: Id) -> Position { @areas.word(:movements, Int(id)) }
