// What each command does within its transaction, and how it words its reply.
import ./graph { Position }
import ./names { Name }
import ./records { Records }

// `is_no` says that a constraint was refused, or that a question's answer is no.
pub data Reply { text: Text = "", is_no: Bool = false }

pub fn add(edit records: Records, added: [Name]) -> Reply {
  var text = ""
  for name in added {
    id = records.add_movement(name)
    text.add(row(records.position_of(id), name))
  }

  Reply { text }
}

pub fn position(edit records: Records, name: Name) -> Reply {
  id = records.movement_named(name)
  Reply { text: row(records.position_of(id), name) }
}

pub fn scan(edit records: Records, from: Int, to: Int?) -> Reply {
  count = records.movement_count()
  var text = ""
  for at in from..=min(to else count, count) {
    id = records.movement_at(at)
    text.add(row(at, records.name_of(id)))
  }

  Reply { text }
}

fn row(at: Position, name: Str) -> Text { "{at} {name}\n" }
