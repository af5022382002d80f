// Any command that writes, for tests to draw.

// With so few, the lines of a load often name the same one. The store starts without x.
pub type Train = a | b | c | x
pub type Change = add(Train) | link(Train, Train) | unlink(Train, Train) | remove(Train)
pub type Changes = List<Change> where it.size <= 5

pub type Request =
  | init
  | single(Change)
  | prefer(Train, Train)
  | load(Changes)
  | strict_load(Changes)

fn Change.words(self, between: Str) -> Text {
  match self {
    :add(train) => "add {train.name}"
    :link(first, second) => "link {first.name}{between}{second.name}"
    :unlink(first, second) => "unlink {first.name}{between}{second.name}"
    :remove(train) => "remove {train.name}"
  }
}

pub fn Request.arguments(self) -> Text {
  match self {
    :init => "db init"
    :single(change) => "db {change.words(" ")}"
    :prefer(first, second) => "db prefer {first.name} {second.name}"
    :load(_) => "db load"
    :strict_load(_) => "db load --strict"
  }
}

pub fn Request.lines(self) -> [Change] {
  match self {
    :load(changes) | :strict_load(changes) => changes
    :init | :single(_) | :prefer(_, _) => []
  }
}

pub fn Request.input(self) -> Text { @lines().map(change => change.words(" -> ")).join("\n") }
