// The input of `load`. Each line is `add NAME`, `link FIRST -> SECOND`, `unlink FIRST -> SECOND`,
// `remove NAME`, a # comment or blank.
import unicode
import ./constraints { Constraint }
import ./names { Name }

pub type Entry = add(Name) | link(Constraint) | unlink(Constraint) | remove(Name)
pub data Line { number: Int, entry: Entry }
pub data BadLine { number: Int, problem: Text }

BadLine is Shown {
  fn text(self) -> Text { "line {@number}: {@problem}" }
}

const byte_order_mark: [u8] = [0xef, 0xbb, 0xbf]
const forms = "`add NAME`, `link FIRST -> SECOND`, `unlink FIRST -> SECOND` or `remove NAME`"

pub fn parse(input: [u8]) -> List<Line> {
  var lines = List<Line>(), number = 0
  for bytes in (input.strip_prefix(byte_order_mark) else input).split('\n') {
    number += 1
    text = unicode.trim(bytes.utf8() else fail BadLine { number, problem: "it isn't UTF-8" })
    if text.is_empty() or text.starts_with("#") { continue }
    entry = parse_entry(text) else fail BadLine { number, problem: "expected {forms}" }
    lines.push(Line { number, entry })
  }

  lines
}

pub fn Entry.is_removal(self) -> Bool {
  match self {
    :add(_) | :link(_) => false
    :unlink(_) | :remove(_) => true
  }
}

// In a mix, a second run could accept a link that the first refused, or add a movement afresh.
pub fn is_safe_to_repeat(lines: [Line]) -> Bool {
  removals = lines.count(line => line.entry.is_removal())
  removals == 0 or removals == lines.size
}

fn parse_entry(text: Str) -> Entry? {
  (word, rest) = text.cut(' ')
  operand = try rest
  match word {
    "add" => :add(try parse_name(operand))
    "link" => :link(try parse_constraint(operand))
    "unlink" => :unlink(try parse_constraint(operand))
    "remove" => :remove(try parse_name(operand))
    else => none
  }
}

fn parse_constraint(text: Str) -> Constraint? {
  (first, second) = text.cut_text(names.arrow)
  Constraint { first: try parse_name(first), second: try parse_name(try second) }
}

fn parse_name(text: Str) -> Name? {
  name = unicode.trim(text)
  if names.is_name(name) { copy name } else { none }
}

test parse_entry {
  "add IC 7 departs" => :add("IC 7 departs")
  "link a b ->  c"   => :link(Constraint { first: "a b", second: "c" })
  "link a-->b"       => :link(Constraint { first: "a-", second: "b" })
  "unlink a -> b"    => :unlink(Constraint { first: "a", second: "b" })
  "remove IC 7"      => :remove("IC 7")
  "unlink a"         => none
  "remove a -> b"    => none
  "link a > b"       => none
  "link a -> b -> c" => none
  "link -> b"        => none
  "add a -> b"       => none
  "a"                => none
}

expect parse("\u{feff}# plan\r\n\r\nadd a\r\n") == [Line { number: 3, entry: :add("a") }]
expect parse("add a\ndelete a") fails BadLine { number: 2, .. }
expect parse([0xff]) fails BadLine { number: 1, problem: "it isn't UTF-8" }

test "any two names read back from the lines that export writes" (one: Text, other: Text) {
  edge = each("", "-", ">", "#", "add ", "\u{feff}")
  first = parse_name("{edge}{one}{edge}") else return
  second = parse_name("{edge}{other}{edge}") else return
  constraint = Constraint { first, second }
  expect parse("add {first}\nlink {constraint}\n").map(line => line.entry)
    == [Entry.add(first), :link(constraint)]
}
