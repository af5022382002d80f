// Compares the store with a plain list of the constraints that it has accepted.
import random
import system { FakeDisk }
import ./audit
import ./batch
import ./commands
import ./recovery

with Fs, Disk, FileInfo, FileControl = FakeDisk.new()

// Returns how many constraints the shortest chain has.
fn distance(accepted: [Constraint], from: Text, to: Text) -> Int? {
  var reached = Set.of([from])
  for steps in 0..=accepted.size {
    if reached.has(to) { return steps }
    next = accepted.filter(known => reached.has(known.first) and not reached.has(known.second))
    if next.is_empty() { break }
    for known in next { reached.add(known.second) }
  }

  none
}

fn expect_shortest_chain(accepted: [Constraint], chain: [Text], from: Text, to: Text) {
  expect chain.first() == from and chain.last() == to
  expect distance(accepted, from, to) == chain.size - 1
  for at in 1..chain.size {
    expect accepted.has(Constraint { first: chain[at - 1], second: chain[at] })
  }
}

// This stands for an empty position, since no name is empty.
const gap: Text = ""

fn scan(edit records: Records) -> List<Text> {
  List.filled_by(records.last_position(), index => {
    if records.is_gap(index + 1) { gap } else { records.name_at(index + 1) }
  })
}

fn places(order: [Text]) -> Map<Text, Int> {
  var found = Map<Text, Int>()
  for at, name in order { found[name] = at }
  found
}

fn add_and_compare(edit records: Records, edit accepted: List<Constraint>, constraint: Constraint) {
  (first, second) = (constraint.first, constraint.second)
  match forcing_chain(edit records, constraint) {
    some(chain) => expect_shortest_chain(accepted, chain.movements, first, second)
    none => expect first == second or distance(accepted, first, second) is none
  }

  before = scan(edit records)
  foreseen = closed_loop(edit records, constraint)
  outcome = add(edit records, constraint)
  expect (outcome is :already_there) == accepted.has(constraint)
  expect (outcome is :refused(_)) == (distance(accepted, second, first) is not none)
  expect (outcome is :refused(_)) == (foreseen is not none)
  if outcome is :added(_) { accepted.push(constraint) }
  if outcome is :refused(chain) {
    expect foreseen == chain and chain.movements[0] == first
    expect_shortest_chain(accepted, chain.movements[1..], second, first)
  }

  after = scan(edit records)
  expect after.sorted() == before.sorted() and records.stored_link_count() == accepted.size
  (old_places, new_places) = (places(before), places(after))
  expect accepted.all(known => new_places[known.first] < new_places[known.second])
  for at, name in after {
    may_move = outcome is :added(_) and old_places[second] <= at <= old_places[first]
    expect may_move or before[at] == name
    expect if name == gap { before[at] == gap } else { records.position_named(name) == at + 1 }
  }
}

fn unlink_and_compare(
  edit records: Records,
  edit accepted: List<Constraint>,
  constraint: Constraint,
) {
  before = scan(edit records)
  expect remove(edit records, constraint) == accepted.has(constraint)
  accepted.retain(known => known != constraint)
  expect scan(edit records) == before
}

fn remove_and_compare(edit records: Records, edit accepted: List<Constraint>, name: Text) {
  before = scan(edit records)
  if records.find_position(name) is some(at) { records.remove_movement(at) }
  accepted.retain(known => known.first != name and known.second != name)
  expect scan(edit records) == before.map(other => if other == name { gap } else { other })
  expect records.find_position(name) is none
}

// What `forces` and `why` would say of every pair.
fn all_answers(edit records: Records, movements: [Text]) -> List<(Chain?, Chain?)> {
  var answers = List<(Chain?, Chain?)>()
  for first in movements {
    for second in movements {
      asked = Constraint { first, second }
      answers.push((forcing_chain(edit records, asked), closed_loop(edit records, asked)))
    }
  }

  answers
}

fn prefer_and_compare(edit records: Records, accepted: [Constraint], wanted: Constraint) {
  before = scan(edit records)
  old_places = places(before)
  (from, to) = (old_places[wanted.first], old_places[wanted.second])
  var traded = copy before
  traded.swap(from, to)
  new_places = places(traded)
  broken = accepted
    .filter(known => new_places[known.first] > new_places[known.second])
    .min_by(known => (old_places[known.first], old_places[known.second]))

  if from == to {
    expect prefer(edit records, wanted) fails SameMovement { .. }
  } else if from < to {
    expect prefer(edit records, wanted) is :already_ahead
  } else if broken is some(known) {
    expect prefer(edit records, wanted) == :refused(known)
  } else {
    expect prefer(edit records, wanted) is :traded(_)
  }

  expect scan(edit records) == if from > to and broken is none { traded } else { before }
}

fn expect_same_links(edit records: Records, accepted: [Constraint]) {
  var forward = List<(Text, Text)>(), backward = List<(Text, Text)>()
  order = scan(edit records)
  for at, name in order {
    if name == gap { continue }
    for second in records.neighbors(at + 1, :forward) { forward.push((name, order[second - 1])) }
    for first in records.neighbors(at + 1, :backward) { backward.push((order[first - 1], name)) }
  }

  expected = accepted.map(known => ("{known.first}", "{known.second}")).sorted()
  expect forward.sorted() == expected and backward.sorted() == expected
}

test "the store agrees with a plain list, as it grows and is reopened" (seed: u32) {
  var rng = random.new(seed), accepted = List<Constraint>()
  for _ in 0..4 {
    var records = recovery.open_records("db", :create)
    for _ in 0..4 { _ = records.add_movement("m{records.last_position()}") }
    count = records.last_position()
    for _ in 0..count {
      constraint = Constraint { first: "m{rng.below(count)}", second: "m{rng.below(count)}" }
      add_and_compare(edit records, edit accepted, constraint)
    }

    records.commit()
  }
}

fn change_and_compare(
  edit records: Records,
  edit accepted: List<Constraint>,
  edit rng: random.Rng,
) {
  constraint = Constraint { first: "m{rng.below(8)}", second: "m{rng.below(8)}" }
  (first, second) = (constraint.first, constraint.second)
  before = scan(edit records)
  match rng.below(10) {
    0 => remove_and_compare(edit records, edit accepted, first)
    1..=3 => unlink_and_compare(edit records, edit accepted, constraint)
    _ if before.has(first) and before.has(second) => {
      add_and_compare(edit records, edit accepted, constraint)

      // Only today's constraints can draw a movement along.
      for at, name in scan(edit records) {
        expect before[at] == name
          or distance(accepted, name, first) is not none
          or distance(accepted, second, name) is not none
      }
    }
    else => {
      _ = records.add_movement(first)
      expect scan(edit records) == if before.has(first) { before } else { before + ["{first}"] }
    }
  }

  expect_same_links(edit records, accepted)
}

test "the store and its export agree with a plain list, as things come and go" (seed: u32) {
  set_time_limit(120s)
  var rng = random.new(seed), accepted = List<Constraint>()
  for _ in 0..4 {
    var records = recovery.open_records("db", :create)
    for _ in 0..25 { change_and_compare(edit records, edit accepted, edit rng) }
    audit.check(edit records)
    records.commit()
  }

  var records = recovery.open_records("db", :read)
  var rebuilt = recovery.open_records("rebuilt", :create)
  lines = batch.parse(commands.export(edit records).text)
  expect commands.load(edit rebuilt, lines, is_strict: true).verdict is :done
  expect scan(edit rebuilt) == scan(edit records).filter(name => name != gap)
  expect_same_links(edit rebuilt, accepted)
}

test "preferences agree with a plain list, and change no constraint or answer" (seed: u32) {
  set_time_limit(120s)
  var rng = random.new(seed), accepted = List<Constraint>()
  for _ in 0..3 {
    var records = recovery.open_records("db", :create)
    for _ in 0..25 { change_and_compare(edit records, edit accepted, edit rng) }
    movements = scan(edit records).filter(name => name != gap)
    answers = all_answers(edit records, movements)
    for first in movements {
      second = movements[rng.below(movements.size)]
      prefer_and_compare(edit records, accepted, Constraint { first, second })
    }

    expect all_answers(edit records, movements) == answers
    expect_same_links(edit records, accepted)
    audit.check(edit records)
    records.commit()
  }
}

// A page holds 511 places in the order, 170 movements or 127 links.
test "the store agrees with a plain list when its records and lists cross pages" {
  set_time_limit(120s)
  var rng = random.new(1), accepted = List<Constraint>()
  junctions = ["m0", "m50", "m100"]
  for _ in 0..4 {
    var records = recovery.open_records("db", :create)
    expect_same_links(edit records, accepted)
    for _ in 0..150 { _ = records.add_movement("m{records.last_position()}") }
    count = records.last_position()
    for _ in 0..150 {
      // The junctions gain links all along, so their lists run through every page of links.
      (one, other) = ("m{rng.below(count)}", "m{rng.below(count)}")
      junction = junctions[rng.below(junctions.size)]
      constraint = match rng.below(3) {
        0 => Constraint { first: junction, second: other }
        1 => Constraint { first: one, second: junction }
        else => Constraint { first: one, second: other }
      }

      add_and_compare(edit records, edit accepted, constraint)
    }

    records.commit()
  }

  var records = recovery.open_records("db", :read)
  expect accepted.size > 3 * 127
  expect_same_links(edit records, accepted)
  for known in accepted { expect add(edit records, known) is :already_there }
}
