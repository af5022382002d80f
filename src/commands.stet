// What each command does within its transaction, and how it words its reply.
import ./audit
import ./batch { BadLine, Line }
import ./constraints { Chain, Constraint }
import ./format/header { Counts }
import ./graph { Position }
import ./names { Name }
import ./records { Records, UnknownMovement }
import ./renumber { Moves }

pub data Reply { text: Text = "", verdict: Verdict = :done }

pub type Verdict =
  | done  // which for a question means yes
  | no
  | refused  // before anything was changed
  | partly_refused
  | abandoned  // There was a refusal, so the command's other changes mustn't be committed.

pub fn add(edit records: Records, added: [Name]) -> Reply {
  var text = ""
  for name in added {
    id = records.add_movement(name)
    text.add(row(records.position_of(id), name))
  }

  Reply { text }
}

pub fn position(edit records: Records, name: Name) -> Reply {
  Reply { text: row(records.position_named(name), name) }
}

pub fn scan(edit records: Records, from: Int, to: Int?) -> Reply {
  last = records.last_position()
  var text = ""
  for at in from..=min(to else last, last) {
    if not records.is_gap(at) { text.add(row(at, records.name_at(at))) }
  }

  Reply { text }
}

pub fn link(edit records: Records, constraint: Constraint) -> Reply {
  match constraints.add(edit records, constraint) {
    :already_there => Reply { text: "already there: {constraint}\n" }
    :refused(chain) => Reply { text: refusal(constraint, chain), verdict: :refused }
    :added(moves) => Reply { text: "added: {constraint}\n{move_lines(edit records, moves)}" }
  }
}

pub fn prefer(edit records: Records, wanted: Constraint) -> Reply {
  match constraints.prefer(edit records, wanted) {
    :already_ahead => Reply { text: "already ahead: {wanted.first}\n" }
    :refused(broken) => Reply {
      text: "refused: trading {wanted.first} and {wanted.second} would break {broken}\n",
      verdict: :refused,
    }
    :traded(moves) => Reply { text: move_lines(edit records, moves) }
  }
}

pub fn unlink(edit records: Records, constraint: Constraint) -> Reply {
  was_there = constraints.remove(edit records, constraint)
  var text = if was_there { "removed: {constraint}\n" } else { not_there("{constraint}") }
  remaining = constraints.forcing_chain(edit records, constraint) catch UnknownMovement(_) { none }
  if remaining is some(chain) { text.add("still forced: {chain}\n") }

  Reply { text }
}

pub fn remove(edit records: Records, removed: [Name]) -> Reply {
  var text = ""
  for name in removed {
    at = records.find_position(name) else {
      text.add(not_there(name))
      continue
    }

    for stored in constraints.links_naming(edit records, at) {
      text.add("removed: {constraints.with_names(edit records, stored)}\n")
    }

    records.remove_movement(at)
    text.add("removed from {at}: {name}\n")
  }

  Reply { text }
}

// Reports each refused constraint and carries on, but fails at a link to a movement that doesn't
// exist. If it's strict, a refusal abandons every line's change.
pub fn load(edit records: Records, lines: [Line], is_strict: Bool) -> Reply {
  claim if succeeds {
    (result.verdict is not :done) == any constraints.add returned outcome { outcome is :refused(_) }
  }

  claim if succeeds and result.verdict is not :done {
    if is_strict { result.verdict is :abandoned } else { result.verdict is :partly_refused }
  }

  (added_before, removed_before) = (records.ever_added(), records.ever_removed())
  var text = "", refused = 0
  for line in lines {
    match line.entry {
      :add(name) => _ = records.add_movement(name)
      :link(constraint) => {
        outcome = constraints.add(edit records, constraint) catch UnknownMovement(unknown) {
          fail BadLine { number: line.number, problem: "{unknown}" }
        }

        if outcome is :refused(chain) {
          text.add(refusal(constraint, chain))
          refused += 1
        }
      }
      :unlink(constraint) => {
        if not constraints.remove(edit records, constraint) { text.add(not_there("{constraint}")) }
      }
      :remove(name) => match records.find_position(name) {
        some(at) => records.remove_movement(at)
        none => text.add(not_there(name))
      }
    }
  }

  if is_strict and refused > 0 {
    text.add("nothing was saved; refused {refused.with_commas()}\n")
    return Reply { text, verdict: :abandoned }
  }

  if lines.any(line => line.entry.is_removal()) {
    text.add("removed {counts(records.ever_removed(), minus: removed_before)}\n")
  }

  added = counts(records.ever_added(), minus: added_before)
  text.add("added {added}; refused {refused.with_commas()}\n")
  Reply { text, verdict: if refused > 0 { :partly_refused } else { :done } }
}

pub fn forces(edit records: Records, constraint: Constraint) -> Reply {
  match constraints.forcing_chain(edit records, constraint) {
    some(chain) => Reply { text: "yes: {chain}\n" }
    none => Reply { text: "no\n", verdict: :no }
  }
}

pub fn why(edit records: Records, constraint: Constraint) -> Reply {
  match constraints.closed_loop(edit records, constraint) {
    some(chain) => Reply { text: refusal(constraint, chain), verdict: :no }
    none => Reply { text: "allowed: {constraint} closes no loop\n" }
  }
}

pub fn links(edit records: Records, name: Name) -> Reply {
  at = records.position_named(name)
  var text = ""
  for stored in constraints.links_naming(edit records, at) {
    text.add("{constraints.with_names(edit records, stored)}\n")
  }

  Reply { text }
}

// Every link points forward in the order of the `add` lines, so loading them moves nothing.
pub fn export(edit records: Records) -> Reply {
  var add_lines = "", link_lines = ""
  for at in 1..=records.last_position() {
    if records.is_gap(at) { continue }
    add_lines.add("add {records.name_at(at)}\n")
    for stored in constraints.links_from(edit records, at) {
      link_lines.add("link {constraints.with_names(edit records, stored)}\n")
    }
  }

  Reply { text: add_lines + link_lines }
}

pub fn check(edit records: Records) -> Reply {
  audit.check(edit records)
  Reply { text: "ok: {counts(records.ever_added(), minus: records.ever_removed())}\n" }
}

fn counts(total: Counts, minus: Counts) -> Text {
  movements = (total.movements - minus.movements).with_noun("movement", "movements")
  "{movements}, {(total.links - minus.links).with_noun("constraint", "constraints")}"
}

// Lists moves that have been made.
fn move_lines(edit records: Records, moves: Moves) -> Text {
  var text = ""
  for from, to in moves {
    if from != to {
      text.add("moved from {from} to {to}: {records.name_at(to)}\n")
    }
  }

  text
}

fn refusal(constraint: Constraint, chain: Chain) -> Text {
  "refused: {constraint} would close the loop {chain}\n"
}

fn not_there(missing: Str) -> Text { "not there: {missing}\n" }

fn row(at: Position, name: Str) -> Text { "{at} {name}\n" }
