// order STORE COMMAND
//
// Each run is one transaction. Its reply is printed once the change is durable and the store is
// unlocked, so a slow reader of the output holds nobody up.
import cli
import io
import system
import ./areas { NotAStore }
import ./batch { BadLine, Line }
import ./commands { Reply, Verdict }
import ./constraints { Constraint, SameMovement }
import ./damage { Damaged }
import ./locks { Access, Turn }
import ./names { Name }
import ./pager { Pager }
import ./records { Records, UnknownMovement }
import ./recovery

// A commit is the only way that anything is written. The rest create an empty store and lock it.
claim never uses files except [
  files.read,
  Pager.commit,
  locks.create_if_missing,
  io.Folder.open_to_edit,
  io.Folder.open_to_write,
  io.Folder.lock,
  io.File.lock,
]

// The last of these writes page 0. A record is only written by the others, which are proved to keep
// the store sound.
claim never uses Pager.change_page except [
  Records.add_movement,
  constraints.insert,
  constraints.put_ahead,
  Records.remove_link,
  Records.remove_movement,
  areas.Areas.commit,
]

// No store is opened without looking for a leftover journal.
claim never uses locks.take_turn except [recovery.open_records]

// Keeps train movements in an order that respects every constraint. STORE is a folder.
data Options { store: cli.File, command: Command }

type Command =
  | init  // create an empty store
  | add(names: Names)  // add movements at the end of the order
  | link(first: Name, second: Name)  // require FIRST to come before SECOND
  | prefer(first: Name, second: Name)  // put FIRST ahead of SECOND, by trading their positions
  | unlink(first: Name, second: Name)  // take that constraint back
  | remove(names: Names)  // take back movements, with the constraints that name them
  | load(Loading)  // apply `add|remove NAME` and `link|unlink FIRST -> SECOND` lines from stdin
  | scan(Stretch)  // list the movements in order
  | position(name: Name)  // show where a movement is
  | forces(first: Name, second: Name)  // say whether FIRST has to come before SECOND
  | why(first: Name, second: Name)  // show the loop for which that link is refused
  | links(name: Name)  // list the constraints that name a movement
  | export  // list every movement and constraint, as input for load
  | check  // verify every page, position and constraint

type Names = List<Name> where it.size > 0
type Bound = Int where it >= 1

data Loading {
  strict: Bool,  // save nothing if any link is refused
}

data Stretch {
  from: Bound = 1,  // the first position to list
  to: Bound?,       // the last position to list
}

Options is cli.Cli { store as "STORE", command as "COMMAND" }

// The journal may have been saved before the failure, and then the change stands.
data CommitFailed { cause: Text, is_safe_to_repeat: Bool }

CommitFailed is Shown {
  fn text(self) -> Text {
    if @is_safe_to_repeat {
      "{@cause}; the change may not have been saved, so run it again"
    } else {
      "{@cause}; the change may have been saved, so look before you repeat it"
    }
  }
}

const exit_no: u8 = 1
const exit_bad_request: u8 = 2
const exit_storage_failed: u8 = 3

fn access_for(command: Command) -> Access {
  match command {
    :init => :create
    :add(_) | :link(_, _) | :prefer(_, _) | :unlink(_, _) | :remove(_) | :load(_) => :write
    :scan(_) | :position(_) | :forces(_, _) | :why(_, _) | :links(_) | :export | :check => :read
  }
}

// This is kept apart from `access_for`, so that a slip there can't change what `run` claims.
spec fn is_writer(command: Command) -> Bool {
  command is :init | :add(_) | :link(_, _) | :prefer(_, _) | :unlink(_, _) | :remove(_) | :load(_)
}

spec fn no_change_failed() -> Bool {
  not Records.add_movement failed _
    and not constraints.insert failed _
    and not constraints.put_ahead failed _
    and not Records.remove_link failed _
    and not Records.remove_movement failed _
}

fn run(store: Path, command: Command) -> Reply {
  claim if succeeds and is_writer(command) {
    if command is :load(loading) and loading.strict and result.verdict is not :done {
      Pager.commit never called
    } else {
      Pager.commit returned _
    }
  }

  claim before Pager.commit(_) { is_writer(command) }

  // The harm that must never happen: a writer answers from pages that are no longer the store's.
  claim if succeeds and is_writer(command) {
    after recovery.open_records(_, _) returned _ { Turn.fail_if_swapped_or_overwritten returned _ }
  }

  // A movement or a constraint that was only half stored, moved or removed is never committed.
  claim before Pager.commit(_) { no_change_failed() }

  // The input is read before the store is locked, so that slow typing holds nobody up.
  lines = if command is :load(_) { batch.parse(io.read_stdin()) } else { List<Line>() }

  access = access_for(command)
  var records = recovery.open_records(store, access)
  reply = dispatch(edit records, command, lines)
  if access is not :read { commit_or_abandon(records, reply.verdict, lines) }
  reply
}

fn dispatch(edit records: Records, command: Command, lines: [Line]) -> Reply {
  claim if succeeds { no_change_failed() }
  claim if succeeds {
    (result.verdict is :abandoned)
      == (command is :load(loading) and loading.strict and result.verdict is not :done)
  }

  match command {
    :init => Reply {}
    :add(added) => commands.add(edit records, added)
    :link(first, second) => commands.link(edit records, Constraint { first, second })
    :prefer(first, second) => commands.prefer(edit records, Constraint { first, second })
    :unlink(first, second) => commands.unlink(edit records, Constraint { first, second })
    :remove(removed) => commands.remove(edit records, removed)
    :load(loading) => commands.load(edit records, lines, loading.strict)
    :scan(stretch) => commands.scan(edit records, stretch.from, stretch.to)
    :position(name) => commands.position(edit records, name)
    :forces(first, second) => commands.forces(edit records, Constraint { first, second })
    :why(first, second) => commands.why(edit records, Constraint { first, second })
    :links(name) => commands.links(edit records, name)
    :export => commands.export(edit records)
    :check => commands.check(edit records)
  }
}

fn commit_or_abandon(take records: Records, verdict: Verdict, lines: [Line]) {
  if verdict is :abandoned { return records.abandon() }
  records.commit() catch cause {
    fail CommitFailed { cause: "{cause}", is_safe_to_repeat: batch.is_safe_to_repeat(lines) }
  }
}

// When the reply is lost, this is all that the planner has to go on.
fn without_output(verdict: Verdict) -> Str {
  match verdict {
    :done | :no => "the command was done, but its output is incomplete"
    :refused | :abandoned =>
      "the command was refused and nothing was saved, but its output is incomplete"
    :partly_refused =>
      "some links were refused and the rest was saved, but the output is incomplete"
  }
}

// Prints the message on standard error, with any control characters escaped, and returns the code.
fn report(exit_code: u8, message: Str) -> u8 {
  io.report(exit_code, "order: {system.unquoted_line(message)}")
}

fn main() -> u8 {
  options = cli.read<Options>("order") catch e { return cli.report(e) }
  reply = run(options.store.path(), options.command) catch failure {
    return match failure {
      NotAStore(_) => report(exit_bad_request, "{options.store.text()} isn't a store")
      UnknownMovement(e) => report(exit_bad_request, "{e}")
      SameMovement(e) => report(exit_bad_request, "{e}")
      BadLine(e) => report(exit_bad_request, "{e}; nothing was saved")
      CommitFailed(e) => report(exit_storage_failed, "{e}")
      Damaged(e) => report(exit_storage_failed, "{e}")
      io.Error(e) if e.reason is :changed => report(exit_storage_failed, "{e}; nothing was saved")
      io.Error(e) => report(exit_storage_failed, "{e}")
    }
  }

  io.with_stdout(add => add(reply.text)) catch e {
    return report(exit_storage_failed, "{without_output(reply.verdict)}: {e}")
  }

  if reply.verdict is :done { 0 } else { exit_no }
}
