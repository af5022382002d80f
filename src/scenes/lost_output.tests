// What a command says when its reply can't be written.
import server/scenarios { CommandResult, run_command, start_command, write_file }
import ../main { failed, pages_file, set_up, with_store }
import ./requests { Request }

test "a reader that goes away ends the tool with 141" with scenarios {
  with_store(() => {
    process = start_command("db scan")
    process.close_output()
    expect process.wait_for_exit(1m) == 141
  })
}

fn run_with_full_output(arguments: Str, input: Str = "") -> CommandResult {
  Stdout.flush.answer_next(:failed(:full))
  CommandResult { ..run_command(arguments, input), stdout: "" }
}

fn lost_output(message: Str) -> CommandResult {
  failed(3, "{message}: \"standard output\": the disk is full")
}

const was_done = "the command was done, but its output is incomplete"

const was_partly_saved =
  "some links were refused and the rest was saved, but the output is incomplete"

const was_refused = "the command was refused and nothing was saved, but its output is incomplete"

test "a refused command whose output is lost doesn't say that it was done" with scenarios {
  with_store(() => {
    set_up("db link a b")
    command = each("db load --strict", "db link b a", "db prefer b a")
    expect run_with_full_output(command, "add f\nlink b -> a") == lost_output(was_refused)
    expect run_with_full_output("db load", "add f\nlink b -> a") == lost_output(was_partly_saved)
  })
}

test "any writer whose output is lost says what became of its change" (request: Request)
    with scenarios {
  with_store(() => {
    set_up("db link a b")
    before = pages_file()
    usual = run_command(request.arguments(), request.input())
    if usual.exit_code == 2 { return }  // A mistake has no output to lose.
    after = pages_file()

    write_file("db/pages", before)
    result = run_with_full_output(request.arguments(), request.input())
    if usual.exit_code == 0 {
      expect result == lost_output(was_done) and pages_file() == after
    } else if request is :load(_) {
      expect result == lost_output(was_partly_saved) and pages_file() == after
    } else {
      expect result == lost_output(was_refused) and pages_file() == before
    }
  })
}

test "a question whose output is lost was done, whatever its answer" with scenarios {
  with_store(() => {
    question = each("db scan", "db forces b a", "db why a a")
    expect run_with_full_output(question) == lost_output(was_done)
  })
}
