// The tests in scenes/ run the real main on a simulated machine. These are their common helpers.
import server/scenarios { CommandResult, read_file_bytes, run_command }

// Runs a test's commands on a machine whose store, db, has the movements a to e in that order.
pub fn with_store(scene: fn()) {
  scenarios.run(main, autostart: false, () => {
    expect run_command("db init") == CommandResult {}
    expect run_command("db add a b c d e") == printed("1 a\n2 b\n3 c\n4 d\n5 e\n")
    scene()
  })
}

// Runs a command that only prepares the store, and has to succeed.
pub fn set_up(arguments: Str, input: Str = "") {
  expect run_command(arguments, input).exit_code == 0
}

// The links are entered in neither listing order nor its reverse, and the order ends as a d c b e.
pub const junction_plan = "link d -> b\nlink c -> b\nlink a -> c\nlink c -> e\nlink d -> c\n"

pub fn printed(stdout: Str, exit_code: Int = 0) -> CommandResult {
  CommandResult { exit_code, stdout }
}

pub fn failed(exit_code: Int, message: Str) -> CommandResult {
  CommandResult { exit_code, stderr: "order: {message}\n" }
}

pub fn pages_file() -> List<u8> {
  read_file_bytes("db/pages") else panic("init makes this file")
}

pub fn journal_file() -> List<u8>? { read_file_bytes("db/journal") }

pub fn has_journal() -> Bool { journal_file() is not none }

pub fn store_files() -> (List<u8>, List<u8>?) { (pages_file(), journal_file()) }
