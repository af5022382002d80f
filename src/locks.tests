import sim
import system { FakeDisk }
import tasks
import ./pager { grow_and_mark, marks, open_pager }

with Fs, Disk, FileInfo, FileControl = FakeDisk.new()

test "a writer whose folder is replaced doesn't undo a change that was confirmed in the new one" {
  grow_and_mark(1)
  backup = copy Fs.files["db/pages"]
  var slow = open_pager("db", :write)
  for number in 0..2 { slow.change_page(number, (edit page) => page.fill(2)) }

  io.remove_tree("db")
  Fs.write_file("db/pages", backup)
  grow_and_mark(3)

  expect slow.commit() fails io.Error { .. }
  expect marks() == [3, 3, 3, 3]
}

type Replacement = folder | renamed_file | overwritten_file

test "however its pages are replaced, a writer fails and leaves the new ones alone" {
  grow_and_mark(1)
  backup = copy Fs.files["db/pages"]
  grow_and_mark(2)
  var slow = open_pager("db", :write)
  slow.change_page(0, (edit page) => page.fill(3))

  Fs.write_file("backup/pages", backup)
  match each(Replacement.all) {
    :folder => {
      io.rename("db", "old")
      io.rename("backup", "db")
    }
    :renamed_file => io.rename("backup/pages", "db/pages")
    :overwritten_file => Fs.files["db/pages"] = backup
  }

  expect slow.commit() fails io.Error { reason: :changed, .. }
  expect io.list_names("db") == ["pages"] and Fs.files["db/pages"] == backup
}

type Millis = Int where 100 <= it <= 1000

// Someone who runs one command after another.
data Planner { starts_at: Millis, turn: Millis }
type Planners = List<Planner> where it.size <= 4

fn pause(ms: Int) { expect tasks.sleep(Duration.from_ms(ms)) is :woke }

fn Planner.keep_working(self, access: Access) {
  pause(@starts_at)
  for _ in 0..20 {
    _pager = open_pager("db", access)
    pause(@turn)
  }
}

// Returns how many milliseconds a newcomer waits for its turn.
fn wait_among(others: [Planner], others_access: Access, access: Access, arrives_at: Millis) -> Int {
  sim.set_max_delay(0ms)
  (_, waited) = tasks.all(
    () => tasks.map(others, other => other.keep_working(others_access)),
    () => {
      pause(arrives_at)
      start = Clock.monotonic()
      _ = open_pager("db", access)
      Clock.monotonic() - start
    },
  )

  waited.ms()
}

test "two readers that keep overlapping don't keep a writer out" {
  grow_and_mark(1)
  readers = [100, 600].map(starts_at => Planner { starts_at, turn: 1000 })
  expect wait_among(readers, :read, :write, arrives_at: 800) < 1000
}

// A waiter tries a lock at least this often.
const retry_ms = 64

test "a writer only waits for the readers that came before it, and a reader for none" (
  readers: Planners,
  arrives_at: Millis,
) {
  grow_and_mark(1)
  access = each(Access.all)
  longest = readers.map(reader => Int(reader.turn)).max() else 0
  allowed = if access is :read { 0 } else { longest + retry_ms }
  expect wait_among(readers, :read, access, arrives_at) <= allowed
}

test "a writer that keeps coming back keeps nobody out" (writer: Planner, arrives_at: Millis) {
  grow_and_mark(1)
  expect wait_among([writer], :write, each(Access.all), arrives_at) <= writer.turn + retry_ms
}
