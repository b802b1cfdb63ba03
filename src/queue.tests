// Commands that run at once: that they act as if they took turns, and who goes first.
// test/concurrent.sh, test/order.sh and slow/busy.sh try the same with real processes.
import file_details
import system { FakeDisk }
import tasks
import server/scenarios { check_concurrent, run_command, set_disk_fault, start_command }
import ./crash_commands { leave_in_journal }
import ./main { whole_state, with_deep_store, with_hidden, with_no_store, with_store }
import ./pager { add_one_and_append, start_with_two_pages }

// The test pauses one of these at each of its file operations in turn, and runs another meanwhile.
table Concurrent | arguments: Str {
  promote        | "db vote 20 100"
  set_score      | "db score 20 90"
  add            | "db add 21 21 95"
  top            | "db top -n 100"
  check          | "db check"
}

test "two commands at once act as if one ran after the other" (
  first: Concurrent,
  second: Concurrent,
) with scenarios {
  set_time_limit(120s)
  with_deep_store(() => check_concurrent(first.arguments, second.arguments, reads: whole_state))
}

test "a moderator and someone else at the same story act as if they took turns" with scenarios {
  set_time_limit(120s)
  other = each("db hide 1", "db unhide 1", "db remove 1", "db vote 1 5", "db top --hidden")
  with_store(() => check_concurrent("db hide 1", other, reads: with_hidden))
}

test "an importer and someone else at the same story act as if they took turns" with scenarios {
  set_time_limit(120s)
  (number, other) = each((6, "put 6 1 9"), (6, "add 6 1 9"), (1, "hide 1"), (1, "vote 1 5"))
  with_store(() => check_concurrent("db put {number} 0 8", "db {other}", reads: with_hidden))
}

test "only one of two inits at once succeeds" with scenarios {
  with_no_store(() => check_concurrent("db init", "db init --per-page 3"))
}

test "votes that arrive at the same time all count" with scenarios {
  with_deep_store(() => {
    simulate(only: [], () => {
      voters = List.filled_by(4, _ => start_command("db vote 20 10"))
      for voter in voters { expect voter.wait_for_exit(1m) == 0 }
    })

    expect run_command("db top -n 1").stdout == "20 1970-01-01T00:00:20Z 120\n"
  })
}

const sync_time = 1s

// A vote syncs three times.
const change_time = 3 * sync_time

// Starts a command, and gives it a tenth of a second to reach the store.
fn arrive(command: Str) -> scenarios.HostProcess {
  process = start_command("db {command}")
  scenarios.wait(100ms)
  process
}

// Runs a test while a change to story 2 has the store, on a disk that makes every change slow.
fn with_busy_store(scene: fn()) {
  with_store(() => {
    set_disk_fault(:slow(sync_time))
    first = arrive("vote 2 1")
    scene()
    expect first.wait_for_exit(1m) == 0
  })
}

fn story_1_with(score: Int) -> Text { "1 2027-02-20T12:00:00Z {score}\n" }

test "a query doesn't overtake a vote that's waiting behind another query" with scenarios {
  with_busy_store(() => {
    (top, vote, show) = (arrive("top -n 1"), arrive("vote 1 1"), arrive("show 1"))
    for process in [top, vote, show] { expect process.wait_for_exit(1m) == 0 }
    expect top.stdout() == story_1_with(500) and show.stdout() == story_1_with(501)
  })
}

type Tenths = Int where 0 <= it <= 40
type Mishap = nothing | killed | suspended
data Caller { delay: Tenths, is_change: Bool, mishap: Mishap }
type Callers = List<Caller> where it.size <= 10

// What a caller should print, and by when.
data Promise { process: scenarios.HostProcess, output: Text, due: MonotonicTime }

// How long the store may stand idle between one turn and the next.
const handover_time = 50ms

const longest_suspension_delay = 10s

// The store is busy until at least `busy_until`, and free by `free_at`.
type QueueModel {
  busy_until: MonotonicTime,
  free_at: MonotonicTime,
  score: Int = 500,
  promises: List<Promise> = [],
}

// A query has no points.
fn QueueModel.join(edit self, process: scenarios.HostProcess, points: Int?) {
  @free_at = max(@free_at, Clock.monotonic()) + handover_time
  if points is some(added) {
    @busy_until = max(@busy_until, Clock.monotonic() - 100ms) + change_time
    @free_at += change_time
    @score += added
  }

  output = if points is none { story_1_with(@score) } else { "" }
  @promises.push(Promise { process, output, due: @free_at })
}

fn QueueModel.expect_promises_kept(edit self) {
  for promise in @promises.take() {
    expect promise.process.wait_for_exit(max(promise.due - Clock.monotonic(), 0s)) == 0
    expect promise.process.stdout() == promise.output
  }
}

test "commands take their turns in order of arrival, and wait just for those ahead" (
  callers: Callers,
) with scenarios {
  set_time_limit(120s)
  with_busy_store(() => {
    first_ends = Clock.monotonic() + change_time
    var model = QueueModel { busy_until: first_ends - 100ms, free_at: first_ends }
    var suspended = List<(scenarios.HostProcess, Int?)>()
    for at, caller in callers {
      scenarios.wait(100ms * caller.delay)

      // Each vote is a bit of its own, so a score shows just which of them were made.
      points: Int? = if caller.is_change { 1 << at } else { none }
      process = arrive(if points is some(added) { "vote 1 {added}" } else { "show 1" })
      is_waiting = Clock.monotonic() < model.busy_until
      match caller.mishap {
        :killed if is_waiting => process.signal(:kill)
        :suspended if is_waiting => {
          process.signal(:stop)
          suspended.push((process, points))
          model.free_at = max(model.free_at, Clock.monotonic() + longest_suspension_delay)
        }
        else => model.join(process, points)
      }
    }

    model.expect_promises_kept()
    for (process, points) in suspended {
      process.signal(:cont)
      model.join(process, points)
      model.expect_promises_kept()
    }

    expect run_command("db show 1").stdout == story_1_with(model.score)
  })
}

// Runs part of a test while the store is locked as a query or a backup locks it.
fn with_shared_lock(scene: fn()) {
  scenarios.main_host()
    .run_function(
      () => {
        pages = io.open("db/pages")
        pages.lock(shared: true)
        scene()
        pages.unlock()
      } catch cause {
        panic("{cause}")
      }
    )
}

test "queries run beside a long one, but not past a vote that's waiting for it" with scenarios {
  with_store(() => {
    var waiting = List<scenarios.HostProcess>()
    with_shared_lock(() => {
      expect arrive("show 1").exit_code() == 0
      waiting = [arrive("vote 1 1"), arrive("show 1")]
      scenarios.wait(30s)
      expect waiting.all(process => process.exit_code() is none)
    })

    for process in waiting { expect process.wait_for_exit(handover_time) == 0 }
    expect waiting[0].stderr() == "stories: still waiting for a turn at db/pages\n"
    expect waiting[1].stdout() == story_1_with(501)
  })
}

test "a vote that's suspended as it waits doesn't stop the front page" with scenarios {
  with_busy_store(() => {
    vote = arrive("vote 1 1")
    vote.signal(:stop)
    top = arrive("top -n 1")
    expect top.wait_for_exit(10s) == 0 and top.stdout() == story_1_with(500)

    vote.signal(:cont)
    expect vote.wait_for_exit(1m) == 0
    expect run_command("db show 1").stdout == story_1_with(501)
  })
}

test "a query waits its turn, and reads a journal, without permission to write" with scenarios {
  with_store(() => {
    leave_in_journal("db vote 1 1")
    show = scenarios.main_host()
      .run_function(
        () => {
          pages = io.open_to_write("db/pages")
          pages.lock()
          for name in ["pages", "journal"] { file_details.chmod("db/{name}", 0o444) }
          file_details.chmod("db", 0o555)
          waiting = arrive("show 1")
          expect waiting.wait_for_exit(7s) is none
          pages.unlock()
          waiting
        } catch cause {
          panic("{cause}")
        }
      )

    expect show.wait_for_exit(handover_time) == 0 and show.stdout() == story_1_with(501)
    expect run_command("db vote 1 1").exit_code == 3
  })
}

test "readers that keep overlapping don't keep a writer out"
    with Fs, Disk, FileInfo, FileControl = FakeDisk.new() {
  start_with_two_pages()
  start = Clock.monotonic()
  finished = tasks.map_index(3, task => {
    _ = tasks.sleep(20ms * task)
    if task < 2 {
      for _ in 0..50 {
        _reader = pager.open("db", :reading)
        _ = tasks.sleep(40ms)
      }
    } else {
      expect add_one_and_append(30) is none
    }

    Clock.monotonic() - start
  })

  expect finished[2] < 500ms and finished[0] >= 2s
}
