// What each command does and prints. These tests run the real main on a simulated machine, whose
// clock starts on 2027-03-01 at 09:00. Other files' tests do so too, with the helpers here.
import server/scenarios { CommandResult, read_file_bytes, run_command, start_command }

pub fn with_no_store(scene: fn()) { scenarios.run(main, autostart: false, scene) }

// Runs a test on a store whose pages hold three stories, so that these five need two levels.
pub fn with_store(scene: fn()) {
  with_no_store(() => {
    succeed("db init --per-page 3")
    succeed("db add 1 2027-02-20T12:00:00Z 500")
    succeed("db add 2 2027-02-28T12:00:00Z 90")
    succeed("db add 3 2027-03-01T07:00:00Z 40")
    succeed("db add 4 2027-03-01T08:30:00Z 7")
    succeed("db add 5 2027-03-01T08:45:00Z 7")
    scene()
  })
}

// Runs a test on four levels of pages, with some spare ones. Story N has the score 100 - N.
pub fn with_deep_store(scene: fn()) {
  with_no_store(() => {
    succeed("db init --per-page 3")
    for numbers in [List.filled_by(8, at => at + 1), List.filled_by(12, at => at + 9)] {
      batch = numbers.map(number => "add {number} {number} {100 - number}\n").join("")
      expect run_command("db apply", input: batch) == CommandResult {}
    }

    summary = run_command("db check").stdout
    expect summary.contains("levels: 4") and not summary.contains("spare pages: 0")
    scene()
  })
}

// `check` only succeeds if every story and every page is held just once.
pub const whole_state: List<Text> = ["db top -n 100", "db check"]

pub const with_hidden: List<Text> = whole_state + ["db top --hidden -n 100"]

pub fn succeed(command: Str) { expect run_command(command) == CommandResult {} }

pub fn failure(exit_code: Int, message: Str) -> CommandResult {
  CommandResult { exit_code, stderr: "stories: {message}\n" }
}

pub fn stored_pages() -> List<u8> {
  read_file_bytes("db/pages") else panic("the store has no pages")
}

// Returns the numbers of the stories that `top` lists.
pub fn listed(options: Str) -> Text {
  outcome = run_command("db top {options}")
  expect outcome.exit_code == 0
  outcome.stdout.lines().map(line => line.cut(' ').0).join(" ")
}

test "queries print their stories, and the pages that they read" with scenarios {
  with_store(() => {
    expect run_command("db top -n 2") == CommandResult {
      stdout: "1 2027-02-20T12:00:00Z 500\n2 2027-02-28T12:00:00Z 90\n",
      stderr: "pages read: 2\n",
    }

    expect run_command("db top -n 0") == CommandResult { stderr: "pages read: 1\n" }
    expect run_command("db show 5")
      == CommandResult { stdout: "5 2027-03-01T08:45:00Z 7\n", stderr: "pages read: 4\n" }
  })
}

test "a window is the last hour, day or any other span" with scenarios {
  with_store(() => {
    succeed("db add 6 2027-03-02T00:00:00Z 1000")
    expect listed("") == "6 1 2 3 4 5"
    expect listed("--last 1h") == "4 5"
    expect listed("--last 1d") == "2 3 4 5"
    expect listed("--last 2w") == "1 2 3 4 5"
    expect listed("--last 90m --before 2027-03-01T08:30:00Z") == "3"
    expect listed("--from 2027-03-01T08:30:00Z") == "6 4 5"
    expect listed("--from 0 --before 2027-02-28T12:00:00Z") == "1"
    expect listed("--from 0 --before 0") == ""
  })
}

test "times are kept to the microsecond in any zone, and scores have 64 bits" with scenarios {
  with_no_store(() => {
    succeed("db init --per-page 3")
    batch = """
      \u{feff}add 1 2027-01-07T07:30:00Z 9223372036854775807
      add 2 2027-01-07T10:00:00+01:30 20
      add 3 2027-01-07T08:59:59.9999999Z 20
      add 4 2027-01-07T09:00:00Z 99
      add 5 2027-01-07T07:29:59Z 50
      add 6 1799308800 -9223372036854775808
      add 7 2027-01-07T08:10:00Z 70
      hide 7

      """
    expect run_command("db apply", input: batch) == CommandResult {}
    expect run_command("db vote 1 1") == failure(1, "story 1's score wouldn't fit in 64 bits")

    end = "--before 2027-01-07T09:00:00Z"
    expect run_command("db top --last 90m {end}").stdout == """
      1 2027-01-07T07:30:00Z 9223372036854775807
      2 2027-01-07T08:30:00Z 20
      3 2027-01-07T08:59:59.999999Z 20
      6 2027-01-07T08:00:00Z -9223372036854775808

      """
    expect listed("--from 2027-01-07T09:00:00Z {end}") == ""
    backward = run_command("db top --from 2027-01-07T09:00:01Z {end}")
    expect backward.exit_code == 2 and backward.stdout == ""
    expect backward.stderr.contains("--from is later than --before")
    expect run_command("db check").stdout
      == "stories: 7\nlevels: 2\ntree pages: 3\nindex pages: 3\nspare pages: 0\nhidden stories: 1\n"
  })
}

test "the last hour includes this instant, and the one an hour ago" {
  now = Moment.from_seconds(5000)
  window = Top { last: 1h, from: none, before: none, hidden: false }.window(now)
  expect window.has(now) and window.has(now - 1h)
  expect not window.has(now + 1us) and not window.has(now - 1h - 1us)
}

test "the folder can be named in other ways" with scenarios {
  folder = each("db/", "./db", "db/.", "db/../db")
  with_store(() => {
    succeed("{folder} vote 5 1")
    expect run_command("{folder} show 5").stdout == "5 2027-03-01T08:45:00Z 8\n"
  })
}

test "votes and scores change the ranking" with scenarios {
  with_store(() => {
    succeed("db vote 5 1")
    expect listed("") == "1 2 3 5 4"
    succeed("db score 4 501")
    succeed("db vote 1 -600")
    expect listed("") == "4 2 3 5 1"
    expect run_command("db show 1").stdout == "1 2027-02-20T12:00:00Z -100\n"
  })
}

test "a change that can't be made is refused" with scenarios {
  with_store(() => {
    expect run_command("db add 3 0 0") == failure(1, "story 3 has already been added")
    expect run_command("db vote 9 1") == failure(1, "there's no story 9")
    expect run_command("db show 9") == failure(1, "there's no story 9")
    expect run_command("db vote 1 9223372036854775807")
      == failure(1, "story 1's score wouldn't fit in 64 bits")
    expect run_command("db init") == failure(1, "db already has a store")
    expect run_command("other top") == failure(2, "other has no store: run init first")
    expect listed("") == "1 2 3 4 5"
  })
}

test "a hidden story takes votes, and comes back where its present score puts it" with scenarios {
  with_store(() => {
    for command in ["hide 1", "hide 1", "hide 4", "unhide 2", "vote 1 -450", "score 4 999"] {
      succeed("db {command}")
    }

    expect run_command("db add 1 0 0") == failure(1, "story 1 has already been added")
    expect listed("") == "2 3 5" and listed("-n 2") == "2 3"
    expect listed("--hidden -n 1") == "4" and listed("--hidden --last 1h") == "4"
    expect run_command("db top --hidden") == CommandResult {
      stdout: "4 2027-03-01T08:30:00Z 999 hidden\n1 2027-02-20T12:00:00Z 50 hidden\n",
      stderr: "pages read: 2\n",
    }

    expect run_command("db check").stdout
      == "stories: 5\nlevels: 1\ntree pages: 2\nindex pages: 1\nspare pages: 1\nhidden stories: 2\n"

    succeed("db unhide 1")
    expect listed("") == "2 1 3 5" and listed("--hidden") == "4"
    expect run_command("db show 1").stdout == "1 2027-02-20T12:00:00Z 50\n"
  })
}

test "batches hide, bring back and remove stories, whole or not at all" with scenarios {
  with_no_store(() => {
    succeed("db init")
    first = """
      add 1 2027-01-07T08:00:00Z 40
      add 2 2027-01-07T08:10:00Z 90
      add 3 2027-01-07T08:20:00Z 50
      add 4 2027-01-07T08:30:00Z 70
      add 5 2027-01-07T08:40:00Z 10
      add 6 2027-01-07T08:50:00Z 5
      hide 2
      hide 2
      hide 4
      hide 6
      vote 2 -40
      score 6 99
      unhide 1

      """
    expect run_command("db apply", input: first) == CommandResult {}
    expect run_command("db apply", input: "remove 3\nunhide 4\nadd 2 2027-01-07T09:00:00Z 1\n")
      == failure(1, "line 3: story 2 has already been added")
    expect run_command("db top -n 2").stdout
      == "3 2027-01-07T08:20:00Z 50\n1 2027-01-07T08:00:00Z 40\n"
    window = "--from 2027-01-07T08:10:00Z --before 2027-01-07T08:50:00Z"
    expect run_command("db top --hidden {window}").stdout
      == "4 2027-01-07T08:30:00Z 70 hidden\n2 2027-01-07T08:10:00Z 50 hidden\n"
    expect run_command("db show 6").stdout == "6 2027-01-07T08:50:00Z 99 hidden\n"

    last = "unhide 2\nremove 4\nadd 4 2027-01-07T07:00:00Z 45\nremove 5\n"
    expect run_command("db apply", input: last) == CommandResult {}
    expect run_command("db top").stdout == """
      2 2027-01-07T08:10:00Z 50
      3 2027-01-07T08:20:00Z 50
      4 2027-01-07T07:00:00Z 45
      1 2027-01-07T08:00:00Z 40

      """
  })
}

test "put adds a story or replaces its time and score, in order with other lines" with scenarios {
  with_no_store(() => {
    succeed("db init")
    first = """
      add 1 2027-01-07T08:00:00Z 40
      add 2 2027-01-07T08:10:00Z 90
      vote 1 5
      put 1 2027-01-07T08:00:00Z 42
      put 4 2027-01-07T09:30:00Z 7
      put 4 2027-01-07T08:15:00Z 52
      put 3 2027-01-07T08:20:00Z 50
      vote 3 2

      """
    expect run_command("db apply", input: first) == CommandResult {}
    succeed("db put 2 2027-01-06T23:00:00Z 60")

    raise = "put 1 2027-01-07T08:30:00Z 999\n"
    twice = "put 5 2027-01-07T08:40:00Z 1\nadd 5 2027-01-07T08:40:00Z 1\n"
    expect run_command("db apply", input: raise + twice)
      == failure(1, "line 3: story 5 has already been added")
    expect run_command("db apply", input: raise + "put 2 70\n")
      == failure(2, "line 2: {notation.Mistake.unknown_form.message}")
    expect run_command("db top --from 2027-01-07T08:00:00Z --before 2027-01-07T09:00:00Z").stdout
      == "3 2027-01-07T08:20:00Z 52\n4 2027-01-07T08:15:00Z 52\n1 2027-01-07T08:00:00Z 42\n"

    last = """
      remove 3
      put 3 1799312400 -4
      put 1 2027-01-07T08:00:00Z 42
      put 4 2027-01-07T10:00:00Z 52

      """
    expect run_command("db apply", input: last) == CommandResult {}
    expect run_command("db top").stdout == """
      2 2027-01-06T23:00:00Z 60
      4 2027-01-07T10:00:00Z 52
      1 2027-01-07T08:00:00Z 42
      3 2027-01-07T09:00:00Z -4

      """
  })
}

test "a put of a new story succeeds, and so does the same one again" with scenarios {
  with_store(() => {
    for _ in 0..2 {
      succeed("db put 6 2027-03-01T08:50:00Z -3")
      expect listed("--last 1h") == "4 5 6"
    }
  })
}

test "a hidden story takes a put's time and score, and stays hidden" with scenarios {
  time = each("2027-02-20T12:00:00Z", "2027-03-01T08:55:00Z")
  with_store(() => {
    succeed("db hide 1")
    succeed("db put 1 {time} 50")
    expect listed("") == "2 3 4 5"
    expect run_command("db top --hidden").stdout == "1 {time} 50 hidden\n"
    succeed("db unhide 1")
    expect listed("") == "2 1 3 4 5"
  })
}

test "put leaves a hidden story hidden, and adds a removed one again" with scenarios {
  with_no_store(() => {
    succeed("db init")
    batch = """
      add 1 2027-01-07T08:00:00Z 40
      add 2 2027-01-07T08:10:00Z 90
      add 3 2027-01-07T08:20:00Z 50
      hide 2
      hide 3
      remove 3
      put 2 2027-01-07T08:15:00Z 95
      put 3 2027-01-07T08:25:00Z 41

      """
    expect run_command("db apply", input: batch) == CommandResult {}
    expect run_command("db vote 9 1") == failure(1, "there's no story 9")
    succeed("db vote 1 1")
    expect run_command("db top").stdout == "1 2027-01-07T08:00:00Z 41\n3 2027-01-07T08:25:00Z 41\n"
    expect run_command("db top --hidden").stdout == "2 2027-01-07T08:15:00Z 95 hidden\n"
  })
}

test "the help, and the message for a line of unknown form, name every change" with scenarios {
  with_store(() => {
    help = run_command("--help").stdout
    message = run_command("db apply", input: "delete 1\n").stderr
    for name in ["add", "put", "score", "vote", "hide", "unhide", "remove"] {
      expect help.contains(" {name} ") and message.contains(" {name} NUMBER")
    }

    expect run_command("db top --help").stdout.contains("--hidden")
  })
}

test "a removed story is unknown, and its number can be added again" with scenarios {
  is_hidden = each(false, true)
  with_store(() => {
    if is_hidden { succeed("db hide 2") }
    succeed("db remove 2")
    expect listed("") == "1 3 4 5"
    for command in ["show 2", "vote 2 1", "score 2 1", "hide 2", "unhide 2", "remove 2"] {
      expect run_command("db {command}") == failure(1, "there's no story 2")
    }

    succeed("db add 2 0 1")
    expect listed("") == "1 3 4 5 2" and listed("--hidden") == ""
  })
}

test "a batch can correct a publication time" with scenarios {
  with_store(() => {
    batch = "remove 1\nadd 1 2027-03-01T08:55:00Z 500\n"
    expect run_command("db apply", input: batch) == CommandResult {}
    expect listed("--last 1h") == "1 4 5" and listed("--before 2027-02-28T00:00:00Z") == ""
  })
}

test "a store still works after every story is removed" with scenarios {
  with_store(() => {
    for number in 1..=5 { succeed("db remove {number}") }
    expect listed("") == ""
    expect run_command("db check").stdout
      == "stories: 0\nlevels: 0\ntree pages: 0\nindex pages: 0\nspare pages: 3\nhidden stories: 0\n"
    succeed("db add 3 0 0")
    expect listed("") == "3"
  })
}

test "a wrong command line exits with 2" with scenarios {
  with_store(() => {
    for command in [
      "db add -1 0 0",
      "db add 9 yesterday 0",
      "db put -1 0 0",
      "db put 1 yesterday 0",
      "db put 1 0 1.5",
      "db put 1 0",
      "db top --last 0s",
      "db top --last 1h --from 0",
      "db top --from 5 --before 4",
      "db top -n -1",
      "new init --per-page 2",
    ] {
      expect run_command(command).exit_code == 2
    }

    expect run_command("--help").stdout.contains("usage")
  })
}

test "check describes a sound store" with scenarios {
  with_store(() => {
    expect run_command("db check") == CommandResult {
      stdout: "stories: 5\nlevels: 2\ntree pages: 2\nindex pages: 1\nspare pages: 0\nhidden stories: 0\n",
    }
  })
}

test "a reader that goes away ends the tool with 141" with scenarios {
  with_store(() => {
    process = start_command("db top")
    process.close_output()
    expect process.wait_for_exit(1m) == 141
  })
}
