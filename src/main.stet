// stories DIR COMMAND
//
// Drives the store in the folder DIR. README.md lists the commands and the exit codes.
import cli
import io
import streams
import system
import ./audit
import ./journal
import ./node { Capacity }
import ./notation { Time }
import ./page
import ./pager
import ./store { Answer, Change }
import ./story { Number, Story, Visibility, Window }

// Keeps stories in a folder, and lists the highest-scoring ones from any span of time.
data Options { folder: cli.File, command: Command }

type Command =
  | init(Init)  // create an empty store
  | add(number: Number, time: Time, score: Int)  // add a story
  | put(number: Number, time: Time, score: Int)  // add a story, or replace its time and score
  | score(number: Number, score: Int)  // set a story's score
  | vote(number: Number, points: Int)  // add points to a story's score, or take them off
  | hide(number: Number)  // take a story off the front page
  | unhide(number: Number)  // bring a hidden story back
  | remove(number: Number)  // forget a story, hidden or not
  | apply  // make the changes on standard input, one to a line, or none of them
  | top(Top)  // list the best stories of a window
  | show(number: Number)  // print one story
  | check  // read the whole store, and test its rules

data Init {
  per_page: Capacity = node.max_stories,  // how many stories a page holds
}

type Span = Duration where it > 0s, "must be more than 0s"

data Top {
  limit: Size = 10,  // how many stories to list
  last: Span?,       // the length of the window, such as 1h or 7d, up to now or --before
  from: Time?,       // the start of the window, which is included
  before: Time?,     // the end of the window, which is left out
  hidden: Bool,      // list the hidden stories, and no others
}
  where last is none or from is none, "--last can't be used with --from",
    not (from is some(start) and before is some(end) and end.moment < start.moment),
    "--from is later than --before"

Options is cli.Cli { folder as "DIR", command as "COMMAND" }
Init is cli.Cli { per_page as "--per-page N" }

Top is cli.Cli {
  limit as "-n --limit N"
  last as "--last SPAN"
  from as "--from TIME"
  before as "--before TIME"
}

table Exit    | code: u8 {
  refused     | 1
  bad_input   | 2
  disk_error  | 3
  damaged     | 4
  unconfirmed | 5
}

data BadLine { line_number: Int, exit: Exit, message: Text }

const byte_order_mark = "\u{feff}"

fn Top.window(self, now: Moment) -> Window {
  span = @last else return Window { from: @from?.moment, before: @before?.moment }
  match @before {
    some(end) => Window { from: end.moment - span, before: end.moment }
    none => Window { from: now - span, before: now + 1us }  // This instant is in the last hour.
  }
}

fn Top.visibility(self) -> Visibility {
  if @hidden { :hidden } else { :visible }
}

fn run(folder: Path, command: Command) {
  // Another store may take the folder's name at any time, so the name is only looked up once.
  // `open_or_create` counts as a call of `open_to_edit`.
  claim io.Folder.open_to_read.calls.size + io.Folder.open_to_edit.calls.size <= 1

  match command {
    :init(init) => store.create(folder, init.per_page)
    :add(number, time, score) => {
      apply(folder, [:add(Story { number, published: time.moment, score })])
    }
    :put(number, time, score) => {
      apply(folder, [:put(Story { number, published: time.moment, score })])
    }
    :score(number, score) => apply(folder, [:set_score(number, score)])
    :vote(number, points) => apply(folder, [:vote(number, points)])
    :hide(number) => apply(folder, [:hide(number)])
    :unhide(number) => apply(folder, [:unhide(number)])
    :remove(number) => apply(folder, [:remove(number)])
    :apply => apply_batch(folder)
    :top(top) =>
      print_answer(store.top(folder, top.window(Clock.now()), top.limit, top.visibility()))
    :show(number) => print_answer(store.look_up(folder, number))
    :check => print_summary(store.check(folder))
  }
}

// A change that was saved counts as a success, or its caller might repeat a vote.
fn apply(folder: Path, changes: [Change]) {
  if store.apply(folder, changes) is some(cause) {
    io.print_error("stories: the change is saved, but only in the journal so far: {cause}")
  }
}

// Reads all of the input first, so that a slow sender doesn't keep the store locked.
fn apply_batch(folder: Path) {
  var changes = List<Change>(), line_numbers = List<Int>()
  each_whole_line((line_number, line) => {
    if line.trim().is_empty() { return }
    changes.push(notation.parse_change(line) catch mistake {
      fail BadLine { line_number, exit: :bad_input, message: mistake.message }
    })

    line_numbers.push(line_number)
  })

  apply(folder, changes) catch store.Refused(refused) {
    message = explain(refused.reason)
    fail BadLine { line_number: line_numbers[refused.position], exit: :refused, message }
  }
}

// Passes on each line of standard input with its number, and fails at one that has no ending.
// A pipe ends the same way whether its sender finished or died, so only the ending shows that a
// line is whole.
fn each_whole_line<E>(handle: fn(Int, [u8]) fails E) {
  var lines = streams.LineReader.new(system.no_limit)
  loop {
    has_line = lines.next(() => io.read_stdin_chunk()) catch streams.LineTooLong(_) {
      panic("a line's size has no limit")
    }

    if not has_line { return }
    if not lines.line_with_ending().ends_with("\n") {
      message = "it has no line ending, so the batch may have been cut off"
      fail BadLine { line_number: lines.number, exit: :bad_input, message }
    }

    var line = lines.line()
    if lines.number == 1 { line = line.strip_prefix(byte_order_mark) else line }
    handle(lines.number, line)
  }
}

fn print_answer(answer: Answer) {
  io.with_stdout(add => {
    for story in answer.stories { add("{notation.story_line(story, answer.visibility)}\n") }
  })

  io.print_error("pages read: {answer.pages_read}")
}

fn print_summary(summary: audit.Summary) {
  io.write_stdout("""
    stories: {summary.stories}
    levels: {summary.levels}
    tree pages: {summary.tree_pages}
    index pages: {summary.index_pages}
    spare pages: {summary.spare_pages}
    hidden stories: {summary.hidden_stories}

    """)
}

fn explain(reason: store.Reason) -> Text {
  match reason {
    :already_added(number) => "story {number} has already been added"
    :no_such_story(number) => "there's no story {number}"
    :score_overflows(number) => "story {number}'s score wouldn't fit in 64 bits"
  }
}

fn report(exit: Exit, message: Str) -> u8 {
  io.report(exit.code, "stories: {system.unquoted_line(message)}")
}

fn main() -> u8 {
  options = cli.read<Options>("stories") catch e { return cli.report(e) }
  run(options.folder.path(), options.command) catch failure {
    return match failure {
      BadLine(bad) => report(bad.exit, "line {bad.line_number}: {bad.message}")
      store.Refused(refused) => report(:refused, explain(refused.reason))
      store.Reason(reason) => report(:refused, explain(reason))
      pager.Refusal(:store_exists) => report(:refused, "{options.folder} already has a store")
      pager.Refusal(:no_store) =>
        report(:bad_input, "{options.folder} has no store: run init first")
      pager.Refusal(:unknown_format(version)) => {
        report(:bad_input, "the store has format {version}, which this version can't read")
      }
      io.Error(cause) => report(:disk_error, "{cause}")
      page.Damaged(damaged) => {
        report(:damaged, "page {damaged.page} is damaged: {damaged.problem.message}")
      }
      journal.JournalError(error) => report(:damaged, error.message)
      audit.Disagreement(about) => {
        report(:damaged, "the index and the tree disagree about story {about.number}")
      }
      journal.Unconfirmed(unconfirmed) => {
        report(
          :unconfirmed,
          "the change was made, but a power cut may undo it: {unconfirmed.cause}",
        )
      }
    }
  }

  0
}

// Every file is reached through the folder that `run` opened, and never by a path.
claim never uses files except [
  io.Folder.open_to_read,
  io.Folder.open_to_edit,
  io.Folder.open_or_create,
  io.Folder.lock,
  io.Folder.exists,
  io.Folder.save,
  io.Folder.save_new,
  io.Folder.remove,
  io.Folder.open,
  io.Folder.open_to_write,
  io.File.lock,
  io.File.size,
  io.File.read_exact,
  io.File.write_at,
  io.File.resize,
  io.File.sync,
  Disk.lock,
  Disk.is_locked,
]
