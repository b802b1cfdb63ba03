// How `apply` reads a batch: its lines, their endings, and a sender that's cut off.
import server/scenarios { CommandResult, read_file_bytes, run_command, start_command, write_file }
import ./helpers { seconds_window, sort_whole_window, story_at }
import ./main { failure, listed, stored_pages, succeed, with_no_store, with_store }
import ./notation
import ./story { Story }

test "a batch is made in order" with scenarios {
  with_store(() => {
    batch = "add 6 2027-03-01T08:50:00Z 0\r\nvote 6 30\n\nscore 1 10\nvote 6 30\n"
    expect run_command("db apply", input: batch) == CommandResult {}
    expect run_command("db apply", input: "") == CommandResult {}
    expect listed("") == "2 6 3 1 4 5"
  })
}

test "a batch with a bad line names it, and changes nothing" with scenarios {
  with_store(() => {
    expect run_command("db apply", input: "vote 5 99\n\nvote 9 1\n")
      == failure(1, "line 3: there's no story 9")
    expect run_command("db apply", input: "vote 5 99\nvote 5 many\n")
      == failure(2, "line 2: a score or a vote has to be a whole number that fits in 64 bits")
    expect listed("") == "1 2 3 4 5"
  })
}

test "a badly written line is reported before the sender has finished" with scenarios {
  with_store(() => {
    process = start_command("db apply")
    process.type_text("vote 5 many\nvote 5")
    expect process.wait_for_exit(1m) == 2
    expect process.stderr().starts_with("stories: line 1: a score or a vote")
  })
}

test "a byte-order mark is skipped, but only at the start of a batch" with scenarios {
  with_store(() => {
    expect run_command("db apply", input: "\u{feff}vote 5 1\n") == CommandResult {}
    expect run_command("db apply", input: "\u{feff}\r\n") == CommandResult {}
    message = notation.Mistake.unknown_form.message
    expect run_command("db apply", input: "\n\u{feff}vote 4 9\n") == failure(2, "line 2: {message}")
    expect listed("") == "1 2 3 5 4"
  })
}

fn cut_off_at(line_number: Int) -> CommandResult {
  failure(2, "line {line_number}: it has no line ending, so the batch may have been cut off")
}

test "a batch that's cut off in a line is refused, and can be sent again" with scenarios {
  with_no_store(() => {
    succeed("db init")
    adds = "add 1 2027-01-07T08:00:00Z 40\n\nadd 2 2027-01-07T08:30:00Z 50\r\n"
    expect run_command("db apply", input: adds) == CommandResult {}

    before = stored_pages()
    expect run_command("db apply", input: "vote 2 5\nvote 1 12") == cut_off_at(2)
    expect run_command("db apply", input: "vote 9 1\n\nvote 1 120\r") == cut_off_at(3)
    expect run_command("db apply", input: "vote 2 5\nadd 3 2027-01-0") == cut_off_at(2)
    expect run_command("db apply", input: "vote 2 5\n  ") == cut_off_at(2)
    expect stored_pages() == before

    expect run_command("db apply", input: "vote 1 120\n") == CommandResult {}
    expect run_command("db top").stdout == "1 2027-01-07T08:00:00Z 160\n2 2027-01-07T08:30:00Z 50\n"
  })
}

test "a missing line ending is reported whatever else is wrong with its line" with scenarios {
  with_store(() => {
    for unfinished in ["vote 5 1", "vote 9 1", "vote 5 many", "\r", "\u{feff}"] {
      expect run_command("db apply", input: unfinished) == cut_off_at(1)
    }

    expect run_command("db apply", input: "é".bytes[..1]) == cut_off_at(1)
    expect run_command("db apply", input: "vote 5 many\nvote 5 1")
      == failure(2, "line 1: a score or a vote has to be a whole number that fits in 64 bits")

    // The batch is never tried, so it isn't noticed that there's no store.
    expect run_command("other apply", input: "vote 5 1") == cut_off_at(1)
  })
}

// The lines of a generated batch, for a store that has just story 1.
type Action = add(score: i16) | score(i16) | vote(i16) | blank
data SentLine { action: Action, is_padded: Bool, has_carriage_return: Bool }
type SentLines = List<SentLine> where it.size <= 4

// Returns the line's text, and makes its change to the model.
fn SentLine.send(self, edit stories: List<Story>) -> Text {
  words = match @action {
    :add(score) => {
      stories.push(story_at(stories.size + 1, 0, score))
      "add {stories.size} 0 {score}"
    }
    :score(score) => {
      stories[0].score = score
      "score 1 {score}"
    }
    :vote(points) => {
      stories[0].score += points
      "vote 1 {points}"
    }
    :blank => ""
  }

  padding = if @is_padded { " " } else { "" }
  ending = if @has_carriage_return { "\r\n" } else { "\n" }
  "{padding}{words}{padding}{ending}"
}

type PieceSize = Int where 1 <= it <= 100

// Runs `apply` for a sender that writes a few bytes at a time, and then goes away.
fn apply_in_pieces(input: [u8], piece_size: PieceSize) -> CommandResult {
  process = start_command("db apply")
  for piece in input.chunks(piece_size) {
    process.type_bytes(piece)
    scenarios.wait(1ms)
  }

  process.close_input()
  exit_code = process.wait_for_exit(1m) else panic("apply didn't end")
  CommandResult { exit_code, stdout: process.stdout(), stderr: process.stderr() }
}

test "wherever a batch is cut off, just its whole lines are made, or nothing changes" (
  lines: SentLines,
  piece_size: PieceSize,
) with scenarios {
  set_time_limit(120s)
  with_no_store(() => {
    succeed("db init")
    succeed("db add 1 0 40")
    before = stored_pages()

    var stories: List<Story> = [story_at(1, 0, 40)], sent = ""
    for at, line in lines {
      line_start = sent.size
      sent.add(line.send(edit stories))
      for cut in line_start + 1..sent.size {
        expect apply_in_pieces(sent.bytes[..cut], piece_size) == cut_off_at(at + 1)
        expect stored_pages() == before and read_file_bytes("db/journal") is none
      }

      expect apply_in_pieces(sent, piece_size) == CommandResult {}
      ranked = sort_whole_window(stories, seconds_window(0, 1), stories.size)
      listing = ranked.map(story => "{notation.story_line(story, :visible)}\n").join("")
      expect run_command("db top").stdout == listing
      write_file("db/pages", before)
    }
  })
}
