// How times, stories and changes are written.
import time
import ./store { Change }
import ./story { Number, Story, Visibility }

// An RFC 3339 timestamp, or a count of seconds since 1970.
pub data Time { moment: Moment }

pub Time is Shown {
  fn text(self) -> Text { "{time.Timestamp.of(@moment)}" }
}

pub Time is FromText {
  misfit = "must be a time such as 2027-01-07T09:00:00Z, or seconds since 1970"

  fn read(text: Str) -> Time? {
    moment = match text.to_int() {
      some(seconds) => try Moment.checked_from_seconds(seconds)
      none => try time.parse(text)
    }

    // RFC 3339 only has the years 0 to 9999, and a time that's stored has to print as itself.
    if time.Timestamp.of(moment).moment() == moment { Time { moment } } else { none }
  }
}

pub fn story_line(story: Story, visibility: Visibility) -> Text {
  mark = if visibility is :hidden { " hidden" } else { "" }
  "{story.number} {Time { moment: story.published }} {story.score}{mark}"
}

pub table Mistake | message: Str {
  unknown_form    | "expected add NUMBER TIME SCORE, put NUMBER TIME SCORE, score NUMBER SCORE, vote NUMBER POINTS, hide NUMBER, unhide NUMBER or remove NUMBER"
  bad_number      | "a story's number has to be a whole number from 0 to 2^63 - 1"
  bad_time        | "expected a time such as 2027-01-07T09:00:00Z, or seconds since 1970"
  bad_score       | "a score or a vote has to be a whole number that fits in 64 bits"
}

// Reads one line of a batch, which is written as the same command is.
pub fn parse_change(line: [u8]) -> Change {
  text = line.utf8() else fail Mistake.unknown_form
  match text.words().list() {
    ["add", number, published, score] => :add(parse_story(number, published, score))
    ["put", number, published, score] => :put(parse_story(number, published, score))
    ["score", number, score] => :set_score(parse_number(number), parse_score(score))
    ["vote", number, points] => :vote(parse_number(number), parse_score(points))
    ["hide", number] => :hide(parse_number(number))
    ["unhide", number] => :unhide(parse_number(number))
    ["remove", number] => :remove(parse_number(number))
    else => fail Mistake.unknown_form
  }
}

fn parse_story(number: Str, published: Str, score: Str) -> Story {
  Story {
    number: parse_number(number),
    published: Time.read(published)?.moment else fail Mistake.bad_time,
    score: parse_score(score),
  }
}

fn parse_number(word: Str) -> Number {
  whole = word.to_int() else fail Mistake.bad_number
  Number.of(whole) else fail Mistake.bad_number
}

fn parse_score(word: Str) -> Int { word.to_int() else fail Mistake.bad_score }
