// How times and stories are written, on the command line and in output.
import time
import ./story { Story }

// An RFC 3339 timestamp, or a count of seconds since 1970.
pub data Time { moment: Moment }

pub Time is Shown {
  fn text(self) -> Text { "{time.Timestamp.of(@moment)}" }
}

pub Time is FromText {
  misfit = "must be a time such as 2027-01-07T09:00:00Z, or seconds since 1970"

  fn read(text: Str) -> Time? {
    moment = match text.to_int() {
      some(seconds) => try Moment.checked_from_seconds(seconds)
      none => try time.parse(text)
    }

    // RFC 3339 only has the years 0 to 9999, and a time that's stored has to print as itself.
    if time.Timestamp.of(moment).moment() == moment { Time { moment } } else { none }
  }
}

pub fn story_line(story: Story) -> Text {
  "{story.number} {Time { moment: story.published }} {story.score}"
}
