// Helpers that several modules' tests share.
import ./story { Number, Story, Window }

pub fn second(count: Int) -> Moment { Moment.from_seconds(count) }

pub fn story_at(number: Number, seconds: Int, score: Int) -> Story {
  Story { number, published: second(seconds), score }
}

pub fn seconds_window(from: Int, before: Int) -> Window {
  Window { from: second(from), before: second(before) }
}
