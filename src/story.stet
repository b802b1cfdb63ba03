// Stories, and the two orders that the tree keeps them in: by rank and by publication.

pub type Number = Int where it >= 0

pub data Story { number: Number, published: Moment, score: Int }

// Whether a moderator has taken a story off the front page.
pub type Visibility = visible | hidden

// Returns whether this story comes before the other on a front page.
pub fn Story.outranks(self, other: Story) -> Bool {
  claim if @score != other.score { result == (@score > other.score) }
  claim if @score == other.score { result == (@number < other.number) }

  @score > other.score or (@score == other.score and @number < other.number)
}

// Any set of stories has just one ranking, whatever order they're compared in.
pub proof fn ranking_is_a_total_order(a: Story, b: Story, c: Story) {
  claim not (a.outranks(b) and b.outranks(a))
  claim if a.number != b.number { a.outranks(b) or b.outranks(a) }
  claim if a.outranks(b) and b.outranks(c) { a.outranks(c) }
}

// Raising a story's score never puts it behind one that it was ahead of.
pub proof fn a_higher_score_never_hurts(story: Story, rival: Story, score: Int) {
  require score >= story.score

  claim if story.outranks(rival) { Story { ..story, score }.outranks(rival) }
}

// A story's place in publication order, which no vote changes. The number is part of it so that
// the tree can divide any count of stories that were published at the same instant.
pub data Key { published: Moment, number: Number }

pub fn Story.key(self) -> Key { Key { published: @published, number: @number } }

pub fn Key.is_before(self, other: Key) -> Bool {
  claim result == ((@published, @number) < (other.published, other.number))

  @published < other.published or (@published == other.published and @number < other.number)
}

// Returns whether the key is in the stretch of time that starts at `low`, and ends before `high`.
pub fn Key.is_between(self, low: Key, high: Key?) -> Bool {
  not @is_before(low) and (if high is some(end) { @is_before(end) } else { true })
}

// A span of publication times, which includes `from` and excludes `before`. Either end may be open.
pub data Window { from: Moment? = none, before: Moment? = none }

pub fn Window.has(self, time: Moment) -> Bool {
  claim result
    == ((if @from is some(from) { from <= time }) and (if @before is some(end) { time < end }))

  not @starts_after(time) and not @ends_by(time)
}

// Returns whether the window might have a story whose key is at least `low` and is before `high`.
pub fn Window.meets(self, low: Key, high: Key?) -> Bool {
  // A query never skips a branch that could hold one of its stories.
  claim every key: Key {
    is_in_branch = not key.is_before(low) and (if high is some(end) { key.is_before(end) })
    if is_in_branch and @has(key.published) { result }
  }

  not @ends_by(low.published) and not (high is some(end) and @starts_after(end.published))
}

fn Window.starts_after(self, time: Moment) -> Bool { @from is some(from) and time < from }

fn Window.ends_by(self, time: Moment) -> Bool { @before is some(before) and before <= time }
