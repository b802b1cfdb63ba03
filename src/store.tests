// The engine's calls, compared with a plain list of stories. Other files' tests use that model too.
import random
import system { FakeDisk }
import ./helpers { page_count_of, random_stories, seconds_window, sort_whole_window, story_at }
import ./page

with Fs, Disk, FileInfo, FileControl = FakeDisk.new()

pub fn everything() -> List<Story> { top("db", Window {}, 1 << 50).stories }

// The model of a store: a plain list, and the numbers of those that are hidden.
pub data Model { stories: List<Story> = [], hidden: Set<Number> = Set() }

fn Model.position(self, number: Number) -> Int? {
  @stories.find_where(story => story.number == number)
}

fn Model.visibility(self, story: Story) -> Visibility {
  if @hidden.has(story.number) { :hidden } else { :visible }
}

// Returns none if the batch has to be refused.
pub fn after_batch(model: Model, changes: [Change]) -> Model? {
  var after = copy model
  for change in changes {
    match change {
      :add(story) => {
        if after.position(story.number) is not none { return none }
        after.stories.push(story)
      }
      :put(story) => match after.position(story.number) {
        some(at) => after.stories[at] = story
        none => after.stories.push(story)
      }
      :set_score(number, score) => after.stories[try after.position(number)].score = score
      :vote(number, points) => {
        edit story = after.stories[try after.position(number)]
        story.score = try story.score.checked_add(points)
      }
      :hide(number) => {
        _ = try after.position(number)
        after.hidden.add(number)
      }
      :unhide(number) => {
        _ = try after.position(number)
        _ = after.hidden.swap_remove(number)
      }
      :remove(number) => {
        after.stories.remove(try after.position(number))
        _ = after.hidden.swap_remove(number)
      }
    }
  }

  after
}

pub fn expect_same_tops(model: Model, window: Window, limit: Size) {
  for visibility in Visibility.all {
    stories = model.stories.filter(story => model.visibility(story) == visibility)
    answer = top("db", window, limit, visibility)
    expect answer.stories == sort_whole_window(stories, window, limit)
  }
}

pub fn expect_like_the_model(edit model: Model, changes: [Change]) {
  match after_batch(model, changes) {
    some(after) => {
      expect apply("db", changes) is none
      model = after
    }
    none => expect apply("db", changes) fails Refused { .. }
  }

  expect_same_tops(model, Window {}, 1 << 50)
  summary = check("db")
  expect summary.stories == model.stories.size and summary.hidden_stories == model.hidden.size
  expect 1 + summary.tree_pages + summary.index_pages + summary.spare_pages
    == page_count_of(Fs.files["db/pages"])
}

test "any changes, however extreme, do what they do to a plain list" (changes: List<Change>) {
  create("db", 3)
  var model = Model {}
  for change in changes { expect_like_the_model(edit model, [change]) }
}

// Returns a change that the model allows. There are few numbers, so each goes through a lot.
fn allowed_change(edit rng: random.Rng, model: Model) -> Change {
  number = rng.below(70)
  story = story_at(number, rng.below(20), rng.below(5))
  if rng.chance(0.2) { return :put(story) }
  if model.position(number) is none { return :add(story) }
  match rng.below(7) {
    0 => :vote(number, rng.between(-2, 3))
    1 => :set_score(number, rng.between(-20, 20))
    2 => :remove(number)
    3 | 4 => :hide(number)
    else => :unhide(number)
  }
}

test "a long run of votes, puts and moderation answers as a plain list does" (seed: u32) {
  var rng = random.new(seed), model = Model {}
  create("db", rng.between(3, 6))
  for _ in 0..12 {
    var changes = List<Change>(), planned = copy model
    for _ in 0..rng.between(1, 60) {
      change = allowed_change(edit rng, planned)
      planned = after_batch(planned, [change]) else panic("the change is allowed")
      changes.push(change)
    }

    if rng.chance(0.1) { changes.push(:hide(70)) }
    expect_like_the_model(edit model, changes)
    from = rng.below(20)
    expect_same_tops(model, seconds_window(from, from + rng.below(15)), 7)
    for story in rng.sample(model.stories, min(model.stories.size, 3)) {
      expect_shown(story, model.visibility(story))
    }
  }
}

test "a long run of stories and votes answers as a plain list does" (seed: u32) {
  var rng = random.new(seed), model = Model {}
  create("db", rng.between(3, 6))
  for _ in 0..12 {
    var changes = List<Change>(), count = model.stories.size
    for _ in 0..rng.between(1, 60) {
      if count == 0 or rng.chance(0.4) {
        changes.push(:add(story_at(count, count / 4 - rng.below(9), rng.below(5))))
        count += 1
      } else if rng.chance(0.5) {
        changes.push(:vote(rng.below(count), rng.between(-2, 3)))
      } else {
        changes.push(:set_score(rng.below(count), rng.between(-20, 20)))
      }
    }

    if rng.chance(0.1) { changes.push(:vote(count, 1)) }
    expect_like_the_model(edit model, changes)
    from = rng.below(count / 4 + 1)
    window = seconds_window(from, from + rng.below(15))
    expect_same_tops(model, window, 7)
    if rng.choice(model.stories) is some(story) {
      expect look_up("db", story.number).stories == [story]
    }
  }
}

fn expect_shown(story: Story, visibility: Visibility) {
  shown = look_up("db", story.number)
  expect shown.stories == [story] and shown.visibility == visibility
}

test "put gives a story any time and score, and leaves it hidden or not" {
  (count, visibility) = (each(1, 20), each(Visibility.all))
  given = story_at(0, each(-99, 9, 10, 11, 99), each(Int.min_value(), 0, 3, Int.max_value()))
  create("db", 3)
  var model = Model {}
  var changes = List.filled_by(count, at => Change.add(story_at(at, (at + 10) % 20, at % 7)))
  if visibility is :hidden { changes.append(List.filled_by(count, at => Change.hide(at))) }
  expect_like_the_model(edit model, changes)
  expect_like_the_model(edit model, [:put(given)])
  expect_shown(given, visibility)
}

test "a batch of puts that's sent again changes no answer" (seed: u32) {
  var rng = random.new(seed), model = Model {}
  create("db", rng.between(3, 6))
  adds = random_stories(edit rng, 30).map(story => Change.add(story))
  expect_like_the_model(edit model, adds + List.filled_by(10, _ => Change.hide(rng.below(30))))

  // Some of the numbers are new, and some come more than once.
  feed = List.filled_by(rng.between(1, 60), _ => {
    Change.put(story_at(rng.below(45), rng.below(20), rng.below(5)))
  })

  expect_like_the_model(edit model, feed)
  expect apply("db", feed) is none
  expect_same_tops(model, Window {}, 45)
  expect_same_tops(model, seconds_window(5, 15), 7)
  for story in model.stories { expect_shown(story, model.visibility(story)) }
  expect check("db").stories == model.stories.size
}

test "a put that leaves a story as it was changes no byte" {
  create("db", 3)
  feed = List.filled_by(30, at => Change.put(story_at(at, at, at % 7)))
  expect apply("db", feed + [Change.hide(3)]) is none
  before = copy Fs.files
  expect apply("db", feed) is none
  expect Fs.files == before
}

test "a refused batch says which change was refused, and why, and changes no byte" {
  create("db", 3)
  expect apply("db", [:add(story_at(1, 0, Int.max_value() - 1))]) is none
  before = copy Fs.files
  expect apply("db", [:vote(1, 1), :vote(1, 1)]) fails Refused {
    position: 1,
    reason: :score_overflows(1),
  }

  expect apply("db", [:add(story_at(2, 0, 0)), :add(story_at(2, 9, 9))]) fails Refused {
    position: 1,
    reason: :already_added(2),
  }

  expect apply("db", [:set_score(2, 1)]) fails Refused { position: 0, reason: :no_such_story(2) }
  expect look_up("db", 2) fails Reason.no_such_story(2)
  expect Fs.files == before
}

test "a store that keeps adding stories and removing its oldest stops growing" {
  (kept, batch_size) = (60, each(1, 7, 60))
  create("db", 3)
  expect apply("db", List.filled_by(kept, at => Change.add(story_at(at, at, at % 10)))) is none
  var sizes = List<Int>()
  for oldest in 0..1200 by batch_size {
    leaving = List.filled_by(batch_size, at => oldest + at)
    arriving = leaving.map(at => story_at(at + kept, at + kept, at % 10))
    expect apply("db", arriving.map(story => Change.add(story))) is none
    expect apply("db", leaving.map(number => Change.remove(number))) is none
    sizes.push(Fs.files["db/pages"].size)
  }

  expect check("db").stories == kept
  expect sizes.last() == sizes[sizes.size / 2]
}

test "the room of stories that were removed one at a time is used by the very next batch" {
  create("db", 3)
  adds = List.filled_by(100, at => Change.add(story_at(at, at, at % 10)))
  expect apply("db", adds) is none
  size = Fs.files["db/pages"].size
  for number in 0..100 { expect apply("db", [:remove(number)]) is none }
  expect apply("db", adds) is none

  // The page that listed the spare ones has to wait for the commit.
  expect Fs.files["db/pages"].size <= size + page.size
}

test "the pages that a query reports are those that it read from the file" {
  create("db", 3)
  expect apply("db", List.filled_by(100, at => Change.add(story_at(at, at, at % 7)))) is none
  reads_before = Disk.read_at.calls.size
  answer = top("db", seconds_window(20, 60), each(1, 10, 100))
  expect answer.pages_read == Disk.read_at.calls.size - reads_before
}
