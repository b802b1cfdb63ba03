// Pages that are damaged, cut off or left out of date by a lost write. damage_commands.tests has
// what the command prints, and audit.tests has the wrong pages that only a bug could write.
import random
import system { FakeDisk }
import ./helpers { page_count_of, page_in, put_page, sort_whole_window, story_at }
import ./history
import ./page { Damaged }
import ./pager
import ./store { Change, Model, Refused, everything, expect_like_the_model, expect_same_tops }
import ./story { Story, Window }

with Fs, Disk, FileInfo, FileControl = FakeDisk.new()

// Each call has to report a damaged page, or else answer as if the store had just these stories.
fn expect_right_or_reported(stories: [Story]) {
  ranking = sort_whole_window(stories, Window {}, stories.size)
  is_sound = (store.check("db").stories == stories.size) catch Damaged(_) { false }
  listed = some(everything()) catch Damaged(_) { none }
  expect listed == ranking or (listed is none and not is_sound)
  for story in stories {
    shown = some(store.look_up("db", story.number).stories) catch Damaged(_) { none }
    expect shown == [story] or (shown is none and not is_sound)
  }
}

// A batch that's empty, is refused or meets damage has to leave every byte as it was.
fn expect_made_or_untouched(changes: [Change]) {
  before = copy Fs.files
  is_made = (store.apply("db", changes) is none) catch Damaged(_) | Refused(_) { false }
  expect (is_made and not changes.is_empty()) or Fs.files == before
  Fs.files = before
}

test "whichever page's write is lost, no answer mixes an old page with new ones" (seed: u32) {
  var rng = random.new(seed)
  versions = history.make(edit rng)
  latest = try versions.last()
  for earlier in versions {
    for number, stale in earlier.images {
      if stale == latest.images[number] { continue }
      Fs.files["db/pages"] = latest.file()
      put_page(edit Fs.files["db/pages"], number, stale)

      // Nothing points to the header, so an old one may lead to the whole of an earlier store.
      expect_right_or_reported(if number == 0 { earlier.stories } else { latest.stories })
      expect_made_or_untouched([])
      expect_made_or_untouched([:vote(rng.below(25), 9)])
      expect_made_or_untouched([:put(story_at(rng.below(30), rng.below(24), rng.below(9)))])
      expect_made_or_untouched([:add(story_at(rng.between(20, 30), rng.below(24), rng.below(9)))])
    }
  }
}

test "a change that finds the header out of date doesn't cut off the newer pages" {
  store.create("db", 3)
  expect store.apply("db", [:add(story_at(0, 0, 0))]) is none
  stale = page_in(Fs.files["db/pages"], 0)
  expect store.apply("db", List.filled_by(9, at => Change.add(story_at(at + 1, at, 0)))) is none
  put_page(edit Fs.files["db/pages"], 0, stale)
  size = Fs.files["db/pages"].size
  expect store.apply("db", [:vote(0, 1)]) fails Damaged { .. }
  expect Fs.files["db/pages"].size == size
}

test "a change finds the header out of date, even if only hidden stories have changed since" {
  store.create("db", 3)
  adds = List.filled_by(7, at => Change.add(story_at(at, at, 0)))
  expect store.apply("db", adds + List.filled_by(6, at => Change.hide(at + 1))) is none
  stale = page_in(Fs.files["db/pages"], 0)
  expect store.apply("db", [:vote(6, 1)]) is none
  put_page(edit Fs.files["db/pages"], 0, stale)
  before = copy Fs.files
  expect store.apply("db", [:vote(0, 1)]) fails Damaged { problem: :out_of_date, .. }
  expect Fs.files == before
}

test "whichever page's write is lost, no hidden or removed story comes back" (seed: u32) {
  var rng = random.new(seed), model = Model {}
  store.create("db", 3)
  adds = List.filled_by(20, at => Change.add(story_at(at, at, rng.below(9))))
  expect_like_the_model(edit model, adds + List.filled_by(10, at => Change.hide(2 * at)))
  earlier = copy Fs.files["db/pages"]
  changes: List<Change> = [:hide(rng.below(20)), :unhide(rng.below(20)), :remove(rng.below(20))]
  expect_like_the_model(edit model, changes)
  latest = copy Fs.files["db/pages"]
  for number in 1..page_count_of(earlier) {
    Fs.files["db/pages"] = latest
    put_page(edit Fs.files["db/pages"], number, page_in(earlier, number))
    expect_same_tops(model, Window {}, 20) catch Damaged(_) {
      expect store.check("db") fails Damaged { .. }
    }
  }
}

fn ends_in_a_spare_page() -> Bool {
  var (reader, _) = pager.open("db", :reading)
  reader.spare_pages().has(reader.page_count - 1)
}

test "whichever page is cut off or damaged, a store that passes check takes changes" (seed: u32) {
  var rng = random.new(seed), count = 0
  store.create("db", 3)
  while count < 60 and not ends_in_a_spare_page() {
    batch = List.filled_by(rng.between(1, 9), at => story_at(count + at, count + at, rng.below(9)))
    expect store.apply("db", batch.map(story => Change.add(story))) is none
    count += batch.size
  }

  whole = copy Fs.files["db/pages"]
  votes = List.filled_by(count, at => Change.vote(at, rng.below(9)))
  for start in 0..whole.size by page.size {
    for is_cut in [true, false] {
      Fs.files["db/pages"] = whole
      at = start + rng.below(page.size)
      if is_cut { Fs.files["db/pages"].truncate(at) } else { Fs.files["db/pages"][at] ^= 1 }
      _ = store.check("db") catch Damaged(_) { continue }
      expect store.apply("db", votes + [Change.add(story_at(count, count, 0))]) is none
      expect store.check("db").stories == count + 1
    }
  }
}
