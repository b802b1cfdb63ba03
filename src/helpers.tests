// Helpers that several modules' tests share.
import random
import ./page
import ./story { Number, Story, Window }

pub fn second(count: Int) -> Moment { Moment.from_seconds(count) }

pub fn story_at(number: Number, seconds: Int, score: Int) -> Story {
  Story { number, published: second(seconds), score }
}

pub fn seconds_window(from: Int, before: Int) -> Window {
  Window { from: second(from), before: second(before) }
}

pub fn page_in(file: [u8], number: Int) -> List<u8> { copy file[number * page.size..][..page.size] }

pub fn put_page(edit file: List<u8>, number: Int, image: [u8]) {
  file[number * page.size..][..page.size].copy_from(image)
}

pub fn page_count_of(file: [u8]) -> Int { file.size / page.size }

// Few times and few scores, so that there are many ties.
pub fn random_stories(edit rng: random.Rng, count: Size) -> List<Story> {
  List.filled_by(count, number => story_at(number, rng.below(20), rng.below(10) - 3))
}

// The model of a query, from the spec's words: sort the whole window, with ties settled by number.
pub fn sort_whole_window(stories: [Story], window: Window, limit: Size) -> List<Story> {
  var inside = stories.filter(story => {
    (if window.from is some(from) { story.published >= from } else { true })
      and (if window.before is some(before) { story.published < before } else { true })
  })

  inside.sort_by(story => (-i128(story.score), story.number))
  inside.truncate(limit)
  inside
}
