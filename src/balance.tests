import ./helpers { sort_whole_window, story_at }
import ./node { Link }
import ./page { Pointer }
import ./story { Window }

fn with_branches(counts: [Size]) -> Node {
  links = List.filled_by(counts.size, at => {
    best = story_at(at + 1, at, 0)
    Link { pointer: Pointer { page: at + 1 }, from: best.key(), count: counts[at], best }
  })

  Node.of([story_at(0, 0, 9)], links) else panic("the links are in order")
}

test "a branch may hold a third of what's below its page, and a pageful more" {
  expect not is_lopsided(with_branches([]), 10)
  expect not is_lopsided(with_branches([15]), 10)
  expect is_lopsided(with_branches([16]), 10)
  expect not is_lopsided(with_branches([100, 110, 90]), 10)
  expect is_lopsided(with_branches([100, 111, 89]), 10)
}

test "the best are taken, and the others keep their order" (scores: List<i8>) {
  stories = List.filled_by(scores.size, at => story_at(at, 0, scores[at]))
  var rest = copy stories
  best = take_best(edit rest, 3)
  expect best == sort_whole_window(stories, Window {}, 3)
  expect rest[..stories.size - best.size] == stories.filter(story => not best.has(story))
}
