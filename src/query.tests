import random
import system { FakeDisk }
import ./helpers { random_stories, second, seconds_window, sort_whole_window, story_at }
import ./tree { Tree, plant }

with Fs, Disk, FileInfo, FileControl = FakeDisk.new()

// Returns the answer, and how many of the tree's pages it took.
fn ask(window: Window, limit: Size) -> (List<Story>, Int) {
  var (pager, roots) = pager.open("db", :reading)
  answer = top(edit pager, Tree.open(edit roots).root, window, limit)
  (answer, pager.pages_read - 1)
}

// Counts the pages that a query has to read: those whose stretch of time meets the window, and
// whose best story is no worse than the last one of a full answer.
fn pages_needed(window: Window, last: Story?) -> Int {
  var (pager, roots) = pager.open("db", :reading)
  root = Tree.open(edit roots).root else return 0
  var waiting: List<(Link, List<Key>)> = [(root, [])], needed = 0

  // Each branch comes with the starts of all the branches to its right, at any level.
  while waiting.pop() is some((link, later)) {
    is_too_late = window.before is some(before) and link.from.published >= before
    is_too_early = window.from is some(from) and later.any(start => start.published < from)
    is_too_weak = last is some(weakest) and weakest.outranks(link.best)
    if not (is_too_late or is_too_early or is_too_weak) { needed += 1 }

    links = tree.read_node(edit pager, link, none).links
    for at, child in links {
      waiting.push((child, later + links[at + 1..].map(next => next.from)))
    }
  }

  needed
}

fn random_window(edit rng: random.Rng) -> Window {
  (from, before) = (rng.below(22) - 1, rng.below(22) - 1)
  Window {
    from: if rng.chance(0.8) { second(min(from, before)) } else { none },
    before: if rng.chance(0.8) { second(max(from, before)) } else { none },
  }
}

test "an empty tree has no stories" {
  plant(3, [])
  expect ask(Window {}, 10) == ([], 0)
}

test "every answer matches sorting the whole window" (seed: u32, count: u8) {
  var rng = random.new(seed)
  var stories = random_stories(edit rng, count)
  rng.shuffle(edit stories)
  plant(3, stories)
  for _ in 0..10 {
    window = random_window(edit rng)
    limit = try rng.choice([0, 1, 4, 10, 1000])
    expect ask(window, limit).0 == sort_whole_window(stories, window, limit)
  }
}

test "a query reads just the pages that might improve its answer" (seed: u32) {
  var rng = random.new(seed)
  var stories = random_stories(edit rng, 150)
  rng.shuffle(edit stories)
  plant(3, stories)
  for _ in 0..5 {
    (window, limit) = (random_window(edit rng), try rng.choice([1, 4, 10, 1000]))
    last: Story? = sort_whole_window(stories, window, limit).get(limit - 1)
    expect ask(window, limit).1 == pages_needed(window, last)
  }
}

test "an answer that's all in the top page reads no other" {
  plant(4, List.filled_by(30, number => story_at(number, number, number)))
  expect ask(Window {}, 4).1 == 1
  expect ask(Window {}, 5).1 == 2
  expect ask(seconds_window(27, 29), 2) == ([story_at(28, 28, 28), story_at(27, 27, 27)], 1)
}

test "a query reads the pages along its window's two edges, and few others" {
  var rng = random.new(1)
  stories = List.filled_by(3000, number => story_at(number, number, rng.below(1000)))
  plant(10, stories)
  height = 7  // at most, for 300 pagefuls
  for _ in 0..40 {
    from = rng.below(3000)
    window = seconds_window(from, from + try rng.choice([1, 30, 300, 3000]))
    (answer, pages_read) = ask(window, 10)
    expect answer == sort_whole_window(stories, window, 10)
    expect pages_read <= 2 * height + answer.size
  }
}
