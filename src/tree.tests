import random
import system { FakeDisk }
import ./helpers { page_in, put_page, random_stories, story_at }
import ./pager { in_transaction, only }

with Fs, Disk, FileInfo, FileControl = FakeDisk.new()

fn create(capacity: Capacity) { pager.create("db", only(Tree.new(capacity).to_root())) }

fn change_tree<E>(work: fn(edit Tree, edit Pager) fails E) {
  in_transaction((edit pager, edit roots) => {
    var tree = Tree.open(edit roots)
    work(edit tree, edit pager)
    tree.flush(edit pager)
    tree.to_root()
  })
}

fn add_all(stories: [Story]) {
  change_tree((edit tree, edit pager) => for story in stories { tree.add(edit pager, story) })
}

// Creates the store "db", with a tree of these stories and nothing else.
pub fn plant(capacity: Capacity, stories: [Story]) {
  create(capacity)
  add_all(stories)
}

// What the file holds. `levels` has the stories' numbers, page by page, for each depth.
data Layout {
  stories: List<Story> = [],
  levels: List<List<List<Int>>> = [],
  page_numbers: List<Int> = [],
}

// Reads the whole tree, and tests its rules on the stories themselves and not on what links say.
fn layout() -> Layout {
  var (pager, roots) = pager.open("db", :reading)
  tree = Tree.open(edit roots)
  var found = Layout {}
  if tree.root is some(root) { _ = walk(edit pager, tree.capacity, root, 0, edit found) }

  // Every page but the header is either in the tree or spare.
  accounted = found.page_numbers + pager.spare_pages().map(number => Int(number))
  expect accounted.sorted() == List.filled_by(pager.page_count - 1, at => at + 1)
  found.stories.sort_by(story => story.number)
  found
}

// Returns all the stories of a branch.
fn walk(
  edit pager: Pager,
  capacity: Int,
  link: Link,
  depth: Int,
  edit found: Layout,
) -> List<Story> {
  node = read_node(edit pager, link, none)
  expect node.stories.size == capacity or (node.stories.size < capacity and node.links.is_empty())
  found.levels.grow_to(depth + 1, [])
  found.levels[depth].push(node.stories.map(story => Int(story.number)))
  found.stories.extend(node.stories)
  found.page_numbers.push(link.pointer.page)

  var below = List<Story>()
  for child in node.links {
    start = (child.from.published, child.from.number)
    expect below.all(story => (story.published, story.number) < start)
    branch = walk(edit pager, capacity, child, depth + 1, edit found)
    expect branch.all(story => (story.published, story.number) >= start)
    below.extend(branch)
  }

  expect node.links.all(child => 3 * (child.count - capacity) <= below.size)
  for held in node.stories {
    expect below.all(story => (story.score, held.number) < (held.score, story.number))
  }

  node.stories + below
}

test "a better story takes a place in the top page, and pushes the weakest down" {
  plant(3, [story_at(1, 10, 5), story_at(2, 20, 7), story_at(3, 30, 6)])
  expect layout().levels == [[[2, 3, 1]]]
  add_all([story_at(4, 40, 9)])
  expect layout().levels == [[[4, 2, 3]], [[1]]]
}

test "every story that's added is held once, below all that outrank it" (seed: u32, count: u8) {
  var rng = random.new(seed)
  stories = random_stories(edit rng, count)
  var arriving = copy stories
  rng.shuffle(edit arriving)
  create(3)
  for batch in arriving.chunks(40) { add_all(batch) }
  expect layout().stories == stories
}

test "a page that a lost write left out of date is noticed" {
  plant(3, [story_at(1, 10, 5)])
  stale = page_in(Fs.files["db/pages"], 1)
  add_all([story_at(2, 10, 1)])
  put_page(edit Fs.files["db/pages"], 1, stale)
  expect layout() fails Damaged { page: 1, problem: :out_of_date }
  expect add_all([story_at(3, 10, 1)]) fails Damaged { page: 1, problem: :out_of_date }
}

fn rescore(story: Story, score: Int) {
  change_tree((edit tree, edit pager) => {
    found = tree.find(edit pager, story.key()) else panic("the story is lost")
    tree.rescore(edit pager, found, score)
  })
}

// Stories 1 to 4 have the scores 90 down to 60.
fn start_with_four() {
  plant(3, List.filled_by(4, at => story_at(at + 1, at + 1, 90 - 10 * at)))
  expect layout().levels == [[[1, 2, 3]], [[4]]]
}

test "a promoted story rises, and the weakest above it sinks" {
  start_with_four()
  rescore(story_at(4, 4, 60), 85)
  expect layout().levels == [[[1, 4, 2]], [[3]]]
}

test "a demoted story sinks, and the best below it fills the gap" {
  start_with_four()
  rescore(story_at(1, 1, 90), 0)
  expect layout().levels == [[[2, 3, 4]], [[1]]]
}

test "a story that draws level passes only those with higher numbers" {
  start_with_four()
  rescore(story_at(4, 4, 60), 70)
  expect layout().levels == [[[1, 2, 3]], [[4]]]
  rescore(story_at(1, 1, 90), 70)
  expect layout().levels == [[[2, 1, 3]], [[4]]]
}

test "a vote that moves a story within its page writes just that page and those above it" {
  start_with_four()
  add_all(List.filled_by(4, at => story_at(at + 5, at + 5, 50 - 10 * at)))
  before = layout()
  expect before.levels == [[[1, 2, 3]], [[4, 5], [6, 7, 8]]]
  writes_before = Disk.write_at.calls.size
  rescore(story_at(8, 8, 20), 35)
  written = Disk.write_at.calls[writes_before..].map(call => call.args.at)
  (top, leaf) = (before.page_numbers[0] * page.size, before.page_numbers[2] * page.size)
  expect written == [0, leaf, top, 0]  // The journal is first, and the header is last.
}

test "a story that isn't there isn't found" {
  start_with_four()
  change_tree((edit tree, edit pager) => {
    expect tree.find(edit pager, story_at(9, each(0, 4, 99), 0).key()) is none
  })
}

test "the rules hold while scores change" (seed: u32, count: u8) {
  var rng = random.new(seed)
  var stories = random_stories(edit rng, Int(count) + 1)
  plant(3, stories)
  for _ in 0..4 {
    change_tree(
      (edit tree, edit pager) => for _ in 0..rng.between(1, 100) {
        edit story = stories[rng.below(stories.size)]
        expect tree.find(edit pager, story.key()) == story
        score = if rng.chance(0.5) { story.score + rng.between(-1, 1) } else { rng.below(40) - 20 }
        tree.rescore(edit pager, story, score)
        story.score = score
      }
    )
    expect layout().stories == stories
  }
}

table Arrival  | time_step: Int {
  oldest_first | 1
  newest_first | -1
  all_at_once  | 0
}

test "the tree stays shallow, however the stories arrive" {
  (arrival, score_step) = (each(Arrival.all), each(1, 0, -1))
  stories = List.filled_by(700, at => story_at(at, at * arrival.time_step, at * score_step))
  plant(3, stories)
  found = layout()
  expect found.stories == stories
  expect found.levels.size <= 7  // With no rebuilding, there would be 234 levels.
}

test "a lopsided branch is rebuilt in other pages, and its old ones are left as they were" {
  start_with_four()
  add_all(List.filled_by(3, at => story_at(at + 5, at + 5, 50 - at)))
  before = layout()
  expect before.levels == [[[1, 2, 3]], [[4, 5, 6]], [[7]]]
  old_file = copy Fs.files["db/pages"]

  add_all([story_at(8, 8, 1)])
  after = layout()
  expect after.levels == [[[1, 2, 3]], [[4, 5], [6, 7, 8]]]
  expect after.page_numbers.all(number => not before.page_numbers.has(number))

  // The old top page is the first to be released, and now lists the others as spare.
  expect Fs.files["db/pages"][2 * page.size..old_file.size] == old_file[2 * page.size..]
}

fn remove_all(stories: [Story]) {
  change_tree((edit tree, edit pager) => for story in stories { tree.remove(edit pager, story) })
}

test "the best story below fills a removed one's gap, and an emptied tree can be used again" {
  start_with_four()
  remove_all([story_at(2, 2, 80)])
  expect layout().levels == [[[1, 3, 4]]]
  remove_all(layout().stories)
  expect layout() == Layout {}
  add_all([story_at(2, 0, 0)])
  expect layout().levels == [[[2]]]
}

test "the rules hold while stories leave and return" (seed: u32, count: u8) {
  var rng = random.new(seed)
  stories = random_stories(edit rng, count)
  plant(3, stories)
  var leaving = rng.sample(stories, rng.below(stories.size + 1))
  rng.shuffle(edit leaving)
  remove_all(leaving)
  expect layout().stories == stories.filter(story => not leaving.has(story))
  add_all(leaving)
  expect layout().stories == stories
}

type Departure = oldest | newest | best | weakest | scattered

test "the tree gets shallower, however the stories leave" {
  var stories = List.filled_by(700, at => story_at(at, at, at * 37 % 101))
  plant(3, stories)
  departure = each(Departure.all)
  stories.sort_by_int(story => match departure {
    :oldest => story.number
    :newest => -story.number
    :best => -story.score
    :weakest => story.score
    :scattered => story.number % 70
  })

  kept = stories.split_off(690)
  remove_all(stories)
  found = layout()
  expect found.stories == kept.sorted_by(story => story.number)
  expect found.levels.size <= 3
}
