import random
import system { FakeDisk }
import ./helpers { random_stories, story_at }

with Fs, Disk, FileInfo, FileControl = FakeDisk.new()

fn create(capacity: Capacity) { pager.create("db", Tree.new(capacity).roots()) }

fn in_transaction<E>(work: fn(edit Tree, edit Pager) fails E) {
  var (pages, roots) = pager.open("db", :changing)
  var tree = Tree.open(edit roots)
  work(edit tree, edit pages)
  tree.flush(edit pages)
  expect pages.commit(tree.roots()) is none
}

fn add_all(stories: [Story]) {
  in_transaction((edit tree, edit pages) => for story in stories { tree.add(edit pages, story) })
}

// What the file holds. `levels` has the stories' numbers, page by page, for each depth.
data Layout { stories: List<Story> = [], levels: List<List<List<Int>>> = [], pages: List<Int> = [] }

// Reads the whole tree, and tests its rules on the stories themselves and not on what links say.
fn layout() -> Layout {
  var (pages, roots) = pager.open("db", :reading)
  tree = Tree.open(edit roots)
  var found = Layout {}
  if tree.root is some(root) { _ = walk(edit pages, tree.capacity, root, 0, edit found) }

  // Every page but the header is either in the tree or spare.
  accounted = found.pages + pages.spare_pages().map(number => Int(number))
  expect accounted.sorted() == List.filled_by(pages.page_count - 1, at => at + 1)
  found.stories.sort_by(story => story.number)
  found
}

// Returns all the stories of a branch.
fn walk(
  edit pages: Pager,
  capacity: Int,
  link: Link,
  depth: Int,
  edit found: Layout,
) -> List<Story> {
  node = read_node(edit pages, link)
  expect node.stories.size == capacity or (node.stories.size < capacity and node.links.is_empty())
  found.levels.grow_to(depth + 1, [])
  found.levels[depth].push(node.stories.map(story => Int(story.number)))
  found.stories.extend(node.stories)
  found.pages.push(link.page)

  var below = List<Story>()
  for child in node.links {
    start = (child.from.published, child.from.number)
    expect below.all(story => (story.published, story.number) < start)
    branch = walk(edit pages, capacity, child, depth + 1, edit found)
    expect branch.all(story => (story.published, story.number) >= start)
    below.extend(branch)
  }

  for held in node.stories {
    expect below.all(story => (story.score, held.number) < (held.score, story.number))
  }

  node.stories + below
}

test "a better story takes a place in the top page, and pushes the weakest down" {
  create(3)
  add_all([story_at(1, 10, 5), story_at(2, 20, 7), story_at(3, 30, 6)])
  expect layout().levels == [[[2, 3, 1]]]
  add_all([story_at(4, 40, 9)])
  expect layout().levels == [[[4, 2, 3]], [[1]]]
}

test "every story that's added is held once, below all that outrank it" (seed: u32, count: u8) {
  var rng = random.new(seed)
  stories = random_stories(edit rng, count)
  var arriving = copy stories
  rng.shuffle(edit arriving)
  create(3)
  for batch in arriving.chunks(40) { add_all(batch) }
  expect layout().stories == stories
}

test "a page that a lost write left out of date is noticed" {
  create(3)
  add_all([story_at(1, 10, 5)])
  stale = copy Fs.files["db/pages"][page.size..]
  add_all([story_at(2, 10, 1)])
  Fs.files["db/pages"][page.size..].copy_from(stale)
  expect layout() fails Damaged { page: 1, problem: :mismatched }
  expect add_all([story_at(3, 10, 1)]) fails Damaged { page: 1, problem: :mismatched }
}
