import ./helpers { story_at }

fn link_to(best: Story) -> Link {
  Link { pointer: Pointer { page: 7 }, from: best.key(), count: 4, best }
}

fn read_back(words: [Int]) -> Node {
  var stored = page.unseal(Pointer { page: 1 }, :stories, page.seal(1, :stories, words))
  Node.read(edit stored)
}

test "a page keeps its stories in order of rank" {
  var node = Node.leaf(story_at(5, 0, 10))
  for story in [story_at(6, 1, 10), story_at(7, 2, 30), story_at(4, 3, 10)] { node.hold(story) }
  expect node.stories.map(story => story.number) == [7, 4, 5, 6]
  expect node.remove(1).number == 4 and node.weakest().number == 6
}

test "a key goes to the last branch that starts by then, or else to the first" {
  links = [link_to(story_at(1, 10, 0)), link_to(story_at(5, 20, 0))]
  node = try Node.of([story_at(9, 0, 1)], links.list())
  expect node.route(story_at(0, 5, 0).key()) == 0
  expect node.route(story_at(4, 20, 0).key()) == 0
  expect node.route(story_at(5, 20, 0).key()) == 1
  expect node.count() == 9
  expect Node.leaf(story_at(1, 0, 0)).route(story_at(0, 5, 0).key()) is none
}

test "a page is within a stretch of time only if its stories and its branches' starts are" {
  node =
    try Node.of([story_at(9, 15, 1)], [link_to(story_at(1, 10, 0)), link_to(story_at(5, 20, 0))])
  (first, last) = (node.links[0].from, node.links[1].from)
  expect node.is_within(first, none) and node.is_within(first, story_at(6, 20, 0).key())
  expect not node.is_within(story_at(2, 10, 0).key(), none) and not node.is_within(first, last)
  expect not Node.leaf(story_at(5, 20, 0)).is_within(first, last)
  expect not Node.leaf(story_at(0, 10, 0)).is_within(first, last)
}

test "the last branch ends where its page does" {
  node =
    try Node.of([story_at(9, 15, 1)], [link_to(story_at(1, 10, 0)), link_to(story_at(5, 20, 0))])
  end = story_at(7, 30, 0).key()
  expect node.end_of(0, end) == node.links[1].from
  expect node.end_of(1, end) == end and node.end_of(1, none) is none
}

test "a page that's out of order can't be made or read" {
  (high, low) = (story_at(1, 0, 9), story_at(2, 5, 1))
  expect Node.of([], []) is none
  expect Node.of([low, high], []) is none
  expect Node.of([high, high], []) is none
  expect Node.of([low], [link_to(high)]) is none
  expect Node.of([high], [link_to(low), link_to(story_at(3, 4, 1))]) is none
  expect read_back([2, 0, 2, 0, 1, 1, 0, 9]) fails page.Damaged { page: 1, problem: :out_of_order }
  expect read_back([max_stories + 1, 0]) fails page.Damaged { page: 1, problem: :malformed }
}

test "any story and any link read back" (story: Story, pointer: Pointer, from: Key, best: Story) {
  if Node.of([story], [Link { pointer, from, count: 1 << 56, best }]) is some(node) {
    expect read_back(node.words()) == node
  }
}

test "the fullest page reads back" {
  stories = List.filled_by(max_stories, at => story_at(at, -at, Int.max_value() - at))
  links = List.filled_by(max_links, at => link_to(story_at(1000 + at, at, Int.min_value())))
  node = try Node.of(stories, links)
  expect read_back(node.words()) == node
}
