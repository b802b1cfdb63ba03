// One page of the tree. It holds the best stories of a stretch of time, and divides the rest of
// that stretch among its branches, by publication.
import ./cache { Paged }
import ./page { Pointer, Words }
import ./story { Key, Story }

pub const max_stories = 150
pub const max_links = 8

// How many stories a page holds. Fewer than the most make a deep tree out of a few stories.
pub type Capacity = Int where 3 <= it <= max_stories

// What a page knows of a branch without reading it. `best` is what lets a query or a refill choose
// among the branches. No story in the branch is before `from`, and all are before the next link's.
// The pointer's checksum is as of the last flush.
pub data Link { pointer: Pointer, from: Key, count: Size, best: Story }

pub type Node { pub readonly stories: List<Story>, pub readonly links: List<Link> = [] }
  // The stories are in order of rank.
  claim every i in 0..@stories.size {
    every j in i..@stories.size { not @stories[j].outranks(@stories[i]) }
  }
  // The best story of a branch never outranks one that's held above it.
  claim every link in @links {
    every held in @stories { not link.best.outranks(held) }
  }

// Returns none if the stories or the links are out of order.
pub fn Node.of(take stories: List<Story>, take links: List<Link>) -> Node? {
  claim if result is some(node) { node.stories == old stories and node.links == old links }

  weakest = try stories.last()
  for at in 1..stories.size {
    if not stories[at - 1].outranks(stories[at]) { return none }
  }

  if not links.all(link => weakest.outranks(link.best)) { return none }
  for at in 1..links.size {
    if not links[at - 1].from.is_before(links[at].from) { return none }
  }

  Node { stories, links }
}

pub fn Node.leaf(story: Story) -> Node { Node { stories: [story] } }

// Returns how many stories are in this page and below it.
pub fn Node.count(self) -> Int { @stories.size + @links.sum(link => link.count) }

// Returns whether this is the page that the link describes.
pub fn Node.matches(self, link: Link) -> Bool {
  @stories.first() == link.best and @count() == link.count
}

// Returns whether this page's stories, and the starts of its branches, are all in a stretch of
// time. If that's true of every page, each story is in the stretch of every branch that it's under.
pub fn Node.is_within(self, from: Key, end: Key?) -> Bool {
  @stories.all(story => story.key().is_between(from, end))
    and @links.all(link => link.from.is_between(from, end))
}

// Returns where a branch's stretch of time ends, given where this page's does.
pub fn Node.end_of(self, at: Int, end: Key?) -> Key? { @links.get(at + 1)?.from else end }

pub fn Node.weakest(self) -> Story {
  require not @stories.is_empty()

  @stories[@stories.size - 1]
}

// Returns the position of the link that a key belongs under, or none if there are no links.
pub fn Node.route(self, key: Key) -> Int? {
  claim if result is some(at) { 0 <= at < @links.size } else { @links.is_empty() }

  // The key is in that link's stretch of time, unless it's before all of them.
  claim if result is some(at) {
    (at == 0 or not key.is_before(@links[at].from))
      and (every later in at + 1..@links.size { key.is_before(@links[later].from) })
  }

  if @links.is_empty() { return none }
  @links.find_last_where(link => not key.is_before(link.from)) else 0
}

// Returns the position of the link with the best story below this page.
pub fn Node.best_link(self) -> Int? {
  claim if result is some(best) {
    0 <= best < @links.size and @may_hold(@links[best].best)
  } else {
    @links.is_empty()
  }

  if @links.is_empty() { return none }
  var best = 0
  for at in 1..@links.size {
    if @links[at].best.outranks(@links[best].best) { best = at }
  }

  best
}

pub fn Node.position_of(self, story: Story) -> Int? {
  at = @stories.partition_point(held => held.outranks(story))
  if @stories.get(at) == story { at } else { none }
}

// Returns whether this page may hold the story: nothing below would outrank it.
pub fn Node.may_hold(self, story: Story) -> Bool {
  @links.all(link => not link.best.outranks(story))
}

// Returns whether the story may be below this page.
pub spec fn Node.may_be_above(self, story: Story) -> Bool {
  every held in @stories { not story.outranks(held) }
}

// Returns whether nothing in this page, or in its links, outranks the story.
pub spec fn Node.is_under(self, ceiling: Story) -> Bool {
  (every held in @stories { not held.outranks(ceiling) })
    and (every link in @links { not link.best.outranks(ceiling) })
}

pub fn Node.hold(edit self, story: Story) {
  proved require @may_hold(story)

  @stories.insert(@stories.partition_point(held => held.outranks(story)), story)
}

pub fn Node.remove(edit self, at: Int) -> ignorable Story {
  require 0 <= at < @stories.size

  @stories.remove(at)
}

// Gives a leaf its first branch.
pub fn Node.branch(edit self, link: Link) {
  require @links.is_empty()
  proved require @may_be_above(link.best)

  @links.push(link)
}

// Replaces a link after its branch has changed. With none, the branch has been emptied, and its
// stretch of time falls to a neighbor.
pub fn Node.relink(edit self, at: Int, link: Link?) {
  require 0 <= at < @links.size
  proved require if link is some(changed) { @may_be_above(changed.best) }

  // No branch takes time from the one before it, whose pages may not have been read.
  proved require if link is some(changed) { at == 0 or not changed.from.is_before(@links[at].from) }

  if link is some(changed) { @links[at] = changed } else { @links.remove(at) }
}

// A page is two counts, then three words for each story, and then seven for each link.
expect 2 + 3 * max_stories + 7 * max_links <= page.max_words

pub Node is Paged {
  kind = :stories

  fn words(self) -> List<Int> {
    var words: List<Int> = [@stories.size, @links.size]
    for story in @stories { put_story(edit words, story) }
    for link in @links { link.put(edit words) }
    words
  }

  fn read(edit words: Words) -> Node {
    story_count = words.next_between(1, max_stories)
    link_count = words.next_between(0, max_links)
    stories = List.filled_by(story_count, _ => read_story(edit words))
    links = List.filled_by(link_count, _ => Link.read(edit words))
    Node.of(stories, links) else fail words.damaged(:out_of_order)
  }

  fn children(self) -> List<Pointer> { @links.map(link => link.pointer) }

  fn set_child(edit self, at: Int, child: Pointer) { @links[at].pointer = child }
}

pub fn Link.put(self, edit words: List<Int>) {
  words.extend([@pointer.word(), @from.published.micros(), @from.number, @count])
  put_story(edit words, @best)
}

pub fn Link.read(edit words: Words) -> Link {
  Link {
    pointer: words.next_pointer(),
    from: Key { published: words.next_moment(), number: words.next_between(0, Int.max_value()) },
    count: words.next_between(1, 1 << 56),
    best: read_story(edit words),
  }
}

fn put_story(edit words: List<Int>, story: Story) {
  words.extend([Int(story.number), story.published.micros(), story.score])
}

fn read_story(edit words: Words) -> Story {
  Story {
    number: words.next_between(0, Int.max_value()),
    published: words.next_moment(),
    score: words.next(),
  }
}
