// The priority search tree. Each change walks down from the root, and returns a new link for every
// branch that it touched. A page is full unless it's a leaf.
//
// A Node only accepts a link whose best story belongs below it. So some claims here say how good a
// branch's best story can become, which is what the page above needs to know. Those on every Item
// say which stories a call adds and removes, and that it leaves each page linked just once.
import ./balance
import ./cache { Cache }
import ./ledger { Item }
import ./node { Capacity, Link, Node }
import ./page { Damaged, Pointer, Words }
import ./pager { Pager, Root }
import ./story { Key, Story }

pub type Tree {
  pub readonly capacity: Capacity,
  pub readonly root: Link? = none,
  nodes: Cache<Node> = Cache.new(),
}

pub fn Tree.new(capacity: Capacity) -> Tree { Tree { capacity } }

pub fn Tree.open(edit roots: Words) -> Tree {
  capacity = Capacity.of(roots.next()) else fail roots.damaged(:malformed)
  has_root = roots.next_between(0, 1) == 1
  Tree { capacity, root: if has_root { Link.read(edit roots) } else { none } }
}

// Its words are those that `open` reads.
pub fn Tree.to_root(self) -> Root {
  var words: List<Int> = [@capacity, Int(@root is not none)]
  if @root is some(root) { root.put(edit words) }
  Root { words, top_page: @root?.pointer.page }
}

// Returns how many more copies of the story this transaction has put in than it has taken out.
pub spec fn Tree.copies(self, story: Story) -> Int { Item.story(story).stored_with(@nodes, @root) }

// Fails if the top page isn't the one that the header recorded. The tree mustn't have changed yet.
pub fn Tree.check_top_page(self, edit pager: Pager) {
  if @root is some(root) { _ = pager.read(root.pointer, :stories) }
}

pub fn Tree.flush(edit self, edit pager: Pager) {
  root = @root else return
  @check_stretches(root, none)
  @root = Link { ..root, pointer: @nodes.flush(edit pager, root.pointer) }
}

// A query would miss a story that's outside its branch's stretch of time, so none is ever written.
fn Tree.check_stretches(self, link: Link, end: Key?) {
  node = @nodes.peek(link.pointer.page) else return
  if not node.is_within(link.from, end) {
    fail Damaged { page: link.pointer.page, problem: :mismatched }
  }

  for at, child in node.links { @check_stretches(child, node.end_of(at, end)) }
}

// The tree mustn't already have a story with this number.
pub fn Tree.add(edit self, edit pager: Pager, story: Story) {
  claim every item: Item {
    if succeeds {
      item.stored_with(@nodes, @root)
        == item.stored_with(old @nodes, old @root) + item.in_story(story)
    }
  }

  @root = match @root {
    some(root) => @insert(edit pager, root, story)
    none => @new_leaf(edit pager, story)
  }
}

pub fn Tree.find(edit self, edit pager: Pager, key: Key) -> Story? {
  claim every item: Item {
    if succeeds {
      item.stored_with(@nodes, @root) == item.stored_with(old @nodes, old @root)
    }
  }

  var link = try @root
  loop {
    node = @check_out(edit pager, link)
    found: Story? = node.stories.first_where(story => story.number == key.number)
    below = node.route(key).map(at => node.links[at])
    @nodes.put_back(link.pointer.page, node)
    if found is not none { return found }
    link = try below
  }
}

// Moves a story up or down to where its new score belongs. The story has to come from `find`.
pub fn Tree.rescore(edit self, edit pager: Pager, story: Story, score: Int) {
  claim every item: Item {
    if succeeds {
      item.stored_with(@nodes, @root)
        == item.stored_with(old @nodes, old @root)
          - item.in_story(story)
          + item.in_story(Story { ..story, score })
    }
  }

  root = @root else panic("a story was found in an empty tree")
  if score != story.score {
    @root = @move(edit pager, root, story, Story { ..story, score })
  }
}

// The story has to come from `find`.
pub fn Tree.remove(edit self, edit pager: Pager, story: Story) {
  claim every item: Item {
    if succeeds {
      item.stored_with(@nodes, @root)
        == item.stored_with(old @nodes, old @root) - item.in_story(story)
    }
  }

  root = @root else panic("a story was found in an empty tree")
  @root = @remove_from(edit pager, root, story)
}

fn Tree.move(edit self, edit pager: Pager, link: Link, stale: Story, story: Story) -> Link {
  claim if succeeds { result.from == link.from }
  claim every item: Item {
    if succeeds {
      item.stored_with(@nodes, result)
        == item.stored_with(old @nodes, link) - item.in_story(stale) + item.in_story(story)
    }
  }

  claim if succeeds {
    not (result.best.outranks(link.best) and result.best.outranks(story))
  }

  var node = @check_out(edit pager, link)
  if node.position_of(stale) is some(at) {
    node.remove(at)
    if node.may_hold(story) {
      node.hold(story)
    } else {
      @refill(edit pager, edit node)
      @push_down(edit pager, edit node, story)
    }
  } else if story.outranks(node.weakest()) {
    @remove_below(edit pager, edit node, stale)
    @displace_weakest(edit pager, edit node, story)
  } else {
    at = route_to(node, stale)
    moved = @move(edit pager, node.links[at], stale, story)

    // Most votes end here, and move no story from one page to another.
    if moved == node.links[at] {
      @nodes.put_back(link.pointer.page, node)
      return link
    }

    node.relink(at, moved)
  }

  @settle(edit pager, link, node)
}

// Takes a story out of a branch. Returns none if that empties the branch.
fn Tree.remove_from(edit self, edit pager: Pager, link: Link, story: Story) -> Link? {
  claim if succeeds and result is some(rest) { rest.from == link.from }
  claim every item: Item {
    if succeeds {
      item.stored_with(@nodes, result) == item.stored_with(old @nodes, link) - item.in_story(story)
    }
  }

  claim if succeeds and result is some(rest) { not rest.best.outranks(link.best) }

  var node = @check_out(edit pager, link)
  if node.position_of(story) is some(at) {
    node.remove(at)
    @refill(edit pager, edit node)
  } else {
    @remove_below(edit pager, edit node, story)
  }

  if node.stories.is_empty() {
    @nodes.discard(edit pager, link.pointer.page)
    return none
  }

  @settle(edit pager, link, node)
}

fn Tree.remove_below(edit self, edit pager: Pager, edit node: Node, story: Story) {
  claim every item: Item {
    if succeeds {
      item.stored_or_in(@nodes, node)
        == item.stored_or_in(old @nodes, old node) - item.in_story(story)
    }
  }

  claim node.stories == old node.stories

  at = route_to(node, story)
  node.relink(at, @remove_from(edit pager, node.links[at], story))
}

// Fills the gap in a page with the best story below it, whose own gap is filled in the same way.
fn Tree.refill(edit self, edit pager: Pager, edit node: Node) {
  claim every item: Item {
    if succeeds {
      item.stored_or_in(@nodes, node) == item.stored_or_in(old @nodes, old node)
    }
  }

  claim every ceiling: Story {
    if succeeds and (old node).is_under(ceiling) { node.is_under(ceiling) }
  }

  claim every story: Story {
    if succeeds and not (old node).may_hold(story) { node.may_be_above(story) }
  }

  claim if succeeds and node.stories.is_empty() { node.links.is_empty() }

  at = node.best_link() else return
  link = node.links[at]
  node.hold(link.best)
  node.relink(at, @remove_from(edit pager, link, link.best))
}

fn route_to(node: Node, story: Story) -> Int {
  node.route(story.key()) else panic("a story that was found isn't on its path")
}

fn Tree.insert(edit self, edit pager: Pager, link: Link, story: Story) -> Link {
  claim if succeeds and not story.key().is_before(link.from) { result.from == link.from }
  claim every item: Item {
    if succeeds {
      item.stored_with(@nodes, result) == item.stored_with(old @nodes, link) + item.in_story(story)
    }
  }

  claim if succeeds {
    not (result.best.outranks(link.best) and result.best.outranks(story))
  }

  var node = @check_out(edit pager, link)
  if node.links.is_empty() and node.stories.size < @capacity {
    node.hold(story)
  } else if story.outranks(node.weakest()) {
    @displace_weakest(edit pager, edit node, story)
  } else {
    @push_down(edit pager, edit node, story)
  }

  from = if story.key().is_before(link.from) { story.key() } else { link.from }
  @settle(edit pager, Link { ..link, from }, node)
}

fn Tree.displace_weakest(edit self, edit pager: Pager, edit node: Node, story: Story) {
  claim every item: Item {
    if succeeds {
      item.stored_or_in(@nodes, node)
        == item.stored_or_in(old @nodes, old node) + item.in_story(story)
    }
  }

  proved require node.stories.size > 0 and story.outranks(node.weakest())
  claim if succeeds {
    every held in node.stories { held == story or (old node.stories).has(held) }
  }

  weakest = node.remove(node.stories.size - 1)
  node.hold(story)
  @push_down(edit pager, edit node, weakest)
}

fn Tree.push_down(edit self, edit pager: Pager, edit node: Node, story: Story) {
  claim every item: Item {
    if succeeds {
      item.stored_or_in(@nodes, node)
        == item.stored_or_in(old @nodes, old node) + item.in_story(story)
    }
  }

  proved require node.may_be_above(story)
  claim node.stories == old node.stories

  match node.route(story.key()) {
    some(at) => node.relink(at, @insert(edit pager, node.links[at], story))
    none => node.branch(@new_leaf(edit pager, story))
  }
}

fn Tree.new_leaf(edit self, edit pager: Pager, story: Story) -> Link {
  @new_page(edit pager, story.key(), Node.leaf(story))
}

fn Tree.new_page(edit self, edit pager: Pager, from: Key, take node: Node) -> Link {
  claim every item: Item {
    if succeeds {
      item.stored_with(@nodes, result) == item.stored_or_in(old @nodes, old node)
    }
  }

  claim if succeeds { result.best == (old node).stories[0] }

  (count, best) = (node.count(), node.stories[0])
  Link { pointer: Pointer { page: @nodes.add(edit pager, node) }, from, count, best }
}

// Saves a page that has changed, and returns the link that now describes its branch. Every change
// ends here, so a branch is rebuilt as soon as it's lopsided.
fn Tree.settle(edit self, edit pager: Pager, link: Link, take node: Node) -> Link {
  claim if succeeds { result.from == link.from }
  claim every item: Item {
    if succeeds {
      item.stored_with(@nodes, result)
        == item.stored_or_in(old @nodes, old node) + item.in_loan_of(link.pointer.page)
    }
  }

  require node.stories.size > 0
  claim if succeeds { not result.best.outranks((old node).stories[0]) }

  if balance.is_lopsided(node, @capacity) { return @rebuild(edit pager, link, node) }

  settled = Link { ..link, count: node.count(), best: node.stories[0] }
  @nodes.save(link.pointer.page, node)
  settled
}

// Builds the branch again in spare pages. Its old pages stay as they are until the commit, so only
// the link to the new ones goes through the journal.
fn Tree.rebuild(edit self, edit pager: Pager, link: Link, node: Node) -> Link {
  claim if succeeds { result.from == link.from }
  claim every item: Item {
    if succeeds {
      item.stored_with(@nodes, result)
        == item.stored_or_in(old @nodes, node) + item.in_loan_of(link.pointer.page)
    }
  }

  claim every ceiling: Story {
    if succeeds and node.is_under(ceiling) { not result.best.outranks(ceiling) }
  }

  var stories = List<Story>()
  @dismantle(edit pager, link, node, edit stories)
  stories.sort_with((a, b) => a.key().is_before(b.key()))
  Link { ..@build(edit pager, edit stories), from: link.from }
}

fn Tree.dismantle(edit self, edit pager: Pager, link: Link, node: Node, edit stories: List<Story>) {
  claim every item: Item {
    if succeeds {
      item.stored(@nodes) + item.in_stories(stories)
        == item.stored_or_in(old @nodes, node)
          + item.in_loan_of(link.pointer.page)
          + item.in_stories(old stories)
    }
  }

  claim every ceiling: Story {
    if node.is_under(ceiling) and (every story in old stories { not story.outranks(ceiling) }) {
      every story in stories { not story.outranks(ceiling) }
    }
  }

  @nodes.discard(edit pager, link.pointer.page)
  stories.extend(node.stories)
  for at, child in node.links {
    invariant every item: Item {
      item.stored(@nodes) + item.in_stories(stories) + item.in_links(node.links[at..])
        == item.stored_or_in(old @nodes, node)
          + item.in_loan_of(link.pointer.page)
          + item.in_stories(old stories)
    }

    below = @check_out(edit pager, child)
    @dismantle(edit pager, child, below, edit stories)
  }
}

// The stories have to be in publication order, and are used as scratch space.
fn Tree.build(edit self, edit pager: Pager, edit stories: [Story]) -> Link {
  claim every item: Item {
    if succeeds {
      item.stored_with(@nodes, result) == item.stored(old @nodes) + item.in_stories(old stories)
    }
  }

  claim if succeeds { (old stories).has(result.best) }

  from = stories[0].key()
  held = balance.take_best(edit stories, @capacity)
  below = stories.size - held.size
  links = @build_branches(edit pager, edit stories[..below])
  node = Node.of(held, links) else panic("a rebuilt page is out of order")
  @new_page(edit pager, from, node)
}

fn Tree.build_branches(edit self, edit pager: Pager, edit stories: [Story]) -> List<Link> {
  claim every item: Item {
    if succeeds {
      item.stored(@nodes) + item.in_links(result)
        == item.stored(old @nodes) + item.in_stories(old stories)
    }
  }

  branches = balance.branch_count(stories.size, @capacity)
  var links = List<Link>(), start = 0
  for at in 0..branches {
    invariant 0 <= start <= stories.size and (at < branches or start == stories.size)
    invariant stories[start..] == (old stories)[start..]
    invariant every item: Item {
      item.stored(@nodes) + item.in_links(links)
        == item.stored(old @nodes) + item.in_stories((old stories)[..start])
    }

    end = stories.size * (at + 1) / branches
    links.push(@build(edit pager, edit stories[start..end]))
    start = end
  }

  links
}

fn Tree.check_out(edit self, edit pager: Pager, link: Link) -> Node {
  claim every item: Item {
    if succeeds {
      item.stored_or_in(@nodes, result) + item.in_loan_of(link.pointer.page)
        == item.stored_with(old @nodes, link)
    }
  }

  claim if succeeds { result.stories.size > 0 and result.stories[0] == link.best }

  node = @nodes.check_out(edit pager, link.pointer)
  if not node.matches(link) {
    fail Damaged { page: link.pointer.page, problem: :mismatched }
  }

  node
}

// Reads a committed page, and doesn't keep it. Its stories have to be before `end`, if it has one.
pub fn read_node(edit pager: Pager, link: Link, end: Key?) -> Node {
  var words = pager.read(link.pointer, :stories)
  node = Node.read(edit words)
  if not (node.matches(link) and node.is_within(link.from, end)) { fail words.damaged(:mismatched) }
  node
}
