// The bookkeeping by which the tree's claims say that nothing is dropped or duplicated. It counts
// what a change takes out of pages and what it puts into them. None of it is built into the
// program.
import ./cache { Cache, Event }
import ./node { Link, Node }
import ./page { PageNumber }
import ./story { Story }

pub type Item =
  | story(Story)
  | link(PageNumber)  // A page owes one of these, so it only balances if it's linked just once.
  | loan(PageNumber)  // This is owed from when a page is checked out until it's saved or discarded.

// Returns how many more of this item have been put into pages than taken out of them.
pub spec fn Item.stored(self, nodes: Cache<Node>) -> Int {
  nodes.history.sum(event => match event {
    :checked_out(number, node) => @in_link_to(number) - @in_node(node) - @in_loan_of(number)
    :checked_in(number, node) => @in_node(node) - @in_link_to(number) + @in_loan_of(number)
    :added(number, node) => @in_node(node) - @in_link_to(number)
    :discarded(number) => @in_loan_of(number)
  })
}

// The same, for a branch that no page links to yet.
pub spec fn Item.stored_with(self, nodes: Cache<Node>, link: Link?) -> Int {
  @stored(nodes) + if link is some(branch) { @in_link_to(branch.pointer.page) } else { 0 }
}

// The same, while a page is being worked on.
pub spec fn Item.stored_or_in(self, nodes: Cache<Node>, node: Node) -> Int {
  @stored(nodes) + @in_node(node)
}

pub spec fn Item.in_node(self, node: Node) -> Int {
  @in_stories(node.stories) + @in_links(node.links)
}

pub spec fn Item.in_stories(self, stories: [Story]) -> Int {
  if self is :story(story) { stories.count_of(story) } else { 0 }
}

pub spec fn Item.in_story(self, story: Story) -> Int { Int(self == :story(story)) }

pub spec fn Item.in_links(self, links: [Link]) -> Int {
  links.sum(link => @in_link_to(link.pointer.page))
}

spec fn Item.in_link_to(self, number: PageNumber) -> Int { Int(self == :link(number)) }

pub spec fn Item.in_loan_of(self, number: PageNumber) -> Int { Int(self == :loan(number)) }
