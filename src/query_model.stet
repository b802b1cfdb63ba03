// The terms in which a query's claims are stated. None of this is built into the program.
part of query

// For each page, all the stories that are in it or below it, whether or not a query reads them.
type Contents = Map<PageNumber, List<Story>>

spec fn stories_of(contents: Contents, link: Link) -> [Story] {
  contents.get(link.pointer.page) else []
}

// What a query takes for granted: that these are the tree's contents, and that each link it sees
// is right about its branch, even if it never reads that branch.
spec fn is_sound(contents: Contents, root: Link?) -> Bool {
  (if root is some(link) { is_placed(contents, link, none) })
    and every tree.read_node(_, link, _) returned node { is_sound_page(contents, link, node) }
}

spec fn is_sound_page(contents: Contents, link: Link, node: Node) -> Bool {
  (every at, child in node.links { is_placed(contents, child, node.links.get(at + 1)?.from) })
    and every story: Story {
      stories_of(contents, link).count_of(story) == copies_in_page(contents, node, story)
    }
}

// Returns whether the branch has no story that's better than its link says, or outside its stretch.
spec fn is_placed(contents: Contents, link: Link, end: Key?) -> Bool {
  every story in stories_of(contents, link) {
    key = Key { published: story.published, number: story.number }
    not story.outranks(link.best)
      and not key.is_before(link.from)
      and (if end is some(limit) { key.is_before(limit) })
  }
}

spec fn copies_in_tree(contents: Contents, root: Link?, story: Story) -> Int {
  if root is some(link) { stories_of(contents, link).count_of(story) } else { 0 }
}

spec fn copies_in_page(contents: Contents, node: Node, story: Story) -> Int {
  node.stories.count_of(story) + copies_below(contents, node.links, story)
}

spec fn copies_below(contents: Contents, links: [Link], story: Story) -> Int {
  links.sum(link => stories_of(contents, link).count_of(story))
}

spec fn is_ranked(stories: [Story]) -> Bool {
  every later in 0..stories.size {
    every earlier in 0..later { not stories[later].outranks(stories[earlier]) }
  }
}

// The rest describes the search while it's under way.

spec fn is_queue(candidates: Heap<Candidate>, window: Window) -> Bool {
  is_heap(candidates.items(), is_better) and every candidate in candidates.items() {
    if candidate is :found(story) { window.has(story.published) }
  }
}

spec fn are_under(candidates: [Candidate], ceiling: Story) -> Bool {
  every candidate in candidates { not candidate.best().outranks(ceiling) }
}

spec fn are_placed(candidates: [Candidate], contents: Contents) -> Bool {
  every candidate in candidates {
    if candidate is :unread(link, end) { is_placed(contents, link, end) }
  }
}

spec fn copies_waiting(candidates: [Candidate], contents: Contents, story: Story) -> Int {
  candidates.sum(candidate => match candidate {
    :found(found) => Int(found == story)
    :unread(link, _) => stories_of(contents, link).count_of(story)
  })
}

spec fn has_placed_branches(contents: Contents, node: Node, end: Key?) -> Bool {
  every at, child in node.links { is_placed(contents, child, node.end_of(at, end)) }
}

proof fn last_branch_ends_with_its_page(contents: Contents, link: Link, node: Node, end: Key?) {
  require is_placed(contents, link, end) and is_sound_page(contents, link, node)
  claim has_placed_branches(contents, node, end)
}
