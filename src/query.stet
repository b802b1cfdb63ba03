// Finds the best stories of a window. The search always takes the best candidate next, and a branch
// ranks as its best story does, so a page is only read if it might improve the answer.
part query_model

import ./node { Link, Node }
import ./page { PageNumber }
import ./pager { Pager }
import ./story { Key, Story, Window }
import ./tree

// A branch's stories are all before `end`, if it has one.
type Candidate = found(Story) | unread(Link, end: Key?)

fn Candidate.best(self) -> Story {
  match self {
    :found(story) => story
    :unread(link, _) => link.best
  }
}

fn is_better(a: Candidate, b: Candidate) -> Bool { a.best().outranks(b.best()) }

// Returns the window's first `limit` stories, in order of rank.
pub fn top(edit pager: Pager, root: Link?, window: Window, limit: Size) -> List<Story> {
  claim if succeeds { result.size <= limit }

  // Whatever the file holds, the answer is in the window and in order of rank.
  claim if succeeds {
    (every story in result { window.has(story.published) }) and is_ranked(result)
  }

  // If the tree is sound, no story is invented or repeated. One of the window is only left out if
  // the answer is full, and it outranks none of those that are listed.
  claim every contents: Contents {
    if succeeds and is_sound(contents, root) {
      every story: Story {
        (listed, stored) = (result.count_of(story), copies_in_tree(contents, root, story))
        listed <= stored
          and if window.has(story.published) and listed < stored {
            result.size == limit and (every other in result { not story.outranks(other) })
          }
      }
    }
  }

  var answer = List<Story>(), candidates = Heap<Candidate>()
  if root is some(link) { offer_branch(edit candidates, window, link, none) }
  while answer.size < limit {
    invariant answer.size <= limit and is_ranked(answer)
    invariant every story in answer { window.has(story.published) }
    invariant is_queue(candidates, window)
    invariant every story in answer { are_under(candidates.items(), story) }
    invariant every contents: Contents {
      if is_sound(contents, root) { are_placed(candidates.items(), contents) }
    }

    invariant every contents: Contents {
      every story: Story {
        if is_sound(contents, root) and window.has(story.published) {
          answer.count_of(story) + copies_waiting(candidates.items(), contents, story)
            == copies_in_tree(contents, root, story)
        }
      }
    }

    match candidates.pop(is_better) {
      none => break
      some(:found(story)) => answer.push(story)
      some(:unread(link, end)) => {
        node = tree.read_node(edit pager, link, end)
        prove every contents: Contents {
          if is_sound(contents, root) { has_placed_branches(contents, node, end) }
        } by {
          last_branch_ends_with_its_page(contents, link, node, end)
        }

        offer_page(edit candidates, window, node, end)
      }
    }
  }

  answer
}

fn offer_page(edit candidates: Heap<Candidate>, window: Window, node: Node, end: Key?) {
  proved require is_queue(candidates, window)
  claim is_queue(candidates, window)
  claim every ceiling: Story {
    if are_under((old candidates).items(), ceiling) and node.is_under(ceiling) {
      are_under(candidates.items(), ceiling)
    }
  }

  claim every contents: Contents {
    if are_placed((old candidates).items(), contents) and has_placed_branches(contents, node, end) {
      are_placed(candidates.items(), contents)
    }
  }

  claim every contents: Contents {
    every story: Story {
      if has_placed_branches(contents, node, end) and window.has(story.published) {
        copies_waiting(candidates.items(), contents, story)
          == copies_waiting((old candidates).items(), contents, story)
            + copies_in_page(contents, node, story)
      }
    }
  }

  for at, story in node.stories {
    invariant every contents: Contents {
      every wanted: Story {
        if window.has(wanted.published) {
          copies_waiting(candidates.items(), contents, wanted)
            == copies_waiting((old candidates).items(), contents, wanted)
              + node.stories[..at].count_of(wanted)
        }
      }
    }

    if window.has(story.published) { candidates.push(:found(story), is_better) }
  }

  for at, child in node.links {
    invariant every contents: Contents {
      every wanted: Story {
        if has_placed_branches(contents, node, end) and window.has(wanted.published) {
          copies_waiting(candidates.items(), contents, wanted)
            == copies_waiting((old candidates).items(), contents, wanted)
              + node.stories.count_of(wanted)
              + copies_below(contents, node.links[..at], wanted)
        }
      }
    }

    offer_branch(edit candidates, window, child, node.end_of(at, end))
  }
}

fn offer_branch(edit candidates: Heap<Candidate>, window: Window, link: Link, end: Key?) {
  if window.meets(link.from, end) { candidates.push(:unread(link, end), is_better) }
}
