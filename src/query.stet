// Finds the best stories of a window. The search always takes the best candidate next, and a branch
// ranks as its best story does, so a page is only read if it might improve the answer.
import ./node { Link }
import ./pager { Pager }
import ./story { Key, Story, Window }
import ./tree

// A branch's stories are all before `end`, if it has one.
type Candidate = found(Story) | unread(Link, end: Key?)

fn Candidate.best(self) -> Story {
  match self {
    :found(story) => story
    :unread(link, _) => link.best
  }
}

fn is_better(a: Candidate, b: Candidate) -> Bool { a.best().outranks(b.best()) }

// Returns the window's first `limit` stories, in order of rank.
pub fn top(edit pager: Pager, root: Link?, window: Window, limit: Size) -> List<Story> {
  claim if succeeds { result.size <= limit }

  var answer = List<Story>(), candidates = Heap<Candidate>()
  if root is some(link) { offer_branch(edit candidates, window, link, none) }
  while answer.size < limit {
    match candidates.pop(is_better) {
      none => break
      some(:found(story)) => answer.push(story)
      some(:unread(link, end)) => {
        node = tree.read_node(edit pager, link, end)
        for story in node.stories {
          if window.has(story.published) { candidates.push(:found(story), is_better) }
        }

        for at, child in node.links {
          offer_branch(edit candidates, window, child, node.end_of(at, end))
        }
      }
    }
  }

  answer
}

fn offer_branch(edit candidates: Heap<Candidate>, window: Window, link: Link, end: Key?) {
  if window.meets(link.from, end) { candidates.push(:unread(link, end), is_better) }
}
