// When a branch is lopsided, and how its stories are shared out when it's rebuilt.
import ./node { Capacity, Node, max_links }
import ./story { Story }

// No branch may have over a third of the stories below a page, give or take a pageful. So a tree's
// height grows by about one each time that its stories triple.
fn largest_share(below: Int, capacity: Capacity) -> Int { capacity + below / 3 }

pub fn is_lopsided(node: Node, capacity: Capacity) -> Bool {
  limit = largest_share(node.count() - node.stories.size, capacity)
  node.links.any(link => link.count > limit)
}

// Returns how many equal branches a rebuilt page divides the stories below it into.
pub fn branch_count(below: Size, capacity: Capacity) -> Int {
  // No story is left without a branch, no branch is empty, and the page isn't lopsided.
  claim 0 <= result <= min(max_links, below)
  claim if below > 0 {
    result > 0 and below.ceil_div(result) <= largest_share(below, capacity)
  }

  min(max_links, below.ceil_div(capacity))
}

// Returns the best stories, at most `capacity` of them, in order of rank. The others are moved to
// the front of the slice, and keep their order.
pub fn take_best(edit stories: [Story], capacity: Capacity) -> List<Story> {
  claim every story in result { (old stories).has(story) }

  // Each story ends up in just one of the two places.
  claim result.size <= stories.size
  claim every story: Story {
    result.count_of(story) + stories[..stories.size - result.size].count_of(story)
      == (old stories).count_of(story)
  }

  weakest = weakest_of_best(stories, capacity) else return []
  var best = List<Story>(), others = 0
  for at in 0..stories.size {
    invariant others + best.size == at and others >= 0 and stories[at..] == (old stories)[at..]
    invariant every story: Story {
      best.count_of(story) + stories[..others].count_of(story)
        == (old stories)[..at].count_of(story)
    }

    if weakest.outranks(stories[at]) {
      stories[others] = stories[at]
      others += 1
    } else {
      best.push(stories[at])
    }
  }

  best.sort_with((a, b) => a.outranks(b))
  best
}

fn weakest_of_best(stories: [Story], capacity: Capacity) -> Story? {
  var kept = Heap<Story>()
  for story in stories {
    if kept.size < capacity {
      kept.push(story, is_weaker)
    } else if kept.peek() is some(weakest) and story.outranks(weakest) {
      kept.replace_first(story, is_weaker)
    }
  }

  kept.peek()
}

fn is_weaker(a: Story, b: Story) -> Bool { b.outranks(a) }
