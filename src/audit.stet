// Reads a whole store and tests the rules that no single page can show. The rest are tested
// whenever a page is read: its order, its stretch of time, and that it's what its link describes.
import ./balance
import ./index { Index }
import ./node { Capacity, Link }
import ./page { Damaged, PageNumber }
import ./pager { Pager }
import ./story { Key, Number }
import ./tree { Tree }

// Each figure but the last covers both trees. `levels` is the height of the taller.
pub data Summary {
  stories: Int,
  levels: Int,
  tree_pages: Int,
  index_pages: Int,
  spare_pages: Int,
  hidden_stories: Int,
}

// The index and the tree disagree about this story, which only damage can cause.
pub data Disagreement { number: Number }

type Survey { keys: List<Key> = [], tree_pages: List<PageNumber> = [] }

pub fn check(edit pager: Pager, visible: Tree, hidden: Tree, edit index: Index) -> Summary {
  pager.check_size()
  var survey = Survey {}
  levels = max(survey.tree(edit pager, visible), survey.tree(edit pager, hidden))

  // A story that's in both trees has one key too many.
  (indexed, index_pages) = index.contents(edit pager)
  survey.keys.sort_by_int(key => key.number)
  compare(survey.keys, indexed)

  spare_pages = pager.spare_pages()
  account_for_pages(survey.tree_pages + index_pages + spare_pages, pager.page_count)
  Summary {
    stories: indexed.size,
    levels,
    tree_pages: survey.tree_pages.size,
    index_pages: index_pages.size,
    spare_pages: spare_pages.size,
    hidden_stories: hidden.root?.count else 0,
  }
}

// Returns the tree's height.
fn Survey.tree(edit self, edit pager: Pager, surveyed: Tree) -> Int {
  root = surveyed.root else return 0
  @branch(edit pager, surveyed.capacity, root, none)
}

// Returns the branch's height. Its stories have to be before `end`, if it has one.
fn Survey.branch(edit self, edit pager: Pager, capacity: Capacity, link: Link, end: Key?) -> Int {
  node = tree.read_node(edit pager, link, end)
  has_gap = node.stories.size < capacity and not node.links.is_empty()
  if has_gap or node.stories.size > capacity or balance.is_lopsided(node, capacity) {
    fail Damaged { page: link.pointer.page, problem: :misshapen }
  }

  @tree_pages.push(link.pointer.page)
  for story in node.stories { @keys.push(story.key()) }
  var height = 1
  for at, child in node.links {
    height = max(height, 1 + @branch(edit pager, capacity, child, node.end_of(at, end)))
  }

  height
}

// Both lists are in order of number, and the index's has no repeats.
fn compare(in_tree: [Key], indexed: [Key]) {
  claim succeeds == (in_tree == indexed)

  common = min(in_tree.size, indexed.size)
  for at in 0..common {
    if in_tree[at] != indexed[at] {
      fail Disagreement { number: min(in_tree[at].number, indexed[at].number) }
    }
  }

  if (in_tree.get(common) else indexed.get(common)) is some(extra) {
    fail Disagreement { number: extra.number }
  }
}

// Every page but the header has to be reached just once.
fn account_for_pages(take reached: List<PageNumber>, page_count: PageNumber) {
  reached.sort()
  for at, number in reached {
    expected = at + 1
    if number < expected { fail Damaged { page: number, problem: :shared } }
    if number > expected { fail Damaged { page: expected, problem: :leaked } }
    if number >= page_count { fail Damaged { page: number, problem: :cut_short } }
  }

  if reached.size + 1 < page_count { fail Damaged { page: reached.size + 1, problem: :leaked } }
}
