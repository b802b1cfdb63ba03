// Each test forges a store whose checksums are right, as a bug in the engine would leave it.
import system { FakeDisk }
import ./helpers { page_in, put_page, story_at }
import ./page { Pointer }
import ./store { Change }
import ./story { Window }

with Fs, Disk, FileInfo, FileControl = FakeDisk.new()

const header = 0
const index_page = 1
const top_page = 2
const leaf_page = 3
const hidden_page = 4

// The words of a story and of a link, in the order that node.stet writes them.
type StoryWord = number | time | score
type LinkWord = pointer | from_time | from_number | count | best_number | best_time | best_score

// A tree's page has its counts of stories and of links, then the stories, and then the links.
const story_count = 0

fn story_word(position: Int, word: StoryWord) -> Int {
  2 + position * StoryWord.all.size + Int(word)
}

// The top page's one link follows its three stories.
fn leaf_link(word: LinkWord) -> Int { story_word(3, :number) + Int(word) }

// The index's page has its level and its count of entries, and then a number and a time for each.
const entry_count = 1

fn entry_number(position: Int) -> Int { 2 + 2 * position }

// The header has the format, the count of pages and the list of spare ones. The roots follow: the
// visible tree's, the index's and the hidden tree's. A tree's is its capacity, whether it has a top
// page, and the link to that. The index's is a pointer and a level.
const page_count = 1
const spare_list = 2
const visible_capacity = 3
const index_root = visible_link(:best_score) + 1
const hidden_capacity = index_root + 2

fn visible_link(word: LinkWord) -> Int { visible_capacity + 2 + Int(word) }

fn hidden_link(word: LinkWord) -> Int { hidden_capacity + 2 + Int(word) }

// The top page holds stories 1 to 3, and a leaf holds 4 and 5.
fn start() {
  store.create("db", 3)
  changes = List.filled_by(5, at => Change.add(story_at(at + 1, at + 1, 90 - at)))
  expect store.apply("db", changes) is none
  expect store.check("db").tree_pages == 2
}

// Sets one word of a page, and seals it and the pages above it again.
fn forge(number: PageNumber, kind: page.Kind, position: Int, value: Int) {
  image = page_in(Fs.files["db/pages"], number)
  var stored = page.unseal(Pointer { page: number }, kind, image)
  var words = List.filled_by(page.max_words, _ => stored.next())
  words[position] = value
  sealed = page.seal(number, kind, words)
  put_page(edit Fs.files["db/pages"], number, sealed)
  pointer = page.pointer_to(number, sealed).word()
  if number == leaf_page { forge(top_page, :stories, leaf_link(:pointer), pointer) }
  if number == top_page { forge(header, :header, visible_link(:pointer), pointer) }
  if number == index_page { forge(header, :header, index_root, pointer) }
  if number == hidden_page { forge(header, :header, hidden_link(:pointer), pointer) }
}

test "a story that outranks one above it is found" {
  start()
  forge(leaf_page, :stories, story_word(0, :score), 100)
  expect store.check("db") fails Damaged { page: leaf_page, problem: :mismatched }
  forge(top_page, :stories, leaf_link(:best_score), 100)
  expect store.check("db") fails Damaged { page: top_page, problem: :out_of_order }
}

test "a story outside its branch's stretch of time is found" {
  start()
  forge(leaf_page, :stories, story_word(1, :time), 0)
  expect store.check("db") fails Damaged { page: leaf_page, problem: :mismatched }

  // A query that reads the page reports it too, and a change doesn't write it again.
  expect store.top("db", Window {}, 5) fails Damaged { page: leaf_page, problem: :mismatched }
  expect store.apply("db", [:vote(4, 1)]) fails Damaged { page: leaf_page, problem: :mismatched }
}

test "a gap that wasn't refilled is found" {
  start()
  forge(header, :header, visible_capacity, 4)
  expect store.check("db") fails Damaged { page: top_page, problem: :misshapen }
}

test "a page that's overfull is found" {
  store.create("db", 4)
  expect store.apply("db", List.filled_by(4, at => Change.add(story_at(at, at, 0)))) is none
  forge(header, :header, visible_capacity, 3)
  expect store.check("db") fails Damaged { page: top_page, problem: :misshapen }
}

test "a lopsided branch is found" {
  start()
  forge(top_page, :stories, leaf_link(:count), 5)
  forge(header, :header, visible_link(:count), 8)
  expect store.check("db") fails Damaged { page: top_page, problem: :misshapen }
}

test "a page that has lost a story is refused by queries and changes too" {
  start()
  forge(leaf_page, :stories, story_count, 1)
  expect store.top("db", Window {}, 5) fails Damaged { page: leaf_page, problem: :mismatched }
  expect store.apply("db", [:vote(4, 1)]) fails Damaged { page: leaf_page, problem: :mismatched }
}

test "a duplicated story is found" {
  start()
  forge(leaf_page, :stories, story_word(1, :number), 2)
  expect store.check("db") fails Disagreement { number: 2 }
}

// Hides story 5, in a page of its own.
fn start_with_one_hidden() {
  start()
  expect store.apply("db", [:hide(5)]) is none
  expect store.check("db").tree_pages == 3
}

test "a story that's both hidden and not is found" {
  start_with_one_hidden()
  for at, value in [5, 5_000_000, 86] {
    forge(leaf_page, :stories, story_word(1, StoryWord.all[at]), value)
  }

  forge(leaf_page, :stories, story_count, 2)
  forge(top_page, :stories, leaf_link(:count), 2)
  forge(header, :header, visible_link(:count), 5)
  expect store.check("db") fails Disagreement { number: 5 }
}

test "a wrong page of hidden stories is found, and queries for the others still work" {
  start_with_one_hidden()
  forge(hidden_page, :stories, story_word(0, :score), 100)
  expect store.check("db") fails Damaged { page: hidden_page, problem: :mismatched }
  expect store.top("db", Window {}, 5, :hidden) fails Damaged { page: hidden_page, .. }
  expect store.top("db", Window {}, 5).stories.size == 4
  expect store.look_up("db", 4) succeeds
}

test "a dropped story is found" {
  start()
  forge(index_page, :index, entry_number(5), 6)
  forge(index_page, :index, entry_count, 6)
  expect store.check("db") fails Disagreement { number: 6 }
  expect store.look_up("db", 6) fails Disagreement { number: 6 }
}

test "a page that nothing leads to is found" {
  start()
  Fs.files["db/pages"].extend(page.seal(4, :stories, []))
  forge(header, :header, page_count, 5)
  expect store.check("db") fails Damaged { page: 4, problem: :leaked }
}

test "a file that's cut short is found, even if it only lost a spare page" {
  start()
  Fs.files["db/pages"].extend(page.seal(4, :spare_list, [0, 1, 5]) + page.seal(5, :stories, []))
  forge(header, :header, page_count, 6)
  forge(header, :header, spare_list, 4)
  expect store.check("db").spare_pages == 2

  Fs.files["db/pages"].truncate(5 * page.size)
  expect store.apply("db", [:vote(4, 1)]) fails Damaged { page: 5, problem: :cut_short }
  expect store.check("db") fails Damaged { page: 5, problem: :cut_short }
}

test "a page that's lost or used twice is found" {
  expect account_for_pages([3, 1, 2], 4) succeeds
  expect account_for_pages([3, 1], 4) fails Damaged { page: 2, problem: :leaked }
  expect account_for_pages([2, 1], 4) fails Damaged { page: 3, problem: :leaked }
  expect account_for_pages([2, 1, 2, 3], 4) fails Damaged { page: 2, problem: :shared }
  expect account_for_pages([2, 1, 3], 3) fails Damaged { page: 3, problem: :cut_short }
}
