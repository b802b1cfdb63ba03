import random
import system { FakeDisk }
import ./helpers { page_count_of, second }
import ./pager { in_transaction, only }

with Fs, Disk, FileInfo, FileControl = FakeDisk.new()

fn key_for(number: Number) -> Key { Key { published: second(500 - number % 1000), number } }

// An empty index is stored in the same way whatever its capacity.
fn create() { pager.create("db", only(Index.new(3).to_root())) }

fn change_index<E>(capacity: Capacity, work: fn(edit Index, edit Pager) fails E) {
  in_transaction((edit pager, edit roots) => {
    var index = Index.open(edit roots, capacity)
    work(edit index, edit pager)
    index.flush(edit pager)
    index.to_root()
  })
}

fn add_all(capacity: Capacity, numbers: [Number]) {
  change_index(capacity, (edit index, edit pager) => {
    for number in numbers { index.add(edit pager, key_for(number)) }
  })
}

fn remove_all(numbers: [Number]) {
  change_index(3, (edit index, edit pager) => {
    for number in numbers { index.remove(edit pager, number) }
  })
}

fn find_all(capacity: Capacity, numbers: [Number]) -> List<Key> {
  var (pager, roots) = pager.open("db", :reading)
  var index = Index.open(edit roots, capacity)
  numbers.filter_map(number => index.find(edit pager, number))
}

test "just the numbers that were added are found" (seed: u32, count: u8) {
  var rng = random.new(seed)
  candidates = List.filled_by(300, at => Number(at)) + [Number(Int.max_value())]
  var added = rng.sample(candidates, count)
  rng.shuffle(edit added)
  create()
  for batch in added.chunks(50) { add_all(3, batch) }
  expect find_all(3, candidates) == added.sorted().map(number => key_for(number))
}

test "rising numbers fill their pages, and falling ones fill half" {
  is_rising = each(true, false)
  numbers = List.filled_by(10 * max_entries, at => Number(if is_rising { at } else { 9999 - at }))
  create()
  add_all(max_stories, numbers)
  expect find_all(max_stories, numbers).size == numbers.size
  expect page_count_of(Fs.files["db/pages"]) == if is_rising { 12 } else { 21 }
}

// The index has to have just these numbers, in no more pages and levels than they call for.
fn expect_only(numbers: [Number]) {
  var (pager, roots) = pager.open("db", :reading)
  var index = Index.open(edit roots, 3)
  (keys, used) = index.contents(edit pager)
  expect keys == numbers.sorted().map(number => key_for(number))
  expect (used + pager.spare_pages()).sorted()
    == List.filled_by(pager.page_count - 1, at => PageNumber(at + 1))

  held = used.map(number => copy (index.cache.peek(number) else panic("every page was read")))
  if held.first() is some(top) { expect top.level == 0 or top.entries.size > 1 }
  for _, level in held.group_by(contents => contents.level) {
    expect level[..level.size - 1].all(contents => contents.entries.size >= 2)  // of 5
  }
}

test "numbers come and go in any order, and the pages stay half full" (seed: u32) {
  var rng = random.new(seed), present = List<Number>()
  candidates = List.filled_by(150, at => Number(at)) + [Number(Int.max_value())]
  create()
  for _ in 0..4 {
    absent = candidates.filter(number => not present.has(number))
    var added = rng.sample(absent, rng.below(absent.size + 1))
    if rng.chance(0.5) { added.sort() } else { rng.shuffle(edit added) }
    add_all(3, added)
    present.extend(added)

    rng.shuffle(edit present)
    remove_all(present.split_off(rng.below(present.size + 1)))
    expect_only(present)
    expect find_all(3, candidates) == present.sorted().map(number => key_for(number))
  }
}

test "an index can be emptied from either end" {
  // Three levels hold 125 numbers, so the rest are under a chain of pages with one entry each.
  var numbers = List.filled_by(each(126, 127), at => Number(at))
  create()
  add_all(3, numbers)
  if each(true, false) { numbers.reverse() }
  while numbers.pop() is some(number) {
    remove_all([number])
    expect_only(numbers)
  }
}

// Stores an index whose top page leads to two leaves, for the numbers below 10 and from 10 up.
fn forge(lower: [Int], upper: [Int]) {
  create()
  in_transaction((edit pager, edit _) => {
    first = pager.write(pager.allocate(), :index, lower)
    last = pager.write(pager.allocate(), :index, upper)
    top = pager.write(pager.allocate(), :index, [1, 2, 0, first.word(), 10, last.word()])
    Root { words: [top.word(), 1], top_page: top.page }
  })
}

fn leaf(numbers: [Int]) -> List<Int> {
  [0, numbers.size].list() + numbers.flat_map(number => [number, 0])
}

fn all_numbers() -> List<Number> {
  var (pager, roots) = pager.open("db", :reading)
  var index = Index.open(edit roots, 3)
  index.contents(edit pager).0.map(key => key.number)
}

test "a sound index lists its numbers" {
  forge(leaf([1, 9]), leaf([10, 11]))
  expect all_numbers() == [1, 9, 10, 11]
}

test "a page whose numbers are out of order or repeated is refused" {
  forge(leaf([5, each(4, 5)]), leaf([10]))
  expect find_all(3, [5]) fails Damaged { page: 1, problem: :out_of_order }
}

test "a page at the wrong level is refused" {
  forge(leaf([1]), [1, 1, 10, 1])
  expect find_all(3, [10]) fails Damaged { page: 2, problem: :mismatched }
}

test "a number in a leaf where it wouldn't be looked for is found" {
  (lower, upper) = each(([1, 10], [11, 12]), ([1, 2], [9, 12]))
  forge(leaf(lower), leaf(upper))
  expect all_numbers() fails Damaged { page: 2, problem: :mismatched }
}
