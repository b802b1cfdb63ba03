import random
import system { FakeDisk }
import ./helpers { second }

with Fs, Disk, FileInfo, FileControl = FakeDisk.new()

fn key_for(number: Number) -> Key { Key { published: second(500 - number % 1000), number } }

fn add_all(capacity: Capacity, numbers: [Number]) {
  var (pages, roots) = pager.open("db", :changing)
  var index = Index.open(edit roots, capacity)
  for number in numbers { index.add(edit pages, key_for(number)) }
  index.flush(edit pages)
  expect pages.commit(index.roots()) is none
}

fn find_all(capacity: Capacity, numbers: [Number]) -> List<Key> {
  var (pages, roots) = pager.open("db", :reading)
  var index = Index.open(edit roots, capacity)
  numbers.filter_map(number => index.find(edit pages, number))
}

fn page_count() -> Int { Fs.files["db/pages"].size / page.size }

test "just the numbers that were added are found" (seed: u32, count: u8) {
  var rng = random.new(seed)
  candidates = List.filled_by(300, at => Number(at)) + [Number(Int.max_value())]
  var added = rng.sample(candidates, count)
  rng.shuffle(edit added)
  pager.create("db", Index.new(3).roots())
  for batch in added.chunks(50) { add_all(3, batch) }
  expect find_all(3, candidates) == added.sorted().map(number => key_for(number))
}

test "rising numbers fill their pages, and falling ones fill half" {
  is_rising = each(true, false)
  numbers = List.filled_by(10 * max_entries, at => Number(if is_rising { at } else { 9999 - at }))
  pager.create("db", Index.new(max_stories).roots())
  add_all(max_stories, numbers)
  expect find_all(max_stories, numbers).size == numbers.size
  expect page_count() == if is_rising { 12 } else { 21 }
}
