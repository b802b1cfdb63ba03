import system { FakeDisk }
import ./helpers { put_page }

with Fs, Disk, FileInfo, FileControl = FakeDisk.new()

// Returns the roots of a store that holds just one thing, whose words come first in the header.
pub fn only(root: Root) -> Roots {
  nothing = Root { words: [], top_page: none }
  Roots { visible: root, hidden: nothing, index: nothing }
}

// Makes a change to such a store, "db". `work` reads the old root, and returns the new one.
pub fn in_transaction<E>(work: fn(edit Pager, edit Words) -> Root fails E) {
  var (pager, roots) = open("db", :changing)
  root = work(edit pager, edit roots)
  expect pager.commit(only(root)) is none
}

// These tests keep one number in each page. The roots are a count, and then the pages.
pub fn listing(page_numbers: [Int]) -> Roots {
  only(Root { words: [page_numbers.size].list() + page_numbers, top_page: none })
}

pub fn add_one_and_append(value: Int) -> io.Error? {
  var (pager, roots) = open("db", :changing)
  var page_numbers = List.filled_by(roots.next(), _ => Int(roots.next_page()))
  for number in page_numbers {
    var words = pager.read(Pointer { page: number }, :index)
    pager.write(number, :index, [words.next() + 1])
  }

  added = pager.allocate()
  pager.write(added, :index, [value])
  page_numbers.push(added)
  pager.commit(listing(page_numbers))
}

pub fn stored_values() -> List<Int> {
  var (pager, roots) = open("db", :reading)
  List.filled_by(roots.next(), _ => {
    var words = pager.read(roots.next_pointer(), :index)
    words.next()
  })
}

pub fn start_with_two_pages() {
  create("db", listing([]))
  for value in [10, 20] { expect add_one_and_append(value) is none }
}

test "a commit is read back, and leaves no journal" {
  start_with_two_pages()
  expect stored_values() == [11, 20]
  expect Fs.files.keys() == ["db/pages"]
}

test "a store has to be created, and only once" {
  expect stored_values() fails Refusal.no_store
  start_with_two_pages()
  expect create("db", listing([])) fails Refusal.store_exists
  expect stored_values() == [11, 20]
}

test "a transaction that isn't committed changes nothing, and its pages are cut off" {
  start_with_two_pages()
  var (pager, _) = open("db", :changing)
  pager.write(1, :index, [99])
  for _ in 0..3 { pager.write(pager.allocate(), :index, [99]) }
  _ = take pager
  expect stored_values() == [11, 20]
  expect add_one_and_append(30) is none
  expect Fs.files["db/pages"].size == 4 * page.size
}

// Does what a commit does until its journal is saved, as if it were killed then.
pub fn commit_without_copying(edit pager: Pager, roots: Roots) {
  pager.journaled[0] = seal_header(pager.page_count, no_list, roots)
  journal.save(pager.folder, Origin { base: pager.base.values() }, pager.journaled)
}

test "only the pages that were in use go through the journal" {
  start_with_two_pages()
  var (pager, _) = open("db", :changing)
  pager.write(2, :index, [77])
  before = copy Fs.files["db/pages"]
  pager.write(pager.allocate(), :index, [30])
  expect pager.journaled.keys() == [2]
  expect Fs.files["db/pages"] == before + page.seal(3, :index, [30])
}

test "a file that's cut short, or from another version, is refused" {
  start_with_two_pages()
  Fs.files["db/pages"].truncate(2 * page.size + 5)
  expect stored_values() fails Damaged { page: 2, problem: :cut_short }
  expect add_one_and_append(30) fails Damaged { page: 2, problem: :cut_short }

  // A writer is refused even if it wouldn't read that page.
  expect open("db", :changing) fails Damaged { page: 2, problem: :cut_short }
  version = each(0, 4)
  Fs.files["db/pages"] = page.seal(0, :header, [version])
  expect stored_values() fails Refusal.unknown_format(version)
}

// Moves each value to another page, as a rebuild does.
fn move_every_page() -> io.Error? {
  var (pager, roots) = open("db", :changing)
  page_numbers = List.filled_by(roots.next(), _ => roots.next_page())
  var moved = List<Int>()
  for number in page_numbers {
    var words = pager.read(Pointer { page: number }, :index)
    pager.release(number)
    spare = pager.allocate()
    expect not page_numbers.has(spare)
    pager.write(spare, :index, [words.next()])
    moved.push(spare)
  }

  pager.commit(listing(moved))
}

fn spare_and_total() -> (List<PageNumber>, Int) {
  var (pager, _) = open("db", :reading)
  (pager.spare_pages().sorted(), pager.page_count)
}

test "released pages are reused by later transactions, so the file stops growing" {
  start_with_two_pages()
  for _ in 0..20 { expect move_every_page() is none }
  expect stored_values() == [11, 20]
  (spare, total) = spare_and_total()
  expect spare.size == 3 and total == 6
}

test "a list of spare pages that a lost write left out of date isn't used" {
  start_with_two_pages()
  expect move_every_page() is none
  var (first, _) = open("db", :reading)
  list = first.next_spare_list.page
  _ = take first

  // It once listed the pages that are now in use.
  stale = page.seal(list, :spare_list, [0, 2, 3, 4])
  put_page(edit Fs.files["db/pages"], list, stale)
  expect add_one_and_append(30) fails Damaged { page: list, problem: :out_of_date }
  expect stored_values() == [11, 20]
}

test "a chain of spare pages that leads back to itself is reported" {
  create("db", listing([]))
  header = seal_header(2, Pointer { page: 1 }, listing([]))
  Fs.files["db/pages"] = header + page.seal(1, :spare_list, [1, 0])
  expect spare_and_total() fails Damaged { page: 1, problem: :malformed }
}

test "a power cut while pages are reused loses no value and no page" {
  start_with_two_pages()
  for _ in 0..3 { expect move_every_page() is none }
  Disk.power_loss_after = each(0..16)
  _ = move_every_page() catch _ {}
  Disk.restart(each(0..8))
  expect stored_values() == [11, 20]
  (spare, total) = spare_and_total()
  expect spare.size == total - 3
}

test "more spare pages than one list holds are all kept, and all reused" {
  create("db", listing([]))
  count = each(max_listed + 1, max_listed + 2, 2 * max_listed + 5)
  var (first, _) = open("db", :changing)
  for number in List.filled_by(count, _ => first.allocate()) { first.release(number) }
  expect first.commit(listing([])) is none
  _ = take first
  expect spare_and_total() == (List.filled_by(count, at => PageNumber(at + 1)), count + 1)

  // Only the pages that hold the lists have to wait for the commit.
  var (second, _) = open("db", :changing)
  reusable = count - count.ceil_div(max_listed + 1)
  expect Set.of(List.filled_by(reusable, _ => second.allocate())).size == reusable
  expect second.page_count == count + 1 and second.allocate() == count + 1
}
