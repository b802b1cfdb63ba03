// One transaction on a store's file of pages. Page 0 is the header, which says how many pages there
// are and where the spare ones are listed. It ends with the *roots*, which lead to all the pages in
// use.
//
// A page that the last commit doesn't use is written straight to the file, since nothing leads to
// it yet. Every other write waits in memory, and goes through the journal.
import io
import ./journal { Origin }
import ./page { Damaged, Kind, PageNumber, Pointer, Words }
import ./queue { Access }

// Format 1 is format 2 with no checksums in its pointers. They're filled in as pages are written.
// Format 3 is format 2 with the roots of a second tree, for the hidden stories.
type Format = Int where 1 <= it <= 3

const one_tree: Format = 2
const two_trees: Format = 3

const file_name = "pages"
const max_listed = page.max_words - 2
const no_list = Pointer { page: 0 }

pub type Refusal = no_store | store_exists | unknown_format(Int)

// How the header leads to a tree or the index: the words that its module reads back, and the page
// that they point to, unless it's empty.
pub data Root { words: List<Int>, top_page: PageNumber? }

pub data Roots { visible: Root, hidden: Root, index: Root }

// A version from before hiding can use the store just while nothing is hidden.
fn Roots.format(self) -> Format {
  if @hidden.top_page is none { one_tree } else { two_trees }
}

fn Roots.words(self) -> List<Int> {
  words = @visible.words + @index.words
  if @format() == two_trees { words + @hidden.words } else { words }
}

fn Roots.top_pages(self) -> List<PageNumber> {
  [@visible.top_page, @hidden.top_page, @index.top_page].filter_map(number => number)
}

pub type Pager {
  folder: io.Folder,
  file: io.File,
  leftover: journal.Leftover?,  // Its pages take the place of what the file has.
  journaled: journal.Images = Map(),  // So do these, which this transaction wrote.
  base: Map<PageNumber, Pointer> = Map(),  // the old header, and the fresh pages as written
  fresh: Set<PageNumber> = Set(),  // the pages that this transaction allocated
  reusable: List<PageNumber> = [],  // spare pages that the last commit doesn't use either
  released: List<PageNumber> = [],  // These can't be reused until this transaction has committed.
  next_spare_list: Pointer = no_list,  // the first list that hasn't been read
  abandoned_at: Int? = none,  // where the pages that a failed change added start, in bytes
  format: Format = one_tree,  // as of the last commit
  pub readonly page_count: PageNumber = 1,
  pub readonly pages_read: Int = 0,
}

fn seal_header(page_count: PageNumber, spare_list: Pointer, roots: Roots) -> List<u8> {
  var words: List<Int> = [roots.format(), page_count, spare_list.word()]
  words.extend(roots.words())
  page.seal(0, :header, words)
}

pub fn create(path: Path, roots: Roots) {
  // A store is never created beside a journal.
  claim before io.Folder.save_new(_, _, _) {
    any io.Folder.exists(_, name) returned false { name == journal.file_name }
  }

  folder = io.Folder.open_or_create(path)

  // There's no file of pages to take turns at yet. Without this lock, the second of two inits at
  // once could fail in `save_new` with a disk error, and not be told that the store exists.
  _lock = folder.lock()

  // A journal that was left behind is part of an earlier store.
  if folder.exists(journal.file_name) or folder.exists(file_name) { fail Refusal.store_exists }
  header = seal_header(1, no_list, roots)
  folder.save_new(file_name, header) catch cause { journal.fail_save(folder, file_name, cause) }
}

// Waits for its turn, and returns the pager and the roots' words. Readers share a turn.
pub fn open(path: Path, access: Access) -> (Pager, Words) {
  // No page is read before the file is locked. A writer has it to itself, and doesn't build on an
  // unfinished change.
  claim before Pager.read(_, _, _) {
    any io.File.lock(_, _, is_shared) returned _ {
      access is :reading or (not is_shared and journal.recover returned _)
    }
  }

  (folder, file) = open_locked(path, access) catch io.Error { reason: :missing, .. } {
    fail Refusal.no_store
  }

  // A reader writes nothing, so it reads an unfinished change from the journal itself.
  var leftover: journal.Leftover? = none
  match access {
    :reading => leftover = journal.read(folder, file)
    :changing => journal.recover(folder, file)
  }

  var pager = Pager { folder, file, leftover }
  var header = pager.read(Pointer { page: 0 }, :header)
  pager.base[0] = header.pointer()
  version = header.next()
  pager.format = Format.of(version) else fail Refusal.unknown_format(version)
  pager.page_count = header.next_page()
  pager.next_spare_list = header.next_pointer()
  if access is :changing {
    pager.check_size()
    wanted = pager.page_count * page.size
    if pager.file.size() > wanted { pager.abandoned_at = wanted }
  }

  (pager, header)
}

fn open_locked(path: Path, access: Access) -> (io.Folder, io.File) {
  is_reader = access is :reading
  folder = if is_reader { io.Folder.open_to_read(path) } else { io.Folder.open_to_edit(path) }
  file = if is_reader {
    folder.open(file_name)
  } else {
    folder.open_to_write(file_name, create: false)
  }

  queue.take_turn(folder, file, access)
  (folder, file)
}

// Returns whether the words that `open` returned end with the root of the hidden stories.
pub fn Pager.has_hidden_root(self) -> Bool { @format == two_trees }

// Fails if the file lacks any of its pages, even a spare one.
pub fn Pager.check_size(self) {
  size = @file.size()
  if size < @page_count * page.size { fail Damaged { page: size / page.size, problem: :cut_short } }
}

// Cuts off the pages that a failed change added. After a failed sync, a disk may never keep what's
// written to those blocks, so they can't just be overwritten.
//
// This waits until a page has to go to the disk. If it's the header that's out of date, those pages
// are in use, and the transaction's reads have to get the chance to notice.
fn Pager.drop_abandoned_pages(edit self) {
  if @abandoned_at.take() is some(size) { @file.resize(size) }
}

pub fn Pager.read(edit self, pointer: Pointer, kind: Kind) -> Words {
  claim @pages_read == old @pages_read + 1

  @pages_read += 1
  number = pointer.page
  if @journaled.get(number) is some(image) { return page.unseal(pointer, kind, image) }
  if @leftover is some(leftover) and leftover.image(number) is some(image) {
    return page.unseal(pointer, kind, image)
  }

  image = @file.read_exact(number * page.size, page.size)
    else fail Damaged { page: number, problem: :cut_short }
  page.unseal(pointer, kind, image)
}

// Returns a spare page, or else a new one. The caller has to write it or release it.
pub fn Pager.allocate(edit self) -> PageNumber {
  while @reusable.is_empty() and @next_spare_list != no_list { @read_spare_list() }
  number = @reusable.pop() else {
    @page_count += 1
    @page_count - 1
  }

  @fresh.add(number)
  number
}

// Makes a page spare. The caller mustn't have written it in this transaction.
pub fn Pager.release(edit self, number: PageNumber) {
  // Until the commit, a crash has to find the old contents of every page that was in use.
  claim if not (old @fresh).has(number) { @reusable == old @reusable }

  if @fresh.has(number) { @reusable.push(number) } else { @released.push(number) }
}

// The spare pages are listed in a chain of pages. Each has a pointer to the next, a count, and that
// many page numbers. The pages of the chain are spare too, once they've been read.
fn Pager.read_spare_list(edit self) {
  list = @next_spare_list.page
  var words = @read(@next_spare_list, :spare_list)
  if @released.has(list) { fail words.damaged(:malformed) }
  @next_spare_list = words.next_pointer()
  for _ in 0..words.next_between(0, max_listed) {
    @reusable.push(words.next_between(1, @page_count - 1))
  }

  @released.push(list)
}

fn Pager.write_spare_lists(edit self) {
  // A transaction that only released pages hasn't read the first list, and tops it up. Otherwise a
  // run of removals would make each page a list of its own, which the next batch couldn't use.
  if @fresh.is_empty() and not @released.is_empty() and @next_spare_list != no_list {
    @read_spare_list()
  }

  // A page that was added and then released would leave a hole in the file, or the file too short.
  for number in copy @reusable {
    if @fresh.has(number) { @write(number, :spare_list, []) }
  }

  for group in (@reusable.take() + @released.take()).chunks(max_listed + 1) {
    var words: List<Int> = [@next_spare_list.word(), group.size - 1]
    for number in group[1..] { words.push(number) }
    @next_spare_list = @write(group[0], :spare_list, words)
  }
}

// Reads the whole chain, and returns every spare page.
pub fn Pager.spare_pages(edit self) -> List<PageNumber> {
  while @next_spare_list != no_list { @read_spare_list() }
  @reusable + @released
}

pub fn Pager.write(edit self, number: PageNumber, kind: Kind, words: [Int]) -> ignorable Pointer {
  claim if not (old @fresh).has(number) { io.File.write_at never called }

  image = page.seal(number, kind, words)
  pointer = page.pointer_to(number, image)
  if @fresh.has(number) {
    @drop_abandoned_pages()
    @file.write_at(number * page.size, image)
    @base[number] = pointer
  } else {
    @journaled[number] = image
  }

  pointer
}

// Makes every write durable, or none of them. If the disk fails once the journal is saved, the
// change still stands, so that error is returned and not raised.
pub fn Pager.commit(edit self, roots: Roots) -> io.Error? {
  claim before journal.finish(_, _, _) { journal.save returned _ }
  claim if succeeds { journal.save returned _ }
  claim before journal.save(_, _, _) { (old @fresh).is_empty() or io.File.sync returned _ }
  claim before Pager.write(_, _, _, _) { io.File.sync never called }

  @write_spare_lists()
  if not @journaled.is_empty() { @drop_abandoned_pages() }

  // The journal mustn't lead to a page that a power cut could still take away.
  if not @fresh.is_empty() { @file.sync() }
  @journaled[0] = seal_header(@page_count, @next_spare_list, roots)
  top_pages = roots.top_pages().filter_map(number => journal.pointer_in(@file, number))
  journal.save(@folder, Origin { base: @base.values(), top_pages }, @journaled)
  journal.finish(@folder, @journaled, @file) catch cause { return cause }
  none
}
