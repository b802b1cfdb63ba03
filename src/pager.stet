// One transaction on a store's file of pages. Page 0 is the header, which says how many pages there
// are, and ends with the *roots*: words of the caller's that lead to all the other pages.
//
// A page that the last commit doesn't use is written straight to the file, since nothing leads to
// it yet. Every other write waits in memory, and goes through the journal.
import io
import ./journal
import ./page { Damaged, Kind, PageNumber, Words }

const format_version = 1

pub type Access = reading | changing

pub type Refusal = no_store | store_exists | unknown_format(Int)

pub type Pager {
  folder: Path,
  file: io.File,
  journaled: journal.Images,       // These take the place of what the file has.
  fresh: Set<PageNumber> = Set(),  // the pages that this transaction allocated
  pub readonly page_count: PageNumber = 1,
  pub readonly pages_read: Int = 0,
}

fn pages_path(folder: Path) -> Path { "{folder}/pages" }

fn seal_header(page_count: PageNumber, roots: [Int]) -> List<u8> {
  var words: List<Int> = [format_version, page_count]
  words.extend(roots)
  page.seal(0, :header, words)
}

pub fn create(folder: Path, roots: [Int]) {
  io.make_folders(folder)

  // A journal that was left behind would be copied over the new store.
  if io.exists(journal.path_in(folder)) { fail Refusal.store_exists }
  io.save_new(pages_path(folder), seal_header(1, roots)) catch io.Error { reason: :exists, .. } {
    fail Refusal.store_exists
  }
}

// Waits for its turn, and returns the pager and the roots. Readers share a turn.
pub fn open(folder: Path, access: Access) -> (Pager, Words) {
  file = open_locked(folder, access) catch io.Error { reason: :missing, .. } {
    fail Refusal.no_store
  }

  if access is :changing { journal.recover(folder, file) }

  // A reader writes nothing, so it reads an unfinished change from the journal itself.
  var pager = Pager { folder, file, journaled: journal.read(folder) else Map() }
  var header = pager.read(0, :header)
  version = header.next()
  if version != format_version { fail Refusal.unknown_format(version) }
  pager.page_count = header.next_page()
  if access is :changing { pager.drop_abandoned_pages() }
  (pager, header)
}

fn open_locked(folder: Path, access: Access) -> io.File {
  path = pages_path(folder)
  is_reader = access is :reading
  file = if is_reader { io.open(path) } else { io.open_to_write(path, create: false) }

  // A writer holds the folder's lock while it waits for the file's. That keeps new readers out, so
  // a busy front page can't starve the votes.
  _turnstile = io.lock("{folder}/", shared: is_reader)
  file.lock(shared: is_reader)
  file
}

// Cuts off the pages that a failed change added. After a failed sync, a disk may never keep what's
// written to those blocks, so they can't just be overwritten.
fn Pager.drop_abandoned_pages(self) {
  wanted = @page_count * page.size
  size = @file.size()
  if size < wanted { fail Damaged { page: size / page.size, problem: :cut_short } }
  if size > wanted { @file.resize(wanted) }
}

pub fn Pager.read(edit self, number: PageNumber, kind: Kind) -> Words {
  claim @pages_read == old @pages_read + 1

  @pages_read += 1
  if @journaled.get(number) is some(image) { return page.unseal(number, kind, image) }
  image = @file.read_exact(number * page.size, page.size)
    else fail Damaged { page: number, problem: :cut_short }
  page.unseal(number, kind, image)
}

// Returns a page that isn't in use. The caller has to write it before the commit.
pub fn Pager.allocate(edit self) -> PageNumber {
  number = @page_count
  @page_count += 1
  @fresh.add(number)
  number
}

pub fn Pager.write(edit self, number: PageNumber, kind: Kind, words: [Int]) {
  claim if not (old @fresh).has(number) { io.File.write_at never called }

  image = page.seal(number, kind, words)
  if @fresh.has(number) {
    @file.write_at(number * page.size, image)
  } else {
    @journaled[number] = image
  }
}

// Makes every write durable, or none of them. If the disk fails once the journal is saved, the
// change still stands, so that error is returned and not raised.
pub fn Pager.commit(edit self, roots: [Int]) -> io.Error? {
  claim before journal.finish(_, _, _) { journal.save returned _ }
  claim if succeeds { journal.save returned _ }

  // The journal mustn't lead to a page that a power cut could still take away.
  if not @fresh.is_empty() { @file.sync() }
  @journaled[0] = seal_header(@page_count, roots)
  journal.save(@folder, @journaled)
  journal.finish(@folder, @journaled, @file) catch cause { return cause }
  none
}
