// The journal holds the new images of the pages that a change overwrites, with the header last.
// It's saved atomically, so the change is made at the instant that the journal appears. From then
// on, copying it into the file of pages can be cut short and repeated any number of times.
import io
import ./page { PageNumber, Pointer }

pub const file_name = "journal"
const max_base = page.max_words - 1

pub type Images = Map<PageNumber, List<u8>>

// `base` tells the file that the change was made for from any other copy. It points to that file's
// header, and then to the pages that the change wrote straight to it. Only a pageful is saved, and
// a journal from an earlier version has none.
pub data Journal { base: List<Pointer> = [], images: Images = Map() }

pub table JournalError | message: Str {
  damaged              | "the journal is damaged"
  foreign              | "the journal and the file of pages don't belong together"
}

// A journal or a new store appeared, but the disk didn't confirm that it would last.
pub data Unconfirmed { cause: io.Error }

// Returns a change that wasn't finished, if there is one.
pub fn read(folder: io.Folder, pages: io.File) -> Journal? {
  claim if succeeds and result is none { io.Folder.read failed io.Error { reason: :missing, .. } }

  contents = folder.read(file_name) catch io.Error { reason: :missing, .. } { return none }
  journal = decode(contents) else fail JournalError.damaged
  if not journal.belongs_with(pages) { fail JournalError.foreign }
  journal
}

fn decode(contents: [u8]) -> Journal? {
  var journal = Journal {}, last: PageNumber? = none
  for image in contents.chunks(page.size) {
    number = try page.number_of(image)
    if page.has_kind(image, :journal_base) {
      journal.base = decode_base(image) catch _ { return none }
    } else {
      journal.images[number] = image
      last = number
    }
  }

  // A crash can't cut a journal short, so one with no header at its end has been damaged.
  if last == 0 { journal } else { none }
}

fn decode_base(image: [u8]) -> List<Pointer> {
  var words = page.unseal(Pointer { page: 0 }, :journal_base, image)
  List.filled_by(words.next_between(0, max_base), _ => words.next_pointer())
}

// The base has the header's number, so a version that knows of no base puts the header in its
// place.
fn Journal.encode(self) -> List<u8> {
  base = @base.first_items(max_base)
  var contents = page.seal(0, :journal_base, [base.size].list() + base.map(known => known.word()))
  for _, image in @images { contents.extend(image) }
  contents
}

fn Journal.belongs_with(self, pages: io.File) -> Bool {
  // Once the copy has reached the header, it's new or torn, and the base is out of date.
  header = pointer_in(pages, 0) else return true
  header == page.pointer_to(0, @images[0])
    or @base.all(known => pointer_in(pages, known.page) == known)
}

// Returns none if the page is missing or damaged.
fn pointer_in(pages: io.File, number: PageNumber) -> Pointer? {
  image = try pages.read_exact(number * page.size, page.size)
  if page.number_of(image) == number { page.pointer_to(number, image) } else { none }
}

// Makes the change. If this fails with an io.Error, the change wasn't made.
pub fn save(folder: io.Folder, journal: Journal) {
  claim if succeeds {
    any io.Folder.save(_, name, _, _, is_durable) returned _ { name == file_name and is_durable }
  }

  // A journal that appeared has to stay. If it were removed, a power cut could bring it back after
  // a later change had reused the spare pages that it points to.
  folder.save(file_name, journal.encode()) catch cause { fail_save(folder, file_name, cause) }
}

// Passes on a save's error, or fails with Unconfirmed if its file may have appeared all the same.
pub fn fail_save(folder: io.Folder, name: Str, cause: io.Error) -> never {
  has_appeared = folder.exists(name) catch _ { fail Unconfirmed { cause } }
  if has_appeared { fail Unconfirmed { cause } }
  fail cause
}

// Copies a saved journal's images into the file of pages, and removes the journal.
pub fn finish(folder: io.Folder, images: Images, pages: io.File) {
  claim before io.Folder.remove(_, _, _) {
    io.File.sync returned _
      and io.File.write_at never failed
      and io.File.write_at.calls.size == images.size
  }

  claim before io.File.write_at(_, _, _) { io.File.sync never called }

  for number, image in images { pages.write_at(number * page.size, image) }
  pages.sync()

  // If a power cut undoes this removal, the same images are just copied again. The next change
  // overwrites none of them until its own journal has durably replaced this one.
  folder.remove(file_name, durable: false)
}

// Finishes any change that an earlier run left unfinished.
pub fn recover(folder: io.Folder, pages: io.File) {
  claim before finish(_, _, _) { save returned _ }
  claim if succeeds {
    read returned none
      or any read(_, _) returned some(found) { finish(images: found.images) returned _ }
  }

  journal = read(folder, pages) else return

  // The run that left the journal may have died before the disk confirmed it.
  save(folder, journal) catch Unconfirmed(unconfirmed) { fail unconfirmed.cause }
  finish(folder, journal.images, pages)
}
