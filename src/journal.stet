// The journal holds the new images of the pages that a change overwrites, with the header last.
// It's saved atomically, so the change is made at the instant that the journal appears. From then
// on, copying it into the file of pages can be cut short and repeated any number of times.
//
// Its first page records its *origin*, as two lists that each follow their count. It's always saved
// in the full layout, but a journal in any of these three may be waiting beside a store:
// - *full*: the base, and then the top pages.
// - *base only*: the base, and then zeros, which read as no top pages. The base may fill the page.
// - *bare*: no such page, so its origin is empty, and it's believed beside any file.
//
// Versions that wrote the last two can finish a full journal. One doesn't look past the base. The
// other takes the first page for the header, whose number it has, until the real one replaces it.
import io
import ./page { PageNumber, Pointer }

pub const file_name = "journal"

// How many pointers fit in the first page, beside one count or two.
const base_only_room = page.max_words - 1
const full_room = page.max_words - 2

pub type Images = Map<PageNumber, List<u8>>

// What tells the file of pages that a change was made for from any other copy.
//
// `base` points to that file's header, and then to the pages that the change wrote straight to it.
// Only those that fit beside the top pages are saved.
//
// `top_pages` stand in for the header if it's unreadable. They point to what the file held, as the
// journal was saved, at each page that the new roots lead to. A spare page wouldn't do, since a
// power cut may take it back to what it held before a failed change wrote to it.
pub data Origin { base: List<Pointer> = [], top_pages: List<Pointer> = [] }

// A journal that an earlier run left. It may be as large as the store, so its images stay on disk.
pub type Leftover {
  file: io.File,
  origin: Origin = Origin {},
  places: Map<PageNumber, Place> = Map(),
}

// Where an image starts in a journal's file, and which image was found there.
data Place { at: Int, pointer: Pointer }

spec fn Place.had(self, image: [u8]) -> Bool {
  image.size == page.size and page.pointer_to(@pointer.page, image) == @pointer
}

pub table JournalError | message: Str {
  damaged              | "the journal is damaged"
  foreign              | "the journal and the file of pages don't belong together"
}

// A journal or a new store appeared, but the disk didn't confirm that it would last.
pub data Unconfirmed { cause: io.Error }

// Returns a change that wasn't finished, if there is one. Every page of its journal is checked.
pub fn read(folder: io.Folder, page_file: io.File) -> Leftover? {
  claim if succeeds and result is none { io.Folder.open failed io.Error { reason: :missing, .. } }

  file = folder.open(file_name) catch io.Error { reason: :missing, .. } { return none }
  leftover = scan(file) else fail JournalError.damaged
  if not leftover.belongs_with(page_file) { fail JournalError.foreign }
  leftover
}

fn scan(take file: io.File) -> Leftover? {
  var leftover = Leftover { file }, last: PageNumber? = none
  for at in 0..leftover.file.size() by page.size {
    image = try leftover.file.read_exact(at, page.size)
    number = try page.number_of(image)
    if page.has_kind(image, :journal_base) {
      leftover.origin = Origin.decode(image) catch _ { return none }
    } else {
      leftover.places[number] = Place { at, pointer: page.pointer_to(number, image) }
      last = number
    }
  }

  // A crash can't cut a journal short, so one with no header at its end has been damaged.
  if last == 0 { leftover } else { none }
}

// Returns a page's new image, or none if the journal doesn't replace that page.
pub fn Leftover.image(self, number: PageNumber) -> List<u8>? { @image_at(try @places.get(number)) }

fn Leftover.image_at(self, place: Place) -> List<u8> {
  claim if succeeds { place.had(result) }

  image = @file.read_exact(place.at, page.size) else fail JournalError.damaged
  number = page.number_of(image) else fail JournalError.damaged
  if page.pointer_to(number, image) != place.pointer { fail JournalError.damaged }
  image
}

fn Leftover.load(self) -> Images {
  claim if succeeds {
    every number: PageNumber {
      result.has(number) == @places.has(number)
        and if @places.has(number) { @places[number].had(result[number]) }
    }
  }

  var images: Images = Map()
  for number, place in @places { images[number] = @image_at(place) }
  images
}

fn Origin.decode(image: [u8]) -> Origin {
  var words = page.unseal(Pointer { page: 0 }, :journal_base, image)
  base = next_pointers(edit words)
  Origin {
    base,
    top_pages: if base.size < base_only_room { next_pointers(edit words) } else { [] },
  }
}

fn next_pointers(edit words: page.Words) -> List<Pointer> {
  List.filled_by(words.next_between(0, base_only_room), _ => words.next_pointer())
}

fn encode(origin: Origin, images: Images) -> List<u8> {
  base = origin.base.first_items(full_room - origin.top_pages.size)
  var contents = page.seal(0, :journal_base, counted_words(base) + counted_words(origin.top_pages))
  for _, image in images { contents.extend(image) }
  contents
}

fn counted_words(pointers: [Pointer]) -> List<Int> {
  [pointers.size].list() + pointers.map(pointer => pointer.word())
}

fn Leftover.belongs_with(self, page_file: io.File) -> Bool {
  header = pointer_in(page_file, 0)
    else return (@origin.base + @origin.top_pages).all(known => @explains(page_file, known))

  // Once the copy has reached the header, the base is out of date.
  header == @places[0].pointer
    or @origin.base.all(known => pointer_in(page_file, known.page) == known)
}

// Returns whether a page could be as it is if a power cut stopped this journal's copy.
fn Leftover.explains(self, page_file: io.File, known: Pointer) -> Bool {
  number = known.page
  if @places.get(number) is some(place) {
    found = page_file.read_exact(number * page.size, page.size) else return false
    return page.may_be_torn_between(found, known, place.pointer)
  }

  // A blank page is spare. The next change may have used it before the cut brought this journal
  // back.
  pointer_in(page_file, number) == known
    or known == page.pointer_to(number, page.seal(number, :spare_list, []))
}

// Returns none if the page is missing or damaged.
pub fn pointer_in(page_file: io.File, number: PageNumber) -> Pointer? {
  image = try page_file.read_exact(number * page.size, page.size)
  if page.number_of(image) == number { page.pointer_to(number, image) } else { none }
}

// Makes the change. If this fails with an io.Error, the change wasn't made.
pub fn save(folder: io.Folder, origin: Origin, images: Images) {
  claim if succeeds {
    any io.Folder.save(_, name, _, _, is_durable) returned _ { name == file_name and is_durable }
  }

  // A journal that appeared has to stay. If it were removed, a power cut could bring it back after
  // a later change had reused the spare pages that it points to.
  folder.save(file_name, encode(origin, images)) catch cause { fail_save(folder, file_name, cause) }
}

// Passes on a save's error, or fails with Unconfirmed if its file may have appeared all the same.
pub fn fail_save(folder: io.Folder, name: Str, cause: io.Error) -> never {
  has_appeared = folder.exists(name) catch _ { fail Unconfirmed { cause } }
  if has_appeared { fail Unconfirmed { cause } }
  fail cause
}

// Copies a saved journal's images into the file of pages, and removes the journal.
pub fn finish(folder: io.Folder, images: Images, page_file: io.File) {
  claim before io.Folder.remove(_, _, _) {
    io.File.sync returned _
      and io.File.write_at never failed
      and io.File.write_at.calls.size == images.size
  }

  claim before io.File.write_at(_, _, _) { io.File.sync never called }

  for number, image in images { page_file.write_at(number * page.size, image) }
  page_file.sync()

  // If a power cut undoes this removal, the same images are just copied again. The next change
  // overwrites none of them until its own journal has durably replaced this one.
  folder.remove(file_name, durable: false)
}

// Finishes any change that an earlier run left unfinished.
pub fn recover(folder: io.Folder, page_file: io.File) {
  claim before finish(_, _, _) { save returned _ }
  claim if succeeds {
    read returned none or any read(_, _) returned some(found) {
      any Leftover.load(leftover) returned loaded {
        leftover.places == found.places and finish(images: loaded) returned _
      }
    }
  }

  leftover = read(folder, page_file) else return
  images = leftover.load()

  // The run that left the journal may have died before the disk confirmed it.
  save(folder, leftover.origin, images) catch Unconfirmed(unconfirmed) { fail unconfirmed.cause }
  finish(folder, images, page_file)
}
