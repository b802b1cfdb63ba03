// The journal holds the new images of the pages that a change overwrites, with the header last.
// It's saved atomically, so the change is made at the instant that the journal appears. From then
// on, copying it into the file of pages can be cut short and repeated any number of times.
import io
import ./page { PageNumber }

pub const file_name = "journal"

pub type Images = Map<PageNumber, List<u8>>

pub data DamagedJournal {}

// The journal appeared, but the disk didn't confirm that it would last.
pub data Unconfirmed { cause: io.Error }

// Returns the images of a change that wasn't finished, if there is one.
pub fn read(folder: io.Folder) -> Images? {
  contents = folder.read(file_name) catch io.Error { reason: :missing, .. } { return none }
  var images = Images(), last: PageNumber? = none
  for image in contents.chunks(page.size) {
    number = page.number_of(image) else fail DamagedJournal {}
    images[number] = image
    last = number
  }

  // A crash can't cut a journal short, so one with no header at its end has been damaged.
  if last != 0 { fail DamagedJournal {} }
  images
}

// Makes the change. If this fails with an io.Error, the change wasn't made.
pub fn save(folder: io.Folder, images: Images) {
  claim if succeeds { io.Folder.save returned _ }

  var contents = List<u8>()
  for _, image in images { contents.extend(image) }
  folder.save(file_name, contents) catch cause {
    // A journal that appeared has to stay. If it were removed, a power cut could bring it back
    // after a later change had reused the spare pages that it points to.
    has_appeared = folder.exists(file_name) catch _ { fail Unconfirmed { cause } }
    if has_appeared { fail Unconfirmed { cause } }
    fail cause
  }
}

// Copies a saved journal's images into the file of pages, and removes the journal.
pub fn finish(folder: io.Folder, images: Images, pages: io.File) {
  claim before io.Folder.remove(_, _, _) {
    io.File.sync returned _ and io.File.write_at never failed
  }

  claim before io.File.write_at(_, _, _) { io.File.sync never called }

  for number, image in images { pages.write_at(number * page.size, image) }
  pages.sync()

  // If a power cut undoes this removal, the same images are just copied again. The next change
  // overwrites none of them until its own journal has durably replaced this one.
  folder.remove(file_name, durable: false)
}

// Finishes any change that an earlier run left unfinished.
pub fn recover(folder: io.Folder, pages: io.File) {
  claim before finish(_, _, _) { save returned _ }

  images = read(folder) else return

  // The run that left the journal may have died before the disk confirmed it.
  save(folder, images) catch Unconfirmed(unconfirmed) { fail unconfirmed.cause }
  finish(folder, images, pages)
}
