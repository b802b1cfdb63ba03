// Keeps the pages that a transaction has decoded, so that a batch reads and writes each just once.
// A page is checked out to be worked on, and then put back, saved or discarded.
import ./page { Damaged, Kind, PageNumber, Pointer, Words }
import ./pager { Pager }

pub trait Paged: Owned {
  const kind: Kind
  read(edit words: Words) -> Self fails Damaged
  words(self) -> List<Int>
}

pub type Cache<T: Paged> { held: Map<PageNumber, T> = Map(), changed: Set<PageNumber> = Set() }

pub fn Cache.new<T: Paged>() -> Cache<T> { Cache<T> {} }

pub fn Cache.check_out(edit self, edit pager: Pager, number: PageNumber) -> T {
  @held.swap_remove(number) else {
    var words = pager.read(Pointer { page: number }, T.kind)
    T.read(edit words)
  }
}

// Takes back a page that hasn't changed since it was checked out.
pub fn Cache.put_back(edit self, number: PageNumber, take contents: T) { @held[number] = contents }

pub fn Cache.save(edit self, number: PageNumber, take contents: T) {
  @held[number] = contents
  @changed.add(number)
}

// Makes a page that was checked out spare.
pub fn Cache.discard(edit self, edit pager: Pager, number: PageNumber) {
  _ = @changed.swap_remove(number)
  pager.release(number)
}

// Hands the changed pages to the pager, in the order that they have in the file.
pub fn Cache.flush(edit self, edit pager: Pager) {
  for number in @changed.keys().sorted() {
    contents = @held.swap_remove(number) else panic("a changed page is still checked out")
    pager.write(number, T.kind, contents.words())
  }

  @changed.clear()
}
