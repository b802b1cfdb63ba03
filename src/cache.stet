// Keeps the pages that a transaction has decoded, so that a batch reads and writes each just once.
// A page is checked out to be worked on, and then put back, saved or discarded.
import ./page { Damaged, Kind, PageNumber, Pointer, Words }
import ./pager { Pager }

pub trait Paged: Owned {
  const kind: Kind
  read(edit words: Words) -> Self fails Damaged
  words(self) -> List<Int>
  children(self) -> List<Pointer>
  set_child(edit self, at: Int, child: Pointer)
}

// What the cache was asked to do. Only proofs read this.
pub type Event<T> =
  | checked_out(PageNumber, T)
  | checked_in(PageNumber, T)
  | added(PageNumber, T)
  | discarded(PageNumber)

pub type Cache<T: Paged> {
  held: Map<PageNumber, T> = Map(),
  changed: Set<PageNumber> = Set(),
  pub readonly history: ProofOnly<List<Event<T>>> = proof_only([]),
}

pub fn Cache.new<T: Paged>() -> Cache<T> { Cache<T> {} }

pub fn Cache.check_out(edit self, edit pager: Pager, pointer: Pointer) -> T {
  contents = @held.swap_remove(pointer.page) else {
    var words = pager.read(pointer, T.kind)
    T.read(edit words)
  }

  @history = proof_only(@history + [:checked_out(pointer.page, contents)])
  contents
}

// Returns a page if this transaction has decoded or made it.
pub fn Cache.peek(self, number: PageNumber) -> read T? { @held.get(number) }

// Takes back a page that hasn't changed since it was checked out.
pub fn Cache.put_back(edit self, number: PageNumber, take contents: T) {
  @history = proof_only(@history + [:checked_in(number, contents)])
  @held[number] = contents
}

pub fn Cache.save(edit self, number: PageNumber, take contents: T) {
  @put_back(number, contents)
  @changed.add(number)
}

// Saves a new page, and returns its number.
pub fn Cache.add(edit self, edit pager: Pager, take contents: T) -> PageNumber {
  number = pager.allocate()
  @history = proof_only(@history + [:added(number, contents)])
  @held[number] = contents
  @changed.add(number)
  number
}

// Makes a page that was checked out spare.
pub fn Cache.discard(edit self, edit pager: Pager, number: PageNumber) {
  @history = proof_only(@history + [:discarded(number)])
  _ = @changed.swap_remove(number)
  pager.release(number)
}

// Hands the changed pages to the pager, and returns the new pointer to the root.
pub fn Cache.flush(edit self, edit pager: Pager, root: Pointer) -> Pointer {
  flushed = @flush_branch(edit pager, root)
  if not @changed.is_empty() {
    panic("a changed page is checked out, or nothing leads to it")
  }

  flushed
}

// A page holds its children's checksums, so it's written after them, and whenever one of them is.
// The way to a changed page is all in the cache, since it was checked out on the way down.
fn Cache.flush_branch(edit self, edit pager: Pager, pointer: Pointer) -> Pointer {
  var contents = @held.swap_remove(pointer.page) else return pointer
  var has_changed = @changed.swap_remove(pointer.page)
  for at, child in contents.children() {
    flushed = @flush_branch(edit pager, child)
    if flushed != child {
      contents.set_child(at, flushed)
      has_changed = true
    }
  }

  if has_changed { pager.write(pointer.page, T.kind, contents.words()) } else { pointer }
}
