// A B+ tree from a story's number to its publication time, which is what finds the story in the
// priority search tree. It doesn't say which page holds the story, so no vote has to change it.
// Every page but the last of its level is at least half full.
import ./cache { Cache, Paged }
import ./node { Capacity, max_stories }
import ./page { Damaged, PageNumber, Pointer, Words }
import ./pager { Pager, Root }
import ./story { Key, Number }

const max_entries = (page.max_words - 2) / 2

// In a leaf, the value is a time in microseconds. Above, it points to the page that has the numbers
// from this one up to the next entry's. Each level above the leaves starts at 0.
data Entry { number: Number, value: Int }

// Leaves are at level 0.
data IndexPage { level: Size, entries: List<Entry> }

IndexPage is Paged {
  kind = :index

  fn words(self) -> List<Int> {
    var words: List<Int> = [@level, @entries.size]
    for entry in @entries { words.extend([Int(entry.number), entry.value]) }
    words
  }

  fn read(edit words: Words) -> IndexPage {
    level = Size.of(words.next()) else fail words.damaged(:malformed)
    entries = List.filled_by(words.next_between(1, max_entries), _ => Entry {
      number: words.next_between(0, Int.max_value()),
      value: if level == 0 { words.next_moment().micros() } else { words.next() },
    })

    for at in 1..entries.size {
      if entries[at - 1].number >= entries[at].number { fail words.damaged(:out_of_order) }
    }

    IndexPage { level, entries }
  }

  fn children(self) -> List<Pointer> {
    if @level == 0 { [] } else { @entries.map(entry => entry.pointer()) }
  }

  fn set_child(edit self, at: Int, child: Pointer) { @entries[at].value = child.word() }
}

// Returns how many entries have this number or a lower one.
fn IndexPage.count_up_to(self, number: Number) -> Int {
  @entries.partition_point(entry => entry.number <= number)
}

fn Entry.published(self) -> Moment {
  Moment.checked_from_micros(@value) else panic("a leaf's times are checked as it's read")
}

fn Entry.pointer(self) -> Pointer { Pointer.from_word(@value) }

data Place { pointer: Pointer, level: Size }

fn Place.child(self, entry: Entry) -> Place {
  Place { pointer: entry.pointer(), level: @level - 1 }
}

pub type Index { entries_per_page: Int, root: Place? = none, cache: Cache<IndexPage> = Cache.new() }

// The index fills the same share of each page as the tree does.
pub fn Index.new(capacity: Capacity) -> Index {
  Index { entries_per_page: max_entries * capacity / max_stories }
}

pub fn Index.open(edit roots: Words, capacity: Capacity) -> Index {
  var index = Index.new(capacity)
  (pointer, level) = (roots.next_pointer(), roots.next_between(0, 64))
  if pointer.page != 0 { index.root = Place { pointer, level } }
  index
}

// Its words are those that `open` reads.
pub fn Index.to_root(self) -> Root {
  root = @root else return Root { words: [0, 0], top_page: none }
  Root { words: [root.pointer.word(), root.level], top_page: root.pointer.page }
}

pub fn Index.flush(edit self, edit pager: Pager) {
  if edit @root is some(root) { root.pointer = @cache.flush(edit pager, root.pointer) }
}

pub fn Index.find(edit self, edit pager: Pager, number: Number) -> Key? {
  var place = try @root
  loop {
    contents = @check_out(edit pager, place)
    up_to: Entry? = contents.entries.get(contents.count_up_to(number) - 1)
    @cache.put_back(place.pointer.page, contents)
    nearest = try up_to
    if place.level == 0 {
      if nearest.number != number { return none }
      return Key { published: nearest.published(), number }
    }

    place = place.child(nearest)
  }
}

// The index mustn't already have this number.
pub fn Index.add(edit self, edit pager: Pager, key: Key) {
  entry = Entry { number: key.number, value: key.published.micros() }
  root = @root else {
    @root = Place { pointer: @new_page(edit pager, 0, [entry]).pointer(), level: 0 }
    return
  }

  upper_half = @insert(edit pager, root, entry, is_last: true) else return
  lower_half = Entry { number: 0, value: root.pointer.word() }
  level = root.level + 1
  above = @new_page(edit pager, level, [lower_half, upper_half])
  @root = Place { pointer: above.pointer(), level }
}

// Returns the entry for a new page, if this one had to be split. `is_last` says whether it's the
// last page of its level.
fn Index.insert(edit self, edit pager: Pager, place: Place, entry: Entry, is_last: Bool) -> Entry? {
  var contents = @check_out(edit pager, place)
  at = contents.count_up_to(entry.number)
  is_at_end = is_last and at == contents.entries.size
  added = if place.level == 0 {
    some(entry)
  } else {
    above = contents.entries.get(at - 1)
      else fail Damaged { page: place.pointer.page, problem: :mismatched }
    @insert(edit pager, place.child(above), entry, is_at_end)
  }

  new_entry = added else {
    @cache.put_back(place.pointer.page, contents)
    return none
  }

  contents.entries.insert(at, new_entry)
  var split: Entry? = none
  if contents.entries.size > @entries_per_page {
    // Numbers mostly rise, so a page that's split at the very end is left full.
    kept = if is_at_end { at } else { contents.entries.size / 2 }
    split = @new_page(edit pager, place.level, contents.entries.split_off(kept))
  }

  @cache.save(place.pointer.page, contents)
  split
}

// The index has to have this number.
pub fn Index.remove(edit self, edit pager: Pager, number: Number) {
  var root = @root else panic("a number was found in an empty index")
  var contents = @check_out_without(edit pager, root, number)
  while root.level > 0 and contents.entries.size == 1 {
    @cache.discard(edit pager, root.pointer.page)
    root = root.child(contents.entries[0])
    contents = @check_out(edit pager, root)
  }

  if contents.entries.is_empty() {
    @cache.discard(edit pager, root.pointer.page)
    @root = none
  } else {
    @cache.save(root.pointer.page, contents)
    @root = root
  }
}

// Takes a number out of a branch, and returns its top page, which may now be sparse or empty. The
// caller has to save or discard that.
fn Index.check_out_without(
  edit self,
  edit pager: Pager,
  place: Place,
  number: Number,
) -> IndexPage {
  var contents = @check_out(edit pager, place)
  at = contents.count_up_to(number) - 1
  if place.level == 0 {
    if contents.entries.remove(at).number != number { panic("a number that was found is gone") }
    return contents
  }

  child = place.child(contents.entries[at])
  below = @check_out_without(edit pager, child, number)
  if below.entries.is_empty() {
    // Only the last page of a level gets this far, so no later entry has to take over its start.
    @cache.discard(edit pager, child.pointer.page)
    contents.entries.remove(at)
    return contents
  }

  is_sparse = below.entries.size < @entries_per_page / 2
  @cache.save(child.pointer.page, below)
  if is_sparse and contents.entries.size > 1 {
    @merge(edit pager, place, edit contents.entries, max(at, 1))
  }

  contents
}

// Joins the child at this position to the one before it. If they don't fit in one page, each gets
// half.
fn Index.merge(edit self, edit pager: Pager, parent: Place, edit children: List<Entry>, at: Int) {
  (left, right) = (parent.child(children[at - 1]), parent.child(children[at]))
  var lower = @check_out(edit pager, left), upper = @check_out(edit pager, right)
  lower.entries.extend(upper.entries)
  if lower.entries.size > @entries_per_page {
    upper.entries = lower.entries.split_off(lower.entries.size / 2)
    children[at].number = upper.entries[0].number
    @cache.save(right.pointer.page, upper)
  } else {
    children.remove(at)
    @cache.discard(edit pager, right.pointer.page)
  }

  @cache.save(left.pointer.page, lower)
}

// Returns the entry that leads to the new page.
fn Index.new_page(edit self, edit pager: Pager, level: Size, take entries: List<Entry>) -> Entry {
  number = entries[0].number
  pointer = Pointer { page: @cache.add(edit pager, IndexPage { level, entries }) }
  Entry { number, value: pointer.word() }
}

// Reads the whole index. Returns its keys, in order of number, and its pages' numbers.
pub fn Index.contents(edit self, edit pager: Pager) -> (List<Key>, List<PageNumber>) {
  var keys = List<Key>(), page_numbers = List<PageNumber>()
  if @root is some(root) { @collect(edit pager, root, 0, edit keys, edit page_numbers) }
  (keys, page_numbers)
}

// The page's numbers have to start at `low`, and those before it have to be lower.
fn Index.collect(
  edit self,
  edit pager: Pager,
  place: Place,
  low: Number,
  edit keys: List<Key>,
  edit page_numbers: List<PageNumber>,
) {
  contents = @check_out(edit pager, place)
  first = contents.entries[0].number
  starts_right = if place.level == 0 { first >= low } else { first == low }
  if not starts_right or (keys.last() is some(previous) and previous.number >= low) {
    fail Damaged { page: place.pointer.page, problem: :mismatched }
  }

  page_numbers.push(place.pointer.page)
  for entry in contents.entries {
    if place.level == 0 {
      keys.push(Key { published: entry.published(), number: entry.number })
    } else {
      @collect(edit pager, place.child(entry), entry.number, edit keys, edit page_numbers)
    }
  }

  @cache.put_back(place.pointer.page, contents)
}

fn Index.check_out(edit self, edit pager: Pager, place: Place) -> IndexPage {
  contents = @cache.check_out(edit pager, place.pointer)
  if contents.level != place.level {
    fail Damaged { page: place.pointer.page, problem: :mismatched }
  }

  contents
}
