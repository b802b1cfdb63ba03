// A journal that was left behind: when it's finished, read through or refused. The command's side
// of that is in journal_commands.tests, and the failures that leave one are in crash.tests.
import random
import system { FakeDisk }
import tasks
import ./helpers { page_in, put_page, seconds_window, sort_whole_window, story_at }
import ./history { Version }
import ./pager { add_one_and_append, listing, start_with_two_pages, stored_values }
import ./store { Change, everything }
import ./story { Visibility, Window }

with Fs, Disk, FileInfo, FileControl = FakeDisk.new()

// Makes a change to the store "db", and returns the journal that it went through.
pub fn journal_of<E>(commit: fn() -> io.Error? fails E) -> List<u8> {
  // The journal's removal fails, so that there's a copy of it to take.
  FileControl.remove_in.answer_next(:failed(:other))
  late_error = commit()
  expect late_error is not none
  Fs.files.swap_remove("db/journal") else panic("the journal was removed")
}

// These tests use the pager alone, with one number in each page.

// Leaves a change that's in the journal, and not yet in the file of pages.
pub fn leave_a_journal() {
  start_with_two_pages()
  var (writer, _) = pager.open("db", :changing)
  writer.write(2, :index, [77])
  pager.commit_without_copying(edit writer, listing([1, 2]))
}

test "a reader sees an unfinished change, and the next writer finishes it" {
  leave_a_journal()
  expect stored_values() == [11, 77] and Fs.files.has("db/journal")
  expect add_one_and_append(30) is none
  expect stored_values() == [12, 78, 30] and not Fs.files.has("db/journal")
}

test "a journal in the bare layout is finished" {
  leave_a_journal()
  Fs.files["db/journal"].remove_range(0, page.size)
  expect stored_values() == [11, 77]
  expect add_one_and_append(30) is none
  expect stored_values() == [12, 78, 30]
}

test "a journal is finished if its copy tore the header" {
  leave_a_journal()
  Fs.files["db/pages"][20] ^= 1
  expect stored_values() == [11, 77]
  expect add_one_and_append(30) is none
  expect stored_values() == [12, 78, 30]
}

test "a journal is finished if its change wrote more new pages than a base lists" {
  pager.create("db", listing([]))
  var (writer, _) = pager.open("db", :changing)
  page_numbers = List.filled_by(page.max_words + 1, _ => writer.allocate())
  for number in page_numbers { writer.write(number, :index, [number]) }
  pager.commit_without_copying(edit writer, listing([page_numbers.size]))
  _ = take writer
  expect add_one_and_append(30) is none
  expect stored_values() == [page_numbers.size + 1, 30]
}

test "a journal in the base-only layout is finished, even if the base fills its page" {
  leave_a_journal()
  header = page.pointer_to(0, page_in(Fs.files["db/pages"], 0))
  words = [page.max_words - 1].list() + List.filled(page.max_words - 1, header.word())
  put_page(edit Fs.files["db/journal"], 0, page.seal(0, :journal_base, words))
  expect add_one_and_append(30) is none
  expect stored_values() == [12, 78, 30]
}

test "a journal that a power cut brought back mends the header, though a spare page was reused" {
  pager.create("db", listing([]))
  var (first, _) = pager.open("db", :changing)
  for number in List.filled_by(3, _ => first.allocate()) { first.release(number) }
  removed = journal_of(() => first.commit(listing([])))
  _ = take first

  var (second, _) = pager.open("db", :changing)
  second.write(second.allocate(), :index, [99])
  _ = take second
  Fs.files["db/journal"] = removed
  Fs.files["db/pages"][20] ^= 1
  expect add_one_and_append(30) is none
  expect stored_values() == [30]
}

test "a store isn't created beside a journal that was left behind" {
  leave_a_journal()
  io.remove("db/pages")
  before = copy Fs.files
  expect pager.create("db", listing([])) fails pager.Refusal.store_exists
  expect Fs.files == before
}

test "a change leaves alone the journal of a store that takes its folder's name" {
  leave_a_journal()
  io.rename("db", "next")
  pager.create("db", listing([]))
  var (writer, _) = pager.open("db", :changing)
  io.rename("db", "previous")
  io.rename("next", "db")
  expect writer.commit(listing([])) is none
  _ = take writer
  expect stored_values() == [11, 77]
}

test "a journal that's damaged or cut short is reported, and never copied" {
  leave_a_journal()
  before = copy Fs.files["db/pages"]
  match each(0..5) {
    0 => Fs.files["db/journal"][100] ^= 1
    1 => Fs.files["db/journal"].truncate(page.size)
    2 => Fs.files["db/journal"].truncate(page.size + 1)
    3 => Fs.files["db/journal"].truncate(2 * page.size)
    else => Fs.files["db/journal"].clear()
  }

  expect stored_values() fails JournalError.damaged
  expect add_one_and_append(30) fails JournalError.damaged
  expect Fs.files["db/pages"] == before
}

// These use whole stores.

test "whichever copy of the pages a journal is beside, it's finished or nothing is touched" (
  seed: u32,
) {
  var rng = random.new(seed)
  versions = history.make(edit rng)
  for change, changed in versions {
    for copied, restored in versions {
      Fs.files["db/pages"] = restored.file()
      Fs.files["db/journal"] = changed.journal
      listed = some(everything()) catch JournalError.foreign { none }
      is_finished = (store.apply("db", []) is none) catch JournalError.foreign { false }

      // A copy from just before a change will do, if the change wrote no page outside its journal.
      expect is_finished == (copied == change) or copied == change - 1
      if is_finished {
        expect listed == sort_whole_window(changed.stories, Window {}, changed.stories.size)
        expect Fs.files["db/pages"] == changed.file()
      } else {
        expect listed is none
        expect Fs.files["db/pages"] == restored.file() and Fs.files["db/journal"] == changed.journal
      }
    }
  }
}

// What may be left of a page that was being written, or that has gone bad.
type Harm = flipped_bit | new_then_old | old_then_new | garbled_end | zeroed | garbled

fn Harm.applied(self, edit rng: random.Rng, before: [u8], after: [u8]) -> List<u8> {
  // A header's words are all near its start.
  at = rng.below(rng.choice([8, 200, page.size]) else panic("there's a choice"))
  noise = List.filled_by(page.size, _ => u8(rng.below(256)))
  match self {
    :flipped_bit => concat([before[..at], [before[at] ^ 1], before[at + 1..]])
    :new_then_old => concat([after[..at], before[at..]])
    :old_then_new => concat([before[..at], after[at..]])
    :garbled_end => concat([after[..max(at, 4)], noise[max(at, 4)..]])
    :zeroed => List.filled(page.size, u8(0))
    :garbled => noise
  }
}

// Returns the journal in the base-only layout, which has no top pages.
fn Version.base_only_journal(self) -> List<u8> {
  var base = page.unseal(Pointer { page: 0 }, :journal_base, page_in(@journal, 0))
  count = base.next()
  words = [count].list() + List.filled_by(count, _ => base.next())
  concat([page.seal(0, :journal_base, words), @journal[page.size..]])
}

// Returns whether a query and a change accept the journal. If so, they have to find the whole store
// that it was written for, and if not, they mustn't touch anything.
fn is_accepted(changed: Version, contents: [u8], file: [u8]) -> Bool {
  Fs.files["db/pages"] = file
  Fs.files["db/journal"] = contents
  before = copy Fs.files
  listed = everything() catch JournalError.foreign {
    expect store.apply("db", [:vote(0, 1)]) fails JournalError.foreign
    expect Fs.files == before
    return false
  }

  expect listed == sort_whole_window(changed.stories, Window {}, changed.stories.size)
  expect store.apply("db", []) is none
  expect Fs.files["db/pages"] == changed.file()
  true
}

test "however a header is damaged, a journal isn't used with another store or copy" (
  seed: u32,
  harm: Harm,
) {
  var rng = random.new(seed)
  versions = history.make(edit rng)
  io.remove("db/pages")

  // This store has the same stories, with other scores.
  others = history.make(edit rng)
  for changed in versions {
    for restored in versions + others {
      var file = restored.file()
      is_right_file = is_accepted(changed, changed.journal, file)
      put_page(edit file, 0, harm.applied(edit rng, restored.images[0], restored.images[0]))
      expect is_accepted(changed, changed.journal, file) == is_right_file

      // With no top pages to go by, the header's kind and number have to be legible. They follow
      // its 4 bytes of checksum.
      if file[4..16] == restored.images[0][4..16] {
        expect is_accepted(changed, changed.base_only_journal(), file) == is_right_file
      }
    }
  }
}

test "however a power cut tears the pages that a journal replaces, it mends them" (seed: u32) {
  var rng = random.new(seed)
  versions = history.make(edit rng)
  for change in 1..versions.size {
    (before, changed) = (versions[change - 1], versions[change])
    for header_harm in Harm.all {
      var file = changed.file()
      for image in changed.journal[page.size..].chunks(page.size) {
        number = page.number_of(image) else panic("the journal is sound")
        harm = if number == 0 { header_harm } else { Harm.all[rng.below(Harm.all.size)] }
        torn = harm.applied(edit rng, before.images[number], image)
        put_page(edit file, number, torn)
      }

      expect is_accepted(changed, changed.journal, file)
      expect is_accepted(changed, changed.base_only_journal(), file)
    }
  }
}

// Leaves a batch that rescored every story in the journal, and none of it in the file of pages.
// Story N then has the score 1 - N, and every tenth one is hidden.
fn leave_a_rescoring(count: Size) {
  store.create("db", 3)
  adds = List.filled_by(count, at => Change.add(story_at(at, at, -at)))
  expect store.apply("db", adds + List.filled_by(count / 10, at => Change.hide(10 * at))) is none
  before = copy Fs.files["db/pages"]
  votes = List.filled_by(count, at => Change.vote(at, 1))
  Fs.files["db/journal"] = journal_of(() => store.apply("db", votes))
  Fs.files["db/pages"] = before
}

test "a small query beside a leftover journal takes a fraction of its size in memory" {
  leave_a_rescoring(each(2000, 6000))
  limits = tasks.Limits { memory: Fs.files["db/journal"].size / 8 }
  for number in [0, 1, 999, 1990, 1999] {
    visibility: Visibility = if number % 10 == 0 { :hidden } else { :visible }
    window = seconds_window(number, 9999)
    best = tasks.isolated(limits: limits, () => store.top("db", window, 1, visibility))
    shown = tasks.isolated(limits: limits, () => store.look_up("db", number))
    expect best.stories == [story_at(number, number, 1 - number)] and shown.stories == best.stories
  }
}

test "whichever page of a journal is damaged or cut off, even a query that doesn't need it fails" (
  seed: u32,
) {
  var rng = random.new(seed)
  leave_a_rescoring(30)
  whole = copy Fs.files["db/journal"]
  for start in 0..whole.size by page.size {
    at = start + rng.below(page.size)
    flipped = concat([whole[..at], [whole[at] ^ 1], whole[at + 1..]])
    for damaged in [
      flipped,
      copy whole[..start],
      copy whole[..at],
      concat([whole, whole[..=at % 99]]),
    ] {
      Fs.files["db/journal"] = damaged
      before = copy Fs.files
      expect store.top("db", Window {}, 1) fails JournalError.damaged
      expect store.apply("db", []) fails JournalError.damaged
      expect Fs.files == before
    }
  }
}
