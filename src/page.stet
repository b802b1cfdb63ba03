// The frame around every page: a checksum, a tag that says what kind of page it is, and the page's
// own number. The rest is 510 words, which are little-endian 64-bit integers, padded with zeros.
must not panic

import crc

pub const size = 4096
pub const max_words = 510

const tag_at = 4
const number_at = 8
const words_at = 16

// The bound leaves room for a checksum in the same word.
pub type PageNumber = Int where 0 <= it < 1 << 32

// How one page leads to another. A page that a lost write left out of date still has a valid
// checksum, so the pointer says which checksum to expect.
pub data Pointer { page: PageNumber, checksum: u32 = unrecorded }

// Nothing points to the header, and format 1 kept no checksums in its pointers.
pub const unrecorded: u32 = 0

pub fn Pointer.word(self) -> Int { Int.wrap(u64(@checksum) << 32 | u64(@page)) }

pub fn Pointer.from_word(word: Int) -> Pointer {
  Pointer { page: u32.wrap(word), checksum: u32.wrap(word >> 32) }
}

pub proof fn a_pointer_reads_back(pointer: Pointer) {
  claim Pointer.from_word(pointer.word()) == pointer
}

pub table Kind | tag: Str {
  header       | "TOPS"
  stories      | "TREE"
  index        | "INDX"
  spare_list   | "SPAR"
  journal_base | "BASE"
}

pub table Problem | message: Str {
  cut_short       | "it's missing or cut short"
  bad_checksum    | "its checksum is wrong"
  misplaced       | "it belongs somewhere else"
  out_of_date     | "it and the page that leads to it are from different changes"
  malformed       | "it holds an impossible value"
  out_of_order    | "its contents are out of order"
  mismatched      | "it isn't what the page above it describes"
  misshapen       | "it's overfull, has a gap or is lopsided"
  shared          | "it's used twice"
  leaked          | "it's neither in use nor spare"
}

pub data Damaged { page: PageNumber, problem: Problem }

// Returns the page's image, as it's stored in a file.
pub fn seal(number: PageNumber, kind: Kind, words: [Int]) -> List<u8> {
  require words.size <= max_words
  claim result.size == size

  var image = List.filled(size, u8(0))
  image[tag_at..number_at].copy_from(kind.tag.bytes)
  image.store_le64(number_at, u64(number))
  for at, word in words { image.store_le64(words_at + 8 * at, u64.wrap(word)) }
  image.store_le32(0, checksum(image))
  image
}

// Returns the number that an image was sealed with, or none if the image is damaged.
pub fn number_of(image: [u8]) -> PageNumber? {
  claim if result is not none { image.size == size }

  if image.size != size or image.load_le32(0) != checksum(image) { return none }
  PageNumber.of(try image.le_i64(number_at))
}

pub fn has_kind(image: [u8], kind: Kind) -> Bool {
  image.slice(tag_at, number_at) == kind.tag.bytes
}

pub fn pointer_to(number: PageNumber, image: [u8]) -> Pointer {
  require image.size == size

  Pointer { page: number, checksum: image.load_le32(0) }
}

// Returns false if an image is plainly some other version of its page than these two. A write that
// tears leaves a checksum from one of them, or the contents of one, or no legible frame at all.
pub fn may_be_torn_between(image: [u8], before: Pointer, after: Pointer) -> Bool {
  require image.size == size

  is_legible =
    image.le_i64(number_at) == before.page and Kind.all.any(kind => has_kind(image, kind))
  not is_legible
    or [before, after].any(known => [image.load_le32(0), checksum(image)].has(known.checksum))
}

fn checksum(image: [u8]) -> u32 {
  require image.size == size

  crc.crc32c(0, image[tag_at..])
}

// Reads a page's words in order. Each method fails if its word is out of range.
pub type Words { pub readonly page: PageNumber, image: List<u8>, at: Size = words_at }
  where at <= size, image.size == size

pub fn unseal(pointer: Pointer, kind: Kind, take image: List<u8>) -> Words {
  // No words are read from an image that's damaged, or that isn't the one that was pointed to.
  claim if succeeds {
    result.image == old image
      and result.image.size == size
      and result.image.load_le32(0) == checksum(result.image)
      and (pointer.checksum == unrecorded or pointer.checksum == checksum(result.image))
  }

  number = pointer.page
  found = number_of(image) else fail Damaged { page: number, problem: :bad_checksum }
  if found != number or not has_kind(image, kind) {
    fail Damaged { page: number, problem: :misplaced }
  }

  if pointer.checksum != unrecorded and pointer != pointer_to(number, image) {
    fail Damaged { page: number, problem: :out_of_date }
  }

  Words { page: number, image }
}

pub fn Words.pointer(self) -> Pointer { pointer_to(@page, @image) }

pub fn Words.damaged(self, problem: Problem) -> Damaged { Damaged { page: @page, problem } }

pub fn Words.next(edit self) -> Int {
  if @at > size - 8 { fail @damaged(:malformed) }
  word = @image.le_i64(@at) else fail @damaged(:malformed)
  @at += 8
  word
}

pub fn Words.next_between(edit self, low: Int, high: Int) -> Int {
  claim if succeeds { low <= result <= high }

  word = @next()
  if not low <= word <= high { fail @damaged(:malformed) }
  word
}

pub fn Words.next_page(edit self) -> PageNumber {
  PageNumber.of(@next()) else fail @damaged(:malformed)
}

pub fn Words.next_pointer(edit self) -> Pointer { Pointer.from_word(@next()) }

pub fn Words.next_moment(edit self) -> Moment {
  Moment.checked_from_micros(@next()) else fail @damaged(:malformed)
}
