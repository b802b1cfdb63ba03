// The frame around every page: a checksum, a tag that says what kind of page it is, and the page's
// own number. The rest is 510 words, which are little-endian 64-bit integers, padded with zeros.
must not panic

import crc

pub const size = 4096
pub const max_words = 510

const tag_at = 4
const number_at = 8
const words_at = 16

// The bound keeps a page's offset within what a file can have.
pub type PageNumber = Int where 0 <= it < 1 << 50

pub table Kind | tag: Str {
  header       | "TOPS"
  stories      | "TREE"
  index        | "INDX"
  spare_list   | "SPAR"
}

pub table Problem | message: Str {
  cut_short       | "it's missing or cut short"
  bad_checksum    | "its checksum is wrong"
  misplaced       | "it belongs somewhere else"
  malformed       | "it holds an impossible value"
  out_of_order    | "its contents are out of order"
  mismatched      | "it isn't what the page above it describes"
  misshapen       | "it's overfull, has a gap or is lopsided"
  shared          | "it's used twice"
  leaked          | "it's neither in use nor spare"
}

pub data Damaged { page: PageNumber, problem: Problem }

// Returns the page's image, as it's stored in a file.
pub fn seal(number: PageNumber, kind: Kind, words: [Int]) -> List<u8> {
  require words.size <= max_words
  claim result.size == size

  var image = List.filled(size, u8(0))
  image[tag_at..number_at].copy_from(kind.tag.bytes)
  image.store_le64(number_at, u64(number))
  for at, word in words { image.store_le64(words_at + 8 * at, u64.wrap(word)) }
  image.store_le32(0, checksum(image))
  image
}

// Returns the number that an image was sealed with, or none if the image is damaged.
pub fn number_of(image: [u8]) -> PageNumber? {
  claim if result is not none { image.size == size }

  if image.size != size or image.load_le32(0) != checksum(image) { return none }
  PageNumber.of(try image.le_i64(number_at))
}

fn checksum(image: [u8]) -> u32 {
  require image.size == size

  crc.crc32c(0, image[tag_at..])
}

// Reads a page's words in order. Each method fails if its word is out of range.
pub type Words { pub readonly page: PageNumber, image: List<u8>, at: Size = words_at }
  where at <= size

pub fn unseal(number: PageNumber, kind: Kind, take image: List<u8>) -> Words {
  found = number_of(image) else fail Damaged { page: number, problem: :bad_checksum }
  if found != number or image.slice(tag_at, number_at) != kind.tag.bytes {
    fail Damaged { page: number, problem: :misplaced }
  }

  Words { page: number, image }
}

pub fn Words.damaged(self, problem: Problem) -> Damaged { Damaged { page: @page, problem } }

pub fn Words.next(edit self) -> Int {
  if @at > size - 8 { fail @damaged(:malformed) }
  word = @image.le_i64(@at) else fail @damaged(:malformed)
  @at += 8
  word
}

pub fn Words.next_between(edit self, low: Int, high: Int) -> Int {
  claim if succeeds { low <= result <= high }

  word = @next()
  if not low <= word <= high { fail @damaged(:malformed) }
  word
}

pub fn Words.next_page(edit self) -> PageNumber {
  PageNumber.of(@next()) else fail @damaged(:malformed)
}

pub fn Words.next_moment(edit self) -> Moment {
  Moment.checked_from_micros(@next()) else fail @damaged(:malformed)
}
