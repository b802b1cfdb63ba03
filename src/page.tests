test "a page's words read back" (number: PageNumber, kind: Kind, written: [Int; 6]) {
  var words = unseal(Pointer { page: number }, kind, seal(number, kind, written))
  for word in written { expect words.next() == word }
  expect words.next() == 0
}

test "a page holds 510 words, and no more can be read" {
  var words =
    unseal(Pointer { page: 3 }, :index, seal(3, :index, List.filled_by(max_words, at => -at)))
  for at in 0..max_words { expect words.next() == -at }
  expect words.next() fails Damaged { page: 3, problem: :malformed }
}

test "a flipped bit is noticed, wherever it is" {
  var image = seal(3, :stories, [1, 2, 3])
  for at in 0..size {
    bit = u8(1 << (at % 8))
    image[at] ^= bit
    expect unseal(Pointer { page: 3 }, :stories, image) fails Damaged {
      page: 3,
      problem: :bad_checksum,
    }

    image[at] ^= bit
  }
}

test "a page that's blank, in the wrong place or of the wrong kind is refused" {
  image = seal(3, :stories, [])
  expect unseal(Pointer { page: 4 }, :stories, image) fails Damaged { page: 4, problem: :misplaced }
  expect unseal(Pointer { page: 3 }, :index, image) fails Damaged { page: 3, problem: :misplaced }
  expect unseal(Pointer { page: 0 }, :header, List.filled(size, u8(0))) fails Damaged {
    problem: :bad_checksum,
    ..,
  }
}

test "an earlier image of a page is refused" {
  (earlier, latest) = (seal(3, :stories, [40]), seal(3, :stories, [55]))
  pointer = pointer_to(3, latest)
  expect unseal(pointer, :stories, latest) succeeds
  expect unseal(pointer, :stories, earlier) fails Damaged { page: 3, problem: :out_of_date }
}

test "a word that's out of range is refused" {
  var words = unseal(Pointer { page: 3 }, :index, seal(3, :index, [-1, Int.max_value(), 10]))
  expect words.next_page() fails Damaged { problem: :malformed, .. }
  expect words.next_moment() fails Damaged { problem: :malformed, .. }
  expect words.next_between(0, 9) fails Damaged { problem: :malformed, .. }
}
