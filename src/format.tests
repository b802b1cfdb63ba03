// The bytes of the file of pages, in each of its formats.
import system { FakeDisk }
import ./helpers { story_at }
import ./page
import ./store { Change, Model, everything, expect_like_the_model }

with Fs, Disk, FileInfo, FileControl = FakeDisk.new()

fn tags_and_checksums() -> List<Text> {
  Fs.files["db/pages"].chunks(4096)
    .map(image => { "{image[4..8].utf8_lossy()} {image.load_le32(0).hex(8)}" })
}

// If this fails, existing stores may no longer be readable, and the pager's format version has to
// change.
test "the file's format stays as it is" {
  store.create("db", 3)
  expect store.apply("db", List.filled_by(4, at => Change.add(story_at(at, at, -at)))) is none
  expect tags_and_checksums()
    == ["TOPS 06f41b24", "INDX 09b77daf", "TREE d348bc2f", "TREE 54cc4f7d"]
}

// Writes the same four stories as format 1 stored them.
fn write_format_1() {
  (one, two, three) = (1_000_000, 2_000_000, 3_000_000)
  Fs.files["db/pages"] = concat([
    page.seal(0, :header, [1, 4, 0, 3, 1, 2, 0, 0, 4, 0, 0, 0, 1, 0]),
    page.seal(1, :index, [0, 4, 0, 0, 1, one, 2, two, 3, three]),
    page.seal(2, :stories, [3, 1, 0, 0, 0, 1, one, -1, 2, two, -2, 3, three, 3, 1, 3, three, -3]),
    page.seal(3, :stories, [1, 0, 3, three, -3]),
  ])

  expect tags_and_checksums()
    == ["TOPS be86215d", "INDX 09b77daf", "TREE 70dcd018", "TREE 54cc4f7d"]
}

test "a store in format 1 can still be read and changed" {
  write_format_1()
  var model = Model { stories: List.filled_by(4, at => story_at(at, at, -at)) }
  expect everything() == model.stories and store.check("db").stories == 4
  expect_like_the_model(edit model, [:vote(3, 9)])
  expect_like_the_model(edit model, List.filled_by(20, at => Change.add(story_at(at + 4, at, at))))
}

// The format is the header's first word, after the 16 bytes of its frame.
fn stored_format() -> Int? { Fs.files["db/pages"].le_i64(16) }

// The version from before hiding refuses any format above 2.
test "a store is in format 3 just while it has a hidden story" {
  write_format_1()
  var model = Model { stories: List.filled_by(4, at => story_at(at, at, -at)) }
  if each(true, false) {
    expect_like_the_model(edit model, [:remove(2), :hide(0), :unhide(0)])
    expect stored_format() == 2
  }

  for change in [Change.hide(0), :hide(3), :vote(1, 1), :unhide(3)] {
    expect_like_the_model(edit model, [change])
    expect stored_format() == 3
  }

  expect_like_the_model(edit model, [each(Change.unhide(0), Change.remove(0))])
  expect stored_format() == 2
}
