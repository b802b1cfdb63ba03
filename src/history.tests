// A store's earlier versions and their journals, for the tests that mix them up.
import random
import system { FakeDisk }
import ./helpers { story_at }
import ./journal { journal_of }
import ./page
import ./store { Change, Model, after_batch, expect_same_tops }
import ./story { Story, Window }

with Fs, Disk, FileInfo, FileControl = FakeDisk.new()

// `journal` is the one that led to this version.
pub data Version { stories: List<Story>, images: List<List<u8>>, journal: List<u8> }

pub fn Version.file(self) -> List<u8> { @images.flat_map(image => image) }

// Makes changes that split the index, rebuild branches and reuse spare pages. Returns the store as
// each of them left it.
pub fn make(edit rng: random.Rng) -> List<Version> {
  store.create("db", 3)
  var model = Model {}, versions = List<Version>()
  for round in 0..5 {
    var changes = List.filled_by(if round < 4 { 6 } else { 0 }, at => {
      Change.add(story_at(4 * at + round, 6 * round + at, rng.below(9)))
    })

    changes.push(:vote(4 * rng.below(6), 1))
    model = after_batch(model, changes) else panic("the changes are all allowed")
    journal = journal_of(() => store.apply("db", changes))
    expect_same_tops(model, Window {}, 1 << 50)
    expect store.check("db").stories == model.stories.size
    images = Fs.files["db/pages"].chunks(page.size).map(image => copy image)
    versions.push(Version { stories: model.stories, images, journal })
  }

  versions
}
