// The engine's calls. Each one opens the store in a folder, takes its turn, and closes it again.
import io
import ./audit { Disagreement, Summary }
import ./index { Index }
import ./node { Capacity }
import ./pager { Access, Pager }
import ./query
import ./story { Number, Story, Window }
import ./tree { Tree }

pub type Change = add(Story) | set_score(Number, Int) | vote(Number, points: Int) | remove(Number)

pub type Reason = already_added(Number) | no_such_story(Number) | score_overflows(Number)

// The change at this position in a batch can't be made, so none of the batch was.
pub data Refused { position: Int, reason: Reason }

// `pages_read` counts every page that the query read, including the header.
pub data Answer { stories: List<Story>, pages_read: Int }

type Store { pages: Pager, tree: Tree, index: Index }

fn open(folder: Path, access: Access) -> Store {
  var (pages, roots) = pager.open(folder, access)
  stories = Tree.open(edit roots)
  numbers = Index.open(edit roots, stories.capacity)
  Store { pages, tree: stories, index: numbers }
}

pub fn create(folder: Path, capacity: Capacity) {
  pager.create(folder, Tree.new(capacity).roots() + Index.new(capacity).roots())
}

// Makes all of the changes, in order, or none. It returns an error that came too late to stop them.
pub fn apply(folder: Path, changes: [Change]) -> io.Error? {
  claim before Pager.commit(_, _) { Store.make never failed }
  claim if succeeds { Pager.commit returned _ }

  // Each change is made once, and all of them are handed to the pager before it commits.
  claim before Store.make(_, change) { changes.get(Store.make.calls.size) == change }
  claim before Tree.flush(_, _) { Store.make.calls.size == changes.size }
  claim before Index.flush(_, _) { Store.make.calls.size == changes.size }
  claim before Pager.commit(_, _) { Tree.flush returned _ and Index.flush returned _ }

  var store = open(folder, :changing)
  for position, change in changes {
    store.make(change) catch Reason(reason) { fail Refused { position, reason } }
  }

  store.tree.flush(edit store.pages)
  store.index.flush(edit store.pages)
  store.pages.commit(store.tree.roots() + store.index.roots())
}

fn Store.make(edit self, change: Change) {
  // A story is only added if the index lacks its number, and it then goes into both.
  claim before Tree.add(_, _, story) {
    change == :add(story) and any Index.find(_, _, number) returned none { number == story.number }
  }

  claim if succeeds and change is :add(story) {
    any Index.add(_, _, key) returned _ { key == story.key() }
  }

  // A new score goes to the story that was named, and a vote adds to the score that it has now.
  claim before Tree.rescore(_, _, story, score) {
    any Store.find(_, number) returned some(found) {
      found == story and match change {
        :add(_) | :remove(_) => false
        :set_score(named, wanted) => number == named and score == wanted
        :vote(named, points) => number == named and score == found.score + points
      }
    }
  }

  claim if succeeds {
    Tree.add.calls.size + Tree.rescore.calls.size + Tree.remove.calls.size == 1
  }

  match change {
    :add(story) => {
      if @index.find(edit @pages, story.number) is not none {
        fail Reason.already_added(story.number)
      }

      @index.add(edit @pages, story.key())
      @tree.add(edit @pages, story)
    }
    :set_score(number, score) => {
      story = @find(number) else fail Reason.no_such_story(number)
      @tree.rescore(edit @pages, story, score)
    }
    :vote(number, points) => {
      story = @find(number) else fail Reason.no_such_story(number)
      score = story.score.checked_add(points) else fail Reason.score_overflows(number)
      @tree.rescore(edit @pages, story, score)
    }
    :remove(number) => {
      story = @find(number) else fail Reason.no_such_story(number)
      @index.remove(edit @pages, number)
      @tree.remove(edit @pages, story)
    }
  }
}

fn Store.find(edit self, number: Number) -> Story? {
  claim if succeeds and result is some(story) { story.number == number }

  key = try @index.find(edit @pages, number)
  @tree.find(edit @pages, key) else fail Disagreement { number }
}

pub fn top(folder: Path, window: Window, limit: Size) -> Answer {
  claim io.File.write_at never called and io.Folder.save never called
  claim if succeeds {
    any query.top(_, _, asked, most) returned stories {
      asked == window and most == limit and result.stories == stories
    }
  }

  var store = open(folder, :reading)
  stories = query.top(edit store.pages, store.tree.root, window, limit)
  Answer { stories, pages_read: store.pages.pages_read }
}

pub fn look_up(folder: Path, number: Number) -> Answer {
  var store = open(folder, :reading)
  story = store.find(number) else fail Reason.no_such_story(number)
  Answer { stories: [story], pages_read: store.pages.pages_read }
}

pub fn check(folder: Path) -> Summary {
  var store = open(folder, :reading)
  audit.check(edit store.pages, store.tree, edit store.index)
}
