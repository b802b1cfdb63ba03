// The engine's calls. Each one opens the store in a folder, takes its turn, and closes it again.
part store_model

import io
import ./audit { Disagreement, Summary }
import ./index { Index }
import ./node { Capacity }
import ./pager { Pager, Roots }
import ./query
import ./queue { Access }
import ./story { Key, Number, Story, Visibility, Window }
import ./tree { Tree }

pub type Change =
  | add(Story)
  | put(Story)
  | set_score(Number, Int)
  | vote(Number, points: Int)
  | hide(Number)
  | unhide(Number)
  | remove(Number)

pub type Reason = already_added(Number) | no_such_story(Number) | score_overflows(Number)

// The change at this position in a batch can't be made, so none of the batch was.
pub data Refused { position: Int, reason: Reason }

// `pages_read` counts every page that the query read, including the header.
pub data Answer { stories: List<Story>, visibility: Visibility, pages_read: Int }

// Hidden stories have a tree of their own, so that no query has to read past those that it doesn't
// list. Nothing else says which stories are hidden.
data Trees { visible: Tree, hidden: Tree }

// Claims name the two trees themselves, so that they catch a slip here.
fn Trees.of(self, visibility: Visibility) -> edit Tree {
  match visibility {
    :visible => @visible
    :hidden => @hidden
  }
}

// The index has the numbers of both trees.
type Store { pager: Pager, trees: Trees, index: Index }

data Found { story: Story, visibility: Visibility }

fn open(folder: Path, access: Access) -> Store {
  var (pager, roots) = pager.open(folder, access)
  visible = Tree.open(edit roots)
  index = Index.open(edit roots, visible.capacity)
  hidden = if pager.has_hidden_root() { Tree.open(edit roots) } else { Tree.new(visible.capacity) }
  Store { pager, trees: Trees { visible, hidden }, index }
}

pub fn create(folder: Path, capacity: Capacity) {
  empty = Tree.new(capacity).to_root()
  pager.create(folder, Roots {
    visible: empty,
    hidden: empty,
    index: Index.new(capacity).to_root(),
  })
}

// Makes all of the changes, in order, or none. It returns an error that came too late to stop them.
pub fn apply(folder: Path, changes: [Change]) -> io.Error? {
  claim before Pager.commit(_, _) { Store.make never failed }
  claim if succeeds { Pager.commit returned _ }

  // Each change is made once, and all of them are handed to the pager before it commits.
  claim before Store.make(_, change) { changes.get(Store.make.calls.size) == change }
  claim before Tree.flush(_, _) { Store.make.calls.size == changes.size }
  claim before Index.flush(_, _) { Store.make.calls.size == changes.size }
  claim before Pager.commit(_, _) {
    Tree.flush.calls.size == 2 and Tree.flush never failed and Index.flush returned _
  }

  var store = open(folder, :changing)

  // An out-of-date header may only show in this tree, which most changes have no other need to
  // read.
  store.trees.hidden.check_top_page(edit store.pager)
  for position, change in changes {
    store.make(change) catch Reason(reason) { fail Refused { position, reason } }
  }

  store.commit()
}

fn Store.commit(edit self) -> io.Error? {
  @trees.visible.flush(edit @pager)
  @trees.hidden.flush(edit @pager)
  @index.flush(edit @pager)
  @pager.commit(Roots {
    visible: @trees.visible.to_root(),
    hidden: @trees.hidden.to_root(),
    index: @index.to_root(),
  })
}

fn Store.make(edit self, change: Change) {
  // The trees: each gains and loses just what the change calls for. store_model.stet says what
  // that is, and proves the rules that follow, such as that no other story is altered.
  claim every story: Story {
    if succeeds {
      to_visible = @trees.visible.copies(story) - (old @trees.visible).copies(story)
      to_hidden = @trees.hidden.copies(story) - (old @trees.hidden).copies(story)
      if change is :add(added) | :put(added) and Index.find(number: added.number) returned none {
        Store.find_at never called and to_visible == Int(story == added) and to_hidden == 0
      } else {
        Store.find_at.calls.size == 1
          and any Store.find_at(_, key) returned found {
            key.number == change.number()
              and found.is_target_of(change)
              and to_visible == found.gain(change, story, :visible)
              and to_hidden == found.gain(change, story, :hidden)
          }
      }
    }
  }

  // Even partway through, a story only goes into a tree if the index lacks its number, or it has
  // just left the other tree, or it replaces one with its number.
  claim before Tree.add(_, _, story) {
    if change is :hide(_) | :unhide(_) {
      Tree.remove(story: story) returned _
    } else {
      is_new = Index.find(number: story.number) returned none
      is_moving = any Tree.remove(_, _, stale) returned _ { stale.number == story.number }
      (change == :add(story) and is_new) or (change == :put(story) and (is_new or is_moving))
    }
  }

  // These two don't use `Found.gain`, so they catch a slip that it shares with the code. A story is
  // rescored as the change says, and no vote, score or removal is skipped or made twice.
  claim before Tree.rescore(_, _, story, score) {
    any Store.find_at(_, key) returned found {
      found.story == story and key.number == change.number() and match change {
        :put(given) => Story { ..story, score } == given
        :set_score(_, wanted) => score == wanted
        :vote(_, points) => score == story.score + points
        else => false
      }
    }
  }

  claim if succeeds and change is not :put(_) | :hide(_) | :unhide(_) {
    Tree.add.calls.size + Tree.rescore.calls.size + Tree.remove.calls.size == 1
  }

  // The index: it gets the time of a story that's added or put, and loses a number that's removed.
  claim if succeeds {
    match change {
      :add(story) => Index.add(key: story.key()) returned _
      :put(story) => Index.add(key: story.key()) returned _
        or (Index.remove never called
          and any Store.find_at(_, _) returned found { found.story.key() == story.key() })
      :remove(named) => Index.remove(number: named) returned _
      else => true
    }
  }

  // A number only goes into the index if it wasn't found there, or has just left.
  claim before Index.add(_, _, key) {
    Index.add never called
      and (Index.find(number: key.number) returned none
        or Index.remove(number: key.number) returned _)
  }

  // A number only leaves the index when it's removed, or for a put to give it a new time.
  claim before Index.remove(_, _, number) {
    change == :remove(number) or (change is :put(story) and story.number == number)
  }

  match change {
    :add(story) => {
      if @index.find(edit @pager, story.number) is not none {
        fail Reason.already_added(story.number)
      }

      @add(story)
    }
    :put(story) => match @index.find(edit @pager, story.number) {
      some(key) => {
        found = @find_at(key)
        @replace(found, story)
      }
      none => @add(story)
    }
    :set_score(number, score) => {
      found = @find(number)
      @rescore(found, score)
    }
    :vote(number, points) => {
      found = @find(number)
      score = found.story.score.checked_add(points) else fail Reason.score_overflows(number)
      @rescore(found, score)
    }
    :hide(number) => @set_visibility(number, :hidden)
    :unhide(number) => @set_visibility(number, :visible)
    :remove(number) => {
      found = @find(number)
      @index.remove(edit @pager, number)
      @trees.of(found.visibility).remove(edit @pager, found.story)
    }
  }
}

fn Store.add(edit self, story: Story) {
  @index.add(edit @pager, story.key())
  @trees.visible.add(edit @pager, story)
}

// The story stays in the tree that it was found in, since only `unhide` may bring one back.
fn Store.replace(edit self, found: Found, story: Story) {
  if story.published == found.story.published { return @rescore(found, story.score) }

  @index.remove(edit @pager, story.number)
  @index.add(edit @pager, story.key())
  edit tree = @trees.of(found.visibility)
  tree.remove(edit @pager, found.story)
  tree.add(edit @pager, story)
}

fn Store.rescore(edit self, found: Found, score: Int) {
  @trees.of(found.visibility).rescore(edit @pager, found.story, score)
}

fn Store.set_visibility(edit self, number: Number, visibility: Visibility) {
  found = @find(number)
  if found.visibility == visibility { return }
  @trees.of(found.visibility).remove(edit @pager, found.story)
  @trees.of(visibility).add(edit @pager, found.story)
}

fn Store.find(edit self, number: Number) -> Found {
  claim if succeeds { result.story.number == number }

  key = @index.find(edit @pager, number) else fail Reason.no_such_story(number)
  @find_at(key)
}

// The visible tree comes first, so that hidden stories cost the others no reads.
fn Store.find_at(edit self, key: Key) -> Found {
  if @trees.visible.find(edit @pager, key) is some(story) {
    return Found { story, visibility: :visible }
  }

  story = @trees.hidden.find(edit @pager, key) else fail Disagreement { number: key.number }
  Found { story, visibility: :hidden }
}

pub fn top(folder: Path, window: Window, limit: Size, visibility: Visibility = :visible) -> Answer {
  claim io.File.write_at never called and io.Folder.save never called
  claim if succeeds {
    any query.top(_, _, asked, most) returned stories {
      asked == window and most == limit and result.stories == stories
    }
  }

  // A query only searches the tree that it was asked for.
  claim before query.top(_, searched, _, _) {
    any open(_, _) returned opened {
      searched
        == if visibility is :hidden { opened.trees.hidden.root } else { opened.trees.visible.root }
    }
  }

  var store = open(folder, :reading)
  root = store.trees.of(visibility).root
  stories = query.top(edit store.pager, root, window, limit)
  Answer { stories, visibility, pages_read: store.pager.pages_read }
}

pub fn look_up(folder: Path, number: Number) -> Answer {
  var store = open(folder, :reading)
  found = store.find(number)
  Answer {
    stories: [found.story],
    visibility: found.visibility,
    pages_read: store.pager.pages_read,
  }
}

pub fn check(folder: Path) -> Summary {
  var store = open(folder, :reading)
  audit.check(edit store.pager, store.trees.visible, store.trees.hidden, edit store.index)
}
