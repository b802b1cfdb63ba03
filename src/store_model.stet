// What a change should do to the trees, for the claims of `Store.make`. None of this is built into
// the program.
part of store

spec fn Change.number(self) -> Number {
  match self {
    :add(story) | :put(story) => story.number
    :set_score(number, _) | :vote(number, _) => number
    :hide(number) | :unhide(number) | :remove(number) => number
  }
}

// Returns whether the change may be made to the story that was found.
spec fn Found.is_target_of(self, change: Change) -> Bool {
  change is not :add(_) and @story.number == change.number()
}

// Returns how many copies of a story one tree should gain from a change to the one that was found.
spec fn Found.gain(self, change: Change, story: Story, side: Visibility) -> Int {
  is_in_place = story.key() == @story.key() and side == @visibility
  is_there_after = match change {
    :put(given) => story == given and side == @visibility
    :set_score(_, score) => is_in_place and story.score == score
    :vote(_, points) => is_in_place and story.score == @story.score + points
    :hide(_) => story == @story and side is :hidden
    :unhide(_) => story == @story and side is :visible
    :add(_) | :remove(_) => false
  }

  Int(is_there_after) - Int(story == @story and side == @visibility)
}

// `Store.make` is proved to do just what `gain` says, so these rules hold for it too. They're
// worded from the harm to avoid, so that a slip in `gain` breaks one even if the code shares it.
pub proof fn a_change_does_no_harm(found: Found, change: Change, story: Story) {
  require found.is_target_of(change)

  spec to_visible = found.gain(change, story, :visible)
  spec to_hidden = found.gain(change, story, :hidden)

  // No change alters a story that it doesn't name.
  claim if story.number != change.number() { to_visible == 0 and to_hidden == 0 }

  // Hiding and unhiding lose no story, and change no time or score.
  claim if change is :hide(_) | :unhide(_) { to_visible + to_hidden == 0 }

  // No change to a hidden story but `unhide` puts anything on the front page.
  claim if found.visibility is :hidden and change is not :unhide(_) { to_visible == 0 }

  // A put of what the store already has alters no story, so sending it again is harmless.
  claim if change == :put(found.story) { to_visible == 0 and to_hidden == 0 }
}
