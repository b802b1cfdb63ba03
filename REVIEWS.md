# Reviews

## 2027-01-07, at 8035d2d (after `put`)
**No bug found.**

### What I tried
- **Answers.** 295 generated histories, 30 million batch lines of every kind, with 3 to 150 stories a
  page, many ties, and rising, falling and random orders. `top`, `top --hidden`, `show` and `check`
  matched a plain list after every batch, and no refused batch changed a byte.
- **Kills and disk errors.** 1,315 real runs of a `put`, a first `hide` and a batch that rebuilds,
  with a signal or an error at each file call in turn. The store was always wholly old or wholly new,
  exit codes 0, 3 and 5 told the truth, and no temporary file outlasted the next change.
- **Callers at once.** Up to 64 voters or readers. Every vote counted, and the longest wait was 1.1 s.
  With DIR's link switched 987 times under 8 voters, each of the 15,306 confirmed votes counted.
- **Size.** Ten million stories loaded in 26 s, and were all rescored by a batch that was killed with
  a 314 MB journal. The whole ranking then matched sort(1). Two million in awkward orders took 2 to 7 s.
- **Edges.** The ends of times, scores and spans, offsets, leap seconds, odd bytes in a batch, closed
  and full streams, `top` piped into `apply`, a store inside another, links, and an emptied file. The
  builds from format 1 and from before hiding both refuse a store that has a hidden story.

### Gaps for the owner to decide
README.md or NOTES.md allows each of these, or says nothing of it. I saw each, and it could hurt a
user. The worst is first.

1. **Should a lost write of the header always be noticed?** To try it, save the first 4,096 bytes of
   `pages`, make the change, and write those bytes back. README.md's general rule covers all of these,
   but its list of changes left out the last three.
   - After a first batch of 5,000 adds, `check` passes with `stories: 0`. The next `add` exits with 0
     and cuts the file from 245,760 bytes to 12,288, so the stories are gone for good.
   - After a `hide` that rebuilt the top page (70 stories, `--per-page 3`), the next `add` was
     confirmed with exit 0, though `check` found the store damaged both before and after it.
   - After `put 1 2 2` on a store with just `add 1 1 1`, `top` prints the old story and exits with 0.
   - After the first `hide`, `top --hidden` prints nothing and exits with 0.
   - After an `add` to a store whose stories are all hidden, `top` prints nothing and exits with 0.
   - After `add 255 255 255` to stories 1 to 254, which splits the index's top page, `show 255` and
     `vote 255 1` say "there's no story 255" and exit with 1.
2. **Should a journal be trusted beside an unreadable header?** I put one store's journal in another's
   folder, and changed a byte of that header. `top` printed the other store's story and exited with 0.
   A `vote` exited with 4, but had first copied the journal over good pages and removed it.
3. **Should a format 1 store get all its checksums at once?** In one with 5,000 stories, I put a page
   back to before `vote 1 1`. Even after later changes by this version, `show 1` printed the old score
   and `check` passed.
4. **Should `put` bring back a removed story?** It does, on the front page, so an importer's next poll
   undoes a moderator's `remove`. This is already an open question in NOTES.md.
5. **Should a batch have a closing line?** If the sender of `remove 1` and `add 1 …` dies between the
   two, `apply` exits with 0 and the story is gone. One `put` line now avoids this for a new time.
6. **Should the journal have the permissions of `pages`?** After `chmod 600 db/pages`, a killed vote
   left a journal with mode 644. It holds whole pages of stories, which anyone who can enter the folder
   may read until the next change. Restricting the folder avoids that.
