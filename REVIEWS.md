# Reviews
Since these reviews, bug 1 and gaps 2, 7, 8 and 9 have been mended, and the owner has settled gap 4.

## 2027-01-07, at 8035d2d (after `put`)
**No bug found.**

### What I tried
- **Answers.** 295 generated histories, 30 million batch lines of every kind, with 3 to 150 stories a
  page, many ties, and rising, falling and random orders. `top`, `top --hidden`, `show` and `check`
  matched a plain list after every batch, and no refused batch changed a byte.
- **Kills and disk errors.** 1,315 real runs of a `put`, a first `hide` and a batch that rebuilds,
  with a signal or an error at each file call in turn. The store was always wholly old or wholly new,
  exit codes 0, 3 and 5 told the truth, and no temporary file outlasted the next change.
- **Callers at once.** Up to 64 voters or readers. Every vote counted, and the longest wait was 1.1 s.
  With DIR's link switched 987 times under 8 voters, each of the 15,306 confirmed votes counted.
- **Size.** Ten million stories loaded in 26 s, and were all rescored by a batch that was killed with
  a 314 MB journal. The whole ranking then matched sort(1). Two million in awkward orders took 2 to 7 s.
- **Edges.** The ends of times, scores and spans, offsets, leap seconds, odd bytes in a batch, closed
  and full streams, `top` piped into `apply`, a store inside another, links, and an emptied file. The
  builds from format 1 and from before hiding both refuse a store that has a hidden story.

### Gaps for the owner to decide
README.md or NOTES.md allows each of these, or says nothing of it. I saw each, and it could hurt a
user. The worst is first.

1. **Should a lost write of the header always be noticed?** To try it, save the first 4,096 bytes of
   `pages`, make the change, and write those bytes back. README.md's general rule covers all of these,
   but its list of changes left out the last three.
   - After a first batch of 5,000 adds, `check` passes with `stories: 0`. The next `add` exits with 0
     and cuts the file from 245,760 bytes to 12,288, so the stories are gone for good.
   - After a `hide` that rebuilt the top page (70 stories, `--per-page 3`), the next `add` was
     confirmed with exit 0, though `check` found the store damaged both before and after it.
   - After `put 1 2 2` on a store with just `add 1 1 1`, `top` prints the old story and exits with 0.
   - After the first `hide`, `top --hidden` prints nothing and exits with 0.
   - After an `add` to a store whose stories are all hidden, `top` prints nothing and exits with 0.
   - After `add 255 255 255` to stories 1 to 254, which splits the index's top page, `show 255` and
     `vote 255 1` say "there's no story 255" and exit with 1.
2. **Should a journal be trusted beside an unreadable header?** I put one store's journal in another's
   folder, and changed a byte of that header. `top` printed the other store's story and exited with 0.
   A `vote` exited with 4, but had first copied the journal over good pages and removed it.
3. **Should a format 1 store get all its checksums at once?** In one with 5,000 stories, I put a page
   back to before `vote 1 1`. Even after later changes by this version, `show 1` printed the old score
   and `check` passed.
4. **Should `put` bring back a removed story?** It does, on the front page, so an importer's next poll
   undoes a moderator's `remove`. This is already an open question in NOTES.md.
5. **Should a batch have a closing line?** If the sender of `remove 1` and `add 1 …` dies between the
   two, `apply` exits with 0 and the story is gone. One `put` line now avoids this for a new time.
6. **Should the journal have the permissions of `pages`?** After `chmod 600 db/pages`, a killed vote
   left a journal with mode 644. It holds whole pages of stories, which anyone who can enter the folder
   may read until the next change. Restricting the folder avoids that.

## 2027-01-07, at eed17b4 (a second look, where the first didn't go)
**One bug: on a busy store, a vote can be starved for minutes.** I found no wrong answer or lost data.

### Bug 1. Later callers overtake a waiting vote, for minutes
**Input.** Run this in bash. The store has one story, so a vote alone takes milliseconds.

    stories db init; stories db add 1 1 0
    end=$((SECONDS + 300))
    for i in $(seq 128); do
      while ((SECONDS < end)); do stories db top > /dev/null 2>&1; done &
      while ((SECONDS < end)); do
        start=$EPOCHREALTIME; stories db vote 1 1; echo $start $EPOCHREALTIME >> waits
      done &
    done
    wait; awk '{ print $2 - $1 }' waits | sort -n | tail -3

**Right answer.** Every vote is done within seconds. NOTES.md says "A writer that's waiting keeps new
queries out, so votes aren't starved", and README.md that any number of commands may run at once. The
store took 44 votes a second, so 128 voters who took turns would each wait about 3 s.

**What it did.** On 4 cores, the release's median vote took 1.8 s, but the slowest took 70, 88 and
145 s. During that last one, 6,090 votes that started later were done. With `stet build`, five votes
took over a minute, and the slowest 106 s. Every vote did count in the end. Among a million stories:

| Callers, each in a loop | The slowest vote |
|-|-|
| 128 readers and 128 voters, for a minute | 57 s, until the load stopped. 365,323 later queries were answered first |
| 8 senders of batches of 50,000 votes, one voter and one reader | 58 s. A batch that takes 0.3 s alone took 118 s |
| 32 senders of batches of 5,000 votes, one voter and one reader | 98 s. A `top` took 73 s, and a batch 177 s |

It takes a heavy load to get such waits. With 64 readers and 64 voters the worst was 8 s, with 256
voters and one reader 7 s, and with four senders of batches 4 s.

**A small case,** in which a waiting writer doesn't keep a new query out. While a batch that rescores
a million other stories has the store, start `top`, then `vote 1 1`, and then `show 1`, 0.1 s apart.
`show` should wait for the vote. It printed the score from before the vote, 10 times out of 10.
Without the `top`, it printed the new score, 3 times out of 3.

### What else I tried
- **Power cuts, one after another.** 45,150 in 301 histories of small changes, with 3 to 20 stories a
  page. I built each state from the program's own files, by mixing old and new sectors of new pages,
  of a journal's copying or of a recovery, and by bringing back a removed journal. `top` and
  `top --hidden` always matched a plain list, and `check` passed.
- **Damage on top of each cut.** A flipped bit, a zeroed or misplaced page, or a shortened file, in
  `pages` or the journal. Every `top` was right, or printed no story and exited with 4.
- **Pages read.** In five queries, the count matched the reads that strace saw. With 99% of 500,000
  stories hidden or removed in four patterns, a top 30 read as few pages as in a store that never had
  them, and a top 1,000 under twice as many.
- **Back and forth.** A million moves in time, promotions and demotions, or hides and unhides took
  1 to 6 s.
- **Streams and limits.** A batch from a socket that's reset, a terminal that hangs up or a read that
  fails makes no line. Signals while it's read, non-blocking pipes, a line of 200 MB, and low limits
  on file size and open files were all handled rightly.
- **Names and values.** DIR as `link/../db`, as a command's name or with odd bytes, `pages` as a pipe
  or a folder, and odd spellings of scores and spans. With `pages` replaced by a copy while a vote
  waited, the vote still counted.

### More gaps for the owner to decide
The six above still stand, and I didn't try them again. I saw each of these too. The worst is first.

7. **How should a store be backed up while it takes votes?** README.md only says to back up the folder
   as a whole. With a million stories and one voter in a loop, all 30 copies by `cp -a db copy` were
   damaged, so that `top` and `check` exited with 4. For 21 of them `cp` had exited with 0, so the
   owner might not find out until the day of a restore. All 30 copies by
   `flock -s db/pages cp -a db copy` were sound, but nothing documents that.
8. **Should a command ever give up waiting?** I suspended a `vote` that was waiting for its turn, as
   Ctrl-Z does. A later `top` was still waiting when I ended it after 15 s, though no change was under
   way. After 10 s it said to end the run that has the lock, but not which run that is.
9. **Should a query have to hold a whole leftover journal in memory?** Beside the 314 MB journal of a
   batch that rescored ten million stories, `top -n 1` took over 600 MB, and reported 2 pages read.
   That lasts until the next change, so a busy front page could run out of memory after such a kill.
