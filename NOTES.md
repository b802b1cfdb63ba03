# Notes

## Rules that must always hold
1. No story outranks one held in a page above it.
2. Every answer matches sorting the whole window, with ties settled by story number. Every story is
   either hidden or not. `top` sorts those that aren't, and `top --hidden` the rest.
3. A kill or a power cut never drops or duplicates a story. A change is made whole or not at all,
   and once it's reported as done, it stays.
4. No branch stays lopsided, whatever order the stories arrive or leave in, so a query reads few
   pages, however many stories are hidden or removed, and says how many.
5. A rebuild never writes over a page that's still in use, and no page is lost. The room that removed
   stories took is used again.
6. A change alters only the story that it names, and only as it says. Only `unhide` brings a hidden
   story back, and only `remove` takes a story out. Hiding and unhiding keep its time and score. After
   `put`, the store has that number just once, with the given time and score, so sending a batch of
   `put` lines twice in a row gives the same answers as sending it once.
7. Wherever a batch is cut off, no line is ever made in part: the batch is refused and nothing
   changes, or the cut fell between lines and just the whole lines before it are made.
8. Votes that arrive at the same time all count, and every confirmed vote counts just once.
9. No command waits much longer than those ahead of it take. One that's suspended before its turn
   delays the others by 10 seconds at most, and one that's killed not at all. Queries run side by
   side, and need no permission to write.
10. A damaged or out-of-date page is reported, and never turned into an answer. A store's own journal
    mends a header that a power cut tore, and another's is refused. The only exceptions are under
    "Damage that isn't noticed" in README.md. A command that refuses a journal alters no byte.
11. A backup that's made as README.md says is sound. So nothing in a store's folder changes without
    an exclusive flock on `pages`, once that file exists.
12. A store is in format 3 just while it has a hidden story, so a version from before hiding refuses
    it then, with exit 2. Once the last one is unhidden or removed, it's in format 2 again.

## Other rules
- A story has only a number, a publication time and a score. Nothing records who hid or removed it,
  or when.
- Any publication time in the years 0 to 9999 is accepted, in any order, even one in the future. It's
  kept to the microsecond.
- `add` refuses a number that's already there, even with the same time and score.
- A vote that would take a score past 64 bits is refused.
- A window whose start equals its end is empty. One whose start is later is a mistake.
- In `check`, `tree pages` includes the pages of hidden stories, and `levels` is the height of the
  taller tree: that of the hidden stories, or that of the others.
- Blank lines in a batch are skipped, but count toward the line numbers in messages.
- A last line with no ending is reported as that, whatever else is wrong with it, and even if it's
  blank. A badly written line before it is reported first. A change that the store would refuse
  isn't reported, since the batch is never tried.
- A byte-order mark at the start of a batch is skipped. With nothing after it, it's a line that has
  no ending, and not empty input.
- A query that meets a damaged page prints no stories. Queries that don't need that page still work.
- Commands that have all waited for over six days go in any order among themselves.
- The file of pages never shrinks, and can't grow past 2^32 pages (16 TiB).
- DIR may be a link, and another store's folder may take its name at any time. A command that's
  running finishes in the store that it opened, though one that starts just as the link changes may
  exit with 3. The files inside DIR can't be symbolic links.
- `init` is refused if the folder has a journal, even with no file of pages.
- The first change to a store in format 1 makes it format 2 or 3, which versions that only know
  format 1 refuse.
