# Notes

## Open questions
None.

## Rules that must always hold
1. No story outranks one held in a page above it.
2. Every answer is what I'd get by sorting the whole window, with ties settled by story number.
3. A kill or a power cut never drops or duplicates a story. A change is made whole or not at all,
   and once it's reported as done, it stays.
4. No branch stays lopsided, whatever order the stories arrive in, so a query reads few pages, and
   says how many.
5. A rebuild never writes over a page that's still in use, and no page is lost.
6. Votes that arrive at the same time all count.
7. A damaged page is reported, and never turned into an answer. That includes one that a lost write
   left out of date, apart from the cases under "Damage that isn't noticed" in README.md.
8. Wherever a batch is cut off, no line is ever made in part: the batch is refused and nothing
   changes, or the cut fell between lines and just the whole lines before it are made.

## Other rules
- A story has only a number, a publication time and a score, with no title or link. For now, none
  leaves the store.
- Any publication time in the years 0 to 9999 is accepted, in any order, even one in the future. It's
  kept to the microsecond, and never changes.
- Adding a number that's already there is refused, even with the same time and score.
- A vote that would take a score past 64 bits is refused.
- A window whose start equals its end is empty. One whose start is later is a mistake.
- Blank lines in a batch are skipped, but count toward the line numbers in messages.
- A last line with no ending is reported as that, whatever else is wrong with it, and even if it's
  blank. A badly written line before it is reported first. A change that the store would refuse
  isn't reported, since the batch is never tried.
- A byte-order mark at the start of a batch is skipped. With nothing after it, it's a line that has
  no ending, and not empty input.
- A query that meets a damaged page prints no stories. Queries that don't need that page still work.
- A writer that's waiting keeps new queries out, so votes aren't starved.
- The file of pages never shrinks. Spare pages are reused by later changes. It can't grow past
  2^32 pages (16 TiB).
- DIR may be a link, and another store's folder may take its name at any time. A command that's
  running finishes in the store that it opened, though one that starts just as the link changes may
  exit with 3. The files inside DIR can't be symbolic links.
- A journal that's beside the wrong file of pages stops every command until one of the two is put
  right by hand.
- `init` is refused if the folder has a journal, even with no file of pages.
- A store in format 1 is read as it is. Its first change makes it format 2, which earlier versions of
  the program refuse. Each of its pages gets a recorded checksum when it's next written, and no
  sooner.
