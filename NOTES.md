# Notes

## Open questions
None.

## Rules that must always hold
These are in a vendor's words.

1. A true item is credited to at most one of my predictions, and a duplicate is a false alarm.
2. Nothing that anyone is shown before closing depends on the private scenes' answers. That goes for
   reports and comparisons too, even an organizer's, and for a receipt's missing labels. It's kept
   for each contest by itself, since scenes may be used again in another.
3. Reordering the lines of my entry never changes its score, its report or a comparison.
4. My public score is that of an entry that I sent. It moves only on a clear improvement, and never
   goes down.
5. I'm ranked on the entry that I chose, and on the private scenes alone.
6. The terms and the answers don't change once a contest opens, and no entry, choice or score
   changes once it closes.
7. Nobody else can see my entries, send one in my name or choose for me. Only an organizer and I can
   see my report, and only an organizer a comparison.
8. A report adds up. Each kept prediction is counted exactly once, no label has more found than it
   has items, the rows sum to the totals, and what's kept reaches the precision that I asked for.
9. At the contest's own overlap, my report's score is my score in the ranking, even if an earlier
   version saved that. Asking never changes that ranking.
10. There are no false warnings. Each label on my receipt has a true item, and no prediction in that
    entry, and is listed once.
11. A missing label is only a warning. It never changes whether my entry is accepted, what it scores
    or which entry is ranked.
12. Whatever name I could join with, I can be admitted, enter, be ranked and read my own report, and
    rule 7 protects me.
13. A retired organizer can never act again, and replacing one changes no contest, entry or score.
    That's kept for each copy of the data by itself, so README.md says how to start an older backup.

## Other rules
These are the ones that neither SPEC.md nor README.md gives.

### Accounts and contests
- Nothing stops someone from joining with a name that looks like another's.
- An organizer can't be a vendor. That's so even once they're retired, and their name stays taken.
- A vendor can be admitted to a draft or to an open contest.
- A contest's terms are public from the start, even while it's a draft.
- A contest has no deadline, and stays open until the organizer closes it.
- No account, contest, admission or entry can be removed, and a vendor has no quota but their 100
  entries in each contest.
- No route ever returns the answers, or an entry's boxes, even after closing.

### Files
- A scene's or a label's name has 1 to 100 bytes, with no line break and no space at either end, and
  its case matters.
- A file's columns may come in any order, and others are ignored, up to 50 in all. Blank lines and
  spaces around a cell are ignored too. A column that's needed can't be named twice.
- A quoted cell can't have a line break. Otherwise a stray quote could hide the lines after it, and
  their order would change the score.
- Coordinates are rounded to a hundredth of a pixel, and a box that then has no width or no height
  is refused.
- Confidences are rounded to nine places, and those that are then the same tie.
- One bad line refuses a whole file, with its line number.
- A scene with no lines in the answers is an empty bin. The public and the private scenes each need
  at least one item, and the same item can't be listed twice.

### Entries and choices
- An entry may leave scenes out, or have no boxes at all.
- A refused entry uses none of the vendor's 100.
- An entry that isn't saved by closing doesn't count, whether it was being uploaded, waiting its
  turn or being scored.
- An `idempotency-key` lasts a day.

### Scores and ranks
- If a prediction overlaps two items equally, it's aimed at the one whose (left, top, right, bottom)
  is least.
- A false alarm, even a duplicate, costs nothing if it's less confident than every prediction that
  found an item.
- Equal scores share a rank, and are listed by name. A vendor who never entered isn't listed.

### Reports and comparisons
- A report or a comparison is refused with the first of these that applies, without waiting for a
  turn: 401, 403, 400, 409, and 404 for a name. So a vendor who names a rival gets 403 even with a
  bad `precision`, and so does an account that asks for its own report in a contest that hasn't
  admitted it.
- A report on a contest that doesn't exist gets 404, for anyone who's signed in.
- An empty `vendor`, `against`, `precision` or `overlap` gets 400. So does a `precision` with more
  than three places or an `overlap` with more than two, even if they're zeros.
- A report or a comparison spells a vendor's name as the ranking does.
- While stalled downloads fill the memory for large replies, a large report gets the server's own
  503, whose code is `unavailable` and not `busy`.

### Data from earlier versions
- A retry of an entry that was accepted before receipts had missing labels gets its first receipt,
  without those two fields.
- A score that an earlier version saved stays as it is, even if it was halfway and rounded down. A
  comparison is always worked out afresh, so it can tie two vendors whom such a ranking splits.
- Data that already has several organizers keeps them all, until a start makes a new one.
