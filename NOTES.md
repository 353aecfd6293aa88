# Notes

## Open questions
SPEC.md is a short brief, so these were decided here. The owner may want another answer.

- **Is precision taken over all labels together, or for each label and then averaged?** Together.
  Every item then weighs the same, and a guess at a label that's in no scene is a false alarm. An
  average by label, as in COCO's mAP, would ignore that guess.
- **May a prediction take its second-best item, if its best is taken?** No, it's a duplicate.
  Otherwise a repeated box would score twice wherever two like items overlap in a bin.
- **What is a clear improvement?** A gain of at least the contest's step over the entry that last
  moved the vendor's public score. The step is 0.01 unless the organizer sets another.
- **Who may enter?** Only the accounts that the organizer admits to a contest. Otherwise one vendor
  could probe the public scenes, and be ranked, under many names. An admission can't be undone.
- **When is closing?** When the organizer says so. There's no deadline that closes a contest.
- **What if a vendor never chooses an entry?** The one that holds their public score is ranked.
- **Should every duplicate cost something?** No. As always in average precision, a false alarm costs
  nothing if it's less confident than every prediction that found an item. So an entry with 999 such
  duplicates can score 1. Charging for them would take another measure, such as F1.
- **Does an entry count if it arrived before closing, but wasn't saved yet?** No, whether it was
  being uploaded, waiting its turn or being scored. In a rush that can be minutes. Closing could
  wait for those instead.
- **May the organizer be told what's wrong with a private scene's answers?** Yes, when their own
  file is refused, though SPEC.md makes no exception. Otherwise they couldn't mend it.
- **Are nine places enough for a confidence?** Yes. But 0.9999999999 and 0.9999999998 then tie,
  which can lower the score of a detector that's almost always certain. Floats would keep their order.
- **What if a password is lost or leaked?** No route changes or resets one, even an organizer's. Nor
  does anything stop a name that looks like another vendor's, so copy each from its owner to admit it.
- **How much may be stored?** There's no limit but each vendor's 100 entries, and none is removed.
  The largest take several MB each, so a full contest could need hundreds of GB.

## Rules that must always hold
1. A true item is credited to at most one of my predictions, and a duplicate is a false alarm.
2. Nothing that anyone is shown before closing depends on the private scenes' answers.
3. Reordering the lines of my entry never changes its score.
4. My public score is that of an entry that I sent. It moves only on a clear improvement, and never
   goes down.
5. I'm ranked on the entry that I chose, and on the private scenes alone.
6. The terms and the answers don't change once a contest opens, and no entry, choice or score
   changes once it closes.
7. Nobody else can see my entries, send one in my name or choose for me.

## Other rules
- Coordinates are rounded to a hundredth of a pixel, and confidences to nine places. A box that then
  has no width or no height is refused.
- One bad line refuses a whole file, with its line number. A refused entry uses none of the 100.
- A file's columns may come in any order, and others are ignored, up to 50 in all. Blank lines and
  spaces around a cell are ignored too. A column that's needed can't be named twice.
- Each box is on one line, so a quoted cell can't have a line break. Otherwise a stray quote could
  hide the lines after it, and their order would change the score.
- A scene's or a label's name has 1 to 100 bytes, with no line break and no space at either end, and
  its case matters.
- A scene with no lines in the answers is an empty bin. The public and the private scenes each need
  at least one item, and the same item can't be listed twice.
- An entry may leave scenes out, or have no boxes at all.
- If a prediction overlaps two items equally, it's aimed at the one whose (left, top, right, bottom)
  is least.
- Equal scores share a rank, and are listed by name. A vendor who never entered isn't listed.
- A vendor may change their choice until closing. Once they've chosen, a better entry doesn't
  replace it.
- An organizer can't be a vendor. A vendor can be admitted to a draft or to an open contest.
- A draft's terms are public too. They can't be edited, and a contest or an account can't be
  deleted.
- No route ever returns the answers, or an entry's boxes, even after closing.
