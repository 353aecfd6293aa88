# Reviews

## 2027-01-07, at a4c0544
No bug found.

### Tried, on the built server
- 150 random contests against a separate model in exact fractions, with many ties and duplicates.
  Every receipt, leaderboard, ranking, report and comparison agreed.
- Odd files and names: byte-order marks, lone CRs, quotes, a repeated header, `nan`, numbers at the
  edges of rounding, and uploads cut short. No box was lost without a refusal.
- The largest contest, both spread out and crowded, and 64 MiB of blank lines, commas, quotes or
  digits. Alone, no request took over 8 s.
- The routes as a stranger, an outsider, a rival and the organizer. One `idempotency-key` sent 20
  times at once, and with another caller, file or contest. 130 entries racing for the last 98.
- Kills and a SIGTERM during uploads, and eight kills during the final scoring. Nothing that was
  accepted was lost or entered twice.
- Stalled uploads and downloads, and a rival's flood. None cost another vendor an entry, and 400
  stalled downloads didn't bring on the 503 that NOTES.md gives for a large report.
- Private answers of 1 item and of 199,000. Receipts were the same, and both took about 12 ms.

### For the owner to decide
1. **Should a full server still finish a ranking?** With `STET_MEMORY=1500M`, six vendors each
   entered 500,000 boxes in a contest of 500 scenes and 500,000 items. Other contests of that size
   were opened and closed until, after 49, one was refused for lack of memory. Closing the first got
   202, but five minutes later its ranking was still 409 `scoring`, and only the log said that memory
   had run out. After a restart with 3000M the right ranking came, in another four minutes. It stalled
   with two such entries too, but not with one. It isn't counted as a bug, since the server was at its
   limit and nothing was lost. But no contest can be deleted to make room.
2. **Should an entry in a rush always get its four minutes?** With 1500M, 40 vendors each sent a
   58 MB entry at once, to a contest with 499 public scenes of 1,000 items. Ten got 503 `unavailable`
   after 30 s, where README.md speaks only of `busy` after four minutes. With 100 public scenes, all
   were accepted. That's the server library holding off callers, but it could cost a late entry.
3. **Is it enough to warn only of labels that have a public item?** This is the open question in
   NOTES.md. With 120 labels, all in a private scene and the first 20 in the public one, an entry
   without the last 60 got `missing_label_count` 0. So the ticket's own example can still pass
   without a word. The ticket asks for 60, which SPEC.md's rule on the private answers forbids.

These can hurt too, but NOTES.md has them as settled, and each did just what it says:
- An entry that was still uploading at closing got 409.
- A find with 999 less confident duplicates scored 1.
- A find at 0.9999999999 and a false alarm at 0.9999999998 tied, and scored 0.5 instead of 1.
- `аnn`, with a Cyrillic first letter, could join beside `ann`.
- With one private scene, a score of 1 against 0 was `unclear`.
- Reports at the overlaps 0.73 and 0.74 showed just how close a box was, which matters if its scene
  is used again.
