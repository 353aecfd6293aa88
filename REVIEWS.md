# Reviews

## 2027-01-07, at a4c0544
No bug found.

### Tried, on the built server
- 150 random contests against a separate model in exact fractions, with many ties and duplicates.
  Every receipt, leaderboard, ranking, report and comparison agreed.
- Odd files and names: byte-order marks, lone CRs, quotes, a repeated header, `nan`, numbers at the
  edges of rounding, and uploads cut short. No box was lost without a refusal.
- The largest contest, both spread out and crowded, and 64 MiB of blank lines, commas, quotes or
  digits. Alone, no request took over 8 s.
- The routes as a stranger, an outsider, a rival and the organizer. One `idempotency-key` sent 20
  times at once, and with another caller, file or contest. 130 entries racing for the last 98.
- Kills and a SIGTERM during uploads, and eight kills during the final scoring. Nothing that was
  accepted was lost or entered twice.
- Stalled uploads and downloads, and a rival's flood. None cost another vendor an entry, and 400
  stalled downloads didn't bring on the 503 that NOTES.md gives for a large report.
- Private answers of 1 item and of 199,000. Receipts were the same, and both took about 12 ms.

### For the owner to decide
1. **Should a full server still finish a ranking?** With `STET_MEMORY=1500M`, six vendors each
   entered 500,000 boxes in a contest of 500 scenes and 500,000 items. Other contests of that size
   were opened and closed until, after 49, one was refused for lack of memory. Closing the first got
   202, but five minutes later its ranking was still 409 `scoring`, and only the log said that memory
   had run out. After a restart with 3000M the right ranking came, in another four minutes. It stalled
   with two such entries too, but not with one. It isn't counted as a bug, since the server was at its
   limit and nothing was lost. But no contest can be deleted to make room.
2. **Should an entry in a rush always get its four minutes?** With 1500M, 40 vendors each sent a
   58 MB entry at once, to a contest with 499 public scenes of 1,000 items. Ten got 503 `unavailable`
   after 30 s, where README.md speaks only of `busy` after four minutes. With 100 public scenes, all
   were accepted. That's the server library holding off callers, but it could cost a late entry.
3. **Is it enough to warn only of labels that have a public item?** This is the open question in
   NOTES.md. With 120 labels, all in a private scene and the first 20 in the public one, an entry
   without the last 60 got `missing_label_count` 0. So the ticket's own example can still pass
   without a word. The ticket asks for 60, which SPEC.md's rule on the private answers forbids.

These can hurt too, but NOTES.md has them as settled, and each did just what it says:
- An entry that was still uploading at closing got 409.
- A find with 999 less confident duplicates scored 1.
- A find at 0.9999999999 and a false alarm at 0.9999999998 tied, and scored 0.5 instead of 1.
- `аnn`, with a Cyrillic first letter, could join beside `ann`.
- With one private scene, a score of 1 against 0 was `unclear`.
- Reports at the overlaps 0.73 and 0.74 showed just how close a box was, which matters if its scene
  is used again.

## 2027-01-08, at 674d534
One bug found. This review looked where the one above didn't.

### Bug: a vendor who joins with an email address can never be admitted
- **Input.** Run README.md's example with `ann@acme.com` in place of `ann`. That is, `POST /join`
  with that name, and then, as the organizer, `POST /contests/:id/vendors` with
  `{"name":"ann@acme.com"}`.
- **Right answer.** 201, and she can then enter. README.md says that the route "admits the account
  with this `name`", and neither it nor NOTES.md rules such a name out. If it isn't meant to be
  allowed, joining should refuse it.
- **What it did.** Joining and logging in both got 200, and joining again got 409 `taken`. But
  admission got 400 `no_account`, "no account has that name", which is false. Her entry then got 403
  `not_a_vendor`, and the ranking was empty. She can only start again under another name, and no
  refusal tells her or the organizer so.
- `Vision@Scale`, `AI @ Work` and `acme@` failed in the same way. `@acme`, `acme.com` and
  `Acme, Inc.` were admitted.

### Tried, on the built server
- Data written by the builds of ce4bcc3 and 68336b8: the ticket's case 7, a report on a contest that
  was already closed, a retry of an old entry, and going back to the old build.
- Odd account names, a `role` sent with a join, logging out, and restarts with another organizer's
  password, or with a vendor's name as the organizer's. Nobody gained a role that way.
- Odd terms, paths and query parameters, pages of 231 contests, and a late retry of an earlier choice.
- Labels with commas, quotes and backslashes, as Python's `csv` writes them. Files that were chunked,
  gzipped, multipart, UTF-16 or joined to themselves. Each was read in full or refused.
- The journal and the store's small files, each removed, cut short or with a bit changed. The data
  folder reached through a link, opened by a second server, and replaced while in use.
- 20,000 labels all in use, 500,000 lines of 50 columns, and a report with 498,002 strays in crowded
  scenes. None took over 6 s. Uploads of 45 MB that trickled in for up to 340 s were accepted.
- Two vendors' 100 entries each, of nearly 500,000 boxes. They took about 620 MB of memory and 3.8 GB
  of disk, and after a kill the right two were ranked.
- 30 large finalists, with ten closes at once and a SIGTERM during the scoring. All were ranked
  rightly in a minute, and a small contest that closed meanwhile waited under 2 s.

### For the owner to decide
1. **Should equal average precisions always share a rank?** With 128 private items, ann finds one
   and has no false alarm. Bob finds three and has six false alarms, all at one confidence. Both have
   exactly 1/128, but ann was ranked first with 0.007813 and bob second with 0.007812, and their
   comparison gave her a win. It isn't counted as a bug, since README.md says that each precision is
   cut to twelve places. It takes a score that's halfway between two millionths.
2. **Should the server start on a journal that has been cut short?** After a kill, `state.0` was cut
   to half its size, as by an unfinished copy. The server started without bob's two accepted entries,
   and closing ranked ann alone, where bob should have won. Only the log spoke of it. That's how the
   store's library starts, but README.md says nothing of how to back up or move the data.
3. **Should there be a way to retire an organizer?** Restarting with a new `ORGANIZER_PASSWORD` left
   the old one working. A new `ORGANIZER_NAME` added a second organizer, and the first kept their
   role. NOTES.md has it as settled that no password changes and no account is deleted. But someone
   who learns that password can close any contest, for as long as the data is kept.
