# Hidden Test Set Challenge

This HTTP service helps a robotic grocery warehouse choose whose software best finds the items in a
bin. An organizer sets up a contest on some scenes, which are pictures of bins, and uploads the
secret answers: a box and a label for each true item. Vendors send entries, which hold their
software's predictions, and the service scores them. It never handles the pictures themselves.

While a contest is open, a leaderboard scores entries on a few public scenes, and moves only on a
clear improvement. At closing, each vendor's chosen entry is ranked on the rest, which are the
private scenes. Reports and comparisons then explain that ranking.

## Running a contest
Build the server and start it. It runs until you press Ctrl-C, so give it a terminal of its own.

    stet build
    ORGANIZER_NAME=olga ORGANIZER_PASSWORD='a long password' tmp/main

The first start makes that account the organizer. HOST and PORT say where to listen (127.0.0.1 and
8080), and DATA is the data folder (data/). That folder holds the answers unencrypted.

Once the server is listening, run the rest in a second terminal. It needs Python 3 and curl 7.82 or
later. First, Olga logs in, and a vendor named Ann joins. A name can join only once, so to repeat
the example on the same data, change `join` to `login`.

```sh
url=http://127.0.0.1:8080
call() { curl -sS -w '(%{http_code})\n' "$@"; }
field() { python3 -c "import json, sys; print(json.load(sys.stdin)['$1'])"; }
token() { curl -sS $url/$1 --json "{\"name\":\"$2\",\"password\":\"a long password\"}" | field token; }
olga="Authorization: Bearer $(token login olga)"
ann="Authorization: Bearer $(token join ann)"
```

Olga creates a contest, uploads its answers, admits Ann and opens it. Each `call` prints one line,
with the reply and then its status. Your contest will have another id.

```sh
contest=$url/contests/$(curl -sS $url/contests -H "$olga" --json '{"title":"Bin picking",
  "public_scenes":["bin-1"],"private_scenes":["bin-2"],"labels":["milk","tea"]}' | field id)
call -X PUT $contest/answers -H "$olga" --data-binary 'scene,label,left,top,right,bottom
bin-1,milk,10,10,50,90
bin-2,milk,10,10,50,90
bin-2,tea,60,10,90,40'
call $contest/vendors -H "$olga" --json '{"name":"ann"}'
call -X POST $contest/open -H "$olga"
```
```text
(204)
{"name":"ann"}(201)
{"id":"…","title":"Bin picking","phase":"open"}(200)
```

Ann sends an entry, looks at the leaderboard, and chooses that entry to be ranked. It finds the one
public item, so her public score is 1.

```sh
call $contest/entries -H "$ann" --data-binary 'scene,label,left,top,right,bottom,confidence
bin-1,milk,12,10,50,88,0.9
bin-2,tea,60,12,91,40,0.8'
call $contest/leaderboard
call -X PUT $contest/choice -H "$ann" --json '{"entry":1}'
```
```text
{"number":1,"moved_public_score":true,"public_score":1.000000,"missing_label_count":0,"missing_labels":[]}(201)
{"places":[{"rank":1,"vendor":"ann","score":1.000000}]}(200)
(204)
```

Olga closes the contest, and the second line waits for the final scoring. Ann found only one of the
two private items, so her final score is 0.5, and her report shows that she missed the milk.

```sh
call -X POST $contest/close -H "$olga"
curl -fs --retry 30 --retry-delay 1 --retry-all-errors $contest/ranking >/dev/null
call $contest/ranking
call "$contest/report?vendor=ann&precision=0.95" -H "$ann"
```
```text
(202)
{"places":[{"rank":1,"vendor":"ann","score":0.500000}]}(200)
{"vendor":"ann",…,"labels":[{"label":"milk","items":1,"found":0,…}],"labels_never_found":1}(200)
```

## Files
The answers and the entries are CSV files. The first line names the columns, and each other line is
one box. The answers need `scene`, `label`, `left`, `top`, `right` and `bottom`, and an entry also
needs `confidence`. Scenes and labels have to be among the contest's own. Boxes are in pixels, from
-100,000 to 100,000, and confidences are from 0 to 1. A file can have 64 MiB and 500,000 boxes, with
1,000 in a scene.

## Routes
A contest's phase goes from `draft` to `open` to `closed`. Anyone can join, but a contest takes
entries only from its vendors, who are the accounts that the organizer has admitted to it.

| Route | Who | What it does |
|-|-|-|
| `POST /join`, `POST /login` | anyone | Take `name` and `password`, and return a bearer `token`. `POST /logout` ends that token alone |
| `POST /contests` | organizer | Takes `title`, `public_scenes`, `private_scenes` and `labels`, and optionally `min_overlap` (0.01 to 1, default 0.5) and `step` (0.001 to 1, default 0.01) |
| `PUT /contests/:id/answers` | organizer | Sets or replaces a draft's answers, as CSV |
| `POST /contests/:id/vendors` | organizer | Admits the account with this `name`. `GET` lists the vendors |
| `POST /contests/:id/open` | organizer | Fixes the answers, and starts taking entries |
| `POST /contests/:id/close` | organizer | Stops entries and choices, and starts the final scoring |
| `POST /contests/:id/entries` | vendor | Takes an entry as CSV, and returns its `number`, `moved_public_score`, `public_score`, `missing_label_count` and `missing_labels` |
| `GET /contests/:id/entries` | vendor | Returns their own `entries`, `public_score` and `entry_to_rank` |
| `PUT /contests/:id/choice` | vendor | Chooses the `entry` to be ranked, by its number |
| `GET /contests` | anyone | Lists 50 contests, or as many as `?limit=` says (1 to 200). For the next page, pass the reply's `next` as `?from=`. On the last page, `next` is null |
| `GET /contests/:id` | anyone | Returns the terms, scenes and labels, but not which scenes are public |
| `GET /contests/:id/leaderboard` | anyone | Returns the public scores |
| `GET /contests/:id/ranking` | anyone | Returns the final ranking. It's 409 `wrong_phase` before closing, and 409 `scoring` until it's complete |
| `GET /contests/:id/report` | organizer, or that vendor | Explains the ranked entry of `?vendor=`. Optionally takes `precision` (0.001 to 1, default 0.9) and `overlap` |
| `GET /contests/:id/comparison` | organizer | Says whether the lead of `?vendor=` over `&against=` holds across the scenes. Optionally takes `overlap` |

What you send to create a contest is its terms. They can't be edited, even in a draft, and have to
fit in 8 MiB of JSON. The title can have up to 200 characters, and can't be blank. A contest can have
20,000 scenes, 20,000 labels and 1,000 vendors, and each vendor can send it 100 entries.

An error is JSON, with `error` and `message`. To retry a write safely, send an `idempotency-key`
header. `GET /healthz` says that the server is up.

An account's name ignores case. An email address is just a name here, and nobody has checked who
owns it, so the organizer should get each name from its owner before admitting it. Percent-encode a
name in a query, as in `?vendor=ann%2Bbins%40acme.com` for `ann+bins@acme.com`.

## Scoring
A score is from 0 to 1. The first three steps are the same for the public and the private scenes.

1. Each prediction is aimed at the item of the same scene and label that it overlaps most, by
   intersection over union, as long as that's at least `min_overlap`.
2. The most confident prediction that's aimed at an item finds it. Every other is a false alarm,
   even if it also overlaps an item that nothing has found.
3. The score is the interpolated average precision over all labels together, to six places. At each
   level of confidence, precision is the share of predictions at or above it that found an item.
   Each item earns the best precision among the levels at which it's found, or 0 if it never is.
   The mean goes to the nearest millionth, and exactly halfway always rounds up. One that's less
   than a trillionth below halfway may round up too.
4. An entry takes over a vendor's public score if it's their first, or if it beats the entry that
   holds it by at least `step`. The public score is shown rounded down to a multiple of `step`.
5. A vendor's final score is that of their chosen entry, on the private scenes. They can change that
   choice until closing, but a better entry doesn't change it for them. If they never choose, the
   entry that holds their public score is ranked.

## Missing labels
An entry's receipt warns of each label that has an item in a public scene, and no prediction in that
entry. Any prediction with the label counts, whatever its scene or confidence, and whether or not it
finds an item. `missing_label_count` says how many there are, and `missing_labels` has the first 20
names in byte order. It's only a warning, and the entry is scored and ranked as usual.

A label whose items are all in private scenes gets no warning, since that would give away part of
the private answers. So to have vendors warned of a label, give it an item in a public scene.

## Reports and comparisons
A report says what a vendor's entry found and what it got wrong. A comparison says whether one
vendor's lead over another holds across the scenes. Both use only ranked entries and private scenes.
They get the ranking's 409 until it's shown, and then 404 for a name that isn't in it. If you pass
`overlap`, it replaces `min_overlap` in that reply alone.

A report has the `vendor`, `entry`, `precision` and `overlap`, the usual `score`, and a `cutoff`.
That's the confidence to run at: of the levels that reach the precision, the highest that finds the
most items, or null if none does. Each prediction at or above it is kept, and counts as the first of
these that fits:

| Count | The prediction |
|-|-|
| `found` | finds an item |
| `duplicate` | is aimed at an item that another finds |
| `wrong_label` | overlaps an item of another label by at least `overlap` |
| `loose` | shares some area with an item of its own label |
| `stray` | is none of those |

`totals` has those five and the number of true `items`. `labels` has them for each `label` with an
item or a kept prediction, those with the most items not found first. `labels_never_found` counts
the rows that have items and none found.

A comparison deals the private scenes into ten groups, in byte order of name, and scores both
entries on each. It has the `vendor`, `against` and `overlap`, the vendor's `wins`, `losses` and
`ties`, and a `verdict`: `better` with nine or ten wins, `worse` with nine or ten losses, and
otherwise `unclear`. A group with no items is a tie. So if fewer than nine groups have an item,
every comparison is `unclear`, however large the lead.

You may use a contest's scenes again in another, but they're no longer wholly secret, since reports
tell a vendor how many items each label has and, at many overlaps, how close their boxes were.

## Replacing the organizer
A password never changes. So if the organizer's has leaked or is lost, stop the server, and start it
on the same data with a name that no account has:

    ORGANIZER_NAME=oscar ORGANIZER_PASSWORD='another long password' tmp/main

That retires every earlier organizer for good: their logins get 403 `shut_out`, and their tokens 401.
The new one runs all existing contests, and no contest, entry or score changes.

Then log in as the new organizer, and check that the reply's `role` is 1. A start with no name, or
with that of an existing account, even a retired one, changes nothing. Nor does one whose name or
password couldn't be used to join, such as a password of under 8 characters. In each of those cases
the server still starts, with the organizer that it had.

## Backing up, restoring and moving the data
**To back up,** stop the server with Ctrl-C or `kill`, and wait until it has exited. Then archive the
whole data folder, which is data/ here. This uses GNU's `tar` and `mv`:

```sh
(umask 077 && tar -czf backup.part -C data .) && tar -dzf backup.part -C data &&
  sync -f backup.part && mv backup.part backup.tar.gz && echo "Backed up"
```

The backup is finished only if that prints "Backed up". Start the server again, and keep
backup.tar.gz on another disk. Keep it as secret as the answers, which are in it.

**To restore,** stop the server if it's running, and unpack the backup into a new folder:

```sh
part=$(mktemp -d unfinished.XXXXXX) && tar -xzf backup.tar.gz -C "$part" &&
  sync -f "$part" && mv -T "$part" restored && echo "Restored"
```

That fails if the archive was cut short, or if restored/ already has files. In that case, delete the
unfinished folder. Once it has printed "Restored", start the server on the new one:

```sh
DATA=restored DATA_THERE=1 tmp/main
```

With DATA_THERE, the server refuses to start on a folder that has no data. Everything is as it was
at the backup, including accounts and tokens. **So a backup from before you replaced an organizer
still has the old one.** Add your current ORGANIZER_NAME and ORGANIZER_PASSWORD to that first start,
and it retires them before it takes a request.

**To move the data,** back it up and leave the server stopped, so that no entry is left behind. Take
backup.tar.gz to the new place, and restore it there.

**An unfinished copy can start with entries missing,** since the server can't always tell it from a
crash. That's the risk in copying the folder in another way, or while the server runs. No reply says
that anything is lost. The log, on standard error, then has a line like this:

    journal: state has 11320 valid bytes. The 19 bytes after them weren't complete lines, so they're being removed. They were saved in state.torn

If the copy ends just between two writes, even the log shows nothing. When the server can tell, it
exits with code 4, and says that the journal "is cut short" or "is damaged". If a copy gives any of
those messages, stop using it, and restore the backup again.

## Limits under load
Files take turns to be scored: four of 8 MiB or more at once, and only one from each caller. Smaller
ones count by their size, but as at least 1 MiB. One that has waited four minutes for its turn gets
503 `busy`, and can be sent again.

Uploads share a quarter of the server's memory, which STET_MEMORY sets. When that's in use, a file
first waits up to four minutes more to be read, and then gets 503 `unavailable`. **So the limit on a
crowd is what the server can score in four minutes.** Once one file has waited that long to be read,
others that are waiting with it are refused too, even if they've only just come, and can be sent
again at once. With `STET_MEMORY=1500M` and four cores, the limit was about 100 entries of 59 MB,
each with 499,000 overlapping boxes in public scenes. The server also has room for only eight
connections for each MiB of its memory, or fewer if `ulimit -Hn` is less.

On the largest contest, a report or a comparison takes several seconds. So they take turns too, in
a line of their own: two at once, and one from each caller. One gets 503 `busy` if it has waited four
minutes, or if 256 are already in line, or 32 from its caller.

**The final scoring can stall if the server's memory is full.** The ranking then stays at 409
`scoring`, and only the log says why. Nothing is lost, and a restart with a larger STET_MEMORY
finishes it.

## What's proved, and what's tested
SPEC.md has three rules. Each is proved, apart from the gaps that are named here.

1. **Each item matches at most one prediction, and duplicates are false alarms.** It's proved that
   each prediction is aimed at the best item that fits it, that only the most confident one aimed at
   an item finds it, and that a duplicate costs what any false alarm does. Whether a prediction's
   label and overlap fit an item, and which of two it overlaps more, are only tested.
2. **Nothing shown before closing depends on the private answers.** It's proved that they're stored
   apart and can't be read back before closing. Until then, two servers that differ only in them are
   proved to give the same replies and refusals on every route under /contests, except creating and
   closing. That those two and the other routes give nothing away is only tested. Nothing checks
   what timing or the use of memory might show. An organizer whose own file of answers is refused is
   told why, even for a private scene's line.
3. **Reordering an entry's lines never changes its score.** That's proved of any two accepted files
   with the same header. That the order doesn't decide whether a file is accepted is only tested.

All the proofs trust sign-in and the store's library. Those about stored data cover every change by
any route or job, but don't look again at rows already saved. Those about public and final scores
rest on a check, made each time that one is saved, that what was scored is what's stored.

**These are also proved:**
- A score is the average precision of step 3 under Scoring, with each precision rounded up to twelve
  places. Public and final scores follow steps 4 and 5, and the leaderboard and the ranking list
  everyone who entered, with the right score, order and rank.
- A vendor's own list has all of their entries, and nobody else's.
- A warning counts and lists just the missing labels, and never refuses a file or panics.
- A report is of the ranked entry, and at the contest's own overlap it has the ranking's score. Its
  counts add up, and what it keeps reaches the precision. The search for a cutoff finds the best
  level. Reordering an entry changes no report's score, cutoff, totals or rows, nor who wins any
  group of a comparison.
- No route or job changes a contest's terms, reopens it, changes its answers after it opens, renames
  a vendor, or changes a saved entry or final score. A vendor's entries, choice and public score
  change only by their own request, and only while the contest is open.

Every write is checked so that only an organizer sets up or runs a contest, or admits a vendor. The
compiler checks that reports and comparisons save nothing.

**These are only tested:**
- A valid request gets its whole answer, and each line of a file is read correctly. Each route hands
  the proved code the right caller, file and terms, and sends back its answer.
- Twelve places give step 3's rounding, ties are listed by name, and the final scoring finishes,
  unless the memory is full.
- A receipt carries its warning, and a retry gets the same receipt even when memory is short.
- Reports and comparisons refuse the right callers and requests. A report uses the best cutoff, tells
  the kinds of false alarm apart, and has the right `labels_never_found` and rows, with their names,
  order and counts. A comparison has the right entries, groups, winners and verdict.
- No other route shows a vendor another's entries, and any name that can join works for admission,
  reports and comparisons.
- A new organizer retires every earlier one for good, and changes no contest, entry or score.
- Entries and the ranking survive crashes, a failing disk and races with closing.
- This page's example and its steps to back up and restore work, and a cut backup is refused.
- In 1.5 GB, the built server runs the largest contest with its report and comparison. It accepts 40
  entries at once, each of 500,000 boxes in 8 MB, during 200 requests for reports and comparisons.
- It accepts every entry in rushes that range from 40 of 59 MB to 2,000 of 30 KB. That's too slow
  for `stet test`, so run slow/rush.stet by hand, as its first lines say.

`stet prove --thorough` checks the proofs, and `stet test --thorough --scripts` runs the other tests.
NOTES.md lists the rules that must always hold, and the smaller ones that this page leaves out.
