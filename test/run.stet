// Runs the built server, for what a simulation can't show: real sockets, files, time and memory.
// It starts in an empty folder, with the program's path in PROGRAM and its address in URL.
import exec
import json { Json }
import settings
import tasks
import web
import ./driver { Terms, header, open_contest, sign_in, start, upload }

data Receipt is Json {
  number: Int,
  public_score: F64,
  missing_label_count: Int,
  missing_labels: List<Text>,
}

data Place is Json { vendor: Text, score: F64 }
data Ranking is Json { places: List<Place> }
data Counts is Json { items: Int, found: Int, wrong_label: Int }
data Report is Json { score: F64, totals: Counts }
data Comparison is Json { ties: Int }

data RankedContest { id: Text, olga: web.Client, ann: web.Client }

// The largest contest that the limits allow. Its boxes are packed into as few scenes as they can
// be, all alike and overlapping, which is the most work for matching.
const name_count = 20_000
const full_scenes = 500
const boxes_per_scene = 1_000

// Scenes have the longest names allowed, which brings a file close to its limit in bytes.
fn name(number: Int) -> Text { "{number}".pad_start(100, 'x') }

// The answers, with confidences. An entry gets the label wrong in each scene from `right_scenes`
// on, and is less confident there.
fn boxes(right_scenes: Int) -> Text {
  var file = "{header}\n"
  for number in 0..full_scenes {
    scene = name(number)
    (label, confidence) = if number < right_scenes { ("tea", 9) } else { ("jam", 1) }
    for at in 0..boxes_per_scene {
      file.add("{scene},{label},{at},0,{at + 9_000},90,0.{confidence}{at}\n")
    }
  }

  file
}

fn open_largest_contest(olga: web.Client) -> Text {
  terms = Terms {
    title: "Bins",
    public_scenes: List.filled_by(100, number => name(number)),
    private_scenes: List.filled_by(name_count - 100, number => name(number + 100)),
    labels: List.filled_by(name_count - 2, number => name(number)) + ["tea", "jam"],
  }

  open_contest(olga, terms, boxes(full_scenes), ["ann"])
}

fn send_largest_entries(ann: web.Client, id: Str) {
  // This finds all of the 100 public scenes' items, and those of 100 of the 400 private ones.
  entry = boxes(200)
  receipt = ann.request("/contests/{id}/entries", upload("POST", entry)).parse_json<Receipt>()
  if receipt.public_score != 1.0 { panic("the public score is wrong") }
  if receipt.missing_label_count != 0 { panic("the receipt has a false warning") }

  one_more = entry + "{name(full_scenes)},tea,0,0,1,1,1\n"
  if ann.send("/contests/{id}/entries", upload("POST", one_more)).status() != some(400) {
    panic("an entry with too many boxes wasn't refused")
  }

  // A few needless copies of this line would be more memory than a request may have.
  long_line = "{header},{"x".repeat((64 << 20) - 100)}"
  if ann.send("/contests/{id}/entries", upload("POST", long_line)).status() != some(201) {
    panic("an entry that's all one line wasn't accepted")
  }
}

fn wait_for_ranking(client: web.Client, id: Str) -> Ranking {
  for _ in 0..600 {
    if client.send("/contests/{id}/ranking", web.Request {}).status() != some(409) {
      return client.get_json<Ranking>("/contests/{id}/ranking")
    }

    _ = Timer.sleep(200ms)
  }

  panic("the ranking never came")
}

fn check_report_and_comparison(olga: web.Client, id: Str) {
  report = olga.get_json<Report>("/contests/{id}/report?vendor=ann")
  totals = Counts { items: 400_000, found: 100_000, wrong_label: 0 }
  if report != (Report { score: 0.25, totals }) { panic("the report is wrong") }

  comparison = olga.get_json<Comparison>("/contests/{id}/comparison?vendor=ann&against=ann")
  if comparison.ties != 10 { panic("the comparison is wrong") }
}

// Runs it from its terms to its report, and returns the server, which is still running.
fn run_largest_contest(url: Url) -> (exec.Child, RankedContest) {
  var server = start()
  (olga, ann) = (sign_in(url, "/login", "olga"), sign_in(url, "/join", "ann"))
  id = open_largest_contest(olga)
  send_largest_entries(ann, id)

  // It's killed while it's scoring, so the answers, the entry and the job all come from the disk.
  _ = olga.post("/contests/{id}/close", :empty)
  _ = exec.stop(server, :kill, 0s)
  server = start()
  if wait_for_ranking(ann, id).places != [Place { vendor: "ann", score: 0.25 }] {
    panic("the ranking is wrong")
  }

  check_report_and_comparison(olga, id)
  (server, RankedContest { id, olga, ann })
}

// Asks for far more at once than would fit in memory, and goes on until it's canceled.
fn flood(ranked: RankedContest) {
  RankedContest { id, olga, ann } = ranked
  while not tasks.is_canceled() {
    _ = tasks.map_index(200, number => {
      reply = if number % 2 == 0 {
        ann.send("/contests/{id}/report?vendor=ann", web.Request {})
      } else {
        olga.send("/contests/{id}/comparison?vendor=ann&against=ann", web.Request {})
      }

      if tasks.is_canceled() or reply.status() == some(200) { return }
      if reply.status() != some(503) { panic("a request in the flood wasn't answered or put off") }
    })
  }
}

// Just before closing, many vendors each send an entry with as many boxes as are allowed. There
// isn't the memory to score them all at once. Meanwhile another contest's reports are in demand.
fn rush(url: Url, ranked: RankedContest) {
  scenes = List.filled_by(full_scenes, number => "{number}")
  terms = Terms {
    title: "Rush",
    public_scenes: scenes[1..],
    private_scenes: scenes[..1],
    labels: ["t"],
  }

  lines = scenes.map(scene => "{scene},t,0,0,1,1,1\n")
  names = List.filled_by(40, number => "vendor{number}")
  vendors = names.map(vendor => sign_in(url, "/join", vendor))
  id = open_contest(ranked.olga, terms, "{header}\n" + lines.join(""), names)

  entry = upload("POST", "{header}\n" + lines.join("").repeat(boxes_per_scene))
  tasks.race(
    () => flood(ranked),
    () => {
      statuses = tasks.map(vendors, vendor => vendor.send("/contests/{id}/entries", entry).status())
      lost = statuses.count(status => status != some(201))
      if lost > 0 {
        panic("{lost} of the entries that came at once weren't accepted")
      }
    },
  )
}

// Once memory is half full, the store keeps only short replies for retries. So this fills a small
// server with drafts until it has no room, and retries an entry with a long receipt after each.
fn retry_as_memory_fills(url: Url) {
  server = start("400M", "small")
  (olga, ann) = (sign_in(url, "/login", "olga"), sign_in(url, "/join", "ann"))
  names = List.filled_by(name_count, number => name(number))
  terms = Terms { title: "Long", public_scenes: ["p"], private_scenes: names[1..], labels: names }

  lines = names[..25].map(label => "p,{label},0,0,1,1,1\n{names[1]},{label},0,0,1,1,1\n")
  id = open_contest(olga, terms, "{header}\n" + lines.join(""), ["ann"])

  missing_labels: List<Text> = names[..25].sorted().first_items(20)
  var expected = Receipt { number: 0, public_score: 0.0, missing_label_count: 25, missing_labels }
  for number in 1..=100 {
    key = "entry-{number}"
    entry = web.Request { ..upload("POST", "{header}\n"), headers: [("idempotency-key", key)] }
    expected.number = number
    _ = ann.request("/contests/{id}/entries", entry)
    if ann.request("/contests/{id}/entries", entry).parse_json<Receipt>() != expected {
      panic("a retry got the wrong receipt")
    }

    draft = web.Request { method: "POST", body: :json(json.encode(terms)) }
    if olga.send("/contests", draft).status() == some(503) { break }
    if number == 100 { panic("the memory never filled") }
  }

  _ = exec.stop(server, :kill, 0s)
}

fn main() {
  url = settings.url("URL") else panic("URL isn't set")
  retry_as_memory_fills(url)

  // The rush is on the same server, and asks for the largest contest's reports.
  (server, largest) = run_largest_contest(url)
  rush(url, largest)
  if exec.stop(server, :term, 10s) is not :exited(0) { panic("the server didn't stop cleanly") }
}
