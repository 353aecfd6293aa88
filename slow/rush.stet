// Sends the built server rushes of entries that take too long for the gate. After `stet build`:
//
//     stet build slow/rush.stet --dev -o tmp/rush
//     (cd tmp && rm -rf rush-data && PROGRAM=./main URL=http://127.0.0.1:8080 ./rush)
import exec
import random
import settings
import tasks
import web
import /test/driver { Terms, header, open_contest, sign_in, start, upload }

fn name(number: Int) -> Text { "{number}".pad_start(42, 'x') }

// 500 scenes of 1,000 overlapping boxes, in 59 MB. It serves as the answers too.
fn full_entry() -> Text {
  var file = "{header}\n", rng = random.new(1)
  for scene in 0..500 {
    for at in 0..1_000 {
      file.add("{name(scene)},{name(0)},{at},0,{at + 5_000},100,{rng.float().to_fixed(14)}\n")
    }
  }

  file
}

fn send_at_once(vendors: [web.Client], id: Str, count: Size, file: Str) {
  entry = upload("POST", file)
  statuses = tasks.map_index(count, at => {
    vendors[at % vendors.size].send("/contests/{id}/entries", entry).status()
  })

  lost = statuses.count(status => status != some(201))
  if lost > 0 {
    panic("{lost} of {count} entries of {file.size} bytes weren't accepted")
  }
}

fn main() {
  url = settings.url("URL") else panic("URL isn't set")
  server = start(folder: "rush-data")
  names = List.filled_by(500, number => "vendor{number}")
  vendors = names.map(vendor => sign_in(url, "/join", vendor))
  scenes = List.filled_by(500, number => name(number))
  terms = Terms {
    title: "Rush",
    public_scenes: scenes[1..],
    private_scenes: scenes[..1],
    labels: [name(0)],
  }

  file = full_entry()
  id = open_contest(sign_in(url, "/login", "olga"), terms, file, names)

  // Each of these is well under four minutes of work, so nobody should be refused.
  for (count, size) in [
    (40, file.size),
    (50, 9_000_000),
    (300, 1_000_000),
    (1_000, 200_000),
    (2_000, 30_000),
  ] {
    send_at_once(vendors, id, count, file.first_bytes(size).cut_last('\n').0)
  }

  if exec.stop(server, :term, 10s) is not :exited(0) { panic("the server didn't stop cleanly") }
}
