// These tests run the real server on a simulated network, disk and clock.
import random
import tasks
import server/access_test { Customer }
import server/request_search
import server/scenarios { Reply, TestClient, anonymous, kill, start, wait }
import server/two_worlds
import ./end_to_end/fixtures {
  Terms, answers_header, bin_answers, bin_terms, entry_header, finding, milk_entry, milk_terms,
}
import ./end_to_end/steps {
  admit, choose, close, create, draft_contest, enter, final_places, finish, log_in, open_contest,
  places_in, send_password, sign_up, tally_in,
}

with scenarios

pub fn with_server(scene: fn()) {
  scenarios.run(
    main,
    settings: ["ORGANIZER_NAME=olga", "ORGANIZER_PASSWORD=olga picks bins"],
    scene,
  )
}

test "a vendor's public score moves only on a clear gain" {
  with_server(() => {
    ann = sign_up("ann")
    contest = open_contest(log_in("olga"), ["ann"], Terms { ..bin_terms, step: 0.3 })
    expect ann.get("{contest}/entries").json_at("public_score") == "null"
    expect enter(ann, contest, finding(2, 0)).body
      == `{"number":1,"moved_public_score":true,"public_score":0.300000,`
        + `"missing_label_count":0,"missing_labels":[]}`
    expect enter(ann, contest, finding(3, 2)).body
      == `{"number":2,"moved_public_score":false,"public_score":0.300000,`
        + `"missing_label_count":0,"missing_labels":[]}`
    expect enter(ann, contest, finding(4, 0)).body
      == `{"number":3,"moved_public_score":true,"public_score":0.900000,`
        + `"missing_label_count":0,"missing_labels":[]}`
    expect enter(ann, contest, finding(0, 0)).body
      == `{"number":4,"moved_public_score":false,"public_score":0.900000,`
        + `"missing_label_count":1,"missing_labels":["milk"]}`

    kill()
    start([])
    own = ann.get("{contest}/entries")
    expect own.json_at("public_score") == "0.900000"
    expect own.int_at("entries.size") == 4 and own.int_at("entries.1.box_count") == 5
  })
}

test "a contest's own overlap decides what's a match, before and after closing" {
  with_server(() => {
    (olga, ann) = (log_in("olga"), sign_up("ann"))

    // One box overlaps its item by 0.6 and the other by 0.3, on each side.
    loose = entry_header
      + "bin-2,milk,0,0,6,10,1\nbin-2,milk,10,0,20,3,0.9\n"
      + "bin-1,tea,0,0,6,10,1\nbin-3,tea,0,0,10,3,0.9\n"
    cases = [
      (bin_terms, "0.250000", "0.500000"),
      (Terms { ..bin_terms, min_overlap: 0.75 }, "0.000000", "0.000000"),
      (Terms { ..bin_terms, min_overlap: 0.3 }, "0.500000", "1.000000"),
    ]

    contests = cases.map(((terms, _, _)) => open_contest(olga, ["ann"], terms))
    for at, (_, public, private) in cases {
      expect enter(ann, contests[at], loose).json_at("public_score") == public
      finish(olga, contests[at])
      expect final_places(contests[at]) == "1 ann {private}"
      expect ann.get("{contests[at]}/report?vendor=ann").json_at("score") == private
    }
  })
}

test "the leaderboard shows rounded scores, and doesn't break a tie by the exact ones" {
  with_server(() => {
    (olga, ann, bo, cy) = (log_in("olga"), sign_up("ann"), sign_up("bo"), sign_up("cy"))
    _ = sign_up("dee")
    contest = open_contest(olga, ["ann", "bo", "cy", "dee"], Terms { ..bin_terms, step: 0.4 })
    other = open_contest(olga, ["ann"])
    for (vendor, found) in [(bo, 3), (ann, 2), (cy, 4)] {
      expect enter(vendor, contest, finding(found, 0)).status() == 201
    }

    expect places_in(anonymous().get("{contest}/leaderboard"))
      == "1 cy 0.800000, 2 ann 0.400000, 2 bo 0.400000"
    expect places_in(anonymous().get("{other}/leaderboard")) == ""
    expect anonymous().get("/contests/other/leaderboard").status() == 404
  })
}

test "closing ranks each vendor's chosen entry on the private scenes alone" {
  with_server(() => {
    (olga, ann, bo, cy) = (log_in("olga"), sign_up("ann"), sign_up("bo"), sign_up("cy"))
    _ = sign_up("dee")
    contest = open_contest(olga, ["ann", "bo", "cy", "dee"])

    // Ann chooses her worst public entry, Bo doesn't choose, and Dee never enters.
    for file in [finding(2, 0), finding(0, 2), finding(3, 1)] { _ = enter(ann, contest, file) }
    expect choose(ann, contest, 2).status() == 204
    for file in [finding(4, 0), finding(1, 2)] { _ = enter(bo, contest, file) }
    _ = enter(cy, contest, finding(1, 1))

    for viewer in [anonymous(), ann, olga] {
      expect viewer.get("{contest}/ranking").text_at("error") == "wrong_phase"
    }

    expect close(ann, contest).status() == 403
    finish(olga, contest)
    expect final_places(contest) == "1 ann 1.000000, 2 cy 0.500000, 3 bo 0.000000"
    expect places_in(anonymous().get("{contest}/leaderboard"))
      == "1 bo 1.000000, 2 ann 0.750000, 3 cy 0.250000"
  })
}

test "a closed contest takes nothing more, but a retry of an entry gets its receipt" {
  with_server(() => {
    (olga, ann, _) = (log_in("olga"), sign_up("ann"), sign_up("bo"))
    contest = open_contest(olga, ["ann"])
    retrying = ann.with_header("idempotency-key", "k")
    receipt = enter(retrying, contest, finding(1, 1))
    expect close(olga, contest).status() == 202

    expect enter(retrying, contest, finding(1, 1)).body == receipt.body
    refusals = [
      enter(ann, contest, finding(4, 2)),
      choose(ann, contest, 1),
      admit(olga, contest, "bo"),
      olga.put("{contest}/answers", bin_answers, :text),
      olga.post("{contest}/open", ""),
      close(olga, contest),
    ]

    expect refusals.all(reply => reply.text_at("error") == "wrong_phase")
    expect final_places(contest) == "1 ann 0.500000"
  })
}

test "a contest closes only once it's open, even if nobody has entered" {
  with_server(() => {
    olga = log_in("olga")
    expect close(olga, draft_contest(olga)).text_at("error") == "wrong_phase"
    contest = open_contest(olga, [])
    finish(olga, contest)
    expect final_places(contest) == ""
  })
}

test "a contest can have 1,000 vendors, and ranks them all" {
  set_time_limit(5m)
  with_server(() => {
    olga = log_in("olga")
    contest = open_contest(olga, [])
    for number in 1..=1_000 {
      vendor = sign_up("vendor{number}")
      expect admit(olga, contest, "vendor{number}").status() == 201
      expect enter(vendor, contest, finding(1, number % 3)).status() == 201
      wait(6s)  // One address can sign up only 600 times an hour.
    }

    _ = sign_up("late")
    expect admit(olga, contest, "late").text_at("error") == "too_many_vendors"
    finish(olga, contest)
    ranking = anonymous().get("{contest}/ranking")
    expect [332, 333, 999].map(at => ranking.int_at("places.{at}.rank")) == [1, 334, 668]
  })
}

// These differ from `answers` in the private items' boxes, labels and number, and in which bins are
// empty.
fn other_private_answers() -> Text {
  bin_answers
    .replace("bin-1,tea,0,0,10,10", "bin-3,milk,5,5,9,9")
    .replace("bin-3,tea,0,0,10,10", "bin-3,milk,0,0,10,10\nbin-3,milk,50,0,60,10")
}

// Runs a contest in which Ann enters, up to just before closing, and returns the replies.
fn play(olga: TestClient, ann: TestClient, contest: Str) -> List<Reply> {
  [
    admit(olga, contest, "ann"),
    olga.post("{contest}/open", ""),
    enter(ann, contest, finding(1, 0)),
    enter(ann, contest, finding(1, 2)),
    enter(ann, contest, finding(3, 1)),
    choose(ann, contest, 2),
  ]
}

// Files that are refused, each for a line about a private scene. Some of those lines match an item.
fn bad_files() -> List<Text> {
  var files = List<Text>()
  for scene in ["bin-1", "bin-3"] {
    for rest in [
      "rice,0,0,10,10,1",
      "tea,0,0,10,10,2",
      "milk,0,0,10,10,2",
      "tea,10,0,0,10,1",
      "tea,0,0,10,10",
      `tea,0,0,10,10,"1`,
    ] {
      files.push("{finding(1, 2)}{scene},{rest}")
    }

    files.push(entry_header + "{scene},tea,0,0,10,10,1\n".repeat(1_001))
  }

  files
}

// Runs a contest on these answers up to just before closing. Returns its path, and all that anyone
// was shown, apart from its id and the times of its entries.
fn shown_before_closing(
  olga: TestClient,
  ann: TestClient,
  file: Str,
  probe: Str,
) -> (Text, List<Text>) {
  contest = draft_contest(olga)
  var replies = [olga.put("{contest}/answers", file, :text)] + play(olga, ann, contest)
  replies.push(enter(ann, contest, probe))
  expect replies.all(reply => reply.status() < 300)

  refusals = bad_files().map(bad => enter(ann, contest, bad))
  expect refusals.all(reply => reply.status() == 400)
  replies.append(refusals)

  for viewer in [olga, ann, anonymous()] {
    for path in [
      "", "/vendors", "/entries", "/leaderboard", "/ranking", "/report?vendor=ann",
      "/comparison?vendor=ann&against=ann",
    ] {
      replies.push(viewer.get("{contest}{path}"))
    }
  }

  own = ann.get("{contest}/entries")
  varying = [Text(contest.trim_prefix("/contests/"))]
    + List.filled_by(own.int_at("entries.size"), at => own.text_at("entries.{at}.received_at"))
  shown = replies.map(reply => {
    var body = Text(reply.body)
    for part in varying { body = body.replace(part, "") }
    "{reply.status()} {body}"
  })

  (contest, shown)
}

test "before closing, not even the organizer is shown anything that depends on the private answers" {
  with_server(() => {
    (olga, ann) = (log_in("olga"), sign_up("ann"))
    var shown = List<List<Text>>(), rankings = List<Text>()
    for file in [Text(bin_answers), other_private_answers()] {
      (contest, replies) = shown_before_closing(olga, ann, file, finding(2, 2))
      shown.push(replies)
      finish(olga, contest)
      rankings.push(final_places(contest))
    }

    expect shown[0] == shown[1]
    expect rankings == ["1 ann 1.000000", "1 ann 0.000000"]
  })
}

// Some of these lie just where a public item does.
type Slot = Int where 0 <= it <= 4
data PrivateItem { is_in_first_bin: Bool, is_tea: Bool, slot: Slot }

fn PrivateItem.line(self) -> Text {
  scene = if @is_in_first_bin { "bin-1" } else { "bin-3" }
  label = if @is_tea { "tea" } else { "milk" }
  "{scene},{label},{@slot * 10},0,{@slot * 10 + 10},10"
}

test "whatever the private answers are, the same is shown before closing" (
  first: PrivateItem,
  rest: List<PrivateItem>,
  seed: u64,
) {
  set_time_limit(120s)

  // The private lines are mixed in among the public ones, and Ann sends them all as an entry too.
  var lines = bin_answers.lines()[1..5].map(line => Text(line)), rng = random.new(seed)
  for item in [first] + rest { lines.push_unique(item.line()) }
  rng.shuffle(edit lines)
  probe = entry_header + lines.map(line => "{line},1\n").join("")

  with_server(() => {
    (olga, ann) = (log_in("olga"), sign_up("ann"))
    expect shown_before_closing(olga, ann, answers_header + lines.join("\n"), probe).1
      == shown_before_closing(olga, ann, bin_answers, probe).1
  })
}

// Ann and a guest try every route, including any that's added later, and have to be sent the same
// bytes in both worlds. The library insists that the owner can tell the worlds apart, so in one of
// them Olga also admits Bo, which only she can see.
test "before closing, no route shows a vendor anything that depends on the private answers" {
  set_time_limit(5m)
  two_worlds.run(with_server, worlds => {
    (olga, ann, _) = (log_in("olga"), sign_up("ann"), sign_up("bo"))
    contest = draft_contest(olga)
    _ = worlds.secretly_either(
      owner: olga,
      outsiders: [ann, anonymous()],
      () => {
        expect admit(olga, contest, "bo").status() == 201
        olga.put("{contest}/answers", bin_answers, :text)
      },
      () => olga.put("{contest}/answers", other_private_answers(), :text),
    )

    expect play(olga, ann, contest).all(reply => reply.status() < 300)
    for file in bad_files() { expect enter(ann, contest, file).status() == 400 }
  })
}

test "an entry scores the same with its lines in any order" {
  with_server(() => {
    (olga, ann, bo) = (log_in("olga"), sign_up("ann"), sign_up("bo"))
    contest = open_contest(olga, ["ann", "bo"], Terms { ..bin_terms, step: 0.001 })

    // On each side, a hit ties with a false alarm and with its own duplicate.
    lines: List<Text> = [
      "bin-2,milk,0,0,10,10,0.5",
      "bin-2,milk,1,0,10,10,0.5",
      "bin-2,tea,0,0,10,10,0.5",
      "bin-1,tea,0,0,10,10,0.5",
      "bin-1,tea,0,0,10,10,0.5",
      "bin-3,milk,0,0,10,10,0.5",
    ]

    _ = enter(ann, contest, entry_header + lines.join("\n"))
    _ = enter(bo, contest, entry_header + lines.reversed().join("\n"))
    expect places_in(anonymous().get("{contest}/leaderboard")) == "1 ann 0.083000, 1 bo 0.083000"
    finish(olga, contest)
    expect final_places(contest) == "1 ann 0.166667, 1 bo 0.166667"
  })
}

type Who = ann | bo
type Found = Int where 0 <= it <= 4
type PrivateFound = Int where 0 <= it <= 2
type Number = Int where 1 <= it <= 3
type Action = send(Who, Found, PrivateFound) | pick(Who, Number) | crash
type Actions = List<Action> where it.size <= 16

// What each of a vendor's entries found, and the numbers of the two that may be ranked.
data ModelVendor { sent: List<(Found, PrivateFound)> = [], holder: Int = 0, chosen: Int? = none }

// The places that `places_in` should give, from each vendor's name and score in hundredths.
fn model_places(scores: [(Text, Int)]) -> Text {
  scores
    .sorted_by(((_, score)) => -score)
    .map(((name, score)) => {
      "{1 + scores.count(it => it.1 > score)} {name} {(F64(score) / 100.0).to_fixed(6)}"
    })
    .join(", ")
}

test "the leaderboard and the ranking agree with a plain list of entries" (actions: Actions) {
  set_time_limit(120s)
  with_server(() => {
    (olga, clients) = (log_in("olga"), [sign_up("ann"), sign_up("bo")])
    contest = open_contest(olga, ["ann", "bo"], Terms { ..bin_terms, step: 0.3 })
    var model = [ModelVendor {}, ModelVendor {}]
    for action in actions {
      match action {
        :send(who, public, private) => {
          edit vendor = model[Int(who)]
          vendor.sent.push((public, private))
          moves = vendor.holder == 0 or (public - vendor.sent[vendor.holder - 1].0) * 25 >= 30
          if moves { vendor.holder = vendor.sent.size }
          receipt = enter(clients[Int(who)], contest, finding(public, private))
          expect receipt.int_at("number") == vendor.sent.size
          expect receipt.json_at("moved_public_score") == "{moves}"
        }
        :pick(who, number) => {
          exists = number <= model[Int(who)].sent.size
          expect choose(clients[Int(who)], contest, number).status()
            == if exists { 204 } else { 400 }
          if exists { model[Int(who)].chosen = number }
        }
        :crash => {
          kill()
          start([])
        }
      }
    }

    var public = List<(Text, Int)>(), private = List<(Text, Int)>()
    for at, vendor in model {
      if vendor.sent.is_empty() { continue }
      name = Text(Who.all[at].name)
      public.push((name, vendor.sent[vendor.holder - 1].0 * 25 / 30 * 30))
      private.push((name, vendor.sent[(vendor.chosen else vendor.holder) - 1].1 * 50))
    }

    expect places_in(anonymous().get("{contest}/leaderboard")) == model_places(public)
    finish(olga, contest)
    expect final_places(contest) == model_places(private)
  })
}

test "an entry or a choice that races with closing counts if, and only if, it was accepted" {
  with_server(() => {
    (olga, ann, bo) = (log_in("olga"), sign_up("ann"), sign_up("bo"))
    contest = open_contest(olga, ["ann", "bo"])
    for file in [finding(1, 0), finding(0, 1)] { _ = enter(bo, contest, file) }

    statuses = simulate(only: [], () => tasks.map_index(3, i => match i {
      0 => close(olga, contest).status()
      1 => enter(ann, contest, finding(1, 2)).status()
      else => choose(bo, contest, 2).status()
    }))

    expect statuses[0] == 202 and statuses[1] is 201 | 409 and statuses[2] is 204 | 409
    bos_score = if statuses[2] == 204 { "0.500000" } else { "0.000000" }
    expect final_places(contest)
      == if statuses[1] == 201 { "1 ann 1.000000, 2 bo {bos_score}" } else { "1 bo {bos_score}" }
  })
}

test "whatever fails at closing, the ranking is shown whole or not at all" {
  set_time_limit(120s)
  with_server(() => {
    (olga, ann, bo) = (log_in("olga"), sign_up("ann"), sign_up("bo"))
    contest = open_contest(olga, ["ann", "bo"])
    _ = enter(ann, contest, finding(2, 1))
    _ = enter(bo, contest, finding(1, 2))
    closer = olga.with_header("idempotency-key", "k")
    expected = "1 bo 1.000000, 2 ann 0.500000"

    simulate(() => {
      _ = close(closer, contest)
      for _ in 0..3 {
        ranking = anonymous().get("{contest}/ranking")
        if ranking.end is :status(200) { expect places_in(ranking) == expected }
      }
    })

    finish(closer, contest)
    expect final_places(contest) == expected
  })
}

const grocery_terms = Terms {
  title: "Groceries",
  public_scenes: ["p"],
  private_scenes: ["a", "b"],
  labels: ["tea", "milk", "jam", "egg"],
}

const grocery_answers = """
  scene,label,left,top,right,bottom
  p,milk,0,0,10,10
  a,milk,0,0,10,10
  a,tea,20,0,30,10
  b,milk,0,0,10,10
  b,egg,20,0,30,10
  """

const anns_groceries = """
  scene,label,left,top,right,bottom,confidence
  p,milk,0,0,10,10,0.95
  a,milk,0,0,10,10,0.9
  a,milk,0,0,10,10,0.8
  a,milk,20,0,30,10,0.7
  b,egg,26,0,36,10,0.6
  b,jam,50,0,60,10,0.5
  b,milk,0,0,10,6,0.4
  a,tea,20,0,30,10,0.4
  b,tea,50,0,60,10,0.1
  """

const bos_groceries = """
  scene,label,left,top,right,bottom,confidence
  a,milk,0,0,10,10,0.9
  b,jam,50,0,60,10,0.9
  """

data Groceries { contest: Text, olga: TestClient, ann: TestClient, cy: TestClient }

// An open contest in which Ann has sent one entry, Bo has chosen his second, and Cy has sent
// none.
fn Groceries.new(anns_entry: Str = anns_groceries) -> Groceries {
  (olga, ann, bo, cy) = (log_in("olga"), sign_up("ann"), sign_up("bo"), sign_up("cy"))
  contest = open_contest(olga, ["ann", "bo", "cy"], grocery_terms, grocery_answers)
  expect enter(ann, contest, anns_entry).status() == 201
  for file in [anns_groceries, bos_groceries] { expect enter(bo, contest, file).status() == 201 }
  expect choose(bo, contest, 2).status() == 204
  Groceries { contest, olga, ann, cy }
}

fn counts_at(report: Reply, path: Str) -> Text {
  columns = ["items", "found", "duplicate", "wrong_label", "loose", "stray"]
  "({columns.map(column => report.json_at("{path}.{column}")).join(",")})"
}

fn headline_of(report: Reply) -> Text {
  "score {report.json_at("score")}, cutoff {report.json_at("cutoff")}, "
    + "{counts_at(report, "totals")}, {report.int_at("labels_never_found")} never found"
}

fn rows_in(report: Reply) -> Text {
  List
    .filled_by(report.int_at("labels.size"), at => {
      "{report.text_at("labels.{at}.label")} {counts_at(report, "labels.{at}")}"
    })
    .join(", ")
}

test "an organizer and the vendor get the same report, whatever the name's case, after a restart" {
  with_server(() => {
    Groceries { contest, olga, ann, .. } = Groceries()
    finish(olga, contest)
    kill()
    start([])

    report = olga.get("{contest}/report?vendor=ann")
    expect report.body.starts_with(`{"vendor":"ann","entry":1,"precision":0.900,"overlap":0.50,`)
    expect headline_of(report) == "score 0.464286, cutoff 0.900000000, (4,1,0,0,0,0), 2 never found"
    expect rows_in(report) == "egg (1,0,0,0,0,0), milk (2,1,0,0,0,0), tea (1,0,0,0,0,0)"
    for asker in [olga, ann] {
      for name in ["ann", "ANN"] {
        expect asker.get("{contest}/report?vendor={name}").body == report.body
      }
    }
  })
}

test "a report's cutoff follows the precision, with the entry's lines in either order" {
  lines = anns_groceries.lines()[1..]
  file = each(Text(anns_groceries), entry_header + lines.reversed().join("\n"))
  with_server(() => {
    Groceries { contest, olga, .. } = Groceries(file)
    finish(olga, contest)
    path = "{contest}/report?vendor=ann&precision="
    report = olga.get("{path}0.428")
    expect headline_of(report) == "score 0.464286, cutoff 0.400000000, (4,3,1,1,1,1), 1 never found"
    expect rows_in(report)
      == "egg (1,0,0,0,1,0), jam (0,0,0,0,0,1), milk (2,2,1,1,0,0), tea (1,1,0,0,0,0)"
    for low in ["0.001", "0.3"] {
      expect olga.get("{path}{low}").json_at("cutoff") == "0.400000000"
    }

    for high in ["0.429", "1"] {
      expect olga.get("{path}{high}").json_at("cutoff") == "0.900000000"
    }
  })
}

test "an overlap applies to that report alone" {
  with_server(() => {
    Groceries { contest, olga, .. } = Groceries()
    finish(olga, contest)
    report = olga.get("{contest}/report?vendor=ann&precision=0.25&overlap=0.75")
    expect report.json_at("overlap") == "0.75" and report.json_at("precision") == "0.250"
    expect headline_of(report) == "score 0.321429, cutoff 0.400000000, (4,2,1,1,2,1), 1 never found"
    expect rows_in(report)
      == "egg (1,0,0,0,1,0), milk (2,1,1,1,1,0), jam (0,0,0,0,0,1), tea (1,1,0,0,0,0)"
    expect final_places(contest) == "1 ann 0.464286, 2 bo 0.125000"
    expect olga.get("{contest}/report?vendor=ann").json_at("score") == "0.464286"
  })
}

test "a report is of the chosen entry, and keeps nothing if no level reaches the precision" {
  with_server(() => {
    Groceries { contest, olga, .. } = Groceries()
    finish(olga, contest)
    strict = olga.get("{contest}/report?vendor=bo")
    expect strict.int_at("entry") == 2
    expect headline_of(strict) == "score 0.125000, cutoff null, (4,0,0,0,0,0), 3 never found"
    expect rows_in(strict) == "milk (2,0,0,0,0,0), egg (1,0,0,0,0,0), tea (1,0,0,0,0,0)"

    eased = olga.get("{contest}/report?vendor=bo&precision=0.5")
    expect headline_of(eased) == "score 0.125000, cutoff 0.900000000, (4,1,0,0,0,1), 2 never found"
    expect rows_in(eased)
      == "egg (1,0,0,0,0,0), milk (2,1,0,0,0,0), tea (1,0,0,0,0,0), jam (0,0,0,0,0,1)"
  })
}

test "only an organizer or the vendor may ask for a report, before or after closing" {
  is_closed = each(false, true)
  with_server(() => {
    Groceries { contest, olga, ann, .. } = Groceries()
    if is_closed { finish(olga, contest) }
    for query in ["bo", "cy", "olga", "nobody", "bo&precision=0"] {
      expect ann.get("{contest}/report?vendor={query}").status() == 403
    }

    outsider = sign_up("dee")
    for query in ["?vendor=ann", "?vendor=dee", ""] {
      expect outsider.get("{contest}/report{query}").status() == 403
      expect anonymous().get("{contest}/report{query}").status() == 401
    }
  })
}

test "a report's bad parameters are refused, before or after closing" {
  is_closed = each(false, true)
  with_server(() => {
    Groceries { contest, olga, ann, .. } = Groceries()
    if is_closed { finish(olga, contest) }
    queries = ["0", "0.9995", "1.001", "high", ""].map(it => "?vendor=ann&precision={it}")
      + ["0", "0.505", "1.01", ""].map(it => "?vendor=ann&overlap={it}")
      + ["", "?vendor=", "?vendor=ann&vendor=bo"]
    for asker in [olga, ann] {
      for query in queries { expect asker.get("{contest}/report{query}").status() == 400 }
    }
  })
}

test "a report needs the ranking, and a vendor who's in it" {
  with_server(() => {
    Groceries { contest, olga, ann, cy } = Groceries()
    unranked = [(olga, "cy"), (cy, "cy"), (olga, "olga"), (olga, "nobody")]
    for (asker, name) in unranked[..] + [(olga, "ann"), (ann, "ann")] {
      refusal = asker.get("{contest}/report?vendor={name}")
      expect refusal.status() == 409 and refusal.text_at("error") == "wrong_phase"
    }

    finish(olga, contest)
    for (asker, name) in unranked {
      expect asker.get("{contest}/report?vendor={name}").status() == 404
      expect asker.get("/contests/other/report?vendor={name}").status() == 404
    }
  })
}

test "a comparison counts the groups that each ranked entry wins, at any overlap" {
  with_server(() => {
    Groceries { contest, olga, .. } = Groceries()
    finish(olga, contest)
    path = "{contest}/comparison?vendor=Ann&against="
    expect olga.get("{path}BO").body
      == `{"vendor":"ann","against":"bo","overlap":0.50,"wins":2,"losses":0,"ties":8,`
        + `"verdict":"unclear"}`
    strict = olga.get("{path}bo&overlap=0.75")
    expect strict.json_at("overlap") == "0.75" and tally_in(strict) == "(1,0,9) unclear"
    expect tally_in(olga.get("{path}ann")) == "(0,0,10) unclear"
    expect final_places(contest) == "1 ann 0.464286, 2 bo 0.125000"
  })
}

fn finding_in_scenes(numbers: [Int]) -> Text {
  entry_header + numbers.map(number => "s{number},tea,0,0,10,10,1\n").join("")
}

test "a lead is clear if it holds in nine of ten groups, dealt in byte order of name" {
  with_server(() => {
    olga = log_in("olga")
    vendors = ["ann", "bo", "cy"].map(name => sign_up(name))

    // The public scene's name comes among the private ones', and mustn't take a turn in the deal.
    all = List.filled_by(11, at => at + 1)
    eleven = Terms {
      title: "Eleven",
      public_scenes: ["s50"],
      private_scenes: all.map(number => "s{number}"),
      labels: ["tea"],
      min_overlap: 0.6,
    }

    contest = open_contest(olga, ["ann", "bo", "cy"], eleven, finding_in_scenes(all + [50]))
    files = [finding_in_scenes(all), finding_in_scenes([1, 9]), finding_in_scenes([10, 11])]
    for at, file in files { expect enter(vendors[at], contest, file).status() == 201 }
    finish(olga, contest)

    for (vendor, against, expected) in [
      ("ann", "bo", "(9,0,1) better"),
      ("bo", "ann", "(0,9,1) worse"),
      ("ann", "cy", "(8,0,2) unclear"),
      ("bo", "cy", "(1,2,7) unclear"),
    ] {
      comparison = olga.get("{contest}/comparison?vendor={vendor}&against={against}")
      expect tally_in(comparison) == expected and comparison.json_at("overlap") == "0.60"
    }
  })
}

test "a comparison needs an organizer, good parameters, the ranking and two vendors in it" {
  is_closed = each(false, true)
  with_server(() => {
    Groceries { contest, olga, ann, .. } = Groceries()
    if is_closed { finish(olga, contest) }
    for (query, once_ranked) in [
      ("vendor=ann&against=bo", 200),
      ("vendor=ann&against=ann", 200),
      ("vendor=ann&against=cy", 404),
      ("vendor=cy&against=ann", 404),
      ("vendor=ann&against=nobody", 404),
      ("vendor=ann&against=bo&overlap=0.505", 400),
      ("vendor=ann&against=bo&overlap=", 400),
      ("vendor=ann&against=", 400),
      ("vendor=ann", 400),
      ("against=bo", 400),
    ] {
      path = "{contest}/comparison?{query}"
      expect anonymous().get(path).status() == 401 and ann.get(path).status() == 403
      reply = olga.get(path)
      if is_closed or once_ranked == 400 {
        expect reply.status() == once_ranked
      } else {
        expect reply.status() == 409 and reply.text_at("error") == "wrong_phase"
      }
    }
  })
}

test "reports, a comparison and another contest's entry that arrive together all get their replies" {
  with_server(() => {
    Groceries { contest, olga, ann, .. } = Groceries()
    finish(olga, contest)
    running = open_contest(olga, ["ann"])
    replies = simulate(only: [], () => tasks.map_index(4, i => match i {
      0 => ann.get("{contest}/report?vendor=ann").json_at("score")
      1 => olga.get("{contest}/report?vendor=ann&overlap=0.75").json_at("score")
      2 => tally_in(olga.get("{contest}/comparison?vendor=ann&against=bo"))
      else => enter(ann, running, finding(1, 1)).json_at("public_score")
    }))

    expect replies == ["0.464286", "0.321429", "(2,0,8) unclear", "0.250000"]
  })
}

test "vendors whose names have an @ are admitted, ranked, reported on and compared" {
  with_server(() => {
    names = ["ann@acme.com", "Vision@Scale", "AI @ Work", "acme@", "ann+bins@acme.com"]
    (olga, vendors) = (log_in("olga"), names.map(name => sign_up(name)))
    contest = open_contest(olga, names, milk_terms, milk_entry)
    for vendor in vendors { expect enter(vendor, contest, milk_entry).status() == 201 }
    expect admit(olga, contest, "ANN@ACME.COM").text_at("error") == "already_admitted"
    expect admit(olga, contest, "nobody@acme.com").text_at("error") == "no_account"

    finish(olga, contest)
    expect final_places(contest) == names.sorted().map(name => "1 {name} 1.000000").join(", ")
    path = "{contest}/report?vendor=ANN%40acme.com"
    for asker in [vendors[0], olga] {
      report = asker.get(path)
      expect report.text_at("vendor") == "ann@acme.com" and report.json_at("score") == "1.000000"
    }

    expect vendors[4].get(path).status() == 403
    expect tally_in(olga.get("{contest}/comparison?vendor=ann%40acme.com&against=Vision%40Scale"))
      == "(0,0,10) unclear"
  })
}

test "a vendor whose whole name is @ is admitted" {
  with_server(() => {
    vendor = sign_up("@")
    contest = open_contest(log_in("olga"), ["@"], milk_terms, milk_entry)
    expect enter(vendor, contest, milk_entry).status() == 201
  })
}

// What an address, a query, JSON or a change of case might treat specially.
const name_parts: List<Text> = [
  "ann",
  "@",
  "@acme.com",
  " B",
  "+",
  "%40",
  "&x=",
  "#?",
  `"\`,
  "é",
  "e\u{301}",
  "ΑΣ",
  "İ",
  "ß",
  "名",
]

type NamePart = Int where 0 <= it < name_parts.size
type NameParts = List<NamePart> where 1 <= it.size <= 6

test "whatever name a vendor joins with, they take part, and no rival reads their report" (
  parts: NameParts,
  rivals_ending: NamePart,
) {
  name = parts.map(at => name_parts[at]).join("")
  rivals_name = name + name_parts[rivals_ending]
  with_server(() => {
    if name.starts_with(" ") {
      expect send_password("/join", name).text_at("error") == "bad_name"
      return
    }

    (olga, vendor, rival) = (log_in("olga"), sign_up(name), sign_up(rivals_name))
    start([])
    contest = open_contest(olga, [name.upper_ascii(), rivals_name], milk_terms, milk_entry)
    expect enter(vendor, contest, milk_entry).status() == 201
    expect enter(rival, contest, entry_header).status() == 201
    finish(olga, contest)
    expect final_places(contest) == "1 {name} 1.000000, 2 {rivals_name} 0.000000"

    query = "vendor={name.lower_ascii().percent_encode()}"
    for asker in [vendor, olga] {
      expect asker.get("{contest}/report?{query}").text_at("vendor") == name
    }

    expect rival.get("{contest}/report?{query}").status() == 403
    comparison = olga.get("{contest}/comparison?{query}&against={rivals_name.percent_encode()}")
    expect tally_in(comparison) == "(1,0,9) unclear"
  })
}

fn restart_with_organizer(name: Str?) {
  password: Text = "ORGANIZER_PASSWORD={name else "some"} picks bins"
  if name is some(given) { start(["ORGANIZER_NAME={given}", password]) } else { start([password]) }
}

test "a new organizer retires the old one, and no later start brings her back" {
  with_server(() => {
    (olga, bo) = (log_in("olga"), sign_up("bo"))
    contest = open_contest(olga, ["bo"], milk_terms, milk_entry)
    expect enter(bo, contest, milk_entry).status() == 201

    restart_with_organizer("oscar")
    expect close(olga, contest).status() == 401
    expect send_password("/login", "olga").text_at("error") == "shut_out"
    expect anonymous().get(contest).text_at("phase") == "open"
    expect bo.get("{contest}/entries").int_at("entries.size") == 1
    oscar = log_in("oscar")
    finish(oscar, contest)
    expect final_places(contest) == "1 bo 1.000000"

    for name in [some("olga"), some("bo"), none] {
      restart_with_organizer(name)
      expect send_password("/login", "olga").text_at("error") == "shut_out"
      expect [olga, oscar, bo].map(it => it.get("{contest}/vendors").status()) == [401, 200, 403]
    }
  })
}

// The first four are of accounts that exist from the start.
const names_at_start: List<Text?> = [
  "olga",
  "OLGA",
  "bo",
  "ann@acme.com",
  "oscar",
  "otto@acme.com",
  "opal",
  none,
]

type NameAtStart = Int where 0 <= it < names_at_start.size
type Starts = List<NameAtStart> where it.size <= 6

test "after any run of starts, only the newest organizer acts, and nothing else has changed" (
  starts: Starts,
) {
  set_time_limit(120s)
  with_server(() => {
    (bo, ann) = (sign_up("bo"), sign_up("ann@acme.com"))
    var organizers: List<(Text, TestClient)> = [("olga", log_in("olga"))]
    contest = open_contest(organizers[0].1, ["bo"], milk_terms, milk_entry)
    expect enter(bo, contest, milk_entry).status() == 201
    views = ["", "/entries", "/leaderboard"]
    shown = views.map(view => bo.get("{contest}{view}").body)

    for at in starts {
      restart_with_organizer(names_at_start[at])
      if at >= 4 and names_at_start[at] is some(name) and organizers.all(it => it.0 != name) {
        organizers.push((name, log_in(name)))
      }

      for turn, (name, client) in organizers {
        is_newest = turn == organizers.size - 1
        statuses = [
          send_password("/login", name).status(),
          client.get("{contest}/vendors").status(),
          create(client).status(),
        ]

        expect statuses == if is_newest { [200, 200, 201] } else { [403, 401, 401] }
      }

      for vendor in [bo, ann] { expect vendor.get("{contest}/vendors").status() == 403 }
      expect views.map(view => bo.get("{contest}{view}").body) == shown
    }
  })
}

test "a start changes no password, and one that can't make its organizer retires nobody" {
  (name, password) =
    each(("olga", "another password"), ("oscar", "short"), ("os/car", "long enough"))
  with_server(() => {
    olga = log_in("olga")
    start(["ORGANIZER_NAME={name}", "ORGANIZER_PASSWORD={password}"])
    for client in [olga, log_in("olga")] { expect create(client).status() == 201 }
  })
}

test "whatever fails as an organizer is replaced, there's exactly one" {
  set_time_limit(120s)
  with_server(() => {
    olga = log_in("olga")
    simulate(() => restart_with_organizer("oscar"))
    is_replaced = send_password("/login", "oscar").status() == 200
    expect create(olga).status() == if is_replaced { 401 } else { 201 }

    restart_with_organizer("oscar")
    expect [olga, log_in("oscar")].map(it => create(it).status()) == [401, 201]
  })
}

// Lines for a row of boxes in the private scene.
fn row_of_milk(count: Size, top: Int) -> Text {
  List.filled_by(count, k => "a,milk,{20 * k},{top},{20 * k + 10},{top + 10},0.9\n").join("")
}

test "two vendors whose average precision is exactly 1/128 tie" {
  with_server(() => {
    (olga, ann, bo) = (log_in("olga"), sign_up("ann"), sign_up("bo"))
    truth = entry_header + "p,milk,0,0,10,10,0.9\n" + row_of_milk(128, 0)
    contest = open_contest(olga, ["ann", "bo"], milk_terms, truth)
    expect enter(ann, contest, entry_header + row_of_milk(1, 0)).status() == 201
    expect enter(bo, contest, entry_header + row_of_milk(3, 0) + row_of_milk(6, 50)).status() == 201

    finish(olga, contest)
    expect final_places(contest) == "1 ann 0.007813, 1 bo 0.007813"
    for name in ["ann", "bo"] {
      expect olga.get("{contest}/report?vendor={name}").json_at("score") == "0.007813"
    }

    expect tally_in(olga.get("{contest}/comparison?vendor=ann&against=bo")) == "(0,0,10) unclear"
  })
}

// Each vendor has a contest of their own, which no other vendor has been admitted to.
fn set_up_vendor(name: Str) -> Customer {
  (olga, vendor) = (log_in("olga"), sign_up(name))
  (finished, running) = (open_contest(olga, [name]), open_contest(olga, [name]))
  for contest in [finished, running] {
    expect enter(vendor, contest, finding(1, 1)).status() == 201
    expect choose(vendor, contest, 1).status() == 204
  }

  finish(olga, finished)
  expect vendor.get("{finished}/report?vendor={name}").status() == 200
  expect olga.get("{finished}/comparison?vendor={name}&against={name}").status() == 200
  spare = log_in(name)
  Customer {
    people: [vendor],
    staff: [olga],
    staff_only: [
      "POST /contests", "/contests/:id/answers", "/contests/:id/open", "/contests/:id/close",
      "/contests/:id/vendors", "/contests/:id/comparison",
    ],
    leavers: [(spare, spare.new_request("POST", "/logout", ""))],
  }
}

test "each route keeps vendors apart, but for what's public" {
  set_time_limit(5m)
  access_test.run(with_server, set_up_vendor, [
    :shared("GET /contests"),
    :shared("GET /contests/:id"),
    :shared("GET /contests/:id/leaderboard"),
    :shared("GET /contests/:id/ranking"),
  ])
}

test "no sequence of requests breaks a rule" (seed: request_search.Seed) {
  request_search.run(with_server, seed, set_up_vendor)
}
