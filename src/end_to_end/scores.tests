// The scores that receipts, the leaderboard and the ranking show.
import server/scenarios { TestClient, anonymous, kill, start }
import /src/main { with_server }
import ./fixtures {
  Terms, answers_header, bin_terms, entry_header, finding, milk_entry, milk_terms,
}
import ./steps {
  choose, enter, final_places, finish, log_in, open_contest, places_in, sign_up, tally_in,
}

with scenarios

// Runs a contest in which Ann sends these lines as her one entry, and returns its ranking.
fn ranking_of(ann: TestClient, lines: [Text], answers: Str = milk_entry) -> Text {
  olga = log_in("olga")
  contest = open_contest(olga, ["ann"], milk_terms, answers)
  expect enter(ann, contest, entry_header + lines.join("\n")).status() == 201
  finish(olga, contest)
  final_places(contest)
}

// Lines for a row of boxes in the private scene.
fn row_of_milk(count: Size, top: Int) -> Text {
  List.filled_by(count, k => "a,milk,{20 * k},{top},{20 * k + 10},{top + 10},0.9\n").join("")
}

type Who = ann | bo
type Found = Int where 0 <= it <= 4
type PrivateFound = Int where 0 <= it <= 2
type Number = Int where 1 <= it <= 3
type Action = send(Who, Found, PrivateFound) | pick(Who, Number) | crash
type Actions = List<Action> where it.size <= 16

// What each of a vendor's entries found, and the numbers of the two that may be ranked.
data ModelVendor { sent: List<(Found, PrivateFound)> = [], holder: Int = 0, chosen: Int? = none }

// The places that `places_in` should give, from each vendor's name and score in hundredths.
fn model_places(scores: [(Text, Int)]) -> Text {
  scores
    .sorted_by(((_, score)) => -score)
    .map(((name, score)) => {
      "{1 + scores.count(it => it.1 > score)} {name} {(F64(score) / 100.0).to_fixed(6)}"
    })
    .join(", ")
}

test "a vendor's public score moves only on a clear gain" {
  with_server(() => {
    ann = sign_up("ann")
    contest = open_contest(log_in("olga"), ["ann"], Terms { ..bin_terms, step: 0.3 })
    expect ann.get("{contest}/entries").json_at("public_score") == "null"
    expect enter(ann, contest, finding(2, 0)).body
      == `{"number":1,"moved_public_score":true,"public_score":0.300000,`
        + `"missing_label_count":0,"missing_labels":[]}`
    expect enter(ann, contest, finding(3, 2)).body
      == `{"number":2,"moved_public_score":false,"public_score":0.300000,`
        + `"missing_label_count":0,"missing_labels":[]}`
    expect enter(ann, contest, finding(4, 0)).body
      == `{"number":3,"moved_public_score":true,"public_score":0.900000,`
        + `"missing_label_count":0,"missing_labels":[]}`
    expect enter(ann, contest, finding(0, 0)).body
      == `{"number":4,"moved_public_score":false,"public_score":0.900000,`
        + `"missing_label_count":1,"missing_labels":["milk"]}`

    kill()
    start([])
    own = ann.get("{contest}/entries")
    expect own.json_at("public_score") == "0.900000"
    expect own.int_at("entries.size") == 4 and own.int_at("entries.1.box_count") == 5
  })
}

test "the leaderboard shows rounded scores, and doesn't break a tie by the exact ones" {
  with_server(() => {
    (olga, ann, bo, cy) = (log_in("olga"), sign_up("ann"), sign_up("bo"), sign_up("cy"))
    _ = sign_up("dee")
    contest = open_contest(olga, ["ann", "bo", "cy", "dee"], Terms { ..bin_terms, step: 0.4 })
    other = open_contest(olga, ["ann"])
    for (vendor, found) in [(bo, 3), (ann, 2), (cy, 4)] {
      expect enter(vendor, contest, finding(found, 0)).status() == 201
    }

    expect places_in(anonymous().get("{contest}/leaderboard"))
      == "1 cy 0.800000, 2 ann 0.400000, 2 bo 0.400000"
    expect places_in(anonymous().get("{other}/leaderboard")) == ""
    expect anonymous().get("/contests/other/leaderboard").status() == 404
  })
}

test "a contest's own overlap decides what's a match, before and after closing" {
  with_server(() => {
    (olga, ann) = (log_in("olga"), sign_up("ann"))

    // One box overlaps its item by 0.6 and the other by 0.3, on each side.
    loose = entry_header
      + "bin-2,milk,0,0,6,10,1\nbin-2,milk,10,0,20,3,0.9\n"
      + "bin-1,tea,0,0,6,10,1\nbin-3,tea,0,0,10,3,0.9\n"
    cases = [
      (bin_terms, "0.250000", "0.500000"),
      (Terms { ..bin_terms, min_overlap: 0.75 }, "0.000000", "0.000000"),
      (Terms { ..bin_terms, min_overlap: 0.3 }, "0.500000", "1.000000"),
    ]

    contests = cases.map(((terms, _, _)) => open_contest(olga, ["ann"], terms))
    for at, (_, public, private) in cases {
      expect enter(ann, contests[at], loose).json_at("public_score") == public
      finish(olga, contests[at])
      expect final_places(contests[at]) == "1 ann {private}"
      expect ann.get("{contests[at]}/report?vendor=ann").json_at("score") == private
    }
  })
}

test "an entry scores the same with its lines in any order" {
  with_server(() => {
    (olga, ann, bo) = (log_in("olga"), sign_up("ann"), sign_up("bo"))
    contest = open_contest(olga, ["ann", "bo"], Terms { ..bin_terms, step: 0.001 })

    // On each side, a hit ties with a false alarm and with its own duplicate.
    lines: List<Text> = [
      "bin-2,milk,0,0,10,10,0.5",
      "bin-2,milk,1,0,10,10,0.5",
      "bin-2,tea,0,0,10,10,0.5",
      "bin-1,tea,0,0,10,10,0.5",
      "bin-1,tea,0,0,10,10,0.5",
      "bin-3,milk,0,0,10,10,0.5",
    ]

    _ = enter(ann, contest, entry_header + lines.join("\n"))
    _ = enter(bo, contest, entry_header + lines.reversed().join("\n"))
    expect places_in(anonymous().get("{contest}/leaderboard")) == "1 ann 0.083000, 1 bo 0.083000"
    finish(olga, contest)
    expect final_places(contest) == "1 ann 0.166667, 1 bo 0.166667"
  })
}

test "a box that overlaps two items equally takes the leftmost, whichever is listed first" {
  (left, right) = ("a,milk,0,0,10,10", "a,milk,2,0,12,10")
  (first, second) = each((right, left), (left, right))
  answers = answers_header + "p,milk,0,0,10,10\n{first}\n{second}"
  with_server(() => {
    expect ranking_of(sign_up("ann"), ["a,milk,1,0,11,10,0.9", "{left},0.8"], answers)
      == "1 ann 0.500000"
  })
}

test "confidences that are the same to nine places tie" {
  with_server(() => {
    (ann, hit, miss) = (sign_up("ann"), "a,milk,0,0,10,10", "a,milk,50,0,60,10")
    expect ranking_of(ann, ["{hit},0.9999999999", "{miss},0.9999999998"]) == "1 ann 0.500000"
    expect ranking_of(ann, ["{hit},0.999999999", "{miss},0.999999998"]) == "1 ann 1.000000"
  })
}

test "two vendors whose average precision is exactly 1/128 tie" {
  with_server(() => {
    (olga, ann, bo) = (log_in("olga"), sign_up("ann"), sign_up("bo"))
    truth = entry_header + "p,milk,0,0,10,10,0.9\n" + row_of_milk(128, 0)
    contest = open_contest(olga, ["ann", "bo"], milk_terms, truth)
    expect enter(ann, contest, entry_header + row_of_milk(1, 0)).status() == 201
    expect enter(bo, contest, entry_header + row_of_milk(3, 0) + row_of_milk(6, 50)).status() == 201

    finish(olga, contest)
    expect final_places(contest) == "1 ann 0.007813, 1 bo 0.007813"
    for name in ["ann", "bo"] {
      expect olga.get("{contest}/report?vendor={name}").json_at("score") == "0.007813"
    }

    expect tally_in(olga.get("{contest}/comparison?vendor=ann&against=bo")) == "(0,0,10) unclear"
  })
}

test "the leaderboard and the ranking agree with a plain list of entries" (actions: Actions) {
  set_time_limit(120s)
  with_server(() => {
    (olga, clients) = (log_in("olga"), [sign_up("ann"), sign_up("bo")])
    contest = open_contest(olga, ["ann", "bo"], Terms { ..bin_terms, step: 0.3 })
    var model = [ModelVendor {}, ModelVendor {}]
    for action in actions {
      match action {
        :send(who, public, private) => {
          edit vendor = model[Int(who)]
          vendor.sent.push((public, private))
          moves = vendor.holder == 0 or (public - vendor.sent[vendor.holder - 1].0) * 25 >= 30
          if moves { vendor.holder = vendor.sent.size }
          receipt = enter(clients[Int(who)], contest, finding(public, private))
          expect receipt.int_at("number") == vendor.sent.size
          expect receipt.json_at("moved_public_score") == "{moves}"
        }
        :pick(who, number) => {
          exists = number <= model[Int(who)].sent.size
          expect choose(clients[Int(who)], contest, number).status()
            == if exists { 204 } else { 400 }
          if exists { model[Int(who)].chosen = number }
        }
        :crash => {
          kill()
          start([])
        }
      }
    }

    var public = List<(Text, Int)>(), private = List<(Text, Int)>()
    for at, vendor in model {
      if vendor.sent.is_empty() { continue }
      name = Text(Who.all[at].name)
      public.push((name, vendor.sent[vendor.holder - 1].0 * 25 / 30 * 30))
      private.push((name, vendor.sent[(vendor.chosen else vendor.holder) - 1].1 * 50))
    }

    expect places_in(anonymous().get("{contest}/leaderboard")) == model_places(public)
    finish(olga, contest)
    expect final_places(contest) == model_places(private)
  })
}
