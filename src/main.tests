// These tests run the real server on a simulated network, disk and clock.
import tasks
import server/access_test { Customer }
import server/request_search
import server/scenarios { Reply, TestClient, anonymous, kill, start }
import ./end_to_end/fixtures { Terms, entry_header, finding, milk_entry, milk_terms }
import ./end_to_end/steps {
  admit, choose, close, create, enter, final_places, finish, log_in, open_contest, send_password,
  sign_up, tally_in,
}

with scenarios

pub fn with_server(scene: fn()) {
  scenarios.run(
    main,
    settings: ["ORGANIZER_NAME=olga", "ORGANIZER_PASSWORD=olga picks bins"],
    scene,
  )
}

const grocery_terms = Terms {
  title: "Groceries",
  public_scenes: ["p"],
  private_scenes: ["a", "b"],
  labels: ["tea", "milk", "jam", "egg"],
}

const grocery_answers = """
  scene,label,left,top,right,bottom
  p,milk,0,0,10,10
  a,milk,0,0,10,10
  a,tea,20,0,30,10
  b,milk,0,0,10,10
  b,egg,20,0,30,10
  """

const anns_groceries = """
  scene,label,left,top,right,bottom,confidence
  p,milk,0,0,10,10,0.95
  a,milk,0,0,10,10,0.9
  a,milk,0,0,10,10,0.8
  a,milk,20,0,30,10,0.7
  b,egg,26,0,36,10,0.6
  b,jam,50,0,60,10,0.5
  b,milk,0,0,10,6,0.4
  a,tea,20,0,30,10,0.4
  b,tea,50,0,60,10,0.1
  """

const bos_groceries = """
  scene,label,left,top,right,bottom,confidence
  a,milk,0,0,10,10,0.9
  b,jam,50,0,60,10,0.9
  """

data Groceries { contest: Text, olga: TestClient, ann: TestClient, cy: TestClient }

// An open contest in which Ann has sent one entry, Bo has chosen his second, and Cy has sent
// none.
fn Groceries.new(anns_entry: Str = anns_groceries) -> Groceries {
  (olga, ann, bo, cy) = (log_in("olga"), sign_up("ann"), sign_up("bo"), sign_up("cy"))
  contest = open_contest(olga, ["ann", "bo", "cy"], grocery_terms, grocery_answers)
  expect enter(ann, contest, anns_entry).status() == 201
  for file in [anns_groceries, bos_groceries] { expect enter(bo, contest, file).status() == 201 }
  expect choose(bo, contest, 2).status() == 204
  Groceries { contest, olga, ann, cy }
}

fn counts_at(report: Reply, path: Str) -> Text {
  columns = ["items", "found", "duplicate", "wrong_label", "loose", "stray"]
  "({columns.map(column => report.json_at("{path}.{column}")).join(",")})"
}

fn headline_of(report: Reply) -> Text {
  "score {report.json_at("score")}, cutoff {report.json_at("cutoff")}, "
    + "{counts_at(report, "totals")}, {report.int_at("labels_never_found")} never found"
}

fn rows_in(report: Reply) -> Text {
  List
    .filled_by(report.int_at("labels.size"), at => {
      "{report.text_at("labels.{at}.label")} {counts_at(report, "labels.{at}")}"
    })
    .join(", ")
}

test "an organizer and the vendor get the same report, whatever the name's case, after a restart" {
  with_server(() => {
    Groceries { contest, olga, ann, .. } = Groceries()
    finish(olga, contest)
    kill()
    start([])

    report = olga.get("{contest}/report?vendor=ann")
    expect report.body.starts_with(`{"vendor":"ann","entry":1,"precision":0.900,"overlap":0.50,`)
    expect headline_of(report) == "score 0.464286, cutoff 0.900000000, (4,1,0,0,0,0), 2 never found"
    expect rows_in(report) == "egg (1,0,0,0,0,0), milk (2,1,0,0,0,0), tea (1,0,0,0,0,0)"
    for asker in [olga, ann] {
      for name in ["ann", "ANN"] {
        expect asker.get("{contest}/report?vendor={name}").body == report.body
      }
    }
  })
}

test "a report's cutoff follows the precision, with the entry's lines in either order" {
  lines = anns_groceries.lines()[1..]
  file = each(Text(anns_groceries), entry_header + lines.reversed().join("\n"))
  with_server(() => {
    Groceries { contest, olga, .. } = Groceries(file)
    finish(olga, contest)
    path = "{contest}/report?vendor=ann&precision="
    report = olga.get("{path}0.428")
    expect headline_of(report) == "score 0.464286, cutoff 0.400000000, (4,3,1,1,1,1), 1 never found"
    expect rows_in(report)
      == "egg (1,0,0,0,1,0), jam (0,0,0,0,0,1), milk (2,2,1,1,0,0), tea (1,1,0,0,0,0)"
    for low in ["0.001", "0.3"] {
      expect olga.get("{path}{low}").json_at("cutoff") == "0.400000000"
    }

    for high in ["0.429", "1"] {
      expect olga.get("{path}{high}").json_at("cutoff") == "0.900000000"
    }
  })
}

test "an overlap applies to that report alone" {
  with_server(() => {
    Groceries { contest, olga, .. } = Groceries()
    finish(olga, contest)
    report = olga.get("{contest}/report?vendor=ann&precision=0.25&overlap=0.75")
    expect report.json_at("overlap") == "0.75" and report.json_at("precision") == "0.250"
    expect headline_of(report) == "score 0.321429, cutoff 0.400000000, (4,2,1,1,2,1), 1 never found"
    expect rows_in(report)
      == "egg (1,0,0,0,1,0), milk (2,1,1,1,1,0), jam (0,0,0,0,0,1), tea (1,1,0,0,0,0)"
    expect final_places(contest) == "1 ann 0.464286, 2 bo 0.125000"
    expect olga.get("{contest}/report?vendor=ann").json_at("score") == "0.464286"
  })
}

test "a report is of the chosen entry, and keeps nothing if no level reaches the precision" {
  with_server(() => {
    Groceries { contest, olga, .. } = Groceries()
    finish(olga, contest)
    strict = olga.get("{contest}/report?vendor=bo")
    expect strict.int_at("entry") == 2
    expect headline_of(strict) == "score 0.125000, cutoff null, (4,0,0,0,0,0), 3 never found"
    expect rows_in(strict) == "milk (2,0,0,0,0,0), egg (1,0,0,0,0,0), tea (1,0,0,0,0,0)"

    eased = olga.get("{contest}/report?vendor=bo&precision=0.5")
    expect headline_of(eased) == "score 0.125000, cutoff 0.900000000, (4,1,0,0,0,1), 2 never found"
    expect rows_in(eased)
      == "egg (1,0,0,0,0,0), milk (2,1,0,0,0,0), tea (1,0,0,0,0,0), jam (0,0,0,0,0,1)"
  })
}

test "only an organizer or the vendor may ask for a report, before or after closing" {
  is_closed = each(false, true)
  with_server(() => {
    Groceries { contest, olga, ann, .. } = Groceries()
    if is_closed { finish(olga, contest) }
    for query in ["bo", "cy", "olga", "nobody", "bo&precision=0"] {
      expect ann.get("{contest}/report?vendor={query}").status() == 403
    }

    outsider = sign_up("dee")
    for query in ["?vendor=ann", "?vendor=dee", ""] {
      expect outsider.get("{contest}/report{query}").status() == 403
      expect anonymous().get("{contest}/report{query}").status() == 401
    }
  })
}

test "a report's bad parameters are refused, before or after closing" {
  is_closed = each(false, true)
  with_server(() => {
    Groceries { contest, olga, ann, .. } = Groceries()
    if is_closed { finish(olga, contest) }
    queries = ["0", "0.9995", "1.001", "high", ""].map(it => "?vendor=ann&precision={it}")
      + ["0", "0.505", "1.01", ""].map(it => "?vendor=ann&overlap={it}")
      + ["", "?vendor=", "?vendor=ann&vendor=bo"]
    for asker in [olga, ann] {
      for query in queries { expect asker.get("{contest}/report{query}").status() == 400 }
    }
  })
}

test "a report needs the ranking, and a vendor who's in it" {
  with_server(() => {
    Groceries { contest, olga, ann, cy } = Groceries()
    unranked = [(olga, "cy"), (cy, "cy"), (olga, "olga"), (olga, "nobody")]
    for (asker, name) in unranked[..] + [(olga, "ann"), (ann, "ann")] {
      refusal = asker.get("{contest}/report?vendor={name}")
      expect refusal.status() == 409 and refusal.text_at("error") == "wrong_phase"
    }

    finish(olga, contest)
    for (asker, name) in unranked {
      expect asker.get("{contest}/report?vendor={name}").status() == 404
      expect asker.get("/contests/other/report?vendor={name}").status() == 404
    }
  })
}

test "a comparison counts the groups that each ranked entry wins, at any overlap" {
  with_server(() => {
    Groceries { contest, olga, .. } = Groceries()
    finish(olga, contest)
    path = "{contest}/comparison?vendor=Ann&against="
    expect olga.get("{path}BO").body
      == `{"vendor":"ann","against":"bo","overlap":0.50,"wins":2,"losses":0,"ties":8,`
        + `"verdict":"unclear"}`
    strict = olga.get("{path}bo&overlap=0.75")
    expect strict.json_at("overlap") == "0.75" and tally_in(strict) == "(1,0,9) unclear"
    expect tally_in(olga.get("{path}ann")) == "(0,0,10) unclear"
    expect final_places(contest) == "1 ann 0.464286, 2 bo 0.125000"
  })
}

fn finding_in_scenes(numbers: [Int]) -> Text {
  entry_header + numbers.map(number => "s{number},tea,0,0,10,10,1\n").join("")
}

test "a lead is clear if it holds in nine of ten groups, dealt in byte order of name" {
  with_server(() => {
    olga = log_in("olga")
    vendors = ["ann", "bo", "cy"].map(name => sign_up(name))

    // The public scene's name comes among the private ones', and mustn't take a turn in the deal.
    all = List.filled_by(11, at => at + 1)
    eleven = Terms {
      title: "Eleven",
      public_scenes: ["s50"],
      private_scenes: all.map(number => "s{number}"),
      labels: ["tea"],
      min_overlap: 0.6,
    }

    contest = open_contest(olga, ["ann", "bo", "cy"], eleven, finding_in_scenes(all + [50]))
    files = [finding_in_scenes(all), finding_in_scenes([1, 9]), finding_in_scenes([10, 11])]
    for at, file in files { expect enter(vendors[at], contest, file).status() == 201 }
    finish(olga, contest)

    for (vendor, against, expected) in [
      ("ann", "bo", "(9,0,1) better"),
      ("bo", "ann", "(0,9,1) worse"),
      ("ann", "cy", "(8,0,2) unclear"),
      ("bo", "cy", "(1,2,7) unclear"),
    ] {
      comparison = olga.get("{contest}/comparison?vendor={vendor}&against={against}")
      expect tally_in(comparison) == expected and comparison.json_at("overlap") == "0.60"
    }
  })
}

test "a comparison needs an organizer, good parameters, the ranking and two vendors in it" {
  is_closed = each(false, true)
  with_server(() => {
    Groceries { contest, olga, ann, .. } = Groceries()
    if is_closed { finish(olga, contest) }
    for (query, once_ranked) in [
      ("vendor=ann&against=bo", 200),
      ("vendor=ann&against=ann", 200),
      ("vendor=ann&against=cy", 404),
      ("vendor=cy&against=ann", 404),
      ("vendor=ann&against=nobody", 404),
      ("vendor=ann&against=bo&overlap=0.505", 400),
      ("vendor=ann&against=bo&overlap=", 400),
      ("vendor=ann&against=", 400),
      ("vendor=ann", 400),
      ("against=bo", 400),
    ] {
      path = "{contest}/comparison?{query}"
      expect anonymous().get(path).status() == 401 and ann.get(path).status() == 403
      reply = olga.get(path)
      if is_closed or once_ranked == 400 {
        expect reply.status() == once_ranked
      } else {
        expect reply.status() == 409 and reply.text_at("error") == "wrong_phase"
      }
    }
  })
}

test "reports, a comparison and another contest's entry that arrive together all get their replies" {
  with_server(() => {
    Groceries { contest, olga, ann, .. } = Groceries()
    finish(olga, contest)
    running = open_contest(olga, ["ann"])
    replies = simulate(only: [], () => tasks.map_index(4, i => match i {
      0 => ann.get("{contest}/report?vendor=ann").json_at("score")
      1 => olga.get("{contest}/report?vendor=ann&overlap=0.75").json_at("score")
      2 => tally_in(olga.get("{contest}/comparison?vendor=ann&against=bo"))
      else => enter(ann, running, finding(1, 1)).json_at("public_score")
    }))

    expect replies == ["0.464286", "0.321429", "(2,0,8) unclear", "0.250000"]
  })
}

test "vendors whose names have an @ are admitted, ranked, reported on and compared" {
  with_server(() => {
    names = ["ann@acme.com", "Vision@Scale", "AI @ Work", "acme@", "ann+bins@acme.com"]
    (olga, vendors) = (log_in("olga"), names.map(name => sign_up(name)))
    contest = open_contest(olga, names, milk_terms, milk_entry)
    for vendor in vendors { expect enter(vendor, contest, milk_entry).status() == 201 }
    expect admit(olga, contest, "ANN@ACME.COM").text_at("error") == "already_admitted"
    expect admit(olga, contest, "nobody@acme.com").text_at("error") == "no_account"

    finish(olga, contest)
    expect final_places(contest) == names.sorted().map(name => "1 {name} 1.000000").join(", ")
    path = "{contest}/report?vendor=ANN%40acme.com"
    for asker in [vendors[0], olga] {
      report = asker.get(path)
      expect report.text_at("vendor") == "ann@acme.com" and report.json_at("score") == "1.000000"
    }

    expect vendors[4].get(path).status() == 403
    expect tally_in(olga.get("{contest}/comparison?vendor=ann%40acme.com&against=Vision%40Scale"))
      == "(0,0,10) unclear"
  })
}

test "a vendor whose whole name is @ is admitted" {
  with_server(() => {
    vendor = sign_up("@")
    contest = open_contest(log_in("olga"), ["@"], milk_terms, milk_entry)
    expect enter(vendor, contest, milk_entry).status() == 201
  })
}

// What an address, a query, JSON or a change of case might treat specially.
const name_parts: List<Text> = [
  "ann",
  "@",
  "@acme.com",
  " B",
  "+",
  "%40",
  "&x=",
  "#?",
  `"\`,
  "é",
  "e\u{301}",
  "ΑΣ",
  "İ",
  "ß",
  "名",
]

type NamePart = Int where 0 <= it < name_parts.size
type NameParts = List<NamePart> where 1 <= it.size <= 6

test "whatever name a vendor joins with, they take part, and no rival reads their report" (
  parts: NameParts,
  rivals_ending: NamePart,
) {
  name = parts.map(at => name_parts[at]).join("")
  rivals_name = name + name_parts[rivals_ending]
  with_server(() => {
    if name.starts_with(" ") {
      expect send_password("/join", name).text_at("error") == "bad_name"
      return
    }

    (olga, vendor, rival) = (log_in("olga"), sign_up(name), sign_up(rivals_name))
    start([])
    contest = open_contest(olga, [name.upper_ascii(), rivals_name], milk_terms, milk_entry)
    expect enter(vendor, contest, milk_entry).status() == 201
    expect enter(rival, contest, entry_header).status() == 201
    finish(olga, contest)
    expect final_places(contest) == "1 {name} 1.000000, 2 {rivals_name} 0.000000"

    query = "vendor={name.lower_ascii().percent_encode()}"
    for asker in [vendor, olga] {
      expect asker.get("{contest}/report?{query}").text_at("vendor") == name
    }

    expect rival.get("{contest}/report?{query}").status() == 403
    comparison = olga.get("{contest}/comparison?{query}&against={rivals_name.percent_encode()}")
    expect tally_in(comparison) == "(1,0,9) unclear"
  })
}

fn restart_with_organizer(name: Str?) {
  password: Text = "ORGANIZER_PASSWORD={name else "some"} picks bins"
  if name is some(given) { start(["ORGANIZER_NAME={given}", password]) } else { start([password]) }
}

test "a new organizer retires the old one, and no later start brings her back" {
  with_server(() => {
    (olga, bo) = (log_in("olga"), sign_up("bo"))
    contest = open_contest(olga, ["bo"], milk_terms, milk_entry)
    expect enter(bo, contest, milk_entry).status() == 201

    restart_with_organizer("oscar")
    expect close(olga, contest).status() == 401
    expect send_password("/login", "olga").text_at("error") == "shut_out"
    expect anonymous().get(contest).text_at("phase") == "open"
    expect bo.get("{contest}/entries").int_at("entries.size") == 1
    oscar = log_in("oscar")
    finish(oscar, contest)
    expect final_places(contest) == "1 bo 1.000000"

    for name in [some("olga"), some("bo"), none] {
      restart_with_organizer(name)
      expect send_password("/login", "olga").text_at("error") == "shut_out"
      expect [olga, oscar, bo].map(it => it.get("{contest}/vendors").status()) == [401, 200, 403]
    }
  })
}

// The first four are of accounts that exist from the start.
const names_at_start: List<Text?> = [
  "olga",
  "OLGA",
  "bo",
  "ann@acme.com",
  "oscar",
  "otto@acme.com",
  "opal",
  none,
]

type NameAtStart = Int where 0 <= it < names_at_start.size
type Starts = List<NameAtStart> where it.size <= 6

test "after any run of starts, only the newest organizer acts, and nothing else has changed" (
  starts: Starts,
) {
  set_time_limit(120s)
  with_server(() => {
    (bo, ann) = (sign_up("bo"), sign_up("ann@acme.com"))
    var organizers: List<(Text, TestClient)> = [("olga", log_in("olga"))]
    contest = open_contest(organizers[0].1, ["bo"], milk_terms, milk_entry)
    expect enter(bo, contest, milk_entry).status() == 201
    views = ["", "/entries", "/leaderboard"]
    shown = views.map(view => bo.get("{contest}{view}").body)

    for at in starts {
      restart_with_organizer(names_at_start[at])
      if at >= 4 and names_at_start[at] is some(name) and organizers.all(it => it.0 != name) {
        organizers.push((name, log_in(name)))
      }

      for turn, (name, client) in organizers {
        is_newest = turn == organizers.size - 1
        statuses = [
          send_password("/login", name).status(),
          client.get("{contest}/vendors").status(),
          create(client).status(),
        ]

        expect statuses == if is_newest { [200, 200, 201] } else { [403, 401, 401] }
      }

      for vendor in [bo, ann] { expect vendor.get("{contest}/vendors").status() == 403 }
      expect views.map(view => bo.get("{contest}{view}").body) == shown
    }
  })
}

test "a start changes no password, and one that can't make its organizer retires nobody" {
  (name, password) =
    each(("olga", "another password"), ("oscar", "short"), ("os/car", "long enough"))
  with_server(() => {
    olga = log_in("olga")
    start(["ORGANIZER_NAME={name}", "ORGANIZER_PASSWORD={password}"])
    for client in [olga, log_in("olga")] { expect create(client).status() == 201 }
  })
}

test "whatever fails as an organizer is replaced, there's exactly one" {
  set_time_limit(120s)
  with_server(() => {
    olga = log_in("olga")
    simulate(() => restart_with_organizer("oscar"))
    is_replaced = send_password("/login", "oscar").status() == 200
    expect create(olga).status() == if is_replaced { 401 } else { 201 }

    restart_with_organizer("oscar")
    expect [olga, log_in("oscar")].map(it => create(it).status()) == [401, 201]
  })
}

// Each vendor has a contest of their own, which no other vendor has been admitted to.
fn set_up_vendor(name: Str) -> Customer {
  (olga, vendor) = (log_in("olga"), sign_up(name))
  (finished, running) = (open_contest(olga, [name]), open_contest(olga, [name]))
  for contest in [finished, running] {
    expect enter(vendor, contest, finding(1, 1)).status() == 201
    expect choose(vendor, contest, 1).status() == 204
  }

  finish(olga, finished)
  expect vendor.get("{finished}/report?vendor={name}").status() == 200
  expect olga.get("{finished}/comparison?vendor={name}&against={name}").status() == 200
  spare = log_in(name)
  Customer {
    people: [vendor],
    staff: [olga],
    staff_only: [
      "POST /contests", "/contests/:id/answers", "/contests/:id/open", "/contests/:id/close",
      "/contests/:id/vendors", "/contests/:id/comparison",
    ],
    leavers: [(spare, spare.new_request("POST", "/logout", ""))],
  }
}

test "each route keeps vendors apart, but for what's public" {
  set_time_limit(5m)
  access_test.run(with_server, set_up_vendor, [
    :shared("GET /contests"),
    :shared("GET /contests/:id"),
    :shared("GET /contests/:id/leaderboard"),
    :shared("GET /contests/:id/ranking"),
  ])
}

test "no sequence of requests breaks a rule" (seed: request_search.Seed) {
  request_search.run(with_server, seed, set_up_vendor)
}
