// Reports, and then comparisons.
import tasks
import server/scenarios { Reply, TestClient, anonymous, kill, start }
import /src/main { with_server }
import ./fixtures { Terms, entry_header, finding }
import ./steps { choose, enter, final_places, finish, log_in, open_contest, sign_up, tally_in }

with scenarios

const grocery_terms = Terms {
  title: "Groceries",
  public_scenes: ["p"],
  private_scenes: ["a", "b"],
  labels: ["tea", "milk", "jam", "egg"],
}

const grocery_answers = """
  scene,label,left,top,right,bottom
  p,milk,0,0,10,10
  a,milk,0,0,10,10
  a,tea,20,0,30,10
  b,milk,0,0,10,10
  b,egg,20,0,30,10
  """

const anns_groceries = """
  scene,label,left,top,right,bottom,confidence
  p,milk,0,0,10,10,0.95
  a,milk,0,0,10,10,0.9
  a,milk,0,0,10,10,0.8
  a,milk,20,0,30,10,0.7
  b,egg,26,0,36,10,0.6
  b,jam,50,0,60,10,0.5
  b,milk,0,0,10,6,0.4
  a,tea,20,0,30,10,0.4
  b,tea,50,0,60,10,0.1
  """

const bos_groceries = """
  scene,label,left,top,right,bottom,confidence
  a,milk,0,0,10,10,0.9
  b,jam,50,0,60,10,0.9
  """

data Groceries { contest: Text, olga: TestClient, ann: TestClient, cy: TestClient }

// An open contest in which Ann has sent one entry, Bo has chosen his second, and Cy has sent
// none.
fn Groceries.new(anns_entry: Str = anns_groceries) -> Groceries {
  (olga, ann, bo, cy) = (log_in("olga"), sign_up("ann"), sign_up("bo"), sign_up("cy"))
  contest = open_contest(olga, ["ann", "bo", "cy"], grocery_terms, grocery_answers)
  expect enter(ann, contest, anns_entry).status() == 201
  for file in [anns_groceries, bos_groceries] { expect enter(bo, contest, file).status() == 201 }
  expect choose(bo, contest, 2).status() == 204
  Groceries { contest, olga, ann, cy }
}

fn finding_in_scenes(numbers: [Int]) -> Text {
  entry_header + numbers.map(number => "s{number},tea,0,0,10,10,1\n").join("")
}

fn counts_at(report: Reply, path: Str) -> Text {
  columns = ["items", "found", "duplicate", "wrong_label", "loose", "stray"]
  "({columns.map(column => report.json_at("{path}.{column}")).join(",")})"
}

fn headline_of(report: Reply) -> Text {
  "score {report.json_at("score")}, cutoff {report.json_at("cutoff")}, "
    + "{counts_at(report, "totals")}, {report.int_at("labels_never_found")} never found"
}

fn rows_in(report: Reply) -> Text {
  List
    .filled_by(report.int_at("labels.size"), at => {
      "{report.text_at("labels.{at}.label")} {counts_at(report, "labels.{at}")}"
    })
    .join(", ")
}

test "an organizer and the vendor get the same report, whatever the name's case, after a restart" {
  with_server(() => {
    Groceries { contest, olga, ann, .. } = Groceries()
    finish(olga, contest)
    kill()
    start([])

    report = olga.get("{contest}/report?vendor=ann")
    expect report.body.starts_with(`{"vendor":"ann","entry":1,"precision":0.900,"overlap":0.50,`)
    expect headline_of(report) == "score 0.464286, cutoff 0.900000000, (4,1,0,0,0,0), 2 never found"
    expect rows_in(report) == "egg (1,0,0,0,0,0), milk (2,1,0,0,0,0), tea (1,0,0,0,0,0)"
    for asker in [olga, ann] {
      for name in ["ann", "ANN"] {
        expect asker.get("{contest}/report?vendor={name}").body == report.body
      }
    }
  })
}

test "a report's cutoff follows the precision, with the entry's lines in either order" {
  lines = anns_groceries.lines()[1..]
  file = each(Text(anns_groceries), entry_header + lines.reversed().join("\n"))
  with_server(() => {
    Groceries { contest, olga, .. } = Groceries(file)
    finish(olga, contest)
    path = "{contest}/report?vendor=ann&precision="
    report = olga.get("{path}0.428")
    expect headline_of(report) == "score 0.464286, cutoff 0.400000000, (4,3,1,1,1,1), 1 never found"
    expect rows_in(report)
      == "egg (1,0,0,0,1,0), jam (0,0,0,0,0,1), milk (2,2,1,1,0,0), tea (1,1,0,0,0,0)"
    for low in ["0.001", "0.3"] {
      expect olga.get("{path}{low}").json_at("cutoff") == "0.400000000"
    }

    for high in ["0.429", "1"] {
      expect olga.get("{path}{high}").json_at("cutoff") == "0.900000000"
    }
  })
}

test "an overlap applies to that report alone" {
  with_server(() => {
    Groceries { contest, olga, .. } = Groceries()
    finish(olga, contest)
    report = olga.get("{contest}/report?vendor=ann&precision=0.25&overlap=0.75")
    expect report.json_at("overlap") == "0.75" and report.json_at("precision") == "0.250"
    expect headline_of(report) == "score 0.321429, cutoff 0.400000000, (4,2,1,1,2,1), 1 never found"
    expect rows_in(report)
      == "egg (1,0,0,0,1,0), milk (2,1,1,1,1,0), jam (0,0,0,0,0,1), tea (1,1,0,0,0,0)"
    expect final_places(contest) == "1 ann 0.464286, 2 bo 0.125000"
    expect olga.get("{contest}/report?vendor=ann").json_at("score") == "0.464286"
  })
}

test "a report is of the chosen entry, and keeps nothing if no level reaches the precision" {
  with_server(() => {
    Groceries { contest, olga, .. } = Groceries()
    finish(olga, contest)
    strict = olga.get("{contest}/report?vendor=bo")
    expect strict.int_at("entry") == 2
    expect headline_of(strict) == "score 0.125000, cutoff null, (4,0,0,0,0,0), 3 never found"
    expect rows_in(strict) == "milk (2,0,0,0,0,0), egg (1,0,0,0,0,0), tea (1,0,0,0,0,0)"

    eased = olga.get("{contest}/report?vendor=bo&precision=0.5")
    expect headline_of(eased) == "score 0.125000, cutoff 0.900000000, (4,1,0,0,0,1), 2 never found"
    expect rows_in(eased)
      == "egg (1,0,0,0,0,0), milk (2,1,0,0,0,0), tea (1,0,0,0,0,0), jam (0,0,0,0,0,1)"
  })
}

test "only an organizer or the vendor may ask for a report, before or after closing" {
  is_closed = each(false, true)
  with_server(() => {
    Groceries { contest, olga, ann, .. } = Groceries()
    if is_closed { finish(olga, contest) }
    for query in ["bo", "cy", "olga", "nobody", "bo&precision=0"] {
      expect ann.get("{contest}/report?vendor={query}").status() == 403
    }

    outsider = sign_up("dee")
    for query in ["?vendor=ann", "?vendor=dee", ""] {
      expect outsider.get("{contest}/report{query}").status() == 403
      expect anonymous().get("{contest}/report{query}").status() == 401
    }
  })
}

test "a report's bad parameters are refused, before or after closing" {
  is_closed = each(false, true)
  with_server(() => {
    Groceries { contest, olga, ann, .. } = Groceries()
    if is_closed { finish(olga, contest) }
    queries = ["0", "0.9995", "1.001", "high", ""].map(it => "?vendor=ann&precision={it}")
      + ["0", "0.505", "1.01", ""].map(it => "?vendor=ann&overlap={it}")
      + ["", "?vendor=", "?vendor=ann&vendor=bo"]
    for asker in [olga, ann] {
      for query in queries { expect asker.get("{contest}/report{query}").status() == 400 }
    }
  })
}

test "a precision can have three places and an overlap two, even if the last are zeros" {
  with_server(() => {
    Groceries { contest, olga, ann, .. } = Groceries()
    finish(olga, contest)
    options = ["precision=0.900", "overlap=0.50", "precision=0.9000", "overlap=0.500"]
    expect options.map(option => ann.get("{contest}/report?vendor=ann&{option}").status())
      == [200, 200, 400, 400]
  })
}

test "a report needs the ranking, and a vendor who's in it" {
  with_server(() => {
    Groceries { contest, olga, ann, cy } = Groceries()
    unranked = [(olga, "cy"), (cy, "cy"), (olga, "olga"), (olga, "nobody")]
    for (asker, name) in unranked[..] + [(olga, "ann"), (ann, "ann")] {
      refusal = asker.get("{contest}/report?vendor={name}")
      expect refusal.status() == 409 and refusal.text_at("error") == "wrong_phase"
    }

    finish(olga, contest)
    for (asker, name) in unranked {
      expect asker.get("{contest}/report?vendor={name}").status() == 404
      expect asker.get("/contests/other/report?vendor={name}").status() == 404
    }
  })
}

test "a comparison counts the groups that each ranked entry wins, at any overlap" {
  with_server(() => {
    Groceries { contest, olga, .. } = Groceries()
    finish(olga, contest)
    path = "{contest}/comparison?vendor=Ann&against="
    expect olga.get("{path}BO").body
      == `{"vendor":"ann","against":"bo","overlap":0.50,"wins":2,"losses":0,"ties":8,`
        + `"verdict":"unclear"}`
    strict = olga.get("{path}bo&overlap=0.75")
    expect strict.json_at("overlap") == "0.75" and tally_in(strict) == "(1,0,9) unclear"
    expect tally_in(olga.get("{path}ann")) == "(0,0,10) unclear"
    expect final_places(contest) == "1 ann 0.464286, 2 bo 0.125000"
  })
}

test "a lead is clear if it holds in nine of ten groups, dealt in byte order of name" {
  with_server(() => {
    olga = log_in("olga")
    vendors = ["ann", "bo", "cy"].map(name => sign_up(name))

    // The public scene's name comes among the private ones', and mustn't take a turn in the deal.
    all = List.filled_by(11, at => at + 1)
    eleven = Terms {
      title: "Eleven",
      public_scenes: ["s50"],
      private_scenes: all.map(number => "s{number}"),
      labels: ["tea"],
      min_overlap: 0.6,
    }

    contest = open_contest(olga, ["ann", "bo", "cy"], eleven, finding_in_scenes(all + [50]))
    files = [finding_in_scenes(all), finding_in_scenes([1, 9]), finding_in_scenes([10, 11])]
    for at, file in files { expect enter(vendors[at], contest, file).status() == 201 }
    finish(olga, contest)

    for (vendor, against, expected) in [
      ("ann", "bo", "(9,0,1) better"),
      ("bo", "ann", "(0,9,1) worse"),
      ("ann", "cy", "(8,0,2) unclear"),
      ("bo", "cy", "(1,2,7) unclear"),
    ] {
      comparison = olga.get("{contest}/comparison?vendor={vendor}&against={against}")
      expect tally_in(comparison) == expected and comparison.json_at("overlap") == "0.60"
    }
  })
}

test "a comparison needs an organizer, good parameters, the ranking and two vendors in it" {
  is_closed = each(false, true)
  with_server(() => {
    Groceries { contest, olga, ann, .. } = Groceries()
    if is_closed { finish(olga, contest) }
    for (query, once_ranked) in [
      ("vendor=ann&against=bo", 200),
      ("vendor=ann&against=ann", 200),
      ("vendor=ann&against=cy", 404),
      ("vendor=cy&against=ann", 404),
      ("vendor=ann&against=nobody", 404),
      ("vendor=ann&against=bo&overlap=0.505", 400),
      ("vendor=ann&against=bo&overlap=", 400),
      ("vendor=ann&against=", 400),
      ("vendor=ann", 400),
      ("against=bo", 400),
    ] {
      path = "{contest}/comparison?{query}"
      expect anonymous().get(path).status() == 401 and ann.get(path).status() == 403
      reply = olga.get(path)
      if is_closed or once_ranked == 400 {
        expect reply.status() == once_ranked
      } else {
        expect reply.status() == 409 and reply.text_at("error") == "wrong_phase"
      }
    }
  })
}

test "reports, a comparison and another contest's entry that arrive together all get their replies" {
  with_server(() => {
    Groceries { contest, olga, ann, .. } = Groceries()
    finish(olga, contest)
    running = open_contest(olga, ["ann"])
    replies = simulate(only: [], () => tasks.map_index(4, i => match i {
      0 => ann.get("{contest}/report?vendor=ann").json_at("score")
      1 => olga.get("{contest}/report?vendor=ann&overlap=0.75").json_at("score")
      2 => tally_in(olga.get("{contest}/comparison?vendor=ann&against=bo"))
      else => enter(ann, running, finding(1, 1)).json_at("public_score")
    }))

    expect replies == ["0.464286", "0.321429", "(2,0,8) unclear", "0.250000"]
  })
}
