// These tests run the real server on a simulated network, disk and clock.
import server/access_test { Customer }
import server/request_search
import server/scenarios { TestClient, anonymous, start }
import ./end_to_end/fixtures { entry_header, finding, milk_entry, milk_terms }
import ./end_to_end/steps {
  admit, choose, close, create, enter, final_places, finish, log_in, open_contest, send_password,
  sign_up, tally_in,
}

with scenarios

pub fn with_server(scene: fn()) {
  scenarios.run(
    main,
    settings: ["ORGANIZER_NAME=olga", "ORGANIZER_PASSWORD=olga picks bins"],
    scene,
  )
}

test "vendors whose names have an @ are admitted, ranked, reported on and compared" {
  with_server(() => {
    names = ["ann@acme.com", "Vision@Scale", "AI @ Work", "acme@", "ann+bins@acme.com"]
    (olga, vendors) = (log_in("olga"), names.map(name => sign_up(name)))
    contest = open_contest(olga, names, milk_terms, milk_entry)
    for vendor in vendors { expect enter(vendor, contest, milk_entry).status() == 201 }
    expect admit(olga, contest, "ANN@ACME.COM").text_at("error") == "already_admitted"
    expect admit(olga, contest, "nobody@acme.com").text_at("error") == "no_account"

    finish(olga, contest)
    expect final_places(contest) == names.sorted().map(name => "1 {name} 1.000000").join(", ")
    path = "{contest}/report?vendor=ANN%40acme.com"
    for asker in [vendors[0], olga] {
      report = asker.get(path)
      expect report.text_at("vendor") == "ann@acme.com" and report.json_at("score") == "1.000000"
    }

    expect vendors[4].get(path).status() == 403
    expect tally_in(olga.get("{contest}/comparison?vendor=ann%40acme.com&against=Vision%40Scale"))
      == "(0,0,10) unclear"
  })
}

test "a vendor whose whole name is @ is admitted" {
  with_server(() => {
    vendor = sign_up("@")
    contest = open_contest(log_in("olga"), ["@"], milk_terms, milk_entry)
    expect enter(vendor, contest, milk_entry).status() == 201
  })
}

// What an address, a query, JSON or a change of case might treat specially.
const name_parts: List<Text> = [
  "ann",
  "@",
  "@acme.com",
  " B",
  "+",
  "%40",
  "&x=",
  "#?",
  `"\`,
  "é",
  "e\u{301}",
  "ΑΣ",
  "İ",
  "ß",
  "名",
]

type NamePart = Int where 0 <= it < name_parts.size
type NameParts = List<NamePart> where 1 <= it.size <= 6

test "whatever name a vendor joins with, they take part, and no rival reads their report" (
  parts: NameParts,
  rivals_ending: NamePart,
) {
  name = parts.map(at => name_parts[at]).join("")
  rivals_name = name + name_parts[rivals_ending]
  with_server(() => {
    if name.starts_with(" ") {
      expect send_password("/join", name).text_at("error") == "bad_name"
      return
    }

    (olga, vendor, rival) = (log_in("olga"), sign_up(name), sign_up(rivals_name))
    start([])
    contest = open_contest(olga, [name.upper_ascii(), rivals_name], milk_terms, milk_entry)
    expect enter(vendor, contest, milk_entry).status() == 201
    expect enter(rival, contest, entry_header).status() == 201
    finish(olga, contest)
    expect final_places(contest) == "1 {name} 1.000000, 2 {rivals_name} 0.000000"

    query = "vendor={name.lower_ascii().percent_encode()}"
    for asker in [vendor, olga] {
      expect asker.get("{contest}/report?{query}").text_at("vendor") == name
    }

    expect rival.get("{contest}/report?{query}").status() == 403
    comparison = olga.get("{contest}/comparison?{query}&against={rivals_name.percent_encode()}")
    expect tally_in(comparison) == "(1,0,9) unclear"
  })
}

fn restart_with_organizer(name: Str?) {
  password: Text = "ORGANIZER_PASSWORD={name else "some"} picks bins"
  if name is some(given) { start(["ORGANIZER_NAME={given}", password]) } else { start([password]) }
}

test "a new organizer retires the old one, and no later start brings her back" {
  with_server(() => {
    (olga, bo) = (log_in("olga"), sign_up("bo"))
    contest = open_contest(olga, ["bo"], milk_terms, milk_entry)
    expect enter(bo, contest, milk_entry).status() == 201

    restart_with_organizer("oscar")
    expect close(olga, contest).status() == 401
    expect send_password("/login", "olga").text_at("error") == "shut_out"
    expect anonymous().get(contest).text_at("phase") == "open"
    expect bo.get("{contest}/entries").int_at("entries.size") == 1
    oscar = log_in("oscar")
    finish(oscar, contest)
    expect final_places(contest) == "1 bo 1.000000"

    for name in [some("olga"), some("bo"), none] {
      restart_with_organizer(name)
      expect send_password("/login", "olga").text_at("error") == "shut_out"
      expect [olga, oscar, bo].map(it => it.get("{contest}/vendors").status()) == [401, 200, 403]
    }
  })
}

// The first four are of accounts that exist from the start.
const names_at_start: List<Text?> = [
  "olga",
  "OLGA",
  "bo",
  "ann@acme.com",
  "oscar",
  "otto@acme.com",
  "opal",
  none,
]

type NameAtStart = Int where 0 <= it < names_at_start.size
type Starts = List<NameAtStart> where it.size <= 6

test "after any run of starts, only the newest organizer acts, and nothing else has changed" (
  starts: Starts,
) {
  set_time_limit(120s)
  with_server(() => {
    (bo, ann) = (sign_up("bo"), sign_up("ann@acme.com"))
    var organizers: List<(Text, TestClient)> = [("olga", log_in("olga"))]
    contest = open_contest(organizers[0].1, ["bo"], milk_terms, milk_entry)
    expect enter(bo, contest, milk_entry).status() == 201
    views = ["", "/entries", "/leaderboard"]
    shown = views.map(view => bo.get("{contest}{view}").body)

    for at in starts {
      restart_with_organizer(names_at_start[at])
      if at >= 4 and names_at_start[at] is some(name) and organizers.all(it => it.0 != name) {
        organizers.push((name, log_in(name)))
      }

      for turn, (name, client) in organizers {
        is_newest = turn == organizers.size - 1
        statuses = [
          send_password("/login", name).status(),
          client.get("{contest}/vendors").status(),
          create(client).status(),
        ]

        expect statuses == if is_newest { [200, 200, 201] } else { [403, 401, 401] }
      }

      for vendor in [bo, ann] { expect vendor.get("{contest}/vendors").status() == 403 }
      expect views.map(view => bo.get("{contest}{view}").body) == shown
    }
  })
}

test "a start changes no password, and one that can't make its organizer retires nobody" {
  (name, password) =
    each(("olga", "another password"), ("oscar", "short"), ("os/car", "long enough"))
  with_server(() => {
    olga = log_in("olga")
    start(["ORGANIZER_NAME={name}", "ORGANIZER_PASSWORD={password}"])
    for client in [olga, log_in("olga")] { expect create(client).status() == 201 }
  })
}

test "whatever fails as an organizer is replaced, there's exactly one" {
  set_time_limit(120s)
  with_server(() => {
    olga = log_in("olga")
    simulate(() => restart_with_organizer("oscar"))
    is_replaced = send_password("/login", "oscar").status() == 200
    expect create(olga).status() == if is_replaced { 401 } else { 201 }

    restart_with_organizer("oscar")
    expect [olga, log_in("oscar")].map(it => create(it).status()) == [401, 201]
  })
}

// Each vendor has a contest of their own, which no other vendor has been admitted to.
fn set_up_vendor(name: Str) -> Customer {
  (olga, vendor) = (log_in("olga"), sign_up(name))
  (finished, running) = (open_contest(olga, [name]), open_contest(olga, [name]))
  for contest in [finished, running] {
    expect enter(vendor, contest, finding(1, 1)).status() == 201
    expect choose(vendor, contest, 1).status() == 204
  }

  finish(olga, finished)
  expect vendor.get("{finished}/report?vendor={name}").status() == 200
  expect olga.get("{finished}/comparison?vendor={name}&against={name}").status() == 200
  spare = log_in(name)
  Customer {
    people: [vendor],
    staff: [olga],
    staff_only: [
      "POST /contests", "/contests/:id/answers", "/contests/:id/open", "/contests/:id/close",
      "/contests/:id/vendors", "/contests/:id/comparison",
    ],
    leavers: [(spare, spare.new_request("POST", "/logout", ""))],
  }
}

test "each route keeps vendors apart, but for what's public" {
  set_time_limit(5m)
  access_test.run(with_server, set_up_vendor, [
    :shared("GET /contests"),
    :shared("GET /contests/:id"),
    :shared("GET /contests/:id/leaderboard"),
    :shared("GET /contests/:id/ranking"),
  ])
}

test "no sequence of requests breaks a rule" (seed: request_search.Seed) {
  request_search.run(with_server, seed, set_up_vendor)
}
