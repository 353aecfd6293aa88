// Vendors' accounts, and the names that they can have.
import server/scenarios { start }
import /src/main { with_server }
import ./fixtures { entry_header, milk_entry, milk_terms }
import ./steps {
  admit, enter, final_places, finish, log_in, open_contest, send_password, sign_up, tally_in,
}

with scenarios

// What an address, a query, JSON or a change of case might treat specially.
const name_parts: List<Text> = [
  "ann",
  "@",
  "@acme.com",
  " B",
  "+",
  "%40",
  "&x=",
  "#?",
  `"\`,
  "é",
  "e\u{301}",
  "ΑΣ",
  "İ",
  "ß",
  "名",
]

type NamePart = Int where 0 <= it < name_parts.size
type NameParts = List<NamePart> where 1 <= it.size <= 6

test "logging out ends that token, and no other" {
  with_server(() => {
    (first, second) = (sign_up("ann"), log_in("ann"))
    contest = open_contest(log_in("olga"), ["ann"], milk_terms, milk_entry)
    expect second.post("/logout", "").status() == 204
    expect [second, first].map(ann => ann.get("{contest}/entries").status()) == [401, 200]
  })
}

test "vendors whose names have an @ are admitted, ranked, reported on and compared" {
  with_server(() => {
    names = ["ann@acme.com", "Vision@Scale", "AI @ Work", "acme@", "ann+bins@acme.com"]
    (olga, vendors) = (log_in("olga"), names.map(name => sign_up(name)))
    contest = open_contest(olga, names, milk_terms, milk_entry)
    for vendor in vendors { expect enter(vendor, contest, milk_entry).status() == 201 }
    expect admit(olga, contest, "ANN@ACME.COM").text_at("error") == "already_admitted"
    expect admit(olga, contest, "nobody@acme.com").text_at("error") == "no_account"

    finish(olga, contest)
    expect final_places(contest) == names.sorted().map(name => "1 {name} 1.000000").join(", ")
    path = "{contest}/report?vendor=ANN%40acme.com"
    for asker in [vendors[0], olga] {
      report = asker.get(path)
      expect report.text_at("vendor") == "ann@acme.com" and report.json_at("score") == "1.000000"
    }

    expect vendors[4].get(path).status() == 403
    expect tally_in(olga.get("{contest}/comparison?vendor=ann%40acme.com&against=Vision%40Scale"))
      == "(0,0,10) unclear"
  })
}

test "a vendor whose whole name is @ is admitted" {
  with_server(() => {
    vendor = sign_up("@")
    contest = open_contest(log_in("olga"), ["@"], milk_terms, milk_entry)
    expect enter(vendor, contest, milk_entry).status() == 201
  })
}

test "whatever name a vendor joins with, they take part, and no rival reads their report" (
  parts: NameParts,
  rivals_ending: NamePart,
) {
  name = parts.map(at => name_parts[at]).join("")
  rivals_name = name + name_parts[rivals_ending]
  with_server(() => {
    if name.starts_with(" ") {
      expect send_password("/join", name).text_at("error") == "bad_name"
      return
    }

    (olga, vendor, rival) = (log_in("olga"), sign_up(name), sign_up(rivals_name))
    start([])
    contest = open_contest(olga, [name.upper_ascii(), rivals_name], milk_terms, milk_entry)
    expect enter(vendor, contest, milk_entry).status() == 201
    expect enter(rival, contest, entry_header).status() == 201
    finish(olga, contest)
    expect final_places(contest) == "1 {name} 1.000000, 2 {rivals_name} 0.000000"

    query = "vendor={name.lower_ascii().percent_encode()}"
    for asker in [vendor, olga] {
      expect asker.get("{contest}/report?{query}").text_at("vendor") == name
    }

    expect rival.get("{contest}/report?{query}").status() == 403
    comparison = olga.get("{contest}/comparison?{query}&against={rivals_name.percent_encode()}")
    expect tally_in(comparison) == "(1,0,9) unclear"
  })
}
