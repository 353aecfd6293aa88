// Creating a contest, showing its terms, admitting vendors and opening it.
import server/scenarios { anonymous }
import /src/main { with_server }
import ./fixtures { Terms, bin_answers, bin_terms, finding }
import ./steps { admit, create, draft_contest, enter, final_places, finish, log_in, sign_up }

with scenarios

test "only an organizer creates a contest" {
  with_server(() => {
    expect create(anonymous()).status() == 401
    expect create(sign_up("ann")).status() == 403
    expect create(log_in("olga")).text_at("phase") == "draft"
  })
}

test "terms that make no sense are refused" {
  with_server(() => {
    olga = log_in("olga")
    for terms in [
      Terms { ..bin_terms, private_scenes: ["bin-2", "bin-1"] },  // bin-2 is public too.
      Terms { ..bin_terms, private_scenes: ["bin\n3", "bin-1"] },
      Terms { ..bin_terms, min_overlap: 0.0 },
      Terms { ..bin_terms, min_overlap: 1.01 },
      Terms { ..bin_terms, step: 0.0 },
    ] {
      expect create(olga, terms).status() == 400
    }

    expect olga.get("/contests").int_at("contests.size") == 0
  })
}

test "a title can have 200 characters, and can't be blank" {
  with_server(() => {
    olga = log_in("olga")
    titles = ["é".repeat(200), "x".repeat(201), " ".repeat(3)]
    expect titles.map(title => create(olga, Terms { ..bin_terms, title }).status())
      == [201, 400, 400]
  })
}

test "anyone can read a contest's terms, but not which scenes are public" {
  with_server(() => {
    id = create(log_in("olga")).text_at("id")
    expect anonymous().get("/contests").text_at("contests.0.id") == id
    expect anonymous().get("/contests/{id}").body
      == `{"id":"`
        + id
        + `","title":"Bins","phase":"draft","min_overlap":0.50,"step":0.010000,"public_scene_count":1,`
        + `"scenes":["bin-1","bin-2","bin-3"],"labels":["milk","tea"]}`
    expect anonymous().get("/contests/other").status() == 404
  })
}

test "the pages list each contest once" {
  with_server(() => {
    olga = log_in("olga")
    ids = List.filled_by(3, _ => create(olga).text_at("id"))
    first = anonymous().get("/contests?limit=2")
    last = anonymous().get("/contests?limit=2&from={first.text_at("next")}")
    expect first.int_at("contests.size") == 2 and last.int_at("contests.size") == 1
    expect [0, 1].map(at => first.text_at("contests.{at}.id")) == ids[..2]
    expect last.text_at("contests.0.id") == ids[2] and last.json_at("next") == "null"
  })
}

test "a page lists 50 contests, unless it's given a limit from 1 to 200" {
  with_server(() => {
    olga = log_in("olga")
    for _ in 0..51 { expect create(olga).status() == 201 }
    first = anonymous().get("/contests")
    last = anonymous().get("/contests?from={first.text_at("next")}")
    expect first.int_at("contests.size") == 50
    expect last.int_at("contests.size") == 1 and last.json_at("next") == "null"
    expect anonymous().get("/contests?limit=200").int_at("contests.size") == 51
    for limit in [0, 201] {
      expect anonymous().get("/contests?limit={limit}").status() == 400
    }
  })
}

test "the organizer admits each vendor once, and can't be one" {
  with_server(() => {
    (olga, ann) = (log_in("olga"), sign_up("ann"))
    contest = draft_contest(olga)
    expect admit(ann, contest, "ann").status() == 403
    expect admit(olga, contest, "ann").status() == 201
    expect admit(olga, contest, "ANN").text_at("error") == "already_admitted"
    expect admit(olga, contest, "bo").text_at("error") == "no_account"
    expect admit(olga, contest, "olga").text_at("error") == "is_organizer"
    expect admit(olga, "/contests/other", "ann").status() == 404
    expect olga.get("{contest}/vendors").json_at("vendors") == `["ann"]`
    expect ann.get("{contest}/vendors").status() == 403
  })
}

test "a contest opens once it has answers, which can then no longer be replaced" {
  with_server(() => {
    (olga, ann) = (log_in("olga"), sign_up("ann"))
    contest = draft_contest(olga)
    refused = olga.put("{contest}/answers", bin_answers.replace("tea", "rice"), :text)
    expect refused.status() == 400
    expect refused.text_at("message") == "line 6: the contest has no such label"
    expect olga.post("{contest}/open", "").text_at("error") == "no_answers"

    expect ann.put("{contest}/answers", bin_answers, :text).status() == 403
    for _ in 0..2 {
      expect olga.put("{contest}/answers", bin_answers, :text).status() == 204
    }

    expect ann.post("{contest}/open", "").status() == 403
    expect olga.post("{contest}/open", "").text_at("phase") == "open"

    expect olga.put("{contest}/answers", bin_answers, :text).text_at("error") == "wrong_phase"
    expect olga.post("{contest}/open", "").text_at("error") == "wrong_phase"
  })
}

test "entries are scored on the last answers that were accepted" {
  with_server(() => {
    (olga, ann) = (log_in("olga"), sign_up("ann"))
    contest = draft_contest(olga)
    files = [
      bin_answers.replace(",0,", ",9,"),
      Text(bin_answers),
      bin_answers.replace("tea", "rice"),
    ]
    expect files.map(file => olga.put("{contest}/answers", file, :text).status()) == [204, 204, 400]
    expect admit(olga, contest, "ann").status() == 201
    expect olga.post("{contest}/open", "").status() == 200

    expect enter(ann, contest, finding(3, 1)).json_at("public_score") == "0.750000"
    finish(olga, contest)
    expect final_places(contest) == "1 ann 0.500000"
  })
}
