// These tests run the real server on a simulated network, disk and clock.
import json
import server/scenarios { Reply, TestClient, anonymous, as_user, kill, start }

with scenarios

fn with_server(scene: fn()) {
  scenarios.run(main, settings: ["ORGANIZER_NAME=olga", "ORGANIZER_PASSWORD=olga password"], scene)
}

fn sign_up(name: Str) -> TestClient {
  as_user(name).with_login(anonymous().post("/join", "name={name}&password={name}+password", :form))
}

fn log_in(name: Str) -> TestClient {
  as_user(name)
    .with_login(anonymous().post("/login", "name={name}&password={name}+password", :form))
}

const terms = """
  \{"title":"Bins","public_scenes":["bin-2"],"private_scenes":["bin-3","bin-1"],
  "labels":["tea","milk"]}
  """

// The public scene has four cartons of milk in a row, and each private scene has one tea.
const answers = """
  scene,label,left,top,right,bottom
  bin-2,milk,0,0,10,10
  bin-2,milk,10,0,20,10
  bin-2,milk,20,0,30,10
  bin-2,milk,30,0,40,10
  bin-1,tea,0,0,10,10
  bin-3,tea,0,0,10,10
  """

// Returns the new contest's path.
fn draft_contest(organizer: TestClient) -> Text {
  "/contests/{organizer.post("/contests", terms).text_at("id")}"
}

fn admit(organizer: TestClient, contest: Str, name: Str) -> Reply {
  organizer.post("{contest}/vendors", json.object().put("name", name).finish())
}

test "only an organizer creates a contest" {
  with_server(() => {
    expect anonymous().post("/contests", terms).status() == 401
    expect sign_up("ann").post("/contests", terms).status() == 403
    expect log_in("olga").post("/contests", terms).text_at("phase") == "draft"
  })
}

test "anyone can read a contest's terms, but not which scenes are public" {
  with_server(() => {
    id = log_in("olga").post("/contests", terms).text_at("id")
    expect anonymous().get("/contests").text_at("contests.0.id") == id
    expect anonymous().get("/contests/{id}").body
      == `{"id":"`
        + id
        + `","title":"Bins","phase":"draft","min_overlap":0.50,"public_scene_count":1,`
        + `"scenes":["bin-1","bin-2","bin-3"],"labels":["milk","tea"]}`
    expect anonymous().get("/contests/other").status() == 404
  })
}

test "terms that make no sense are refused" {
  with_server(() => {
    olga = log_in("olga")
    expect olga.post("/contests", terms.replace("bin-3", "bin-2")).status() == 400
    for setting in [`"min_overlap":0`, `"min_overlap":1.01`] {
      expect olga.post("/contests", terms.replace("}", ",{setting}}")).status() == 400
    }

    expect olga.get("/contests").int_at("contests.size") == 0
  })
}

test "a contest opens once it has answers, which can then no longer be replaced" {
  with_server(() => {
    (olga, ann) = (log_in("olga"), sign_up("ann"))
    contest = draft_contest(olga)
    refused = olga.put("{contest}/answers", answers.replace("tea", "rice"), :text)
    expect refused.status() == 400
    expect refused.text_at("message") == "line 6: the contest has no such label"
    expect olga.post("{contest}/open", "").text_at("error") == "no_answers"

    expect ann.put("{contest}/answers", answers, :text).status() == 403
    for _ in 0..2 {
      expect olga.put("{contest}/answers", answers, :text).status() == 204
    }

    expect ann.post("{contest}/open", "").status() == 403
    expect olga.post("{contest}/open", "").text_at("phase") == "open"

    expect olga.put("{contest}/answers", answers, :text).text_at("error") == "wrong_phase"
    expect olga.post("{contest}/open", "").text_at("error") == "wrong_phase"
  })
}

test "the organizer admits each vendor once, and can't be one" {
  with_server(() => {
    (olga, ann) = (log_in("olga"), sign_up("ann"))
    contest = draft_contest(olga)
    expect admit(ann, contest, "ann").status() == 403
    expect admit(olga, contest, "ann").status() == 201
    expect admit(olga, contest, "ANN").text_at("error") == "already_admitted"
    expect admit(olga, contest, "bo").text_at("error") == "no_account"
    expect admit(olga, contest, "olga").text_at("error") == "is_organizer"
    expect admit(olga, "/contests/other", "ann").status() == 404
    expect olga.get("{contest}/vendors").json_at("vendors") == `["ann"]`
    expect ann.get("{contest}/vendors").status() == 403
  })
}
