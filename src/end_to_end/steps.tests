// What organizers and vendors do in these tests. A contest is passed around as its path.
import json
import server/scenarios { Reply, TestClient, anonymous, as_user, becomes_true }
import ./fixtures { Terms, bin_answers, bin_terms }

pub fn send_password(path: Str, name: Str) -> Reply {
  encoded = name.percent_encode()
  anonymous().post(path, "name={encoded}&password={encoded}+picks+bins", :form)
}

pub fn sign_up(name: Str) -> TestClient { as_user(name).with_login(send_password("/join", name)) }
pub fn log_in(name: Str) -> TestClient { as_user(name).with_login(send_password("/login", name)) }

pub fn create(organizer: TestClient, terms: Terms = bin_terms) -> Reply {
  organizer.post("/contests", json.encode(terms))
}

// Returns the new contest's path.
pub fn draft_contest(organizer: TestClient, terms: Terms = bin_terms) -> Text {
  "/contests/{create(organizer, terms).text_at("id")}"
}

pub fn admit(organizer: TestClient, contest: Str, name: Str) -> Reply {
  organizer.post("{contest}/vendors", json.object().put("name", name).finish())
}

// The vendors must have signed up.
pub fn open_contest(
  organizer: TestClient,
  vendors: [Str],
  terms: Terms = bin_terms,
  answers: Str = bin_answers,
) -> Text {
  contest = draft_contest(organizer, terms)
  expect organizer.put("{contest}/answers", answers, :text).status() == 204
  for name in vendors { expect admit(organizer, contest, name).status() == 201 }
  expect organizer.post("{contest}/open", "").status() == 200
  contest
}

pub fn enter(vendor: TestClient, contest: Str, file: Str) -> Reply {
  vendor.post("{contest}/entries", file, :text)
}

pub fn choose(vendor: TestClient, contest: Str, entry: Int) -> Reply {
  vendor.put("{contest}/choice", json.object().put("entry", entry).finish())
}

pub fn close(organizer: TestClient, contest: Str) -> Reply { organizer.post("{contest}/close", "") }

// Closes the contest, and waits until its ranking is shown.
pub fn finish(organizer: TestClient, contest: Str) {
  expect close(organizer, contest).status() == 202
  wait_for_ranking(contest)
}

fn wait_for_ranking(contest: Str) {
  expect becomes_true(1h, () => anonymous().get("{contest}/ranking").status() == 200)
}

// Waits for the final scores, and returns the places.
pub fn final_places(contest: Str) -> Text {
  wait_for_ranking(contest)
  places_in(anonymous().get("{contest}/ranking"))
}

// The places in a leaderboard or a ranking, on one line.
pub fn places_in(reply: Reply) -> Text {
  List
    .filled_by(reply.int_at("places.size"), at => {
      place = "places.{at}"
      "{reply.int_at("{place}.rank")} {reply.text_at("{place}.vendor")} {reply.json_at("{place}.score")}"
    })
    .join(", ")
}

// A comparison's wins, losses and ties, and its verdict.
pub fn tally_in(comparison: Reply) -> Text {
  tally = ["wins", "losses", "ties"].map(field => comparison.json_at(field)).join(",")
  "({tally}) {comparison.text_at("verdict")}"
}
