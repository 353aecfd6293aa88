// Runs the real server on a simulated network, disk and clock. The tests here try every route.
//
// The rest are in end_to_end/, with a file for each subject. Each has its own helpers at the top,
// and those that they share are in steps.tests and fixtures.tests.
import server/access_test { Customer }
import server/request_search
import server/scenarios
import ./end_to_end/fixtures { finding }
import ./end_to_end/steps { choose, enter, finish, log_in, open_contest, sign_up }

with scenarios

// Olga is the organizer. The vendors in a test are Ann, Bo, Cy and Dee, once they've signed up.
pub fn with_server(scene: fn()) {
  scenarios.run(
    main,
    settings: ["ORGANIZER_NAME=olga", "ORGANIZER_PASSWORD=olga picks bins"],
    scene,
  )
}

// Each vendor has a contest of their own, which no other vendor has been admitted to.
fn set_up_vendor(name: Str) -> Customer {
  (olga, vendor) = (log_in("olga"), sign_up(name))
  (finished, running) = (open_contest(olga, [name]), open_contest(olga, [name]))
  for contest in [finished, running] {
    expect enter(vendor, contest, finding(1, 1)).status() == 201
    expect choose(vendor, contest, 1).status() == 204
  }

  finish(olga, finished)
  expect vendor.get("{finished}/report?vendor={name}").status() == 200
  expect olga.get("{finished}/comparison?vendor={name}&against={name}").status() == 200
  spare = log_in(name)
  Customer {
    people: [vendor],
    staff: [olga],
    staff_only: [
      "POST /contests", "/contests/:id/answers", "/contests/:id/open", "/contests/:id/close",
      "/contests/:id/vendors", "/contests/:id/comparison",
    ],
    leavers: [(spare, spare.new_request("POST", "/logout", ""))],
  }
}

test "each route keeps vendors apart, but for what's public" {
  set_time_limit(5m)
  access_test.run(with_server, set_up_vendor, [
    :shared("GET /contests"),
    :shared("GET /contests/:id"),
    :shared("GET /contests/:id/leaderboard"),
    :shared("GET /contests/:id/ranking"),
  ])
}

test "no sequence of requests breaks a rule" (seed: request_search.Seed) {
  request_search.run(with_server, seed, set_up_vendor)
}
