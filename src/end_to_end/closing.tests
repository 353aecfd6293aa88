// Closing a contest, and the final ranking.
import tasks
import server/scenarios { anonymous, wait }
import /src/main { with_server }
import ./fixtures { bin_answers, finding }
import ./steps {
  admit, choose, close, draft_contest, enter, final_places, finish, log_in, open_contest, places_in,
  sign_up,
}

with scenarios

test "closing ranks each vendor's chosen entry on the private scenes alone" {
  with_server(() => {
    (olga, ann, bo, cy) = (log_in("olga"), sign_up("ann"), sign_up("bo"), sign_up("cy"))
    _ = sign_up("dee")
    contest = open_contest(olga, ["ann", "bo", "cy", "dee"])

    // Ann chooses her worst public entry, Bo doesn't choose, and Dee never enters.
    for file in [finding(2, 0), finding(0, 2), finding(3, 1)] { _ = enter(ann, contest, file) }
    expect choose(ann, contest, 2).status() == 204
    for file in [finding(4, 0), finding(1, 2)] { _ = enter(bo, contest, file) }
    _ = enter(cy, contest, finding(1, 1))

    for viewer in [anonymous(), ann, olga] {
      expect viewer.get("{contest}/ranking").text_at("error") == "wrong_phase"
    }

    expect close(ann, contest).status() == 403
    finish(olga, contest)
    expect final_places(contest) == "1 ann 1.000000, 2 cy 0.500000, 3 bo 0.000000"
    expect places_in(anonymous().get("{contest}/leaderboard"))
      == "1 bo 1.000000, 2 ann 0.750000, 3 cy 0.250000"
  })
}

test "a contest closes only once it's open, even if nobody has entered" {
  with_server(() => {
    olga = log_in("olga")
    expect close(olga, draft_contest(olga)).text_at("error") == "wrong_phase"
    contest = open_contest(olga, [])
    finish(olga, contest)
    expect final_places(contest) == ""
  })
}

test "a closed contest takes nothing more, but a retry of an entry gets its receipt" {
  with_server(() => {
    (olga, ann, _) = (log_in("olga"), sign_up("ann"), sign_up("bo"))
    contest = open_contest(olga, ["ann"])
    retrying = ann.with_header("idempotency-key", "k")
    receipt = enter(retrying, contest, finding(1, 1))
    expect close(olga, contest).status() == 202

    expect enter(retrying, contest, finding(1, 1)).body == receipt.body
    refusals = [
      enter(ann, contest, finding(4, 2)),
      choose(ann, contest, 1),
      admit(olga, contest, "bo"),
      olga.put("{contest}/answers", bin_answers, :text),
      olga.post("{contest}/open", ""),
      close(olga, contest),
    ]

    expect refusals.all(reply => reply.text_at("error") == "wrong_phase")
    expect final_places(contest) == "1 ann 0.500000"
  })
}

test "a contest can have 1,000 vendors, and ranks them all" {
  set_time_limit(5m)
  with_server(() => {
    olga = log_in("olga")
    contest = open_contest(olga, [])
    for number in 1..=1_000 {
      vendor = sign_up("vendor{number}")
      expect admit(olga, contest, "vendor{number}").status() == 201
      expect enter(vendor, contest, finding(1, number % 3)).status() == 201
      wait(6s)  // One address can sign up only 600 times an hour.
    }

    _ = sign_up("late")
    expect admit(olga, contest, "late").text_at("error") == "too_many_vendors"
    finish(olga, contest)
    ranking = anonymous().get("{contest}/ranking")
    expect [332, 333, 999].map(at => ranking.int_at("places.{at}.rank")) == [1, 334, 668]
  })
}

test "an entry or a choice that races with closing counts if, and only if, it was accepted" {
  with_server(() => {
    (olga, ann, bo) = (log_in("olga"), sign_up("ann"), sign_up("bo"))
    contest = open_contest(olga, ["ann", "bo"])
    for file in [finding(1, 0), finding(0, 1)] { _ = enter(bo, contest, file) }

    statuses = simulate(only: [], () => tasks.map_index(3, i => match i {
      0 => close(olga, contest).status()
      1 => enter(ann, contest, finding(1, 2)).status()
      else => choose(bo, contest, 2).status()
    }))

    expect statuses[0] == 202 and statuses[1] is 201 | 409 and statuses[2] is 204 | 409
    bos_score = if statuses[2] == 204 { "0.500000" } else { "0.000000" }
    expect final_places(contest)
      == if statuses[1] == 201 { "1 ann 1.000000, 2 bo {bos_score}" } else { "1 bo {bos_score}" }
  })
}

test "whatever fails at closing, the ranking is shown whole or not at all" {
  set_time_limit(120s)
  with_server(() => {
    (olga, ann, bo) = (log_in("olga"), sign_up("ann"), sign_up("bo"))
    contest = open_contest(olga, ["ann", "bo"])
    _ = enter(ann, contest, finding(2, 1))
    _ = enter(bo, contest, finding(1, 2))
    closer = olga.with_header("idempotency-key", "k")
    expected = "1 bo 1.000000, 2 ann 0.500000"

    simulate(() => {
      _ = close(closer, contest)
      for _ in 0..3 {
        ranking = anonymous().get("{contest}/ranking")
        if ranking.end is :status(200) { expect places_in(ranking) == expected }
      }
    })

    finish(closer, contest)
    expect final_places(contest) == expected
  })
}
