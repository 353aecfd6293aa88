// Sending entries, retrying one, listing them and choosing which is ranked.
import tasks
import server/scenarios { anonymous }
import /src/main { with_server }
import ./fixtures { bin_answers, finding }
import ./steps {
  admit, choose, draft_contest, enter, final_places, finish, log_in, open_contest, sign_up,
}

with scenarios

test "an entry needs an admitted vendor, an open contest and a valid file" {
  with_server(() => {
    (olga, ann, bo) = (log_in("olga"), sign_up("ann"), sign_up("bo"))
    (draft, contest) = (draft_contest(olga), open_contest(olga, ["ann"]))
    expect admit(olga, draft, "ann").status() == 201
    expect enter(ann, draft, finding(1, 1)).text_at("error") == "wrong_phase"
    expect enter(ann, "/contests/other", finding(1, 1)).status() == 404
    expect enter(ann, contest, bin_answers).status() == 400
    expect enter(anonymous(), contest, finding(1, 1)).status() == 401
    for outsider in [bo, olga] {
      expect enter(outsider, contest, finding(1, 1)).text_at("error") == "not_a_vendor"
      expect outsider.get("{contest}/entries").status() == 403
    }

    expect ann.get("{contest}/entries").int_at("entries.size") == 0
  })
}

test "a vendor has 100 entries, and no more" {
  with_server(() => {
    ann = sign_up("ann")
    contest = open_contest(log_in("olga"), ["ann"])
    for number in 1..=100 {
      expect enter(ann, contest, finding(1, 0)).int_at("number") == number
    }

    expect enter(ann, contest, finding(4, 0)).text_at("error") == "too_many_entries"
    expect ann.get("{contest}/entries").json_at("public_score") == "0.250000"
  })
}

test "entries that arrive together each get a number, and the best holds the public score" {
  with_server(() => {
    ann = sign_up("ann")
    contest = open_contest(log_in("olga"), ["ann"])
    replies = simulate(only: [], () => tasks.map_index(3, i => enter(ann, contest, finding(i, 0))))
    expect replies.map(reply => reply.int_at("number")).sorted() == [1, 2, 3]
    expect ann.get("{contest}/entries").json_at("public_score") == "0.500000"
  })
}

test "a retry's receipt is marked as a repeat, and its key can't be used for another file" {
  with_server(() => {
    ann = sign_up("ann").with_header("idempotency-key", "k")
    contest = open_contest(log_in("olga"), ["ann"])
    for is_retry in [false, true] {
      expect enter(ann, contest, finding(0, 0)).contains("x-already-done") == is_retry
    }

    expect enter(ann, contest, finding(1, 0)).text_at("error") == "key_reused"
  })
}

// These two run many times, each with another fault: a crash, a power loss, a full disk or a failed
// sync.
test "whatever fails, an accepted entry is kept, and a retry doesn't enter it twice" {
  set_time_limit(120s)
  with_server(() => {
    (olga, ann) = (log_in("olga"), sign_up("ann"))
    contest = open_contest(olga, ["ann"])
    clients = ["a", "b"].map(key => ann.with_header("idempotency-key", key))
    replies = simulate(() => tasks.map_index(2, i => enter(clients[i], contest, finding(i, i))))

    accepted = replies.count(reply => reply.end is :status(201))
    expect ann.get("{contest}/entries").int_at("entries.size") >= accepted
    for i, reply in replies {
      retry = enter(clients[i], contest, finding(i, i))
      expect retry.status() == 201
      if reply.end is :status(201) { expect retry.body == reply.body }
    }

    expect ann.get("{contest}/entries").int_at("entries.size") == 2
    finish(olga, contest)
    expect final_places(contest) == "1 ann 0.500000"
  })
}

test "rivals in one contest each see only their own entries" {
  with_server(() => {
    (ann, bo) = (sign_up("ann"), sign_up("bo"))
    contest = open_contest(log_in("olga"), ["ann", "bo"])
    for (vendor, found) in [(ann, 1), (bo, 2), (ann, 3)] {
      expect enter(vendor, contest, finding(found, 0)).status() == 201
    }

    (anns, bos) = (ann.get("{contest}/entries"), bo.get("{contest}/entries"))
    expect anns.int_at("entries.size") == 2 and bos.int_at("entries.size") == 1
    expect anns.int_at("entries.0.box_count") == 1 and bos.int_at("entries.0.box_count") == 2
    expect anns.int_at("entry_to_rank") == 2 and bos.int_at("entry_to_rank") == 1
  })
}

test "the entry to rank follows the public score until the vendor chooses one of their own" {
  with_server(() => {
    (ann, bo) = (sign_up("ann"), sign_up("bo"))
    contest = open_contest(log_in("olga"), ["ann", "bo"])
    expect ann.get("{contest}/entries").json_at("entry_to_rank") == "null"
    for found in [1, 3, 2] {
      expect enter(ann, contest, finding(found, 0)).status() == 201
    }

    expect ann.get("{contest}/entries").int_at("entry_to_rank") == 2

    expect choose(bo, contest, 1).text_at("error") == "no_entry"
    expect choose(ann, contest, 4).text_at("error") == "no_entry"
    for entry in [1, 3] { expect choose(ann, contest, entry).status() == 204 }
    expect ann.get("{contest}/entries").json_at("public_score") == "0.750000"

    expect enter(ann, contest, finding(4, 0)).status() == 201
    expect ann.get("{contest}/entries").int_at("entry_to_rank") == 3
  })
}
