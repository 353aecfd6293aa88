// Replacing the organizer, by starting the server with another name.
import server/scenarios { TestClient, anonymous, start }
import /src/main { with_server }
import ./fixtures { milk_entry, milk_terms }
import ./steps {
  admit, close, create, enter, final_places, finish, log_in, open_contest, send_password, sign_up,
}

with scenarios

fn restart_with_organizer(name: Str?) {
  password: Text = "ORGANIZER_PASSWORD={name else "some"} picks bins"
  if name is some(given) { start(["ORGANIZER_NAME={given}", password]) } else { start([password]) }
}

// The first four are of accounts that exist from the start.
const names_at_start: List<Text?> = [
  "olga",
  "OLGA",
  "bo",
  "ann@acme.com",
  "oscar",
  "otto@acme.com",
  "opal",
  none,
]

type NameAtStart = Int where 0 <= it < names_at_start.size
type Starts = List<NameAtStart> where it.size <= 6

test "a new organizer retires the old one, and no later start brings her back" {
  with_server(() => {
    (olga, bo) = (log_in("olga"), sign_up("bo"))
    contest = open_contest(olga, ["bo"], milk_terms, milk_entry)
    expect enter(bo, contest, milk_entry).status() == 201

    restart_with_organizer("oscar")
    expect close(olga, contest).status() == 401
    expect send_password("/login", "olga").text_at("error") == "shut_out"
    expect anonymous().get(contest).text_at("phase") == "open"
    expect bo.get("{contest}/entries").int_at("entries.size") == 1
    oscar = log_in("oscar")
    finish(oscar, contest)
    expect final_places(contest) == "1 bo 1.000000"

    for name in [some("olga"), some("bo"), none] {
      restart_with_organizer(name)
      expect send_password("/login", "olga").text_at("error") == "shut_out"
      expect [olga, oscar, bo].map(it => it.get("{contest}/vendors").status()) == [401, 200, 403]
    }
  })
}

test "a retired organizer can't be a vendor, and her name stays taken" {
  with_server(() => {
    contest = open_contest(log_in("olga"), [])
    restart_with_organizer("oscar")
    admitting = admit(log_in("oscar"), contest, "olga")
    expect admitting.status() == 409 and admitting.text_at("error") == "is_organizer"
    joining = send_password("/join", "Olga")
    expect joining.status() == 409 and joining.text_at("error") == "taken"
  })
}

test "after any run of starts, only the newest organizer acts, and nothing else has changed" (
  starts: Starts,
) {
  set_time_limit(120s)
  with_server(() => {
    (bo, ann) = (sign_up("bo"), sign_up("ann@acme.com"))
    var organizers: List<(Text, TestClient)> = [("olga", log_in("olga"))]
    contest = open_contest(organizers[0].1, ["bo"], milk_terms, milk_entry)
    expect enter(bo, contest, milk_entry).status() == 201
    views = ["", "/entries", "/leaderboard"]
    shown = views.map(view => bo.get("{contest}{view}").body)

    for at in starts {
      restart_with_organizer(names_at_start[at])
      if at >= 4 and names_at_start[at] is some(name) and organizers.all(it => it.0 != name) {
        organizers.push((name, log_in(name)))
      }

      for turn, (name, client) in organizers {
        is_newest = turn == organizers.size - 1
        statuses = [
          send_password("/login", name).status(),
          client.get("{contest}/vendors").status(),
          create(client).status(),
        ]

        expect statuses == if is_newest { [200, 200, 201] } else { [403, 401, 401] }
      }

      for vendor in [bo, ann] { expect vendor.get("{contest}/vendors").status() == 403 }
      expect views.map(view => bo.get("{contest}{view}").body) == shown
    }
  })
}

test "a start changes no password, and one that can't make its organizer retires nobody" {
  (name, password) =
    each(("olga", "another password"), ("oscar", "short"), ("os/car", "long enough"))
  with_server(() => {
    olga = log_in("olga")
    start(["ORGANIZER_NAME={name}", "ORGANIZER_PASSWORD={password}"])
    for client in [olga, log_in("olga")] { expect create(client).status() == 201 }
  })
}

test "whatever fails as an organizer is replaced, there's exactly one" {
  set_time_limit(120s)
  with_server(() => {
    olga = log_in("olga")
    simulate(() => restart_with_organizer("oscar"))
    is_replaced = send_password("/login", "oscar").status() == 200
    expect create(olga).status() == if is_replaced { 401 } else { 201 }

    restart_with_organizer("oscar")
    expect [olga, log_in("oscar")].map(it => create(it).status()) == [401, 201]
  })
}
