// Nothing that's shown before closing depends on the private answers. src/privacy.stet proves that
// of the functions that work out the replies, and these tests try it on the routes themselves.
import random
import server/scenarios { Reply, TestClient, anonymous }
import server/two_worlds
import /src/main { with_server }
import ./fixtures { answers_header, bin_answers, entry_header, finding }
import ./steps { admit, choose, draft_contest, enter, final_places, finish, log_in, sign_up }

with scenarios

// These differ from `answers` in the private items' boxes, labels and number, and in which bins are
// empty.
fn other_private_answers() -> Text {
  bin_answers
    .replace("bin-1,tea,0,0,10,10", "bin-3,milk,5,5,9,9")
    .replace("bin-3,tea,0,0,10,10", "bin-3,milk,0,0,10,10\nbin-3,milk,50,0,60,10")
}

// Some of these lie just where a public item does.
type Slot = Int where 0 <= it <= 4
data PrivateItem { is_in_first_bin: Bool, is_tea: Bool, slot: Slot }

fn PrivateItem.line(self) -> Text {
  scene = if @is_in_first_bin { "bin-1" } else { "bin-3" }
  label = if @is_tea { "tea" } else { "milk" }
  "{scene},{label},{@slot * 10},0,{@slot * 10 + 10},10"
}

// Files that are refused, each for a line about a private scene. Some of those lines match an item.
fn bad_files() -> List<Text> {
  var files = List<Text>()
  for scene in ["bin-1", "bin-3"] {
    for rest in [
      "rice,0,0,10,10,1",
      "tea,0,0,10,10,2",
      "milk,0,0,10,10,2",
      "tea,10,0,0,10,1",
      "tea,0,0,10,10",
      `tea,0,0,10,10,"1`,
    ] {
      files.push("{finding(1, 2)}{scene},{rest}")
    }

    files.push(entry_header + "{scene},tea,0,0,10,10,1\n".repeat(1_001))
  }

  files
}

// Runs a contest in which Ann enters, up to just before closing, and returns the replies.
fn play(olga: TestClient, ann: TestClient, contest: Str) -> List<Reply> {
  [
    admit(olga, contest, "ann"),
    olga.post("{contest}/open", ""),
    enter(ann, contest, finding(1, 0)),
    enter(ann, contest, finding(1, 2)),
    enter(ann, contest, finding(3, 1)),
    choose(ann, contest, 2),
  ]
}

// Runs a contest on these answers up to just before closing. Returns its path, and all that anyone
// was shown, apart from its id and the times of its entries.
fn shown_before_closing(
  olga: TestClient,
  ann: TestClient,
  file: Str,
  probe: Str,
) -> (Text, List<Text>) {
  contest = draft_contest(olga)
  var replies = [olga.put("{contest}/answers", file, :text)] + play(olga, ann, contest)
  replies.push(enter(ann, contest, probe))
  expect replies.all(reply => reply.status() < 300)

  refusals = bad_files().map(bad => enter(ann, contest, bad))
  expect refusals.all(reply => reply.status() == 400)
  replies.append(refusals)

  for viewer in [olga, ann, anonymous()] {
    for path in [
      "", "/vendors", "/entries", "/leaderboard", "/ranking", "/report?vendor=ann",
      "/comparison?vendor=ann&against=ann",
    ] {
      replies.push(viewer.get("{contest}{path}"))
    }
  }

  own = ann.get("{contest}/entries")
  varying = [Text(contest.trim_prefix("/contests/"))]
    + List.filled_by(own.int_at("entries.size"), at => own.text_at("entries.{at}.received_at"))
  shown = replies.map(reply => {
    var body = Text(reply.body)
    for part in varying { body = body.replace(part, "") }
    "{reply.status()} {body}"
  })

  (contest, shown)
}

test "before closing, not even the organizer is shown anything that depends on the private answers" {
  with_server(() => {
    (olga, ann) = (log_in("olga"), sign_up("ann"))
    var shown = List<List<Text>>(), rankings = List<Text>()
    for file in [Text(bin_answers), other_private_answers()] {
      (contest, replies) = shown_before_closing(olga, ann, file, finding(2, 2))
      shown.push(replies)
      finish(olga, contest)
      rankings.push(final_places(contest))
    }

    expect shown[0] == shown[1]
    expect rankings == ["1 ann 1.000000", "1 ann 0.000000"]
  })
}

test "whatever the private answers are, the same is shown before closing" (
  first: PrivateItem,
  rest: List<PrivateItem>,
  seed: u64,
) {
  set_time_limit(120s)

  // The private lines are mixed in among the public ones, and Ann sends them all as an entry too.
  var lines = bin_answers.lines()[1..5].map(line => Text(line)), rng = random.new(seed)
  for item in [first] + rest { lines.push_unique(item.line()) }
  rng.shuffle(edit lines)
  probe = entry_header + lines.map(line => "{line},1\n").join("")

  with_server(() => {
    (olga, ann) = (log_in("olga"), sign_up("ann"))
    expect shown_before_closing(olga, ann, answers_header + lines.join("\n"), probe).1
      == shown_before_closing(olga, ann, bin_answers, probe).1
  })
}

// Ann and a guest try every route, including any that's added later, and have to be sent the same
// bytes in both worlds. The library insists that the owner can tell the worlds apart, so in one of
// them Olga also admits Bo, which only she can see.
test "before closing, no route shows a vendor anything that depends on the private answers" {
  set_time_limit(5m)
  two_worlds.run(with_server, worlds => {
    (olga, ann, _) = (log_in("olga"), sign_up("ann"), sign_up("bo"))
    contest = draft_contest(olga)
    _ = worlds.secretly_either(
      owner: olga,
      outsiders: [ann, anonymous()],
      () => {
        expect admit(olga, contest, "bo").status() == 201
        olga.put("{contest}/answers", bin_answers, :text)
      },
      () => olga.put("{contest}/answers", other_private_answers(), :text),
    )

    expect play(olga, ann, contest).all(reply => reply.status() < 300)
    for file in bad_files() { expect enter(ann, contest, file).status() == 400 }
  })
}
