// A receipt's warning of the labels that an entry leaves out.
import json
import server/scenarios { TestClient, kill, start }
import /src/main { with_server }
import ./fixtures { Terms, answers_header, entry_header }
import ./steps { enter, final_places, finish, log_in, open_contest, sign_up }

with scenarios

const pantry_terms = Terms {
  title: "Pantry",
  public_scenes: ["p"],
  private_scenes: ["a"],
  labels: ["egg", "jam", "milk", "tea", "Zest"],
}

const pantry_answers = """
  scene,label,left,top,right,bottom
  p,milk,0,0,10,10
  p,tea,20,0,30,10
  p,egg,40,0,50,10
  p,Zest,60,0,70,10
  a,milk,0,0,10,10
  a,tea,20,0,30,10
  """

// An open contest for Ann, with one item of each label in every scene.
fn open_stocked(organizer: TestClient, labels: List<Text>) -> Text {
  lines = labels.map(label => "p,{label},0,0,10,10\na,{label},0,0,10,10\n")
  open_contest(
    organizer,
    ["ann"],
    Terms { ..pantry_terms, labels },
    answers_header + lines.join(""),
  )
}

fn receipt_for(vendor: TestClient, contest: Str, lines: [Text]) -> Text {
  receipt = enter(vendor, contest, entry_header + lines.join("\n"))
  expect receipt.status() == 201
  fields = ["number", "moved_public_score", "public_score", "missing_label_count", "missing_labels"]
  fields.map(field => receipt.json_at(field)).join(" ")
}

test "a receipt warns of the labels that this entry leaves out, and a retry gets the same warning" {
  with_server(() => {
    (olga, ann) = (log_in("olga"), sign_up("ann"))
    contest = open_contest(olga, ["ann"], pantry_terms, pantry_answers)
    kill()
    start([])

    milk: Text = "p,milk,0,0,10,10,0.9"
    retrying = ann.with_header("idempotency-key", "first-entry")
    first = `1 true 0.250000 3 ["Zest","egg","tea"]`
    expect receipt_for(retrying, contest, [milk]) == first
    expect receipt_for(ann, contest, [milk, "a,tea,70,0,80,10,0", "p,jam,0,0,10,10,0.1"])
      == `2 false 0.250000 2 ["Zest","egg"]`
    expect receipt_for(ann, contest, pantry_answers.lines()[1..5].map(line => "{line},0.9"))
      == "3 true 1.000000 0 []"
    expect receipt_for(ann, contest, []) == `4 false 1.000000 4 ["Zest","egg","milk","tea"]`
    expect ann.get("{contest}/entries").int_at("entry_to_rank") == 3

    expect receipt_for(retrying, contest, [milk]) == first
    expect ann.get("{contest}/entries").int_at("entries.size") == 4
  })
}

test "a label whose items are all private gets no warning, just like one with no item" {
  with_server(() => {
    (olga, ann) = (log_in("olga"), sign_up("ann"))
    for private_jam in ["", "\na,jam,40,0,50,10"] {
      contest = open_contest(olga, ["ann"], pantry_terms, pantry_answers + private_jam)
      expect receipt_for(ann, contest, []) == `1 true 0.000000 4 ["Zest","egg","milk","tea"]`
    }
  })
}

test "an entry with missing labels is scored and ranked like any other" {
  with_server(() => {
    (olga, ann) = (log_in("olga"), sign_up("ann"))
    contest = open_contest(olga, ["ann"], pantry_terms, pantry_answers)
    strays = ["egg", "milk", "tea", "Zest"].map(label => "p,{label},90,0,99,10,0.9")
    expect receipt_for(ann, contest, strays) == "1 true 0.000000 0 []"
    expect receipt_for(ann, contest, ["p,milk,0,0,10,10,0.9", "a,milk,0,0,10,10,0.9"])
      == `2 true 0.250000 3 ["Zest","egg","tea"]`
    finish(olga, contest)
    expect final_places(contest) == "1 ann 0.500000"
  })
}

test "a receipt counts every missing label, and lists the first 20" {
  with_server(() => {
    ann = sign_up("ann")
    labels = List.filled_by(25, at => "l{(at + 1).zero_pad(2)}")
    contest = open_stocked(log_in("olga"), labels)
    expect receipt_for(ann, contest, ["p,l03,0,0,10,10,0.9"])
      == "1 true 0.040000 24 {json.encode(labels[..2] + labels[3..21])}"
  })
}

test "a retry gets even the longest receipt, after a restart" {
  with_server(() => {
    ann = sign_up("ann").with_header("idempotency-key", "k")

    // JSON takes six bytes for a control character.
    labels = List.filled_by(20, at => "\u{1}".repeat(98) + at.zero_pad(2))
    contest = open_stocked(log_in("olga"), labels)
    expected = "1 true 0.000000 20 {json.encode(labels)}"
    expect receipt_for(ann, contest, []) == expected
    kill()
    start([])
    expect receipt_for(ann, contest, []) == expected
  })
}
