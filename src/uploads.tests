import random

const item_header = "scene,label,left,top,right,bottom\n"
const entry_header = "scene,label,left,top,right,bottom,confidence\n"

fn bins() -> Catalog { Catalog(["b"], ["a", "c"], ["milk", "tea, green"]) }

fn entry_problem(file: [u8]) -> Text {
  _ = read_entry(file, bins()) catch e { return "{e.status} {e.reason}" }
  "accepted"
}

fn answers_problem(lines: Str) -> Text {
  _ = read_answers(item_header + lines, bins()) catch e { return "{e.status} {e.reason}" }
  "accepted"
}

test "an entry's columns are found by name, and its numbers are rounded" {
  file = "\u{feff}confidence,model,label,scene,top,left,bottom,right\r\n\r\n"
    + "9.87654321987e-1,v2,\"tea, green\", c ,-0.5,1.004,20,30.126"
  box = Rect { left: 100, top: -50, right: 3_013, bottom: 2_000 }
  expect read_entry(file, bins())
    == [Prediction { confidence: 987_654_322, scene: 2, label: 1, box }]
  expect read_entry(entry_header, bins()).is_empty()
}

test "spaces around a column's name are ignored, as they are around any cell" {
  expect entry_problem(entry_header.replace(",", ", ") + "b, milk, 0, 0, 1, 1, 1") == "accepted"
  expect entry_problem("left, left") == "400 line 1: this isn't valid CSV (duplicate_column)"
}

test "spaces around a quoted cell are ignored too" {
  expect entry_problem(entry_header + `b, "tea, green", 0, 0, 1, 1, "1" `) == "accepted"
  expect entry_problem(entry_header.replace("label", ` "label" `)) == "accepted"
}

test "columns that are ignored may share a name" {
  expect entry_problem("id,{entry_header.trim()},id\n7,b,milk,0,0,1,1,1,8") == "accepted"
}

// How a column's cells are written.
type Padding = Int where 0 <= it <= 2
data Style { is_quoted: Bool, before: Padding, after: Padding }

fn Style.write(self, cell: Str) -> Text {
  needs_quotes = cell.has(',') or cell.has('"')
  written = if @is_quoted or needs_quotes {
    `"` + cell.replace(`"`, `""`) + `"`
  } else {
    Text(cell)
  }

  " ".repeat(@before) + written + " ".repeat(@after)
}

table Extra | heading: Str | cell: Str {
  unnamed   | ""           | ""
  id        | "id"         | "7"
  note      | "note"       | `12", "big"`
}

type Extras = List<(Extra, Style)> where it.size <= 43

test "a box is read back as it was written, in any layout that's allowed" (
  box: Rect,
  confidence: Confidence,
  is_tea: Bool,
  styles: [Style; 7],
  extras: Extras,
  ends_in_cr: Bool,
  seed: u64,
) {
  label: u16 = if is_tea { 1 } else { 0 }
  cells: List<(Text, Text)> = [
    ("scene", "c"),
    ("label", bins().labels[label]),
    ("left", "{Pixels.units(box.left)}"),
    ("top", "{Pixels.units(box.top)}"),
    ("right", "{Pixels.units(box.right)}"),
    ("bottom", "{Pixels.units(box.bottom)}"),
    ("confidence", "{Billionths.units(confidence)}"),
  ]

  var columns =
    extras.map(((extra, style)) => (style.write(extra.heading), style.write(extra.cell)))
  for at, (name, value) in cells {
    columns.push((styles[at].write(name), styles[at].write(value)))
  }

  var rng = random.new(seed)
  rng.shuffle(edit columns)

  end = if ends_in_cr { "\r\n" } else { "\n" }
  file = "{columns.map(it => it.0).join(",")}{end}{columns.map(it => it.1).join(",")}{end}"
  expect read_entry(file, bins()) == [Prediction { confidence, scene: 2, label, box }]
  expect read_listed(file, bins()) == [Listed { scene: 2, item: Item { label, box } }]
}

test "a bad line is refused by its number" {
  for (line, problem) in [
    ("d,milk,0,0,1,1,1", "the contest has no such scene"),
    ("a,Milk,0,0,1,1,1", "the contest has no such label"),
    ("a,milk,0,0,1,1,1.01", "confidence must be a number from 0 to 1"),
    ("a,milk,0,0,1,1,-1e-12", "confidence must be a number from 0 to 1"),
    ("a,milk,0,0,1,1,nan", "confidence must be a number from 0 to 1"),
    ("a,milk,,0,1,1,1", "left must be a number from -100000 to 100000"),
    ("a,milk,0,0,1,1e300,1", "bottom must be a number from -100000 to 100000"),
    ("a,milk,2,0,1,1,1", "left must be less than right, and top than bottom"),
    ("a,milk,0,1,1,1.001,1", "left must be less than right, and top than bottom"),
    ("a,milk,0,0,1,1", "this isn't valid CSV (wrong_cell_count)"),
  ] {
    expect entry_problem("{entry_header}a,milk,-1e5,-1e5,1e5,1e5,0\n{line}")
      == "400 line 3: {problem}"
  }
}

// These lines were once read as one box in this order, and as two with the last two swapped.
test "a stray quote is refused, and doesn't hide the lines after it" {
  lines: List<Text> = [`b,milk,0,0,1,1,1,"big`, "b,milk,2,0,3,1,1,x", `b,milk,4,0,5,1,1,12"`]
  (second, third) = each((1, 2), (2, 1))
  file = "{entry_header.trim()},note\n{lines[0]}\n{lines[second]}\n{lines[third]}\n"
  expect entry_problem(file) == "400 line 2: this isn't valid CSV (unclosed_quote)"
}

test "blank lines are skipped, but count toward a line's number" {
  expect entry_problem("\u{feff}\r\n\n{entry_header}\r\n \nd,milk,0,0,1,1,1")
    == "400 line 6: the contest has no such scene"
  expect entry_problem("\nscene,scene") == "400 line 2: this isn't valid CSV (duplicate_column)"
}

test "a file can have 50 columns, and no more" {
  (header, line) = (entry_header.trim() + ",".repeat(43), "b,milk,0,0,1,1,1" + ",".repeat(43))
  expect entry_problem("{header}\n{line}") == "accepted"
  expect entry_problem("{header},\n{line},") == "400 line 1: this isn't valid CSV (too_many_cells)"
}

// With few choices, lines tie, repeat and overlap. A note may have a stray quote.
type OneOfThree = Int where 0 <= it <= 2
type Note = plain | quoted | opens_quote | closes_quote

data Line {
  scene: OneOfThree,
  left: OneOfThree,
  confidence: OneOfThree,
  note: Note,
  ends_in_cr: Bool,
  is_blank: Bool,
}

fn Line.text(self, has_stray_quotes: Bool) -> Text {
  note = match @note {
    :opens_quote if has_stray_quotes => `"big`
    :closes_quote if has_stray_quotes => `12"`
    :quoted => `"a, b"`
    else => "x"
  }

  cells = "{["a", "b", "c"][@scene]},milk,{@left},0,{@left + 3},1,0.{@confidence},{note}"
  "{if @is_blank { "" } else { cells[..] }}{if @ends_in_cr { "\r" } else { "" }}"
}

// The public and the private score, or none if the entry is refused.
fn scores_of(lines: [Text]) -> (scoring.Score, scoring.Score)? {
  split = read_answers(item_header + "a,milk,0,0,3,1\nb,milk,0,0,3,1\nb,milk,2,0,5,1", bins())
  entry = read_entry("{entry_header.trim()},note\n{lines.join("\n")}", bins()) catch _ {
    return none
  }

  (scoring.score(split.public, entry, 0.5), scoring.score(split.private, entry, 0.5))
}

test "a file gets the same scores, or is refused, with its lines in any order" (
  drawn: List<Line>,
  has_stray_quotes: Bool,
  seed: u64,
) {
  lines = drawn.map(line => line.text(has_stray_quotes))
  var shuffled = copy lines, rng = random.new(seed)
  rng.shuffle(edit shuffled)
  expect scores_of(shuffled) == scores_of(lines)
  expect has_stray_quotes or scores_of(lines) is not none
}

test "a file that isn't an entry is refused" {
  expect entry_problem("") == "400 the first line has no column `scene`"
  expect entry_problem(item_header) == "400 the first line has no column `confidence`"
  expect entry_problem([255]) == "400 the file isn't UTF-8 text"
}

test "a scene can have 1,000 boxes, and no more" {
  full = entry_header + "a,milk,0,0,1,1,1\n".repeat(1_000)
  expect entry_problem(full + "b,milk,0,0,1,1,1") == "accepted"
  expect entry_problem(full + "a,milk,0,0,1,1,1")
    == "400 line 1002: a scene can have at most 1000 boxes"
}

test "any numbers are read or refused" (left: F64, right: F64, confidence: F64, rest: Text) {
  problem = entry_problem("{entry_header}a,milk,{left},0,{right},1,{confidence}\n{rest}")
  expect problem == "accepted" or problem.starts_with("400 line ")
}

test "answers are split by scene, and a scene with no lines is an empty bin" {
  split = read_answers(item_header + "b,milk,1,0,2,1\nc,milk,0,0,1,1\nb,milk,0,0,1,1", bins())
  near = Item { label: 0, box: Rect { left: 0, top: 0, right: 100, bottom: 100 } }
  far = Item { label: 0, box: Rect { left: 100, top: 0, right: 200, bottom: 100 } }
  expect split.public.scenes.keys() == [1] and split.public.scenes[1] == [near, far]
  expect split.private.scenes.keys() == [0, 2]
  expect split.private.scenes[0].is_empty() and split.private.scenes[2] == [near]
}

test "answers that couldn't be scored against are refused" {
  expect answers_problem("a,milk,0,0,1,1") == "400 the public scenes have no items"
  expect answers_problem("b,milk,0,0,1,1") == "400 the private scenes have no items"
  expect answers_problem("a,milk,0,0,1,1\na,milk,0,0,1,1.0")
    == "400 line 3: this item is listed twice"
}
