// Reads the CSV files that hold answers and entries. A refusal names a line and a column, but never
// quotes the file, because refusals are logged.
import csv
import error
import server/http
import ./boxes { Coordinate, Rect }
import ./catalog { Catalog, number_of }
import ./matching { Answers, Confidence, Item, Prediction, SceneNumber }

// The limits for a route that takes one of these files.
pub const route_options = http.Options { max_body: 64 << 20, cpu: 60s, time_limit: 5m }

const max_lines = 500_000
const max_columns = 50

// Matching compares each prediction with each item in its scene, so this bounds its work.
const max_lines_per_scene = 1_000

const item_columns: List<Literal> = ["scene", "label", "left", "top", "right", "bottom"]

type Pixels = Decimal(2)
type Billionths = Decimal(9)

pub data SplitAnswers { public: Frozen<Answers>, private: Frozen<Answers> }

pub fn read_entry(file: [u8], catalog: Catalog) -> List<Prediction> {
  var predictions = List<Prediction>()
  each_line(file, catalog, item_columns + ["confidence"], (row, scene, item) => {
    confidence = read_confidence(row)
    predictions.push(Prediction { confidence, scene, label: item.label, box: item.box })
  })

  predictions
}

// Each scene's items are sorted, so the order of the answers' lines can't affect a score either.
pub fn read_answers(file: [u8], catalog: Catalog) -> SplitAnswers {
  var by_scene = List.filled(catalog.scenes.size, Set<Item>())
  each_line(file, catalog, item_columns, (row, scene, item) => {
    // No prediction could tell the two apart, so the second could never be found.
    error.check(not by_scene[scene].has(item), "line {row.line}: this item is listed twice")
    by_scene[scene].add(item)
  })

  var public = Answers { scenes: Map() }, private = Answers { scenes: Map() }
  for scene, items in by_scene {
    edit side = if catalog.public_scenes.has(u16(scene)) { public } else { private }
    side.scenes[u16(scene)] = items.keys().sorted()
  }

  error.check(public.item_count() > 0, "the public scenes have no items")
  error.check(private.item_count() > 0, "the private scenes have no items")
  SplitAnswers { public: Frozen.of(public), private: Frozen.of(private) }
}

fn each_line(
  file: [u8],
  catalog: Catalog,
  columns: [Literal],
  visit: fn(csv.Reader, SceneNumber, Item) fails error.Error,
) {
  text = file.utf8() else fail error.bad_request("the file isn't UTF-8 text")
  var row = csv.named_reader(text, ',', max_columns) catch e { fail not_csv(e) }
  for column in columns {
    error.check(row.names.any(name => name == column), "the first line has no column `{column}`")
  }

  var line_count = 0, lines_in = List.filled(catalog.scenes.size, 0)
  while row.next() catch e { fail not_csv(e) } {
    scene = read_name(row, "scene", catalog.scenes)
    line_count += 1
    lines_in[scene] += 1
    error.check(line_count <= max_lines, "a file can have at most {max_lines} boxes")
    if lines_in[scene] > max_lines_per_scene {
      fail error.bad_request(
        "line {row.line}: a scene can have at most {max_lines_per_scene} boxes"
      )
    }

    visit(row, scene, Item { label: read_name(row, "label", catalog.labels), box: read_box(row) })
  }
}

fn not_csv(problem: csv.ParseError) -> error.Error {
  error.bad_request("line {problem.line}: this isn't valid CSV ({problem.kind})")
}

fn cell(row: csv.Reader, column: Literal) -> Str {
  (row.get(column) else panic("the first line has been checked")).trim()
}

fn read_name(row: csv.Reader, column: Literal, names: [Text]) -> u16 {
  number_of(names, cell(row, column))
    else fail error.bad_request("line {row.line}: the contest has no such {column}")
}

fn read_box(row: csv.Reader) -> Rect {
  (left, top) = (read_coordinate(row, "left"), read_coordinate(row, "top"))
  (right, bottom) = (read_coordinate(row, "right"), read_coordinate(row, "bottom"))
  if left >= right or top >= bottom {
    fail error.bad_request("line {row.line}: left must be less than right, and top than bottom")
  }

  Rect { left, top, right, bottom }
}

// Detectors print floats with many digits, so numbers are rounded and not refused.
fn read_coordinate(row: csv.Reader, column: Literal) -> Coordinate {
  pixels = read_number(row, column, -100_000, 100_000)
  (Pixels.from_float(pixels, :half_up) else panic("its range has been checked")).units
}

fn read_confidence(row: csv.Reader) -> Confidence {
  confidence = read_number(row, "confidence", 0, 1)
  (Billionths.from_float(confidence, :half_up) else panic("its range has been checked")).units
}

fn read_number(row: csv.Reader, column: Literal, low: Int, high: Int) -> F64 {
  if cell(row, column).to_float() is some(number) and F64(low) <= number <= F64(high) {
    return number
  }

  fail error.bad_request("line {row.line}: {column} must be a number from {low} to {high}")
}
