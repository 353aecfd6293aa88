// Reads the CSV files that hold answers and entries. A refusal names a line and a column, but never
// quotes the file, because refusals are logged.
//
// Each line is read by itself. If a quoted cell could run on, a stray quote would hide the lines
// after it, and the order of an entry's lines would then change its score.
import csv
import error
import ./boxes { Coordinate, MinOverlap, Rect }
import ./catalog { Catalog, number_of }
import ./halves { Halves, Listed }
import ./matching { Answers, Billionths, Confidence, Item, Prediction, SceneNumber }
import ./scoring

const max_lines = 500_000
const max_columns = 50

// Matching compares each prediction with each item in its scene, so this bounds its work.
const max_lines_per_scene = 1_000

const item_columns: List<Literal> = ["scene", "label", "left", "top", "right", "bottom"]
const entry_columns: List<Literal> = item_columns + ["confidence"]

type Pixels = Decimal(2)

// A file that has been cut after the line that names its columns.
data Sheet { header: Str, header_number: Size, body: Str }

data NumberedLine { number: Size, text: Str }

// One line's cells, and the names of their columns.
data Row { names: [Text], cells: List<Text> }

type BadLine =
  | not_csv(csv.ErrorKind)
  | missing_column(Literal)
  | unknown_name(Literal)
  | bad_number(column: Literal, low: Int, high: Int)
  | empty_box
  | full_scene
  | listed_twice

fn BadLine.refusal(self, line: Int) -> error.Error {
  error.bad_request(match self {
    :not_csv(kind) => "line {line}: this isn't valid CSV ({kind})"
    :missing_column(column) => "the first line has no column `{column}`"
    :unknown_name(column) => "line {line}: the contest has no such {column}"
    :bad_number(column, low, high) => "line {line}: {column} must be a number from {low} to {high}"
    :empty_box => "line {line}: left must be less than right, and top than bottom"
    :full_scene => "line {line}: a scene can have at most {max_lines_per_scene} boxes"
    :listed_twice => "line {line}: this item is listed twice"
  })
}

pub fn read_entry(file: [u8], catalog: Catalog) -> List<Prediction> {
  // There's one prediction for each line that isn't blank, and it depends on no other line.
  claim if succeeds {
    cut_header(file) returns sheet
      and column_names(sheet.header, entry_columns) returns names
      and result.map(prediction => some(prediction))
        == filled(sheet.body).map(line => prediction_on(line, names, catalog))
  }

  sheet = cut_header(file)
  names = column_names(sheet.header, entry_columns) catch e { fail e.refusal(sheet.header_number) }
  lines = filled_lines(sheet)
  var predictions = List<Prediction>(), lines_in = List.filled(catalog.scenes.size, 0)
  for at, line in lines {
    invariant predictions.size == at
    invariant every i in 0..at {
      prediction_on(lines[i].text, names, catalog) == predictions[i]
    }

    prediction = read_prediction(line.text, names, catalog) catch e { fail e.refusal(line.number) }
    count_line(edit lines_in[prediction.scene], line.number)
    predictions.push(prediction)
  }

  predictions
}

// Two files that have the same header, and the same lines below it in any order, get the same
// score.
pub proof fn line_order_is_ignored(
  file: [u8],
  reordered: [u8],
  catalog: Catalog,
  answers: Answers,
  least: MinOverlap,
) {
  require cut_header(file) returns a
    and cut_header(reordered) returns b
    and a.header == b.header
    and is_permutation(a.body.parts('\n'), b.body.parts('\n'))
  claim if read_entry(file, catalog) returns one and read_entry(reordered, catalog) returns other {
    scoring.score(answers, one, least) == scoring.score(answers, other, least)
  }

  if read_entry(file, catalog) returns one and read_entry(reordered, catalog) returns other {
    (a, b) = (cut_header(file), cut_header(reordered))
    names = column_names(a.header, entry_columns)
    permutation_map(filled(a.body), filled(b.body), line => prediction_on(line, names, catalog))
    unwrapped_permutation(one, other)
    scoring.order_is_ignored(answers, one, other, least)
  }
}

proof fn unwrapped_permutation(a: [Prediction], b: [Prediction]) {
  require is_permutation(a.map(it => some(it)), b.map(it => some(it)))
  claim is_permutation(a, b)

  prove every x: Prediction { a.count_of(x) == a.map(it => some(it)).count_of(some(x)) }
  prove every x: Prediction { b.count_of(x) == b.map(it => some(it)).count_of(some(x)) }
}

spec fn filled(body: [u8]) -> [List<u8>] { body.parts('\n').filter(line => line.trim().size > 0) }

// For the claims: what a line says when it's read alone, or none if it's refused.
fn prediction_on(line: [u8], names: [Text], catalog: Catalog) -> Prediction? {
  read_prediction(try line.utf8(), names, catalog) catch _ { return none }
}

pub fn read_answers(file: [u8], catalog: Catalog) -> Halves {
  claim if succeeds {
    identical(result, halves.split(read_listed(file, catalog), catalog))
  }

  answers = halves.split(read_listed(file, catalog), catalog)
  error.check(answers.public.item_count() > 0, "the public scenes have no items")
  error.check(answers.private.item_count() > 0, "the private scenes have no items")
  answers
}

fn read_listed(file: [u8], catalog: Catalog) -> List<Listed> {
  // There's one item for each line that isn't blank, and it depends on no other line.
  claim if succeeds {
    cut_header(file) returns sheet
      and column_names(sheet.header, item_columns) returns names
      and result.map(it => some(it))
        == filled(sheet.body).map(line => item_on(line, names, catalog))
  }

  sheet = cut_header(file)
  names = column_names(sheet.header, item_columns) catch e { fail e.refusal(sheet.header_number) }
  lines = filled_lines(sheet)
  var listed = List<Listed>(), lines_in = List.filled(catalog.scenes.size, 0)
  var seen = List.filled(catalog.scenes.size, Set<Item>())
  for at, line in lines {
    invariant listed.size == at
    invariant every i in 0..at { item_on(lines[i].text, names, catalog) == listed[i] }

    it = read_item(read_row(line.text, names), catalog) catch e { fail e.refusal(line.number) }
    count_line(edit lines_in[it.scene], line.number)

    // No prediction could tell the two apart, so the second could never be found.
    if seen[it.scene].has(it.item) { fail BadLine.listed_twice.refusal(line.number) }
    seen[it.scene].add(it.item)
    listed.push(it)
  }

  listed
}

fn item_on(line: [u8], names: [Text], catalog: Catalog) -> Listed? {
  read_item(read_row(try line.utf8(), names), catalog) catch _ { return none }
}

fn cut_header(file: [u8]) -> Sheet {
  // The header is the first line and the body is all the rest, unless there's something to skip.
  claim if succeeds and file.trim_start() == file and not file.starts_with("\u{feff}") {
    result.header == file.cut('\n').0 and result.body == (file.cut('\n').1 else [])
  }

  // All that's skipped is a byte-order mark, and then blank space.
  claim if succeeds {
    file.utf8() is some(whole)
      and whole.trim_prefix("\u{feff}").trim_start().cut('\n') is (first, rest)
      and result.header == first
      and result.body == (rest else "")
  }

  text =
    (file.utf8() else fail error.bad_request("the file isn't UTF-8 text")).trim_prefix("\u{feff}")
  from_header = text.trim_start()
  (header, body) = from_header.cut('\n')
  Sheet {
    header,
    header_number: text.count("\n") - from_header.count("\n") + 1,
    body: body else "",
  }
}

fn column_names(header: Str, needed: [Literal]) -> List<Text> {
  names = split_cells(header).map(name => Text(name.trim()))
  if needed.any(column => names.count(name => name == column) > 1) {
    fail BadLine.not_csv(:duplicate_column)
  }

  for column in needed {
    if not names.any(name => name == column) { fail BadLine.missing_column(column) }
  }

  names
}

fn filled_lines(sheet: Sheet) -> List<NumberedLine> {
  claim if succeeds { result.map(line => line.text.bytes) == filled(sheet.body) }

  var lines = List<NumberedLine>(), number = sheet.header_number
  for text in sheet.body.split('\n') {
    number += 1
    if text.trim().is_empty() { continue }
    if lines.size == max_lines {
      fail error.bad_request("a file can have at most {max_lines} boxes")
    }

    lines.push(NumberedLine { number, text })
  }

  lines
}

fn count_line(edit lines_in_scene: Int, number: Int) {
  lines_in_scene += 1
  if lines_in_scene > max_lines_per_scene { fail BadLine.full_scene.refusal(number) }
}

fn read_prediction(line: Str, names: [Text], catalog: Catalog) -> Prediction {
  row = read_row(line, names)
  Listed { scene, item } = read_item(row, catalog)
  Prediction { confidence: read_confidence(row), scene, label: item.label, box: item.box }
}

fn read_item(row: Row, catalog: Catalog) -> Listed {
  scene = read_name(row, "scene", catalog.scenes)
  Listed {
    scene,
    item: Item { label: read_name(row, "label", catalog.labels), box: read_box(row) },
  }
}

fn read_row(line: Str, names: [Text]) -> Row {
  cells = split_cells(line)
  if cells.size != names.size { fail BadLine.not_csv(:wrong_cell_count) }
  Row { names, cells }
}

fn split_cells(line: Str) -> List<Text> {
  strict = csv.repair(line.trim_suffix("\r"), ',', csv.Leniency { trim_around_quotes: true })
  var reader = csv.reader_with_blank_lines(strict, ',')
  reader.max_cells = max_columns
  _ = reader.next() catch e { fail BadLine.not_csv(e.kind) }
  reader.row
}

fn cell(row: Row, column: Literal) -> Str {
  at = row.names.find_where(name => name == column) else panic("the first line has been checked")
  row.cells[at].trim()
}

fn read_name(row: Row, column: Literal, names: [Text]) -> u16 {
  number_of(names, cell(row, column)) else fail BadLine.unknown_name(column)
}

fn read_box(row: Row) -> Rect {
  (left, top) = (read_coordinate(row, "left"), read_coordinate(row, "top"))
  (right, bottom) = (read_coordinate(row, "right"), read_coordinate(row, "bottom"))
  if left >= right or top >= bottom { fail BadLine.empty_box }

  Rect { left, top, right, bottom }
}

// Detectors print floats with many digits, so numbers are rounded and not refused.
fn read_coordinate(row: Row, column: Literal) -> Coordinate {
  pixels = read_number(row, column, -100_000, 100_000)
  (Pixels.from_float(pixels, :half_up) else panic("its range has been checked")).units
}

fn read_confidence(row: Row) -> Confidence {
  confidence = read_number(row, "confidence", 0, 1)
  (Billionths.from_float(confidence, :half_up) else panic("its range has been checked")).units
}

fn read_number(row: Row, column: Literal, low: Int, high: Int) -> F64 {
  if cell(row, column).to_float() is some(number) and F64(low) <= number <= F64(high) {
    return number
  }

  fail BadLine.bad_number(column, low, high)
}
