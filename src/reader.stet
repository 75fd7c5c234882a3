// Reads a cross from a breeder's table.
//
// The table's first three rows give each column's name, chromosome and position. The first column
// names the seedlings, and any other column with no chromosome is a trait.
import csv
import unicode
import ./cross { Chromosome, Cross, Marker, Reading, Trait }

// A mistake in the table. Lines count from 1.
pub data Mistake { line: Size, message: Text }

// A column that holds a marker's readings.
data MarkerColumn { index: Size, marker: Marker }

// What the first three rows say. `markers` is keyed by the name of the chromosome.
data Heading { names: List<Text>, traits: List<Size>, markers: Map<Text, List<MarkerColumn>> }

// Another encoding is refused, since telling which it is would be a guess.
pub fn parse_file(contents: [u8]) -> Cross {
  if contents.find_invalid_utf8() is some(offset) {
    line = 1 + contents[..offset].count(byte => byte == '\n')
    fail Mistake { line, message: "this isn't UTF-8, so save the table as UTF-8" }
  }

  parse(contents.utf8() else panic("it has no invalid bytes"))
}

pub fn parse(text: Str) -> Cross {
  separator = separator_of(text)
  var rows = csv.reader(text, separator)
  heading = read_heading(edit rows)
  var cross = heading.empty_cross(), seen = Set<Text>()
  while next_seedling_row(edit rows, separator) {
    check_width(rows, heading.names.size)
    name = unicode.trim(rows.row[0])
    if name.is_empty() { fail mistake(rows, "the seedling has no name") }
    if seen.has(name) { fail mistake(rows, "seedling {name} is listed twice") }
    seen.add(name)
    add_seedling(edit cross, name, heading, rows)
  }

  if cross.seedlings.is_empty() { fail mistake(rows, "the table has no seedlings") }
  cross
}

// A tab comes last, since it can also be a space around another separator.
const separators: [csv.Separator] = [',', ';', '|', '\t']

// The library's guess can be misled by a short row, or by names that hold other separators. So it's
// only used if no separator splits the heading.
fn separator_of(text: Str) -> csv.Separator {
  separators.filter(each => heading_fit(text, each) > 0).max_by(each => heading_fit(text, each))
    else csv.guess_separator(text)
}

// Counts the signs that a separator is the table's own. There are five in a good heading: each of
// its three rows is split, and each of the last two begins with an empty cell. A heading with a
// mistake still has most of them, so the mistake can be found.
fn heading_fit(text: Str, separator: csv.Separator) -> Int {
  var rows = csv.reader(text, separator), signs = 0
  for at in 0..3 {
    is_map_row = at > 0

    // The wrong separator makes good quotes look misplaced, so a row that can't be read only ends
    // the count. If this separator is chosen anyway, `parse` meets the same mistake and reports it.
    is_found = next_row_where(edit rows, row => is_map_row or is_filled(row)) catch _ { false }
    if not is_found { break }

    is_split = rows.row.size > 1
    if is_split { signs += 1 }
    if is_split and is_map_row and is_empty(rows.row[0]) { signs += 1 }
  }

  signs
}

fn mistake(rows: csv.Reader, message: Str) -> Mistake { Mistake { line: rows.line, message } }

fn next_row(edit rows: csv.Reader) -> Bool {
  rows.next() catch e { fail Mistake { line: e.line, message: "{e.kind.message()}" } }
}

fn is_empty(cell: Str) -> Bool { unicode.trim(cell).is_empty() }
fn is_filled(row: [Text]) -> Bool { not row.all(cell => is_empty(cell)) }

// Passes over the other rows, such as the empty ones that spreadsheets often begin or end with.
fn next_row_where(edit rows: csv.Reader, is_wanted: fn([Text]) -> Bool) -> Bool {
  while next_row(edit rows) {
    if is_wanted(rows.row) { return true }
  }

  false
}

// Every seedling's line has to become one seedling, or be refused. Stray quotes could lose one,
// since two ditto marks look just like the quotes around a cell, which swallows all between them.
// So a seedling's row has to keep to one line, and what has been swallowed is never skipped.
fn next_seedling_row(edit rows: csv.Reader, separator: csv.Separator) -> Bool {
  is_found = next_row_where(edit rows, row => may_be_seedling(row, separator)) catch e {
    // The reader only gets past the row's first line inside a quoted cell.
    fail if e.line > rows.line { line_break_in(rows) } else { e }
  }

  if is_found and has_line_break(rows.row) { fail line_break_in(rows) }
  is_found
}

// Ditto marks with only tabs between them swallow the tabs, and then look like empty cells.
fn may_be_seedling(row: [Text], separator: csv.Separator) -> Bool {
  is_filled(row) or row.any(cell => cell.has(separator))
}

fn has_line_break(row: [Text]) -> Bool {
  row.any(cell => cell.bytes.any(byte => byte is '\n' | '\r'))
}

fn line_break_in(rows: csv.Reader) -> Mistake {
  mistake(rows, "a cell has a line break, so check for a stray quote or a ditto mark (\")")
}

fn check_width(rows: csv.Reader, width: Size) {
  if rows.row.size != width {
    fail mistake(rows, "expected {width} cells, as in the first row, but found {rows.row.size}")
  }
}

// Reads the row of chromosomes or of positions. An empty one isn't skipped, since that would take
// the next row for it.
fn read_map_row(edit rows: csv.Reader, width: Size, what: Str) -> List<Text> {
  if not next_row(edit rows) or not is_empty(rows.row[0]) {
    fail mistake(rows, "expected a row of {what}, with its first cell empty")
  }

  check_width(rows, width)
  rows.row.map(cell => copy unicode.trim(cell))
}

fn read_heading(edit rows: csv.Reader) -> Heading {
  if not next_row_where(edit rows, is_filled) { fail mistake(rows, "the table is empty") }
  names: List<Text> = rows.row.map(cell => copy unicode.trim(cell))
  var seen = Set<Text>()
  for index in 1..names.size {
    name = names[index]
    if name.is_empty() { fail mistake(rows, "column {index + 1} has no name") }
    if seen.has(name) { fail mistake(rows, "two columns are named {name}") }
    seen.add(name)
  }

  chromosomes = read_map_row(edit rows, names.size, "chromosomes")
  if chromosomes.all(name => name.is_empty()) {
    fail mistake(rows, "the row of chromosomes is empty, so the table has no markers")
  }

  positions = read_map_row(edit rows, names.size, "positions")
  var traits = List<Size>(), markers = Map<Text, List<MarkerColumn>>()
  for index in 1..names.size {
    (name, chromosome, recorded_position) = (names[index], chromosomes[index], positions[index])
    if chromosome.is_empty() {
      if not recorded_position.is_empty() {
        fail mistake(rows, "{name} has a position but no chromosome")
      }

      traits.push(index)
      continue
    }

    position = parse_position(recorded_position) else fail mistake(
      rows,
      "the position of {name} is \"{recorded_position}\", but has to be a number from 0 up",
    )
    marker = Marker { name, position, recorded_position }
    markers.get_or_insert(chromosome, []).push(MarkerColumn { index, marker })
  }

  for _, edit columns in markers { columns.sort_by(column => column.marker.position) }
  Heading { names, traits, markers }
}

fn parse_position(cell: Str) -> F64? {
  position = try cell.to_float()
  if 0.0 <= position <= F64.max_value() { position } else { none }
}

const missing_spellings = ["", "-", "?", "NA", "N/A", "#N/A"]

fn is_missing(cell: Str) -> Bool {
  missing_spellings.any(spelling => cell.equals_no_case_ascii(spelling))
}

fn Heading.empty_cross(self) -> Cross {
  Cross {
    seedling_heading: @names[0],
    seedlings: [],
    traits: @traits.map(index => Trait { name: @names[index], scores: [] }),
    chromosomes: @markers.map((name, columns) => {
      Chromosome { name, markers: columns.map(column => column.marker), readings: [] }
    }),
  }
}

fn add_seedling(edit cross: Cross, name: Str, heading: Heading, rows: csv.Reader) {
  cross.seedlings.push(name)
  for at, index in heading.traits {
    cell = unicode.trim(rows.row[index])
    cross.traits[at].scores.push(if is_missing(cell) { none } else { cell })
  }

  for edit chromosome in cross.chromosomes {
    columns = heading.markers.get(chromosome.name) else panic("it came from this heading")
    chromosome.readings.push(columns.map(column => read_reading(rows, column)))
  }
}

fn read_reading(rows: csv.Reader, column: MarkerColumn) -> Reading {
  match unicode.trim(rows.row[column.index]) {
    "A" => :a
    "B" => :b
    cell if is_missing(cell) => none
    cell => fail mistake(
      rows,
      "the reading at {column.marker.name} is \"{cell}\", but has to be A, B or -",
    )
  }
}
