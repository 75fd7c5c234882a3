import ./crosses { readings, small_text }
import ./helpers { Missing }

const heading = "id,fruit,m1,m2\n,,1,1\n,,0,5\n"

const no_chromosomes = "the row of chromosomes is empty, so the table has no markers"

fn complaint(text: Str) -> Text {
  _ = parse(text) catch e { return "{e.line}: {e.message}" }
  "accepted"
}

test "the small example is read" {
  small = parse(small_text())
  expect small.seedlings == ["S1", "S2", "S3", "S4", "S5", "S6", "S7"]
  expect small.traits[0].name == "fruit"
  expect small.traits[0].scores[3] == "red" and small.traits[0].scores[6] is none
  expect small.chromosomes[0].readings[2] == readings("BBBB-AAA")
}

test "markers are put in order, with their readings, and ties keep the table's order" {
  read = parse("id,p,q,fruit,r,s\n,2,1,,2,2\n,9.50,0,,3,3\nS1,A,A,red,B,-\n")
  expect read.chromosomes.map(chromosome => chromosome.name) == ["2", "1"]
  second = read.chromosomes[0]
  expect second.markers.map(marker => marker.name) == ["r", "s", "p"]
  expect second.markers[2] == Marker { name: "p", position: 9.5, recorded_position: "9.50" }
  expect second.readings == [readings("B-A")]
}

test "a spreadsheet's export is read" {
  separator = each(",", ";", "\t", "|")
  text = "\u{feff}id,m1,m2,m3\r\n,1,1,1\r\n,0,1,2\r\n\"S 1\", A ,NA,\r\n,,,\r\n"
  read = parse(text.replace(",", separator))
  expect read.seedlings == ["S 1"] and read.chromosomes[0].readings == [readings("A--")]
}

test "a row of empty cells is ignored above the heading, and refused inside it" {
  expect complaint(",,,\n{heading}S1,red,A,B\n") == "accepted"
  expect complaint("id,m1\n,\n,1\n,0\nS1,A\n") == "2: {no_chromosomes}"
  expect complaint("id,m1\n,1\n,\n,0\nS1,A\n")
    == `3: the position of m1 is "", but has to be a number from 0 up`
}

test complaint {
  ""                                   => "1: the table is empty"
  ";;\n"                               => "1: the table is empty"
  "id,m1\nS1,A\n"                      => "2: expected a row of chromosomes, with its first cell empty"
  "id,m1\n,1\nS1,A\n"                  => "3: expected a row of positions, with its first cell empty"
  "id,m1\n,1,1\n"                      => "2: expected 2 cells, as in the first row, but found 3"
  "id,,m1\n"                           => "1: column 2 has no name"
  "id,m1,m1\n"                         => "1: two columns are named m1"
  "id,m1\n,\n,4\n"                     => "2: {no_chromosomes}"
  "id,m1,m2\n,,1\n,4,5\n"              => "3: m1 has a position but no chromosome"
  "id,fruit\n,\n,\nS1,red\n"           => "2: {no_chromosomes}"
  heading                              => "3: the table has no seedlings"
  heading + "S1,red,A\n"               => "4: expected 4 cells, as in the first row, but found 3"
  heading + ",red,A,B\n"               => "4: the seedling has no name"
  heading + "S1,red,A,B\nS1,red,A,B\n" => "5: seedling S1 is listed twice"
  heading + "S1,red,A,H\n"             => `4: the reading at m2 is "H", but has to be A, B or -`
  heading + "S1,\"red,A,B\n"           => "4: a quote isn't closed"
}

test "a position has to be a finite number that isn't negative" {
  cell = each("", "x", "-1", "NaN", "inf", "1e999")
  expect complaint("id,m1\n,1\n,{cell}\nS1,A\n")
    == "3: the position of m1 is \"{cell}\", but has to be a number from 0 up"
}

// Generated tables. A column has a cell for each of four seedlings, and a table uses the first few.
type Home = x | y | z
type Count = Int where 1 <= it <= 4

table Score      | text: Str {
  white          | "white"
  capital_white  | "White"
  two_words      | "pale red"
  like_a_reading | "A"
  the_word_none  | "none"
  starts_like_na | "navy"
  unsure         | "red?"
  negative       | "-1"
}

// These don't sort as their texts do, and some are one position written in two ways.
table Place  | written: Str | value: F64 {
  zero       | "0"          | 0.0
  minus_zero | "-0.0"       | 0.0
  two        | "2"          | 2.0
  also_two   | "2.00"       | 2.0
  nine       | "9.5"        | 9.5
  ten        | "10"         | 10.0
}

type Column = scores([Score?; 4]) | marker(Home, Place, [Reading; 4])
type Columns = List<Column> where it.size <= 9

table Separator | text: Str {
  comma         | ","
  semicolon     | ";"
  tab           | "\t"
  bar           | "|"
}

table Wrapping   | before: Str | after: Str {
  bare           | ""          | ""
  spaced         | " "         | "  "
  unicode_spaced | "\u{3000}"  | " \u{a0}"
  quoted         | "\""        | "\""
}

// How a table is written. A row of empty cells may come before the heading, or before any seedling.
data Dialect {
  separator: Separator,
  missing: Missing,
  wrapping: Wrapping,
  uses_crlf: Bool,
  starts_with_empty_row: Bool,
  empty_row_before: [Bool; 4],
}

// Neither the seedlings' names nor the columns' are in order.
const seedling_names = ["S9", "S10", "R 2", "S1"]

fn column_name(at: Int) -> Text { "c{at * 7 % 10}" }

fn cells_of(columns: [Column], count: Count, missing: Missing) -> List<List<Text>> {
  var rows: List<List<Text>> = [["id"], [""], [""]]
  for name in seedling_names[..count] { rows.push([name]) }
  for at, column in columns {
    cells: List<Text> = match column {
      :scores(scores) =>
        [column_name(at), "", ""] + scores.map(score => copy (score?.text else missing.text()))
      :marker(home, place, recorded) => [column_name(at), home.name, place.written]
        + recorded.map(reading => copy (reading?.letter else missing.text()))
    }

    for row in 0..rows.size { rows[row].push(cells[row]) }
  }

  rows
}

fn Dialect.line_of(self, cells: [Text]) -> Text {
  cells.map(cell => "{@wrapping.before}{cell}{@wrapping.after}").join(@separator.text)
}

// Returns the text, and the line that each row is on.
fn written(rows: [List<Text>], dialect: Dialect) -> (Text, List<Int>) {
  var lines = List<Text>(), numbers = List<Int>()
  for at, row in rows {
    if (at == 0 and dialect.starts_with_empty_row) or dialect.empty_row_before.get(at - 3) == true {
      lines.push(dialect.line_of(rows[0].map(_ => Text())))
    }

    lines.push(dialect.line_of(row))
    numbers.push(lines.size)
  }

  (lines.join(if dialect.uses_crlf { "\r\n" } else { "\n" }), numbers)
}

// The model takes the positions in order, and picks out the columns at each, so it doesn't sort.
fn expected_chromosome(columns: [Column], count: Count, home: Home) -> Chromosome {
  var markers = List<Marker>(), rows = List.filled(count, List<Reading>())
  for position in [0.0, 2.0, 9.5, 10.0] {
    for at, column in columns {
      :marker(its_home, place, recorded) = column else continue
      if its_home != home or place.value != position { continue }
      markers.push(Marker { name: column_name(at), position, recorded_position: place.written })
      for seedling in 0..count { rows[seedling].push(recorded[seedling]) }
    }
  }

  Chromosome { name: home.name, markers, readings: rows }
}

fn expected_cross(columns: [Column], count: Count) -> Cross {
  var traits = List<Trait>(), homes = List<Home>()
  for at, column in columns {
    match column {
      :scores(scores) => traits.push(Trait {
        name: column_name(at),
        scores: scores[..count].map(score => score.map(known => copy known.text)),
      })
      :marker(home, _, _) => homes.push_unique(home)
    }
  }

  Cross {
    seedling_heading: "id",
    seedlings: seedling_names[..count].map(name => copy name),
    traits,
    chromosomes: homes.map(home => expected_chromosome(columns, count, home)),
  }
}

test "each reading and score stays with its own seedling and column, however they're mixed" (
  columns: Columns,
  count: Count,
  dialect: Dialect,
) {
  (text, _) = written(cells_of(columns, count, dialect.missing), dialect)
  if columns.any(column => column is :marker(_, _, _)) {
    expect parse(text) == expected_cross(columns, count)
  } else {
    expect complaint(text) != "accepted"
  }
}

type Slip =
  | bad_reading
  | bad_position
  | no_chromosome
  | repeated_column
  | repeated_seedling
  | lost_cell
  | extra_cell

test "one slip anywhere in a table is refused, with its place" (
  before: Columns,
  after: Columns,
  count: Count,
  seedling: Count,
  dialect: Dialect,
) {
  columns = before.first_items(4)
    + [Column.marker(:y, :two, [none; 4])]
    + after.first_items(4)
    + [Column.marker(:x, :ten, [none; 4])]
  var rows = cells_of(columns, count, dialect.missing)
  (row, column) = (2 + min(seedling, count), 1 + min(before.size, 4))
  (name, width) = (column_name(column - 1), columns.size + 1)
  (at, message) = match each(Slip.all) {
    :bad_reading => {
      rows[row][column] = each("H", "a", "AB")
      (row, "the reading at {name} is \"{rows[row][column]}\", but has to be A, B or -")
    }
    :bad_position => {
      rows[2][column] = "2 cM"
      (2, "the position of {name} is \"2 cM\", but has to be a number from 0 up")
    }
    :no_chromosome => {
      rows[1][column] = ""
      (2, "{name} has a position but no chromosome")
    }
    :repeated_column => {
      rows[0][width - 1] = name
      (0, "two columns are named {name}")
    }
    :repeated_seedling => {
      if row == 3 { return }
      rows[row][0] = "S9"
      (row, "seedling S9 is listed twice")
    }
    :lost_cell => {
      rows[row].remove(column)
      (row, "expected {width} cells, as in the first row, but found {width - 1}")
    }
    :extra_cell => {
      rows[row].insert(column, "A")
      (row, "expected {width} cells, as in the first row, but found {width + 1}")
    }
  }

  (text, lines) = written(rows, dialect)
  expect complaint(text) == "{lines[at]}: {message}"
}

test "a no-break space around a cell is ignored like any other" {
  read = parse("id,fruit,m1,m2\n,,1,1\u{a0}\n,,0,5\nS1,white\u{a0},A,B\nS2,\u{a0},A,B\n")
  expect read.traits[0].scores == [some("white"), none]
  expect read.chromosomes.size == 1
}

test "H isn't a missing reading" {
  expect complaint(small_text().replace("B,-,A", "B,H,A"))
    == `6: the reading at m5 is "H", but has to be A, B or -`
}

test "a table with commas is read, though its names hold other separators" {
  homes = ",'1\t\n1'".repeat(4)
  text = "'','99','00','11','2\t2','33'\n'',''{homes}\n,,0,1.50,2,3\n'00','NA','?','?','?','?'\n"
  read = parse(text.replace("'", "\""))
  expect read.chromosomes[0].name == "1\t\n1" and read.chromosomes[0].markers[2].name == "2\t2"
}

const line_break = "a cell has a line break, so check for a stray quote or a ditto mark (\")"

test "two ditto marks aren't read as one cell" {
  dittoed = small_text().replace("S2,white", "S2,\"").replace("S3,white", "S3,\"")
  expect complaint(dittoed) == "5: {line_break}"
}

test "a line break in a seedling's row is refused at the line where that row begins" {
  (before, after) = each(("S5", "\"S\n5\""), ("S5", "\"S5\r\n\""), ("S5,red", "S5,\"r\red\""))
  expect complaint(small_text().replace(before, after)) == "8: {line_break}"
}

test "a ditto mark is blamed, and not the quoted cell further down that seems to close it" {
  dittoed = small_text().replace("S2,white", "S2,\"").replace("S6", "\"S6\"")
  expect complaint(dittoed) == "5: {line_break}"
}

test "a line of ditto marks between tabs isn't taken for an empty row" {
  top = "{heading}S1,red,A,B\n".replace(",", "\t")
  expect complaint(top + "\"\t\"\t\"\t\"\n")
    == "5: expected 4 cells, as in the first row, but found 2"
  expect complaint(top + "\"\t\t\t\n".repeat(2)) == "5: {line_break}"
}

test "a seedling's cells may be quoted, and a heading may have a line break" {
  read = parse(
    small_text()
      .replace("S1", `"S1, ""big"""`)
      .replace("S2,white", `S2,"white"`)
      .replace("fruit", "\"fr\nuit\"")
  )
  small = parse(small_text())
  expect read.seedlings[0] == `S1, "big"` and read.seedlings[1..] == small.seedlings[1..]
  expect read.traits == [Trait { ..small.traits[0], name: "fr\nuit" }]
  expect read.chromosomes == small.chromosomes
}

table Stray   | before: Str | after: Str | keeps_cell: Bool {
  ditto       | "\""        | ""         | false
  opening     | "\""        | ""         | true
  closing     | ""          | "\""       | true
  both_quotes | "\""        | "\""       | true
}

type SeedlingIndex = Int where 0 <= it < 4
type CellIndex = Int where 0 <= it < 4
type Strays = List<(SeedlingIndex, CellIndex, Stray)> where it.size <= 4

// The model reads each line in a table of its own, where no other line can run into it.
test "wherever quotes are typed, each line is one seedling, or the first bad line is refused" (
  strays: Strays,
  recorded: [[Reading; 2]; 4],
  separator: Separator,
  uses_crlf: Bool,
) {
  var rows = List.filled_by(4, at => {
    ["S{at}", "red"] + recorded[at].map(reading => copy (reading?.letter else "-"))
  })

  for (seedling, column, stray) in strays {
    edit cell = rows[seedling][column]
    cell = "{stray.before}{if stray.keeps_cell { cell[..] } else { "" }}{stray.after}"
  }

  top = heading.replace(",", separator.text)
  lines = rows.map(row => row.join(separator.text) + if uses_crlf { "\r\n" } else { "\n" })
  whole = top + lines.join("")
  var alone = List<Cross>()
  for at, line in lines {
    read = parse(top + line) catch _ { return expect_refused_at(whole, 4 + at) }
    if alone.any(earlier => earlier.seedlings == read.seedlings) {
      return expect_refused_at(whole, 4 + at)
    }

    alone.push(read)
  }

  together = parse(whole)
  expect together.seedlings == alone.flat_map(one => one.seedlings)
  expect together.traits[0].scores == alone.flat_map(one => one.traits[0].scores)
  expect together.chromosomes[0].readings == alone.flat_map(one => one.chromosomes[0].readings)
}

fn expect_refused_at(text: Str, line: Int) { expect complaint(text).cut(':').0 == "{line}" }

fn with_line(text: Str, number: Int, line: Str) -> Text {
  var lines = text.lines().map(each => copy each)
  lines.insert(number - 1, line)
  lines.join("\n")
}

test "a line of one space doesn't hide that a table is separated by bars" {
  barred = small_text().replace(",", "|")
  expect complaint(with_line(barred, 1, " ")) == "accepted"
  expect parse(with_line(barred, 1, " ")) == parse(small_text())

  smiths = barred.replace("\nS", "\nSmith, ")
  expect parse(with_line(smiths, 4, " "))
    == parse(small_text().replace(",", ";").replace("\nS", "\nSmith, "))
}

test "a stray word in a table separated by bars is blamed, though its names have commas" {
  smiths = small_text().replace(",", "|").replace("\nS", "\nSmith, ")
  expect complaint(with_line(smiths, 4, "note"))
    == "4: expected 10 cells, as in the first row, but found 1"
}

test "a row of empty cells inside the heading is blamed, and not the row after it" {
  line = each(2, 3)
  expect_refused_at(with_line(small_text(), line, ",,,,,,,,,"), line)
}

table Decoy  | text: Str {
  no_decoy   | ""
  commas     | ", x, x"
  semicolons | ";x;x;x;x;x;x"
  tabs       | "\tx\tx"
  bars       | "|x|x|x|x|x|x"
}

// A line that's put into a table. A blank one may be ignored, and no other can be.
table Extra   | cells: [Str]     | is_blank: Bool {
  one_space   | [" "]            | true
  empty_cells | ["", "", "", ""] | true
  few_empty   | ["", ""]         | true
  stray_word  | ["note"]         | false
  stray_words | ["a", "note"]    | false
}

// The row that an extra line goes before, or 7 for the end.
type RowIndex = Int where 0 <= it <= 7

test "whatever the separator and the names hold, a good table opens and a bad line is blamed" (
  separator: Separator,
  decoys: [Decoy; 4],
  extra: Extra,
  at: RowIndex,
  starts_with_space: Bool,
) {
  [column, home, name, score] =
    decoys.map(decoy => copy decoy.text.replace(separator.text, "_")) else panic("there are four")
  var rows: List<List<Text>> = [
    ["id", "fruit", "m1{column}", "m2{column}"],
    ["", "", "1{home}", "1{home}"],
    ["", "", "0", "5"],
  ] + List.filled_by(4, number => ["S{number}{name}", "red{score}", "A", "B"])
  plain = parse(rows.map(row => row.map(cell => "\"{cell}\"").join(",")).join("\n"))

  rows.insert(at, extra.cells.map(cell => copy cell))
  if starts_with_space { rows.insert(0, [" "]) }
  text = rows.map(row => row.join(separator.text)).join("\n")
  if extra.is_blank and at is not 1 | 2 {
    expect parse(text) == plain
  } else {
    // Words above the table are taken for the columns' names, so the mistake shows a line later.
    expect_refused_at(text, max(at, 1) + 1 + Int(starts_with_space))
  }
}
