// Headings and names that are too long for their places.
import system { FakeDisk }
import extra/tui
import ../crosses { Row, cross_from, markers_at, readings, small_text }
import ../reader
import ./session { frame_after }

with Fs, Disk, FileInfo, FileControl = FakeDisk.new()

const long_trait = "Anthracnose crown rot response 2026 field trial"

// The screen's rows that begin with a word.
fn rows_starting(frame: tui.Frame, word: Str) -> List<Text> {
  frame.text().lines().filter(line => line.starts_with(" {word}")).map(line => copy line)
}

test "a heading that's too long shortens the trait's name, and keeps its value and its count" {
  name = long_trait + each("", " at the east farm second scoring in June")
  rows = List.filled_by(120, at => Row.at(at, "moderately resistant", readings("BBBB")))
    + List.filled_by(120, at => Row.at(120 + at, "susceptible", readings("AAAA")))
  shown = cross_from(markers_at([0, 10, 20, 30]), rows, traits: [name])
  headings = rows_starting(frame_after(shown, ""), "Anthracnose")
  expect headings[0]
    == " Anthracnose crown rot response 2026 field tri… moderately resistant  1-5 of 120"
  expect headings[1].contains(" susceptible  1-5 of 120")
}

table Letter | text: Str  | columns: Int {
  x          | "x"        | 1
  y          | "y"        | 1
  wide       | "白"       | 2
  accented   | "e\u{301}" | 1
}

type Letters = List<Letter> where 1 <= it.size <= 20
type Copies = Int where 1 <= it <= 6
type NarrowOrNot = Int where 8 <= it <= 100

fn spelled(letters: [Letter]) -> Text { letters.map(letter => copy letter.text).join("") }

// Whether `shown` is all of a text, or its start and then an ellipsis.
fn stands_for(shown: Str, whole: Str) -> Bool {
  shown == whole or (shown.strip_suffix("…") is some(start) and whole.starts_with(start))
}

test "at any width, a heading marks what it cuts, cuts the trait first, and never cuts its count" (
  trait_letters: Letters,
  value_letters: Letters,
  copies: [Copies; 2],
  columns: NarrowOrNot,
) {
  (name, value) =
    (spelled(trait_letters).repeat(copies[0]), spelled(value_letters).repeat(copies[1]))

  // With no readings there's no region, whose brackets would share the headings' rows.
  rows = "1,{value},-\n2,red,-\n3,pink,-\n4,-,-\n"
  lines = frame_after(reader.parse("id,{name},m\n,,1\n,,0\n{rows}"), "", (columns, 40))
    .text()
    .lines()
    .map(line => copy line)
  groups: [(Str, Text, Str)] = [
    ("1", value, "1-1 of 1"),
    ("2", "not {value}", "1-2 of 2"),
    ("4", "not scored", "1-1 of 1"),
  ]
  for (first, group, count) in groups {
    bar_row = lines.find_where(line => line.starts_with(" {first}   ·")) else panic("it has a bar")
    heading = lines[bar_row - 1]
    whole = " {name} {group}  {count}"
    if tui.display_width(whole) <= columns { expect heading == whole }

    (title, shown_count) = heading[1..].cut_text("  ")
    (shown_name, some(shown_group)) = title.cut(' ') else panic("no group in {heading}")
    expect shown_count == count or (shown_count is none and columns < 60)
    expect stands_for(shown_name, name) and stands_for(shown_group, group)
    if shown_group != group { expect tui.display_width(shown_name) == 1 }
    if shown_name != name { expect tui.display_width(heading) >= columns - 1 }
    if columns >= 60 {
      expect shown_group.starts_with("not ") == (first != "1")
      expect (shown_group == "not scored") == (first == "4")
    }
  }
}

test "long names that begin alike keep their ends beside the bars, and are whole elsewhere" {
  run_as_written()
  frame = frame_after(reader.parse(small_text().replace("\nS", "\nFL2026-cross12-00")), "w")
  labels = rows_starting(frame, "FL2026…").map(line => copy line.trim().cut(' ').0)
  expect labels.first_items(3) == ["FL2026…s12-002", "FL2026…s12-003", "FL2026…s12-001"]
  expect frame.text().contains("\n FL2026-cross12-002  m4 (30): read B")
  expect reader.parse_file(Fs.files["retest-1.csv"]).seedlings[0] == "FL2026-cross12-002"
}

// As many of the letters, from the first on, as fit.
fn fitting(letters: [Letter], columns: Int) -> List<Letter> {
  var kept = copy letters
  while kept.sum(letter => letter.columns) > columns { _ = kept.pop() }
  kept
}

test "a name of over 14 columns keeps what fits in its first 6 and its last 7" (letters: Letters) {
  label = if fitting(letters, 14) == letters {
    spelled(letters)
  } else {
    "{spelled(fitting(letters, 6))}…{spelled(fitting(letters.reversed(), 7).reversed())}"
  }

  screen = frame_after(reader.parse("id,m\n,1\n,0\n{spelled(letters)},A\n"), "").text()
  expect screen.contains("\n all seedlings  1-1 of 1\n {label}  ")
}
