import file_details
import system { FakeDisk }
import tasks
import ./app { App }
import ./cross { Reading }
import ./crosses { cross_of, doubtful_cross, small_cross, small_text, tied_cross }
import ./outer { Slack }
import ./painting { usual_penalties }
import ./reader

with Fs, Disk, FileInfo, FileControl = FakeDisk.new()

fn sheet_of(shown: Cross, slack: Slack) -> Text {
  text(
    App.new(shown, usual_penalties, slack).analysis.sheet_rows()
      else panic("there's nothing to retest")
  )
}

test "the sheet has the seedlings to retest, and the markers between the outer brackets" {
  expect sheet_of(small_cross(), 1) == """
    seedling,fruit,why,m2,m3,m4,m5,m6,m7
    ,,,1,1,1,1,1,1
    ,,,10,20,30,40,50,60
    S2,white,edge,A,A,B,B,B,B
    S3,white,edge,B,B,B,-,A,A
    S5,red,uncertain,B,A,A,A,A,A
    S6,red,uncertain,A,A,A,A,A,B
    S7,-,unscored,A,-,-,B,B,B

    """
}

test "a reading that's judged an error is there as it was recorded" {
  expect sheet_of(doubtful_cross(), 0).lines()[3..]
    == ["S2,white,edge,A,B,B,B", "S3,white,misfit,A,A,B,A", "S8,red,uncertain,-,-,A,B"]
}

test "the readings at a marker that's aside are there as they were recorded" {
  var app = App.new(small_cross(), usual_penalties, 0)
  app.pan(80, -1)
  app.toggle_aside()
  expect text(app.analysis.sheet_rows() else panic("there are four to retest")) == """
    seedling,fruit,why,m2,m3,m4,m5,m6
    ,,,1,1,1,1,1
    ,,,10,20,30,40,50
    S2,white,edge,A,A,B,B,B
    S3,white,edge,B,B,B,-,A
    S5,red,edge,B,A,A,A,A
    S7,-,unscored,A,-,-,B,B

    """
}

test "the reasons come from all of the regions that tie, whichever is chosen" {
  var app = App.new(tied_cross(), usual_penalties, 0)
  if each(false, true) { app.go_to_region() }
  all = app.analysis.sheet_rows() else panic("there are six to retest")
  expect all[3..].map(row => copy row[2]) == ["edge", "edge", "edge", "edge", "edge", "misfit"]
}

test "there's no sheet if there's nothing to retest" {
  shown = cross_of(each([("white", "BBB"), ("red", "AAA")], [("white", "AB"), ("red", "BA")]))
  expect App.new(shown, usual_penalties).analysis.sheet_rows() is none
}

test "the sheet is for the open chromosome and the chosen trait, with its markers in order" {
  var app = App.new(
    reader.parse(
      "id,p,fruit,r,size,q\n,1,,2,,2\n,0,,9.50,,3\nS1,A,red,A,big,n/a\nS2,B,white,A,NA,B\n"
    ),
    usual_penalties,
  )
  app.next_trait()
  app.step_chromosome(1)
  expect text(app.analysis.sheet_rows() else panic("S2 is to retest"))
    == "id,size,why,q,r\n,,,2,2\n,,,3,9.50\nS2,-,unscored,B,A\n"
}

test "the column of reasons is named for none of the sheet's other columns" {
  (before, after, heading) = each(
    ("fruit", "why", "why2"),
    ("seedling,fruit", "why,why2", "why3"),
    ("m3,m4", "why2,why", "why3"),
    ("m3", "why2", "why"),
    ("m1", "why", "why"),  // This marker isn't on the sheet.
  )
  written = reader.parse(sheet_of(reader.parse(small_text().replace(before, after)), 1))
  expect written.traits[1].name == heading
}

// What could confuse the reader, or its guess at the separator.
table Piece       | text: Str {
  letter          | "x"
  digit           | "7"
  comma           | ","
  semicolon       | ";"
  semicolons      | ";x;x;x;x;x;x;x"
  tab             | "\t"
  bar             | "|"
  quote           | "\""
  newline         | "\n"
  carriage_return | "\r"
  byte_order_mark | "\u{feff}"
  formula         | "=1"
  why             | "why"
}

type Word = List<Piece> where it.size <= 3

fn spelled(word: Word) -> Text { word.map(piece => copy piece.text).join("") }

// No two have the same number, and none is blank or has spaces around it.
fn numbered(word: Word, number: Int) -> Text { "{number}{spelled(word)}{number}" }

// A table can't have a line break in a seedling's row.
fn on_one_line(word: Word) -> Word {
  word.filter(piece => piece is not :newline | :carriage_return)
}

data Seedling { name: Word, score: Word?, recorded: [Reading; 4] }
type Seedlings = List<Seedling> where 1 <= it.size <= 6

fn quoted_line(cells: [Text]) -> Text {
  "{cells.map(cell => "\"{cell.replace("\"", "\"\"")}\"").join(",")}\n"
}

test "whatever the names and scores hold, the sheet opens again with what was recorded" (
  seedlings: Seedlings,
  first: Word,
  trait_name: Word,
  home: Word,
  markers: [Word; 4],
) {
  var source = quoted_line(
    [spelled(first), numbered(trait_name, 9)] + List.filled_by(4, at => numbered(markers[at], at))
  )
  source.add(quoted_line(["", ""] + List.filled(4, numbered(home, 1))))
  source.add(",,0,1.50,2,3\n")
  for at, seedling in seedlings {
    score = seedling.score.map(word => numbered(on_one_line(word), 1)) else "NA"
    letters = seedling.recorded.map(reading => copy (reading?.letter else "?"))
    source.add(quoted_line([numbered(on_one_line(seedling.name), at), score] + letters))
  }

  shown = reader.parse(source)
  app = App.new(shown, usual_penalties, each(0, 2))
  to_retest = List.filled_by(seedlings.size, at => at).filter(at => app.analysis.is_to_retest(at))
  expect (app.analysis.sheet_rows() is none) == to_retest.is_empty()
  written = reader.parse(text(app.analysis.sheet_rows() else return))
  plan = app.analysis.retest_plan() else panic("there's a sheet")
  (left, right) = (plan.outer.left, plan.outer.right)
  expect written.seedling_heading == shown.seedling_heading
  expect written.seedlings == to_retest.map(at => copy shown.seedlings[at])
  expect written.traits.size == 2
    and written.traits[0] == Trait {
      name: shown.traits[0].name,
      scores: to_retest.map(at => copy shown.traits[0].scores[at]),
    }

  expect written.chromosomes == [
    Chromosome {
      name: shown.chromosomes[0].name,
      markers: copy shown.chromosomes[0].markers[left..=right],
      readings: to_retest.map(at => copy seedlings[at].recorded[left..=right]),
    },
  ]
}

// A comma between two digits may be a decimal comma, so it counts for less with the reader's guess.
test "other separators in the names don't make the sheet look like another kind of table" {
  (separator, count) = (each(";", "\t", "|"), each(1, 4, 12))
  odd = "x{separator}".repeat(count) + "x"
  (heading, marker, home, name) = (each("id", odd), each("", odd), each("1", odd), each("S", odd))
  var source = quoted_line([heading, "fruit", "1", "2", "3{marker}", "4"])
    + quoted_line(["", "", home, home, home, home])
    + ",,0,1,2,3\n"
  for at in 0..each(2, 30) {
    source.add(quoted_line(["{name}{at}", odd, "A", "A", "B", "B"]))
  }

  for at in 0..30 { source.add("R{at},red,A,A,A,A\n") }

  shown = reader.parse(source)
  written = reader.parse(sheet_of(shown, 1000))
  expect written.seedlings == shown.seedlings[..shown.seedlings.size - 30]
  expect written.chromosomes[0].markers == shown.chromosomes[0].markers
}

test "a name is taken by a file, a folder or a link to nowhere, and a gap is filled" {
  run_as_written()
  Fs.files["retest-1.csv"] = []
  io.make_folders("retest-2.csv")
  file_details.make_symlink("nowhere", "retest-3.csv")
  Fs.files["retest-5.csv"] = []
  expect [save([["a"]]), save([["b"]])] == ["retest-4.csv", "retest-6.csv"]
  expect io.read_text("retest-4.csv") == "a\n" and not io.exists("nowhere")
}

test "sheets that are saved at once each get a file, and no failure changes an older one" {
  Fs.files["retest-1.csv"] = concat(["mine"])
  words: List<Text> = ["a", "b", "c"]
  simulate(() => {
    names = tasks.map(words, word => some(save([[word]])) catch _ { none })
    for at, name in names {
      if name is some(saved) { expect Fs.files[saved] == "{words[at]}\n".bytes }
    }
  })

  expect Fs.files["retest-1.csv"] == "mine".bytes
}
