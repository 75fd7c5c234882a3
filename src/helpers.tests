import extra/tui { Color, Frame, Style }
import ./cross { Ancestor, Cross, Reading }
import ./painting { Penalties }

const small_table: [u8] = embed "../examples/small.csv"

pub fn small_text() -> Text { small_table.utf8_lossy() }
pub fn small_cross() -> Cross { cross.parse(small_text()) }

// A cross with one chromosome, whose markers are m1, m2 and so on, at 0, 10 and so on. Each
// seedling is given as its fruit and its readings.
pub fn cross_of(seedlings: [(Str, Str)]) -> Cross {
  markers = seedlings[0].1.size
  names = List.filled_by(markers, at => "m{at + 1}").join(",")
  positions = List.filled_by(markers, at => "{10 * at}").join(",")
  var text = "id,fruit,{names}\n,{",1".repeat(markers)}\n,,{positions}\n"
  for at, (fruit, letters) in seedlings {
    text.add("S{at + 1},{fruit},{letters.char_list().map(letter => "{letter}").join(",")}\n")
  }

  cross.parse(text)
}

// S3 is a misfit with an error, S6 has no readings, S7 has no score, and S8 is a toss-up.
pub fn doubtful_cross() -> Cross {
  cross_of([
    ("white", "BBBBBB"),
    ("white", "AAABBB"),
    ("white", "AAAABA"),
    ("red", "AAAAAA"),
    ("red", "AAAAAA"),
    ("red", "------"),
    ("-", "BBBBBB"),
    ("red", "----AB"),
    ("white", "BBBBBB"),
  ])
}

// Two regions tie, one for each ancestor.
pub fn tied_cross() -> Cross {
  white = ("white", "BBBAAA")
  red = ("red", "AAABBB")
  cross_of([white, white, white, red, red, ("red", "BBBAAA")])
}

// Turns text such as "AA-B" into readings.
pub fn readings(letters: Str) -> List<Reading> {
  letters.bytes.map(letter => match letter {
    'A' => some(Ancestor.a)
    'B' => some(Ancestor.b)
    else => none
  })
}

pub table Spelling | text: Str {
  empty            | ""
  dash             | "-"
  question         | "?"
  na               | "NA"
  slashed          | "N/A"
  excel            | "#N/A"
}

// One way to write that a score or a reading is missing.
pub data Missing { spelling: Spelling, has_small_n: Bool, has_small_a: Bool }

pub fn Missing.text(self) -> Text {
  @spelling.text
    .replace("N", if @has_small_n { "n" } else { "N" })
    .replace("A", if @has_small_a { "a" } else { "A" })
}

// The slow model of a painting's cost, written from the spec's words.
pub fn plain_cost(recorded: [Reading], painted: [Ancestor], penalties: Penalties) -> Int {
  var switches = 0, errors = 0
  for at, ancestor in painted {
    if at > 0 and painted[at - 1] != ancestor { switches += 1 }
    if recorded[at] is some(reading) and reading != ancestor { errors += 1 }
  }

  switches * penalties.switch + errors * penalties.error
}

// Tries every possible painting, and returns all of those that cost least.
pub fn all_cheapest(recorded: [Reading], penalties: Penalties) -> List<List<Ancestor>> {
  all = List.filled_by(1 << recorded.size, bits => {
    List.filled_by(recorded.size, at => Ancestor.all[(bits >> at) & 1])
  })

  costs = all.map(painted => plain_cost(recorded, painted, penalties))
  lowest = costs.min()
  all.filter(painted => plain_cost(recorded, painted, penalties) == lowest)
}

// These are small enough for `all_cheapest`, and for ties to be common.
pub type FewReadings = List<Reading> where 1 <= it.size <= 9
pub type SmallPenalty = Int where 1 <= it <= 5

pub const strawberry = Color.rgb(226, 61, 88)
pub const teal = Color.rgb(64, 196, 190)

// One column of one row of the screen.
pub data Drawn { glyph: Char, style: Style }

// Returns each column of a row, with its style. No character may be wider than a column.
pub fn drawn_row(frame: Frame, row: Size) -> List<Drawn> {
  var drawn = List<Drawn>()
  for run in frame.runs()[row] {
    for glyph in run.text.chars { drawn.push(Drawn { glyph, style: run.style }) }
  }

  drawn.grow_to(frame.columns, Drawn { glyph: ' ', style: Style {} })
  drawn
}

// Returns the first row of the screen that begins with a word.
pub fn row_of(frame: Frame, word: Str) -> List<Drawn> {
  row = frame.text().lines().find_where(line => line.starts_with(" {word} "))
    else panic("no {word} in\n{frame.text()}")
  drawn_row(frame, row)
}

pub fn glyphs(row: [Drawn]) -> Text { row.map(drawn => "{drawn.glyph}").join("") }
