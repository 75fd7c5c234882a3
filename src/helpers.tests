import extra/tui { Color, Frame, Style }
import ./cross { Ancestor, Reading }
import ./painting { Penalties }

pub table Spelling | text: Str {
  empty            | ""
  dash             | "-"
  question         | "?"
  na               | "NA"
  slashed          | "N/A"
  excel            | "#N/A"
}

// One way to write that a score or a reading is missing.
pub data Missing { spelling: Spelling, has_small_n: Bool, has_small_a: Bool }

pub fn Missing.text(self) -> Text {
  @spelling.text
    .replace("N", if @has_small_n { "n" } else { "N" })
    .replace("A", if @has_small_a { "a" } else { "A" })
}

// The slow model of a painting's cost, written from the spec's words.
pub fn plain_cost(recorded: [Reading], painted: [Ancestor], penalties: Penalties) -> Int {
  var switches = 0, errors = 0
  for at, ancestor in painted {
    if at > 0 and painted[at - 1] != ancestor { switches += 1 }
    if recorded[at] is some(reading) and reading != ancestor { errors += 1 }
  }

  switches * penalties.switch + errors * penalties.error
}

// Tries every possible painting, and returns all of those that cost least.
pub fn all_cheapest(recorded: [Reading], penalties: Penalties) -> List<List<Ancestor>> {
  all = List.filled_by(1 << recorded.size, bits => {
    List.filled_by(recorded.size, at => Ancestor.all[(bits >> at) & 1])
  })

  costs = all.map(painted => plain_cost(recorded, painted, penalties))
  lowest = costs.min()
  all.filter(painted => plain_cost(recorded, painted, penalties) == lowest)
}

// These are small enough for `all_cheapest`, and for ties to be common.
pub type FewReadings = List<Reading> where 1 <= it.size <= 9
pub type SmallPenalty = Int where 1 <= it <= 5

pub const strawberry = Color.rgb(226, 61, 88)
pub const teal = Color.rgb(64, 196, 190)

// One column of one row of the screen.
pub data Drawn { glyph: Char, style: Style }

// Returns each column of a row, with its style. No character may be wider than a column.
pub fn drawn_row(frame: Frame, row: Size) -> List<Drawn> {
  var drawn = List<Drawn>()
  for run in frame.runs()[row] {
    for glyph in run.text.chars { drawn.push(Drawn { glyph, style: run.style }) }
  }

  drawn.grow_to(frame.columns, Drawn { glyph: ' ', style: Style {} })
  drawn
}

// Returns the first row of the screen that begins with a word.
pub fn row_of(frame: Frame, word: Str) -> List<Drawn> {
  row = frame.text().lines().find_where(line => line.starts_with(" {word} "))
    else panic("no {word} in\n{frame.text()}")
  drawn_row(frame, row)
}

pub fn glyphs(row: [Drawn]) -> Text { row.map(drawn => "{drawn.glyph}").join("") }
