// The crosses that tests open. One that isn't written out in full is made by `cross_from`, except
// where a test is about how a table is spelled.
import ./cross { Ancestor, Cross, Reading }
import ./reader

pub data Column { name: Text, chromosome: Text, position: Int }

// One chromosome's markers, which are named m1, m2 and so on unless there's another prefix.
pub fn markers_at(positions: [Int], chromosome: Str = "1", prefix: Str = "m") -> List<Column> {
  List.filled_by(positions.size, at => Column {
    name: "{prefix}{at + 1}",
    chromosome,
    position: positions[at],
  })
}

// A seedling's cells, as they're written. It has a score for each trait.
pub data Row { name: Text, scores: List<Text>, readings: List<Text> }

// The seedling at index 0 is named S1.
pub fn Row.at(index: Size, score: Str?, recorded: [Reading]) -> Row {
  Row {
    name: "S{index + 1}",
    scores: [score else "-"],
    readings: recorded.map(reading => copy (reading?.letter else "-")),
  }
}

// Writes a table, and has the program read it.
pub fn cross_from(markers: [Column], rows: [Row], traits: [Str] = ["fruit"]) -> Cross {
  blanks = List.filled(1 + traits.size, Text())
  heading: List<List<Text>> = [
    ["id"] + traits.map(name => copy name) + markers.map(marker => copy marker.name),
    blanks + markers.map(marker => copy marker.chromosome),
    blanks + markers.map(marker => "{marker.position}"),
  ]
  lines = heading + rows.map(row => [row.name] + row.scores + row.readings)
  reader.parse(lines.map(cells => "{cells.join(",")}\n").join(""))
}

// Turns text such as "AA-B" into readings.
pub fn readings(letters: Str) -> List<Reading> {
  letters.bytes.map(letter => match letter {
    'A' => some(Ancestor.a)
    'B' => some(Ancestor.b)
    else => none
  })
}

// A cross with one chromosome, whose markers are m1, m2 and so on, at 0, 10 and so on. Each
// seedling is given as its fruit and its readings.
pub fn cross_of(seedlings: [(Str, Str)]) -> Cross {
  cross_from(
    markers_at(List.filled_by(seedlings[0].1.size, at => 10 * at)),
    List.filled_by(seedlings.size, at => Row.at(at, seedlings[at].0, readings(seedlings[at].1))),
  )
}

// Generated seedlings, for a table of seven markers.
pub type Fruit = white | red | pink
pub type Seedlings = List<(Fruit?, [Reading; 7])> where 1 <= it.size <= 6

pub fn rows_of(seedlings: Seedlings) -> List<Row> {
  List.filled_by(seedlings.size, at => Row.at(at, seedlings[at].0?.name, seedlings[at].1))
}

const small_table: [u8] = embed "../examples/small.csv"

pub fn small_text() -> Text { small_table.utf8_lossy() }
pub fn small_cross() -> Cross { reader.parse(small_text()) }

// S3 is a misfit with an error, S6 has no readings, S7 has no score, and S8 is a toss-up.
pub fn doubtful_cross() -> Cross {
  cross_of([
    ("white", "BBBBBB"),
    ("white", "AAABBB"),
    ("white", "AAAABA"),
    ("red", "AAAAAA"),
    ("red", "AAAAAA"),
    ("red", "------"),
    ("-", "BBBBBB"),
    ("red", "----AB"),
    ("white", "BBBBBB"),
  ])
}

// Two regions tie, one for each ancestor.
pub fn tied_cross() -> Cross {
  white = ("white", "BBBAAA")
  red = ("red", "AAABBB")
  cross_of([white, white, white, red, red, ("red", "BBBAAA")])
}

// On chromosome 1, A and B are swapped from m7 on.
pub fn swapped_cross() -> Cross {
  reader.parse("""
    id,fruit,m1,m2,m3,m4,m5,m6,m7,m8,m9,other
    ,,1,1,1,1,1,1,1,1,1,2
    ,,0,10,20,30,40,50,60,70,80,0
    S1,white,B,B,B,B,B,B,A,A,A,A
    S2,white,B,B,B,A,A,A,B,B,B,A
    S3,white,B,B,B,B,B,B,A,A,A,B
    S4,red,A,A,A,A,A,A,B,B,B,B
    S5,red,A,A,A,B,B,B,A,A,A,B
    S6,red,B,B,B,B,B,B,A,A,A,A
    """)
}
