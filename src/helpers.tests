import ./cross { Cross, Reading }

const small_table: [u8] = embed "../examples/small.csv"

pub fn small_text() -> Text { small_table.utf8_lossy() }
pub fn small_cross() -> Cross { cross.parse(small_text()) }

// Turns text such as "AA-B" into readings.
pub fn readings(letters: Str) -> List<Reading> {
  letters.bytes.map(letter => match letter {
    'A' => some(cross.Ancestor.a)
    'B' => some(cross.Ancestor.b)
    else => none
  })
}
