// Grouping the seedlings by a trait, and what becomes of those with no score.
import ../cross { Cross }
import ../crosses { Fruit, Row, cross_from, markers_at, small_text }
import ../helpers { Missing }
import ../reader
import ./session { Keys, frame_after, keys_from, marks, outline, screen_after }

test "seedlings are grouped by the trait, and g goes from one group to the next" {
  expect outline(screen_after("")).join(", ")
    == "fruit white, S2, S3, S1, fruit red, S5, S6, S4, fruit not scored, S7"
  expect screen_after("gg").contains("S7  m4") and screen_after("ggg") == screen_after("")
}

test "t and v choose the trait and its value" {
  shown =
    reader.parse("id,fruit,petals,size,m\n,,,,1\n,,,,0\nS1,red,5,,A\nS2,pink,6,,A\nS3,white,5,,A\n")
  groups_after = ["", "v", "vvv", "vt", "tt", "ttv", "ttt"].map(
    keys => outline(frame_after(shown, keys).text()).join(", ")
  )
  expect groups_after == [
    "fruit red, S1, fruit not red, S2, S3",
    "fruit pink, S2, fruit not pink, S1, S3",
    "fruit red, S1, fruit not red, S2, S3",
    "petals 5, S1, S3, petals 6, S2",
    "size not scored, S1, S2, S3",
    "size not scored, S1, S2, S3",
    "fruit red, S1, fruit not red, S2, S3",
  ]
}

test "a table with no traits can still be browsed" {
  shown = reader.parse("id,m\n,1\n,0\nS1,A\n")
  expect outline(frame_after(shown, "tvg").text()) == ["all seedlings", "S1"]
}

// The screen for the small example, with one piece of its text changed.
fn screen_with(before: Str, after: Str) -> Text {
  frame_after(reader.parse(small_text().replace(before, after)), "").text()
}

test "a seedling that's scored N/A isn't scored, and doesn't pull a bracket in" {
  screen = screen_with("S7,-", "S7,{each("N/A", "n/a", "na", "#N/A", "?")}")
  expect screen.contains("white with B, 0 misfits in 6, from m3 (20) to m6 (50)")
  expect screen == screen_after("")
}

test "any other score is a value" {
  expect outline(screen_with("S7,-", "S7,none")).join(", ")
    == "fruit white, S2, S3, S1, fruit not white, S7, S5, S6, S4"
}

test "a score that differs only in its case is a value of its own" {
  expect screen_with("S2,white", "S2,White")
    .contains("\n white with B, 0 misfits in 6, from m2 (10) to m4 (30)\n")
}

test "a trait that's scored + and - has only the + seedlings scored" {
  shown = reader.parse(small_text().replace("white", "+").replace("red", "-"))
  screen = frame_after(shown, "").text()
  expect screen.contains("\n + with B, 0 misfits in 3, from m3 (20) to m6 (50)\n")
  expect outline(screen).join(", ") == "fruit +, S2, S3, S1, fruit not scored, S7, S5, S6, S4"
}

test "the first column may share its name with a trait or a marker" {
  screen = screen_with("seedling", each("fruit", "m1"))
  expect screen.contains("\n white with B, 0 misfits in 6, from m3 (20) to m6 (50)\n")
  expect screen == screen_after("")
}

test "a reading of #N/A is missing" { expect screen_with("B,-,A", "B,#N/A,A") == screen_after("") }

// All that a screen says of the match: the title, the caption, the fit track, the brackets, and the
// marks of the first `count` seedlings.
fn verdict(shown: Cross, keys: Str, count: Size) -> (List<Text>, Text) {
  frame = frame_after(shown, keys, (80, 30))
  above_bars = frame.text().lines().split_where(line => line.starts_with(" fruit "))[0]

  // An unscored seedling can be one to retest, so their count is left out.
  lines =
    above_bars.map(line => copy if line.starts_with(" slack ") { line.cut(',').0 } else { line })
  (lines, marks(frame, count))
}

type Scored = List<(Fruit, [cross.Reading; 7])> where 1 <= it.size <= 4
type Unscored = List<(Missing, [cross.Reading; 7])> where 1 <= it.size <= 4

test "a seedling whose score is missing never counts for or against a region" (
  scored: Scored,
  unscored: Unscored,
  choices: Keys,
) {
  markers = markers_at([0, 1, 2, 3, 4]) + markers_at([5, 6], "2", "n")
  rows = List.filled_by(scored.size, at => Row.at(at, scored[at].0.name, scored[at].1))
  extra_rows = List.filled_by(unscored.size, at => Row {
    ..Row.at(at, unscored[at].0.text(), unscored[at].1),
    name: "U{at}",
  })

  keys = keys_from("cbrvs[]", choices)
  expect verdict(cross_from(markers, extra_rows + rows), keys, scored.size)
    == verdict(cross_from(markers, rows), keys, scored.size)
}
