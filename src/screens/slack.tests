// The outer brackets and their caption.
import ../cross { Cross }
import ../crosses { cross_of, doubtful_cross, small_cross, swapped_cross }
import ../demo
import ../reader
import ../view { min_rows }
import ./session { frame_after, from_fit_track, marks, screen_after, selected, slack_caption }

test "o and O move the outer brackets, which show even where the region's stand" {
  rows = ["", "o", "oo", "ooo", "oooO"].map(keys => from_fit_track(screen_after(keys, (36, 24))))
  expect rows.all(shown => shown[1] == "           S2 [━━━━━━━━━━━] S3")
  expect rows.map(shown => shown[2]) == [
    "      \{╌╌╌╌╌╌╌╌╌╌╌╌╌╌╌╌╌╌╌╌╌╌╌╌╌╌╌}",
    "          \{╌╌╌╌╌╌╌╌╌╌╌╌╌╌╌╌╌╌╌}",
    "              \{╌╌╌╌╌╌╌╌╌╌╌}",
    "              \{╌╌╌╌╌╌╌╌╌╌╌}",
    "          \{╌╌╌╌╌╌╌╌╌╌╌╌╌╌╌╌╌╌╌}",
  ]
}

test "both outer brackets show on a chromosome of one marker" {
  shown = cross_of([("white", "B"), ("red", "A")])
  expect from_fit_track(frame_after(shown, "").text())[1..3] == ["      []", "      \{}"]
}

test "the slack leaves the chosen region, the view and the selection where they are" {
  keys = "sssr+lj"
  (before, after) = (frame_after(small_cross(), keys), frame_after(small_cross(), keys + "ooO"))
  expect after.text().lines()[..6] == before.text().lines()[..6]
  expect selected(small_cross(), keys + "ooO") == selected(small_cross(), keys)
}

// The captions for a slack of 0, 1 and 2.
fn slack_captions(shown: Cross, keys: Str = "") -> List<Text> {
  ["oo", "o", ""].filter_map(lower => slack_caption(shown, keys + lower))
}

test "a caption gives the slack, the outer brackets' markers and how many are to retest" {
  expect slack_captions(small_cross()) == [
    "slack 0: from m3 (20) to m6 (50), 3 to retest",
    "slack 1: from m2 (10) to m7 (60), 5 to retest",
    "slack 2: from m1 (0) to m8 (70), 5 to retest",
  ]
  expect slack_caption(doubtful_cross(), "oo") == "slack 0: from m3 (20) to m6 (50), 3 to retest"
}

test "one pair of outer brackets holds stretches that are apart" {
  shown = cross_of([
    ("white", "BBBBBAAABBBB"),
    ("white", "BBBBBAAABBBB"),
    ("white", "AABBBBBBBBBB"),
    ("red", "BBAAABBBAAAA"),
    ("red", "AAAAAAAABBBB"),
    ("red", "AAAAAAAAAAAA"),
  ])
  expect slack_captions(shown)[..2] == [
    "slack 0: from m2 (10) to m6 (50), 4 to retest",
    "slack 1: from m2 (10) to m12 (110), 5 to retest",
  ]
  expect marks(frame_after(shown, "o"), 6) == "]][[*."
}

test "a blind gap isn't a stretch by itself" {
  expect slack_captions(swapped_cross())[1..] == [
    "slack 1: from m1 (0) to m4 (30), 3 to retest",
    "slack 2: from m1 (0) to m9 (80), 6 to retest",
  ]
}

test "there may be nothing to retest, and with no region there are no outer brackets" {
  expect slack_caption(cross_of([("white", "BBB"), ("red", "AAA")]), "")
    == "slack 2: from m1 (0) to m3 (20), 0 to retest"
  expect slack_captions(cross_of([("white", "AB"), ("red", "BA")])).is_empty()
}

test "the outer brackets follow the chromosome, the trait and the penalties" {
  shown = reader.parse("""
    id,fruit,size,a,b,c,d,e,f
    ,,,1,1,1,1,2,2
    ,,,0,1,2,3,4,5
    S1,white,big,B,B,B,A,A,A
    S2,red,big,A,A,A,A,A,A
    S3,red,small,A,A,A,A,B,B
    """)
  expect ["oo", "ooss", "ooc", "oot"].filter_map(keys => slack_caption(shown, keys)) == [
    "slack 0: from a (0) to d (3), 0 to retest",
    "slack 0: from a (0) to d (3), 1 to retest",
    "slack 0: from e (4) to f (5), 1 to retest",
    "slack 0: from e (4) to f (5), 0 to retest",
  ]
}

test "the slack's caption says less of the markers where its row is too short" {
  expect [45, 44, 35, 34, 20].filter_map(columns => slack_caption(small_cross(), "", (columns, 24)))
    == [
      "slack 2: from m1 (0) to m8 (70), 5 to retest",
      "slack 2: from m1 to m8, 5 to retest",
      "slack 2: from 0 to 70, 5 to retest",
      "slack 2: 5 to retest",
      "slack 2: 5 to rete…",
    ]
}

test "the outer brackets and their caption take two rows, unless the selected bar needs them" {
  shown = demo.simulated_cross()
  for (rows, taken) in [(min_rows, 0), (min_rows + 1, 1), (min_rows + 2, 2), (24, 2)] {
    below = from_fit_track(frame_after(shown, "", (each(30, 80), rows)).text())[2..]
    expect below.find_where(line => line.starts_with(" S") or line.starts_with(" fruit")) == taken
  }
}
