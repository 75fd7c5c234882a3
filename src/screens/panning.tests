// The ruler, the cursor, panning and zooming.
import extra/term_ui as ui
import ../app { App }
import ../cross
import ../crosses { Row, cross_from, markers_at }
import ../painting { usual_penalties }
import ./session { bar_on, render, right_arrow, screen_after }

const shift_left = "\x1b[1;2D"
const shift_right = "\x1b[1;2C"
const home = "\x1b[H"
const end = "\x1b[F"

test "the ruler has a tick for each marker, and the cursor" {
  screen = screen_after("^" + right_arrow + "ll" + "h", (36, 24))
  expect screen.contains("      0   10      30      50\n      ┼───┼───▼───┼───┬───┼───┬───┬\n")
}

test "Home and End go to the ends, and Shift with an arrow goes by half a screen" {
  for (keys, marker) in [(home, 1), (home + shift_right, 5), (end, 8), (end + shift_left, 4)] {
    expect screen_after(keys).contains("\n S2  m{marker} (")
  }
}

test "= zooms in, as + does" {
  expect screen_after("=").contains("zoom 2×") and screen_after("=") == screen_after("+")
}

test "zooming in and panning shows another part of each bar" {
  screen = screen_after("++-$", (36, 24))
  expect bar_on(screen, "S6") == "████A███████A░░░░░░░B───────B"
  expect screen_after("+$^", (36, 24)) == screen_after("^z", (36, 24))
  expect screen_after("LLL", (36, 24)) == screen_after("$", (36, 24))
}

type Place = Int where 0 <= it <= 3
type Results = List<(Place, cross.Reading)> where 1 <= it.size <= 12

test "every reading can be seen at close zoom, however the markers are crowded" (results: Results) {
  sorted = results.sorted_by(result => result.0)
  letters = sorted.map(result => copy (result.1?.letter else "-"))
  markers = markers_at(sorted.map(result => result.0 * result.0 * 100))
  shown = cross_from(markers, [Row { name: "S1", scores: [], readings: letters }], traits: [])

  var app = App.new(shown, usual_penalties), session = ui.Session.new((20, 24))
  _ = render(edit session, edit app)
  session.send_keys("+++")
  for letter in letters {
    frame = render(edit session, edit app)
    (column, row) = frame.cursor else panic("the cursor is on the selected reading")
    seen = "{frame.text().lines()[row].char_list()[column]}"
    expect if letter == "-" { seen is "·" | "░" } else { seen == letter }
    session.send_keys("l")
  }
}
