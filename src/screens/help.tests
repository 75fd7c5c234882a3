// The help, and the legend and key hints at the foot of the screen.
import extra/term_ui as ui
import extra/tui
import ../app { App }
import ../crosses { small_cross }
import ../demo
import ../helpers { drawn_row, glyphs, row_of, strawberry, teal }
import ../painting { usual_penalties }
import ../view { min_rows }
import ./session { colors, frame_after, render, says, screen_after }

test "? opens the help, which fits the usual window, and Esc closes it" {
  expect screen_after("?").contains("pan by a marker")
    and screen_after("?").contains("another begins")
  expect screen_after("?\x1b") == screen_after("") and screen_after("?j?") == screen_after("")
}

test "q quits, even from the help" {
  var app = App.new(small_cross(), usual_penalties), session = ui.Session.new((80, 24))
  for key in each("q", "?q").chars {
    _ = render(edit session, edit app)
    expect not session.has_quit()
    session.send_keys("{key}")
  }

  _ = render(edit session, edit app)
  expect session.has_quit()
}

test "the help explains the fit track's ?" {
  frame = frame_after(small_cross(), "?")
  expect says(frame, "fewer than half of the seedlings are sure")
  expect says(frame, "check for swapped markers")
}

test "the help explains the slack, the seedlings to retest and the sheet, in the usual window" {
  screen = screen_after("?")
  for words in [
    "lower or raise the slack: how many more misfits to allow",
    "select the next seedling to retest",
    "write a sheet of those to retest, as a new retest-N.csv",
    "the outer brackets: around all that the slack allows",
    "to retest, like edges and misfits: it could narrow \{ }",
  ] {
    expect screen.contains(words)
  }
}

test "the help explains m and M, and all of it still fits the usual window" {
  screen = screen_after("?")
  expect screen.contains("m M            set a marker aside (×) or take it back; M takes back all")
  expect screen.contains("q quits") and screen.contains("check for swapped markers")
  expect screen_after("?m?") == screen_after("")
}

test "the legend and the fit track use the bars' colors" {
  frame = frame_after(small_cross(), "", palette: :color)
  legend_row = drawn_row(frame, 22)[..41]
  expect glyphs(legend_row) == " ▇ A  ▇ B  ░ switch  ▒ toss-up  A error  "
  expect colors(legend_row) == ".s....t..............s..........!........"

  // White comes with B, and red with A.
  expect row_of(frame, "fit")[40].style.color == teal
  expect row_of(frame_after(small_cross(), "v", palette: :color), "fit")[40].style.color
    == strawberry
}

test "from the usual width up, * and the outer brackets are each explained once" {
  screen = frame_after(demo.simulated_cross(), "", (each(80..=100), 24)).text()
  expect screen.count("* retest") == 1 and screen.count("\{} outer") == 1
  expect screen.contains(" slack 2: from m1.35 (44.9) to m1.38 (49.6), 12 to retest")
}

// The legend and the key hints.
fn last_two_rows(frame: tui.Frame) -> List<Text> {
  frame.text().lines().last_items(2).map(line => copy line)
}

test "a narrow window still says how to get help and quit, and cuts no item short" {
  shown = demo.simulated_cross()
  expect last_two_rows(frame_after(shown, "", (80, 24))) == [
    " █ A  ─ B  ░ switch  ▓ toss-up  A error  · no reading  [] edge  ! misfit",
    " ←→ pan  +- zoom  ↑↓ select  c chromosome  t trait  [] edges  ? help  q quit",
  ]
  expect last_two_rows(frame_after(shown, "", (60, 24))) == [
    " █ A  ─ B  ░ switch  ▓ toss-up  A error  · no reading",
    " ←→ pan  +- zoom  ↑↓ select  c chromosome  ? help  q quit",
  ]
  expect last_two_rows(frame_after(shown, "", (40, 24)))
    == [" █ A  ─ B  ░ switch  ▓ toss-up  A error", " ←→ pan  +- zoom  ? help  q quit"]
}

fn items_in(row: Str) -> List<Text> { row.trim().split_text("  ").map(item => copy item) }

test "at any width, the legend and the hints lose only whole items, and only for lack of room" {
  (columns, rows) = (each(8..=110), each(min_rows, 24))
  wide = last_two_rows(frame_after(small_cross(), "", (120, rows)))
  for at, row in last_two_rows(frame_after(small_cross(), "", (columns, rows))) {
    (all_items, shown) = (items_in(wide[at]), items_in(row))
    expect shown == all_items.filter(item => shown.has(item))

    // They go from the right, except that help and quit go last.
    by_need = all_items.sorted_by(item => item is not "? help" | "q quit")
    expect by_need[..shown.size].all(item => shown.has(item))
    if by_need.get(shown.size) is some(next) { expect "{row}  {next}".char_count() > columns }
  }
}
