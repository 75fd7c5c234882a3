import system { FakeDisk }
import ./cross
import ./crosses { Seedlings, cross_from, markers_at, rows_of, small_cross, small_text }
import ./demo
import ./helpers { drawn_row, glyphs, row_of, strawberry, teal }
import ./painting { Penalties, usual_penalties }
import ./screens/session { Keys, colors, frame_after, render, says, screen_after }

with Fs, Disk, FileInfo, FileControl = FakeDisk.new()

test "a window that's too small says so" {
  expect screen_after("", (7, 24)).contains("Widen")
  expect screen_after("", (80, 10)).contains("taller")
}

test "the legend and the fit track use the bars' colors" {
  frame = frame_after(small_cross(), "", palette: :color)
  legend_row = drawn_row(frame, 22)[..41]
  expect glyphs(legend_row) == " ▇ A  ▇ B  ░ switch  ▒ toss-up  A error  "
  expect colors(legend_row) == ".s....t..............s..........!........"

  // White comes with B, and red with A.
  expect row_of(frame, "fit")[40].style.color == teal
  expect row_of(frame_after(small_cross(), "v", palette: :color), "fit")[40].style.color
    == strawberry
}

test "? opens the help, which fits the usual window, and Esc closes it" {
  expect screen_after("?").contains("pan by a marker")
    and screen_after("?").contains("another begins")
  expect screen_after("?\x1b") == screen_after("") and screen_after("?j?") == screen_after("")
}

test "q quits, even from the help" {
  var app = App.new(small_cross(), usual_penalties), session = ui.Session.new((80, 24))
  for key in each("q", "?q").chars {
    _ = render(edit session, edit app)
    expect not session.has_quit()
    session.send_keys("{key}")
  }

  _ = render(edit session, edit app)
  expect session.has_quit()
}

type Step = key(u8) | resize(columns: u8, rows: u8)
type Steps = List<Step> where it.size <= 25

test "after any keys and resizes, the cursor is on the selected seedling's row" (
  seedlings: Seedlings,
  steps: Steps,
) {
  shown =
    cross_from(markers_at([0, 0, 1, 2, 2, 900]) + markers_at([4], "2", "n"), rows_of(seedlings))
  keys = "hlHL^$+-zjkJKgcCtvbr[]xsSeEoOnwmM"
  var app = App.new(shown, usual_penalties), session = ui.Session.new((30, 14))
  for step in steps {
    match step {
      :key(choice) => session.send_event(:key(:char(Char(keys[choice % keys.size])), :plain))
      :resize(columns, rows) => session.resize((columns % 50, rows % 25))
    }

    frame = render(edit session, edit app)
    if frame.columns < 8 or frame.rows < min_rows { continue }
    (column, row) = frame.cursor else panic("there's no cursor in\n{frame.text()}")
    expect 6 <= column < frame.columns
      and frame.text().lines()[row].starts_with(" S{app.seedling + 1} ")
  }
}

test "the names of a strawberry array's markers fit the usual window" {
  shown =
    cross.parse(small_text().replace(",m", ",AX-16651234").replace("\nS", "\nUCD-17C321P00-0"))
  screen = frame_after(shown, "x").text()
  expect screen.contains("UCD-17C321P00-04  AX-166512344 (30): read B, judged an error")
  expect screen.contains("0 switches, 1 error, cost 3")
  expect says(frame_after(shown, "sss"), "from AX-166512343 (20) to AX-166512344 (30)")
}

type NameLength = Int where 1 <= it <= 30
type UsualColumns = Int where 60 <= it <= 120
type UsualRows = Int where 24 <= it <= 30

test "in a usual window no caption is cut off, whatever the names and the keys" (
  lengths: [NameLength; 4],
  columns: UsualColumns,
  rows: UsualRows,
  switch: painting.Penalty,
  error: painting.Penalty,
  choices: Keys,
) {
  [seedling, marker, chromosome, value] =
    lengths.map(length => "w".repeat(length)) else panic("there are four")
  shown = cross.parse(
    "id,fruit,{marker}1,{marker}2,{marker}3,{marker}4\n"
      + ",,{chromosome}1,{chromosome}1,{chromosome}1,{chromosome}2\n"
      + ",,12345678,23456789,34567890,12345678\n"
      + "{seedling}1,{value},A,B,A,A\n{seedling}2,red,B,B,A,A\n"
  )

  keys = "hljc[]xrvm"
  var app = App.new(shown, Penalties { switch, error }), session = ui.Session.new((columns, rows))
  for choice in choices {
    session.send_keys("{Char(keys[choice % keys.size])}")
    frame = render(edit session, edit app)
    for text in [
      "Chromosome {app.chromosome().name}",
      captions.standing(app),
      captions.markers_aside(app),
      captions.best_region(app),
      if app.retest_plan() is some(plan) { "{plan.count()} to retest" } else { "" },
      "{app.cross.seedlings[app.seedling]} {captions.reading(app)}",
      captions.seedling(app),
      "penalties: switch {switch}, error {error}",
    ] {
      expect says(frame, text)
    }
  }
}

test "the help explains the fit track's ?" {
  frame = frame_after(small_cross(), "?")
  expect says(frame, "fewer than half of the seedlings are sure")
  expect says(frame, "check for swapped markers")
}

// The legend and the key hints.
fn last_two_rows(frame: tui.Frame) -> List<Text> {
  frame.text().lines().last_items(2).map(line => copy line)
}

test "a narrow window still says how to get help and quit, and cuts no item short" {
  shown = demo.simulated_cross()
  expect last_two_rows(frame_after(shown, "", (80, 24))) == [
    " █ A  ─ B  ░ switch  ▓ toss-up  A error  · no reading  [] edge  ! misfit",
    " ←→ pan  +- zoom  ↑↓ select  c chromosome  t trait  [] edges  ? help  q quit",
  ]
  expect last_two_rows(frame_after(shown, "", (60, 24))) == [
    " █ A  ─ B  ░ switch  ▓ toss-up  A error  · no reading",
    " ←→ pan  +- zoom  ↑↓ select  c chromosome  ? help  q quit",
  ]
  expect last_two_rows(frame_after(shown, "", (40, 24)))
    == [" █ A  ─ B  ░ switch  ▓ toss-up  A error", " ←→ pan  +- zoom  ? help  q quit"]
}

fn items_in(row: Str) -> List<Text> { row.trim().split_text("  ").map(item => copy item) }

test "at any width, the legend and the hints lose only whole items, and only for lack of room" {
  (columns, rows) = (each(8..=110), each(min_rows, 24))
  wide = last_two_rows(frame_after(small_cross(), "", (120, rows)))
  for at, row in last_two_rows(frame_after(small_cross(), "", (columns, rows))) {
    (all_items, shown) = (items_in(wide[at]), items_in(row))
    expect shown == all_items.filter(item => shown.has(item))

    // They go from the right, except that help and quit go last.
    by_need = all_items.sorted_by(item => item is not "? help" | "q quit")
    expect by_need[..shown.size].all(item => shown.has(item))
    if by_need.get(shown.size) is some(next) { expect "{row}  {next}".char_count() > columns }
  }
}

test "the help explains the slack, the seedlings to retest and the sheet, in the usual window" {
  screen = screen_after("?")
  for words in [
    "lower or raise the slack: how many more misfits to allow",
    "select the next seedling to retest",
    "write a sheet of those to retest, as a new retest-N.csv",
    "the outer brackets: around all that the slack allows",
    "to retest, like edges and misfits: it could narrow \{ }",
  ] {
    expect screen.contains(words)
  }
}

test "from the usual width up, * and the outer brackets are each explained once" {
  screen = frame_after(demo.simulated_cross(), "", (each(80..=100), 24)).text()
  expect screen.count("* retest") == 1 and screen.count("\{} outer") == 1
  expect screen.contains(" slack 2: from m1.35 (44.9) to m1.38 (49.6), 12 to retest")
}

test "the help explains m and M, and all of it still fits the usual window" {
  screen = screen_after("?")
  expect screen.contains("m M            set a marker aside (×) or take it back; M takes back all")
  expect screen.contains("q quits") and screen.contains("check for swapped markers")
  expect screen_after("?m?") == screen_after("")
}
