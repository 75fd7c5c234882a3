import system { FakeDisk }
import ./cross { Cross }
import ./crosses { Seedlings, cross_from, cross_of, markers_at, rows_of, small_cross, small_text }
import ./demo
import ./helpers { drawn_row, glyphs, row_of, strawberry, teal }
import ./painting { Penalties, usual_penalties }
import ./screens/session {
  Keys, bar_on, colors, frame_after, lines_after, marks, render, says, screen_after, slack_caption,
}

with Fs, Disk, FileInfo, FileControl = FakeDisk.new()

test "a window that's too small says so" {
  expect screen_after("", (7, 24)).contains("Widen")
  expect screen_after("", (80, 10)).contains("taller")
}

test "the legend and the fit track use the bars' colors" {
  frame = frame_after(small_cross(), "", palette: :color)
  legend_row = drawn_row(frame, 22)[..41]
  expect glyphs(legend_row) == " ▇ A  ▇ B  ░ switch  ▒ toss-up  A error  "
  expect colors(legend_row) == ".s....t..............s..........!........"

  // White comes with B, and red with A.
  expect row_of(frame, "fit")[40].style.color == teal
  expect row_of(frame_after(small_cross(), "v", palette: :color), "fit")[40].style.color
    == strawberry
}

test "? opens the help, which fits the usual window, and Esc closes it" {
  expect screen_after("?").contains("pan by a marker")
    and screen_after("?").contains("another begins")
  expect screen_after("?\x1b") == screen_after("") and screen_after("?j?") == screen_after("")
}

test "q quits, even from the help" {
  var app = App.new(small_cross(), usual_penalties), session = ui.Session.new((80, 24))
  for key in each("q", "?q").chars {
    _ = render(edit session, edit app)
    expect not session.has_quit()
    session.send_keys("{key}")
  }

  _ = render(edit session, edit app)
  expect session.has_quit()
}

type Step = key(u8) | resize(columns: u8, rows: u8)
type Steps = List<Step> where it.size <= 25

test "after any keys and resizes, the cursor is on the selected seedling's row" (
  seedlings: Seedlings,
  steps: Steps,
) {
  shown =
    cross_from(markers_at([0, 0, 1, 2, 2, 900]) + markers_at([4], "2", "n"), rows_of(seedlings))
  keys = "hlHL^$+-zjkJKgcCtvbr[]xsSeEoOnwmM"
  var app = App.new(shown, usual_penalties), session = ui.Session.new((30, 14))
  for step in steps {
    match step {
      :key(choice) => session.send_event(:key(:char(Char(keys[choice % keys.size])), :plain))
      :resize(columns, rows) => session.resize((columns % 50, rows % 25))
    }

    frame = render(edit session, edit app)
    if frame.columns < 8 or frame.rows < min_rows { continue }
    (column, row) = frame.cursor else panic("there's no cursor in\n{frame.text()}")
    expect 6 <= column < frame.columns
      and frame.text().lines()[row].starts_with(" S{app.seedling + 1} ")
  }
}

test "the names of a strawberry array's markers fit the usual window" {
  shown =
    cross.parse(small_text().replace(",m", ",AX-16651234").replace("\nS", "\nUCD-17C321P00-0"))
  screen = frame_after(shown, "x").text()
  expect screen.contains("UCD-17C321P00-04  AX-166512344 (30): read B, judged an error")
  expect screen.contains("0 switches, 1 error, cost 3")
  expect says(frame_after(shown, "sss"), "from AX-166512343 (20) to AX-166512344 (30)")
}

type NameLength = Int where 1 <= it <= 30
type UsualColumns = Int where 60 <= it <= 120
type UsualRows = Int where 24 <= it <= 30

test "in a usual window no caption is cut off, whatever the names and the keys" (
  lengths: [NameLength; 4],
  columns: UsualColumns,
  rows: UsualRows,
  switch: painting.Penalty,
  error: painting.Penalty,
  choices: Keys,
) {
  [seedling, marker, chromosome, value] =
    lengths.map(length => "w".repeat(length)) else panic("there are four")
  shown = cross.parse(
    "id,fruit,{marker}1,{marker}2,{marker}3,{marker}4\n"
      + ",,{chromosome}1,{chromosome}1,{chromosome}1,{chromosome}2\n"
      + ",,12345678,23456789,34567890,12345678\n"
      + "{seedling}1,{value},A,B,A,A\n{seedling}2,red,B,B,A,A\n"
  )

  keys = "hljc[]xrvm"
  var app = App.new(shown, Penalties { switch, error }), session = ui.Session.new((columns, rows))
  for choice in choices {
    session.send_keys("{Char(keys[choice % keys.size])}")
    frame = render(edit session, edit app)
    for text in [
      "Chromosome {app.chromosome().name}",
      captions.standing(app),
      captions.markers_aside(app),
      captions.best_region(app),
      if app.retest_plan() is some(plan) { "{plan.count()} to retest" } else { "" },
      "{app.cross.seedlings[app.seedling]} {captions.reading(app)}",
      captions.seedling(app),
      "penalties: switch {switch}, error {error}",
    ] {
      expect says(frame, text)
    }
  }
}

test "the help explains the fit track's ?" {
  frame = frame_after(small_cross(), "?")
  expect says(frame, "fewer than half of the seedlings are sure")
  expect says(frame, "check for swapped markers")
}

// The legend and the key hints.
fn last_two_rows(frame: tui.Frame) -> List<Text> {
  frame.text().lines().last_items(2).map(line => copy line)
}

test "a narrow window still says how to get help and quit, and cuts no item short" {
  shown = demo.simulated_cross()
  expect last_two_rows(frame_after(shown, "", (80, 24))) == [
    " █ A  ─ B  ░ switch  ▓ toss-up  A error  · no reading  [] edge  ! misfit",
    " ←→ pan  +- zoom  ↑↓ select  c chromosome  t trait  [] edges  ? help  q quit",
  ]
  expect last_two_rows(frame_after(shown, "", (60, 24))) == [
    " █ A  ─ B  ░ switch  ▓ toss-up  A error  · no reading",
    " ←→ pan  +- zoom  ↑↓ select  c chromosome  ? help  q quit",
  ]
  expect last_two_rows(frame_after(shown, "", (40, 24)))
    == [" █ A  ─ B  ░ switch  ▓ toss-up  A error", " ←→ pan  +- zoom  ? help  q quit"]
}

fn items_in(row: Str) -> List<Text> { row.trim().split_text("  ").map(item => copy item) }

test "at any width, the legend and the hints lose only whole items, and only for lack of room" {
  (columns, rows) = (each(8..=110), each(min_rows, 24))
  wide = last_two_rows(frame_after(small_cross(), "", (120, rows)))
  for at, row in last_two_rows(frame_after(small_cross(), "", (columns, rows))) {
    (all_items, shown) = (items_in(wide[at]), items_in(row))
    expect shown == all_items.filter(item => shown.has(item))

    // They go from the right, except that help and quit go last.
    by_need = all_items.sorted_by(item => item is not "? help" | "q quit")
    expect by_need[..shown.size].all(item => shown.has(item))
    if by_need.get(shown.size) is some(next) { expect "{row}  {next}".char_count() > columns }
  }
}

test "the help explains the slack, the seedlings to retest and the sheet, in the usual window" {
  screen = screen_after("?")
  for words in [
    "lower or raise the slack: how many more misfits to allow",
    "select the next seedling to retest",
    "write a sheet of those to retest, as a new retest-N.csv",
    "the outer brackets: around all that the slack allows",
    "to retest, like edges and misfits: it could narrow \{ }",
  ] {
    expect screen.contains(words)
  }
}

test "from the usual width up, * and the outer brackets are each explained once" {
  screen = frame_after(demo.simulated_cross(), "", (each(80..=100), 24)).text()
  expect screen.count("* retest") == 1 and screen.count("\{} outer") == 1
  expect screen.contains(" slack 2: from m1.35 (44.9) to m1.38 (49.6), 12 to retest")
}

test "a marker that's aside has no errors and costs nothing, until m takes it back" {
  on_s4 = "jjjjj"
  expect screen_after(on_s4).contains("0 switches, 1 error, cost 3")
  screen = screen_after(on_s4 + "m")
  expect screen.contains("\n S4  m4 (30): read B, set aside\n 0 switches, 0 errors, cost 0 ")
  expect screen.contains("white with B, 0 misfits in 6, from m3 (20) to m6 (50)")
  expect screen_after(on_s4 + "m^x") == screen_after(on_s4 + "m^")
  expect screen_after(on_s4 + "mxm") == screen_after(on_s4)
}

test "x passes over a marker that's aside, to the errors at the others" {
  shown = cross.parse(small_text() + "S8,-,B,A,B,B,B,B,A,B\n")
  expect frame_after(shown, "mx").text().contains("S8  m2 (10): read A, judged an error")
  expect frame_after(shown, "mxxx").text() == frame_after(shown, "mx").text()
}

test "a reading that's aside is still shown as it was recorded, dimmed and never as an error" {
  frame = frame_after(small_cross(), "m", (43, 26), :color)
  expect glyphs(row_of(frame, "S4")[6..42]) == "A▇▇▇▇A▇▇▇▇A▇▇▇▇B▇▇▇▇A▇▇▇▇A▇▇▇▇A▇▇▇▇A"
  expect colors(row_of(frame, "S4")[6..42]) == "s".repeat(36)
  expect glyphs(row_of(frame, "S4").filter(drawn => drawn.style.dim)) == "B"

  // The switch's gap now reaches over it.
  expect glyphs(row_of(frame, "S2")[6..42]) == "A▇▇▇▇A▇▇▇▇A░░░░B░░░░B▇▇▇▇B▇▇▇▇B▇▇▇▇B"
  expect says(frame, "S2 m4 (30): read B, set aside, near a switch")
  expect screen_after("jlm").contains("S3  m5 (40): no reading, set aside, near a switch")
}

test "the brackets and their seedlings follow the markers that are aside" {
  frames = ["hm", "hmlllm", "hmlllmhhhm"].map(keys => frame_after(small_cross(), keys))
  expect frames.map(frame => copy frame.text().lines()[1]) == [
    " white with B, 0 misfits in 6, from m2 (10) to m6 (50)",
    " white with B, 0 misfits in 6, from m2 (10) to m7 (60)",
    " white with B, 0 misfits in 6, from m3 (20) to m7 (60)",
  ]
  expect frames.map(frame => marks(frame, 7)) == [".[].[**", ".[].[]*", ".[].*]*"]
}

test "setting a marker aside can make an error of the reading beside it" {
  frame = frame_after(small_cross(), "jjjj$m")
  expect frame.text().contains("\n S6  m8 (70): read B, set aside\n 0 switches, 1 error, cost 3 ")
  expect screen_after("$mxx").contains("S6  m7 (60): read B, judged an error")
  expect marks(frame, 7) == ".[].*.*"
  expect slack_caption(small_cross(), "$m") == "slack 2: from m1 (0) to m8 (70), 4 to retest"
}

test "a seedling whose only reading is aside isn't painted, counted or to retest" {
  shown = cross_of([("white", "BBBB"), ("white", "BBBB"), ("red", "AAAA"), ("red", "-B--")])
  (before, after) = (frame_after(shown, ""), frame_after(shown, "^lm"))
  expect says(before, "white with B, 1 misfit in 4, from m1 (0) to m4 (30)")
  expect says(after, "white with B, 0 misfits in 3, from m1 (0) to m4 (30)")
  expect says(before, ", 1 to retest") and says(after, ", 0 to retest")
  expect marks(after, 4) == "...."
  expect bar_on(after.text(), "S4").replace("·", "") == "B"
}

test "a marker stays aside when the penalties, the slack or the trait's value change" {
  screen = screen_after("hmSo")
  expect screen.contains("white with B, 0 misfits in 6, from m2 (10) to m6 (50)")
  expect screen.contains("slack 1: from m2 (10) to m7 (60), 5 to retest")
  expect screen.contains("\n S2  m3 ") and screen.contains("1 switch, 0 errors, cost 5")
  expect screen_after("hmSov").contains("red with A, 0 misfits in 6, from m2 (10) to m6 (50)")
}

test "the top line counts the markers that are aside" {
  expect ["m", "hmlllm", "mm"].map(keys => lines_after(small_cross(), keys)[0]) == [
    " Chromosome 1  1/1  zoom 1×  best match  1 marker set aside",
    " Chromosome 1  1/1  zoom 1×  best match  2 markers set aside",
    " Chromosome 1  1/1  zoom 1×  best match",
  ]
  expect lines_after(cross_of([("white", "B"), ("red", "A")]), "m")[0]
    == " Chromosome 1  1/1  zoom 1×  1 marker set aside"
}

// Chromosome 1 is the better, but only by its first marker.
fn rival_cross() -> Cross {
  cross.parse("""
    id,fruit,a,b,c,d
    ,,1,1,2,2
    ,,0,10,0,10
    S1,white,B,-,B,B
    S2,white,B,-,B,B
    S3,white,B,B,B,B
    S4,red,A,-,A,A
    S5,red,A,-,A,A
    S6,red,A,A,B,B
    """)
}

test "another chromosome can become the best, while the open one stays open" {
  expect ["", "^m", "^mb", "^mbm"].map(keys => lines_after(rival_cross(), keys)[0]) == [
    " Chromosome 1  1/2  zoom 1×  best match",
    " Chromosome 1  1/2  zoom 1×  2 is better  1 marker set aside",
    " Chromosome 2  2/2  zoom 1×  best match  1 marker set aside",
    " Chromosome 2  2/2  zoom 1×  best match  2 markers set aside",
  ]
  expect frame_after(rival_cross(), "^m").text().contains("0 misfits in 2")
}

// Returns the row of ticks, which has the cursor.
fn ruler(shown: Cross, keys: Str, size: (Int, Int) = (80, 24)) -> Text {
  frame_after(shown, keys, size).text().lines().first_where(line => line.contains("▼"))
    else panic("the cursor is always in view")
}

test "the ruler has × at each marker that's aside, unless the cursor is there" {
  expect ["hmlllm^", "hmlllm", "hmlllmzhh"].map(keys => ruler(small_cross(), keys, (36, 24))) == [
    "      ▼───┼───×───┼───┬───×───┬───┬",
    "      ┼───┼───×───┼───┬───▼───┬───┬",
    "      ──────×───────▼────────┼─────",
  ]
}

test "a × shows where markers share a column, and only on its own chromosome" {
  shown = demo.simulated_cross()
  expect lines_after(shown, "")[0].contains("zoom 1×")
  cursor = ruler(shown, "").char_list().find('▼')
  for keys in ["m^", "m^cC^"] {
    expect ruler(shown, keys).count("×") == 1 and ruler(shown, keys).char_list().find('×') == cursor
  }

  expect ruler(shown, "m^c").count("×") == 0
}

test "with every marker aside there's no region and nothing to retest, until M takes them back" {
  all_aside = "^" + "ml".repeat(8)
  screen = screen_after(all_aside + "w")
  expect screen.contains("8 markers set aside") and screen.contains("\n No region: ")
  expect slack_caption(small_cross(), all_aside) is none and not screen.contains("╌")
  expect screen.contains("nothing to retest") and Fs.files.is_empty()

  restored = screen_after(all_aside + "M")
  expect restored.contains("white with B, 0 misfits in 6, from m3 (20) to m6 (50)")
  expect restored.contains("slack 2: from m1 (0) to m8 (70), 5 to retest")
  expect restored == screen_after("$") and screen_after(all_aside + "MM") == restored
}

test "M takes back the markers on every chromosome, and the open one stays open" {
  keys = each("^mb", "^mbm", "^mbmlm")
  expect lines_after(rival_cross(), keys + "M")[0] == " Chromosome 2  2/2  zoom 1×  1 is better"
  expect frame_after(rival_cross(), keys + "Mb").text() == frame_after(rival_cross(), "cb").text()
}

// Two chromosomes, and two traits. The markers in `emptied` have empty cells.
fn two_chromosomes(seedlings: Seedlings, emptied: Set<Text> = Set()) -> Cross {
  markers = markers_at([0, 1, 2, 3]) + markers_at([4, 5, 6], "2", "n")
  var rows = rows_of(seedlings)
  for seedling, edit row in rows {
    row.scores.push("{seedling % 2}")
    for at, marker in markers {
      if emptied.has(marker.name) { row.readings[at] = "" }
    }
  }

  cross_from(markers, rows, traits: ["fruit", "size"])
}

type ManyKeys = List<u8> where it.size <= 16

// Several of these end with an m, so that markers are often aside.
fn keys_for(choice: u8) -> Str {
  keys = [
    "m", "hm", "lm", "cm", "^m", "$m", "M", "c", "b", "t", "v", "s", "E", "o", "r", "x", "j", "+",
  ]
  keys[choice % keys.size]
}

test "after any keys, all is as it would be if the markers that are aside had empty cells" (
  seedlings: Seedlings,
  choices: ManyKeys,
) {
  var app = App.new(two_chromosomes(seedlings), usual_penalties), session = ui.Session.new((80, 24))
  var aside = Set<Text>()
  _ = render(edit session, edit app)
  for key in choices.map(choice => copy keys_for(choice)).join("").chars {
    at_cursor = copy app.chromosome().markers[app.camera.marker].name
    if key == 'm' and not aside.swap_remove(at_cursor) { aside.add(at_cursor) }
    if key == 'M' { aside.clear() }
    session.send_keys("{key}")
    _ = render(edit session, edit app)

    var model = App.new(two_chromosomes(seedlings, aside), app.penalties, app.slack)
    if app.grouping.trait_index == 1 { model.next_trait() }
    for _ in 0..app.grouping.value_index { model.next_value() }
    model.step_chromosome(app.chromosome_index - model.chromosome_index)
    expect app.count_aside() == aside.size and app.leaders() == model.leaders()
    expect app.finding() == model.finding() and app.retest_plan() == model.retest_plan()
    if app.region_index == 0 { expect app.panes == model.panes }
    for at in 0..seedlings.size { expect app.bar_of(at) == model.bar_of(at) }

    model.step_seedling(-seedlings.size)
    while model.seedling != app.seedling { model.step_seedling(1) }
    expect captions.seedling(app) == captions.seedling(model)
  }
}

test "after any keys, m and M leave the view where it is, and a second m undoes the first" (
  seedlings: Seedlings,
  choices: ManyKeys,
) {
  var app = App.new(two_chromosomes(seedlings), usual_penalties), session = ui.Session.new((80, 24))
  _ = render(edit session, edit app)
  session.send_keys(choices.map(choice => copy keys_for(choice)).join(""))
  before = render(edit session, edit app, :color).runs()
  place = (app.chromosome_index, app.camera, app.seedling)
  for at, key in ["m", "m", "M"] {
    session.send_keys(key)
    frame = render(edit session, edit app, :color)
    expect (app.chromosome_index, app.camera, app.seedling) == place
    if at == 1 { expect frame.runs() == before }
  }
}

test "the help explains m and M, and all of it still fits the usual window" {
  screen = screen_after("?")
  expect screen.contains("m M            set a marker aside (×) or take it back; M takes back all")
  expect screen.contains("q quits") and screen.contains("check for swapped markers")
  expect screen_after("?m?") == screen_after("")
}
