// Setting markers aside, and taking them back.
import system { FakeDisk }
import extra/term_ui as ui
import ../app { App }
import ../captions
import ../cross { Cross }
import ../crosses { Seedlings, cross_from, cross_of, markers_at, rows_of, small_cross, small_text }
import ../demo
import ../helpers { glyphs, row_of }
import ../painting { usual_penalties }
import ../reader
import ./session {
  bar_on, colors, frame_after, left_arrow, lines_after, marks, render, right_arrow, says,
  screen_after, slack_caption,
}

with Fs, Disk, FileInfo, FileControl = FakeDisk.new()

test "a marker that's aside has no errors and costs nothing, until m takes it back" {
  on_s4 = "jjjjj"
  expect screen_after(on_s4).contains("0 switches, 1 error, cost 3")
  screen = screen_after(on_s4 + "m")
  expect screen.contains("\n S4  m4 (30): read B, set aside\n 0 switches, 0 errors, cost 0 ")
  expect screen.contains("white with B, 0 misfits in 6, from m3 (20) to m6 (50)")
  expect screen_after(on_s4 + "m^x") == screen_after(on_s4 + "m^")
  expect screen_after(on_s4 + "mxm") == screen_after(on_s4)
}

test "x passes over a marker that's aside, to the errors at the others" {
  shown = reader.parse(small_text() + "S8,-,B,A,B,B,B,B,A,B\n")
  expect frame_after(shown, "mx").text().contains("S8  m2 (10): read A, judged an error")
  expect frame_after(shown, "mxxx").text() == frame_after(shown, "mx").text()
}

test "a reading that's aside is still shown as it was recorded, dimmed and never as an error" {
  frame = frame_after(small_cross(), "m", (43, 26), :color)
  expect glyphs(row_of(frame, "S4")[6..42]) == "A▇▇▇▇A▇▇▇▇A▇▇▇▇B▇▇▇▇A▇▇▇▇A▇▇▇▇A▇▇▇▇A"
  expect colors(row_of(frame, "S4")[6..42]) == "s".repeat(36)
  expect glyphs(row_of(frame, "S4").filter(drawn => drawn.style.dim)) == "B"

  // The switch's gap now reaches over it.
  expect glyphs(row_of(frame, "S2")[6..42]) == "A▇▇▇▇A▇▇▇▇A░░░░B░░░░B▇▇▇▇B▇▇▇▇B▇▇▇▇B"
  expect says(frame, "S2 m4 (30): read B, set aside, near a switch")
  expect screen_after("jlm").contains("S3  m5 (40): no reading, set aside, near a switch")
}

test "the brackets and their seedlings follow the markers that are aside" {
  frames = ["hm", "hmlllm", "hmlllmhhhm"].map(keys => frame_after(small_cross(), keys))
  expect frames.map(frame => copy frame.text().lines()[1]) == [
    " white with B, 0 misfits in 6, from m2 (10) to m6 (50)",
    " white with B, 0 misfits in 6, from m2 (10) to m7 (60)",
    " white with B, 0 misfits in 6, from m3 (20) to m7 (60)",
  ]
  expect frames.map(frame => marks(frame, 7)) == [".[].[**", ".[].[]*", ".[].*]*"]
}

test "setting a marker aside can make an error of the reading beside it" {
  frame = frame_after(small_cross(), "jjjj$m")
  expect frame.text().contains("\n S6  m8 (70): read B, set aside\n 0 switches, 1 error, cost 3 ")
  expect screen_after("$mxx").contains("S6  m7 (60): read B, judged an error")
  expect marks(frame, 7) == ".[].*.*"
  expect slack_caption(small_cross(), "$m") == "slack 2: from m1 (0) to m8 (70), 4 to retest"
}

test "a seedling whose only reading is aside isn't painted, counted or to retest" {
  shown = cross_of([("white", "BBBB"), ("white", "BBBB"), ("red", "AAAA"), ("red", "-B--")])
  (before, after) = (frame_after(shown, ""), frame_after(shown, "^lm"))
  expect says(before, "white with B, 1 misfit in 4, from m1 (0) to m4 (30)")
  expect says(after, "white with B, 0 misfits in 3, from m1 (0) to m4 (30)")
  expect says(before, ", 1 to retest") and says(after, ", 0 to retest")
  expect marks(after, 4) == "...."
  expect bar_on(after.text(), "S4").replace("·", "") == "B"
}

test "a marker stays aside when the penalties, the slack or the trait's value change" {
  screen = screen_after("hmSo")
  expect screen.contains("white with B, 0 misfits in 6, from m2 (10) to m6 (50)")
  expect screen.contains("slack 1: from m2 (10) to m7 (60), 5 to retest")
  expect screen.contains("\n S2  m3 ") and screen.contains("1 switch, 0 errors, cost 5")
  expect screen_after("hmSov").contains("red with A, 0 misfits in 6, from m2 (10) to m6 (50)")
}

test "with every marker aside there's no region and nothing to retest, until M takes them back" {
  all_aside = "^" + "ml".repeat(8)
  screen = screen_after(all_aside + "w")
  expect screen.contains("8 markers set aside") and screen.contains("\n No region: ")
  expect slack_caption(small_cross(), all_aside) is none and not screen.contains("╌")
  expect screen.contains("nothing to retest") and Fs.files.is_empty()

  restored = screen_after(all_aside + "M")
  expect restored.contains("white with B, 0 misfits in 6, from m3 (20) to m6 (50)")
  expect restored.contains("slack 2: from m1 (0) to m8 (70), 5 to retest")
  expect restored == screen_after("$") and screen_after(all_aside + "MM") == restored
}

test "the top line counts the markers that are aside" {
  expect ["m", "hmlllm", "mm"].map(keys => lines_after(small_cross(), keys)[0]) == [
    " Chromosome 1  1/1  zoom 1×  best match  1 marker set aside",
    " Chromosome 1  1/1  zoom 1×  best match  2 markers set aside",
    " Chromosome 1  1/1  zoom 1×  best match",
  ]
  expect lines_after(cross_of([("white", "B"), ("red", "A")]), "m")[0]
    == " Chromosome 1  1/1  zoom 1×  1 marker set aside"
}

// Returns the row of ticks, which has the cursor.
fn ruler(shown: Cross, keys: Str, size: (Int, Int) = (80, 24)) -> Text {
  frame_after(shown, keys, size).text().lines().first_where(line => line.contains("▼"))
    else panic("the cursor is always in view")
}

test "the ruler has × at each marker that's aside, unless the cursor is there" {
  expect ["hmlllm^", "hmlllm", "hmlllmzhh"].map(keys => ruler(small_cross(), keys, (36, 24))) == [
    "      ▼───┼───×───┼───┬───×───┬───┬",
    "      ┼───┼───×───┼───┬───▼───┬───┬",
    "      ──────×───────▼────────┼─────",
  ]
}

test "a × shows where markers share a column, and only on its own chromosome" {
  shown = demo.simulated_cross()
  expect lines_after(shown, "")[0].contains("zoom 1×")
  cursor = ruler(shown, "").char_list().find('▼')
  for keys in ["m^", "m^cC^"] {
    expect ruler(shown, keys).count("×") == 1 and ruler(shown, keys).char_list().find('×') == cursor
  }

  expect ruler(shown, "m^c").count("×") == 0
}

// The marker that the line about the selected seedling names.
fn cursor_marker(shown: Cross, keys: Str) -> Text {
  lines_after(shown, keys).first_where(line => line.contains("): "))?.words().get(1)
    else panic("a reading is always described")
}

test "zoomed out, the arrows can come back to another marker than the one that m set aside" {
  shown = demo.simulated_cross()
  there_and_back = "m" + right_arrow + left_arrow
  expect says(frame_after(shown, "m"), "1 marker set aside")
  expect cursor_marker(shown, "m") == "m1.36" and cursor_marker(shown, there_and_back) == "m1.37"
  expect says(frame_after(shown, there_and_back + "m"), "2 markers set aside")

  // At close zoom they pass over none.
  expect cursor_marker(shown, "z" + there_and_back) == "m1.36"
  expect not says(frame_after(shown, "z" + there_and_back + "m"), "set aside")
}

// Chromosome 1 is the better, but only by its first marker.
fn rival_cross() -> Cross {
  reader.parse("""
    id,fruit,a,b,c,d
    ,,1,1,2,2
    ,,0,10,0,10
    S1,white,B,-,B,B
    S2,white,B,-,B,B
    S3,white,B,B,B,B
    S4,red,A,-,A,A
    S5,red,A,-,A,A
    S6,red,A,A,B,B
    """)
}

test "another chromosome can become the best, while the open one stays open" {
  expect ["", "^m", "^mb", "^mbm"].map(keys => lines_after(rival_cross(), keys)[0]) == [
    " Chromosome 1  1/2  zoom 1×  best match",
    " Chromosome 1  1/2  zoom 1×  2 is better  1 marker set aside",
    " Chromosome 2  2/2  zoom 1×  best match  1 marker set aside",
    " Chromosome 2  2/2  zoom 1×  best match  2 markers set aside",
  ]
  expect frame_after(rival_cross(), "^m").text().contains("0 misfits in 2")
}

test "M takes back the markers on every chromosome, and the open one stays open" {
  keys = each("^mb", "^mbm", "^mbmlm")
  expect lines_after(rival_cross(), keys + "M")[0] == " Chromosome 2  2/2  zoom 1×  1 is better"
  expect frame_after(rival_cross(), keys + "Mb").text() == frame_after(rival_cross(), "cb").text()
}

// Two chromosomes, and two traits. The markers in `emptied` have empty cells.
fn two_chromosomes(seedlings: Seedlings, emptied: Set<Text> = Set()) -> Cross {
  markers = markers_at([0, 1, 2, 3]) + markers_at([4, 5, 6], "2", "n")
  var rows = rows_of(seedlings)
  for seedling, edit row in rows {
    row.scores.push("{seedling % 2}")
    for at, marker in markers {
      if emptied.has(marker.name) { row.readings[at] = "" }
    }
  }

  cross_from(markers, rows, traits: ["fruit", "size"])
}

type ManyKeys = List<u8> where it.size <= 16

// Several of these end with an m, so that markers are often aside.
fn keys_for(choice: u8) -> Str {
  keys = [
    "m", "hm", "lm", "cm", "^m", "$m", "M", "c", "b", "t", "v", "s", "E", "o", "r", "x", "j", "+",
  ]
  keys[choice % keys.size]
}

test "after any keys, all is as it would be if the markers that are aside had empty cells" (
  seedlings: Seedlings,
  choices: ManyKeys,
) {
  var app = App.new(two_chromosomes(seedlings), usual_penalties), session = ui.Session.new((80, 24))
  var aside = Set<Text>()
  _ = render(edit session, edit app)
  for key in choices.map(choice => copy keys_for(choice)).join("").chars {
    at_cursor = copy app.chromosome().markers[app.camera.marker].name
    if key == 'm' and not aside.swap_remove(at_cursor) { aside.add(at_cursor) }
    if key == 'M' { aside.clear() }
    session.send_keys("{key}")
    _ = render(edit session, edit app)

    var model =
      App.new(two_chromosomes(seedlings, aside), app.analysis.penalties, app.analysis.slack)
    if app.analysis.grouping.trait_index == 1 { model.next_trait() }
    for _ in 0..app.analysis.grouping.value_index { model.next_value() }
    model.step_chromosome(app.analysis.chromosome_index - model.analysis.chromosome_index)
    expect app.analysis.count_aside() == aside.size
      and app.analysis.leaders() == model.analysis.leaders()
    expect app.analysis.finding() == model.analysis.finding()
      and app.analysis.retest_plan() == model.analysis.retest_plan()
    if app.region_index == 0 { expect app.listing.panes == model.listing.panes }
    for at in 0..seedlings.size { expect app.analysis.bar_of(at) == model.analysis.bar_of(at) }

    model.listing.step(-seedlings.size)
    while model.listing.selected != app.listing.selected { model.listing.step(1) }
    expect captions.seedling(app) == captions.seedling(model)
  }
}

test "after any keys, m and M leave the view where it is, and a second m undoes the first" (
  seedlings: Seedlings,
  choices: ManyKeys,
) {
  var app = App.new(two_chromosomes(seedlings), usual_penalties), session = ui.Session.new((80, 24))
  _ = render(edit session, edit app)
  session.send_keys(choices.map(choice => copy keys_for(choice)).join(""))
  before = render(edit session, edit app, :color).runs()
  place = (app.analysis.chromosome_index, app.camera, app.listing.selected)
  for at, key in ["m", "m", "M"] {
    session.send_keys(key)
    frame = render(edit session, edit app, :color)
    expect (app.analysis.chromosome_index, app.camera, app.listing.selected) == place
    if at == 1 { expect frame.runs() == before }
  }
}
