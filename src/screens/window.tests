// Fitting the screen into windows of any size.
import system { FakeDisk }
import extra/term_ui as ui
import ../app { App }
import ../captions
import ../crosses { Seedlings, cross_from, markers_at, rows_of, small_text }
import ../painting { Penalties, usual_penalties }
import ../reader
import ../view { min_rows }
import ./session { Keys, frame_after, render, says, screen_after }

with Fs, Disk, FileInfo, FileControl = FakeDisk.new()

test "a window that's too small says so" {
  expect screen_after("", (7, 24)).contains("Widen")
  expect screen_after("", (80, 10)).contains("taller")
}

type Step = key(u8) | resize(columns: u8, rows: u8)
type Steps = List<Step> where it.size <= 25

test "after any keys and resizes, the cursor is on the selected seedling's row" (
  seedlings: Seedlings,
  steps: Steps,
) {
  shown =
    cross_from(markers_at([0, 0, 1, 2, 2, 900]) + markers_at([4], "2", "n"), rows_of(seedlings))
  keys = "hlHL^$+-zjkJKgcCtvbr[]xsSeEoOnwmM"
  var app = App.new(shown, usual_penalties), session = ui.Session.new((30, 14))
  for step in steps {
    match step {
      :key(choice) => session.send_event(:key(:char(Char(keys[choice % keys.size])), :plain))
      :resize(columns, rows) => session.resize((columns % 50, rows % 25))
    }

    frame = render(edit session, edit app)
    if frame.columns < 8 or frame.rows < min_rows { continue }
    (column, row) = frame.cursor else panic("there's no cursor in\n{frame.text()}")
    expect 6 <= column < frame.columns
      and frame.text().lines()[row].starts_with(" S{app.listing.selected + 1} ")
  }
}

test "the names of a strawberry array's markers fit the usual window" {
  shown =
    reader.parse(small_text().replace(",m", ",AX-16651234").replace("\nS", "\nUCD-17C321P00-0"))
  screen = frame_after(shown, "x").text()
  expect screen.contains("UCD-17C321P00-04  AX-166512344 (30): read B, judged an error")
  expect screen.contains("0 switches, 1 error, cost 3")
  expect says(frame_after(shown, "sss"), "from AX-166512343 (20) to AX-166512344 (30)")
}

type NameLength = Int where 1 <= it <= 30
type UsualColumns = Int where 60 <= it <= 120
type UsualRows = Int where 24 <= it <= 30

test "in a usual window no caption is cut off, whatever the names and the keys" (
  lengths: [NameLength; 4],
  columns: UsualColumns,
  rows: UsualRows,
  switch: painting.Penalty,
  error: painting.Penalty,
  choices: Keys,
) {
  [seedling, marker, chromosome, value] =
    lengths.map(length => "w".repeat(length)) else panic("there are four")
  shown = reader.parse(
    "id,fruit,{marker}1,{marker}2,{marker}3,{marker}4\n"
      + ",,{chromosome}1,{chromosome}1,{chromosome}1,{chromosome}2\n"
      + ",,12345678,23456789,34567890,12345678\n"
      + "{seedling}1,{value},A,B,A,A\n{seedling}2,red,B,B,A,A\n"
  )

  keys = "hljc[]xrvm"
  var app = App.new(shown, Penalties { switch, error }), session = ui.Session.new((columns, rows))
  for choice in choices {
    session.send_keys("{Char(keys[choice % keys.size])}")
    frame = render(edit session, edit app)
    for text in [
      "Chromosome {app.chromosome().name}",
      captions.standing(app),
      captions.markers_aside(app),
      captions.best_region(app),
      if app.analysis.retest_plan() is some(plan) { "{plan.count()} to retest" } else { "" },
      "{app.analysis.cross.seedlings[app.listing.selected]} {captions.reading(app)}",
      captions.seedling(app),
      "penalties: switch {switch}, error {error}",
    ] {
      expect says(frame, text)
    }
  }
}
