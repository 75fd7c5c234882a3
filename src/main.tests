// These tests run the real main on a fake terminal. Time is simulated, so waiting takes no time.
import file_details
import sockets { FakeSignals }
import system { FakeDisk, FakeEnv, FakeLog, FakeStdin, FakeStdout }
import unix { FakeTerminal }
import extra/tui
import ./crosses { small_text }
import ./helpers { glyphs, row_of }
import ./reader

fn disk_with_table() -> FakeDisk {
  var disk = FakeDisk.new()
  disk.files["small.csv"] = small_text().into_bytes()
  disk
}

with Env = FakeEnv { vars: Map(), arguments: ["small.csv"] },
  Fs, Disk, FileInfo, FileControl = disk_with_table(),
  Log = FakeLog.new(),
  Signals = FakeSignals.new(),
  Stdin = FakeStdin { input: [], stays_open: true },
  Stdout, Console = FakeStdout.new(),
  Terminal = FakeTerminal.new()

// Returns what was on the screen just before the program put the terminal back.
fn last_frame() -> tui.Frame {
  var screen = tui.Pane.new(80, 24, 0)
  _ = screen.push(Stdout.out.cut_bytes("\x1b[?1049l").0)
  screen.frame(0)
}

fn last_screen() -> Text { last_frame().text() }

test "q quits, and the terminal is put back" {
  // If the q were lost, the program would rightly keep running.
  run_as_written()
  Stdin.after(2s, "q")
  expect main() == 0 and Terminal.mode is :normal
  expect Stdout.out.contains("Chromosome")
}

test "Ctrl-C isn't a success" {
  run_as_written()
  Stdin.after(1s, "\x03")
  expect main() == 130
}

test "the terminal is put back after SIGTERM" {
  run_as_written()  // If the signal were lost, the program would rightly keep running.
  Signals.after(1s, :term)
  _ = main()
  expect Terminal.mode is :normal and Signals.exit_signal == :term
}

test "it says so if there's no terminal" {
  Terminal.attached = false
  expect main() == 1 and Log.lines.any(line => line.contains("can't use the terminal"))
}

test "a mistake in the table is reported with its line" {
  Fs.files["small.csv"] = small_text().replace("S5,red,B", "S5,red,H").into_bytes()
  Stdin.after(1s, "q")  // A damaged copy of the table may be a valid one.
  expect main() == 1
  expect Log.lines
    == [`strawberry: small.csv, line 8: the reading at m1 is "H", but has to be A, B or -`]
}

test "a space outside a cell's quotes is refused, and so is a CR alone for each line's end" {
  run_as_written()
  (before, after, line) =
    each(("S1,white,", `S1, "white",`, 4), ("S1,white,", `S1,"white" ,`, 4), ("\n", "\r", 1))
  Fs.files["small.csv"] = small_text().replace(before, after).into_bytes()
  expect main() == 1 and Log.lines[0].starts_with("strawberry: small.csv, line {line}: ")
}

test "a missing table is reported" {
  Env.arguments = ["other.csv"]
  Stdin.after(1s, "q")
  expect main() == 1 and Log.lines.any(line => line.contains("no such file"))
}

test "the penalties come from the command line" {
  run_as_written()
  Env.arguments = ["small.csv", "--switch", "7", "-e", "9"]
  Stdin.after(1s, "q")
  expect main() == 0 and last_screen().contains("switch 7, error 9")
}

test "a penalty stops at 1,000" {
  run_as_written()
  (keys, penalty) = each(("SEq", 1000), ("SEseq", 999))
  Env.arguments = ["small.csv", "--switch", "1000", "--error", "1000"]
  for at, key in keys.char_list() { Stdin.after(1s * (at + 1), "{key}") }
  expect main() == 0 and last_screen().contains("penalties: switch {penalty}, error {penalty}")
}

test "a penalty that's out of range is refused" {
  Env.arguments = ["small.csv", each("--switch", "--error"), each("0", "1001", "1.5")]
  Stdin.after(1s, "q")
  expect main() == 2
}

test "the slack comes from the command line, and stops at 1,000" {
  run_as_written()
  (slack, keys) = each(("1000", "q"), ("999", "OOq"))
  Env.arguments = ["small.csv", "--slack", slack]
  for at, key in keys.char_list() { Stdin.after(1s * (at + 1), "{key}") }
  expect main() == 0 and last_screen().contains("slack 1000: from m1 (0) to m8 (70), 5 to retest")
}

test "a slack that's out of range is refused" {
  Env.arguments = ["small.csv", "--slack", each("-1", "1001", "x")]
  Stdin.after(1s, "q")
  expect main() == 2
}

test "with no table, it shows the demo" {
  run_as_written()
  Env.arguments = []
  Stdin.after(1s, "q")
  expect main() == 0 and last_screen().contains("Chromosome demo1")
}

test "A, B and a switch have three colors, however few the terminal has" {
  run_as_written()
  (term, color_term) =
    each(("xterm", "truecolor"), ("xterm-256color", ""), ("xterm", ""), ("linux", ""))
  Env.vars = Map.of_pairs([("TERM", term), ("COLORTERM", color_term)])
  Stdin.after(1s, "q")
  expect main() == 0
  row = row_of(last_frame(), "S2")
  (a, switch, b) = (row[10], row[30], row[40])
  expect glyphs([a, switch, b]) == "▇░▇"
  expect a.style.color != b.style.color
  expect switch.style.color != a.style.color and switch.style.color != b.style.color
}

test "where there's no color, A and B have different characters" {
  run_as_written()
  (term, no_color) = each(("xterm-256color", "1"), ("dumb", ""))
  Env.vars = Map.of_pairs([("TERM", term), ("NO_COLOR", no_color)])
  Stdin.after(1s, "q")
  expect main() == 0
  row = row_of(last_frame(), "S2")
  expect glyphs([row[10], row[30], row[40]]) == "█░─"
  expect row.all(drawn => drawn.style.color is :usual)
}

test "a letter that a spreadsheet didn't save as UTF-8 is reported with its line" {
  run_as_written()
  (before, after) = small_text().cut_text("red,B")
  Fs.files["small.csv"] = concat([before, "ros", [0xe9], ",B", after else panic("S5 is red")])
  expect main() == 1
  expect Log.lines
    == ["strawberry: small.csv, line 8: this isn't UTF-8, so save the table as UTF-8"]
}

type SeedlingLine = Int where 4 <= it <= 10

test "whatever byte spoils a reading, the table is refused with its line" (
  byte: u8,
  line: SeedlingLine,
  uses_crlf: Bool,
) {
  run_as_written()
  var contents = List<u8>()
  for at, row in small_text().replace("white", "白").lines() {
    contents.extend(row)
    if at + 1 == line { contents.extend([byte, 'A']) }
    contents.extend(if uses_crlf { "\r\n" } else { "\n" })
  }

  Fs.files["small.csv"] = contents
  place = if byte == '\n' { line + 1 } else { line }
  expect main() == 1 and Log.lines[0].starts_with("strawberry: small.csv, line {place}: ")
}

test "w never writes over a file, even the table that's open" {
  run_as_written()
  original = small_text().replace("fruit", "why").replace("S2", `"S2, row ""7"""`)
  Fs.files["retest-1.csv"] = copy original.bytes
  Env.arguments = ["retest-1.csv"]
  Stdin.after(1s, "w")
  Stdin.after(2s, "w")
  Stdin.after(3s, "\x03")  // A q would clear the notice.
  expect main() == 130 and last_screen().contains("Wrote retest-3.csv")
  expect Fs.files["retest-1.csv"] == original.bytes
  for name in ["retest-2.csv", "retest-3.csv"] {
    written = reader.parse_file(Fs.files[name])
    expect written.traits.map(each => copy each.name) == ["why", "why2"]
    expect written.seedlings[0] == `S2, row "7"`
  }
}

test "w says that a folder can't be written to" {
  run_as_written()
  file_details.chmod(".", 0o555)
  Stdin.after(1s, "w")
  Stdin.after(2s, "\x03")
  expect main() == 130 and last_screen().contains("Couldn't write ./retest-1.csv: access is denied")
}
