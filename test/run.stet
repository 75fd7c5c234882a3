// Types into the built program, PROGRAM, on a terminal of its own, and checks what it draws.
//
// Whole screens are tested in src/screens/.
import exec
import io
import net
import random
import settings
import tasks
import extra/tui

const small_table: [u8] = embed "../examples/small.csv"
const patience = 60s

// Plays the program's output on `screen`, which is a terminal emulator, until that shows `text`.
fn wait_for(terminal: net.Conn, edit screen: tui.Pane, text: Str) {
  while not screen.frame(0).text().contains(text) {
    output = tasks.limit_waits(patience, () => terminal.next()) catch _ { none }
    _ = screen.push(output else panic("it didn't show {text}, but {screen.frame(0).text()}"))
  }
}

// Runs the program on a table. Each step is some keys, and what the screen has to show after them.
fn browse(contents: [u8], steps: [(Str, Str)]) {
  program = settings.program("PROGRAM") else panic("PROGRAM isn't set")
  options = exec.Start {
    input: :terminal,
    output: :terminal,
    rows: 24,
    columns: 80,
    input_permit: exec.any_input(),
  }

  io.save("table.csv", contents)
  :started(child) = exec.start("{program} table.csv", options) else panic("it didn't start")
  terminal = Exec.stream(child, :input) else panic("it has no terminal")
  var screen = tui.Pane.new(80, 24, 0)
  for (keys, expected) in steps {
    terminal.add(keys.bytes)
    wait_for(terminal, edit screen, expected)
  }

  terminal.add("q".bytes)

  // Read to the end, since it can't end while the terminal's buffer is full.
  while tasks.limit_waits(patience, () => terminal.next()) is not none {}
  if not exec.wait_for_end(child) is :exited(0) { panic("it didn't end cleanly") }
}

// This is the size of a large cross on a strawberry array: 500 seedlings, and 1,750 markers on each
// of 28 chromosomes. Each bar has one switch, and the fruit is white with B at c20m1000.
fn large_table() -> Text {
  (seedlings, chromosomes, markers) = (500, 28, 1750)
  var names = "seedling,fruit", homes = ",", positions = ","
  for chromosome in 1..=chromosomes {
    for marker in 0..markers {
      names.add(",c{chromosome}m{marker}")
      homes.add(",{chromosome}")
      positions.add(",{marker}")
    }
  }

  var text = "{names}\n{homes}\n{positions}\n", rng = random.new(1)
  for seedling in 1..=seedlings {
    var readings = "", fruit = ""
    for chromosome in 1..=chromosomes {
      // The first two seedlings switch on either side of the gene.
      switch = if seedling <= 2 { 999 + seedling } else { rng.below(markers) }
      (before, after) = if rng.chance(0.5) { (",A", ",B") } else { (",B", ",A") }
      readings.add(before.repeat(switch) + after.repeat(markers - switch))
      at_gene = if switch > 1000 { before } else { after }
      if chromosome == 20 {
        fruit = if at_gene == ",B" { "white" } else { "red" }
      }
    }

    text.add("S{seedling},{fruit}{readings}\n")
  }

  text
}

fn main() {
  browse(small_table, [
    ("", "white with B, 0 misfits in 6, from m3 (20) to m6 (50)"),
    ("x", "S4  m4 (30): read B, judged an error"),
    ("o", "slack 1: from m2 (10) to m7 (60), 5 to retest"),
    ("w", "Wrote retest-1.csv"),
  ])
  browse(io.read("retest-1.csv"), [("", "white with B, 0 misfits in 4, from m3 (20) to m6 (50)")])
  browse(large_table(), [
    ("", "0 misfits in 500, from c20m999 (999) to c20m1001 (1001)"),
    ("JJK", "  6-10 of "),
    ("S", "switch 5, error 3"),
    ("]m", "0 misfits in 500, from c20m999 (999) to c20m1002 (1002)"),
    ("cm", "2 markers set aside"),
    ("Mb", "0 misfits in 500, from c20m999 (999) to c20m1001 (1001)"),
    ("]", "c20m1001 (1001): read"),
    ("O".repeat(248), "slack 250: from c20m0 (0) to c20m1749 (1749)"),
    ("w", "Wrote retest-2.csv"),
    ("c", "20 is better"),
  ])
  browse(io.read("retest-2.csv"), [("", "from c20m999 (999) to c20m1001 (1001)")])
}
