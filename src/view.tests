// A Session runs the view with no terminal.
import ./cross { Cross }
import ./helpers { small_cross }
import ./painting { Penalties }

const usual = Penalties { switch: 4, error: 3 }
const right = "\x1b[C"
const down = "\x1b[B"

fn render(edit session: ui.Session, edit app: App) -> tui.Frame {
  session.render((edit provider) => with ui.View = edit provider { show(edit app, :monochrome) })
}

fn frame_after(shown: Cross, keys: Str, size: (Int, Int) = (80, 24)) -> tui.Frame {
  var app = App.new(shown, usual), session = ui.Session.new(size)
  _ = render(edit session, edit app)
  session.send_keys(keys)
  render(edit session, edit app)
}

fn screen_after(keys: Str, size: (Int, Int) = (80, 24)) -> Text {
  frame_after(small_cross(), keys, size).text()
}

// Returns the part of a seedling's row that follows its name and its margin.
fn bar_on(screen: Str, name: Str) -> Text {
  line = screen.lines().first_where(line => line.starts_with(" {name} "))
    else panic("no {name} in\n{screen}")
  line[name.size + 4..]
}

test "each seedling is a bar, with a switch across its whole gap" {
  screen = screen_after("", (36, 24))
  expect bar_on(screen, "S1") == "─────────────────────────────"
  expect bar_on(screen, "S2") == "████████░░░░░────────────────"
  expect bar_on(screen, "S3") == "────────────░░░░░░░░░████████"
  expect bar_on(screen, "S4") == "█████████████████████████████"
}

test "the selection moves, stops at the ends and stays in view" {
  expect ui.highlighted_text(frame_after(small_cross(), "k" + down)).contains("S2")
  expect ui.highlighted_text(frame_after(small_cross(), "J", (80, 8))).contains("S3")
  expect ui.highlighted_text(frame_after(small_cross(), "JJJJ", (80, 8))).contains("S7")
}

test "c and C go around the chromosomes" {
  three = cross.parse("id,p,q,r\n,1A,1B,2A\n,0,0,0\nS1,A,B,-\n")
  expect frame_after(three, "c").text().contains("Chromosome 1B  2 of 3")
  expect frame_after(three, "C").text().contains("Chromosome 2A  3 of 3")
}

test "a window that's too narrow says so" { expect screen_after("", (7, 24)).contains("Widen") }

test "the ruler has a tick for each marker, and the cursor" {
  screen = screen_after(right + "ll" + "h", (36, 24))
  expect screen.contains("      0   10      30      50\n      ┼───┼───▼───┼───┬───┼───┬───┬\n")
}

test "zooming in and panning shows another part of each bar" {
  screen = screen_after("++-$", (36, 24))
  expect bar_on(screen, "S6") == "█████████████░░░░░░░─────────"
  expect screen_after("+$^", (36, 24)) == screen_after("z", (36, 24))
  expect screen_after("LLL", (36, 24)) == screen_after("$", (36, 24))
}
