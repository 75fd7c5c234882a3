// The tests in this folder type keys and read the screen, with a file for each subject. These are
// the helpers that several of them use. A Session runs the view with no terminal.
import extra/term_ui as ui
import extra/tui
import ../app { App }
import ../cross { Cross }
import ../crosses { small_cross }
import ../helpers { Drawn, glyphs, row_of, strawberry, teal }
import ../looks { Palette }
import ../painting { usual_penalties }
import ../view

pub const left_arrow = "\x1b[D"
pub const right_arrow = "\x1b[C"

pub fn render(
  edit session: ui.Session,
  edit app: App,
  palette: Palette = :monochrome,
) -> tui.Frame {
  session.render((edit provider) => with ui.View = edit provider { view.show(edit app, palette) })
}

pub fn frame_after(
  shown: Cross,
  keys: Str,
  size: (Int, Int) = (80, 24),
  palette: Palette = :monochrome,
) -> tui.Frame {
  var app = App.new(shown, usual_penalties), session = ui.Session.new(size)
  _ = render(edit session, edit app, palette)
  session.send_keys(keys)
  render(edit session, edit app, palette)
}

// The screen for the small example.
pub fn screen_after(keys: Str, size: (Int, Int) = (80, 24)) -> Text {
  frame_after(small_cross(), keys, size).text()
}

pub fn lines_after(shown: Cross, keys: Str) -> List<Text> {
  frame_after(shown, keys).text().lines().map(line => copy line)
}

// Generated choices, for `keys_from`.
pub type Keys = List<u8> where it.size <= 6

pub fn keys_from(keys: Str, choices: [u8]) -> Text {
  choices.map(choice => "{Char(keys[choice % keys.size])}").join("")
}

// Whether the screen has all of a text, on one row or on several.
pub fn says(frame: tui.Frame, text: Str) -> Bool {
  frame.text().words().list().join("").contains(text.words().list().join(""))
}

// Returns the part of a seedling's row that follows its name and its margin.
pub fn bar_on(screen: Str, name: Str) -> Text {
  line = screen.lines().first_where(line => line.starts_with(" {name} "))
    else panic("no {name} in\n{screen}")
  line[name.size + 4..]
}

// Returns the mark beside each of the first few seedlings, from S1 on, or a dot if it has none.
pub fn marks(frame: tui.Frame, count: Size) -> Text {
  List.filled_by(count, at => glyphs(row_of(frame, "S{at + 1}")[4..5]).replace(" ", ".")).join("")
}

// Returns a letter for each column's color: s for strawberry, t for teal, or ! for an error.
pub fn colors(row: [Drawn]) -> Text {
  row
    .map(drawn => if drawn.style.reverse {
      "!"
    } else if drawn.style.color == strawberry {
      "s"
    } else if drawn.style.color == teal {
      "t"
    } else {
      "."
    })
    .join("")
}

// Returns the headings, and the first word of each seedling's row.
pub fn outline(screen: Str) -> List<Text> {
  screen.lines().filter_map(line => {
    if line.contains("-") and line.contains(" of ") { return line.trim().cut_text("  ").0 }
    if line.starts_with(" S") and not line.contains("): ") { line.words().first() } else { none }
  })
}

// Returns the screen's rows from the fit track down, however many the captions above it take.
pub fn from_fit_track(screen: Str) -> List<Text> {
  lines = screen.lines()
  top = lines.find_where(line => line.starts_with(" fit ")) else panic("no fit track in\n{screen}")
  lines[top..].map(line => copy line)
}

// Returns the caption of the outer brackets, if there is one.
pub fn slack_caption(shown: Cross, keys: Str, size: (Int, Int) = (120, 30)) -> Text? {
  lines = frame_after(shown, keys, size).text().lines().map(line => copy line.trim())
  lines.first_where(line => line.starts_with("slack "))
}

pub fn selected(shown: Cross, keys: Str) -> Text {
  ui.highlighted_text(frame_after(shown, keys)).lines().first_where(line => line.starts_with("S"))
    else panic("a seedling is selected")
}
