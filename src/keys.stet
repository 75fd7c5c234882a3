// What each key does. help.stet and footer.stet list them for the breeder.
import extra/term_ui as ui
import extra/tui { Key, Mods }
import ./app { App }
import ./sheet

// A notice lasts until the next key, which then does its usual job too.
pub fn clear_notice(edit app: App) {
  ui.intercept_keys(_ => {
    app.notice = none
    false
  })
}

// These work even if the window is too small for the chart.
pub fn quit_or_open_help(edit app: App) {
  if is_typed('q') { ui.quit() }
  if is_typed('?') { app.shows_help = true }
}

pub fn quit_or_close_help(edit app: App) {
  if is_either(:escape, '?') { app.shows_help = false }
  if is_typed('q') { ui.quit() }
}

// `columns` is how many the screen has for the bars, and `room` how many rows it has for the panes.
pub fn browse(edit app: App, columns: Size, room: Size) {
  camera_keys(edit app, columns)
  seedling_keys(edit app, room)
  chromosome_keys(edit app)
  trait_keys(edit app)
  penalty_keys(edit app)
  aside_keys(edit app)
  retest_keys(edit app)
  jump_keys(edit app, columns)
}

fn is_typed(char: Char) -> Bool { ui.is_pressed(:char(char)) }

// Every handler has to be asked in every pass, so `or` won't do.
fn is_either(key: Key, char: Char, mods: Mods = :plain) -> Bool {
  [ui.is_pressed(key, mods), is_typed(char)].has(true)
}

fn camera_keys(edit app: App, columns: Size) {
  if is_either(:left, 'h') { app.pan(columns, -1) }
  if is_either(:right, 'l') { app.pan(columns, 1) }
  page = max(columns / 2, 1)
  if is_either(:left, 'H', :shift) { app.pan(columns, -page) }
  if is_either(:right, 'L', :shift) { app.pan(columns, page) }
  if is_either(:home, '^') { app.go_to_start() }
  if is_either(:end, '$') { app.go_to_end() }
  if is_either(:char('='), '+') { app.step_zoom(columns, 1) }
  if is_typed('-') { app.step_zoom(columns, -1) }
  if is_typed('z') { app.toggle_zoom(columns) }
}

fn seedling_keys(edit app: App, room: Size) {
  if is_either(:up, 'k') { app.listing.step(-1) }
  if is_either(:down, 'j') { app.listing.step(1) }
  if is_either(:page_up, 'K') { app.listing.turn_page(room, :up) }
  if is_either(:page_down, 'J') { app.listing.turn_page(room, :down) }
  if is_typed('g') { app.listing.next_group() }
}

fn chromosome_keys(edit app: App) {
  if is_typed('c') { app.step_chromosome(1) }
  if is_typed('C') { app.step_chromosome(-1) }
}

fn trait_keys(edit app: App) {
  if is_typed('t') { app.next_trait() }
  if is_typed('v') { app.next_value() }
}

fn penalty_keys(edit app: App) {
  if is_typed('s') { app.step_penalties(-1, 0) }
  if is_typed('S') { app.step_penalties(1, 0) }
  if is_typed('e') { app.step_penalties(0, -1) }
  if is_typed('E') { app.step_penalties(0, 1) }
}

fn aside_keys(edit app: App) {
  if is_typed('m') { app.toggle_aside() }
  if is_typed('M') { app.take_all_back() }
}

fn retest_keys(edit app: App) {
  if is_typed('o') { app.step_slack(-1) }
  if is_typed('O') { app.step_slack(1) }
  if is_typed('n') { app.next_to_retest() }
  if is_typed('w') { app.notice = write_sheet(app) }
}

// Returns what to tell the breeder.
fn write_sheet(app: App) -> Text {
  rows = app.analysis.sheet_rows() else return "There's nothing to retest, so no sheet was written."
  name = sheet.save(rows) catch e { return "Couldn't write {e.unquoted()}" }
  "Wrote {name}"
}

fn jump_keys(edit app: App, columns: Size) {
  if is_typed('b') { app.go_to_best_chromosome() }
  if is_typed('r') { app.go_to_region() }
  if is_typed('[') { app.go_to_edge(columns, :left) }
  if is_typed(']') { app.go_to_edge(columns, :right) }
  if is_typed('x') { app.go_to_error(columns) }
}
