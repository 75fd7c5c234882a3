// What the screen shows, and what each key does.
import extra/term_ui as ui
import extra/tui { Key, Mods, Run }
import ./app { App }
import ./captions
import ./chart
import ./footer { Legend }
import ./help
import ./looks { Palette }
import ./scene { Layout }
import ./sheet

// The text above and below the bars takes ten rows, unless it wraps.
pub const min_rows = 11

// This many of those rows are captions, which wrap if they're too long.
const caption_count = 4

// This runs again after every key, so the state changes only inside a handler.
pub fn show(edit app: App, palette: Palette) {
  ui.intercept_keys(_ => {
    app.notice = none
    false
  })

  ui.with_size((columns, rows) => {
    layout = Layout.of(app, columns) else return ui.text("Widen the window, or press q to quit.")
    if rows < min_rows {
      return ui.text("Make the window taller, or press q to quit.")
    }

    // The captions share the spare rows, so that the selected bar always has one.
    caption_rows = 1 + (rows - min_rows) / caption_count
    caption(title(app, layout.columns), caption_rows)
    caption([Run { text: captions.best_region(app) }], caption_rows)
    legend = Legend.of(palette, columns)
    var room: Size = 0
    ui.canvas((edit frame) => {
      room = chart.draw(edit frame, app, layout, palette, legend.overflow)
    })

    caption(selection(app), caption_rows)
    caption(notice(app) else cost(app), caption_rows)
    footer.show(legend, columns)
    camera_keys(edit app, layout.columns)
    seedling_keys(edit app, room)
    chromosome_keys(edit app)
    trait_keys(edit app)
    penalty_keys(edit app)
    aside_keys(edit app)
    retest_keys(edit app)
    jump_keys(edit app, layout.columns)
  })

  if is_typed('q') { ui.quit() }
  if is_typed('?') { app.shows_help = true }
  if app.shows_help {
    help.show(() => {
      if is_either(:escape, '?') { app.shows_help = false }
      if is_typed('q') { ui.quit() }
    })
  }
}

fn caption(take runs: List<Run>, max_rows: Size) {
  ui.column(height: :at_most(max_rows), padding: (1, 0), () => ui.styled_text(runs))
}

fn title(app: App, columns: Size) -> List<Run> {
  zoom = app.camera.shown_zoom(app.chromosome().markers, columns)
  remarks =
    [captions.standing(app), captions.markers_aside(app)].filter(text => not text.is_empty())
  [
    Run { text: "Chromosome {app.chromosome().name}", style: looks.strong },
    Run {
      text: "  {app.analysis.chromosome_index + 1}/{app.analysis.cross.chromosomes.size}",
      style: looks.muted,
    },
    Run { text: "  zoom {1 << zoom}×" },
    Run { text: "  {remarks.join("  ")}", style: looks.bracket },
  ]
}

fn selection(app: App) -> List<Run> {
  [
    Run { text: app.analysis.cross.seedlings[app.listing.selected], style: looks.strong },
    Run { text: "  {captions.reading(app)}" },
  ]
}

fn cost(app: App) -> List<Run> {
  [
    Run { text: captions.seedling(app) },
    Run {
      text: "  penalties: switch {app.analysis.penalties.switch}, error {app.analysis.penalties.error}",
      style: looks.muted,
    },
  ]
}

fn notice(app: App) -> List<Run>? { [Run { text: try app.notice, style: looks.bracket }] }

fn is_typed(char: Char) -> Bool { ui.is_pressed(:char(char)) }

// Every handler has to be asked in every pass, so `or` won't do.
fn is_either(key: Key, char: Char, mods: Mods = :plain) -> Bool {
  [ui.is_pressed(key, mods), is_typed(char)].has(true)
}

fn camera_keys(edit app: App, columns: Size) {
  if is_either(:left, 'h') { app.pan(columns, -1) }
  if is_either(:right, 'l') { app.pan(columns, 1) }
  page = max(columns / 2, 1)
  if is_either(:left, 'H', :shift) { app.pan(columns, -page) }
  if is_either(:right, 'L', :shift) { app.pan(columns, page) }
  if is_either(:home, '^') { app.go_to_start() }
  if is_either(:end, '$') { app.go_to_end() }
  if is_either(:char('='), '+') { app.step_zoom(columns, 1) }
  if is_typed('-') { app.step_zoom(columns, -1) }
  if is_typed('z') { app.toggle_zoom(columns) }
}

fn seedling_keys(edit app: App, room: Size) {
  if is_either(:up, 'k') { app.listing.step(-1) }
  if is_either(:down, 'j') { app.listing.step(1) }
  if is_either(:page_up, 'K') { app.listing.turn_page(room, :up) }
  if is_either(:page_down, 'J') { app.listing.turn_page(room, :down) }
  if is_typed('g') { app.listing.next_group() }
}

fn chromosome_keys(edit app: App) {
  if is_typed('c') { app.step_chromosome(1) }
  if is_typed('C') { app.step_chromosome(-1) }
}

fn trait_keys(edit app: App) {
  if is_typed('t') { app.next_trait() }
  if is_typed('v') { app.next_value() }
}

fn penalty_keys(edit app: App) {
  if is_typed('s') { app.step_penalties(-1, 0) }
  if is_typed('S') { app.step_penalties(1, 0) }
  if is_typed('e') { app.step_penalties(0, -1) }
  if is_typed('E') { app.step_penalties(0, 1) }
}

fn aside_keys(edit app: App) {
  if is_typed('m') { app.toggle_aside() }
  if is_typed('M') { app.take_all_back() }
}

fn retest_keys(edit app: App) {
  if is_typed('o') { app.step_slack(-1) }
  if is_typed('O') { app.step_slack(1) }
  if is_typed('n') { app.next_to_retest() }
  if is_typed('w') { app.notice = write_sheet(app) }
}

// Returns what to tell the breeder.
fn write_sheet(app: App) -> Text {
  rows = app.analysis.sheet_rows() else return "There's nothing to retest, so no sheet was written."
  name = sheet.save(rows) catch e { return "Couldn't write {e.unquoted()}" }
  "Wrote {name}"
}

fn jump_keys(edit app: App, columns: Size) {
  if is_typed('b') { app.go_to_best_chromosome() }
  if is_typed('r') { app.go_to_region() }
  if is_typed('[') { app.go_to_edge(columns, :left) }
  if is_typed(']') { app.go_to_edge(columns, :right) }
  if is_typed('x') { app.go_to_error(columns) }
}
