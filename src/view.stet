// What the screen shows, and what each key does.
import extra/term_ui as ui
import extra/tui { Key, Mods, Run }
import ./app { App }
import ./captions
import ./cell { Cell }
import ./chart
import ./help
import ./looks { Palette }
import ./scene { Layout }
import ./sheet

// The text above and below the bars takes ten rows, unless it wraps.
pub const min_rows = 11

// This many of those rows are captions, which wrap if they're too long.
const caption_count = 4

// This runs again after every key, so the state changes only inside a handler.
pub fn show(edit app: App, palette: Palette) {
  ui.intercept_keys(_ => {
    app.notice = none
    false
  })

  ui.with_size((columns, rows) => {
    layout = Layout.of(app, columns) else return ui.text("Widen the window, or press q to quit.")
    if rows < min_rows {
      return ui.text("Make the window taller, or press q to quit.")
    }

    // The captions share the spare rows, so that the selected bar always has one.
    caption_rows = 1 + (rows - min_rows) / caption_count
    caption(title(app, layout.columns), caption_rows)
    caption([Run { text: captions.best_region(app) }], caption_rows)
    (legend_items, overflow) = legend(palette, columns)
    var room: Size = 0
    ui.canvas((edit frame) => {
      room = chart.draw(edit frame, app, layout, palette, spaced(overflow))
    })

    caption(selection(app), caption_rows)
    caption(notice(app) else cost(app), caption_rows)
    item_row(legend_items)
    key_hints(columns)
    camera_keys(edit app, layout.columns)
    seedling_keys(edit app, room)
    chromosome_keys(edit app)
    trait_keys(edit app)
    penalty_keys(edit app)
    aside_keys(edit app)
    retest_keys(edit app)
    jump_keys(edit app, layout.columns)
  })

  if is_typed('q') { ui.quit() }
  if is_typed('?') { app.shows_help = true }
  if app.shows_help {
    help.show(() => {
      if is_either(:escape, '?') { app.shows_help = false }
      if is_typed('q') { ui.quit() }
    })
  }
}

fn caption(take runs: List<Run>, max_rows: Size) {
  ui.column(height: :at_most(max_rows), padding: (1, 0), () => ui.styled_text(runs))
}

fn title(app: App, columns: Size) -> List<Run> {
  zoom = app.camera.shown_zoom(app.chromosome().markers, columns)
  remarks =
    [captions.standing(app), captions.markers_aside(app)].filter(text => not text.is_empty())
  [
    Run { text: "Chromosome {app.chromosome().name}", style: looks.strong },
    Run {
      text: "  {app.analysis.chromosome_index + 1}/{app.analysis.cross.chromosomes.size}",
      style: looks.muted,
    },
    Run { text: "  zoom {1 << zoom}×" },
    Run { text: "  {remarks.join("  ")}", style: looks.bracket },
  ]
}

fn selection(app: App) -> List<Run> {
  [
    Run { text: app.analysis.cross.seedlings[app.listing.selected], style: looks.strong },
    Run { text: "  {captions.reading(app)}" },
  ]
}

fn cost(app: App) -> List<Run> {
  [
    Run { text: captions.seedling(app) },
    Run {
      text: "  penalties: switch {app.analysis.penalties.switch}, error {app.analysis.penalties.error}",
      style: looks.muted,
    },
  ]
}

fn notice(app: App) -> List<Run>? { [Run { text: try app.notice, style: looks.bracket }] }

// One entry of the legend or of the key hints. It's shown whole, or left out.
type Item = List<Run>

const item_margin = " "
const item_gap = "  "

// Returns the items that the legend's row has room for, and those about the slack that it hasn't.
// The usual window has room for neither of those, so they go beside the slack's caption.
fn legend(palette: Palette, columns: Size) -> (List<Item>, List<Item>) {
  entries: [(Cell, Str)] = [
    (:paint(:sure(:a)), "A"),
    (:paint(:sure(:b)), "B"),
    (:paint(:switch), "switch"),
    (:paint(:toss_up(:a)), "toss-up"),
    (:error(:a, :sure(:b)), "error"),
    (:no_reading(:untested), "no reading"),
  ]
  items = entries.map(((cell, meaning)) => legend_item(looks.cell_look(cell, palette), meaning)) + [
    legend_item(looks.Look { glyph: "[]", style: looks.bracket }, "edge"),
    legend_item(looks.Look { glyph: "!", style: looks.bracket }, "misfit"),
  ]
  of_slack = [
    legend_item(looks.Look { glyph: "*", style: looks.bracket }, "retest"),
    legend_item(looks.Look { glyph: "\{}", style: looks.bracket }, "outer"),
  ]
  count = count_fitting(items + of_slack, columns)
  ((items + of_slack)[..count], of_slack[max(count - items.size, 0)..])
}

fn legend_item(look: looks.Look, meaning: Str) -> Item {
  [Run { text: look.glyph, style: look.style }, Run { text: " {meaning}", style: looks.muted }]
}

fn key_hints(columns: Size) {
  usual = [
    "←→ pan", "+- zoom", "↑↓ select", "c chromosome", "t trait", "[] edges", "oO slack", "n retest",
    "w sheet",
  ].map(hint)
  last_to_go = ["? help", "q quit"].map(hint)
  count = count_fitting(last_to_go + usual, columns)
  item_row(usual[..max(count - last_to_go.size, 0)] + last_to_go.first_items(count))
}

fn hint(text: Str) -> Item { [Run { text, style: looks.muted }] }

// Returns how many items, from the first on, `item_row` has room to show whole.
fn count_fitting(items: [Item], columns: Size) -> Size {
  var end = item_margin.size - item_gap.size
  for at, item in items {
    end += item_gap.size + item.sum(run => tui.display_width(run.text))
    if end > columns { return at }
  }

  items.size
}

fn item_row(items: [Item]) {
  ui.styled_text([Run { text: item_margin }] + spaced(items), wraps: false)
}

fn spaced(items: [Item]) -> List<Run> { items.join([Run { text: item_gap }]) }

fn is_typed(char: Char) -> Bool { ui.is_pressed(:char(char)) }

// Every handler has to be asked in every pass, so `or` won't do.
fn is_either(key: Key, char: Char, mods: Mods = :plain) -> Bool {
  [ui.is_pressed(key, mods), is_typed(char)].has(true)
}

fn camera_keys(edit app: App, columns: Size) {
  if is_either(:left, 'h') { app.pan(columns, -1) }
  if is_either(:right, 'l') { app.pan(columns, 1) }
  page = max(columns / 2, 1)
  if is_either(:left, 'H', :shift) { app.pan(columns, -page) }
  if is_either(:right, 'L', :shift) { app.pan(columns, page) }
  if is_either(:home, '^') { app.go_to_start() }
  if is_either(:end, '$') { app.go_to_end() }
  if is_either(:char('='), '+') { app.step_zoom(columns, 1) }
  if is_typed('-') { app.step_zoom(columns, -1) }
  if is_typed('z') { app.toggle_zoom(columns) }
}

fn seedling_keys(edit app: App, room: Size) {
  if is_either(:up, 'k') { app.listing.step(-1) }
  if is_either(:down, 'j') { app.listing.step(1) }
  if is_either(:page_up, 'K') { app.listing.turn_page(room, :up) }
  if is_either(:page_down, 'J') { app.listing.turn_page(room, :down) }
  if is_typed('g') { app.listing.next_group() }
}

fn chromosome_keys(edit app: App) {
  if is_typed('c') { app.step_chromosome(1) }
  if is_typed('C') { app.step_chromosome(-1) }
}

fn trait_keys(edit app: App) {
  if is_typed('t') { app.next_trait() }
  if is_typed('v') { app.next_value() }
}

fn penalty_keys(edit app: App) {
  if is_typed('s') { app.step_penalties(-1, 0) }
  if is_typed('S') { app.step_penalties(1, 0) }
  if is_typed('e') { app.step_penalties(0, -1) }
  if is_typed('E') { app.step_penalties(0, 1) }
}

fn aside_keys(edit app: App) {
  if is_typed('m') { app.toggle_aside() }
  if is_typed('M') { app.take_all_back() }
}

fn retest_keys(edit app: App) {
  if is_typed('o') { app.step_slack(-1) }
  if is_typed('O') { app.step_slack(1) }
  if is_typed('n') { app.next_to_retest() }
  if is_typed('w') { app.notice = write_sheet(app) }
}

// Returns what to tell the breeder.
fn write_sheet(app: App) -> Text {
  rows = app.analysis.sheet_rows() else return "There's nothing to retest, so no sheet was written."
  name = sheet.save(rows) catch e { return "Couldn't write {e.unquoted()}" }
  "Wrote {name}"
}

fn jump_keys(edit app: App, columns: Size) {
  if is_typed('b') { app.go_to_best_chromosome() }
  if is_typed('r') { app.go_to_region() }
  if is_typed('[') { app.go_to_edge(columns, :left) }
  if is_typed(']') { app.go_to_edge(columns, :right) }
  if is_typed('x') { app.go_to_error(columns) }
}
