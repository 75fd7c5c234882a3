// Lays out the screen.
import extra/term_ui as ui
import extra/tui { Run }
import ./app { App }
import ./captions
import ./chart
import ./footer { Legend }
import ./help
import ./keys
import ./looks { Palette }
import ./scene { Layout }

// The text above and below the bars takes ten rows, unless it wraps.
pub const min_rows = 11

// This many of those rows are captions, which wrap if they're too long.
const caption_count = 4

// This runs again after every key, so the state changes only inside a handler.
pub fn show(edit app: App, palette: Palette) {
  keys.clear_notice(edit app)
  ui.with_size((columns, rows) => {
    layout = Layout.of(app, columns) else return ui.text("Widen the window, or press q to quit.")
    if rows < min_rows {
      return ui.text("Make the window taller, or press q to quit.")
    }

    // The captions share the spare rows, so that the selected bar always has one.
    caption_rows = 1 + (rows - min_rows) / caption_count
    caption(title(app, layout.columns), caption_rows)
    caption([Run { text: captions.best_region(app) }], caption_rows)
    legend = Legend.of(palette, columns)
    room = show_chart(app, layout, palette, legend)
    caption(selection(app), caption_rows)
    caption(notice(app) else cost(app), caption_rows)
    footer.show(legend, columns)
    keys.browse(edit app, layout.columns, room)
  })

  keys.quit_or_open_help(edit app)
  if app.shows_help { help.show(() => keys.quit_or_close_help(edit app)) }
}

// Shows the chart, and returns how many rows its panes have, which is what the paging keys go by.
//
// Only the canvas knows that. It calls its closure before it returns, with the size that the last
// layout gave it, so the answer is that of the frame that the breeder saw. It has no size before
// the first layout, but no key is handled until then. screens/paging.tests checks both of those.
fn show_chart(app: App, layout: Layout, palette: Palette, legend: Legend) -> Size {
  var room: Size = 0
  ui.canvas((edit frame) => {
    room = chart.draw(edit frame, app, layout, palette, legend.overflow)
  })

  room
}

fn caption(take runs: List<Run>, max_rows: Size) {
  ui.column(height: :at_most(max_rows), padding: (1, 0), () => ui.styled_text(runs))
}

fn title(app: App, columns: Size) -> List<Run> {
  zoom = app.camera.shown_zoom(app.chromosome().markers, columns)
  remarks =
    [captions.standing(app), captions.markers_aside(app)].filter(text => not text.is_empty())
  [
    Run { text: "Chromosome {app.chromosome().name}", style: looks.strong },
    Run {
      text: "  {app.analysis.chromosome_index + 1}/{app.analysis.cross.chromosomes.size}",
      style: looks.muted,
    },
    Run { text: "  zoom {1 << zoom}×" },
    Run { text: "  {remarks.join("  ")}", style: looks.bracket },
  ]
}

fn selection(app: App) -> List<Run> {
  [
    Run { text: app.analysis.cross.seedlings[app.listing.selected], style: looks.strong },
    Run { text: "  {captions.reading(app)}" },
  ]
}

fn cost(app: App) -> List<Run> {
  penalties = app.analysis.penalties
  [
    Run { text: captions.seedling(app) },
    Run {
      text: "  penalties: switch {penalties.switch}, error {penalties.error}",
      style: looks.muted,
    },
  ]
}

fn notice(app: App) -> List<Run>? { [Run { text: try app.notice, style: looks.bracket }] }
