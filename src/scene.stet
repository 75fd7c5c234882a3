// Where the chart's parts go on the screen.
import extra/tui { Frame }
import ./app { App }
import ./camera { Viewport }
import ./labels
import ./looks { Look, Palette }

// Which of the screen's columns hold the bars. The names are to their left.
pub data Layout { left: Size, columns: Size }

// Returns none if the screen is too narrow for any bars.
pub fn Layout.of(app: App, screen_columns: Size) -> Layout? {
  longest = app.analysis.cross.seedlings.map(name => tui.display_width(name)).max()
    else panic("a cross has seedlings")
  left = min(longest, labels.max_name_columns) + 4
  columns = screen_columns - left - 1
  if columns > 0 { Layout { left, columns } } else { none }
}

// All that one frame is drawn from, apart from the app.
pub data Scene { layout: Layout, viewport: Viewport, palette: Palette }

// Draws in one of the bars' columns, or does nothing if that's out of view.
pub fn Scene.put(self, edit frame: Frame, column: Int, row: Int, look: Look) {
  if 0 <= column < @layout.columns {
    frame.put(@layout.left + column, row, look.glyph, look.style)
  }
}
