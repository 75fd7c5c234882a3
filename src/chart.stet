// Draws the seedlings' bars.
import extra/tui { Frame, Style }
import ./app { App }
import ./axis { Axis }
import ./looks { Palette }

// A longer name is cut short here, and shown in full when its seedling is selected.
const max_name_columns = 14

// Which of the screen's columns hold the bars. The names are to their left.
pub data Layout { name_columns: Size, left: Size, columns: Size }

// Returns none if the screen is too narrow for any bars.
pub fn Layout.of(app: App, screen_columns: Size) -> Layout? {
  longest = app.cross.seedlings.map(name => tui.display_width(name)).max()
    else panic("a cross has seedlings")
  name_columns = min(longest, max_name_columns)
  left = name_columns + 4
  columns = screen_columns - left - 1
  if columns > 0 { Layout { name_columns, left, columns } } else { none }
}

// All that one frame is drawn from, apart from the app.
data Scene { layout: Layout, axis: Axis, palette: Palette }

pub fn draw(edit frame: Frame, app: App, layout: Layout, palette: Palette) {
  scene = Scene { layout, axis: app.axis(layout.columns), palette }
  count = app.cross.seedlings.size
  rows = min(frame.rows, count)
  first = window_start(app.seedling, rows, count)
  for row in 0..rows { draw_seedling(edit frame, row, app, scene, first + row) }
}

// Returns where a window begins if it's centered on `focus`, as far as the ends allow.
fn window_start(focus: Int, window: Size, whole: Size) -> Size {
  require window <= whole

  (focus - window / 2).clamp(0, whole - window)
}

fn draw_seedling(edit frame: Frame, row: Int, app: App, scene: Scene, seedling: Size) {
  name = tui.truncate(app.cross.seedlings[seedling], scene.layout.name_columns)
  frame.put(1, row, name, Style { reverse: seedling == app.seedling })

  bar = app.bar_of(seedling)
  for column in 0..scene.layout.columns {
    spots = scene.axis.spots_in(column) else continue
    look = looks.shade_look(bar.shade_across(spots.first, spots.last), scene.palette)
    frame.put(scene.layout.left + column, row, look.glyph, look.style)
  }
}
