// Draws the seedlings' bars.
import extra/tui { Frame, Style }
import ./app { App }
import ./camera { Viewport }
import ./cell
import ./looks { Look, Palette }
import ./panes { Pane }

// A longer name is cut short here, and shown in full when its seedling is selected.
const max_name_columns = 14

// Which of the screen's columns hold the bars. The names are to their left.
pub data Layout { name_columns: Size, left: Size, columns: Size }

// Returns none if the screen is too narrow for any bars.
pub fn Layout.of(app: App, screen_columns: Size) -> Layout? {
  longest = app.cross.seedlings.map(name => tui.display_width(name)).max()
    else panic("a cross has seedlings")
  name_columns = min(longest, max_name_columns)
  left = name_columns + 4
  columns = screen_columns - left - 1
  if columns > 0 { Layout { name_columns, left, columns } } else { none }
}

// All that one frame is drawn from, apart from the app.
data Scene { layout: Layout, viewport: Viewport, palette: Palette }

// Draws in one of the bars' columns, or does nothing if that's out of view.
fn Scene.put(self, edit frame: Frame, column: Int, row: Int, look: Look) {
  if 0 <= column < @layout.columns {
    frame.put(@layout.left + column, row, look.glyph, look.style)
  }
}

const ruler_rows = 2

pub fn draw(edit frame: Frame, app: App, layout: Layout, palette: Palette) {
  scene = Scene { layout, viewport: app.viewport(layout.columns), palette }
  draw_ruler(edit frame, app, scene)

  for at, shown in panes.visible_rows(app.panes, app.seedling, max(frame.rows - ruler_rows, 0)) {
    row = ruler_rows + at
    match shown {
      :heading(pane, first, last) =>
        draw_heading(edit frame, row, app, app.panes[pane], first, last)
      :seedling(seedling) => draw_seedling(edit frame, row, app, scene, seedling)
    }
  }
}

fn draw_heading(edit frame: Frame, row: Int, app: App, pane: Pane, first: Size, last: Size) {
  frame.put(1, row, app.grouping.title(pane.group), looks.strong)
  frame.append("  {first}-{last} of {pane.seedlings.size}", looks.muted)
}

// Draws a tick for each marker, and above those the positions of as many as there's room for.
fn draw_ruler(edit frame: Frame, app: App, scene: Scene) {
  markers = app.chromosome().markers
  for column in 0..min(scene.viewport.column_of(markers.size - 1), scene.layout.columns) {
    scene.put(edit frame, column, 1, Look { glyph: "─", style: looks.muted })
  }

  for at in 0..markers.size {
    scene.put(edit frame, scene.viewport.column_of(at), 1, Look { glyph: "┬", style: looks.muted })
  }

  // Labels are chosen from the start of the chromosome, so that panning doesn't change which.
  var free_from = -scene.viewport.start
  for at, marker in markers {
    column = scene.viewport.column_of(at)
    end = column + marker.recorded_position.size
    if column < free_from or end > scene.layout.columns { continue }
    scene.put(edit frame, column, 0, Look { glyph: marker.recorded_position, style: looks.muted })
    scene.put(edit frame, column, 1, Look { glyph: "┼", style: looks.muted })
    free_from = end + 3
  }

  cursor = scene.viewport.column_of(app.camera.marker)
  scene.put(edit frame, cursor, 1, Look { glyph: "▼", style: looks.strong })
}

fn draw_seedling(edit frame: Frame, row: Int, app: App, scene: Scene, seedling: Size) {
  is_selected = seedling == app.seedling
  name = tui.truncate(app.cross.seedlings[seedling], scene.layout.name_columns)
  frame.put(1, row, name, Style { reverse: is_selected })
  if is_selected {
    frame.cursor = (scene.layout.left + scene.viewport.column_of(app.camera.marker), row)
  }

  bar = app.bar_of(seedling)
  readings = app.chromosome().readings[seedling]
  for column in 0..scene.layout.columns {
    shown =
      cell.cell_at(bar, readings, scene.viewport.axis, scene.viewport.start + column) else continue
    scene.put(edit frame, column, row, looks.cell_look(shown, scene.palette))
  }
}
