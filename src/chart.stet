// Draws the seedlings' bars.
import extra/tui { Frame, Run, Style }
import ./app { App }
import ./brackets
import ./captions
import ./cell
import ./labels
import ./looks { Look, Palette }
import ./panes { Pane }
import ./region { Role }
import ./retest { Plan }
import ./scene { Layout, Scene }

const ruler_rows = 2

// `legend_overflow` is what the legend's own row had no room for. It's shown beside the slack's
// caption, if it fits there. Returns how many rows were left for the panes.
pub fn draw(
  edit frame: Frame,
  app: App,
  layout: Layout,
  palette: Palette,
  legend_overflow: [Run] = [],
) -> Size {
  scene = Scene { layout, viewport: app.viewport(layout.columns), palette }
  draw_ruler(edit frame, app, scene)
  var top = ruler_rows
  if app.analysis.finding().matches() is some(matches) {
    brackets.draw_profile(edit frame, top, matches, scene)
    brackets.draw_regions(edit frame, top + 1, app, matches, scene)
    top += 2

    // These two rows give way in a short window, so that the selected bar has one.
    if app.analysis.retest_plan() is some(plan) and top + 1 < frame.rows {
      brackets.draw_outer(edit frame, top, plan.outer, matches, scene)
      top += 1
      if top + 1 < frame.rows {
        draw_slack_caption(edit frame, top, app, plan, legend_overflow)
        top += 1
      }
    }
  }

  room = max(frame.rows - top, 0)
  for at, shown in app.listing.visible_rows(room) {
    match shown {
      :heading(pane, first, last) => {
        if app.region() is some(best) {
          brackets.draw_pair(edit frame, top + at, best, scene, looks.bracket)
        }

        draw_heading(edit frame, top + at, app, app.listing.panes[pane], first, last)
      }
      :seedling(seedling) => draw_seedling(edit frame, top + at, app, scene, seedling)
    }
  }

  room
}

fn draw_slack_caption(edit frame: Frame, row: Int, app: App, plan: Plan, legend_overflow: [Run]) {
  caption = captions.outer_brackets(app, plan, frame.columns - 1)
  frame.put(1, row, caption, looks.plain)
  start = frame.columns - 1 - tui.row_width(legend_overflow)
  if start > tui.display_width(caption) + 2 { frame.put_row(start, row, legend_overflow) }
}

fn draw_heading(edit frame: Frame, row: Int, app: App, pane: Pane, first: Size, last: Size) {
  (title, count) = labels.heading(
    app.analysis.grouping.trait_name,
    app.analysis.grouping.name_of(pane.group),
    "  {first}-{last} of {pane.seedlings.size}",
    frame.columns - 1,
  )
  frame.put(1, row, title, looks.strong)
  if count is some(text) { frame.append(text, looks.muted) }
}

// Draws a tick for each marker, and above those the positions of as many as there's room for.
fn draw_ruler(edit frame: Frame, app: App, scene: Scene) {
  markers = app.chromosome().markers
  for column in 0..min(scene.viewport.column_of(markers.size - 1), scene.layout.columns) {
    scene.put(edit frame, column, 1, Look { glyph: "─", style: looks.muted })
  }

  for at in 0..markers.size {
    scene.put(edit frame, scene.viewport.column_of(at), 1, Look { glyph: "┬", style: looks.muted })
  }

  // Labels are chosen from the start of the chromosome, so that panning doesn't change which.
  var free_from = -scene.viewport.start
  for at, marker in markers {
    column = scene.viewport.column_of(at)
    end = column + marker.recorded_position.size
    if column < free_from or end > scene.layout.columns { continue }
    scene.put(edit frame, column, 0, Look { glyph: marker.recorded_position, style: looks.muted })
    scene.put(edit frame, column, 1, Look { glyph: "┼", style: looks.muted })
    free_from = end + 3
  }

  for at, is_aside in app.analysis.aside_here() {
    if is_aside {
      scene.put(edit frame, scene.viewport.column_of(at), 1, Look {
        glyph: "×",
        style: looks.bracket,
      })
    }
  }

  cursor = scene.viewport.column_of(app.camera.marker)
  scene.put(edit frame, cursor, 1, Look { glyph: "▼", style: looks.strong })
}

fn draw_seedling(edit frame: Frame, row: Int, app: App, scene: Scene, seedling: Size) {
  is_selected = seedling == app.listing.selected
  name = labels.seedling(app.analysis.cross.seedlings[seedling])
  frame.put(1, row, name, Style { reverse: is_selected })
  mark = role_mark(app.role_of(seedling), app.analysis.is_to_retest(seedling))
  frame.put(scene.layout.left - 2, row, mark, looks.bracket)
  if is_selected {
    frame.cursor = (scene.layout.left + scene.viewport.column_of(app.camera.marker), row)
  }

  bar = app.analysis.bar_of(seedling)
  readings = app.chromosome().readings[seedling]
  for column in 0..scene.layout.columns {
    on_axis = scene.viewport.start + column
    shown = cell.cell_at(bar, readings, app.analysis.aside_here(), scene.viewport.axis, on_axis)
      else continue
    scene.put(edit frame, column, row, looks.cell_look(shown, scene.palette))
  }
}

table role_mark(role: Role, is_to_retest: Bool) -> Str {
  Role { is_left_edge: true, is_right_edge: true, .. } | _ => "[]"
  Role { is_left_edge: true, .. }  | _                     => "["
  Role { is_right_edge: true, .. } | _                     => "]"
  Role { is_misfit: true, .. }     | _                     => "!"
  _                                | true                  => "*"
  _                                | false                 => ""
}
