// Draws how well the trait matches along the chromosome, and brackets around the best regions.
import extra/tui { Frame, Style }
import ./app { App }
import ./cross { Ancestor }
import ./looks { Look }
import ./outer { Outer }
import ./region { Matches, Region, Role }
import ./scene { Scene }

const levels = ["▁", "▂", "▃", "▄", "▅", "▆", "▇", "█"]

// A column is full if no seedling is a misfit, and lowest if half are, as they would be by chance.
// It has the color of the ancestor that the value comes with. One that holds a blind spot is a `?`.
pub fn draw_profile(edit frame: Frame, row: Int, matches: Matches, scene: Scene) {
  if scene.layout.left > "fit".size + 1 { frame.put(1, row, "fit", looks.muted) }
  tested = matches.tested
  for column in 0..scene.layout.columns {
    spots = scene.viewport.axis.spots_in(scene.viewport.start + column) else continue
    if matches.blind[spots.first..=spots.last].has(true) {
      scene.put(edit frame, column, row, Look { glyph: "?", style: looks.strong })
      continue
    }

    with_a = matches.with_a[spots.first..=spots.last].min() else panic("it has a spot")
    with_b = matches.with_b[spots.first..=spots.last].min() else panic("it has a spot")
    ancestor: Ancestor = if with_a <= with_b { :a } else { :b }
    level = (tested - 2 * min(with_a, with_b)) * (levels.size - 1) / tested
    scene.put(edit frame, column, row, Look { glyph: levels[level], style: looks.faded(ancestor) })
  }
}

// Draws every region that ties for best, and names the seedlings at the edges of the chosen one.
pub fn draw_regions(edit frame: Frame, row: Int, app: App, matches: Matches, scene: Scene) {
  chosen = app.region() else return
  for tied in matches.regions { draw_line(edit frame, row, tied, scene, looks.muted) }
  draw_line(edit frame, row, chosen, scene, looks.bracket)

  // The brackets come after all of the lines, since regions for different ancestors can overlap.
  for tied in matches.regions { draw_pair(edit frame, row, tied, scene, looks.muted) }
  draw_pair(edit frame, row, chosen, scene, looks.bracket)

  // Where one region ends and another begins, a cross stands for both brackets.
  (left, right) = bracket_columns(chosen, scene)
  pairs = matches.regions.map(tied => bracket_columns(tied, scene))
  for column in Set.of(pairs.map(pair => pair.0)).intersection(Set.of(pairs.map(pair => pair.1))) {
    style = if column == left or column == right { looks.bracket } else { looks.muted }
    scene.put(edit frame, column, row, Look { glyph: "╋", style })
  }

  // Words would hide the other regions of a tie. Then the pointer is just an arrow in the margin,
  // and the edge seedlings are only marked beside their bars.
  is_tie = pairs.size > 1
  if right < 0 {
    frame.put(1, row, if is_tie { "←" } else { "← region" }, looks.bracket)
  }

  if left >= scene.layout.columns {
    pointer = if is_tie { "→" } else { "region →" }
    frame.put(frame.columns - tui.display_width(pointer), row, pointer, looks.bracket)
  }

  if is_tie { return }
  if 0 <= left < scene.layout.columns {
    end = scene.layout.left + left - 1
    names = list_within(names_with(app, role => role.is_left_edge), end - 1)
    frame.put(end - tui.display_width(names), row, names, looks.bracket)
  }

  if 0 <= right < scene.layout.columns {
    start = scene.layout.left + right + 2
    names = list_within(names_with(app, role => role.is_right_edge), frame.columns - start)
    frame.put(start, row, names, looks.bracket)
  }
}

fn draw_line(edit frame: Frame, row: Int, best: Region, scene: Scene, style: Style) {
  (left, right) = bracket_columns(best, scene)
  for column in max(left, 0)..min(right, scene.layout.columns) {
    scene.put(edit frame, column, row, Look { glyph: "━", style })
  }
}

pub fn draw_pair(edit frame: Frame, row: Int, best: Region, scene: Scene, style: Style) {
  (left, right) = bracket_columns(best, scene)
  scene.put(edit frame, left, row, Look { glyph: "[", style })
  scene.put(edit frame, right, row, Look { glyph: "]", style })
}

// If both markers are in one column, the brackets are drawn a column wider, so that both show.
fn bracket_columns(best: Region, scene: Scene) -> (Int, Int) {
  require best.first <= best.last
  spec left_column = scene.viewport.column_of(best.left_marker())
  spec right_column = scene.viewport.column_of(best.right_marker())
  claim if left_column != right_column {
    result == (left_column, right_column)
  } else {
    result.0 <= left_column <= result.1 and result.1 == result.0 + 1
  }

  // No part of the region is drawn outside its brackets.
  claim every spot in best.first..best.last + 1 {
    every column: Int {
      if scene.viewport.axis.covers(spot, column) {
        result.0 <= column - scene.viewport.start <= result.1
      }
    }
  }

  // If both markers are in view, so are both brackets.
  claim if 0 <= left_column and right_column < scene.layout.columns and scene.layout.columns > 1 {
    0 <= result.0 < result.1 < scene.layout.columns
  }

  left = scene.viewport.column_of(best.left_marker())
  right = scene.viewport.column_of(best.right_marker())
  if left < right {
    (left, right)
  } else if right == scene.layout.columns - 1 {
    (left - 1, right)
  } else {
    (left, right + 1)
  }
}

// The outer brackets have a row to themselves, since they can share a column with a region's.
pub fn draw_outer(edit frame: Frame, row: Int, wider: Outer, matches: Matches, scene: Scene) {
  (left, right) = outer_columns(wider, matches.regions, scene)
  for column in max(left, 0)..min(right, scene.layout.columns) {
    scene.put(edit frame, column, row, Look { glyph: "╌", style: looks.muted })
  }

  scene.put(edit frame, left, row, Look { glyph: "\{", style: looks.bracket })
  scene.put(edit frame, right, row, Look { glyph: "}", style: looks.bracket })
}

// Where a region's brackets are drawn a column wider, these move out with them. So both show, even
// if their markers share a column.
fn outer_columns(wider: Outer, regions: [Region], scene: Scene) -> (Int, Int) {
  // They're at their markers' columns, or at a region's bracket that's further out.
  spec left_column = scene.viewport.column_of(wider.left)
  spec right_column = scene.viewport.column_of(wider.right)
  claim result.0 <= left_column and right_column <= result.1
  claim result.0 == left_column
    or any best in regions { result.0 == bracket_columns(best, scene).0 }
  claim result.1 == right_column
    or any best in regions { result.1 == bracket_columns(best, scene).1 }

  // No region's brackets are drawn outside them.
  claim every best in regions {
    result.0 <= bracket_columns(best, scene).0 and bracket_columns(best, scene).1 <= result.1
  }

  var left = scene.viewport.column_of(wider.left), right = scene.viewport.column_of(wider.right)
  for best in regions {
    (inner_left, inner_right) = bracket_columns(best, scene)
    left = min(left, inner_left)
    right = max(right, inner_right)
  }

  (left, right)
}

fn names_with(app: App, has_role: fn(Role) -> Bool) -> List<Text> {
  app.seedlings_with(has_role).map(seedling => app.analysis.cross.seedlings[seedling])
}

// Lists as many names as fit, and counts the rest. It's empty if not even the count fits.
fn list_within(names: [Text], room: Int) -> Text {
  for shown in reverse 0..min(names.size, room) + 1 {
    var words = copy names[..shown]
    if shown < names.size { words.push("+{names.size - shown}") }
    listed = words.join(" ")
    if tui.display_width(listed) <= room { return listed }
  }

  ""
}

test list_within {
  ["S1", "S2", "S30"], 9  => "S1 S2 S30"
  ["S1", "S2", "S30"], 8  => "S1 S2 +1"
  ["S1", "S2", "S30"], 4  => "+3"
  ["S1", "S2", "S30"], -1 => ""
}
