// Draws the chart in color for generated crosses, and compares it with a model that tries every
// painting. The model takes only the markers' columns from the program, and the ruler has to agree.
import ./captions
import ./cross { Ancestor, Cross, Reading }
import ./crosses { Row, cross_from, markers_at }
import ./helpers { Drawn, SmallPenalty, all_cheapest, drawn_row, glyphs, strawberry, teal }
import ./painting { Penalties }
import ./retest { Reason }

const marker_count = 6
const spot_count = 2 * marker_count - 1
const fit_row = 2
const bracket_row = 3
const outer_row = 4
const first_pane_row = 6

type Score = white | red
type Place = Int where 0 <= it <= 3
type SmallSlack = Int where 0 <= it <= 2
type Width = Int where 9 <= it <= 60

data Seedling { score: Score?, recorded: [Reading; 6] }
type Seedlings = List<Seedling> where 1 <= it.size <= 5

type Move =
  | zoom_in
  | zoom_out
  | pan_left
  | pan_right
  | next_region
  | next_value
  | dearer_switch
  | dearer_error
  | less_slack
  | more_slack
  | toggle_aside
  | take_all_back

type Moves = List<Move> where it.size <= 8

// `gaps` are the distances from each marker to the next.
fn cross_with(seedlings: [Seedling], gaps: [Place]) -> Cross {
  cross_from(
    markers_at(List.filled_by(marker_count, at => gaps[..at].sum(gap => gap.pow(3)))),
    List.filled_by(
      seedlings.size,
      at => Row.at(at, seedlings[at].score?.name, seedlings[at].recorded),
    ),
  )
}

fn make_move(edit app: App, move: Move, columns: Size) {
  match move {
    :zoom_in => app.step_zoom(columns, 1)
    :zoom_out => app.step_zoom(columns, -1)
    :pan_left => app.pan(columns, -1)
    :pan_right => app.pan(columns, 1)
    :next_region => app.go_to_region()
    :next_value => app.next_value()
    :dearer_switch => app.step_penalties(1, 0)
    :dearer_error => app.step_penalties(0, 1)
    :less_slack => app.step_slack(-1)
    :more_slack => app.step_slack(1)
    :toggle_aside => app.toggle_aside()
    :take_all_back => app.take_all_back()
  }
}

// A seedling's row of a table in which the markers that are aside have empty cells.
fn emptied(recorded: [Reading], aside: Set<Int>) -> List<Reading> {
  var cells = copy recorded
  for marker in aside { cells[marker] = none }
  cells
}

// For each spot, the ancestor that all the cheapest paintings have there, if they agree.
fn sure_spots(recorded: [Reading], penalties: Penalties) -> List<Ancestor?> {
  best = all_cheapest(recorded, penalties)
  List.filled_by(spot_count, spot => {
    ancestor = best[0][spot / 2]
    agree =
      best.all(painted => painted[spot / 2] == ancestor and painted[(spot + 1) / 2] == ancestor)
    if agree { ancestor } else { none }
  })
}

// A seedling as the model sees it. `is_tested` is whether it has a reading at a marker that isn't
// aside, and `has_value` is none if it wasn't scored.
data Modeled {
  name: Text,
  recorded: [Reading; 6],
  is_tested: Bool,
  sure: List<Ancestor?>,
  has_value: Bool?,
}

fn model_of(
  seedlings: [Seedling],
  aside: Set<Int>,
  penalties: Penalties,
  value: Str?,
) -> List<Modeled> {
  List.filled_by(seedlings.size, at => {
    in_use = emptied(seedlings[at].recorded, aside)
    Modeled {
      name: "S{at + 1}",
      recorded: seedlings[at].recorded,
      is_tested: in_use.any(reading => reading is not none),
      sure: sure_spots(in_use, penalties),
      has_value: seedlings[at].score.map(score => score.name == value),
    }
  })
}

fn Modeled.rules_out(self, spot: Int, ancestor: Ancestor) -> Bool {
  @has_value is some(has_value)
    and @sure[spot] is some(painted)
    and (painted == ancestor) != has_value
}

fn misfits_at(modeled: [Modeled], spot: Int, ancestor: Ancestor) -> Int {
  modeled.count(each => each.rules_out(spot, ancestor))
}

// A spot is blind if fewer than half of the `tested` seedlings are sure there.
fn is_blind(modeled: [Modeled], tested: Int, spot: Int) -> Bool {
  2 * modeled.count(each => each.has_value is not none and each.sure[spot] is not none) < tested
}

// Returns none if every spot is blind.
fn fewest_misfits(modeled: [Modeled], tested: Int) -> Int? {
  List
    .filled_by(spot_count, spot => spot)
    .filter(spot => not is_blind(modeled, tested, spot))
    .flat_map(spot => [misfits_at(modeled, spot, :a), misfits_at(modeled, spot, :b)])
    .min()
}

// A best stretch of spots, and the markers that its brackets should stand at.
data Stretch { ancestor: Ancestor, first: Int, last: Int, left: Int, right: Int }

fn best_stretches(modeled: [Modeled], tested: Int, fewest: Int) -> List<Stretch> {
  counts = Ancestor.all.map(
    ancestor => List.filled_by(spot_count, spot => misfits_at(modeled, spot, ancestor))
  )
  var stretches = List<Stretch>()
  for at, ancestor in Ancestor.all {
    var first = 0
    for run in counts[at].chunks_by(count => count <= fewest) {
      last = first + run.size - 1
      blind = List.filled_by(run.size, step => is_blind(modeled, tested, first + step))
      if run[0] <= fewest and blind.has(false) {
        is_ruled_out = List.filled_by(marker_count, marker => counts[at][2 * marker] > fewest)
        markers = List.filled_by(marker_count, marker => marker)
        left = markers.find_last_where(marker => 2 * marker < first and is_ruled_out[marker]) else 0
        right = markers.find_where(marker => 2 * marker > last and is_ruled_out[marker])
          else (marker_count - 1)
        stretches.push(Stretch { ancestor, first, last, left, right })
      }

      first = last + 1
    }
  }

  stretches
}

// The most by which the seedlings that surely fit outnumber the misfits, anywhere in a stretch.
fn lead_in(modeled: [Modeled], best: Stretch) -> Int? {
  List
    .filled_by(best.last + 1 - best.first, at => best.first + at)
    .map(
      spot => misfits_at(modeled, spot, best.ancestor.other())
        - misfits_at(modeled, spot, best.ancestor)
    )
    .max()
}

// Whether at least half of each group surely fit, at some one spot of a stretch. `counted` are the
// seedlings that have a reading.
fn convinces_in(counted: [Modeled], best: Stretch) -> Bool {
  List.filled_by(best.last + 1 - best.first, at => best.first + at).any(spot => {
    [true, false].all(has_value => {
      group = counted.filter(each => each.has_value == has_value)
      2 * misfits_at(group, spot, best.ancestor.other()) >= group.size
    })
  })
}

fn mark_for(modeled: Modeled, best: Stretch) -> Text {
  is_left = modeled.rules_out(2 * best.left, best.ancestor)
    and not modeled.rules_out(best.first, best.ancestor)
  is_right = modeled.rules_out(2 * best.right, best.ancestor)
    and not modeled.rules_out(best.last, best.ancestor)
  if is_left or is_right { return "[".repeat(Int(is_left)) + "]".repeat(Int(is_right)) }
  for spot in best.first..=best.last {
    if modeled.rules_out(spot, best.ancestor) { return "!" }
  }

  ""
}

// `markers` are those of the outer brackets.
fn reason_for(modeled: Modeled, stretches: [Stretch], markers: (Int, Int)) -> Reason? {
  if not modeled.is_tested { return none }
  marks = stretches.map(best => mark_for(modeled, best))
  if marks.any(mark => mark is "[" | "]" | "[]") { return :edge }
  if marks.has("!") { return :misfit }
  between = modeled.sure[2 * markers.0..=2 * markers.1]
  if Ancestor.all.any(ancestor => between.all(sure => sure == ancestor)) { return none }
  if modeled.has_value is none { :unscored } else { :uncertain }
}

// The markers of the outer brackets, which are around all of the stretches that the slack allows.
fn outer_markers(stretches: [Stretch]) -> (Int, Int) {
  lefts = stretches.map(stretch => stretch.left).sorted()
  rights = stretches.map(stretch => stretch.right).sorted()
  (lefts[0], rights[rights.size - 1])
}

// What the model finds on a chromosome that has a region. `reasons` has an item for each seedling.
data Found {
  tested: Int,
  misfits: Int,
  stretches: List<Stretch>,
  chosen: Stretch,
  outer: (Int, Int),
  reasons: List<Reason?>,
}

fn Found.of(
  modeled: [Modeled],
  tested: Int,
  misfits: Int,
  slack: Int,
  chosen_index: Size,
) -> Found {
  stretches = best_stretches(modeled, tested, misfits)
  outer = outer_markers(best_stretches(modeled, tested, misfits + slack))
  reasons = modeled.map(each => reason_for(each, stretches, outer))
  Found { tested, misfits, chosen: stretches[chosen_index], stretches, outer, reasons }
}

// A chart as it was drawn. `columns` has each marker's column, counted from the screen's edge.
data Chart { frame: Frame, layout: Layout, columns: List<Int>, is_close: Bool }

fn Chart.of(app: App, layout: Layout) -> Chart {
  var frame = Frame.new((layout.left + layout.columns + 1, 16))
  _ = draw(edit frame, app, layout, :color)
  viewport = app.viewport(layout.columns)
  columns = List.filled_by(marker_count, marker => layout.left + viewport.column_of(marker))
  Chart { frame, layout, columns, is_close: viewport.axis.width >= 4 * marker_count }
}

// This takes the last row that begins with the name, since the brackets' row may too.
fn Chart.seedling_row(self, name: Str) -> List<Drawn> {
  row = @frame.text().lines().find_last_where(line => line.starts_with(" {name} "))
    else panic("no {name} in\n{@frame.text()}")
  drawn_row(@frame, row)
}

fn Chart.shows(self, column: Int) -> Bool { 0 <= column - @layout.left < @layout.columns }

fn Chart.spots_in(self, column: Int) -> List<Int> {
  List.filled_by(spot_count, spot => spot).filter(spot => {
    (left, right) = (@columns[spot / 2], @columns[(spot + 1) / 2])
    if @is_close and spot % 2 == 1 { left < column < right } else { left <= column <= right }
  })
}

fn Chart.bracket_columns(self, best: Stretch) -> (Int, Int) {
  (left, right) = (@columns[best.left], @columns[best.right])
  if left != right { return (left, right) }
  if right == @frame.columns - 2 { (left - 1, right) } else { (left, right + 1) }
}

fn Chart.expect_ruler(self, cursor: Int, aside: Set<Int>) {
  for column, drawn in drawn_row(@frame, 1) {
    expect (drawn.glyph is '┬' | '┼' | '▼' | '×') == (@shows(column) and @columns.has(column))
    expect (drawn.glyph == '▼') == (column == @columns[cursor])
    expect (drawn.glyph == '×')
      == (@shows(column)
        and column != @columns[cursor]
        and aside.any(marker => @columns[marker] == column))
  }
}

fn Chart.expect_bar(self, modeled: Modeled, aside: Set<Int>) {
  sure = modeled.sure
  for column, drawn in @seedling_row(modeled.name) {
    if not @shows(column) { continue }
    held = @spots_in(column)
    agreed = if held.all(spot => sure[spot] == sure[held[0]]) { sure[held[0]] } else { none }
    is_at_marker = @is_close and @columns.has(column)
    if is_at_marker and modeled.recorded[held[0] / 2] is some(reading) {
      expect "{drawn.glyph}" == reading.letter
      expect drawn.style.dim == aside.has(held[0] / 2)
      if aside.has(held[0] / 2) {
        expect not drawn.style.reverse and not (drawn.style.underline and agreed is not none)
      } else {
        if agreed is not none { expect drawn.style.reverse == (agreed != reading) }
        expect drawn.style.underline == (agreed is none)
      }
    } else if is_at_marker {
      expect drawn.glyph == '·' or (drawn.glyph == '░' and agreed is none)
    } else if not modeled.is_tested {
      expect drawn.glyph == '·'
    } else {
      expect if agreed is none { drawn.glyph is '▒' | '░' } else { drawn.glyph == '▇' }
    }

    if agreed is some(ancestor) and not drawn.style.reverse {
      expect drawn.style.color == if ancestor is :a { strawberry } else { teal }
    }
  }
}

// The track falls from full with no misfits to its lowest when half of those tested are. It has a
// question mark for any blind spot.
fn Chart.expect_fit(self, modeled: [Modeled], tested: Int) {
  for column, drawn in drawn_row(@frame, fit_row) {
    if not @shows(column) { continue }
    if @spots_in(column).any(spot => is_blind(modeled, tested, spot)) {
      expect drawn.glyph == '?'
      continue
    }

    [with_a, with_b] = Ancestor.all.map(
      ancestor => @spots_in(column).map(spot => misfits_at(modeled, spot, ancestor)).min()
        else panic("a column in view has a spot")
    ) else panic("there are two ancestors")
    expect drawn.glyph == "▁▂▃▄▅▆▇█".char_list()[7 * (tested - 2 * min(with_a, with_b)) / tested]
    expect drawn.style.color == if with_a <= with_b { strawberry } else { teal }
  }
}

// In each group, the seedlings at the edges come first, then the misfits, and then the others to
// retest.
fn Chart.expect_marks_in_order(self) {
  rows = @frame.text().lines()[first_pane_row..].filter(line => not line.is_empty())
  for group in rows.split_where(line => not line.starts_with(" S")) {
    marks = group.map(line => line[@layout.left - 2])
    expect marks.map(mark => "[]!* ".find(mark) else panic("it isn't a mark")).is_sorted()
  }
}

fn Chart.expect_brackets(self, stretches: [Stretch], chosen: Stretch) {
  row = drawn_row(@frame, bracket_row)
  (left, right) = @bracket_columns(chosen)
  if @shows(left) { expect row[left].style.bold }
  if @shows(right) { expect row[right].style.bold }

  // A region that's out of view is pointed to, in words if no other could be under them.
  expect glyphs(row).contains(if stretches.size > 1 { "←" } else { "← region" })
    == (right < @layout.left)
  expect glyphs(row).contains(if stretches.size > 1 { "→" } else { "region →" })
    == (left > @frame.columns - 2)

  // Every region shows all of its line and both of its brackets, as far as they're in view.
  pairs = stretches.map(tied => @bracket_columns(tied))
  for column, drawn in row {
    opens = @shows(column) and pairs.any(pair => pair.0 == column)
    closes = @shows(column) and pairs.any(pair => pair.1 == column)
    is_inside = @shows(column) and pairs.any(pair => pair.0 < column < pair.1)
    expect (drawn.glyph is '[' | '╋') == opens and (drawn.glyph is ']' | '╋') == closes
    expect (drawn.glyph == '━') == (is_inside and not opens and not closes)
  }
}

// They're at their markers, unless a region's bracket is drawn further out.
fn Chart.expect_outer(self, markers: (Int, Int), stretches: [Stretch]) {
  ends = [@columns[markers.0], @columns[markers.1]]
    + stretches.map(tied => @bracket_columns(tied)).flat_map(pair => [pair.0, pair.1])
  for column, drawn in drawn_row(@frame, outer_row) {
    expect (drawn.glyph == '{') == (@shows(column) and ends.min() == column)
    expect (drawn.glyph == '}') == (@shows(column) and ends.max() == column)
    expect (drawn.glyph != ' ')
      == (@shows(column) and ends.any(end => end <= column) and ends.any(end => end >= column))
  }
}

// Expects the names on one side of the brackets, or a count of those that there's no room for.
fn expect_names(beside: Str, edges: [Text], room: Int) {
  named = beside.words().filter(word => word.starts_with("S"))
  expect named.all(name => edges.has(name)) and Set.of(named).size == named.size
  if room >= 2 {
    rest = beside.cut('+').1?.trim().to_int() else 0
    expect named.size + rest == edges.size
  }

  if room >= edges.join(" ").size { expect named.size == edges.size }
}

// The edge seedlings are named beside the brackets, unless regions tie.
fn Chart.expect_edge_names(self, modeled: [Modeled], only: Stretch) {
  [left_edges, right_edges] = ["[", "]"].map(bracket => {
    modeled.filter(each => mark_for(each, only).contains(bracket)).map(each => copy each.name)
  }) else panic("there are two brackets")

  row = drawn_row(@frame, bracket_row)
  (left, right) = @bracket_columns(only)
  if @shows(left) { expect_names(glyphs(row[..left]), left_edges, left - 2) }
  if @shows(right) {
    expect_names(glyphs(row[right + 1..]), right_edges, row.size - right - 2)
  }
}

fn Chart.expect_marks(self, modeled: [Modeled], found: Found) {
  for at, each in modeled {
    var mark = mark_for(each, found.chosen)
    if mark.is_empty() and found.reasons[at] is not none { mark = "*" }
    expect glyphs(@seedling_row(each.name)[@layout.left - 2..@layout.left]).trim() == mark
  }
}

// Its shorter wordings are tested in screens/slack.tests.
fn Chart.expect_slack_caption(self, app: App, found: Found) {
  (left, right) = found.outer
  markers = app.chromosome().markers
  whole = "slack {app.analysis.slack}: from m{left + 1} ({markers[left].recorded_position}) "
    + "to m{right + 1} ({markers[right].recorded_position}), "
    + "{found.reasons.count(reason => reason is not none)} to retest"
  if whole.size < @frame.columns { expect @frame.text().lines()[outer_row + 1] == " {whole}" }
}

fn value_in(app: App) -> Text? {
  app.analysis.grouping.values.get(app.analysis.grouping.value_index)
}

fn expect_region_caption(app: App, found: Found) {
  caption = captions.best_region(app)
  value = value_in(app) else panic("a seedling is scored")
  (chosen, ties) = (found.chosen, found.stretches.size)
  expect caption.contains("{value} with {chosen.ancestor.letter}, {found.misfits} misfit")
  expect caption.contains(" in {found.tested}, from m{chosen.left + 1} (")
  expect caption.contains(" to m{chosen.right + 1} (")
  expect caption.starts_with("Tie {app.region_index + 1}/{ties}:") == (ties > 1)
}

fn expect_standing(app: App, modeled: [Modeled], stretches: [Stretch]) {
  standing = app.analysis.finding().standing()
  counted = modeled.filter(each => each.is_tested)
  expect standing?.lead == stretches.filter_map(best => lead_in(modeled, best)).max()
  expect standing?.is_convincing == stretches.any(best => convinces_in(counted, best))
}

fn Chart.expect_nobody_counted(self, app: App) {
  expect captions.best_region(app).starts_with("No region")
  expect not @frame.text().chars.any(glyph => glyph is '[' | '{')
}

fn Chart.expect_all_blind(self, app: App) {
  expect captions.best_region(app).starts_with("No region: too few seedlings are sure")
  expect not @frame.text().chars.any(glyph => glyph is '[' | ']' | '!' | '*' | '{' | '}')
  expect captions.standing(app).is_empty()
}

fn Chart.expect_regions(self, app: App, modeled: [Modeled], found: Found) {
  expect_standing(app, modeled, found.stretches)
  expect_region_caption(app, found)
  @expect_brackets(found.stretches, found.chosen)
  if found.stretches.size == 1 { @expect_edge_names(modeled, found.chosen) }
  @expect_outer(found.outer, found.stretches)
  @expect_slack_caption(app, found)
  expect app.analysis.retest_plan() is some(plan) and plan.reasons == found.reasons
  @expect_marks(modeled, found)
  @expect_marks_in_order()
}

fn expect_chart(app: App, layout: Layout, seedlings: [Seedling], aside: Set<Int>) {
  chart = Chart.of(app, layout)
  modeled = model_of(seedlings, aside, app.analysis.penalties, value_in(app))
  tested = modeled.count(each => each.is_tested and each.has_value is not none)

  // Every cross has a ruler and bars.
  chart.expect_ruler(app.camera.marker, aside)
  for each in modeled { chart.expect_bar(each, aside) }

  // The rest depends on which of three kinds it is.
  if tested == 0 {
    chart.expect_nobody_counted(app)
  } else if fewest_misfits(modeled, tested) is some(misfits) {
    chart.expect_fit(modeled, tested)
    found = Found.of(modeled, tested, misfits, app.analysis.slack, app.region_index)
    chart.expect_regions(app, modeled, found)
  } else {
    chart.expect_fit(modeled, tested)
    chart.expect_all_blind(app)
  }
}

fn expect_after_each(
  moves: [Move],
  seedlings: [Seedling],
  gaps: [Place],
  penalties: Penalties,
  slack: SmallSlack,
  width: Width,
) {
  var app = App.new(cross_with(seedlings, gaps), penalties, slack)
  layout = Layout.of(app, width) else panic("a Width has room for bars")
  var aside = Set<Int>()
  expect_chart(app, layout, seedlings, aside)
  for move in moves {
    if move is :toggle_aside and not aside.swap_remove(app.camera.marker) {
      aside.add(app.camera.marker)
    }

    if move is :take_all_back { aside.clear() }
    make_move(edit app, move, layout.columns)
    expect_chart(app, layout, seedlings, aside)
  }
}

test "the bars, brackets, marks and caption agree with the model, after any moves" (
  seedlings: Seedlings,
  gaps: [Place; 5],
  switch: SmallPenalty,
  error: SmallPenalty,
  slack: SmallSlack,
  width: Width,
  moves: Moves,
) {
  expect_after_each(moves, seedlings, gaps, Penalties { switch, error }, slack, width)
}
