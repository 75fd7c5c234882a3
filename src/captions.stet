// Says in words what the chart shows.
import extra/tui
import ./app { App }
import ./cross { Marker }
import ./region { Region }
import ./retest { Plan }

fn marker_name(marker: Marker) -> Text { "{marker.name} ({marker.recorded_position})" }

// Sums up the selected seedling's bar.
pub fn seedling(app: App) -> Text {
  bar = app.analysis.bar_of(app.listing.selected)
  switches = bar.count_switches()
  errors = bar.count_errors(app.analysis.readings_in_use(app.listing.selected))
  cost = switches * app.analysis.penalties.switch + errors * app.analysis.penalties.error
  "{switches.with_noun("switch", "switches")}, {errors.with_noun("error", "errors")}, cost {cost}"
}

// Describes the selected seedling's reading at the cursor.
pub fn reading(app: App) -> Text {
  marker = app.camera.marker
  bar = app.analysis.bar_of(app.listing.selected)
  recorded = app.chromosome().readings[app.listing.selected][marker]
  what = if recorded is some(ancestor) { "read {ancestor.letter}" } else { "no reading" }
  verdict = if app.analysis.aside_here()[marker] {
    ", set aside"
  } else if bar.is_error(marker, recorded) {
    ", judged an error"
  } else {
    ""
  }

  doubt = match bar.shades[2 * marker] {
    :toss_up(_) => ", a toss-up"
    :switch => ", near a switch"
    :sure(_) | :untested => ""
  }

  "{marker_name(app.chromosome().markers[marker])}: {what}{verdict}{doubt}"
}

// Says how this chromosome compares with the others.
pub fn standing(app: App) -> Text {
  leaders = app.analysis.leaders()
  first = leaders.first() else return ""
  if not leaders.has(app.analysis.chromosome_index) {
    return "{app.analysis.cross.chromosomes[first].name} is better"
  }

  if leaders.size == 1 { "best match" } else { "tied for best" }
}

// Counts the markers that are set aside. It's empty if there are none.
pub fn markers_aside(app: App) -> Text {
  count = app.analysis.count_aside()
  if count == 0 { "" } else { "{count.with_noun("marker", "markers")} set aside" }
}

fn extent(best: Region, markers: [Marker]) -> Text {
  // It names the brackets' markers, in order, with their positions as the table wrote them.
  spec left = markers[best.left_marker()]
  spec right = markers[best.right_marker()]
  claim result
    == "from {left.name} ({left.recorded_position}) to {right.name} ({right.recorded_position})"

  "from {marker_name(markers[best.left_marker()])} to {marker_name(markers[best.right_marker()])}"
}

// Describes the bracketed region.
pub fn best_region(app: App) -> Text {
  claim if app.region() is some(shown) { result.ends_with(extent(shown, app.chromosome().markers)) }

  found = match app.analysis.finding() {
    :uncounted => return "No region: no seedling has both a score and a reading here."
    :blind(_) => return "No region: too few seedlings are sure here."
    :located(location) => location
  }

  best = found.matches.regions[app.region_index]
  markers = app.chromosome().markers
  ties = found.matches.regions.size
  tie = if ties > 1 { "Tie {app.region_index + 1}/{ties}: " } else { "" }
  value = app.analysis.grouping.values[app.analysis.grouping.value_index]
  misfits = found.misfits.with_noun("misfit", "misfits")
  tested = found.matches.tested
  "{tie}{value} with {best.ancestor.letter}, {misfits} in {tested}, {extent(best, markers)}"
}

// Describes the outer brackets. It has just one row, so it says less of their markers if it must.
pub fn outer_brackets(app: App, plan: Plan, columns: Size) -> Text {
  left = app.chromosome().markers[plan.outer.left]
  right = app.chromosome().markers[plan.outer.right]
  slack = app.analysis.slack
  count = "{plan.count()} to retest"
  wordings = [
    "slack {slack}: from {marker_name(left)} to {marker_name(right)}, {count}",
    "slack {slack}: from {left.name} to {right.name}, {count}",
    "slack {slack}: from {left.recorded_position} to {right.recorded_position}, {count}",
  ]
  wordings.first_where(wording => tui.display_width(wording) <= columns)
    else tui.truncate("slack {slack}: {count}", columns)
}
