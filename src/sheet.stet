// Makes a table of the seedlings to retest, in the layout that src/cross.stet reads.
import csv
import io
import ./cross { Chromosome, Cross, Trait }
import ./retest { Plan }

const missing = "-"

// `plan` is for this chromosome and this trait.
pub fn rows(cross: Cross, chromosome: Chromosome, chosen: Trait, plan: Plan) -> List<List<Text>> {
  (first, end) = (plan.outer.left, plan.outer.right + 1)
  markers = chromosome.markers[first..end]
  names = markers.map(marker => copy marker.name)
  why = unused_heading([cross.seedling_heading, chosen.name] + names)
  var all: List<List<Text>> = [
    [cross.seedling_heading, chosen.name, why] + names,
    ["", "", ""] + markers.map(_ => copy chromosome.name),
    ["", "", ""] + markers.map(marker => copy marker.recorded_position),
  ]
  for seedling, reason in plan.reasons {
    some(known) = reason else continue
    all.push(
      [cross.seedlings[seedling], chosen.scores[seedling] else missing, known.name]
        + chromosome.readings[seedling][first..end].map(
          reading => copy (reading?.letter else missing)
        )
    )
  }

  all
}

fn unused_heading(others: [Text]) -> Text {
  var heading = "why", number = 1
  while others.has(heading) {
    number += 1
    heading = "why{number}"
  }

  heading
}

fn text(all: [List<Text>]) -> Text {
  var out = csv.Writer.for_programs(',', line_ending: :lf)
  for row in all { out.write_row(row) }
  out.take_text()
}

// Saves the rows in the current folder, under the first name that nothing has, and returns that
// name.
pub fn save(all: [List<Text>]) -> Text {
  contents = text(all)
  var number = 0
  loop {
    number += 1
    io.save_new("retest-{number}.csv", contents) catch io.Error { reason: :exists, .. } { continue }
    return "retest-{number}.csv"
  }
}
