// Makes a table of the seedlings to retest, in the layout that src/reader.stet reads.
import csv
import io
import ./cross { Chromosome, Cross, Trait }
import ./outer { Outer }
import ./retest { Plan, Reason }

const missing = "-"

// `plan` is for this chromosome and this trait.
pub fn rows(cross: Cross, chromosome: Chromosome, chosen: Trait, plan: Plan) -> List<List<Text>> {
  // Under the heading is a row for each seedling that's counted to retest, in the table's order.
  claim result.size == 3 + plan.count()
  claim every seedling, reason in plan.reasons {
    if reason is some(known) {
      result[3 + plan.reasons[..seedling].count(earlier => earlier is not none)]
        == row_for(cross, chromosome, chosen, plan.outer, seedling, known)
    }
  }

  markers = chromosome.markers[plan.outer.left..=plan.outer.right]
  names = markers.map(marker => copy marker.name)
  why = unused_heading([cross.seedling_heading, chosen.name] + names)
  var all: List<List<Text>> = [
    [cross.seedling_heading, chosen.name, why] + names,
    ["", "", ""] + markers.map(_ => copy chromosome.name),
    ["", "", ""] + markers.map(marker => copy marker.recorded_position),
  ]
  for seedling, reason in plan.reasons {
    invariant all.size == 3 + plan.reasons[..seedling].count(earlier => earlier is not none)

    some(known) = reason else continue
    all.push(row_for(cross, chromosome, chosen, plan.outer, seedling, known))
  }

  all
}

fn row_for(
  cross: Cross,
  chromosome: Chromosome,
  chosen: Trait,
  wider: Outer,
  seedling: Size,
  reason: Reason,
) -> List<Text> {
  claim result.size == 3 + wider.right + 1 - wider.left
  claim result[0] == cross.seedlings[seedling] and result[2] == reason.name
  claim result[1] == (chosen.scores[seedling] else "-")

  // Each reading is the one that was recorded.
  claim every marker in wider.left..wider.right + 1 {
    result[3 + marker - wider.left] == match chromosome.readings[seedling][marker] {
      some(:a) => "A"
      some(:b) => "B"
      none => "-"
    }
  }

  readings = chromosome.readings[seedling][wider.left..wider.right + 1]
  [cross.seedlings[seedling], chosen.scores[seedling] else missing, reason.name]
    + readings.map(reading => copy (reading?.letter else missing))
}

fn unused_heading(others: [Text]) -> Text {
  claim not others.has(result)

  var heading = "why", number = 1
  while others.has(heading) {
    number += 1
    heading = "why{number}"
  }

  heading
}

fn text(all: [List<Text>]) -> Text {
  var out = csv.Writer.for_programs(',', line_ending: :lf)
  for row in all { out.write_row(row) }
  out.take_text()
}

// Saves the rows in the current folder, under the first name that nothing has, and returns that
// name.
pub fn save(all: [List<Text>]) -> Text {
  contents = text(all)
  var number = 0
  loop {
    number += 1
    io.save_new("retest-{number}.csv", contents) catch io.Error { reason: :exists, .. } { continue }
    return "retest-{number}.csv"
  }
}
