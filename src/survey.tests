import ./cross { Cross }
import ./demo
import ./grouping { Grouping }
import ./crosses { readings }
import ./painting { Penalties, usual_penalties }

const two_and_two = [Group.with_value, :with_value, :without_value, :without_value]

fn bars_of(rows: [Str]) -> List<Bar> { rows.map(row => bar.paint(readings(row), usual_penalties)) }

fn leaders_of(findings: [Finding]) -> List<Size> {
  leaders(findings.map(found => found.standing()))
}

test "a chromosome that's hardly been tested doesn't win for having no misfits" {
  findings = survey(
    [bars_of(["-", "-", "-", "-"]), bars_of(["A", "-", "-", "-"]), bars_of(["A", "A", "B", "A"])],
    two_and_two,
  )
  expect findings.map(found => found.standing()?.lead) == [none, some(1), some(2)]
  expect findings.map(found => found.matches()?.tested) == [none, some(1), some(4)]
  expect leaders_of(findings) == [2]
}

test "misfits at a blind spot in a region don't add to its lead" {
  // Three fit A and two don't, except at the last marker, where the three are toss-ups.
  bars = ["AAB", "AAB", "AAB", "BBB", "BBB"].map(row => bar.paint(readings(row), Penalties {
    switch: 3,
    error: 3,
  }))

  found =
    finding(bars, List.filled(5, Group.with_value)).location() else panic("they're all tested")
  expect found.matches.regions == [Region { ancestor: :a, first: 0, last: 4 }]
    and found.standing.lead == 1
}

test "a chromosome that's blind from end to end loses even to one with no lead" {
  findings = survey([bars_of(["AB", "AB", "BA", "BA"]), bars_of(["A", "B", "A", "B"])], two_and_two)
  expect findings.map(found => found.standing()?.lead) == [none, some(0)]
    and leaders_of(findings) == [1]
}

test "chromosomes can tie" {
  findings = survey([bars_of(["A", "A", "B", "B"]), bars_of(["B", "B", "A", "A"])], two_and_two)
  expect leaders_of(findings) == [0, 1] and leaders_of([:uncounted]).is_empty()
}

fn is_convincing(rows: [Str], groups: [Group]) -> Bool {
  finding(bars_of(rows), groups).standing()?.is_convincing == true
}

test "half of each group's counted seedlings are enough to convince, and none of none" {
  expect is_convincing(["B", "A", "A", "A"], two_and_two)
  expect not is_convincing(["A", "A", "A", "A"], two_and_two)
  expect is_convincing(["-", "-", "A", "A"], two_and_two)
  expect is_convincing(["A", "A", "A"], [:with_value, :with_value, :unscored])
}

test "the two groups have to fit at the same place" {
  expect not is_convincing(["BBBAAA", "BBBAAA", "BBBAAA", "BBBAAA"], two_and_two)
}

// Expects each of the demo's genes to be in a short region, or at most `slack` markers outside it.
fn expect_genes_found(simulated: Cross, slack: Size) {
  bars = simulated.chromosomes.map(
    chromosome => chromosome.readings.map(row => bar.paint(row, usual_penalties))
  )
  for index, gene in demo.genes {
    findings = survey(bars, Grouping.new(simulated, index).groups)
    expect leaders_of(findings) == [gene.chromosome]
    positions = simulated.chromosomes[gene.chromosome].markers.map(marker => marker.position)
    found = findings[gene.chromosome].location() else panic("it's the leader")
    expect found.matches.regions.any(best => {
      (left, right) = (best.left_marker(), best.right_marker())
      positions[left - slack] <= gene.position <= positions[right + slack]
        and positions[right] - positions[left] < 20.0
    })
  }
}

test "with no testing errors, simulated genes are between the brackets" {
  expect_genes_found(demo.simulated_cross(each(1..=8), error_rate: 0.0), 0)
}

// An error at the marker beside a switch gives the same readings as a switch one marker further on,
// so nothing could detect it. The first seed has one at an edge.
test "with testing errors, they're at most one marker outside" {
  expect_genes_found(demo.simulated_cross(each(1..=8)), 1)
}

// Every 50th score is wrong, so the gene's own stretch has more misfits than a swap's gap can.
test "wherever swapped markers begin, the gene's chromosome is still the best" {
  var simulated = demo.simulated_cross(each(1..=3))
  home = demo.genes[0].chromosome
  first_swapped = 5 * each(1..12)
  for edit row in simulated.chromosomes[home].readings {
    for edit reading in row[first_swapped..] { reading = reading.map(read => read.other()) }
  }

  var groups = Grouping.new(simulated).groups
  for seedling in 0..groups.size by 50 {
    groups[seedling] = if groups[seedling] is :with_value { :without_value } else { :with_value }
  }

  bars = simulated.chromosomes.map(
    chromosome => chromosome.readings.map(row => bar.paint(row, usual_penalties))
  )
  expect leaders_of(survey(bars, groups)) == [home]
}
