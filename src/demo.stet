// Simulates a cross, so that there's something to browse without a table of one's own.
import random { Rng }
import ./cross { Ancestor, Chromosome, Cross, Marker, Reading, Trait }

const seedling_count = 240
const chromosome_count = 7
const markers_per_chromosome = 60
const chromosome_length = 80.0  // in centimorgans, which have one switch in 100 on average

const missing_rate = 0.06
const unscored_rate = 0.03

// A gene that decides a trait. `with_a` and `with_b` are what each ancestor's copy of it gives.
pub data Gene { trait_name: Str, chromosome: Size, position: F64, with_a: Str, with_b: Str }

pub const genes = [
  Gene { trait_name: "fruit", chromosome: 0, position: 47.0, with_a: "red", with_b: "white" },
  Gene {
    trait_name: "runners",
    chromosome: 1,
    position: 21.0,
    with_a: "absent",
    with_b: "present",
  },
  Gene { trait_name: "flowering", chromosome: 5, position: 64.0, with_a: "once", with_b: "repeat" },
]

// What a seedling really inherited along one chromosome.
data Inheritance { first: Ancestor, switches: List<F64> }

fn Inheritance.at(self, position: F64) -> Ancestor {
  if @switches.count(switch => switch < position) % 2 == 0 { @first } else { @first.other() }
}

pub fn simulated_cross(seed: Int = 2, error_rate: F64 = 0.01) -> Cross {
  var rng = random.new(seed)
  truth =
    List.filled_by(chromosome_count, _ => List.filled_by(seedling_count, _ => inherit(edit rng)))
  Cross {
    seedling_heading: "seedling",
    seedlings: List.filled_by(seedling_count, index => "S{(index + 1).zero_pad(3)}"),
    traits: genes.map(gene => score(edit rng, gene, truth[gene.chromosome])),
    chromosomes: List.filled_by(
      chromosome_count,
      index => test_markers(edit rng, index + 1, truth[index], error_rate),
    ),
  }
}

fn inherit(edit rng: Rng) -> Inheritance {
  var switches = List<F64>(), position = 0.0
  while position < chromosome_length {
    position -= 100.0 * (1.0 - rng.float()).ln()
    switches.push(position)
  }

  Inheritance { first: if rng.chance(0.5) { :a } else { :b }, switches }
}

fn score(edit rng: Rng, gene: Gene, truth: [Inheritance]) -> Trait {
  var scores = List<Text?>()
  for inherited in truth {
    value = if inherited.at(gene.position) is :a { gene.with_a } else { gene.with_b }
    scores.push(if rng.chance(unscored_rate) { none } else { value })
  }

  Trait { name: gene.trait_name, scores }
}

fn test_markers(edit rng: Rng, number: Int, truth: [Inheritance], error_rate: F64) -> Chromosome {
  positions = List
    .filled_by(markers_per_chromosome, _ => (rng.float() * chromosome_length * 10.0).round() / 10.0)
    .sorted_by(position => position)
  markers = List.filled_by(positions.size, at => Marker {
    name: "m{number}.{(at + 1).zero_pad(2)}",
    position: positions[at],
    recorded_position: positions[at].to_fixed(1),
  })

  readings = truth.map(
    inherited => positions.map(position => reading_of(edit rng, inherited.at(position), error_rate))
  )
  Chromosome { name: "demo{number}", markers, readings }
}

fn reading_of(edit rng: Rng, ancestor: Ancestor, error_rate: F64) -> Reading {
  if rng.chance(missing_rate) { return none }
  if rng.chance(error_rate) { ancestor.other() } else { ancestor }
}

test "the demo has a reading for each seedling at each marker, and the markers are in order" {
  demo = simulated_cross()
  expect demo.seedlings.size == 240 and demo.traits.all(each => each.scores.size == 240)
  for chromosome in demo.chromosomes {
    expect chromosome.readings.size == 240 and chromosome.readings.all(row => row.size == 60)
    expect chromosome.markers == chromosome.markers.sorted_by(marker => marker.position)
  }
}
