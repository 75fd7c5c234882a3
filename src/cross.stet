// The results of one cross: the seedlings, their scores for each trait, and their readings.

pub table Ancestor | letter: Str {
  a                | "A"
  b                | "B"
}

pub fn Ancestor.other(self) -> Ancestor {
  claim result != self

  if self is :a { :b } else { :a }
}

// What one marker said about one seedling. It's none if the marker wasn't informative.
pub type Reading = Ancestor?

// `recorded_position` is the position as the table wrote it.
pub data Marker { name: Text, position: F64, recorded_position: Text }

// The markers are in order of position. `readings` has a row for each seedling, and in it a reading
// for each marker.
pub data Chromosome { name: Text, markers: List<Marker>, readings: List<List<Reading>> }

// `scores` has an item for each seedling, which is none if it wasn't scored.
pub data Trait { name: Text, scores: List<Text?> }

// `seedling_heading` is the name of the first column, which may be empty.
pub data Cross {
  seedling_heading: Text,
  seedlings: List<Text>,
  traits: List<Trait>,
  chromosomes: List<Chromosome>,
}
