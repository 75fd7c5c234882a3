fn markers_at(positions: [F64]) -> List<Marker> {
  positions.map(position => Marker { name: "m", position, recorded_position: "{position}" })
}

test "markers are placed to scale" {
  expect Axis.new(markers_at([10.0, 20.0, 20.0, 60.0]), 11).columns == [0, 2, 2, 10]
}

test "at close zoom, markers with the same position are moved apart" {
  expect Axis.new(markers_at([10.0, 20.0, 20.0, 60.0]), 17).columns == [0, 4, 6, 16]
  expect Axis.new(markers_at([5.0, 5.0, 5.0]), 21).columns == [0, 10, 20]
}

test "a lone marker takes one column" {
  lone = Axis.new(markers_at([5.0]), each(1, 50))
  expect lone.spots_in(0) == Spots { first: 0, last: 0 }
  expect lone.spots_in(-1) is none and lone.spots_in(1) is none
}

test "a column stands for every spot that it touches" {
  far = Axis.new(markers_at([10.0, 20.0, 20.0, 60.0]), 11)
  expect far.spots_in(0) == Spots { first: 0, last: 1 }
  expect far.spots_in(1) == Spots { first: 1, last: 1 }
  expect far.spots_in(2) == Spots { first: 1, last: 5 }
  expect far.spots_in(10) == Spots { first: 5, last: 6 }
}
