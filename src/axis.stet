// Lays a chromosome out across a number of columns, which may be more than the screen has.
import ./cross { Marker }

// With this much room, the zoom is close, and readings are shown one by one.
const close_columns_per_marker = 4

// `columns` has each marker's column.
pub type Axis {
  pub readonly columns: List<Int>,
  pub readonly width: Size,
  pub readonly is_close: Bool,
}
  // Markers keep their order. At close zoom each has a column to itself, and so does each space,
  // even between markers that have the same position.
  claim every left in 0..@columns.size {
    every right in left + 1..@columns.size {
      @columns[left] + (if @is_close { 2 } else { 0 }) <= @columns[right]
    }
  }

// The spots from `first` to `last`, including both. src/bar.stet says how they're numbered.
pub data Spots { first: Size, last: Size }

pub fn is_roomy(markers: Size, width: Size) -> Bool { width >= close_columns_per_marker * markers }

pub fn Axis.new(markers: [Marker], width: Size) -> Axis {
  require width > 0
  claim never panics
  claim result.columns.size == markers.size and result.width == width
  claim result.is_close == (width >= 4 * markers.size)
  claim every column in result.columns { 0 <= column < width }

  close = is_roomy(markers.size, width)

  // Each marker is first given the room that it needs, and the rest is shared out by distance.
  reserved = if close { 2 } else { 0 }
  span = width - 1 - reserved * max(markers.size - 1, 0)
  var columns = List<Int>(), scaled = 0
  for at in 0..markers.size {
    invariant columns.size == at and 0 <= scaled <= span
    invariant every column in columns { 0 <= column <= scaled + reserved * (at - 1) }

    scaled = (fraction_along(markers, at) * F64(span)).round().to_int_clamped(scaled, span)
    columns.push(scaled + reserved * at)
  }

  Axis { columns, width, is_close: close }
}

// Markers that all have the same position are spread evenly.
fn fraction_along(markers: [Marker], at: Size) -> F64 {
  start = markers[0].position
  length = markers[markers.size - 1].position - start
  if length > 0.0 {
    (markers[at].position - start) / length
  } else {
    F64(at) / F64(max(markers.size - 1, 1))
  }
}

// Whether a column holds any of the space before the marker `right`. Unless the zoom is close, a
// marker is somewhere inside its column, so the spaces on both sides of it reach in.
pub spec fn Axis.covers_space(self, right: Int, column: Int) -> Bool {
  if @is_close {
    @columns[right - 1] < column < @columns[right]
  } else {
    @columns[right - 1] <= column <= @columns[right]
  }
}

// Whether a column is between the ends of the chromosome.
pub spec fn Axis.spans(self, column: Int) -> Bool {
  @columns.size > 0 and @columns[0] <= column <= @columns[@columns.size - 1]
}

// Whether a column holds a marker's spot, or any of a space's.
pub spec fn Axis.covers(self, spot: Int, column: Int) -> Bool {
  0 <= spot < 2 * @columns.size - 1
    and if spot % 2 == 0 {
      @columns[spot / 2] == column
    } else {
      @covers_space((spot + 1) / 2, column)
    }
}

// Returns the spots that a column stands for, or none if it's beyond the ends of the chromosome.
pub fn Axis.spots_in(self, column: Int) -> Spots? {
  // At close zoom, a marker's column shows that marker and nothing else.
  claim every marker in 0..@columns.size {
    if @is_close and @columns[marker] == column {
      result is some(spots) and spots.first == 2 * marker and spots.last == 2 * marker
    }
  }

  // No zoom can hide a space, or make it look narrower than it is.
  claim every right in 1..@columns.size {
    if @covers_space(right, column) {
      result is some(spots) and spots.first <= 2 * right - 1 <= spots.last
    }
  }

  // The spots are exactly those that the column holds, and there's no hole between the ends.
  claim if result is some(spots) { spots.first <= spots.last < 2 * @columns.size - 1 }
  claim every spot in 0..2 * @columns.size - 1 {
    @covers(spot, column) == (result is some(spots) and spots.first <= spot <= spots.last)
  }

  claim (result is not none) == @spans(column)

  before = @columns.partition_point(marker_column => marker_column < column)
  through = @columns.partition_point(marker_column => marker_column <= column)
  if through == 0 or before == @columns.size { return none }
  if @is_close and before < through { return Spots { first: 2 * before, last: 2 * before } }
  Spots { first: max(2 * before - 1, 0), last: min(2 * through - 1, 2 * @columns.size - 2) }
}
