// Decides what one column of a bar shows.
import ./axis { Axis }
import ./bar { Bar, Shade }
import ./cross { Ancestor, Reading }

// `reading`, `error` and `aside` hold the ancestor that was recorded, whatever was painted.
pub type Cell =
  | paint(Shade)
  | reading(Ancestor, Shade)
  | error(Ancestor, Shade)
  | aside(Ancestor, Shade)
  | no_reading(Shade)

pub spec fn Cell.shade(self) -> Shade {
  match self {
    :paint(shade) | :reading(_, shade) | :error(_, shade) | :aside(_, shade) | :no_reading(shade) =>
      shade
  }
}

// Returns none if the column is beyond the ends of the chromosome.
pub fn cell_at(bar: Bar, readings: [Reading], is_aside: [Bool], axis: Axis, column: Int) -> Cell? {
  require readings.size == axis.columns.size, bar.shades.size == 2 * readings.size - 1
  require is_aside.size == readings.size

  // At close zoom each reading is shown as it was recorded, and as an error if the paint differs,
  // unless its marker is aside.
  claim every marker in 0..axis.columns.size {
    if axis.is_close and axis.columns[marker] == column {
      match readings[marker] {
        none => result == Cell.no_reading(bar.shades[2 * marker])
        some(recorded) if is_aside[marker] => result == Cell.aside(recorded, bar.shades[2 * marker])
        some(recorded) => if bar.shades[2 * marker].ancestor() == recorded {
          result == Cell.reading(recorded, bar.shades[2 * marker])
        } else {
          result == Cell.error(recorded, bar.shades[2 * marker])
        }
      }
    }
  }

  // At any zoom, every column inside a space that may hold a switch is drawn as uncertain.
  claim every right in 1..axis.columns.size {
    if bar.shades[2 * right - 1] is :switch and axis.covers_space(right, column) {
      result == Cell.paint(:switch)
    }
  }

  // Every other column between the ends is paint, so no reading is made up.
  claim (result is not none) == axis.spans(column)
  claim if result is some(cell) and cell is not :paint(_) {
    axis.is_close and axis.columns.has(column)
  }

  // Paint is a switch exactly if a spot in its column is, and sure exactly if they all are. Unless
  // it's a switch, they all have its ancestor.
  claim if result is some(:paint(shown)) {
    (shown is :switch)
      == any spot, shade in bar.shades { axis.covers(spot, column) and shade is :switch }
  }

  claim if result is some(:paint(shown)) {
    (shown is :sure(_)) == every spot, shade in bar.shades {
      if axis.covers(spot, column) { shade is :sure(_) }
    }
  }

  claim if result is some(:paint(shown)) and shown is not :switch {
    every spot, shade in bar.shades {
      if axis.covers(spot, column) { shade.ancestor() == shown.ancestor() }
    }
  }

  spots = try axis.spots_in(column)
  shade = bar.shade_across(spots.first, spots.last)
  if not axis.is_close or spots.first % 2 == 1 { return :paint(shade) }
  marker = spots.first / 2
  recorded = readings[marker] else return :no_reading(shade)
  if is_aside[marker] { return :aside(recorded, shade) }
  if bar.is_error(marker, recorded) { :error(recorded, shade) } else { :reading(recorded, shade) }
}
