// A seedling's bar: what its painting says about each spot along a chromosome.
//
// A spot is a marker or the space between two neighbors. Marker m is spot 2m, and the space after
// it is spot 2m + 1.
import ./cross { Ancestor, Reading }
import ./painting { Call, Penalties }

// `sure` means that every cheapest painting has this ancestor, and `toss_up` that one doesn't.
// `switch` is a gap with a switch somewhere in it. `untested` is for a bar with no readings at all.
pub type Shade = sure(Ancestor) | toss_up(Ancestor) | switch | untested

pub fn Shade.ancestor(self) -> Ancestor? {
  match self {
    :sure(ancestor) | :toss_up(ancestor) => ancestor
    :switch | :untested => none
  }
}

// The shade of a stretch that reaches from one shade to another. It's never surer than either.
pub fn Shade.blend(self, other: Shade) -> Shade {
  if self == other { return self }
  if @ancestor() is some(ancestor) and other.ancestor() == ancestor {
    :toss_up(ancestor)
  } else {
    :switch
  }
}

// `shades` has an item for each spot.
pub data Bar { shades: List<Shade> }

pub fn paint(readings: [Reading], penalties: Penalties) -> Bar {
  Bar { shades: shade_spots(readings, painting.cheapest(readings, penalties)) }
}

// The one shade that stands for the spots from `first` to `last`, when they share a column.
pub fn Bar.shade_across(self, first: Size, last: Size) -> Shade {
  require first <= last < @shades.size
  claim every spot in first..last + 1 {
    if @shades[spot] is :switch { result is :switch }
  }

  claim if result is :sure(_) {
    every spot in first..last + 1 { @shades[spot] == result }
  }

  claim if first == last { result == @shades[first] }

  var shade = @shades[first]
  for spot in first + 1..last + 1 { shade = shade.blend(@shades[spot]) }

  shade
}

pub fn Bar.is_tested(self) -> Bool { @shades[0] is not :untested }

pub fn Bar.is_error(self, marker: Size, reading: Reading) -> Bool {
  reading is not none and @shades[2 * marker].ancestor() != reading
}

pub fn Bar.find_error(self, readings: [Reading], from: Size) -> Size? {
  for marker in from..readings.size {
    if @is_error(marker, readings[marker]) { return marker }
  }

  none
}

pub fn Bar.count_errors(self, readings: [Reading]) -> Int {
  var errors = 0
  for marker, reading in readings {
    if @is_error(marker, reading) { errors += 1 }
  }

  errors
}

pub fn Bar.count_switches(self) -> Int {
  @shades.chunks_by(shade => shade is :switch).count(run => run[0] is :switch)
}

fn shade_of(call: Call) -> Shade {
  if call.is_toss_up { :toss_up(call.ancestor) } else { :sure(call.ancestor) }
}

// Whether these two markers are informative, and none between them is.
spec fn is_gap(readings: [Reading], left: Int, right: Int) -> Bool {
  0 <= left < right < readings.size
    and readings[left] is not none
    and readings[right] is not none
    and every between in left + 1..right { readings[between] is none }
}

// A painting puts each switch between two particular markers, but the readings only place it
// between informative ones. So the calls at the other markers are ignored.
fn shade_spots(readings: [Reading], calls: [Call]) -> List<Shade> {
  require calls.size == readings.size > 0
  claim result.size == 2 * readings.size - 1

  // Each informative marker shows its call.
  claim every marker in 0..readings.size {
    if readings[marker] is not none {
      result[2 * marker]
        == if calls[marker].is_toss_up {
          Shade.toss_up(calls[marker].ancestor)
        } else {
          Shade.sure(calls[marker].ancestor)
        }
    }
  }

  // A gap is drawn as a switch from end to end if its ends differ, and otherwise as their ancestor.
  claim every left in 0..readings.size {
    every right in 0..readings.size {
      if is_gap(readings, left, right) {
        every spot in 2 * left + 1..2 * right { fills_gap(result[spot], calls[left], calls[right]) }
      }
    }
  }

  var shades = List<Shade>(), previous: Size? = none
  for marker, reading in readings {
    invariant match previous {
      none => shades.size == 0 and every done in 0..marker { readings[done] is none }
      some(last) => last < marker
        and readings[last] is not none
        and shades.size == 2 * last + 1
        and every done in last + 1..marker { readings[done] is none }
    }

    invariant every done in 0..marker {
      if readings[done] is not none {
        2 * done < shades.size and shades[2 * done] == shade_of(calls[done])
      }
    }

    if reading is none { continue }
    shade = shade_of(calls[marker])
    shades.grow_to(2 * marker, shade_of(calls[previous else marker]).blend(shade))
    shades.push(shade)
    previous = marker
  }

  shades.grow_to(2 * readings.size - 1, shades.last() else :untested)
  shades
}

spec fn fills_gap(shade: Shade, left: Call, right: Call) -> Bool {
  if left.ancestor != right.ancestor { return shade is :switch }
  if left.is_toss_up or right.is_toss_up {
    shade == :toss_up(left.ancestor)
  } else {
    shade == :sure(left.ancestor)
  }
}
