// A seedling's bar: what its painting says about each spot along a chromosome.
//
// A spot is a marker or the space between two neighbors. Marker m is spot 2m, and the space after
// it is spot 2m + 1.
part proofs/bar

import ./cross { Ancestor, Reading }
import ./painting { Call, Penalties, could_be, is_cheapest }

// `sure` means that every cheapest painting has this ancestor, and `toss_up` that one doesn't.
// `switch` is a gap with a switch somewhere in it. `untested` is for a bar with no readings at all.
pub type Shade = sure(Ancestor) | toss_up(Ancestor) | switch | untested

pub fn Shade.ancestor(self) -> Ancestor? {
  claim every ancestor: Ancestor {
    (result == ancestor) == (self == :sure(ancestor) or self == :toss_up(ancestor))
  }

  match self {
    :sure(ancestor) | :toss_up(ancestor) => ancestor
    :switch | :untested => none
  }
}

// The shade of a stretch that reaches from one shade to another. It's never surer than either.
pub fn Shade.blend(self, other: Shade) -> Shade {
  if self == other { return self }
  if @ancestor() is some(ancestor) and other.ancestor() == ancestor {
    :toss_up(ancestor)
  } else {
    :switch
  }
}

// `shades` has an item for each spot.
pub type Bar { pub readonly shades: List<Shade> }
  // A space's shade follows from those of the markers on either side.
  claim @shades.size % 2 == 1 and every right in 1..(@shades.size + 1) / 2 {
    @shades[2 * right - 1] == @shades[2 * right - 2].blend(@shades[2 * right])
  }

// Whether two markers are informative, and none between them is.
pub spec fn is_gap(readings: [Reading], left: Int, right: Int) -> Bool {
  0 <= left < right < readings.size
    and readings[left] is not none
    and readings[right] is not none
    and every between in left + 1..right { readings[between] is none }
}

// Whether a painting has this ancestor at a marker's spot, or on both sides of a space.
pub spec fn has_at(painted: [Ancestor], spot: Int, ancestor: Ancestor) -> Bool {
  0 <= spot < 2 * painted.size - 1
    and painted[spot / 2] == ancestor
    and painted[(spot + 1) / 2] == ancestor
}

// Whether a shade is true of one spot of a painting. A switch has to be in a gap whose ends differ.
pub spec fn depicts(shade: Shade, spot: Int, readings: [Reading], painted: [Ancestor]) -> Bool {
  painted.size == readings.size and match shade {
    :sure(ancestor) | :toss_up(ancestor) => has_at(painted, spot, ancestor)
    :switch => any left in 0..readings.size {
      any right in 0..readings.size {
        is_gap(readings, left, right)
          and 2 * left < spot < 2 * right
          and painted[left] != painted[right]
      }
    }
    :untested => every reading in readings { reading is none }
  }
}

// Whether the first and last readings' paint runs on to the ends. With no readings, there's no
// paint.
pub spec fn runs_to_the_ends(shades: [Shade], readings: [Reading]) -> Bool {
  if shades.size != 2 * readings.size - 1 { return false }
  first = readings.find_where(reading => reading is not none)
    else return every shade in shades { shade is :untested }
  last = readings.find_last_where(reading => reading is not none) else first
  (every spot in 0..2 * first { shades[spot] == shades[2 * first] })
    and every spot in 2 * last..shades.size { shades[spot] == shades[2 * last] }
}

pub fn paint(readings: [Reading], penalties: Penalties) -> Bar {
  claim result.shades.size == 2 * readings.size - 1

  // The bar is a picture of a painting that no other beats.
  claim any painted: [Ancestor] {
    is_cheapest(readings, painted, penalties)
      and every spot, shade in result.shades { depicts(shade, spot, readings, painted) }
  }

  // Where it's sure, every cheapest painting agrees with it.
  claim every painted: [Ancestor] {
    if is_cheapest(readings, painted, penalties) {
      every spot, shade in result.shades {
        if shade is :sure(ancestor) { has_at(painted, spot, ancestor) }
      }
    }
  }

  // An informative marker is only a toss-up if a cheapest painting has the other ancestor.
  claim every marker, reading in readings {
    if reading is not none and result.shades[2 * marker] is :toss_up(ancestor) {
      could_be(readings, marker, ancestor.other(), penalties)
    }
  }

  // A gap between two markers of one shade has that shade too, so doubt isn't added there.
  claim every left in 0..readings.size {
    every right in 0..readings.size {
      if is_gap(readings, left, right) and result.shades[2 * left] == result.shades[2 * right] {
        every spot in 2 * left + 1..2 * right { result.shades[spot] == result.shades[2 * left] }
      }
    }
  }

  // A switch fills the whole gap between the informative markers on either side.
  claim every left in 0..readings.size {
    every right in 0..readings.size {
      if is_gap(readings, left, right)
          and result.shades[2 * left].ancestor() != result.shades[2 * right].ancestor() {
        every spot in 2 * left + 1..2 * right { result.shades[spot] is :switch }
      }
    }
  }

  claim runs_to_the_ends(result.shades, readings)

  calls = painting.cheapest(readings, penalties)
  shades = shade_spots(readings, calls)
  proof shading_is_faithful(readings, calls, shades, penalties)
  Bar { shades }
}

// The one shade that stands for the spots from `first` to `last`, when they share a column.
pub fn Bar.shade_across(self, first: Size, last: Size) -> Shade {
  require first <= last < @shades.size

  // It's a switch exactly if one of them is, and sure exactly if they all are.
  claim (result is :switch) == any spot in first..last + 1 { @shades[spot] is :switch }
  claim (result is :sure(_)) == every spot in first..last + 1 { @shades[spot] is :sure(_) }

  // Unless it's a switch, they all have its ancestor.
  claim result is :switch
    or every spot in first..last + 1 { @shades[spot].ancestor() == result.ancestor() }

  claim if first == last { result == @shades[first] }

  var shade = @shades[first]
  for spot in first + 1..last + 1 {
    invariant (shade is :switch) == any done in first..spot { @shades[done] is :switch }

    // One doubtful spot is enough to make the whole stretch doubtful.
    invariant (shade is :sure(_)) == every done in first..spot { @shades[done] is :sure(_) }
    invariant shade is :switch
      or every done in first..spot { @shades[done].ancestor() == shade.ancestor() }

    shade = shade.blend(@shades[spot])
  }

  shade
}

pub fn Bar.is_tested(self) -> Bool { @shades[0] is not :untested }

pub fn Bar.is_error(self, marker: Size, reading: Reading) -> Bool {
  reading is not none and @shades[2 * marker].ancestor() != reading
}

pub fn Bar.find_error(self, readings: [Reading], from: Size) -> Size? {
  for marker in from..readings.size {
    if @is_error(marker, readings[marker]) { return marker }
  }

  none
}

pub fn Bar.count_errors(self, readings: [Reading]) -> Int {
  var errors = 0
  for marker, reading in readings {
    if @is_error(marker, reading) { errors += 1 }
  }

  errors
}

pub fn Bar.count_switches(self) -> Int {
  @shades.chunks_by(shade => shade is :switch).count(run => run[0] is :switch)
}

fn shade_of(call: Call) -> Shade {
  if call.is_toss_up { :toss_up(call.ancestor) } else { :sure(call.ancestor) }
}

// A painting puts each switch between two particular markers, but the readings only place it
// between informative ones. So the calls at the other markers are ignored.
fn shade_spots(readings: [Reading], calls: [Call]) -> List<Shade> {
  require calls.size == readings.size > 0
  claim result.size == 2 * readings.size - 1

  // Each informative marker shows its call.
  claim every marker in 0..readings.size {
    if readings[marker] is not none {
      result[2 * marker]
        == if calls[marker].is_toss_up {
          Shade.toss_up(calls[marker].ancestor)
        } else {
          Shade.sure(calls[marker].ancestor)
        }
    }
  }

  // A gap is drawn as a switch from end to end if its ends differ, and otherwise as their ancestor.
  claim every left in 0..readings.size {
    every right in 0..readings.size {
      if is_gap(readings, left, right) {
        every spot in 2 * left + 1..2 * right { fills_gap(result[spot], calls[left], calls[right]) }
      }
    }
  }

  claim runs_to_the_ends(result, readings)
  claim every right in 1..readings.size {
    result[2 * right - 1] == result[2 * right - 2].blend(result[2 * right])
  }

  var shades = List<Shade>(), previous: Size? = none
  for marker, reading in readings {
    invariant match previous {
      none => shades.size == 0 and every done in 0..marker { readings[done] is none }
      some(last) => last < marker
        and readings[last] is not none
        and shades.size == 2 * last + 1
        and every done in last + 1..marker { readings[done] is none }
    }

    invariant every done in 0..marker {
      if readings[done] is not none {
        2 * done < shades.size and shades[2 * done] == shade_of(calls[done])
      }
    }

    // The first reading's paint runs back to the start.
    invariant every first in 0..marker {
      if readings[first] is not none and (every before in 0..first { readings[before] is none }) {
        every spot in 0..2 * first { shades[spot] == shades[2 * first] }
      }
    }

    invariant every right in 1..(shades.size + 1) / 2 {
      shades[2 * right - 1] == shades[2 * right - 2].blend(shades[2 * right])
    }

    if reading is none { continue }
    shade = shade_of(calls[marker])
    shades.grow_to(2 * marker, shade_of(calls[previous else marker]).blend(shade))
    shades.push(shade)
    previous = marker
  }

  shades.grow_to(2 * readings.size - 1, shades.last() else :untested)
  shades
}

spec fn fills_gap(shade: Shade, left: Call, right: Call) -> Bool {
  if left.ancestor != right.ancestor { return shade is :switch }
  if left.is_toss_up or right.is_toss_up {
    shade == :toss_up(left.ancestor)
  } else {
    shade == :sure(left.ancestor)
  }
}
