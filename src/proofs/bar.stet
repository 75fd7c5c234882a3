// Why the shades that `shade_spots` gives to the calls are true of the paintings themselves.
part of bar

// What `shade_spots` claims.
spec fn is_shading(readings: [Reading], calls: [Call], shades: [Shade]) -> Bool {
  calls.size == readings.size
    and runs_to_the_ends(shades, readings)
    and (every marker in 0..readings.size {
      if readings[marker] is not none { shades[2 * marker] == shade_of(calls[marker]) }
    })
    and every left in 0..readings.size {
      every right in 0..readings.size {
        if is_gap(readings, left, right) {
          every spot in 2 * left + 1..2 * right {
            fills_gap(shades[spot], calls[left], calls[right])
          }
        }
      }
    }
}

// The last informative marker up to `at`, or -1.
spec fn informative_before(readings: [Reading], at: Int) -> Int {
  decreases at + 1
  claim -1 <= result < readings.size
    and (result == -1 or (result <= at and readings[result] is not none))
  claim every marker in result + 1..readings.size {
    if marker <= at { readings[marker] is none }
  }

  if at < 0 { return -1 }
  if at < readings.size and readings[at] is not none {
    at
  } else {
    informative_before(readings, at - 1)
  }
}

// The first informative marker from `at` on, or the number of markers.
spec fn informative_after(readings: [Reading], at: Int) -> Int {
  decreases readings.size - at
  claim 0 <= result <= readings.size
    and (result == readings.size or (result >= at and readings[result] is not none))
  claim every marker in 0..result {
    if marker >= at { readings[marker] is none }
  }

  if at >= readings.size { return readings.size }
  if at >= 0 and readings[at] is not none { at } else { informative_after(readings, at + 1) }
}

// Whether a painting has the calls' ancestors, or at least those that a sure shade rests on.
spec fn follows(painted: [Ancestor], calls: [Call], shade: Shade) -> Bool {
  painted.size == calls.size and every at, call in calls {
    painted[at] == call.ancestor or (call.is_toss_up and shade is :sure(_))
  }
}

proof fn spot_is_faithful(
  readings: [Reading],
  calls: [Call],
  shades: [Shade],
  painted: [Ancestor],
  spot: Int,
  penalties: Penalties,
) {
  require is_shading(readings, calls, shades), 0 <= spot < shades.size
  require is_cheapest(readings, painted, penalties), follows(painted, calls, shades[spot])
  claim depicts(shades[spot], spot, readings, painted)

  left = informative_before(readings, spot / 2)
  right = informative_after(readings, (spot + 1) / 2)

  // The spot is before the first reading, after the last, or in a gap whose ends agree. In any
  // other case, its shade doesn't depend on how the markers with no reading are painted.
  if left < 0 and right < readings.size {
    painting.no_needless_switch(readings, painted, 0, right, painted[right], penalties)
  } else if left >= 0 and right == readings.size {
    painting.no_needless_switch(readings, painted, left, right - 1, painted[left], penalties)
  } else if 0 <= left < right and painted[left] == painted[right] {
    painting.no_needless_switch(readings, painted, left, right, painted[left], penalties)
  }
}

proof fn shading_is_faithful(
  readings: [Reading],
  calls: [Call],
  shades: [Shade],
  penalties: Penalties,
) {
  require is_shading(readings, calls, shades)
  require is_cheapest(readings, painting.ancestors(calls), penalties)
  require every painted: [Ancestor] {
    if is_cheapest(readings, painted, penalties) {
      every at, call in calls { call.is_toss_up or painted[at] == call.ancestor }
    }
  }

  claim every spot in 0..shades.size {
    depicts(shades[spot], spot, readings, painting.ancestors(calls))
  } by {
    spot_is_faithful(readings, calls, shades, painting.ancestors(calls), spot, penalties)
  }

  claim every painted: [Ancestor] {
    every spot in 0..shades.size {
      if is_cheapest(readings, painted, penalties) and shades[spot] is :sure(ancestor) {
        has_at(painted, spot, ancestor)
      }
    }
  } by {
    if is_cheapest(readings, painted, penalties) and shades[spot] is :sure(_) {
      spot_is_faithful(readings, calls, shades, painted, spot, penalties)
    }
  }
}
