// Finds the cheapest explanation of one seedling's readings along one chromosome.
//
// A painting gives each marker an ancestor. It pays for each switch between neighbors, and for each
// reading that it treats as an error. Distances don't matter to the cost.
part proofs/painting

import ./cross { Ancestor, Reading }

// Only the ratio of the penalties matters, so whole numbers in this range are enough.
pub type Penalty = Int where 1 <= it <= 1000

pub data Penalties { switch: Penalty, error: Penalty }

pub const usual_penalties = Penalties { switch: 4, error: 3 }

// The ancestor that a marker is painted with. In a toss-up, an equally cheap painting has the
// other.
pub data Call { ancestor: Ancestor, is_toss_up: Bool }

// The cost of a painting of the first `painting.size` markers. This is the definition that the
// claims use, and no code shares it.
pub spec fn cost(readings: [Reading], painting: [Ancestor], penalties: Penalties) -> Int {
  if painting.size == 0 or painting.size > readings.size { return 0 }
  last = painting.size - 1
  is_switch = last > 0 and painting[last - 1] != painting[last]
  is_error = readings[last] is some(recorded) and recorded != painting[last]
  cost(readings, painting[..last], penalties)
    + (if is_switch { penalties.switch } else { 0 })
    + (if is_error { penalties.error } else { 0 })
}

pub spec fn is_cheapest(readings: [Reading], painting: [Ancestor], penalties: Penalties) -> Bool {
  painting.size == readings.size and every other: [Ancestor] {
    if other.size == readings.size {
      cost(readings, painting, penalties) <= cost(readings, other, penalties)
    }
  }
}

// Whether some cheapest painting has this ancestor at a marker.
pub spec fn could_be(
  readings: [Reading],
  marker: Int,
  ancestor: Ancestor,
  penalties: Penalties,
) -> Bool {
  0 <= marker < readings.size and any painting: [Ancestor] {
    is_cheapest(readings, painting, penalties) and painting[marker] == ancestor
  }
}

pub spec fn ancestors(calls: [Call]) -> [Ancestor] { calls.map(call => call.ancestor) }

// A cost for each ancestor that a marker could be painted with.
data Costs { a: Int, b: Int }

fn Costs.of(self, ancestor: Ancestor) -> Int {
  if ancestor is :a { @a } else { @b }
}

// Adds the cost of disagreeing with a reading.
fn Costs.with_reading(self, reading: Reading, error: Penalty) -> Costs {
  match reading {
    none => self
    some(:a) => Costs { a: @a, b: @b + error }
    some(:b) => Costs { a: @a + error, b: @b }
  }
}

// Moves to a neighboring marker, with a switch where that's cheaper.
fn Costs.across_gap(self, switch: Penalty) -> Costs {
  Costs { a: min(@a, @b + switch), b: min(@b, @a + switch) }
}

// For each marker, returns the least that it and the markers after it can cost.
fn costs_ahead(readings: [Reading], penalties: Penalties) -> List<Costs> {
  claim result.size == readings.size
  claim every at in 0..readings.size {
    result[at].a == least_from(readings, at, :a, penalties)
      and result[at].b == least_from(readings, at, :b, penalties)
  }

  var ahead = List.filled(readings.size, Costs { a: 0, b: 0 }), next = Costs { a: 0, b: 0 }
  for at in reverse 0..readings.size {
    invariant next.a == least_from(readings, at, :a, penalties)
    invariant next.b == least_from(readings, at, :b, penalties)

    next = next.across_gap(penalties.switch).with_reading(readings[at], penalties.error)
    ahead[at] = next
  }

  ahead
}

// Of several equally cheap paintings, this is the one that puts off each switch for longest.
pub fn cheapest(readings: [Reading], penalties: Penalties) -> List<Call> {
  claim result.size == readings.size

  // No other painting costs less.
  claim every other: [Ancestor] {
    if other.size == readings.size {
      cost(readings, ancestors(result), penalties) <= cost(readings, other, penalties)
    }
  }

  // A call that isn't marked as a toss-up never comes from an arbitrary choice.
  claim every other: [Ancestor] {
    every at in 0..readings.size {
      if other.size == readings.size
          and not result[at].is_toss_up
          and other[at] != result[at].ancestor {
        cost(readings, ancestors(result), penalties) < cost(readings, other, penalties)
      }
    }
  }

  // And one that's marked always does.
  claim every at, call in result {
    if call.is_toss_up { could_be(readings, at, call.ancestor.other(), penalties) }
  }

  ahead = costs_ahead(readings, penalties)
  start = ahead.first() else return []
  lowest = min(start.a, start.b)
  var calls = List<Call>()
  var ancestor: Ancestor = if start.a <= start.b { :a } else { :b }
  var behind = Costs { a: 0, b: 0 }  // The least that it can cost to arrive at this marker.
  for at, reading in readings {
    invariant behind.a == least_before(readings, at, :a, penalties)
    invariant behind.b == least_before(readings, at, :b, penalties)

    // The calls so far can still be finished at the lowest cost.
    invariant if at == 0 {
      least_from(readings, 0, ancestor, penalties) == lowest
    } else {
      calls[at - 1].ancestor == ancestor
        and cost(readings, ancestors(calls), penalties)
            + least_after(readings, at - 1, ancestor, penalties)
          == lowest
    }

    invariant every done in 0..at {
      calls[done].is_toss_up
        == (least_through(readings, done, calls[done].ancestor.other(), penalties) <= lowest)
    }

    if ahead[at].of(ancestor.other()) + penalties.switch < ahead[at].of(ancestor) {
      ancestor = ancestor.other()
    }

    rival = behind.of(ancestor.other()) + ahead[at].of(ancestor.other())
    spec before = ancestors(calls)
    calls.push(Call { ancestor, is_toss_up: rival <= lowest })
    prove ancestors(calls)[..at] == before
    behind = behind.with_reading(reading, penalties.error).across_gap(penalties.switch)
  }

  proof no_painting_beats_the_bounds(readings, penalties)
  prove every at, call in calls {
    if call.is_toss_up { could_be(readings, at, call.ancestor.other(), penalties) }
  } by {
    some_painting_meets_the_bound(readings, at, call.ancestor.other(), penalties)
  }

  calls
}
