// Lower bounds on the cost of any painting, which `cheapest` works out and then meets.
part of painting

spec fn misread(reading: Reading, ancestor: Ancestor, penalties: Penalties) -> Int {
  if reading is some(recorded) and recorded != ancestor { penalties.error } else { 0 }
}

// The least that the markers from `at` on can cost, if `at` is painted with `ancestor`.
spec fn least_from(readings: [Reading], at: Int, ancestor: Ancestor, penalties: Penalties) -> Int {
  decreases readings.size - at

  if at < 0 or at >= readings.size { return 0 }
  stay = least_from(readings, at + 1, ancestor, penalties)
  switch = least_from(readings, at + 1, ancestor.other(), penalties) + penalties.switch
  misread(readings[at], ancestor, penalties) + min(stay, switch)
}

// The same, without the reading at `at`.
spec fn least_after(readings: [Reading], at: Int, ancestor: Ancestor, penalties: Penalties) -> Int {
  stay = least_from(readings, at + 1, ancestor, penalties)
  switch = least_from(readings, at + 1, ancestor.other(), penalties) + penalties.switch
  min(stay, switch)
}

// The least that the markers before `at` can cost, with any switch on the way to `ancestor` at
// `at`.
spec fn least_before(
  readings: [Reading],
  at: Int,
  ancestor: Ancestor,
  penalties: Penalties,
) -> Int {
  decreases at

  if at <= 0 or at > readings.size { return 0 }
  stay = least_before(readings, at - 1, ancestor, penalties)
    + misread(readings[at - 1], ancestor, penalties)
  switch = least_before(readings, at - 1, ancestor.other(), penalties)
    + misread(readings[at - 1], ancestor.other(), penalties)
    + penalties.switch
  min(stay, switch)
}

// The least that a whole painting can cost, if it has `ancestor` at `at`.
spec fn least_through(
  readings: [Reading],
  at: Int,
  ancestor: Ancestor,
  penalties: Penalties,
) -> Int {
  least_before(readings, at, ancestor, penalties) + least_from(readings, at, ancestor, penalties)
}

proof fn bound_on_start(readings: [Reading], painting: [Ancestor], at: Int, penalties: Penalties) {
  require painting.size == readings.size, 0 <= at < readings.size
  decreases at
  claim cost(readings, painting[..at + 1], penalties)
    >= least_before(readings, at, painting[at], penalties)
      + misread(readings[at], painting[at], penalties)

  if at > 0 { bound_on_start(readings, painting, at - 1, penalties) }
}

proof fn bound_on_rest(readings: [Reading], painting: [Ancestor], at: Int, penalties: Penalties) {
  require painting.size == readings.size, 0 <= at < readings.size
  decreases readings.size - at
  claim cost(readings, painting, penalties)
    >= cost(readings, painting[..at + 1], penalties)
      + least_after(readings, at, painting[at], penalties)

  if at + 1 < readings.size { bound_on_rest(readings, painting, at + 1, penalties) }
}

proof fn bound_on_whole(readings: [Reading], painting: [Ancestor], penalties: Penalties) {
  require painting.size == readings.size
  claim every at in 0..readings.size {
    cost(readings, painting, penalties) >= least_through(readings, at, painting[at], penalties)
  } by {
    bound_on_start(readings, painting, at, penalties)
    bound_on_rest(readings, painting, at, penalties)
  }
}

proof fn no_painting_beats_the_bounds(readings: [Reading], penalties: Penalties) {
  claim every painting: [Ancestor] {
    if painting.size == readings.size {
      every at in 0..readings.size {
        cost(readings, painting, penalties) >= least_through(readings, at, painting[at], penalties)
      }
    }
  } by {
    if painting.size == readings.size { bound_on_whole(readings, painting, penalties) }
  }
}
