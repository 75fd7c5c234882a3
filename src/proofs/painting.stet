// Lower bounds on the cost of any painting, which `cheapest` works out and then meets.
part of painting

spec fn misread(reading: Reading, ancestor: Ancestor, penalties: Penalties) -> Int {
  if reading is some(recorded) and recorded != ancestor { penalties.error } else { 0 }
}

// The least that the markers from `at` on can cost, if `at` is painted with `ancestor`.
spec fn least_from(readings: [Reading], at: Int, ancestor: Ancestor, penalties: Penalties) -> Int {
  decreases readings.size - at

  if at < 0 or at >= readings.size { return 0 }
  stay = least_from(readings, at + 1, ancestor, penalties)
  switch = least_from(readings, at + 1, ancestor.other(), penalties) + penalties.switch
  misread(readings[at], ancestor, penalties) + min(stay, switch)
}

// The same, without the reading at `at`.
spec fn least_after(readings: [Reading], at: Int, ancestor: Ancestor, penalties: Penalties) -> Int {
  stay = least_from(readings, at + 1, ancestor, penalties)
  switch = least_from(readings, at + 1, ancestor.other(), penalties) + penalties.switch
  min(stay, switch)
}

// The least that the markers before `at` can cost, with any switch on the way to `ancestor` at
// `at`.
spec fn least_before(
  readings: [Reading],
  at: Int,
  ancestor: Ancestor,
  penalties: Penalties,
) -> Int {
  decreases at

  if at <= 0 or at > readings.size { return 0 }
  stay = least_before(readings, at - 1, ancestor, penalties)
    + misread(readings[at - 1], ancestor, penalties)
  switch = least_before(readings, at - 1, ancestor.other(), penalties)
    + misread(readings[at - 1], ancestor.other(), penalties)
    + penalties.switch
  min(stay, switch)
}

// The least that a whole painting can cost, if it has `ancestor` at `at`.
spec fn least_through(
  readings: [Reading],
  at: Int,
  ancestor: Ancestor,
  penalties: Penalties,
) -> Int {
  least_before(readings, at, ancestor, penalties) + least_from(readings, at, ancestor, penalties)
}

proof fn bound_on_start(readings: [Reading], painting: [Ancestor], at: Int, penalties: Penalties) {
  require painting.size == readings.size, 0 <= at < readings.size
  decreases at
  claim cost(readings, painting[..at + 1], penalties)
    >= least_before(readings, at, painting[at], penalties)
      + misread(readings[at], painting[at], penalties)

  if at > 0 { bound_on_start(readings, painting, at - 1, penalties) }
}

proof fn bound_on_rest(readings: [Reading], painting: [Ancestor], at: Int, penalties: Penalties) {
  require painting.size == readings.size, 0 <= at < readings.size
  decreases readings.size - at
  claim cost(readings, painting, penalties)
    >= cost(readings, painting[..at + 1], penalties)
      + least_after(readings, at, painting[at], penalties)

  if at + 1 < readings.size { bound_on_rest(readings, painting, at + 1, penalties) }
}

proof fn bound_on_whole(readings: [Reading], painting: [Ancestor], penalties: Penalties) {
  require painting.size == readings.size
  claim every at in 0..readings.size {
    cost(readings, painting, penalties) >= least_through(readings, at, painting[at], penalties)
  } by {
    bound_on_start(readings, painting, at, penalties)
    bound_on_rest(readings, painting, at, penalties)
  }
}

proof fn no_painting_beats_the_bounds(readings: [Reading], penalties: Penalties) {
  claim every painting: [Ancestor] {
    if painting.size == readings.size {
      every at in 0..readings.size {
        cost(readings, painting, penalties) >= least_through(readings, at, painting[at], penalties)
      }
    }
  } by {
    if painting.size == readings.size { bound_on_whole(readings, painting, penalties) }
  }
}

// What a painting pays at one marker, with any switch on the way to it.
spec fn cost_at(readings: [Reading], painting: [Ancestor], at: Int, penalties: Penalties) -> Int {
  if at < 0 or at >= readings.size or at >= painting.size { return 0 }
  is_switch = at > 0 and painting[at - 1] != painting[at]
  misread(readings[at], painting[at], penalties) + if is_switch { penalties.switch } else { 0 }
}

// A painting that pays no more than another at any marker keeps whatever it saves at one.
proof fn savings_add_up(
  readings: [Reading],
  better: [Ancestor],
  worse: [Ancestor],
  end: Int,
  penalties: Penalties,
) {
  require better.size == readings.size, worse.size == readings.size, 0 <= end <= readings.size
  require every at in 0..readings.size {
    cost_at(readings, better, at, penalties) <= cost_at(readings, worse, at, penalties)
  }

  decreases end
  claim cost(readings, better[..end], penalties) <= cost(readings, worse[..end], penalties)
  claim every at in 0..end {
    if cost_at(readings, better, at, penalties) < cost_at(readings, worse, at, penalties) {
      cost(readings, better[..end], penalties) < cost(readings, worse[..end], penalties)
    }
  }

  if end > 0 { savings_add_up(readings, better, worse, end - 1, penalties) }
}

spec fn painted_over(
  painting: [Ancestor],
  first: Int,
  last: Int,
  ancestor: Ancestor,
) -> [Ancestor] {
  claim result.size == painting.size
  claim every at in 0..painting.size {
    result[at] == if first <= at <= last { ancestor } else { painting[at] }
  }

  range_list(0, painting.size).map(at => if first <= at <= last { ancestor } else { painting[at] })
}

proof fn no_switch_means_one_ancestor(painting: [Ancestor], first: Int, last: Int) {
  require 0 <= first <= last < painting.size
  require every at in first + 1..last + 1 { painting[at - 1] == painting[at] }
  decreases last - first
  claim every at in first..last + 1 { painting[at] == painting[first] }

  if first < last { no_switch_means_one_ancestor(painting, first, last - 1) }
}

// A cheapest painting never leaves an ancestor where no reading asks it to, only to come back or to
// reach an end of the chromosome. Painting over that stretch would save a switch.
pub proof fn no_needless_switch(
  readings: [Reading],
  painting: [Ancestor],
  first: Int,
  last: Int,
  ancestor: Ancestor,
  penalties: Penalties,
) {
  require is_cheapest(readings, painting, penalties), 0 <= first <= last < readings.size
  require every at in first..last + 1 { readings[at] is none or painting[at] == ancestor }
  require first == 0 or painting[first] == ancestor
  require last == readings.size - 1 or painting[last] == ancestor
  claim every at in first..last + 1 { painting[at] == painting[first] }

  better = painted_over(painting, first, last, ancestor)
  savings_add_up(readings, better, painting, readings.size, penalties)
  prove better[..readings.size] == better and painting[..readings.size] == painting
  prove cost(readings, painting, penalties) <= cost(readings, better, penalties)
  prove every at in first + 1..last + 1 { painting[at - 1] == painting[at] } by {
    prove cost_at(readings, better, at, penalties) >= cost_at(readings, painting, at, penalties)
  }

  no_switch_means_one_ancestor(painting, first, last)
}
