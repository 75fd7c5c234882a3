// Lower bounds on the cost of any painting, which `cheapest` works out and then meets.
part of painting

spec fn misread(reading: Reading, ancestor: Ancestor, penalties: Penalties) -> Int {
  if reading is some(recorded) and recorded != ancestor { penalties.error } else { 0 }
}

// The least that the markers from `at` on can cost, if `at` is painted with `ancestor`.
spec fn least_from(readings: [Reading], at: Int, ancestor: Ancestor, penalties: Penalties) -> Int {
  decreases readings.size - at

  if at < 0 or at >= readings.size { return 0 }
  stay = least_from(readings, at + 1, ancestor, penalties)
  switch = least_from(readings, at + 1, ancestor.other(), penalties) + penalties.switch
  misread(readings[at], ancestor, penalties) + min(stay, switch)
}

// The same, without the reading at `at`.
spec fn least_after(readings: [Reading], at: Int, ancestor: Ancestor, penalties: Penalties) -> Int {
  stay = least_from(readings, at + 1, ancestor, penalties)
  switch = least_from(readings, at + 1, ancestor.other(), penalties) + penalties.switch
  min(stay, switch)
}

// The least that the markers before `at` can cost, with any switch on the way to `ancestor` at
// `at`.
spec fn least_before(
  readings: [Reading],
  at: Int,
  ancestor: Ancestor,
  penalties: Penalties,
) -> Int {
  decreases at

  if at <= 0 or at > readings.size { return 0 }
  stay = least_before(readings, at - 1, ancestor, penalties)
    + misread(readings[at - 1], ancestor, penalties)
  switch = least_before(readings, at - 1, ancestor.other(), penalties)
    + misread(readings[at - 1], ancestor.other(), penalties)
    + penalties.switch
  min(stay, switch)
}

// The least that a whole painting can cost, if it has `ancestor` at `at`.
spec fn least_through(
  readings: [Reading],
  at: Int,
  ancestor: Ancestor,
  penalties: Penalties,
) -> Int {
  least_before(readings, at, ancestor, penalties) + least_from(readings, at, ancestor, penalties)
}

proof fn bound_on_start(readings: [Reading], painting: [Ancestor], at: Int, penalties: Penalties) {
  require painting.size == readings.size, 0 <= at < readings.size
  decreases at
  claim cost(readings, painting[..at + 1], penalties)
    >= least_before(readings, at, painting[at], penalties)
      + misread(readings[at], painting[at], penalties)

  if at > 0 { bound_on_start(readings, painting, at - 1, penalties) }
}

proof fn bound_on_rest(readings: [Reading], painting: [Ancestor], at: Int, penalties: Penalties) {
  require painting.size == readings.size, 0 <= at < readings.size
  decreases readings.size - at
  claim cost(readings, painting, penalties)
    >= cost(readings, painting[..at + 1], penalties)
      + least_after(readings, at, painting[at], penalties)

  if at + 1 < readings.size { bound_on_rest(readings, painting, at + 1, penalties) }
}

proof fn bound_on_whole(readings: [Reading], painting: [Ancestor], penalties: Penalties) {
  require painting.size == readings.size
  claim every at in 0..readings.size {
    cost(readings, painting, penalties) >= least_through(readings, at, painting[at], penalties)
  } by {
    bound_on_start(readings, painting, at, penalties)
    bound_on_rest(readings, painting, at, penalties)
  }
}

proof fn no_painting_beats_the_bounds(readings: [Reading], penalties: Penalties) {
  claim every painting: [Ancestor] {
    if painting.size == readings.size {
      every at in 0..readings.size {
        cost(readings, painting, penalties) >= least_through(readings, at, painting[at], penalties)
      }
    }
  } by {
    if painting.size == readings.size { bound_on_whole(readings, painting, penalties) }
  }
}

// A cheapest way to paint the markers up to `at`, if that one has `ancestor`.
spec fn best_start(
  readings: [Reading],
  at: Int,
  ancestor: Ancestor,
  penalties: Penalties,
) -> [Ancestor] {
  decreases at

  if at <= 0 or at >= readings.size { return [ancestor] }
  stay = least_before(readings, at - 1, ancestor, penalties)
    + misread(readings[at - 1], ancestor, penalties)
  previous = if stay == least_before(readings, at, ancestor, penalties) {
    ancestor
  } else {
    ancestor.other()
  }

  best_start(readings, at - 1, previous, penalties) + [ancestor]
}

proof fn best_start_meets_the_bound(
  readings: [Reading],
  at: Int,
  ancestor: Ancestor,
  penalties: Penalties,
) {
  require 0 <= at < readings.size
  decreases at

  spec start = best_start(readings, at, ancestor, penalties)
  claim start.size == at + 1 and start[at] == ancestor
  claim cost(readings, start, penalties)
    == least_before(readings, at, ancestor, penalties) + misread(readings[at], ancestor, penalties)

  if at > 0 {
    best_start_meets_the_bound(readings, at - 1, ancestor, penalties)
    best_start_meets_the_bound(readings, at - 1, ancestor.other(), penalties)
  }
}

// A cheapest way to finish a painting.
spec fn best_finish(readings: [Reading], start: [Ancestor], penalties: Penalties) -> [Ancestor] {
  decreases readings.size - start.size

  if start.size == 0 or start.size >= readings.size { return start }
  (at, last) = (start.size - 1, start[start.size - 1])
  stays =
    least_from(readings, at + 1, last, penalties) == least_after(readings, at, last, penalties)
  best_finish(readings, start + [if stays { last } else { last.other() }], penalties)
}

proof fn best_finish_meets_the_bound(readings: [Reading], start: [Ancestor], penalties: Penalties) {
  require 0 < start.size <= readings.size
  decreases readings.size - start.size

  spec whole = best_finish(readings, start, penalties)
  claim whole.size == readings.size and every at in 0..start.size { whole[at] == start[at] }
  claim cost(readings, whole, penalties)
    == cost(readings, start, penalties)
      + least_after(readings, start.size - 1, start[start.size - 1], penalties)

  if start.size < readings.size {
    last = start[start.size - 1]
    best_finish_meets_the_bound(readings, start + [last], penalties)
    best_finish_meets_the_bound(readings, start + [last.other()], penalties)
  }
}

proof fn some_painting_meets_the_bound(
  readings: [Reading],
  at: Int,
  ancestor: Ancestor,
  penalties: Penalties,
) {
  require 0 <= at < readings.size <= 1 << 48
  require least_through(readings, at, ancestor, penalties) <= least_from(readings, 0, :a, penalties)
  require least_through(readings, at, ancestor, penalties) <= least_from(readings, 0, :b, penalties)
  claim could_be(readings, at, ancestor, penalties)

  start = best_start(readings, at, ancestor, penalties)
  best_start_meets_the_bound(readings, at, ancestor, penalties)
  best_finish_meets_the_bound(readings, start, penalties)
  whole = best_finish(readings, start, penalties)
  prove every other: [Ancestor] {
    if other.size == readings.size {
      cost(readings, whole, penalties) <= cost(readings, other, penalties)
    }
  } by {
    bound_on_rest(readings, other, 0, penalties)
  }
}

// What a painting pays at one marker, with any switch on the way to it.
spec fn cost_at(readings: [Reading], painting: [Ancestor], at: Int, penalties: Penalties) -> Int {
  if at < 0 or at >= readings.size or at >= painting.size { return 0 }
  is_switch = at > 0 and painting[at - 1] != painting[at]
  misread(readings[at], painting[at], penalties) + if is_switch { penalties.switch } else { 0 }
}

// A painting that pays no more than another at any marker keeps whatever it saves at one.
proof fn savings_add_up(
  readings: [Reading],
  better: [Ancestor],
  worse: [Ancestor],
  end: Int,
  penalties: Penalties,
) {
  require better.size == readings.size, worse.size == readings.size, 0 <= end <= readings.size
  require every at in 0..readings.size {
    cost_at(readings, better, at, penalties) <= cost_at(readings, worse, at, penalties)
  }

  decreases end
  claim cost(readings, better[..end], penalties) <= cost(readings, worse[..end], penalties)
  claim every at in 0..end {
    if cost_at(readings, better, at, penalties) < cost_at(readings, worse, at, penalties) {
      cost(readings, better[..end], penalties) < cost(readings, worse[..end], penalties)
    }
  }

  if end > 0 { savings_add_up(readings, better, worse, end - 1, penalties) }
}

spec fn painted_over(
  painting: [Ancestor],
  first: Int,
  last: Int,
  ancestor: Ancestor,
) -> [Ancestor] {
  claim result.size == painting.size
  claim every at in 0..painting.size {
    result[at] == if first <= at <= last { ancestor } else { painting[at] }
  }

  range_list(0, painting.size).map(at => if first <= at <= last { ancestor } else { painting[at] })
}

proof fn no_switch_means_one_ancestor(painting: [Ancestor], first: Int, last: Int) {
  require 0 <= first <= last < painting.size
  require every at in first + 1..last + 1 { painting[at - 1] == painting[at] }
  decreases last - first
  claim every at in first..last + 1 { painting[at] == painting[first] }

  if first < last { no_switch_means_one_ancestor(painting, first, last - 1) }
}

// A cheapest painting never leaves an ancestor where no reading asks it to, only to come back or to
// reach an end of the chromosome. Painting over that stretch would save a switch.
pub proof fn no_needless_switch(
  readings: [Reading],
  painting: [Ancestor],
  first: Int,
  last: Int,
  ancestor: Ancestor,
  penalties: Penalties,
) {
  require is_cheapest(readings, painting, penalties), 0 <= first <= last < readings.size
  require every at in first..last + 1 { readings[at] is none or painting[at] == ancestor }
  require first == 0 or painting[first] == ancestor
  require last == readings.size - 1 or painting[last] == ancestor
  claim every at in first..last + 1 { painting[at] == painting[first] }

  better = painted_over(painting, first, last, ancestor)
  savings_add_up(readings, better, painting, readings.size, penalties)
  prove better[..readings.size] == better and painting[..readings.size] == painting
  prove cost(readings, painting, penalties) <= cost(readings, better, penalties)
  prove every at in first + 1..last + 1 { painting[at - 1] == painting[at] } by {
    prove cost_at(readings, better, at, penalties) >= cost_at(readings, painting, at, penalties)
  }

  no_switch_means_one_ancestor(painting, first, last)
}
