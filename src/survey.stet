// Matches a trait against every chromosome, and compares them.
import ./bar { Bar, Shade }
import ./cross { Ancestor }
import ./grouping { Group }
import ./region { Matches, Region }

// What one chromosome says about a trait. It has a region exactly if it's `located`, so that's the
// one thing to ask. The other cases say why it has none.
pub type Finding =
  | uncounted       // No scored seedling has a reading on it.
  | blind(Matches)  // Too few seedlings are sure, from end to end.
  | located(Location)

// `misfits` is the fewest at any spot that isn't blind.
pub type Location {
  pub readonly matches: Matches,
  pub readonly misfits: Int,
  pub readonly standing: Standing,
}
  claim not @matches.regions.is_empty() and @matches.fewest == @misfits

// What chromosomes are compared by, in the order of these fields. The greater is the better.
//
// `lead` is how many more seedlings surely fit than surely don't, at the clearest spot in a region.
// It's used in place of the misfits, or a chromosome that's hardly been tested would win.
//
// One large group can give a lead by itself, even where every seedling has the same ancestor. So a
// chromosome that's convincing comes first. That's one where at least half of each group surely
// fit, at some one spot in a region.
pub data Standing { is_convincing: Bool, lead: Int }

Standing is Ordered

pub fn Finding.location(self) -> read Location? {
  if self is :located(found) { found } else { none }
}

pub fn Finding.standing(self) -> Standing? { @location()?.standing }

// How well each spot matches, which is known even if they're all blind.
pub fn Finding.matches(self) -> read Matches? {
  match self {
    :uncounted => none
    :blind(matches) => matches
    :located(found) => found.matches
  }
}

// The definitions that the claims use. No code shares them.
spec fn counted_in(bars: [Bar], groups: [Group], group: Group) -> Int {
  if bars.size == 0 or bars.size > groups.size { return 0 }
  last = bars.size - 1
  counts = groups[last] == group and bars[last].shades[0] is not :untested
  counted_in(bars[..last], groups, group) + if counts { 1 } else { 0 }
}

// How many of a group's counted seedlings surely fit at a spot, if the value comes with `ancestor`.
spec fn fits_in(bars: [Bar], groups: [Group], group: Group, ancestor: Ancestor, spot: Int) -> Int {
  if bars.size == 0 or bars.size > groups.size { return 0 }
  last = bars.size - 1
  fits = groups[last] == group
    and bars[last].shades[0] is not :untested
    and bars[last].shades.get(spot) is some(:sure(painted))
    and (painted == ancestor) == (group is :with_value)
  fits_in(bars[..last], groups, group, ancestor, spot) + if fits { 1 } else { 0 }
}

spec fn convinces_at(bars: [Bar], groups: [Group], ancestor: Ancestor, spot: Int) -> Bool {
  2 * fits_in(bars, groups, :with_value, ancestor, spot) >= counted_in(bars, groups, :with_value)
    and 2 * fits_in(bars, groups, :without_value, ancestor, spot)
      >= counted_in(bars, groups, :without_value)
}

pub spec fn convinces(bars: [Bar], groups: [Group], regions: [Region]) -> Bool {
  any best in regions {
    any spot in best.first..best.last + 1 { convinces_at(bars, groups, best.ancestor, spot) }
  }
}

// `bars` are by chromosome, and then by seedling.
pub fn survey(bars: [List<Bar>], groups: [Group]) -> List<Finding> {
  // Each chromosome's regions come from its own bars.
  claim result.size == bars.size
    and every at, its_bars in bars { result[at] == finding(its_bars, groups) }

  bars.map(its_bars => finding(its_bars, groups))
}

// `bars` are one chromosome's.
pub fn finding(bars: [Bar], groups: [Group]) -> Finding {
  claim (result.matches() is none) == (region.counted(bars, groups) == 0)
  claim if result.matches() is some(found) {
    found == region.best_matches(bars, groups, bars[0].shades.size)
  }

  // It has a standing exactly if it has a region.
  claim if result.matches() is some(found) {
    (result.location() is none) == found.regions.is_empty()
  }

  claim if result.location() is some(found) {
    found.standing.is_convincing == convinces(bars, groups, found.matches.regions)
  }

  matches = region.best_matches(bars, groups, bars[0].shades.size)
  if matches.tested == 0 { return :uncounted }
  misfits = matches.fewest else return :blind(matches)
  standing = Standing {
    is_convincing: matches.regions.any(best => is_convincing_in(bars, groups, best)),
    lead: matches.regions.map(best => lead_in(matches, best)).max() else panic("it has a region"),
  }

  :located(Location { matches, misfits, standing })
}

fn is_convincing_in(bars: [Bar], groups: [Group], best: Region) -> Bool {
  require bars.size == groups.size, best.first <= best.last
  claim result
    == any spot in best.first..best.last + 1 { convinces_at(bars, groups, best.ancestor, spot) }

  with_value = where_half_fit(bars, groups, :with_value, best)
  without_value = where_half_fit(bars, groups, :without_value, best)
  for spot in best.first..best.last + 1 {
    if with_value[spot - best.first] and without_value[spot - best.first] { return true }
  }

  false
}

// For each of a region's spots, whether at least half of a group's counted seedlings surely fit.
fn where_half_fit(bars: [Bar], groups: [Group], group: Group, best: Region) -> List<Bool> {
  require bars.size == groups.size, best.first <= best.last
  claim result.size == best.last + 1 - best.first and every at, is_half in result {
    is_half
      == (2 * fits_in(bars, groups, group, best.ancestor, best.first + at)
        >= counted_in(bars, groups, group))
  }

  fitting: Shade = :sure(if group is :with_value { best.ancestor } else { best.ancestor.other() })
  var counted = 0, fits = List.filled(best.last + 1 - best.first, 0)
  for seedling, bar in bars {
    invariant fits.size == best.last + 1 - best.first and every at, count in fits {
      count == fits_in(bars[..seedling], groups, group, best.ancestor, best.first + at)
    }

    if groups[seedling] != group or not bar.is_tested() { continue }
    counted += 1
    for at, shade in bar.shades[best.first..best.last + 1] {
      if shade == fitting { fits[at] += 1 }
    }
  }

  fits.map(count => 2 * count >= counted)
}

fn lead_in(matches: Matches, best: Region) -> Int {
  var lead = 0
  for spot in best.first..=best.last {
    // A seedling that's a misfit for one ancestor surely fits the other.
    lead_of_b = matches.with_a[spot] - matches.with_b[spot]
    lead = max(lead, if best.ancestor is :b { lead_of_b } else { -lead_of_b })
  }

  lead
}

pub spec fn is_better(one: Standing?, other: Standing?) -> Bool {
  one is some(first)
    and other is some(second)
    and if first.is_convincing == second.is_convincing {
      first.lead > second.lead
    } else {
      first.is_convincing
    }
}

// Returns the best chromosomes. There are several if they tie. One with no region has no standing.
pub fn leaders(standings: [Standing?]) -> List<Size> {
  claim every at in result { at < standings.size and standings[at] is not none }
  claim result.is_empty() == every standing in standings { standing is none }
  claim every at, standing in standings {
    result.has(at)
      == (standing is not none and every rival in standings { not is_better(rival, standing) })
  }

  greatest = standings.filter_map(standing => standing).max() else return []
  var indexes = List<Size>()
  for at, standing in standings {
    invariant every index: Size {
      indexes.has(index) == (index < at and standings[index] == greatest)
    }

    if standing == greatest { indexes.push(at) }
  }

  indexes
}
