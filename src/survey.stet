// Matches a trait against every chromosome, and compares them.
import ./bar { Bar, Shade }
import ./cross { Ancestor }
import ./grouping { Group }
import ./region { Matches, Region }

// `lead` is how many more seedlings surely fit than surely don't, at the clearest spot in a region.
// Chromosomes are compared by that and not by misfits, or one that's hardly been tested would win.
// It's none if there's no region.
//
// One large group can give a lead by itself, even where every seedling has the same ancestor. So a
// chromosome that's convincing comes first. That's one where at least half of each group surely
// fit, at some one spot in a region.
pub data Finding { matches: Matches, is_convincing: Bool, lead: Int? }

// The definitions that the claims use. No code shares them.
spec fn counted_in(bars: [Bar], groups: [Group], group: Group) -> Int {
  if bars.size == 0 or bars.size > groups.size { return 0 }
  last = bars.size - 1
  counts = groups[last] == group and bars[last].shades[0] is not :untested
  counted_in(bars[..last], groups, group) + if counts { 1 } else { 0 }
}

// How many of a group's counted seedlings surely fit at a spot, if the value comes with `ancestor`.
spec fn fits_in(bars: [Bar], groups: [Group], group: Group, ancestor: Ancestor, spot: Int) -> Int {
  if bars.size == 0 or bars.size > groups.size { return 0 }
  last = bars.size - 1
  fits = groups[last] == group
    and bars[last].shades[0] is not :untested
    and bars[last].shades.get(spot) is some(:sure(painted))
    and (painted == ancestor) == (group is :with_value)
  fits_in(bars[..last], groups, group, ancestor, spot) + if fits { 1 } else { 0 }
}

spec fn convinces_at(bars: [Bar], groups: [Group], ancestor: Ancestor, spot: Int) -> Bool {
  2 * fits_in(bars, groups, :with_value, ancestor, spot) >= counted_in(bars, groups, :with_value)
    and 2 * fits_in(bars, groups, :without_value, ancestor, spot)
      >= counted_in(bars, groups, :without_value)
}

pub spec fn convinces(bars: [Bar], groups: [Group], regions: [Region]) -> Bool {
  any best in regions {
    any spot in best.first..best.last + 1 { convinces_at(bars, groups, best.ancestor, spot) }
  }
}

// `bars` are by chromosome, and then by seedling. A chromosome has no finding if no scored seedling
// has a reading on it.
pub fn survey(bars: [List<Bar>], groups: [Group]) -> List<Finding?> {
  // Each chromosome's regions come from its own bars.
  claim result.size == bars.size
    and every at, its_bars in bars { result[at] == finding(its_bars, groups) }

  claim every at, its_bars in bars {
    if result[at] is some(found) {
      found.matches == region.best_matches(its_bars, groups, its_bars[0].shades.size)
    }
  }

  // Only a chromosome that has a region has a lead.
  claim every each in result {
    if each is some(found) { (found.lead is none) == found.matches.regions.is_empty() }
  }

  bars.map(its_bars => finding(its_bars, groups))
}

// `bars` are one chromosome's.
pub fn finding(bars: [Bar], groups: [Group]) -> Finding? {
  claim if result is some(found) {
    found.is_convincing == convinces(bars, groups, found.matches.regions)
  }

  matches = region.best_matches(bars, groups, bars[0].shades.size)
  if matches.tested == 0 { return none }
  lead = matches.regions.map(best => lead_in(matches, best)).max()
  is_convincing = matches.regions.any(best => is_convincing_in(bars, groups, best))
  Finding { matches, is_convincing, lead }
}

fn is_convincing_in(bars: [Bar], groups: [Group], best: Region) -> Bool {
  require bars.size == groups.size, best.first <= best.last
  claim result
    == any spot in best.first..best.last + 1 { convinces_at(bars, groups, best.ancestor, spot) }

  with_value = where_half_fit(bars, groups, :with_value, best)
  without_value = where_half_fit(bars, groups, :without_value, best)
  for spot in best.first..best.last + 1 {
    if with_value[spot - best.first] and without_value[spot - best.first] { return true }
  }

  false
}

// For each of a region's spots, whether at least half of a group's counted seedlings surely fit.
fn where_half_fit(bars: [Bar], groups: [Group], group: Group, best: Region) -> List<Bool> {
  require bars.size == groups.size, best.first <= best.last
  claim result.size == best.last + 1 - best.first and every at, is_half in result {
    is_half
      == (2 * fits_in(bars, groups, group, best.ancestor, best.first + at)
        >= counted_in(bars, groups, group))
  }

  fitting: Shade = :sure(if group is :with_value { best.ancestor } else { best.ancestor.other() })
  var counted = 0, fits = List.filled(best.last + 1 - best.first, 0)
  for seedling, bar in bars {
    invariant fits.size == best.last + 1 - best.first and every at, count in fits {
      count == fits_in(bars[..seedling], groups, group, best.ancestor, best.first + at)
    }

    if groups[seedling] != group or not bar.is_tested() { continue }
    counted += 1
    for at, shade in bar.shades[best.first..best.last + 1] {
      if shade == fitting { fits[at] += 1 }
    }
  }

  fits.map(count => 2 * count >= counted)
}

fn lead_in(matches: Matches, best: Region) -> Int {
  var lead = 0
  for spot in best.first..=best.last {
    // A seedling that's a misfit for one ancestor surely fits the other.
    lead_of_b = matches.with_a[spot] - matches.with_b[spot]
    lead = max(lead, if best.ancestor is :b { lead_of_b } else { -lead_of_b })
  }

  lead
}

spec fn is_better(one: Finding?, other: Finding?) -> Bool {
  one is some(first)
    and other is some(second)
    and first.lead is some(first_lead)
    and second.lead is some(second_lead)
    and if first.is_convincing == second.is_convincing {
      first_lead > second_lead
    } else {
      first.is_convincing
    }
}

// A chromosome with no region has no rank.
fn rank_of(found: Finding?) -> (Bool, Int)? { ((try found).is_convincing, try found?.lead) }

// Returns the best chromosomes. There are several if they tie.
pub fn leaders(findings: [Finding?]) -> List<Size> {
  claim every at in result { at < findings.size and findings[at]?.lead is not none }
  claim result.is_empty() == every found in findings { found?.lead is none }
  claim every at, found in findings {
    result.has(at)
      == (found?.lead is not none and every rival in findings { not is_better(rival, found) })
  }

  greatest = findings.filter_map(rank_of).max() else return []
  var indexes = List<Size>()
  for at, found in findings {
    invariant every index: Size {
      indexes.has(index) == (index < at and rank_of(findings[index]) == greatest)
    }

    if rank_of(found) == greatest { indexes.push(at) }
  }

  indexes
}
