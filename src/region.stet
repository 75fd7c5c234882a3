// Finds the stretches of a chromosome that best match a trait.
//
// Suppose that the trait's value comes with one ancestor's copy of some spot. A seedling is a
// misfit there if its bar surely contradicts that. One that's uncertain could go either way, so it
// isn't. So where few seedlings are sure, having few misfits says nothing. A spot is blind if fewer
// than half are, and a region may run over such a spot, but can't be made of them alone.
import ./bar { Bar, Shade }
import ./cross { Ancestor }
import ./grouping { Group }

// The spots from `first` to `last`, where the value comes with `ancestor`.
pub data Region { ancestor: Ancestor, first: Size, last: Size }

// The definitions that the claims use. No code shares them.
pub spec fn contradicts(shade: Shade, group: Group, ancestor: Ancestor) -> Bool {
  shade is :sure(painted)
    and ((group is :with_value and painted != ancestor)
      or (group is :without_value and painted == ancestor))
}

pub spec fn misfits(bars: [Bar], groups: [Group], ancestor: Ancestor, spot: Int) -> Int {
  if bars.size == 0 or bars.size > groups.size { return 0 }
  last = bars.size - 1
  is_misfit =
    bars[last].shades.get(spot) is some(shade) and contradicts(shade, groups[last], ancestor)
  misfits(bars[..last], groups, ancestor, spot) + if is_misfit { 1 } else { 0 }
}

// How many scored seedlings have a reading on the chromosome.
pub spec fn counted(bars: [Bar], groups: [Group]) -> Int {
  if bars.size == 0 or bars.size > groups.size { return 0 }
  last = bars.size - 1
  counts = groups[last] is not :unscored and bars[last].shades[0] is not :untested
  counted(bars[..last], groups) + if counts { 1 } else { 0 }
}

// How many scored seedlings are surely A or B at a spot.
pub spec fn sure_at(bars: [Bar], groups: [Group], spot: Int) -> Int {
  if bars.size == 0 or bars.size > groups.size { return 0 }
  last = bars.size - 1
  is_sure = groups[last] is not :unscored and bars[last].shades.get(spot) is some(:sure(_))
  sure_at(bars[..last], groups, spot) + if is_sure { 1 } else { 0 }
}

pub spec fn is_blind(bars: [Bar], groups: [Group], spot: Int) -> Bool {
  2 * sure_at(bars, groups, spot) < counted(bars, groups)
}

// The shade that makes a seedling in this group a misfit.
fn wrong_shade(group: Group, ancestor: Ancestor) -> Shade? {
  match group {
    :with_value => :sure(ancestor.other())
    :without_value => :sure(ancestor)
    :unscored => none
  }
}

fn count_misfits(bars: [Bar], groups: [Group], ancestor: Ancestor, spots: Size) -> List<Int> {
  require bars.size == groups.size, bars.all(bar => bar.shades.size == spots)
  claim result.size == spots
  claim every spot in 0..spots { result[spot] == misfits(bars, groups, ancestor, spot) }

  var counts = List.filled(spots, 0)
  for seedling, bar in bars {
    wrong = wrong_shade(groups[seedling], ancestor) else continue
    for at, shade in bar.shades {
      if shade == wrong { counts[at] += 1 }
    }
  }

  counts
}

fn count_tested(bars: [Bar], groups: [Group]) -> Int {
  require bars.size == groups.size
  claim result == counted(bars, groups)

  var tested = 0
  for seedling, bar in bars {
    if bar.is_tested() and groups[seedling] is not :unscored { tested += 1 }
  }

  tested
}

spec fn is_whole_run(counts: [Int], most: Int, region: Region) -> Bool {
  region.first <= region.last < counts.size
    and (every spot in region.first..region.last + 1 { counts[spot] <= most })
    and (region.first == 0 or counts[region.first - 1] > most)
    and (region.last + 1 == counts.size or counts[region.last + 1] > most)
}

pub spec fn is_covered(regions: [Region], ancestor: Ancestor, spot: Int) -> Bool {
  any region in regions {
    region.ancestor == ancestor and region.first <= spot <= region.last
  }
}

// Returns each run of spots that have at most `most` misfits, unless it's blind from end to end.
pub fn runs(counts: [Int], blind: [Bool], most: Int, ancestor: Ancestor) -> List<Region> {
  require blind.size == counts.size
  claim every region in result {
    region.ancestor == ancestor
      and is_whole_run(counts, most, region)
      and any spot in region.first..region.last + 1 { not blind[spot] }
  }

  claim every spot in 0..counts.size {
    if counts[spot] <= most and not blind[spot] { is_covered(result, ancestor, spot) }
  }

  var regions = List<Region>(), first: Size = 0
  for at, count in counts {
    invariant every spot in first..at { counts[spot] <= most }
    invariant if at < counts.size and counts[at] <= most {
      first == 0 or counts[first - 1] > most
    } else {
      first == at
    }

    invariant every spot in 0..first {
      if counts[spot] <= most and not blind[spot] { is_covered(regions, ancestor, spot) }
    }

    if count > most {
      first = at + 1
    } else if at + 1 == counts.size or counts[at + 1] > most {
      if blind[first..at + 1].has(false) { regions.push(Region { ancestor, first, last: at }) }
      first = at + 1
    }
  }

  regions
}

// Returns none if every spot is blind.
fn fewest_misfits(with_a: [Int], with_b: [Int], blind: [Bool]) -> Int? {
  require with_a.size == blind.size, with_b.size == blind.size
  claim every spot in 0..blind.size {
    blind[spot] or (result is some(least) and least <= with_a[spot] and least <= with_b[spot])
  }

  claim if result is some(least) {
    any spot in 0..blind.size { not blind[spot] and least == min(with_a[spot], with_b[spot]) }
  }

  var fewest: Int? = none
  for at in 0..blind.size {
    if blind[at] { continue }
    here = min(with_a[at], with_b[at])
    fewest = min(fewest else here, here)
  }

  fewest
}

// How well each spot of a chromosome matches.
pub data Matches {
  tested: Int,        // the scored seedlings that have a reading on this chromosome
  with_a: List<Int>,  // each spot's misfits, if the value comes with ancestor A
  with_b: List<Int>,
  blind: List<Bool>,
  fewest: Int?,  // among the spots that aren't blind, if there are any
  regions: List<Region>,
}

pub fn best_matches(bars: [Bar], groups: [Group], spots: Size) -> Matches {
  require spots > 0, bars.size == groups.size, bars.all(bar => bar.shades.size == spots)

  // There's a region and a number of misfits, unless every spot is blind.
  claim result.regions.is_empty() == every spot in 0..spots { is_blind(bars, groups, spot) }
  claim result.regions.is_empty() == (result.fewest is none)

  // A region has the stated number of misfits all the way along, or fewer where it's blind.
  claim every region in result.regions {
    region.first <= region.last < spots
      and result.fewest is some(fewest)
      and every spot in region.first..region.last + 1 {
        misfits(bars, groups, region.ancestor, spot) == fewest
          or (is_blind(bars, groups, spot)
            and misfits(bars, groups, region.ancestor, spot) < fewest)
      }
  }

  // No region rests on doubt alone.
  claim every region in result.regions {
    any spot in region.first..region.last + 1 { not is_blind(bars, groups, spot) }
  }

  // What the fit track draws is right too.
  claim result.tested == counted(bars, groups)
  claim result.with_a.size == spots and result.with_b.size == spots and every spot in 0..spots {
    result.with_a[spot] == misfits(bars, groups, :a, spot)
      and result.with_b[spot] == misfits(bars, groups, :b, spot)
  }

  claim result.blind.size == spots
    and every spot in 0..spots { result.blind[spot] == is_blind(bars, groups, spot) }

  // Every spot outside the regions is blind, or matches worse.
  claim every ancestor: Ancestor {
    every spot in 0..spots {
      is_covered(result.regions, ancestor, spot)
        or is_blind(bars, groups, spot)
        or (result.fewest is some(fewest) and misfits(bars, groups, ancestor, spot) > fewest)
    }
  }

  // A region doesn't stop until it has to, even at a blind spot.
  claim every region in result.regions {
    result.fewest is some(fewest)
      and (region.first == 0 or misfits(bars, groups, region.ancestor, region.first - 1) > fewest)
      and (region.last + 1 == spots
        or misfits(bars, groups, region.ancestor, region.last + 1) > fewest)
  }

  // Each bracket's marker is the spot just outside the region, so it matches worse, unless the
  // region reaches that end of the chromosome.
  claim every region in result.regions {
    (region.first == 0 or 2 * region.left_marker() == region.first - 1)
      and (region.last + 1 == spots or 2 * region.right_marker() == region.last + 1)
  }

  tested = count_tested(bars, groups)
  with_a = count_misfits(bars, groups, :a, spots)
  with_b = count_misfits(bars, groups, :b, spots)

  // A scored seedling that's sure is a misfit for exactly one ancestor.
  prove every spot in 0..spots { sure_at(bars, groups, spot) == with_a[spot] + with_b[spot] }

  blind = List.filled_by(spots, spot => 2 * (with_a[spot] + with_b[spot]) < tested)
  fewest = fewest_misfits(with_a, with_b, blind)
    else return Matches { tested, with_a, with_b, blind, fewest: none, regions: [] }
  regions = runs(with_a, blind, fewest, :a) + runs(with_b, blind, fewest, :b)
  prove every region in regions {
    (region.first == 0 or region.first % 2 == 1)
      and (region.last + 1 == spots or region.last % 2 == 1)
  } by {
    if region.first > 0 and region.first % 2 == 0 {
      no_space_fits_worse(bars, groups, region.ancestor, region.first - 1, region.first)
    }

    if region.last + 1 < spots and region.last % 2 == 0 {
      no_space_fits_worse(bars, groups, region.ancestor, region.last + 1, region.last)
    }
  }

  Matches { tested, with_a, with_b, blind, fewest, regions }
}

// A seedling that's sure in a space is sure at the markers beside it too, so a region can't end at
// a marker.
proof fn no_space_fits_worse(
  bars: [Bar],
  groups: [Group],
  ancestor: Ancestor,
  space: Int,
  beside: Int,
) {
  require space > 0, space % 2 == 1, beside == space - 1 or beside == space + 1
  decreases bars.size
  claim misfits(bars, groups, ancestor, space) <= misfits(bars, groups, ancestor, beside)

  if bars.size > 0 {
    no_space_fits_worse(bars[..bars.size - 1], groups, ancestor, space, beside)
  }
}

// What a seedling says about a region.
pub data Role { is_left_edge: Bool = false, is_right_edge: Bool = false, is_misfit: Bool = false }

// A seedling defines an edge if it rules out the spot just outside, but not the one just inside.
pub fn Region.role_of(self, bar: Bar, group: Group) -> Role {
  require @first <= @last < bar.shades.size
  claim result.is_left_edge
    == (@first > 0
      and contradicts(bar.shades[@first - 1], group, @ancestor)
      and not contradicts(bar.shades[@first], group, @ancestor))
  claim result.is_right_edge
    == (@last + 1 < bar.shades.size
      and contradicts(bar.shades[@last + 1], group, @ancestor)
      and not contradicts(bar.shades[@last], group, @ancestor))
  claim result.is_misfit
    == any spot in @first..@last + 1 { contradicts(bar.shades[spot], group, @ancestor) }

  wrong = wrong_shade(group, @ancestor) else return Role {}
  Role {
    is_left_edge: bar.shades.get(@first - 1) == wrong and bar.shades[@first] != wrong,
    is_right_edge: bar.shades.get(@last + 1) == wrong and bar.shades[@last] != wrong,
    is_misfit: bar.shades[@first..@last + 1].has(wrong),
  }
}

// The markers that the brackets stand at. A region ends in a space, unless it reaches an end of the
// chromosome, so these are the nearest markers that are ruled out.
pub fn Region.left_marker(self) -> Size {
  claim 2 * result <= @first < 2 * (result + 1)

  @first / 2
}

pub fn Region.right_marker(self) -> Size {
  claim 2 * (result - 1) < @last <= 2 * result

  (@last + 1) / 2
}
