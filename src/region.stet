// Finds the stretches of a chromosome that best match a trait.
//
// Suppose that the trait's value comes with one ancestor's copy of some spot. A seedling is a
// misfit there if its bar surely contradicts that. One that's uncertain could go either way, so it
// isn't.
import ./bar { Bar, Shade }
import ./cross { Ancestor }
import ./grouping { Group }

// The spots from `first` to `last`, where the value comes with `ancestor`.
pub data Region { ancestor: Ancestor, first: Size, last: Size }

// The definitions that the claims use. No code shares them.
pub spec fn contradicts(shade: Shade, group: Group, ancestor: Ancestor) -> Bool {
  shade is :sure(painted)
    and ((group is :with_value and painted != ancestor)
      or (group is :without_value and painted == ancestor))
}

pub spec fn misfits(bars: [Bar], groups: [Group], ancestor: Ancestor, spot: Int) -> Int {
  if bars.size == 0 or bars.size > groups.size { return 0 }
  last = bars.size - 1
  is_misfit =
    bars[last].shades.get(spot) is some(shade) and contradicts(shade, groups[last], ancestor)
  misfits(bars[..last], groups, ancestor, spot) + if is_misfit { 1 } else { 0 }
}

// How many scored seedlings have a reading on the chromosome.
pub spec fn counted(bars: [Bar], groups: [Group]) -> Int {
  if bars.size == 0 or bars.size > groups.size { return 0 }
  last = bars.size - 1
  counts = groups[last] is not :unscored and bars[last].shades[0] is not :untested
  counted(bars[..last], groups) + if counts { 1 } else { 0 }
}

// How many scored seedlings are surely A or B at a spot.
pub spec fn sure_at(bars: [Bar], groups: [Group], spot: Int) -> Int {
  if bars.size == 0 or bars.size > groups.size { return 0 }
  last = bars.size - 1
  is_sure = groups[last] is not :unscored and bars[last].shades.get(spot) is some(:sure(_))
  sure_at(bars[..last], groups, spot) + if is_sure { 1 } else { 0 }
}

pub spec fn is_blind(bars: [Bar], groups: [Group], spot: Int) -> Bool {
  2 * sure_at(bars, groups, spot) < counted(bars, groups)
}

// The shade that makes a seedling in this group a misfit.
fn wrong_shade(group: Group, ancestor: Ancestor) -> Shade? {
  match group {
    :with_value => :sure(ancestor.other())
    :without_value => :sure(ancestor)
    :unscored => none
  }
}

fn count_misfits(bars: [Bar], groups: [Group], ancestor: Ancestor, spots: Size) -> List<Int> {
  require bars.size == groups.size, bars.all(bar => bar.shades.size == spots)
  claim result.size == spots
  claim every spot in 0..spots { result[spot] == misfits(bars, groups, ancestor, spot) }

  var counts = List.filled(spots, 0)
  for seedling, bar in bars {
    wrong = wrong_shade(groups[seedling], ancestor) else continue
    for at, shade in bar.shades {
      if shade == wrong { counts[at] += 1 }
    }
  }

  counts
}

spec fn is_whole_run(counts: [Int], fewest: Int, region: Region) -> Bool {
  region.first <= region.last < counts.size
    and (every spot in region.first..region.last + 1 { counts[spot] == fewest })
    and (region.first == 0 or counts[region.first - 1] != fewest)
    and (region.last + 1 == counts.size or counts[region.last + 1] != fewest)
}

pub spec fn is_covered(regions: [Region], ancestor: Ancestor, spot: Int) -> Bool {
  any region in regions {
    region.ancestor == ancestor and region.first <= spot <= region.last
  }
}

// Returns each run of spots that have `fewest` misfits.
fn runs(counts: [Int], fewest: Int, ancestor: Ancestor) -> List<Region> {
  claim every region in result {
    region.ancestor == ancestor and is_whole_run(counts, fewest, region)
  }

  claim every spot in 0..counts.size {
    if counts[spot] == fewest { is_covered(result, ancestor, spot) }
  }

  var regions = List<Region>(), first: Size = 0
  for at, count in counts {
    invariant every spot in first..at { counts[spot] == fewest }
    invariant if at < counts.size and counts[at] == fewest {
      first == 0 or counts[first - 1] != fewest
    } else {
      first == at
    }

    invariant every spot in 0..first {
      if counts[spot] == fewest { is_covered(regions, ancestor, spot) }
    }

    if count != fewest {
      first = at + 1
    } else if counts.get(at + 1) != fewest {
      regions.push(Region { ancestor, first, last: at })
      first = at + 1
    }
  }

  regions
}

// How well each spot of a chromosome matches. `with_a` counts its misfits if the value comes with
// ancestor A, and `with_b` if it comes with B. `regions` are all the stretches that have `fewest`.
pub data Matches { with_a: List<Int>, with_b: List<Int>, fewest: Int, regions: List<Region> }

pub fn best_matches(bars: [Bar], groups: [Group], spots: Size) -> Matches {
  require spots > 0, bars.size == groups.size, bars.all(bar => bar.shades.size == spots)

  // There's always a region, and it has the stated number of misfits all the way along.
  claim result.regions.size > 0
  claim every region in result.regions {
    region.first <= region.last < spots and every spot in region.first..region.last + 1 {
      misfits(bars, groups, region.ancestor, spot) == result.fewest
    }
  }

  // No region rests on doubt alone.
  claim every region in result.regions {
    any spot in region.first..region.last + 1 { not is_blind(bars, groups, spot) }
  }

  // The counts that the fit track draws are right too.
  claim result.with_a.size == spots and result.with_b.size == spots and every spot in 0..spots {
    result.with_a[spot] == misfits(bars, groups, :a, spot)
      and result.with_b[spot] == misfits(bars, groups, :b, spot)
  }

  // Every spot outside the regions matches worse.
  claim every ancestor: Ancestor {
    every spot in 0..spots {
      is_covered(result.regions, ancestor, spot)
        or misfits(bars, groups, ancestor, spot) > result.fewest
    }
  }

  // A region doesn't stop until it has to.
  claim every region in result.regions {
    (region.first == 0 or misfits(bars, groups, region.ancestor, region.first - 1) > result.fewest)
      and (region.last + 1 == spots
        or misfits(bars, groups, region.ancestor, region.last + 1) > result.fewest)
  }

  // Each bracket's marker is the spot just outside the region, so it matches worse, unless the
  // region reaches that end of the chromosome.
  claim every region in result.regions {
    (region.first == 0 or 2 * region.left_marker() == region.first - 1)
      and (region.last + 1 == spots or 2 * region.right_marker() == region.last + 1)
  }

  with_a = count_misfits(bars, groups, :a, spots)
  with_b = count_misfits(bars, groups, :b, spots)
  fewest = (with_a + with_b).min() else panic("there's at least one spot")
  regions = runs(with_a, fewest, :a) + runs(with_b, fewest, :b)
  prove every region in regions {
    (region.first == 0 or region.first % 2 == 1)
      and (region.last + 1 == spots or region.last % 2 == 1)
  } by {
    if region.first > 0 and region.first % 2 == 0 {
      no_space_fits_worse(bars, groups, region.ancestor, region.first - 1, region.first)
    }

    if region.last + 1 < spots and region.last % 2 == 0 {
      no_space_fits_worse(bars, groups, region.ancestor, region.last + 1, region.last)
    }
  }

  Matches { with_a, with_b, fewest, regions }
}

// A seedling that's sure in a space is sure at the markers beside it too, so a region can't end at
// a marker.
proof fn no_space_fits_worse(
  bars: [Bar],
  groups: [Group],
  ancestor: Ancestor,
  space: Int,
  beside: Int,
) {
  require space > 0, space % 2 == 1, beside == space - 1 or beside == space + 1
  decreases bars.size
  claim misfits(bars, groups, ancestor, space) <= misfits(bars, groups, ancestor, beside)

  if bars.size > 0 {
    no_space_fits_worse(bars[..bars.size - 1], groups, ancestor, space, beside)
  }
}

// What a seedling says about a region.
pub data Role { is_left_edge: Bool = false, is_right_edge: Bool = false, is_misfit: Bool = false }

// A seedling defines an edge if it rules out the spot just outside, but not the one just inside.
pub fn Region.role_of(self, bar: Bar, group: Group) -> Role {
  require @first <= @last < bar.shades.size
  claim result.is_left_edge
    == (@first > 0
      and contradicts(bar.shades[@first - 1], group, @ancestor)
      and not contradicts(bar.shades[@first], group, @ancestor))
  claim result.is_right_edge
    == (@last + 1 < bar.shades.size
      and contradicts(bar.shades[@last + 1], group, @ancestor)
      and not contradicts(bar.shades[@last], group, @ancestor))
  claim result.is_misfit
    == any spot in @first..@last + 1 { contradicts(bar.shades[spot], group, @ancestor) }

  wrong = wrong_shade(group, @ancestor) else return Role {}
  Role {
    is_left_edge: bar.shades.get(@first - 1) == wrong and bar.shades[@first] != wrong,
    is_right_edge: bar.shades.get(@last + 1) == wrong and bar.shades[@last] != wrong,
    is_misfit: bar.shades[@first..@last + 1].has(wrong),
  }
}

// The markers that the brackets stand at. A region ends in a space, unless it reaches an end of the
// chromosome, so these are the nearest markers that are ruled out.
pub fn Region.left_marker(self) -> Size {
  claim 2 * result <= @first < 2 * (result + 1)

  @first / 2
}

pub fn Region.right_marker(self) -> Size {
  claim 2 * (result - 1) < @last <= 2 * result

  (@last + 1) / 2
}
