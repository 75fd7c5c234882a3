// Finds how far the gene could be from the best regions, if a few of the scores are wrong.
import ./bar { Bar }
import ./cross { Ancestor }
import ./grouping { Group }
import ./region { Matches }

// How many misfits are allowed beyond a chromosome's fewest.
pub type Slack = Int where 0 <= it <= 1000

pub const usual_slack: Slack = 2

// The markers that the outer brackets stand at.
pub data Outer { left: Size, right: Size }

// The definitions that the claims use. No code shares them.
pub spec fn Outer.holds(self, spot: Int) -> Bool { 2 * @left <= spot <= 2 * @right }

// Whether the spots from `first` to `last` have at most `most` misfits, and aren't all blind.
spec fn is_stretch(counts: [Int], blind: [Bool], most: Int, first: Int, last: Int) -> Bool {
  0 <= first <= last < counts.size
    and counts.size == blind.size
    and (every spot in first..last + 1 { counts[spot] <= most })
    and any spot in first..last + 1 { not blind[spot] }
}

// Whether they're such a stretch for either ancestor, with the fewest misfits plus the slack.
pub spec fn is_allowed(matches: Matches, slack: Int, first: Int, last: Int) -> Bool {
  matches.fewest is some(fewest)
    and (is_stretch(matches.with_a, matches.blind, fewest + slack, first, last)
      or is_stretch(matches.with_b, matches.blind, fewest + slack, first, last))
}

// Returns none if the chromosome has no region.
pub fn find(matches: Matches, slack: Slack) -> Outer? {
  claim (result is none) == (matches.fewest is none)

  // They hold every stretch that the slack allows.
  claim every first: Int {
    every last: Int {
      if is_allowed(matches, slack, first, last) {
        result is some(found) and found.holds(first) and found.holds(last)
      }
    }
  }

  // Neither could move in by a marker, and still do that.
  claim if result is some(found) {
    any first: Int {
      any last: Int {
        is_allowed(matches, slack, first, last) and first < 2 * (found.left + 1)
      }
    }
  }

  claim if result is some(found) {
    any first: Int {
      any last: Int {
        is_allowed(matches, slack, first, last) and last > 2 * (found.right - 1)
      }
    }
  }

  most = (try matches.fewest) + slack
  stretches = region.runs(matches.with_a, matches.blind, most, :a)
    + region.runs(matches.with_b, matches.blind, most, :b)
  leftmost = stretches.min_by(stretch => stretch.first) else panic("each region is in a stretch")
  rightmost = stretches.max_by(stretch => stretch.last) else panic("each region is in a stretch")
  prove is_allowed(matches, slack, leftmost.first, leftmost.last)
  prove is_allowed(matches, slack, rightmost.first, rightmost.last)
  Outer { left: leftmost.left_marker(), right: rightmost.right_marker() }
}

pub proof fn more_slack_never_narrows(matches: Matches, less: Slack, more: Slack) {
  require less <= more
  claim if find(matches, less) returns some(narrow) and find(matches, more) returns wider {
    wider is some(wide) and wide.left <= narrow.left and narrow.right <= wide.right
  }
}

// This speaks of the seedlings' bars, where `find` only has their counts.
pub proof fn no_good_match_is_outside(bars: [Bar], groups: [Group], spots: Size, slack: Slack) {
  require spots > 0, bars.size == groups.size, bars.all(bar => bar.shades.size == spots)
  claim if region.best_matches(bars, groups, spots) returns matches
      and find(matches, slack) returns wider {
    (wider is none) == matches.regions.is_empty() and every best in matches.regions {
      wider is some(found) and found.holds(best.first) and found.holds(best.last)
    }
  }

  claim if region.best_matches(bars, groups, spots) returns matches
      and find(matches, slack) returns wider {
    every ancestor: Ancestor {
      every spot in 0..spots {
        if matches.fewest is some(fewest)
            and not region.is_blind(bars, groups, spot)
            and region.misfits(bars, groups, ancestor, spot) <= fewest + slack {
          wider is some(found) and found.holds(spot)
        }
      }
    }
  }
}
