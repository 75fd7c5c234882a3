// Finds how far the gene could be from the best regions, if a few of the scores are wrong.
import ./region { Matches }

// How many misfits are allowed beyond a chromosome's fewest.
pub type Slack = Int where 0 <= it <= 1000

pub const usual_slack: Slack = 2

// The markers that the outer brackets stand at.
pub data Outer { left: Size, right: Size }

// Returns none if the chromosome has no region.
pub fn find(matches: Matches, slack: Slack) -> Outer? {
  most = (try matches.fewest) + slack
  stretches = region.runs(matches.with_a, matches.blind, most, :a)
    + region.runs(matches.with_b, matches.blind, most, :b)
  Outer {
    left: stretches.map(stretch => stretch.left_marker()).min() else panic("a region is in one"),
    right: stretches.map(stretch => stretch.right_marker()).max() else panic("a region is in one"),
  }
}
