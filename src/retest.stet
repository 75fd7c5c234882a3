// Picks out the seedlings that could move the brackets if they were tested again.
import ./bar { Bar }
import ./grouping { Group }
import ./outer { Outer, Slack }
import ./region { Matches, Region }

// The sheet gives these by name.
pub type Reason = edge | misfit | unscored | uncertain

// `reasons` has an item for each seedling, which is none if it isn't to retest.
pub data Plan { outer: Outer, reasons: List<Reason?> }

// `bars` and `matches` are one chromosome's. Returns none if it has no region.
pub fn plan(bars: [Bar], groups: [Group], matches: Matches, slack: Slack) -> Plan? {
  claim result?.outer == outer.find(matches, slack)

  // Each seedling's reason comes from its own bar and group, and from all of the regions.
  claim if result is some(made) {
    made.reasons.size == bars.size and every at, bar in bars {
      made.reasons[at] == reason_for(bar, groups[at], matches.regions, made.outer)
    }
  }

  wider = try outer.find(matches, slack)
  reasons =
    List.filled_by(bars.size, at => reason_for(bars[at], groups[at], matches.regions, wider))
  Plan { outer: wider, reasons }
}

// Whether a bar is surely the same ancestor from one outer bracket to the other, including both.
spec fn is_one_ancestor(bar: Bar, wider: Outer) -> Bool {
  bar.shades.get(2 * wider.left) is some(:sure(ancestor))
    and every spot in 2 * wider.left..2 * wider.right + 1 {
      bar.shades.get(spot) is some(:sure(here)) and here == ancestor
    }
}

fn reason_for(bar: Bar, group: Group, regions: [Region], wider: Outer) -> Reason? {
  // It's the first reason that applies.
  spec is_tested = bar.shades[0] is not :untested
  claim if is_tested {
    (result == :edge) == any best in regions {
      best.role_of(bar, group).is_left_edge or best.role_of(bar, group).is_right_edge
    }
  } else {
    result is none
  }

  claim if is_tested and result != :edge {
    (result == :misfit) == any best in regions { best.role_of(bar, group).is_misfit }
  }

  claim if is_tested and result != :edge and result != :misfit {
    if is_one_ancestor(bar, wider) {
      result is none
    } else {
      result == if group is :unscored { Reason.unscored } else { Reason.uncertain }
    }
  }

  if not bar.is_tested() { return none }
  roles = regions.map(best => best.role_of(bar, group))
  if roles.any(role => role.is_left_edge or role.is_right_edge) { return :edge }
  if roles.any(role => role.is_misfit) { return :misfit }
  if bar.shade_across(2 * wider.left, 2 * wider.right) is :sure(_) { return none }
  if group is :unscored { :unscored } else { :uncertain }
}

pub fn Plan.count(self) -> Size { @reasons.count(reason => reason is not none) }
