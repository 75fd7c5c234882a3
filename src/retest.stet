// Picks out the seedlings that could move the brackets if they were tested again.
import ./bar { Bar }
import ./grouping { Group }
import ./outer { Outer, Slack }
import ./region { Matches, Region }

// The sheet gives these by name.
pub type Reason = edge | misfit | unscored | uncertain

// `reasons` has an item for each seedling, which is none if it isn't to retest.
pub data Plan { outer: Outer, reasons: List<Reason?> }

// `bars` and `matches` are one chromosome's. Returns none if it has no region.
pub fn plan(bars: [Bar], groups: [Group], matches: Matches, slack: Slack) -> Plan? {
  wider = try outer.find(matches, slack)
  reasons =
    List.filled_by(bars.size, at => reason_for(bars[at], groups[at], matches.regions, wider))
  Plan { outer: wider, reasons }
}

fn reason_for(bar: Bar, group: Group, regions: [Region], wider: Outer) -> Reason? {
  if not bar.is_tested() { return none }
  roles = regions.map(best => best.role_of(bar, group))
  if roles.any(role => role.is_left_edge or role.is_right_edge) { return :edge }
  if roles.any(role => role.is_misfit) { return :misfit }
  if bar.shade_across(2 * wider.left, 2 * wider.right) is :sure(_) { return none }
  if group is :unscored { :unscored } else { :uncertain }
}

pub fn Plan.count(self) -> Size { @reasons.count(reason => reason is not none) }
