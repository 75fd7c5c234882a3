// Each group has a pane of its own, which scrolls by itself. That way the groups can be compared at
// a glance, however many seedlings come first.
import ./camera
import ./grouping { Group }

// `seedlings` are in the order that they're shown. A group that has none has no pane.
pub data Pane { group: Group, seedlings: List<Size> }

// A heading has the first and last of its pane's seedlings that are in view, counted from 1.
pub type Row = heading(pane: Size, first: Size, last: Size) | seedling(Size)

// Where the selected seedling stands among those that its pane shows, as far as the ends allow.
pub type Anchor = top | middle | bottom

// The unscored seedlings say nothing about the trait, so they get a smaller share of the rows.
const unscored_weight = 6

// Chooses at most `room` rows to show.
pub fn visible_rows(panes: [Pane], selected: Size, anchor: Anchor, room: Size) -> List<Row> {
  if room < 2 { return List.filled(room, Row.seedling(selected)) }
  var rows = List<Row>()
  for at, height in heights(panes, selected, room) {
    if height == 0 { continue }
    seedlings = panes[at].seedlings
    focus = seedlings.find(selected) else 0  // The other panes show their tops.
    first = match anchor {
      :top => min(focus, seedlings.size - height)
      :middle => camera.window_start(focus, height, seedlings.size)
      :bottom => max(focus + 1 - height, 0)
    }

    rows.push(:heading(at, first + 1, first + height))
    for seedling in seedlings[first..first + height] { rows.push(:seedling(seedling)) }
  }

  rows
}

// Returns how many seedlings each pane shows. If they can't all show one, the selected pane is
// alone.
fn heights(panes: [Pane], selected: Size, room: Size) -> List<Size> {
  if room < 2 * panes.size {
    return panes.map(pane => if pane.seedlings.has(selected) {
      min(pane.seedlings.size, room - 1)
    } else {
      0
    })
  }

  weights = panes.map(pane => if pane.group is :unscored and not pane.seedlings.has(selected) {
    unscored_weight
  } else {
    1
  })

  var dealt: List<Size> = List.filled(panes.size, 1)
  for _ in 2 * panes.size..room {
    unfilled =
      List.filled_by(panes.size, at => at).filter(at => dealt[at] < panes[at].seedlings.size)
    next = unfilled.min_by(at => dealt[at] * weights[at]) else break
    dealt[next] += 1
  }

  dealt
}
