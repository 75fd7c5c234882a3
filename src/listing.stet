// The order that the seedlings are listed in, and which of them is selected.
import ./bar { Bar }
import ./grouping { Group, Grouping }
import ./panes { Anchor, Pane }
import ./region { Region }

// Once it's arranged, every seedling is in one of the panes.
pub type Listing {
  pub readonly panes: List<Pane> = [],
  pub readonly selected: Size = 0,
  pub readonly anchor: Anchor = :middle,
}

pub fn Listing.new() -> Listing { Listing {} }

// Lists the seedlings afresh, and keeps the selection. `bars` are the open chromosome's. If it has
// no region, each group is in the table's order.
pub fn Listing.arranged(
  self,
  grouping: Grouping,
  bars: [Bar],
  chosen: Region?,
  is_to_retest: fn(Size) -> Bool,
) -> Listing {
  var filled = List<Pane>()
  for group in Group.all {
    var seedlings = grouping.members(group)
    if seedlings.is_empty() { continue }
    if chosen is some(best) {
      seedlings = by_interest(seedlings, bars, group, best, is_to_retest)
    }

    filled.push(Pane { group, seedlings })
  }

  Listing { panes: filled, selected: @selected, anchor: @anchor }
}

// Puts the seedlings that say most about a region first: those at its edges, then its misfits, then
// any others to retest, and then the rest. Within those, it's by how near they come to switching in
// it.
fn by_interest(
  seedlings: [Size],
  bars: [Bar],
  group: Group,
  best: Region,
  is_to_retest: fn(Size) -> Bool,
) -> List<Size> {
  keyed = seedlings.map(seedling => {
    role = best.role_of(bars[seedling], group)
    (
      not role.is_left_edge,
      not role.is_right_edge,
      not role.is_misfit,
      not is_to_retest(seedling),
      spots_to_switch(bars[seedling], best),
      seedling,
    )
  })

  keyed.sorted().map(key => key.5)
}

// A bar with no switch counts as further away than any that has one.
fn spots_to_switch(bar: Bar, best: Region) -> Int {
  var nearest = bar.shades.size
  for spot, shade in bar.shades {
    if shade is :switch {
      nearest = min(nearest, max(max(best.first - spot, spot - best.last), 0))
    }
  }

  nearest
}

// Every seedling, from the top of the first pane to the bottom of the last.
pub fn Listing.order(self) -> List<Size> { @panes.flat_map(pane => pane.seedlings) }

// Where a seedling is listed. `pane` is an index of the panes, and `rank` of `order()`.
data Place { pane: Size, rank: Size }

fn Listing.place_of(self, seedling: Size) -> Place {
  var above: Size = 0
  for at, pane in @panes {
    if pane.seedlings.find(seedling) is some(row) { return Place { pane: at, rank: above + row } }
    above += pane.seedlings.size
  }

  panic("every seedling is in a pane")
}

// The other seedlings, down the screen from the selected one and round again from the top.
pub fn Listing.others(self) -> List<Size> {
  order = @order()
  rank = @place_of(@selected).rank
  order[rank + 1..] + order[..rank]
}

pub fn Listing.select(edit self, seedling: Size, anchor: Anchor = :middle) {
  @selected = seedling
  @anchor = anchor
}

pub fn Listing.select_first(edit self) { @select(@panes[0].seedlings[0]) }

// Selects the top of the next pane.
pub fn Listing.next_group(edit self) {
  @select(@panes[(@place_of(@selected).pane + 1) % @panes.size].seedlings[0])
}

// It keeps the anchor, so that a pane scrolls by no more than the selection moves.
pub fn Listing.step(edit self, rows: Int) {
  order = @order()
  @selected = order[(@place_of(@selected).rank + rows).clamp(0, order.size - 1)]
}

// Chooses at most `room` rows to show.
pub fn Listing.visible_rows(self, room: Size) -> List<panes.Row> {
  panes.visible_rows(@panes, @selected, @anchor, room)
}

// Returns the seedlings that are in view in the selected one's pane, from the top down.
fn Listing.page(self, room: Size) -> List<Size> {
  rows = @visible_rows(room)
  @panes[@place_of(@selected).pane].seedlings.filter(seedling => rows.has(:seedling(seedling)))
}

pub type Direction = up | down

// Selects the seedling just beyond those in view, or else the one at that end. `room` is how many
// rows the panes have. The new page may have more or fewer, if the captions wrap differently, so
// it's anchored at the edge where it meets this one.
pub fn Listing.turn_page(edit self, room: Size, direction: Direction) {
  page = @page(room)
  (edge, step, anchor) = match direction {
    :up => (page[0], -1, Anchor.bottom)
    :down => (page[page.size - 1], 1, Anchor.top)
  }

  order = @order()
  next = order.get(@place_of(edge).rank + step) else return @select(edge)
  @select(next, anchor)
}
