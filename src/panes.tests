fn panes_of(sizes: [Size]) -> List<Pane> {
  var panes = List<Pane>(), start = 0
  for at, size in sizes {
    if size > 0 {
      panes.push(Pane { group: Group.all[at], seedlings: List.filled_by(size, i => start + i) })
    }

    start += size
  }

  panes
}

test "rows are shared, and a small group leaves its share to the others" {
  expect heights(panes_of([100, 100, 10]), 0, 17) == [7, 6, 1]
  expect heights(panes_of([100, 100, 10]), 205, 18) == [5, 5, 5]
  expect heights(panes_of([2, 100, 0]), 0, 17) == [2, 13]
}

type Few = Int where 0 <= it <= 12

test "the selected seedling is always in view, and no row is wasted" (
  first: Few,
  second: Few,
  third: Few,
  room: Few,
  anchor: Anchor,
) {
  panes = panes_of([first, second, third])
  for selected in 0..first + second + third {
    rows = visible_rows(panes, selected, anchor, room)
    expect rows.size <= room and rows.count(row => row == :seedling(selected)) == min(room, 1)
    if room >= 6 {
      expect rows.size == min(room, first + second + third + panes.size)
    }
  }
}
