import ./cross { Reading }
import ./crosses { readings }
import ./helpers { SmallPenalty, all_cheapest }
import ./painting { Penalties, usual_penalties }

fn matches_of(with_value: [Str], without_value: [Str]) -> Matches {
  bars = (with_value.map(row => readings(row)) + without_value.map(row => readings(row))).map(
    row => bar.paint(row, usual_penalties)
  )
  groups = with_value.map(_ => Group.with_value) + without_value.map(_ => Group.without_value)
  best_matches(bars, groups, bars[0].shades.size)
}

test "a region reaches out to the markers that rule it out" {
  found = matches_of(["AAABBBBB", "BBBB-AAA"], ["AAAAAAAA"])
  expect found.fewest == 0 and found.regions == [Region { ancestor: :b, first: 5, last: 9 }]
  expect found.regions[0].left_marker() == 2 and found.regions[0].right_marker() == 5
}

test "a testing error doesn't cut a region in two" {
  expect matches_of(["AABAA"], ["BBBBB"]).regions == [Region { ancestor: :a, first: 0, last: 8 }]
}

test "a toss-up doesn't narrow a region" {
  expect matches_of(["AAAAAAAA", "AAABABBB"], []).regions[0].last == 9
  expect matches_of(["BBBBBBBB", "AAABABBB"], []).regions[0].first == 5
}

test "stretches that match equally well are all found" {
  expect matches_of(["AAABBBAAA", "AAAAAAAAA"], []).regions
    == [Region { ancestor: :a, first: 0, last: 5 }, Region { ancestor: :a, first: 11, last: 16 }]
}

test "a seedling that was scored wrongly is a misfit, and doesn't hide the region" {
  found = matches_of(["AABB", "AAAA", "BBBB"], ["BBBB"])
  expect found.fewest == 1 and found.regions == [Region { ancestor: :a, first: 0, last: 3 }]
  expect found.regions[0].role_of(bar.paint(readings("BBBB"), usual_penalties), :with_value)
    == Role { is_misfit: true }
}

type Seedlings = List<([Reading; 5], Group)> where 1 <= it.size <= 6

test "regions agree with a model that tries every painting" (
  seedlings: Seedlings,
  switch: SmallPenalty,
  error: SmallPenalty,
) {
  penalties = Penalties { switch, error }
  paintings = seedlings.map(seedling => all_cheapest(seedling.0, penalties))
  found = best_matches(
    seedlings.map(seedling => bar.paint(seedling.0, penalties)),
    seedlings.map(seedling => seedling.1),
    9,
  )
  tested = seedlings.count(
    ((recorded, group)) => group is not :unscored and recorded.any(reading => reading is not none)
  )
  is_clear = List.filled_by(9, spot => {
    var sure = 0
    for at, (_, group) in seedlings {
      had = paintings[at].flat_map(painted => [painted[spot / 2], painted[(spot + 1) / 2]])
      if group is not :unscored and had.all(ancestor => ancestor == had[0]) { sure += 1 }
    }

    2 * sure >= tested
  })

  expect found.regions.is_empty() == not is_clear.has(true)
  expect found.regions.all(region => is_clear[region.first..=region.last].has(true))
  fewest = found.fewest else return
  for ancestor in Ancestor.all {
    for spot in 0..9 {
      var count = 0
      for at, (_, group) in seedlings {
        could_fit = paintings[at].any(painted => {
          [painted[spot / 2], painted[(spot + 1) / 2]].any(
            had => (had == ancestor) == (group is :with_value)
          )
        })

        if group is not :unscored and not could_fit { count += 1 }
      }

      is_inside = found.regions.any(
        region => region.ancestor == ancestor and region.first <= spot <= region.last
      )
      is_beside = found.regions.any(
        region => region.ancestor == ancestor and region.first - 1 <= spot <= region.last + 1
      )
      if is_inside {
        expect if is_clear[spot] { count == fewest } else { count <= fewest }
      } else if is_clear[spot] or is_beside {
        expect count > fewest
      }
    }
  }
}

test "every edge has a seedling whose own reading at the bracket rules that marker out" (
  seedlings: Seedlings,
  switch: SmallPenalty,
  error: SmallPenalty,
) {
  bars = seedlings.map(seedling => bar.paint(seedling.0, Penalties { switch, error }))
  for region in best_matches(bars, seedlings.map(seedling => seedling.1), 9).regions {
    var has_left = false, has_right = false
    for at, (recorded, group) in seedlings {
      role = region.role_of(bars[at], group)
      against = if group is :with_value { region.ancestor.other() } else { region.ancestor }
      if role.is_left_edge { expect recorded[region.left_marker()] == against }
      if role.is_right_edge { expect recorded[region.right_marker()] == against }
      has_left = has_left or role.is_left_edge
      has_right = has_right or role.is_right_edge
    }

    expect has_left == (region.first > 0) and has_right == (region.last < 8)
  }
}
