import ./crosses { readings }
import ./painting { usual_penalties }

test "the seedlings that say most about a region come first" {
  bars = ["AAAAAAAA", "AAAAAABB", "BBBBBBBB", "AAAAABBB", "BBAAAAAA"].map(
    row => bar.paint(readings(row), usual_penalties)
  )
  best = Region { ancestor: :a, first: 3, last: 9 }
  expect by_interest([0, 1, 2, 3, 4], bars, :with_value, best, _ => false) == [4, 3, 2, 1, 0]
  expect by_interest([0, 1, 2, 3, 4], bars, :with_value, best, at => at != 1) == [4, 3, 2, 0, 1]
}
