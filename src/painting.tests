import ./crosses { readings }
import ./helpers { FewReadings, SmallPenalty, all_cheapest }

// Returns the painting as letters, in lower case for a toss-up.
fn painted(letters: Str, switch: Penalty, error: Penalty) -> Text {
  calls = cheapest(readings(letters), Penalties { switch, error })
  calls
    .map(call => if call.is_toss_up {
      call.ancestor.letter.lower_ascii()
    } else {
      call.ancestor.letter
    })
    .join("")
}

test painted {
  "", 4, 3           => ""
  "---", 4, 3        => "aaa"
  "AAABBB", 4, 3     => "AAABBB"
  "AAABAAA", 4, 3    => "AAAAAAA"  // One error is cheaper than two switches,
  "AAABAAA", 1, 3    => "AAABAAA"  // unless switches are cheap.
  "AAABBBAAA", 4, 3  => "AAABBBAAA"
  "AAAB", 4, 3       => "AAAA"
  "AAAB", 3, 3       => "AAAa"
  "-BB--AA-", 4, 3   => "BBBbbAAA"
  "AAABABBB", 4, 3   => "AAAaaBBB"  // Either of the middle readings could be the error.
  "ABAB", 1000, 1000 => "aaaa"      // All A and all B have two errors each.
}

test "it agrees with trying every painting" (
  recorded: FewReadings,
  switch: SmallPenalty,
  error: SmallPenalty,
) {
  penalties = Penalties { switch, error }
  calls = cheapest(recorded, penalties)
  best = all_cheapest(recorded, penalties)
  expect best.has(calls.map(call => call.ancestor))
  for at, call in calls {
    expect call.is_toss_up == best.any(other => other[at] != call.ancestor)
  }
}
