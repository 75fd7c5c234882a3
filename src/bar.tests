import ./crosses { readings }
import ./helpers { FewReadings, SmallPenalty, all_cheapest, plain_cost }
import ./painting { usual_penalties }

// Returns a character for each spot.
fn spots(letters: Str) -> Text {
  paint(readings(letters), usual_penalties).shades
    .map(shade => match shade {
      :sure(ancestor) => copy ancestor.letter
      :toss_up(ancestor) => ancestor.letter.lower_ascii()
      :switch => "?"
      :untested => "."
    })
    .join("")
}

test spots {
  "A"        => "A"
  "---"      => "....."
  "AABB"     => "AAA?BBB"
  "AA--BB"   => "AAA?????BBB"
  "AA--AA"   => "AAAAAAAAAAA"
  "--A--"    => "AAAAAAAAA"
  "-AB-"     => "aaaaaaa"
  "-BBAA-"   => "BBBBB?AAAAA"
  "AABAA"    => "AAAAAAAAA"
  "AAABABBB" => "AAAAAaaaa?BBBBB"
}

test "a bar's switches and errors add up to the lowest cost" (
  recorded: FewReadings,
  switch: SmallPenalty,
  error: SmallPenalty,
) {
  penalties = Penalties { switch, error }
  bar = paint(recorded, penalties)
  expect bar.count_switches() * switch + bar.count_errors(recorded) * error
    == plain_cost(recorded, all_cheapest(recorded, penalties)[0], penalties)
}

test "a spot is sure exactly when every cheapest painting agrees on it" (
  recorded: FewReadings,
  switch: SmallPenalty,
  error: SmallPenalty,
) {
  penalties = Penalties { switch, error }
  best = all_cheapest(recorded, penalties)
  for spot, shade in paint(recorded, penalties).shades {
    for ancestor in Ancestor.all {
      expect (shade == :sure(ancestor)) == best.all(
        painted => painted[spot / 2] == ancestor and painted[(spot + 1) / 2] == ancestor
      )
    }
  }
}

test "an error is never what places a switch" (
  recorded: FewReadings,
  switch: SmallPenalty,
  error: SmallPenalty,
) {
  bar = paint(recorded, Penalties { switch, error })
  for marker, reading in recorded {
    nearby = bar.shades[max(2 * marker - 1, 0)..min(2 * marker + 2, bar.shades.size)]
    expect not (bar.is_error(marker, reading) and nearby.has(:switch))
  }
}

test "a stretch is no surer than any spot in it" {
  bar = paint(readings("AAABABBB"), usual_penalties)
  expect bar.shade_across(0, 4) == :sure(:a) and bar.shade_across(0, 5) == :toss_up(:a)
  expect bar.shade_across(0, 14) == :switch
}
