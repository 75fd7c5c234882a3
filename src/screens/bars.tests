// The paint, the readings on it, and the penalties that decide it.
import extra/term_ui as ui
import ../cross { Cross }
import ../crosses { small_cross, small_text }
import ../demo
import ../helpers { glyphs, row_of }
import ../looks { Palette }
import ../reader
import ./session { bar_on, colors, frame_after, screen_after }

test "each seedling is a bar, with a switch across its whole gap" {
  screen = screen_after("", (36, 26))
  expect bar_on(screen, "S1") == "─────────────────────────────"
  expect bar_on(screen, "S2") == "████████░░░░░────────────────"
  expect bar_on(screen, "S3") == "────────────░░░░░░░░░████████"
  expect bar_on(screen, "S4") == "█████████████████████████████"
}

fn toss_up_cross() -> Cross {
  reader.parse(small_text() + "S8,-,A,A,A,B,A,B,B,B\nS9,-,B,B,B,A,B,A,A,A\n")
}

test "in color, each ancestor has its own, and a toss-up or a switch has its own character" {
  frame = frame_after(toss_up_cross(), "", (36, 28), :color)
  expect glyphs(row_of(frame, "S2")[6..35]) == "▇▇▇▇▇▇▇▇░░░░░▇▇▇▇▇▇▇▇▇▇▇▇▇▇▇▇"
  expect colors(row_of(frame, "S2")[6..35]) == "ssssssss.....tttttttttttttttt"
  expect glyphs(row_of(frame, "S8")[6..35]) == "▇▇▇▇▇▇▇▇▒▒▒▒▒▒▒▒░░░░░▇▇▇▇▇▇▇▇"
  expect colors(row_of(frame, "S8")[6..35]) == "ssssssssssssssss.....tttttttt"
  expect glyphs(row_of(frame, "S9")[6..35]) == "▇▇▇▇▇▇▇▇▒▒▒▒▒▒▒▒░░░░░▇▇▇▇▇▇▇▇"
  expect colors(row_of(frame, "S9")[6..35]) == "tttttttttttttttt.....ssssssss"
}

test "without color, a toss-up has a character for each ancestor" {
  screen = frame_after(toss_up_cross(), "", (36, 28)).text()
  expect bar_on(screen, "S8") == "████████▓▓▓▓▓▓▓▓░░░░░────────"
  expect bar_on(screen, "S9") == "────────┄┄┄┄┄┄┄┄░░░░░████████"
}

test "a toss-up at the first marker shows, though there's no paint beside it" {
  // Calling the A an error costs 3. A switch costs the same after one s, and less after two.
  shown = reader.parse("id,a,b,c\n,1,1,1\n,1,2,3\nS1,A,B,B\n")
  palette = each(Palette.all)
  toss_up = frame_after(shown, "s", palette: palette)
  sure = frame_after(shown, "ss", palette: palette)
  expect row_of(toss_up, "S1") != row_of(sure, "S1")
  expect toss_up.text().contains("read A, a toss-up\n") and sure.text().contains("read A\n")
}

test "at close zoom an error is shown as it was recorded, and stands out" {
  frame = frame_after(small_cross(), "", (43, 24))
  expect bar_on(frame.text(), "S4") == "A████A████A████B████A████A████A████A"
  expect bar_on(frame.text(), "S3") == "B────B────B────B░░░░░░░░░A████A████A"
  expect ui.highlighted_text(frame).lines() == ["S2", "B", "A"]  // The A is in the legend.
}

test "in color at close zoom, a reading has its paint's color, unless it's an error" {
  frame = frame_after(small_cross(), "", (43, 24), :color)
  expect glyphs(row_of(frame, "S4")[6..42]) == "A▇▇▇▇A▇▇▇▇A▇▇▇▇B▇▇▇▇A▇▇▇▇A▇▇▇▇A▇▇▇▇A"
  expect colors(row_of(frame, "S4")[6..42]) == "sssssssssssssss!ssssssssssssssssssss"
  expect glyphs(row_of(frame, "S3")[6..42]) == "B▇▇▇▇B▇▇▇▇B▇▇▇▇B░░░░░░░░░A▇▇▇▇A▇▇▇▇A"
  expect colors(row_of(frame, "S3")[6..42]) == "tttttttttttttttt.........sssssssssss"
}

test "the selected reading is described" {
  expect screen_after("jjjjj").contains("S4  m4 (30): read B, judged an error")
  expect screen_after("jjjjj").contains("0 switches, 1 error, cost 3")
  expect screen_after("jl").contains("S3  m5 (40): no reading, near a switch")
  expect screen_after("jl").contains("1 switch, 0 errors, cost 4")
}

test "x goes from one error to the next, and around" {
  shown = reader.parse(small_text() + "S8,-,B,A,B,B,B,B,A,B\n")
  expect frame_after(shown, "x").text().contains("S4  m4 (30): read B, judged an error")
  expect frame_after(shown, "xx").text().contains("S8  m2 (10): read A, judged an error")
  expect frame_after(shown, "xxx").text().contains("S8  m7 (60): read A, judged an error")
  expect frame_after(shown, "xxxx").text() == frame_after(shown, "x").text()
  expect screen_after("x$x") == screen_after("x")
}

test "a change of penalties repaints the bars and moves the brackets" {
  screen = screen_after(each("sss", "EEEEEE"))
  expect bar_on(screen, "S4").contains("░B░")
  expect screen.contains("Tie 1/2: white with B, 0 misfits in 6, from m3 (20) to m4 (30)")
  expect screen_after("sssSSS") == screen_after("")
}

test "a penalty stops at 1" {
  expect screen_after("sssssseeeeee").contains("penalties: switch 1, error 1")
}

test "the penalties can be read on a chromosome that isn't the best" {
  expect frame_after(demo.simulated_cross(), "c").text().contains("penalties: switch 4, error 3")
}
