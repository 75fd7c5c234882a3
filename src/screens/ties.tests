// Several regions that match equally well, and which of them is chosen.
import ../cross { Cross }
import ../crosses { tied_cross }
import ../reader
import ./session { frame_after, from_fit_track, screen_after, slack_caption }

test "regions that tie are all bracketed, and r goes from one to the next" {
  shown = reader.parse(
    "id,t,a,b,c,d,e,f,g,h,i\n,,1,1,1,1,1,1,1,1,1\n,,1,2,3,4,5,6,7,8,9\n"
      + "S1,y,A,A,A,B,B,B,A,A,A\nS2,y,A,A,A,A,A,A,A,A,A\n"
  )
  expect frame_after(shown, "").text().lines()[5].count("[") == 2
  expect frame_after(shown, "")
    .text()
    .contains("Tie 1/2: y with A, 0 misfits in 2, from a (1) to d (4)")
  expect frame_after(shown, "r")
    .text()
    .contains("Tie 2/2: y with A, 0 misfits in 2, from f (6) to i (9)")
  expect screen_after("$r") == screen_after("")
}

test "where tied regions overlap, neither's line hides the other's bracket" {
  shown = reader.parse("id,t,a,b,c,d\n,,1,1,1,1\n,,1,2,3,4\nS1,y,A,A,B,B\n")
  expect from_fit_track(frame_after(shown, each("", "r"), (20, 24)).text())[1]
    == "      [━━━[━━━]━━━]"
}

// Only the middle marker is ruled out, so one region ends there and another begins.
fn split_cross() -> Cross {
  reader.parse("id,t,a,b,c,d,e\n,,1,1,1,1,1\n,,1,2,3,4,5\nS1,y,A,A,B,A,A\nS2,y,A,A,A,A,A\n")
}

test "where one tied region ends and the next begins, neither's bracket is lost" {
  screen = frame_after(split_cross(), each("sss", "sssr"), (24, 24)).text()
  expect from_fit_track(screen)[1] == "      [━━━━━━━╋━━━━━━━]"
}

test "the pointer to the chosen region doesn't cover a tied one's bracket" {
  expect from_fit_track(frame_after(split_cross(), "sssr+++^", (14, 24)).text())[1]
    == "      [━━━━━━→"
  expect from_fit_track(frame_after(split_cross(), "sss+++$", (14, 24)).text())[1]
    == " ←    ━━━━━━]"
}

test "the outer brackets hold the regions of both ancestors, whichever is chosen" {
  expect slack_caption(tied_cross(), each("oo", "oor"))
    == "slack 0: from m1 (0) to m6 (50), 6 to retest"
}

test "a change of penalties can end a tie while its second region is chosen" {
  expect screen_after("sssrSSS")
    .contains("\n white with B, 0 misfits in 6, from m3 (20) to m6 (50)")
}

test "the region that was chosen in a tie stays chosen, or comes back with the marker" {
  // With a switch this cheap, S4's B at m4 splits the region in two.
  second = "sssr"
  expect screen_after(second).contains("Tie 2/2: white with B, 0 misfits in 6, from m4 (30) to m6")
  expect screen_after(second + "$m").contains("Tie 2/2: white with B, 0 misfits in 6, from m4 (30)")
  expect screen_after(second + "hm").contains("\n white with B, 0 misfits in 6, from m3 (20) to m6")
  expect screen_after(second + "hm" + each("m", "M")) == screen_after(second + "h")
  expect screen_after(second + "M") == screen_after(second)
}

test "m doesn't bring back a choice in a tie that another key has undone" {
  keys = "sssr" + each("c", "vv", "Ss")
  expect screen_after(keys).contains("Tie 1/2") and screen_after(keys + "mm") == screen_after(keys)
}
