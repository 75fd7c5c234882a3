// The region, its brackets and edges, and the blind places that can't be one.
import ../crosses { cross_of, small_text, swapped_cross, tied_cross }
import ../reader
import ./session { bar_on, frame_after, from_fit_track, lines_after, marks, says, screen_after }

test "brackets show the region, and the seedlings that define its edges" {
  screen = screen_after("", (36, 24))
  expect from_fit_track(screen)[..6] == [
    " fit  ▃▃▃▃▅▅▅▅█████████████▅▅▅▅▃▃▃▃",
    "           S2 [━━━━━━━━━━━] S3",
    "      \{╌╌╌╌╌╌╌╌╌╌╌╌╌╌╌╌╌╌╌╌╌╌╌╌╌╌╌}",
    " slack 2: from m1 to m8, 5 to retest",
    " fruit white  1-3 of 3    ]",
    " S2 [ ████████░░░░░────────────────",
  ]
  expect screen.contains(" S3 ] ─") and screen.contains(" S5 * ─") and screen.contains(" S1   ─")
  expect screen_after("").contains("white with B, 0 misfits in 6, from m3 (20) to m6 (50)")
}

test "a region that's out of view is pointed to" {
  expect screen_after("z++^").contains("region →") and screen_after("z++$").contains("← region")
}

test "a seedling that contradicts the region is marked" {
  shown = reader.parse(small_text() + "S8,white,A,A,A,A,A,A,A,A\n")
  screen = frame_after(shown, "").text()
  expect screen.contains("1 misfit in 7") and screen.contains(" S8 ! A")
}

test "[ and ] zoom in on an edge, and go through its seedlings" {
  shown = reader.parse(small_text() + "S8,red,B,B,B,A,A,A,A,A\n")
  expect frame_after(shown, "[").text().contains("S2  m3 (20): read A")
  expect frame_after(shown, "[[").text().contains("S8  m3 (20): read B")
  expect frame_after(shown, "[[[").text().contains("S2  m3 (20): read A")
  expect frame_after(shown, "[]").text().contains("S3  m6 (50): read A")

  // It wasn't zoomed in yet.
  expect frame_after(shown, "^ll[", (36, 24)).text().contains(" S2  m3")
  expect bar_on(screen_after("[", (36, 24)), "S2").contains("A░░░░░░░B")
}

test "a switch in the first gap is taken for an error, until a switch costs less than one" {
  shown = cross_of([("white", "BAAABB"), ("white", "BBBBBB"), ("red", "AAAAAA")])
  expect lines_after(shown, "")[1] == " white with B, 0 misfits in 3, from m4 (30) to m6 (50)"
  expect says(
    frame_after(shown, "^"),
    "S1 m1 (0): read B, judged an error 1 switch, 1 error, cost 7",
  )
  expect lines_after(shown, "ss")[1]
    == " Tie 1/2: white with B, 0 misfits in 3, from m1 (0) to m2 (10)"
  expect says(frame_after(shown, "ss^"), "S1 m1 (0): read B 2 switches, 0 errors, cost 4")
}

test "the paint beyond a seedling's last reading can make it a misfit" {
  first: List<(Str, Str)> = [("white", "BBBBBB"), ("red", "AAAAAA"), ("white", "AAAABB")]
  expect lines_after(cross_of(first + [("white", "BBAA--"), ("red", "AABB--")]), "")[1]
    == " white with B, 1 misfit in 5, from m1 (0) to m3 (20)"
  expect lines_after(cross_of(first + [("white", "BBAABB"), ("red", "AABBAA")]), "")[1]
    == " white with B, 0 misfits in 5, from m4 (30) to m6 (50)"
}

test "the gap where markers are swapped isn't taken for the gene" {
  frame = frame_after(swapped_cross(), "")
  expect frame.text().contains("Chromosome 1  1/2  zoom 1×  best match")
  expect frame.text().contains("\n white with B, 1 misfit in 6, from m1 (0) to m4 (30)")
  expect marks(frame, 6) == "*]**]!"
  expect frame_after(swapped_cross(), "c").text().contains("1 is better")
}

test "the fit track has ? where markers are swapped, at close zoom and further out" {
  close = frame_after(swapped_cross(), "", (47, 24))
  expect bar_on(close.text(), "S1") == "B────B────B────B────B───B░░░░A████A████A"
  expect from_fit_track(close.text())[0] == " fit  ▅▅▅▅▅▅▅▅▅▅▅▅▅▅▅▁▁▁▁▁▁▁▁▁▁????▁▁▁▁▁▁▁▁▁▁▁"

  far = frame_after(swapped_cross(), "", (24, 24))
  expect bar_on(far.text(), "S1") == "──────────░░░████"
  expect from_fit_track(far.text())[0] == " fit  ▅▅▅▅▅▅▅▁▁▁???▁▁▁▁"
}

test "a region runs over a blind gap, where the gene could still lie" {
  shown = tied_cross()
  (first, second) = (frame_after(shown, ""), frame_after(shown, "r"))
  expect first.text().contains("Tie 1/2: white with A, 1 misfit in 6, from m3 (20) to m6 (50)")
  expect second.text().contains("Tie 2/2: white with B, 1 misfit in 6, from m1 (0) to m4 (30)")
  expect marks(first, 6) == "[[[[[!" and marks(second, 6) == "]]]]]!"
}

test "a gap isn't blind if exactly half of the counted seedlings are sure" {
  two: List<(Str, Str)> = [("white", "BBBAAA"), ("red", "AAAAAA")]
  half = frame_after(cross_of(two + List.filled(each(0, 3), ("-", "BBBAAA"))), "").text()
  expect half.contains("\n white with B, 0 misfits in 2, from m1 (0) to m4 (30)")
  expect not from_fit_track(half)[0].contains("?")

  fewer = frame_after(cross_of(two + [("white", "BBBAAA")]), "", (33, 24))
  expect says(fewer, "white with B, 0 misfits in 3, from m1 (0) to m4 (30)")
  expect bar_on(fewer.text(), "S1") == "B────B────B░░░░A████A████A"
  expect from_fit_track(fewer.text())[0] == " fit  ███████████????▃▃▃▃▃▃▃▃▃▃▃"
}

test "a chromosome that's blind from end to end has no region, and isn't the best" {
  shown = cross_of([("white", "AB"), ("red", "BA")])
  frame = frame_after(shown, "", (60, 24))
  expect frame.text().lines()[..2]
    == [" Chromosome 1  1/1  zoom 1×", " No region: too few seedlings are sure here."]
  expect from_fit_track(frame.text())[..3]
    == [" fit  {"?".repeat(53)}", "", " fruit white  1-1 of 1"]
  expect marks(frame, 2) == ".."
  expect frame_after(shown, each("b", "r", "[", "]"), (60, 24)).text() == frame.text()
}
