// The seedlings to retest: their marks, going through them, and writing their sheet.
import system { FakeDisk }
import ../crosses { cross_of, doubtful_cross, small_cross }
import ./session { frame_after, marks, outline, screen_after, selected }

with Fs, Disk, FileInfo, FileControl = FakeDisk.new()

test "the other seedlings to retest are marked *, and the slack leaves the edges alone" {
  frames = ["", "o", "oo"].map(keys => frame_after(small_cross(), keys))
  expect frames.map(frame => marks(frame, 7)) == [".[].***", ".[].***", ".[]...*"]
  for frame in frames {
    expect frame.text().contains("\n white with B, 0 misfits in 6, from m3 (20) to m6 (50)\n")
  }

  expect screen_after("ooo") == screen_after("oo")
}

test "a toss-up is to retest, and comes before the rest of its group" {
  frame = frame_after(doubtful_cross(), "oo", (80, 30))
  expect marks(frame, 9) == ".[!....*."
  expect outline(frame.text()).join(", ").contains("fruit red, S8, S4, S5, S6")
}

test "n goes down the seedlings to retest, and round again" {
  expect List.filled_by(6, count => selected(small_cross(), "o" + "n".repeat(count)))
    == ["S2", "S3", "S5", "S6", "S7", "S2"]

  // It goes on from the selected seedling, even if that isn't one of them.
  expect selected(small_cross(), "ojj") == "S1" and selected(small_cross(), "ojjn") == "S5"
}

test "n does no harm if there's nothing to retest" {
  shown =
    each(cross_of([("white", "BBB"), ("red", "AAA")]), cross_of([("white", "AB"), ("red", "BA")]))
  expect frame_after(shown, "jn").text() == frame_after(shown, "j").text()
}

test "w says which sheet it wrote, until the next key" {
  run_as_written()
  expect screen_after("w").contains("\n Wrote retest-1.csv\n")
  expect screen_after("wwj") == screen_after("j")
  expect Fs.files.keys().sorted() == ["retest-1.csv", "retest-2.csv", "retest-3.csv"]
}

test "with nothing to retest, w says so and writes no file" {
  shown = cross_of(each([("white", "BBB"), ("red", "AAA")], [("white", "AB"), ("red", "BA")]))
  expect frame_after(shown, "w").text().contains("nothing to retest") and Fs.files.is_empty()
}

test "w says why a sheet couldn't be written, and the keys still work" {
  run_as_written()
  Fs.free_bytes = 0
  expect screen_after("w").contains("Couldn't write ./retest-1.csv: the disk is full")
  expect screen_after("wj") == screen_after("j") and Fs.files.is_empty()
}
