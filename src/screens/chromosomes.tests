// Going from one chromosome to another, and which is called the best.
import ../cross { Cross }
import ../crosses { Row, Seedlings, cross_from, markers_at, readings, rows_of }
import ../helpers { Drawn, drawn_row }
import ../reader
import ./session { Keys, frame_after, keys_from, lines_after }

test "c and C go around the chromosomes" {
  three = reader.parse("id,p,q,r\n,1A,1B,2A\n,0,0,0\nS1,A,B,-\n")
  expect frame_after(three, "c").text().contains("Chromosome 1B  2/3")
  expect frame_after(three, "C").text().contains("Chromosome 2A  3/3")
}

// Shows one chromosome, with its top seedling selected. The title is left out.
fn rows_on(shown: Cross, chromosome: Str, keys: Str) -> List<List<Drawn>> {
  is_open = frame_after(shown, "").text().contains("Chromosome {chromosome} ")
  frame = frame_after(shown, "{if is_open { "" } else { "c" }}KK{keys}", palette: :color)
  List.filled_by(frame.rows - 1, row => drawn_row(frame, row + 1))
}

test "a chromosome is shown the same, whatever is on the one before it" (
  seedlings: Seedlings,
  choices: Keys,
) {
  both = cross_from(markers_at([0, 1, 2]) + markers_at([3, 4, 5, 6], "2", "n"), rows_of(seedlings))
  alone = Cross { ..both, chromosomes: [both.chromosomes[1]] }
  keys = keys_from("hljr[]xs", choices)
  expect rows_on(both, "2", keys) == rows_on(alone, "2", keys)
}

test "it opens on the chromosome that matches best" {
  shown = reader.parse("id,fruit,p,q\n,,1A,1B\n,,0,0\nS1,white,A,A\nS2,red,A,B\n")
  expect frame_after(shown, "").text().contains("Chromosome 1B  2/2  zoom 1×  best match")
  expect frame_after(shown, "c").text().contains("Chromosome 1A  1/2  zoom 1×  1B is better")
  expect frame_after(shown, "cb").text().contains("Chromosome 1B")
}

test "b goes around the chromosomes that tie for best" {
  shown = reader.parse("id,fruit,p,q,r\n,,1,2,3\n,,0,0,0\nS1,white,B,A,A\nS2,red,A,A,B\n")
  expect ["", "b", "bb", "bbc"].map(keys => lines_after(shown, keys)[0]) == [
    " Chromosome 1  1/3  zoom 1×  tied for best",
    " Chromosome 3  3/3  zoom 1×  tied for best",
    " Chromosome 1  1/3  zoom 1×  tied for best",
    " Chromosome 2  2/3  zoom 1×  1 is better",
  ]
  expect lines_after(shown, "b")[1].starts_with(" white with A, 0 misfits in 2,")
}

// S1 and S2 are white, and the other six are red. Each chromosome is given as a letter for each
// seedling, which it reads at both markers.
fn two_white_of_eight(first: Str, second: Str) -> Cross {
  rows = List.filled_by(8, at => {
    letters = "{Char(first[at])}".repeat(2) + "{Char(second[at])}".repeat(2)
    Row.at(at, if at < 2 { "white" } else { "red" }, readings(letters))
  })

  cross_from(markers_at([0, 10]) + markers_at([0, 10], "2", "n"), rows)
}

test "a chromosome where nobody has B isn't better than a convincing one" {
  shown = two_white_of_eight("BBBBBAAA", "AAAAAAAA")
  expect lines_after(shown, each("", "cb"))[..2] == [
    " Chromosome 1  1/2  zoom 1×  best match",
    " white with B, 3 misfits in 8, from m1 (0) to m2 (10)",
  ]
  expect lines_after(shown, "c")[..2] == [
    " Chromosome 2  2/2  zoom 1×  1 is better",
    " white with B, 2 misfits in 8, from n1 (0) to n2 (10)",
  ]
  expect lines_after(shown, each("cv", "ct"))[0] == " Chromosome 1  1/2  zoom 1×  best match"
}

test "if both chromosomes are convincing, or neither is, the greater lead is better" {
  expect lines_after(two_white_of_eight("BBBBBAAA", "BAAAAAAA"), "")[..2] == [
    " Chromosome 2  2/2  zoom 1×  best match",
    " white with B, 1 misfit in 8, from n1 (0) to n2 (10)",
  ]
  expect lines_after(two_white_of_eight("AAAAAAAB", "AAAAAAAA"), "")[..2] == [
    " Chromosome 2  2/2  zoom 1×  best match",
    " white with B, 2 misfits in 8, from n1 (0) to n2 (10)",
  ]
}
