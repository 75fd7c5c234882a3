import ./helpers { readings, small_text }

const heading = "id,fruit,m1,m2\n,,1,1\n,,0,5\n"

fn complaint(text: Str) -> Text {
  _ = parse(text) catch e { return "{e.line}: {e.message}" }
  "accepted"
}

test "the small example is read" {
  small = parse(small_text())
  expect small.seedlings == ["S1", "S2", "S3", "S4", "S5", "S6", "S7"]
  expect small.traits[0].name == "fruit"
  expect small.traits[0].scores[3] == "red" and small.traits[0].scores[6] is none
  expect small.chromosomes[0].readings[2] == readings("BBBB-AAA")
}

test "markers are put in order, with their readings, and ties keep the table's order" {
  read = parse("id,p,q,fruit,r,s\n,2,1,,2,2\n,9.50,0,,3,3\nS1,A,A,red,B,-\n")
  expect read.chromosomes.map(chromosome => chromosome.name) == ["2", "1"]
  second = read.chromosomes[0]
  expect second.markers.map(marker => marker.name) == ["r", "s", "p"]
  expect second.markers[2] == Marker { name: "p", position: 9.5, recorded_position: "9.50" }
  expect second.readings == [readings("B-A")]
}

test "a spreadsheet's export is read" {
  separator = each(",", ";", "\t")
  text = "\u{feff}id,m1,m2,m3\r\n,1,1,1\r\n,0,1,2\r\n\"S 1\", A ,NA,\r\n,,,\r\n"
  read = parse(text.replace(",", separator))
  expect read.seedlings == ["S 1"] and read.chromosomes[0].readings == [readings("A--")]
}

test complaint {
  ""                                   => "1: the table is empty"
  "id,m1\nS1,A\n"                      => "2: expected a row of chromosomes, with its first cell empty"
  "id,m1\n,1\nS1,A\n"                  => "3: expected a row of positions, with its first cell empty"
  "id,m1\n,1,1\n"                      => "2: expected 2 cells, as in the first row, but found 3"
  "id,,m1\n"                           => "1: column 2 has no name"
  "id,m1,m1\n"                         => "1: two columns are named m1"
  "id,m1\n,\n,4\n"                     => "3: m1 has a position but no chromosome"
  "id,fruit\n,\n,\nS1,red\n"           => "3: the table has no markers"
  heading                              => "3: the table has no seedlings"
  heading + "S1,red,A\n"               => "4: expected 4 cells, as in the first row, but found 3"
  heading + ",red,A,B\n"               => "4: the seedling has no name"
  heading + "S1,red,A,B\nS1,red,A,B\n" => "5: seedling S1 is listed twice"
  heading + "S1,red,A,H\n"             => `4: the reading at m2 is "H", but has to be A, B or -`
  heading + "S1,\"red,A,B\n"           => "4: a quote isn't closed"
}

test "a position has to be a finite number that isn't negative" {
  cell = each("", "x", "-1", "NaN", "inf", "1e999")
  expect complaint("id,m1\n,1\n,{cell}\nS1,A\n")
    == "3: the position of m1 is \"{cell}\", but has to be a number from 0 up"
}
