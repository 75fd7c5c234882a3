// Selecting a seedling, by a row or by a page.
import system { FakeDisk }
import extra/term_ui as ui
import extra/tui
import ../app { App }
import ../cross { Cross }
import ../crosses { Row, cross_from, markers_at, small_cross }
import ../demo
import ../painting { usual_penalties }
import ./session { Keys, frame_after, keys_from, outline, render }

with Fs, Disk, FileInfo, FileControl = FakeDisk.new()

const down = "\x1b[B"
const page_down = "\x1b[6~"
const page_up = "\x1b[5~"

test "the selection moves, stops at the ends and stays in view" {
  expect ui.highlighted_text(frame_after(small_cross(), "k" + down)).contains("S3")

  // This window has room for one bar, so that's a page.
  expect ui.highlighted_text(frame_after(small_cross(), "JJJJ", (80, 12))).contains("S6")
  expect ui.highlighted_text(frame_after(small_cross(), "J".repeat(9), (80, 12))).contains("S7")
}

test "PgDn and PgUp take up where the last page left off, and so do J and K" {
  (next, back) = each((page_down, page_up), ("J", "K"))
  for (keys, count) in [
    ("", "1-4"),
    (next, "5-8"),
    (next + next, "9-12"),
    (next + next + back, "5-8"),
  ] {
    expect frame_after(demo.simulated_cross(), keys).text().contains(" fruit white  {count} of 115")
  }
}

test "paging from either end shows all 240 seedlings of the simulated cross" {
  (start, key) = each(("", page_down), ("gg" + "j".repeat(20), page_up))
  var app = App.new(demo.simulated_cross(), usual_penalties)
  var session = ui.Session.new(each((80, 24), (120, 40)))
  var seen = Set<Text>()
  _ = render(edit session, edit app)
  session.send_keys(start)
  for _ in 0..70 {
    seen.extend(
      outline(render(edit session, edit app).text()).filter(word => word.starts_with("S"))
    )
    session.send_keys(key)
  }

  expect seen.size == 240
}

test "after paging, the arrows scroll by one, and a jump puts the selection in the middle again" {
  shown = demo.simulated_cross()
  for (keys, count) in [("Jj", "6-9"), ("Jk", "4-7"), ("JJKk", "4-7"), ("JjJ", "10-13")] {
    expect frame_after(shown, keys).text().contains(" fruit white  {count} of 115")
  }

  expect frame_after(shown, "Jn").text() == frame_after(shown, "jjjjn").text()
}

test "a page follows what was in view, though its key swaps a notice for a caption that wraps" {
  run_as_written()
  Fs.free_bytes = 0
  shown = demo.simulated_cross()
  size = (54, each(24..=27))
  before = frame_after(shown, "w", size).text().cut_text("fruit white  1-").1
  last = before?.cut(' ').0.to_int() else panic("the first heading has a count")
  expect frame_after(shown, "wJ", size).text().contains("fruit white  {last + 1}-")
}

// A long name wraps the line about the selected seedling, which leaves fewer rows for the bars.
table Suffix | length: Size {
  short      | 0
  medium     | 30
  long       | 200
}

type Suffixes = List<Suffix> where it.size <= 12
type AnyColumns = Int where 24 <= it <= 80
type AnyRows = Int where 11 <= it <= 30

// Every bar is the same, so the seedlings are listed in the table's order.
fn three_groups(groups: [Suffixes; 3]) -> Cross {
  var rows = List<Row>()
  for at, score in ["white", "red", "-"] {
    for suffix in groups[at] {
      name = "S{rows.size.zero_pad(2)}{"w".repeat(suffix.length)}"
      rows.push(Row { name, scores: [score], readings: ["A", "A"] })
    }
  }

  cross_from(markers_at([0, 10]), rows)
}

// The seedlings of `group` that have a bar on the screen, from the top down.
fn in_view(frame: tui.Frame, group: [Size]) -> List<Size> {
  bars = frame.text().lines().filter(line => line.starts_with(" S") and line.contains("█"))
  bars.filter_map(line => group.first_where(at => line.starts_with(" S{at.zero_pad(2)}")))
}

test "in any window, each page takes up where the last left off, until the list ends" (
  groups: [Suffixes; 3],
  columns: AnyColumns,
  rows: AnyRows,
  is_down: Bool,
  choices: Keys,
) {
  count = groups.sum(group => group.size)
  if count == 0 { return }
  var app = App.new(three_groups(groups), usual_penalties)
  var session = ui.Session.new((columns, rows))
  _ = render(edit session, edit app)

  // With no choices it starts from an end.
  if not is_down { session.send_keys("j".repeat(count)) }
  session.send_keys(keys_from("jkJKgn", choices))

  (key, step, end) = if is_down { ("J", 1, count - 1) } else { ("K", -1, 0) }
  var next: Int? = none
  while next != end + step {
    frame = render(edit session, edit app)
    members = app.analysis.grouping.members(app.analysis.grouping.groups[app.listing.selected])
    group = if is_down { members } else { members.reversed() }
    page = if is_down { in_view(frame, group) } else { in_view(frame, group).reversed() }
    expect page.has(app.listing.selected)
    if next is some(due) {
      expect page[0] == due or (page.has(due) and page.last() == group.last())
    }

    next = page[page.size - 1] + step
    session.send_keys(key)
  }

  _ = render(edit session, edit app)
  expect app.listing.selected == end
}

test "pages are the same if their keys come all at once, even before the first frame" (
  groups: [Suffixes; 3],
  columns: AnyColumns,
  rows: AnyRows,
  choices: Keys,
) {
  if groups.all(group => group.is_empty()) { return }
  keys = keys_from("JJKj", choices)
  var typed = App.new(three_groups(groups), usual_penalties), slow = ui.Session.new((columns, rows))
  var pasted = copy typed, quick = ui.Session.new((columns, rows))
  for key in keys.chars {
    _ = render(edit slow, edit typed)
    slow.send_keys("{key}")
  }

  quick.send_keys(keys)
  expect render(edit quick, edit pasted).runs() == render(edit slow, edit typed).runs()
}
