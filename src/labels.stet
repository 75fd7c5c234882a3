// Shortens the groups' headings and the seedlings' names, keeping the parts that tell them apart.
import unicode
import extra/tui

// How much of a long name is kept, at either end.
const start_columns = 6
const end_columns = 7
pub const max_name_columns = start_columns + 1 + end_columns

// A heading keeps its count while that leaves room for this, so "not" is never cut for its sake.
const least_title = "… not scored"

pub fn seedling(name: Str) -> Text {
  if tui.display_width(name) <= max_name_columns { return name }
  start = tui.truncate(name, start_columns + 1)
  var end = ""

  // It's measured after the start, since a tab's width depends on where it is.
  for grapheme in reverse unicode.graphemes(name).list() {
    longer = "{grapheme}{end}"
    if tui.display_width(start + longer) > tui.display_width(start) + end_columns { break }
    end = longer
  }

  start + end
}

// Returns a heading's title, and its count unless that has to be left out. `trait_name` is empty if
// the table has no traits.
pub fn heading(trait_name: Str, group_name: Str, count: Str, columns: Size) -> (Text, Text?) {
  whole = if trait_name.is_empty() { copy group_name } else { "{trait_name} {group_name}" }
  beside_count = columns - tui.display_width(count)
  if beside_count >= min(tui.display_width(whole), tui.display_width(least_title)) {
    (title(trait_name, group_name, beside_count), count)
  } else {
    (title(trait_name, group_name, columns), none)
  }
}

// Every group has the same trait, so that's shortened first.
fn title(trait_name: Str, group_name: Str, columns: Size) -> Text {
  if trait_name.is_empty() { return tui.truncate(group_name, columns) }
  for trait_columns in reverse 1..columns {
    shortened = "{tui.truncate(trait_name, trait_columns)} {group_name}"
    if tui.display_width(shortened) <= columns { return shortened }
  }

  tui.truncate("{tui.truncate(trait_name, 1)} {group_name}", columns)
}

test seedling {
  "FL2026-cross12"            => "FL2026-cross12"
  "FL2026-cross123"           => "FL2026…ross123"
  "FL2026-cross12\t01"        => "FL2026…\t01"
  "FL2026-cross\u{7}1\u{7}23" => "FL2026…ss\u{7}1\u{7}23"
}

test heading {
  "fruit", "not scored", "  1-1 of 1", 26 => ("fruit not scored", some("  1-1 of 1"))
  "fruit", "not scored", "  1-1 of 1", 22 => ("… not scored", some("  1-1 of 1"))
  "fruit", "not scored", "  1-1 of 1", 21 => ("fruit not scored", none)
  "fruit", "pale\tred", "  1-1 of 1", 22  => ("f… pale\tred", some("  1-1 of 1"))
  "", "all seedlings", "  1-1 of 1", 7    => ("all se…", none)
}
