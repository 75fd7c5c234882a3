// The legend and the key hints, which lose whole items in a narrow window.
import extra/term_ui as ui
import extra/tui { Run }
import ./cell { Cell }
import ./looks { Palette }

// One entry of the legend or of the key hints. It's shown whole, or left out.
type Item = List<Run>

const item_margin = " "
const item_gap = "  "

// Shows the screen's last two rows.
pub fn show(legend: Legend, columns: Size) {
  show_row(legend.row)
  show_row(key_hints(columns))
}

fn show_row(runs: [Run]) {
  ui.styled_text([Run { text: item_margin }] + runs, wraps: false)
}

// `row` is what the legend's own row has room for. `overflow` is the items about the slack that it
// hasn't, which go beside the slack's caption. In the usual window, that's both of them.
pub data Legend { row: List<Run>, overflow: List<Run> }

pub fn Legend.of(palette: Palette, columns: Size) -> Legend {
  entries: [(Cell, Str)] = [
    (:paint(:sure(:a)), "A"),
    (:paint(:sure(:b)), "B"),
    (:paint(:switch), "switch"),
    (:paint(:toss_up(:a)), "toss-up"),
    (:error(:a, :sure(:b)), "error"),
    (:no_reading(:untested), "no reading"),
  ]
  items = entries.map(((cell, meaning)) => legend_item(looks.cell_look(cell, palette), meaning)) + [
    legend_item(looks.Look { glyph: "[]", style: looks.bracket }, "edge"),
    legend_item(looks.Look { glyph: "!", style: looks.bracket }, "misfit"),
  ]
  of_slack = [
    legend_item(looks.Look { glyph: "*", style: looks.bracket }, "retest"),
    legend_item(looks.Look { glyph: "\{}", style: looks.bracket }, "outer"),
  ]
  count = count_fitting(items + of_slack, columns)
  Legend {
    row: spaced((items + of_slack)[..count]),
    overflow: spaced(of_slack[max(count - items.size, 0)..]),
  }
}

fn legend_item(look: looks.Look, meaning: Str) -> Item {
  [Run { text: look.glyph, style: look.style }, Run { text: " {meaning}", style: looks.muted }]
}

fn key_hints(columns: Size) -> List<Run> {
  usual = [
    "←→ pan", "+- zoom", "↑↓ select", "c chromosome", "t trait", "[] edges", "oO slack", "n retest",
    "w sheet",
  ].map(hint)
  last_to_go = ["? help", "q quit"].map(hint)
  count = count_fitting(last_to_go + usual, columns)
  spaced(usual[..max(count - last_to_go.size, 0)] + last_to_go.first_items(count))
}

fn hint(text: Str) -> Item { [Run { text, style: looks.muted }] }

// Returns how many items, from the first on, `show_row` has room to show whole.
fn count_fitting(items: [Item], columns: Size) -> Size {
  var end = item_margin.size - item_gap.size
  for at, item in items {
    end += item_gap.size + item.sum(run => tui.display_width(run.text))
    if end > columns { return at }
  }

  items.size
}

fn spaced(items: [Item]) -> List<Run> { items.join([Run { text: item_gap }]) }
