// The dialog that lists the keys.
import extra/term_ui as ui
import ./looks

const keys: [(Str, Str)] = [
  ("← → h l", "pan by a marker; with Shift, by half a screen"),
  ("Home End ^ $", "go to either end of the chromosome"),
  ("+ - z", "zoom in or out; z goes to the readings, and back"),
  ("↑ ↓ k j g", "select a seedling; PgUp PgDn K J by a page, g by group"),
  ("c C b", "go to the next, the previous or the best chromosome"),
  ("t v", "group by the next trait, or by its next value"),
  ("r", "go to the region, or to the next one if several tie"),
  ("[ ]", "go through the seedlings that define an edge"),
  ("x", "go to the next reading that's judged an error"),
  ("m M", "set a marker aside (×) or take it back; M takes back all"),
  ("s S e E", "lower or raise the penalty for a switch or an error"),
  ("o O", "lower or raise the slack: how many more misfits to allow"),
  ("n", "select the next seedling to retest"),
  ("w", "write a sheet of those to retest, as a new retest-N.csv"),
]

const terms: [(Str, Str)] = [
  ("toss-up", "pale or underlined: the other ancestor costs the same"),
  ("misfit", "a seedling that has the wrong ancestor for its trait"),
  ("edge", "a seedling that fits the region, but not that bracket"),
  ("\{ }", "the outer brackets: around all that the slack allows"),
  ("*", "to retest, like edges and misfits: it could narrow \{ }"),
  ("╋", "one tied region ends here, and another begins"),
  (
    "? on fit track",
    "blind: fewer than half of the seedlings are sure here, so check for swapped markers",
  ),
]

// `children` handles the keys, since only those inside a dialog are heard.
pub fn show(children: fn()) {
  ui.dialog("help", "Keys (Esc closes this, q quits)", width: :fixed(76), () => {
    definitions(keys)
    definitions(terms)
    children()
  })
}

fn definitions(entries: [(Str, Str)]) {
  ui.column(() => {
    for (term, meaning) in entries {
      ui.row(gap: 1, () => {
        ui.label(term, style: looks.strong, width: :fixed(14))
        ui.text(meaning, width: :fill)
      })
    }
  })
}
