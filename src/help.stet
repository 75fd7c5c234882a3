// The dialog that lists the keys.
import extra/term_ui as ui
import ./looks

const keys: [(Str, Str)] = [
  ("← → h l", "pan by a marker; with Shift, by half a screen"),
  ("Home End ^ $", "go to either end of the chromosome"),
  ("+ -", "zoom in or out"),
  ("z", "zoom to the readings, or back to the whole chromosome"),
  ("↑ ↓ k j", "select a seedling"),
  ("PgUp PgDn K J", "the same, by a page"),
  ("g", "go to the next group"),
  ("c C", "go to the next or the previous chromosome"),
  ("t v", "group by the next trait, or by its next value"),
  ("b", "go to the chromosome that matches best"),
  ("r", "go to the region, or to the next one if several tie"),
  ("[ ]", "go through the seedlings that define an edge"),
  ("x", "go to the next reading that's judged an error"),
  ("s S e E", "lower or raise the penalty for a switch or an error"),
  ("q", "quit"),
]

const terms: [(Str, Str)] = [
  ("toss-up", "pale or underlined: the other ancestor costs the same"),
  ("misfit", "a seedling that has the wrong ancestor for its trait"),
  ("edge", "a seedling that fits the region, but not that bracket"),
  ("╋", "one tied region ends here, and another begins"),
  (
    "? on fit track",
    "blind: fewer than half of the seedlings are sure here, so check for swapped markers",
  ),
]

// `children` handles the keys, since only those inside a dialog are heard.
pub fn show(children: fn()) {
  ui.dialog("help", "Keys (Esc closes this)", width: :fixed(74), gap: 1, () => {
    definitions(keys)
    definitions(terms)
    children()
  })
}

fn definitions(entries: [(Str, Str)]) {
  ui.column(() => {
    for (term, meaning) in entries {
      ui.row(gap: 1, () => {
        ui.label(term, style: looks.strong, width: :fixed(14))
        ui.text(meaning, width: :fill)
      })
    }
  })
}
