# Notes

## Open questions about the spec
None.

## Rules that must always hold
1. No other way to paint a seedling costs less than its bar, under the penalties that I gave.
2. A switch is never drawn more exactly than my readings place it: the whole gap between the informative markers on either side is uncertain.
3. At close zoom I can see every reading exactly as I recorded it, including those judged to be errors.
4. Every region has a place where at least half of the counted seedlings are sure, and no such place outside the regions matches as well. Where every place is like that, the regions are exactly the stretches with the fewest misfits, each as long as it can be.
5. The seedlings named at a bracket are exactly those that rule out the marker at that edge but not the stretch just inside it.
6. Every seedling's line in my table becomes one seedling, with that line's readings. A table that can't be read as it stands is refused with the place of the mistake, and is never guessed at.
7. A seedling whose score is missing never counts for or against a region.
8. The outer brackets hold every region, and every place that isn't blind and is within the slack of the fewest misfits. More slack never narrows them.
9. The sheet has exactly the seedlings that the screen counts to retest, with my readings and never the painted ones.
10. No file that already exists is ever changed.
11. The paint, the costs, the brackets and the seedlings to retest are those of a table in which the markers that are aside now have empty cells, whatever was aside before.
12. A convincing chromosome is never passed over for one that isn't.
13. Paging from either end shows every seedling, in any window that has room for a bar.

## Other rules
- The table has the layout of R/qtl, and a reading is A, B or missing. A heterozygous reading (H) is refused, since it names no single ancestor.
- The separator is the one that best fits the three rows of headings, whatever the seedlings' rows hold.
- A penalty is a whole number from 1 to 1,000. The distance between markers doesn't change what a switch costs.
- Of equally cheap paintings, the bar shows the one that starts with A if it can, and puts off each switch for longest. It's shaded as a toss-up wherever another differs. A toss-up is never a misfit, so that an arbitrary choice can't narrow the brackets.
- Beyond a seedling's first and last readings, the nearest reading's paint runs on to the end, since a switch there would only add cost.
- Markers are sorted by position, and keep the table's order at the same position. A position is a number from 0 up, with a decimal point and not a comma.
- Spaces around a cell's text are ignored, including no-break ones, but a space outside a cell's quotes is refused. Rows of empty cells are ignored, except where the row of chromosomes or of positions should be, which is a mistake on that line. Names of seedlings can't repeat. Nor can those of traits and markers, but the first column may share its name with another. Scores are compared exactly, so "White" isn't "white", and "none" is a value.
- A line break in a seedling's cell is an LF or a CR, even at either end of the cell. A row that holds nothing but spaces and line breaks isn't a seedling's, and is ignored, unless it has the separator in quotes, as ditto marks between tabs do.
- The spellings of a missing cell may mix their cases, so `Na` is missing too.
- However a missing reading is written, it's drawn as `·`, or as `░` inside a switch's gap.
- A seedling with no reading on a chromosome isn't painted there, and isn't counted. Nor is an unscored one counted.
- Seedlings are split into those with one value of the trait, those with any other, and the unscored. The first value is the first in the table.
- In each group, the seedlings at the edges come first, then the misfits, then those marked `*`, and then the rest. Within each of those, they go by how near the region they switch.
- A page is what the selected seedling's group has in view. PgDn selects the seedling just below it and shows that at the top, and PgUp the one just above, at the bottom. So pages overlap only at either end of a group, and run on from one group into the next. ↑ and ↓ then keep the selection on that row, until a key that jumps to a seedling puts it back in the middle.
- A place is a marker, or the gap between two. It's blind if fewer than half of the seedlings counted on that chromosome are surely A or B there. Exactly half isn't blind. Swapped markers are never guessed at or repaired.
- The best match on a chromosome is the fewest misfits at any place that isn't blind, and that's the number in the caption. It's a count, and not a test of significance.
- A region is a stretch, as long as it can be, with at most that many misfits for one ancestor at every place, and at least one place that isn't blind. The misfits on the two sides of a blind gap may be different seedlings, so more can be marked `!` than the caption counts.
- If every place is blind, there's no region, the caption says that too few seedlings are sure, and that chromosome is never the best. Its fit track is still drawn.
- Of two chromosomes that are both convincing, or both not, the better is the one whose region has the most seedlings that surely fit, less its misfits, at any one place, which may be blind. That needn't be the place that makes it convincing. The program goes to the best at the start, and when the trait or its value changes.
- Regions that tie are all bracketed. Where one ends in the column where another begins, `╋` stands for both brackets. An arrow points to the chosen region if it's out of view. In a tie, the edge seedlings are marked only beside the bars, for one region at a time.
- The slack is a whole number from 0 to 1,000. Changing it changes no bar, region, edge or best chromosome, and leaves the view and the selection where they are.
- The outer brackets stand at the leftmost and rightmost markers that would bracket a region, for either ancestor, if the fewest misfits plus the slack were allowed. A chromosome has one pair, or none if it has no region.
- The outer brackets have a row of their own, and their caption has the next. Where a region's brackets are drawn a column wider, so are they. If the selected bar would be left with no row, the caption is left out, and then they are.
- A seedling is to retest for the first of these that applies: it's an `edge` of any of the chromosome's regions, it's a `misfit` in any, or its bar isn't surely one ancestor from `{` to `}`, which is `unscored` or `uncertain`. One with no reading on the chromosome never is, and nor is any where there's no region.
- In a tie, an edge or a misfit of another region than the chosen one is marked `*`.
- The sheet is the first of retest-1.csv, retest-2.csv and so on that nothing in the current folder is named. Its cells are as the table has them, less the spaces around them, so nothing is added to one that a spreadsheet would take for a formula.
- What `w` did is shown in place of the selected bar's cost and the penalties, until the next key.
- The slack's caption keeps to one row. If it's too long, it leaves out the positions, or else the markers' names, or else both.
- `m` sets aside the marker at the cursor or takes it back, and `M` takes back all of them, on every chromosome. Neither moves the open chromosome, the cursor, the zoom or the selection, and no other key takes a marker back.
- A marker that's aside isn't informative, and has no errors. But by rules 3 and 9 its readings are still shown, dimmed, at close zoom, and are on the sheet, which doesn't say that it was aside.
- The ruler has `×` in any column that holds a marker that's aside, unless the cursor is in that column. The top line counts those on every chromosome.
- If I went to a region with `r`, then in a tie after `m` or `M` the chosen one is the first that overlaps it and has its ancestor. Otherwise it's the first of all. So taking a marker back brings my choice back too.
- A group's heading is drawn over the copy of the brackets on its own row, so that its words and numbers stay whole. The row of brackets above is never covered.
- The zoom is close once there are four columns for each marker. Each marker then gets two columns of extra room, so the ruler isn't exactly to scale.
- Further out, a column that holds any part of a switch's gap is drawn as uncertain, and errors aren't marked.
- A heading that's too long shortens the trait's name, down to a bare `…`, and only then the value. From 60 columns up it keeps its count, its "not" and its "not scored" whole. The count is left out, whole, only where the words would otherwise be cut to under 12 columns.
- Captions other than the slack's wrap, and are cut short only if the window has too few rows for that.
- In a narrow window, the legend and the key hints leave out whole items from the right, and never cut one. "q quit" and then "? help" are the last to go. If the legend has no room for `*` or `{}`, they're explained beside the slack's caption, where they fit.
- Nothing is saved but the sheets. It exits with 0 after `q`, 1 for a table or a terminal that it can't use, 2 for a wrong option and 130 after Ctrl-C.
