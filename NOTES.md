# Notes

## Open questions about the spec
None.

## Rules that must always hold
1. No other way to paint a seedling costs less than its bar, under the penalties that I gave.
2. A switch is never drawn more exactly than my readings place it: the whole gap between the informative markers on either side is uncertain.
3. At close zoom I can see every reading exactly as I recorded it, including those judged to be errors.
4. Every region has a place where at least half of the counted seedlings are sure, and no such place outside the regions matches as well. Where every place is like that, the regions are exactly the stretches with the fewest misfits, each as long as it can be.
5. The seedlings named at a bracket are exactly those that rule out the marker at that edge but not the stretch just inside it.
6. Every seedling's line in my table becomes one seedling, with that line's readings. A table that can't be read as it stands is refused with the place of the mistake, and is never guessed at.
7. A seedling whose score is missing never counts for or against a region.
8. The outer brackets hold every region, and every place that isn't blind and is within the slack of the fewest misfits. More slack never narrows them.
9. The sheet has exactly the seedlings that the screen counts to retest, with my readings and never the painted ones.
10. No file that already exists is ever changed.
11. The paint, the costs, the brackets and the seedlings to retest are those of a table in which the markers that are aside now have empty cells, whatever was aside before.
12. A convincing chromosome is never passed over for one that isn't.
13. Paging from either end shows every seedling, in any window that has room for a bar.

## Other rules
### The table
- The separator is the one that best fits the three rows of headings, whatever the seedlings' rows hold.
- Markers are sorted by position, and keep the table's order at the same position. A position is a number from 0 up, with a decimal point and not a comma.
- Spaces around a cell's text are ignored, including no-break ones, unless they're outside its quotes.
- A row that holds nothing but spaces and line breaks is ignored, except in place of the row of chromosomes or of positions, where it's a mistake on that line. Among the seedlings, one that has the separator in quotes, as ditto marks between tabs do, isn't ignored.
- A line break in a seedling's cell is an LF or a CR, even at either end of the cell, and is refused at the line where that row begins.
- Names of seedlings can't repeat. Nor can those of traits and markers, but the first column may share its name with another.

### The bars
- The distance between markers doesn't change what a switch costs.
- Of equally cheap paintings, the bar shows the one that starts with A if it can, and puts off each switch for longest.
- The paint of a seedling's first and last readings runs on to the chromosome's ends. One with no reading there isn't painted. A missing reading is drawn as `·`, or as `░` inside a switch's gap.
- The zoom is close once there are four columns for each marker. Each marker then gets two columns of extra room, so the ruler isn't exactly to scale. Further out, a column that holds any part of a switch's gap is drawn as a switch, and errors aren't marked.

### The regions
- Seedlings are split into those with one value of the trait, those with any other, and the unscored. The first value is the first in the table.
- The caption counts the fewest misfits at any place that isn't blind. A region may run over a blind gap that has no more than that. The misfits on its two sides may be different seedlings, so more can be marked `!` than the caption counts.
- If every place is blind, the caption says that too few seedlings are sure, and the fit track is still drawn.
- A group with nobody counted doesn't keep a chromosome from being convincing. The place where its fits less misfits are counted may be blind, and needn't be the one that makes it convincing.
- Regions that tie are all bracketed, with `╋` where one ends in the column where another begins. Edges and misfits are then marked only beside the bars, for the chosen region, and those of the others are marked `*`. An arrow points to the chosen region if it's out of view.
- A chromosome has one pair of outer brackets, even if places between them match badly. With no region it has none, and no seedling to retest.
- If a region's two markers share a column, its brackets are drawn a column wider, and the outer ones move out with them.

### The keys
- In each group, the edges come first, then the misfits, then those marked `*`, and then the rest. Within each of those, they go by how near the region they switch.
- A page is what the selected seedling's group has in view. PgDn selects the seedling just below it and shows that at the top, and PgUp the one just above, at the bottom. So pages overlap only at either end of a group, and run on from one group into the next. ↑ and ↓ then keep the selection on that row, until a key that jumps to a seedling puts it back in the middle.
- Changing the slack, setting a marker aside and taking it back don't move the open chromosome, the cursor, the zoom or the selection. Only `m` and `M` take a marker back.
- The ruler has `×` in any column that holds a marker that's aside, unless the cursor is in that column. The top line counts those on every chromosome.
- If I went to a region with `r`, then in a tie after `m` or `M` the chosen one is the first that overlaps it and has its ancestor. Otherwise it's the first of all. So taking a marker back brings my choice back too.
- The sheet has the chosen trait, and its seedlings are in the table's order. Its cells are as the table has them, less the spaces around them, and anything missing is `-`. The reasons are under `why`, or `why2` and so on if another of its columns has that name.
- What `w` did is shown in place of the selected bar's cost and the penalties, until the next key.
- It exits with 0 after `q`, 1 for a table or a terminal that it can't use, 2 for a wrong option and 130 after Ctrl-C.

### Fitting the window
- A long name is shortened only beside its bar. It's whole below when it's selected, and on the sheet.
- A group's heading is drawn over the copy of the brackets on its own row. If it's too long, it shortens the trait's name, down to a bare `…`, and only then the value. From 60 columns up it keeps its count, its "not" and its "not scored" whole. The count is left out, whole, only where the words would otherwise be cut to under 12 columns.
- The slack's caption keeps to one row. If it's too long, it leaves out the positions, or else the markers' names, or else both. If the selected bar would be left with no row, that caption is left out, and then so are the outer brackets.
- The other captions wrap, and are cut short only if the window has too few rows for that.
- In a narrow window, the legend and the key hints leave out whole items from the right, and never cut one. "q quit" and then "? help" are the last to go. If the legend has no room for `*` or `{}`, they're explained beside the slack's caption, where they fit.
