# Reviews

## 2027-01-07, of ea916c9
I found three small bugs, all in reading the table. None loses data or gives a wrong bar or region.

### What I tried
All of it was on the built program, in a terminal.
- 300 random crosses with 50 random keys each, including `m`, `M` and `w`. After every key I compared the screen, and any sheet, with a separate model that tries every painting. The paint, costs, regions, ties, marks, outer brackets and best chromosome always agreed.
- Tables with each separator, quotes, a byte-order mark, CR LF, odd positions, wide letters, escape codes and line breaks in names, one marker or no trait, and tables cut short or given twice.
- Sheets written twice, past links and a folder of the same name, and after the table was replaced or the folder removed. Pipes in and out, keys under the help, and windows from 1 by 1 to 500 by 200.
- Tables of 500 by 49,000 (also on one chromosome, and with 12,250 tied regions), 50,000 seedlings, 10,000 chromosomes and 20,000 traits. Each opened in about 2 s or less, and no key took over 1.5 s.

### Bugs
1. **A good table separated by `|` can be refused, and a bad one blamed on the wrong line.**
   - Input: `(echo ' '; tr , '|' < examples/small.csv)`, whose first line is one space. It should open, since NOTES.md says that spaces and rows of empty cells are ignored, and it does with the other three separators. It's refused with "line 3: expected a row of chromosomes, with its first cell empty", though line 3 is just that. `tr , '|' < examples/small.csv | sed 's/^S/Smith, /;4i\ '` is refused likewise, at line 2.
   - Input: `tr , '|' < examples/small.csv | sed 's/^S/Smith, /;4inote'`, which has a stray word on line 4. By rule 6 the message should name line 4, as it does with `;`. It says "line 2: expected a row of chromosomes, with its first cell empty", and line 2 has no mistake.
2. **A space beside a quoted cell is refused.** Input: examples/small.csv with `S1, "white"` or `S1,"white" ,` at the start of line 4. It should open, as `S1, white ,` and `S1,"white",` do, since NOTES.md says that spaces around a cell are ignored. It exits with 1, and "line 4: an unquoted cell contains a quote" or "line 4: there's text after a cell's closing quote".
3. **The first column's name can repeat.** Input: examples/small.csv with `seedling` changed to `fruit` or to `m1`. It should be refused at line 1, since NOTES.md says that names of columns can't repeat. It opens as usual. I saw no harm come of it.

### For the owner to decide
These follow README.md and NOTES.md, but could mislead a breeder. Unless another table is given, each starts from examples/small.csv, whose match is "0 misfits in 6, from m3 (20) to m6 (50)".
1. **A slip in a score moves a bracket, with no misfit to show it.** With S2 scored `White`, it's "0 misfits in 6, from m2 (10) to m4 (30)". With S7 scored `.`, `ND` or `unknown`, it's "0 misfits in 7, from m3 (20) to m5 (40)". The only sign is that a heading says "not white" in place of "red". Should the screen list the values in that group?
2. **Paint beyond a seedling's last reading counts as sure, so untested markers can rule out the gene.** Take markers at 0, 10 and so on, with S1 white BBBBBB, S2 red AAAAAA, S3 white AAAABB, S4 white BBAA-- and S5 red AABB--. No reading at m5 or m6 is against "white with B", yet it's "1 misfit in 5, from m1 (0) to m3 (20)". With those four cells filled in to fit, it's "0 misfits in 5, from m4 (30) to m6 (50)". Should such paint be able to make a misfit?
3. **A sheet forgets which markers were aside.** With m3 aside it's "from m2 (10) to m6 (50)". The sheet that `w` then writes opens as "from m3 (20) to m6 (50)", so the doubtful marker pulls the bracket in again, and whoever does the retests isn't told of it. Should the sheet say so?
4. **A swap of A and B can move the region with no `?`.** With m1 to m3 swapped, it's "1 misfit in 6, from m4 (30) to m7 (60)", since half of the seedlings stay sure in that gap.
5. **A trait scored `+` and `-` loses its `-` seedlings,** which are listed as not scored. It's "+ with B, 0 misfits in 3".
6. **A sheet can hold a formula.** A seedling named `=1+1` is written just so, and a spreadsheet may run it.

## 2027-01-07, of d5d61d2
I found two small bugs, both in listing the seedlings. Neither loses data or gives a wrong bar or region. The code hasn't changed since the review above, so its findings stand.

### What I tried
All of it was on the built program, in a terminal, and away from what the first review covered.
- Paging, panning, headings, long names and the help, in several sizes of window. 150 random tables, with 200 random keys and five resizes each, gave no panic.
- 25 runs of keys sent all at once, which gave the same screens as typing them. Function keys, a paste, the mouse, Ctrl-Z and `fg`, signals, twelve terminal settings, odd options, and `w` in oddly named folders.
- About 50 tables with a slip or an odd export, such as stray quotes, CR alone, UTF-16 and rows out of order.
- 300 flawless simulated crosses with a known gene, sheets opened again, and keys held down on a table of 500 by 49,000.

### Bugs
1. **Paging skips about half of the seedlings.** Input: the simulated cross at 80 by 24, and PgDn again and again. The help says that it goes "by a page", so each page should take up where the last left off. The white group shows 1-4, 7-10, 15-18, 23-26 and so on. From top to bottom, only 126 of the 240 seedlings ever appear, and 213 at 120 by 40.
2. **A long heading is cut with no sign, even inside its count.** Input, at 80 by 24: a trait named `Anthracnose crown rot response 2026 field trial`, with 120 seedlings scored `moderately resistant` and 120 `susceptible`, reading BBBB and AAAA. The first heading should end in "1-5 of 120", since NOTES.md wants a heading's words and numbers whole. It ends in "1-5 of 12". With a trait's name of 79 characters or more, all of the headings are alike, so nothing says which group is which.

### For the owner to decide
These don't break a written rule, but could mislead or hold up a breeder.
1. **At the usual penalties, a switch in a chromosome's first or last gap is always taken for an error.** That makes misfits of good seedlings, and can rule out the gene. With S1 white BAAABB, S2 white BBBBBB and S3 red AAAAAA, every reading at m1 fits, yet it's only "0 misfits in 3, from m4 (30) to m6 (50)". I simulated crosses of 200 seedlings on 80 cM, with no wrong reading or score. With 6 markers, 96 of 100 had misfits, and 5 had the gene outside the brackets. With 12 markers it was 86 and 1, and with 60 it was 21 and 0. The outer brackets always held the gene. Should README.md warn of this, or the penalties change?
2. **For that reason, a sheet that's opened again can contradict its own table.** In the simulated cross, `t` gives "0 misfits in 236, from m2.14 (19.3) to m2.15 (22.0)". The sheet that `w` then writes opens as "2 misfits in 9, from m2.14 (19.3) to m2.16 (22.5)". In README.md's sample sheet, both `edge` seedlings have an error in place of their switch. Should the sheet reach further than `{` and `}`?
3. **Two ditto marks make a seedling vanish.** In examples/small.csv, type `"` for the scores of S2 and S3. That's a valid quoted cell of two lines, so it opens with no warning. S3 is gone, S2 has S3's readings, and it's "0 misfits in 5, from m4 (30) to m7 (60)". Should a line break in a name or a score be refused?
4. **A chromosome on which every seedling is A can be the "best match".** Take 2 white and 6 red seedlings. On chromosome 1 both white and 3 red are BB, and the rest AA, as when white needs a second gene. On chromosome 2 all are AA. It opens on 2, with "white with B, 2 misfits in 8", though no seedling has B there. Should such a place count?
5. **Zoomed out, `m` on a `×` can set a second marker aside.** In the simulated cross at 80 columns, `m` → ← `m` gives "2 markers set aside". The cursor is back in the same column, but on m1.37 and not m1.36. The help says that the arrows "pan by a marker", but at that zoom → stops at only 47 of the 60. Should they stop at a marker that's aside?
6. **Names that begin alike can't be told apart.** Seedlings named `FL2026-cross12-001` and so on are all `FL2026-cross1…` beside their bars. Should the end of a name be kept?
7. **A held key can lock up a large table.** On 500 by 49,000, holding `S` for 2 s (60 presses) kept it busy for 40 s, with the screen rarely redrawn, and Ctrl-C waited its turn. Should Ctrl-C go first?
