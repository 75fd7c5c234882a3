# Reviews

## 2027-01-07, of ea916c9
I found three small bugs, all in reading the table. None loses data or gives a wrong bar or region.

### What I tried
All of it was on the built program, in a terminal.
- 300 random crosses with 50 random keys each, including `m`, `M` and `w`. After every key I compared the screen, and any sheet, with a separate model that tries every painting. The paint, costs, regions, ties, marks, outer brackets and best chromosome always agreed.
- Tables with each separator, quotes, a byte-order mark, CR LF, odd positions, wide letters, escape codes and line breaks in names, one marker or no trait, and tables cut short or given twice.
- Sheets written twice, past links and a folder of the same name, and after the table was replaced or the folder removed. Pipes in and out, keys under the help, and windows from 1 by 1 to 500 by 200.
- Tables of 500 by 49,000 (also on one chromosome, and with 12,250 tied regions), 50,000 seedlings, 10,000 chromosomes and 20,000 traits. Each opened in about 2 s or less, and no key took over 1.5 s.

### Bugs
1. **A good table separated by `|` can be refused, and a bad one blamed on the wrong line.**
   - Input: `(echo ' '; tr , '|' < examples/small.csv)`, whose first line is one space. It should open, since NOTES.md says that spaces and rows of empty cells are ignored, and it does with the other three separators. It's refused with "line 3: expected a row of chromosomes, with its first cell empty", though line 3 is just that. `tr , '|' < examples/small.csv | sed 's/^S/Smith, /;4i\ '` is refused likewise, at line 2.
   - Input: `tr , '|' < examples/small.csv | sed 's/^S/Smith, /;4inote'`, which has a stray word on line 4. By rule 6 the message should name line 4, as it does with `;`. It says "line 2: expected a row of chromosomes, with its first cell empty", and line 2 has no mistake.
2. **A space beside a quoted cell is refused.** Input: examples/small.csv with `S1, "white"` or `S1,"white" ,` at the start of line 4. It should open, as `S1, white ,` and `S1,"white",` do, since NOTES.md says that spaces around a cell are ignored. It exits with 1, and "line 4: an unquoted cell contains a quote" or "line 4: there's text after a cell's closing quote".
3. **The first column's name can repeat.** Input: examples/small.csv with `seedling` changed to `fruit` or to `m1`. It should be refused at line 1, since NOTES.md says that names of columns can't repeat. It opens as usual. I saw no harm come of it.

### For the owner to decide
These follow README.md and NOTES.md, but could mislead a breeder. Unless another table is given, each starts from examples/small.csv, whose match is "0 misfits in 6, from m3 (20) to m6 (50)".
1. **A slip in a score moves a bracket, with no misfit to show it.** With S2 scored `White`, it's "0 misfits in 6, from m2 (10) to m4 (30)". With S7 scored `.`, `ND` or `unknown`, it's "0 misfits in 7, from m3 (20) to m5 (40)". The only sign is that a heading says "not white" in place of "red". Should the screen list the values in that group?
2. **Paint beyond a seedling's last reading counts as sure, so untested markers can rule out the gene.** Take markers at 0, 10 and so on, with S1 white BBBBBB, S2 red AAAAAA, S3 white AAAABB, S4 white BBAA-- and S5 red AABB--. No reading at m5 or m6 is against "white with B", yet it's "1 misfit in 5, from m1 (0) to m3 (20)". With those four cells filled in to fit, it's "0 misfits in 5, from m4 (30) to m6 (50)". Should such paint be able to make a misfit?
3. **A sheet forgets which markers were aside.** With m3 aside it's "from m2 (10) to m6 (50)". The sheet that `w` then writes opens as "from m3 (20) to m6 (50)", so the doubtful marker pulls the bracket in again, and whoever does the retests isn't told of it. Should the sheet say so?
4. **A swap of A and B can move the region with no `?`.** With m1 to m3 swapped, it's "1 misfit in 6, from m4 (30) to m7 (60)", since half of the seedlings stay sure in that gap.
5. **A trait scored `+` and `-` loses its `-` seedlings,** which are listed as not scored. It's "+ with B, 0 misfits in 3".
6. **A sheet can hold a formula.** A seedling named `=1+1` is written just so, and a spreadsheet may run it.
