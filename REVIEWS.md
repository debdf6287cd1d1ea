# Reviews

## 2027-01-07, at c394bc5

One bug was found, in reading the files. None was found in the prices, the causes, the two lists or whole kronor. Unless they say otherwise, the runs below use the files in example/, with `--length-error 1 --diameter-error 2`.

### Bug: two ditto marks hide a row that has a mistake in it

The row vanishes, and the rest is priced with no warning. With these prices:

```text
from_mm,kr_per_m3,note
180,900,oak
240,1400,"
300,SEK 2200,"
```

- **Right answer:** exit code 1 and no sheet, by rule 7 in NOTES.md: a mistake is pointed out, and never turned into a price. The file is refused without the ditto marks, and it's refused with them if the rate is `2200` or `2200 kr`.
- **What it did:** exit code 0, with the logs from 300 mm paid at 1400. The seller's price is 2448.86 and the buyer's 1773.34, where a rate of 2200 gives 3580.06 and 2421.34. An empty rate does the same.

A log is lost in the same way. Here L5 lacks a comma:

```text
id,length_cm,top_mm,butt_mm,defect_cm,defect_mm,note
L1,428,317,365,,,oak
L2,352,266,301,,,"
L5,402,412,468,,"
```

- **Right answer:** exit code 1, as it is without the ditto marks.
- **What it did:** exit code 0, and a sheet "for 2 logs" that leaves out L5, the most valuable one.

NOTES.md promises a refusal only if the hidden line has all its cells and two figures, which these don't. But rule 7 has no such exception. It takes a file that's typed by hand, since a spreadsheet would quote the ditto marks.

### For the owner to decide

1. **Should a row of totals be refused?** Add `Summa,2245,1801,2065,30,10,` to example/logs.csv. It's priced as a seventh log, 22 m long and 1.8 m thick, so the difference goes from 1158.72 to 33206.21 kr. This happens whenever the sums are at most 5000, which is up to about a dozen logs. No figure from 1 to 5000 is questioned, so a log whose diameters are typed in cm, such as `L5,402,41,47,,`, is also accepted, and counts as 0 kr.
2. **Should a file that may be cut short get a warning?** If the prices end in `300,22` with no line ending, in place of `300,2200`, the sheet says that the buyer's price is 156.78 kr *above* the seller's. A whole file may lack its last line ending too, so the program can't be sure. A cut before a row's last cell is refused.
3. **May causes leave their nearest krona when all nine would add up?** This is part of the open question in NOTES.md. Change L1's length in example/mill.csv to 300, and use `--seller-logs` and `--whole-kronor`. The lengths' +249.48 is shown as +250 and the bark's -469.42 as -470, though +249 and -469 add up too. That keeps the rules' causes the same as without the seller's list. It happened on 172 of 3000 random pairs of lists. On about one load in six, the difference isn't its nearest krona either: README.md's -1576.42 is shown as -1577.
4. **Should there be a warning when the two lists spell an id differently?** If a spreadsheet has turned 098 into 98 in one list, or one Windows-1252 letter in a note has turned Å1 into Ã…1, that log is shown twice, as missing from each list. The prices are right, but its two entries are never compared. Both rules were settled for a single list.
5. **Should an option that's given twice be refused?** With `--seller-logs a.csv --seller-logs b.csv`, only b.csv is read, and nothing says so.

One gap that's already settled is still there: `A,259,192,221,,` has a stake of 0.00, though 1 cm and 2 mm more together would make the buyer pay for it.

### What was tried

- The 15 given cases, which match byte for byte, and test/model.py on 1000 new seeds.
- `--whole-kronor` on 6000 more loads, each with one list and with two, in random orders. Half had rates that give many halves, ties and amounts under a krona. The tables added up, no figure in them was a krona off, and none was a signed zero.
- Files: one pasted twice, cut short, behind a link or a pipe, the same one as both lists, two lists in different encodings and separators, notes of several lines, and `--csv` fed back in. Also a closed output, a full disk and wrong command lines.
- Ids that look like numbers, dates, formulas or headings, or have control or wide characters. `--csv` puts no ' before `100 kr`, `5 AM` or `SANT`. What a spreadsheet makes of those wasn't tried.
- A million logs took 3 s, and 9 s with a second list. 100,000 logs with both errors at 5000 took 1.4 s.
