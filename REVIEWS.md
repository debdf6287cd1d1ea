# Reviews

## 2027-01-07, at c394bc5

One bug was found, in reading the files. None was found in the prices, the causes, the two lists or whole kronor. Unless they say otherwise, the runs below use the files in example/, with `--length-error 1 --diameter-error 2`.

### Bug: two ditto marks hide a row that has a mistake in it

The row vanishes, and the rest is priced with no warning. With these prices:

```text
from_mm,kr_per_m3,note
180,900,oak
240,1400,"
300,SEK 2200,"
```

- **Right answer:** exit code 1 and no sheet, by rule 7 in NOTES.md: a mistake is pointed out, and never turned into a price. The file is refused without the ditto marks, and it's refused with them if the rate is `2200` or `2200 kr`.
- **What it did:** exit code 0, with the logs from 300 mm paid at 1400. The seller's price is 2448.86 and the buyer's 1773.34, where a rate of 2200 gives 3580.06 and 2421.34. An empty rate does the same.

A log is lost in the same way. Here L5 lacks a comma:

```text
id,length_cm,top_mm,butt_mm,defect_cm,defect_mm,note
L1,428,317,365,,,oak
L2,352,266,301,,,"
L5,402,412,468,,"
```

- **Right answer:** exit code 1, as it is without the ditto marks.
- **What it did:** exit code 0, and a sheet "for 2 logs" that leaves out L5, the most valuable one.

NOTES.md promises a refusal only if the hidden line has all its cells and two figures, which these don't. But rule 7 has no such exception. It takes a file that's typed by hand, since a spreadsheet would quote the ditto marks.

### For the owner to decide

1. **Should a row of totals be refused?** Add `Summa,2245,1801,2065,30,10,` to example/logs.csv. It's priced as a seventh log, 22 m long and 1.8 m thick, so the difference goes from 1158.72 to 33206.21 kr. This happens whenever the sums are at most 5000, which is up to about a dozen logs. No figure from 1 to 5000 is questioned, so a log whose diameters are typed in cm, such as `L5,402,41,47,,`, is also accepted, and counts as 0 kr.
2. **Should a file that may be cut short get a warning?** If the prices end in `300,22` with no line ending, in place of `300,2200`, the sheet says that the buyer's price is 156.78 kr *above* the seller's. A whole file may lack its last line ending too, so the program can't be sure. A cut before a row's last cell is refused.
3. **May causes leave their nearest krona when all nine would add up?** This is part of the open question in NOTES.md. Change L1's length in example/mill.csv to 300, and use `--seller-logs` and `--whole-kronor`. The lengths' +249.48 is shown as +250 and the bark's -469.42 as -470, though +249 and -469 add up too. That keeps the rules' causes the same as without the seller's list. It happened on 172 of 3000 random pairs of lists. On about one load in six, the difference isn't its nearest krona either: README.md's -1576.42 is shown as -1577.
4. **Should there be a warning when the two lists spell an id differently?** If a spreadsheet has turned 098 into 98 in one list, or one Windows-1252 letter in a note has turned Å1 into Ã…1, that log is shown twice, as missing from each list. The prices are right, but its two entries are never compared. Both rules were settled for a single list.
5. **Should an option that's given twice be refused?** With `--seller-logs a.csv --seller-logs b.csv`, only b.csv is read, and nothing says so.

One gap that's already settled is still there: `A,259,192,221,,` has a stake of 0.00, though 1 cm and 2 mm more together would make the buyer pay for it.

### What was tried

- The 15 given cases, which match byte for byte, and test/model.py on 1000 new seeds.
- `--whole-kronor` on 6000 more loads, each with one list and with two, in random orders. Half had rates that give many halves, ties and amounts under a krona. The tables added up, no figure in them was a krona off, and none was a signed zero.
- Files: one pasted twice, cut short, behind a link or a pipe, the same one as both lists, two lists in different encodings and separators, notes of several lines, and `--csv` fed back in. Also a closed output, a full disk and wrong command lines.
- Ids that look like numbers, dates, formulas or headings, or have control or wide characters. `--csv` puts no ' before `100 kr`, `5 AM` or `SANT`. What a spreadsheet makes of those wasn't tried.
- A million logs took 3 s, and 9 s with a second list. 100,000 logs with both errors at 5000 took 1.4 s.

## 2027-01-07, second review, at fbff6b9

The code is as it was for the review above, whose bug is still there. This one looked elsewhere, and found two more ways in which ditto marks (") get a file misread. Both take a file that's typed by hand, and a cure for the bug above may well miss them. Nothing was found in the prices, the causes, the two lists or whole kronor. The runs use the files in example/, with `--length-error 1 --diameter-error 2`.

### Bug 1: ditto marks for a rate turn a diameter into the rate

It takes a price list with tabs, shown here as →, in which two rows say "the same as above":

```text
from_mm→kr_per_m3
180→900
240→1400
300→"
400→"
```

- **Right answer:** exit code 1 and no sheet, by rule 7 in NOTES.md. The same list is refused with commas, semicolons or bars, and so is one with a single ditto mark.
- **What it did:** exit code 0, with every class from 300 mm paid at **400 kr/m³**, which is the next row's diameter. The buyer's price is 71.52 kr below the seller's, where the intended rate of 1400 gives 675.52. CRLF line endings, or a note column that's empty on those rows, do the same.

Unlike in the bug above, the marks are in a column that's read, and the rows have no other mistake. README.md's warning doesn't cover it.

### Bug 2: ditto marks hide a correct row after a lone carriage return

This one is unlikely, since it takes mixed line endings. L2's line ends in a CR alone, shown as ␍, and the others in LF:

```text
id,length_cm,top_mm,butt_mm,defect_cm,defect_mm,note
L1,428,317,365,,,oak
L2,352,266,301,,,"␍L5,402,412,468,,,"
```

- **Right answer:** exit code 1, by rule 7. The file is refused with words in place of the ditto marks, and with an LF in place of the CR.
- **What it did:** exit code 0, and a sheet "for 2 logs" that leaves out L5.

### For the owner to decide

The five questions above are still open. These are new:

6. **Should the sheet show the price list that it used?** It shows the rules but no rate, so only `--csv` gives away bug 1, the first review's lost price, or the next two cases.
7. **Should a price that no class is paid at get a warning?** With `30,2200` typed for `300,2200`, that row is never used, and the seller's price goes from 3580.06 to 2448.86. A shared list may fairly have such rows, so the program can't be sure.
8. **Should a note that's only digits get a warning?** Under the header `from_mm,kr_per_m3,note`, the row `300,2,200` has a rate of 2 and a note of 200. The sheet then says that the buyer's price is 168.87 kr *above* the seller's. It's valid CSV, and it's refused if there's no note column.
9. **Should a no-break space separate class limits?** `180 190` with one is refused, by a message that looks wrong: each limit "must be a whole number from 0 to 5000, but is "180 190"". Such a space is accepted around a figure and inside an id. A Swedish spreadsheet may put one there, if it takes the cell for the number 180,190, but none was at hand to try.

Also, `--help` into a full disk exits with 101, where README.md says 3 for output that can't be written. That harms nobody.

### What was tried

- Ditto marks in every pair of cells below the headers of the logs and the rules, and in every one to four cells of the prices, under all four separators and in several orders of columns. Of those 37,284 files, 35 were accepted, and all of them were price lists with tabs.
- 20,000 files with up to three random changes each. None crashed, and each refusal was one line, with exit code 1 and no sheet.
- The messages for UTF-16, a title row, `sep=,`, a stray Ctrl-Z, NULs, escape codes and a binary file, and a line number after blank lines and a note of several lines. Also odd numbers and values on the command line, a file name that isn't UTF-8, and 200 runs on a file that kept being replaced.
- `--csv` for two lists under each separator but the comma, the largest and smallest logs at the highest rate, 100% bark, a price that starts inside a class, and equal classes that are written differently.
- Large shapes: 5001 class limits and prices for 100,000 logs took 2.8 s. 16,384 columns, a million empty rows and an 8 MB note each took under a second. `--csv` for two lists of a million logs took 5 s and 0.9 GB.

Opening `--csv` in a real spreadsheet still hasn't been tried.
