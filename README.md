# Log Volume Dispute Sheet

`logdispute` is a command for a furniture maker's timber buyers. They often get a smaller volume than the sawmill does for the same logs, because the buyer and the seller measure by different rules. It prices the logs both ways, says how much of the difference comes from each rule, and lists the logs that are worth remeasuring.

It uses four terms throughout:

- A log's **class** is the range of diameters, such as 280-299 mm, that its small end falls in once bark and defects are taken off. The class decides the price per m³.
- Its **payable length** is the length that's paid for. Defects and an allowance for sawing, the trim, are taken off, and the rest is rounded down.
- A **cause** is one rule's part of the difference. The program starts from the seller's rules and swaps in the buyer's, one at a time. What each swap changes is that rule's cause.
- A log's **stake** is the money that hangs on remeasuring it. The program finds the nearest readings, within the measuring error, that would alter its class or payable length. The stake is the largest change in price among those.

## Running it

Run this in the project's folder. It reads a list of logs, both parties' rules and a price list, and takes it that a length may be off by 1 cm and a diameter by 2 mm.

    stet build
    tmp/main example/logs.csv --rules example/rules.csv --prices example/prices.csv \
      --length-error 1 --diameter-error 2

```text
Log volume dispute sheet for 6 logs

Rule              Seller                       Buyer
Bark deduction    4 mm + 3%                    6 mm + 4%
Diameter classes  180 190 ... mm, middle paid  180 200 ... mm, bottom paid
Length rounding   250 260 ... cm, 5 cm trim    250 280 ... cm, 10 cm trim
Shape             cone                         cylinder

Swapping in the buyer's rules, one at a time       m³        kr
By the seller's rules                          1.8259   3580.06
  Bark deduction                              -0.1482   -469.42
  Diameter classes                            -0.0512    -87.83
  Length rounding                             -0.0498    -87.10
  Shape                                       -0.2786   -514.37
By the buyer's rules                           1.2981   2421.34
Difference                                    -0.5278  -1158.72

The buyer's price is 1158.72 kr below the seller's.

Worth remeasuring, given a measuring error of ±1 cm and ±2 mm: 3 of 6, largest stake first
Log  Measured    If it were  Party   Would change                   kr
L1   top 317 mm  319 mm      buyer   class 280-299 to 300-319  +277.12
L6   top 192 mm  194 mm      buyer   class none to 180-199      +57.24
L4   top 243 mm  241 mm      seller  class 220-229 to 210-219    -4.86
```

The last table has each log whose class or payable length could change, for either party, if its length or its top diameter were off by no more than the measuring error. If L1's top were 2 mm thicker, the buyer would pay 277.12 kr more for it.

- `--length-error` and `--diameter-error` are required. They say how far off a measurement may be, either way, in whole cm and mm.
- `--csv` prints each log's classes, lengths, volumes, prices and causes for a spreadsheet, in place of the sheet.
- `--order shape,length,classes,bark` swaps the rules in another order than the usual `bark,classes,length,shape`. Rules act on each other, so that moves money between the causes, but leaves their sum alone.
- `--seller-logs` and `--whole-kronor` have their own sections below.

An option that takes a value may be given only once, even with the same value. Repeating `--csv` or `--whole-kronor` is harmless.

The program exits with 1 for a mistake in a file, and then reports the first mistake and prices nothing. It exits with 2 for a wrong command line, and with 3 if the sheet or the output of `--csv` can't be written. That code isn't used for `--help`. A closed pipe, as with `| head`, ends it quietly with 141.

## The three files

Each file is CSV with a row of headings, and the ones in example/ are a good start. Its cells may be separated by commas, semicolons, tabs or bars (`|`), and its numbers may have decimal points or decimal commas. A file that isn't UTF-8 is read as Windows-1252, which is what a Swedish Excel saves. Columns that aren't named here are ignored.

### Logs

```text
id,length_cm,top_mm,butt_mm,defect_cm,defect_mm,note
L1,428,317,365,,,
L2,352,266,301,,,
L3,471,371,440,30,,rot in the butt
L4,310,243,270,,10,sweep
L5,402,412,468,,,
L6,282,192,221,,,
```

Each log has an `id` of its own, a `length_cm`, and the diameters over bark at its small and large ends, `top_mm` and `butt_mm`. Those three are whole numbers from 1 to 5000. The columns `defect_cm` and `defect_mm` say what defects take off the length and the diameter, and their cells may be empty.

A row of totals is refused. In a list of three or more rows, that's a row whose length, top and butt each equal the sum of all the other rows', whatever its id, place and defects. Any other mistake in that list is reported first, such as a sum above 5000.

### Rules

```text
rule,seller,buyer
bark_mm,4,6
bark_percent,3,4
class_limits_mm,180 190,180 200
paid_diameter,middle,bottom
length_shortest_cm,250,250
length_step_cm,10,30
length_trim_cm,5,10
shape,cone,cylinder
```

The rules have a column for each party, and must have all of these rows:

| Row | Meaning |
|-|-|
| `bark_mm`, `bark_percent` | Bark takes this many mm off each end's diameter, plus this share of the diameter over bark. |
| `class_limits_mm` | Where each class starts. The last width repeats, so `180 200` means 20 mm classes from 180 mm. The top, less bark and defects, decides the class. A thinner log isn't paid for. |
| `paid_diameter` | The top is paid at its class's `bottom` or `middle`, or as `measured` less bark and defects. |
| `length_shortest_cm`, `length_step_cm`, `length_trim_cm` | The length, less defects and trim, is rounded down to the shortest length or a whole number of steps above it. A shorter log isn't paid for. |
| `shape` | A `cylinder` has the paid top diameter. A `cone` tapers to it from the butt, less bark and defects. Both have the payable length. |

### Prices

```text
from_mm,kr_per_m3
180,900
240,1400
300,2200
400,3100
```

Both parties use the same price list, which gives the `kr_per_m3` from each diameter `from_mm` upward. A class is paid at the rate for its bottom, and every class needs one. A rate is at most 1,000,000 kr. Rates and bark have at most two decimals, so that 1.500 is never taken for 1.5.

Each log's volume is rounded to 0.0001 m³, and that times the rate is rounded to the öre, with halves going up.

### Quotes

No cell may hold both a line break (LF or CR) and its file's separator, since two stray quotes, such as ditto marks ("), make one such cell of all that's between them. That goes for every file, and for the header and ignored columns too. The file is refused at the line where that row starts.

This refuses some honest notes, so put those on one line or take the separator out of them. A note of several lines without the separator is read, and so is a quoted note of one line with it.

## The seller's own list

If the sawmill invoices from its own measurements, add `--seller-logs example/mill.csv` to the command. That file has the same form as the first list of logs, which is then the buyer's. Logs are matched by id, and lists with no id in common are refused. The middle of the sheet becomes:

```text
Swapping in the buyer's list and rules, one at a time       m³        kr
By the seller's list and rules                          2.0625   3997.76
  Logs only the seller lists                           -0.2620   -366.80
  Logs only the buyer lists                            +0.0830    +74.70
  Measured lengths                                     -0.0087    -19.14
  Measured diameters                                   -0.0132    -27.92
  Defects                                              -0.0357    -78.54
  Bark deduction                                       -0.1482   -469.42
  Diameter classes                                     -0.0512    -87.83
  Length rounding                                      -0.0498    -87.10
  Shape                                                -0.2786   -514.37
By the buyer's list and rules                           1.2981   2421.34
Difference                                             -0.7644  -1576.42

The buyer's price is 1576.42 kr below the seller's.

Where the lists disagree beyond the measuring error: 4 of 7, largest amount first
Log  Figure     Seller  Buyer       kr
L7   listed        yes     no  -366.80
L3   defect_cm       0     30   -78.54
L6   listed         no    yes   +74.70
L1   length_cm     436    428   -45.10
     top_mm        325    317
```

- The buyer's list is swapped in first, under the seller's rules, in five steps that are each a cause. `--order` names only the four rules, whose causes are the same as without the seller's list.
- A log is shown as a disagreement if a list lacks it, if a defect differs, or if a length or a diameter differs by more than twice its measuring error, since both parties may be off. Its amount is its share of the five causes. Smaller differences count in the causes too, so these amounts needn't add up to them.
- For remeasuring, each party's readings start from its own figures.
- `--csv` has a row for each log of either list, and five more causes. A party's columns are empty for a log that it doesn't list.

## Whole kronor

`--whole-kronor` prints the sheet's money without öre, and changes nothing in `--csv`. The first example's table becomes:

```text
Swapping in the buyer's rules, one at a time       m³     kr
By the seller's rules                          1.8259   3580
  Bark deduction                              -0.1482   -470
  Diameter classes                            -0.0512    -88
  Length rounding                             -0.0498    -87
  Shape                                       -0.2786   -514
By the buyer's rules                           1.2981   2421
Difference                                    -0.5278  -1159

The buyer's price is 1159 kr below the seller's.
```

- The two prices, and the amounts in the disagreements and the remeasuring list, go to the nearest krona, with halves away from zero. Logs are still priced to the öre, and sorted by their exact amounts.
- The table still adds up, so the difference is that of the two printed prices. If that's 0 though the exact prices differ, the sheet says that they differ by less than 1 kr.
- The causes go to the nearest krona too, unless they then wouldn't add up. Above, they would come to -1158, so the bark's -469.42, which is closest to a half, is shown as -470. No amount is a krona or more from the exact one.
- The four rules' causes are rounded in the same way with `--seller-logs` as without it, and the lists' five make up the rest. So causes may move even if all nine would add up at their nearest kronor.

## Limits

Some mistakes aren't noticed, so look out for them yourself:

- Diameters that are typed in cm are taken for mm. Such a log is usually too thin for every class, and counts as 0 kr.
- A price list that's cut short in its last cell is read as it stands, so a rate of 2200 can become 22.
- Subtotals and averages are priced as logs. So is a total that's off by one, or that has only one log to add up.
- Stray quotes that have no separator between them aren't recognised.
- A file that mixes UTF-8 and Windows-1252 has its ids garbled.

UTF-16 files are refused, and so are files whose lines end in a carriage return alone.

A stake may be less than the whole measuring error could cause, since it comes from the nearest readings, one measure at a time. Only readings from 0 to 5000 are tried.

## What's proved, and what's only tested

SPEC.md makes two promises, and both are proved for all logs, rules and orders:

1. **The listed causes add up exactly to the difference between the two prices.** That holds in kronor and in m³, with one list or two, and for the figures as they're printed, in whole kronor too.
2. **A log is marked for remeasuring only if a change within the measuring error would alter its class or payable length.** No log is left out whose length or top diameter could do that.

These are proved too:

- Each row of an accepted list becomes exactly one log, and valid logs are only refused for a row of totals. Accepted rules and prices are just those in their files.
- No list with a row of totals is accepted, and no file that breaks the rule on quotes. A refused file ends in exit code 1, with nothing priced.
- A log's class, payable length, volume and price are as described above, with π to 15 decimals. Each party's price is the sum for its own list under its own rules.
- Each cause is what its own swap changes. A rule that's written the same for both parties causes nothing, and nor does a figure that both lists agree on.
- Matching two lists loses no log and counts none twice. A log is shown as a disagreement if, and only if, the measuring error can't explain its entries.
- The disagreements and the logs to remeasure are in order of size, with the right amounts. The causes in `--csv` add up along each row, and down each column to the sheet's.
- In whole kronor, the two prices are the nearest krona, and no amount in the tables is a krona or more off.

The proofs start at the cells that the CSV library reads, and stop at the cells that are handed over to be printed. Pricing, working out the exact causes, marking logs and finding disagreements are proved never to crash. Reading, rounding the causes and printing aren't, so the proofs cover the runs that don't crash. For up to 20 million logs, it's also proved that the total fits in a number, and that the seller's list doesn't alter the rules' rounded causes.

The rest is only tested, by worked examples, by generated files and against a separate model in exact fractions (test/model.py). That includes:

- The command line, finding a file's encoding, separator, columns and cells, and which ids count as the same.
- That stray quotes which swallow a row break the rule on quotes, and that other notes and valid rules and prices are accepted.
- That a number such as 1.500 is refused, the messages for mistakes, and which mistake is reported first.
- The layout of the tables and the CSV, the sheet's table of rules, its sentences and its "Would change" column, and which figures a disagreement shows.
- The classes, lengths, volumes and rates in `--csv`, and marking the ids that a spreadsheet would change.
- Which causes move to their other krona, that equal classes which are written differently cause nothing, and that a log is worth nothing while a defect outgrows it between two swaps.

Each run checks that every class has a price, and that the total fits in a number. No test reaches a total that doesn't fit, which takes over 20 million logs.

To check all of this, run `stet prove --thorough` and `stet test --thorough --scripts`. Each module's tests are beside it in src/, and the tests of whole runs are in src/runs/, by subject.
