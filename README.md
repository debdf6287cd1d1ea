# Log Volume Dispute Sheet

`logdispute` prices the same logs by the seller's and the buyer's measuring rules, says how much of the difference each rule causes, and lists the logs worth remeasuring.

    stet build
    tmp/main example/logs.csv --rules example/rules.csv --prices example/prices.csv \
      --length-error 1 --diameter-error 2

```text
Log volume dispute sheet for 6 logs

Rule              Seller                       Buyer
Bark deduction    4 mm + 3%                    6 mm + 4%
Diameter classes  180 190 ... mm, middle paid  180 200 ... mm, bottom paid
Length rounding   250 260 ... cm, 5 cm trim    250 280 ... cm, 10 cm trim
Shape             cone                         cylinder

Swapping in the buyer's rules, one at a time       m³        kr
By the seller's rules                          1.8259   3580.06
  Bark deduction                              -0.1482   -469.42
  Diameter classes                            -0.0512    -87.83
  Length rounding                             -0.0498    -87.10
  Shape                                       -0.2786   -514.37
By the buyer's rules                           1.2981   2421.34
Difference                                    -0.5278  -1158.72

The buyer's price is 1158.72 kr below the seller's.

Worth remeasuring, given a measuring error of ±1 cm and ±2 mm: 3 of 6, largest stake first
Log  Measured    If it were  Party   Would change                   kr
L1   top 317 mm  319 mm      buyer   class 280-299 to 300-319  +277.12
L6   top 192 mm  194 mm      buyer   class none to 180-199      +57.24
L4   top 243 mm  241 mm      seller  class 220-229 to 210-219    -4.86
```

- `--length-error` and `--diameter-error` say how far off a measurement may be, either way, in whole cm and mm.
- `--csv` prints each log's classes, lengths, volumes, prices and causes for a spreadsheet, in place of the sheet.
- `--order shape,length,classes,bark` swaps the rules in another order. Rules act on each other, so that moves money between the causes, but leaves their sum alone.
- `--whole-kronor` prints the sheet's money without öre. It changes nothing in `--csv`.
- An option that takes a value may be given only once, even with the same value. Repeating `--csv` or `--whole-kronor` is harmless.

It exits with 1 for a mistake in a file, 2 for a wrong command line, and 3 if the output can't be written. A closed pipe, as with `| head`, ends it quietly with 141.

## The seller's own list

If the sawmill invoices from its own measurements, add them with `--seller-logs example/mill.csv`. That file has the same form as the logs' file, which is then the buyer's. Logs are matched by id, and lists with no id in common are refused with exit code 1. The middle of the sheet becomes:

```text
Swapping in the buyer's list and rules, one at a time       m³        kr
By the seller's list and rules                          2.0625   3997.76
  Logs only the seller lists                           -0.2620   -366.80
  Logs only the buyer lists                            +0.0830    +74.70
  Measured lengths                                     -0.0087    -19.14
  Measured diameters                                   -0.0132    -27.92
  Defects                                              -0.0357    -78.54
  Bark deduction                                       -0.1482   -469.42
  Diameter classes                                     -0.0512    -87.83
  Length rounding                                      -0.0498    -87.10
  Shape                                                -0.2786   -514.37
By the buyer's list and rules                           1.2981   2421.34
Difference                                             -0.7644  -1576.42

The buyer's price is 1576.42 kr below the seller's.

Where the lists disagree beyond the measuring error: 4 of 7, largest amount first
Log  Figure     Seller  Buyer       kr
L7   listed        yes     no  -366.80
L3   defect_cm       0     30   -78.54
L6   listed         no    yes   +74.70
L1   length_cm     436    428   -45.10
     top_mm        325    317
```

- The lists' five swaps always come first, in this order, under the seller's rules. `--order` names only the four rules.
- A log is shown as a disagreement if a list lacks it, if a defect differs, or if a length or a diameter differs by more than twice its measuring error, since both parties may be off. Its amount is its share of the five causes. Smaller differences count in the causes too, so these amounts needn't add up to them.
- For remeasuring, each party's readings start from its own figures.
- `--csv` has a row for each log of either list, and five more causes. A party's columns are empty for a log that it doesn't list.

## Whole kronor

With `--whole-kronor`, the first example's table becomes:

```text
Swapping in the buyer's rules, one at a time       m³     kr
By the seller's rules                          1.8259   3580
  Bark deduction                              -0.1482   -470
  Diameter classes                            -0.0512    -88
  Length rounding                             -0.0498    -87
  Shape                                       -0.2786   -514
By the buyer's rules                           1.2981   2421
Difference                                    -0.5278  -1159

The buyer's price is 1159 kr below the seller's.
```

- The two prices, and the amounts in the disagreements and the remeasuring list, go to the nearest krona, with halves away from zero. Logs are still priced to the öre, and sorted by their exact amounts.
- The table still adds up, so the difference is that of the two printed prices. If that's 0 though the exact prices differ, the sheet says that they differ by less than 1 kr.
- The causes go to the nearest krona too, unless they then wouldn't add up. Above, they would come to -1158, so the bark's -469.42, which is closest to a half, is shown as -470. No amount is a krona or more from the exact one.
- The four rules' causes are rounded in the same way with `--seller-logs` as without it, and the lists' five make up the rest. So causes may move even if all nine would add up at their nearest kronor.

## The files

All of them are CSV, with commas or semicolons, and decimal points or decimal commas. Start from the ones in example/. A file must have one encoding throughout, UTF-8 or Windows-1252, since a mix garbles its ids with no warning. UTF-16 files are refused, and so are CR-only files, whose lines end in a carriage return alone.

**Quotes.** No cell may hold both a line break (LF or CR) and its file's separator, since two stray quotes, such as ditto marks ("), make one such cell of all that's between them. That goes for every file, and for the header and ignored columns too. The file is refused with exit code 1, at the line where that row starts. This refuses some honest notes, so put those on one line or take the separator out of them. A note of several lines without the separator is read, and so is a quoted note of one line with it. Stray quotes that have no separator between them aren't recognised.

**Logs** have an `id`, a `length_cm`, and the diameters over bark at the small and large ends, `top_mm` and `butt_mm`. `defect_cm` and `defect_mm` are what defects take off the length and the diameter, and may be empty. Other columns are ignored.

A **row of totals** is refused with exit code 1, in your list or the seller's. In a list of three or more rows, that's a row whose length, top and butt each equal the sum of all the other rows', whatever its id, place and defects. Any other mistake in that list is reported first, such as a sum above 5000. Subtotals and averages aren't recognised, and are priced as logs. So is a total that's off by one, or that has only one log to add up.

**Rules** have a column for each party, and these rows:

| Row | Meaning |
|-|-|
| `bark_mm`, `bark_percent` | Bark takes this many mm off each end's diameter, plus this share of the diameter over bark. |
| `class_limits_mm` | Where each class starts. The last width repeats, so `180 200` means 20 mm classes from 180 mm. The top, less bark and defects, decides the class. A thinner log isn't paid for. |
| `paid_diameter` | The top is paid at its class's `bottom` or `middle`, or as `measured` less bark and defects. |
| `length_shortest_cm`, `length_step_cm`, `length_trim_cm` | The length, less defects and trim, is rounded down to the shortest length or a whole number of steps above it. A shorter log isn't paid for. |
| `shape` | A `cylinder` has the paid top diameter. A `cone` tapers to it from the butt, less bark and defects. Both have the payable length. |

**Prices** are shared, and give the `kr_per_m3` from each diameter `from_mm` upward. A class is paid at the rate for its bottom. Each log's volume is rounded to 0.0001 m³, and that times the rate to the öre, with halves going up.

## What's proved, and what's tested

The proofs start at the rows and cells that the CSV library reads, and stop at the cells that are handed over to be printed. Within those bounds, these are proved for all files, logs, rules and orders:

- **Reading.** Each row that's read from a list of logs, unless it's empty, becomes exactly one log, with that row's id and figures. Rows are accepted as logs if, and only if, there's at least one, each has an id of its own, each has figures that a log could have, and none is a row of totals. If a row of totals is the only mistake, the refusal has its line. If the rules and prices are accepted, each party's rules are those in its own column, and the price list has just the file's prices.
- **Quotes.** A file is only accepted if it has been read to its end, and no cell that was read holds both a line break and the separator that was chosen for the file. That covers the header, empty rows and ignored columns.
- **Matching.** The load is the buyer's logs in their order and spelling, then those that only the seller lists, in theirs. Each has both lists' figures for its id, and no log of either list is lost or counted twice. Two valid lists are refused if, and only if, they have no id in common.
- **A log's price.** Bark, volume and price are worked out as described above, with π to 15 decimals. A log's class is the one of the party's classes that its diameter falls in. A payable length is the longest that the rule allows, and never more than the log's. The price rows are in rising order, and a class gets the one that starts nearest to its bottom, at or below it. No log has a negative price, and one with no class or no payable length costs nothing.
- **The causes.** Each party's total is the sum of its own list's values under its own rules. Each rule is listed once, in the order asked for, and its cause is what its own swap changes. The causes add up exactly to the difference, in kronor and in m³, and a rule that's written the same for both causes nothing.
- **The lists' causes.** Each of the five swaps changes only its own part of a log, and its cause is what that changes under the seller's rules. A log's share is zero unless its entries differ in that respect. The rules' causes are those of the buyer's list alone, and all nine add up exactly.
- **Disagreements.** A log is shown, once, if and only if no log could have been measured as both of its entries, within the error and with the same defects. Its amount is its share of the five causes. The largest comes first, whatever its sign, and ties keep the load's order. Which of its figures get a row, and what the Seller and Buyer columns say, is only tested.
- **Remeasuring.** A log is marked, once, if and only if a length or a top diameter within the measuring error of a party's own figure would alter its class or payable length for that party. Only readings from 0 to 5000 count. Each of its readings is within that measure's error, alters the log for the party named, and is the nearest that does in its direction. No party, measure or direction is left out. A log's stake is the largest price change among those readings, which may be less than the whole error could cause. The largest stake comes first, and ties keep the load's order.
- **The printed figures.** In öre, the cells of the sheet's table of causes read back as the totals, the causes and the difference, so they add up as printed. The table of disagreements has those logs in order, and no others, each with its id and amount. The remeasuring table has the marked logs in order, and no others, with a row for each reading that gives its party and price change. `--csv` has one row for each log, whose cells read back as the price of each party that lists it, its share of each cause, its difference and its stake. The shares add up along the row to the difference, and down each column to the sheet's cause in öre.
- **Whole kronor.** The sheet's tables have the same rows, with the same logs in the same order, and their money reads back as whole kronor. Each party's price, and each amount in the disagreements and the remeasuring table, is the nearest krona. The causes and the difference are less than a krona from the exact ones, and add up as printed. No cause changes sign, and one that's zero stays zero. With one list, the causes are their nearest kronor whenever those add up to the printed difference. With two, that holds for the rules' four and the lists' five separately, each against its own part of the difference, and not for the nine together. For a load of up to 20 million logs, the rules' causes are the same as without the seller's list. Which causes move when the nearest don't add up, and that as few as possible do, is only tested.
- **The whole run.** What's printed is worked out from the logs, rules and prices that were read, with the errors that were given. If a file is refused, no report is printed and the exit code is 1. A load of up to 20 million logs is never too large to add up.
- **Crashes.** Pricing the logs, working out the exact causes, marking logs and finding disagreements never crash. That isn't proved of reading, rounding the causes or printing, so what's said of those holds for the runs that don't crash.

Only tested, by worked examples, by generated files that are read back, and against a separate model in exact fractions (test/model.py):

- Reading the command line, refusing a repeated option and opening the right files, and finding a file's encoding, separator, columns and cells.
- That stray quotes which swallow a row leave a line break and the separator in one cell, and that other notes are read.
- Which ids count as the same, within a list and between the two lists.
- That valid rules and prices are accepted, that a number such as 1.500 is refused, the messages for mistakes, and which mistake is reported first.
- Laying out the tables and quoting the CSV, and marking the ids that a spreadsheet would change.
- The sheet's table of rules, its sentences and its "Would change" column, and the classes, lengths, volumes and rates in `--csv`.
- That a log is worth nothing while a defect is larger than it is, partway through the swaps.
- That classes which are the same but written differently, such as `180 200` and `180 200 220`, cause nothing.

Checked at run time: that every class has a price before a log is priced, and that a total fits in a number. No test reaches the refusal of a total that doesn't fit, which takes over 20 million logs.
