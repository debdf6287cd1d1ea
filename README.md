# Log Volume Dispute Sheet

`logdispute` prices the same logs by the seller's and the buyer's measuring rules, says how much of the difference each rule causes, and lists the logs worth remeasuring.

    stet build
    tmp/main example/logs.csv --rules example/rules.csv --prices example/prices.csv \
      --length-error 1 --diameter-error 2

```text
Log volume dispute sheet for 6 logs

Rule              Seller                       Buyer
Bark deduction    4 mm + 3%                    6 mm + 4%
Diameter classes  180 190 ... mm, middle paid  180 200 ... mm, bottom paid
Length rounding   250 260 ... cm, 5 cm trim    250 280 ... cm, 10 cm trim
Shape             cone                         cylinder

Swapping in the buyer's rules, one at a time       m³        kr
By the seller's rules                          1.8259   3580.06
  Bark deduction                              -0.1482   -469.42
  Diameter classes                            -0.0512    -87.83
  Length rounding                             -0.0498    -87.10
  Shape                                       -0.2786   -514.37
By the buyer's rules                           1.2981   2421.34
Difference                                    -0.5278  -1158.72

The buyer's price is 1158.72 kr below the seller's.

Worth remeasuring, given a measuring error of ±1 cm and ±2 mm: 3 of 6, largest stake first
Log  Measured    If it were  Party   Would change                   kr
L1   top 317 mm  319 mm      buyer   class 280-299 to 300-319  +277.12
L6   top 192 mm  194 mm      buyer   class none to 180-199      +57.24
L4   top 243 mm  241 mm      seller  class 220-229 to 210-219    -4.86
```

- `--length-error` and `--diameter-error` say how far off a measurement may be, either way, in whole cm and mm.
- `--csv` prints each log's classes, lengths, volumes, prices and causes for a spreadsheet, in place of the sheet.
- `--order shape,length,classes,bark` swaps the rules in another order. Rules act on each other, so that moves money between the causes, but leaves their sum alone.

It exits with 1 for a mistake in a file, 2 for a wrong command line, and 3 if the output can't be written.

## The files

All three are CSV, with commas or semicolons, and decimal points or decimal commas. Start from the ones in example/.

**Logs** have an `id`, a `length_cm`, and the diameters over bark at the small and large ends, `top_mm` and `butt_mm`. `defect_cm` and `defect_mm` are what defects take off the length and the diameter, and may be empty. Other columns are ignored.

**Rules** have a column for each party, and these rows:

| Row | Meaning |
|-|-|
| `bark_mm`, `bark_percent` | Bark takes this many mm off each end's diameter, plus this share of the diameter over bark. |
| `class_limits_mm` | Where each class starts. The last width repeats, so `180 200` means 20 mm classes from 180 mm. The top, less bark and defects, decides the class. A thinner log isn't paid for. |
| `paid_diameter` | The top is paid at its class's `bottom` or `middle`, or as `measured` less bark and defects. |
| `length_shortest_cm`, `length_step_cm`, `length_trim_cm` | The length, less defects and trim, is rounded down to the shortest length or a whole number of steps above it. A shorter log isn't paid for. |
| `shape` | A `cylinder` has the paid top diameter. A `cone` tapers to it from the butt, less bark and defects. Both have the payable length. |

**Prices** are shared, and give the `kr_per_m3` from each diameter `from_mm` upward. A class is paid at the rate for its bottom. Each log's volume is rounded to 0.0001 m³, and that times the rate to the öre, with halves going up.

## What's proved, and what's tested

Proved for all logs, rules and orders:

- The causes add up exactly to the difference between the two prices, and between the two volumes.
- Each party's total is the sum of its logs' values under its own rules, and a rule that's the same for both causes nothing.
- A log is marked for remeasuring if, and only if, a length or a top diameter within the measuring error would alter its class or payable length for one of the parties.
- A log's class is the one of the party's classes that its diameter falls in. A payable length is the longest that the rule allows, and never more than the log's.
- No log has a negative price, and one with no class or no payable length costs nothing.

Only tested, by worked examples and against a separate model in exact fractions (test/model.py): the bark, volume and price formulas, how the difference is split between rules that differ, the readings and sums in the remeasuring list and its order, and reading the files and printing the figures.
