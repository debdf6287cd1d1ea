# Notes

## Open questions about the spec

- **In which order are the rules swapped?** Rules act on each other, so the order moves money between the causes, though never their sum. We start from the seller's rules and swap in the order in which a log is measured: bark, classes, length, shape.
- **Is the shape one of the disputed rules?** We let each party choose a cylinder or a cone, and list that as a fourth cause.
- **Can the parties disagree about defects or the price list?** The spec gives them no rules for these, so both are shared, and neither is ever a cause.
- **Which end decides a log's class?** The top, which is the small end. A cylinder has the top's diameter. A cone's butt loses its bark and defects, but isn't rounded to a class.
- **Whose class or payable length counts for remeasuring?** Either party's. The measuring error applies to the length and the top diameter, and not to the size of a defect.
- **Should a log's stake be the most that the measuring error could move its price?** We take the nearest reading that alters it, one measure at a time. So by the example's rules, a log of 254 cm and 189 mm has a stake of 0.00 and comes last, though 1 cm and 1 mm more together make it worth 62.10 kr. This only affects the list's order and amounts, and not which logs are on it.
- **May a cone be worth less than a cylinder?** If the top is paid at its class's middle, a log with little taper has a butt that's thinner than that. We use the butt as it is. It could be raised to the paid top instead.
- **Are L1 and l1 the same log?** We count them as two, as we do 7 and 07. They could be refused as a repeated id instead.

## Rules that must always hold

1. The listed causes add up exactly to the difference between the two prices, to the öre.
2. Each party's price is what its own rules give for the logs, with each log counted once.
3. A rule that we both apply in the same way is never blamed for anything.
4. I'm only sent to remeasure a log if a change within the measuring error would alter its class or payable length, and no such log is left off the list.
5. Nobody pays for more length than the log has, and rounding down takes less than one step.
6. A log is in the class that its diameter under bark falls in.
7. A mistake in my files is pointed out, and never turned into a price.

## Other rules that a user would notice

- Measurements are whole numbers from 1 to 5000 cm or mm, and a rate is at most 1,000,000 kr/m³. Bark and rates have at most two decimals, so that 1.500 is never taken for 1.5.
- These are refused: a file with no logs, a repeated id, a top thicker than its butt, a defect larger than its log, a missing, unknown or repeated rule, two prices for one diameter, and a class with no price. The first mistake is reported, and nothing is priced.
- Two ids are the same if they differ only in invisible characters, in the kind or number of spaces in a gap, or in whether a letter such as Å is one character or two. An id is printed as it was typed.
- A quoted cell may have several lines, but if it takes in another line that looks like a row, with as many cells as the header and two figures, the file is refused. Two ditto marks (") do that.
- A file's separator is the comma, semicolon, tab or bar under which its header has the required columns. Each of those must be there once, but other columns may share a name. Empty rows are skipped, whatever their width, and above the header too.
- A file that isn't UTF-8 is read as Windows-1252, which is what a Swedish Excel saves.
- The remeasuring list shows the nearest reading in each direction that alters the log, one measure at a time. A log's stake is the largest of those price changes, even if the error reaches further limits. Ties keep the file's order. A reading below 0 or above 5000 isn't tried.
- A log whose class or payable length is in doubt is listed even if no money is at stake, and comes last.
- `--csv` uses the separator of the logs' file, with decimal commas if that's a semicolon. It gives a class by its bottom, leaves the stake empty for a log that isn't marked, and puts a ' before an id that a spreadsheet would change or run, such as 007. If an id could pass for a date in Swedish or English, such as MAR12, every id in that load that mixes letters and digits gets one.
