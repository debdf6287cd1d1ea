# Notes

## Open questions about the spec

None.

## Rules that must always hold

1. The listed causes add up exactly to the difference between the two prices, in kronor and in m³. With the seller's list, that's all nine. It holds for the figures as they're printed, in whole kronor too, where a cause or the difference may go to the krona on its other side to keep it.
2. Each party's price is what its own list gives under its own rules, with each log counted once.
3. What we agree on is never blamed. A rule that we both apply in the same way causes nothing, and a log's share of a list's cause is zero unless its entries differ in that respect. The four rules' causes are the same with the seller's list as without it.
4. I'm only sent to remeasure a log if a change within the measuring error would alter its class or payable length, and no such log is left off the list. Each party's readings start from its own figures, and a disagreement alone marks nothing.
5. Nobody pays for more length than the log has, and rounding down takes less than one step.
6. A log is in the class that its diameter under bark falls in.
7. A mistake in my files is pointed out, and never turned into a price. That includes a row that's the total of the others in a list of three or more, and any cell that holds both a line break and its file's separator, as when stray quotes swallow a row.
8. A log is shown as a disagreement, once, if and only if the measuring error can't explain its entries.
9. `--whole-kronor` only rounds. Each party's price is its exact price to the nearest krona, no amount is a krona or more from the exact one, and the logs and their order are those of the exact sheet.

## Other rules that a user would notice

### Files

- A file's separator is the one under which its header has the required columns. Each of those must be there once, but other columns may share a name. Empty rows are skipped, whatever their width, and above the header too.
- These are refused: a file with no logs, a top thicker than its butt, a defect larger than its log, an unknown or repeated rule, and two prices for one diameter.
- Two ids are the same if they differ only in invisible characters, in the kind or number of spaces in a gap, or in whether a letter such as Å is one character or two. So L1 and l1 are two logs, as are 7 and 07.
- A cell that holds both a line break and the separator is reported ahead of any other mistake in its row, such as a missing column or cell, unless the row isn't valid CSV. It's refused even if the row is otherwise empty.
- The file of `--seller-logs` is checked after the other three. Lists with no id in common are only refused once each has passed by itself, so a row of totals is reported before that.

### Prices and causes

- A cone's butt isn't rounded to a class, or raised to the paid top. So if the top is paid at its class's middle, a cone with little taper is worth less than a cylinder.
- If a defect is larger than its log partway through the lists' swaps, the log has no volume or value at that step.
- If the causes' nearest kronor don't add up, as few causes as possible go to the krona on their other side. Those that end up closest to their exact amounts are chosen, and of equals the first on the sheet. No cause changes sign, and one that's a whole number of kronor, such as 0, never moves.
- A disagreement's amount in whole kronor may be 1 kr from a cause that comes from that log alone.

### What's printed

- The load is the buyer's logs in their order, then those that only the seller lists, in theirs. Counts go by the load, and so do ties in both tables of logs. Disagreements are sorted by their amounts, whatever the sign.
- A cause, a disagreement or a log to remeasure is shown even if its amount is zero.
- The remeasuring list shows the nearest reading that alters the log for each party, measure and direction.
- An id is printed as it was typed, by the buyer if both list it. The sheet replaces control characters in it, and `--csv` passes them through.
- `--csv` uses the separator of the buyer's logs, with decimal commas if that's a semicolon. It gives a class by its bottom, leaves the stake empty for a log that isn't marked, and puts a ' before an id that a spreadsheet would change or run, such as 007. If an id could pass for a date in Swedish or English, such as MAR12, every id in that load that mixes letters and digits gets one.
