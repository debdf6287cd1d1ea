# Notes

## Open questions about the spec

None.

## Rules that must always hold

1. The listed causes add up exactly to the difference between the two prices, in kronor and in m³. With the seller's list, that's all nine. It holds for the figures as they're printed, in whole kronor too, where a cause or the difference may go to the krona on its other side to keep it.
2. Each party's price is what its own list gives under its own rules, with each log counted once.
3. A rule that we both apply in the same way is never blamed for anything.
4. I'm only sent to remeasure a log if a change within the measuring error would alter its class or payable length, and no such log is left off the list. Each party's readings start from its own figures, and a disagreement alone marks nothing.
5. Nobody pays for more length than the log has, and rounding down takes less than one step.
6. A log is in the class that its diameter under bark falls in.
7. A mistake in my files is pointed out, and never turned into a price.
8. What the lists agree on is never blamed: a log's share of a list's cause is zero unless its entries differ in that respect. The four rules' causes are the same as without the seller's list.
9. A log is shown as a disagreement, once, if and only if the measuring error can't explain its entries.
10. With `--whole-kronor`, each party's price on the sheet is its exact price, to the nearest krona.
11. No amount on the sheet is a krona or more from the exact one.
12. The sheet lists the same logs, in the same order, with `--whole-kronor` as without it.
13. In a list of three or more rows, a row that is the total of the others is never priced.
14. Stray quotes never swallow a row: nothing is priced if any cell holds both a line break and its file's separator.

## Other rules that a user would notice

- Unless `--order` says otherwise, the rules are swapped in the order in which a log is measured: bark, classes, length, shape.
- A cone's butt isn't rounded to a class, or raised to the paid top. So if the top is paid at its class's middle, a cone with little taper is worth less than a cylinder.
- Measurements are whole numbers from 1 to 5000 cm or mm, and a rate is at most 1,000,000 kr/m³. Bark and rates have at most two decimals, so that 1.500 is never taken for 1.5.
- These are refused: a file with no logs, a repeated id, a top thicker than its butt, a defect larger than its log, a missing, unknown or repeated rule, two prices for one diameter, and a class with no price. The first mistake is reported, and nothing is priced.
- Two ids are the same if they differ only in invisible characters, in the kind or number of spaces in a gap, or in whether a letter such as Å is one character or two. So L1 and l1 are two logs, as are 7 and 07. An id is printed as it was typed.
- A cell that holds both a line break and the separator is reported ahead of any other mistake in its row, such as a missing column or cell, unless the row isn't valid CSV. It's refused even if the row is otherwise empty.
- A file's separator is the comma, semicolon, tab or bar under which its header has the required columns. Each of those must be there once, but other columns may share a name. Empty rows are skipped, whatever their width, and above the header too.
- A file that isn't UTF-8 is read as Windows-1252, which is what a Swedish Excel saves.
- For remeasuring, either party's class or payable length counts. The measuring error is tried on the length and the top diameter, and not on the butt or a defect.
- The remeasuring list shows the nearest reading in each direction that alters the log, one measure at a time. A log's stake is the largest of those price changes, even if the error reaches further limits, or if both measures together would change more. Ties keep the load's order. A reading below 0 or above 5000 isn't tried.
- A log whose class or payable length is in doubt is listed even if no money is at stake, and comes last.
- `--csv` uses the separator of the buyer's logs, with decimal commas if that's a semicolon. It gives a class by its bottom, leaves the stake empty for a log that isn't marked, and puts a ' before an id that a spreadsheet would change or run, such as 007. If an id could pass for a date in Swedish or English, such as MAR12, every id in that load that mixes letters and digits gets one.
- The sheet replaces control characters in an id, and `--csv` passes them through.
- The file of `--seller-logs` is checked after the other three, and refused for the same mistakes as the buyer's logs. Lists with no id in common are refused too, once each has passed by itself, so a row of totals is reported before that.
- Logs are matched by id. The load is the buyer's logs in their order, then those that only the seller lists, in theirs. Counts and ties go by the load, and a shared id is printed as the buyer typed it.
- The lists' five swaps always come first, in one order, and each is shown even if it's zero. If a defect is larger than its log partway through them, the log has no volume or value at that step.
- The measuring error explains a length or a diameter that differs by up to twice the error. It never explains a missing log, or a defect that differs. A disagreement is shown even if its amount is 0.00.
- With `--whole-kronor`, the difference is the buyer's printed price less the seller's. So prices of 100.49 and 100.50 differ by 1 kr, and 100.50 and 101.49 by 0.
- If the causes' nearest kronor don't add up, as few causes as possible go to the krona on their other side. Those that end up closest to their exact amounts are chosen, and of equals the first on the sheet. A cause that's a whole number of kronor, such as 0, never moves.
- To keep rule 8, the four rules' causes are rounded as if there were no seller's list, and the lists' five make up the rest. So one cause in each group may move even if the nine nearest kronor would add up.
- The amounts in the disagreements and the remeasuring list always go to the nearest krona, so a log's may be 1 kr from a cause that comes from that log alone.
