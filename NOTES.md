# Notes

## Rules that must always hold
1. If the reports that a period cites are true, the rain that really fell is within its published bounds, once it's rounded if the station rounds. So a long total is never spread over its hours.
2. A period is exact when the accepted reports allow a single value, and only then. Other bounds are as narrow as those reports allow, however many are added or subtracted.
3. Time that no report covers is never taken for dry: a period with any such time has no upper bound.
4. A period whose amount is a trace is never published as dry or as a measured amount, and no amount is negative.
5. Every report is either accepted or in a conflict, and never both. A conflict can't all be true, and needs every one of its members to be so. So nothing is set aside if a station's reports all come from one real rainfall.
6. The feed never takes sides. The accepted reports agree, and rule out no single report of the input. A period cites only its own station's accepted reports.
7. No report wins by being later, shorter or in the majority. Groups are set aside whole, in order of time, until the rest agree. So is any further group that contradicts one of their members on its own. A quicker search may not set aside other reports.
8. A station's periods and conflicts don't depend on the order of the lines, on repeated lines, on amounts that were replaced or withdrawn, or on other stations and whether they round. A replaced line isn't a report, in any of these rules.
9. A station's periods have one length and follow one another with no gap, and each has one row.
10. A station rounds if any list names it.
11. No output overwrites the input, a list of stations or the other output, even where a link or a redirection of standard input or output leads to it.

## Other rules
### Reading
- One bad line makes the whole input invalid. Every bad line is named, up to the first that isn't CSV.
- An amount above 4,294,967,295 is refused, so that sums can't overflow.
- In a list of stations, as in the input, an empty line is skipped. The first bad list is refused before any later one or the input is read.
- A header cell such as `Correction` is refused even beside `correction`. In a list of stations it's just another column.
- Spaces around any cell's text are ignored, but a space outside its quotes isn't CSV. Nor is a no-break space or a byte-order mark outside a name's quotes.
- Once they're trimmed, station names have to match exactly. The feed lists them in byte order.
- Lines with the same station, hours, end and amount are one report. A conflict lists only those that weren't replaced, even if a replaced one had the same amount.
- A missing report tells nothing about the weather, but its station and its hours are in the feed.
- A measured amount says nothing about traces: one may have fallen in any part of its hours.

### Periods
- Reports from outside `--from` and `--to` still narrow the bounds, and their conflicts are still listed and still give exit code 1.
- With only `--from`, a station whose lines all end by then has no rows. Nor, with only `--to`, does one whose lines all start then or later.
- With both `--from` and `--to`, they have to be a whole number of periods apart.
- Periods that would reach outside the years 0 to 9999 are refused.

### Citations and conflicts
- Where several sets of reports give the same bound, the feed cites just one of them, and prefers the smallest. Which of equally small ones it cites can depend on the periods that were asked for. At a station that rounds, it compares the limits before they're rounded, so fewer reports might sometimes do.
- Where several groups contradict a report that's been set aside, small ones near it are set aside first. That tends to leave more reports accepted, but not always the most possible.
- Each station's conflicts are numbered from 1 in order of time, afresh in each run.
