# Notes

## Open questions about the spec
- **May a quicker search set aside other reports?** One contradiction still costs a station that reports every minute over half a minute, because the conflicts have to stay as they were, and they depend on the order in which the slow search meets them.

## Rules that must always hold
1. If the reports that a period cites are true, the rain that really fell is within its published bounds, once it's rounded if the station rounds. So a long total is never spread over its hours.
2. A period is exact when the accepted reports allow a single value, and only then. Other bounds are as narrow as those reports allow, however many are added or subtracted.
3. Time that no report covers is never taken for dry: a period with any such time has no upper bound.
4. A period whose amount is a trace is never published as dry or as a measured amount, and no amount is negative.
5. A report is only set aside as part of a group that can't all be true, and that needs every one of its members to be so. So none is set aside if a station's reports all come from one real rainfall.
6. The feed never takes sides. It cites no report that was set aside, and rules out no single report of the input.
7. The order of the input's lines, repeated lines, other stations' reports and whether those stations round don't change a station's periods or conflicts.
8. Every report of the input is either accepted or in a conflict, and never both. The accepted reports agree, and a period cites only its own station's.
9. A station's periods have one length and follow one another with no gap, and each has one row.
10. An amount that's been replaced or withdrawn has no effect on the feed or the conflicts, whatever the order of the lines. A replaced line isn't a report, in any of these rules.
11. Good input with no corrections gives the same feed and conflicts with or without a `correction` column.
12. A station rounds if any list names it, and no list is ever overwritten.

## Settled by the owner
- "No measurable rain, but perhaps a trace" is two values, so it isn't exact.
- At a station that doesn't round, traces never add up to a tenth, and totals that disagree by one tenth contradict each other.
- No report wins by being later, shorter or in the majority. Groups are set aside whole, in order of time, until the rest agree. So is any further group that contradicts one of their members on its own.
- A line with `yes` in its `correction` cell replaces the ordinary lines with the same station, hours and end, above or below it. If its amount is missing, it's a withdrawal, and replaces the corrections' amounts for those hours too. It replaces nothing else. It's otherwise a report like any other, and if it's set aside, what it replaced doesn't come back.
- A replaced line still has to be a good line. Two amounts for the same hours, of which neither is replaced, are a contradiction.
- Station names are written as they were given, even one that a spreadsheet would run as a formula.
- The feed and the conflicts are each saved by itself, the conflicts first.
- The input's last line needn't end in a line break.
- Digits finer than a microsecond are dropped, and a leap second counts as the second after it.

## Other rules
- One bad line makes the whole input invalid. Every bad line is named, up to the first that isn't CSV.
- An amount above 4,294,967,295 is refused, so that sums can't overflow. No smaller number is a code for "missing".
- In a list of stations that round, as in the input, an empty line is skipped, but a blank name is a bad line. The first bad list is refused before any later one or the input is read.
- A header cell such as `Correction` is refused even beside `correction`. In a list of stations it's just another column.
- Spaces around a cell's text are ignored, but a space outside its quotes isn't CSV. The same goes for no-break spaces and byte-order marks, but only around a station's name. Otherwise station names have to match exactly, and the feed lists them in byte order.
- Lines with the same station, hours, end and amount are one report. A conflict lists only those that weren't replaced, even if a replaced one had the same amount.
- A missing report tells nothing about the weather, but its station and its hours are in the feed.
- A measured amount says nothing about traces: one may have fallen in any part of its hours.
- Reports from outside `--from` and `--to` still narrow the bounds, and their conflicts are still listed and still give exit code 1.
- With only `--from`, a station whose lines all end by then has no rows. Nor, with only `--to`, does one whose lines all start then or later.
- With both `--from` and `--to`, they have to be a whole number of periods apart.
- Periods that would reach outside the years 0 to 9999 are refused.
- Where several sets of reports give the same bound, the feed cites just one of them, and prefers the smallest. Which of equally small ones it cites can depend on the periods that were asked for. At a station that rounds, it compares the limits before they're rounded, so fewer reports might sometimes do.
- Where several groups contradict a report that's been set aside, small ones near it are set aside first. That tends to leave more reports accepted, but not always the most possible.
- Each station's conflicts are numbered from 1 in order of time, afresh in each run.
- The input, the feed and the conflicts have to be three different files, even where a link or a redirection of standard input or output leads to them.
