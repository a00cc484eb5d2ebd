# Notes

## Open questions about the spec
- **Is "no measurable rain, but perhaps a trace" exact?** A 12-hour total of 35 less a 6-hour total of 35 leaves no tenths for the other six hours, but a trace there would have changed neither report. Since the spec keeps traces distinct, that counts as two values, so the period isn't published as exact.
- **Can traces add up to a tenth, or rounding explain a mismatch?** Here they can't. A trace has no tenths, and totals that disagree by one tenth contradict each other. For a made-up station that rounded each total by itself, that set aside a fifth of the reports. Allowing for rounding would keep them, but turn most exact subtractions into ranges.
- **Which reports are accepted when some contradict?** The spec doesn't rank reports, so nothing wins by being later, shorter or in the majority. Groups are set aside whole, in order of time, until the rest agree. So is any further group that contradicts one of their members on its own. One wrong total can therefore cost the good reports that overlap it.
- **Does a report ever correct an earlier one?** Here it doesn't. Two amounts for the same hours are a contradiction, so replace the old line in the input.
- **Will people open the feed in a spreadsheet?** Here it's written for programs, with station names as they were given, so a spreadsheet would run a name such as `=1+1` as a formula. If the names aren't trusted, such names could be refused, or marked with a `'` that programs would then see too.
- **Are the feed and the conflicts published as a pair?** Here each is saved by itself, the conflicts first. After a failed save, a crash or two runs at once, the feed's conflict numbers can point to the wrong groups or to none, until the next run. Keeping them in step would take one folder that's replaced whole.
- **Can the input arrive cut short?** Here its last line needn't end in a line break, so `125` cut to `1` is published as exactly 1. Requiring the line break would catch that, but refuse some files that were written by hand.
- **Do times finer than a microsecond, or leap seconds, matter?** Here finer digits are dropped, and a leap second counts as the second after it. Two totals whose ends differ by only that are for the same hours, and conflict unless their amounts match. Such times could be refused instead.

## Rules that must always hold
1. If the reports that a period cites are true, the rain that really fell is within its published bounds. So a long total is never spread over its hours.
2. A period is exact when the accepted reports allow a single value, and only then. Other bounds are as narrow as those reports allow.
3. Time that no report covers is never taken for dry: a period with any such time has no upper bound.
4. A trace is never published as dry or as a measured amount, and no amount is negative.
5. A report is only set aside as part of a group that can't all be true, and that needs every one of its members to be so.
6. The feed never takes sides. It cites no report that was set aside, and rules out no single report of the input.
7. The order of the input's lines, repeated lines and other stations' reports don't change a station's periods.
8. Every report of the input is either accepted or in a conflict, and never both. The accepted reports agree, and a period cites only its own station's.
9. A station's periods have one length and follow one another with no gap, and each has one row.

## Other rules
- One bad line makes the whole input invalid. Every bad line is named, up to the first that isn't CSV.
- An amount above 4,294,967,295 is refused, so that sums can't overflow. No smaller number is a code for "missing".
- Spaces around a cell's text are ignored, but a space outside its quotes isn't CSV. Otherwise station names have to match exactly, and the feed lists them in byte order.
- Lines with the same station, hours, end and amount are one report.
- A missing report tells nothing about the weather, but its station and its hours are in the feed.
- A measured amount says nothing about traces: one may have fallen in any part of its hours.
- Reports from outside `--from` and `--to` still narrow the bounds, and their conflicts are still listed and still give exit code 1.
- With only `--from`, a station whose lines all end by then has no rows. Nor, with only `--to`, does one whose lines all start then or later.
- With both `--from` and `--to`, they have to be a whole number of periods apart.
- Periods that would reach outside the years 0 to 9999 are refused.
- Where several sets of reports give the same bound, the feed cites just one of them, and prefers the smallest.
- Where several groups contradict a report that's been set aside, small ones near it are set aside first. That tends to leave more reports accepted, but not always the most possible.
- Each station's conflicts are numbered from 1 in order of time, afresh in each run.
- The input, the feed and the conflicts have to be three different files, even where a link or a redirection of standard input or output leads to them.
