# Notes

## Open questions about the spec
- **Is "no measurable rain, but perhaps a trace" exact?** A 12-hour total of 35 less a 6-hour total of 35 leaves no tenths for the other six hours, but a trace there would have changed neither report. Since the spec keeps traces distinct, that counts as two values, so the period isn't published as exact.
- **Can traces add up to a tenth, or rounding explain a mismatch?** Here they can't. A trace has no tenths, and totals that disagree by one tenth contradict each other.
- **Which reports are accepted when some contradict?** The spec doesn't rank reports, so nothing wins by being later, shorter or in the majority. A whole group is set aside, and so is any further group that contradicts one of its members. One wrong total can therefore cost the good reports that overlap it.
- **Does a report ever correct an earlier one?** Here it doesn't. Two amounts for the same hours are a contradiction, so replace the old line in the input.

## Rules that must always hold
1. If the reports that a period cites are true, the rain that really fell is within its published bounds. So a long total is never spread over its hours.
2. A period is exact when the accepted reports allow a single value, and only then. Other bounds are as narrow as those reports allow.
3. Time that no report covers is never taken for dry: a period with any such time has no upper bound.
4. A trace is never published as dry or as a measured amount, and no amount is negative.
5. A report is only set aside as part of a group that can't all be true, and that needs every one of its members to be so.
6. The feed never takes sides. It cites no report that was set aside, and rules out no single report of the input.
7. The order of the input's lines, repeated lines and other stations' reports don't change a station's periods.
