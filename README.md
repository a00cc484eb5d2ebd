# rainfeed

Turns stations' overlapping 1, 6, 12 and 24-hour precipitation totals into a feed of consecutive periods of one length. It derives exact amounts where the reports allow only one, gives the narrowest bounds elsewhere, keeps traces distinct, and sets aside reports that contradict one another.

## Running it
`stet build` writes the program to tmp/main.

    $ cat examples/reports.csv
    station,end,hours,amount
    Oban,2027-01-08T06:00:00Z,6,10
    Oban,2027-01-08T12:00:00Z,12,35
    Oban,2027-01-09T00:00:00Z,24,60
    Oban,2027-01-09T06:00:00Z,6,M
    Leeds,2027-01-08T06:00:00Z,6,0
    Leeds,2027-01-08T12:00:00Z,12,T
    Leeds,2027-01-08T18:00:00Z,6,9
    Leeds,2027-01-09T00:00:00Z,12,8

    $ tmp/main examples/reports.csv --period 6h
    station,start,end,status,amount,min,max,reports,conflicts
    Leeds,2027-01-08T00:00:00Z,2027-01-08T06:00:00Z,exact,0,0,0,6h@2027-01-08T06:00:00Z=0,
    Leeds,2027-01-08T06:00:00Z,2027-01-08T12:00:00Z,exact,T,T,T,6h@2027-01-08T06:00:00Z=0 12h@2027-01-08T12:00:00Z=T,
    Leeds,2027-01-08T12:00:00Z,2027-01-08T18:00:00Z,unknown,,0,,,1
    Leeds,2027-01-08T18:00:00Z,2027-01-09T00:00:00Z,unknown,,0,,,1
    Oban,2027-01-08T00:00:00Z,2027-01-08T06:00:00Z,exact,10,10,10,6h@2027-01-08T06:00:00Z=10,
    Oban,2027-01-08T06:00:00Z,2027-01-08T12:00:00Z,exact,25,25,25,6h@2027-01-08T06:00:00Z=10 12h@2027-01-08T12:00:00Z=35,
    Oban,2027-01-08T12:00:00Z,2027-01-08T18:00:00Z,range,,0,25,12h@2027-01-08T12:00:00Z=35 24h@2027-01-09T00:00:00Z=60,
    Oban,2027-01-08T18:00:00Z,2027-01-09T00:00:00Z,range,,0,25,12h@2027-01-08T12:00:00Z=35 24h@2027-01-09T00:00:00Z=60,
    Oban,2027-01-09T00:00:00Z,2027-01-09T06:00:00Z,unknown,,0,,,
    rainfeed: Leeds, conflict 1: 6h@2027-01-08T18:00:00Z=9 (line 8), 12h@2027-01-09T00:00:00Z=8 (line 9)
    rainfeed: 2 contradictory reports were set aside

With no file, it reads standard input.

| Option | Meaning |
|-|-|
| `-p`, `--period LENGTH` | The length of each period, such as `30m`, `6h` or `7d`. Required. |
| `--from TIME`, `--to TIME` | When the first period starts and the last one ends. Either also sets the boundaries, as for days that run from 09:00. With neither, periods are counted from midnight UTC on 1 January 1970. Where one is left out, each station's periods reach as far as its lines do. |
| `-o`, `--out FILE` | Saves the feed, all or nothing, in place of printing it. |
| `--conflicts FILE` | Saves the conflicts as CSV, in place of listing them on standard error. There's a row for each report of each conflict, with its lines in the input. |
| `--rounded` | Every station rounds each total by itself. See [Stations that round](#stations-that-round). |
| `--rounded-stations FILE` | Only the stations listed in FILE do. Repeat it for more lists, and a station rounds if any of them names it. It can't be given with `--rounded`. |

If any other option is repeated, the last one wins.

It exits with 0 if every report was accepted, and **1 if the feed was written but some reports were set aside**. It exits with 2 for bad input or options, when nothing is written, and 3 if writing failed. If the reader of a pipe goes away, as `head` does, it ends quietly with 141.

## The input
It's CSV in UTF-8, with these columns in any order. Other columns are ignored.
- `station` is any name. Spaces, no-break spaces (U+00A0) and byte-order marks (U+FEFF) around it are ignored, and a name with nothing else is a bad line.
- `end` is when the total's hours ended, in RFC 3339 with an offset. It needn't be on the hour.
- `hours` is 1, 6, 12 or 24.
- `amount` is whole tenths of a millimeter, with `0` for dry and `T` for a trace. `M` or an empty cell is a missing report.
- `correction` is optional. `yes` marks a [correction](#corrections), and `no` or an empty cell an ordinary line. Anything else, even `Yes`, is a bad line. A header that spells the name with capitals, such as `Correction`, is refused. Any other spelling is another column, and is ignored.

## The feed
Amounts are ordered as `0`, `T`, `1`, `2` and so on, and times are in UTC. A period's amount is from `min` to `max`, both included.

| `status` | Meaning |
|-|-|
| `exact` | Only one value is possible. It's in `amount`, which is otherwise empty. |
| `dry_or_trace` | Nothing measurable fell, but the reports don't say whether there was a trace. |
| `range` | Any value from `min` to `max` is possible. |
| `at_least` | Something fell, but no accepted report covers part of the period, so there's no `max`. |
| `unknown` | No accepted report covers part of the period, and it may all have been dry. |

Ranges in neighboring periods depend on one another, so adding them up gives looser bounds than asking for a longer period does.

`reports` lists the reports that the bounds follow from, each as `HOURSh@END=AMOUNT`, or with `~` if the station rounds. `conflicts` lists the numbers of the station's conflicts that overlap the period. A conflict is a group of reports that can't all be true, though they could be without any one of them. None of its reports is used. A report that's in several conflicts is the first one to check.

## Corrections
To correct a total, add a line with `yes` in the `correction` column:

    station,end,hours,amount,correction
    Oban,2027-01-08T06:00:00Z,6,100,
    Oban,2027-01-08T06:00:00Z,6,10,yes

It replaces every ordinary line with the same station, `hours` and `end`, in whatever offset that's written, and whether the line is above or below it. It replaces no total for other hours, not even a longer one with the same end. A replaced line is no longer a report, so it's never cited or in a conflict, but it still has to be a good line.
- A correction whose amount is `M` or empty withdraws the total, which leaves a missing report. It replaces every amount for those hours, even a correction's, above or below it. **So a withdrawal has to be deleted or unmarked before an amount can stand again.** An ordinary missing report withdraws nothing.
- A correction with nothing to replace is taken as it is.
- A correction is cited, and can be set aside, like any other report. If it's set aside, the replaced amount doesn't come back.

## Stations that round
Unless you say otherwise, a station's totals have to add up exactly, and traces add nothing. At a station that rounds, rain falls in any fraction of a tenth, and a half rounds up:
- `0` is no rain at all.
- `T` is some rain, but less than half a tenth. So traces can add up to a measured amount.
- A number N is at least N − ½ tenths, and less than N + ½.

Its reports conflict only if no rainfall fits them all, so 10 and 10 fit a total of 19, 20 or 21. A period's amount is the rain that fell in it, rounded once in the same way. So 35 less 10 is 24 to 26, but 7 less 0 is exactly 7. A period with just the hours of an accepted report is exact, and cites that report alone.

In `reports` cells and on standard error, these stations' reports have `~` in place of `=`, as in `6h@2027-01-08T06:00:00Z~10`.

Each list for `--rounded-stations` is CSV with a `station` column, and is read by the input's rules. It may be empty below its header, repeat a name, or name stations that aren't in the input. So a name that's misspelled isn't noticed, and that station is taken not to round. A list that can't be read or has a bad line is refused, and so is a run that would overwrite it.

## Take care
- **A correction's amount doesn't replace another correction's,** since the order of the lines means nothing. Two with different amounts for the same hours conflict, unless they're withdrawn. So when a station corrects a correction, delete the outdated one, or change its `yes` to `no`.
- **A correction replaces ordinary lines below it too.** A total that's sent again after a correction is dropped with no warning, unless it's marked.
- **A withdrawal that matches nothing isn't noticed.** With `oban` for `Oban`, or the wrong offset, the total stands.
- **9999 is an amount,** of 999.9 mm. Only `M` or an empty cell is missing.
- **Two lone quotation marks make one cell of the lines between them.** So ditto marks in an ignored column can swallow reports, even a correction.
- **A mistyped year stretches the feed,** even once it's withdrawn. `0207` for `2027` gives 16 million hourly rows. Delete the line, or give `--from` and `--to`.
- **`1y` is 365 days,** and not a calendar year. `1w` starts on Thursdays, unless `--from` or `--to` says otherwise.
- **An amount that was set aside can still follow from accepted reports,** and is then published. Its row names the conflict.
- **Totals that are wrong throughout slow a busy station down,** and every other station waits for it. Even one contradiction does, by less. See [Size](#size).
- **A spreadsheet may run a station's name.** Names are written as they were given, so `=1+1` becomes a formula, as can a name that starts with `+`, `-` or `@`. If you don't trust the names, import the feed and the conflicts as text.
- **The feed and the conflicts can get out of step.** Each is saved by itself, the conflicts first. After a failed save, a crash or two runs at once, the feed's conflict numbers can point to the wrong groups or to none, until the next run.
- **A last line that's cut short can go unnoticed.** It needn't end in a line break, so `125` cut to `1` is published as exactly 1. Make sure that a file is whole before you pass it in.
- **Times are kept only to the microsecond.** Finer digits are dropped, and a leap second counts as the second after it. Two totals whose ends differ by only that are for the same hours, and conflict unless their amounts match or one corrects the other.

## What's proved and what's tested
### Proved
These hold for every input and any weather, at stations that round and at those that don't. They start from each station's lines as they were read, and end at the values in a row. Splitting up the input and writing the CSV are [only tested](#only-tested), and so is the text of the `reports` and `conflicts` cells. src/weather.stet defines what it means for a report to be true. At a station that rounds, rain may fall in fractions as small as you like, and "the amount that fell" is that rain, rounded once with a half going up.

Corrections:
- A station's reports are just those of its lines that weren't replaced. An ordinary line is replaced just when a correction has the same hours and end, and a correction's amount just when a withdrawal does. So a total for other hours is never replaced.
- A station has no report for hours that it withdrew.
- Changing, adding or leaving out replaced lines doesn't change which reports a station has, and nor does moving or repeating any line.

Bounds:
- If the reports cited for a period are true, the amount that fell is within its bounds, and an exact amount is the one that fell. That includes telling a trace from dry weather.
- A row cites only that station's accepted reports, and never one that was invented or set aside. So the accepted reports allow no amount outside its bounds, and no other amount if it's exact.
- A period has an upper bound only if its cited reports cover every moment of it.

Conflicts:
- Each of a station's reports is either accepted or in a conflict, and never both. A conflict holds no other reports.
- The reports of a conflict can't all be true. So if a station's reports could all be true, all are accepted.
- A row has the numbers of just the conflicts that overlap its period.

Periods and rows:
- A station's periods have the length that was asked for, and follow one another with no gap. They start at `--from` and end at `--to`, or else are the fewest that reach as far as its lines do.
- Every station gets one row for each of its periods, in order, with the bounds for that period.
- With `--rounded`, every station's conflicts and bounds allow for rounding. Otherwise just those of the listed stations do. That those are just the stations that some `--rounded-stations` file names, and none without one, is only tested.
- A row's `start` and `end` are its period's, and its `min` and `max` are the bounds that were worked out. It's called `exact`, and has an `amount`, just when its bounds meet.

Reading and writing:
- A line that's read gives the end, the hours and the amount that its cells say. `M` or an empty cell is never read as an amount. It's a correction just when its `correction` cell says `yes`, and it's a bad line if that says anything but `yes`, `no` or nothing.
- If a header is accepted, a column that it calls `correction`, with or without capitals, is the one that's found for corrections. That the header is refused for those capitals is only tested.
- Nothing is saved, and no feed is printed, until the options, the lists of stations and the input have been checked. A run with both rounding options is refused. That any other bad option or line stops the run is only tested.
- A run that writes its output exits with 1 if there were conflicts, and with 0 if there were none.

### Checked on every run
The search for the best reports isn't proved. Each chain of reports that it proposes is checked by the proved code that works out the bound or the conflict from it, and a bad chain would stop the program. Nothing proves that it never stops that way, or that the search ends.

### Only tested
A search that found nothing would keep every proved rule, so these matter as much:
- Bounds are the narrowest possible, so every amount that can be exact is. At a station that rounds, a period with just the hours of an accepted report is exact, and cites it alone.
- Every contradiction is found, so the accepted reports agree. No conflict has a needless member, and the accepted reports rule out no report of the input.
- Good input and options are accepted, and bad ones are refused, so a bad line is never just skipped.
- Each output goes where it was asked for. No output overwrites the input or the other output (test/files.py), or any list of stations (test/run.sh).
- Passing the options in and the exit code out, splitting the input into lines and cells, finding the columns by name, trimming the stations' names, gathering the lines by station, and finding how far they reach.
- A conflict never lists the number of a replaced line. A replaced amount changes nothing that's written, and nor does a `correction` column with no corrections. Of those, only which reports a station has is proved.
- Reading the names from every list of stations, passing them on, and refusing a bad list.
- The text of the `reports` and `conflicts` cells and of the statuses other than `exact`, the list of conflicts, and writing the CSV.
- The feed is the same for any order of lines, repeats or other stations, whether or not those round. Of that, it's proved only that applying a station's corrections and sorting its reports forget their order and repeats.
- A saved feed is the old one or the new one after a crash, a power cut or two runs at once.

The main test draws whole runs (src/runs.tests), with and without `--rounded`, and with reports at odd times, wrong and missing reports, corrections, periods such as 90 minutes, and `--from` and `--to` anywhere. src/audit.tests then reads what was printed. It checks that the accepted reports allow each bound, that the `reports` cell alone rules out anything beyond it, and that the conflicts keep the rules above. It judges by src/plain.tests, which shares nothing with the search, and is itself compared with trying every weather over five hours, and every rainfall in eighths of a tenth over three.

Drawn records last up to five days, and some have about two hundred totals that overlap at once. Such a station's chains are found by another search, which is also compared with the usual one and with trying every route. test/large.py runs up to 30 years through the built program, but only checks that the bounds hold the real weather, that most periods are exact, that each conflict has a wrong report, and that nothing set aside is cited. test/busy.py checks that three days of true totals, renewed every minute, take under ten seconds in five climates, and that the bounds hold the real rain. test/wrong_reports.py checks that wrong reports, up to one in ten, don't slow a station down by much if it reports no more often than every ten minutes. test/rounded.py runs a year of rounded totals, checks the bounds and conflicts against the real rain, and compares its time with that of unrounded ones. test/corrections.py checks that 30 years with some or all totals corrected give the feed of a record that was right to begin with, in not much more time.

## Size
The input is held in memory. A year of reports from 1,000 stations, 11 million lines, took 9 s and 2 GB. Rounding made that no slower. Correcting every total, which doubles the lines, took 11 s and 4.9 GB. A year of 1, 6, 12 and 24-hour totals renewed every hour took well under a second, with or without rounding.

A busy station, with many totals that overlap at once, is quick if they all agree. These times are with `-p 6h`:

| One station's totals | All true | Some wrong | 24-hour totals wrong throughout |
|-|-|-|-|
| Every five minutes for a month | 0.1 s | 2 s, with one in a thousand wrong | 83 s |
| Every minute for three days | Under 0.1 s | 30 to 45 s, with one to four wrong | Stopped after eight minutes |

With true totals, three days of every minute took 0.1 s with `-p 1h`, rounded or not, and about 5 s with `-p 1m`. A month of them took 1 s with `-p 6h` and 7 s with `-p 1h`. A year of every five minutes took 10 s with `-p 6h`.

Time usually grows in proportion to the length of the record, but three things make it grow faster:
- At a busy station whose totals agree, it grows with the number of reports times the number of periods. With a contradiction, or very many periods, it grows with the square of how many totals overlap at once.
- It grows with the square of the size of one conflict. One with 7,300 reports took 8 s.
- It grows with the square of how far a subtraction has to reach, since each row cites all of it. From 12-hour totals every six hours and a single 6-hour total, 400 days of unbroken rain gave a feed of 37 MB. Dry spells keep real ones shorter.
