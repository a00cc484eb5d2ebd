# rainfeed

Weather stations report how much rain fell in the last 1, 6, 12 or 24 hours. Those totals overlap, end at different times and have gaps. An agency that publishes rainfall needs something else: one figure for each period, such as every six hours.

rainfeed turns the totals into that feed. It gives an exact amount where the reports allow only one, and the narrowest bounds elsewhere. It keeps a trace distinct from dry weather, never takes a gap for dry, and sets aside reports that contradict one another.

## An example
`stet build` writes the program to tmp/main. Amounts are tenths of a millimeter, `T` is a trace, and `M` is a missing report.

    $ cat examples/reports.csv
    station,end,hours,amount
    Oban,2027-01-08T06:00:00Z,6,10
    Oban,2027-01-08T12:00:00Z,12,35
    Oban,2027-01-09T00:00:00Z,24,60
    Oban,2027-01-09T06:00:00Z,6,M
    Leeds,2027-01-08T06:00:00Z,6,0
    Leeds,2027-01-08T12:00:00Z,12,T
    Leeds,2027-01-08T18:00:00Z,6,9
    Leeds,2027-01-09T00:00:00Z,12,8

    $ tmp/main examples/reports.csv --period 6h
    station,start,end,status,amount,min,max,reports,conflicts
    Leeds,2027-01-08T00:00:00Z,2027-01-08T06:00:00Z,exact,0,0,0,6h@2027-01-08T06:00:00Z=0,
    Leeds,2027-01-08T06:00:00Z,2027-01-08T12:00:00Z,exact,T,T,T,6h@2027-01-08T06:00:00Z=0 12h@2027-01-08T12:00:00Z=T,
    Leeds,2027-01-08T12:00:00Z,2027-01-08T18:00:00Z,unknown,,0,,,1
    Leeds,2027-01-08T18:00:00Z,2027-01-09T00:00:00Z,unknown,,0,,,1
    Oban,2027-01-08T00:00:00Z,2027-01-08T06:00:00Z,exact,10,10,10,6h@2027-01-08T06:00:00Z=10,
    Oban,2027-01-08T06:00:00Z,2027-01-08T12:00:00Z,exact,25,25,25,6h@2027-01-08T06:00:00Z=10 12h@2027-01-08T12:00:00Z=35,
    Oban,2027-01-08T12:00:00Z,2027-01-08T18:00:00Z,range,,0,25,12h@2027-01-08T12:00:00Z=35 24h@2027-01-09T00:00:00Z=60,
    Oban,2027-01-08T18:00:00Z,2027-01-09T00:00:00Z,range,,0,25,12h@2027-01-08T12:00:00Z=35 24h@2027-01-09T00:00:00Z=60,
    Oban,2027-01-09T00:00:00Z,2027-01-09T06:00:00Z,unknown,,0,,,
    rainfeed: Leeds, conflict 1: 6h@2027-01-08T18:00:00Z=9 (line 8), 12h@2027-01-09T00:00:00Z=8 (line 9)
    rainfeed: 2 contradictory reports were set aside

Oban's second row is for 06:00 to 12:00, which no report gives by itself. But 35 fell in the twelve hours to noon, and 10 in the first six of them, so the amount is exactly 25, or 2.5 mm. The row cites those two reports. Another 25 fell by midnight, but nothing says when, so the next two rows each have a range of 0 to 25.

Leeds reported 9 for six hours, and only 8 for twelve hours that include them. Both reports are set aside as conflict 1, and the periods that they covered are unknown. The last two lines say so on standard error, and the exit code is 1.

## Options and exit codes
rainfeed reads the file that you name, or else standard input.

| Option | Meaning |
|-|-|
| `-p`, `--period LENGTH` | The length of each period, such as `30m`, `6h` or `7d`. It's required. |
| `--from TIME`, `--to TIME` | When the first period starts and the last one ends. Where one is left out, each station's periods reach as far as its lines do. |
| `-o`, `--out FILE` | Saves the feed, all or nothing, in place of printing it. |
| `--conflicts FILE` | Saves the conflicts as CSV, in place of listing them on standard error. There's a row for each report of each conflict, with its lines in the input. |
| `--rounded` | Every station [rounds](#stations-that-round) each total by itself. |
| `--rounded-stations FILE` | Only the stations listed in FILE do. Repeat it for more lists. It can't be given with `--rounded`. |

If any other option is repeated, the last one wins.

Either `--from` or `--to` also sets the boundaries, as for days that run from 09:00. With neither, periods are counted from midnight UTC on 1 January 1970, so `1w` starts on Thursdays. `1y` is 365 days, and not a calendar year.

| Exit code | Meaning |
|-|-|
| 0 | Every report was accepted. |
| 1 | **The feed was written,** but some reports were set aside. |
| 2 | The input or the options were bad, and nothing was written. |
| 3 | Writing failed. |
| 141 | The reader of a pipe went away, as `head` does. There's no message. |

## The input
The input is CSV in UTF-8, with these columns in any order. Other columns are ignored.
- `station` is any name. Spaces, no-break spaces (U+00A0) and byte-order marks (U+FEFF) around it are ignored, and a name with nothing else is a bad line.
- `end` is when the total's hours ended, in RFC 3339 with an offset. It needn't be on the hour. Digits finer than a microsecond are dropped, and a leap second counts as the second after it, so ends that differ by only that are the same.
- `hours` is 1, 6, 12 or 24.
- `amount` is whole tenths of a millimeter, with `0` for dry and `T` for a trace. Only `M` or an empty cell is a missing report, so **9999 is 999.9 mm**.
- `correction` is optional. `yes` marks a [correction](#corrections), and `no` or an empty cell an ordinary line. Anything else, even `Yes`, is a bad line. A header that spells the name with capitals is refused, and any other spelling is ignored as another column.

Three mistakes in the input go unnoticed:
- **A last line can be cut short.** It needn't end in a line break, so `125` cut to `1` is published as exactly 1. Make sure that a file is whole before you pass it in.
- **Two lone quotation marks make one cell of the lines between them.** So ditto marks in an ignored column can swallow reports, even a correction.
- **A mistyped year stretches the feed,** even once it's withdrawn. `0207` for `2027` gives 16 million hourly rows. Delete the line, or give `--from` and `--to`.

### Corrections
To correct a total, add a line with `yes` in the `correction` column:

    station,end,hours,amount,correction
    Oban,2027-01-08T06:00:00Z,6,100,
    Oban,2027-01-08T06:00:00Z,6,10,yes

- A correction replaces every ordinary line with the same station, `hours` and `end`, in whatever offset that's written. It replaces no other total, not even a longer one with the same end.
- The order of the lines means nothing. So **a total that's sent again after a correction is dropped** with no warning, unless it's marked.
- **A correction's amount doesn't replace another correction's.** Two different amounts conflict, so delete the outdated line, or change its `yes` to `no`.
- A correction whose amount is `M` or empty withdraws the total, which leaves a missing report. It replaces every amount for those hours, even a correction's. So **a withdrawal has to be deleted or unmarked before an amount can stand again.** An ordinary missing report withdraws nothing.
- A correction with nothing to replace is taken as it is. So **a withdrawal that matches nothing isn't noticed.** With `oban` for `Oban`, or the wrong offset, the total stands.
- A replaced line is never cited or in a conflict, but it still has to be a good line.
- A correction is cited, and can be set aside, like any other report. The amount that it replaced doesn't then come back.

### Stations that round
Unless you say otherwise, a station's totals have to add up exactly, to the tenth, and traces add nothing. At a station that rounds, rain falls in any fraction of a tenth, and a half rounds up:
- `0` is no rain at all.
- `T` is some rain, but less than half a tenth. So traces can add up to a measured amount.
- A number N is at least N − ½ tenths, and less than N + ½.

Its reports conflict only if no rainfall fits them all, so 10 and 10 fit a total of 19, 20 or 21. A period's amount is the rain that fell in it, rounded once in the same way. So 35 less 10 is 24 to 26, but 7 less 0 is exactly 7. A period with just the hours of an accepted report is exact, and cites that report alone.

Each list for `--rounded-stations` is CSV with a `station` column, and is read by the input's rules. A station rounds if any list names it. A list may be empty below its header, repeat a name, or name stations that aren't in the input, so **a misspelled name isn't noticed.** A list that can't be read or has a bad line is refused, and so is a run that would overwrite it.

## The feed
Amounts are ordered as `0`, `T`, `1`, `2` and so on, and times are in UTC. A period's amount is from `min` to `max`, both included.

| `status` | Meaning |
|-|-|
| `exact` | Only one value is possible. It's in `amount`, which is otherwise empty. |
| `dry_or_trace` | Nothing measurable fell, but the reports don't say whether there was a trace. |
| `range` | Any value from `min` to `max` is possible. |
| `at_least` | Something fell, but no accepted report covers part of the period, so there's no `max`. |
| `unknown` | No accepted report covers part of the period, and it may all have been dry. |

Ranges in neighboring periods depend on one another, so adding them up gives looser bounds than asking for a longer period does.

`reports` lists the reports that the bounds follow from, each as `HOURSh@END=AMOUNT`. If the station rounds, `~` takes the place of `=`, there and on standard error.

**A spreadsheet may run a station's name,** since names are written as they were given. One that starts with `=`, `+`, `-` or `@` can become a formula. If you don't trust the names, import the feed and the conflicts as text.

### Conflicts
A conflict is a group of reports that can't all be true, though they could be without any one of them. A row's `conflicts` cell has the numbers of the station's conflicts that overlap its period. A report that's in several conflicts is the first one to check.
- None of a conflict's reports is used. But **an amount that was set aside can still follow from accepted reports,** and is then published. Its row names the conflict.
- **The saved feed and conflicts can get out of step.** Each is saved by itself, the conflicts first. After a failed save, a crash or two runs at once, the feed's numbers can point to the wrong groups or to none, until the next run.

## Speed and size
The input is held in memory. A year of reports from 1,000 stations, 11 million lines, took 9 s and 2 GB, rounded or not. Correcting every total, which doubles the lines, took 11 s and 4.9 GB. A year of 1, 6, 12 and 24-hour totals renewed every hour took well under a second.

A busy station has many totals that overlap at once. **Even one contradiction slows a busy station down,** and every other station waits for it. These times are with `-p 6h`:

| One station's totals | All true | Some wrong | 24-hour totals wrong throughout |
|-|-|-|-|
| Every five minutes for a month | 0.1 s | 2 s, with one in a thousand wrong | 83 s |
| Every minute for three days | Under 0.1 s | 30 to 45 s, with one to four wrong | Stopped after eight minutes |

With true totals, three days of every minute took 0.1 s with `-p 1h`, rounded or not, and about 5 s with `-p 1m`. A month of them took 1 s with `-p 6h` and 7 s with `-p 1h`. A year of every five minutes took 10 s with `-p 6h`.

Time usually grows in proportion to the length of the record, but three things make it grow faster:
- At a busy station whose totals agree, it grows with the number of reports times the number of periods. With a contradiction, or very many periods, it grows with the square of how many totals overlap at once.
- It grows with the square of the size of one conflict. One with 7,300 reports took 8 s.
- It grows with the square of how far a subtraction has to reach, since each row cites all of it. From 12-hour totals every six hours and a single 6-hour total, 400 days of unbroken rain gave a feed of 37 MB. Dry spells keep real ones shorter.

## What's proved
`stet prove` proves these for every input and any weather, rounded or not. They start from each station's lines as they were read, and end at the values in a row. src/weather.stet defines what it means for a report to be true.

Bounds:
- If the reports cited for a period are true, the amount that fell is within its bounds, and an exact amount is the one that fell. That includes telling a trace from dry weather. At a station that rounds, that amount is the rain rounded once.
- A row cites only its station's accepted reports, so those allow no amount outside its bounds.
- A period has an upper bound only if its cited reports cover every moment of it.

Conflicts:
- Each of a station's reports is either accepted or in a conflict, and never both. A conflict holds no other reports.
- The reports of a conflict can't all be true. So if a station's reports could all be true, all are accepted.
- A row has the numbers of just the conflicts that overlap its period.

Corrections:
- A station's reports are just those of its lines that weren't replaced, by the [rules above](#corrections). It has none for hours that it withdrew.
- Changing, adding or leaving out replaced lines doesn't change which reports a station has, and nor does moving or repeating any line.

Periods and rows:
- A station's periods have the length that was asked for, and follow one another with no gap. They start at `--from` and end at `--to`, or else are the fewest that reach as far as its lines do.
- Every station gets one row for each of its periods, in order, with that period's `start`, `end`, `min` and `max`. A row is called `exact`, and has an `amount`, just when its bounds meet.
- With `--rounded`, every station is taken to round. Without it, a station is taken to round just when its name is among those read from the lists.

Reading and writing:
- A line that's read gives the end, the hours and the amount that its cells say. `M` or an empty cell is never read as an amount. The line is a correction just when it says `yes`, and is bad if it says anything but `yes`, `no` or nothing.
- In a header that's accepted, a column called `correction` is never ignored, whatever its capitals.
- Nothing is saved, and no feed is printed, until the options, the lists and the input have been checked. A run with both rounding options is refused.
- A run that writes its output exits with 1 if there were conflicts, and with 0 if there were none.

## What's only tested
The searches for the best reports aren't proved. Each chain of reports that they propose is checked on every run, by the proved code that works out a bound or a conflict from it, and a bad chain would stop the program. Nothing proves that it never stops that way, or that the searches end. A search that found nothing would keep every proved rule, so these matter as much:
- Bounds are the narrowest possible, so every amount that can be exact is. At a station that rounds, a period with just the hours of an accepted report cites it alone.
- Every contradiction is found, and no conflict has a needless member. The accepted reports rule out no report of the input.
- The feed is the same for any order of lines, repeats or other stations, whether or not those round.
- A replaced amount changes nothing that's written, and nor does a `correction` column with no corrections. A conflict never lists a replaced line's number.
- Good input, lists and options are accepted, and bad ones are refused, so a bad line is never just skipped.
- The input is split into lines and cells, its columns are found by name, and its names are trimmed. Its lines are gathered by station, with how far they reach.
- The names read from the lists are just those in the `--rounded-stations` files. The options reach the code that uses them, and the exit code reaches the caller.
- The CSV is written correctly, with the text of the `reports` and `conflicts` cells, the statuses other than `exact`, and the list of conflicts.
- Each output goes where it was asked for, and overwrites no input, list or other output. A saved feed is the old one or the new one after a crash, a power cut or two runs at once.

`stet test --scripts` runs the tests. src/main.tests says which file has each rule's examples. The main tests, in src/drawn.tests, draw whole runs and audit all that they print against a slow model, which shares nothing with the searches. No drawn record lasts over five days, or has much over two hundred totals at once. The scripts in test/ try larger ones on the built program, but check less:

| Script | What it checks |
|-|-|
| large.py | Over up to 30 years, the bounds hold the real weather, and most periods are exact. Each conflict has a wrong report, and nothing set aside is cited. |
| rounded.py | A year of rounded totals gives sound bounds and conflicts, in not much more time than unrounded ones. |
| corrections.py | Thirty years of corrected totals give the feed of a record that was always right, in not much more time. |
| busy.py | Three days of true totals every minute take under ten seconds, and the bounds hold the real rain. |
| wrong_reports.py | Wrong reports, up to one in ten, don't slow a station by much, if it reports at most every ten minutes. |
| files.py, run.sh | No output overwrites another file of the run, through the links and redirections that they try. |
