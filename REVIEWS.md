# Reviews

## 2027-01-09, at 1d75470
One bug, of speed. I found no panic, and no answer that README.md or NOTES.md rules out. But the first question for the owner, below, is about a withdrawn amount that's published without warning.

### Bugs
**1. Three days of one station take nearly seven minutes, if it renews its 24-hour total every minute.** An automatic station's log can look like this. The input has 4,320 reports, none of them wrong:

    python3 - > busy.csv <<'END'
    from datetime import datetime, timedelta
    print("station,end,hours,amount")
    for minute in range(4320):
        end = datetime(2027, 1, 1) + timedelta(minutes=minute)
        tenths = sum(earlier % 23 == 0 for earlier in range(minute - 1440, minute))
        print(f"A,{end.isoformat()}Z,24,{tenths}")
    END
    time tmp/main busy.csv -p 6h

- Right: the feed's 16 rows in seconds. A plain shortest-path search in Python took 3 s to find the same bounds in tenths, for the 15 periods that the reports cover in full.
- Seen: the feed came after 6 min 42 s, with nothing else running. With random rain and `-p 1h` it took 6 min 14 s. README.md admits that this case is slow, but gives two minutes for it. The build from 562ff5f, which added that figure, is no faster on this input, so rounding and corrections didn't cause it.

### For the owner to decide
I tried each of these, and they're in order of harm. In the first three, the lines are for one station's same hours, and only their `amount,correction` cells are shown, from the top of the file down. NOTES.md has those three as open questions, since they follow from its rule that the order of the lines changes nothing.
1. **A corrected total can't be withdrawn, and nothing says so.** `100,` then `10,yes` then `M,yes` publishes exactly 10, and exits with 0. The ticket says that a correction of `M` "withdraws the total, which leaves a missing report". Should the last line win? If order mustn't count, should this at least be a conflict, as two amounts are?
2. **A total can't be corrected twice.** `100,` then `10,yes` then `12,yes` sets aside 10 and 12, and exits with 1. A line then has to be changed by hand, which the ticket wanted to end.
3. **A total that's sent after a withdrawal or a correction is dropped silently,** unless it's marked too. `100,` then `M,yes` then `12,` gives `unknown`, and exits with 0. The ticket only replaces what was sent "before". NOTES.md's "Settled by the owner" says that a correction replaces "the ordinary lines", which is its reading and not the ticket's words.
4. **A header spelled `Correction` turns corrections off.** It's ignored as another column, so `100,` then `M,yes` publishes exactly 100, and exits with 0. A misspelled `amount` is refused, and so is a cell that says `Yes`. README.md doesn't warn of this.
5. **A withdrawal that matches nothing isn't noticed.** With `oban` for `Oban`, or the wrong offset, the wrong total stays exact and the run exits with 0. The ticket does ask for such a line to be "taken as it is".
6. **9999 is rain.** Some sources use it for "missing". Alone, it's published as exactly 999.9 mm in six hours.

The owner has already accepted these, and they behave as README.md warns: `125` cut to `1` on the last line is exactly 1, a failed save leaves the old feed with the new conflicts, a station named `=1+1` is written as it is, ends less than a microsecond apart conflict, and a name that's misspelled in the list of stations gives exactly 25 for what should be 24 to 26.

### What I tried
- About 110,000 drawn runs, judged by a separate model in Python. They had whole and rounded totals, traces, wrong and missing reports, corrections, offsets, odd periods, and chains up to 60 days long. The bounds were the narrowest and followed from the cited reports. Each conflict was real, had no needless member and listed the right lines. Order, repeats and replaced amounts didn't change the feed.
- About 20 reporting schedules, for up to 30 years, with wrong reports, stuck gauges and rounding that wasn't declared. None took over 35 s. 11 million lines from 1,000 stations took 17 s and 2 GB.
- Byte-order marks, CR and CR LF, quoted and odd names, a repeated header, empty input, the years 0 and 9999, the largest amount and odd period lengths.
- A full or closed output, a save that fails halfway, a missing folder, and piping the feed or the conflicts back in.

## 2027-01-09, second review, at ff7ee1b
One more bug, also of speed. I found no panic, no lost file and no wrong bound. The code hasn't changed since the review above, so its bug and questions still stand, and I don't repeat them.

### Bugs
**1. A month of one station takes three and a half minutes, if its 24-hour totals are wrong throughout.** This station sends its 1 and 24-hour totals every five minutes, but gives the rain since midnight as the 24-hour one. That's an easy slip in setting up a logger. The input has 17,280 reports:

    python3 - > daily.csv <<'END'
    import random
    from datetime import datetime, timedelta
    from itertools import accumulate
    random.seed(1)
    gauge = list(accumulate(random.choice([0, 0, 1, 2]) for _ in range(288 * 31)))
    print("station,end,hours,amount")
    for tick in range(288, len(gauge)):
        end = (datetime(2027, 1, 1) + timedelta(minutes=5 * tick)).isoformat()
        print(f"A,{end}Z,1,{gauge[tick] - gauge[tick - 12]}")
        print(f"A,{end}Z,24,{gauge[tick] - gauge[(tick - 1) // 288 * 288]}")
    END
    time tmp/main daily.csv -p 6h --conflicts conflicts.csv

- Right: the feed's 124 rows and the conflicts in well under a minute. With true totals (`gauge[tick - 288]` in the last line), the same month takes 17 s. test/wrong_reports.py says that setting reports aside may take "a few times as long", and allows ten times.
- Seen: 3 min 33 s, or twelve times as long, with nothing else running. No conflict had more than 16 reports, and README.md's "Size" doesn't warn of having many small ones. Every other station's rows wait too.
- A fault that starts partway is slow as well. Four days of this station took 2.5 s with true totals, but about 20 s if its clock went back an hour halfway, or if it changed to whole millimeters.
- This is milder than the first review's bug, which needed no wrong report. Stations that report every 15 minutes or less often took at most 12 s in my 400 timed runs, even with such faults. The machine's speed varied by about two times during the session, so go by the ratios.

### For the owner to decide
I tried each of these, and they're in order of harm. All but the last exit with 0 and print no warning.
1. **A second `--rounded-stations` silently replaces the first.** With `--rounded-stations north.csv --rounded-stations south.csv`, the stations in north.csv are taken not to round. So 35 less 10 is published there as exactly 25, in place of 24 to 26. Many tools let the last option win, but should this be refused, or the lists joined?
2. **A ditto mark in an ignored column can swallow lines.** If two lines each have just `"` as their note, CSV makes one cell of all that's between the marks. This publishes exactly 100, since the correction is never read. It's valid CSV, and one mark alone is refused. Should a cell that runs over several lines get a warning?

       station,end,hours,amount,correction,note
       Oban,2027-01-08T06:00:00Z,6,100,,"
       Oban,2027-01-08T06:00:00Z,6,10,yes,"

3. **An invisible character makes a second station.** If corrections are appended from a file that has a byte-order mark and no header, the mark becomes part of the first one's station. The feed then has two stations that both look like `Oban`, with exactly 100 and exactly 10 for the same hours. A no-break space after a name also makes a second station.
4. **One mistyped year fills the feed, and a withdrawal doesn't undo it.** Two lines, one with `0207` for `2027`, gave 16 million rows and 925 MB with `-p 1h`. Adding `M,yes` for the wrong line gave as many, since a missing report's hours are in the feed. So the line has to be deleted by hand, unless `--from` and `--to` are given.
5. **`-p 1y` is accepted, but isn't a calendar year.** It's 365 days counted from 1970, so January 2027 is in a period from 2026-12-18 to 2027-12-18. Likewise `1w` starts on Thursdays. README.md mentions neither unit. Months are refused.
6. **The feed can publish as exact the very amount that it set aside.** Take 6-hour totals of 10 at 06:00 and 10 at 12:00, 12-hour totals of 50 at 12:00 and 0 at midnight, and a 24-hour total of 50 at midnight. The first three are set aside. With `-p 12h`, the morning is then exactly 50, from the other two, though the station's 6-hour totals make it 20. The row does name the conflict, and the run exits with 1. NOTES.md's rule 6 allows this by the word "single", but it opens with "The feed never takes sides".

### What I tried
- About 1,150 drawn records of a week to ten years, with periods from an hour to 365 days, with and without rounding. They had ends that are seconds or minutes late, and faults that last: a clock change, wrong units, wrong `hours`, totals since midnight or since the gauge was installed, resent lines with a new time, and two stations with one name.
- A separate model in Python judged 600 of those. The accepted reports always agreed, all 16,727 sampled rows had the narrowest bounds, and no sampled report that was set aside was ruled out.
- Repeated, joined and empty options, odd period lengths and file names, and named pipes, descriptors and closed or full standard error as outputs.
- Quoted cells over several lines and their line numbers, odd spellings of times and numbers, and offsets that cross the years 0 and 9999.
- 4.5 GB of input through a pipe, and a million stations.
- Four signals during a save, two runs saving to one file, and the input renamed over during a run. The saved feed was always whole, and kept its permissions. A stopped save leaves a hidden file, which the next one removes.
