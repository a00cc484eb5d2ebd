# Reviews

## 2027-01-09, at 1d75470
One bug, of speed. I found no panic, and no answer that README.md or NOTES.md rules out. But the first question for the owner, below, is about a withdrawn amount that's published without warning.

### Bugs
**1. Three days of one station take nearly seven minutes, if it renews its 24-hour total every minute.** An automatic station's log can look like this. The input has 4,320 reports, none of them wrong:

    python3 - > busy.csv <<'END'
    from datetime import datetime, timedelta
    print("station,end,hours,amount")
    for minute in range(4320):
        end = datetime(2027, 1, 1) + timedelta(minutes=minute)
        tenths = sum(earlier % 23 == 0 for earlier in range(minute - 1440, minute))
        print(f"A,{end.isoformat()}Z,24,{tenths}")
    END
    time tmp/main busy.csv -p 6h

- Right: the feed's 16 rows in seconds. A plain shortest-path search in Python took 3 s to find the same bounds in tenths, for the 15 periods that the reports cover in full.
- Seen: the feed came after 6 min 42 s, with nothing else running. With random rain and `-p 1h` it took 6 min 14 s. README.md admits that this case is slow, but gives two minutes for it. The build from 562ff5f, which added that figure, is no faster on this input, so rounding and corrections didn't cause it.

### For the owner to decide
I tried each of these, and they're in order of harm. In the first three, the lines are for one station's same hours, and only their `amount,correction` cells are shown, from the top of the file down. NOTES.md has those three as open questions, since they follow from its rule that the order of the lines changes nothing.
1. **A corrected total can't be withdrawn, and nothing says so.** `100,` then `10,yes` then `M,yes` publishes exactly 10, and exits with 0. The ticket says that a correction of `M` "withdraws the total, which leaves a missing report". Should the last line win? If order mustn't count, should this at least be a conflict, as two amounts are?
2. **A total can't be corrected twice.** `100,` then `10,yes` then `12,yes` sets aside 10 and 12, and exits with 1. A line then has to be changed by hand, which the ticket wanted to end.
3. **A total that's sent after a withdrawal or a correction is dropped silently,** unless it's marked too. `100,` then `M,yes` then `12,` gives `unknown`, and exits with 0. The ticket only replaces what was sent "before". NOTES.md's "Settled by the owner" says that a correction replaces "the ordinary lines", which is its reading and not the ticket's words.
4. **A header spelled `Correction` turns corrections off.** It's ignored as another column, so `100,` then `M,yes` publishes exactly 100, and exits with 0. A misspelled `amount` is refused, and so is a cell that says `Yes`. README.md doesn't warn of this.
5. **A withdrawal that matches nothing isn't noticed.** With `oban` for `Oban`, or the wrong offset, the wrong total stays exact and the run exits with 0. The ticket does ask for such a line to be "taken as it is".
6. **9999 is rain.** Some sources use it for "missing". Alone, it's published as exactly 999.9 mm in six hours.

The owner has already accepted these, and they behave as README.md warns: `125` cut to `1` on the last line is exactly 1, a failed save leaves the old feed with the new conflicts, a station named `=1+1` is written as it is, ends less than a microsecond apart conflict, and a name that's misspelled in the list of stations gives exactly 25 for what should be 24 to 26.

### What I tried
- About 110,000 drawn runs, judged by a separate model in Python. They had whole and rounded totals, traces, wrong and missing reports, corrections, offsets, odd periods, and chains up to 60 days long. The bounds were the narrowest and followed from the cited reports. Each conflict was real, had no needless member and listed the right lines. Order, repeats and replaced amounts didn't change the feed.
- About 20 reporting schedules, for up to 30 years, with wrong reports, stuck gauges and rounding that wasn't declared. None took over 35 s. 11 million lines from 1,000 stations took 17 s and 2 GB.
- Byte-order marks, CR and CR LF, quoted and odd names, a repeated header, empty input, the years 0 and 9999, the largest amount and odd period lengths.
- A full or closed output, a save that fails halfway, a missing folder, and piping the feed or the conflicts back in.
