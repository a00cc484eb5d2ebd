// Gathers a station's lines, and works out which reports its corrections and withdrawals leave.
import ./rain { Amount, Report, Window }

// A line of the input. Its amount is none if the report is missing.
pub data Row { station: Text, window: Window, amount: Amount?, is_correction: Bool }

pub data Station {
  name: Text,
  // From the start of its first report to the end of its last, counting those marked as missing.
  extent: Window,
  // Each different report, and the lines of the input that gave it. None of them was replaced.
  lines: Map<Report, List<Int>>,
}

// What a station has sent so far. A correction may be anywhere in the input, so nothing is replaced
// until all of it has been read.
pub type Inbox {
  extent: Window,
  ordinary: Map<Report, List<Int>> = Map(),
  corrections: Map<Report, List<Int>> = Map(),
  corrected: Set<Window> = Set(),  // This includes the hours of totals that were withdrawn.
  withdrawn: Set<Window> = Set(),
  received: ProofOnly<List<Row>> = proof_only([]),
}
  // It has the report of each line that it received, and no other. A missing report adds none.
  claim are_given_by(@ordinary, @received, is_correction: false)
  claim are_given_by(@corrections, @received, is_correction: true)
  claim every window: Window { @corrected.has(window) == is_corrected(window, @received) }
  claim every window: Window { @withdrawn.has(window) == is_withdrawn(window, @received) }

// `extent` is the window of the first line that will be added.
pub fn Inbox.new(extent: Window) -> Inbox { Inbox { extent } }

pub fn Inbox.add(edit self, row: Row, line: Int) {
  claim @received == old @received + [row]

  @received = proof_only(@received + [row])
  @extent = Window {
    start: min(@extent.start, row.window.start),
    end: max(@extent.end, row.window.end),
  }

  if row.is_correction { @corrected.add(row.window) }
  if row.amount is some(amount) {
    edit lines = if row.is_correction { @corrections } else { @ordinary }
    lines.get_or_insert(Report { window: row.window, amount }, []).push(line)
  } else if row.is_correction {
    @withdrawn.add(row.window)
  }
}

// Lines don't say which is newer. So a correction's amount never replaces another's, and a
// withdrawal replaces them all.
pub fn Inbox.into_station(take self, name: Str) -> Station {
  // A station's reports are just those of its lines that weren't replaced.
  claim every report: Report { result.lines.has(report) == stands(report, old @received) }

  // Nothing is left of a total that was withdrawn.
  claim every report, _ in result.lines { not is_withdrawn(report.window, old @received) }

  Inbox { extent, ordinary, corrections, corrected, withdrawn, .. } = take self
  var lines = ordinary
  lines.retain((report, _) => not corrected.has(report.window))

  for report, numbers in take corrections {
    if not withdrawn.has(report.window) { lines[report] = numbers }
  }

  prove every report: Report {
    lines.has(report)
      == ((old @corrections).has(report) and not withdrawn.has(report.window)
        or (old @ordinary).has(report) and not corrected.has(report.window))
  }

  Station { name, extent, lines }
}

spec fn Row.gives(self, report: Report) -> Bool {
  @window == report.window and @amount == report.amount
}

spec fn is_corrected(window: Window, rows: [Row]) -> Bool {
  any row in rows { row.is_correction and row.window == window }
}

spec fn is_withdrawn(window: Window, rows: [Row]) -> Bool {
  any row in rows {
    row.is_correction and row.amount is none and row.window == window
  }
}

spec fn are_given_by(reports: Map<Report, List<Int>>, rows: [Row], is_correction: Bool) -> Bool {
  every report: Report {
    reports.has(report)
      == any row in rows { row.is_correction == is_correction and row.gives(report) }
  }
}

spec fn is_replaced(row: Row, rows: [Row]) -> Bool {
  if row.is_correction {
    row.amount is not none and is_withdrawn(row.window, rows)
  } else {
    is_corrected(row.window, rows)
  }
}

spec fn stands(report: Report, rows: [Row]) -> Bool {
  any row in rows { row.gives(report) and not is_replaced(row, rows) }
}

// Replaced lines can be changed, added or left out, and any lines moved or repeated, without
// changing a station's reports.
pub proof fn replaced_lines_have_no_effect(rows: [Row], others: [Row], report: Report) {
  require every row in rows { others.has(row) or is_replaced(row, rows) }
  require every row in others { rows.has(row) or is_replaced(row, others) }

  claim stands(report, rows) == stands(report, others)
}

// A correction is only lost to a withdrawal, and a total for hours that no correction names is
// never lost.
pub proof fn no_other_report_is_lost(rows: [Row], row: Row, report: Report) {
  require rows.has(row), row.gives(report)

  claim if row.is_correction and not is_withdrawn(row.window, rows) { stands(report, rows) }
  claim if every other in rows { not other.is_correction or other.window != row.window } {
    stands(report, rows)
  }
}
