// Reads reports from CSV with the columns station, end, hours, amount and perhaps correction, and
// lists of stations.
import csv
import time
import ./rain { Amount, Report, Window }

pub data Station {
  name: Text,
  // From the start of its first report to the end of its last, counting those marked as missing.
  extent: Window,
  // Each different report, and the lines of the input that gave it. None of them was replaced.
  lines: Map<Report, List<Int>>,
}

pub table Problem  | message: Str {
  wrong_cell_count | "a row has a different number of cells than the header"
  no_station       | "the station is blank"
  bad_end          | "the end must be a time with an offset, such as 2027-01-09T06:00:00Z"
  bad_hours        | "the hours must be 1, 6, 12 or 24"
  bad_amount       | "the amount must be whole tenths of a millimeter, T for a trace or M for missing"
  negative_amount  | "the amount can't be negative"
  huge_amount      | "the amount is too large"
  bad_correction   | "the correction must be yes, no or empty"
}

// Says what's wrong with each bad line.
pub data InvalidInput { messages: List<Text> }

// How many cells a row has, and where each column is among them.
type Columns { count: Size, station: Size, end: Size, hours: Size, amount: Size, correction: Size? }

// A line of the input. Its amount is none if the report is missing.
type Row { station: Text, window: Window, amount: Amount?, is_correction: Bool }

// What a station has sent so far. A correction may be anywhere in the input, so nothing is replaced
// until all of it has been read.
type Inbox {
  extent: Window,
  ordinary: Map<Report, List<Int>> = Map(),
  corrections: Map<Report, List<Int>> = Map(),
  corrected: Set<Window> = Set(),  // This includes the hours of totals that were withdrawn.
  withdrawn: Set<Window> = Set(),
  received: ProofOnly<List<Row>> = proof_only([]),
}
  // It has the report of each line that it received, and no other. A missing report adds none.
  claim are_given_by(@ordinary, @received, is_correction: false)
  claim are_given_by(@corrections, @received, is_correction: true)
  claim every window: Window { @corrected.has(window) == is_corrected(window, @received) }
  claim every window: Window { @withdrawn.has(window) == is_withdrawn(window, @received) }

spec fn Row.gives(self, report: Report) -> Bool {
  @window == report.window and @amount == report.amount
}

spec fn is_corrected(window: Window, rows: [Row]) -> Bool {
  any row in rows { row.is_correction and row.window == window }
}

spec fn is_withdrawn(window: Window, rows: [Row]) -> Bool {
  any row in rows {
    row.is_correction and row.amount is none and row.window == window
  }
}

spec fn are_given_by(reports: Map<Report, List<Int>>, rows: [Row], is_correction: Bool) -> Bool {
  every report: Report {
    reports.has(report)
      == any row in rows { row.is_correction == is_correction and row.gives(report) }
  }
}

spec fn is_replaced(row: Row, rows: [Row]) -> Bool {
  if row.is_correction {
    row.amount is not none and is_withdrawn(row.window, rows)
  } else {
    is_corrected(row.window, rows)
  }
}

spec fn stands(report: Report, rows: [Row]) -> Bool {
  any row in rows { row.gives(report) and not is_replaced(row, rows) }
}

// Returns the stations in order of their names. One bad line makes the whole input invalid.
pub fn read_stations(text: Str) -> List<Station> {
  var inboxes = Map<Text, Inbox>(), messages = List<Text>()
  {
    // `csv.named_reader` would refuse two other columns with the same name.
    var reader = csv.reader(text, ',')
    columns = find_columns(if reader.next() { reader.row } else { [] })
    while reader.next() {
      row = parse_row(reader.row, columns) catch problem {
        messages.push("line {reader.line}: {problem.message}")
        continue
      }

      edit inbox = inboxes.get_or_insert_by(row.station, () => Inbox { extent: row.window })
      inbox.add(row, reader.line)
    }
  } catch csv.ParseError(error) {
    messages.push("line {error.line}: {error.kind.message()}")
  }

  if not messages.is_empty() { fail InvalidInput { messages } }
  var sorted = List<Station>()
  for name, inbox in take inboxes { sorted.push(inbox.into_station(name)) }
  sorted.sort_by(station => station.name[..])
  sorted
}

// Returns the names in a list's station column. One bad line makes the whole list invalid.
pub fn read_station_names(text: Str) -> Set<Text> {
  var names = Set<Text>(), messages = List<Text>()
  {
    var reader = csv.reader(text, ',')
    header: List<Text> = if reader.next() { reader.row } else { [] }
    column = find_column(header, "station")
    while reader.next() {
      name = parse_station(reader.row, header.size, column) catch problem {
        messages.push("line {reader.line}: {problem.message}")
        continue
      }

      names.add(name)
    }
  } catch csv.ParseError(error) {
    messages.push("line {error.line}: {error.kind.message()}")
  }

  if not messages.is_empty() { fail InvalidInput { messages } }
  names
}

fn Inbox.add(edit self, row: Row, line: Int) {
  claim @received == old @received + [row]

  @received = proof_only(@received + [row])
  @extent = Window {
    start: min(@extent.start, row.window.start),
    end: max(@extent.end, row.window.end),
  }

  if row.is_correction { @corrected.add(row.window) }
  if row.amount is some(amount) {
    edit lines = if row.is_correction { @corrections } else { @ordinary }
    lines.get_or_insert(Report { window: row.window, amount }, []).push(line)
  } else if row.is_correction {
    @withdrawn.add(row.window)
  }
}

// Lines don't say which is newer. So a correction's amount never replaces another's, and a
// withdrawal replaces them all.
fn Inbox.into_station(take self, name: Str) -> Station {
  // A station's reports are just those of its lines that weren't replaced.
  claim every report: Report { result.lines.has(report) == stands(report, old @received) }

  // Nothing is left of a total that was withdrawn.
  claim every report, _ in result.lines { not is_withdrawn(report.window, old @received) }

  Inbox { extent, ordinary, corrections, corrected, withdrawn, .. } = take self
  var lines = ordinary
  lines.retain((report, _) => not corrected.has(report.window))

  for report, numbers in take corrections { lines[report] = numbers }
  prove every report: Report {
    lines.has(report)
      == ((old @corrections).has(report)
        or (old @ordinary).has(report) and not corrected.has(report.window))
  }

  lines.retain((report, _) => not withdrawn.has(report.window))
  Station { name, extent, lines }
}

// Replaced lines can be changed, added or left out, and any lines moved or repeated, without
// changing a station's reports.
pub proof fn replaced_lines_have_no_effect(rows: [Row], others: [Row], report: Report) {
  require every row in rows { others.has(row) or is_replaced(row, rows) }
  require every row in others { rows.has(row) or is_replaced(row, others) }

  claim stands(report, rows) == stands(report, others)
}

// A correction is only lost to a withdrawal, and a total for hours that no correction names is
// never lost.
pub proof fn no_other_report_is_lost(rows: [Row], row: Row, report: Report) {
  require rows.has(row), row.gives(report)

  claim if row.is_correction and not is_withdrawn(row.window, rows) { stands(report, rows) }
  claim if every other in rows { not other.is_correction or other.window != row.window } {
    stands(report, rows)
  }
}

fn find_columns(header: [Text]) -> Columns {
  // A column that's headed correction is never ignored, whatever its capitals.
  claim if succeeds {
    every index, cell in header {
      if cell.trim().lower_ascii() == "correction" { result.correction == index }
    }
  }

  for cell in header {
    name = cell.trim()
    if name != "correction" and name.lower_ascii() == "correction" {
      fail InvalidInput {
        messages: ["the header's \"{name}\" must be spelled correction, with no capitals"],
      }
    }
  }

  Columns {
    count: header.size,
    station: find_column(header, "station"),
    end: find_column(header, "end"),
    hours: find_column(header, "hours"),
    amount: find_column(header, "amount"),
    correction: find_optional_column(header, "correction"),
  }
}

fn find_column(header: [Text], name: Str) -> Size {
  find_optional_column(header, name)
    else fail InvalidInput { messages: ["the header has no column named {name}"] }
}

fn find_optional_column(header: [Text], name: Str) -> Size? {
  if header.count(cell => cell.trim() == name) > 1 {
    fail InvalidInput { messages: ["the header has two columns named {name}"] }
  }

  header.find_where(cell => cell.trim() == name)
}

fn parse_row(cells: [Text], columns: Columns) -> Row {
  // A report covers the hours that lead up to its end.
  claim if succeeds {
    time.parse(cells[columns.end].trim()) == result.window.end
      and cells[columns.hours].trim().to_int() is some(hours)
      and hours is 1 | 6 | 12 | 24
      and (result.window.end - result.window.start).micros() == hours * 3_600_000_000
  }

  claim if succeeds { result.amount == parse_amount(cells[columns.amount].trim()) }

  // A line is a correction just when it says yes, and is refused if it says anything but that, no
  // or nothing.
  claim if succeeds {
    mark = if columns.correction is some(column) { cells[column].trim() } else { "" }
    result.is_correction == (mark == "yes") and mark is "yes" | "no" | ""
  }

  station = parse_station(cells, columns.count, columns.station)
  end = time.parse(cells[columns.end].trim()) else fail Problem.bad_end
  hours = cells[columns.hours].trim().to_int() else fail Problem.bad_hours
  if hours is not 1 | 6 | 12 | 24 { fail Problem.bad_hours }
  amount = parse_amount(cells[columns.amount].trim())
  is_correction = columns.correction is some(column) and parse_correction(cells[column].trim())
  Row { station, window: Window { start: end - 1h * hours, end }, amount, is_correction }
}

fn parse_correction(cell: Str) -> Bool {
  match cell {
    "yes" => true
    "no" | "" => false
    else => fail Problem.bad_correction
  }
}

// Every row, of reports or of a list, has as many cells as its header and names a station.
fn parse_station(cells: [Text], cell_count: Size, column: Size) -> Str {
  if cells.size != cell_count { fail Problem.wrong_cell_count }
  station = trim_name(cells[column])
  if station.is_empty() { fail Problem.no_station }
  station
}

// Spaces, no-break spaces and byte-order marks around a name aren't part of it.
fn trim_name(cell: Str) -> Str {
  var name = cell
  loop {
    var shorter = name.trim()
    for mark in ["\u{a0}", "\u{feff}"] { shorter = shorter.trim_prefix(mark).trim_suffix(mark) }
    if shorter.size == name.size { return name }
    name = shorter
  }
}

// Returns none for a missing report, which says nothing about the weather.
fn parse_amount(cell: Str) -> Amount? {
  // A missing report is never read as an amount, and an amount is read as what it says.
  claim (cell == "" or cell == "M") == (succeeds and result is none)
  claim if succeeds and result is some(amount) {
    rain.stands_for(cell, amount) and amount.tenths() <= 4_294_967_295
  }

  if cell is "" | "M" { return none }
  if cell == "T" { return :trace }
  digits = cell.trim_prefix("-")
  if digits.is_empty() or not digits.bytes.all(byte => byte.is_digit()) { fail Problem.bad_amount }
  if cell.starts_with("-") { fail Problem.negative_amount }
  tenths = digits.to_int() else fail Problem.huge_amount
  if tenths > rain.max_reported_tenths { fail Problem.huge_amount }
  Amount.of_tenths(tenths)
}
