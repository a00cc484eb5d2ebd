// Reads reports from CSV with the columns station, end, hours, amount and perhaps correction, and
// lists of stations.
import csv
import time
import ./corrections { Inbox, Row, Station }
import ./rain { Amount, Window }

pub table Problem  | message: Str {
  wrong_cell_count | "a row has a different number of cells than the header"
  no_station       | "the station is blank"
  bad_end          | "the end must be a time with an offset, such as 2027-01-09T06:00:00Z"
  bad_hours        | "the hours must be 1, 6, 12 or 24"
  bad_amount       | "the amount must be whole tenths of a millimeter, T for a trace or M for missing"
  negative_amount  | "the amount can't be negative"
  huge_amount      | "the amount is too large"
  bad_correction   | "the correction must be yes, no or empty"
}

// Says what's wrong with each bad line.
pub data InvalidInput { messages: List<Text> }

// Where each column is among a row's cells.
type Columns { station: Size, end: Size, hours: Size, amount: Size, correction: Size? }

// Returns the stations in order of their names.
pub fn read_stations(text: Str) -> List<Station> {
  var inboxes = Map<Text, Inbox>()
  read_table(text, find_columns, (cells, columns, line) => {
    row = parse_row(cells, columns)
    edit inbox = inboxes.get_or_insert_by(row.station, () => Inbox(row.window))
    inbox.add(row, line)
  })

  var sorted = List<Station>()
  for name, inbox in take inboxes { sorted.push(inbox.into_station(name)) }
  sorted.sort_by(station => station.name[..])
  sorted
}

// Returns the names in a list's station column.
pub fn read_station_names(text: Str) -> Set<Text> {
  var names = Set<Text>()
  read_table(
    text,
    header => find_column(header, "station"),
    (cells, column, _) => { names.add(parse_station(cells[column])) },
  )

  names
}

// Passes `read_row` each row's cells, what `read_header` returned, and the row's line number. One
// bad line makes the whole table invalid, but it's read on so that the others are named too.
fn read_table<Header>(
  text: Str,
  read_header: fn([Text]) -> Header fails InvalidInput,
  read_row: fn([Text], Header, Int) fails Problem,
) {
  var messages = List<Text>()
  {
    // `csv.named_reader` would refuse two other columns with the same name.
    var reader = csv.reader(text, ',')
    names: List<Text> = if reader.next() { reader.row } else { [] }
    header = read_header(names)
    while reader.next() {
      {
        if reader.row.size != names.size { fail Problem.wrong_cell_count }
        read_row(reader.row, header, reader.line)
      } catch problem {
        messages.push("line {reader.line}: {problem.message}")
      }
    }
  } catch csv.ParseError(error) {
    messages.push("line {error.line}: {error.kind.message()}")
  }

  if not messages.is_empty() { fail InvalidInput { messages } }
}

fn find_columns(header: [Text]) -> Columns {
  // A column that's headed correction is never ignored, whatever its capitals.
  claim if succeeds {
    every index, cell in header {
      if cell.trim().lower_ascii() == "correction" { result.correction == index }
    }
  }

  for cell in header {
    name = cell.trim()
    if name != "correction" and name.lower_ascii() == "correction" {
      fail InvalidInput {
        messages: ["the header's \"{name}\" must be spelled correction, with no capitals"],
      }
    }
  }

  Columns {
    station: find_column(header, "station"),
    end: find_column(header, "end"),
    hours: find_column(header, "hours"),
    amount: find_column(header, "amount"),
    correction: find_optional_column(header, "correction"),
  }
}

fn find_column(header: [Text], name: Str) -> Size {
  find_optional_column(header, name)
    else fail InvalidInput { messages: ["the header has no column named {name}"] }
}

fn find_optional_column(header: [Text], name: Str) -> Size? {
  if header.count(cell => cell.trim() == name) > 1 {
    fail InvalidInput { messages: ["the header has two columns named {name}"] }
  }

  header.find_where(cell => cell.trim() == name)
}

fn parse_row(cells: [Text], columns: Columns) -> Row {
  // A report covers the hours that lead up to its end.
  claim if succeeds {
    time.parse(cells[columns.end].trim()) == result.window.end
      and cells[columns.hours].trim().to_int() is some(hours)
      and hours is 1 | 6 | 12 | 24
      and (result.window.end - result.window.start).micros() == hours * 3_600_000_000
  }

  claim if succeeds { result.amount == parse_amount(cells[columns.amount].trim()) }

  // A line is a correction just when it says yes, and is refused if it says anything but that, no
  // or nothing.
  claim if succeeds {
    mark = if columns.correction is some(column) { cells[column].trim() } else { "" }
    result.is_correction == (mark == "yes") and mark is "yes" | "no" | ""
  }

  station = parse_station(cells[columns.station])
  end = time.parse(cells[columns.end].trim()) else fail Problem.bad_end
  hours = cells[columns.hours].trim().to_int() else fail Problem.bad_hours
  if hours is not 1 | 6 | 12 | 24 { fail Problem.bad_hours }
  amount = parse_amount(cells[columns.amount].trim())
  is_correction = columns.correction is some(column) and parse_correction(cells[column].trim())
  Row { station, window: Window { start: end - 1h * hours, end }, amount, is_correction }
}

fn parse_correction(cell: Str) -> Bool {
  match cell {
    "yes" => true
    "no" | "" => false
    else => fail Problem.bad_correction
  }
}

fn parse_station(cell: Str) -> Str {
  station = trim_name(cell)
  if station.is_empty() { fail Problem.no_station }
  station
}

// Spaces, no-break spaces and byte-order marks around a name aren't part of it.
fn trim_name(cell: Str) -> Str {
  var name = cell
  loop {
    var shorter = name.trim()
    for mark in ["\u{a0}", "\u{feff}"] { shorter = shorter.trim_prefix(mark).trim_suffix(mark) }
    if shorter.size == name.size { return name }
    name = shorter
  }
}

// Returns none for a missing report, which says nothing about the weather.
fn parse_amount(cell: Str) -> Amount? {
  // A missing report is never read as an amount, and an amount is read as what it says.
  claim (cell == "" or cell == "M") == (succeeds and result is none)
  claim if succeeds and result is some(amount) {
    rain.stands_for(cell, amount) and amount.tenths() <= 4_294_967_295
  }

  if cell is "" | "M" { return none }
  if cell == "T" { return :trace }
  digits = cell.trim_prefix("-")
  if digits.is_empty() or not digits.bytes.all(byte => byte.is_digit()) { fail Problem.bad_amount }
  if cell.starts_with("-") { fail Problem.negative_amount }
  tenths = digits.to_int() else fail Problem.huge_amount
  if tenths > rain.max_reported_tenths { fail Problem.huge_amount }
  Amount.of_tenths(tenths)
}
