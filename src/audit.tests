// Checks all that a run wrote against its input, as a reader of the two CSV files could.
import csv
import time
import ./model
import ./plain
import ./rain { Precision, Report, Window }
import ./runs { Line, Run }

// A row of the feed, with its values as the model counts them.
pub data Row {
  station: Text,
  window: Window,
  status: Text,
  amount: Int?,
  least: Int,
  most: Int?,
  cited: List<Report>,
  conflict_numbers: List<Int>,
}

// A row of the conflicts.
type Member { station: Text, number: Int, report: Report, line_numbers: List<Int> }

pub fn read_rows(feed: Str, precision: Precision) -> List<Row> {
  csv.rows(feed, ',')[1..].map(cells => {
    [station, start, end, status, amount, least, most, cited, numbers] =
      cells else panic("a row has nine cells")
    Row {
      station,
      window: Window { start: moment_in(start), end: moment_in(end) },
      status,
      amount: if amount == "" { none } else { value_in(amount) },
      least: value_in(least),
      most: if most == "" { none } else { value_in(most) },
      cited: cited.words().map(word => citation_in(word, precision)),
      conflict_numbers: numbers.words().map(word => number_in(word)),
    }
  })
}

fn read_members(conflicts: Str) -> List<Member> {
  csv.rows(conflicts, ',')[1..].map(cells => {
    [station, number, end, hours, amount, lines] = cells else panic("a row has six cells")
    Member {
      station,
      number: number_in(number),
      report: report_in(hours, end, amount),
      line_numbers: lines.words().map(word => number_in(word)),
    }
  })
}

fn moment_in(cell: Str) -> Moment { time.parse(cell) else panic("the cell isn't a time") }

fn number_in(cell: Str) -> Int { cell.to_int() else panic("the cell isn't a number") }

fn value_in(cell: Str) -> Int {
  match cell {
    "0" => -1
    "T" => 0
    else => number_in(cell)
  }
}

fn citation_in(word: Str, precision: Precision) -> Report {
  (hours, some(rest)) = word.cut_text("h@") else panic("a citation has an end")
  sign = if precision is :rounded { "~" } else { "=" }
  (end, some(amount)) = rest.cut_text(sign) else panic("a citation has an amount")
  report_in(hours, end, amount)
}

fn report_in(hours: Str, end: Str, amount: Str) -> Report {
  Report {
    window: Window { start: moment_in(end) - 1h * number_in(hours), end: moment_in(end) },
    amount: model.amount_of(value_in(amount)),
  }
}

// Returns how many reports were set aside.
pub fn check_run(run: Run, feed: Str, conflicts: Str) -> Int {
  rows = read_rows(feed, run.precision)
  members = read_members(conflicts)
  stations = Set.of(run.lines.map(line => line.station)).keys().sorted()
  expect rows.map(row => (row.station, row.window))
    == stations.flat_map(name => periods_of(run, name).map(window => (name, window)))
  expect members.all(member => stations.has(member.station))

  for member in members { expect member.line_numbers == line_numbers_of(run, member) }
  for name in stations {
    lines = run.lines.filter(line => line.station == name and not run.replaces(line))
    groups = groups_in(members.filter(member => member.station == name))
    check_station(lines, groups, rows.filter(row => row.station == name), run.precision)
  }

  Set.of(members.map(member => (member.station, member.report))).size
}

// Starts from any boundary, and walks to the first period.
fn periods_of(run: Run, station: Str) -> List<Window> {
  windows = run.lines.filter(line => line.station == station).map(line => line.window)
  first = run.from else windows.map(window => window.start).min() else panic("it has a line")
  last = run.to else windows.map(window => window.end).max() else panic("it has a line")
  near_first = Moment.epoch() + run.length * ((first - Moment.epoch()) / run.length)
  var start = run.from else run.to else near_first
  while start + run.length <= first { start += run.length }
  while start > first { start -= run.length }

  var periods = List<Window>()
  while start < last {
    periods.push(Window { start, end: start + run.length })
    start += run.length
  }

  periods
}

// The header is line 1, and a station's name may take more than one line.
fn line_numbers_of(run: Run, member: Member) -> List<Int> {
  var numbers = List<Int>(), number = 2
  for line in run.lines {
    if line.station == member.station
        and line.report() == member.report
        and not run.replaces(line) {
      numbers.push(number)
    }

    number += line.station.lines().size
  }

  numbers
}

// A station's conflicts are numbered from 1, in order of the time at which a member first ends.
fn groups_in(members: [Member]) -> List<List<Report>> {
  var groups = List<List<Report>>()
  for member in members {
    if member.number != groups.size { groups.push([]) }
    expect member.number == groups.size
    groups[groups.size - 1].push(member.report)
  }

  expect groups.filter_map(group => group.map(report => report.window.end).min()).is_sorted()
  groups
}

fn check_station(lines: [Line], groups: [List<Report>], rows: [Row], precision: Precision) {
  reports = Set.of(lines.filter_map(line => line.report())).keys()
  for group in groups {
    expect not plain.can_all_be_true(group, precision)
    for index, left_out in group {
      expect reports.has(left_out)
      expect plain.can_all_be_true(group[..index] + group[index + 1..], precision)
    }
  }

  // The accepted reports agree, and rule out no report of the input.
  accepted = reports.filter(report => not groups.any(group => group.has(report)))
  for report in reports { expect plain.can_all_be_true(accepted + [report], precision) }

  for row in rows {
    check_bounds(row, accepted, precision)
    expect row.status == status_for(row.least, row.most)
    expect row.amount == if row.most == row.least { row.most } else { none }
    expect row.conflict_numbers == List
      .filled_by(groups.size, index => index + 1)
      .filter(number => groups[number - 1].any(report => overlap(report.window, row.window)))
  }
}

// More than all of a drawn run's reports together.
const deluge = 1_000_000

// All of the accepted reports allow each bound, and the cited ones alone allow nothing beyond it.
fn check_bounds(row: Row, accepted: [Report], precision: Precision) {
  expect row.cited.all(report => accepted.has(report))
  expect Set.of(row.cited).size == row.cited.size
  expect plain.allows(accepted, row.window, row.least, precision)
  expect plain.allows(accepted, row.window, row.most else deluge, precision)
  if row.least > -1 {
    expect not plain.allows(row.cited, row.window, row.least - 1, precision)
  }

  if row.most is some(most) {
    expect not plain.allows(row.cited, row.window, most + 1, precision)
  }

  if row.status == "unknown" { expect row.cited.is_empty() }
  if precision is :rounded
      and accepted.first_where(report => report.window == row.window) is some(own) {
    expect row.cited == [own] and row.amount == model.value_of(own.amount)
  }
}

fn status_for(least: Int, most: Int?) -> Str {
  if most is none {
    return if least == -1 { "unknown" } else { "at_least" }
  }

  if most == least { "exact" } else if most == 0 { "dry_or_trace" } else { "range" }
}

fn overlap(one: Window, other: Window) -> Bool {
  max(one.start, other.start) < min(one.end, other.end)
}
