// Short ways to write reports in tests, with times in hours from the start of 1970.
import ./chain { Step }
import ./rain { Amount, Report, Window }

pub fn hour(count: Int) -> Moment { Moment.epoch() + 1h * count }

pub fn hours(start: Int, end: Int) -> Window { Window { start: hour(start), end: hour(end) } }

pub fn total(start: Int, end: Int, tenths: Int) -> Report {
  Report { window: hours(start, end), amount: Amount.of_tenths(tenths) }
}

pub fn trace_in(start: Int, end: Int) -> Report {
  Report { window: hours(start, end), amount: :trace }
}

pub fn plus(report: Report) -> Step { Step { report, is_added: true } }
pub fn minus(report: Report) -> Step { Step { report, is_added: false } }
