// What a station reports: an amount of precipitation over a window of time.
import time

// No gauge comes near this. It's here so that sums of reports can't overflow.
pub const max_reported_tenths = 4_294_967_295

pub type Tenths = Int where it >= 1

// At most stations rain comes in whole tenths, so totals add up exactly and traces add nothing. At
// one that rounds each total, it comes in any fraction of a tenth.
pub type Precision = whole | rounded

// A trace is precipitation too slight to measure, but it isn't dry.
pub type Amount = dry | trace | measured(Tenths)

pub fn Amount.of_tenths(tenths: Int) -> Amount {
  require tenths >= 0

  if tenths == 0 { :dry } else { :measured(tenths) }
}

pub fn Amount.tenths(self) -> Int {
  if self is :measured(tenths) { tenths } else { 0 }
}

// Amounts are ordered as 0, T, 1, 2 and so on.
pub fn Amount.rank(self) -> Int {
  match self {
    :dry => -1
    :trace => 0
    :measured(tenths) => tenths
  }
}

// What an amount's text means, in the input and in the feed. No text stands for two amounts.
pub spec fn stands_for(text: Str, amount: Amount) -> Bool {
  match amount {
    :dry => text.to_int() == 0
    :trace => text == "T"
    :measured(tenths) => text.to_int() == tenths
  }
}

pub proof fn amounts_are_kept_distinct(text: Str, one: Amount, other: Amount) {
  claim if stands_for(text, one) and stands_for(text, other) { one == other }
  claim not stands_for("", one) and not stands_for("M", one)
}

pub Amount is Shown {
  fn text(self) -> Text {
    claim stands_for(result, self)

    if self is :trace { "T" } else { "{@tenths()}" }
  }
}

// The time from `start` up to `end`. The next window can begin at `end` without overlapping.
pub data Window { start: Moment, end: Moment } where start < end

pub data Report { window: Window, amount: Amount }

pub fn Report.hours(self) -> Int { (@window.end - @window.start) / 1h }

// Whether the years 0 to 9999, which are all that a timestamp can show, include this moment.
pub fn has_timestamp(moment: Moment) -> Bool { time.min_millis <= moment.ms() <= time.max_millis }

pub fn timestamp(moment: Moment) -> Text {
  require has_timestamp(moment)

  claim time.parse(result) == moment

  stamp = time.Timestamp.of(moment)
  text = "{stamp}"
  prove time.Timestamp.parse(text) == stamp
  text
}

// A report is cited by its contents, so that the feed can be checked without the input.
pub fn Report.citation(self, precision: Precision) -> Text {
  sign = match precision {
    :whole => "="
    :rounded => "~"
  }

  "{@hours()}h@{timestamp(@window.end)}{sign}{@amount}"
}

// The order in which reports are worked through and listed.
pub fn Report.sort_key(self) -> (Moment, Moment, Int) {
  (@window.end, @window.start, @amount.rank())
}

// The moments at which the reports start and end, in order and with each one once.
pub fn moments_of(reports: [Report]) -> List<Moment> {
  var moments = List<Moment>()
  for report in reports { moments.extend([report.window.start, report.window.end]) }
  moments.sort_by_int(moment => moment.micros())
  moments.dedup()
  moments
}

pub spec fn are_among(reports: [Report], others: [Report]) -> Bool {
  every report in reports { others.has(report) }
}

// Returns the reports in order, with each one once.
pub fn in_order(reports: [Report]) -> List<Report> {
  claim are_among(reports, result) and are_among(result, reports)
  claim result.strictly_sorted((one, other) => one.sort_key() < other.sort_key())

  var sorted = reports.sorted_by(report => report.sort_key())
  sorted.dedup()
  sorted
}

// Neither the order of the reports nor their repeats make any difference.
pub proof fn order_and_repeats_are_forgotten(reports: List<Report>, others: List<Report>) {
  require are_among(reports, others), are_among(others, reports)

  claim in_order(reports) == in_order(others)

  same_members_sorted(
    in_order(reports),
    in_order(others),
    (one, other) => one.sort_key() < other.sort_key(),
  )
}
