// A chain of reports to add and subtract, which limits how much fell between two moments.
//
// Think of a gauge that's never emptied. A report says how far its reading rose from the report's
// start to its end, and no reading is above a later one. So a chain can cross a report forward and
// add it, cross one backward and subtract it, or slip back in time for nothing.
import ./rain { Amount, Precision, Report, Window }
import ./weather { Shower, Weather, is_during, is_true, parts_during, showers_during }

// How far the gauge's reading can rise: up to `total`, which it may reach only if that's included.
// Of two limits, the narrower is the lesser.
pub data Limit { total: Int, is_included: Bool }

pub Limit is Ordered

pub fn at_most(total: Int) -> Limit { Limit { total, is_included: true } }
pub fn below(total: Int) -> Limit { Limit { total, is_included: false } }

pub fn Limit.plus(self, other: Limit) -> Limit {
  Limit { total: @total + other.total, is_included: @is_included and other.is_included }
}

// Whether the reading has to fall.
pub fn Limit.is_negative(self) -> Bool { @total < 0 or @total == 0 and not @is_included }

// What the gauge counts. Tenths give measured amounts, and showers tell a trace from dry weather.
// Half tenths do both jobs for rounded totals, whose limits lie halfway between two amounts.
pub table Measure | precision: Precision {
  tenths          | :whole
  showers         | :whole
  half_tenths     | :rounded
}

pub fn measures_for(precision: Precision) -> List<Measure> {
  Measure.all.filter(measure => measure.precision == precision)
}

// The limit from the start of a report of this amount to its end, if there is one.
pub fn Measure.added(self, amount: Amount) -> Limit? {
  match (self, amount) {
    (_, :dry) => at_most(0)
    (:tenths, _) => at_most(amount.tenths())
    (:showers, _) => none
    (:half_tenths, _) => below(2 * amount.tenths() + 1)
  }
}

// The limit from the end of a report of this amount back to its start.
pub fn Measure.subtracted(self, amount: Amount) -> Limit {
  match (self, amount) {
    (:tenths, :measured(tenths)) => at_most(-tenths)
    (:showers, :trace) => at_most(-1)
    (:half_tenths, :trace) => below(0)
    (:half_tenths, :measured(tenths)) => at_most(1 - 2 * tenths)
    else => at_most(0)
  }
}

pub data Step { report: Report, is_added: Bool }
pub data Chain { measure: Measure, steps: List<Step> }

pub fn Step.origin(self) -> Moment {
  if @is_added { @report.window.start } else { @report.window.end }
}

pub fn Chain.reports(self) -> List<Report> { @steps.map(step => step.report) }

pub spec fn Chain.crosses(self, report: Report) -> Bool {
  any step in @steps { step.report == report }
}

pub spec fn Chain.only_uses(self, reports: [Report]) -> Bool {
  every step in @steps { reports.has(step.report) }
}

pub spec fn Chain.is_true(self, weather: Weather) -> Bool {
  every step in @steps { is_true(step.report, @measure.precision, weather) }
}

// Returns how far the gauge's reading at `to` can be above its reading at `from`, or none if the
// steps don't lead there.
pub fn Chain.limit(self, from: Moment, to: Moment) -> Limit? {
  claim if result is some(limit) {
    every weather: Weather {
      if @is_true(weather) { rose_within(weather, @measure, from, to, limit) }
    }
  }

  // A chain can't get past a moment that no report covers.
  claim if result is not none {
    every moment: Moment {
      if from <= moment < to {
        any step in @steps { is_during(moment, step.report.window) }
      }
    }
  }

  var position = from, limit = at_most(0)
  for done, step in @steps {
    invariant every weather: Weather {
      if @is_true(weather) { rose_within(weather, @measure, from, position, limit) }
    }

    invariant every moment: Moment {
      if from <= moment < position {
        any i in 0..done { is_during(moment, @steps[i].report.window) }
      }
    }

    if step.origin() > position { return none }

    // Slipping back to the step's origin can't raise the reading.
    prove every weather: Weather {
      reading(weather.showers, @measure, step.origin())
        <= reading(weather.showers, @measure, position)
    }

    if step.is_added {
      limit = limit.plus(try @measure.added(step.report.amount))
      position = step.report.window.end
    } else {
      limit = limit.plus(@measure.subtracted(step.report.amount))
      position = step.report.window.start
    }
  }

  if to > position { return none }
  limit
}

spec fn counted(shower: Shower, measure: Measure, moment: Moment) -> Int {
  if shower.at >= moment { 0 } else if measure is :showers { 1 } else { shower.parts }
}

pub spec fn reading(showers: [Shower], measure: Measure, moment: Moment) -> Int {
  showers.sum(shower => counted(shower, measure, moment))
}

pub spec fn rise(showers: [Shower], measure: Measure, window: Window) -> Int {
  reading(showers, measure, window.end) - reading(showers, measure, window.start)
}

pub spec fn rose_within(
  weather: Weather,
  measure: Measure,
  from: Moment,
  to: Moment,
  limit: Limit,
) -> Bool {
  rose = reading(weather.showers, measure, to) - reading(weather.showers, measure, from)
  most = if measure is :half_tenths { limit.total * weather.half_tenth } else { limit.total }
  if limit.is_included { rose <= most } else { rose < most }
}

pub proof fn rise_is_what_fell(showers: [Shower], window: Window) {
  claim rise(showers, :tenths, window) == parts_during(showers, window)
  claim rise(showers, :half_tenths, window) == parts_during(showers, window)
  claim rise(showers, :showers, window) == showers_during(showers, window)
  claim parts_during(showers, window) >= 0 and showers_during(showers, window) >= 0
  claim if showers_during(showers, window) == 0 { parts_during(showers, window) == 0 }

  if showers.size > 0 { rise_is_what_fell(showers[..showers.size - 1], window) }
}
