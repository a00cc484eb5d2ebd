// A chain of reports to add and subtract, which limits how much fell between two moments.
//
// Think of a gauge that's never emptied. A report says how far its reading rose from the report's
// start to its end, and no reading is above a later one. So a chain can cross a report forward and
// add it, cross one backward and subtract it, or slip back in time for nothing.
import ./rain { Amount, Report, Window }
import ./weather { Shower, is_during, is_true, showers_during, tenths_during }

// What the gauge counts. Tenths give measured amounts, and showers tell a trace from dry weather.
pub type Measure = tenths | showers

pub fn Measure.least(self, amount: Amount) -> Int {
  match self {
    :tenths => amount.tenths()
    :showers => if amount is :trace { 1 } else { 0 }
  }
}

// Returns none if there's no limit.
pub fn Measure.most(self, amount: Amount) -> Int? {
  match self {
    :tenths => amount.tenths()
    :showers => if amount is :dry { 0 } else { none }
  }
}

pub data Step { report: Report, is_added: Bool }
pub data Chain { measure: Measure, steps: List<Step> }

pub fn Step.origin(self) -> Moment {
  if @is_added { @report.window.start } else { @report.window.end }
}

pub fn Chain.reports(self) -> List<Report> { @steps.map(step => step.report) }

pub spec fn Chain.crosses(self, report: Report) -> Bool {
  any step in @steps { step.report == report }
}

pub spec fn Chain.only_uses(self, reports: [Report]) -> Bool {
  every step in @steps { reports.has(step.report) }
}

pub spec fn Chain.is_true(self, showers: [Shower]) -> Bool {
  every step in @steps { is_true(step.report, showers) }
}

// Returns the most that the gauge's reading at `to` can be above its reading at `from`, or none if
// the steps don't lead there.
pub fn Chain.limit(self, from: Moment, to: Moment) -> Int? {
  claim if result is some(limit) {
    every showers: List<Shower> {
      if @is_true(showers) {
        reading(showers, @measure, to) - reading(showers, @measure, from) <= limit
      }
    }
  }

  // A chain can't get past a moment that no report covers.
  claim if result is not none {
    every moment: Moment {
      if from <= moment < to {
        any step in @steps { is_during(moment, step.report.window) }
      }
    }
  }

  var position = from, total = 0
  for done, step in @steps {
    invariant every showers: List<Shower> {
      if @is_true(showers) {
        reading(showers, @measure, position) - reading(showers, @measure, from) <= total
      }
    }

    invariant every moment: Moment {
      if from <= moment < position {
        any i in 0..done { is_during(moment, @steps[i].report.window) }
      }
    }

    if step.origin() > position { return none }

    // Slipping back to the step's origin can't raise the reading.
    prove every showers: List<Shower> {
      reading(showers, @measure, step.origin()) <= reading(showers, @measure, position)
    }

    prove every showers: List<Shower> {
      if is_true(step.report, showers) { rose_as_reported(showers, @measure, step.report) }
    } by {
      report_limits_rise(showers, @measure, step.report)
    }

    if step.is_added {
      total += try @measure.most(step.report.amount)
      position = step.report.window.end
    } else {
      total -= @measure.least(step.report.amount)
      position = step.report.window.start
    }
  }

  if to > position { return none }
  total
}

spec fn counted(shower: Shower, measure: Measure, moment: Moment) -> Int {
  if shower.at >= moment { 0 } else if measure is :tenths { shower.tenths } else { 1 }
}

pub spec fn reading(showers: [Shower], measure: Measure, moment: Moment) -> Int {
  showers.sum(shower => counted(shower, measure, moment))
}

pub spec fn rise(showers: [Shower], measure: Measure, window: Window) -> Int {
  reading(showers, measure, window.end) - reading(showers, measure, window.start)
}

spec fn rose_as_reported(showers: [Shower], measure: Measure, report: Report) -> Bool {
  rose = rise(showers, measure, report.window)
  measure.least(report.amount) <= rose
    and if measure.most(report.amount) is some(most) { rose <= most }
}

pub proof fn rise_is_what_fell(showers: [Shower], window: Window) {
  claim rise(showers, :tenths, window) == tenths_during(showers, window)
  claim rise(showers, :showers, window) == showers_during(showers, window)
  claim tenths_during(showers, window) >= 0 and showers_during(showers, window) >= 0
  claim if showers_during(showers, window) == 0 { tenths_during(showers, window) == 0 }

  if showers.size > 0 { rise_is_what_fell(showers[..showers.size - 1], window) }
}

proof fn report_limits_rise(showers: [Shower], measure: Measure, report: Report) {
  claim if is_true(report, showers) { rose_as_reported(showers, measure, report) }

  rise_is_what_fell(showers, report.window)
}
