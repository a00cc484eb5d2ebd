// What reports and bounds mean, in terms of the weather that really happened. Only claims use this.
import ./rain { Amount, Report, Window }

// The weather at a station is any list of showers. One with no tenths is a trace.
pub data Shower { at: Moment, tenths: Size }

pub spec fn is_during(moment: Moment, window: Window) -> Bool {
  window.start <= moment < window.end
}

pub spec fn tenths_during(showers: [Shower], window: Window) -> Int {
  showers.sum(shower => if is_during(shower.at, window) { shower.tenths } else { 0 })
}

pub spec fn showers_during(showers: [Shower], window: Window) -> Int {
  showers.sum(shower => if is_during(shower.at, window) { 1 } else { 0 })
}

pub spec fn fell_at_least(showers: [Shower], window: Window, amount: Amount) -> Bool {
  match amount {
    :dry => true
    :trace => showers_during(showers, window) >= 1
    :measured(tenths) => tenths_during(showers, window) >= tenths
  }
}

pub spec fn fell_at_most(showers: [Shower], window: Window, amount: Amount) -> Bool {
  match amount {
    :dry => showers_during(showers, window) <= 0
    :trace => tenths_during(showers, window) <= 0
    :measured(tenths) => tenths_during(showers, window) <= tenths
  }
}

pub spec fn is_true(report: Report, showers: [Shower]) -> Bool {
  fell_at_least(showers, report.window, report.amount)
    and fell_at_most(showers, report.window, report.amount)
}
