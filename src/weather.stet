// What reports and bounds mean, in terms of the weather that really happened. Only claims use this.
import ./rain { Amount, Precision, Report, Window }

pub data Shower { at: Moment, parts: Size }

// The weather at a station is any list of showers. Where rain comes in whole tenths, a part is a
// tenth, and a shower with no parts is a trace. Where totals are rounded, `half_tenth` parts make
// half a tenth, so a part can be as small as you like.
pub spec data Weather { showers: List<Shower>, half_tenth: Int } where half_tenth >= 1

pub spec fn is_during(moment: Moment, window: Window) -> Bool {
  window.start <= moment < window.end
}

pub spec fn parts_during(showers: [Shower], window: Window) -> Int {
  showers.sum(shower => if is_during(shower.at, window) { shower.parts } else { 0 })
}

pub spec fn showers_during(showers: [Shower], window: Window) -> Int {
  showers.sum(shower => if is_during(shower.at, window) { 1 } else { 0 })
}

pub spec fn fell_at_least(
  weather: Weather,
  precision: Precision,
  window: Window,
  amount: Amount,
) -> Bool {
  parts = parts_during(weather.showers, window)
  match (precision, amount) {
    (_, :dry) => true
    (:whole, :trace) => showers_during(weather.showers, window) >= 1
    (:whole, :measured(tenths)) => parts >= tenths
    (:rounded, :trace) => parts > 0
    (:rounded, :measured(tenths)) => parts >= (2 * tenths - 1) * weather.half_tenth
  }
}

pub spec fn fell_at_most(
  weather: Weather,
  precision: Precision,
  window: Window,
  amount: Amount,
) -> Bool {
  parts = parts_during(weather.showers, window)
  match (precision, amount) {
    (:whole, :dry) => showers_during(weather.showers, window) <= 0
    (:whole, :trace) => parts <= 0
    (:whole, :measured(tenths)) => parts <= tenths
    (:rounded, :dry) => parts <= 0
    (:rounded, :trace) => parts < weather.half_tenth
    (:rounded, :measured(tenths)) => parts < (2 * tenths + 1) * weather.half_tenth
  }
}

pub spec fn is_true(report: Report, precision: Precision, weather: Weather) -> Bool {
  fell_at_least(weather, precision, report.window, report.amount)
    and fell_at_most(weather, precision, report.window, report.amount)
}

// Whatever fell, just one rounded report of it is true: the nearest amount, with a half rounded up.
pub proof fn rain_is_rounded_once(weather: Weather, report: Report) {
  spec parts = parts_during(weather.showers, report.window)
  spec nearest = (parts + weather.half_tenth) / (2 * weather.half_tenth)
  claim is_true(report, :rounded, weather) == match report.amount {
    :dry => parts == 0
    :trace => parts != 0 and nearest == 0
    :measured(tenths) => nearest == tenths
  }
}
