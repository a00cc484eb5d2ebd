// What the feed says about a window. The search proposes chains, and the bounds are worked out from
// those here, so a mistake in the search can't publish a wrong one.
import ./chain { Chain }
import ./rain { Amount, Precision, Report, Window }
import ./weather { Weather, fell_at_least, fell_at_most, is_during, is_true }

pub type Estimate {
  pub readonly window: Window,
  pub readonly precision: Precision,
  pub readonly least: Amount,
  pub readonly most: Amount?,  // This is none if there's no upper bound.
  pub readonly reports: List<Report>,
}
  // Whatever the weather was, if these reports are true of it then so are the bounds.
  claim every weather: Weather {
    if every report in @reports { is_true(report, @precision, weather) } {
      fell_at_least(weather, @precision, @window, @least)
        and if @most is some(most) { fell_at_most(weather, @precision, @window, most) }
    }
  }

  // Time without a report is never taken for dry.
  claim if @most is not none {
    every moment: Moment {
      if is_during(moment, @window) {
        any report in @reports { is_during(moment, report.window) }
      }
    }
  }

// `lower` has to lead from the window's end to its start, and `upper` from its start to its end.
pub fn Estimate.new(window: Window, lower: Chain, upper: Chain?) -> Estimate {
  require if upper is some(given) { given.measure.precision == lower.measure.precision }

  claim result.window == window and result.precision == lower.measure.precision
  claim every report in result.reports {
    lower.crosses(report) or upper is some(given) and given.crosses(report)
  }

  least = lower_bound(window, lower)
  var most: Amount? = none, reports = lower.reports()
  if upper is some(given) {
    most = upper_bound(window, given)
    reports.append(given.reports())
  }

  Estimate {
    window,
    precision: lower.measure.precision,
    least,
    most,
    reports: rain.in_order(reports),
  }
}

// The one amount that the window can have had, if there is just one.
pub fn Estimate.exact(self) -> Amount? {
  claim if result is some(amount) {
    every weather: Weather {
      if every report in @reports { is_true(report, @precision, weather) } {
        is_true(Report { window: @window, amount }, @precision, weather)
      }
    }
  }

  if @most == @least { @least } else { none }
}

pub fn Estimate.allows(self, amount: Amount) -> Bool {
  if @most is some(most) and amount.rank() > most.rank() { return false }
  amount.rank() >= @least.rank()
}

fn lower_bound(window: Window, lower: Chain) -> Amount {
  claim every weather: Weather {
    if lower.is_true(weather) {
      fell_at_least(weather, lower.measure.precision, window, result)
    }
  }

  limit = lower.limit(window.end, window.start) else panic("a lower chain has a gap")
  if not limit.is_negative() { return :dry }
  match lower.measure {
    :tenths => :measured(-limit.total)
    :showers => :trace
    :half_tenths => if limit.total == 0 { :trace } else { :measured((1 - limit.total) / 2) }
  }
}

fn upper_bound(window: Window, upper: Chain) -> Amount {
  claim every weather: Weather {
    if upper.is_true(weather) {
      fell_at_most(weather, upper.measure.precision, window, result)
    }
  }

  limit = upper.limit(window.start, window.end) else panic("an upper chain has a gap")
  match (upper.measure, limit.total) {
    (:tenths, 1..) => :measured(limit.total)
    (:tenths, 0) => :trace
    (:half_tenths, 2..) if not limit.is_included => :measured(limit.total / 2)
    (:half_tenths, 1) if not limit.is_included => :trace
    (:showers | :half_tenths, 0) => :dry
    else => panic("an upper chain gives no amount")
  }
}
