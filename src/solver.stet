// The narrowest estimates that a station's accepted reports allow.
import ./chain { Chain, Measure, Step }
import ./estimate { Estimate }
import ./network { Network }
import ./questions { Questions }
import ./rain { Precision, Report, Window, are_among }

pub type Solver {
  pub readonly precision: Precision,
  pub readonly reports: ProofOnly<List<Report>>,  // Those that it was given.
  amounts: Network,
  traces: Network,  // This one tells a trace from dry weather.
}
  claim are_among(@amounts.graph.reports, @reports) and are_among(@traces.graph.reports, @reports)
  claim @amounts.graph.measure.precision == @precision
    and @traces.graph.measure.precision == @precision

// `reports` have to be in order, and mustn't contradict one another.
pub fn Solver.new(reports: [Report], precision: Precision, questions: Questions) -> Solver {
  claim result.reports == reports and result.precision == precision

  // A station that rounds has one measure, but it's solved in both rankings. A measured bound
  // depends only on a chain's total, so ranking by limit would cite reports that don't move it. Yet
  // only that ranking tells "more than nothing", which is a trace, from "at least nothing".
  (for_amounts, for_traces) = match precision {
    :whole => (Measure.tenths, Measure.showers)
    :rounded => (Measure.half_tenths, Measure.half_tenths)
  }

  Solver {
    precision,
    reports: proof_only(reports),
    amounts: Network(for_amounts, reports, questions, :by_total),
    traces: Network(for_traces, reports, questions, :by_limit),
  }
}

pub fn Solver.estimate(self, window: Window) -> Estimate {
  claim result.window == window and result.precision == @precision

  // It cites no report that the solver wasn't given.
  claim are_among(result.reports, @reports)

  // Other reports may narrow the rain behind a rounded total, but it would still round the same.
  if @precision is :rounded and report_for(window, @amounts.graph.reports) is some(report) {
    return Estimate(
      window,
      Chain { measure: :half_tenths, steps: [Step { report, is_added: false }] },
      Chain { measure: :half_tenths, steps: [Step { report, is_added: true }] },
    )
  }

  // Any measured amount is more than a trace.
  var lower = lower_chain(@amounts, window)
  if lower.steps.is_empty() { lower = lower_chain(@traces, window) }

  // No whole tenths may still be a trace, so dry weather is less than any limit in them.
  dry = if @precision is :whole { @traces.best_chain(window.start, window.end) } else { none }
  Estimate(window, lower, dry else @amounts.best_chain(window.start, window.end))
}

// The report with just this window, if there is one. `reports` have to be in order.
fn report_for(window: Window, reports: [Report]) -> Report? {
  index = reports.partition_point(
    report => (report.window.end, report.window.start) < (window.end, window.start)
  )
  found = try reports.get(index)
  if found.window == window { found } else { none }
}

// This has no steps if nothing need have fallen.
fn lower_chain(network: Network, window: Window) -> Chain {
  network.best_chain(window.end, window.start) else panic("a chain can always slip back")
}
