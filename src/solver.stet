// The narrowest estimates that a station's accepted reports allow.
import ./chain { Chain, Measure }
import ./estimate { Estimate }
import ./network { Network }
import ./rain { Report, Window, are_among }

pub type Solver {
  pub readonly reports: ProofOnly<List<Report>>,  // Those that it was given.
  tenths: Network,
  showers: Network,
}
  claim are_among(@tenths.reports, @reports) and are_among(@showers.reports, @reports)

// `reports` have to be in order, and mustn't contradict one another. `questions` are the windows
// that will be estimated, though one needn't be listed if no report starts or ends inside it.
pub fn Solver.new(reports: [Report], questions: [Window]) -> Solver {
  claim result.reports == reports

  Solver {
    reports: proof_only(reports),
    tenths: solved(:tenths, reports, questions),
    showers: solved(:showers, reports, questions),
  }
}

fn solved(measure: Measure, reports: [Report], questions: [Window]) -> Network {
  var network = Network(measure, reports, questions)
  network.solve()
  network
}

pub fn Solver.estimate(self, window: Window) -> Estimate {
  claim result.window == window

  // It cites no report that the solver wasn't given.
  claim are_among(result.reports, @reports)

  // Any tenths at all are more than a trace, and dry weather is less than any limit in tenths.
  var lower = lower_chain(@tenths, window)
  if lower.steps.is_empty() { lower = lower_chain(@showers, window) }
  upper =
    @showers.best_chain(window.start, window.end) else @tenths.best_chain(window.start, window.end)
  Estimate(window, lower, upper)
}

// This has no steps if nothing need have fallen.
fn lower_chain(network: Network, window: Window) -> Chain {
  network.best_chain(window.end, window.start) else panic("a chain can always slip back")
}
