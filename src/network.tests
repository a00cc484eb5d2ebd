import random
import ./model
import ./plain

test "contradictions are found until the rest agree, and never use a withdrawn report" (seed: u32) {
  var left = model.small_reports(seed, errors_in_ten: 6), rng = random.new(seed)
  precision = each(rain.Precision.all)
  for measure in chain.measures_for(precision) {
    var network = Network(measure, left, [])
    while network.find_contradiction() is some(circuit) {
      expect circuit.reports().all(report => left.has(report))
      withdrawn = rng.choice(circuit.reports()) else panic("a contradiction has reports")
      network.withdraw(withdrawn)
      left.retain(report => report != withdrawn)
    }
  }

  expect plain.can_all_be_true(left, precision)
}

// Every way to leave some of the reports out.
fn subsets(reports: [Report]) -> List<List<Report>> {
  var found: List<List<Report>> = [[]]
  for report in reports { found.append(found.map(subset => subset + [report])) }
  found
}

test "no smaller set of reports gives a chain's upper bound" (seed: u32) {
  reports = model.small_reports(seed, errors_in_ten: 0)
  var network = Network(:tenths, reports, model.all_windows())
  network.solve()
  for window in model.all_windows() {
    best = network.best_chain(window.start, window.end) else continue
    most = best.limit(window.start, window.end) else panic("the chain has a gap")
    for subset in subsets(reports).filter(subset => subset.size < best.steps.size) {
      expect plain.allows(subset, window, most.total + 1)
    }
  }
}
