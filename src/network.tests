import random
import ./model
import ./plain
import ./runs
import ./samples

test "contradictions are found until the other reports agree, and never use one set aside" (
  seed: u32,
) {
  var left = model.small_reports(seed, errors_in_ten: 6), rng = random.new(seed)
  precision = each(rain.Precision.all)
  for measure in chain.measures_for(precision) {
    var pass = pass_if_needed(measure, left) else panic("a few reports get no search")
    while pass.find_contradiction() is some(circuit) {
      expect circuit.reports().all(report => left.has(report))
      chosen = rng.choice(circuit.reports()) else panic("a contradiction has reports")
      pass.set_aside(chosen)
      left.retain(report => report != chosen)
    }
  }

  expect plain.can_all_be_true(left, precision)
}

// Every way to leave some of the reports out.
fn subsets(reports: [Report]) -> List<List<Report>> {
  var found: List<List<Report>> = [[]]
  for report in reports { found.append(found.map(subset => subset + [report])) }
  found
}

test "no smaller set of reports gives a chain's upper bound" (seed: u32) {
  reports = model.small_reports(seed, errors_in_ten: 0)
  network = Network(:tenths, reports, Questions { windows: model.all_windows() })
  for window in model.all_windows() {
    best = network.best_chain(window.start, window.end) else continue
    most = best.limit(window.start, window.end) else panic("the chain has a gap")
    for subset in subsets(reports).filter(subset => subset.size < best.steps.size) {
      expect plain.allows(subset, window, most.total + 1)
    }
  }
}

// A search, however few reports the graph has.
fn search_of(graph: Graph) -> Search? {
  Search(graph.node_count(), graph.links(), sweep_count: 9999)
}

test "a search is only made of reports in which the forward pass finds no contradiction" (
  seed: u32,
) {
  reports = model.small_reports(seed, errors_in_ten: 4)
  var pass = pass_if_needed(each(Measure.all), reports) else panic("a few reports get no search")
  expect (search_of(pass.graph) is none) == (pass.find_contradiction() is not none)
}

test "a search finds the limits that the passes do, and with no more reports" (seed: u32) {
  (measure, ranking) = (each(Measure.all), each(Ranking.all))
  (_, reports) = model.long_record(seed, 48, measure.precision)
  periods = List.filled_by(12, index => samples.hours(5 * index - 5, 5 * index))
  network = Network(measure, reports, Questions { windows: periods }, ranking)
  expect network.finder is :passes(_)
  search = search_of(network.graph) else panic("honest reports agree")
  searched = Network { ..network, finder: :search(search) }
  for period in periods {
    for (from, to) in [(period.start, period.end), (period.end, period.start)] {
      (kept, found) = (network.best_chain(from, to), searched.best_chain(from, to))
      expect (kept is none) == (found is none)
      (some(one), some(other)) = (kept, found) else continue
      limits = [one, other].map(
        best => network.graph.ranked(best.limit(from, to) else panic("the chain has a gap"))
      )
      expect limits[0] == limits[1] and other.steps.size <= one.steps.size
    }
  }
}

test "only a crowded record is searched, and only if it isn't asked too much" {
  (_, crowded) = runs.crowded_record(0, :whole)
  (few, many) = (Questions { windows: [] }, Questions { windows: [], unlisted_count: 1_000_000 })
  expect Network(:tenths, crowded, few).finder is :search(_)
  expect Network(:tenths, crowded, many).finder is :passes(_)
  expect Network(:tenths, model.long_record(0, 120).1, few).finder is :passes(_)
  expect pass_if_needed(:tenths, crowded) is none
}
