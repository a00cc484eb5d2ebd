// Decides which of a station's reports to accept.
import ./chain { Measure }
import ./conflict { Conflict, is_in_any }
import ./network { Network }
import ./rain { Report, are_among }
import ./solver { Solver }
import ./weather { Shower, is_true }

// Both lists are in order of time.
pub type Screening {
  pub readonly accepted: List<Report>,
  pub readonly conflicts: List<Conflict> = [],
}
  // No report is both accepted and in a conflict.
  claim every report in @accepted { not is_in_any(report, @conflicts) }

pub spec fn Screening.has(self, report: Report) -> Bool {
  @accepted.has(report) or is_in_any(report, @conflicts)
}

// The reports that are in any conflict, in order.
pub fn Screening.set_aside(self) -> List<Report> {
  claim every report: Report { result.has(report) == is_in_any(report, @conflicts) }
  claim result.is_empty() == @conflicts.is_empty()

  rain.in_order(@conflicts.flat_map(found => found.reports))
}

// `reports` have to be in order.
pub fn screen(take reports: List<Report>) -> Screening {
  // Each report is accepted or in a conflict, and no other report is either.
  claim every report: Report { result.has(report) == (old reports).has(report) }

  // Reports that could all be true are all accepted.
  claim every showers: List<Shower> {
    if every report in old reports { is_true(report, showers) } {
      result.conflicts.is_empty() and are_among(old reports, result.accepted)
    }
  }

  var screening = Screening { accepted: reports }
  for measure in Measure.all { screening.remove_contradictions(measure) }

  var suspects = screening.set_aside()
  while not suspects.is_empty() {
    invariant every report: Report { screening.has(report) == (old reports).has(report) }

    // One wrong report can take dozens of rounds. Most only need the reports around it, and a round
    // over the whole record costs much more.
    var disputed = suspects
    while not disputed.is_empty() {
      invariant are_among(disputed, old reports)

      disputed = screening.remove_opponents(disputed, near(screening.accepted, disputed))
    }

    suspects = screening.remove_opponents(suspects, screening.accepted)
  }

  screening.conflicts.sort_by(found => found.reports[0].sort_key())
  screening
}

fn Screening.remove_contradictions(edit self, measure: Measure) {
  claim every report: Report { @has(report) == (old self).has(report) }

  var network = Network(measure, @accepted, []), set_aside = Set<Report>()
  while network.find_contradiction() is some(circuit) {
    // What leaves the accepted reports at the end is just what the new conflicts hold.
    invariant every report: Report {
      is_in_any(report, @conflicts) == (is_in_any(report, old @conflicts) or set_aside.has(report))
    }

    found = without_bystanders(Conflict(circuit))
    for report in found.reports { network.withdraw(report) }
    set_aside.extend(found.reports)
    @conflicts.push(found)
  }

  @accepted.retain(report => not set_aside.has(report))
}

// Reports that agree among themselves may still rule out one that was set aside. Of three amounts
// for the same hour, the third would otherwise be published only because it came last. So those
// reports are set aside too. `witnesses` are the accepted reports to look among. Returns the
// suspects that were ruled out, which need another look.
fn Screening.remove_opponents(edit self, suspects: [Report], witnesses: [Report]) -> List<Report> {
  proved require every report in suspects + witnesses { @has(report) }
  claim every report: Report { @has(report) == (old self).has(report) }
  claim are_among(result, suspects)

  solver = Solver(witnesses, suspects.map(suspect => suspect.window))
  var ruled_out = List<Report>(), set_aside = Set<Report>()
  for suspect in suspects {
    invariant every report in set_aside { (old self).has(report) }
    invariant every report: Report {
      is_in_any(report, @conflicts) == (is_in_any(report, old @conflicts) or set_aside.has(report))
    }

    estimate = solver.estimate(suspect.window)
    if estimate.allows(suspect.amount) { continue }
    ruled_out.push(suspect)

    // The solver doesn't know what this round has set aside, so that may have settled it already.
    if estimate.reports.any(report => set_aside.has(report)) { continue }
    clash = conflict_among(rain.in_order(estimate.reports + [suspect]))
      else panic("an amount outside a window's bounds contradicts the reports behind them")
    found = without_bystanders(clash)
    set_aside.extend(found.reports)
    @conflicts.push(found)
  }

  @accepted.retain(report => not set_aside.has(report))
  ruled_out
}

// The reports that end within two days of a suspect. `suspects` have to be in order.
fn near(reports: [Report], suspects: [Report]) -> List<Report> {
  claim are_among(result, reports)

  reports.filter(report => {
    next = suspects.partition_point(suspect => suspect.window.end < report.window.end - 48h)
    next < suspects.size and suspects[next].window.end <= report.window.end + 48h
  })
}

fn conflict_among(reports: [Report]) -> Conflict? {
  claim if result is some(found) { are_among(found.reports, reports) }

  for measure in Measure.all {
    var network = Network(measure, reports, [])
    if network.find_contradiction() is some(circuit) { return Conflict(circuit) }
  }

  none
}

// Shrinks a conflict until leaving out any one report would make the others agree.
fn without_bystanders(found: Conflict) -> Conflict {
  claim are_among(result.reports, found.reports)

  var smallest = found
  for candidate in found.reports {
    if not smallest.reports.has(candidate) { continue }
    others = smallest.reports.filter(report => report != candidate)
    if conflict_among(others) is some(smaller) { smallest = smaller }
  }

  smallest
}
