// Decides which of a station's reports to accept.
import ./chain { Measure }
import ./conflict { Conflict }
import ./network { Network }
import ./rain { Report }
import ./solver { Solver }

// Each report is either accepted or in at least one conflict. Both lists are in order of time.
pub data Screening { accepted: List<Report>, conflicts: List<Conflict> = [] }

// `reports` have to be in order.
pub fn screen(take reports: List<Report>) -> Screening {
  var screening = Screening { accepted: reports }
  for measure in Measure.all { screening.remove_contradictions(measure) }

  var suspects = rain.in_order(screening.conflicts.flat_map(found => found.reports))
  while not suspects.is_empty() {
    // One wrong report can take dozens of rounds. Most only need the reports around it, and a round
    // over the whole record costs much more.
    var disputed = suspects
    while not disputed.is_empty() {
      disputed = screening.remove_opponents(disputed, near(screening.accepted, disputed))
    }

    suspects = screening.remove_opponents(suspects, screening.accepted)
  }

  screening.conflicts.sort_by(found => found.reports[0].sort_key())
  screening
}

fn Screening.remove_contradictions(edit self, measure: Measure) {
  var network = Network(measure, @accepted, []), set_aside = Set<Report>()
  while network.find_contradiction() is some(circuit) {
    found = without_bystanders(Conflict(circuit))
    for report in found.reports { network.withdraw(report) }
    set_aside.extend(found.reports)
    @conflicts.push(found)
  }

  @accepted.retain(report => not set_aside.has(report))
}

// Reports that agree among themselves may still rule out one that was set aside. Of three amounts
// for the same hour, the third would otherwise be published only because it came last. So those
// reports are set aside too. `witnesses` are the accepted reports to look among. Returns the
// suspects that were ruled out, which need another look.
fn Screening.remove_opponents(edit self, suspects: [Report], witnesses: [Report]) -> List<Report> {
  solver = Solver(witnesses, suspects.map(suspect => suspect.window))
  var ruled_out = List<Report>(), set_aside = Set<Report>()
  for suspect in suspects {
    estimate = solver.estimate(suspect.window)
    if estimate.allows(suspect.amount) { continue }
    ruled_out.push(suspect)

    // The solver doesn't know what this round has set aside, so that may have settled it already.
    if estimate.reports.any(report => set_aside.has(report)) { continue }
    clash = conflict_among(rain.in_order(estimate.reports + [suspect]))
      else panic("an amount outside a window's bounds contradicts the reports behind them")
    found = without_bystanders(clash)
    set_aside.extend(found.reports)
    @conflicts.push(found)
  }

  @accepted.retain(report => not set_aside.has(report))
  ruled_out
}

// The reports that end within two days of a suspect. `suspects` have to be in order.
fn near(reports: [Report], suspects: [Report]) -> List<Report> {
  reports.filter(report => {
    next = suspects.partition_point(suspect => suspect.window.end < report.window.end - 48h)
    next < suspects.size and suspects[next].window.end <= report.window.end + 48h
  })
}

fn conflict_among(reports: [Report]) -> Conflict? {
  for measure in Measure.all {
    var network = Network(measure, reports, [])
    if network.find_contradiction() is some(circuit) { return Conflict(circuit) }
  }

  none
}

// Shrinks a conflict until leaving out any one report would make the others agree.
fn without_bystanders(found: Conflict) -> Conflict {
  var smallest = found
  for candidate in found.reports {
    if not smallest.reports.has(candidate) { continue }
    others = smallest.reports.filter(report => report != candidate)
    if conflict_among(others) is some(smaller) { smallest = smaller }
  }

  smallest
}
