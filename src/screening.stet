// Decides which of a station's reports to accept.
import ./chain { Measure }
import ./conflict { Conflict }
import ./network { Network }
import ./rain { Report }

// Each report is either accepted or in a conflict.
pub data Screening { accepted: List<Report>, conflicts: List<Conflict> = [] }

// `reports` have to be in order.
pub fn screen(take reports: List<Report>) -> Screening {
  var screening = Screening { accepted: reports }
  for measure in Measure.all { screening.remove_contradictions(measure) }
  screening
}

fn Screening.remove_contradictions(edit self, measure: Measure) {
  var network = Network(measure, @accepted, []), set_aside = Set<Report>()
  while network.find_contradiction() is some(circuit) {
    found = without_bystanders(Conflict(circuit))
    for report in found.reports { network.withdraw(report) }
    set_aside.extend(found.reports)
    @conflicts.push(found)
  }

  @accepted.retain(report => not set_aside.has(report))
}

fn conflict_among(reports: [Report]) -> Conflict? {
  for measure in Measure.all {
    var network = Network(measure, reports, [])
    if network.find_contradiction() is some(circuit) { return Conflict(circuit) }
  }

  none
}

// Shrinks a conflict until leaving out any one report would make the others agree.
fn without_bystanders(found: Conflict) -> Conflict {
  var smallest = found
  for candidate in found.reports {
    if not smallest.reports.has(candidate) { continue }
    others = smallest.reports.filter(report => report != candidate)
    if conflict_among(others) is some(smaller) { smallest = smaller }
  }

  smallest
}
