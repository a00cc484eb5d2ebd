// Decides which of a station's reports to accept.
import ./chain { Measure }
import ./conflict { Conflict, is_in_any }
import ./network
import ./opposition
import ./questions { Questions }
import ./rain { Precision, Report, are_among }
import ./solver { Solver }
import ./weather { Weather, is_true }

// Both lists are in order of time.
pub type Screening {
  pub readonly precision: Precision,
  pub readonly accepted: List<Report>,
  pub readonly conflicts: List<Conflict> = [],
}
  // No report is both accepted and in a conflict.
  claim every report in @accepted { not is_in_any(report, @conflicts) }
  claim every found in @conflicts { found.precision == @precision }

pub spec fn Screening.has(self, report: Report) -> Bool {
  @accepted.has(report) or is_in_any(report, @conflicts)
}

// The reports that are in any conflict, in order.
pub fn Screening.set_aside(self) -> List<Report> {
  claim every report: Report { result.has(report) == is_in_any(report, @conflicts) }
  claim result.is_empty() == @conflicts.is_empty()

  rain.in_order(@conflicts.flat_map(found => found.reports))
}

// `reports` have to be in order.
pub fn screen(take reports: List<Report>, precision: Precision) -> Screening {
  claim result.precision == precision

  // Each report is accepted or in a conflict, and no other report is either.
  claim every report: Report { result.has(report) == (old reports).has(report) }

  // Reports that could all be true are all accepted.
  claim every weather: Weather {
    if every report in old reports { is_true(report, precision, weather) } {
      result.conflicts.is_empty() and are_among(old reports, result.accepted)
    }
  }

  var screening = Screening { precision, accepted: reports }
  for measure in chain.measures_for(precision) { screening.remove_contradictions(measure) }

  // One wrong report can take hundreds of rounds. Most only need the reports around it, so the
  // search only reaches further for a suspect that the whole record still rules out.
  var suspects = screening.set_aside(), reach = 48h
  while not suspects.is_empty() {
    invariant every report: Report { screening.has(report) == (old reports).has(report) }
    invariant are_among(suspects, old reports)

    var disputed = suspects
    while not disputed.is_empty() {
      invariant are_among(disputed, old reports)

      disputed = screening.remove_opponents(disputed, reach)
    }

    suspects = ruled_out(suspects, screening.accepted, precision)
    if suspects.any(suspect => near(screening.accepted, suspect, reach) == screening.accepted) {
      panic("a suspect is ruled out by reports that were all searched")
    }

    reach *= 4
  }

  screening.conflicts.sort_by(found => found.reports[0].sort_key())
  screening
}

fn Screening.remove_contradictions(edit self, measure: Measure) {
  proved require measure.precision == @precision
  claim every report: Report { @has(report) == (old self).has(report) }

  var pass = network.pass_if_needed(measure, @accepted) else return
  var set_aside = Set<Report>()
  while pass.find_contradiction() is some(circuit) {
    // What leaves the accepted reports at the end is just what the new conflicts hold.
    invariant every report: Report {
      is_in_any(report, @conflicts) == (is_in_any(report, old @conflicts) or set_aside.has(report))
    }

    found = without_bystanders(Conflict(circuit))
    for report in found.reports { pass.set_aside(report) }
    set_aside.extend(found.reports)
    @conflicts.push(found)
  }

  @accepted.retain(report => not set_aside.has(report))
}

// Reports that agree among themselves may still rule out one that was set aside. Of three amounts
// for the same hour, the third would otherwise be published only because it came last. So those
// reports are set aside too, one group for each suspect. Returns the suspects that were ruled out,
// which need another look.
fn Screening.remove_opponents(edit self, suspects: [Report], reach: Duration) -> List<Report> {
  proved require every report in suspects { @has(report) }
  claim every report: Report { @has(report) == (old self).has(report) }
  claim are_among(result, suspects)

  var opposed = List<Report>(), set_aside = Set<Report>()
  for suspect in suspects {
    invariant every report in set_aside { (old self).has(report) }
    invariant every report: Report {
      is_in_any(report, @conflicts) == (is_in_any(report, old @conflicts) or set_aside.has(report))
    }

    witnesses = near(@accepted, suspect, reach).filter(report => not set_aside.has(report))
    circuit = opposition.circuit_through(suspect, witnesses, @precision) else continue
    opposed.push(suspect)
    found = without_bystanders(Conflict(circuit))
    set_aside.extend(found.reports)
    @conflicts.push(found)
  }

  @accepted.retain(report => not set_aside.has(report))
  opposed
}

// The reports that end within `reach` of the suspect's end. `reports` have to be in order.
fn near(reports: [Report], suspect: Report, reach: Duration) -> [Report] {
  claim are_among(result, reports)

  first = reports.partition_point(report => report.window.end < suspect.window.end - reach)
  last = reports.partition_point(report => report.window.end <= suspect.window.end + reach)
  reports[first..last]
}

// The suspects whose amounts are outside the bounds that the accepted reports give.
fn ruled_out(suspects: [Report], accepted: [Report], precision: Precision) -> List<Report> {
  claim are_among(result, suspects)

  windows = suspects.map(suspect => suspect.window)
  solver = Solver(accepted, precision, Questions { windows })
  suspects.filter(suspect => not solver.estimate(suspect.window).allows(suspect.amount))
}

fn conflict_among(reports: [Report], precision: Precision) -> Conflict? {
  claim if result is some(found) {
    found.precision == precision and are_among(found.reports, reports)
  }

  for measure in chain.measures_for(precision) {
    var pass = network.pass_if_needed(measure, reports) else continue
    if pass.find_contradiction() is some(circuit) { return Conflict(circuit) }
  }

  none
}

// Shrinks a conflict until leaving out any one report would make the others agree.
fn without_bystanders(found: Conflict) -> Conflict {
  claim result.precision == found.precision and are_among(result.reports, found.reports)

  var smallest = found
  for candidate in found.reports {
    if not smallest.reports.has(candidate) { continue }
    others = smallest.reports.filter(report => report != candidate)
    if conflict_among(others, found.precision) is some(smaller) { smallest = smaller }
  }

  smallest
}
