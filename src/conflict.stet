// A group of reports that contradict one another.
import ./chain { Chain }
import ./rain { Report }
import ./weather { Shower, is_true }

pub type Conflict { pub readonly reports: List<Report> }
  claim not @reports.is_empty()

  // There's no weather that they're all true of.
  claim every showers: List<Shower> {
    any report in @reports { not is_true(report, showers) }
  }

pub spec fn is_in_any(report: Report, conflicts: [Conflict]) -> Bool {
  any found in conflicts { found.reports.has(report) }
}

// `circuit` has to lead from a moment back to itself, with a limit below zero.
pub fn Conflict.new(circuit: Chain) -> Conflict {
  claim every report in result.reports { circuit.crosses(report) }

  first = circuit.steps.first() else panic("a contradiction has no reports")
  limit = circuit.limit(first.origin(), first.origin()) else panic("a contradiction has a gap")
  if limit >= 0 { panic("a contradiction's reports agree") }
  Conflict { reports: rain.in_order(circuit.reports()) }
}
