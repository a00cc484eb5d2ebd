// A group of reports that contradict one another.
import ./chain { Chain }
import ./rain { Precision, Report }
import ./weather { Weather, is_true }

pub type Conflict { pub readonly precision: Precision, pub readonly reports: List<Report> }
  claim not @reports.is_empty()

  // There's no weather that they're all true of.
  claim every weather: Weather {
    any report in @reports { not is_true(report, @precision, weather) }
  }

pub spec fn is_in_any(report: Report, conflicts: [Conflict]) -> Bool {
  any found in conflicts { found.reports.has(report) }
}

// `circuit` has to lead from a moment back to itself, with a negative limit.
pub fn Conflict.new(circuit: Chain) -> Conflict {
  claim result.precision == circuit.measure.precision
  claim every report in result.reports { circuit.crosses(report) }

  first = circuit.steps.first() else panic("a contradiction has no reports")
  limit = circuit.limit(first.origin(), first.origin()) else panic("a contradiction has a gap")
  if not limit.is_negative() { panic("a contradiction's reports agree") }
  Conflict { precision: circuit.measure.precision, reports: rain.in_order(circuit.reports()) }
}
