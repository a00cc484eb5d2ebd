// A group of reports that contradict one another.
import ./chain { Chain }
import ./rain { Report }
import ./weather { Shower, is_true }

pub type Conflict { pub readonly reports: List<Report> }
  // There's no weather that they're all true of.
  claim every showers: List<Shower> {
    any report in @reports { not is_true(report, showers) }
  }

// `circuit` has to lead from a moment back to itself, with a limit below zero.
pub fn Conflict.new(circuit: Chain) -> Conflict {
  first = circuit.steps.first() else panic("a contradiction has no reports")
  limit = circuit.limit(first.origin(), first.origin()) else panic("a contradiction has a gap")
  if limit >= 0 { panic("a contradiction's reports agree") }
  Conflict { reports: rain.in_order(circuit.reports()) }
}
