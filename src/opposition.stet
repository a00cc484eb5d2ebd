// Finds the reports that rule out one suspect, by Bellman and Ford's search from a single moment.
// That costs far less than solving a network, which finds the routes between all nearby moments.
import ./chain { Chain, Limit, Measure, Step, at_most }
import ./rain { Precision, Report, Window }

// A position in the sorted list of the moments at which reports start and end.
type Node = Size

// Of the chains with the lowest limit, the best has the fewest reports, and then those that stray
// least from the suspect's window. That leaves more reports accepted in the end.
type Cost { limit: Limit = at_most(0), report_count: Int = 0, stray: Duration = 0s }

Cost is Ordered

fn Cost.plus(self, other: Cost) -> Cost {
  Cost {
    limit: @limit.plus(other.limit),
    report_count: @report_count + other.report_count,
    stray: @stray + other.stray,
  }
}

// A move with no step slips back in time.
type Move { from: Node, to: Node, cost: Cost = Cost {}, step: Step? = none }

// The best way found to a node. `last_move` is a position among the moves, or none at the origin.
type Arrival { cost: Cost, last_move: Size? }

spec fn only_cross(moves: [Move], reports: [Report]) -> Bool {
  every move in moves {
    if move.step is some(step) { reports.has(step.report) }
  }
}

// Returns a chain that crosses the suspect, and leads from a moment back to itself with a
// negative limit, if there is one. `witnesses` have to be in order, and mustn't contradict one
// another.
pub fn circuit_through(suspect: Report, witnesses: [Report], precision: Precision) -> Chain? {
  claim if result is some(found) { found.measure.precision == precision }
  claim if result is some(found) {
    every step in found.steps { step.report == suspect or witnesses.has(step.report) }
  }

  moments = rain.moments_of(witnesses + [suspect])
  for measure in chain.measures_for(precision) {
    var moves = crossings(measure, witnesses, moments, suspect.window)
    for node in reverse 1..moments.size { moves.push(Move { from: node, to: node - 1 }) }

    for crossing in crossings(measure, [suspect], moments, suspect.window) {
      arrivals = best_arrivals(moves, crossing.to, moments.size)
      back = arrivals[crossing.from] else continue
      if not crossing.cost.limit.plus(back.cost.limit).is_negative() { continue }

      var steps = steps_to(crossing.from, arrivals, moves)
      steps.push(crossing.step else panic("a crossing has a step"))
      return Chain { measure, steps }
    }
  }

  none
}

// The moves that add a report come in order of time, and those that subtract one in reverse, so
// that one pass over them can follow a long run of either.
fn crossings(measure: Measure, reports: [Report], moments: [Moment], home: Window) -> List<Move> {
  claim only_cross(result, reports)

  var added = List<Move>(), subtracted = List<Move>()
  for report in reports {
    start = moments.partition_point(moment => moment < report.window.start)
    end = moments.partition_point(moment => moment < report.window.end)
    stray = max(home.start - report.window.start, 0s) + max(report.window.end - home.end, 0s)
    if measure.added(report.amount) is some(forward) {
      cost = Cost { limit: forward, report_count: 1, stray }
      added.push(Move { from: start, to: end, cost, step: Step { report, is_added: true } })
    }

    // To subtract nothing, a chain can just slip back.
    back = measure.subtracted(report.amount)
    if back.is_negative() {
      cost = Cost { limit: back, report_count: 1, stray }
      subtracted.push(Move { from: end, to: start, cost, step: Step { report, is_added: false } })
    }
  }

  added + subtracted.reversed()
}

fn best_arrivals(moves: [Move], origin: Node, node_count: Size) -> List<Arrival?> {
  var arrivals: List<Arrival?> = List.filled(node_count, none)
  arrivals[origin] = Arrival { cost: Cost {}, last_move: none }

  // The limits settle within a pass for each node. An excluded limit can displace a shorter chain,
  // so the rest of the cost may take as many passes again.
  for _ in 0..2 * node_count {
    var has_improved = false
    for index, move in moves {
      departure = arrivals[move.from] else continue
      cost = departure.cost.plus(move.cost)
      if arrivals[move.to] is some(best) and best.cost <= cost { continue }
      arrivals[move.to] = Arrival { cost, last_move: index }
      has_improved = true
    }

    if not has_improved { return arrivals }
  }

  panic("the witnesses contradict one another")
}

fn steps_to(target: Node, arrivals: [Arrival?], moves: [Move]) -> List<Step> {
  claim every step in result {
    any move in moves { move.step == step }
  }

  var steps = List<Step>(), node = target
  while arrivals[node]?.last_move is some(index) {
    if moves[index].step is some(step) { steps.push(step) }
    node = moves[index].from
  }

  steps.reversed()
}
