// Finds the reports that rule out one suspect, by Bellman and Ford's search from a single moment.
// That costs far less than solving a network, which finds the routes between all nearby moments.
import ./chain { Chain, Limit, at_most }
import ./graph { Graph, Link, Node, slipping_back }
import ./rain { Precision, Report, Window }

// Of the chains with the lowest limit, the best has the fewest reports, and then those that stray
// least from the suspect's window. That leaves more reports accepted in the end.
type Cost { limit: Limit = at_most(0), report_count: Int = 0, stray: Duration = 0s }

Cost is Ordered

// `strays` says how far each of the graph's reports reaches outside the suspect's window.
fn Cost.after(self, link: Link, strays: [Duration]) -> Cost {
  index = link.report else return self
  Cost {
    limit: @limit.plus(link.limit),
    report_count: @report_count + 1,
    stray: @stray + strays[index],
  }
}

fn stray_from(home: Window, window: Window) -> Duration {
  max(home.start - window.start, 0s) + max(window.end - home.end, 0s)
}

// The best way found to a node. `last_link` is a position among the links, or none at the origin.
type Arrival { cost: Cost, last_link: Size? }

// Returns a chain that crosses the suspect, and leads from a moment back to itself with a
// negative limit, if there is one. `witnesses` have to be in order, and mustn't contradict one
// another.
pub fn circuit_through(suspect: Report, witnesses: [Report], precision: Precision) -> Chain? {
  claim if result is some(found) { found.measure.precision == precision }
  claim if result is some(found) {
    every step in found.steps { step.report == suspect or witnesses.has(step.report) }
  }

  // One graph serves every measure, since finding the nodes is much of the work.
  measures = chain.measures_for(precision)
  var graph = Graph(measures[0], witnesses + [suspect])
  strays = graph.reports.map(report => stray_from(suspect.window, report.window))
  for measure in measures {
    graph.measure = measure
    var links = crossings(graph, 0, witnesses.size)
    for node in reverse 1..graph.node_count() { links.push(slipping_back(node)) }

    for crossing in crossings(graph, witnesses.size, graph.reports.size) {
      arrivals = best_arrivals(links, strays, crossing.to, graph.node_count())
      back = arrivals[crossing.from] else continue
      if not crossing.limit.plus(back.cost.limit).is_negative() { continue }
      return graph.chain_along(route_to(crossing.from, arrivals, links) + [crossing])
    }
  }

  none
}

// The links across the reports at `first..last`. Those that add a report come in order of time, and
// those that subtract one in reverse, so that one pass over them can follow a long run of either.
// The order also settles ties, since a node keeps the first of its best arrivals.
fn crossings(graph: Graph, first: Size, last: Size) -> List<Link> {
  var links = List<Link>()
  for index in first..last {
    if graph.adding(index) is some(link) { links.push(link) }
  }

  for index in reverse first..last {
    // To subtract nothing, a chain can just slip back.
    link = graph.subtracting(index)
    if link.limit.is_negative() { links.push(link) }
  }

  links
}

fn best_arrivals(
  links: [Link],
  strays: [Duration],
  origin: Node,
  node_count: Size,
) -> List<Arrival?> {
  var arrivals: List<Arrival?> = List.filled(node_count, none)
  arrivals[origin] = Arrival { cost: Cost {}, last_link: none }

  // The limits settle within a pass for each node. An excluded limit can displace a shorter chain,
  // so the rest of the cost may take as many passes again.
  for _ in 0..2 * node_count {
    var has_improved = false
    for index, link in links {
      departure = arrivals[link.from] else continue
      cost = departure.cost.after(link, strays)
      if arrivals[link.to] is some(best) and best.cost <= cost { continue }
      arrivals[link.to] = Arrival { cost, last_link: index }
      has_improved = true
    }

    if not has_improved { return arrivals }
  }

  panic("the witnesses contradict one another")
}

fn route_to(target: Node, arrivals: [Arrival?], links: [Link]) -> List<Link> {
  var route = List<Link>(), node = target
  while arrivals[node]?.last_link is some(index) {
    route.push(links[index])
    node = links[index].from
  }

  route.reversed()
}
