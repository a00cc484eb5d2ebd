// Finds the best chains among one station's reports, in one measure, by the quicker of two ways.
//
// The passes in routes.stet find every route at once, and suit most stations. Where many reports
// overlap, and they agree, it's quicker to have search.stet find each route when it's asked for.
// The two break ties differently, so a change to the choice changes which reports are cited.
import ./chain { Chain, Measure }
import ./graph { Graph, Ranking }
import ./questions { Questions }
import ./rain { Report, are_among }
import ./routes { ForwardPass, Layout, RouteTable }
import ./search { Search }

type Finder = passes(RouteTable) | search(Search)

pub type Network { pub readonly graph: Graph, finder: Finder }

// `reports` have to be in order, and mustn't contradict one another.
pub fn Network.new(
  measure: Measure,
  reports: [Report],
  questions: Questions,
  ranking: Ranking = :by_limit,
) -> Network {
  claim result.graph.measure == measure and are_among(result.graph.reports, reports)

  graph = useful_graph(measure, reports, ranking)
  layout = Layout(graph, questions.windows)
  finder: Finder = match take quicker_search(graph, layout, questions.count()) {
    some(search) => :search(search)
    none => :passes(RouteTable(graph, layout))
  }

  Network { graph, finder }
}

// Returns the chain with the lowest limit between the ends of one of the questions, in either
// direction, if there's any chain.
pub fn Network.best_chain(self, from: Moment, to: Moment) -> Chain? {
  claim if result is some(found) {
    found.measure == @graph.measure and found.only_uses(@graph.reports)
  }

  if @graph.nodes_for(from, to) is some((origin, target)) and (from < to or target < origin) {
    route = match @finder {
      :passes(kept) => kept.best_route(origin, target)
      :search(search) => search.best_route(origin, target)
    }

    return @graph.chain_along(try route)
  }

  // No report helps. A chain can still slip back, but it can't get forward.
  if from < to { none } else { Chain { measure: @graph.measure, steps: [] } }
}

// Returns the pass that finds the reports' contradictions, or none if it was quicker to show that
// they have none. A search never finds one itself, since the order in which the pass meets them
// decides which reports are set aside. `reports` have to be in order.
pub fn pass_if_needed(measure: Measure, reports: [Report]) -> ForwardPass? {
  claim if result is some(pass) {
    pass.graph.measure == measure and are_among(pass.graph.reports, reports)
  }

  graph = useful_graph(measure, reports, :by_limit)
  layout = Layout(graph, [])
  if quicker_search(graph, layout, question_count: 0) is not none { return none }
  ForwardPass(graph, layout)
}

// Leaves out the reports that say nothing in this measure, as a measured amount says nothing of
// showers. Such a report can't be added, and subtracting it does no better than slipping back. So
// no best chain and no contradiction needs it, and without it there are fewer nodes to search.
fn useful_graph(measure: Measure, reports: [Report], ranking: Ranking) -> Graph {
  useful = reports.filter(
    report => measure.subtracted(report.amount).is_negative()
      or measure.added(report.amount) is not none
  )
  Graph(measure, useful, ranking)
}

// Roughly how many times the passes could join two routes, in the time that a search spends on a
// link for each question.
const joins_per_question = 8

// Sweeps are wasted if the reports disagree, so they only get a small share of the passes' time.
const joins_per_sweep = 16

// The passes are quick enough for a station that would get fewer sweeps than this.
const min_sweep_count = 100

// Returns a search if that's quicker than the two passes, and the reports are found to agree.
fn quicker_search(graph: Graph, layout: Layout, question_count: Int) -> Search? {
  joins = layout.join_count()
  if joins == 0 { return none }
  joins_per_link = joins / (graph.node_count() + 2 * graph.reports.size)
  sweep_count = (joins_per_link - joins_per_question * question_count) / joins_per_sweep
  if sweep_count < min_sweep_count { return none }
  Search(graph.node_count(), graph.links(), sweep_count)
}
