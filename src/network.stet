// Finds the best chains among one station's reports, in one measure.
//
// Reports only join nodes that are close in time, so routes are kept just for
// the pairs that some report or question spans. One pass forward finds the best route for each pair
// by way of earlier nodes, and one pass backward lets the later nodes in. Each takes time in
// proportion to the length of the record, however far a chain reaches.
//
// But each node takes time in proportion to the square of how many reports overlap it. So where
// many do, and they agree, no routes are kept, and each chain is searched for when it's asked for.
// Contradictions are always left to the forward pass, since the order in which it meets them
// decides which reports are set aside.
import ./chain { Chain, Limit, Measure, at_most }
import ./graph { Graph, Link, Node, Ranking }
import ./rain { Report, Window, are_among }
import ./search { Search }

// Routes take up most of a busy station's memory, so these positions are kept small.
type Way = slip_back | across(report: u32) | through(node: u32)
type Route { limit: Limit, report_count: Int, way: Way }

// A node's routes to and from each of the nodes from `first` up to itself.
type Column { first: Node, offset: Size }

pub type Network {
  pub readonly graph: Graph,
  columns: List<Column> = [],
  routes: List<Route?> = [],
  search: Search? = none,  // If there's one, the reports agree, and no routes are kept.
  left_out: Set<Report> = Set(),
  // How many columns the forward pass has filled without meeting a contradiction.
  filled: Size = 0,
}

// `reports` have to be in order. `questions` are the windows that `best_chain` will be asked about,
// though one needn't be listed if no report starts or ends inside it. If many aren't,
// `question_count` is about how many there are in all, so that the quicker way can be chosen.
pub fn Network.new(
  measure: Measure,
  reports: [Report],
  questions: [Window],
  ranking: Ranking = :by_limit,
  question_count: Int = 0,
) -> Network {
  claim result.graph.measure == measure and are_among(result.graph.reports, reports)

  useful = reports.filter(
    report => measure.subtracted(report.amount).is_negative()
      or measure.added(report.amount) is not none
  )
  var network = Network { graph: Graph(measure, useful, ranking) }
  slot_count = network.lay_out(questions)
  network.search = network.quicker_search(max(questions.size, question_count))
  if network.search is none { network.routes = List.filled(slot_count, none) }
  network
}

// Returns how many slots the routes need.
fn Network.lay_out(edit self, questions: [Window]) -> Int {
  var firsts = List.filled_by(@graph.node_count(), node => max(node - 1, 0))
  for span in @graph.spans { firsts[span.end] = min(firsts[span.end], span.start) }
  for window in questions {
    for (from, to) in [(window.start, window.end), (window.end, window.start)] {
      (origin, target) = @graph.nodes_for(from, to) else continue
      edit first = firsts[max(origin, target)]
      first = min(first, min(origin, target))
    }
  }

  var offset = 0
  for node, first in firsts {
    @columns.push(Column { first, offset })
    offset += 2 * (node - first)
  }

  offset
}

// Roughly how many times the passes could join two routes, in the time that a search spends on a
// link for each question.
const joins_per_question = 8

// Sweeps are wasted if the reports disagree, so they only get a small share of the passes' time.
const joins_per_sweep = 16

// The passes are quick enough for a station that would get fewer sweeps than this.
const min_sweep_count = 100

// Returns a search if that's quicker than the two passes, and the reports are found to agree.
fn Network.quicker_search(self, question_count: Int) -> Search? {
  // A column's routes are joined with those of the columns before it, which are seldom wider.
  var joins = 0, previous_width = 0
  for node, column in @columns {
    joins += (node - column.first) * previous_width
    previous_width = node - column.first
  }

  if joins == 0 { return none }
  joins_per_link = joins / (@graph.node_count() + 2 * @graph.reports.size)
  sweep_count = (joins_per_link - joins_per_question * question_count) / joins_per_sweep
  if sweep_count < min_sweep_count { return none }
  Search(@graph.node_count(), @graph.links(), sweep_count)
}

fn Network.slot(self, from: Node, to: Node) -> Int {
  column = @columns[max(from, to)]
  if min(from, to) < column.first { panic("no route is kept between these nodes") }
  column.offset + 2 * (min(from, to) - column.first) + if from < to { 0 } else { 1 }
}

// The slot for the same two nodes, the other way round.
fn opposite(slot: Int) -> Int { slot ^ 1 }

// Between routes with the same limit, the one that cites fewer reports is better.
fn Network.offer(edit self, slot: Int, route: Route) {
  edit best = @routes[slot]
  if best is some(old_route)
      and (old_route.limit, old_route.report_count) <= (route.limit, route.report_count) {
    return
  }

  best = route
}

// Offers routes between two nodes by way of a third, in both directions.
inline fn Network.offer_through(edit self, one: Node, middle: Node, other: Node) {
  (whole, first, second) = (@slot(one, other), @slot(one, middle), @slot(middle, other))
  @offer_joined(whole, first, middle, second)
  @offer_joined(opposite(whole), opposite(second), middle, opposite(first))
}

fn Network.offer_joined(edit self, slot: Int, first_slot: Int, middle: Node, second_slot: Int) {
  first = @routes[first_slot] else return
  second = @routes[second_slot] else return
  @offer(slot, Route {
    limit: first.limit.plus(second.limit),
    report_count: first.report_count + second.report_count,
    way: :through(u32(middle)),
  })
}

fn Network.offer_across(edit self, link: Link, index: Size) {
  route = Route { limit: link.limit, report_count: 1, way: :across(u32(index)) }
  @offer(@slot(link.from, link.to), route)
}

// Finds a node's routes by way of earlier nodes. They depend on no report that ends after it.
fn Network.fill_column(edit self, node: Node) {
  first = @columns[node].first
  for earlier in first..node {
    @routes[@slot(earlier, node)] = none
    @routes[@slot(node, earlier)] = Route { limit: at_most(0), report_count: 0, way: :slip_back }
  }

  for index in @graph.spans.partition_point(span => span.end < node)..@graph.spans.size {
    if @graph.spans[index].end != node { break }
    if @left_out.has(@graph.reports[index]) { continue }
    @offer_across(@graph.subtracting(index), index)
    if @graph.adding(index) is some(link) { @offer_across(link, index) }
  }

  for earlier in first..node {
    for middle in max(first, @columns[earlier].first)..earlier {
      @offer_through(earlier, middle, node)
    }
  }
}

// Goes on with the forward pass until it finds a chain that leads from a moment back to itself with
// a negative limit. Set aside one of that chain's reports before asking for the next.
pub fn Network.find_contradiction(edit self) -> Chain? {
  claim @graph.reports == old @graph.reports and @graph.measure == old @graph.measure
  claim if result is some(found) {
    found.measure == @graph.measure and found.only_uses(@graph.reports)
  }

  if @search is not none { return none }
  while @filled < @graph.node_count() {
    @fill_column(@filled)
    if @negative_loop(@filled) is some(found) { return found }
    @filled += 1
  }

  none
}

fn Network.negative_loop(self, node: Node) -> Chain? {
  claim if result is some(found) {
    found.measure == @graph.measure and found.only_uses(@graph.reports)
  }

  for earlier in reverse @columns[node].first..node {
    there = @routes[@slot(earlier, node)] else continue
    back = @routes[@slot(node, earlier)] else continue
    if not there.limit.plus(back.limit).is_negative() { continue }

    return @graph.chain_along(@links_between(earlier, node) + @links_between(node, earlier))
  }

  none
}

// Leaves a report out, and winds the forward pass back to before it was used.
pub fn Network.set_aside(edit self, report: Report) {
  @left_out.add(report)
  @filled = min(@filled, @graph.node_at(report.window.end))
}

// Makes every route the best there is. The reports mustn't contradict one another.
pub fn Network.solve(edit self) {
  claim @graph.reports == old @graph.reports and @graph.measure == old @graph.measure

  if @search is not none { return }
  if @find_contradiction() is not none { panic("the accepted reports contradict one another") }

  var neighbors = List<Node>()  // These are the later nodes that have routes to `node`.
  for node in reverse 0..@graph.node_count() {
    neighbors.retain(later => @columns[later].first <= node)
    for later in neighbors {
      for middle in neighbors {
        if middle == later { continue }
        @offer_through(node, middle, later)
      }
    }

    neighbors.push(node)
  }
}

// After `solve`, returns the chain with the lowest limit between two moments, if there's any chain.
pub fn Network.best_chain(self, from: Moment, to: Moment) -> Chain? {
  claim if result is some(found) {
    found.measure == @graph.measure and found.only_uses(@graph.reports)
  }

  if @graph.nodes_for(from, to) is some((origin, target)) and (from < to or target < origin) {
    if @search is some(found) {
      return @graph.chain_along(try found.best_route(origin, target))
    }

    if @routes[@slot(origin, target)] is none { return none }
    return @graph.chain_along(@links_between(origin, target))
  }

  if from < to { none } else { @graph.chain_along([]) }
}

// The links of the route that's kept between two nodes, leaving out those that slip back.
fn Network.links_between(self, origin: Node, target: Node) -> List<Link> {
  var links = List<Link>(), legs: List<(Node, Node)> = [(origin, target)]
  while legs.pop() is some((from, to)) {
    route = @routes[@slot(from, to)] else panic("each leg of a route has a route")
    match route.way {
      :slip_back => {}
      :across(index) => links.push(Link { from, to, limit: route.limit, report: index })
      :through(middle) => legs.extend([(middle, to), (from, middle)])
    }
  }

  links
}
