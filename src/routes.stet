// Finds a graph's best routes all at once, in two passes, and keeps them in a table.
//
// Reports only join nodes that are close in time, so routes are kept just for the pairs that some
// report or question spans. One pass forward finds the best route for each pair by way of earlier
// nodes, and one pass backward lets the later nodes in. Each takes time in proportion to the length
// of the record, however far a chain reaches. But each node takes time in proportion to the square
// of how many reports overlap it.
import ./chain { Chain, Limit, at_most }
import ./graph { Graph, Link, Node }
import ./rain { Report, Window }

// A node's routes to and from each of the nodes from `first` up to itself.
type Column { first: Node, offset: Size }

// Which pairs of nodes have routes kept for them, and in which slots.
pub type Layout { columns: List<Column>, slot_count: Int }

// `windows` are those that routes will be asked for.
pub fn Layout.new(graph: Graph, windows: [Window]) -> Layout {
  var firsts = List.filled_by(graph.node_count(), node => max(node - 1, 0))
  for span in graph.spans { firsts[span.end] = min(firsts[span.end], span.start) }
  for window in windows {
    for (from, to) in [(window.start, window.end), (window.end, window.start)] {
      (origin, target) = graph.nodes_for(from, to) else continue
      edit first = firsts[max(origin, target)]
      first = min(first, min(origin, target))
    }
  }

  var columns = List<Column>(), offset = 0
  for node, first in firsts {
    columns.push(Column { first, offset })
    offset += 2 * (node - first)
  }

  Layout { columns, slot_count: offset }
}

// About how many times the passes will join two routes, which is what takes their time.
pub fn Layout.join_count(self) -> Int {
  // A column's routes are joined with those of the columns before it, which are seldom wider.
  var joins = 0, previous_width = 0
  for node, column in @columns {
    joins += (node - column.first) * previous_width
    previous_width = node - column.first
  }

  joins
}

fn Layout.first(self, node: Node) -> Node { @columns[node].first }

fn Layout.slot(self, from: Node, to: Node) -> Int {
  column = @columns[max(from, to)]
  if min(from, to) < column.first { panic("no route is kept between these nodes") }
  column.offset + 2 * (min(from, to) - column.first) + if from < to { 0 } else { 1 }
}

// The slot for the same two nodes, the other way round.
fn opposite(slot: Int) -> Int { slot ^ 1 }

// Routes take up most of a busy station's memory, so these positions are kept small.
type Way = slip_back | across(report: u32) | through(node: u32)
type Route { limit: Limit, report_count: Int, way: Way }

pub type RouteTable { layout: Layout, routes: List<Route?> }

fn RouteTable.empty(take layout: Layout) -> RouteTable {
  RouteTable { routes: List.filled(layout.slot_count, none), layout }
}

// Makes both passes. The graph's reports have to be in order, and mustn't contradict one another.
pub fn RouteTable.new(graph: Graph, take layout: Layout) -> RouteTable {
  var solved = RouteTable.empty(layout)
  left_out = Set<Report>()
  for node in 0..graph.node_count() {
    solved.fill_column(graph, node, left_out)
    if solved.negative_loop(node) is not none {
      panic("the accepted reports contradict one another")
    }
  }

  solved.pass_backward()
  solved
}

// The links of a route with the lowest limit, if there's any route. Slipping back isn't listed.
pub fn RouteTable.best_route(self, origin: Node, target: Node) -> List<Link>? {
  if @routes[@layout.slot(origin, target)] is none { return none }
  @links_between(origin, target)
}

fn RouteTable.route(self, from: Node, to: Node) -> Route {
  @routes[@layout.slot(from, to)] else panic("each leg of a route has a route")
}

fn RouteTable.links_between(self, origin: Node, target: Node) -> List<Link> {
  var links = List<Link>(), legs: List<(Node, Node)> = [(origin, target)]
  links.reserve(@route(origin, target).report_count)
  while legs.pop() is some((from, to)) {
    route = @route(from, to)
    match route.way {
      :slip_back => {}
      :across(index) => links.push(Link { from, to, limit: route.limit, report: index })
      :through(middle) => legs.extend([(middle, to), (from, middle)])
    }
  }

  links
}

// Finds a node's routes by way of earlier nodes. They depend on no report that ends after it.
fn RouteTable.fill_column(edit self, graph: Graph, node: Node, left_out: Set<Report>) {
  first = @layout.first(node)
  for earlier in first..node {
    @routes[@layout.slot(earlier, node)] = none
    @routes[@layout.slot(node, earlier)] = Route {
      limit: at_most(0),
      report_count: 0,
      way: :slip_back,
    }
  }

  for index in graph.spans.partition_point(span => span.end < node)..graph.spans.size {
    if graph.spans[index].end != node { break }
    if left_out.has(graph.reports[index]) { continue }
    @offer_across(graph.subtracting(index), index)
    if graph.adding(index) is some(link) { @offer_across(link, index) }
  }

  for earlier in first..node {
    for middle in max(first, @layout.first(earlier))..earlier {
      @offer_through(earlier, middle, node)
    }
  }
}

// A route from an earlier node to this one and back, with a negative limit, if there is one.
fn RouteTable.negative_loop(self, node: Node) -> List<Link>? {
  for earlier in reverse @layout.first(node)..node {
    there = @routes[@layout.slot(earlier, node)] else continue
    back = @routes[@layout.slot(node, earlier)] else continue
    if not there.limit.plus(back.limit).is_negative() { continue }
    return @links_between(earlier, node) + @links_between(node, earlier)
  }

  none
}

fn RouteTable.pass_backward(edit self) {
  var neighbors = List<Node>()  // These are the later nodes that have routes to `node`.
  for node in reverse 0..@layout.columns.size {
    neighbors.retain(later => @layout.first(later) <= node)
    for later in neighbors {
      for middle in neighbors {
        if middle == later { continue }
        @offer_through(node, middle, later)
      }
    }

    neighbors.push(node)
  }
}

// Between routes with the same limit, the one that cites fewer reports is better. After that the
// first to be offered stays, so the order of the offers decides which reports are cited.
fn RouteTable.offer(edit self, slot: Int, route: Route) {
  edit best = @routes[slot]
  if best is some(old_route)
      and (old_route.limit, old_route.report_count) <= (route.limit, route.report_count) {
    return
  }

  best = route
}

fn RouteTable.offer_across(edit self, link: Link, index: Size) {
  route = Route { limit: link.limit, report_count: 1, way: :across(u32(index)) }
  @offer(@layout.slot(link.from, link.to), route)
}

// Offers routes between two nodes by way of a third, in both directions.
inline fn RouteTable.offer_through(edit self, one: Node, middle: Node, other: Node) {
  whole = @layout.slot(one, other)
  (first, second) = (@layout.slot(one, middle), @layout.slot(middle, other))
  @offer_joined(whole, first, middle, second)
  @offer_joined(opposite(whole), opposite(second), middle, opposite(first))
}

fn RouteTable.offer_joined(edit self, slot: Int, first_slot: Int, middle: Node, second_slot: Int) {
  first = @routes[first_slot] else return
  second = @routes[second_slot] else return
  @offer(slot, Route {
    limit: first.limit.plus(second.limit),
    report_count: first.report_count + second.report_count,
    way: :through(u32(middle)),
  })
}

// The forward pass alone, for reports that may disagree. It stops at each contradiction.
pub type ForwardPass {
  pub readonly graph: Graph,
  partial: RouteTable,
  left_out: Set<Report> = Set(),
  filled: Size = 0,  // How many columns it has filled without meeting a contradiction.
}

// The graph's reports have to be in order.
pub fn ForwardPass.new(take graph: Graph, take layout: Layout) -> ForwardPass {
  ForwardPass { graph, partial: RouteTable.empty(layout) }
}

// Goes on until it finds a chain that leads from a moment back to itself with a negative limit. Set
// aside one of that chain's reports before asking for the next.
pub fn ForwardPass.find_contradiction(edit self) -> Chain? {
  claim @graph.reports == old @graph.reports and @graph.measure == old @graph.measure
  claim if result is some(found) {
    found.measure == @graph.measure and found.only_uses(@graph.reports)
  }

  while @filled < @graph.node_count() {
    @partial.fill_column(@graph, @filled, @left_out)
    if @partial.negative_loop(@filled) is some(route) { return @graph.chain_along(route) }
    @filled += 1
  }

  none
}

// Leaves a report out, and winds the pass back to before it was used.
pub fn ForwardPass.set_aside(edit self, report: Report) {
  @left_out.add(report)
  @filled = min(@filled, @graph.node_at(report.window.end))
}
