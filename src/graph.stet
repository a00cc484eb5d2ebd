// One station's reports as a graph, in one measure. Every search for a chain works on this.
//
// The moments at which reports start and end are the nodes. Each move that a chain can make is a
// link, so the best chain is a shortest route. Each search breaks ties in its own way, and that
// decides which reports are cited or set aside.
import ./chain { Chain, Limit, Measure, Step, at_most }
import ./rain { Report }

// A position among the graph's moments, which are in order.
pub type Node = Size

// `report` is the position of the report that it crosses, or none if it slips back in time.
pub data Link { from: Node, to: Node, limit: Limit, report: Size? = none }

// The nodes at which a report starts and ends.
pub data Span { start: Node, end: Node }

// What makes one chain narrower than another. By limit, "below 5" beats "at most 5", even if it
// takes more reports. By total they tie, so the chain with fewer reports wins. But then "below 0"
// is taken for "at most 0", which hides a trace or a contradiction. The two only differ in half
// tenths, since the other measures exclude no limit.
pub type Ranking = by_limit | by_total

pub type Graph {
  pub measure: Measure,  // The nodes don't depend on it, so it can be changed.
  pub readonly reports: List<Report>,
  pub readonly spans: List<Span>,  // One for each report.
  moments: List<Moment>,
  ranking: Ranking,
}

pub fn Graph.new(
  measure: Measure,
  take reports: List<Report>,
  ranking: Ranking = :by_limit,
) -> Graph {
  claim result.measure == measure and result.reports == old reports

  moments = rain.moments_of(reports)
  spans = reports.map(report => Span {
    start: node_among(moments, report.window.start),
    end: node_among(moments, report.window.end),
  })

  Graph { measure, reports, spans, moments, ranking }
}

pub fn Graph.node_count(self) -> Size { @moments.size }

// A report of the graph has to start or end at `moment`.
pub fn Graph.node_at(self, moment: Moment) -> Node { node_among(@moments, moment) }

fn node_among(moments: [Moment], moment: Moment) -> Node {
  moments.partition_point(earlier => earlier < moment)
}

// Where a chain between two moments joins the graph and leaves it, by slipping back at each end.
pub fn Graph.nodes_for(self, from: Moment, to: Moment) -> (Node, Node)? {
  after_origin = @moments.partition_point(moment => moment <= from)
  target = node_among(@moments, to)
  if after_origin == 0 or target == @moments.size { return none }
  (after_origin - 1, target)
}

// The link from the start of the report at `index` to its end, if the measure has one.
pub fn Graph.adding(self, index: Size) -> Link? {
  limit = try @measure.added(@reports[index].amount)
  Link { from: @spans[index].start, to: @spans[index].end, limit: @ranked(limit), report: index }
}

// The link from the end of the report at `index` back to its start.
pub fn Graph.subtracting(self, index: Size) -> Link {
  limit = @measure.subtracted(@reports[index].amount)
  Link { from: @spans[index].end, to: @spans[index].start, limit: @ranked(limit), report: index }
}

// The link from a node to the one before it.
pub fn slipping_back(node: Node) -> Link { Link { from: node, to: node - 1, limit: at_most(0) } }

pub fn Graph.ranked(self, limit: Limit) -> Limit {
  if @ranking is :by_total { at_most(limit.total) } else { limit }
}

// Every link. The search in search.stet meets them in this order, which settles its last ties.
pub fn Graph.links(self) -> List<Link> {
  var links = List<Link>()
  for node in 1..@node_count() { links.push(slipping_back(node)) }
  for index in 0..@reports.size {
    links.push(@subtracting(index))
    if @adding(index) is some(link) { links.push(link) }
  }

  links
}

pub fn Graph.chain_along(self, route: [Link]) -> Chain {
  claim result.measure == @measure and result.only_uses(@reports)

  var steps = List<Step>()
  steps.reserve(route.size)
  for link in route {
    index = link.report else continue
    steps.push(Step { report: @reports[index], is_added: link.from < link.to })
  }

  Chain { measure: @measure, steps }
}
