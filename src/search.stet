// Finds the best route between two nodes when it's asked for, by Dijkstra's search. That takes time
// in proportion to the number of links, however many of them overlap.
//
// Dijkstra's search needs costs that are never negative. So we first find readings of the gauge
// that fit every link, and then a link costs as much as its limit exceeds their rise across it.
import ./graph { Link, Node }

pub type Search {
  links: List<List<Link>>,  // Those that lead from each node.
  readings: List<Int>,
  has_excluded_limits: Bool,
}

// Returns none if the links contradict one another, or if `sweep_count` sweeps over them weren't
// enough to show that they don't.
pub fn Search.new(node_count: Size, links: [Link], sweep_count: Int) -> Search? {
  var by_node = List.filled(node_count, List<Link>())
  for link in links { by_node[link.from].push(link) }
  readings = try fit_readings(by_node, sweep_count)
  Search {
    links: by_node,
    readings: readings.map(reading => reading.total),
    has_excluded_limits: links.any(link => not link.limit.is_included),
  }
}

// To stay below a limit that's excluded, a reading gives up a sliver, which is too small to count
// toward its total.
type Reading { total: Int = 0, slivers: Int = 0 }

Reading is Ordered

// Lowers readings until they fit. By Bellman and Ford's argument, that takes at most a sweep for
// each node if any readings fit. Sweeping each way in turn usually takes far fewer.
fn fit_readings(links: [List<Link>], sweep_count: Int) -> List<Reading>? {
  var readings = List.filled(links.size, Reading {})
  for sweep in 0..min(sweep_count, links.size + 1) {
    var has_lowered = false
    for index in 0..links.size {
      node = if sweep % 2 == 0 { links.size - 1 - index } else { index }
      for link in links[node] {
        highest = Reading {
          total: readings[node].total + link.limit.total,
          slivers: readings[node].slivers - Int(not link.limit.is_included),
        }

        if readings[link.to] <= highest { continue }
        readings[link.to] = highest
        has_lowered = true
      }
    }

    if not has_lowered { return readings }
  }

  none
}

// Of the routes with the lowest total, the best has the fewest reports, and then the earliest. That
// goes for both directions, so a period's two bounds tend to cite the same reports.
type Cost { excess: Int = 0, report_count: Int = 0, lateness: Int = 0 }

Cost is Ordered

// A node is reached separately by routes whose limit is included and by those whose limit isn't,
// since either may lead on to the best route.
type Stage { node: Node, is_included: Bool }

Stage is Ordered

fn Stage.index(self) -> Size { 2 * @node + Int(@is_included) }

// `came_by` is the stage before, and the position of a link from it. It's none at the origin.
type Arrival { cost: Cost, came_by: (Stage, Size)? }

// The links of a route with the lowest limit, and of those the fewest reports, if there's any
// route.
pub fn Search.best_route(self, origin: Node, target: Node) -> List<Link>? {
  var arrivals: List<Arrival?> = List.filled(2 * @links.size, none)
  var waiting = Heap<(Cost, Stage)>(), best: (Cost, Stage)? = none
  start = Stage { node: origin, is_included: true }
  arrivals[start.index()] = Arrival { cost: Cost {}, came_by: none }
  waiting.push((Cost {}, start), (one, other) => one < other)

  while waiting.pop((one, other) => one < other) is some((cost, stage)) {
    if arrivals[stage.index()]?.cost != cost { continue }
    if best is some((lowest, _)) and lowest.excess < cost.excess { break }
    if stage.node == target {
      best = (cost, stage)

      // Otherwise a longer route with the same total may still exclude it.
      if not stage.is_included or not @has_excluded_limits { break }
    }

    for position, link in @links[stage.node] {
      next = Stage { node: link.to, is_included: stage.is_included and link.limit.is_included }
      next_cost = @cost_after(cost, link)
      if arrivals[next.index()] is some(known) and known.cost <= next_cost { continue }
      arrivals[next.index()] = Arrival { cost: next_cost, came_by: (stage, position) }
      waiting.push((next_cost, next), (one, other) => one < other)
    }
  }

  var route = List<Link>(), stage = (try best).1
  while arrivals[stage.index()]?.came_by is some((before, position)) {
    route.push(@links[before.node][position])
    stage = before
  }

  route.reversed()
}

fn Search.cost_after(self, cost: Cost, link: Link) -> Cost {
  excess = cost.excess + link.limit.total - (@readings[link.to] - @readings[link.from])
  report = link.report else return Cost { ..cost, excess }
  Cost { excess, report_count: cost.report_count + 1, lateness: cost.lateness + report }
}
