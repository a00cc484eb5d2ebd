import random
import ./chain { Limit, at_most, below }

const node_count = 5

// Most of these nearly fit some readings, so routes often tie, and loops are often just negative.
fn draw_links(seed: u32) -> List<Link> {
  var rng = random.new(seed)
  readings = List.filled_by(node_count, _ => rng.below(9))
  List.filled_by(rng.below(12), index => {
    (from, to) = (rng.below(node_count), rng.below(node_count))
    total = readings[to] - readings[from] + [-1, 0, 0, 0, 0, 0, 0, 1, 1, 2][rng.below(10)]
    limit = if rng.below(4) == 0 { below(total) } else { at_most(total) }
    Link { from, to, limit, report: if rng.below(4) == 0 { none } else { some(index) } }
  })
}

// Every route from the origin that doesn't lead to a node twice.
fn routes_from(origin: Node, links: [Link]) -> List<List<Link>> {
  var routes: List<List<Link>> = [[]], done = 0
  while done < routes.size {
    route = routes[done]
    for link in links {
      if link.from == end_of(origin, route) and not route.any(used => used.to == link.to) {
        routes.push(route + [link])
      }
    }

    done += 1
  }

  routes
}

fn end_of(origin: Node, route: [Link]) -> Node { route.last()?.to else origin }

fn rank_of(route: [Link]) -> (Limit, Int) {
  var limit = at_most(0)
  for link in route { limit = limit.plus(link.limit) }
  (limit, route.count(link => link.report is not none))
}

test "links are searched just when no loop is negative" (seed: u32) {
  links = draw_links(seed)
  has_negative_loop = links.any(
    link => routes_from(link.from, links)
      .any(route => end_of(link.from, route) == link.from and rank_of(route).0.is_negative())
  )
  expect (Search(node_count, links, sweep_count: 99) is none) == has_negative_loop
}

test "no route has a lower limit than the one that's found, or the same with fewer reports" (
  seed: u32,
) {
  links = draw_links(seed)
  search = Search(node_count, links, sweep_count: 99) else return
  for origin in 0..node_count {
    for target in 0..node_count {
      routes = routes_from(origin, links).filter(route => end_of(origin, route) == target)
      found = search.best_route(origin, target)
      expect found.map(route => rank_of(route)) == routes.map(route => rank_of(route)).min()
      if found is some(route) { expect routes.has(route) }
    }
  }
}

test "an excluded limit is worth more reports, but only if nothing else excludes it" {
  slip = Link { from: 2, to: 1, limit: at_most(0) }
  faint = Link { from: 2, to: 1, limit: below(0), report: 0 }
  onward = Link { from: 1, to: 0, limit: below(0), report: 1 }
  search = Search(3, [slip, faint, onward], sweep_count: 99) else panic("the links agree")
  expect search.best_route(2, 1) == [faint]
  expect search.best_route(2, 0) == [slip, onward]
}

test "links that agree are given up on if they need more sweeps" {
  links = [Link { from: 0, to: 1, limit: at_most(-1) }]
  expect Search(2, links, sweep_count: 1) is none
  expect Search(2, links, sweep_count: 2) is not none
}
