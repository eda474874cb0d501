// Finds the chain of dimensions behind a gap. Surfaces are the nodes of a graph, known by their
// names' keys, and dimensions are its edges.
part chain_evidence

import ./name { Name }
import ./sheet { Dimension, Gap }

// The dimension at this index. It adds if the chain crosses it in the direction that it was
// entered, and otherwise subtracts.
pub data Link { index: Size, adds: Bool }

pub fn Link.start(self, dimensions: [Dimension]) -> read Name {
  if @adds { dimensions[@index].from } else { dimensions[@index].to }
}

pub fn Link.end(self, dimensions: [Dimension]) -> read Name {
  if @adds { dimensions[@index].to } else { dimensions[@index].from }
}

pub type Finding =
  | one(List<Link>)
  | missing
  // There may be more than these two.
  | competing(List<Link>, List<Link>)

// Whether these links lead from the gap's first surface to its second without a break.
pub fn is_route(dimensions: [Dimension], links: [Link], gap: Gap) -> Bool {
  links.size > 0
    and links.all(link => link.index < dimensions.size)
    and links[0].start(dimensions).key == gap.from.key
    and links[links.size - 1].end(dimensions).key == gap.to.key
    and every k in 1..links.size {
      links[k - 1].end(dimensions).key == links[k].start(dimensions).key
    }
}

// A chain is a route that never comes back to a surface.
pub spec fn is_chain(dimensions: [Dimension], links: [Link], gap: Gap) -> Bool {
  is_route(dimensions, links, gap) and every k in 0..links.size {
    every j in 0..=k {
      links[j].start(dimensions).key != links[k].end(dimensions).key
    }
  }
}

pub spec fn crosses(links: [Link], index: Size) -> Bool {
  any link in links { link.index == index }
}

// The indexes of the dimensions that these links cross, in order.
pub fn indexes_of(links: [Link]) -> List<Size> {
  claim every index: Size { result.has(index) == crosses(links, index) }

  links.map(link => link.index)
}

pub spec fn has_no_repeats(links: [Link]) -> Bool {
  every k in 0..links.size {
    every j in 0..k { links[j].index != links[k].index }
  }
}

// A gap's one chain uses no dimension twice, and there's no way around any of them. Each of two
// chains that compete has a dimension that the other does without.
pub spec fn is_right(dimensions: [Dimension], gap: Gap, finding: Finding) -> Bool {
  match finding {
    :one(links) => is_chain(dimensions, links, gap)
      and has_no_repeats(links)
      and every route: List<Link> {
        if is_route(dimensions, route, gap) {
          every link in links { crosses(route, link.index) }
        }
      }
    :missing => every route: List<Link> { not is_route(dimensions, route, gap) }
    :competing(links, rival) => is_chain(dimensions, links, gap)
      and is_chain(dimensions, rival, gap)
      and (any link in links { not crosses(rival, link.index) })
      and (any link in rival { not crosses(links, link.index) })
  }
}

// A gap that has just one chain gets that chain, and is never flagged.
pub proof fn only_one_finding_is_right(
  dimensions: [Dimension],
  gap: Gap,
  links: List<Link>,
  other: Finding,
) {
  require is_right(dimensions, gap, :one(links)), is_right(dimensions, gap, other)

  claim other == :one(links)

  if other is :one(found) | :competing(found, _) {
    is_the_only_chain(dimensions, gap, links, found)
  }
}

// The links that lead away from each surface.
type Exits = Map<Text, List<Link>>

// The surfaces that a search reached, nearest first, each with the link that led to it.
type Arrivals = Map<Text, Link?>

fn exits_of(dimensions: [Dimension]) -> Exits {
  var exits = Exits()
  for index, dimension in dimensions {
    exits.get_or_insert(dimension.from.key, []).push(Link { index, adds: true })
    exits.get_or_insert(dimension.to.key, []).push(Link { index, adds: false })
  }

  exits
}

// Searches breadth first, without crossing the dimensions whose indexes are in `avoided`.
fn explore(dimensions: [Dimension], exits: Exits, start: Str, avoided: Set<Size>) -> Arrivals {
  var arrivals = Arrivals(), queue = Deque<Text>()
  arrivals[start] = none
  queue.push_back(start)
  while queue.pop_front() is some(surface) {
    links = exits.get(surface) else continue
    for link in links {
      next = link.end(dimensions).key
      if avoided.has(link.index) or arrivals.has(next) { continue }
      arrivals[next] = link
      queue.push_back(next)
    }
  }

  arrivals
}

fn route_to(dimensions: [Dimension], arrivals: Arrivals, goal: Str) -> List<Link> {
  var links = List<Link>(), surface: Text = goal
  while arrivals.get(surface) is some(some(link)) {
    links.push(link)
    surface = link.start(dimensions).key
  }

  links.reversed()
}

fn find(dimensions: [Dimension], exits: Exits, gap: Gap) -> Finding {
  claim is_right(dimensions, gap, result)

  arrivals = explore(dimensions, exits, gap.from.key, Set())
  if not arrivals.has(gap.to.key) { return checked_missing(dimensions, gap, arrivals.keys()) }

  links = route_to(dimensions, arrivals, gap.to.key)
  match look_for_rival(dimensions, exits, links) {
    :found(rival) => checked_rivals(dimensions, gap, links, rival)
    :ruled_out(zones) => checked_chain(dimensions, gap, links, zones)
  }
}

type Rival = found(List<Link>) | ruled_out(Zones)

// Another chain exists just if some surface on this one leads to another without using its links.
fn look_for_rival(dimensions: [Dimension], exits: Exits, links: [Link]) -> Rival {
  avoided = Set.of(links.map(link => link.index))
  var links_before = Map<Text, Size>()
  for at, link in links { links_before[link.end(dimensions).key] = at + 1 }

  var zones = Zones { listed: Map(), last: links.size }
  for at, link in links {
    arrivals = explore(dimensions, exits, link.start(dimensions).key, avoided)
    for surface, _ in arrivals {
      if links_before.get(surface) is some(rejoin) and rejoin > at {
        return :found(links[..at] + route_to(dimensions, arrivals, surface) + links[rejoin..])
      }

      zones.listed[surface] = at
    }
  }

  :ruled_out(zones)
}

// Returns a finding for each gap, in order.
pub fn find_all(dimensions: [Dimension], gaps: [Gap]) -> List<Finding> {
  claim result.size == gaps.size
  claim every i in 0..gaps.size { is_right(dimensions, gaps[i], result[i]) }

  exits = exits_of(dimensions)
  gaps.map(gap => find(dimensions, exits, gap))
}

// Returns the surfaces that dimensions connect to this one, nearest first, to show where a missing
// chain breaks off.
pub fn connected_to(dimensions: [Dimension], surface: Name) -> List<Name> {
  arrivals = explore(dimensions, exits_of(dimensions), surface.key, Set())
  arrivals.values().filter_map(arrival => arrival.map(link => link.end(dimensions)))
}
