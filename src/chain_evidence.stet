// Checks what the search found, so that the search itself needs no proof.
//
// The evidence divides the surfaces into numbered zones, with the gap's start in the first and its
// end in the last. Every route has to cross each border. So if only one dimension crosses each,
// there's no other chain, and if none crosses one, there's no chain at all.
part of chain

// A surface that isn't listed is in the last zone.
data Zones { listed: Map<Text, Size>, last: Size }

fn Zones.of(self, surface: Name) -> Size { @listed.get(surface.key) else @last }

// Whether the only way between zones k and k + 1 is `links[k]`, and there's no way to skip a zone.
fn Zones.are_sealed(self, dimensions: [Dimension], links: [Link], gap: Gap) -> Bool {
  @of(gap.from) == 0
    and @of(gap.to) == @last
    and every i in 0..dimensions.size { @allows(dimensions, links, i) }
}

fn Zones.allows(self, dimensions: [Dimension], links: [Link], index: Size) -> Bool {
  (from, to) = (@of(dimensions[index].from), @of(dimensions[index].to))
  border = min(from, to)
  from == to
    or (max(from, to) == border + 1 and border < links.size and links[border].index == index)
}

fn Zones.are_crossed_in_order(self, dimensions: [Dimension], links: [Link]) -> Bool {
  every k in 0..links.size {
    @of(links[k].start(dimensions)) == k and @of(links[k].end(dimensions)) == k + 1
  }
}

proof fn reaches_border(
  dimensions: [Dimension],
  links: [Link],
  gap: Gap,
  zones: Zones,
  route: [Link],
  border: Size,
  count: Size,
) {
  require zones.are_sealed(dimensions, links, gap), is_route(dimensions, route, gap)
  require 1 <= count <= route.size, zones.of(route[count - 1].end(dimensions)) > border

  claim border < links.size and any step in route { step.index == links[border].index }

  if count > 1 and zones.of(route[count - 2].end(dimensions)) > border {
    reaches_border(dimensions, links, gap, zones, route, border, count - 1)
  }
}

proof fn routes_cross_every_border(dimensions: [Dimension], links: [Link], gap: Gap, zones: Zones) {
  require zones.are_sealed(dimensions, links, gap)

  claim every route: List<Link> {
    every border in 0..zones.last {
      if is_route(dimensions, route, gap) {
        border < links.size and any step in route { step.index == links[border].index }
      }
    }
  } by {
    reaches_border(dimensions, links, gap, zones, route, border, route.size)
  }
}

fn checked_missing(dimensions: [Dimension], gap: Gap, reached: [Text]) -> Finding {
  claim is_right(dimensions, gap, result)

  zones = Zones { listed: Map.of(reached, surface => (surface, Size(0))), last: 1 }
  if not zones.are_sealed(dimensions, [], gap) { panic("the search missed a chain") }
  proof routes_cross_every_border(dimensions, [], gap, zones)
  :missing
}

fn checked_chain(
  dimensions: [Dimension],
  gap: Gap,
  take links: List<Link>,
  zones: Zones,
) -> Finding {
  claim is_right(dimensions, gap, result)

  is_only_chain = is_route(dimensions, links, gap)
    and zones.last == links.size
    and zones.are_crossed_in_order(dimensions, links)
    and zones.are_sealed(dimensions, links, gap)
  if not is_only_chain { panic("the search gave a chain that isn't the only one") }
  proof routes_cross_every_border(dimensions, links, gap, zones)
  :one(links)
}

fn never_comes_back(dimensions: [Dimension], route: [Link], gap: Gap) -> Bool {
  proved require is_route(dimensions, route, gap)

  claim if result { is_chain(dimensions, route, gap) }

  var left = Set<Text>()
  for at, link in route {
    invariant every j in 0..at { left.has(route[j].start(dimensions).key) }
    invariant every k in 0..at {
      every j in 0..=k {
        route[j].start(dimensions).key != route[k].end(dimensions).key
      }
    }

    left.add(link.start(dimensions).key)
    if left.has(link.end(dimensions).key) { return false }
  }

  true
}

fn is_rival(dimensions: [Dimension], gap: Gap, rival: [Link], other: [Link]) -> Bool {
  claim if result { is_chain(dimensions, rival, gap) }
  claim if result {
    any link in rival { not crosses(other, link.index) }
  }

  crossed = Set.of(other.map(link => link.index))
  is_route(dimensions, rival, gap)
    and never_comes_back(dimensions, rival, gap)
    and rival.any(link => not crossed.has(link.index))
}

fn checked_rivals(
  dimensions: [Dimension],
  gap: Gap,
  take links: List<Link>,
  take rival: List<Link>,
) -> Finding {
  claim is_right(dimensions, gap, result)

  if not is_rival(dimensions, gap, links, rival) or not is_rival(dimensions, gap, rival, links) {
    panic("the search gave chains that don't compete")
  }

  :competing(links, rival)
}

proof fn is_the_only_chain(
  dimensions: [Dimension],
  gap: Gap,
  links: List<Link>,
  other: List<Link>,
) {
  require is_right(dimensions, gap, :one(links)), is_chain(dimensions, other, gap)

  claim other == links

  starts_alike(dimensions, gap, links, other, links.size)
}

// The other chain has to cross the next link somewhere, and this is its only visit to that surface.
proof fn starts_alike(
  dimensions: [Dimension],
  gap: Gap,
  links: [Link],
  other: [Link],
  count: Size,
) {
  require is_chain(dimensions, links, gap), is_chain(dimensions, other, gap), count <= links.size
  require has_no_repeats(links), every link in links { crosses(other, link.index) }

  claim count <= other.size and every k in 0..count { other[k] == links[k] }

  if count > 0 { starts_alike(dimensions, gap, links, other, count - 1) }
}
