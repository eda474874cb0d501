import random
import ./samples { dimension, dimensions, gap, named }

fn finding_for(lines: [Str], from: Str, to: Str) -> Finding {
  find_all(dimensions(lines), [gap(from, to, 0, none)])[0]
}

fn plus(index: Size) -> Link { Link { index, adds: true } }
fn minus(index: Size) -> Link { Link { index, adds: false } }

const stack: [Str] = ["body floor lid 30 0", "seal floor shoulder 2 0", "stem shoulder tip 27 0"]

test "dimensions add or subtract by the way that the chain crosses them" {
  expect finding_for(stack, "tip", "lid") == :one([minus(2), minus(1), plus(0)])
  expect finding_for(stack, "LID", "Tip") == :one([minus(0), plus(1), plus(2)])
}

test "a gap with no chain is flagged" {
  expect finding_for([], "tip", "lid") == :missing
  expect finding_for(stack, "tip", "lip") == :missing
  expect finding_for([stack[0], stack[2]], "tip", "lid") == :missing
}

test "two chains compete, even if they agree" {
  expect finding_for(stack + ["body floor lid 30 0"], "shoulder", "lid")
    == :competing([minus(1), plus(0)], [minus(1), plus(3)])
}

test "a loop beside the chain doesn't compete with it" {
  expect finding_for(stack + ["body floor lid 30 0"], "floor", "tip") == :one([plus(1), plus(2)])
}

test "the surfaces on each side of a break are listed" {
  expect connected_to(dimensions(stack), named("tip")) == ["shoulder", "floor", "lid"].map(named)
  expect connected_to(dimensions(stack), named("lip")).is_empty()
}

// The model tries every way on from `at` that visits no surface twice.
fn every_chain(edges: [(Int, Int)], at: Int, goal: Int, visited: [Int]) -> List<List<Link>> {
  if at == goal { return [[]] }
  var chains = List<List<Link>>()
  for index, (from, to) in edges {
    if at != from and at != to { continue }
    next = if at == from { to } else { from }
    if visited.has(next) { continue }
    for rest in every_chain(edges, next, goal, visited + [next]) {
      chains.push([Link { index, adds: at == from }] + rest)
    }
  }

  chains
}

test "findings agree with trying every chain, in random assemblies" {
  var rng = random.new(1), seen = Set<Int>()
  for _ in 0..1500 {
    edges = List
      .filled_by(rng.below(10), _ => (rng.below(7), rng.below(7)))
      .filter(((from, to)) => from != to)
    drawn = edges.map(((from, to)) => dimension("part {from} {to} 1 0"))
    chains = every_chain(edges, 0, 1, [0])
    seen.add(min(chains.size, 2))
    match find_all(drawn, [gap("0", "1", 0, none)])[0] {
      :missing => expect chains.is_empty()
      :one(links) => expect chains == [links]
      :competing(links, rival) => expect links != rival and chains.has(links) and chains.has(rival)
    }
  }

  expect seen.size == 3
}

test "the check refuses a chain that has a rival, or a break" {
  (drawn, play) = (dimensions(stack), gap("shoulder", "lid", 0, none))
  links = [minus(1), plus(0)]
  :ruled_out(zones) = look_for_rival(drawn, exits_of(drawn), links) else panic("it has no rival")
  expect zones.are_sealed(drawn, links, play) and is_route(drawn, links, play)
  expect not zones.are_sealed(drawn + [dimension("pin tip lid 1 0")], links, play)
  expect not is_route(drawn, [minus(1), minus(0)], play)
}

test "the check refuses a rival that's the same chain, has a break or goes around a loop" {
  drawn = dimensions(stack + ["body floor lid 30 0"])
  (depth, links) = (gap("floor", "shoulder", 0, none), [plus(1)])
  expect is_rival(drawn, gap("floor", "lid", 0, none), [plus(3)], [plus(0)])
  wrong = each<List<Link>>([plus(1)], [plus(0)], [plus(0), minus(3), plus(1)], [plus(9)], [])
  expect not is_rival(drawn, depth, wrong, links)
}
