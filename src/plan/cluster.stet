// Splits a sheet into clusters: gaps that share dimensions which a plan may change. One cluster's
// changes do nothing to another's gaps, so only the budget joins them.
import graph { UnionFind }
import ../analysis { Analysis }
import ../chain { Link }
import ../prices { Tightening }
import ../sheet { Dimension, Need, Sheet }
import ../tighten { Change }
import ../units { Length, Mm, Money }
import ../worst_case { Limits }
import ./network { Slide, Span }

// A tolerance that a dimension may have: a Tightening, or with no change, the present one.
pub data Choice { change: Change? = none, cost: Money = 0, off_bottom: Mm = 0, off_top: Mm = 0 }

// A dimension that a plan may change.
pub data Member {
  index: Size,
  nominal: Length,
  // The cheapest is first, and of those that cost nothing, the present tolerance is.
  choices: List<Choice>,
  slide: Slide,
  // The ends that it helps to set when it's at its smallest, and at its largest.
  bottom_ends: List<Size> = [],
  top_ends: List<Size> = [],
}

// One end of a gap's worst case, where the need has a limit. It moves outward as `span` grows.
// `margin` is how far inside the limit it is now, and is below zero if it's outside.
pub data End { span: Span, margin: Mm }

pub data Cluster {
  node_count: Size,
  members: List<Member>,
  ends: List<End>,
  // For each gap that doesn't fit now, its ends that are outside.
  misfits: List<List<Size>>,
}

// What its cheapest tolerances would take off the cost of an assembly.
pub fn Cluster.most_saved(self) -> Money { -@members.sum(member => member.choices[0].cost) }

// An unflagged gap, with just the links that a plan may change.
data Stack { links: List<Link>, limits: Limits, need: Need }

pub fn all_in(analysis: Analysis) -> List<Cluster> {
  sheet = analysis.sheet
  can_change = List.filled_by(sheet.dimensions.size, index => is_changeable(sheet, index))
  var stacks = List<Stack>(), joined = UnionFind.new()
  for gap, finding in analysis.findings {
    :one(chain) = finding else continue
    links = chain.filter(link => can_change[link.index])
    if links.is_empty() { continue }

    for link in links { _ = joined.union(links[0].index, link.index) }
    limits = worst_case.limits(sheet.dimensions, chain)
    stacks.push(Stack { links, limits, need: sheet.gaps[gap].need })
  }

  labels = joined.labels(sheet.dimensions.size)
  stacks.group_by(stack => labels[stack.links[0].index]).map((_, group) => cluster_of(sheet, group))
}

fn is_changeable(sheet: Sheet, index: Size) -> Bool {
  dimension = sheet.dimensions[index]
  (dimension.leeway is not none or choices_for(sheet, index).size > 1)
    and not sheet.is_bought_in(dimension.part)
}

fn choices_for(sheet: Sheet, index: Size) -> List<Choice> {
  finer = prices.tightenings_of(sheet, index).map(each => {
    Tightening { change, cost, off_bottom, off_top } = each
    Choice { change, cost, off_bottom, off_top }
  })

  ([Choice {}] + finer).sorted_by(choice => choice.cost)
}

fn cluster_of(sheet: Sheet, stacks: [Stack]) -> Cluster {
  // For each dimension's index, its index among the members.
  var member_of = Map<Size, Size>()
  for stack in stacks {
    for link in stack.links { _ = member_of.get_or_insert(link.index, member_of.size) }
  }

  nodes = nodes_for(sheet, stacks, member_of)
  var members = member_of.map((index, at) => {
    dimension = sheet.dimensions[index]
    slide = slide_of(dimension, Span { from: nodes[2 * at], to: nodes[2 * at + 1] })
    Member { index, nominal: dimension.nominal, choices: choices_for(sheet, index), slide }
  })

  var ends = List<End>(), misfits = List<List<Size>>()
  for stack in stacks {
    from = nodes[start_of(stack.links[0], member_of)]
    to = nodes[end_of(stack.links[stack.links.size - 1], member_of)]
    var outside = List<Size>()
    for is_high, margin in margins_of(stack) {
      for link in stack.links {
        edit member = members[member_of[link.index]]
        edit helped = if link.adds == is_high { member.top_ends } else { member.bottom_ends }
        helped.push(ends.size)
      }

      if margin < 0 { outside.push(ends.size) }
      span = if is_high { Span { from, to } } else { Span { from: to, to: from } }
      ends.push(End { span, margin })
    }

    if not outside.is_empty() { misfits.push(outside) }
  }

  Cluster { node_count: Set.of(nodes).size, members, ends, misfits }
}

// The margin at each end that has a limit, by whether it's the high end.
fn margins_of(stack: Stack) -> Map<Bool, Mm> {
  var margins = Map<Bool, Mm>()
  if stack.need.at_least is some(least) { margins[false] = stack.limits.low - least }
  if stack.need.at_most is some(most) { margins[true] = most - stack.limits.high }
  margins
}

fn slide_of(dimension: Dimension, span: Span) -> Slide {
  leeway = dimension.leeway else return Slide { span, shrinks: 0, grows: 0 }
  Slide {
    span,
    shrinks: dimension.nominal - leeway.smallest,
    grows: leeway.largest - dimension.nominal,
  }
}

// The members' faces are numbered in order, with each one's `from` before its `to`.
fn start_of(link: Link, member_of: Map<Size, Size>) -> Size {
  2 * member_of[link.index] + if link.adds { 0 } else { 1 }
}

fn end_of(link: Link, member_of: Map<Size, Size>) -> Size { start_of(link, member_of) ^ 1 }

// Returns each face's node. Faces share one if only fixed sizes lie between them. No unflagged
// gap's chain crosses a loop of dimensions, so the members make a tree, and each can move by
// itself.
fn nodes_for(sheet: Sheet, stacks: [Stack], member_of: Map<Size, Size>) -> List<Size> {
  var faces = UnionFind.new()
  for index, at in member_of {
    if sheet.dimensions[index].leeway is none { _ = faces.union(2 * at, 2 * at + 1) }
  }

  for stack in stacks {
    for k in 1..stack.links.size {
      _ = faces.union(end_of(stack.links[k - 1], member_of), start_of(stack.links[k], member_of))
    }
  }

  var nodes = Map<Size, Size>()
  faces.labels(2 * member_of.size).map(root => nodes.get_or_insert(root, nodes.size))
}
