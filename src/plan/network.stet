// Finds the least that sizes have to move to keep some distances within their limits.
//
// Surfaces are nodes, and each is shifted along the axis. A size's move, or a gap's, is then the
// difference of two shifts. That makes this the dual of a minimum-cost flow, which is solved here
// by the out-of-kilter method, so that each answer starts from the last one. The flow is called
// pull.
//
// Lengths are only ever added and subtracted, so no move has more decimals than they have.
import ../units { Mm }
import ./effort { Effort }

// What it takes to look at one arc in a search, with its share of the work on the queue.
const steps_per_arc = 6

// Two nodes. It grows by as much as `to` is shifted further than `from`.
pub data Span { from: Size, to: Size }

// A size, and how much it may shrink or grow.
pub data Slide { span: Span, shrinks: Mm, grows: Mm } where shrinks >= 0 and grows >= 0

// Limits that can't all be kept, and how much they'd have to rise between them.
pub data Conflict { limits: List<Size>, shortfall: Mm }

// One direction of a span. The other is its twin, and has the opposite pull.
data Arc {
  span: Span,
  // The most that it may grow, or none for no limit.
  limit: Mm?,
  // The pull that it takes to make it grow: 1 for a size, whose moves count, and 0 for a gap.
  stiffness: Int,
  pull: Int = 0,
}

fn twin(arc: Size) -> Size { arc ^ 1 }

// Between calls, no arc has grown more than its pull allows. That's what makes the moves least.
pub type Network {
  // Two arcs for each limited span, and then two for each slide.
  arcs: List<Arc>,
  limit_count: Size,
  // The arcs that lead away from each node.
  exits: List<List<Size>>,
  shifts: List<Mm>,
}

pub fn Network.new(node_count: Size, slides: [Slide], limited: [Span]) -> Network {
  var arcs = limited.flat_map(span => both_arcs(span, none, none, stiffness: 0))
  arcs += slides.flat_map(slide => both_arcs(slide.span, slide.grows, slide.shrinks, stiffness: 1))

  var exits = List.filled(node_count, List<Size>())
  for at, arc in arcs { exits[arc.span.from].push(at) }
  Network { arcs, limit_count: limited.size, exits, shifts: List.filled(node_count, Mm(0)) }
}

fn both_arcs(span: Span, grows: Mm?, shrinks: Mm?, stiffness: Int) -> List<Arc> {
  [
    Arc { span, limit: grows, stiffness },
    Arc { span: Span { from: span.to, to: span.from }, limit: shrinks, stiffness },
  ]
}

fn Network.growth(self, arc: Size) -> Mm {
  span = @arcs[arc].span
  @shifts[span.to] - @shifts[span.from]
}

// How much the limited span at this index has grown.
pub fn Network.growth_of(self, limited: Size) -> Mm { @growth(2 * limited) }

// How much the slide at this index has grown.
pub fn Network.move_of(self, slide: Size) -> Mm { @growth(2 * (@limit_count + slide)) }

pub fn Network.distance_moved(self) -> Mm {
  var distance: Mm = 0
  for slide in 0..@arcs.size / 2 - @limit_count { distance += @move_of(slide).abs() }
  distance
}

// How much more the arc can grow at its present pull, or none for any amount.
fn Network.room(self, at: Size) -> Mm? {
  arc = @arcs[at]
  most = if arc.pull >= arc.stiffness {
    try arc.limit
  } else if arc.pull >= -arc.stiffness {
    0
  } else {
    -(@arcs[twin(at)].limit else panic("only an arc with a limit is pulled"))
  }

  most - @growth(at)
}

// Whether no more pull could give the arc more room.
fn Network.is_rigid(self, arc: Size) -> Bool { @arcs[arc].pull >= @arcs[arc].stiffness }

// Moves the sizes as little as will keep each limited span from growing by more than its limit.
// After a conflict the moves mean nothing, but other limits can still be tried. After it's cut
// short, the network is of no more use.
pub fn Network.solve(edit self, limits: [Mm], edit effort: Effort) -> Conflict? {
  require limits.size == @limit_count

  // Limits that rise go first, so that a conflict never rests on one that's out of date.
  for at, limit in limits {
    if @arcs[2 * at].limit is some(present) and limit > present {
      @arcs[2 * at].limit = limit
      if @shorten(twin(2 * at), edit effort) is not none {
        panic("a higher limit makes no conflict")
      }
    }
  }

  for at, limit in limits {
    if @arcs[2 * at].limit == limit { continue }
    @arcs[2 * at].limit = limit
    if @shorten(2 * at, edit effort) is some(conflict) {
      @arcs[2 * at].limit = @growth(2 * at)
      return conflict
    }
  }

  none
}

// Shortens an arc that has grown too much. Whenever a loop of other arcs holds it back, it pulls
// harder on that loop.
fn Network.shorten(edit self, arc: Size, edit effort: Effort) -> Conflict? {
  while @room(arc) is some(room) and room < 0 {
    path = @take_up_room(@arcs[arc].span, -room, edit effort) else return none
    held = path + [arc]
    if held.all(each => @is_rigid(each)) {
      limits = held.filter(each => each < 2 * @limit_count).map(each => Size(each / 2))
      return Conflict { limits, shortfall: -(@room(arc) else panic("it still has its limit")) }
    }

    for each in held {
      @arcs[each].pull += 1
      @arcs[twin(each)].pull -= 1
    }
  }

  none
}

// The room along a path, and how many of its arcs aren't rigid. Of paths with the same room, a
// rigid one has to come first, or pulling on the others might never end.
type Slack = (Mm, Size)

// Shortens a span by this much, or else by all that the arcs have room for, and then returns the
// path that holds it. This is Dijkstra's search, from the span's end back to its start.
fn Network.take_up_room(edit self, span: Span, wanted: Mm, edit effort: Effort) -> List<Size>? {
  effort.spend(@shifts.size)
  var slacks: List<Slack> = List.filled(@shifts.size, (wanted, 0))
  var arrivals: List<Size> = List.filled(@shifts.size, 0), queue = Heap<(Slack, Size)>()
  slacks[span.to] = (0, 0)
  queue.push((slacks[span.to], span.to), (a, b) => a < b)
  while queue.pop((a, b) => a < b) is some((slack, node)) and node != span.from {
    if slack != slacks[node] { continue }
    effort.spend(steps_per_arc * @exits[node].size)
    for arc in @exits[node] {
      room = @room(arc) else continue
      further: Slack = (slack.0 + room, if @is_rigid(arc) { slack.1 } else { slack.1 + 1 })
      next = @arcs[arc].span.to
      if further < slacks[next] {
        slacks[next] = further
        arrivals[next] = arc
        queue.push((further, next), (a, b) => a < b)
      }
    }
  }

  // The first node stays where it is, so that the shifts can't drift until they overflow.
  taken = slacks[span.from].0
  for node, slack in slacks {
    @shifts[node] += min(slack.0, taken) - min(slacks[0].0, taken)
  }

  if taken == wanted { return none }

  var path = List<Size>(), node = span.from
  while node != span.to {
    path.push(arrivals[node])
    node = @arcs[arrivals[node]].span.from
  }

  path
}
