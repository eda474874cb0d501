// A plan for one cluster while it's being worked out, and the best of those that were finished.
import ../redraw { Move }
import ../tighten { Change }
import ../units { Length, Mm, Money }
import ./cluster { Choice, Cluster }
import ./effort { Effort }
import ./network { Conflict, Network }

// What plans are compared by, in that order. `cured` counts gaps that fit and didn't before.
pub data Score { cured: Size = 0, cost: Money = 0, moved: Mm = 0, tightened: Size = 0 }

pub fn Score.plus(self, other: Score) -> Score {
  Score {
    cured: @cured + other.cured,
    cost: @cost + other.cost,
    moved: @moved + other.moved,
    tightened: @tightened + other.tightened,
  }
}

// Returns whether this is as good as the other, whatever the budget.
pub fn Score.outdoes(self, other: Score) -> Bool {
  @cured >= other.cured
    and (@cost, @moved, @tightened) <= (other.cost, other.moved, other.tightened)
}

pub data Outcome { score: Score = Score {}, changes: List<Change> = [], moves: List<Move> = [] }

// The outcomes that no other outdoes, from the fewest cures to the most. The first adds no cost.
pub type Frontier { pub readonly outcomes: List<Outcome> }

pub fn Frontier.new() -> Frontier { Frontier { outcomes: [Outcome {}] } }

pub fn Frontier.best(self) -> read Outcome { @outcomes[@outcomes.size - 1] }

pub fn Frontier.outdoes(self, score: Score) -> Bool {
  @outcomes.any(outcome => outcome.score.outdoes(score))
}

pub fn Frontier.offer(edit self, take outcome: Outcome) {
  if @outdoes(outcome.score) { return }
  @outcomes.retain(other => not outcome.score.outdoes(other.score))
  @outcomes.insert(@outcomes.count(other => other.score.cured < outcome.score.cured), outcome)
}

// Which outcomes a search should put in a frontier.
pub type Aim =
  // Only the best plan, whatever it costs.
  | most_cures
  // The best for each number of cures, if it costs no more than this.
  | each_count(Money)

// A choice for each member, and the gaps that have to be cured. `solve` finds the sizes for those.
pub type Draft {
  pub readonly cluster: read Cluster,
  pub readonly choices: List<Choice>,
  is_demanded: List<Bool>,
  // How far the moves may take each end outward.
  limits: List<Mm>,
  network: Network,
  // This leaves out the moves, and any cures that weren't demanded.
  pub readonly score: Score = Score {},
}

// Changes nothing, and only keeps each end from going outside its need, or further outside.
pub fn Draft.new(cluster: Cluster) -> Draft {
  slides = cluster.members.map(member => member.slide)
  Draft {
    cluster,
    choices: List.filled(cluster.members.size, Choice {}),
    is_demanded: List.filled(cluster.misfits.size, false),
    limits: cluster.ends.map(end => max(end.margin, 0)),
    network: Network.new(cluster.node_count, slides, cluster.ends.map(end => end.span)),
  }
}

pub fn Draft.choose(edit self, at: Size, choice: Choice) {
  (member, present) = (@cluster.members[at], @choices[at])
  for end in member.bottom_ends { @limits[end] += choice.off_bottom - present.off_bottom }
  for end in member.top_ends { @limits[end] += choice.off_top - present.off_top }
  @score.cost += choice.cost - present.cost
  if present.change is not none { @score.tightened -= 1 }
  if choice.change is not none { @score.tightened += 1 }
  @choices[at] = choice
}

pub fn Draft.demand_cure(edit self, misfit: Size) {
  for end in @cluster.misfits[misfit] { @limits[end] += @cluster.ends[end].margin }
  @is_demanded[misfit] = true
  @score.cured += 1
}

// Takes back a `demand_cure`.
pub fn Draft.waive_cure(edit self, misfit: Size) {
  for end in @cluster.misfits[misfit] { @limits[end] -= @cluster.ends[end].margin }
  @is_demanded[misfit] = false
  @score.cured -= 1
}

// The conflict's limits are the indexes of ends.
pub fn Draft.solve(edit self, edit effort: Effort) -> Conflict? {
  // This also pays for reading the answer.
  effort.spend(2 * (@limits.size + @choices.size))
  @network.solve(@limits, edit effort)
}

// This and `outcome` are only for a draft that's just been solved, with no conflict.
pub fn Draft.distance_moved(self) -> Mm { @network.distance_moved() }

pub fn Draft.outcome(self) -> Outcome {
  var moves = List<Move>()
  for at, member in @cluster.members {
    move = @network.move_of(at)
    if move != 0 {
      moves.push(Move { index: member.index, nominal: Length(member.nominal + move) })
    }
  }

  changes = @choices.filter_map(choice => choice.change)
  cured = List.filled_by(@is_demanded.size, misfit => @is_cured(misfit)).count(each => each)
  Outcome { score: Score { ..@score, cured, moved: @distance_moved() }, changes, moves }
}

// A gap may be cured along with others, and a search that's cut short may never ask about it.
fn Draft.is_cured(self, misfit: Size) -> Bool {
  @is_demanded[misfit] or @cluster.misfits[misfit].all(end => {
    @network.growth_of(end) <= @limits[end] + @cluster.ends[end].margin
  })
}
