// Finds a cluster's best plans by branch and bound. It decides which gaps to cure, and then each
// tolerance. Until its turn, a dimension is given the best of all its choices at once. So a draft
// is always at least as good as any plan that could follow from it.
import ./cluster { Choice, Cluster, Member }
import ./draft { Aim, Draft, Frontier, Score }
import ./effort { Effort }

type Search {
  draft: Draft,
  aim: Aim,
  // The members that have more than one choice.
  undecided: List<Size>,
}

// Adds to the frontier whatever it lacks for this aim.
pub fn improve(edit frontier: Frontier, cluster: Cluster, aim: Aim, edit effort: Effort) {
  var search = Search { draft: Draft.new(cluster), aim, undecided: [] }
  for at, member in cluster.members {
    search.draft.choose(at, ideal_choice(member))
    if member.choices.size > 1 { search.undecided.push(at) }
  }

  search.decide_gaps(edit frontier, 0, edit effort)
}

fn ideal_choice(member: Member) -> Choice {
  var ideal = Choice {}
  for choice in member.choices {
    ideal.cost = min(ideal.cost, choice.cost)
    ideal.off_bottom = max(ideal.off_bottom, choice.off_bottom)
    ideal.off_top = max(ideal.off_top, choice.off_top)
  }

  ideal
}

fn Search.decide_gaps(edit self, edit frontier: Frontier, next: Size, edit effort: Effort) {
  gaps_left = @draft.cluster.misfits.size - next
  if gaps_left == 0 { return @decide_tolerances(edit frontier, 0, edit effort) }
  if not @is_promising(frontier, gaps_left, edit effort) { return }

  @draft.demand_cure(next)
  @decide_gaps(edit frontier, next + 1, edit effort)
  @draft.waive_cure(next)
  @decide_gaps(edit frontier, next + 1, edit effort)
}

fn Search.decide_tolerances(edit self, edit frontier: Frontier, next: Size, edit effort: Effort) {
  if not @is_promising(frontier, 0, edit effort) { return }
  at = @undecided.get(next) else return frontier.offer(@draft.outcome())

  ideal = @draft.choices[at]
  for k in 0..@draft.cluster.members[at].choices.size {
    @draft.choose(at, @draft.cluster.members[at].choices[k])
    @decide_tolerances(edit frontier, next + 1, edit effort)
  }

  @draft.choose(at, ideal)
}

// Returns whether the draft might still lead to a plan that's wanted. If so, it's been solved.
fn Search.is_promising(
  edit self,
  frontier: Frontier,
  gaps_left: Size,
  edit effort: Effort,
) -> Bool {
  // This pays for the decision that was just made, and for looking through the frontier.
  effort.spend(2 * @draft.cluster.ends.size)
  hope = Score { ..@draft.score, cured: @draft.score.cured + gaps_left }
  is_wanted = match @aim {
    :most_cures => hope.cured >= frontier.best().score.cured
    :each_count(max_cost) => hope.cost <= max_cost
  }

  is_wanted
    and not frontier.outdoes(hope)
    and @draft.solve(edit effort) is none
    and not frontier.outdoes(Score { ..hope, moved: @draft.distance_moved() })
}
