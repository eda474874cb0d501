// Takes one outcome from each cluster's frontier, to make a plan for the whole assembly.
import ../units { Money }
import ./draft { Frontier, Outcome, Score }

fn joined(frontiers: [Frontier], picks: [Size]) -> Outcome {
  var whole = Outcome {}
  for at, frontier in frontiers {
    outcome = frontier.outcomes[picks[at]]
    whole.score = whole.score.plus(outcome.score)
    whole.changes.extend(outcome.changes)
    whole.moves.extend(outcome.moves)
  }

  whole
}

pub fn best_at_any_cost(frontiers: [Frontier]) -> Outcome {
  joined(frontiers, frontiers.map(frontier => Size(frontier.outcomes.size - 1)))
}

// This is a knapsack problem, and is solved for each number of cures in turn.
pub fn best_within(frontiers: [Frontier], max_cost: Money) -> Outcome {
  require max_cost >= 0

  // For each number of cures, the best score so far, and each cluster's pick on the way to it.
  var scores: List<Score?> = [Score {}], last_picks = List<List<u32>>()
  for frontier in frontiers {
    size = scores.size + frontier.best().score.cured
    var next: List<Score?> = List.filled(size, none), picked = List.filled(size, u32(0))
    for pick, outcome in frontier.outcomes {
      for so_far in scores {
        score = (so_far else continue).plus(outcome.score)
        if next[score.cured] is some(rival) and rival.outdoes(score) { continue }
        next[score.cured] = score
        picked[score.cured] = u32(pick)
      }
    }

    scores = next
    last_picks.push(picked)
  }

  var cured = scores.find_last_where(each => each is some(score) and score.cost <= max_cost)
    else panic("each frontier has an outcome that adds no cost")
  var picks: List<Size> = List.filled(frontiers.size, 0)
  for at, frontier in reverse frontiers {
    picks[at] = last_picks[at][cured]
    cured -= frontier.outcomes[picks[at]].score.cured
  }

  joined(frontiers, picks)
}
