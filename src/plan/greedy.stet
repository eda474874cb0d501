// Finds good plans for a cluster quickly, by curing one gap after another and never going back.
// They're what a large sheet gets, and they let the exhaustive search rule out more.
import ../units { Mm, Money }
import ./cluster { Choice, Cluster }
import ./draft { Aim, Draft, Frontier }
import ./effort { Effort }
import ./network { Conflict }

// What it takes to weigh one choice against the others, and sort it among them.
const steps_per_choice = 30

pub fn improve(edit frontier: Frontier, cluster: Cluster, aim: Aim, edit effort: Effort) {
  var draft = Draft.new(cluster)
  for at, member in cluster.members { draft.choose(at, member.choices[0]) }
  if draft.solve(edit effort) is none { frontier.offer(draft.outcome()) }

  // With a budget, the cures that are free come first, and then the rest by their prices.
  rounds: List<Money?> = match aim {
    :most_cures => [none]
    :each_count(max_cost) => [draft.score.cost, max_cost]
  }

  var waiting = List
    .filled_by(cluster.misfits.size, misfit => Size(misfit))
    .sorted_by(misfit => -cluster.misfits[misfit].sum(end => cluster.ends[end].margin))
  for max_cost in rounds {
    var quotes = List<(Money, Size)>()
    for misfit in waiting {
      match try_cure(edit draft, misfit, max_cost, edit effort) {
        :cured => frontier.offer(draft.outcome())
        :too_dear(extra) => quotes.push((extra, misfit))
        :out_of_reach => {}
      }
    }

    waiting = quotes.sorted().map(quote => quote.1)
  }
}

type Attempt = cured | too_dear(Money) | out_of_reach

// Unless the gap is cured, the draft is put back as it was.
fn try_cure(edit draft: Draft, misfit: Size, max_cost: Money?, edit effort: Effort) -> Attempt {
  (choices, cost) = (copy draft.choices, draft.score.cost)
  draft.demand_cure(misfit)
  var attempt = Attempt.cured
  while attempt is :cured and draft.solve(edit effort) is some(conflict) {
    if not buy_room(edit draft, conflict, edit effort) {
      attempt = :out_of_reach
    } else if max_cost is some(most) and draft.score.cost > most {
      attempt = :too_dear(draft.score.cost - cost)
    }
  }

  if attempt is not :cured {
    draft.waive_cure(misfit)
    for at, choice in choices {
      if draft.choices[at] != choice { draft.choose(at, choice) }
    }
  }

  attempt
}

// A finer tolerance for a member, with what it adds to the cost and to the room at a conflict's
// ends.
data Purchase { at: Size, choice: Choice, extra: Money, room: Mm }

fn Purchase.unit_price(self) -> F64 { F64(@extra.units) / F64(@room.units) }

// Buys tolerances until they make up the shortfall, the best value first. Returns false, having
// bought nothing, if they can't.
fn buy_room(edit draft: Draft, conflict: Conflict, edit effort: Effort) -> Bool {
  purchases = purchases_for(draft, conflict, edit effort)
  if purchases.sum(each => each.room) < conflict.shortfall { return false }

  var shortfall = conflict.shortfall
  for purchase in purchases.sorted_by(each => each.unit_price()) {
    if shortfall <= 0 { break }
    draft.choose(purchase.at, purchase.choice)
    shortfall -= purchase.room
  }

  true
}

// Each lies inside the tolerance that's chosen now, so it can't undo an earlier cure.
fn purchases_for(draft: Draft, conflict: Conflict, edit effort: Effort) -> List<Purchase> {
  var is_short = List.filled(draft.cluster.ends.size, false), purchases = List<Purchase>()
  for end in conflict.limits { is_short[end] = true }
  for at, member in draft.cluster.members {
    if member.choices.size == 1 { continue }
    effort.spend(member.bottom_ends.size + member.top_ends.size)
    bottoms = member.bottom_ends.count(end => is_short[end])
    tops = member.top_ends.count(end => is_short[end])
    if bottoms + tops == 0 { continue }

    present = draft.choices[at]
    finer = member.choices
      .filter(
        choice => choice.off_bottom >= present.off_bottom and choice.off_top >= present.off_top
      )
      .map(choice => {
        room = (choice.off_bottom - present.off_bottom) * bottoms
          + (choice.off_top - present.off_top) * tops
        Purchase {
          at,
          choice,
          extra: choice.cost - present.cost,
          room: min(room, conflict.shortfall),
        }
      })

    purchases += one_after_another(finer, edit effort)
  }

  purchases
}

// Turns one member's alternatives into steps, each measured from the one before and worse value.
fn one_after_another(take alternatives: List<Purchase>, edit effort: Effort) -> List<Purchase> {
  var steps = List<Purchase>()
  loop {
    effort.spend(steps_per_choice * alternatives.size)
    alternatives.retain(each => each.room > 0)
    step = copy (alternatives.min_by(each => each.unit_price()) else return steps)
    for edit each in alternatives {
      each.extra -= step.extra
      each.room -= step.room
    }

    steps.push(step)
  }
}
