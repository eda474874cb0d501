// The one way that a plan changes a sheet. The search only proposes, and this decides.
import ./analysis { Analysis }
import ./chain { Link }
import ./sheet { Dimension, Need, Sheet, total_cents }
import ./tighten { Change }
import ./units { Length }
import ./worst_case { always_fits, highest, lowest }

// A new nominal size for the dimension at this index.
pub data Move { index: Size, nominal: Length }

pub type Refusal = not_movable | gap_gets_worse

// Whether this is the same dimension, with at most a size that's in its leeway and a finer
// tolerance that has a price.
spec fn is_redrawn(before: Dimension, after: Dimension) -> Bool {
  (after.part, after.from, after.to) == (before.part, before.from, before.to)
    and after.offers == before.offers
    and after.leeway == before.leeway
    and match before.leeway {
      some(leeway) => leeway.smallest <= after.nominal <= leeway.largest
      none => after.nominal == before.nominal
    }
    and before.tolerance.lower <= after.tolerance.lower
    and after.tolerance.upper <= before.tolerance.upper
    and (after.tolerance == before.tolerance
      or any offer in before.offers { offer.tolerance == after.tolerance })
}

// Whether each dimension is at most redrawn, none that's bought in is altered, and nor is anything
// else.
pub spec fn is_redrawing(before: Sheet, after: Sheet) -> Bool {
  after == Sheet { ..before, dimensions: after.dimensions }
    and after.dimensions.size == before.dimensions.size
    and every i in 0..before.dimensions.size {
      is_redrawn(before.dimensions[i], after.dimensions[i])
        and (after.dimensions[i] == before.dimensions[i]
          or every part in before.bought_in { part.key != before.dimensions[i].part.key })
    }
}

// Whether each end of the worst case is within the need, or else no further out than it was.
spec fn is_no_further_out(before: Sheet, after: Sheet, links: [Link], need: Need) -> Bool {
  (low, high) = (lowest(after.dimensions, links), highest(after.dimensions, links))
  (low >= lowest(before.dimensions, links) or not worst_case.is_too_small(low, need))
    and (high <= highest(before.dimensions, links) or not worst_case.is_too_large(high, need))
}

pub spec fn keeps_the_rules(analysis: Analysis, after: Sheet) -> Bool {
  (before, cents) = (analysis.sheet, total_cents(after.dimensions))
  is_redrawing(before, after)
    and cents <= max(before.budget?.units else cents, total_cents(before.dimensions))
    and every gap, finding in analysis.findings {
      if finding is :one(links) {
        is_no_further_out(before, after, links, before.gaps[gap].need)
      }
    }
}

// Fails if the changes aren't ones that a suggestion could make, or if the plan breaks a rule.
pub fn apply(analysis: Analysis, changes: [Change], moves: [Move]) -> Sheet {
  claim if succeeds { keeps_the_rules(analysis, result) }

  // Parts that always worked together still do.
  claim every gap, finding in analysis.findings {
    if succeeds and finding is :one(links) {
      need = analysis.sheet.gaps[gap].need
      always_fits(result.dimensions, links, need)
        or not always_fits(analysis.sheet.dimensions, links, need)
    }
  }

  after = with_moves(tighten.apply(analysis.sheet, changes), moves)
  for gap, finding in analysis.findings {
    :one(links) = finding else continue
    if gets_worse(analysis.sheet, after, links, analysis.sheet.gaps[gap].need) {
      fail Refusal.gap_gets_worse
    }
  }

  after
}

fn with_moves(before: Sheet, moves: [Move]) -> Sheet {
  claim if succeeds { is_redrawing(before, result) }
  claim if succeeds {
    total_cents(result.dimensions) == total_cents(before.dimensions)
  }

  var after = copy before
  for move in moves {
    dimension = before.dimensions[move.index]
    if before.is_bought_in(dimension.part) { fail Refusal.not_movable }
    if dimension.leeway is none or not sheet.is_within(move.nominal, dimension.leeway) {
      fail Refusal.not_movable
    }

    after.dimensions[move.index].nominal = move.nominal
  }

  after
}

// Returns whether the gap's worst case goes further outside its need, at either end.
fn gets_worse(before: Sheet, after: Sheet, links: [Link], need: Need) -> Bool {
  claim result == not is_no_further_out(before, after, links, need)

  was = worst_case.limits(before.dimensions, links).excess(need)
  now = worst_case.limits(after.dimensions, links).excess(need)
  now.under > was.under or now.over > was.over
}

// The chains are found again once a plan is accepted. Each unflagged gap keeps its own, so its
// worst case is the one that was shown.
pub proof fn chains_stay_the_same(before: Analysis, after: Analysis, gap: Size) {
  require is_redrawing(before.sheet, after.sheet), gap < before.findings.size

  claim if before.findings[gap] is :one(_) { after.findings[gap] == before.findings[gap] }

  if before.findings[gap] is :one(links) {
    spec (was, now) = (before.sheet.dimensions, after.sheet.dimensions)
    spec ends = before.sheet.gaps[gap]
    prove every route: List<Link> {
      chain.is_route(was, route, ends) == chain.is_route(now, route, ends)
    }

    chain.only_one_finding_is_right(now, ends, links, after.findings[gap])
  }
}
