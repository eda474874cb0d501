// The one way that a plan changes a sheet. The search only proposes, and this decides.
import ./analysis { Analysis }
import ./chain { Link }
import ./sheet { Need, Sheet }
import ./tighten { Change }
import ./units { Length }
import ./worst_case

// A new nominal size for the dimension at this index.
pub data Move { index: Size, nominal: Length }

pub type Refusal = not_movable | gap_gets_worse

// Fails if the changes aren't ones that a suggestion could make, or if the plan breaks a rule.
pub fn apply(analysis: Analysis, changes: [Change], moves: [Move]) -> Sheet {
  after = with_moves(tighten.apply(analysis.sheet, changes), moves)
  for gap, finding in analysis.findings {
    :one(links) = finding else continue
    if gets_worse(analysis.sheet, after, links, analysis.sheet.gaps[gap].need) {
      fail Refusal.gap_gets_worse
    }
  }

  after
}

fn with_moves(before: Sheet, moves: [Move]) -> Sheet {
  var after = copy before
  for move in moves {
    dimension = before.dimensions[move.index]
    if before.is_bought_in(dimension.part) { fail Refusal.not_movable }
    if dimension.leeway is none or not sheet.is_within(move.nominal, dimension.leeway) {
      fail Refusal.not_movable
    }

    after.dimensions[move.index].nominal = move.nominal
  }

  after
}

// Returns whether the gap's worst case goes further outside its need, at either end.
fn gets_worse(before: Sheet, after: Sheet, links: [Link], need: Need) -> Bool {
  was = worst_case.limits(before.dimensions, links).excess(need)
  now = worst_case.limits(after.dimensions, links).excess(need)
  now.under > was.under or now.over > was.over
}
