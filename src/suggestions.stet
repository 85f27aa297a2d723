// Suggests a series of trades, each of which builds on the one before.
import ./drafts { Move }
import ./plan { Plan }
import ./problems
import ./reply { Reply, ok }
import ./totals
import ./trades { Survey }

const max_suggestions = 20

// A trade, and where the draft would stand after it.
pub data Suggestion { moves: List<Move>, imbalance: Int, customers_changing: Int }

// `limit` is the most customers that may change representative in the whole draft. If the draft is
// over that already, the suggestions don't take it further over.
pub fn suggest(plan: Plan, limit: Int?) -> List<Suggestion> {
  problems.require_none(plan, "nothing can be suggested yet")
  allowed = max(limit else plan.atlas.customers.size, totals.customers_changing(plan))
  plans = better_plans(plan, allowed)
  List.filled_by(plans.size - 1, i => Suggestion {
    moves: drafts.moves_between(plans[i], plans[i + 1].owners),
    imbalance: totals.imbalance(plans[i + 1]),
    customers_changing: totals.customers_changing(plans[i + 1]),
  })
}

// Returns the plan, and then the plan after each trade.
fn better_plans(plan: Plan, max_changing: Int) -> List<Plan> {
  claim result.size > 0 and identical(result[0], plan)

  // **Suggestions.** Each one lowers the imbalance, breaks no rule and keeps within the limit.
  claim every i in 1..result.size {
    totals.imbalance_of(result[i]) < totals.imbalance_of(result[i - 1])
      and problems.is_sound(result[i])
      and totals.changing_in(result[i]) <= max_changing
  }

  survey = Survey(plan.atlas)
  var plans: List<Plan> = [plan]
  for _ in 0..max_suggestions {
    last = plans[plans.size - 1]
    next = trades.after_best_trade(last, survey, max_changing - totals.customers_changing(last))
      else break
    if totals.imbalance(next) >= totals.imbalance(last) { panic("a trade doesn't help") }
    if not problems.find(next).is_empty() { panic("a trade breaks a rule") }
    if totals.customers_changing(next) > max_changing { panic("a trade costs too much") }
    plans.push(next)
  }

  plans
}

// Shows what each trade gains and costs, so that the manager can choose where to stop.
pub fn describe(plan: Plan, found: [Suggestion]) -> Reply {
  if found.is_empty() { return ok("found no move or swap that helps") }

  var rows: List<List<Text>> = [
    ["now", "{totals.imbalance(plan)}", "{totals.customers_changing(plan)}"],
  ]
  for at, suggestion in found {
    rows.push([
      "{at + 1}",
      "{suggestion.imbalance}",
      "{suggestion.customers_changing}",
      suggestion.moves.map(move => move.text()).join(", "),
    ])
  }

  ok(
    "{found.size.with_noun("suggestion")}; accept N takes the first N",
    reply.tabulate(">after >imbalance >customers moves", rows),
  )
}
