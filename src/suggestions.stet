// Suggests a series of trades, each of which builds on the one before.
import ./atlas { RepId }
import ./drafting
import ./drafts { Move }
import ./moving
import ./plan { Plan }
import ./problems
import ./replay { moves_follow_on, moves_lead_to }
import ./reply { Refusal, Reply, ok, refusal }
import ./state { DraftKey, Stamp, State }
import ./totals
import ./trades { Survey }
import ./values { Name, signed }

const max_suggestions = 20

// A trade, and where the draft would stand after it. If it's for one representative, `gap` is
// theirs.
data Suggestion { moves: List<Move>, imbalance: Int, customers_changing: Int, gap: Int? }

// What a manager has been shown, and the versions of the map and the draft that it's for.
pub type Suggested { seen: Stamp, list: List<Suggestion> }

// How a request for suggestions ends.
pub type Outcome =
  | found(answer: Reply, suggested: Suggested)
  | not_on_team(Refusal)  // The draft has no such person to help, so no search was begun.

// `rep` is the representative to help, or none for the whole region.
pub fn for_draft(state: State, key: DraftKey, limit: Int?, rep: Name?) -> Outcome {
  name = rep else return search(state.replay(key).plan, state.stamp(key), limit, none)
  (plan, focus) = find_on_team(state, key, name) catch why { return :not_on_team(why) }
  search(plan, state.stamp(key), limit, focus)
}

// Fails if they're unknown or leaving, or if the draft has gone and so has no team.
fn find_on_team(state: State, key: DraftKey, name: Name) -> (Plan, RepId) {
  plan = state.replay(key).plan
  rep = plan.find_staying_rep(name)
  (plan, rep)
}

fn search(plan: Plan, seen: Stamp, limit: Int?, focus: RepId?) -> Outcome {
  list = suggest(plan, limit, focus)
  :found(describe(plan, list, focus), Suggested { seen, list })
}

// Adds the first `count` suggestions to the draft, as one step.
pub fn Suggested.accept(self, edit state: State, key: DraftKey, count: Int) -> Reply {
  if not 1 <= count <= @list.size { fail refusal(:missing, "there's no suggestion {count}") }
  drafting.accept(edit state, key, @seen, @list[..count].flat_map(each => each.moves))
}

// `limit` is the most customers that may change representative in the whole draft. If the draft is
// over that already, the suggestions don't take it further over.
fn suggest(plan: Plan, limit: Int?, focus: RepId?) -> List<Suggestion> {
  require if focus is some(rep) { rep < plan.team.size }
  claim succeeds == problems.is_sound(plan)

  // **Suggestions.** Each shows a lower imbalance than the one before, and keeps within the limit.
  claim if succeeds {
    every at, suggestion in result {
      suggestion.imbalance
          < (if at == 0 { totals.imbalance_of(plan) } else { result[at - 1].imbalance })
        and (limit is none
          or suggestion.customers_changing <= max(limit else 0, totals.changing_in(plan)))
    }
  }

  // **One representative.** Each move is to or from them, and each trade narrows their gap.
  claim if succeeds and focus is some(rep) {
    every at, suggestion in result {
      involves(suggestion, plan.team[rep].name)
        and distance(suggestion)
          < (if at == 0 { totals.gap_of(plan, rep).abs() } else { distance(result[at - 1]) })
    }
  }

  // Making its moves, after those before it, gives a sound plan with the numbers that it shows.
  claim if succeeds {
    every at, suggestion in result {
      every after: Plan {
        if moves_lead_to(plan, :district, result[..at + 1].flat_map(each => each.moves), after) {
          is_as_shown(after, suggestion, focus)
        }
      }
    }
  }

  problems.require_none(plan, "nothing can be suggested yet")
  allowed = max(limit else plan.atlas.customers.size, totals.customers_changing(plan))
  plans = better_plans(plan, allowed, focus)
  var found = List<Suggestion>()
  for at in 1..plans.size {
    invariant found.size == at - 1
    invariant every i, suggestion in found { is_as_shown(plans[i + 1], suggestion, focus) }
    invariant if focus is some(rep) {
      every suggestion in found { involves(suggestion, plan.team[rep].name) }
    }

    invariant every i in 0..at {
      moves_lead_to(plan, :district, found[..i].flat_map(each => each.moves), plans[i])
    }

    (last, next) = (plans[at - 1], plans[at])
    moves = moving.moves_between(last, :district, next.owners)
    proof moves_follow_on(plan, found.flat_map(each => each.moves), last, moves, next)
    found.push(standing(next, moves, focus))
  }

  prove every at in 0..found.size {
    every after: Plan {
      if moves_lead_to(plan, :district, found[..at + 1].flat_map(each => each.moves), after) {
        identical(after, plans[at + 1])
      }
    }
  }

  found
}

// The numbers to show for a plan, which these moves led to.
fn standing(plan: Plan, take moves: List<Move>, focus: RepId?) -> Suggestion {
  Suggestion {
    moves,
    imbalance: totals.imbalance(plan),
    customers_changing: totals.customers_changing(plan),
    gap: focus.map(rep => totals.gaps(plan)[rep]),
  }
}

spec fn is_as_shown(plan: Plan, suggestion: Suggestion, focus: RepId?) -> Bool {
  problems.is_sound(plan)
    and totals.imbalance_of(plan) == suggestion.imbalance
    and totals.changing_in(plan) == suggestion.customers_changing
    and if focus is some(rep) {
      suggestion.gap is some(gap) and gap == totals.gap_of(plan, rep)
    } else {
      suggestion.gap is none
    }
}

spec fn involves(suggestion: Suggestion, rep: Name) -> Bool {
  every move in suggestion.moves { move.from == rep or move.to == rep }
}

// How far from the fair share the suggestion shows its representative to be.
spec fn distance(suggestion: Suggestion) -> Int { (suggestion.gap else 0).abs() }

// Returns the plan, and then the plan after each trade.
fn better_plans(plan: Plan, max_changing: Int, focus: RepId?) -> List<Plan> {
  claim result.size > 0 and identical(result[0], plan)
  claim every each in result {
    identical(each.atlas, plan.atlas)
      and identical(each.team, plan.team)
      and identical(each.contacts, plan.contacts)
  }

  claim every i in 1..result.size {
    totals.imbalance_of(result[i]) < totals.imbalance_of(result[i - 1])
      and problems.is_sound(result[i])
      and totals.changing_in(result[i]) <= max_changing
  }

  claim if focus is some(rep) {
    every i in 1..result.size { helps(rep, result[i - 1], result[i]) }
  }

  survey = Survey(plan.atlas)
  var plans: List<Plan> = [plan]
  for _ in 0..max_suggestions {
    last = plans[plans.size - 1]
    max_cost = max_changing - totals.customers_changing(last)
    next = trades.after_best_trade(last, survey, max_cost, focus) else break
    if totals.imbalance(next) >= totals.imbalance(last) { panic("a trade doesn't help") }
    if not problems.find(next).is_empty() { panic("a trade breaks a rule") }
    if totals.customers_changing(next) > max_changing { panic("a trade costs too much") }
    if focus is some(rep) and not is_trade_for(rep, last, next) { panic("a trade misses its aim") }
    plans.push(next)
  }

  plans
}

// Every district that moves is to or from the representative, and their gap narrows.
spec fn helps(rep: Int, before: Plan, after: Plan) -> Bool {
  totals.gap_of(after, rep).abs() < totals.gap_of(before, rep).abs()
    and every id, from in before.owners {
      after.owners.get(id) is some(to) and (from == to or from == rep or to == rep)
    }
}

fn is_trade_for(rep: RepId, before: Plan, after: Plan) -> Bool {
  claim if result { helps(rep, before, after) }

  for id, from in before.owners {
    to = after.owners[id]
    if from != to and from != rep and to != rep { return false }
  }

  totals.gaps(after)[rep].abs() < totals.gaps(before)[rep].abs()
}

// Shows what each trade gains and costs, so that the manager can choose where to stop.
fn describe(plan: Plan, found: [Suggestion], focus: RepId?) -> Reply {
  if found.is_empty() { return ok("found no move or swap that helps") }

  var rows: List<List<Text>> = [row("now", standing(plan, [], focus))]
  for at, suggestion in found { rows.push(row("{at + 1}", suggestion)) }
  gap_heading = if focus is none { "" } else { ">gap" }
  ok(
    "{found.size.with_noun("suggestion")}; accept N takes the first N",
    reply.tabulate(">after >imbalance >customers {gap_heading} moves", rows),
  )
}

fn row(label: Str, suggestion: Suggestion) -> List<Text> {
  var cells: List<Text> = [label, "{suggestion.imbalance}", "{suggestion.customers_changing}"]
  if suggestion.gap is some(gap) { cells.push(signed(gap)) }
  if not suggestion.moves.is_empty() {
    cells.push(suggestion.moves.map(move => move.text()).join(", "))
  }

  cells
}

// ## Proofs

// **Accepting.** Asks for suggestions, accepts the first few and reads the draft back. Its plan is
// then as the last of those showed, and better balanced than it was. If they were for one
// representative, that person is nearer to the fair share. Only the prover runs this.
pub fn accepting_gives_what_was_shown(
  edit state: State,
  key: DraftKey,
  limit: Int?,
  rep: Name?,
  count: Int,
) -> ProofOnly<Bool> {
  claim if succeeds { result }

  before = state.replay(key).plan
  suggested = match for_draft(state, key, limit, rep) {
    :found(_, found) => found
    :not_on_team(why) => fail why
  }

  _ = suggested.accept(edit state, key, count)
  after = state.replay(key).plan
  prove every at in 0..suggested.list.size {
    suggested.list[at].imbalance < totals.imbalance_of(before)
  }

  focus: RepId? = if rep is some(name) { before.find_rep(name) } else { none }
  prove if focus is some(id) {
    every at in 0..suggested.list.size {
      distance(suggested.list[at]) < totals.gap_of(before, id).abs()
    }
  }

  proof_only(
    is_as_shown(after, suggested.list[count - 1], focus)
      and totals.imbalance_of(after) < totals.imbalance_of(before)
      and if focus is some(id) {
        totals.gap_of(after, id).abs() < totals.gap_of(before, id).abs()
          and every suggestion in suggested.list { involves(suggestion, before.team[id].name) }
      }
  )
}
