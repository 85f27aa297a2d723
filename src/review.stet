// The review of a draft, which shows the revenue that would change hands.
import ./handovers { Handover }
import ./plan { Plan }
import ./problems
import ./reply { Refusal, Reply, ok, refusal }
import ./state { DraftKey, State }
import ./totals
import ./values { money }

// Fails unless the draft could be confirmed.
pub fn report(state: State, key: DraftKey) -> Reply {
  // **Skipped moves.** Every review lists them, even one that's refused.
  claim if state.replay(key) returns found and found.warnings() returns skipped {
    if succeeds {
      result.lines.last_items(skipped.size) == skipped
    } else {
      fails Refusal(why) and why.lines.first_items(skipped.size) == skipped
    }
  }

  replay = state.replay(key)
  var answer = describe_changes(replay.plan) catch why {
    fail refusal(why.reason, why.summary, replay.warnings() + why.lines)
  }

  answer.lines.append(replay.warnings())
  answer
}

fn describe_changes(after: Plan) -> Reply {
  before = after.confirmed()
  problems.require_none(after, "the draft isn't ready for review")
  after.check_headcount()
  lists = handovers.of(after)
  if lists.is_empty() { fail refusal(:conflict, "the draft changes nothing") }

  revenue = money(handovers.total_revenue(after, lists))
  customers = totals.customers_changing(after).with_noun("customer")
  balance = "imbalance {totals.imbalance(before)} -> {totals.imbalance(after)}"
  ok(
    "revenue {revenue} changes hands with {customers}; {balance}; now confirm or resume",
    by_territory(before, after, lists) + by_pair(lists),
  )
}

pub fn preview_handovers(state: State, key: DraftKey) -> Reply {
  lists = handovers.of(state.replay(key).plan)
  ok("{lists.size.with_noun("handover list")}, not yet confirmed", handovers.describe(lists))
}

// A row for each territory that the draft touches, and one for the whole region.
fn by_territory(before: Plan, after: Plan, lists: [Handover]) -> List<Text> {
  (old_workloads, new_workloads) = (totals.workloads(before), totals.workloads(after))
  (old_revenues, new_revenues) = (totals.revenues(before), totals.revenues(after))
  var rows = List<List<Text>>()
  for rep, member in after.team {
    if not lists.any(list => list.from == member.name or list.to == member.name) { continue }
    is_new = rep >= before.team.size
    (old_workload, old_revenue) = if is_new {
      (0, 0)
    } else {
      (old_workloads[rep], old_revenues[rep])
    }

    note = if is_new { " (joins)" } else if member.is_leaving { " (leaves)" } else { "" }
    rows.push([
      "{member.name}{note}",
      "{old_workload} -> {new_workloads[rep]}",
      money(old_revenue),
      money(lists.sum(list => if list.from == member.name { list.revenue() } else { 0 })),
      money(lists.sum(list => if list.to == member.name { list.revenue() } else { 0 })),
      money(new_revenues[rep]),
    ])
  }

  moved = money(lists.sum(list => list.revenue()))
  rows.push([
    "whole region",
    "{old_workloads.sum()} -> {new_workloads.sum()}",
    money(old_revenues.sum()),
    moved,
    moved,
    money(new_revenues.sum()),
  ])
  reply.tabulate("territory >workload >before >gives >gets >after", rows)
}

fn by_pair(lists: [Handover]) -> List<Text> {
  reply.tabulate("from to >districts >customers >revenue", lists.map(list => [
    list.from,
    list.to,
    "{list.districts.size}",
    "{list.customers.size}",
    money(list.revenue()),
  ]))
}
