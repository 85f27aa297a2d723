// Confirms a draft, and keeps the record of each one that has been confirmed.
import time
import ./handovers
import ./problems
import ./reply { Reply, ok, refusal }
import ./state { DistrictRow, DraftKey, Redraw, Stamp, State }
import ./totals
import ./values { Name, money }

// Makes the draft the confirmed map. This runs inside one change to the store, so nothing can
// happen between its checks and its edits.
pub fn confirm(edit state: State, key: DraftKey, reviewed: Stamp, now: Moment) -> Reply {
  claim if succeeds { (old state).stamp(key) == reviewed }

  if state.stamp(key) != reviewed {
    fail refusal(:stale, "the map or the draft has changed since your review, so review it again")
  }

  plan = state.replay(key).plan
  problems.require_none(plan, "the draft isn't confirmed")
  lists = handovers.of(plan)
  number = state.redraws.size() + 1
  for list in lists {
    for name in list.districts {
      state.districts.put(name, DistrictRow { ..state.district(name), rep: list.to })
    }

    state.handovers.insert((number, list.from, list.to), list)
  }

  state.redraws.insert(number, Redraw {
    manager: key.0,
    draft: key.1,
    at: now,
    customers: totals.customers_changing(plan),
    revenue: handovers.total_revenue(plan, lists),
  })

  state.drafts.remove(key)
  ok(
    "confirmed as redraw {number}, with {lists.size.with_noun("handover list")}",
    handovers.describe(lists),
  )
}

pub fn list(state: State) -> Reply {
  rows: List<List<Text>> = state.redraws.all().map(row => {
    redraw = row.value()
    [
      "{row.key()}",
      time.format(Moment.from_seconds(redraw.at.seconds())),
      redraw.manager,
      redraw.draft,
      "{redraw.customers}",
      money(redraw.revenue),
    ]
  })

  ok(
    rows.size.with_noun("redraw"),
    reply.tabulate(">redraw confirmed manager draft >customers >revenue", rows),
  )
}

// A redraw's handover lists, or just those in which `rep` gives or gets.
pub fn show_handovers(state: State, number: Int, rep: Name?) -> Reply {
  if not state.redraws.has(number) { fail refusal(:missing, "there's no redraw {number}") }
  lists = state.handovers.all()
    .under(number)
    .values()
    .filter(list => rep is none or rep == list.from or rep == list.to)
  ok("{lists.size.with_noun("handover list")} from redraw {number}", handovers.describe(lists))
}
