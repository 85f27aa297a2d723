// Confirms a draft, and keeps the record of each one that has been confirmed.
import time
import ./atlas { Kind }
import ./handovers { Handover }
import ./plan { Plan }
import ./problems
import ./reply { Reply, ok, refusal }
import ./state {
  DraftKey, Redraw, Stamp, State, counts_moves, is_same_change, pinned_keep_contacts,
  stores_sound_plan,
}
import ./totals
import ./values { Name, money }

// Makes the draft the confirmed map. This runs inside one change to the store, so nothing can
// happen between its checks and its edits.
pub fn confirm(edit state: State, key: DraftKey, reviewed: Stamp, now: Moment) -> Reply {
  claim if succeeds { (old state).stamp(key) == reviewed }

  // **Confirming.** The draft's plan is sound, and becomes the stored map. Its lists and its totals
  // are recorded under the next number.
  claim if succeeds {
    spec plan = (old state).replay(key).plan
    spec number = (old state).redraws.size() + 1
    problems.is_sound(plan)
      and state.has_facts_of(plan.atlas)
      and state.has_owners_of(plan)
      and adds_lists(old state, state, number, handovers.of(plan))
      and state.redraws.row(number) is some(redraw)
      and redraw.customers == totals.changing_in(plan)
      and redraw.revenue == handovers.revenue_changing_in(plan)
      and not state.has_draft(key)
  }

  claim identical(state.customers, old state.customers) and is_same_change(old state, state)
  claim if succeeds { state.is_sound() and pinned_keep_contacts(old state, state) }
  claim if succeeds { counts_moves(old state, state) }

  // A sound draft that's still as it was reviewed is never refused.
  claim if (old state).stamp(key) returns stamp and stamp == reviewed {
    succeeds == problems.is_sound((old state).replay(key).plan)
  }

  if state.stamp(key) != reviewed {
    fail refusal(:stale, "the map or the draft has changed since your review, so review it again")
  }

  plan = state.replay(key).plan
  problems.require_none(plan, "the draft isn't confirmed")
  lists = handovers.of(plan)
  number = state.redraws.size() + 1
  save_owners(edit state, plan)
  proof stores_sound_plan(state, plan)
  save_lists(edit state, number, lists)
  state.redraws.insert(number, Redraw {
    manager: key.0,
    draft: key.1,
    at: now,
    customers: totals.customers_changing(plan),
    revenue: handovers.total_revenue(plan, lists),
  })

  state.remove_draft(key)
  ok(
    "confirmed as redraw {number}, with {lists.size.with_noun("handover list")}",
    handovers.describe(lists),
  )
}

fn save_owners(edit state: State, plan: Plan) {
  proved require state.has_facts_of(plan.atlas) and state.has_owners_of(plan.confirmed())
  claim state.has_facts_of(plan.atlas) and state.has_owners_of(plan)
  claim is_same_change(old state, state) and counts_moves(old state, state)

  proof atlas.names_are_in_order(plan.atlas)
  for kind in [Kind.district, Kind.account] {
    for id, to in plan.holders(kind) {
      invariant every other, owner in plan.reps_of(kind) {
        spec each = plan.atlas.holding(kind, other)
        state.stored_rep(kind, each.name)
          == plan.team[if other < id { owner } else { each.rep }].name
      }

      held = plan.atlas.holding(kind, id)
      if to != held.rep { state.redraw(kind, held.name, plan.team[to].name) }
    }
  }
}

fn save_lists(edit state: State, number: Size, lists: [Handover]) {
  claim adds_lists(old state, state, number, lists)

  for list in lists { state.handovers.insert((number, list.from, list.to), list) }
}

// These lists are stored under the redraw's number, and no other list is added, edited or removed.
spec fn adds_lists(before: State, after: State, number: Size, lists: [Handover]) -> Bool {
  every list in lists { after.handovers.row((number, list.from, list.to)) == list }
    and every key: (Int, Name, Name) {
      after.handovers.row(key) == before.handovers.row(key)
        or (before.handovers.row(key) is none
          and any list in lists { key == (number, list.from, list.to) })
    }
}

pub fn list(state: State) -> Reply {
  rows: List<List<Text>> = state.redraws.all().map(row => {
    redraw = row.value()
    [
      "{row.key()}",
      time.format(Moment.from_seconds(redraw.at.seconds())),
      redraw.manager,
      redraw.draft,
      "{redraw.customers}",
      money(redraw.revenue),
    ]
  })

  ok(
    rows.size.with_noun("redraw"),
    reply.tabulate(">redraw confirmed manager draft >customers >revenue", rows),
  )
}

// A redraw's handover lists, or just those in which `rep` gives or gets.
pub fn show_handovers(state: State, number: Int, rep: Name?) -> Reply {
  if not state.redraws.has(number) { fail refusal(:missing, "there's no redraw {number}") }
  lists = state.handovers.all()
    .under(number)
    .values()
    .filter(list => rep is none or rep == list.from or rep == list.to)
  ok("{lists.size.with_noun("handover list")} from redraw {number}", handovers.describe(lists))
}
