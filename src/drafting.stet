// The commands that open and change a draft. They run inside a change to the store.
import ./atlas { RepId }
import ./drafts { Move, Step }
import ./moving
import ./plan { Plan }
import ./problems
import ./protocol { DraftEdit }
import ./replay { Replay, moves_lead_to, one_more_step, step_leads_to }
import ./reply { Refusal, Reply, ok, refusal }
import ./sharing
import ./state { DraftKey, Stamp, State }
import ./totals
import ./values { Name }

const max_drafts_per_manager = 20
const max_draft_size = 50_000  // in steps and moves, which include assignments

// Starts the draft if it's new.
pub fn open(edit state: State, key: DraftKey) -> Reply {
  (manager, name) = key
  if state.has_draft(key) { return status(state.replay(key), "opened the draft {name}") }
  if state.drafts_of(manager).size >= max_drafts_per_manager {
    fail refusal(:full, "a manager has at most {max_drafts_per_manager} drafts")
  }

  state.save_draft(key, [])
  status(state.replay(key), "started the draft {name}")
}

pub fn list(state: State, manager: Str) -> Reply {
  rows: List<List<Text>> = state.drafts_of(manager).map(((name, steps)) => [name, "{steps}"])
  ok(rows.size.with_noun("draft"), reply.tabulate("draft >steps", rows))
}

pub fn discard(edit state: State, key: DraftKey) -> Reply {
  _ = state.draft(key)
  state.remove_draft(key)
  ok("discarded the draft {key.1}")
}

pub fn run(edit state: State, key: DraftKey, draft_edit: DraftEdit) -> Reply {
  claim if succeeds and (old state).replay(key) returns before and state.replay(key) returns after {
    draft_edit is :undo or takes_no_pinned(before.plan, after.plan)
  }

  match draft_edit {
    :move(districts, to) => add_step(edit state, key, plan => move(plan, districts, to))
    :assign(chain, to) => add_step(edit state, key, plan => assign(plan, chain, to))
    :hire(rep) => add_step(edit state, key, plan => hire(plan, rep))
    :retire(rep, successor) => add_step(edit state, key, plan => retire(plan, rep, successor))
    :undo => {
      var steps = state.draft(key).steps
      if steps.pop() is none { fail refusal(:conflict, "there's nothing to undo") }
      state.save_draft(key, steps)
      status(state.replay(key), "undid one step")
    }
  }
}

// Adds suggested moves to the draft, as long as they're still the moves for it.
pub fn accept(edit state: State, key: DraftKey, seen: Stamp, moves: [Move]) -> Reply {
  claim if succeeds { (old state).stamp(key) == seen }
  claim if succeeds and (old state).replay(key) returns before and state.replay(key) returns after {
    moves_lead_to(before.plan, :district, moves, after.plan)
      and takes_no_pinned(before.plan, after.plan)
  }

  if state.stamp(key) != seen {
    fail refusal(:stale, "the map or the draft has changed since those suggestions, so ask again")
  }

  // A later trade may move a district on again, or back.
  add_step(edit state, key, plan => moving.net_step(plan, moves))
}

// **Pins.** A step leaves each pinned customer where they were in the draft, or else gives them
// back to their confirmed representative.
spec fn takes_no_pinned(before: Plan, after: Plan) -> Bool {
  identical(after.atlas, before.atlas) and every customer in before.atlas.customers {
    spec rep = after.rep_after(customer)
    if customer.is_pinned {
      rep == before.rep_after(customer) or rep == before.rep_before(customer)
    }
  }
}

fn add_step(edit state: State, key: DraftKey, make_step: fn(Plan) -> Step fails Refusal) -> Reply {
  claim if succeeds and (old state).replay(key) returns before and state.replay(key) returns after {
    make_step(before.plan) returns step
      and step_leads_to(before.plan, step, after.plan)
      and takes_no_pinned(before.plan, after.plan)
  }

  draft = state.draft(key)
  confirmed = state.plan()
  spec start = confirmed
  var replay = Replay(confirmed, draft.steps)
  spec last = replay.plan
  step = make_step(replay.plan)
  if draft.size() + step.size() > max_draft_size {
    fail refusal(:full, "a draft has at most {max_draft_size} steps and moves")
  }

  replay.apply(step)
  if step.hired is not none { replay.plan.check_headcount() }
  refuse_pins(replay.plan, step)
  prove takes_no_pinned(last, replay.plan)
  proof one_more_step(start, draft.steps, last, step, replay.plan)
  state.save_draft(key, draft.steps + [step])
  prove identical(state.plan(), start)
  prove if state.replay(key) returns again { identical(again.plan, replay.plan) }
  prove if (old state).replay(key) returns first { identical(first.plan, last) }
  status(replay, step.summary(), step.lines())
}

// Fails if the step that led to this plan took a pinned customer from their representative.
fn refuse_pins(plan: Plan, step: Step) {
  claim if succeeds {
    every customer in plan.atlas.customers {
      spec is_moved = if customer.account is some(id) {
        step.assignments.any(move => move.name == plan.atlas.accounts[id].name)
      } else {
        step.moves.any(move => move.name == plan.atlas.districts[customer.district].name)
      }

      if customer.is_pinned and is_moved { plan.rep_after(customer) == plan.rep_before(customer) }
    }
  }

  moved = Set.of(step.moves.map(move => plan.find_district(move.name)))
  assigned = Set.of(step.assignments.map(move => plan.find_account(move.name)))
  var found = List<problems.Problem>()
  for id, customer in plan.atlas.customers {
    is_moved = if customer.account is some(account) {
      assigned.has(account)
    } else {
      moved.has(customer.district)
    }

    if customer.is_pinned and plan.changes_contact(customer) and is_moved {
      found.push(:pinned_customer_moved(id))
    }
  }

  problems.refuse(plan, found, "nothing is moved")
}

// Says what was done, and where the draft now stands.
fn status(replay: Replay, done: Str, lines: [Text] = []) -> Reply {
  ok("{done}; {standing(replay.plan)}", lines + concerns(replay))
}

fn standing(plan: Plan) -> Text {
  "imbalance {totals.imbalance(plan)}, customers changing {totals.customers_changing(plan)}"
}

pub fn concerns(replay: Replay) -> List<Text> {
  replay.warnings() + problems.describe(replay.plan, problems.find(replay.plan))
}

// Moves the districts, along with any that a chain ties to them. It may split a territory, since a
// later move can join it up again.
fn move(plan: Plan, names: [Name], rep: Name) -> Step {
  to = plan.find_staying_rep(rep)
  blocks = plan.atlas.blocks()
  wanted = Set.of(names.map(name => blocks[plan.find_district(name)]))
  owners =
    List.filled_by(blocks.size, id => if wanted.has(blocks[id]) { to } else { plan.owners[id] })
  moves = moving.moves_between(plan, :district, owners)
  if moves.is_empty() { fail refusal(:conflict, "{rep} has that already") }
  Step { moves }
}

fn assign(plan: Plan, chain: Name, rep: Name) -> Step {
  to = plan.find_staying_rep(rep)
  account = plan.find_account(chain)
  if plan.contacts[account] == to { fail refusal(:conflict, "{rep} has that already") }
  Step { assignments: [moving.move_to(plan, :account, account, to)] }
}

fn hire(plan: Plan, name: Name) -> Step {
  if plan.rep_id(name) is some(rep) and not plan.team[rep].is_leaving {
    fail refusal(:conflict, "{name} is on the team already")
  }

  Step { hired: name }
}

// Gives all of the leaver's districts and key accounts to the successor, or else shares them out.
fn retire(plan: Plan, name: Name, successor: Name?) -> Step {
  leaver = plan.find_rep(name)
  if successor == name {
    fail refusal(:conflict, "{name} can't be their own successor")
  }

  if plan.team[leaver].is_leaving
      and not plan.owners.has(leaver)
      and not plan.contacts.has(leaver) {
    fail refusal(:conflict, "{name} is leaving already")
  }

  (owners, contacts) = if successor is some(heir_name) {
    heir = plan.find_staying_rep(heir_name)
    (passed_on(plan.owners, leaver, heir), passed_on(plan.contacts, leaver, heir))
  } else {
    shared_out = sharing.share_out(plan, leaver)
    (shared_out, sharing.share_accounts(plan, leaver, shared_out))
  }

  if owners.find(leaver) is some(district) {
    fail refusal(
      :conflict,
      "no other territory can reach {plan.district_name(district)}, so name a successor",
    )
  }

  if contacts.find(leaver) is some(account) {
    fail refusal(:conflict, "nobody stays to take {plan.atlas.accounts[account].name}")
  }

  Step {
    moves: moving.moves_between(plan, :district, owners),
    assignments: moving.moves_between(plan, :account, contacts),
    retired: name,
  }
}

fn passed_on(owners: [RepId], leaver: RepId, heir: RepId) -> List<RepId> {
  owners.map(owner => if owner == leaver { heir } else { owner })
}
