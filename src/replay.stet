// A draft's steps are replayed on the confirmed map whenever it's used. So it always has the latest
// facts, and any number of drafts can be open at once.
part replay_rules, replay_proofs

import ./atlas { Atlas, Holding, Kind, RepId }
import ./drafts { Move, Step }
import ./plan { Member, Plan }

// A draft's plan. `skipped` has each holding's last move, if that no longer fits the map.
pub data Replay { plan: Plan, skipped: Map<(Kind, Text), Move> = Map() }

pub fn Replay.new(take confirmed: Plan, steps: [Step]) -> Replay {
  proved require is_confirmed(confirmed)

  // **The last move.** Each district and key account goes by the draft's last move of it alone.
  claim follows_last_moves(result.plan, steps)

  // This and the other claims in this file only help the prover.
  claim steps_lead_to(old confirmed, steps, result.plan)

  var replay = Replay { plan: confirmed }
  for at, step in steps {
    // At each point, the plan is that of a draft which ends there.
    invariant steps_lead_to(old confirmed, steps[..at], replay.plan)
    invariant follows_last_moves(replay.plan, steps[..at])

    replay.apply(step)
  }

  replay
}

pub fn Replay.apply(edit self, step: Step) {
  claim step_leads_to(old @plan, step, @plan)

  if step.hired is some(name) { @plan.hire(name) }
  if step.retired is some(name) and @plan.rep_id(name) is some(rep) { @plan.retire(rep) }
  @make_moves(:district, step.moves)
  @make_moves(:account, step.assignments)
}

fn Replay.make_moves(edit self, kind: Kind, moves: [Move]) {
  claim moves_lead_to(old @plan, kind, moves, @plan)

  for at, move in moves {
    // Each holding has gone by the last of its moves so far.
    invariant moves_lead_to(old @plan, kind, moves[..at], @plan)

    if make_move(edit @plan, kind, move) {
      _ = @skipped.swap_remove((kind, move.name))
    } else {
      @skipped[(kind, move.name)] = move
    }
  }
}

// Gives the holding to whoever has it if this is its last move. Returns false if the move is
// skipped.
fn make_move(edit plan: Plan, kind: Kind, move: Move) -> Bool {
  claim only_holders_change(old plan, kind, plan)
  claim every id, owner in plan.reps_of(kind) {
    owner == owner_after_move(plan.atlas, plan.team, kind, id, (old plan).reps_of(kind)[id], move)
  }

  id = plan.atlas.holding_id(kind, move.name) else return false
  owner = outcome(move, plan, plan.atlas.holding(kind, id))
  plan.give(kind, id, owner)
  plan.rep_name(owner) == move.to
}

// Who ends up with the holding that's moved.
fn outcome(move: Move, plan: Plan, held: Holding) -> RepId {
  // The count misses what was removed and added under someone else, and `home` misses what redraws
  // took away and brought back.
  is_current = move.home == plan.atlas.reps[held.rep] and move.times_redrawn == held.times_redrawn
  if is_current and plan.rep_id(move.to) is some(to) { to } else { held.rep }
}

// A line for each skipped move, with those of districts first.
pub fn Replay.warnings(self) -> List<Text> {
  @skipped
    .map(((kind, _), move) => (kind is :account, move.text()))
    .sorted()
    .map(((is_account, text)) => {
      "skipped: {if is_account { "account " } else { "" }}{text}, since the map has changed"
    })
}
