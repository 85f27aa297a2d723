// Makes the moves that a step records.
import ./atlas { Kind, RepId }
import ./drafts { Move, Step }
import ./plan { Plan }
import ./replay {
  Replay, is_meant_for, moves_lead_to, owner_after, owner_after_move, step_leads_to,
}

// The move that would give this holding to `to`.
pub fn move_to(plan: Plan, kind: Kind, id: Size, to: RepId) -> Move {
  claim is_meant_for(result, plan.atlas, kind, id)
  claim owner_after_move(plan.atlas, plan.team, kind, id, plan.reps_of(kind)[id], result) == to

  held = plan.atlas.holding(kind, id)
  Move {
    name: held.name,
    from: plan.team[plan.holders(kind)[id]].name,
    to: plan.team[to].name,
    home: plan.atlas.reps[held.rep],
    times_redrawn: held.times_redrawn,
  }
}

// The moves that would give the plan's districts, or its key accounts, to these owners.
pub fn moves_between(plan: Plan, kind: Kind, owners: [RepId]) -> List<Move> {
  require owners.size == plan.holders(kind).size
  claim every move in result {
    any id in 0..owners.size { is_meant_for(move, plan.atlas, kind, id) }
  }

  claim every move in result {
    any id, from in plan.reps_of(kind) {
      from != owners[id]
        and move.from == plan.team[from].name
        and move.to == plan.team.get(owners[id])?.name
    }
  }

  claim every id, to in owners {
    owner_after(plan.atlas, plan.team, kind, id, plan.reps_of(kind)[id], result) == to
  }

  proof atlas.names_are_in_order(plan.atlas)
  var moves = List<Move>()
  for id, from in plan.holders(kind) {
    invariant every other, owner in plan.reps_of(kind) {
      owner_after(plan.atlas, plan.team, kind, other, owner, moves)
        == if other < id { owners[other] } else { owner }
    }

    if from != owners[id] { moves.push(move_to(plan, kind, id, owners[id])) }
  }

  moves
}

// A step that ends the same way as these moves, with one for each district that has a new owner.
pub fn net_step(plan: Plan, moves: [Move]) -> Step {
  claim every end: Plan {
    if step_leads_to(plan, result, end) { moves_lead_to(plan, :district, moves, end) }
  }

  var replay = Replay { plan }
  replay.apply(Step { moves })
  Step { moves: moves_between(plan, :district, replay.plan.owners) }
}
