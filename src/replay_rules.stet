// The one promise that a replay makes to a manager, which `Replay.new` claims.
//
// Only the last move of a district or a key account counts. It's skipped if the map has changed so
// that it no longer fits, and the holding then stays with its confirmed owner. So one that another
// manager's redraw has moved is never taken from its new owner by accident.
part of replay

spec fn follows_last_moves(plan: Plan, steps: [Step]) -> Bool {
  every kind: Kind {
    every id, owner in plan.reps_of(kind) {
      obeys(plan, kind, id, owner, last_move(plan.atlas, kind, id, steps))
    }
  }
}

// Nobody but its confirmed owner has it, unless the last move names them and is still meant. Such a
// move can only go unheeded if it names someone who isn't on the confirmed map.
spec fn obeys(plan: Plan, kind: Kind, id: Int, owner: Int, last: Move?) -> Bool {
  stays = owner == confirmed_owner(plan.atlas, kind, id)
  move = last else return stays
  if not is_meant_for(move, plan.atlas, kind, id) { return stays }
  plan.team.get(owner)?.name == move.to or (stays and not plan.atlas.reps.has(move.to))
}

// The move is of this district or key account. Since it was made, no redraw has moved that, and
// nobody has added it again under someone else.
pub spec fn is_meant_for(move: Move, atlas: Atlas, kind: Kind, id: Int) -> Bool {
  match kind {
    :district => atlas.districts.get(id) is some(district)
      and move.name == district.name
      and move.home == atlas.reps[district.rep]
      and move.times_redrawn == district.times_redrawn
    :account => atlas.accounts.get(id) is some(account)
      and move.name == account.name
      and move.home == atlas.reps[account.rep]
      and move.times_redrawn == account.times_redrawn
  }
}

spec fn last_move(atlas: Atlas, kind: Kind, id: Int, steps: [Step]) -> Move? {
  claim if result is some(move) {
    any step in steps { moves_for(kind, step).has(move) }
  }

  last = try steps.last()
  last_among(atlas, kind, id, moves_for(kind, last))
    else last_move(atlas, kind, id, steps[..steps.size - 1])
}

spec fn last_among(atlas: Atlas, kind: Kind, id: Int, moves: [Move]) -> Move? {
  claim if result is some(move) { moves.has(move) and is_of(move, atlas, kind, id) }

  last = try moves.last()
  if is_of(last, atlas, kind, id) {
    last
  } else {
    last_among(atlas, kind, id, moves[..moves.size - 1])
  }
}

spec fn is_confirmed(plan: Plan) -> Bool {
  every kind: Kind {
    every id, owner in plan.reps_of(kind) { owner == confirmed_owner(plan.atlas, kind, id) }
  }
}

spec fn confirmed_owner(atlas: Atlas, kind: Kind, id: Int) -> Int {
  match kind {
    :district => atlas.districts.get(id)?.rep else -1
    :account => atlas.accounts.get(id)?.rep else -1
  }
}

spec fn is_of(move: Move, atlas: Atlas, kind: Kind, id: Int) -> Bool {
  match kind {
    :district => atlas.districts.get(id)?.name == move.name
    :account => atlas.accounts.get(id)?.name == move.name
  }
}

spec fn moves_for(kind: Kind, step: Step) -> [Move] {
  if kind is :district { step.moves[..] } else { step.assignments[..] }
}
