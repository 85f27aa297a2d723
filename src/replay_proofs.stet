// Nothing here is a promise to a manager: that's in replay_rules.stet. These say exactly which plan
// comes of some steps, which the prover needs to follow a draft from one command to the next.
part of replay

pub spec fn steps_lead_to(start: Plan, steps: [Step], end: Plan) -> Bool {
  identical(end.atlas, start.atlas)
    and end.team == team_after_steps(start, steps)
    and every kind: Kind {
      every id, owner in end.reps_of(kind) { owner == owner_after_steps(start, kind, id, steps) }
    }
}

pub spec fn step_leads_to(start: Plan, step: Step, end: Plan) -> Bool {
  identical(end.atlas, start.atlas)
    and end.team == team_after(start.team, step)
    and every kind: Kind {
      every id, owner in end.reps_of(kind) {
        owner == owner_after(
          start.atlas,
          end.team,
          kind,
          id,
          start.reps_of(kind)[id],
          moves_for(kind, step),
        )
      }
    }
}

pub spec fn moves_lead_to(start: Plan, kind: Kind, moves: [Move], end: Plan) -> Bool {
  only_holders_change(start, kind, end) and every id, owner in end.reps_of(kind) {
    owner == owner_after(start.atlas, start.team, kind, id, start.reps_of(kind)[id], moves)
  }
}

// The two plans differ at most in who has the holdings of this kind.
spec fn only_holders_change(start: Plan, kind: Kind, end: Plan) -> Bool {
  identical(end.atlas, start.atlas)
    and end.team == start.team
    and (kind is :district or end.owners == start.owners)
    and (kind is :account or end.contacts == start.contacts)
}

// A move takes the place of any earlier one. It only gives to someone who's on the team.
pub spec fn owner_after_move(
  atlas: Atlas,
  team: [Member],
  kind: Kind,
  id: Int,
  owner: Int,
  move: Move,
) -> Int {
  if not is_of(move, atlas, kind, id) { return owner }
  if not is_meant_for(move, atlas, kind, id) { return confirmed_owner(atlas, kind, id) }
  team.find_where(member => member.name == move.to) else confirmed_owner(atlas, kind, id)
}

pub spec fn owner_after(
  atlas: Atlas,
  team: [Member],
  kind: Kind,
  id: Int,
  owner: Int,
  moves: [Move],
) -> Int {
  move = last_among(atlas, kind, id, moves) else return owner
  owner_after_move(atlas, team, kind, id, owner, move)
}

spec fn owner_after_steps(start: Plan, kind: Kind, id: Int, steps: [Step]) -> Int {
  last = steps.last() else return start.reps_of(kind).get(id) else 0
  so_far = owner_after_steps(start, kind, id, steps[..steps.size - 1])
  owner_after(start.atlas, team_after_steps(start, steps), kind, id, so_far, moves_for(kind, last))
}

spec fn team_after(team: [Member], step: Step) -> [Member] {
  var after = team
  if step.hired is some(name) {
    after = if team.find_where(member => member.name == name) is some(rep) {
      team.with_item_at(rep, Member { name })
    } else {
      team + [Member { name }]
    }
  }

  if step.retired is some(name) and after.find_where(member => member.name == name) is some(rep) {
    after = after.with_item_at(rep, Member { name, is_leaving: true })
  }

  after
}

spec fn team_after_steps(start: Plan, steps: [Step]) -> [Member] {
  last = steps.last() else return start.team
  team_after(team_after_steps(start, steps[..steps.size - 1]), last)
}

// ## Lemmas

// Applying a step to a draft's plan gives the same as replaying the longer draft from its start.
pub proof fn one_more_step(start: Plan, steps: [Step], before: Plan, step: Step, after: Plan) {
  require steps_lead_to(start, steps, before), step_leads_to(before, step, after)
  claim every end: Plan {
    if steps_lead_to(start, steps + [step], end) { identical(end, after) }
  }
}

pub proof fn moves_follow_on(start: Plan, first: [Move], middle: Plan, second: [Move], end: Plan) {
  require moves_lead_to(start, :district, first, middle),
    moves_lead_to(middle, :district, second, end)
  claim moves_lead_to(start, :district, first + second, end)

  prove every id, owner in start.owners {
    owner_after(start.atlas, start.team, :district, id, owner, first + second) == end.owners[id]
  }
}
