// A draft is a list of steps, which are replayed on the confirmed map whenever it's used. So it
// always has the latest facts, and any number of drafts can be open at once.
import server/store
import ./atlas { AccountId, Atlas, DistrictId, RepId }
import ./plan { Member, Plan }
import ./values { Name }

// A move of a district, or an assignment of a key account. `home` and `times_redrawn` are its owner
// and its count of redraws, on the confirmed map when the move was made. A move that was saved
// before `home` was recorded never applies. One that was saved before redraws were counted has 0,
// which is where every district's count began. `from` had it in the draft, and is only for showing.
pub data Move { name: Name, from: Name, to: Name, home: Name? = none, times_redrawn: Int = 0 }

pub Move is store.Row { name as "district" }

// What one command did, and so what `undo` takes back.
pub data Step {
  moves: List<Move> = [],
  assignments: List<Move> = [],
  hired: Name? = none,
  retired: Name? = none,
}

pub fn Step.summary(self) -> Text {
  if @hired is some(name) { return "hired {name}" }
  moved = "moved {@moves.size.with_noun("district")}"
  if @retired is some(name) { return "retired {name} and {moved}" }
  if @assignments.is_empty() { moved } else { "assigned {@assignments.size.with_noun("account")}" }
}

pub fn Step.lines(self) -> List<Text> {
  @moves.map(move => "moved: {move.text()}") + @assignments.map(move => "assigned: {move.text()}")
}

pub fn Step.size(self) -> Int { 1 + @moves.size + @assignments.size }

// No two versions of any drafts have the same revision.
pub data Draft { revision: Int, steps: List<Step> = [] }

pub fn Draft.size(self) -> Int { @steps.sum(step => step.size()) }

// Only the last move of a district counts. It's skipped if the map has changed so that it no longer
// fits, and the district then stays with its confirmed owner. One that another manager's redraw has
// moved is therefore never taken from its new owner by accident.
pub data Replay {
  plan: Plan,
  skipped: Map<Text, Move> = Map(),
  skipped_assignments: Map<Text, Move> = Map(),
}

pub fn Draft.replay(self, take confirmed: Plan) -> Replay {
  proved require is_confirmed(confirmed)
  claim steps_lead_to(old confirmed, @steps, result.plan)

  // **The last move.** Each district and key account goes by the draft's last move of it alone.
  claim every id, owner in result.plan.owners {
    obeys(result.plan, :district(id), owner, last_move(result.plan.atlas, :district(id), @steps))
  }

  claim every id, contact in result.plan.contacts {
    obeys(result.plan, :account(id), contact, last_move(result.plan.atlas, :account(id), @steps))
  }

  // **Other redraws.** A district stays with its owner, unless the draft has a move of it that was
  // made while they had it, and since the last redraw that moved it.
  claim every id in 0..result.plan.owners.size {
    result.plan.owners[id] == (old confirmed).owners[id] or any step in @steps {
      any move in step.moves { is_meant_for(move, result.plan.atlas, :district(id)) }
    }
  }

  // So does a key account.
  claim every id in 0..result.plan.contacts.size {
    result.plan.contacts[id] == (old confirmed).contacts[id] or any step in @steps {
      any move in step.assignments { is_meant_for(move, result.plan.atlas, :account(id)) }
    }
  }

  var replay = Replay { plan: confirmed }
  for at, step in @steps {
    // At each point, the plan is that of a draft which ends there.
    invariant steps_lead_to(old confirmed, @steps[..at], replay.plan)
    invariant every id, owner in replay.plan.owners {
      obeys(
        replay.plan,
        :district(id),
        owner,
        last_move(replay.plan.atlas, :district(id), @steps[..at]),
      )
    }

    invariant every id, contact in replay.plan.contacts {
      obeys(
        replay.plan,
        :account(id),
        contact,
        last_move(replay.plan.atlas, :account(id), @steps[..at]),
      )
    }

    replay.apply(step)
  }

  replay
}

pub fn Replay.apply(edit self, step: Step) {
  claim step_leads_to(old @plan, step, @plan)
  claim every id, owner in @plan.owners {
    owner == (old @plan).owners[id]
      or any move in step.moves { is_of(move, @plan.atlas, :district(id)) }
  }

  claim every id, contact in @plan.contacts {
    contact == (old @plan).contacts[id]
      or any move in step.assignments { is_of(move, @plan.atlas, :account(id)) }
  }

  if step.hired is some(name) { @plan.hire(name) }
  if step.retired is some(name) and @plan.rep_id(name) is some(rep) { @plan.retire(rep) }
  spec start = @plan
  for at, move in step.moves {
    invariant every id, owner in @plan.owners {
      owner
        == owner_after(start.atlas, start.team, :district(id), start.owners[id], step.moves[..at])
    }

    if make_move(edit @plan, move) {
      _ = @skipped.swap_remove(move.name)
    } else {
      @skipped[move.name] = move
    }
  }

  for at, move in step.assignments {
    invariant every id, contact in @plan.contacts {
      contact == owner_after(
        start.atlas,
        start.team,
        :account(id),
        start.contacts[id],
        step.assignments[..at],
      )
    }

    if make_assignment(edit @plan, move) {
      _ = @skipped_assignments.swap_remove(move.name)
    } else {
      @skipped_assignments[move.name] = move
    }
  }
}

// Gives the district to whoever has it if this is its last move. Returns false if the move is
// skipped.
fn make_move(edit plan: Plan, move: Move) -> Bool {
  claim identical(plan.atlas, (old plan).atlas) and identical(plan.team, (old plan).team)
  claim identical(plan.contacts, (old plan).contacts)
  claim every id, owner in plan.owners {
    owner == owner_after_move(plan.atlas, plan.team, :district(id), (old plan).owners[id], move)
  }

  id = plan.atlas.district_id(move.name) else return false
  owner = move.outcome(plan, plan.atlas.districts[id].rep, plan.atlas.districts[id].times_redrawn)
  plan.assign(id, owner)
  plan.rep_name(owner) == move.to
}

fn make_assignment(edit plan: Plan, move: Move) -> Bool {
  claim identical(plan.atlas, (old plan).atlas) and identical(plan.team, (old plan).team)
  claim identical(plan.owners, (old plan).owners)
  claim every id, contact in plan.contacts {
    contact == owner_after_move(plan.atlas, plan.team, :account(id), (old plan).contacts[id], move)
  }

  id = plan.atlas.account_id(move.name) else return false
  contact = move.outcome(plan, plan.atlas.accounts[id].rep, plan.atlas.accounts[id].times_redrawn)
  plan.assign_account(id, contact)
  plan.rep_name(contact) == move.to
}

// Who ends up with what's moved, which is `home`'s on the confirmed map.
fn Move.outcome(self, plan: Plan, home: RepId, times_redrawn: Int) -> RepId {
  // The count misses what was removed and added under someone else, and `home` misses what redraws
  // took away and brought back.
  is_current = @home == plan.atlas.reps[home] and @times_redrawn == times_redrawn
  if is_current and plan.rep_id(@to) is some(to) { to } else { home }
}

pub fn Replay.warnings(self) -> List<Text> {
  moves = @skipped.map((_, move) => move.text()).sorted()
  assignments = @skipped_assignments.map((_, move) => "account {move.text()}").sorted()
  (moves + assignments).map(text => "skipped: {text}, since the map has changed")
}

// The moves that would give the plan these owners.
pub fn moves_between(plan: Plan, owners: [RepId]) -> List<Move> {
  require owners.size == plan.owners.size
  claim every move in result {
    any id in 0..owners.size { is_meant_for(move, plan.atlas, :district(id)) }
  }

  claim every move in result {
    any id in 0..owners.size {
      plan.owners[id] != owners[id]
        and move.from == plan.team[plan.owners[id]].name
        and move.to == plan.team.get(owners[id])?.name
    }
  }

  claim every id, to in owners {
    owner_after(plan.atlas, plan.team, :district(id), plan.owners[id], result) == to
  }

  proof atlas.names_are_in_order(plan.atlas)
  var moves = List<Move>()
  for id, to in owners {
    invariant every other, owner in plan.owners {
      owner_after(plan.atlas, plan.team, :district(other), owner, moves)
        == if other < id { owners[other] } else { owner }
    }

    from = plan.owners[id]
    if from == to { continue }
    moves.push(Move {
      name: plan.atlas.districts[id].name,
      from: plan.team[from].name,
      to: plan.team[to].name,
      home: plan.atlas.rep_of(id),
      times_redrawn: plan.atlas.districts[id].times_redrawn,
    })
  }

  moves
}

// The assignment that would give this key account to `to`.
pub fn assignment(plan: Plan, id: AccountId, to: RepId) -> Move {
  claim is_meant_for(result, plan.atlas, :account(id))
  claim owner_after_move(plan.atlas, plan.team, :account(id), plan.contacts[id], result) == to

  account = plan.atlas.accounts[id]
  Move {
    name: account.name,
    from: plan.team[plan.contacts[id]].name,
    to: plan.team[to].name,
    home: plan.atlas.reps[account.rep],
    times_redrawn: account.times_redrawn,
  }
}

// Moves that end the same way as these, with one for each district that ends up with a new owner.
pub fn net_moves(plan: Plan, moves: [Move]) -> List<Move> {
  claim every id, owner in plan.owners {
    owner_after(plan.atlas, plan.team, :district(id), owner, result)
      == owner_after(plan.atlas, plan.team, :district(id), owner, moves)
  }

  var replay = Replay { plan }
  replay.apply(Step { moves })
  moves_between(plan, replay.plan.owners)
}

pub fn Move.text(self) -> Text { "{@name} from {@from} to {@to}" }

// ## What a replay has to give

// What a move can be of, by its position in the atlas.
pub spec type Holding = district(Int) | account(Int)

spec fn is_confirmed(plan: Plan) -> Bool {
  every id, owner in plan.owners { owner == confirmed_owner(plan.atlas, :district(id)) }
    and every id, contact in plan.contacts { contact == confirmed_owner(plan.atlas, :account(id)) }
}

spec fn confirmed_owner(atlas: Atlas, held: Holding) -> Int {
  match held {
    :district(id) => atlas.districts.get(id)?.rep else -1
    :account(id) => atlas.accounts.get(id)?.rep else -1
  }
}

spec fn is_of(move: Move, atlas: Atlas, held: Holding) -> Bool {
  match held {
    :district(id) => atlas.districts.get(id)?.name == move.name
    :account(id) => atlas.accounts.get(id)?.name == move.name
  }
}

spec fn moves_for(held: Holding, step: Step) -> [Move] {
  if held is :district(_) { step.moves[..] } else { step.assignments[..] }
}

spec fn last_move(atlas: Atlas, held: Holding, steps: [Step]) -> Move? {
  claim if result is some(move) {
    any step in steps { moves_for(held, step).has(move) }
  }

  last = try steps.last()
  last_among(atlas, held, moves_for(held, last))
    else last_move(atlas, held, steps[..steps.size - 1])
}

spec fn last_among(atlas: Atlas, held: Holding, moves: [Move]) -> Move? {
  claim if result is some(move) { moves.has(move) and is_of(move, atlas, held) }

  last = try moves.last()
  if is_of(last, atlas, held) { last } else { last_among(atlas, held, moves[..moves.size - 1]) }
}

// Nobody but its confirmed owner has it, unless the last move names them and is still meant. Such a
// move can only go unheeded if it names someone who isn't on the confirmed map.
spec fn obeys(plan: Plan, held: Holding, owner: Int, last: Move?) -> Bool {
  stays = owner == confirmed_owner(plan.atlas, held)
  move = last else return stays
  if not is_meant_for(move, plan.atlas, held) { return stays }
  plan.team.get(owner)?.name == move.to or (stays and not plan.atlas.reps.has(move.to))
}

pub spec fn steps_lead_to(start: Plan, steps: [Step], end: Plan) -> Bool {
  identical(end.atlas, start.atlas)
    and end.team == team_after_steps(start, steps)
    and every id, owner in end.owners { owner == owner_after_steps(start, :district(id), steps) }
    and every id, contact in end.contacts {
      contact == owner_after_steps(start, :account(id), steps)
    }
}

pub spec fn step_leads_to(start: Plan, step: Step, end: Plan) -> Bool {
  identical(end.atlas, start.atlas)
    and end.team == team_after(start.team, step)
    and every id, owner in end.owners {
      owner == owner_after(start.atlas, end.team, :district(id), start.owners[id], step.moves)
    }
    and every id, contact in end.contacts {
      contact
        == owner_after(start.atlas, end.team, :account(id), start.contacts[id], step.assignments)
    }
}

pub spec fn moves_lead_to(start: Plan, moves: [Move], end: Plan) -> Bool {
  identical(end.atlas, start.atlas)
    and end.team == start.team
    and end.contacts == start.contacts
    and every id, owner in end.owners {
      owner == owner_after(start.atlas, start.team, :district(id), start.owners[id], moves)
    }
}

// The move is of this district or key account. Since it was made, no redraw has moved that, and
// nobody has added it again under someone else.
pub spec fn is_meant_for(move: Move, atlas: Atlas, held: Holding) -> Bool {
  match held {
    :district(id) => atlas.districts.get(id) is some(district)
      and move.name == district.name
      and move.home == atlas.reps[district.rep]
      and move.times_redrawn == district.times_redrawn
    :account(id) => atlas.accounts.get(id) is some(account)
      and move.name == account.name
      and move.home == atlas.reps[account.rep]
      and move.times_redrawn == account.times_redrawn
  }
}

// A move takes the place of any earlier one. It only gives to someone who's on the team.
spec fn owner_after_move(
  atlas: Atlas,
  team: [Member],
  held: Holding,
  owner: Int,
  move: Move,
) -> Int {
  if not is_of(move, atlas, held) { return owner }
  if not is_meant_for(move, atlas, held) { return confirmed_owner(atlas, held) }
  team.find_where(member => member.name == move.to) else confirmed_owner(atlas, held)
}

pub spec fn owner_after(
  atlas: Atlas,
  team: [Member],
  held: Holding,
  owner: Int,
  moves: [Move],
) -> Int {
  claim result == owner or any move in moves { is_of(move, atlas, held) }
  claim result
    == if last_among(atlas, held, moves) is some(move) {
      owner_after_move(atlas, team, held, owner, move)
    } else {
      owner
    }

  last = moves.last() else return owner
  so_far = owner_after(atlas, team, held, owner, moves[..moves.size - 1])
  owner_after_move(atlas, team, held, so_far, last)
}

spec fn owner_after_steps(start: Plan, held: Holding, steps: [Step]) -> Int {
  last = steps.last() else return match held {
    :district(id) => start.owners.get(id) else 0
    :account(id) => start.contacts.get(id) else 0
  }

  so_far = owner_after_steps(start, held, steps[..steps.size - 1])
  owner_after(start.atlas, team_after_steps(start, steps), held, so_far, moves_for(held, last))
}

spec fn team_after(team: [Member], step: Step) -> [Member] {
  var after = team
  if step.hired is some(name) {
    after = if team.find_where(member => member.name == name) is some(rep) {
      team.with_item_at(rep, Member { name })
    } else {
      team + [Member { name }]
    }
  }

  if step.retired is some(name) and after.find_where(member => member.name == name) is some(rep) {
    after = after.with_item_at(rep, Member { name, is_leaving: true })
  }

  after
}

spec fn team_after_steps(start: Plan, steps: [Step]) -> [Member] {
  last = steps.last() else return start.team
  team_after(team_after_steps(start, steps[..steps.size - 1]), last)
}

// ## Proofs

// Applying a step to a draft's plan gives the same as replaying the longer draft from its start.
pub proof fn one_more_step(start: Plan, steps: [Step], before: Plan, step: Step, after: Plan) {
  require steps_lead_to(start, steps, before), step_leads_to(before, step, after)
  claim every end: Plan {
    if steps_lead_to(start, steps + [step], end) { identical(end, after) }
  }
}

pub proof fn moves_follow_on(start: Plan, first: [Move], middle: Plan, second: [Move], end: Plan) {
  require moves_lead_to(start, first, middle), moves_lead_to(middle, second, end)
  claim moves_lead_to(start, first + second, end)

  prove every id, owner in start.owners {
    owner_after(start.atlas, start.team, :district(id), owner, first + second) == end.owners[id]
  }
}
