// A draft is a list of steps, which are replayed on the confirmed map whenever it's used. So it
// always has the latest facts, and any number of drafts can be open at once.
import server/store
import ./atlas { Atlas, Holding, Kind, RepId }
import ./plan { Member, Plan }
import ./values { Name }

// A move of a district, or an assignment of a key account. `home` and `times_redrawn` are its owner
// and its count of redraws, on the confirmed map when the move was made. A move that was saved
// before `home` was recorded never applies. One that was saved before redraws were counted has 0,
// which is where every district's count began. `from` had it in the draft, and is only for showing.
pub data Move { name: Name, from: Name, to: Name, home: Name? = none, times_redrawn: Int = 0 }

pub Move is store.Row { name as "district" }

// What one command did, and so what `undo` takes back.
pub data Step {
  moves: List<Move> = [],
  assignments: List<Move> = [],
  hired: Name? = none,
  retired: Name? = none,
}

pub fn Step.summary(self) -> Text {
  if @hired is some(name) { return "hired {name}" }
  moved = "moved {@moves.size.with_noun("district")}"
  if @retired is some(name) { return "retired {name} and {moved}" }
  if @assignments.is_empty() { moved } else { "assigned {@assignments.size.with_noun("account")}" }
}

pub fn Step.lines(self) -> List<Text> {
  @moves.map(move => "moved: {move.text()}") + @assignments.map(move => "assigned: {move.text()}")
}

pub fn Step.size(self) -> Int { 1 + @moves.size + @assignments.size }

// No two versions of any drafts have the same revision.
pub data Draft { revision: Int, steps: List<Step> = [] }

pub fn Draft.size(self) -> Int { @steps.sum(step => step.size()) }

// Only the last move of a district counts. It's skipped if the map has changed so that it no longer
// fits, and the district then stays with its confirmed owner. One that another manager's redraw has
// moved is therefore never taken from its new owner by accident.
pub data Replay { plan: Plan, skipped: Map<(Kind, Text), Move> = Map() }

pub fn Draft.replay(self, take confirmed: Plan) -> Replay {
  proved require is_confirmed(confirmed)
  claim steps_lead_to(old confirmed, @steps, result.plan)

  // **The last move.** Each district and key account goes by the draft's last move of it alone.
  claim follows_last_moves(result.plan, @steps)

  // **Other redraws.** A district or a key account stays with its owner, unless the draft has a
  // move of it that was made while they had it, and since the last redraw that moved it.
  claim every kind: Kind {
    every id, owner in result.plan.reps_of(kind) {
      owner == (old confirmed).reps_of(kind)[id] or any step in @steps {
        any move in moves_for(kind, step) { is_meant_for(move, result.plan.atlas, kind, id) }
      }
    }
  }

  var replay = Replay { plan: confirmed }
  for at, step in @steps {
    // At each point, the plan is that of a draft which ends there.
    invariant steps_lead_to(old confirmed, @steps[..at], replay.plan)
    invariant follows_last_moves(replay.plan, @steps[..at])

    replay.apply(step)
  }

  replay
}

pub fn Replay.apply(edit self, step: Step) {
  claim step_leads_to(old @plan, step, @plan)
  claim every kind: Kind {
    every id, owner in @plan.reps_of(kind) {
      owner == (old @plan).reps_of(kind)[id]
        or any move in moves_for(kind, step) { is_of(move, @plan.atlas, kind, id) }
    }
  }

  if step.hired is some(name) { @plan.hire(name) }
  if step.retired is some(name) and @plan.rep_id(name) is some(rep) { @plan.retire(rep) }
  @make_moves(:district, step.moves)
  @make_moves(:account, step.assignments)
}

fn Replay.make_moves(edit self, kind: Kind, moves: [Move]) {
  claim moves_lead_to(old @plan, kind, moves, @plan)

  for at, move in moves {
    invariant moves_lead_to(old @plan, kind, moves[..at], @plan)

    if make_move(edit @plan, kind, move) {
      _ = @skipped.swap_remove((kind, move.name))
    } else {
      @skipped[(kind, move.name)] = move
    }
  }
}

// Gives the holding to whoever has it if this is its last move. Returns false if the move is
// skipped.
fn make_move(edit plan: Plan, kind: Kind, move: Move) -> Bool {
  claim only_holders_change(old plan, kind, plan)
  claim every id, owner in plan.reps_of(kind) {
    owner == owner_after_move(plan.atlas, plan.team, kind, id, (old plan).reps_of(kind)[id], move)
  }

  id = plan.atlas.holding_id(kind, move.name) else return false
  owner = move.outcome(plan, plan.atlas.holding(kind, id))
  plan.give(kind, id, owner)
  plan.rep_name(owner) == move.to
}

// Who ends up with the holding that's moved.
fn Move.outcome(self, plan: Plan, held: Holding) -> RepId {
  // The count misses what was removed and added under someone else, and `home` misses what redraws
  // took away and brought back.
  is_current = @home == plan.atlas.reps[held.rep] and @times_redrawn == held.times_redrawn
  if is_current and plan.rep_id(@to) is some(to) { to } else { held.rep }
}

// A line for each skipped move, with those of districts first.
pub fn Replay.warnings(self) -> List<Text> {
  @skipped
    .map(((kind, _), move) => (kind is :account, move.text()))
    .sorted()
    .map(((is_account, text)) => {
      "skipped: {if is_account { "account " } else { "" }}{text}, since the map has changed"
    })
}

// The move that would give this holding to `to`.
pub fn move_to(plan: Plan, kind: Kind, id: Size, to: RepId) -> Move {
  claim is_meant_for(result, plan.atlas, kind, id)
  claim owner_after_move(plan.atlas, plan.team, kind, id, plan.reps_of(kind)[id], result) == to

  held = plan.atlas.holding(kind, id)
  Move {
    name: held.name,
    from: plan.team[plan.holders(kind)[id]].name,
    to: plan.team[to].name,
    home: plan.atlas.reps[held.rep],
    times_redrawn: held.times_redrawn,
  }
}

// The moves that would give the plan's districts, or its key accounts, to these owners.
pub fn moves_between(plan: Plan, kind: Kind, owners: [RepId]) -> List<Move> {
  require owners.size == plan.holders(kind).size
  claim every move in result {
    any id in 0..owners.size { is_meant_for(move, plan.atlas, kind, id) }
  }

  claim every move in result {
    any id, from in plan.reps_of(kind) {
      from != owners[id]
        and move.from == plan.team[from].name
        and move.to == plan.team.get(owners[id])?.name
    }
  }

  claim every id, to in owners {
    owner_after(plan.atlas, plan.team, kind, id, plan.reps_of(kind)[id], result) == to
  }

  proof atlas.names_are_in_order(plan.atlas)
  var moves = List<Move>()
  for id, from in plan.holders(kind) {
    invariant every other, owner in plan.reps_of(kind) {
      owner_after(plan.atlas, plan.team, kind, other, owner, moves)
        == if other < id { owners[other] } else { owner }
    }

    if from != owners[id] { moves.push(move_to(plan, kind, id, owners[id])) }
  }

  moves
}

// Moves that end the same way as these, with one for each district that ends up with a new owner.
pub fn net_moves(plan: Plan, moves: [Move]) -> List<Move> {
  claim every id, owner in plan.owners {
    owner_after(plan.atlas, plan.team, :district, id, owner, result)
      == owner_after(plan.atlas, plan.team, :district, id, owner, moves)
  }

  var replay = Replay { plan }
  replay.apply(Step { moves })
  moves_between(plan, :district, replay.plan.owners)
}

pub fn Move.text(self) -> Text { "{@name} from {@from} to {@to}" }

// ## What a replay has to give

spec fn is_confirmed(plan: Plan) -> Bool {
  every kind: Kind {
    every id, owner in plan.reps_of(kind) { owner == confirmed_owner(plan.atlas, kind, id) }
  }
}

spec fn confirmed_owner(atlas: Atlas, kind: Kind, id: Int) -> Int {
  match kind {
    :district => atlas.districts.get(id)?.rep else -1
    :account => atlas.accounts.get(id)?.rep else -1
  }
}

spec fn is_of(move: Move, atlas: Atlas, kind: Kind, id: Int) -> Bool {
  match kind {
    :district => atlas.districts.get(id)?.name == move.name
    :account => atlas.accounts.get(id)?.name == move.name
  }
}

spec fn moves_for(kind: Kind, step: Step) -> [Move] {
  if kind is :district { step.moves[..] } else { step.assignments[..] }
}

spec fn follows_last_moves(plan: Plan, steps: [Step]) -> Bool {
  every kind: Kind {
    every id, owner in plan.reps_of(kind) {
      obeys(plan, kind, id, owner, last_move(plan.atlas, kind, id, steps))
    }
  }
}

spec fn last_move(atlas: Atlas, kind: Kind, id: Int, steps: [Step]) -> Move? {
  claim if result is some(move) {
    any step in steps { moves_for(kind, step).has(move) }
  }

  last = try steps.last()
  last_among(atlas, kind, id, moves_for(kind, last))
    else last_move(atlas, kind, id, steps[..steps.size - 1])
}

spec fn last_among(atlas: Atlas, kind: Kind, id: Int, moves: [Move]) -> Move? {
  claim if result is some(move) { moves.has(move) and is_of(move, atlas, kind, id) }

  last = try moves.last()
  if is_of(last, atlas, kind, id) {
    last
  } else {
    last_among(atlas, kind, id, moves[..moves.size - 1])
  }
}

// Nobody but its confirmed owner has it, unless the last move names them and is still meant. Such a
// move can only go unheeded if it names someone who isn't on the confirmed map.
spec fn obeys(plan: Plan, kind: Kind, id: Int, owner: Int, last: Move?) -> Bool {
  stays = owner == confirmed_owner(plan.atlas, kind, id)
  move = last else return stays
  if not is_meant_for(move, plan.atlas, kind, id) { return stays }
  plan.team.get(owner)?.name == move.to or (stays and not plan.atlas.reps.has(move.to))
}

pub spec fn steps_lead_to(start: Plan, steps: [Step], end: Plan) -> Bool {
  identical(end.atlas, start.atlas)
    and end.team == team_after_steps(start, steps)
    and every kind: Kind {
      every id, owner in end.reps_of(kind) { owner == owner_after_steps(start, kind, id, steps) }
    }
}

pub spec fn step_leads_to(start: Plan, step: Step, end: Plan) -> Bool {
  identical(end.atlas, start.atlas)
    and end.team == team_after(start.team, step)
    and every kind: Kind {
      every id, owner in end.reps_of(kind) {
        owner == owner_after(
          start.atlas,
          end.team,
          kind,
          id,
          start.reps_of(kind)[id],
          moves_for(kind, step),
        )
      }
    }
}

pub spec fn moves_lead_to(start: Plan, kind: Kind, moves: [Move], end: Plan) -> Bool {
  only_holders_change(start, kind, end) and every id, owner in end.reps_of(kind) {
    owner == owner_after(start.atlas, start.team, kind, id, start.reps_of(kind)[id], moves)
  }
}

// The two plans differ at most in who has the holdings of this kind.
spec fn only_holders_change(start: Plan, kind: Kind, end: Plan) -> Bool {
  identical(end.atlas, start.atlas)
    and end.team == start.team
    and (kind is :district or end.owners == start.owners)
    and (kind is :account or end.contacts == start.contacts)
}

// The move is of this district or key account. Since it was made, no redraw has moved that, and
// nobody has added it again under someone else.
pub spec fn is_meant_for(move: Move, atlas: Atlas, kind: Kind, id: Int) -> Bool {
  match kind {
    :district => atlas.districts.get(id) is some(district)
      and move.name == district.name
      and move.home == atlas.reps[district.rep]
      and move.times_redrawn == district.times_redrawn
    :account => atlas.accounts.get(id) is some(account)
      and move.name == account.name
      and move.home == atlas.reps[account.rep]
      and move.times_redrawn == account.times_redrawn
  }
}

// A move takes the place of any earlier one. It only gives to someone who's on the team.
spec fn owner_after_move(
  atlas: Atlas,
  team: [Member],
  kind: Kind,
  id: Int,
  owner: Int,
  move: Move,
) -> Int {
  if not is_of(move, atlas, kind, id) { return owner }
  if not is_meant_for(move, atlas, kind, id) { return confirmed_owner(atlas, kind, id) }
  team.find_where(member => member.name == move.to) else confirmed_owner(atlas, kind, id)
}

pub spec fn owner_after(
  atlas: Atlas,
  team: [Member],
  kind: Kind,
  id: Int,
  owner: Int,
  moves: [Move],
) -> Int {
  claim result == owner or any move in moves { is_of(move, atlas, kind, id) }
  claim result
    == if last_among(atlas, kind, id, moves) is some(move) {
      owner_after_move(atlas, team, kind, id, owner, move)
    } else {
      owner
    }

  last = moves.last() else return owner
  so_far = owner_after(atlas, team, kind, id, owner, moves[..moves.size - 1])
  owner_after_move(atlas, team, kind, id, so_far, last)
}

spec fn owner_after_steps(start: Plan, kind: Kind, id: Int, steps: [Step]) -> Int {
  last = steps.last() else return start.reps_of(kind).get(id) else 0
  so_far = owner_after_steps(start, kind, id, steps[..steps.size - 1])
  owner_after(start.atlas, team_after_steps(start, steps), kind, id, so_far, moves_for(kind, last))
}

spec fn team_after(team: [Member], step: Step) -> [Member] {
  var after = team
  if step.hired is some(name) {
    after = if team.find_where(member => member.name == name) is some(rep) {
      team.with_item_at(rep, Member { name })
    } else {
      team + [Member { name }]
    }
  }

  if step.retired is some(name) and after.find_where(member => member.name == name) is some(rep) {
    after = after.with_item_at(rep, Member { name, is_leaving: true })
  }

  after
}

spec fn team_after_steps(start: Plan, steps: [Step]) -> [Member] {
  last = steps.last() else return start.team
  team_after(team_after_steps(start, steps[..steps.size - 1]), last)
}

// ## Proofs

// Applying a step to a draft's plan gives the same as replaying the longer draft from its start.
pub proof fn one_more_step(start: Plan, steps: [Step], before: Plan, step: Step, after: Plan) {
  require steps_lead_to(start, steps, before), step_leads_to(before, step, after)
  claim every end: Plan {
    if steps_lead_to(start, steps + [step], end) { identical(end, after) }
  }
}

pub proof fn moves_follow_on(start: Plan, first: [Move], middle: Plan, second: [Move], end: Plan) {
  require moves_lead_to(start, :district, first, middle),
    moves_lead_to(middle, :district, second, end)
  claim moves_lead_to(start, :district, first + second, end)

  prove every id, owner in start.owners {
    owner_after(start.atlas, start.team, :district, id, owner, first + second) == end.owners[id]
  }
}
