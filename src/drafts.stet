// A draft is a list of steps, which are replayed on the confirmed map whenever it's used. So it
// always has the latest facts, and any number of drafts can be open at once.
import ./atlas { DistrictId, RepId }
import ./plan { Plan }
import ./values { Name }

// `home` is who had the district on the confirmed map when the move was made. It's none in a move
// that was saved before that was recorded.
pub data Move { district: Name, from: Name, to: Name, home: Name? = none }

// What one command did, and so what `undo` takes back.
pub data Step { moves: List<Move> = [], hired: Name? = none, retired: Name? = none }

pub fn Step.summary(self) -> Text {
  if @hired is some(name) { return "hired {name}" }
  moved = "moved {@moves.size.with_noun("district")}"
  if @retired is some(name) { "retired {name} and {moved}" } else { moved }
}

// No two versions of any drafts have the same revision.
pub data Draft { revision: Int, steps: List<Step> = [] }

pub fn Draft.size(self) -> Int { @steps.sum(step => 1 + step.moves.size) }

// A move is skipped if the map has changed so that it no longer fits. A district that another
// manager's redraw has moved is therefore never taken from its new owner by accident.
pub data Replay { plan: Plan, skipped: Map<Text, Move> = Map() }

pub fn Draft.replay(self, take confirmed: Plan) -> Replay {
  var replay = Replay { plan: confirmed }
  for step in @steps { replay.apply(step) }
  replay
}

pub fn Replay.apply(edit self, step: Step) {
  if step.hired is some(name) { @plan.hire(name) }
  if step.retired is some(name) and @plan.rep_id(name) is some(rep) { @plan.retire(rep) }
  for move in step.moves {
    if resolve(@plan, move) is some((district, to)) {
      @plan.assign(district, to)
      _ = @skipped.swap_remove(move.district)
    } else {
      @skipped[move.district] = move
    }
  }
}

// Returns none if the move no longer fits the plan.
fn resolve(plan: Plan, move: Move) -> (DistrictId, RepId)? {
  district = try plan.atlas.district_id(move.district)
  to = try plan.rep_id(move.to)
  owner = plan.rep_name(plan.owners[district])

  // `from` isn't enough, since the new owner may be someone whom the draft passed the district to.
  is_redrawn = move.home is some(home) and home != plan.atlas.rep_of(district)
  if owner == move.to or (owner == move.from and not is_redrawn) { (district, to) } else { none }
}

pub fn Replay.warnings(self) -> List<Text> {
  @skipped.map((_, move) => "skipped: {move.text()}, since the map has changed").sorted()
}

// The moves that would give the plan these owners.
pub fn moves_between(plan: Plan, owners: [RepId]) -> List<Move> {
  var moves = List<Move>()
  for id, to in owners {
    from = plan.owners[id]
    if from == to { continue }
    moves.push(Move {
      district: plan.atlas.districts[id].name,
      from: plan.team[from].name,
      to: plan.team[to].name,
      home: plan.atlas.rep_of(id),
    })
  }

  moves
}

pub fn Move.text(self) -> Text { "{@district} from {@from} to {@to}" }
