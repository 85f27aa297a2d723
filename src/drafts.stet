// A draft as it's saved: a list of steps, which replay.stet turns into a plan.
import server/store
import ./values { Name }

// A move of a district, or an assignment of a key account. `home` and `times_redrawn` are its owner
// and its count of redraws, on the confirmed map when the move was made. A move that was saved
// before `home` was recorded never applies. One that was saved before redraws were counted has 0,
// which is where every count began. `from` had it in the draft, and is only for showing.
pub data Move { name: Name, from: Name, to: Name, home: Name? = none, times_redrawn: Int = 0 }

// `name` was called `district` when only districts moved, and saved drafts still have that label.
pub Move is store.Row { name as "district" }

pub fn Move.text(self) -> Text { "{@name} from {@from} to {@to}" }

// What one command did, and so what `undo` takes back.
pub data Step {
  moves: List<Move> = [],
  assignments: List<Move> = [],
  hired: Name? = none,
  retired: Name? = none,
}

pub fn Step.summary(self) -> Text {
  if @hired is some(name) { return "hired {name}" }
  moved = "moved {@moves.size.with_noun("district")}"
  if @retired is some(name) { return "retired {name} and {moved}" }
  if @assignments.is_empty() { moved } else { "assigned {@assignments.size.with_noun("account")}" }
}

pub fn Step.lines(self) -> List<Text> {
  @moves.map(move => "moved: {move.text()}") + @assignments.map(move => "assigned: {move.text()}")
}

pub fn Step.size(self) -> Int { 1 + @moves.size + @assignments.size }

// No two versions of any drafts have the same revision.
pub data Draft { revision: Int, steps: List<Step> = [] }

pub fn Draft.size(self) -> Int { @steps.sum(step => step.size()) }
