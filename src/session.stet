// Carries out one manager's commands. A change is only acknowledged once it's on disk.
import error
import server/rules
import ./map_edits
import ./protocol { Command }
import ./reply { Refusal, Reply, refusal }
import ./state { database, State }
import ./views

pub fn run(command: Command) -> Reply {
  match command {
    :edit_map(map_edit) => change(state => map_edits.run_one(edit state, map_edit))
    :load(lines) => change(state => map_edits.load(edit state, lines))
    :show(view) => views.show(database.state().plan(), view)
  }
}

// Runs `apply` on a copy of the State, and waits until its edits are on disk. If it fails, they're
// discarded.
fn change<T: Copy + Owned>(apply: pure fn(edit State) -> T fails Refusal uses nothing) -> T {
  database.change(rules.no_caller(), (state, _) => apply(edit state)) catch error.Error(failure) {
    if failure.status == 409 { fail refusal(:conflict, failure.public_message()) }
    Log.line("can't save a change: {failure}")
    if failure.had_no_effect() { fail refusal(:down, "the change couldn't be saved") }
    fail refusal(:unsure, "the change may or may not have been saved, so look before you repeat it")
  }
}
