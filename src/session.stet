// Carries out one manager's commands. A change is only acknowledged once it's on disk.
import cores
import error
import tasks
import server/rules
import ./drafting
import ./help
import ./map_edits
import ./protocol { Command, View }
import ./redraws
import ./reply { Refusal, Reply, ok, refusal }
import ./review
import ./state { database, DraftKey, Stamp, State }
import ./suggestions { Suggested }
import ./values { Name }
import ./views

// A search takes about 5 s on the hardest maps in test/largest.py.
const max_read_time = 30s

// What one connection remembers.
pub type Session {
  pub readonly manager: Text,
  mode: Mode = :browsing,
  suggested: Suggested? = none,
}

type Mode = browsing | drafting(draft: Name) | reviewing(draft: Name, seen: Stamp)

pub fn Session.new(manager: Str) -> Session { Session { manager } }

pub fn Session.run(edit self, command: Command) -> Reply {
  // **Privacy.** No command reads or changes a draft of another manager's.
  claim before State.has_draft(_, key) { key.0 == old @manager }
  claim before State.drafts_of(_, manager) { manager == old @manager }
  claim before State.draft(_, key) { key.0 == old @manager }
  claim before State.save_draft(_, key, _) { key.0 == old @manager }
  claim before State.remove_draft(_, key) { key.0 == old @manager }
  claim @manager == old @manager

  match command {
    :edit_map(map_edit) => change(state => map_edits.run_one(edit state, map_edit))
    :load(lines) => change(state => map_edits.load(edit state, lines))
    :show(view) => @show(view)
    :list_drafts => look(state => drafting.list(state, @manager))
    :open_draft(name) => {
      key: DraftKey = (@manager, name)
      answer = change(state => drafting.open(edit state, key))
      @mode = :drafting(name)
      answer
    }
    :close_draft => {
      (_, name) = @open_draft()
      @mode = :browsing
      ok("closed the draft {name}")
    }
    :discard_draft => {
      key = @open_draft()
      answer = change(state => drafting.discard(edit state, key))
      @mode = :browsing
      answer
    }
    :edit_draft(draft_edit) => {
      key = @draft_to_edit()
      change(state => drafting.run(edit state, key, draft_edit))
    }
    :suggest(limit, rep) => @suggest(limit, rep)
    :accept(count) => @accept(count)
    :preview_handovers => {
      key = @open_draft()
      look(state => review.preview_handovers(state, key))
    }
    :review => {
      key = @open_draft()
      (answer, seen) = look(state => (review.report(state, key), state.stamp(key)))
      @mode = :reviewing(key.1, seen)
      answer
    }
    :resume => {
      (_, name) = @open_draft()
      @mode = :drafting(name)
      ok("the draft {name} can be changed")
    }
    :confirm => {
      key = @open_draft()
      :reviewing(_, seen) = @mode else fail refusal(:conflict, "review the draft first")
      now = Clock.now()
      answer = change(state => redraws.confirm(edit state, key, seen, now))
      @mode = :browsing
      answer
    }
    :list_redraws => look(state => redraws.list(state))
    :show_handovers(redraw, rep) => look(state => redraws.show_handovers(state, redraw, rep))
    :help => help.all()
  }
}

fn Session.open_draft(self) -> DraftKey {
  match @mode {
    :browsing => fail refusal(:conflict, "no draft is open, so begin with: draft NAME")
    :drafting(name) | :reviewing(name, _) => (@manager, name)
  }
}

fn Session.draft_to_edit(self) -> DraftKey {
  if @mode is :reviewing(_, _) {
    fail refusal(:conflict, "the draft is in review, so resume it first")
  }

  @open_draft()
}

fn Session.show(self, view: View) -> Reply {
  if @mode is :browsing { return look(state => views.show(state.plan(), view)) }

  key = @open_draft()
  look(state => {
    replay = state.replay(key)
    var answer = views.show(replay.plan, view)
    answer.summary.add(", in the draft {key.1}")
    if view is :territories { answer.lines.append(drafting.concerns(replay)) }
    answer
  })
}

// A search ends the last list of suggestions, even if it fails. A wrong name leaves that list
// standing, as any other mistyped command does.
fn Session.suggest(edit self, limit: Int?, rep: Name?) -> Reply {
  key = @draft_to_edit()
  outcome = look(state => suggestions.for_draft(state, key, limit, rep)) catch why {
    @suggested = none
    fail why
  }

  match take outcome {
    :found(answer, suggested) => {
      @suggested = suggested
      answer
    }
    :not_on_team(why) => fail why
  }
}

fn Session.accept(self, count: Int) -> Reply {
  key = @draft_to_edit()
  suggested = @suggested else fail refusal(:conflict, "ask for suggestions first, with: suggest")
  change(state => suggested.accept(edit state, key, count))
}

// Runs `work` on a snapshot of the State. Other connections are served meanwhile.
fn look<T: Copy + Owned>(work: pure fn(State) -> T fails Refusal uses nothing) -> T {
  snapshot = database.state()
  tasks.limit_waits(max_read_time, () => cores.compute(() => work(snapshot)))
    else fail refusal(:down, "that took too long")
}

// Runs `apply` on a copy of the State, and waits until its edits are on disk. If it fails, they're
// discarded.
fn change<T: Copy + Owned>(apply: pure fn(edit State) -> T fails Refusal uses nothing) -> T {
  database.change(rules.no_caller(), (state, _) => apply(edit state)) catch error.Error(failure) {
    if failure.status == 409 { fail refusal(:conflict, failure.public_message()) }
    Log.line("can't save a change: {failure}")
    if failure.had_no_effect() { fail refusal(:down, "the change couldn't be saved") }
    fail refusal(:unsure, "the change may or may not have been saved, so look before you repeat it")
  }
}
