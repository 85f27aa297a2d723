// The commands that record the facts of the map. They run inside a change to the store, which is
// discarded if they fail.
import ./ownership { OwnerCheck }
import ./problems
import ./protocol { MapEdit }
import ./reply { Reply, ok, refusal }
import ./state {
  AccountRow, CustomerRow, DistrictRow, State, is_same_change, stays_pinned, stores_sound_plan,
}
import ./values { Cents, Name, Workload }

pub fn run_one(edit state: State, map_edit: MapEdit) -> Reply {
  claim every name: Name {
    stays_pinned(old state, state, name) or map_edit == :set_pin(name, false)
  }

  before = copy state
  var owners = OwnerCheck()
  check_and_apply(edit state, edit owners, map_edit)
  owners.check_outcome(before, state)
  check(state)
  ok("the map is updated")
}

// Makes the edit on each line. Only the map that they end with has to be sound.
pub fn load(edit state: State, lines: [u8]) -> Reply {
  claim if succeeds { state.is_sound() }
  claim is_same_change(old state, state)
  claim every name: Name {
    stays_pinned(old state, state, name)
      or any line in lines.split('\n').remaining() { unpins(line, name) }
  }

  before = copy state
  var owners = OwnerCheck(lines), count = 0
  for index, line in lines.split('\n') {
    if protocol.is_ignored(line) { continue }
    apply_line(edit state, edit owners, line) catch why {
      fail refusal(why.reason, "line {index + 1}: {why.summary}, so nothing is loaded")
    }

    count += 1
  }

  owners.check_outcome(before, state)
  check(state)
  ok("loaded {count.with_noun("edit")}")
}

spec fn unpins(line: [u8], name: Name) -> Bool {
  protocol.words_of(line) returns words
    and words.size == 2
    and words[0] == "unpin"
    and words[1] == name
}

fn apply_line(edit state: State, edit owners: OwnerCheck, line: [u8]) {
  claim every name: Name { stays_pinned(old state, state, name) or unpins(line, name) }

  map_edit = protocol.parse_edit(protocol.words_of(line))
    else fail refusal(:syntax, "that isn't an edit of the map")
  check_and_apply(edit state, edit owners, map_edit)
}

// A customer's district, or an account's contact, has to exist before its owner can be judged.
fn check_and_apply(edit state: State, edit owners: OwnerCheck, map_edit: MapEdit) {
  if map_edit is :put_customer(_, district, _, _) { _ = state.district(district) }
  if map_edit is :put_account(_, rep, _) and state.districts.count_by(it => it.rep, rep) == 0 {
    fail refusal(:missing, "there's no territory called {rep}")
  }

  owners.check_edit(state, map_edit)
  apply(edit state, map_edit)
}

fn apply(edit state: State, map_edit: MapEdit) {
  claim is_same_change(old state, state)

  // **Pins.** A pinned customer stays on the map, and pinned, unless this edit unpins it.
  claim every name: Name {
    stays_pinned(old state, state, name) or map_edit == :set_pin(name, false)
  }

  match map_edit {
    :put_district(name, rep, workload, neighbors) => {
      put_district(edit state, name, rep, workload)
      for neighbor in neighbors { add_border(edit state, name, neighbor) }
    }
    :remove_district(name) => remove_district(edit state, name)
    :border(a, b) => add_border(edit state, a, b)
    :remove_border(a, b) => remove_border(edit state, a, b)
    :put_customer(name, district, revenue, chain) =>
      put_customer(edit state, name, district, revenue, chain)
    :remove_customer(name) => {
      if state.customer(name).is_pinned {
        fail refusal(:conflict, "{name} is pinned, and you have to unpin it first")
      }

      state.customers.remove(name)
    }
    :put_account(chain, rep, workload) => put_account(edit state, chain, rep, workload)
    :remove_account(chain) => {
      if not state.accounts.has(chain) {
        fail refusal(:missing, "there's no account called {chain}")
      }

      state.accounts.remove(chain)
    }
    :set_pin(name, is_pinned) =>
      state.customers.put(name, CustomerRow { ..state.customer(name), is_pinned })
  }
}

fn check(state: State) {
  claim if succeeds { state.is_sound() }

  plan = state.plan()
  plan.check_headcount()
  problems.require_none(plan, "the map is unchanged")
  proof stores_sound_plan(state, plan)
}

fn put_district(edit state: State, name: Name, rep: Name, workload: Workload) {
  if state.districts.get(name) is some(district) {
    state.districts.put(name, DistrictRow { ..district, workload })
    return
  }

  if state.districts.size() >= values.max_districts {
    fail refusal(:full, "a map has at most {values.max_districts} districts")
  }

  state.districts.insert(name, DistrictRow { rep, workload })
}

fn remove_district(edit state: State, name: Name) {
  if state.customers.count_by(it => it.district, name) > 0 {
    fail refusal(:conflict, "{name} still has customers")
  }

  for neighbor in state.district(name).neighbors { remove_border(edit state, name, neighbor) }
  state.districts.remove(name)
}

fn add_border(edit state: State, a: Name, b: Name) {
  if a == b { fail refusal(:conflict, "{a} can't border itself") }
  for (name, neighbor) in [(a, b), (b, a)] {
    var district = state.district(name)
    district.neighbors.push_unique(neighbor)
    if district.neighbors.size > values.max_neighbors {
      fail refusal(:full, "{name} can't have more than {values.max_neighbors} neighbors")
    }

    state.districts.put(name, district)
  }
}

fn remove_border(edit state: State, a: Name, b: Name) {
  for (name, neighbor) in [(a, b), (b, a)] {
    var district = state.district(name)
    at = district.neighbors.find(neighbor) else fail refusal(:missing, "{a} doesn't border {b}")
    _ = district.neighbors.remove(at)
    state.districts.put(name, district)
  }
}

fn put_customer(edit state: State, name: Name, district: Name, revenue: Cents, chain: Name?) {
  was_pinned = state.customers.get(name)?.is_pinned
  if was_pinned is none and state.customers.size() >= values.max_customers {
    fail refusal(:full, "a map has at most {values.max_customers} customers")
  }

  state.customers.put(name, CustomerRow {
    district,
    revenue,
    chain,
    is_pinned: was_pinned else false,
  })
}

fn put_account(edit state: State, chain: Name, rep: Name, workload: Workload) {
  if not state.accounts.has(chain) and state.accounts.size() >= values.max_accounts {
    fail refusal(:full, "a map has at most {values.max_accounts} accounts")
  }

  state.accounts.put(chain, AccountRow { rep, workload })
}
