// Plays random sessions of two managers on random maps, and checks each answer against a slow model
// of the rules. The model is written from the spec's words, and only talks to the server as a
// manager does.
import random
import server/scenarios
import ./console { ask, run_all, sign_in, with_server }

with scenarios

// The map is a grid, on which district n is called "dn" and customer n is called "cn". Any of the
// chains, such as "chain2", may be a key account.
const width = 6
const district_count = 3 * width
const chain_count = 5
const reps: List<Str> = ["ann", "bo", "cy", "dee"]

data Shop { district: Int, revenue: Int, chain: Int?, is_pinned: Bool }

// `team` is those who stay. `skipped` is the districts whose last move no longer fits the map, and
// `skipped_accounts` is the same of assignments.
data Division {
  owners: List<Text>,
  contacts: Map<Int, Text>,  // of the chains that are key accounts
  team: Set<Text>,
  leavers: Set<Text> = Set(),
  skipped: Set<Int> = Set(),
  skipped_accounts: Set<Int> = Set(),
}

// A shift is overruled, for good, once a later redraw has moved its district.
data Shift { district: Int, to: Text, is_overruled: Bool = false }

// So is a pass, once one has passed its account. `home` had the account on the confirmed map.
data Pass { chain: Int, from: Text, to: Text, home: Text, is_overruled: Bool = false }
data Action { shifts: List<Shift>, passes: List<Pass>, hired: Text?, retired: Text? }

// One manager's view. `history` has the confirmed map, and then the draft after each action.
type Model {
  manager: Text,
  workloads: List<Int>,
  account_workloads: Map<Int, Int>,
  shops: List<Shop>,
  history: List<Division>,
  actions: List<Action> = [],
}

fn Model.draft(self) -> Division { @history[@history.size - 1] }

fn confirmed_as(owners: [Text], contacts: Map<Int, Text>) -> Division {
  Division { owners, contacts, team: Set.of(owners) }
}

fn Division.account_of(self, shop: Shop) -> Int? {
  chain = try shop.chain
  if @contacts.has(chain) { chain } else { none }
}

fn Division.contact(self, shop: Shop) -> Text {
  if @account_of(shop) is some(chain) { @contacts[chain] } else { @owners[shop.district] }
}

fn Model.act(edit self, action: Action) {
  var next = @draft()
  if action.hired is some(rep) {
    next.team.add(rep)
    _ = next.leavers.swap_remove(rep)
  }

  if action.retired is some(rep) and next.team.swap_remove(rep) { next.leavers.add(rep) }

  // Only the last shift of a district counts. If it's skipped, the confirmed owner keeps it.
  for shift in action.shifts {
    is_there = next.team.has(shift.to) or next.leavers.has(shift.to)
    next.owners[shift.district] = @history[0].owners[shift.district]
    if is_there and not shift.is_overruled { next.owners[shift.district] = shift.to }
    if next.owners[shift.district] == shift.to {
      _ = next.skipped.swap_remove(shift.district)
    } else {
      next.skipped.add(shift.district)
    }
  }

  for pass in action.passes {
    is_there = next.team.has(pass.to) or next.leavers.has(pass.to)
    if @history[0].contacts.get(pass.chain) is some(home) {
      applies = is_there and not pass.is_overruled and home == pass.home
      next.contacts[pass.chain] = if applies { pass.to } else { home }
    }

    if next.contacts.get(pass.chain) == pass.to {
      _ = next.skipped_accounts.swap_remove(pass.chain)
    } else {
      next.skipped_accounts.add(pass.chain)
    }
  }

  @history.push(next)
  @actions.push(action)
}

// Takes on the map as another model now has it, and does the draft's actions over again. This is
// called after each redraw, so it sees every district that's moved.
fn Model.catch_up(edit self, other: Model) {
  (was, now) = (@history[0].owners, other.history[0].owners)
  (had, has) = (@history[0].contacts, other.history[0].contacts)
  for edit action in @actions {
    for edit shift in action.shifts {
      if was[shift.district] != now[shift.district] { shift.is_overruled = true }
    }

    for edit pass in action.passes {
      if had.get(pass.chain) is some(first)
          and has.get(pass.chain) is some(second)
          and first != second {
        pass.is_overruled = true
      }
    }
  }

  @account_workloads = other.account_workloads
  (@workloads, @shops, @history) = (other.workloads, other.shops, [other.history[0]])
  for action in take replace(edit @actions, []) { @act(action) }
}

fn are_neighbors(a: Int, b: Int) -> Bool {
  (a % width - b % width).abs() + (a / width - b / width).abs() == 1
}

fn is_connected(owners: [Text], rep: Str) -> Bool {
  var reached: List<Int> = [owners.find_where(owner => owner == rep) else return false], done = 0
  while done < reached.size {
    for id, owner in owners {
      if are_neighbors(id, reached[done]) and owner == rep { reached.push_unique(id) }
    }

    done += 1
  }

  reached.size == owners.count(owner => owner == rep)
}

fn Model.changes(self, division: Division, shop: Shop) -> Bool {
  division.contact(shop) != @history[0].contact(shop)
}

fn Model.changing(self, division: Division) -> Int {
  @shops.count(shop => @changes(division, shop))
}

fn Model.keeps_pins(self, division: Division) -> Bool {
  not @shops.any(shop => shop.is_pinned and @changes(division, shop))
}

// A pin that came after a move doesn't stop the steps that leave its district alone.
fn Model.takes_pinned(self, next: Division) -> Bool {
  @shops.any(shop => {
    is_moved = next.contact(shop) != @draft().contact(shop)
    shop.is_pinned and is_moved and @changes(next, shop)
  })
}

fn Model.is_sound(self, division: Division) -> Bool {
  Division { owners, team, .. } = division
  owners.all(owner => team.has(owner))
    and division.contacts.all((_, contact) => team.has(contact))
    and team.all(rep => is_connected(owners, rep))
    and @keeps_pins(division)
    and @shops.all(a => @shops.all(b => {
      a.chain is none or a.chain != b.chain or division.contact(a) == division.contact(b)
    }))
}

fn Model.gap(self, division: Division, rep: Str) -> Int {
  var gap = -((@workloads.sum() + @account_workloads.values().sum()) / division.team.size)
  for id, owner in division.owners {
    if owner == rep { gap += @workloads[id] }
  }

  for chain, contact in division.contacts {
    if contact == rep { gap += @account_workloads[chain] }
  }

  gap
}

fn Model.imbalance(self, division: Division) -> Int {
  var total = 0
  for rep in division.team { total += @gap(division, rep).pow(2) }
  total
}

// The district, and whatever else has to move with it to keep each chain with one contact.
fn Model.tied_to(self, district: Int) -> List<Int> {
  var moving: List<Int> = [district], done = 0
  while done < moving.size {
    for a in @shops {
      if a.chain is none or a.district != moving[done] { continue }
      if @history[0].account_of(a) is not none { continue }
      for b in @shops {
        if a.chain == b.chain { moving.push_unique(b.district) }
      }
    }

    done += 1
  }

  moving
}

fn with_owner(take division: Division, districts: [Int], rep: Str) -> Division {
  for id in districts { division.owners[id] = rep }
  division
}

// Districts that could go to a neighbor, leaving both territories in one piece.
data Half { districts: List<Int>, from: Text, to: Text }

fn Model.halves(self, division: Division) -> List<Half> {
  var halves = List<Half>()
  for id, from in division.owners {
    districts = @tied_to(id)
    if districts.min() != id { continue }
    for to in division.team {
      if to == from { continue }
      after = with_owner(division, districts, to)
      if [to, from].all(rep => not after.owners.has(rep) or is_connected(after.owners, rep)) {
        halves.push(Half { districts, from, to })
      }
    }
  }

  halves
}

// Where each move or swap would lead. Some of them break a rule.
fn Model.trades(self, division: Division) -> List<Division> {
  halves = @halves(division)
  var found = List<Division>()
  for out in halves {
    moved = with_owner(division, out.districts, out.to)
    found.push(moved)
    for back in halves {
      if out.from < out.to and back.from == out.to and back.to == out.from {
        found.push(with_owner(moved, back.districts, back.to))
      }
    }
  }

  found
}

// How far the imbalance falls, or else how far the gap of the one who's `helped` narrows, and one
// more than the further customers who change.
fn Model.worth(self, before: Division, after: Division, helped: Str?) -> (Int, Int) {
  gain = if helped is some(rep) {
    @gap(before, rep).abs() - @gap(after, rep).abs()
  } else {
    @imbalance(before) - @imbalance(after)
  }

  (gain, 1 + max(@changing(after) - @changing(before), 0))
}

// Whether some allowed trade is worth more than `gain` for `cost`.
fn Model.can_beat(self, division: Division, worth: (Int, Int), allowed: Int, helped: Str?) -> Bool {
  (gain, cost) = worth
  @trades(division).any(other => {
    (other_gain, other_cost) = @worth(division, other, helped)
    other_gain * cost > gain * other_cost
      and @imbalance(other) < @imbalance(division)
      and @changing(other) <= allowed
      and @is_sound(other)
  })
}

fn number_in(word: Str) -> Int {
  word.trim_chars(ascii_set("cd,;")).replace(",", "").replace(".", "").to_int()
    else panic("that isn't a number")
}

// Makes each move that the text mentions, as in "d3 from ann to bo".
fn with_moves_in(take division: Division, text: Str) -> Division {
  words = text.words().list()
  for at, word in words {
    if word != "from" { continue }
    expect division.owners[number_in(words[at - 1])] == words[at + 1]
    division.owners[number_in(words[at - 1])] = words[at + 3].trim_suffix(",")
  }

  division
}

fn chain_in(word: Str) -> Int { number_in(word.trim_prefix("chain")) }

fn customer_line(id: Int, shop: Shop) -> Text {
  chain = if shop.chain is some(number) { "chain{number}" } else { "" }
  "customer c{id} d{shop.district} {shop.revenue} {chain}"
}

// Each of three representatives begins with two columns.
fn load_random_map(edit rng: random.Rng) -> Model {
  owners: List<Text> = List.filled_by(district_count, id => reps[id % width / 2])
  workloads = owners.map(_ => rng.below(4) * rng.below(20))

  // Half of the maps begin with two key accounts, whose customers can be anywhere.
  var contacts = Map<Int, Text>(), account_workloads = Map<Int, Int>()
  if rng.below(2) == 0 {
    for chain in 3..chain_count {
      contacts[chain] = reps[rng.below(3)]
      account_workloads[chain] = rng.below(4) * rng.below(60)
    }
  }

  shops = List.filled_by(18, _ => {
    district = rng.below(district_count)
    var chain: Int? = if rng.below(3) == 0 { district % width / 2 } else { none }
    if not contacts.is_empty() and rng.below(3) == 0 { chain = 3 + rng.below(2) }
    Shop { district, revenue: rng.below(2_000), chain, is_pinned: rng.below(25) == 0 }
  })

  var text = "load\n"
  for id, owner in owners {
    text.add("district d{id} {owner} {workloads[id]}\n")
    for other in 0..id {
      if are_neighbors(id, other) { text.add("border d{id} d{other}\n") }
    }
  }

  for id, shop in shops {
    text.add("{customer_line(id, shop)}\n")
    if shop.is_pinned { text.add("pin c{id}\n") }
  }

  for chain, contact in contacts {
    text.add("account chain{chain} {contact} {account_workloads[chain]}\n")
  }

  run_all("max", ["{text}end"])
  Model {
    manager: "max",
    workloads,
    account_workloads,
    shops,
    history: [confirmed_as(owners, contacts)],
  }
}

// Checks the answer to a command that adds a step to the draft, which should lead to `next`.
fn Model.step_to(
  edit self,
  next: Division,
  answer: Str,
  hired: Text? = none,
  retired: Text? = none,
) {
  expect with_moves_in(@draft(), moved_lines(answer)).owners == next.owners

  // It lists and counts each district that has a new owner once, and no other.
  before = @draft().owners
  changed = List.filled_by(district_count, id => id).count(id => next.owners[id] != before[id])
  expect moved_lines(answer).lines().size == changed
  if hired is none and (retired is not none or next.contacts == @draft().contacts) {
    expect answer.contains(" moved {changed.with_noun("district")};")
  }

  shifts = moved_lines(answer).lines().map(line => {
    words = line.words().list()
    Shift { district: number_in(words[1]), to: words[5] }
  })

  var passes = List<Pass>()
  for chain in next.contacts.keys().sorted() {
    (from, to) = (@draft().contacts[chain], next.contacts[chain])
    if from != to {
      passes.push(Pass { chain, from, to, home: @history[0].contacts[chain] })
    }
  }

  expect answer.lines().filter(line => line.starts_with("  assigned: ")).join("\n")
    == passes.map(pass => "  assigned: chain{pass.chain} from {pass.from} to {pass.to}").join("\n")

  @act(Action { shifts, passes, hired, retired })
  expect @draft().contacts == next.contacts
  expect (@draft().owners, @draft().team) == (next.owners, next.team)
  @check_standing(answer)
}

// Checks what an answer says of the draft as it now stands.
fn Model.check_standing(self, answer: Str) {
  draft = @draft()
  expect answer.ends_with("; imbalance {@imbalance(draft)}, customers changing {@changing(draft)}")
  expect answer.contains("problem: ") == not @is_sound(draft)
  @check_skipped(answer)
}

fn Model.check_skipped(self, answer: Str) {
  skipped = answer.lines().filter(line => line.starts_with("  skipped: "))
  var districts = Set<Int>(), accounts = Set<Int>()
  for line in skipped {
    words = line.words().list()
    if words[1] == "account" {
      accounts.add(chain_in(words[2]))
    } else {
      districts.add(number_in(words[1]))
    }
  }

  expect (districts, accounts) == (@draft().skipped, @draft().skipped_accounts)
}

fn moved_lines(answer: Str) -> Text {
  answer.lines().filter(line => line.starts_with("  moved: ")).join("\n")
}

fn Model.try_move(edit self, district: Int, rep: Str) {
  answer = ask(@manager, "move d{district} to {rep}")
  next = with_owner(@draft(), @tied_to(district), rep)
  if next.team.has(rep) and next != @draft() and not @takes_pinned(next) {
    @step_to(next, answer)
  } else {
    expect answer.contains("error ")
  }
}

fn Model.try_assigning(edit self, chain: Int, rep: Str) {
  answer = ask(@manager, "assign chain{chain} to {rep}")
  var next = @draft()
  if next.contacts.has(chain) { next.contacts[chain] = rep }
  if next.team.has(rep) and next != @draft() and not @takes_pinned(next) {
    @step_to(next, answer)
  } else {
    expect answer.contains("error ")
  }
}

// Whoever stays and has most of the chain's revenue in their districts, or else the first by name.
fn Model.heir_to(self, division: Division, chain: Int) -> Text {
  var heir = "", most = -1
  for rep in division.team.keys().sorted() {
    theirs = @shops.filter(shop => shop.chain == chain and division.owners[shop.district] == rep)
    revenue = theirs.sum(shop => shop.revenue)
    if revenue > most { (heir, most) = (rep, revenue) }
  }

  heir
}

fn Model.try_hire_or_retire(edit self, rep: Str) {
  var next = @draft()
  if next.team.add(rep) {
    return @step_to(next, ask(@manager, "hire {rep}"), hired: rep)
  }

  if not @is_sound(@draft()) { return }

  answer = ask(@manager, "retire {rep}")
  if next.team.size == 1 or @shops.any(shop => shop.is_pinned and next.contact(shop) == rep) {
    expect answer.contains("error ")
    return
  }

  _ = next.team.swap_remove(rep)
  next = with_moves_in(next, moved_lines(answer))
  for chain, contact in @draft().contacts {
    if contact == rep { next.contacts[chain] = @heir_to(next, chain) }
  }

  expect @is_sound(next)
  for id, owner in @draft().owners { expect owner == rep or next.owners[id] == owner }
  @step_to(next, answer, retired: rep)
}

fn Model.try_succession(edit self, rep: Str, heir: Str) {
  answer = ask(@manager, "retire {rep} to {heir}")
  districts = List.filled_by(district_count, id => id).filter(id => @draft().owners[id] == rep)
  var next = with_owner(@draft(), districts, heir)
  accounts = next.contacts.keys().filter(chain => next.contacts[chain] == rep)
  for chain in accounts { next.contacts[chain] = heir }
  is_there = next.team.swap_remove(rep) or not districts.is_empty() or not accounts.is_empty()
  if is_there and next.team.has(heir) and not @takes_pinned(next) {
    @step_to(next, answer, retired: rep)
  } else {
    expect answer.contains("error ")
  }
}

// Returns how many there are, if any, and where they lead.
fn Model.try_suggestions(self, limit: Int, helped: Str?) -> (Int, Division)? {
  whose = if helped is some(rep) { " for {rep}" } else { "" }
  answer = ask(@manager, "suggest {limit}{whose}")
  if helped is some(rep) and not @draft().team.has(rep) {
    reason = if @draft().leavers.has(rep) { "conflict" } else { "missing" }
    expect answer.starts_with("error {reason}")
    return none
  }

  expect answer.contains("error broken") == not @is_sound(@draft())
  if answer.contains("error broken") { return none }

  allowed = max(limit, @changing(@draft()))
  rows = answer.lines().filter(line => line.contains(" from "))
  var last = @draft()
  for row in rows {
    next = with_moves_in(last, row)
    expect @is_sound(next) and @imbalance(next) < @imbalance(last) and @changing(next) <= allowed
    expect row.words().list()[1..3].map(word => number_in(word))
      == [@imbalance(next), @changing(next)]
    if helped is some(rep) {
      expect number_in(row.words().list()[3]) == @gap(next, rep)
      expect @gap(next, rep).abs() < @gap(last, rep).abs()
      for id, to in next.owners {
        expect to == last.owners[id] or [last.owners[id], to].has(rep)
      }
    }

    expect @trades(last).has(next)
    expect not @can_beat(last, @worth(last, next, helped), allowed, helped)
    last = next
  }

  // A list that isn't full only ends when no move or swap would help.
  expect rows.size < 20 and not @can_beat(last, (0, 1), allowed, helped)
  if rows.size > 0 { (rows.size, last) } else { none }
}

fn Model.try_reviewing(self) -> Bool {
  (before, after) = (@history[0], @draft())
  answer = ask(@manager, "review")
  is_changed = after.owners != before.owners or after.contacts != before.contacts
  expect answer.contains("\nok ") == (@is_sound(after) and is_changed)
  @check_skipped(answer)
  if not answer.contains("\nok ") { return false }

  total = 100 * @shops.sum(shop => shop.revenue)
  moved = 100 * @shops.sum(shop => if @changes(after, shop) { shop.revenue } else { 0 })
  for line in answer.lines().filter(line => line.starts_with("  ") and line.contains("->")) {
    words = line.words().list()
    amounts = words.last_items(4).map(word => number_in(word))
    expect amounts[0] - amounts[1] + amounts[2] == amounts[3]
    if words[0] == "whole" { expect amounts == [total, moved, moved, total] }
  }

  true
}

fn Model.confirm(edit self) {
  after = @draft()
  answer = ask(@manager, "confirm")
  @check_handovers(answer)

  // What's kept is what was shown.
  (lists, summary) = answer.cut_last('\n')
  number = number_in((summary else "").words().list()[4])
  expect ask(@manager, "handovers {number}").cut_last('\n').0 == lists
  moved = 100 * @shops.sum(shop => if @changes(after, shop) { shop.revenue } else { 0 })
  row = ask(@manager, "redraws").lines()[number]
  expect row.words().list()[2] == @manager
  expect row.words().list()[4..].map(word => number_in(word)) == [@changing(after), moved]
  for id, owner in after.owners {
    expect ask(@manager, "show district d{id}").contains("belongs to {owner},")
  }

  for id, shop in @shops {
    expect ask(@manager, "show customer c{id}").lines()[1].words().list()[2] == after.contact(shop)
  }

  (@history, @actions) = ([confirmed_as(after.owners, after.contacts)], [])
  run_all(@manager, ["draft d"])
}

fn Model.check_handovers(self, answer: Str) {
  var listed = List<Text>(), expected = List<Text>(), pair = ""
  for line in answer.lines() {
    words = line.words().list()
    if words[1] == "to" { pair = "{words[0]} {words[2].trim_suffix(":")}" }
    if words[0] == "accounts:" { listed.extend(words[1..].map(name => "{name} {pair}")) }
    if words[0].trim_prefix("c").to_int() is some(id) {
      listed.push("{id} {pair} {number_in(words[2])}")
    }
  }

  for id, shop in @shops {
    (from, to) = (@history[0].contact(shop), @draft().contact(shop))
    if from != to { expected.push("{id} {from} {to} {100 * shop.revenue}") }
  }

  for chain, to in @draft().contacts {
    from = @history[0].contacts[chain]
    if from != to { expected.push("chain{chain} {from} {to}") }
  }

  expect listed.sorted() == expected.sorted()
}

fn Model.try_undoing(edit self) {
  answer = ask(@manager, "undo")
  if @actions.pop() is none {
    expect answer == "error conflict: there's nothing to undo"
    return
  }

  _ = @history.pop()
  @check_standing(answer)
}

// Changes a workload, a pin, a key account or a customer's facts.
fn Model.try_editing_map(edit self, edit rng: random.Rng) {
  (district, id) = (rng.below(district_count), rng.below(@shops.size))
  (was, owners) = (@shops[id], @history[0].owners)
  var edited = copy self
  account = rng.below(chain_count)
  command = match rng.below(5) {
    0 => {
      edited.workloads[district] = rng.below(60)
      "district d{district} {owners[district]} {edited.workloads[district]}"
    }
    1 => {
      edited.shops[id].is_pinned = not was.is_pinned and rng.below(2) == 0
      "{if edited.shops[id].is_pinned { "pin" } else { "unpin" }} c{id}"
    }
    2 => {
      rep = reps[rng.below(reps.size)]
      edited.history[0].contacts[account] = rep
      edited.account_workloads[account] = rng.below(150)
      "account chain{account} {rep} {edited.account_workloads[account]}"
    }
    3 if @account_workloads.has(account) => {
      _ = edited.history[0].contacts.swap_remove(account)
      _ = edited.account_workloads.swap_remove(account)
      "remove account chain{account}"
    }
    else => {
      chain: Int? = if rng.below(2) == 0 { rng.below(chain_count) } else { none }
      edited.shops[id] = Shop { ..was, district, revenue: rng.below(2_000), chain }
      customer_line(id, edited.shops[id])
    }
  }

  (before, after) = (@history[0], edited.history[0])
  changes_hands = @shops.map(shop => before.contact(shop))
      != edited.shops.map(shop => after.contact(shop))
    or before.contacts.any((chain, rep) => (after.contacts.get(chain) else rep) != rep)
  answer = ask(@manager, command)
  if after.contacts.any((_, rep) => not after.team.has(rep)) {
    expect answer.starts_with("error missing")
  } else if changes_hands {
    expect answer.starts_with("error conflict")
  } else if not edited.is_sound(after) {
    expect answer.contains("\nerror broken")
  } else {
    expect answer == "ok the map is updated"
    @catch_up(edited)
  }
}

fn Model.has_map_of(self, other: Model) -> Bool {
  (@workloads, @shops, @history[0]) == (other.workloads, other.shops, other.history[0])
    and @account_workloads == other.account_workloads
}

// One manager does something, and the other may then find the map changed under their draft.
fn Model.take_turn(edit self, edit other: Model, edit rng: random.Rng) {
  rep = reps[rng.below(reps.size)]

  // A draft with a problem is more often undone, so that sessions get as far as confirming.
  match rng.below(if @is_sound(@draft()) { 16 } else { 28 }) {
    0..=2 => @try_move(rng.below(district_count), rep)
    3 => @try_hire_or_retire(rep)
    4 => @try_succession(rep, reps[rng.below(reps.size)])
    5 | 6 => @try_accepting(edit other, edit rng, none)
    7 | 8 => if @try_reviewing() {
      if @is_overtaken(edit other, edit rng) {
        expect ask(@manager, "confirm").starts_with("error stale")
        run_all(@manager, ["resume"])
      } else {
        @confirm()
      }
    }
    9 | 10 => @try_editing_map(edit rng)
    11 | 12 => @try_assigning(rng.below(chain_count), rep)
    13 | 14 => @try_accepting(edit other, edit rng, rep)
    else => @try_undoing()
  }

  if not other.has_map_of(self) {
    other.catch_up(self)
    other.check_standing(ask(other.manager, "draft d"))
  }
}

fn Model.try_accepting(edit self, edit other: Model, edit rng: random.Rng, helped: Str?) {
  (count, last) = @try_suggestions(rng.below(10), helped) else return
  is_stale = @is_overtaken(edit other, edit rng)
  answer = ask(@manager, "accept {count}")
  if is_stale { expect answer.starts_with("error stale") } else { @step_to(last, answer) }
}

// Now and then the other manager gets in between two commands. Returns whether the map changed.
fn Model.is_overtaken(edit self, edit other: Model, edit rng: random.Rng) -> Bool {
  match rng.below(8) {
    0 => other.try_editing_map(edit rng)
    1 => if other.try_reviewing() { other.confirm() }
    2 => other.try_move(rng.below(district_count), reps[rng.below(reps.size)])
    else => {}
  }

  if @has_map_of(other) { return false }
  @catch_up(other)
  true
}

test "random sessions agree with a plain model" {
  set_time_limit(120s)
  var rng = random.new(each(0..600))
  with_server(() => {
    var first = load_random_map(edit rng)
    var second = Model { ..first, manager: "sue" }
    sign_in("sue", "sue")
    for manager in ["max", "sue"] { run_all(manager, ["draft d"]) }
    for _ in 0..100 {
      if rng.below(3) == 0 { swap(edit first, edit second) }
      first.take_turn(edit second, edit rng)
    }
  })
}
