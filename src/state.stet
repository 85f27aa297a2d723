// The stored data, and the rules that every change to it has to follow.
part map_rules, reading

import server/saved_state
import server/store
import ./atlas { Account, AccountId, Atlas, Customer, District, DistrictId, Kind }
import ./drafts { Draft, Step }
import ./handovers { Handover }
import ./plan { Plan }
import ./problems
import ./replay { Replay, steps_lead_to }
import ./reply { refusal }
import ./routes
import ./values { Cents, Name, Workload }

// A territory is the districts of one representative, and is known by that person's name. So a
// district can't be in two territories, or in none.
pub data DistrictRow { rep: Name, workload: Workload, neighbors: List<Name> = [] }

pub data DistrictIndexes { rep: store.Index<Name> }

pub DistrictIndexes is store.Indexes<Name, DistrictRow> {
  fn add_keys(edit self, _name: Name, district: DistrictRow) { @rep.add(district.rep) }
}

// A key account, which is known by its chain's name. `rep` is its contact.
pub data AccountRow { rep: Name, workload: Workload }

pub data CustomerRow { district: Name, revenue: Cents, chain: Name?, is_pinned: Bool }

pub data CustomerIndexes { district: store.Index<Name> }

pub CustomerIndexes is store.Indexes<Name, CustomerRow> {
  fn add_keys(edit self, _name: Name, customer: CustomerRow) { @district.add(customer.district) }
}

pub type DraftKey = (Text, Name)  // the manager, and the draft's name

// A confirmed draft, with the customers and the cents that changed hands.
pub data Redraw { manager: Text, draft: Name, at: Moment, customers: Int, revenue: Int }

pub type Districts = store.Table<Name, DistrictRow, store.InMemory, DistrictIndexes>
pub type Accounts = store.Table<Name, AccountRow>
pub type Customers = store.Table<Name, CustomerRow, store.InMemory, CustomerIndexes>

// How many redraws have moved each district, or each key account. A count stays when that's
// removed, so that adding it again can't bring back the moves that a redraw has ended.
pub type RedrawCounts = store.Table<Name, Int>

pub type State {
  pub districts: Districts = store.Table(),
  pub accounts: Accounts = store.Table(),
  pub customers: Customers = store.Table(),
  drafts: store.Table<DraftKey, Draft> = store.Table(),
  pub redraws: store.Table<Int, Redraw> = store.Table(),  // numbered from 1
  // by redraw, from and to
  pub handovers: store.Table<(Int, Name, Name), Handover> = store.Table(),
  pub redraw_counts: RedrawCounts = store.Table(),
  pub account_redraw_counts: RedrawCounts = store.Table(),
  last_revision: Int = 0,
  map_version: Int = 0,
}

pub State is store.Tables

pub const database = saved_state.Database<State>.new()

pub fn State.new() -> State { State {} }

pub State is saved_state.Stored {
  // The version is counted here, so that no command can forget to.
  fn add_to_change(before: State, edit after: State, edit _tx: saved_state.Tx) {
    if changes_map(before, after) { after.map_version += 1 }
  }

  // This runs after every change, and nothing is saved if a rule is broken.
  fn rules(before: State, after: State, edit tx: saved_state.Tx) {
    is_redraw = after.redraws.size() != before.redraws.size()
    if changes_map(before, after) {
      tx.guard_rule("the confirmed map has no problems", problems.find(after.plan()).is_empty())
    }

    // A manager can break this one, with a load that removes something and adds it again.
    stays_put = is_redraw or nothing_changes_hands(before, after)
    tx.guard_rule(
      "nothing changes hands outside a redraw",
      stays_put,
      message: "only a draft can give a district or a customer to another representative",
    )

    if is_redraw {
      kept_customers =
        tx.keeps_rule("a redraw leaves customers and revenue alone", same_customers(before, after))
      proved require kept_customers
      tx.guard_rule("a redraw moves no pinned customer", moves_no_pinned(before, after))
    }

    kept_history =
      tx.keeps_rule("redraws and their lists are kept for good", keeps_history(before, after))
    proved require kept_history

    // So a move that was made before a redraw of its district or key account never fits again.
    kept_counts = tx.keeps_rule(
      "each holding's redraws are counted",
      counts_redraws(before, after, :district) and counts_redraws(before, after, :account),
    )
    proved require kept_counts

    // So a stamp that has changed never comes back, even if a draft is discarded and begun again.
    kept_versions = tx.keeps_rule("a change moves its version on", moves_versions_on(before, after))
    proved require kept_versions

    // Only the tests that break a rule on purpose skip these proofs.
    if not tx.skips_proof {
      proved require if after.map_version == before.map_version { same_map(before, after) }
      proved require if before.is_sound() { after.is_sound() }
      proved require if before.is_sound() and stays_put { pinned_keep_contacts(before, after) }
      proved require if before.is_sound() and stays_put and not is_redraw {
        every name: Name {
          keeps_contact(before, after, name) and keeps_account(before, after, name)
        }
      }
    }
  }
}

fn keeps_history(before: State, after: State) -> Bool {
  after.redraws.all_old_rows(before.redraws, _ => false)
    and after.handovers.all_old_rows(before.handovers, _ => false)
}

// A holding's count goes up by one when a redraw moves it, and is otherwise left alone.
fn counts_redraws(before: State, after: State, kind: Kind) -> Bool {
  all_edited(before, after, kind, name => is_counted(before, after, kind, name))
    and after.counts(kind)
      .all_changes(before.counts(kind), (name, _, _) => is_counted(before, after, kind, name))
}

fn is_counted(before: State, after: State, kind: Kind, name: Name) -> Bool {
  is_redrawn = after.redraws.size() != before.redraws.size()
    and before.holder(kind, name) != after.holder(kind, name)
  after.times_redrawn(kind, name) - before.times_redrawn(kind, name)
    == if is_redrawn { 1 } else { 0 }
}

// Whether the rule is true of each holding of this kind that was added, edited or removed.
fn all_edited(before: State, after: State, kind: Kind, rule: fn(Name) -> Bool) -> Bool {
  match kind {
    :district => after.districts.all_changes(before.districts, (name, _, _) => rule(name))
    :account => after.accounts.all_changes(before.accounts, (name, _, _) => rule(name))
  }
}

fn moves_versions_on(before: State, after: State) -> Bool {
  after.map_version >= before.map_version
    and after.last_revision >= before.last_revision
    and after.drafts.all_changes(before.drafts, (_, _, now) => {
      draft = now else return true
      before.last_revision < draft.revision <= after.last_revision
    })
}

fn changes_map(before: State, after: State) -> Bool {
  claim if not result and is_one_change(before, after) { same_map(before, after) }

  not (same_districts(before, after)
    and same_accounts(before, after)
    and same_customers(before, after))
}

fn same_districts(before: State, after: State) -> Bool {
  after.districts.all_changes(before.districts, (_, _, _) => false)
}

fn same_accounts(before: State, after: State) -> Bool {
  after.accounts.all_changes(before.accounts, (_, _, _) => false)
}

fn same_customers(before: State, after: State) -> Bool {
  after.customers.all_changes(before.customers, (_, _, _) => false)
}

fn moves_no_pinned(before: State, after: State) -> Bool {
  for row in before.customers.all() {
    customer = row.value()
    if customer.is_pinned and before.contact(customer) != after.contact(customer) { return false }
  }

  true
}

fn nothing_changes_hands(before: State, after: State) -> Bool {
  claim if result and is_one_change(before, after) and before.is_sound() and after.is_sound() {
    every name: Name {
      keeps_contact(before, after, name) and keeps_account(before, after, name)
    }
  }

  same_owners = after.districts.all_changes(before.districts, (_, was, now) => match (was, now) {
    (some(first), some(second)) => first.rep == second.rep
    else => true
  })

  same_holders = after.accounts.all_changes(before.accounts, (_, was, now) => match (was, now) {
    (some(first), some(second)) => first.rep == second.rep
    else => true
  })

  same_contacts = after.customers.all_changes(before.customers, (_, was, now) => match (was, now) {
    (some(first), some(second)) => before.find_contact(first) == after.find_contact(second)
    else => true
  })

  // Making or removing a key account can change the contact of a customer who wasn't edited.
  same_owners
    and same_holders
    and same_contacts
    and (same_accounts(before, after) or find_handed_over(before, after) is none)
}

// The first customer who's there both before and after, and has another contact.
pub fn find_handed_over(before: State, after: State) -> Name? {
  claim if result is none {
    every name: Name { keeps_contact(before, after, name) }
  }

  for (name, was) in before.customers.all().to_list() {
    now = after.customers.get(name) else continue
    if before.find_contact(was) != after.find_contact(now) { return name }
  }

  none
}

// ## The map

pub fn State.contact(self, customer: CustomerRow) -> Name {
  @find_contact(customer) else panic("a customer's district is never removed")
}

fn State.find_contact(self, customer: CustomerRow) -> Name? {
  claim result == contact_of(@districts, @accounts, customer)

  if customer.chain is some(chain) and @accounts.get(chain) is some(account) { return account.rep }
  @districts.get(customer.district)?.rep
}

pub fn State.customer(self, name: Name) -> CustomerRow {
  @customers.get(name) else fail refusal(:missing, "there's no customer called {name}")
}

pub fn State.district(self, name: Name) -> DistrictRow {
  @districts.get(name) else fail refusal(:missing, "there's no district called {name}")
}

// The representative who has this district or key account.
fn State.holder(self, kind: Kind, name: Name) -> Name? {
  match kind {
    :district => @districts.get(name)?.rep
    :account => @accounts.get(name)?.rep
  }
}

fn State.counts(self, kind: Kind) -> edit RedrawCounts {
  match kind {
    :district => @redraw_counts
    :account => @account_redraw_counts
  }
}

pub fn State.times_redrawn(self, kind: Kind, name: Name) -> Int { @counts(kind).get(name) else 0 }

// Gives a holding to another representative, and counts that as a redraw of it.
pub fn State.redraw(edit self, kind: Kind, name: Name, rep: Name) {
  match kind {
    :district => {
      row = @districts.get(name) else panic("only a stored district is redrawn")
      @districts.put(name, DistrictRow { ..row, rep })
    }
    :account => {
      row = @accounts.get(name) else panic("only a stored account is redrawn")
      @accounts.put(name, AccountRow { ..row, rep })
    }
  }

  count = @times_redrawn(kind, name) + 1
  @counts(kind).put(name, count)
}

// The confirmed territories. This reads the whole map, so call it once for each command.
pub fn State.plan(self) -> Plan {
  claim @has_facts_of(result.atlas) and @has_owners_of(result)
  claim every id, district in result.atlas.districts { result.owners[id] == district.rep }
  claim every id, account in result.atlas.accounts { result.contacts[id] == account.rep }
  claim every district in result.atlas.districts {
    district.times_redrawn == @times_redrawn(:district, district.name)
  }

  claim every account in result.atlas.accounts {
    account.times_redrawn == @times_redrawn(:account, account.name)
  }

  Plan(
    Frozen.of(read_atlas(@districts, @accounts, @customers, @redraw_counts, @account_redraw_counts))
  )
}

// ## Drafts

// The table is private, so other modules reach it only through these five functions. `Session.run`
// proves that it gives each of them its own manager's name, so a new one needs a line there.

pub fn State.has_draft(self, key: DraftKey) -> Bool {
  claim result == (@drafts.row(key) is not none)

  @drafts.has(key)
}

// Each of the manager's drafts, by name, with its number of steps.
pub fn State.drafts_of(self, manager: Str) -> List<(Name, Size)> {
  claim every (name, steps) in result { @drafts.row((manager, name))?.steps.size == steps }

  @drafts.all().under(manager).keys().map(key => {
    steps = @drafts.read(key, draft => draft.steps.size) else panic("it has just been listed")
    (key.1, steps)
  })
}

pub fn State.draft(self, key: DraftKey) -> Draft {
  @drafts.get(key) else fail refusal(:missing, "the draft {key.1} has been confirmed or discarded")
}

pub fn State.save_draft(edit self, key: DraftKey, take steps: List<Step>) {
  @last_revision += 1
  @drafts.put(key, Draft { revision: @last_revision, steps })
}

pub fn State.remove_draft(edit self, key: DraftKey) { @drafts.remove(key) }

pub fn State.replay(self, key: DraftKey) -> Replay {
  claim succeeds == (@drafts.row(key) is not none)
  claim if succeeds and @drafts.row(key) is some(draft) {
    steps_lead_to(@plan(), draft.steps, result.plan)
  }

  draft = @draft(key)
  Replay(@plan(), draft.steps)
}

// The versions of the map and of a draft. While a stamp stays the same, so does the draft's plan.
pub data Stamp { map_version: Int, draft_revision: Int }

pub fn State.stamp(self, key: DraftKey) -> Stamp {
  Stamp { map_version: @map_version, draft_revision: @draft(key).revision }
}
