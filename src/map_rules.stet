// The spec's rules, in terms of the stored rows. `State.rules` proves that every change keeps them.
part of state

pub spec fn State.is_sound(self) -> Bool {
  territories_are_connected(@districts)
    and contacts_are_on_the_map(@districts, @accounts)
    and customers_have_contacts(@districts, @accounts, @customers)
}

pub proof fn new_state_is_sound() { claim State {}.is_sound() }

spec data Tour { stops: List<Name> }

// Any two districts of one representative are joined by a tour that stays in that territory.
spec fn territories_are_connected(table: Districts) -> Bool {
  every from: Name {
    every to: Name {
      if table.row(from) is some(row) and table.row(to)?.rep == row.rep {
        can_tour(table, from, to)
      }
    }
  }
}

spec fn can_tour(table: Districts, from: Name, to: Name) -> Bool {
  any tour: Tour { is_tour(table, tour.stops, from, to) }
}

spec fn is_tour(table: Districts, stops: [Name], from: Name, to: Name) -> Bool {
  stops.size > 0 and stops[0] == from and stops[stops.size - 1] == to and every i in 1..stops.size {
    table.row(stops[i - 1]) is some(row)
      and row.neighbors.has(stops[i])
      and table.row(stops[i])?.rep == row.rep
  }
}

// Each key account's contact has a district.
spec fn contacts_are_on_the_map(districts: Districts, accounts: Accounts) -> Bool {
  every name: Name {
    if accounts.row(name) is some(account) { has_district(districts, account.rep) }
  }
}

spec fn has_district(districts: Districts, rep: Name) -> Bool {
  any name: Name { districts.row(name)?.rep == rep }
}

// Each customer is in a district, and the customers of a chain all have the same representative.
spec fn customers_have_contacts(
  districts: Districts,
  accounts: Accounts,
  customers: Customers,
) -> Bool {
  every (_, a) in customers.entries() {
    districts.row(a.district) is not none and every (_, b) in customers.entries() {
      if a.chain is not none and a.chain == b.chain {
        contact_of(districts, accounts, a) == contact_of(districts, accounts, b)
      }
    }
  }
}

// A key account's customers have its contact, and any other has its district's representative.
spec fn contact_of(districts: Districts, accounts: Accounts, customer: CustomerRow) -> Name? {
  if customer.chain is some(chain) and accounts.row(chain) is some(account) { return account.rep }
  districts.row(customer.district)?.rep
}

// Whether this customer, if it's there both before and after, has the same representative.
spec fn keeps_contact(before: State, after: State, name: Name) -> Bool {
  was = before.customers.row(name) else return true
  now = after.customers.row(name) else return true
  contact_of(before.districts, before.accounts, was)
    == contact_of(after.districts, after.accounts, now)
}

// The same of a key account.
spec fn keeps_account(before: State, after: State, name: Name) -> Bool {
  was = before.accounts.row(name) else return true
  now = after.accounts.row(name) else return true
  was.rep == now.rep
}

pub spec fn pinned_keep_contacts(before: State, after: State) -> Bool {
  every name: Name {
    if before.customers.row(name)?.is_pinned == true { keeps_contact(before, after, name) }
  }
}

// Whether this customer, if it was pinned, is still there and still pinned.
pub spec fn stays_pinned(before: State, after: State, name: Name) -> Bool {
  if before.customers.row(name)?.is_pinned == true { after.customers.row(name)?.is_pinned == true }
}

// Each holding that has a new owner has been counted once more, and no other has.
pub spec fn counts_moves(before: State, after: State) -> Bool {
  every kind: Kind {
    every name: Name {
      spec is_moved = before.stored_rep(kind, name) != after.stored_rep(kind, name)
      after.stored_count(kind, name)
        == before.stored_count(kind, name) + if is_moved { 1 } else { 0 }
    }
  }
}

pub spec fn State.stored_rep(self, kind: Kind, name: Name) -> Name? {
  if kind is :district { @districts.row(name)?.rep } else { @accounts.row(name)?.rep }
}

spec fn State.stored_count(self, kind: Kind, name: Name) -> Int {
  (if kind is :district { @redraw_counts.row(name) } else { @account_redraw_counts.row(name) })
    else 0
}

spec fn same_map(before: State, after: State) -> Bool {
  every name: Name {
    after.districts.row(name) == before.districts.row(name)
      and after.accounts.row(name) == before.accounts.row(name)
      and after.customers.row(name) == before.customers.row(name)
  }
}

// ## Proofs

// `before` is the State as the change began, which is what `all_changes` compares with.
spec fn is_one_change(before: State, after: State) -> Bool {
  identical(before.districts.origin(), before.districts.contents())
    and identical(before.accounts.origin(), before.accounts.contents())
    and identical(before.customers.origin(), before.customers.contents())
    and is_same_change(before, after)
}

// The map's tables have only been edited, and not replaced.
pub spec fn is_same_change(before: State, after: State) -> Bool {
  after.districts.has_same_origin(before.districts)
    and after.accounts.has_same_origin(before.accounts)
    and after.customers.has_same_origin(before.customers)
    and after.redraw_counts.has_same_origin(before.redraw_counts)
    and after.account_redraw_counts.has_same_origin(before.account_redraw_counts)
}

// So checking a plan is enough to know that the rows which hold it are sound.
pub proof fn stores_sound_plan(state: State, plan: Plan) {
  require state.has_facts_of(plan.atlas), state.has_owners_of(plan), problems.is_sound(plan)
  claim state.is_sound()

  districts = plan.atlas.districts
  prove every from, a in districts {
    every to, b in districts {
      if plan.owners[from] == plan.owners[to] { can_tour(state.districts, a.name, b.name) }
    }
  } by {
    prove routes.is_connected(plan, plan.owners[from])
    tour_between(state, plan, from, to)
  }
}

// Wherever a key account's customer is, the plan gives it the account's stored contact.
pub proof fn accounts_have_one_contact(state: State, plan: Plan) {
  require state.has_facts_of(plan.atlas), state.has_owners_of(plan)
  claim every customer in plan.atlas.customers {
    if customer.chain is some(chain) and state.accounts.row(chain) is some(account) {
      plan.rep_name(plan.contact(customer)) == account.rep
    }
  }
}

proof fn tour_between(state: State, plan: Plan, from: Int, to: Int) {
  require state.has_facts_of(plan.atlas), state.has_owners_of(plan)
  require 0 <= from < plan.owners.size,
    0 <= to < plan.owners.size,
    routes.can_travel(plan, from, to)
  claim can_tour(state.districts, plan.atlas.districts[from].name, plan.atlas.districts[to].name)

  (first, last) = (plan.atlas.districts[from].name, plan.atlas.districts[to].name)
  prove every route: routes.Route {
    if routes.is_route(plan, route.stops, from, to) { can_tour(state.districts, first, last) }
  } by {
    tour_by(
      state.districts,
      route.stops.map(id => plan.atlas.districts.get(id)?.name else first),
      first,
      last,
    )
  }
}

proof fn tour_by(table: Districts, stops: [Name], from: Name, to: Name) {
  require is_tour(table, stops, from, to)
  claim can_tour(table, from, to)
}
