// Who hands what to whom, if a plan is confirmed.
import server/store
import ./atlas { Customer, RepId }
import ./plan { Plan }
import ./reply
import ./values { Cents, Name, money }

// A customer as it was on the day of the redraw.
pub data ListedCustomer { name: Name, district: Name, revenue: Cents, chain: Name? }

// All that one representative gives to another.
pub data Handover {
  from: Name,
  to: Name,
  districts: List<Name>,
  key_accounts: List<Name> = [],
  customers: List<ListedCustomer>,
}

// Before there were key accounts, a list's customers were called its accounts. Saved lists still
// have that label, which has nothing to do with `key_accounts`.
pub Handover is store.Row { customers as "accounts" }

pub fn Handover.revenue(self) -> Int { @customers.sum(each => each.revenue) }

// **Handovers.** Each district or key account that changes hands is on exactly one list, and so is
// each customer who changes representative. Nothing else is on any.
pub spec fn are_lists_of(plan: Plan, lists: [Handover]) -> Bool {
  lists.all_distinct(list => (list.from, list.to))
    and every list in lists { is_list_of(plan, list) }
    and every id, district in plan.atlas.districts {
      plan.owners[id] == district.rep or any list in lists { passes(plan, id, list) }
    }
    and every id, account in plan.atlas.accounts {
      plan.contacts[id] == account.rep or any list in lists { passes_account(plan, id, list) }
    }
    and every customer in plan.atlas.customers {
      not changes_hands(plan, customer) or any list in lists { is_passed(plan, customer, list) }
    }
}

pub spec fn is_list_of(plan: Plan, list: Handover) -> Bool {
  list.from != list.to
    and not (list.districts.is_empty() and list.key_accounts.is_empty())
    and every name in list.districts {
      any id, district in plan.atlas.districts { district.name == name and passes(plan, id, list) }
    }
    and every id, district in plan.atlas.districts {
      if passes(plan, id, list) { list.districts.has(district.name) }
    }
    and every name in list.key_accounts {
      any id, account in plan.atlas.accounts {
        account.name == name and passes_account(plan, id, list)
      }
    }
    and every id, account in plan.atlas.accounts {
      if passes_account(plan, id, list) { list.key_accounts.has(account.name) }
    }
    and are_listed_as(
      plan,
      plan.atlas.customers.filter(customer => is_passed(plan, customer, list)),
      list.customers,
    )
}

// Whether the plan passes this district between the list's two representatives.
pub spec fn passes(plan: Plan, id: Int, list: Handover) -> Bool {
  plan.atlas.districts.get(id) is some(district)
    and plan.team[district.rep].name == list.from
    and plan.team[plan.owners[id]].name == list.to
}

// The same of a key account.
spec fn passes_account(plan: Plan, id: Int, list: Handover) -> Bool {
  plan.atlas.accounts.get(id) is some(account)
    and plan.team[account.rep].name == list.from
    and plan.team[plan.contacts[id]].name == list.to
}

// The same of a customer.
spec fn is_passed(plan: Plan, customer: Customer, list: Handover) -> Bool {
  plan.team.get(plan.rep_before(customer))?.name == list.from
    and plan.team.get(plan.rep_after(customer))?.name == list.to
}

spec fn are_listed_as(plan: Plan, customers: [Customer], rows: [ListedCustomer]) -> Bool {
  rows.size == customers.size and every at, customer in customers {
    rows[at].name == customer.name
      and plan.atlas.districts.get(customer.district)?.name == rows[at].district
      and rows[at].revenue == customer.revenue
      and rows[at].chain == customer.chain
  }
}

// A handover for each pair of representatives that a district or a key account passes between, in
// order of name.
pub fn of(plan: Plan) -> List<Handover> {
  claim are_lists_of(plan, result)

  confirmed = plan.confirmed()
  districts = ids_by_pair(confirmed.owners, plan.owners)
  accounts = ids_by_pair(confirmed.contacts, plan.contacts)
  customers = customers_by_pair(plan)
  pairs = districts.keys() + accounts.keys().filter(pair => not districts.has(pair))
  prove every b in 0..pairs.size {
    every a in 0..b { pairs[a] != pairs[b] }
  }

  prove every pair, _ in accounts { pairs.has(pair) }
  var lists = List<Handover>()
  for at, pair in pairs {
    invariant lists.size == at
    invariant every i, list in lists {
      spec (from, to) = pairs[i]
      is_list_of(plan, list) and list.from == plan.team[from].name and list.to == plan.team[to].name
    }

    group = if customers.get(pair) is some(found) { found[..] } else { [] }
    list = Handover {
      from: plan.team[pair.0].name,
      to: plan.team[pair.1].name,
      districts: (districts.get(pair) else []).map(id => plan.atlas.districts[id].name),
      key_accounts: (accounts.get(pair) else []).map(id => plan.atlas.accounts[id].name),
      customers: listed(plan, group),
    }

    prove every id, district in plan.atlas.districts {
      passes(plan, id, list) == ((district.rep, plan.owners[id]) == pair)
    }

    proof filter_same(
      plan.atlas.customers,
      customer => is_passed(plan, customer, list),
      customer => pair_of(plan, customer) == pair,
    )
    prove identical(group, plan.atlas.customers.filter(customer => pair_of(plan, customer) == pair))
    prove is_list_of(plan, list)
    lists.push(list)
  }

  prove are_lists_of(plan, lists)
  lists.sort_by(list => (list.from[..], list.to[..]))
  lists
}

// Groups the districts, or the key accounts, that change hands, by their old owner and their new
// one.
fn ids_by_pair(before: [RepId], after: [RepId]) -> Map<(RepId, RepId), List<Size>> {
  require before.size == after.size
  claim groups_ids(before, after, before.size, result)

  var groups = Map<(RepId, RepId), List<Size>>()
  for id, from in before {
    invariant groups_ids(before, after, id, groups)

    if from != after[id] { groups.get_or_insert((from, after[id]), []).push(id) }
  }

  groups
}

spec fn groups_ids(
  before: [RepId],
  after: [RepId],
  count: Int,
  groups: Map<(RepId, RepId), List<Size>>,
) -> Bool {
  before.size == after.size
    and every id, from in before {
      if id < count and from != after[id] {
        groups.get((from, after[id])) is some(ids) and ids.has(id)
      }
    }
    and every pair, ids in groups {
      pair.0 != pair.1
        and not ids.is_empty()
        and every id in ids { id < before.size and (before[id], after[id]) == pair }
    }
}

// Groups the customers who change representative, by their old one and their new one.
fn customers_by_pair(plan: Plan) -> Map<(RepId, RepId), List<Customer>> {
  // Nobody who changes representative is left out.
  claim every customer in plan.atlas.customers {
    if pair_of(plan, customer).0 != pair_of(plan, customer).1 {
      result.has(pair_of(plan, customer))
    }
  }

  // Each list is for two different people, and has just the customers who pass between them.
  claim every pair, group in result {
    pair.0 != pair.1
      and group == plan.atlas.customers.filter(customer => pair_of(plan, customer) == pair)
  }

  var groups = Map<(RepId, RepId), List<Customer>>()
  for at, customer in plan.atlas.customers {
    invariant every from: RepId {
      every to: RepId {
        passing = plan.atlas.customers[..at].filter(done => pair_of(plan, done) == (from, to))
        if groups.get((from, to)) is some(group) {
          from != to and group == passing
        } else {
          from == to or passing.is_empty()
        }
      }
    }

    if plan.changes_contact(customer) {
      pair = (plan.confirmed_contact(customer), plan.contact(customer))
      groups.get_or_insert(pair, []).push(customer)
    }
  }

  groups
}

spec fn pair_of(plan: Plan, customer: Customer) -> (RepId, RepId) {
  if customer.account is some(id) { return (plan.atlas.accounts[id].rep, plan.contacts[id]) }
  (plan.atlas.districts[customer.district].rep, plan.owners[customer.district])
}

fn listed(plan: Plan, customers: [Customer]) -> List<ListedCustomer> {
  claim are_listed_as(plan, customers, result)

  customers.map(customer => ListedCustomer {
    name: customer.name,
    district: plan.atlas.districts[customer.district].name,
    revenue: customer.revenue,
    chain: customer.chain,
  })
}

pub spec fn revenue_changing_in(plan: Plan) -> Int {
  plan.atlas.customers.sum(customer => if changes_hands(plan, customer) {
    customer.revenue
  } else {
    0
  })
}

spec fn changes_hands(plan: Plan, customer: Customer) -> Bool {
  plan.rep_before(customer) != plan.rep_after(customer)
}

// The revenue that changes hands, in cents.
pub fn total_revenue(plan: Plan, lists: [Handover]) -> Int {
  proved require are_lists_of(plan, lists)
  claim result == revenue_changing_in(plan)

  proof lists_add_up(plan, lists)
  lists.sum(list => list.revenue())
}

// The lists, as they're shown to a manager.
pub fn describe(handovers: [Handover]) -> List<Text> {
  var lines = List<Text>()
  for handover in handovers {
    count = handover.customers.size.with_noun("customer")
    lines.push("{handover.from} to {handover.to}: {count}, revenue {money(handover.revenue())}")
    for (label, names) in [
      ("districts", handover.districts[..]),
      ("accounts", handover.key_accounts[..]),
    ] {
      if not names.is_empty() { lines.push("  {label}: {names.join(" ")}") }
    }

    rows: List<List<Text>> = handover.customers.map(customer => [
      customer.name,
      customer.district,
      money(customer.revenue),
      customer.chain else values.no_chain,
    ])
    for line in reply.tabulate("customer district >revenue chain", rows) { lines.push("  {line}") }
  }

  lines
}

// ## Proofs

// A customer who changes representative passes between the two people of exactly one list, and is
// on that list. Whoever is on a list is such a customer.
pub proof fn customers_are_listed_once(plan: Plan, lists: [Handover]) {
  require are_lists_of(plan, lists)
  claim every customer in plan.atlas.customers {
    if changes_hands(plan, customer) {
      any at, list in lists {
        list.customers.any(row => row.name == customer.name)
          and every other, each in lists { is_passed(plan, customer, each) == (other == at) }
      }
    }
  }

  claim every list in lists {
    every row in list.customers {
      any customer in plan.atlas.customers {
        customer.name == row.name
          and changes_hands(plan, customer)
          and is_passed(plan, customer, list)
      }
    }
  }
}

// No revenue is lost from the lists, or counted twice.
proof fn lists_add_up(plan: Plan, lists: [Handover]) {
  require are_lists_of(plan, lists)
  claim lists.sum(list => list.customers.sum(each => each.revenue)) == revenue_changing_in(plan)

  customers = plan.atlas.customers
  prove every list in lists {
    list.customers.sum(each => each.revenue)
      == customers.sum(customer => share(plan, list, customer))
  } by {
    list_adds_up(plan, list)
  }

  sum_by_rows_or_columns(
    lists,
    customers,
    (list, customer) => share(plan, list, customer),
    list => list.customers.sum(each => each.revenue),
    customer => if changes_hands(plan, customer) { customer.revenue } else { 0 },
  )
}

spec fn share(plan: Plan, list: Handover, customer: Customer) -> Int {
  if is_passed(plan, customer, list) { customer.revenue } else { 0 }
}

proof fn list_adds_up(plan: Plan, list: Handover) {
  require is_list_of(plan, list)
  claim list.customers.sum(each => each.revenue)
    == plan.atlas.customers.sum(customer => share(plan, list, customer))

  group = plan.atlas.customers.filter(customer => is_passed(plan, customer, list))
  prove every n in 0..=group.size {
    list.customers[..n].sum(each => each.revenue) == group[..n].sum(customer => customer.revenue)
  }
}
