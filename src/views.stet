// The commands that show a plan, which is the confirmed map or else the manager's open draft.
import ./atlas { Customer, DistrictId, RepId }
import ./plan { Plan }
import ./protocol { View }
import ./reply { Reply, ok, refusal }
import ./totals
import ./values { Name, money, signed }

pub fn show(plan: Plan, view: View) -> Reply {
  match view {
    :territories => territories(plan)
    :accounts => ok(plan.contacts.size.with_noun("account"), account_table(plan, _ => true))
    :territory(name) => territory(plan, name)
    :district(name) => district(plan, name)
    :customer(name) => customers(plan, "customer", name, customer => customer.name == name)
    :chain(name) => customers(plan, "chain", name, customer => customer.chain == name)
  }
}

fn territories(plan: Plan) -> Reply {
  (workloads, revenues) = (totals.workloads(plan), totals.revenues(plan))
  fair = totals.fair_share(plan)
  var rows = List<List<Text>>()
  for rep, member in plan.team {
    if member.is_leaving { continue }
    rows.push([
      member.name,
      "{plan.owners.count(owner => owner == rep)}",
      money(revenues[rep]),
      "{workloads[rep]}",
      signed(workloads[rep] - fair),
    ])
  }

  count = rows.size.with_noun("territory", "territories")
  ok(
    "{count}, fair share {fair}, imbalance {totals.imbalance(plan)}",
    reply.tabulate("territory >districts >revenue >workload >gap", rows),
  )
}

fn territory(plan: Plan, name: Name) -> Reply {
  rep = plan.find_rep(name)
  by_district = plan.atlas.customers_by_district()
  var rows = List<List<Text>>()
  for id, district in plan.atlas.districts {
    if plan.owners[id] != rep { continue }
    rows.push([
      district.name,
      "{district.workload}",
      "{by_district[id].size}",
      money(by_district[id].sum(customer => plan.atlas.customers[customer].revenue)),
      neighbors(plan, id),
    ])
  }

  ok(
    "{name} has {rows.size.with_noun("district")}",
    reply.tabulate("district >workload >customers >revenue neighbors", rows)
      + account_table(plan, contact => contact == rep),
  )
}

fn account_table(plan: Plan, is_wanted: fn(RepId) -> Bool) -> List<Text> {
  by_account = plan.atlas.customers_by_account()
  var rows = List<List<Text>>()
  for id, account in plan.atlas.accounts {
    if not is_wanted(plan.contacts[id]) { continue }
    rows.push([
      account.name,
      plan.rep_name(plan.contacts[id]),
      "{account.workload}",
      "{by_account[id].size}",
      money(by_account[id].sum(customer => plan.atlas.customers[customer].revenue)),
    ])
  }

  reply.tabulate("account contact >workload >customers >revenue", rows)
}

// A neighbor in another territory is shown with its representative, as in "docks(bo)".
fn neighbors(plan: Plan, id: DistrictId) -> Text {
  plan.atlas.districts[id].neighbors
    .map(neighbor => {
      (name, owner) = (plan.district_name(neighbor), plan.owners[neighbor])
      if owner == plan.owners[id] { "{name}" } else { "{name}({plan.rep_name(owner)})" }
    })
    .join(" ")
}

fn district(plan: Plan, name: Name) -> Reply {
  id = plan.find_district(name)
  found = plan.atlas.customers.filter(customer => customer.district == id)
  owner = plan.rep_name(plan.owners[id])
  ok(
    "{name} belongs to {owner}, and has workload {plan.atlas.districts[id].workload}",
    ["neighbors: {neighbors(plan, id)}".trim_end()] + customer_table(plan, found),
  )
}

fn customers(plan: Plan, kind: Str, name: Name, is_wanted: fn(Customer) -> Bool) -> Reply {
  found = plan.atlas.customers.filter(is_wanted)
  if found.is_empty() { fail refusal(:missing, "there's no {kind} called {name}") }
  revenue = money(found.sum(customer => customer.revenue))
  ok("{found.size.with_noun("customer")}, revenue {revenue}", customer_table(plan, found))
}

fn customer_table(plan: Plan, found: [Customer]) -> List<Text> {
  reply.tabulate("customer district contact >revenue chain pinned", found.map(customer => [
    customer.name,
    plan.district_name(customer.district),
    plan.rep_name(plan.contact(customer)),
    money(customer.revenue),
    customer.chain else values.no_chain,
    if customer.is_pinned { "yes" } else { "no" },
  ]))
}
