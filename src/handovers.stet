// Who hands what to whom, if a plan is confirmed.
import ./atlas { Customer, RepId }
import ./plan { Plan }
import ./reply
import ./values { Cents, Name, money }

// A customer as it was on the day of the redraw.
pub data Account { name: Name, district: Name, revenue: Cents, chain: Name? }

// All that one representative gives to another.
pub data Handover { from: Name, to: Name, districts: List<Name>, accounts: List<Account> }

pub fn Handover.revenue(self) -> Int { @accounts.sum(account => account.revenue) }

// A handover for each pair of representatives that a district passes between, in order of name.
pub fn of(plan: Plan) -> List<Handover> {
  var districts = Map<(RepId, RepId), List<Name>>()
  for id, district in plan.atlas.districts {
    if plan.owners[id] != district.rep {
      districts.get_or_insert((district.rep, plan.owners[id]), []).push(district.name)
    }
  }

  customers = customers_by_pair(plan)
  districts
    .map((pair, names) => Handover {
      from: plan.team[pair.0].name,
      to: plan.team[pair.1].name,
      districts: names,
      accounts: if customers.get(pair) is some(group) { accounts(plan, group) } else { [] },
    })
    .sorted_by(handover => (handover.from[..], handover.to[..]))
}

// Groups the customers who change representative, by their old one and their new one.
fn customers_by_pair(plan: Plan) -> Map<(RepId, RepId), List<Customer>> {
  // **Handovers.** Nobody who changes representative is left out.
  claim every customer in plan.atlas.customers {
    if pair_of(plan, customer).0 != pair_of(plan, customer).1 {
      result.has(pair_of(plan, customer))
    }
  }

  // Each list is for two different people, and has just the customers who pass between them.
  claim every pair, group in result {
    pair.0 != pair.1
      and group == plan.atlas.customers.filter(customer => pair_of(plan, customer) == pair)
  }

  var groups = Map<(RepId, RepId), List<Customer>>()
  for at, customer in plan.atlas.customers {
    invariant every from: RepId {
      every to: RepId {
        passing = plan.atlas.customers[..at].filter(done => pair_of(plan, done) == (from, to))
        if groups.get((from, to)) is some(group) {
          from != to and group == passing
        } else {
          from == to or passing.is_empty()
        }
      }
    }

    if plan.changes_contact(customer) {
      pair = (plan.confirmed_contact(customer), plan.contact(customer))
      groups.get_or_insert(pair, []).push(customer)
    }
  }

  groups
}

spec fn pair_of(plan: Plan, customer: Customer) -> (RepId, RepId) {
  (plan.atlas.districts[customer.district].rep, plan.owners[customer.district])
}

fn accounts(plan: Plan, customers: [Customer]) -> List<Account> {
  customers.map(customer => Account {
    name: customer.name,
    district: plan.atlas.districts[customer.district].name,
    revenue: customer.revenue,
    chain: customer.chain,
  })
}

// The lists, as they're shown to a manager.
pub fn describe(handovers: [Handover]) -> List<Text> {
  var lines = List<Text>()
  for handover in handovers {
    count = handover.accounts.size.with_noun("customer")
    lines.push("{handover.from} to {handover.to}: {count}, revenue {money(handover.revenue())}")
    lines.push("  districts: {handover.districts.join(" ")}")
    rows: List<List<Text>> = handover.accounts.map(account => [
      account.name,
      account.district,
      money(account.revenue),
      account.chain else "-",
    ])
    for line in reply.tabulate("customer district >revenue chain", rows) { lines.push("  {line}") }
  }

  lines
}
