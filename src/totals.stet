// What each territory adds up to, and how far a plan is from balance.
import ./plan { Plan }

pub spec fn workload_of(plan: Plan, rep: Int) -> Int {
  range_list(0, plan.owners.size)
      .sum(id => if plan.owners[id] == rep { plan.atlas.districts[id].workload } else { 0 })
    + range_list(0, plan.contacts.size)
      .sum(id => if plan.contacts[id] == rep { plan.atlas.accounts[id].workload } else { 0 })
}

pub spec fn revenue_of(plan: Plan, rep: Int) -> Int {
  plan.atlas.customers.sum(customer => if plan.rep_after(customer) == rep {
    customer.revenue
  } else {
    0
  })
}

// The measure of balance: the sum of the squared gaps between each territory's workload and the
// fair share. Squaring makes one large gap count for more than several small ones.
pub spec fn imbalance_of(plan: Plan) -> Int {
  range_list(0, plan.team.size).sum(rep => squared_gap(plan, rep))
}

spec fn squared_gap(plan: Plan, rep: Int) -> Int {
  if not 0 <= rep < plan.team.size or plan.team[rep].is_leaving { return 0 }
  gap = gap_of(plan, rep)
  gap * gap
}

pub spec fn gap_of(plan: Plan, rep: Int) -> Int { workload_of(plan, rep) - fair_share_of(plan) }

spec fn fair_share_of(plan: Plan) -> Int {
  staying = plan.team.count(member => not member.is_leaving)
  if staying == 0 {
    0
  } else {
    (
      plan.atlas.districts.sum(district => district.workload)
        + plan.atlas.accounts.sum(account => account.workload)
    ) / staying
  }
}

pub spec fn changing_in(plan: Plan) -> Int {
  plan.atlas.customers.count(customer => plan.rep_after(customer) != plan.rep_before(customer))
}

// The workload of each member of the team: their districts', and their key accounts'.
pub fn workloads(plan: Plan) -> List<Int> {
  claim result.size == plan.team.size
  claim every rep, workload in result { workload == workload_of(plan, rep) }

  var totals = List.filled(plan.team.size, 0)
  for id, owner in plan.owners { totals[owner] += plan.atlas.districts[id].workload }
  for id, contact in plan.contacts { totals[contact] += plan.atlas.accounts[id].workload }

  totals
}

// The revenue of each member of the team, in cents.
pub fn revenues(plan: Plan) -> List<Int> {
  claim result.size == plan.team.size
  claim every rep, revenue in result { revenue == revenue_of(plan, rep) }

  // **Revenue.** However the map is divided, the territories add up to the same total.
  claim result.sum() == plan.atlas.customers.sum(customer => customer.revenue)

  var totals = List.filled(plan.team.size, 0)
  for customer in plan.atlas.customers { totals[plan.contact(customer)] += customer.revenue }

  totals
}

// The average workload of a territory, rounded down.
pub fn fair_share(plan: Plan) -> Int {
  claim result == fair_share_of(plan)

  if plan.headcount() == 0 { return 0 }
  in_districts = plan.atlas.districts.sum(district => district.workload)
  (in_districts + plan.atlas.accounts.sum(account => account.workload)) / plan.headcount()
}

// How far each member of the team is above the fair share.
pub fn gaps(plan: Plan) -> List<Int> {
  claim result.size == plan.team.size
  claim every rep, gap in result { gap == gap_of(plan, rep) }

  fair = fair_share(plan)
  workloads(plan).map(workload => workload - fair)
}

pub fn imbalance(plan: Plan) -> Int {
  claim result == imbalance_of(plan)

  fair = fair_share(plan)
  var total = 0
  for rep, workload in workloads(plan) {
    if not plan.team[rep].is_leaving { total += (workload - fair) * (workload - fair) }
  }

  total
}

// What balance costs: the number of customers who would get another representative.
pub fn customers_changing(plan: Plan) -> Int {
  claim result == changing_in(plan)

  plan.atlas.customers.count(customer => plan.changes_contact(customer))
}
