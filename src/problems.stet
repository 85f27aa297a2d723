// The rules that a plan has to meet before it can be the confirmed map.
import ./atlas { AccountId, CustomerId, RepId }
import ./plan { Plan }
import ./reply { refusal }
import ./routes { Split }

const max_listed = 20

pub type Problem =
  | no_districts(rep: RepId)
  | leaver_has_districts(rep: RepId)
  | leaver_has_account(account: AccountId)
  | split_territory(rep: RepId, split: Split)
  | split_chain(chain: Text, first: CustomerId, other: CustomerId)
  | pinned_customer_moved(customer: CustomerId)

pub spec fn is_sound(plan: Plan) -> Bool {
  team_fits(plan)
    and contacts_stay(plan)
    and territories_are_connected(plan)
    and chains_have_one_contact(plan)
    and pins_are_kept(plan)
}

// Everyone who stays has a district, and nobody who leaves does.
spec fn team_fits(plan: Plan) -> Bool {
  every rep, member in plan.team { plan.owners.has(rep) != member.is_leaving }
}

spec fn contacts_stay(plan: Plan) -> Bool {
  every contact in plan.contacts { not plan.team[contact].is_leaving }
}

spec fn territories_are_connected(plan: Plan) -> Bool {
  every rep in 0..plan.team.size { routes.is_connected(plan, rep) }
}

spec fn chains_have_one_contact(plan: Plan) -> Bool {
  every a in plan.atlas.customers {
    every b in plan.atlas.customers {
      if a.chain is not none and a.chain == b.chain { plan.rep_after(a) == plan.rep_after(b) }
    }
  }
}

spec fn pins_are_kept(plan: Plan) -> Bool {
  every customer in plan.atlas.customers {
    if customer.is_pinned { plan.rep_after(customer) == plan.rep_before(customer) }
  }
}

pub fn find(plan: Plan) -> List<Problem> {
  claim result.is_empty() == is_sound(plan)

  team_problems(plan)
    + leavers_accounts(plan)
    + split_territories(plan)
    + split_chains(plan)
    + moved_pins(plan)
}

fn team_problems(plan: Plan) -> List<Problem> {
  claim result.is_empty() == team_fits(plan)

  var found = List<Problem>()
  for rep, member in plan.team {
    has_districts = plan.owners.has(rep)
    if member.is_leaving and has_districts { found.push(:leaver_has_districts(rep)) }
    if not member.is_leaving and not has_districts { found.push(:no_districts(rep)) }
  }

  found
}

fn leavers_accounts(plan: Plan) -> List<Problem> {
  claim result.is_empty() == contacts_stay(plan)

  var found = List<Problem>()
  for id, contact in plan.contacts {
    if plan.team[contact].is_leaving { found.push(:leaver_has_account(id)) }
  }

  found
}

fn split_territories(plan: Plan) -> List<Problem> {
  claim result.is_empty() == territories_are_connected(plan)

  var found = List<Problem>()
  for rep in 0..plan.team.size {
    if routes.find_split(plan, rep) is some(split) { found.push(:split_territory(rep, split)) }
  }

  found
}

// Compares each customer of a chain with the chain's first.
fn split_chains(plan: Plan) -> List<Problem> {
  claim result.is_empty() == chains_have_one_contact(plan)

  customers = plan.atlas.customers
  var found = List<Problem>(), firsts = Map<Text, CustomerId>()
  for id, customer in customers {
    invariant every chain, first in firsts { first < id and customers[first].chain == chain }
    invariant if found.is_empty() {
      every done in 0..id {
        if customers[done].chain is some(chain) {
          firsts.get(chain) is some(first)
            and plan.rep_after(customers[first]) == plan.rep_after(customers[done])
        }
      }
    } else {
      not chains_have_one_contact(plan)
    }

    chain = customer.chain else continue
    first = firsts.get_or_insert(chain, id)
    if plan.contact(customers[first]) != plan.contact(customer) {
      found.push(:split_chain(chain, first, id))
    }
  }

  found
}

fn moved_pins(plan: Plan) -> List<Problem> {
  claim result.is_empty() == pins_are_kept(plan)

  var found = List<Problem>()
  for id, customer in plan.atlas.customers {
    if customer.is_pinned and plan.changes_contact(customer) {
      found.push(:pinned_customer_moved(id))
    }
  }

  found
}

// Fails with the plan's problems, if it has any. `outcome` tells the manager what that means.
pub fn require_none(plan: Plan, outcome: Str) {
  claim succeeds == is_sound(plan)

  refuse(plan, find(plan), outcome)
}

pub fn refuse(plan: Plan, found: [Problem], outcome: Str) {
  if not found.is_empty() {
    fail refusal(:broken, "{found.size.with_noun("problem")}, so {outcome}", describe(plan, found))
  }
}

pub fn describe(plan: Plan, found: [Problem]) -> List<Text> {
  var lines = found.first_items(max_listed).map(problem => "problem: {explain(plan, problem)}")
  if found.size > max_listed { lines.push("and {found.size - max_listed} more") }
  lines
}

fn explain(plan: Plan, problem: Problem) -> Text {
  match problem {
    :no_districts(rep) => "{plan.rep_name(rep)} has no districts, and needs one or has to retire"
    :leaver_has_districts(rep) => "{plan.rep_name(rep)} is leaving, but still has districts"
    :leaver_has_account(id) => {
      rep = plan.rep_name(plan.contacts[id])
      "{rep} is leaving, but still has the account {plan.atlas.accounts[id].name}"
    }
    :split_territory(rep, split) => {
      (from, to) = (plan.district_name(split.from), plan.district_name(split.to))
      "{plan.rep_name(rep)}'s territory is split, with no way from {from} to {to}"
    }
    :split_chain(chain, first, other) => {
      (a, b) = (plan.atlas.customers[first], plan.atlas.customers[other])
      (a_rep, b_rep) = (plan.rep_name(plan.contact(a)), plan.rep_name(plan.contact(b)))
      "the chain {chain} has two contacts, {a_rep} for {a.name} and {b_rep} for {b.name}"
    }
    :pinned_customer_moved(id) => {
      customer = plan.atlas.customers[id]
      rep = plan.rep_name(plan.confirmed_contact(customer))
      "{customer.name} in {plan.district_name(customer.district)} is pinned to {rep}"
    }
  }
}
