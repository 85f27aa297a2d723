// Shares a leaving representative's districts among the territories around them, and finds a new
// contact for each of their key accounts.
import graph { Graph, UnionFind }
import ./atlas { DistrictId, RepId }
import ./plan { Plan }
import ./totals

// Returns each district's new owner. The neighbors grow inward from their borders, and the one
// with the least work always goes next. A district that none of them can reach stays as it is.
pub fn share_out(plan: Plan, leaver: RepId) -> List<RepId> {
  lots = lots_of(plan, leaver)
  members = List.filled_by(lots.size, id => id).group_by(id => lots[id])
  var owners = copy plan.owners, workloads = totals.workloads(plan)

  // For each neighbor, the districts that it has come to border, oldest first.
  var frontiers = Map<RepId, Deque<DistrictId>>()
  for id, district in plan.atlas.districts {
    if owners[id] != leaver { continue }
    for neighbor in district.neighbors {
      heir = owners[neighbor]
      if heir != leaver and not plan.team[heir].is_leaving {
        frontiers.get_or_insert(heir, Deque()).push_back(id)
      }
    }
  }

  while frontiers.keys().min_by(heir => (workloads[heir], heir)) is some(heir) {
    next = pop_unshared(edit frontiers[heir], owners, leaver) else {
      _ = frontiers.swap_remove(heir)
      continue
    }

    for id in members[lots[next]] {
      owners[id] = heir
      workloads[heir] += plan.atlas.districts[id].workload
      for neighbor in plan.atlas.districts[id].neighbors { frontiers[heir].push_back(neighbor) }
    }
  }

  owners
}

fn pop_unshared(edit frontier: Deque<DistrictId>, owners: [RepId], leaver: RepId) -> DistrictId? {
  while frontier.pop_front() is some(id) {
    if owners[id] == leaver { return id }
  }

  none
}

// Returns each district's lot. A lot is handed over whole: it has the districts that chains tie
// together, and short ways between them, so that whoever gets it stays connected.
fn lots_of(plan: Plan, leaver: RepId) -> List<DistrictId> {
  inside = Graph.of(plan.atlas.districts, (edges, district) => {
    for neighbor in district.neighbors {
      if plan.owners[neighbor] == leaver { edges.add(neighbor) }
    }
  })

  var lots = UnionFind.new(), firsts = Map<DistrictId, DistrictId>()
  for id, block in plan.atlas.blocks() {
    if plan.owners[id] != leaver { continue }
    first = firsts.get_or_insert(block, id)
    lot = lots.find(first)
    if lots.find(id) == lot { continue }

    // Any district of the lot will do, and the nearest keeps both the search and the lot small.
    // There's no way if the draft has split the leaver's territory. The chain still stays whole.
    way = inside.shortest_path(id, other => lots.find(other) == lot) else [first]
    for stop in way { _ = lots.union(id, stop) }
  }

  List.filled_by(plan.owners.size, id => lots.find(id))
}

// Returns each key account's new contact, given each district's new owner. One of the leaver's goes
// to whoever stays and has most of its revenue, or the first by name in a tie. If nobody stays, it
// stays as it is.
pub fn share_accounts(plan: Plan, leaver: RepId, owners: [RepId]) -> List<RepId> {
  stays = List.filled_by(plan.team.size, rep => rep != leaver and not plan.team[rep].is_leaving)
  first = List
      .filled_by(stays.size, rep => rep)
      .filter(rep => stays[rep])
      .min_by(rep => plan.rep_name(rep))
    else return plan.contacts

  by_account = plan.atlas.customers_by_account()
  List.filled_by(plan.contacts.size, account => {
    if plan.contacts[account] != leaver { return plan.contacts[account] }

    // Of those who have none of the revenue, only the first by name can get the account.
    var revenues = Map<RepId, Int>()
    revenues[first] = 0
    for id in by_account[account] {
      customer = plan.atlas.customers[id]
      owner = owners[customer.district]
      if stays[owner] { revenues.get_or_insert(owner, 0) += customer.revenue }
    }

    revenues.keys().min_by(rep => (-revenues[rep], plan.rep_name(rep)))
      else panic("it has the first")
  })
}
