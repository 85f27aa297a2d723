// The confirmed map at one moment, with its names turned into positions in lists.
import graph { UnionFind }
import ./values { Cents, Name, Workload }

pub type DistrictId = Size  // a position in Atlas.districts
pub type CustomerId = Size  // a position in Atlas.customers
pub type AccountId = Size   // a position in Atlas.accounts
pub type RepId = Size       // a position in Atlas.reps, or in a Plan's team

pub data District {
  name: Name,
  rep: RepId,
  workload: Workload,
  neighbors: List<DistrictId>,
  times_redrawn: Int,  // how many redraws have moved it
}

// A key account: a chain whose contact, `rep`, looks after all of its customers wherever they are.
pub data Account { name: Name, rep: RepId, workload: Workload, times_redrawn: Int }

// Districts and key accounts are both holdings: one representative has each, and a draft can give
// it to another. A holding is known by its kind, and its position in the atlas's list of that kind.
pub type Kind = district | account

// What the two kinds have in common.
pub data Holding { name: read Name, rep: RepId, times_redrawn: Int }

pub data Customer {
  name: Name,
  district: DistrictId,
  revenue: Cents,
  chain: Name?,
  account: AccountId?,  // if its chain is a key account
  is_pinned: Bool,
}

// Each list is in order of name.
pub data Atlas {
  reps: List<Name>,
  districts: List<District>,
  accounts: List<Account>,
  customers: List<Customer>,
}
  where districts.size <= values.max_districts,
    accounts.size <= values.max_accounts,
    customers.size <= values.max_customers,
    every id in 1..reps.size { reps[id - 1] < reps[id] },
    every id in 1..districts.size { districts[id - 1].name < districts[id].name },
    every id in 1..accounts.size { accounts[id - 1].name < accounts[id].name },
    every customer in customers { customer.district < districts.size },
    every customer in customers {
      if customer.account is some(id) { id < accounts.size }
    },
    every district in districts { district.rep < reps.size },
    every account in accounts { account.rep < reps.size },
    every id, district in districts {
      every neighbor in district.neighbors {
        neighbor < districts.size and districts[neighbor].neighbors.has(id)
      }
    }

pub fn Atlas.district_id(self, name: Str) -> DistrictId? {
  claim if result is some(id) { id < @districts.size }
  claim every id, district in @districts { (result == id) == (district.name == name) }

  id = @districts.partition_point(district => district.name < name)
  if id < @districts.size and @districts[id].name == name { id } else { none }
}

pub fn Atlas.account_id(self, name: Str) -> AccountId? {
  claim if result is some(id) { id < @accounts.size }
  claim every id, account in @accounts { (result == id) == (account.name == name) }

  id = @accounts.partition_point(account => account.name < name)
  if id < @accounts.size and @accounts[id].name == name { id } else { none }
}

pub fn Atlas.holding_id(self, kind: Kind, name: Str) -> Size? {
  match kind {
    :district => @district_id(name)
    :account => @account_id(name)
  }
}

pub fn Atlas.holding(self, kind: Kind, id: Size) -> Holding {
  match kind {
    :district => {
      District { name, rep, times_redrawn, .. } = @districts[id]
      Holding { name, rep, times_redrawn }
    }
    :account => {
      Account { name, rep, times_redrawn, .. } = @accounts[id]
      Holding { name, rep, times_redrawn }
    }
  }
}

// The customers who go with each district, which a key account's don't.
pub fn Atlas.customers_by_district(self) -> List<List<CustomerId>> {
  var lists = List.filled(@districts.size, List<CustomerId>())
  for id, customer in @customers {
    if customer.account is none { lists[customer.district].push(id) }
  }

  lists
}

pub fn Atlas.customers_by_account(self) -> List<List<CustomerId>> {
  var lists = List.filled(@accounts.size, List<CustomerId>())
  for id, customer in @customers {
    if customer.account is some(account) { lists[account].push(id) }
  }

  lists
}

// A block is a set of districts that ordinary chains tie together, which have to share a
// territory. Returns each district's block, which is known by one of its districts.
pub fn Atlas.blocks(self) -> List<DistrictId> {
  var ties = UnionFind.new(), first_districts = Map<Text, DistrictId>()
  for customer in @customers {
    if customer.account is not none { continue }
    chain = customer.chain else continue
    _ = ties.union(first_districts.get_or_insert(chain, customer.district), customer.district)
  }

  List.filled_by(@districts.size, district => ties.find(district))
}

// So no two have the same name.
pub proof fn names_are_in_order(atlas: Atlas) {
  claim every b in 0..atlas.reps.size {
    every a in 0..b { atlas.reps[a] < atlas.reps[b] }
  }

  claim every b in 0..atlas.districts.size {
    every a in 0..b { atlas.districts[a].name < atlas.districts[b].name }
  }

  claim every b in 0..atlas.accounts.size {
    every a in 0..b { atlas.accounts[a].name < atlas.accounts[b].name }
  }
}
