// Reads the stored map into an Atlas, and says what it means for the two to agree.
part of state

// The atlas has each stored district, key account and customer, and no others, with the same facts.
pub spec fn State.has_facts_of(self, atlas: Atlas) -> Bool {
  lists_districts(@districts, atlas)
    and lists_accounts(@accounts, atlas.accounts)
    and lists_customers(@customers, atlas)
    and links_accounts(atlas)
}

// Each district and key account is stored under the representative that the plan gives it to.
pub spec fn State.has_owners_of(self, plan: Plan) -> Bool {
  every id, district in plan.atlas.districts {
    @districts.row(district.name) is some(row) and row.rep == plan.team[plan.owners[id]].name
  }
    and every id, account in plan.atlas.accounts {
      @accounts.row(account.name) is some(row) and row.rep == plan.team[plan.contacts[id]].name
    }
}

spec fn lists_districts(table: Districts, atlas: Atlas) -> Bool {
  every name: Name {
    table.row(name) is none or any district in atlas.districts { district.name == name }
  }
    and every district in atlas.districts {
      table.row(district.name) is some(row) and is_district(row, district, atlas.districts)
    }
}

spec fn is_district(row: DistrictRow, district: District, districts: [District]) -> Bool {
  district.workload == row.workload and every id, other in districts {
    district.neighbors.any(each => each == id) == row.neighbors.has(other.name)
  }
}

spec fn lists_accounts(table: Accounts, accounts: [Account]) -> Bool {
  every name: Name {
    table.row(name) is none or any account in accounts { account.name == name }
  } and every account in accounts { table.row(account.name)?.workload == account.workload }
}

spec fn lists_customers(table: Customers, atlas: Atlas) -> Bool {
  atlas.customers.size == table.entries().size and every id, (name, row) in table.entries() {
    spec customer = atlas.customers[id]
    customer.name == name
      and atlas.districts[customer.district].name == row.district
      and customer.revenue == row.revenue
      and customer.chain == row.chain
      and customer.is_pinned == row.is_pinned
  }
}

// A customer is linked to the key account that has its chain's name, if there is one.
spec fn links_accounts(atlas: Atlas) -> Bool {
  every customer in atlas.customers {
    every id, account in atlas.accounts {
      (customer.account == id) == (customer.chain == account.name)
    }
  }
}

fn read_atlas(
  district_table: Districts,
  account_table: Accounts,
  customer_table: Customers,
  counts: RedrawCounts,
  account_counts: RedrawCounts,
) -> Atlas {
  claim lists_districts(district_table, result)
  claim lists_accounts(account_table, result.accounts)
  claim every account in result.accounts {
    account_table.row(account.name)?.rep == result.reps[account.rep]
      and account.times_redrawn == (account_counts.row(account.name) else 0)
  }

  claim lists_customers(customer_table, result) and links_accounts(result)
  claim every district in result.districts {
    district_table.row(district.name)?.rep == result.reps[district.rep]
      and district.times_redrawn == (counts.row(district.name) else 0)
  }

  // An edit may have taken a contact's last district, and the check of the plan then refuses it.
  var rep_names = Set.of(district_table.all().map(row => row.value().rep))
  rep_names.extend(account_table.all().map(row => row.value().rep))
  reps = rep_names.keys().sorted()
  names = district_table.all().keys()
  (rep_ids, district_ids) = (positions(reps), positions(names))
  var districts = List<District>()
  for at, name in names {
    invariant districts.size == at
    invariant every id, done in districts {
      done.name == names[id]
        and done.rep < reps.size
        and done.times_redrawn == (counts.row(done.name) else 0)
        and district_table.row(done.name) is some(row)
        and row.rep == reps[done.rep]
        and row.workload == done.workload
        and lists_neighbors(done.neighbors, row, names)
    }

    row = district_table.get(name) else panic("it has just been listed")
    neighbors = neighbor_ids(row, district_ids, proof_only(names))
    districts.push(District {
      name,
      rep: rep_ids[row.rep],
      workload: row.workload,
      neighbors,
      times_redrawn: counts.get(name) else 0,
    })
  }

  accounts = read_accounts(account_table, account_counts, rep_ids)
  account_ids = positions(accounts.map(account => account.name))
  prove every id, account in accounts { account_ids.get(account.name) == id }
  customers = read_customers(customer_table, district_ids, account_ids)
  Atlas { reps, districts, accounts, customers }
}

spec fn lists_neighbors(ids: [DistrictId], row: DistrictRow, names: [Name]) -> Bool {
  every id, name in names { ids.any(each => each == id) == row.neighbors.has(name) }
}

fn neighbor_ids(
  row: DistrictRow,
  ids: Map<Text, Size>,
  names: ProofOnly<[Name]>,
) -> List<DistrictId> {
  proved require every name, id in ids { id < names.size and names[id] == name }
  proved require every b in 0..names.size {
    every a in 0..b { names[a] != names[b] }
  }

  claim lists_neighbors(result, row, names)

  row.neighbors.map(name => ids[name]).sorted()
}

fn read_accounts(table: Accounts, counts: RedrawCounts, rep_ids: Map<Text, Size>) -> List<Account> {
  claim lists_accounts(table, result)
  claim every b in 0..result.size {
    every a in 0..b { result[a].name < result[b].name }
  }

  claim every account in result {
    table.row(account.name) is some(row)
      and rep_ids.get(row.rep) == account.rep
      and account.times_redrawn == (counts.row(account.name) else 0)
  }

  table.all().to_list().map(((name, row)) => Account {
    name,
    rep: rep_ids[row.rep],
    workload: row.workload,
    times_redrawn: counts.get(name) else 0,
  })
}

fn read_customers(
  table: Customers,
  district_ids: Map<Text, Size>,
  account_ids: Map<Text, Size>,
) -> List<Customer> {
  claim result.size == table.entries().size
  claim every id, (name, row) in table.entries() {
    result[id].name == name
      and district_ids.get(row.district) == result[id].district
      and result[id].revenue == row.revenue
      and result[id].chain == row.chain
      and result[id].account
        == (if row.chain is some(chain) { account_ids.get(chain) } else { none })
      and result[id].is_pinned == row.is_pinned
  }

  var customers = List<Customer>()
  for (name, row) in take table.all().to_list() {
    CustomerRow { district, revenue, chain, is_pinned } = take row
    account: AccountId? = if chain is some(known) { account_ids.get(known) } else { none }
    customers.push(Customer {
      name,
      district: district_ids[district],
      revenue,
      chain,
      account,
      is_pinned,
    })
  }

  customers
}

fn positions(names: [Name]) -> Map<Text, Size> {
  claim every name, position in result { position < names.size and names[position] == name }
  claim every name in names { result.has(name) }

  var found = Map<Text, Size>()
  for position, name in names { found[name] = position }
  found
}
