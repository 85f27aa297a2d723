// One way to divide the map into territories: the confirmed one, or a draft's.
import ./atlas { AccountId, Atlas, Customer, DistrictId, Kind, RepId }
import ./reply { refusal }
import ./values { Name }

// Someone who's leaving stays on a draft's team, so that a RepId means the same before and after.
pub data Member { name: Name, is_leaving: Bool = false }

pub type Plan {
  pub readonly atlas: Frozen<Atlas>,
  pub readonly team: List<Member>,
  pub readonly owners: List<RepId>,    // each district's representative
  pub readonly contacts: List<RepId>,  // each key account's
}
  // **One territory.** Every district belongs to exactly one member of the team.
  claim @owners.size == @atlas.districts.size
  claim every owner in @owners { owner < @team.size }

  // So does every key account.
  claim @contacts.size == @atlas.accounts.size
  claim every contact in @contacts { contact < @team.size }

  // The team begins with the confirmed representatives, and no name is on it twice.
  claim @atlas.reps.size <= @team.size
  claim every rep, name in @atlas.reps { @team[rep].name == name }
  claim every b in 0..@team.size {
    every a in 0..b { @team[a].name != @team[b].name }
  }

// The territories as they're confirmed.
pub fn Plan.new(take atlas: Frozen<Atlas>) -> Plan {
  claim identical(result.atlas, old atlas)
  claim every id, district in result.atlas.districts { result.owners[id] == district.rep }
  claim every id, account in result.atlas.accounts { result.contacts[id] == account.rep }

  team = atlas.reps.map(name => Member { name })
  owners = atlas.districts.map(district => district.rep)
  contacts = atlas.accounts.map(account => account.rep)
  Plan { atlas, team, owners, contacts }
}

pub fn Plan.confirmed(self) -> Plan { Plan(@atlas) }

// Who has each district, or each key account.
pub fn Plan.holders(self, kind: Kind) -> [RepId] {
  match kind {
    :district => @owners
    :account => @contacts
  }
}

pub fn Plan.give(edit self, kind: Kind, id: Size, rep: RepId) {
  require id < @holders(kind).size, rep < @team.size

  match kind {
    :district => @move_district(id, rep)
    :account => @contacts[id] = rep
  }
}

pub fn Plan.move_district(edit self, district: DistrictId, rep: RepId) {
  require district < @owners.size, rep < @team.size

  @owners[district] = rep
}

// Adds a member with no districts, or keeps on one who was leaving.
pub fn Plan.hire(edit self, name: Name) {
  if @rep_id(name) is some(rep) {
    @team[rep].is_leaving = false
  } else {
    @team.push(Member { name })
  }
}

pub fn Plan.retire(edit self, rep: RepId) { @team[rep].is_leaving = true }

// The number of territories, which leaves out those who are leaving.
pub fn Plan.headcount(self) -> Int { @team.count(member => not member.is_leaving) }

pub fn Plan.check_headcount(self) {
  if @headcount() > values.max_reps {
    fail refusal(:full, "a map has at most {values.max_reps} territories")
  }
}

pub fn Plan.rep_id(self, name: Str) -> RepId? { @team.find_where(member => member.name == name) }

pub fn Plan.find_district(self, name: Str) -> DistrictId {
  @atlas.district_id(name) else fail refusal(:missing, "there's no district called {name}")
}

pub fn Plan.find_account(self, name: Str) -> AccountId {
  @atlas.account_id(name) else fail refusal(:missing, "there's no account called {name}")
}

pub fn Plan.find_rep(self, name: Str) -> RepId {
  @rep_id(name) else fail refusal(:missing, "there's no territory called {name}")
}

pub fn Plan.find_staying_rep(self, name: Str) -> RepId {
  rep = @find_rep(name)
  if @team[rep].is_leaving { fail refusal(:conflict, "{name} is leaving") }
  rep
}

pub fn Plan.district_name(self, district: DistrictId) -> Str { @atlas.districts[district].name }

pub fn Plan.rep_name(self, rep: RepId) -> Str { @team[rep].name }

// A customer's contact is whoever has its key account, or else its district.
pub fn Plan.contact(self, customer: Customer) -> RepId {
  if customer.account is some(id) { @contacts[id] } else { @owners[customer.district] }
}

pub fn Plan.confirmed_contact(self, customer: Customer) -> RepId {
  if customer.account is some(id) {
    @atlas.accounts[id].rep
  } else {
    @atlas.districts[customer.district].rep
  }
}

pub fn Plan.changes_contact(self, customer: Customer) -> Bool {
  @contact(customer) != @confirmed_contact(customer)
}

// ## Who has what, for claims

pub spec fn Plan.reps_of(self, kind: Kind) -> [RepId] {
  if kind is :district { @owners[..] } else { @contacts[..] }
}

// This and the next are -1 for a customer who isn't of this map.
pub spec fn Plan.rep_after(self, customer: Customer) -> Int {
  if customer.account is some(id) { return @contacts.get(id) else -1 }
  @owners.get(customer.district) else -1
}

pub spec fn Plan.rep_before(self, customer: Customer) -> Int {
  if customer.account is some(id) { return @atlas.accounts.get(id)?.rep else -1 }
  @atlas.districts.get(customer.district)?.rep else -1
}
