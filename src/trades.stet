// Searches the borders for the trade that helps most for each customer that it disturbs. What it
// helps is the region's balance, or one representative's. Nothing here is trusted: suggestions.stet
// checks each plan that comes out.
import ./atlas { Atlas, DistrictId, RepId }
import ./plan { Plan }
import ./routes
import ./totals

// Districts that have to move together, because chains tie them.
pub data Block { districts: List<DistrictId>, workload: Int, is_pinned: Bool }

// What the search needs of the map, which no trade changes.
pub type Survey { blocks: List<Block>, customer_counts: List<Int> }

pub fn Survey.new(atlas: Atlas) -> Survey {
  (block_of, customers) = (atlas.blocks(), atlas.customers_by_district())
  groups = List.filled_by(atlas.districts.size, id => id).group_by(id => block_of[id])
  blocks = groups.map((_, districts) => Block {
    districts: districts.map(id => DistrictId(id)),
    workload: districts.sum(id => atlas.districts[id].workload),
    is_pinned: districts.any(id => customers[id].any(each => atlas.customers[each].is_pinned)),
  })

  Survey { blocks, customer_counts: customers.map(list => list.size) }
}

// A block that could cross a border. `cost` is how many more customers would then have a new
// representative. It's 0 for a district that the draft has moved already, and less for its return.
data Offer { block: Size, from: RepId, to: RepId, workload: Int, cost: Int }

// One offer, or a swap of two. `gain` is as `Stakes.gain` gives it.
data Trade { offers: List<Size>, gain: Int, cost: Int }

// How much the imbalance falls when `shift` passes between two territories, if the giver had `lead`
// more than the taker.
fn gain_of(lead: Int, shift: Int) -> Int {
  claim every giver: Int {
    every fair: Int {
      spec (a, b) = (giver - fair, giver - lead - fair)
      result == a * a + b * b - (a - shift) * (a - shift) - (b + shift) * (b + shift)
    }
  }

  2 * shift * (lead - shift)
}

// How things stand across a border. `lead` is how much more work the giver has than the taker. In a
// search for one of them, `ideal` is the shift that would bring that one to the fair share.
data Stakes { lead: Int, ideal: Int? }

fn Stakes.new(gaps: [Int], from: RepId, to: RepId, focus: RepId?) -> Stakes {
  ideal = focus.map(rep => if rep == from { gaps[rep] } else { -gaps[rep] })
  Stakes { lead: gaps[from] - gaps[to], ideal }
}

// How much the imbalance falls, or else how much the one representative's gap narrows. Every
// suggestion has to lower the imbalance, so nobody gains by a trade that doesn't.
fn Stakes.gain(self, shift: Int) -> Int {
  fall = gain_of(@lead, shift)
  if @ideal is some(ideal) and fall > 0 { ideal.abs() - (ideal - shift).abs() } else { fall }
}

// Returns the plan after the best trade that costs no more than `max_cost`, if any helps. `focus`
// is the representative to help, or none for the whole region. The plan has to be sound.
pub fn after_best_trade(plan: Plan, survey: Survey, max_cost: Int, focus: RepId? = none) -> Plan? {
  claim if result is some(after) {
    identical(after.atlas, plan.atlas)
      and identical(after.team, plan.team)
      and identical(after.contacts, plan.contacts)
  }

  var offers = offers_of(plan, survey)
  if focus is some(rep) { offers.retain(offer => offer.from == rep or offer.to == rep) }
  gaps = totals.gaps(plan)
  var sizes = List.filled(plan.team.size, 0)  // in districts
  for owner in plan.owners { sizes[owner] += 1 }
  var search = Search {
    trial: plan,
    survey,
    offers,
    max_cost,
    verdicts: List.filled(offers.size, none),
  }

  for at, offer in offers {
    gain = Stakes(gaps, offer.from, offer.to, focus).gain(offer.workload)

    // Someone whose work is mostly key accounts may be busiest, and still needs a district.
    if survey.blocks[offer.block].districts.size == sizes[offer.from] { continue }
    if search.would_lead(gain, offer.cost) and search.can_go_alone(at) {
      search.best = Trade { offers: [at], gain, cost: offer.cost }
    }
  }

  by_border = List.filled_by(offers.size, at => at).group_by(at => (offers[at].from, offers[at].to))
  for (from, to), outgoing in by_border {
    stakes = Stakes(gaps, from, to, focus)
    if stakes.lead > 0 and by_border.get((to, from)) is some(incoming) {
      search.try_swaps(stakes, outgoing, incoming)
    }
  }

  best = try search.best
  for at in best.offers { search.place(at, offers[at].to) }
  search.trial
}

fn offers_of(plan: Plan, survey: Survey) -> List<Offer> {
  var offers = List<Offer>()
  for at, block in survey.blocks {
    if block.is_pinned { continue }
    from = plan.owners[block.districts[0]]
    var takers = Set<RepId>()
    for id in block.districts {
      for neighbor in plan.atlas.districts[id].neighbors {
        if plan.owners[neighbor] != from { takers.add(plan.owners[neighbor]) }
      }
    }

    for to in takers {
      cost = block.districts.sum(id => {
        (home, count) = (plan.atlas.districts[id].rep, survey.customer_counts[id])
        if from == home { count } else if to == home { -count } else { 0 }
      })

      offers.push(Offer { block: at, from, to, workload: block.workload, cost })
    }
  }

  offers
}

// Testing a trade's territories is the slow part, so it's only done for one that would be the best
// so far.
type Search {
  trial: Plan,  // The plan that's searched. A trade is tried on it, and then taken back.
  survey: read Survey,
  offers: [Offer],
  max_cost: Int,
  best: Trade? = none,
  verdicts: List<Bool?>,  // what `can_go_alone` has found for each offer
}

// Trades are ranked by gain / (1 + cost), with a cost below 0 counted as 0.
fn Search.would_lead(self, gain: Int, cost: Int) -> Bool {
  if gain <= 0 or cost > @max_cost { return false }
  best = @best else return true
  i128(gain) * (1 + max(best.cost, 0)) > i128(best.gain) * (1 + max(cost, 0))
}

// Each half of a swap has to be possible by itself. That's remembered for each offer, so a district
// that holds its territory together is tested once, and not once for each partner.
fn Search.try_swaps(edit self, stakes: Stakes, outgoing: [Int], incoming: [Int]) {
  offers = @offers
  for out in outgoing {
    for back in incoming {
      gain = stakes.gain(offers[out].workload - offers[back].workload)
      cost = offers[out].cost + offers[back].cost
      if not @would_lead(gain, cost) { continue }
      if not @can_go_alone(out) { break }
      if @can_go_alone(back) and @stays_connected([out, back]) {
        @best = Trade { offers: [out, back], gain, cost }
      }
    }
  }
}

fn Search.can_go_alone(edit self, offer: Size) -> Bool {
  if @verdicts[offer] is some(verdict) { return verdict }
  verdict = @stays_connected([offer])
  @verdicts[offer] = verdict
  verdict
}

// The offers are all across one border.
fn Search.stays_connected(edit self, offers: [Size]) -> Bool {
  for at in offers { @place(at, @offers[at].to) }
  first = @offers[offers[0]]
  verdict = [first.from, first.to].all(rep => routes.find_split(@trial, rep) is none)
  for at in offers { @place(at, @offers[at].from) }
  verdict
}

fn Search.place(edit self, offer: Size, rep: RepId) {
  for id in @survey.blocks[@offers[offer].block].districts { @trial.move_district(id, rep) }
}
