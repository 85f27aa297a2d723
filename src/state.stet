// The stored data, and the rules that every change to it has to follow.
import server/saved_state
import server/store
import ./atlas { Atlas, District }
import ./plan { Plan }
import ./problems
import ./reply { refusal }
import ./values { Name, Workload }

// A territory is the districts of one representative, and is known by that person's name. So a
// district can't be in two territories, or in none.
pub data DistrictRow { rep: Name, workload: Workload, neighbors: List<Name> = [] }

pub type State { pub districts: store.Table<Name, DistrictRow> = store.Table() }

pub State is store.Tables

pub const database = saved_state.Database<State>.new()

pub State is saved_state.Stored {
  // This runs after every change, and nothing is saved if a rule is broken.
  fn rules(before: State, after: State, edit tx: saved_state.Tx) {
    if after.districts.all_changes(before.districts, (_, _, _) => false) { return }
    tx.guard_rule("the confirmed map has no problems", problems.find(after.plan()).is_empty())
  }
}

pub fn State.district(self, name: Name) -> DistrictRow {
  @districts.get(name) else fail refusal(:missing, "there's no district called {name}")
}

// The confirmed territories. This reads the whole map, so call it once for each command.
pub fn State.plan(self) -> Plan {
  reps = Set.of(@districts.all().map(row => row.value().rep)).keys().sorted()
  rep_ids = positions(reps)
  district_ids = positions(@districts.all().keys())
  districts = @districts.all().map(row => {
    district = row.value()
    District {
      name: row.key(),
      rep: rep_ids[district.rep],
      workload: district.workload,
      neighbors: district.neighbors.map(name => district_ids[name]).sorted(),
    }
  })

  Plan(Atlas { reps, districts })
}

fn positions(names: [Name]) -> Map<Text, Size> {
  var found = Map<Text, Size>()
  for position, name in names { found[name] = position }
  found
}
