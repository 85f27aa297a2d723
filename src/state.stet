// The stored data, and the rules that every change to it has to follow.
import server/saved_state
import server/store
import ./values { Name, Workload }

// A territory is the districts of one representative, and is known by that person's name. So a
// district can't be in two territories, or in none.
pub data DistrictRow { rep: Name, workload: Workload }

pub type State { pub districts: store.Table<Name, DistrictRow> = store.Table() }

pub State is store.Tables

pub const database = saved_state.Database<State>.new()

pub State is saved_state.Stored {
  fn rules(_before: State, _after: State, edit _tx: saved_state.Tx) {}
}
