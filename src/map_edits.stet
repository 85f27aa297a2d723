// The commands that record the facts of the map. They run inside a change to the store, which is
// discarded if they fail.
import ./protocol { MapEdit }
import ./reply { refusal }
import ./state { DistrictRow, State }
import ./values { Name, Workload }

pub fn apply(edit state: State, map_edit: MapEdit) {
  match map_edit {
    :put_district(name, rep, workload) => put_district(edit state, name, rep, workload)
  }
}

fn put_district(edit state: State, name: Name, rep: Name, workload: Workload) {
  if state.districts.get(name) is some(district) {
    if district.rep != rep {
      fail refusal(:conflict, "{name} belongs to {district.rep}, and only a draft can move it")
    }

    state.districts.put(name, DistrictRow { ..district, workload })
    return
  }

  if state.districts.size() >= values.max_districts {
    fail refusal(:full, "a map has at most {values.max_districts} districts")
  }

  state.districts.insert(name, DistrictRow { rep, workload })
}
