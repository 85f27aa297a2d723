// The confirmed map at one moment, with its names turned into positions in lists.
import ./values { Name, Workload }

pub type DistrictId = Size  // a position in Atlas.districts
pub type RepId = Size       // a position in Atlas.reps, or in a Plan's team

pub data District { name: Name, rep: RepId, workload: Workload, neighbors: List<DistrictId> }

// Each list is in order of name.
pub data Atlas { reps: List<Name>, districts: List<District> }
  where districts.size <= values.max_districts,
    every district in districts { district.rep < reps.size },
    every id, district in districts {
      every neighbor in district.neighbors {
        neighbor < districts.size and districts[neighbor].neighbors.has(id)
      }
    }
