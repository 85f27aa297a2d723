// Whether a territory is connected.
import ./atlas { DistrictId, RepId }
import ./plan { Plan }

// Whether `to` is a neighbor of `from`, in the same territory.
spec fn is_step(plan: Plan, from: Int, to: Int) -> Bool {
  0 <= from < plan.owners.size
    and 0 <= to < plan.owners.size
    and plan.atlas.districts[from].neighbors.has(to)
    and plan.owners[from] == plan.owners[to]
}

pub spec fn is_route(plan: Plan, route: [Int], from: Int, to: Int) -> Bool {
  route.size > 0
    and route[0] == from
    and route[route.size - 1] == to
    and every i in 1..route.size { is_step(plan, route[i - 1], route[i]) }
}

pub spec data Route { stops: List<Int> }

pub spec fn can_travel(plan: Plan, from: Int, to: Int) -> Bool {
  any route: Route { is_route(plan, route.stops, from, to) }
}

// The representative can travel from any of their districts to any other, without leaving them.
pub spec fn is_connected(plan: Plan, rep: Int) -> Bool {
  every from in 0..plan.owners.size {
    every to in 0..plan.owners.size {
      if plan.owners[from] == rep and plan.owners[to] == rep { can_travel(plan, from, to) }
    }
  }
}

// Two districts of one territory, with no route between them.
pub data Split { from: DistrictId, to: DistrictId }

pub fn find_split(plan: Plan, rep: RepId) -> Split? {
  claim (result is none) == is_connected(plan, rep)
  claim if result is some(split) { not can_travel(plan, split.from, split.to) }

  from = try plan.owners.find(rep)
  is_reached = reached_from(plan, from)
  for to, owner in plan.owners {
    if owner == rep and not is_reached[to] { return Split { from, to } }
  }

  proof connected_through(plan, rep, from)
  none
}

// Flags each district that has a route from `start`.
fn reached_from(plan: Plan, start: DistrictId) -> List<Bool> {
  require start < plan.owners.size
  claim result.size == plan.owners.size
  claim every to in 0..result.size { result[to] == can_travel(plan, start, to) }

  var is_reached = List.filled(plan.owners.size, false), waiting: List<DistrictId> = [start]
  is_reached[start] = true
  proof travel_by(plan, [start], start, start)
  while waiting.pop() is some(from) {
    invariant every id in waiting { id < is_reached.size and is_reached[id] }
    invariant every id in 0..is_reached.size {
      if is_reached[id] { can_travel(plan, start, id) }
    }

    invariant every id in 0..is_reached.size {
      if is_reached[id] { waiting.has(id) or is_explored(plan, is_reached, id) }
    }

    for at, to in plan.atlas.districts[from].neighbors {
      invariant is_reached.size == plan.owners.size and is_reached[start] and is_reached[from]
      invariant every id in 0..is_reached.size {
        if is_reached[id] { can_travel(plan, start, id) }
      }

      invariant every id in 0..is_reached.size {
        if is_reached[id] and id != from { waiting.has(id) or is_explored(plan, is_reached, id) }
      }

      invariant every done in plan.atlas.districts[from].neighbors[..at] {
        if plan.owners[done] == plan.owners[from] { is_reached[done] }
      }

      if plan.owners[to] == plan.owners[from] and not is_reached[to] {
        proof one_more_step(plan, start, from, to)
        is_reached[to] = true
        waiting.push(to)
      }
    }
  }

  is_reached
}

// ## Proofs

spec fn is_explored(plan: Plan, is_reached: [Bool], from: Int) -> Bool {
  every to in 0..is_reached.size {
    if is_step(plan, from, to) { is_reached[to] }
  }
}

proof fn one_more_step(plan: Plan, start: Int, from: Int, to: Int) {
  require can_travel(plan, start, from), is_step(plan, from, to)
  claim can_travel(plan, start, to)

  prove every route: Route {
    if is_route(plan, route.stops, start, from) { can_travel(plan, start, to) }
  } by {
    travel_by(plan, route.stops + [to], start, to)
  }
}

proof fn travel_by(plan: Plan, route: [Int], from: Int, to: Int) {
  require is_route(plan, route, from, to)
  claim can_travel(plan, from, to)
}

proof fn connected_through(plan: Plan, rep: Int, hub: Int) {
  require every to in 0..plan.owners.size {
    if plan.owners[to] == rep { can_travel(plan, hub, to) }
  }

  claim is_connected(plan, rep)

  prove every from in 0..plan.owners.size {
    every to in 0..plan.owners.size {
      if plan.owners[from] == rep and plan.owners[to] == rep { can_travel(plan, from, to) }
    }
  } by {
    travel_through(plan, from, hub, to)
  }
}

proof fn travel_through(plan: Plan, from: Int, hub: Int, to: Int) {
  require can_travel(plan, hub, from), can_travel(plan, hub, to)
  claim can_travel(plan, from, to)

  prove every back: Route {
    every out: Route {
      if is_route(plan, back.stops, hub, from) and is_route(plan, out.stops, hub, to) {
        can_travel(plan, from, to)
      }
    }
  } by {
    join_routes(plan, back.stops, out.stops, from, hub, to)
  }
}

// Borders go both ways, so a route from the hub can be walked backward.
proof fn join_routes(plan: Plan, back: [Int], out: [Int], from: Int, hub: Int, to: Int) {
  require is_route(plan, back, hub, from), is_route(plan, out, hub, to)
  claim can_travel(plan, from, to)
  decreases back.size

  if back.size > 1 {
    prove is_step(plan, hub, back[1])
    join_routes(plan, back[1..], [back[1]] + out, from, back[1], to)
  }
}
