import ./map_edits
import ./state { State }

fn plan_of(edits: Str) -> Plan {
  var state = State.new()
  _ = map_edits.load(edit state, edits)
  state.plan()
}

// The districts that the best trade moves, as in "b to bo".
fn best_moves(plan: Plan, max_cost: Int = 99) -> List<Text> {
  after = after_best_trade(plan, Survey(plan.atlas), max_cost) else return []
  var moves = List<Text>()
  for id, owner in after.owners {
    if owner != plan.owners[id] {
      moves.push("{plan.district_name(id)} to {plan.rep_name(owner)}")
    }
  }

  moves
}

// Ann has a and b, and Bo has x and y. Every district borders every other.
fn square(a: Int, b: Int, x: Int, y: Int) -> Text {
  "district a ann {a}\ndistrict b ann {b} a\ndistrict x bo {x} a b\ndistrict y bo {y} a b x\n"
}

test "a swap is found where no single move helps" {
  expect best_moves(plan_of(square(10, 8, 7, 5))) == ["a to bo", "x to ann"]
}

test "a trade that only mirrors the imbalance isn't made" {
  expect best_moves(plan_of(square(2, 2, 2, 0) + "customer p y 1\npin p")) == []
}

test "of two moves that help, the one that disturbs fewer customers for its gain comes first" {
  map = square(5, 4, 0, 0)
  expect best_moves(plan_of(map + "customer p a 1\ncustomer q a 1")) == ["b to bo"]
  expect best_moves(plan_of(map + "customer p b 1\ncustomer q b 1")) == ["a to bo"]
  expect best_moves(plan_of(map + "customer p b 1\ncustomer q a 1"), max_cost: 0) == []
}

test "a district that the draft has already moved costs nothing more" {
  var plan = plan_of(square(9, 1, 1, 3) + "district z cy 0 y\ncustomer p y 1\ncustomer q x 1")
  expect best_moves(plan, max_cost: 0) == ["b to bo"]
  plan.assign(plan.find_district("y"), plan.find_rep("ann"))
  expect best_moves(plan, max_cost: 0) == ["y to cy"]
}

test "a pinned district stays, a chain moves whole, and a territory isn't cut in two" {
  row = "district a ann 9\ndistrict b ann 2 a\ndistrict c ann 2 b\n"
  expect best_moves(plan_of(row + "district x bo 0 c")) == ["c to bo"]
  expect best_moves(plan_of(row + "district x bo 0 c\ncustomer p c 1\npin p")) == []
  expect best_moves(plan_of(row + "district x bo 0 c\ncustomer p b 1 m\ncustomer q c 1 m"))
    == ["b to bo", "c to bo"]
  expect best_moves(plan_of(row + "district x bo 0 b")) == []
}

test "a key account's workload is weighed, but its contact is never left without a district" {
  map = "district a ann 2\ndistrict x bo 1 a\naccount mart ann 50\n"
  expect best_moves(plan_of(map + "district b ann 0 a x")) == ["a to bo"]
  expect best_moves(plan_of(map)) == ["a to bo", "x to ann"]
  expect best_moves(plan_of(map + "district x bo 2")) == []
}
