import ./map_edits
import ./state { State }

fn plan_of(edits: Str) -> Plan {
  var state = State.new()
  _ = map_edits.load(edit state, edits)
  state.plan()
}

// The districts that the best trade moves, as in "b to bo".
fn best_moves(plan: Plan, max_cost: Int = 99, rep: Str? = none) -> List<Text> {
  focus = rep.map(name => plan.find_rep(name))
  after = after_best_trade(plan, Survey(plan.atlas), max_cost, focus) else return []
  var moves = List<Text>()
  for id, owner in after.owners {
    if owner != plan.owners[id] {
      moves.push("{plan.district_name(id)} to {plan.rep_name(owner)}")
    }
  }

  moves
}

// Ann has a and b, and Bo has x and y. Every district borders every other.
fn square(a: Int, b: Int, x: Int, y: Int) -> Text {
  "district a ann {a}\ndistrict b ann {b} a\ndistrict x bo {x} a b\ndistrict y bo {y} a b x\n"
}

test "a swap is found where no single move helps" {
  expect best_moves(plan_of(square(10, 8, 7, 5))) == ["a to bo", "x to ann"]
}

test "a trade that only mirrors the imbalance isn't made" {
  expect best_moves(plan_of(square(2, 2, 2, 0) + "customer p y 1\npin p")) == []
}

test "of two moves that help, the one that disturbs fewer customers for its gain comes first" {
  map = square(5, 4, 0, 0)
  expect best_moves(plan_of(map + "customer p a 1\ncustomer q a 1")) == ["b to bo"]
  expect best_moves(plan_of(map + "customer p b 1\ncustomer q b 1")) == ["a to bo"]
  expect best_moves(plan_of(map + "customer p b 1\ncustomer q a 1"), max_cost: 0) == []
}

test "a district that the draft has already moved costs nothing more" {
  var plan = plan_of(square(9, 1, 1, 3) + "district z cy 0 y\ncustomer p y 1\ncustomer q x 1")
  expect best_moves(plan, max_cost: 0) == ["b to bo"]
  plan.move_district(plan.find_district("y"), plan.find_rep("ann"))
  expect best_moves(plan, max_cost: 0) == ["y to cy"]
}

test "a pinned district stays, a chain moves whole, and a territory isn't cut in two" {
  row = "district a ann 9\ndistrict b ann 2 a\ndistrict c ann 2 b\n"
  expect best_moves(plan_of(row + "district x bo 0 c")) == ["c to bo"]
  expect best_moves(plan_of(row + "district x bo 0 c\ncustomer p c 1\npin p")) == []
  expect best_moves(plan_of(row + "district x bo 0 c\ncustomer p b 1 m\ncustomer q c 1 m"))
    == ["b to bo", "c to bo"]
  expect best_moves(plan_of(row + "district x bo 0 b")) == []
}

test "a key account's workload is weighed, but its contact is never left without a district" {
  map = "district a ann 2\ndistrict x bo 1 a\naccount mart ann 50\n"
  expect best_moves(plan_of(map + "district b ann 0 a x")) == ["a to bo"]
  expect best_moves(plan_of(map)) == ["a to bo", "x to ann"]
  expect best_moves(plan_of(map + "district x bo 2")) == []
}

// Ann is between Bo and Cy. She can only give b to Bo, or c to Cy, and Dee borders nobody.
fn fork(a: Int, b: Int, c: Int, bo: Int, cy: Int, dee: Int) -> Text {
  "district a ann {a}\ndistrict b ann {b} a\ndistrict c ann {c} a\n"
    + "district x bo {bo} b\ndistrict y cy {cy} c\ndistrict z dee {dee}\n"
}

test "a search for one representative only finds their trades, as the giver or the taker" {
  plan = plan_of(fork(20, 8, 4, 2, 6, 20))
  expect best_moves(plan) == ["b to bo"]
  expect best_moves(plan, rep: "ann") == ["b to bo"]
  expect best_moves(plan, rep: "cy") == ["c to cy"]
  expect best_moves(plan, rep: "dee") == []
}

test "a trade for one representative is ranked by their gap, and not by the imbalance" {
  plan = plan_of(fork(30, 5, 6, 0, 30, 9))
  expect best_moves(plan) == ["b to bo"]
  expect best_moves(plan, rep: "ann") == ["c to cy"]
}

test "a trade may take someone past the fair share, but only if they end nearer to it" {
  // Ann has 24, and the fair share is 20.
  expect best_moves(plan_of(fork(17, 7, 0, 0, 28, 28)), rep: "ann") == ["b to bo"]
  mirrored = plan_of(fork(16, 8, 0, 0, 28, 28))
  expect best_moves(mirrored) == ["b to bo"]
  expect best_moves(mirrored, rep: "ann") == []

  // Giving 5 leaves her nearer than giving 7 does.
  expect best_moves(plan_of(fork(12, 7, 5, 0, 0, 56)), rep: "ann") == ["c to cy"]
}

test "a trade that would narrow someone's gap, but not lower the imbalance, isn't made" {
  // Ann is well above the fair share. Giving 6 to Cy would leave Cy as busy as she was, or busier.
  cy = each(35, 50)
  expect best_moves(plan_of(fork(33, 2, 6, 0, cy, 0)), rep: "ann") == ["b to bo"]
  expect best_moves(plan_of(fork(35, 0, 6, 0, cy, 0)), rep: "ann") == []

  // Nor does someone who's short of work take it from a neighbor who's shorter still.
  expect best_moves(plan_of(fork(1, 2, 0, cy, 0, 200)), rep: "bo") == []
}
