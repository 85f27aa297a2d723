import ./console { ring }
import ./map_edits
import ./state { State }

test "a passed account is on its contacts' list, with its customers in order among the rest" {
  var state = State.new()
  extra = "account deli bo 0\naccount bank cy 0\ncustomer m1x c 1"
  _ = map_edits.load(edit state, "{ring.join("\n")}\n{extra}")
  var plan = state.plan()
  (ann, cy) = (plan.find_rep("ann"), plan.find_rep("cy"))
  plan.move_district(plan.find_district("c"), cy)
  plan.move_district(plan.find_district("e"), ann)
  for id, rep in [plan.find_rep("bo"), cy, cy] { plan.give(:account, id, rep) }

  expect describe(of(plan)).join("\n") == """
    bo to cy: 5 customers, revenue 454.00
      districts: c
      accounts: deli mart
      customer  district  revenue  chain
      m1        a          100.00  mart
      m1x       c            1.00  -
      m2        c           50.00  mart
      m3        d          300.00  mart
      r         c            3.00  -
    cy to ann: 0 customers, revenue 0.00
      districts: e
    cy to bo: 0 customers, revenue 0.00
      accounts: bank
    """
}
