import server/scenarios
import ./console { ask, confirm_steps, run_all, with_region, with_small_map }
import ./drafting
import ./map_edits

with scenarios

test "a review shows the revenue that changes hands, and the same total before and after" {
  with_region(() => {
    run_all("max", ["draft d", "move market to cy", "move bridge to cy", "move lakes to ann"])
    expect ask("max", "review") == """
        territory       workload      before      gives       gets       after
        ann            115 -> 80  107,000.50  27,500.00   6,000.00   85,500.50
        bo            125 -> 105  199,250.25   7,250.25       0.00  192,000.00
        cy             60 -> 115   79,000.00   6,000.00  34,750.25  107,750.25
        whole region  300 -> 300  385,250.75  40,750.25  40,750.25  385,250.75
        from  to   districts  customers    revenue
        ann   cy           1          2  27,500.00
        bo    cy           1          1   7,250.25
        cy    ann          1          1   6,000.00
      ok revenue 40,750.25 changes hands with 4 customers; imbalance 2450 -> 650; now confirm or resume
      """
  })
}

test "a district that moves twice is handed over once, even if it has no customers" {
  with_region(() => {
    run_all("max", ["remove customer garage", "draft d", "move bridge to ann", "move bridge to cy"])
    run_all("max", ["move docks to ann"])
    expect ask("max", "handovers") == """
        bo to ann: 3 customers, revenue 104,000.00
          districts: docks harbor
          customer   district    revenue  chain
          ferries    harbor    64,000.00  -
          mart-pier  docks     19,000.00  mart
          mart-quay  harbor    21,000.00  mart
        bo to cy: 0 customers, revenue 0.00
          districts: bridge
      ok 2 handover lists, not yet confirmed
      """
  })
}

test "a draft in review can't be changed until it's resumed" {
  with_region(() => {
    run_all("max", ["draft d", "move bridge to cy", "review"])
    expect ask("max", "undo") == "error conflict: the draft is in review, so resume it first"
    run_all("max", ["territories", "resume", "undo"])
  })
}

test "a draft that has a problem, or changes nothing, can't be reviewed" {
  with_region(() => {
    run_all("max", ["draft d", "move bridge to cy", "move bridge to bo"])
    expect ask("max", "review") == "error conflict: the draft changes nothing"

    run_all("max", ["move bridge to cy", "customer mart-span bridge 1 mart"])
    expect ask("max", "review") == """
        problem: the chain mart has two contacts, bo for mart-pier and cy for mart-span
      error broken: 1 problem, so the draft isn't ready for review
      """
  })
}

test "a draft can't be reviewed if the map has since left no room for its hire" {
  var state = State.new()
  key: DraftKey = ("max", "d")
  islands = List.filled_by(998, i => "district d{i} r{i} 1").join("\n")
  _ = map_edits.load(edit state, "{islands}\ndistrict a ann 1\ndistrict b ann 1 a")
  _ = drafting.open(edit state, key)
  _ = drafting.run(edit state, key, :hire("bo"))
  _ = drafting.run(edit state, key, :move(["b"], "bo"))
  expect report(state, key) succeeds

  _ = map_edits.load(edit state, "district c cy 1")
  expect report(state, key) fails Refusal { reason: :full, .. }

  // That refusal lists the skipped moves too.
  _ = map_edits.load(edit state, "district e ann 1 a")
  _ = drafting.run(edit state, key, :move(["e"], "bo"))
  _ = map_edits.load(edit state, "remove district e")
  expect report(state, key) fails Refusal {
    reason: :full,
    lines: ["skipped: e from ann to bo, since the map has changed"],
    ..,
  }
}

test "only the first 20 problems are listed" {
  with_region(() => {
    run_all("max", ["draft d"])
    for i in 0..22 { run_all("max", ["hire r{i}"]) }
    expect ask("max", "review").lines()[19..] == [
      "  problem: r19 has no districts, and needs one or has to retire",
      "  and 2 more",
      "error broken: 22 problems, so the draft isn't ready for review",
    ]
  })
}

test "a review that's refused lists the skipped moves, and then the problems" {
  with_small_map(() => {
    run_all("max", ["draft d", "hire dee", "move x to dee"])
    confirm_steps("sue", ["move x to bo"])
    expect ask("max", "review") == """
        skipped: x from ann to dee, since the map has changed
        problem: dee has no districts, and needs one or has to retire
      error broken: 1 problem, so the draft isn't ready for review
      """
  })
}

test "the preview of the handovers shows no problems" {
  with_small_map(() => {
    run_all("max", ["draft d", "move x to bo", "pin k"])
    expect ask("max", "handovers") == """
        ann to bo: 1 customer, revenue 100.00
          districts: x
          customer  district  revenue  chain
          k         x          100.00  -
      ok 1 handover list, not yet confirmed
      """
  })
}
