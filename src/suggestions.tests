import server/scenarios
import ./console { ask, run_all, sign_in, with_region, with_ring }

with scenarios

test "suggestions show what each trade gains and costs, and the first few can be taken" {
  with_region(() => {
    run_all("max", ["draft d"])
    expect ask("max", "suggest") == """
        after  imbalance  customers  moves
          now       2450          0
            1        350          1  airport from bo to cy
            2         50          2  farms from ann to cy
      ok 2 suggestions; accept N takes the first N
      """
    expect ask("max", "accept 1") == """
        moved: airport from bo to cy
      ok moved 1 district; imbalance 350, customers changing 1
      """
    run_all("max", ["undo", "suggest"])
    expect ask("max", "accept 2").ends_with("imbalance 50, customers changing 2")
    expect ask("max", "suggest") == "ok found no move or swap that helps"
  })
}

test "a district that one trade moves and a later one returns isn't moved by accepting both" {
  with_region(() => {
    run_all("max", ["district harbor bo 30", "draft d"])
    rows = ask("max", "suggest")
    expect rows.contains("airport from bo to cy") and rows.contains("airport from cy to bo")
    expect ask("max", "accept 3") == """
        moved: bridge from bo to cy
        moved: farms from ann to cy
      ok moved 2 districts; imbalance 18, customers changing 2
      """

    // So the draft has nothing to skip when another redraw moves that district.
    run_all("max", ["draft e", "move airport to cy", "review", "confirm"])
    expect not ask("max", "draft d").contains("skipped")
  })
}

test "a limit on customers holds the suggestions back" {
  with_region(() => {
    run_all("max", ["draft d"])
    expect ask("max", "suggest 0") == "ok found no move or swap that helps"
    expect ask("max", "suggest 1").contains("\nok 1 suggestion;")
  })
}

test "suggestions can't be taken once the map or the draft has changed" {
  with_region(() => {
    sign_in("sue", "sue")
    run_all("max", ["draft d", "suggest"])
    (who, command) = each(
      ("sue", "pin airline"),
      ("max", "move lakes to ann"),
      ("max", "accept 1"),
      ("max", "draft e"),
    )
    run_all(who, [command])
    expect ask("max", "accept 1")
      == "error stale: the map or the draft has changed since those suggestions, so ask again"
  })
}

test "a bad request about suggestions is told why" {
  with_region(() => {
    run_all("max", ["draft d"])
    expect ask("max", "accept 1") == "error conflict: ask for suggestions first, with: suggest"
    run_all("max", ["suggest"])
    for n in [0, 21] {
      expect ask("max", "accept {n}") == "error missing: there's no suggestion {n}"
    }

    run_all("max", ["move campus to bo"])
    expect ask("max", "suggest")
      .ends_with("error broken: 2 problems, so nothing can be suggested yet")
  })
}

test "a key account's customers don't hold a district back, or count toward what a trade costs" {
  with_ring(() => {
    run_all("max", ["account mart bo 0", "pin m3"])
    expect ask("max", "draft d").ends_with("imbalance 83, customers changing 0")
    expect ask("max", "suggest 1") == """
        after  imbalance  customers  moves
          now         83          0
            1         43          1  d from cy to bo
      ok 1 suggestion; accept N takes the first N
      """
  })
}
