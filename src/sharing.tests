// Tests of hiring and retiring.
import server/scenarios
import ./console { ask, run_all, with_region, with_ring, with_server }

with scenarios

test "a leaver's districts go to the neighbors, the least busy first" {
  with_region(() => {
    run_all("max", ["draft d"])
    expect ask("max", "retire bo") == """
        moved: airport from bo to cy
        moved: bridge from bo to cy
        moved: docks from bo to cy
        moved: harbor from bo to cy
      ok retired bo and moved 4 districts; imbalance 2450, customers changing 5
      """
    expect ask("max", "move mill to bo") == "error conflict: bo is leaving"
    expect ask("max", "retire bo") == "error conflict: bo is leaving already"
    expect ask("max", "review").contains("\n  bo (leaves) ")
    run_all("max", ["confirm"])
    expect ask("max", "show territory bo") == "error missing: there's no territory called bo"
  })
}

test "whoever gets a scattered chain gets the districts in between" {
  with_server(() => {
    run_all("max", ["district west ann 1", "district a bo 1 west", "district b bo 1 a"])
    run_all("max", ["district c bo 1 b", "district d bo 1 c", "district east cy 2 d"])
    run_all("max", ["customer one a 1 mart", "customer two c 1 mart", "draft d"])
    expect ask("max", "retire bo") == """
        moved: a from bo to ann
        moved: b from bo to ann
        moved: c from bo to ann
        moved: d from bo to cy
      ok retired bo and moved 4 districts; imbalance 1, customers changing 2
      """
  })
}

test "a chain that runs around a district needn't take that district too" {
  with_server(() => {
    run_all("max", ["district a bo 1", "district b bo 1 a", "district c bo 1 b"])
    run_all("max", ["district d bo 1 c", "district e bo 1 d", "district middle bo 50 a e"])
    run_all("max", ["district west ann 1 a", "district east cy 2 middle", "draft d"])
    for name in ["a", "b", "c", "d", "e"] { run_all("max", ["customer {name} {name} 1 mart"]) }
    expect ask("max", "retire bo").lines()[4..] == [
      "  moved: e from bo to ann",
      "  moved: middle from bo to cy",
      "ok retired bo and moved 6 districts; imbalance 1058, customers changing 5",
    ]
  })
}

test "someone with a pinned customer can't retire until the pin is lifted" {
  with_region(() => {
    run_all("max", ["draft d"])
    command = each("retire ann", "retire ann to cy")
    expect ask("max", command) == """
        problem: winery in hills is pinned to ann
      error broken: 1 problem, so nothing is moved
      """
    run_all("max", ["unpin winery", command, "review"])
  })
}

test "a territory with no neighbors needs a successor" {
  with_server(() => {
    run_all("max", ["district isle ann 4", "draft d"])
    expect ask("max", "retire ann")
      == "error conflict: no other territory can reach isle, so name a successor"
    expect ask("max", "retire ann to ann") == "error conflict: ann can't be their own successor"
    expect ask("max", "hire ann") == "error conflict: ann is on the team already"
    expect ask("max", "hire dee") == """
        problem: dee has no districts, and needs one or has to retire
      ok hired dee; imbalance 8, customers changing 0
      """
    run_all("max", ["retire ann to dee"])
    expect ask("max", "review").contains("\n  dee (joins) ")
    run_all("max", ["confirm", "show territory dee"])
  })
}

test "a district that a leaver gains later has to be shared out too" {
  with_region(() => {
    run_all("max", ["draft d", "retire cy", "district dunes cy 5 beach"])
    expect ask("max", "review").contains("problem: cy is leaving, but still has districts")
    run_all("max", ["retire cy", "review", "confirm"])
  })
}

test "a chain stays whole, even if the draft has split its leaver's territory" {
  with_server(() => {
    run_all("max", ["district west ann 1", "district a bo 1 west", "district b bo 1 a"])
    run_all("max", ["district c bo 1 b", "district east cy 9 b c", "customer one a 1 mart"])
    run_all("max", ["customer two c 1 mart", "draft d", "move b to cy"])
    expect ask("max", "retire bo").lines()[..3] == [
      "  moved: a from bo to ann",
      "  moved: c from bo to ann",
      "  problem: ann's territory is split, with no way from a to c",
    ]
    expect ask("max", "review").ends_with("so the draft isn't ready for review")
  })
}

test "a leaver's key account goes to whoever has most of its revenue, in the same step" {
  with_ring(() => {
    run_all("max", ["draft d"])
    expect ask("max", "retire bo") == """
        moved: c from bo to ann
        assigned: mart from bo to cy
      ok retired bo and moved 1 district; imbalance 8, customers changing 4
      """
    expect ask("max", "handovers") == """
        bo to ann: 1 customer, revenue 3.00
          districts: c
          customer  district  revenue  chain
          r         c            3.00  -
        bo to cy: 3 customers, revenue 450.00
          accounts: mart
          customer  district  revenue  chain
          m1        a          100.00  mart
          m2        c           50.00  mart
          m3        d          300.00  mart
      ok 2 handover lists, not yet confirmed
      """
    expect ask("max", "undo") == "ok undid one step; imbalance 36, customers changing 0"

    // Ann only ties with Cy once she has c.
    run_all("max", ["customer m3 d 150 mart"])
    expect ask("max", "retire bo").contains("assigned: mart from bo to ann")
    run_all("max", ["undo", "customer m3 d 150.01 mart"])
    expect ask("max", "retire bo").contains("assigned: mart from bo to cy")
  })
}

test "a successor gets all of a leaver's key accounts" {
  with_ring(() => {
    run_all("max", ["draft d"])
    expect ask("max", "retire bo to cy").ends_with("imbalance 128, customers changing 4")
    lines = ask("max", "handovers").lines().map(line => copy line)
    expect lines[..3]
      == ["  bo to cy: 4 customers, revenue 453.00", "    districts: c", "    accounts: mart"]
    expect lines.last() == "ok 1 handover list, not yet confirmed"
  })
}

test "a key account with no revenue goes to the first by name of those who stay, even a new hire" {
  with_ring(() => {
    run_all("max", ["account deli bo 0", "customer free d 0 deli", "draft d"])
    (command, heir) = each(("hire zed", "ann"), ("hire al", "al"), ("retire ann to cy", "cy"))
    run_all("max", [command])
    expect ask("max", "retire bo").contains("assigned: deli from bo to {heir}\n")
  })
}

test "a pinned customer keeps its key account's contact from retiring, and not its district's owner" {
  with_ring(() => {
    run_all("max", ["pin m1", "draft d"])
    for command in ["assign mart to ann", "retire bo", "retire bo to cy"] {
      expect ask("max", command).ends_with("error broken: 1 problem, so nothing is moved")
    }

    run_all("max", ["retire ann", "review", "confirm"])
  })
}

test "a key account that a leaver gains later is a problem, which retiring them again mends" {
  with_ring(() => {
    run_all("max", ["draft d", "retire cy to ann"])
    run_all("sue", ["account deli cy 0"])
    expect ask("max", "review") == """
        problem: cy is leaving, but still has the account deli
      error broken: 1 problem, so the draft isn't ready for review
      """
    expect ask("max", "retire cy to ann")
      .starts_with("  assigned: deli from cy to ann\nok retired cy")
    expect ask("max", "retire cy") == "error conflict: cy is leaving already"
    run_all("max", ["review"])
    expect ask("max", "confirm") == """
        cy to ann: 1 customer, revenue 7.00
          districts: d e
          accounts: deli
          customer  district  revenue  chain
          q         d            7.00  -
      ok confirmed as redraw 1, with 1 handover list
      """
  })
}

test "a key account can't be shared out if nobody stays" {
  with_server(() => {
    run_all("max", ["district a ann 1", "district b bo 1 a", "account mart ann 1"])
    run_all("max", ["draft d", "hire dee", "assign mart to dee", "retire ann to bo"])
    run_all("max", ["remove district b"])
    expect ask("max", "retire dee") == "error conflict: nobody stays to take mart"
  })
}
