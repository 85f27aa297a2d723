import server/scenarios
import ./console {
  ask, contact_of, restart_and_sign_in, run_all, sign_in, with_region, with_ring, with_small_map,
}

with scenarios

test "a move changes the draft and not the map, and can be undone" {
  with_region(() => {
    confirmed = ask("max", "territories")
    expect ask("max", "draft spring")
      == "ok started the draft spring; imbalance 2450, customers changing 0"
    expect ask("max", "move bridge to cy") == """
        moved: bridge from bo to cy
      ok moved 1 district; imbalance 650, customers changing 1
      """
    expect ask("max", "territories").ends_with("imbalance 650, in the draft spring")
    expect ask("max", "close") == "ok closed the draft spring"
    expect ask("max", "territories") == confirmed

    expect ask("max", "draft spring")
      == "ok opened the draft spring; imbalance 650, customers changing 1"
    expect ask("max", "undo") == "ok undid one step; imbalance 2450, customers changing 0"
    expect ask("max", "undo") == "error conflict: there's nothing to undo"
  })
}

test "undo takes back the draft's last step, and never an edit of the map" {
  with_small_map(() => {
    run_all("max", ["draft d", "move x to bo", "pin k"])
    expect ask("max", "undo") == "ok undid one step; imbalance 18, customers changing 0"
    expect ask("max", "show customer k").contains("100.00  -      yes")
  })
}

test "districts that chains tie together move together" {
  with_region(() => {
    run_all("max", ["customer fuel-1 docks 1 fuel", "customer fuel-2 airport 1 fuel", "draft d"])
    expect ask("max", "move harbor to ann") == """
        moved: airport from bo to ann
        moved: docks from bo to ann
        moved: harbor from bo to ann
      ok moved 3 districts; imbalance 22400, customers changing 6
      """
  })
}

test "a pinned customer's district can't be moved, even by a chain, except back" {
  with_region(() => {
    run_all("max", ["draft d", "move bridge to cy", "pin garage", "pin mart-pier"])
    refused = "error broken: 1 problem, so nothing is moved"
    expect ask("max", "move mill hills to bo")
      == "  problem: winery in hills is pinned to ann\n{refused}"
    expect ask("max", "move harbor to ann")
      == "  problem: mart-pier in docks is pinned to bo\n{refused}"

    expect ask("max", "territories").contains("problem: garage in bridge is pinned to bo")
    expect ask("max", "move bridge to bo")
      == "  moved: bridge from cy to bo\nok moved 1 district; imbalance 2450, customers changing 0"
  })
}

test "a draft may split a territory for a while, and is told so" {
  with_region(() => {
    run_all("max", ["draft d"])
    expect ask("max", "move campus to bo") == """
        moved: campus from cy to bo
        problem: bo's territory is split, with no way from airport to campus
        problem: cy's territory is split, with no way from beach to lakes
      ok moved 1 district; imbalance 5850, customers changing 1
      """
    expect not ask("max", "move oldtown beach to bo").contains("problem")
  })
}

test "a bad command for a draft is told why" {
  with_region(() => {
    for command in ["move mill to bo", "undo", "close", "discard"] {
      expect ask("max", command) == "error conflict: no draft is open, so begin with: draft NAME"
    }

    run_all("max", ["draft d"])
    expect ask("max", "move mill moon to bo") == "error missing: there's no district called moon"
    expect ask("max", "move mill to zed") == "error missing: there's no territory called zed"
    expect ask("max", "move mill to ann") == "error conflict: ann has that already"
    expect ask("max", "move to ann").ends_with("\nerror syntax: that isn't how move is written")
  })
}

test "a draft is its manager's own, and is kept until it's discarded" {
  with_region(() => {
    run_all("max", ["draft d", "move bridge to cy"])
    restart_and_sign_in("sue", "sue")
    expect ask("sue", "drafts") == "ok 0 drafts"
    expect ask("sue", "draft d").starts_with("ok started")
    expect ask("sue", "discard") == "ok discarded the draft d"

    sign_in("later", "max")
    expect ask("later", "drafts") == "  draft  steps\n  d          1\nok 1 draft"
  })
}

test "a manager has at most 20 drafts" {
  var state = State.new()
  for i in 0..20 { _ = open(edit state, ("max", "d{i}")) }
  expect open(edit state, ("max", "more")) fails Refusal { reason: :full, .. }
  expect open(edit state, ("max", "d0")).summary.starts_with("opened")
  expect open(edit state, ("maxine", "d0")).summary.starts_with("started")
}

test "a key account's customer stays with its contact, so its pin leaves its district free" {
  with_ring(() => {
    run_all("max", ["pin m1", "draft d"])
    expect ask("max", "move a to cy")
      == "  moved: a from ann to cy\nok moved 1 district; imbalance 276, customers changing 0"
    run_all("max", ["review"])
    expect ask("max", "confirm") == """
        ann to cy: 0 customers, revenue 0.00
          districts: a
      ok confirmed as redraw 1, with 1 handover list
      """
    expect contact_of("m1") == "bo"
  })
}

test "an assignment passes a key account and no district, and can be undone" {
  with_ring(() => {
    run_all("max", ["draft d"])
    expect ask("max", "assign mart to ann") == """
        assigned: mart from bo to ann
      ok assigned 1 account; imbalance 116, customers changing 3
      """
    expect ask("max", "accounts")
      .ends_with("ann             4          3   450.00\nok 1 account, in the draft d")
    expect ask("sue", "accounts").contains("mart     bo ")
    expect ask("max", "undo") == "ok undid one step; imbalance 36, customers changing 0"
  })
}

test "a bad assignment is told why" {
  with_ring(() => {
    expect ask("max", "assign mart to ann").starts_with("error conflict: no draft is open")
    run_all("max", ["draft d", "retire cy to ann"])
    for (command, answer) in [
      ("assign deli to ann", "missing: there's no account called deli"),
      ("assign mart to zed", "missing: there's no territory called zed"),
      ("assign mart to bo", "conflict: bo has that already"),
      ("assign mart to cy", "conflict: cy is leaving"),
    ] {
      expect ask("max", command) == "error {answer}"
    }

    run_all("max", ["review"])
    expect ask("max", "assign mart to ann").starts_with("error conflict: the draft is in review")
  })
}

test "a pinned customer's key account can't be assigned, except back" {
  with_ring(() => {
    run_all("max", ["draft d", "assign mart to ann", "pin m1"])
    refused = "  problem: m1 in a is pinned to bo\nerror broken: 1 problem, so nothing is moved"
    expect ask("max", "assign mart to cy") == refused
    expect ask("max", "review").contains("error broken")
    run_all("max", ["move a to cy", "assign mart to bo"])
    expect ask("max", "assign mart to ann") == refused
  })
}
