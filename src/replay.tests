// Tests of which of a draft's moves count, and which are skipped, as the map changes under it.
import server/scenarios
import ./console {
  ask, confirm_steps, owner_of, restart_and_sign_in, run_all, sign_in, with_region, with_ring,
  with_small_map,
}
import ./drafting
import ./map_edits
import ./redraws
import ./state { DraftKey, State }
import ./values { Name }

with scenarios

const skipped_x = "  skipped: x from ann to bo, since the map has changed"
const skipped_mart = "  skipped: account mart from bo to ann, since the map has changed"
const opened_unchanged = "ok opened the draft d; imbalance 18, customers changing 0"
const changes_nothing = "error conflict: the draft changes nothing"

// ## The last move

test "an earlier move doesn't beat the last one when its owner is hired back" {
  with_small_map(() => {
    run_all("max", ["draft d", "move x to bo"])
    confirm_steps("sue", ["retire bo to cy"])
    run_all("max", ["move x to cy"])
    confirm_steps("sue", ["hire bo", "move b to bo"])
    expect not ask("max", "review").contains("skipped")
    expect ask("max", "confirm") == """
        ann to cy: 1 customer, revenue 100.00
          districts: x
          customer  district  revenue  chain
          k         x          100.00  -
      ok confirmed as redraw 3, with 1 handover list
      """
  })
}

test "the last move counts although an earlier one is skipped, until it's undone" {
  with_small_map(() => {
    run_all("max", ["draft d", "move x to bo", "move x to cy"])
    confirm_steps("sue", ["retire bo to cy"])
    restart_and_sign_in("later", "max")
    expect ask("later", "draft d") == "ok opened the draft d; imbalance 113, customers changing 1"
    expect ask("later", "undo")
      == "{skipped_x}\nok undid one step; imbalance 13, customers changing 0"
  })
}

test "if the last move is skipped, no earlier one applies instead" {
  (step, imbalance, owner) = each(("retire cy to bo", 13, "ann"), ("move x to bo", 18, "bo"))
  with_small_map(() => {
    run_all("max", ["draft d", "move x to bo", "move x to cy"])
    confirm_steps("sue", [step])
    expect ask("max", "draft d") == """
        skipped: x from bo to cy, since the map has changed
      ok opened the draft d; imbalance {imbalance}, customers changing 0
      """
    expect owner_of("x") == owner
  })
}

test "the last assignment counts although an earlier one is skipped" {
  with_small_map(() => {
    run_all("max", ["account m ann 0", "customer s a 7 m"])
    run_all("max", ["draft d", "assign m to bo", "assign m to cy"])
    confirm_steps("sue", ["retire bo to cy"])
    expect not ask("max", "review").contains("skipped")
    expect ask("max", "confirm") == """
        ann to cy: 1 customer, revenue 7.00
          accounts: m
          customer  district  revenue  chain
          s         a            7.00  m
      ok confirmed as redraw 2, with 1 handover list
      """
  })
}

test "naming the present owner doesn't end a skipped move, but a move away and back does" {
  with_small_map(() => {
    run_all("max", ["draft d", "move x to bo"])
    confirm_steps("sue", ["retire bo to cy"])
    expect ask("max", "move x to ann") == "error conflict: ann has that already"
    expect ask("max", "draft d").starts_with(skipped_x)

    run_all("max", ["move x to cy"])
    expect ask("max", "move x to ann")
      == "  moved: x from cy to ann\nok moved 1 district; imbalance 13, customers changing 0"
    confirm_steps("sue", ["hire bo", "move b to bo"])
    expect ask("max", "review") == changes_nothing
  })
}

// ## After another redraw

test "a draft doesn't take a district from the owner that another redraw gave it" {
  with_region(() => {
    run_all("max", ["draft d", "move bridge to cy", "move lakes to ann"])
    sign_in("sue", "sue")
    confirm_steps("sue", ["move bridge to ann"])
    expect ask("max", "review").contains("skipped: bridge from bo to cy, since the map has changed")
    run_all("max", ["confirm"])
    expect owner_of("bridge") == "ann" and owner_of("lakes") == "ann"
  })
}

test "nor does a draft that once passed the district through that owner's hands" {
  with_region(() => {
    last = each("bo", "cy")
    run_all("max", ["draft d", "move bridge to ann", "move bridge to {last}"])
    sign_in("sue", "sue")
    confirm_steps("sue", ["move bridge to ann"])
    expect owner_of("bridge") == "ann"
    expect ask("max", "draft d").starts_with("  skipped: bridge from ann to {last}, since")

    // A move that's made after the redraw is meant.
    expect not ask("max", "move bridge to {last}").contains("skipped")
    expect owner_of("bridge") == last
  })
}

test "an old move doesn't come back when redraws return the district to its old owner" {
  with_small_map(() => {
    run_all("max", ["draft d", "move x to bo"])
    confirm_steps("sue", ["move x to bo"])
    run_all("max", ["move x to ann"])
    confirm_steps("sue", ["move x to ann"])
    expect ask("max", "draft d") == opened_unchanged
    expect ask("max", "review") == changes_nothing
    expect ask("max", "undo")
      == "{skipped_x}\nok undid one step; imbalance 18, customers changing 0"
  })
}

test "a move that a redraw has ended stays skipped after a restart, until it's made again" {
  with_small_map(() => {
    run_all("max", ["draft d", "move x to bo"])
    confirm_steps("sue", ["move x to cy"])
    confirm_steps("sue", ["move x to ann"])
    restart_and_sign_in("later", "max")
    expect ask("later", "draft d") == "{skipped_x}\n{opened_unchanged}"
    expect ask("later", "review") == "{skipped_x}\n{changes_nothing}"
    expect ask("later", "move x to bo")
      == "  moved: x from ann to bo\nok moved 1 district; imbalance 18, customers changing 1"

    run_all("later", ["review"])
    expect ask("later", "confirm") == """
        ann to bo: 1 customer, revenue 100.00
          districts: x
          customer  district  revenue  chain
          k         x          100.00  -
      ok confirmed as redraw 3, with 1 handover list
      """
  })
}

test "a redraw that leaves a district alone leaves its moves alone" {
  with_small_map(() => {
    run_all("max", ["draft d", "move x to bo"])
    confirm_steps("sue", ["hire dee", "retire cy to dee"])
    expect ask("max", "draft d") == "ok opened the draft d; imbalance 18, customers changing 1"
  })
}

test "an old assignment doesn't come back when redraws return the account to its old contact" {
  with_ring(() => {
    run_all("max", ["draft d", "assign mart to ann"])
    confirm_steps("sue", ["assign mart to cy"])
    confirm_steps("sue", ["assign mart to bo"])
    expect ask("max", "draft d")
      == "{skipped_mart}\nok opened the draft d; imbalance 36, customers changing 0"
    expect ask("max", "review") == "{skipped_mart}\n{changes_nothing}"
    run_all("max", ["resume"])
    expect ask("max", "assign mart to ann")
      == "  assigned: mart from bo to ann\nok assigned 1 account; imbalance 116, customers changing 3"
  })
}

test "a move to someone whom another redraw has retired is skipped" {
  with_region(() => {
    run_all("max", ["draft d", "move bridge to cy"])
    confirm_steps("max", ["retire cy"])
    expect ask("max", "draft d").starts_with("  skipped: bridge from bo to cy")
  })
}

// ## After an edit of the map

test "a move of a district that has since been removed is skipped" {
  with_region(() => {
    run_all("max", ["draft d", "move beach to bo", "remove customer surf-shop"])
    run_all("max", ["remove district beach"])
    expect ask("max", "draft d")
      .starts_with("  skipped: beach from cy to bo, since the map has changed\n")
  })
}

test "a move applies to a district that's removed and added again, unless a redraw moved it" {
  with_small_map(() => {
    run_all("max", ["draft d", "move x to bo"])
    was_redrawn = each(true, false)
    if was_redrawn { confirm_steps("sue", ["move x to cy"]) }
    run_all("sue", ["remove customer k", "remove district x", "district x cy 5 a b c"])
    expect ask("max", "draft d") == "{skipped_x}\n{opened_unchanged}"

    run_all("sue", ["remove district x", "district x ann 5 a b c"])
    expect ask("max", "draft d").contains(skipped_x) == was_redrawn
    expect owner_of("x") == if was_redrawn { "ann" } else { "bo" }
  })
}

test "an assignment applies to an account that's removed and made again, unless a redraw passed it" {
  with_small_map(() => {
    run_all("max", ["account mart bo 0", "draft d", "assign mart to ann"])
    was_redrawn = each(true, false)
    if was_redrawn { confirm_steps("sue", ["assign mart to cy"]) }
    for command in ["remove account mart", "account mart cy 0", "remove account mart"] {
      run_all("sue", [command])
      expect ask("max", "draft d") == "{skipped_mart}\n{opened_unchanged}"
    }

    run_all("sue", ["account mart bo 0"])
    expect ask("max", "draft d").contains(skipped_mart) == was_redrawn
    expect ask("max", "show territory ann").contains("mart") == not was_redrawn
  })
}

// ## The list of skipped moves

test "a district and a key account of one name are moved, and skipped, each by itself" {
  with_small_map(() => {
    run_all("max", ["account x ann 0", "draft d", "move x to bo", "assign x to bo"])
    (command, skipped) = each(("move x to cy", "x"), ("assign x to cy", "account x"))
    confirm_steps("sue", [command])
    expect ask("max", "draft d").lines().filter(line => line.contains("skipped"))
      == ["  skipped: {skipped} from ann to bo, since the map has changed"]
  })
}

test "skipped moves are listed before skipped assignments, and each in order of name" {
  with_small_map(() => {
    run_all("max", ["account n bo 0", "account m ann 2", "draft d"])
    run_all("max", ["assign n to cy", "assign m to bo", "move x to bo"])
    confirm_steps("sue", ["move x to cy", "assign m to cy", "assign n to ann"])
    expect ask("max", "draft d") == """
        skipped: x from ann to bo, since the map has changed
        skipped: account m from ann to bo, since the map has changed
        skipped: account n from bo to cy, since the map has changed
      ok opened the draft d; imbalance 33, customers changing 0
      """
  })
}

// ## Drafts that earlier builds saved

// Opens a draft that an earlier build saved, with one move of x from Ann to Bo. Before that,
// another manager's redraws pass x to each of these in turn.
fn open_old_draft(home: Name?, owners: [Name]) -> Text {
  var state = State.new()
  map = "district a ann 1\ndistrict b bo 1\ndistrict c cy 1\ndistrict x ann 1 a b c\ncustomer k x 1"
  _ = map_edits.load(edit state, map)
  old_move = Move { name: "x", from: "ann", to: "bo", home }
  state.save_draft(("max", "d"), [Step { moves: [old_move] }])

  other: DraftKey = ("sue", "e")
  for owner in owners {
    _ = drafting.open(edit state, other)
    _ = drafting.run(edit state, other, :move(["x"], owner))
    _ = redraws.confirm(edit state, other, state.stamp(other), Moment.epoch())
  }

  drafting.open(edit state, ("max", "d")).encode()
}

const opened_old = "ok opened the draft d; imbalance 1, customers changing"

test "a move that was saved with just its district's confirmed owner lasts until a redraw moves it" {
  expect open_old_draft("ann", []) == "{opened_old} 1\n"
  expect open_old_draft("ann", ["cy", "ann"]) == "{skipped_x}\n{opened_old} 0\n"
}

test "a move that was saved without its district's confirmed owner is skipped" {
  expect open_old_draft(none, []) == "{skipped_x}\n{opened_old} 0\n"
  expect open_old_draft(none, ["bo"]) == "{opened_old} 0\n"
}
