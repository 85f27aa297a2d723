import tasks
import server/scenarios
import ./console {
  ask, confirm_steps, owner_of, restart_and_sign_in, run_all, sign_in, with_region, with_ring,
  with_small_map,
}

with scenarios

const stale = "error stale: the map or the draft has changed since your review, so review it again"

const bridge_list = """
    bo to cy: 1 customer, revenue 7,250.25
      districts: bridge
      customer  district   revenue  chain
      garage    bridge    7,250.25  -
  """

test "confirming redraws the map, and its handover lists are kept as they were" {
  with_region(() => {
    run_all("max", ["draft spring", "move bridge to cy", "review"])
    expect ask("max", "confirm") == "{bridge_list}\nok confirmed as redraw 1, with 1 handover list"
    expect owner_of("bridge") == "cy"
    expect ask("max", "drafts") == "ok 0 drafts"
    expect ask("max", "redraws").contains("Z  max      spring          1  7,250.25\n")

    run_all("max", ["remove customer garage"])
    for filter in ["", "bo", "cy"] {
      expect ask("max", "handovers 1 {filter}") == "{bridge_list}\nok 1 handover list from redraw 1"
    }

    expect ask("max", "handovers 1 ann") == "ok 0 handover lists from redraw 1"
    expect ask("max", "handovers 2") == "error missing: there's no redraw 2"
  })
}

test "only a draft that's in review can be confirmed" {
  with_region(() => {
    run_all("max", ["draft d", "move bridge to cy"])
    expect ask("max", "confirm") == "error conflict: review the draft first"
    run_all("max", ["review", "resume"])
    expect ask("max", "confirm") == "error conflict: review the draft first"
  })
}

test "any change to the map or the draft calls for a new review" {
  with_region(() => {
    run_all("max", ["draft d", "move bridge to cy", "review"])
    sign_in("other", "max")
    meanwhile = each(
      "customer garage bridge 1",
      "district beach cy 6",
      "pin garage",
      "account deli cy 0",
      "draft d;move lakes to ann;review",
      "draft d;discard;draft d;move lakes to ann",
      "draft e;move lakes to ann;review;confirm",
    )
    run_all("other", meanwhile.split(';').list())
    expect ask("max", "confirm") == stale
    run_all("max", ["close"])
    expect owner_of("bridge") == "bo"
  })
}

test "work on another draft, or an edit that changes nothing, leaves a review good" {
  with_region(() => {
    run_all("max", ["draft d", "move bridge to cy", "review"])
    sign_in("sue", "sue")
    run_all("sue", ["draft d", "move lakes to ann", "pin winery"])
    run_all("max", ["confirm"])
  })
}

test "a draft doesn't take a district from the owner that another redraw gave it" {
  with_region(() => {
    run_all("max", ["draft d", "move bridge to cy", "move lakes to ann"])
    sign_in("sue", "sue")
    confirm_steps("sue", ["move bridge to ann"])
    expect ask("max", "review").contains("skipped: bridge from bo to cy, since the map has changed")
    run_all("max", ["confirm"])
    expect owner_of("bridge") == "ann" and owner_of("lakes") == "ann"
  })
}

test "nor does a draft that once passed the district through that owner's hands" {
  with_region(() => {
    last = each("bo", "cy")
    run_all("max", ["draft d", "move bridge to ann", "move bridge to {last}"])
    sign_in("sue", "sue")
    confirm_steps("sue", ["move bridge to ann"])
    expect owner_of("bridge") == "ann"
    expect ask("max", "draft d").starts_with("  skipped: bridge from ann to {last}, since")

    // A move that's made after the redraw is meant.
    expect not ask("max", "move bridge to {last}").contains("skipped")
    expect owner_of("bridge") == last
  })
}

const skipped_x = "  skipped: x from ann to bo, since the map has changed"
const opened_unchanged = "ok opened the draft d; imbalance 18, customers changing 0"
const changes_nothing = "error conflict: the draft changes nothing"

test "an old move doesn't come back when redraws return the district to its old owner" {
  with_small_map(() => {
    run_all("max", ["draft d", "move x to bo"])
    confirm_steps("sue", ["move x to bo"])
    run_all("max", ["move x to ann"])
    confirm_steps("sue", ["move x to ann"])
    expect ask("max", "draft d") == opened_unchanged
    expect ask("max", "review") == changes_nothing
    expect ask("max", "undo")
      == "{skipped_x}\nok undid one step; imbalance 18, customers changing 0"
  })
}

test "a move that a redraw has ended stays skipped after a restart, until it's made again" {
  with_small_map(() => {
    run_all("max", ["draft d", "move x to bo"])
    confirm_steps("sue", ["move x to cy"])
    confirm_steps("sue", ["move x to ann"])
    restart_and_sign_in("later", "max")
    expect ask("later", "draft d") == "{skipped_x}\n{opened_unchanged}"
    expect ask("later", "review") == "{skipped_x}\n{changes_nothing}"
    expect ask("later", "move x to bo")
      == "  moved: x from ann to bo\nok moved 1 district; imbalance 18, customers changing 1"

    run_all("later", ["review"])
    expect ask("later", "confirm") == """
        ann to bo: 1 customer, revenue 100.00
          districts: x
          customer  district  revenue  chain
          k         x          100.00  -
      ok confirmed as redraw 3, with 1 handover list
      """
  })
}

test "a redraw that leaves a district alone leaves its moves alone" {
  with_small_map(() => {
    run_all("max", ["draft d", "move x to bo"])
    confirm_steps("sue", ["hire dee", "retire cy to dee"])
    expect ask("max", "draft d") == "ok opened the draft d; imbalance 18, customers changing 1"
  })
}

test "a move applies to a district that's removed and added again, unless a redraw moved it" {
  with_small_map(() => {
    run_all("max", ["draft d", "move x to bo"])
    was_redrawn = each(true, false)
    if was_redrawn { confirm_steps("sue", ["move x to cy"]) }
    run_all("sue", ["remove customer k", "remove district x", "district x cy 5 a b c"])
    expect ask("max", "draft d") == "{skipped_x}\n{opened_unchanged}"

    run_all("sue", ["remove district x", "district x ann 5 a b c"])
    expect ask("max", "draft d").contains(skipped_x) == was_redrawn
    expect owner_of("x") == if was_redrawn { "ann" } else { "bo" }
  })
}

test "of two drafts that together would split a territory, only one is confirmed" {
  with_region(() => {
    sign_in("sue", "sue")
    run_all("max", ["draft d", "move mill to bo", "review"])
    run_all("sue", ["draft d", "move farms to cy", "review"])
    answers = simulate(only: [], () => tasks.map(["max", "sue"], who => ask(who, "confirm")))
    expect answers.count(answer => answer.contains("ok confirmed as redraw 1")) == 1
    loser = ["max", "sue"][answers.find(stale) else panic("the other one is stale")]
    expect ask(loser, "review").contains("problem: ann's territory is split")
  })
}

test "a draft that's confirmed from two connections at once is one redraw" {
  with_region(() => {
    sign_in("other", "max")
    run_all("max", ["draft d", "move bridge to cy", "review"])
    run_all("other", ["draft d", "review"])
    answers = simulate(only: [], () => tasks.map(["max", "other"], who => ask(who, "confirm")))
    expect answers.has("error missing: the draft d has been confirmed or discarded")
    expect ask("max", "redraws").ends_with("ok 1 redraw")
  })
}

// This runs many times, each with a different fault: a crash, a power loss, a full disk or a failed
// sync.
test "whatever fails, a redraw is saved whole or not at all, and an acknowledged one is kept" {
  with_region(() => {
    sign_in("writer", "max")
    run_all("writer", ["draft d", "move bridge to cy", "move lakes to ann", "review"])
    answer = simulate(() => ask("writer", "confirm"))

    scenarios.close("max")
    sign_in("max", "max")

    // A confirm whose connection was cut may still be on its way to the disk. One answer has both
    // moves or neither even then, but several only have to agree once it's over.
    imbalance = ask("max", "territories").words().last() else ""
    expect imbalance is "2450" | "1550"
    scenarios.wait(1m)
    found = (
      owner_of("bridge"),
      owner_of("lakes"),
      ask("max", "drafts").ends_with("ok 1 draft"),
      ask("max", "handovers 1").ends_with("ok 2 handover lists from redraw 1"),
    )
    was_saved = found == ("cy", "ann", false, true)
    expect was_saved or found == ("bo", "cy", true, false)
    if answer.contains("ok confirmed") { expect was_saved }
    if answer.starts_with("error down: the change") { expect not was_saved }
  })
}

test "a draft that only assigns is reviewed and confirmed, and its list is kept" {
  list = """
      bo to ann: 3 customers, revenue 450.00
        accounts: mart
        customer  district  revenue  chain
        m1        a          100.00  mart
        m2        c           50.00  mart
        m3        d          300.00  mart
    """
  with_ring(() => {
    run_all("max", ["draft d", "assign mart to ann"])
    expect ask("max", "review") == """
        territory     workload  before   gives    gets   after
        ann           20 -> 24   20.00    0.00  450.00  470.00
        bo            14 -> 10  453.00  450.00    0.00    3.00
        whole region  56 -> 56  480.00  450.00  450.00  480.00
        from  to   districts  customers  revenue
        bo    ann          0          3   450.00
      ok revenue 450.00 changes hands with 3 customers; imbalance 36 -> 116; now confirm or resume
      """
    expect ask("max", "confirm") == "{list}\nok confirmed as redraw 1, with 1 handover list"
    restart_and_sign_in("later", "max")
    expect ask("later", "handovers 1") == "{list}\nok 1 handover list from redraw 1"
    expect ask("later", "accounts").contains("mart     ann ")
  })
}

const skipped_mart = "  skipped: account mart from bo to ann, since the map has changed"

test "an old assignment doesn't come back when redraws return the account to its old contact" {
  with_ring(() => {
    run_all("max", ["draft d", "assign mart to ann"])
    confirm_steps("sue", ["assign mart to cy"])
    confirm_steps("sue", ["assign mart to bo"])
    expect ask("max", "draft d")
      == "{skipped_mart}\nok opened the draft d; imbalance 36, customers changing 0"
    expect ask("max", "review") == "{skipped_mart}\n{changes_nothing}"
    run_all("max", ["resume"])
    expect ask("max", "assign mart to ann")
      == "  assigned: mart from bo to ann\nok assigned 1 account; imbalance 116, customers changing 3"
  })
}

test "an assignment applies to an account that's removed and made again, unless a redraw passed it" {
  with_small_map(() => {
    run_all("max", ["account mart bo 0", "draft d", "assign mart to ann"])
    was_redrawn = each(true, false)
    if was_redrawn { confirm_steps("sue", ["assign mart to cy"]) }
    for command in ["remove account mart", "account mart cy 0", "remove account mart"] {
      run_all("sue", [command])
      expect ask("max", "draft d") == "{skipped_mart}\n{opened_unchanged}"
    }

    run_all("sue", ["account mart bo 0"])
    expect ask("max", "draft d").contains(skipped_mart) == was_redrawn
    expect ask("max", "show territory ann").contains("mart") == not was_redrawn
  })
}

test "a district and a key account of one name are moved, and skipped, each by itself" {
  with_small_map(() => {
    run_all("max", ["account x ann 0", "draft d", "move x to bo", "assign x to bo"])
    (command, skipped) = each(("move x to cy", "x"), ("assign x to cy", "account x"))
    confirm_steps("sue", [command])
    expect ask("max", "draft d").lines().filter(line => line.contains("skipped"))
      == ["  skipped: {skipped} from ann to bo, since the map has changed"]
  })
}

test "of two drafts that pass one account at once, only one is confirmed" {
  with_ring(() => {
    run_all("max", ["draft d", "assign mart to ann", "review"])
    run_all("sue", ["draft d", "assign mart to cy", "review"])
    answers = simulate(only: [], () => tasks.map(["max", "sue"], who => ask(who, "confirm")))
    expect answers.count(answer => answer.contains("ok confirmed as redraw 1")) == 1
    loser = answers.find(stale) else panic("the other one is stale")
    expect ask(["max", "sue"][loser], "accounts").contains("mart     {["cy", "ann"][loser]} ")
  })
}

// ## A draft's last move

test "an earlier move doesn't beat the last one when its owner is hired back" {
  with_small_map(() => {
    run_all("max", ["draft d", "move x to bo"])
    confirm_steps("sue", ["retire bo to cy"])
    run_all("max", ["move x to cy"])
    confirm_steps("sue", ["hire bo", "move b to bo"])
    expect not ask("max", "review").contains("skipped")
    expect ask("max", "confirm") == """
        ann to cy: 1 customer, revenue 100.00
          districts: x
          customer  district  revenue  chain
          k         x          100.00  -
      ok confirmed as redraw 3, with 1 handover list
      """
  })
}

test "the last move counts although an earlier one is skipped, until it's undone" {
  with_small_map(() => {
    run_all("max", ["draft d", "move x to bo", "move x to cy"])
    confirm_steps("sue", ["retire bo to cy"])
    restart_and_sign_in("later", "max")
    expect ask("later", "draft d") == "ok opened the draft d; imbalance 113, customers changing 1"
    expect ask("later", "undo")
      == "{skipped_x}\nok undid one step; imbalance 13, customers changing 0"
  })
}

test "if the last move is skipped, no earlier one applies instead" {
  (step, imbalance, owner) = each(("retire cy to bo", 13, "ann"), ("move x to bo", 18, "bo"))
  with_small_map(() => {
    run_all("max", ["draft d", "move x to bo", "move x to cy"])
    confirm_steps("sue", [step])
    expect ask("max", "draft d") == """
        skipped: x from bo to cy, since the map has changed
      ok opened the draft d; imbalance {imbalance}, customers changing 0
      """
    expect owner_of("x") == owner
  })
}

test "the last assignment counts although an earlier one is skipped" {
  with_small_map(() => {
    run_all("max", ["account m ann 0", "customer s a 7 m"])
    run_all("max", ["draft d", "assign m to bo", "assign m to cy"])
    confirm_steps("sue", ["retire bo to cy"])
    expect not ask("max", "review").contains("skipped")
    expect ask("max", "confirm") == """
        ann to cy: 1 customer, revenue 7.00
          accounts: m
          customer  district  revenue  chain
          s         a            7.00  m
      ok confirmed as redraw 2, with 1 handover list
      """
  })
}

test "naming the present owner doesn't end a skipped move, but a move away and back does" {
  with_small_map(() => {
    run_all("max", ["draft d", "move x to bo"])
    confirm_steps("sue", ["retire bo to cy"])
    expect ask("max", "move x to ann") == "error conflict: ann has that already"
    expect ask("max", "draft d").starts_with(skipped_x)

    run_all("max", ["move x to cy"])
    expect ask("max", "move x to ann")
      == "  moved: x from cy to ann\nok moved 1 district; imbalance 13, customers changing 0"
    confirm_steps("sue", ["hire bo", "move b to bo"])
    expect ask("max", "review") == changes_nothing
  })
}

test "skipped moves are listed before skipped assignments, and each in order of name" {
  with_small_map(() => {
    run_all("max", ["account n bo 0", "account m ann 2", "draft d"])
    run_all("max", ["assign n to cy", "assign m to bo", "move x to bo"])
    confirm_steps("sue", ["move x to cy", "assign m to cy", "assign n to ann"])
    expect ask("max", "draft d") == """
        skipped: x from ann to bo, since the map has changed
        skipped: account m from ann to bo, since the map has changed
        skipped: account n from bo to cy, since the map has changed
      ok opened the draft d; imbalance 33, customers changing 0
      """
  })
}
