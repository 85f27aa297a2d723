import tasks
import server/scenarios
import ./console { ask, owner_of, restart_and_sign_in, run_all, sign_in, with_region, with_ring }

with scenarios

const stale = "error stale: the map or the draft has changed since your review, so review it again"

const bridge_list = """
    bo to cy: 1 customer, revenue 7,250.25
      districts: bridge
      customer  district   revenue  chain
      garage    bridge    7,250.25  -
  """

test "confirming redraws the map, and its handover lists are kept as they were" {
  with_region(() => {
    run_all("max", ["draft spring", "move bridge to cy", "review"])
    expect ask("max", "confirm") == "{bridge_list}\nok confirmed as redraw 1, with 1 handover list"
    expect owner_of("bridge") == "cy"
    expect ask("max", "drafts") == "ok 0 drafts"
    expect ask("max", "redraws").contains("Z  max      spring          1  7,250.25\n")

    run_all("max", ["remove customer garage"])
    for filter in ["", "bo", "cy"] {
      expect ask("max", "handovers 1 {filter}") == "{bridge_list}\nok 1 handover list from redraw 1"
    }

    expect ask("max", "handovers 1 ann") == "ok 0 handover lists from redraw 1"
    expect ask("max", "handovers 2") == "error missing: there's no redraw 2"
  })
}

test "only a draft that's in review can be confirmed" {
  with_region(() => {
    run_all("max", ["draft d", "move bridge to cy"])
    expect ask("max", "confirm") == "error conflict: review the draft first"
    run_all("max", ["review", "resume"])
    expect ask("max", "confirm") == "error conflict: review the draft first"
  })
}

test "any change to the map or the draft calls for a new review" {
  with_region(() => {
    run_all("max", ["draft d", "move bridge to cy", "review"])
    sign_in("other", "max")
    meanwhile = each(
      "customer garage bridge 1",
      "district beach cy 6",
      "pin garage",
      "account deli cy 0",
      "draft d;move lakes to ann;review",
      "draft d;discard;draft d;move lakes to ann",
      "draft e;move lakes to ann;review;confirm",
    )
    run_all("other", meanwhile.split(';').list())
    expect ask("max", "confirm") == stale
    run_all("max", ["close"])
    expect owner_of("bridge") == "bo"
  })
}

test "work on another draft, or an edit that changes nothing, leaves a review good" {
  with_region(() => {
    run_all("max", ["draft d", "move bridge to cy", "review"])
    sign_in("sue", "sue")
    run_all("sue", ["draft d", "move lakes to ann", "pin winery"])
    run_all("max", ["confirm"])
  })
}

test "of two drafts that together would split a territory, only one is confirmed" {
  with_region(() => {
    sign_in("sue", "sue")
    run_all("max", ["draft d", "move mill to bo", "review"])
    run_all("sue", ["draft d", "move farms to cy", "review"])
    answers = simulate(only: [], () => tasks.map(["max", "sue"], who => ask(who, "confirm")))
    expect answers.count(answer => answer.contains("ok confirmed as redraw 1")) == 1
    loser = ["max", "sue"][answers.find(stale) else panic("the other one is stale")]
    expect ask(loser, "review").contains("problem: ann's territory is split")
  })
}

test "a draft that's confirmed from two connections at once is one redraw" {
  with_region(() => {
    sign_in("other", "max")
    run_all("max", ["draft d", "move bridge to cy", "review"])
    run_all("other", ["draft d", "review"])
    answers = simulate(only: [], () => tasks.map(["max", "other"], who => ask(who, "confirm")))
    expect answers.has("error missing: the draft d has been confirmed or discarded")
    expect ask("max", "redraws").ends_with("ok 1 redraw")
  })
}

// This runs many times, each with a different fault: a crash, a power loss, a full disk or a failed
// sync.
test "whatever fails, a redraw is saved whole or not at all, and an acknowledged one is kept" {
  with_region(() => {
    sign_in("writer", "max")
    run_all("writer", ["draft d", "move bridge to cy", "move lakes to ann", "review"])
    answer = simulate(() => ask("writer", "confirm"))

    scenarios.close("max")
    sign_in("max", "max")

    // A confirm whose connection was cut may still be on its way to the disk. One answer has both
    // moves or neither even then, but several only have to agree once it's over.
    imbalance = ask("max", "territories").words().last() else ""
    expect imbalance is "2450" | "1550"
    scenarios.wait(1m)
    found = (
      owner_of("bridge"),
      owner_of("lakes"),
      ask("max", "drafts").ends_with("ok 1 draft"),
      ask("max", "handovers 1").ends_with("ok 2 handover lists from redraw 1"),
    )
    was_saved = found == ("cy", "ann", false, true)
    expect was_saved or found == ("bo", "cy", true, false)
    if answer.contains("ok confirmed") { expect was_saved }
    if answer.starts_with("error down: the change") { expect not was_saved }
  })
}

test "a draft that only assigns is reviewed and confirmed, and its list is kept" {
  list = """
      bo to ann: 3 customers, revenue 450.00
        accounts: mart
        customer  district  revenue  chain
        m1        a          100.00  mart
        m2        c           50.00  mart
        m3        d          300.00  mart
    """
  with_ring(() => {
    run_all("max", ["draft d", "assign mart to ann"])
    expect ask("max", "review") == """
        territory     workload  before   gives    gets   after
        ann           20 -> 24   20.00    0.00  450.00  470.00
        bo            14 -> 10  453.00  450.00    0.00    3.00
        whole region  56 -> 56  480.00  450.00  450.00  480.00
        from  to   districts  customers  revenue
        bo    ann          0          3   450.00
      ok revenue 450.00 changes hands with 3 customers; imbalance 36 -> 116; now confirm or resume
      """
    expect ask("max", "confirm") == "{list}\nok confirmed as redraw 1, with 1 handover list"
    restart_and_sign_in("later", "max")
    expect ask("later", "handovers 1") == "{list}\nok 1 handover list from redraw 1"
    expect ask("later", "accounts").contains("mart     ann ")
  })
}

test "of two drafts that pass one account at once, only one is confirmed" {
  with_ring(() => {
    run_all("max", ["draft d", "assign mart to ann", "review"])
    run_all("sue", ["draft d", "assign mart to cy", "review"])
    answers = simulate(only: [], () => tasks.map(["max", "sue"], who => ask(who, "confirm")))
    expect answers.count(answer => answer.contains("ok confirmed as redraw 1")) == 1
    loser = answers.find(stale) else panic("the other one is stale")
    expect ask(["max", "sue"][loser], "accounts").contains("mart     {["cy", "ann"][loser]} ")
  })
}
