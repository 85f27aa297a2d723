// These tests break each rule in `State.rules` on purpose, which the commands never do.
import ./map_edits
import ./reply

const redraw = Redraw { manager: "max", draft: "d", at: Moment.epoch(), customers: 0, revenue: 0 }
const handover = Handover { from: "bo", to: "ann", districts: ["c"], customers: [] }

// Whether the rules allow this edit of a row of four districts, a to d. Ann has the first three.
fn is_allowed(is_redraw: Bool, make_edit: fn(edit State) fails reply.Refusal) -> Bool {
  var before = State.new()
  _ = map_edits.load(edit before, """
    district a ann 1
    district b ann 1 a
    district c ann 1 b
    district d bo 1 c
    account mart bo 1
    customer outlet b 5 mart
    customer kiosk b 5 deli
    customer shop a 5
    pin shop
    """)
  before.save_draft(("max", "d"), [])
  before.redraws.insert(1, redraw)
  before.redraw_counts.put("c", 1)
  before.handovers.insert((1, "bo", "ann"), handover)

  var after = copy before, tx = saved_state.fake_tx("", Moment.epoch())
  make_edit(edit after)
  if is_redraw { after.redraws.insert(2, redraw) }
  saved_state.run_rules(before, after, edit tx)
  tx.broken_rule is none
}

fn give(edit state: State, name: Name, rep: Name) {
  state.districts.put(name, DistrictRow { ..state.district(name), rep })
}

fn give_and_count(edit state: State, name: Name, rep: Name) {
  give(edit state, name, rep)
  state.redraw_counts.put(name, state.times_redrawn(:district, name) + 1)
}

test "a district changes hands only in a redraw" {
  expect is_allowed(true, state => give_and_count(edit state, "c", "bo"))
  expect not is_allowed(false, state => give(edit state, "c", "bo"))
}

test "a redraw can't split a territory or move a pinned customer" {
  expect not is_allowed(true, state => give_and_count(edit state, "b", "cy"))
  expect not is_allowed(true, state => give_and_count(edit state, "a", "cy"))
}

test "a redraw can't change revenue" {
  is_redraw = each(true, false)
  expect is_redraw != is_allowed(is_redraw, state => {
    state.customers.put("shop", CustomerRow { ..state.customer("shop"), revenue: 1 })
  })
}

test "a redraw and its lists can't be changed or removed" {
  expect not is_allowed(false, state => state.redraws.put(1, Redraw { ..redraw, revenue: 1 }))
  expect not is_allowed(true, state => state.redraws.remove(1))
  expect not is_allowed(false, state => state.handovers.remove((1, "bo", "ann")))
}

test "a district's count of redraws goes up just when one moves it, and is never dropped" {
  expect not is_allowed(true, state => give(edit state, "c", "bo"))
  is_redraw = each(true, false)
  expect not is_allowed(is_redraw, state => state.redraw_counts.put("b", 1))
  expect not is_allowed(is_redraw, state => state.redraw_counts.remove("c"))
}

test "a draft can't be changed without a new revision" {
  steps: List<Step> = [Step { hired: "cy" }]
  expect is_allowed(false, state => state.save_draft(("max", "d"), steps))
  revision = each(0, 1, 2)
  expect not is_allowed(false, state => state.drafts.put(("max", "d"), Draft { revision, steps }))
}

test "making, changing or removing a key account gives nobody to someone else" {
  expect is_allowed(false, state => state.accounts.put("deli", AccountRow {
    rep: "ann",
    workload: 1,
  }))

  name: Name = each("mart", "deli")
  rep: Name = if name == "mart" { "ann" } else { "bo" }
  expect not is_allowed(false, state => state.accounts.put(name, AccountRow { rep, workload: 1 }))
  expect not is_allowed(false, state => state.accounts.remove("mart"))
}

test "a key account's contact has to be on the map" {
  expect not is_allowed(false, state => state.accounts.put("new", AccountRow {
    rep: "zed",
    workload: 1,
  }))
}

test "a key account's count of redraws goes up just when one passes it" {
  (is_passed, is_noted) = (each(true, false), each(true, false))
  expect (is_passed == is_noted) == is_allowed(true, state => {
    if is_passed {
      state.accounts.put("mart", AccountRow { rep: "ann", workload: 1 })
    }

    if is_noted { state.account_redraw_counts.put("mart", 1) }
  })
}
