// Tests that a line is either refused, or read as its writer meant it.
import unicode
import server/scenarios
import ./console { ask, load_of, run_all, with_small_map }
import ./drafting
import ./map_edits
import ./reply { Refusal }
import ./state { AccountRow, CustomerRow, DistrictRow, State }
import ./views

with scenarios

fn read_line(line: Str) -> Command { parse(words_of(line.bytes)) }

// Returns "" if the line is read.
fn refusal_of(line: Str) -> Text {
  _ = read_line(line) catch Refusal(why) { return why.encode() }
  ""
}

// Carries out a line on data that an earlier build saved, as Max with his draft open.
fn run_line(edit state: State, line: Str) -> Text {
  answer = match read_line(line) {
    :edit_map(map_edit) => map_edits.run_one(edit state, map_edit)
    :edit_draft(draft_edit) => drafting.run(edit state, ("max", "d"), draft_edit)
    :show(view) => views.show(state.plan(), view)
    else => panic("the tests send no other command")
  }

  answer.encode()
}

fn facts_of_k() -> Text {
  ask("max", "show customer k").lines()[1].words().list().join(" ")
}

const k_as_it_was = "k x ann 100.00 - no"

// ## Revenues

const no_separator = "write the revenue with no separator for thousands, and at most two decimals"

test "a revenue that may have a separator for thousands is refused" {
  with_small_map(() => {
    for revenue in ["1.234", "23.000", "23.500", "23.0000", "23 000", "23 500.50", "23 500,50"] {
      expect ask("max", "customer k x {revenue}") == "error syntax: {no_separator}"
      expect facts_of_k() == k_as_it_was
    }

    expect ask("max", load_of(["customer j b 5", "customer k x 23.000"]))
      == "error syntax: line 2: {no_separator}, so nothing is loaded"
    expect ask("max", "show customer j") == "error missing: there's no customer called j"
  })
}

test "a chain may be a number, wherever it can't be the rest of the revenue" {
  with_small_map(() => {
    for (typed, saved) in [
      ("23.5", "23.50 -"),
      ("23.00 100", "23.00 100"),
      ("23000 100", "23,000.00 100"),
      ("23 76", "23.00 76"),
      ("23 7-eleven", "23.00 7-eleven"),
      ("23 1000", "23.00 1000"),
      ("23 500.com", "23.00 500.com"),
      ("23 50é", "23.00 50é"),
    ] {
      run_all("max", ["customer k x {typed}"])
      expect facts_of_k() == "k x ann {saved} no"
    }
  })
}

type ThreeDigits = Int where 0 <= it <= 999
type TwoDigits = Int where 0 <= it <= 99

test "however a revenue's digits are grouped, it's read as that amount or refused" (
  groups: [ThreeDigits; 3],
  cents: TwoDigits?,
  has_chain: Bool,
) {
  whole = groups[..each(1..=3)].map(group => group.zero_pad(3)).join("").to_int()
    else panic("it's all digits")
  amount = Cents(100 * whole + (cents else 0))
  chain: Name? = if has_chain { "mart" } else { none }
  meant = Command.edit_map(:put_customer("k", "x", amount, chain))

  (separator, point) =
    (each("", ",", ".", " ", "\t", "'", "_", "\u{a0}", "\u{202f}"), each(".", ","))
  decimals = if cents is some(number) { "{point}{number.zero_pad(2)}" } else { "" }
  revenue = "{whole.with_commas().replace(",", separator)}{decimals}"
  found = read_line("customer k x {revenue} {chain else ""}") catch Refusal(why) {
    expect why.reason is :syntax
    expect (separator != "" and whole >= 1_000) or decimals.starts_with(",")
    return
  }

  expect found == meant
}

// ## Invisible characters

test "an invisible character can't make a twin" {
  (invisible, code) = each(("\u{200b}", "U+200B"), ("\u{ad}", "U+00AD"))
  with_small_map(() => {
    run_all("max", ["customer k x 100 mart", "draft d"])
    for line in [
      "customer j b 5 mart~",
      "customer k~ x 100",
      "district y ann~ 1 a",
      "account mart~ ann 1",
      "hire ann~",
    ] {
      expect ask("max", line.replace("~", invisible))
        == "error syntax: a name can't have the invisible character {code}"
    }

    run_all("max", ["customer café b 5"])
  })
}

// The lines that can save a name, with a ~ at each name in turn.
const naming_lines: List<Str> = [
  "district ~ ann 1",
  "district y ~ 1",
  "district y ann 1 ~",
  "district y ann 1 a b ~",
  "customer ~ x 100",
  "customer k ~ 100",
  "customer ~ x 100 mart",
  "customer k ~ 100 mart",
  "customer k x 100 ~",
  "account ~ ann 1",
  "account mart ~ 1",
  "hire ~",
]

test "no line saves a name with any of the default ignorable characters, anywhere in it" {
  line = naming_lines[each(0..naming_lines.size)]
  ranges = unicode.property_ranges("Default_Ignorable_Code_Point") else panic("Unicode has it")
  for range in ranges.chunks(2) {
    for code in range[0]..=range[1] {
      c = Char.of(u32(code)) else panic("it's a character")
      why = if c.is_unsafe_to_print() {
        "a name is one printable word of up to 64 bytes"
      } else {
        "a name can't have the invisible character U+{code.hex(4).upper_ascii()}"
      }

      for name in ["{c}", "{c}né", "n{c}é", "né{c}"] {
        expect refusal_of(line.replace("~", name)) == "error syntax: {why}\n"
      }
    }
  }
}

test "any other printable character may be in a name" (c: Char) {
  if c.is_space() or c.is_unsafe_to_print() or unicode.is_default_ignorable(c) { return }
  for line in naming_lines { expect refusal_of(line.replace("~", "n{c}")) == "" }
}

test "saved names that have an invisible character can still be shown, moved and removed" {
  (district, rep, customer, chain) = ("y\u{200b}", "bo\u{200b}", "k\u{200b}", "m\u{200b}")
  var state = State.new()
  state.districts.put("a", DistrictRow { rep: "ann", workload: 1 })
  state.districts.put(district, DistrictRow { rep, workload: 1 })
  state.accounts.put(chain, AccountRow { rep, workload: 1 })
  state.customers.put(customer, CustomerRow { district, revenue: 100, chain, is_pinned: false })
  state.save_draft(("max", "d"), [])
  for line in [
    "show customer {customer}",
    "show chain {chain}",
    "show district {district}",
    "show territory {rep}",
    "border a {district}",
    "pin {customer}",
    "unpin {customer}",
    "assign {chain} to ann",
    "move a to {rep}",
    "move {district} to ann",
    "retire {rep} to ann",
    "remove customer {customer}",
    "remove account {chain}",
    "remove border a {district}",
    "remove district {district}",
  ] {
    expect run_line(edit state, line) succeeds
  }

  expect (state.districts.size(), state.accounts.size(), state.customers.size()) == (1, 0, 0)
}

// ## Notes at the end of a line

test "a note at the end of a line doesn't become a chain" {
  with_small_map(() => {
    for line in ["customer k x 100 #check", "account #check ann 1"] {
      expect ask("max", line)
        == "error syntax: a chain can't begin with #, and a comment needs its own line"
    }

    expect facts_of_k() == k_as_it_was
    run_all("max", ["customer #1 b 5 no#1", "district #2 #dee 1 a"])
  })
}

test "a saved chain that begins with # stays until it's edited" {
  var state = State.new()
  _ = map_edits.load(edit state, "district x ann 1\ncustomer k x 100")
  state.customers.put("k", CustomerRow { ..state.customer("k"), chain: "#check" })
  state.accounts.put("#check", AccountRow { rep: "ann", workload: 1 })
  _ = run_line(edit state, "remove account #check")
  expect run_line(edit state, "show chain #check").ends_with("ok 1 customer, revenue 100.00\n")
  _ = run_line(edit state, "customer k x 100")
  expect state.customer("k").chain is none
}

test "whatever edit a note follows, and whatever it says, it's never saved" (words: [Name; 2]) {
  var state = State.new()
  _ = map_edits.load(
    edit state,
    "district a ann 1\ndistrict b bo 1 a\ncustomer k a 1\naccount mart ann 1",
  )
  line = each(
    "district c cy 1",
    "district c cy 1 a",
    "border a b",
    "customer j a 5",
    "customer j a 5.00 deli",
    "account deli bo 1",
    "pin k",
    "unpin k",
    "remove district b",
    "remove border a b",
    "remove customer k",
    "remove account mart",
  )
  note = each("#", "#{words[0]}", "# {words[0]}", "#{words[0]} {words[1]}")
  var noted = copy state
  expect map_edits.load(edit noted, "{line} {note}") fails Refusal { .. }
  expect map_edits.load(edit state, "{note}\n{line}").summary == "loaded 1 edit"
}
