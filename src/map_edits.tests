import server/scenarios { close, wait, write_bytes }
import ./console { ask, contact_of, load_of, run_all, with_ring, with_server, with_small_map }
import ./reply { Refusal }

with scenarios

const unchanged = "error broken: 1 problem, so the map is unchanged"

test "no edit can leave a territory in pieces" {
  with_server(() => {
    run_all("max", [
      "district a ann 1",
      "district b ann 1 a",
      "district c ann 1 b",
      "district x bo 1 a c",
    ])
    split = "  problem: ann's territory is split, with no way from a to"
    expect ask("max", "district d ann 1") == "{split} d\n{unchanged}"
    expect ask("max", "district d ann 1 x") == "{split} d\n{unchanged}"
    expect ask("max", "remove border c b") == "{split} c\n{unchanged}"
    expect ask("max", "remove district b") == "{split} c\n{unchanged}"

    run_all("max", ["border a c", "border c a", "remove district b"])
    expect ask("max", "remove border a c") == "{split} c\n{unchanged}"
  })
}

test "a bad edit of a district or a border is told why" {
  with_server(() => {
    run_all("max", ["district a ann 1", "district b bo 100000"])
    for (command, answer) in [
      ("district a bo 1", "conflict: a belongs to ann, and only a draft can move it"),
      ("district c cy 1 z", "missing: there's no district called z"),
      ("remove district c", "missing: there's no district called c"),
      ("border a a", "conflict: a can't border itself"),
      ("remove border a b", "missing: a doesn't border b"),
      ("district a ann 100001", "syntax: a workload is a whole number from 0 to 100000"),
      ("district a ann -1", "syntax: a workload is a whole number from 0 to 100000"),
      ("district a\u{1b}[2J ann 1", "syntax: a name is one printable word of up to 64 bytes"),
    ] {
      expect ask("max", command) == "error {answer}"
    }
  })
}

test "a district's line only adds borders, and only to districts that are there already" {
  with_small_map(() => {
    run_all("max", ["district x ann 6 a"])
    expect ask("max", "show district x").starts_with("  neighbors: a b(bo) c(cy)\n")
    expect ask("max", load_of(["district p ann 1 q", "district q ann 1 a"]))
      == "error missing: line 1: there's no district called q, so nothing is loaded"
  })
}

test "a district has at most 50 neighbors" {
  var state = State.new()
  apply(edit state, :put_district("hub", "ann", 1, []))
  for i in 0..50 { apply(edit state, :put_district("d{i}", "ann", 1, ["hub"])) }
  expect apply(edit state, :put_district("more", "ann", 1, ["hub"])) fails Refusal {
    reason: :full,
    ..,
  }
}

test "a load is only checked at its end" {
  with_server(() => {
    edits = "# two islands, and then a bridge\ndistrict a ann 1\n\ndistrict b ann 2\r\nborder a b"
    expect ask("max", "load\n{edits}\nend") == "ok loaded 3 edits"
  })
}

test "a load with a fault changes nothing, and none of its lines is run as a command" {
  with_server(() => {
    (line, answer) = each(
      ("territories", "syntax: line 2: that isn't an edit of the map, so nothing is loaded"),
      ("border a z", "missing: line 2: there's no district called z, so nothing is loaded"),
      ("district b ann 1", "broken: 1 problem, so the map is unchanged"),
    )
    expect ask("max", "load\ndistrict a ann 1\n{line}\ndistrict c cy 1\nend")
      .ends_with("error {answer}")
    expect ask("max", "territories") == "ok 0 territories, fair share 0, imbalance 0"
  })
}

test "a load may be typed slowly, and one that never ends changes nothing" {
  with_server(() => {
    expect write_bytes("max", "load\ndistrict a ann 1\n", 1s).bytes() == ""
    wait(2m)
    expect ask("max", "end") == "ok loaded 1 edit"

    expect write_bytes("max", "load\nremove district a\n", 1s).bytes() == ""
    close("max")
    console.sign_in("sue", "sue")
    expect ask("sue", "territories").ends_with("ok 1 territory, fair share 1, imbalance 0")
  })
}

const two_territories: List<Str> = [
  "district a ann 1",
  "district b ann 1 a",
  "district x bo 1 b",
  "customer shop a 10.50 mart",
]

test "no edit can give a chain two contacts" {
  with_server(() => {
    run_all("max", two_territories)
    run_all("max", ["customer kiosk b 0 mart", "customer stall x 3"])
    expect ask("max", "customer stall x 3 mart")
      == "  problem: the chain mart has two contacts, ann for kiosk and bo for stall\n{unchanged}"
  })
}

test "a customer whose chain is written as -, the way that tables show none, is in no chain" {
  with_server(() => {
    run_all("max", two_territories)
    run_all("max", ["customer kiosk a 1 -", "customer stall b 1 -", "draft d"])
    expect ask("max", "move b to bo") == """
        moved: b from ann to bo
      ok moved 1 district; imbalance 1, customers changing 1
      """
    run_all("max", ["customer cart x 1 -"])
  })
}

test "no edit can give a customer or a district to someone else" {
  with_server(() => {
    run_all("max", two_territories)
    run_all("max", ["pin shop", "customer shop b 11"])
    expect ask("max", "customer shop x 11")
      == "error conflict: shop can't leave ann's territory without a draft"

    run_all("max", ["unpin shop"])
    trick = each("remove customer shop\ncustomer shop x 11", "remove district a\ndistrict a cy 1")
    expect ask("max", "load\n{trick}\nend")
      == "error conflict: only a draft can give a district or a customer to another representative"
  })
}

test "new facts about a customer leave its pin alone" {
  var state = State.new()
  _ = load(edit state, "district a ann 1\ncustomer shop a 1\npin shop\ncustomer shop a 2.5 mart")
  expect state.customer("shop")
    == CustomerRow { district: "a", revenue: 250, chain: "mart", is_pinned: true }
  _ = load(edit state, "unpin shop")
  expect not state.customer("shop").is_pinned
}

const unpin_first = "is pinned, and you have to unpin it first"

test "a pinned customer can't be removed, even by a load that adds it again" {
  with_small_map(() => {
    run_all("max", ["pin k"])
    expect ask("max", "remove customer k") == "error conflict: k {unpin_first}"
    expect ask("max", "load\nremove customer k\ncustomer k x 120\nend")
      == "error conflict: line 1: k {unpin_first}, so nothing is loaded"
    expect ask("max", "show customer k").contains("100.00  -      yes")

    run_all("max", ["customer k x 120"])
    expect ask("max", "show customer k").contains("120.00  -      yes")
  })
}

test "a load's pins, unpins and removals count in order" {
  with_small_map(() => {
    run_all("max", ["pin k"])
    expect ask("max", "load\nunpin k\nremove customer k\nend") == "ok loaded 2 edits"
    expect ask("max", "show customer k") == "error missing: there's no customer called k"

    expect ask("max", "load\ncustomer j b 5\npin j\nremove customer j\nend")
      == "error conflict: line 3: j {unpin_first}, so nothing is loaded"
    expect ask("max", "show customer j") == "error missing: there's no customer called j"
  })
}

test "a bad edit of a customer is told why" {
  with_server(() => {
    run_all("max", two_territories)
    for (command, answer) in [
      ("customer kiosk z 1", "missing: there's no district called z"),
      ("pin kiosk", "missing: there's no customer called kiosk"),
      ("remove customer kiosk", "missing: there's no customer called kiosk"),
      ("remove district a", "conflict: a still has customers"),
    ] {
      expect ask("max", command) == "error {answer}"
    }

    for revenue in ["-1", "10000000000.01", "1,000", "lots"] {
      expect ask("max", "customer kiosk a {revenue}")
        == "error syntax: a revenue is a number from 0 to 10000000000.00, with at most two decimals"
    }

    run_all("max", ["customer kiosk b 10000000000", "remove customer shop", "remove district a"])
  })
}

test "a key account's workload counts in its contact's, the fair share and the imbalance" {
  with_small_map(() => {
    run_all("max", ["account deli bo 100000", "account deli bo 7"])
    expect ask("max", "territories") == """
        territory  districts  revenue  workload  gap
        ann                2   100.00        15   +1
        bo                 1     0.00        17   +3
        cy                 1     0.00        10   -4
      ok 3 territories, fair share 14, imbalance 26
      """
    run_all("max", ["remove account deli"])
    expect ask("max", "territories").ends_with("fair share 11, imbalance 18")
  })
}

test "a bad edit of a key account is told why" {
  with_small_map(() => {
    run_all("max", ["account deli bo 1"])
    for (command, answer) in [
      (
        "account deli cy 1",
        "conflict: deli belongs to bo, and only a draft can give it to someone else",
      ),
      ("account mart zed 1", "missing: there's no territory called zed"),
      ("remove account mart", "missing: there's no account called mart"),
      ("account mart bo 100001", "syntax: a workload is a whole number from 0 to 100000"),
      ("account - bo 1", "syntax: - stands for no chain, so it can't be an account"),
    ] {
      expect ask("max", command) == "error {answer}"
    }

    expect ask("max", "load\nremove account deli\naccount deli cy 1\nend")
      .starts_with("error conflict")
    expect ask("max", "load\naccount mart dee 1\ndistrict d dee 1\nend")
      .starts_with("error missing")
  })
}

test "a key account's contact can't lose their last district" {
  with_small_map(() => {
    run_all("max", ["account deli bo 1"])
    expect ask("max", "remove district b")
      == "  problem: bo has no districts, and needs one or has to retire\n{unchanged}"
    run_all("max", ["load\nremove district b\ndistrict y bo 1\nend"])
    run_all("max", ["load\nremove district y\nremove account deli\nend"])
  })
}

test "no edit of a key account, or of a customer's chain, can give a customer to someone else" {
  with_ring(() => {
    before = ask("max", "territories")
    for lines in [
      "account mart cy 4",
      "customer p b 20 mart",
      "customer m1 a 100",
      "remove account mart",
    ] {
      expect ask("max", lines).starts_with("error conflict: ")
      expect ask("max", load_of([lines])).starts_with("error conflict: ")
    }

    for lines in [
      "remove customer m1;customer m1 a 100",
      "remove customer p;customer p b 20 mart",
      "remove account mart;account mart cy 4",
      "account deli cy 0;customer p b 20 deli",
      "customer p b 20 deli;account deli cy 0",
      "customer p d 20 deli;account deli cy 0;remove account deli",
    ] {
      expect ask("max", load_of(lines.split(';').list())).starts_with("error conflict: ")
    }

    run_all("max", ["customer p b 20 deli"])
    expect ask("max", "account deli cy 0")
      == "error conflict: p belongs to ann, and only a draft can give it to someone else"
    expect ask("max", "account deli zed 0").starts_with("error missing: ")
    expect ask("max", load_of(["remove customer r", "customer m2 b 50 mart", "remove district c"]))
      .ends_with(unchanged)
    expect ask("max", "territories") == before
  })
}

test "a key account's customer can relocate, and the account can go once its contact has them all" {
  with_ring(() => {
    run_all("max", ["customer m1 e 100 mart"])
    expect contact_of("m1") == "bo"
    run_all("max", ["remove customer m1", "remove customer m3", "remove account mart"])
    expect ask("max", "territories").contains("bo                 1    53.00        10 ")
  })
}

test "a load's account lines may come before or after its customers' lines" {
  (account_line, customer_lines) = each(
    ("account deli bo 1", "customer n a 1 deli\ncustomer n d 1 deli\ncustomer o e 1 deli"),
    ("account deli bo 1", "customer m1 a 100 deli\ncustomer r e 3 deli"),
    ("remove account mart", "customer m1 c 100 mart\nremove customer m3"),
  )
  lines: List<Str> = each([account_line, customer_lines], [customer_lines, account_line])
  with_ring(() => {
    run_all("max", [load_of(lines)])
    expect ["m1", "m2", "r"].all(name => contact_of(name) == "bo")
  })
}

test "a customer's line is judged at the load's end, if any line is shaped like an edit of its account" {
  (line, answer) = each(
    ("account m ann 1", "ok loaded 2 edits"),
    (
      "account m ann lots",
      "error syntax: line 2: a workload is a whole number from 0 to 100000, so nothing is loaded",
    ),
    (
      "account m ann",
      "error conflict: line 1: k can't leave ann's territory without a draft, so nothing is loaded",
    ),
    (
      "account m zed 1",
      "error missing: line 2: there's no territory called zed, so nothing is loaded",
    ),
    (
      "account m bo 1",
      "error conflict: k belongs to ann, and only a draft can give it to someone else",
    ),
  )
  with_small_map(() => {
    expect ask("max", load_of(["customer k b 100 m", line])) == answer
  })
}

test "of the refusals that fit an edit which gives something away, the same one always answers" {
  k_is_anns = "conflict: k belongs to ann, and only a draft can give it to someone else"
  (lines, answer) = each(
    // What a line puts a customer in, or gives an account to, has to be there first.
    ("customer k z 1 m", "missing: line 1: there's no district called z, so nothing is loaded"),
    ("account m zed 1", "missing: line 1: there's no territory called zed, so nothing is loaded"),
    // A district's neighbors don't, and nor do later lines.
    (
      "district a bo 1 z",
      "conflict: line 1: a belongs to ann, and only a draft can move it, so nothing is loaded",
    ),
    (
      "customer k b 1 n;account m bo 1;nonsense",
      "conflict: line 1: k can't leave ann's territory without a draft, so nothing is loaded",
    ),
    // Any edit of an account has the whole outcome judged, before its problems are.
    ("remove customer k;customer k b 1;account m bo 1", k_is_anns),
    ("customer k x 1 n;account n bo 1;district island ann 1", k_is_anns),
    (
      "remove customer k;customer k b 1;district island ann 1",
      "broken: 1 problem, so the map is unchanged",
    ),
    (
      "remove customer k;customer k b 1",
      "conflict: only a draft can give a district or a customer to another representative",
    ),
  )
  with_small_map(() => {
    run_all("max", ["account m bo 1"])
    expect ask("max", load_of(lines.split(';').list())).lines().last() == "error {answer}"
  })
}

test "a load's account line is known by its shape, wherever it is, and even if it isn't UTF-8" {
  var state = State.new()
  _ = load(edit state, "district a ann 1\ndistrict b bo 1 a\ncustomer k a 1")
  rest: List<u8> =
    each(concat(["account m ", [0xff], " 1"]), concat([[0xff], "\nremove account m"]))
  expect load(edit state, concat(["customer k b 1 m\n", rest])) fails Refusal {
    summary: "line 2: the line isn't UTF-8, so nothing is loaded",
    ..,
  }
}
