import server/scenarios
import ./console {
  ask, confirm_steps, load_of, run_all, sign_in, with_region, with_ring, with_server,
  with_small_map,
}

with scenarios

test "suggestions show what each trade gains and costs, and the first few can be taken" {
  with_region(() => {
    run_all("max", ["draft d"])
    expect ask("max", "suggest") == """
        after  imbalance  customers  moves
          now       2450          0
            1        350          1  airport from bo to cy
            2         50          2  farms from ann to cy
      ok 2 suggestions; accept N takes the first N
      """
    expect ask("max", "accept 1") == """
        moved: airport from bo to cy
      ok moved 1 district; imbalance 350, customers changing 1
      """
    run_all("max", ["undo", "suggest"])
    expect ask("max", "accept 2").ends_with("imbalance 50, customers changing 2")
    expect ask("max", "suggest") == "ok found no move or swap that helps"
  })
}

test "a district that one trade moves and a later one returns isn't moved by accepting both" {
  with_region(() => {
    run_all("max", ["district harbor bo 30", "draft d"])
    rows = ask("max", "suggest")
    expect rows.contains("airport from bo to cy") and rows.contains("airport from cy to bo")
    expect ask("max", "accept 3") == """
        moved: bridge from bo to cy
        moved: farms from ann to cy
      ok moved 2 districts; imbalance 18, customers changing 2
      """

    // So the draft has nothing to skip when another redraw moves that district.
    confirm_steps("max", ["move airport to cy"])
    expect not ask("max", "draft d").contains("skipped")
  })
}

test "a limit on customers holds the suggestions back" {
  with_region(() => {
    run_all("max", ["draft d"])
    expect ask("max", "suggest 0") == "ok found no move or swap that helps"
    expect ask("max", "suggest 1").contains("\nok 1 suggestion;")
  })
}

test "suggestions can't be taken once the map or the draft has changed" {
  with_region(() => {
    sign_in("sue", "sue")
    run_all("max", ["draft d", "suggest"])
    (who, command) = each(
      ("sue", "pin airline"),
      ("max", "move lakes to ann"),
      ("max", "accept 1"),
      ("max", "draft e"),
    )
    run_all(who, [command])
    expect ask("max", "accept 1")
      == "error stale: the map or the draft has changed since those suggestions, so ask again"
  })
}

test "a bad request about suggestions is told why" {
  with_region(() => {
    run_all("max", ["draft d"])
    expect ask("max", "accept 1") == "error conflict: ask for suggestions first, with: suggest"
    run_all("max", ["suggest"])
    for n in [0, 21] {
      expect ask("max", "accept {n}") == "error missing: there's no suggestion {n}"
    }

    run_all("max", ["move campus to bo"])
    expect ask("max", "suggest")
      .ends_with("error broken: 2 problems, so nothing can be suggested yet")
  })
}

test "a key account's customers don't hold a district back, or count toward what a trade costs" {
  with_ring(() => {
    run_all("max", ["account mart bo 0", "pin m3"])
    expect ask("max", "draft d").ends_with("imbalance 83, customers changing 0")
    expect ask("max", "suggest 1") == """
        after  imbalance  customers  moves
          now         83          0
            1         43          1  d from cy to bo
      ok 1 suggestion; accept N takes the first N
      """
  })
}

// ## For one representative

// Loads the map, and opens a draft.
fn with_draft_of(map: [Str], scenario: fn()) {
  with_server(() => {
    run_all("max", [load_of(map), "draft d"])
    scenario()
  })
}

// Seven districts in a line, with a busy territory at each end. The fair share is 25.
const line: List<Str> = [
  "district a ann 30",
  "district b ann 6 a",
  "district c ann 4 b",
  "district d bo 10 c",
  "district e cy 9 d",
  "district f dee 11 e",
  "district g dee 30 f",
  "customer p b 20",
  "customer q c 7",
  "customer r c 3",
  "customer s f 50",
]

// The rows of the answer's table, with one space between columns.
fn rows_of(command: Str) -> List<Text> {
  lines = ask("max", command).lines().map(each => each.words().list().join(" "))
  expect lines[lines.size - 1].ends_with("; accept N takes the first N")
  copy lines[1..lines.size - 1]
}

const first_for_ann: List<Text> = ["now 962 0 +15", "1 754 2 +11 c from ann to bo"]
const none_found = "ok found no move or swap that helps"

test "suggestions for one representative show their gap, and can be accepted and confirmed" {
  with_draft_of(line, () => {
    expect ask("max", "suggest for ann") == """
        after  imbalance  customers  gap  moves
          now        962          0  +15
            1        754          2  +11  c from ann to bo
            2        562          3   +5  b from ann to bo
      ok 2 suggestions; accept N takes the first N
      """
    run_all("max", ["accept 2", "review"])
    answer = ask("max", "confirm")
    expect answer.starts_with("  ann to bo: 3 customers, revenue 30.00\n    districts: b c\n")
    expect answer.ends_with("with 1 handover list")
  })
}

test "accept takes from the latest list, of either kind" {
  with_draft_of(line, () => {
    expect not ask("max", "suggest").contains("gap")
    expect rows_of("suggest").map(row => copy row.words().list()[1]) == ["962", "500", "292", "100"]
    expect rows_of("suggest for cy") == ["now 962 0 -16", "1 500 1 -5 f from dee to cy"]
    expect ask("max", "accept 2") == "error missing: there's no suggestion 2"
    expect ask("max", "accept 1")
      == "  moved: f from dee to cy\nok moved 1 district; imbalance 500, customers changing 1"

    run_all("max", ["undo", "suggest for cy", "suggest"])
    expect ask("max", "accept 3").ends_with("imbalance 100, customers changing 4")
  })
}

test "suggestions for one representative keep to the limit, and begin from the draft" {
  with_draft_of(line, () => {
    expect rows_of("suggest 2 for ann") == first_for_ann
    expect ask("max", "suggest 1 for ann") == none_found
    run_all("max", ["move c to bo"])
    expect rows_of("suggest for bo") == ["now 754 2 -11", "1 562 3 -5 b from ann to bo"]
  })
}

test "a representative's gap counts their key accounts" {
  with_draft_of(line, () => {
    run_all("max", ["account mart ann 4", "customer q c 7 mart"])
    expect rows_of("suggest for ann")
      == ["now 1094 0 +18", "1 854 1 +14 c from ann to bo", "2 614 2 +8 b from ann to bo"]
  })
}

test "a pin makes the suggestions for a representative stale, and holds back the next ones" {
  with_draft_of(line, () => {
    run_all("max", ["suggest for ann", "pin p"])
    expect ask("max", "accept 1").starts_with("error stale")
    expect rows_of("suggest for ann") == first_for_ann
  })
}

test "a bad request for one representative's suggestions is told why" {
  with_draft_of(line, () => {
    expect ask("max", "suggest for zed") == "error missing: there's no territory called zed"
    for command in ["suggest for", "suggest for ann 2", "suggest 2 for"] {
      expect ask("max", command).contains("suggest [CUSTOMERS] for REP")
      expect ask("max", command).ends_with("\nerror syntax: that isn't how suggest is written")
    }

    expect ask("max", "suggest -1 for ann").starts_with("error syntax")
    run_all("max", ["retire bo to ann"])
    expect ask("max", "suggest for bo") == "error conflict: bo is leaving"
    run_all("max", ["undo", "hire ed"])
    expect ask("max", "suggest for ann")
      .ends_with("\nerror broken: 1 problem, so nothing can be suggested yet")
    expect ask("max", "suggest for zed").starts_with("error missing")

    run_all("max", ["undo", "move c to bo", "review"])
    expect ask("max", "suggest for ann").starts_with("error conflict: the draft is in review")
    run_all("max", ["close"])
    expect ask("max", "suggest for ann").starts_with("error conflict: no draft is open")
  })
}

test "a wrong name leaves the last list to be accepted, and a broken draft doesn't" {
  with_draft_of(line, () => {
    run_all("max", ["retire bo to cy", "suggest for ann"])
    expect ask("max", each("suggest for zed", "suggest for bo")).starts_with("error ")
    expect ask("max", "accept 1").starts_with("  moved: c from ann to cy\n")

    run_all("max", ["hire ed"])
    expect ask("max", each("suggest", "suggest for ann")).contains("error broken")
    expect ask("max", "accept 1") == "error conflict: ask for suggestions first, with: suggest"
  })
}

test "if the draft has gone, a request that names someone leaves the last list, and another doesn't" {
  (command, answer) = each(
    (
      "suggest for ann",
      "stale: the map or the draft has changed since those suggestions, so ask again",
    ),
    ("suggest", "conflict: ask for suggestions first, with: suggest"),
  )
  with_small_map(() => {
    run_all("max", ["district a ann 20", "draft d", "suggest"])
    sign_in("other", "max")
    run_all("other", ["draft d", "discard"])
    expect ask("max", command) == "error missing: the draft d has been confirmed or discarded"
    run_all("max", ["draft d"])
    expect ask("max", "accept 1") == "error {answer}"
  })
}

test "the trade that narrows the gap most for each customer comes first" {
  map: List<Str> = [
    "district a ann 26",
    "district b ann 10 a",
    "district c ann 4 a",
    "district d bo 10 b",
    "district e cy 20 c",
    "customer p b 1",
    "customer q b 1",
    "customer r a 1",
    "pin r",
  ]
  with_draft_of(map, () => {
    expect rows_of("suggest for ann")
      == ["now 467 0 +17", "1 339 0 +13 c from ann to cy", "2 19 2 +3 b from ann to bo"]
  })
}

test "a swap is suggested for a representative" {
  map: List<Str> = [
    "district a ann 20",
    "district b ann 14 a",
    "district c bo 9 a b",
    "district d bo 11 a b c",
    "customer p a 1",
    "customer q d 1",
    "pin p",
    "pin q",
  ]
  with_draft_of(map, () => {
    expect rows_of("suggest for bo")
      == ["now 98 0 -7", "1 8 0 -2 b from ann to bo, c from bo to ann"]
  })
}

test "a new hire can be helped, and the list ends when they reach the fair share" {
  with_draft_of(["district a ann 6", "district b ann 2 a", "district c ann 4 b"], () => {
    run_all("max", ["hire for", "move c to for"])
    expect rows_of("suggest for for") == ["now 8 0 -2", "1 0 0 0 b from ann to for"]
    run_all("max", ["accept 1"])
    expect ask("max", "suggest for for") == none_found
  })
}

test "nobody is helped at the cost of the region's balance" {
  // Ann is 10 over the fair share, but the only neighbor who could take b is 20 over.
  map: List<Str> = [
    "district a ann 35", "district b ann 5 a", "district c bo 50 b", "district d cy 0 c",
  ]
  with_draft_of(map, () => { expect ask("max", "suggest for ann") == none_found })
}
