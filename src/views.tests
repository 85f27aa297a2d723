import server/scenarios
import ./console {
  ask, load_of, restart_and_sign_in, ring, run_all, with_region, with_ring, with_server,
  with_small_map,
}

with scenarios

test "the territories are listed with the measure of balance" {
  with_region(() => {
    // 15² + 25² + 40² = 2450
    expect ask("max", "territories") == """
        territory  districts     revenue  workload  gap
        ann                4  107,000.50       115  +15
        bo                 4  199,250.25       125  +25
        cy                 4   79,000.00        60  -40
      ok 3 territories, fair share 100, imbalance 2450
      """
  })
}

test "an empty map has no territories" {
  with_server(() => {
    expect ask("max", "territories") == "ok 0 territories, fair share 0, imbalance 0"
    expect ask("max", "accounts") == "ok 0 accounts"
  })
}

test "a territory, a district, a customer and a chain can each be shown" {
  with_region(() => {
    expect ask("max", "show territory ann") == """
        district  workload  customers    revenue  neighbors
        farms           15          1   9,000.00  hills lakes(cy) market
        hills           30          1  52,000.00  farms mill
        market          45          2  27,500.00  bridge(bo) campus(cy) farms mill
        mill            25          1  18,500.50  harbor(bo) hills market
      ok ann has 4 districts
      """
    expect ask("max", "show district harbor") == """
        neighbors: bridge docks mill(ann)
        customer   district  contact    revenue  chain  pinned
        ferries    harbor    bo       64,000.00  -      no
        mart-quay  harbor    bo       21,000.00  mart   no
      ok harbor belongs to bo, and has workload 40
      """
    expect ask("max", "show customer winery") == """
        customer  district  contact    revenue  chain  pinned
        winery    hills     ann      52,000.00  -      yes
      ok 1 customer, revenue 52,000.00
      """
    expect ask("max", "show chain mart").ends_with("\nok 2 customers, revenue 40,000.00")
    for kind in ["territory", "district", "customer", "chain"] {
      expect ask("max", "show {kind} zed") == "error missing: there's no {kind} called zed"
    }
  })
}

test "whatever a chain is called, it ties districts together just when the tables show a chain" {
  word = Char(u8(each(33..127)))  // each printable ASCII character
  with_server(() => {
    run_all("max", ["district x bo 1", "district a ann 1 x", "district b ann 1 a"])
    if word == '#' {
      expect ask("max", "customer one a 1 #")
        .starts_with("error syntax: a chain can't begin with #")
      return
    }

    run_all("max", ["customer alone a 1", "customer one a 1 {word}", "customer two b 1 {word}"])
    run_all("max", ["draft d"])
    is_tied = ask("max", "move a to bo").contains("moved: b ")

    // Apart from its name and its chain, `one` is just like `alone`.
    for command in ["show district a", "handovers"] {
      answer = ask("max", command)
      expect is_tied == (cells_of(answer, "one") != cells_of(answer, "alone"))
    }
  })
}

// The rest of this customer's row.
fn cells_of(answer: Str, customer: Str) -> Text {
  row = answer.lines().first_where(line => line.words().first() == customer)
    else panic("the customer is listed")
  row.words().list()[1..].join(" ")
}

const mart_table = """
    account  contact  workload  customers  revenue
    mart     bo              4          3   450.00
  """

test "a key account's customers are shown as its contact's, however it was loaded" {
  account = ring[5]
  lines = each(ring, ring.filter(line => line != account) + [account])
  with_server(() => {
    expect ask("max", load_of(lines)) == "ok loaded 12 edits"
    check_ring("max")
    restart_and_sign_in("later", "max")
    check_ring("later")
  })
}

fn check_ring(connection: Str) {
  expect ask(connection, "territories") == """
      territory  districts  revenue  workload  gap
      ann                2    20.00        20   +2
      bo                 1   453.00        14   -4
      cy                 2     7.00        22   +4
    ok 3 territories, fair share 18, imbalance 36
    """
  expect ask(connection, "accounts") == "{mart_table}\nok 1 account"
  expect ask(connection, "show chain mart") == """
      customer  district  contact  revenue  chain  pinned
      m1        a         bo        100.00  mart   no
      m2        c         bo         50.00  mart   no
      m3        d         bo        300.00  mart   no
    ok 3 customers, revenue 450.00
    """
  expect ask(connection, "show territory bo") == """
      district  workload  customers  revenue  neighbors
      c               10          1     3.00  b(ann) d(cy)
    {mart_table}
    ok bo has 1 district
    """
  expect ask(connection, "show territory cy") == """
      district  workload  customers  revenue  neighbors
      d               10          1     7.00  c(bo) e
      e               12          0     0.00  a(ann) d
    ok cy has 2 districts
    """
  expect ask(connection, "show district d").contains("\n  m3        d         bo ")
}

test "key accounts are listed in order of name, even those with no customers" {
  with_ring(() => {
    run_all("max", ["account deli cy 0"])
    expect ask("max", "accounts") == """
        account  contact  workload  customers  revenue
        deli     cy              0          0     0.00
        mart     bo              4          3   450.00
      ok 2 accounts
      """
  })
}

test "a leaver who still has something is a problem, and has no row" {
  with_small_map(() => {
    run_all("max", ["draft d", "retire cy to bo", "district z cy 4 c", "customer j z 9"])
    expect ask("max", "territories") == """
        territory  districts  revenue  workload  gap
        ann                2   100.00        15   -4
        bo                 2     0.00        20   +1
        problem: cy is leaving, but still has districts
      ok 2 territories, fair share 19, imbalance 17, in the draft d
      """
  })
}
