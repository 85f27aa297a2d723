// The list of commands, for `help` and for a line that doesn't parse.
import ./reply { Refusal, Reply, ok, refusal }

const commands = """
  The map
    district NAME REP WORKLOAD [NEIGHBOR...]  add a district, or change its workload
    border A B                                make two districts neighbors
    customer NAME DISTRICT REVENUE [CHAIN]    add a customer, or replace its facts
    account CHAIN REP WORKLOAD                make a chain a key account, or change its workload
    pin CUSTOMER                              keep a customer with its representative
    unpin CUSTOMER                            lift that pin
    remove district NAME                      remove a district that has no customers
    remove border A B                         remove a border
    remove customer NAME                      remove a customer
    remove account CHAIN                      make a key account an ordinary chain again
    load                                      make such edits together, up to a line "end"
  Looking, at the open draft or else at the map
    territories                               workloads, revenue and the imbalance
    accounts                                  the key accounts, with their contacts
    show territory|district|customer|chain X  the details of one
  Drafts
    draft NAME                                open a draft, or start one
    drafts                                    list your drafts
    move DISTRICT... to REP                   move districts, and those that chains tie to them
    assign CHAIN to REP                       pass on a key account, with all of its customers
    hire REP                                  add a representative
    retire REP [to SUCCESSOR]                 share out a leaver's work, or pass it all on
    suggest [CUSTOMERS]                       find trades, with at most that many customers changing
    suggest [CUSTOMERS] for REP               find trades that bring REP nearer to the fair share
    accept N                                  take the first N suggestions
    undo                                      take back the last step
    handovers                                 preview the handover lists
    close                                     leave the draft for later
    discard                                   delete the draft
  Review
    review                                    see the revenue that would change hands
    resume                                    go back to changing the draft
    confirm                                   make the reviewed draft the map
  History
    redraws                                   list the confirmed redraws
    handovers REDRAW [REP]                    a redraw's handover lists, or one person's
  The connection
    help                                      this list
    quit                                      sign out
  """

pub fn all() -> Reply {
  ok(
    "the imbalance is the sum of the squared gaps between each workload and the fair share",
    commands.lines().map(line => copy line),
  )
}

// Shows how to write the commands that begin with this word, if any do.
pub fn usage(word: Str) -> Refusal {
  lines: List<Text> = commands.lines()
    .filter(line => line.starts_with(" ") and line.words().first() == word)
    .map(line => copy line.trim())
  if lines.is_empty() { return refusal(:syntax, "that isn't a command; try help") }
  refusal(:syntax, "that isn't how {word} is written", lines)
}
