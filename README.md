# Sales territory console

This program helps regional managers redraw the sales map, such as when a representative leaves. It's a server that managers connect to over TCP, and type commands at.

The server holds one region's districts, with their borders, workloads and customers. A *territory* is the districts of one representative, and goes by that person's name. Every territory has to be connected, the customers of a *chain* have to share one contact, and a *pinned* customer has to keep their representative.

You try out changes in a *draft*, which only you can see. There you can move districts, retire or hire representatives, and ask for trades that even out the work. A review shows the revenue that would change hands. Confirming the draft makes it the map, which is called a *redraw*, and gives a handover list for each pair of representatives.

## Running it

Build the server, and start it:

    stet build
    MANAGERS=max:0123456789abcdef tmp/main --listen 127.0.0.1:7000 --data data

`MANAGERS` has a `name:token` for each manager, with commas between them. Make real tokens from 16 random bytes. The connection isn't encrypted, so reach it from other machines through a tunnel. The map, the drafts and the handover lists are saved in the data folder.

In another terminal, sign in and load the demo's region, whose file has a picture of its map. Any line client will do in place of `nc`.

    (echo login 0123456789abcdef; cat demo/region.txt -) | nc 127.0.0.1 7000

The server answers `ok signed in as max` and `ok loaded 27 edits`. Now suppose that Cy is leaving, and that Dee will take over. Type each line that's marked with `>`, without that mark:

    > draft cy-leaves
    ok started the draft cy-leaves; imbalance 2450, customers changing 0
    > hire dee
      problem: dee has no districts, and needs one or has to retire
    ok hired dee; imbalance 9950, customers changing 0
    > retire cy to dee
      moved: beach from cy to dee
      moved: campus from cy to dee
      moved: lakes from cy to dee
      moved: oldtown from cy to dee
    ok retired cy and moved 4 districts; imbalance 2450, customers changing 4
    > suggest
      after  imbalance  customers  moves
        now       2450          4
          1        350          5  airport from bo to dee
          2         50          6  farms from ann to dee
    ok 2 suggestions; accept N takes the first N
    > accept 1
      moved: airport from bo to dee
    ok moved 1 district; imbalance 350, customers changing 5
    > review
      territory       workload      before       gives        gets       after
      bo             125 -> 95  199,250.25   88,000.00        0.00  111,250.25
      cy (leaves)      60 -> 0   79,000.00   79,000.00        0.00        0.00
      dee (joins)      0 -> 90        0.00        0.00  167,000.00  167,000.00
      whole region  300 -> 300  385,250.75  167,000.00  167,000.00  385,250.75
      from  to   districts  customers    revenue
      bo    dee          1          1  88,000.00
      cy    dee          4          4  79,000.00
    ok revenue 167,000.00 changes hands with 5 customers; imbalance 2450 -> 350; now confirm or resume
    > confirm
      bo to dee: 1 customer, revenue 88,000.00
        districts: airport
        customer  district    revenue  chain
        airline   airport   88,000.00  -
      cy to dee: 4 customers, revenue 79,000.00
        districts: beach campus lakes oldtown
        customer    district    revenue  chain
        boatyard    lakes      6,000.00  -
        hotel       oldtown   23,000.00  -
        surf-shop   beach      3,000.00  -
        university  campus    47,000.00  -
    ok confirmed as redraw 1, with 2 handover lists

If you name no successor, `retire cy` shares Cy's districts among the neighboring territories.

## Commands

The command `help` explains each of these.

| For | Commands |
|-|-|
| The map | `district NAME REP WORKLOAD [NEIGHBOR...]`, `border A B`, `customer NAME DISTRICT REVENUE [CHAIN]`, `account CHAIN REP WORKLOAD`, `pin CUSTOMER`, `unpin CUSTOMER`, `remove district NAME`, `remove border A B`, `remove customer NAME`, `remove account CHAIN`, and `load` … `end` to make many such edits as one |
| Looking | `territories`, `accounts`, and `show territory NAME`, or the same for a `district`, a `customer` or a `chain` |
| Drafts | `draft NAME`, `drafts`, `move DISTRICT... to REP`, `assign CHAIN to REP`, `hire REP`, `retire REP [to SUCCESSOR]`, `suggest [CUSTOMERS]`, `suggest [CUSTOMERS] for REP`, `accept N`, `undo`, `handovers`, `close`, `discard` |
| Review | `review`, `resume`, `confirm` |
| History | `redraws`, `handovers REDRAW [REP]` |
| The connection | `login TOKEN`, `help`, `quit` |

An answer is any number of indented lines, and then one that begins with `ok` or with `error REASON:`. src/reply.stet lists the reasons. A refused command has changed nothing. After `error unsure`, or no answer, look before you repeat it.

## Balance

A territory's workload is that of its districts, and of its representative's key accounts. The *fair share* is the average workload of a territory, rounded down. The *imbalance* is the sum of the squared gaps between each territory's workload and the fair share.

`suggest` lists up to 20 trades, each building on the one before. A trade moves a district across a border, or swaps two, along with any that ordinary chains tie to them. It never passes a key account, or leaves anyone without a district. The next one is whichever lowers the imbalance most for each further customer who would change representative. `suggest 5` keeps the whole draft to five such customers.

`suggest for REP` helps one person who has too much work, or too little, and `suggest 5 for REP` does so within a limit. This example starts from a fresh copy of the demo's region:

    > draft help-cy
    ok started the draft help-cy; imbalance 2450, customers changing 0
    > suggest for cy
      after  imbalance  customers  gap  moves
        now       2450          0  -40
          1        350          1  -10  airport from bo to cy
          2         50          2   +5  farms from ann to cy
    ok 2 suggestions; accept N takes the first N

Every trade is between REP and a neighbor, and brings REP nearer to the fair share, whether they end above or below it. The next one is whichever narrows their gap most for each further customer. Like any suggestion, it has to lower the imbalance too, so nobody is helped by passing work to a neighbor who would then be as busy as the giver was. `accept` uses the latest list of either kind.

The search doesn't try every trade, so a better map may exist even when it finds nothing. It skips a swap if either half, made alone, would split a territory. Nor does it add the districts that lie between a chain's own, so a scattered chain may have to be moved by hand.

## Key accounts

An ordinary chain's customers all have to be in one territory, so their districts move together. A *key account* is a chain whose contact looks after all of its customers, wherever they are. This example starts from a fresh copy of the demo's region:

    > account mart bo 10
    ok the map is updated
    > customer mart-hill hills 8000 mart
    ok the map is updated
    > accounts
      account  contact  workload  customers    revenue
      mart     bo             10          3  48,000.00
    ok 1 account
    > draft new-contact
    ok started the draft new-contact; imbalance 3017, customers changing 0
    > assign mart to cy
      assigned: mart from bo to cy
    ok assigned 1 account; imbalance 1717, customers changing 3

- The account's customers are its contact's in revenue, pins, reviews and handovers. They tie no districts together, and stay with the contact when their district moves. So pinning one holds its account, and leaves its district free. `show territory` counts them under the account, and not under their districts.
- Its workload counts as its contact's, who has to have a district.
- Only a draft can give an account or a customer to someone else. So `account` and `remove account` are refused if a customer of the chain would get a new representative, as is a customer's joining or leaving it. In a load, `account` may come before or after the chain's new customers.
- `retire` passes on the leaver's accounts too. A successor gets them all. Otherwise each goes to whoever stays and has most of its revenue in their districts, once those are shared out, or to the first by name in a tie.
- A handover list names the accounts that pass in a line `accounts:`, and has their customers in its table.

## Skipped moves

The map can change while you work on a draft, and the draft always sees the latest map. Only the draft's last move of each district counts, including the moves that `retire` and `accept` make. If that move no longer fits the map, it's *skipped*: the district stays with its confirmed owner, and no earlier move applies instead. All of this goes for assigning a key account too.

- Once a redraw has moved the district, the move is skipped for good. That holds even if the district returns to its old owner, or is removed and added again.
- The move is also skipped while its new owner has left the map, or while the district has been removed, or added again under someone else. Such a move applies again if the map changes back.

Opening a draft, changing it, `territories` and `review` all list its skipped moves, in lines such as `skipped: x from ann to bo, since the map has changed`. A move isn't listed if it names whoever has the district now.

Naming the present owner isn't a move, and doesn't end a skipped one. So while Ann has x, `move x to ann` is refused, and the move to Bo stays the last. There are two ways out. You can `undo` back past the move, which makes the one before it the last again. Or you can move the district to someone else, and then back.

## Limits and oddities

### How lines are read

- Blank lines, and those that begin with `#`, get no answer. A byte order mark at the start of any line is ignored.
- A last line with no newline is dropped, with no answer. If that's a load's `end`, nothing is loaded.
- A comment needs its own line, so a `customer` or `account` line is refused if its chain begins with `#`. Other names may begin with it.
- Write a revenue with no separator for thousands, as `23000` or `23000.50`. Two forms could be misread, and get `error syntax`. One has three or more digits after the point, as in `23.000`. The other has just one to three digits, and then a chain that's exactly three digits, with or without decimals, as in `23 000` or `23 500,50`. If you do mean that chain, write the revenue as `23.00`.
- A `district`, `customer`, `account` or `hire` line is refused if a name in it has an invisible character, such as a zero-width space, which means any that Unicode calls *default ignorable*. The answer gives its code, as `U+200B`. Other commands take such names, so one that's already saved can be shown, moved and removed. Names that merely look alike, such as with a Latin and a Cyrillic `a`, are different names.
- Outside a load, a line whose first word is `load`, in any mix of capitals, has to be just `load`. Otherwise the server answers `error syntax` and closes the connection, and nothing that was sent after that line runs.
- Some faults let a file's later lines run one at a time, so that part of it may take effect. That happens after a misspelling such as `laod`, and when an invisible character follows the word `load`. It also happens when a load is inside a load, since the first `end` ends both.

### What a command doesn't do

- A district's line only adds borders. Leaving a neighbor off it removes nothing, so use `remove border`.
- `undo` takes back the draft's last command, and never an edit of the map.
- The `handovers` preview shows no problems or skipped moves, so it may list a draft that can't be confirmed.
- `handovers 1 NAME` gives 0 lists for a mistyped name, and isn't refused.
- `territories` has no row for a leaver who still has something, so its rows may not add up to the whole region. It does list that as a problem.
- `show chain` doesn't find a key account that has no customers, although `accounts` lists it.
- The last line of `retire`, and a review's table of pairs, count districts but not key accounts.

### Sizes

A map has up to 10,000 districts, 50 neighbors for each, 1,000 territories, 10,000 key accounts and 100,000 customers. A workload is a whole number up to 100,000, and a customer's revenue is up to 10,000,000,000.00. A name is one word of up to 64 bytes, a line has up to 8,192 bytes and a load up to 32 MiB. A manager has up to 20 drafts, each of up to 50,000 steps and moves, counting assignments as moves.

Most commands read the whole map. At the largest size they take 0.1 to 0.8 s, so use `load` for many edits. `suggest`, with or without `for`, took up to 5 s on the hardest maps that test/largest.py tries, and gives up after 30 s. The server used about 200 MB there, and 420 MB on a map that had every name and every list of neighbors at its limit.

Two commands can be slow on 10,000 districts that have 50 neighbors each. `suggest` can run out of time, if two territories are interwoven and the workloads rise in order of name. `retire` with no successor can hold up every manager for 10 s, if the leaver has nearly all of the map and thousands of far-flung chains. Interlocking territories slow `suggest` even with four neighbors: two of them on a 100 by 100 grid took 18 s on a busy machine.

A very large draft needs much disk. With 45,000 moves and the longest names, each further `move` added 23 MB to the data folder. A script's 240 moves took it to about 5 GB, and it was back to 16 MB after 15 s of rest.

## What's proved, and what's only tested

The proofs assume that the store's tables work as documented. They cover commands that finish, and a command that panics saves nothing. They cover the figures and lists that the server works out, but reading a command and printing its answer are only tested.

These rules are proved of the saved data, whatever command changes it:
- Every district has exactly one representative, and every territory is connected. Every customer is in a district, every chain has one contact, and a key account's contact has a district.
- A redraw moves no pinned customer. It changes no customer's facts, so total revenue is the same.
- A redraw's record and its handover lists are never edited or removed.
- The map and each draft have a version number, which goes up with every change and never goes back.

These are proved of the commands:
- **The map.** Commands work on just the saved districts, key accounts and customers, with their saved facts. Every customer of a key account has the account's contact.
- **Problems.** A draft has no problems exactly when all of these hold: every territory is connected, every chain has one contact, every pinned customer keeps their representative, everyone who stays has a district, and nobody who leaves has a district or an account.
- **Pins.** A pinned customer stays on the map, and pinned, through any edit or `load` that doesn't `unpin` them. `move`, `assign`, `hire`, `retire` and `accept` never take them from their representative. `undo` can bring back a move from before the pin, but the draft then can't be confirmed.
- **Totals.** Each territory's workload and revenue, and the imbalance, are worked out as defined. However the map is divided, the territories' revenues add up to the same total.
- **Drafts.** Each district and key account goes to whoever the draft's last move of it names. It stays with its confirmed owner if there's no such move, or if that move is skipped for a reason in [Skipped moves](#skipped-moves). Once a redraw has moved it, no move of it that was made before then applies again.
- **Suggestions.** Accepting the first N gives the draft row N's imbalance and number of customers. After `suggest for`, it gives row N's gap too.
- **Handovers.** Each district, key account and customer that changes hands is on exactly one list, the one for its old and new representative. A customer is listed with its facts. Nothing else is on any list, and the lists' revenue adds up to what changes hands.
- **Reviews.** A review lists every move that the draft has found to be skipped, whether it goes through or is refused. Finding them is only tested.
- **Confirming.** Only a draft with no problems can be confirmed. The saved map is then just as the draft had it, and the redraw is recorded with its handover lists and the right totals of customers and revenue.
- **Privacy.** No command runs before a token has been accepted. A command only asks to read, save or delete the drafts of the manager whose token that was.

These are checked every time, as the server runs:
- Every suggested trade lowers the imbalance, and leaves the draft with no problems. It keeps within the limit on customers, or if the draft was over that already, goes no further over. A trade for one representative also involves them, and narrows their gap. The search isn't proved, so each trade is checked before it's shown, and the command panics if one fails.
- No single edit or `load` gives a district, a key account or a customer to someone else. One that would is refused. But two commands can, by removing it and adding it elsewhere, as with a customer that isn't pinned or an account that has no customers.
- The rules on the saved map and on pins are checked too, although they're proved, in case the data folder didn't keep them to begin with.

These are only tested:
- `confirm` is refused if the map or the draft has changed since your `review`, and `accept` if either has changed since your `suggest`. It's proved that both compare versions, but not that they're handed the right ones.
- Each command, including `confirm`, goes through when it should.
- `move`, `assign` and `retire` choose the right districts, accounts and recipients, and an edit of the map records what was typed.
- A step's answer lists just what moved, and a skipped move or assignment is reported.
- The search finds each move or swap that helps, apart from those that it skips (see [Balance](#balance)), with the best for its cost first, and gives up after 30 s.
- `suggest for` refuses someone who's unknown or leaving.
- Saving or deleting a draft leaves other managers' drafts alone, and no answer gives theirs away, such as by a count. How long an answer takes isn't tested.
- A redraw is saved whole or not at all when the server crashes or the disk fails.
- A revenue with a separator for thousands is refused, as is a new name with an invisible character, or a chain that begins with `#`.
- A mistyped `load` closes the connection before any later line runs, and a byte order mark is ignored.
- The review's tables are right, as are the counts and sums that `show` and `accounts` give, and old lists read back as they were.

The tests play random sessions of two managers, on a map that changes under their drafts, and compare the answers with a simple model of the rules. They also race managers against each other, crash the server as it confirms, and play the examples on this page. To run the proofs and the tests, use `stet prove` and `stet test --scripts`.
