# Sales territory console

A TCP console on which managers redraw sales territories. It holds one region's districts, borders, workloads and customers. In a draft you move districts, retire or hire representatives, and ask for trades that even out the work. A review shows the revenue that changes hands, and confirming gives a handover list for each pair of representatives.

## Running it

    stet build
    MANAGERS=max:0123456789abcdef tmp/main --listen 127.0.0.1:7000 --data data

`MANAGERS` has a `name:token` for each manager, with commas between them. Make real tokens from 16 random bytes. The connection isn't encrypted, so reach it from other machines through a tunnel. The map, the drafts and the handover lists are saved in the data folder.

Connect with any line client, such as `nc 127.0.0.1 7000`. Send `login 0123456789abcdef`, paste in demo/region.txt, and try this, where `>` marks what you type:

    > draft cy-leaves
    ok started the draft cy-leaves; imbalance 2450, customers changing 0
    > hire dee
      problem: dee has no districts, and needs one or has to retire
    ok hired dee; imbalance 9950, customers changing 0
    > retire cy to dee
      moved: beach from cy to dee
      moved: campus from cy to dee
      moved: lakes from cy to dee
      moved: oldtown from cy to dee
    ok retired cy and moved 4 districts; imbalance 2450, customers changing 4
    > suggest
      after  imbalance  customers  moves
        now       2450          4
          1        350          5  airport from bo to dee
          2         50          6  farms from ann to dee
    ok 2 suggestions; accept N takes the first N
    > accept 1
      moved: airport from bo to dee
    ok moved 1 district; imbalance 350, customers changing 5
    > review
      territory       workload      before       gives        gets       after
      bo             125 -> 95  199,250.25   88,000.00        0.00  111,250.25
      cy (leaves)      60 -> 0   79,000.00   79,000.00        0.00        0.00
      dee (joins)      0 -> 90        0.00        0.00  167,000.00  167,000.00
      whole region  300 -> 300  385,250.75  167,000.00  167,000.00  385,250.75
      from  to   districts  customers    revenue
      bo    dee          1          1  88,000.00
      cy    dee          4          4  79,000.00
    ok revenue 167,000.00 changes hands with 5 customers; imbalance 2450 -> 350; now confirm or resume
    > confirm
      bo to dee: 1 customer, revenue 88,000.00
        districts: airport
        customer  district    revenue  chain
        airline   airport   88,000.00  -
      cy to dee: 4 customers, revenue 79,000.00
        districts: beach campus lakes oldtown
        customer    district    revenue  chain
        boatyard    lakes      6,000.00  -
        hotel       oldtown   23,000.00  -
        surf-shop   beach      3,000.00  -
        university  campus    47,000.00  -
    ok confirmed as redraw 1, with 2 handover lists

With no successor, `retire cy` shares Cy's districts among the neighboring territories.

## Commands

`help` explains each of these.

| For | Commands |
|-|-|
| The map | `district NAME REP WORKLOAD [NEIGHBOR...]`, `border A B`, `customer NAME DISTRICT REVENUE [CHAIN]`, `pin CUSTOMER`, `unpin CUSTOMER`, `remove district NAME`, `remove border A B`, `remove customer NAME`, and `load` … `end` to make many such edits as one |
| Looking | `territories`, and `show territory NAME`, or the same for a `district`, a `customer` or a `chain` |
| Drafts | `draft NAME`, `drafts`, `move DISTRICT... to REP`, `hire REP`, `retire REP [to SUCCESSOR]`, `suggest [CUSTOMERS]`, `accept N`, `undo`, `handovers`, `close`, `discard` |
| Review | `review`, `resume`, `confirm` |
| History | `redraws`, `handovers REDRAW [REP]` |
| The connection | `login TOKEN`, `help`, `quit` |

An answer is any number of indented lines, and then one that begins with `ok` or with `error REASON:`. src/reply.stet lists the reasons. Blank lines, and those that begin with `#`, get no answer. A refused command has changed nothing. After `error unsure`, or no answer, look before you repeat it.

## Balance

A territory is the districts of one representative, and goes by that person's name. The *fair share* is the average workload of a territory, rounded down. The *imbalance* is the sum of the squared gaps between each territory's workload and the fair share.

`suggest` lists up to 20 trades, each building on the one before. A trade moves a district across a border, or swaps two, along with any that chains tie to them. The next one is whichever lowers the imbalance most for each further customer who would change representative. `suggest 5` keeps the whole draft to five such customers.

## What's proved, and what isn't

Proved, for every map:
- In a draft or on the map, every district belongs to exactly one representative.
- The check of a plan passes exactly when every territory is connected, every chain has one contact, every pinned customer keeps their representative, everyone who stays has a district and nobody who leaves does.
- Each territory's workload and revenue, and the imbalance, are worked out as defined. However the map is divided, the territories' revenues add up to the same total.
- Grouping customers for the handover lists puts each one who changes representative in the group for their old and new one, and nobody else in any.
- `confirm` and `accept` only succeed if the versions of the map and the draft are those that they were given.
- No command runs before a token has been accepted.

Checked every time, as the server runs:
- No change to the map is saved unless it passes that check. A redraw isn't saved if it changes a customer's facts or moves a pinned one, and nothing else is saved if it gives a district or a customer to someone else.
- No trade is suggested unless it lowers the imbalance, passes that check and keeps within the limit on customers.

Only tested: reading the stored tables into a plan, replaying a draft, that every change moves a version on and a connection remembers the right one, the search for trades, sharing out a leaver's districts, saving a redraw and its lists, and all of the parsing and printing. The tests play random sessions against a plain model, race managers against each other, and crash the server as it confirms.

## Sizes

A map has up to 10,000 districts, 50 neighbors for each, 1,000 territories and 100,000 customers. A workload is a whole number up to 100,000, and a customer's revenue is up to 10,000,000,000.00. A name is one word of up to 64 bytes, a line has up to 8,192 bytes and a load up to 32 MiB. A manager has up to 20 drafts, each of up to 50,000 steps and moves.

Most commands read the whole map. At the largest size they take 0.1 to 0.8 s, so use `load` for many edits. `suggest` took 5 s on the hardest maps that test/largest.py tries, and gives up after 30 s. The server used about 200 MB there.
