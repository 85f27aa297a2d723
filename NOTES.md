# Notes

## Rules that must always hold
1. Every district belongs to exactly one territory, and each confirmed territory is connected.
2. A pinned customer stays on the map, pinned and with the same representative, until a manager unpins it.
3. A chain has one contact. Every customer of a key account has the account's contact, who is on the map. Only a confirmed redraw that passes the account changes that contact.
4. Every suggested move lowers the imbalance, even if it's suggested for one representative.
5. Total revenue is the same before and after a redraw.
6. What I confirm is what I reviewed, and it's saved whole or not at all.
7. A customer who changes representative is on exactly one handover list, and nobody else is on any.
8. A draft gives a district or a key account only to whoever my last move of it names, and never overrules a redraw made since that move.
9. Only its manager can see or change a draft.
10. Every trade that's suggested for a representative involves them, and leaves their workload nearer to the fair share.
11. Accepting the first N suggestions gives the numbers that row N showed, including the gap.
12. Every review lists the draft's skipped moves, even when it's refused.

## Other rules
- Names are case-sensitive.
- An ordinary chain's customers are all in one territory, so the districts that it ties together move together. A key account's customers tie no districts, and pinning one holds its account and not its district.
- A representative can't be retired while they have a pinned customer.
- Every manager may edit the map, lift any pin and confirm their own drafts.
- An edit of the map takes effect at once, even while a draft is open, and every draft sees it.
- An edit of the map can't give a district, a customer or a key account to another representative. That includes making or removing an account, and a customer's joining or leaving one. A customer who really relocates is removed, and then added again in a later command.
- If a load makes, changes or removes a key account, that chain's customers are judged by who has them before and after the whole load, so the order of their lines doesn't matter. But the contact needs a district by the `account` line.
- A key account can't be called `-`. It may share its name with a district, and the two have nothing to do with each other.
- Names other than a chain's may begin with `#`. A saved chain whose name does stays until it's edited, and can be shown, assigned and removed.
- A key account with no customers is listed by `accounts`, but `show chain` doesn't find it.
- Removing a pinned customer is refused, and so is the whole of a load that tries to. A load's lines count in order, so `unpin k` and then `remove customer k` works.
- Replacing a customer's facts keeps its pin. Leaving out the chain, or writing `-` for it as the tables do, takes it out of its chain.
- A representative is on the map as long as they have a district. `district` may name a new one, and `account` may not. A key account's contact can't lose their last district to an edit, or to a suggestion.
- A draft outlives connections and restarts, but review mode and suggestions belong to one connection.
- A draft may break a rule for a while, and lists its problems (the first 20). It can't be reviewed or get suggestions until they're gone. But a step that would move a pinned customer is refused at once.
- Any change to the map, or to the draft, calls for a new review before `confirm`, and for new suggestions before `accept`.
- `suggest for REP` needs a draft that's open and not in review. It then looks for REP on that draft's team, before it looks at the draft's problems. If REP is unknown or leaving, the last list of suggestions can still be accepted.
- Only a draft's last move of a district counts, including those that `retire` and `accept` make. If it's skipped, the district stays with its confirmed owner, and no earlier move applies instead. `undo` makes the move before it the last again.
- Naming a district's or a key account's present owner isn't a move, and doesn't end a skipped one.
- Once a redraw has moved a district, every move of it that a draft made before then is skipped for good, even if the district returns to its old owner, or is removed and added again. So is a saved move that never recorded its district's confirmed owner.
- A move is also skipped while its new owner has left, or its district has been removed or added again under someone else. Such a move applies again if the map changes back, as long as it's still the last.
- A draft lists each district whose last move is skipped, unless that move names whoever has the district now. A review that's refused lists them before any problems.
- An assignment of a key account counts, and is skipped and listed, under those same rules, after the moves. It's one move toward a draft's size.
- With no successor, a leaver's key account that has no revenue goes to the first by name of all who stay, even a new hire. If nobody stays, `retire` is refused.
- The last line of `retire`, and a review's table of pairs, count districts but not key accounts.
- If a draft was saved before redraws were counted, only the redraws since then end its moves for good.
- `undo` takes back one command, even if that was `accept 5`.
- Two representatives have a handover list for each direction in which a district or a key account passes, even if it has no customers. The lists are kept for good, with the facts as they were on the day.
- A wrong first line closes the connection. So does a minute of silence before signing in, or half an hour after.
