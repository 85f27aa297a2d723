# Notes

## Open questions about the spec
None.

## Rules that must always hold
1. Every district belongs to exactly one territory, and each confirmed territory is connected.
2. A pinned customer stays on the map, pinned and with the same representative, until a manager unpins it.
3. A chain has one contact.
4. Every suggested move lowers the imbalance.
5. Total revenue is the same before and after a redraw.
6. What I confirm is what I reviewed, and it's saved whole or not at all.
7. A customer who changes representative is on exactly one handover list, and nobody else is on any.
8. A draft never takes a district from the owner that another redraw has given it, unless the move is made again.
9. Only its manager can see or change a draft.

## Other rules
- Names are case-sensitive.
- A chain's customers are all in one territory, so the districts that a chain ties together move together.
- A representative can't be retired while they have a pinned customer.
- Every manager may edit the map, lift any pin and confirm their own drafts.
- An edit of the map takes effect at once, even while a draft is open, and every draft sees it.
- An edit of the map can't give a district or a customer to another representative. A customer who really relocates is removed, and then added again in a later command.
- Removing a pinned customer is refused, and so is the whole of a load that tries to. A load's lines count in order, so `unpin k` and then `remove customer k` works.
- Replacing a customer's facts keeps its pin. Leaving out the chain, or writing `-` for it as the tables do, takes it out of its chain.
- A representative is on the map as long as they have a district. `district` may name a new one.
- A draft outlives connections and restarts, but review mode and suggestions belong to one connection.
- A draft may break a rule for a while, and lists its problems (the first 20). It can't be reviewed or get suggestions until they're gone. But a step that would move a pinned customer is refused at once.
- Any change to the map, or to the draft, calls for a new review before `confirm`, and for new suggestions before `accept`.
- Once a redraw has moved a district, every move of it that a draft made before then is skipped for good, even if the district returns to its old owner, or is removed and added again. So is a saved move that never recorded its district's confirmed owner.
- A move is also skipped while its new owner has left, or its district has been removed or added again under someone else. Such a move applies again if the map changes back.
- A draft lists each district whose last move is skipped, unless that move names whoever has the district now. So does its review, even when it's refused because the draft changes nothing.
- A draft that was saved before redraws were counted opens as it stood. Only the redraws since then end its moves for good.
- `undo` takes back one command, even if that was `accept 5`.
- Two representatives have a handover list for each direction in which a district passes, even if it has no customers. The lists are kept for good, with the facts as they were on the day.
- A wrong first line closes the connection. So does a minute of silence before signing in, or half an hour after.
