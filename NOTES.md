# Notes

## Rules that must always hold
1. Every district belongs to exactly one territory, and each confirmed territory is connected.
2. A pinned customer stays on the map, pinned and with the same representative, until a manager unpins it.
3. A chain has one contact. Every customer of a key account has the account's contact, who is on the map. Only a confirmed redraw that passes the account changes that contact.
4. Every suggested trade lowers the imbalance. One that's suggested for a representative also involves them, and leaves their workload nearer to the fair share.
5. Accepting the first N suggestions gives the numbers that row N showed, including the gap.
6. Total revenue is the same before and after a redraw.
7. What I confirm is what I reviewed, and it's saved whole or not at all.
8. A customer who changes representative is on exactly one handover list, and nobody else is on any.
9. A draft gives a district or a key account only to whoever my last move of it names, and never overrules a redraw made since that move. Every review lists the moves that are skipped, even when it's refused.
10. Only its manager can see or change a draft.

## Other rules

### Names
- Names are case-sensitive.
- In a customer's line, `-` stands for no chain, as it does in the tables, so a key account can't be called that.
- A key account may share its name with a district, and the two have nothing to do with each other.

### The map
- Every manager may edit the map, lift any pin and confirm their own drafts. An edit of the map takes effect at once, even while a draft is open.
- A representative is on the map as long as they have a district. `district` may name a new one, and `account` may not.
- A load's lines count in order, so a district's neighbors, and an account's contact, have to be on the map by its line. The exception is a chain whose key account the load makes, changes or removes. Its customers are judged by who has them before and after the whole load.
- Removing a pinned customer is refused, and so is the whole of a load that tries to, unless an earlier line unpins it.
- Replacing a customer's facts keeps its pin. Leaving out the chain takes it out of its chain.

### Drafts
- A draft outlives connections and restarts, but review mode and suggestions belong to one connection.
- A draft may break a rule for a while, and lists its problems (the first 20). It can't be reviewed or get suggestions until they're gone. But a step that would move a pinned customer is refused at once, so a representative can't be retired while they have a pinned customer.
- Skipped moves of districts are listed first, then skipped assignments, and then any problems.
- `undo` takes back one whole command, even if that was `accept 5`.
- With no successor, a leaver's key account that has no revenue goes to the first by name of all who stay, even a new hire. If nobody stays, `retire` is refused.
- `suggest` needs a draft that's open and not in review. `suggest for REP` then looks for REP on that draft's team, before it looks at the draft's problems. If REP is unknown or leaving, or the draft has gone, the last list of suggestions stands. Any other `suggest` that gets that far ends the last list, even if it's refused.
- Two representatives have a handover list for each direction in which a district or a key account passes, even if it has no customers. The lists keep the facts as they were on the day.

### Connections
- A wrong first line closes the connection. So does a minute of silence before signing in, or half an hour after.

### What earlier builds saved
- A saved move that never recorded its district's confirmed owner is skipped for good. If a draft was saved before redraws were counted, only the redraws since then end its moves for good.
- A saved chain whose name begins with `#` stays until it's edited, and can be shown, assigned and removed. One that was saved as `-` still ties districts together, although the tables seem to show no chain.
