# Notes

## Open questions about the spec
- **What does "one contact" ask of a chain?** It's read as: all of a chain's customers are in one territory. So the districts that a chain ties together move together. The other reading, in which a chain has a contact of its own wherever its shops are, would let a customer's representative differ from its district's.
- **What if a pinned customer's representative leaves?** The pin wins. The representative can't be retired until a manager has unpinned the customer, so no pin is ever dropped as a side effect.
- **Which measure of balance?** The spec states none. Here it's the *imbalance*: the sum of the squared gaps between each territory's workload and the fair share, which is the average rounded down.
- **Who may do what?** Every manager who has a token may edit the map, lift any pin and confirm their own drafts. A server holds one region.

## Rules that must always hold
1. Every district belongs to exactly one territory, and each confirmed territory is connected.
2. A pinned customer keeps their representative.
3. A chain has one contact.
4. Every suggested move lowers the imbalance.
5. Total revenue is the same before and after a redraw.
6. What I confirm is what I reviewed, and it's saved whole or not at all.
7. A customer who changes representative is on exactly one handover list, and nobody else is on any.
