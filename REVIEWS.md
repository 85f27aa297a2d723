# Reviews

## 2027-01-09, at f6869b6
One small bug. I found no wrong figure, broken rule of the map, leaked draft or panic.

### Bug: a review that's refused for a problem doesn't list the skipped moves
Load demo/region.txt. Max sends `draft d`, `hire dee` and `move beach to dee`. Another manager sends `draft e`, `move beach to bo`, `review` and `confirm`. Max sends `review`.

**The right answer** includes `skipped: beach from cy to dee, since the map has changed`. NOTES.md says that a draft lists each district whose last move is skipped, and "so does its review". The skipped move is also the only reason for the refusal, since Max did give Dee a district.

**The program** answers just this, although `territories` does list the skipped move:

      problem: dee has no districts, and needs one or has to retire
    error broken: 1 problem, so the draft isn't ready for review

### For the owner to decide
I saw each of these. None is clearly ruled out, but each could hurt a user. The examples that have no map of their own use demo/region.txt.

1. **Should a load that's cut off get an answer?** Send a file with no newline after its `end`, and close the sending side, as `nc -N` does. Nothing is loaded, and the server closes without a word. A single command with no newline is dropped in the same way.
2. **Should more faulty files be refused whole?** In each of these, an error is followed by lines that run one at a time, so part of the file takes effect:
   - `load` has a no-break or zero-width space after it, so it looks right on the screen. You accepted this for misspellings such as `laod`, which can be seen.
   - One file is inside another: `load`, `load`, `district q qq 1`, `end`, `district r rr 1`, `end`. The first answer says "nothing is loaded", and then r is added.
3. **Should the `handovers` preview warn of a draft's problems and skipped moves?** After `draft d`, `move farms to cy` and `pin dairy`, it lists the pinned dairy as passing to Cy. It says only "not yet confirmed", although that draft can't be.
4. **Should `handovers 1 Cy` be refused, when the name is `cy`?** It answers `ok 0 handover lists from redraw 1`, so a typo reads as "nothing to hand over".
5. **May two edits give a customer to someone else, with no record?** `remove customer hotel` and `customer hotel hills 23000` take it from Cy to Ann, and it's on no handover list. README.md and NOTES.md allow this.
6. **May `suggest for` pass work to someone busier?** This is the open question in NOTES.md. Take `district a ann 30`, `district b ann 10 a`, `district c bo 35 b` and `district d cy 0 c`. `suggest for ann` finds nothing, although moving b takes her gap from +15 to +5. It would raise the imbalance from 950 to 1050.

The limits that you've already accepted are still there. `suggest` misses a move that needs the district between two of a chain's. On the worst maps of 10,000 districts it gives up after 30 s, and `retire` takes 11 s. The search can be slow with four neighbors too, where README.md speaks only of 50: two interlocking territories on a 100 by 100 grid took 18 s, on a busy machine.

### What I tried
All of it was on the built server, over TCP.

- **Answers.** 1,500 random small maps with chains, key accounts, pins and many ties, against a brute-force model of my own. About 9,000 suggested trades, with and without `for` and a limit, were each the best allowed and had the right numbers. 1,600 retirements left sound maps, and 1,250 redraws listed the right customers.
- **Several callers.** Eight connections confirmed at once, and one succeeded. Four sent 24,000 random edits, loads and draft commands at once. Another manager was served during a 30 s search. Strangers were turned away.
- **Saved data.** A kill and a restart, a folder reached through a link, a second server on one folder, and data saved before key accounts. A journal that was cut in half, or emptied, was refused. One that was cut inside its last change lost that change, and the store said so in the log.
- **Text.** The same load twice, a pause of 70 s inside one, Windows line endings, Unicode names, names such as `to` and `for`, and odd or huge numbers.
- **Size.** The most districts, neighbors, accounts and customers together, with the longest names, all handed over in one redraw and read back after a kill.
