# Reviews

## 2027-01-09, second review, at ac9b9fc
I found no new bug. The code hasn't changed since the review below, whose bug is still there.

### For the owner to decide
I saw each of these. None is clearly ruled out, but each could hurt a user. The numbers follow on from the review below. The examples that have no map of their own use demo/region.txt.

7. **Should a draft's last move of a district win over its earlier ones?** Take `district a ann 10`, `district b bo 10 a`, `district c cy 10 a b`, `district x ann 5 a b c` and `customer k x 100`. Max sends `draft d` and `move x to bo`. In both cases his last move gives x to Cy, who never leaves, and no redraw touches x. Yet that move is skipped. His review lists it as skipped, and README.md's rule on drafts allows this.
   - Lee confirms `retire bo to cy`, and Max sends `move x to cy`. Lee then confirms `hire bo` and `move b to bo`. Max's old move comes back, and his `review` and `confirm` give x and k to **Bo**.
   - Or Max sends `move x to cy` at once, and Lee then confirms `retire bo to cy`. Max's `review` says that the draft changes nothing.
8. **Should a revenue with a separator for thousands always be refused?** `23,000.00` and `23.456` are. But `customer hotel oldtown 23.000` answers ok and saves 23.00, although the refusal of the others says "at most two decimals". `customer hotel oldtown 23 000` also saves 23.00, and puts the hotel in a chain called `000`.
9. **Should `undo` say what it took back?** Send `draft d`, `move airport to cy`, `remove customer hotel` and `undo`. The answer is `ok undid one step`, and it names nothing. The hotel is still gone, and the move of airport is now gone too. NOTES.md says only that `undo` "takes back one command".
10. **Should a district's line replace its neighbors?** Take `airport` off beach's line in the demo, and load the file again. It answers `ok loaded 27 edits`, but the border stays. `move beach to bo` can then be confirmed, although by the corrected file Bo's territory is in two pieces. A customer's line does replace its facts. For a border you need `remove border`.
11. **Should a name with an invisible character be refused?** `customer mart-hill hills 8000 mart` is refused, since mart would have two contacts. With a zero-width space (U+200B) after `mart`, it's accepted as another chain. The tables then seem to show mart under both Ann and Bo, and `show chain mart` leaves that shop out.
12. **Should a chain's name be allowed to begin with `#`?** In `customer hotel oldtown 23000 #check` and `customer boatyard lakes 6000 #check`, what looks like a comment is a chain. `move lakes to ann` then moves oldtown too.
13. **Should `territories` show a leaver who still has something?** Max sends `draft d` and `retire cy to bo`. Lee adds `district isle cy 40 beach` and `customer big isle 500000`. Max's table has no row for Cy, so its revenue adds up to 385,250.75 of the region's 885,250.75. It does list the problem, and the draft can't be confirmed.

A very large draft needs more disk than README.md's Sizes would lead you to expect. With 45,000 moves and the longest names, each further `move` added 23 MB to the data folder. A script's 240 moves took it to about 5 GB, and it was back to 16 MB after 15 s of rest.

### What I tried
All of it was on the built server, over TCP.

- **Edits, skipped moves and printed tables.** About 900 random sessions of two managers, with kills and restarts, against a model of my own. Each of 268,000 edits and loads was accepted or refused as the model said. The skipped lines, and the rows of `territories`, `accounts`, `show territory`, `show district` and `review`, all matched. So did the customers listed by 11,000 redraws, whose lists read back the same after a kill.
- **Upgrades.** I built a program for each of the four earlier saved layouts, and opened its map, draft and lists with today's. A customer that was given the chain `-` under the first three is still in a chain of that name, which ties districts together although the tables seem to show none.
- **The data folder, while in use.** Once it was removed or replaced by a copy, no change was acknowledged. Once it was renamed, changes went to the renamed folder for a few seconds, and were then refused. A load that was too large for a limit on file size was refused whole, and later edits were saved.
- **Busy callers.** 30 searches at once, a redraw during five slow searches, a hang-up and a shutdown during one, and a script that closes its sending side. A search that gives up stops using the processor.
- **Odd use.** An empty map, the console's answers piped back into it, managers called `max` and `maxine`, and one draft confirmed and begun again from a second connection.
- **Size.** A full draft of 262 retirements that gave 2,239 lists, and 6,000 redraws on as many connections, after which the server used 10 MB.

## 2027-01-09, at f6869b6
One small bug. I found no wrong figure, broken rule of the map, leaked draft or panic.

### Bug: a review that's refused for a problem doesn't list the skipped moves
Load demo/region.txt. Max sends `draft d`, `hire dee` and `move beach to dee`. Another manager sends `draft e`, `move beach to bo`, `review` and `confirm`. Max sends `review`.

**The right answer** includes `skipped: beach from cy to dee, since the map has changed`. NOTES.md says that a draft lists each district whose last move is skipped, and "so does its review". The skipped move is also the only reason for the refusal, since Max did give Dee a district.

**The program** answers just this, although `territories` does list the skipped move:

      problem: dee has no districts, and needs one or has to retire
    error broken: 1 problem, so the draft isn't ready for review

### For the owner to decide
I saw each of these. None is clearly ruled out, but each could hurt a user. The examples that have no map of their own use demo/region.txt.

1. **Should a load that's cut off get an answer?** Send a file with no newline after its `end`, and close the sending side, as `nc -N` does. Nothing is loaded, and the server closes without a word. A single command with no newline is dropped in the same way.
2. **Should more faulty files be refused whole?** In each of these, an error is followed by lines that run one at a time, so part of the file takes effect:
   - `load` has a no-break or zero-width space after it, so it looks right on the screen. You accepted this for misspellings such as `laod`, which can be seen.
   - One file is inside another: `load`, `load`, `district q qq 1`, `end`, `district r rr 1`, `end`. The first answer says "nothing is loaded", and then r is added.
3. **Should the `handovers` preview warn of a draft's problems and skipped moves?** After `draft d`, `move farms to cy` and `pin dairy`, it lists the pinned dairy as passing to Cy. It says only "not yet confirmed", although that draft can't be.
4. **Should `handovers 1 Cy` be refused, when the name is `cy`?** It answers `ok 0 handover lists from redraw 1`, so a typo reads as "nothing to hand over".
5. **May two edits give a customer to someone else, with no record?** `remove customer hotel` and `customer hotel hills 23000` take it from Cy to Ann, and it's on no handover list. README.md and NOTES.md allow this.
6. **May `suggest for` pass work to someone busier?** This is the open question in NOTES.md. Take `district a ann 30`, `district b ann 10 a`, `district c bo 35 b` and `district d cy 0 c`. `suggest for ann` finds nothing, although moving b takes her gap from +15 to +5. It would raise the imbalance from 950 to 1050.

The limits that you've already accepted are still there. `suggest` misses a move that needs the district between two of a chain's. On the worst maps of 10,000 districts it gives up after 30 s, and `retire` takes 11 s. The search can be slow with four neighbors too, where README.md speaks only of 50: two interlocking territories on a 100 by 100 grid took 18 s, on a busy machine.

### What I tried
All of it was on the built server, over TCP.

- **Answers.** 1,500 random small maps with chains, key accounts, pins and many ties, against a brute-force model of my own. About 9,000 suggested trades, with and without `for` and a limit, were each the best allowed and had the right numbers. 1,600 retirements left sound maps, and 1,250 redraws listed the right customers.
- **Several callers.** Eight connections confirmed at once, and one succeeded. Four sent 24,000 random edits, loads and draft commands at once. Another manager was served during a 30 s search. Strangers were turned away.
- **Saved data.** A kill and a restart, a folder reached through a link, a second server on one folder, and data saved before key accounts. A journal that was cut in half, or emptied, was refused. One that was cut inside its last change lost that change, and the store said so in the log.
- **Text.** The same load twice, a pause of 70 s inside one, Windows line endings, Unicode names, names such as `to` and `for`, and odd or huge numbers.
- **Size.** The most districts, neighbors, accounts and customers together, with the longest names, all handed over in one redraw and read back after a kill.
