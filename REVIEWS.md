# Reviews

## 2027-01-08, after "Clear a lane"
**No bug found.**

### What was tried
All of it ran in a built program that imports the package, as a user's would.
- 4,000 generated shows of 80 steps, against a separate model in exact fractions. They mixed every edit, clears, skips and changes of speed, in up to three overlapping crawls and rolls, with see-through colors, blank and overhanging glyphs, small caches, deadlines at both ends of Int, and screens down to one pixel. Every status, position, order, refusal and mixed frame agreed.
- Odd text: empty, only spaces, CR LF, a lone CR, a tab, byte order marks, and characters outside ASCII.
- Large input: a headline of 150,000 letters, whose position after a million fields was checked by hand, and lines of 100,000 messages with uneven trips or their own deadlines.
- README.md's example, and what it says `stet add` reports.

### For the owner to decide
None of these is counted as a bug, but each could hurt a user. The worst is first.
1. **A clear can leave the next segment waiting for minutes.** Roll 1,000 lines of credits, 55 rows each, as one strip at 1080i and 2 pixels a field. Clear the lane after 60 fields, and add a message. `clear` returns nothing, the credits roll on, and the new message enters after 27,463 more fields, or 7 minutes 38 seconds. In a lane that's held still, a cleared headline is still drawn after the longest skip. No call can take either off the air. This follows SPEC.md, but the ticket says "its messages are gone" and "nothing to wait for". It's the open question in NOTES.md.
2. **Booking a cleared message again can turn "no limit" into one trip, with no warning.** `add(lane, strip, trips: entry.trips_left)` does that to one that repeated, since none means no limit in the entry and "not given" in `add`. Passing `repeats: true` too gives the right answer, which README.md doesn't point out. The entry has no strip, color or deadline either, so the caller has to keep those.
3. **A skip past many different deadlines is slow.** The ticket's case 7 without the clear (100,000 messages that repeat, each with its own deadline) took 23 s to skip, and 40,000 took 3.6 s. With the deadlines one field apart, skipping half an hour also took 23 s, and skipping 10 seconds took 0.27 s. README.md warns of it. Asking each of 100,000 messages for its `status` took 5 s.
4. **Sending next can keep a message off the air for good.** Send a repeating score next before each field, and the message behind it is still waiting after 100,000 fields. NOTES.md's rule 8 allows that.
5. **If the gap is wider than the lane, an empty lane can keep a message waiting.** Take a crawl 100 wide at 10 pixels a field, with a gap of 200 and a strip 40 wide, which is gone after 14 fields. A message that's added then enters after 25. README.md says so, but NOTES.md's "A message added to an idle lane starts at the edge" reads otherwise. If the lane was cleared while the first was visible, one added after 14 fields enters after 15, but one added after 13 still enters after 25.

The three limits that the owner has already settled are as README.md gives them. Two were tried again: a message that's withdrawn after a skip crosses the screen though no field had shown it, and `clear` with another screen's id empties this screen's lane of that number.
