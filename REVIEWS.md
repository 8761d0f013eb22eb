# Reviews

## 2027-01-08, after "Clear a lane"
**No bug found.**

### What was tried
All of it ran in a built program that imports the package, as a user's would.
- 4,000 generated shows of 80 steps, against a separate model in exact fractions. They mixed every edit, clears, skips and changes of speed, in up to three overlapping crawls and rolls, with see-through colors, blank and overhanging glyphs, small caches, deadlines at both ends of Int, and screens down to one pixel. Every status, position, order, refusal and mixed frame agreed.
- Odd text: empty, only spaces, CR LF, a lone CR, a tab, byte order marks, and characters outside ASCII.
- Large input: a headline of 150,000 letters, whose position after a million fields was checked by hand, and lines of 100,000 messages with uneven trips or their own deadlines.
- README.md's example, and what it says `stet add` reports.

### For the owner to decide
None of these is counted as a bug, but each could hurt a user. The worst is first.
1. **A clear can leave the next segment waiting for minutes.** Roll 1,000 lines of credits, 55 rows each, as one strip at 1080i and 2 pixels a field. Clear the lane after 60 fields, and add a message. `clear` returns nothing, the credits roll on, and the new message enters after 27,463 more fields, or 7 minutes 38 seconds. In a lane that's held still, a cleared headline is still drawn after the longest skip. No call can take either off the air. This follows SPEC.md, but the ticket says "its messages are gone" and "nothing to wait for". It's the open question in NOTES.md.
2. **Booking a cleared message again can turn "no limit" into one trip, with no warning.** `add(lane, strip, trips: entry.trips_left)` does that to one that repeated, since none means no limit in the entry and "not given" in `add`. Passing `repeats: true` too gives the right answer, which README.md doesn't point out. The entry has no strip, color or deadline either, so the caller has to keep those.
3. **A skip past many different deadlines is slow.** The ticket's case 7 without the clear (100,000 messages that repeat, each with its own deadline) took 23 s to skip, and 40,000 took 3.6 s. With the deadlines one field apart, skipping half an hour also took 23 s, and skipping 10 seconds took 0.27 s. README.md warns of it. Asking each of 100,000 messages for its `status` took 5 s.
4. **Sending next can keep a message off the air for good.** Send a repeating score next before each field, and the message behind it is still waiting after 100,000 fields. NOTES.md's rule 8 allows that.
5. **If the gap is wider than the lane, an empty lane can keep a message waiting.** Take a crawl 100 wide at 10 pixels a field, with a gap of 200 and a strip 40 wide, which is gone after 14 fields. A message that's added then enters after 25. README.md says so, but NOTES.md's "A message added to an idle lane starts at the edge" reads otherwise. If the lane was cleared while the first was visible, one added after 14 fields enters after 15, but one added after 13 still enters after 25.

The three limits that the owner has already settled are as README.md gives them. Two were tried again: a message that's withdrawn after a skip crosses the screen though no field had shown it, and `clear` with another screen's id empties this screen's lane of that number.

## 2027-01-08, a second look
**No bug found.**

### What was tried
This looked where the review above didn't. The trials ran in built programs that import the package.
- Old programs: 500 generated shows that use only the calls from before "Edit the running order" (d6df8e9) gave the same statuses, positions and mixed frames then as now. The benchmark is as fast as it was. On this machine, both versions take up to about twice README.md's times to draw and mix.
- Other builds: 500 shows with every edit, long skips and field rates at both ends of their range gave the same answers in the plain, `--dev`, `--min`, `--no-avx512` and JavaScript builds. Every position was in its lowest terms.
- A whole day at 1080i: 5,180,000 fields, with a new text corrected in before each, deadlines, and a clear every ten minutes. It peaked at 71 MiB with the cache of 64, and no field took over 16 ms. Tiny strips peaked at 79 MiB, and a million fields with no cache at 13.
- Eight tasks that each edited and cleared a copy of one screen, with shared strips. They agreed, and the original kept its line. Ids work as the keys of a Map.
- The largest screen, 65,535 pixels square, and 864 lanes on one screen through the longest skip.
- The demo's video, looked at in six frames. `stet release` passes, and so does `stet prove deps` in a user's project.

### For the owner to decide
None of these is counted as a bug, but each could hurt a user. The worst is first. The five above still stand.
1. **After a skip of an odd number of fields, README.md's loop makes every frame judder.** That loop draws two fields into each frame. At 1080i50 and 4 pixels a field, call `skip_fields(3)` and go on with it. Shown top field first, a dot is then at columns 1900, 1904, 1892, 1896, 1884, 1888, so it steps back in every frame until the next odd skip. After `skip_fields(2)` it moves evenly. Each field is right, and a caller can test `next_parity()`, but README.md doesn't say to skip whole frames.
2. **A roll that's held still can flicker at its edge for as long as it's held.** Stop it as a one-row stroke comes in. A dot's key is then 64 and 0 in alternate fields, or a row later, 64 and 128. NOTES.md's rule 5 leaves out a stroke that the edge cuts, but README.md's Limits don't mention it.
3. **Overlapping lanes and faint colors bring back some flicker.** Make a drop shadow by running the same text in two crawls. With the shadow two rows lower, a dot's key is 240 and 256 in alternate fields, and with it on the same row, 224 and 192. Rule 5 makes no exception for that. In one lane, a dot with an alpha of 26 is 14 and 13, and with 10 it's 6 and 5, which is the rounding that README.md mentions.
4. **A line whose first letter overhangs to the left is moved right as a whole.** Give `j` and `n` the same advance, and `j` a `left` of -3. In `prepare("n |\nj |", :left)`, the first ink of the two lines is level, but the second bar is 3 pixels right of the first. So columns that are lined up with spaces in credits come out uneven.
5. **A strip that's larger than the cache is never reused.** With the default limits, 600 lines of credits, each 1,920 by 55, are reused in 0.007 ms. With 640 lines, every `prepare` draws them again and takes 70 ms, which is four fields. Only `strips_drawn` shows it, and raising `cache_bytes` is left to the caller.
6. **What `clear` returns can't be logged as it is.** The ticket has the producer log what didn't air, but `"{entry}"` and `"{entry.message}"` don't compile. The caller has to keep its own Map from ids to words.
