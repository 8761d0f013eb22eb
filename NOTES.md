# Notes

## Open questions
None.

## Rules that must always hold
1. Drawing a field never changes the other field's rows.
2. After any number of fields, a message is exactly where its speed puts it. Nothing drifts.
3. A withdrawn message that's already visible finishes its trip.
4. A withdrawn message that's still waiting never appears.
5. A thin stroke that no other lane's ink overlaps and no edge cuts is as bright in one field as in the other, to within rounding.
6. Messages slide in from the edge, in order, and never run into each other.
7. A reused strip looks just like a freshly prepared one.
8. A waiting message gets on the air in its turn, unless it's withdrawn, its deadline goes by, or its lane is cleared or held still. Only sending next and correcting may put that turn off.
9. No font, text, lane or speed can make drawing panic, and no speed or skip can make it hang. With 100,000 messages, a skip takes 5 seconds at most, whatever their deadlines and trips.
10. No trip starts in words that have been replaced, after its message's deadline, or beyond its number of trips.
11. No edit or deadline moves, changes or removes a copy that's on the screen.
12. Skipping fields leaves every message just as drawing them would.
13. A message that was cleared never starts another trip.
14. Clearing one lane changes nothing in another.
15. In a frame that's made as README.md shows, the field that's played first is the earlier one.
16. Overhanging ink is never cut off, and never moves one line of a text against another.

## Other rules
- A message becomes visible when its first ink has passed the lane's edge, in a field that was drawn or skipped. Leading spaces and blank lines don't count. That first ink may be too faint to see, or fall in the other field's rows.
- A message added to an idle lane starts at the edge, and has moved by one field's distance in the next field.
- A message that repeats rejoins the line as it enters, so a short one can be on the screen several times, and a new one waits for a round of the others. Withdrawing it lets every visible copy finish.
- When a waiting message is withdrawn, those behind it close up. Withdrawing one that's gone does nothing.
- The first message added after a clear starts from the edge if the lane shows nothing by then, however wide the gap. That holds even if the line was already empty when it was cleared.
- Sending next the message that's already first doesn't move it, but keeps it ahead of any that are sent next later.
- If `add` is given a number of trips, that decides, whatever `repeats` says.
- A deadline may be any Int, and a negative one has already gone by. A strip that doesn't fit is refused even if its deadline has gone by.
- The gap is at least 1 pixel, and 32 by default. It's measured between strips, so in a roll the lines of two messages are two rows further apart than that.
- A crawl's strip is centered from top to bottom. A roll's sits left, center or right, as its lines do.
- Lanes may overlap, and the later one is on top. They have no background, and can't be moved or removed.
- Text is set left to right, a character at a time, with no kerning. Ink may overhang sideways, and a glyph's whole picture takes room in the strip even where it's blank. But a glyph that reaches below its line is refused.
- An empty text is one blank line, and a final line ending adds none. A byte order mark at its start is dropped.
- A text with more lines than the font's `strip_bytes` has room for is refused as too large, before its glyphs are looked up. For that, a line with no height counts as one row.
- Softening and mixing work on the 8-bit values as they are, with no gamma conversion, so "as bright" above means the same total of key values.
- A side of a screen is at most 65,535 pixels, and a speed at most 1,000,000, so that no position can overflow.
