# Notes

## Open questions
None.

## Rules that must always hold
1. Drawing a field never changes the other field's rows.
2. In a frame that `draw_frame` makes, the field that's played first is the earlier one.
3. After any number of fields, a message is exactly where its speed puts it. Nothing drifts, and skipping fields leaves every message just as drawing them would.
4. Messages slide in from the edge, in order, and never run into each other.
5. A waiting message gets on the air in its turn, unless it's withdrawn, its deadline goes by, or its lane is cleared or held still. Only sending next and correcting may put that turn off.
6. No edit or deadline moves, changes or removes a copy that's on the screen. So a withdrawn message that's already visible finishes its trip.
7. No trip starts after its message was withdrawn or cleared, after its deadline, beyond its number of trips, or in words that have been replaced. So a withdrawn message that's still waiting never appears.
8. Clearing one lane changes nothing in another.
9. A thin stroke that no other lane's ink overlaps and no edge cuts is as bright in one field as in the other, to within rounding.
10. Overhanging ink is never cut off, and never moves one line of a text against another.
11. A reused strip looks just like a freshly prepared one.
12. No font, text, lane or speed can make drawing panic, and no speed or skip can make it hang. With 100,000 messages, a skip takes 5 seconds at most, whatever their deadlines and trips.

## Other rules
- Leading spaces and blank lines aren't ink, so a message is still waiting while only they have passed the edge.
- A short message that repeats can be on the screen several times at once.
- Withdrawing a message that's gone does nothing.
- A clear gives the next message a fresh start even if the line was already empty.
- Sending next the message that's already first doesn't move it, but keeps it ahead of any that are sent next later.
- A deadline may be any Int, and a negative one has already gone by. A strip that doesn't fit is refused even if its deadline has gone by.
- The gap is at least 1 pixel, and 32 by default. It's measured between strips, so in a roll the lines of two messages are two rows further apart than that.
- A crawl's strip is centered from top to bottom. A roll's sits left, center or right, as its lines do.
- Lanes have no background, and can't be moved or removed.
- Text is set left to right, a character at a time, with no kerning. A glyph's whole picture takes room in the strip even where it's blank, and a glyph that reaches below its line is refused.
- An empty text is one blank line, and a final line ending adds none. A byte order mark at its start is dropped.
- A text with more lines than the font's `strip_bytes` has room for is refused as too large, before its glyphs are looked up. For that, a line with no height counts as one row.
- Softening and mixing work on the 8-bit values as they are, with no gamma conversion, so "as bright" above means the same total of key values.
- A side of a screen is at most 65,535 pixels, and a speed at most 1,000,000, so that no position can overflow.
