# Notes

## Open questions
- What does withdrawing a visible message change, if it finishes its trip anyway? Here a message may repeat, as a ticker's do, and withdrawing it stops further trips. For one that doesn't repeat, nothing changes.
- Which pixel format does the mixer want? Fields are 8-bit RGB with a premultiplied key. Softening and mixing work on those values as they are, with no gamma conversion, so "as bright" below means the same total of key values.
- Should the fields have the same light, and not just the same key? A white one-row stroke is 128 in one field and 64 + 64 in the other. Over black, at a gamma of 2.4, that's 2.6 times the light in the first, so its flicker is reduced and not removed. Evening that out needs a mixer that works in linear light, or keys that are corrected for one known background.
- Is a message "already visible" before any of its ink has been drawn? Here it is, once its first ink has passed the lane's edge, so withdrawing it then lets it cross the whole screen though nobody has seen it. That lasts one field for a roll at 1 pixel a field, whose first row is in the other field. It lasts longer for faint ink in a slow or stopped lane, and through any `skip_fields`, so withdraw before you skip. The alternative is to cancel a message until a field has shown it, which makes `status` depend on which fields were drawn.
- Will one program run several screens, such as HD and SD? A screen can't tell another's ids from its own, so `withdraw` with the wrong screen's id silently cancels whichever message has that number. To catch that, `Screen.new` would need a name from its caller.

## Rules that must always hold
1. Drawing a field never changes the other field's rows.
2. After any number of fields, a message is exactly where its speed puts it. Nothing drifts.
3. A withdrawn message that's already visible finishes its trip.
4. A withdrawn message that's still waiting never appears.
5. A thin stroke is as bright in one field as in the other, unless the lane's edge cuts it.
6. Messages slide in from the edge, in order, and never run into each other.
7. A reused strip looks just like a freshly prepared one.
8. A waiting message gets on the air in its turn, unless it's withdrawn or its lane is held still.
9. No font, text, lane or speed can make drawing panic, and no speed or skip can make it hang.

## Other rules
- A message becomes visible when its first ink has passed the lane's edge, in a field that was drawn or skipped. Leading spaces and blank lines don't count. That first ink may be too faint to see, or fall in the other field's rows.
- A message added to an idle lane starts at the edge, and has moved by one field's distance in the next field.
- A message that repeats rejoins the line as it enters, so a short one can be on the screen several times, and a new one waits for a round of the others. Withdrawing it lets every visible copy finish.
- When a waiting message is withdrawn, those behind it close up. Withdrawing one that's gone does nothing.
- The gap is at least 1 pixel, and 32 by default. It's measured between strips, so in a roll the lines of two messages are two rows further apart than that.
- A crawl's strip is centered from top to bottom. A roll's sits left, center or right, as its lines do.
- Lanes may overlap, and the later one is on top. They have no background, and can't be moved or removed.
- Text is set left to right, a character at a time, with no kerning. Ink may overhang sideways, but a glyph that reaches below its line is refused.
- An empty text is one blank line, and a final line ending adds none. A byte order mark at its start is dropped.
- A text with more lines than the font's `strip_bytes` has room for is refused as too large, before its glyphs are looked up. For that, a line with no height counts as one row.
- A side of a screen is at most 65,535 pixels, and a speed at most 1,000,000, so that no position can overflow.
