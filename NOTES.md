# Notes

## Open questions
- What does withdrawing a visible message change, if it finishes its trip anyway? Here a message may repeat, as a ticker's do, and withdrawing it stops further trips. For one that doesn't repeat, nothing changes.
- Which pixel format does the mixer want? Fields are 8-bit RGB with a premultiplied key. Softening and mixing work on those values as they are, with no gamma conversion.

## Rules that must always hold
1. Drawing a field never changes the other field's rows.
2. After any number of fields, a message is exactly where its speed puts it. Nothing drifts.
3. A withdrawn message that's already visible finishes its trip.
4. A withdrawn message that's still waiting never appears.
5. A thin stroke is as bright in one field as in the other, wherever it is.
6. Messages slide in from the edge, in order, and never run into each other.
7. A reused strip looks just like a freshly prepared one.
