# Notes

## Open questions
- The spec asks for "a trace of which links drove each turn". A turn could be a swing to one side,
  or one step of time. The program covers both: it explains each swing in words, and it writes a
  row for each tick.
- The spec doesn't say whether a tortoise casts a shadow. Here only walls do.

## Rules that must always hold
1. Every tortoise senses the same instant before any of them moves, so the order in which they're
   listed changes nothing.
2. Light never passes through a wall.
3. A battery gains charge only while its tortoise is on a charging place.
4. A tortoise never overlaps a wall or another tortoise, so a charging place feeds one at a time.
5. A link passes on just what its source said, as late and for as long as the pupil asked.
6. The trace tells the truth: a link that it names for a turn really pushed the tortoise that way.
