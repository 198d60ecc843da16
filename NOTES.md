# Notes

## Open questions
None.

## Rules that must always hold
1. Every tortoise senses the same instant before any of them moves, so the order in which they're
   listed changes nothing.
2. Light never passes through a wall, and a lamp that's out gives none.
3. A battery gains charge only while its tortoise is on a charging place.
4. A tortoise never overlaps a wall or another tortoise, so a charging place feeds one at a time.
5. A link passes on just what its source said, as late and for as long as the pupil asked. While
   it's cut it moves nothing, though a nerve still passes on what the link gave it before.
6. The trace tells the truth: a link that it names for a turn really pushed the tortoise that way.
7. A change never reaches back. Through tick N, a run is exactly as if every change from `after N` on
   were missing.
8. Being carried is never taken for a tortoise's own doing. It adds no squares, no bump and no turn
   to any report.
9. An explanation leaves less than 5 degrees of a tortoise's turning to each side untold, apart from
   rounding.
10. A trace that fails or is stopped leaves the older file as it was, and nothing else behind.

## Other rules

### Moving
- A tortoise is a disc three quarters of a square across. At full power it goes about an eighth of a
  square in a tick, or spins 20 degrees.
- It turns first and then steps. If the step would hit something, it keeps the turn and stays where
  it is. It doesn't slide or push, and only the tortoise that tried to step feels the bump.
- Each thing that stops a step forward presses the front bumper on its side, or both if it's straight
  ahead. Whatever stops a step in reverse presses the rear one.
- Beyond the map's edge is wall. Lamps hang overhead, so tortoises drive under them.

### Batteries, light and signals
- A tortoise is on a charging place while its shell covers the middle of an H square.
- A full battery lasts about 3,400 ticks with the motors and lamp flat out, and 25,000 at rest. An
  empty one fills in about 200.
- A flat tortoise's motors and lamp stop, and it stays as an obstacle. Its links still run, and
  still show in the trace.
- The eyes look 45 degrees to each side, so there's a blind spot behind. Light falls off with
  distance, and only walls cast shadows.
- A tortoise can't see its own lamp, and sees another's a tick after it's lit.
- Signals are held in tenths. Before the first tick, every signal was 0.

### The arena file
- It has to be UTF-8, and a name can't have a combining mark.
- A weight runs from -1000 to 1000, with up to two decimal places, and a map has at most 100,000
  squares to a side. Those limits keep the arithmetic within 64 bits.
- A nerve has to be declared above the links that use it. Maps, wirings, tortoises, crowds and
  changes may come in any order.
- Like a `tortoise` line, a change ends the map or the wiring above it. But a nerve may be called
  `after`, so in a wiring, a line that starts with `after ->` is a link.
- A crowd's batteries start between half full and full. It's scattered over the map as that's drawn,
  whatever lamps are switched later.
- A change's tick has to fit in 64 bits, as `--ticks` does.
- Two changes to one thing after the same tick are refused before any change that would do nothing.

### Reports
- Reports list tortoises by name, and give a change's numbers plainly, so `007` is 7.
- A tortoise that's stopped in the ticks just before and just after a put has made one bump, not two.
- The trace rounds a battery down, and measures x and y in squares from the map's top left corner.
- Changes after tick 0 begin the first stage, so no stage is empty. A stage of one tick is headed as
  in `Ticks 5 to 5:`, and `--follow` doesn't limit the stages.
- In an explanation, a turn lasts while the tortoise swings the same way with the same source in the
  lead. Of two sources that push equally, the lead goes to the one with the earliest link that pushed.
- A turn, or a side's total of smaller ones, is told if it's 5 degrees or more before rounding. "It
  made no turn of 5 degrees or more" is said only if there's neither.
- A source's links are netted off before it's blamed for a turn. A turn is traced to the links into
  the motors, and no further back.
- A put that's blocked still ends a turn, begins a stage and leaves a cross. It doesn't break the
  track.
- A picture colors up to 8 followed tortoises one by one, and more by their wirings. Its key draws a
  letter outside A to Z as a question mark.
- In a picture, a lamp of the map's that's put out after tick 0 is a ring too. A cross has its
  tortoise's color, and is drawn over any tortoise that ends there.

### Saving
- The picture and the trace may replace older files, but never the arena file or each other. If two
  new names turn out to be one file, the run is refused after the trace is written.
- An output that's named by a symbolic link replaces the file that the link leads to, and the link
  stays. The trace can go to a named pipe, but the picture can't.
- A picture that can't be saved under its name, as when its folder is missing or read-only or the name
  is a folder's, is refused before the first tick, and nothing is created or replaced. That comes
  after arena mistakes and wrong options, and before the trace is tried. A full disk or a named
  pipe is only found after the run.
- Ctrl-C, SIGTERM or SIGHUP ends a save within a second or two, and leaves the older file or the whole
  new one. Only a trace whose older file is as it was says `"out.csv": it was stopped`, with the name
  as it was given. A picture, a trace that's already in place, and one that goes to a pipe, a device
  or a standard stream end in silence. If the stop takes over a fifth of a second, a second Ctrl-C
  kills the program and may leave a hidden file, which the next save under that name removes.
