# Notes

## Open questions
- The spec asks for "a trace of which links drove each turn". A turn could be a swing to one side,
  or one step of time. The program covers both: it explains each swing in words, and it writes a
  row for each tick.
- The spec doesn't say whether a tortoise casts a shadow. Here only walls do.
- Should a link be blamed for a turn if its motor was flat out anyway? Here it is. With `always`
  driving the wheels at 1 and 0.9, adding `battery -> left_motor 5` changes no step, but is given 98%
  of the turn. The alternative is to share out only what changed a motor's speed.
- Should a name be allowed a combining mark? Here it isn't, which refuses most Hindi and Thai names.
  An arena file also has to be UTF-8, so one that's saved as UTF-16 is refused.

## Rules that must always hold
1. Every tortoise senses the same instant before any of them moves, so the order in which they're
   listed changes nothing.
2. Light never passes through a wall.
3. A battery gains charge only while its tortoise is on a charging place.
4. A tortoise never overlaps a wall or another tortoise, so a charging place feeds one at a time.
5. A link passes on just what its source said, as late and for as long as the pupil asked.
6. The trace tells the truth: a link that it names for a turn really pushed the tortoise that way.

## Other rules
- A tortoise is a disc three quarters of a square across. At full power it goes about an eighth of a
  square in a tick, or spins 20 degrees.
- It turns first and then steps. If the step would hit something, it keeps the turn and stays where
  it is. It doesn't slide or push, and only the tortoise that tried to step feels the bump.
- A step may not end where another tortoise stood when the tick began. If two steps would meet,
  neither is taken.
- Each thing that stops a step forward presses the front bumper on its side, or both if it's straight
  ahead. Whatever stops a step in reverse presses the rear one.
- In the summary, pushing at something for many ticks in a row is one bump, and a battery is rounded
  up. The trace rounds a battery down, and measures x and y in squares from the map's top left corner.
- A tortoise is on a charging place while its shell covers the middle of an H square.
- A full battery lasts about 3,400 ticks with the motors and lamp flat out, and 25,000 at rest. An
  empty one fills in about 200.
- A flat tortoise's motors and lamp stop, and it stays as an obstacle. Its links still run, and
  still show in the trace.
- The eyes look 45 degrees to each side, so there's a blind spot behind. Light falls off with
  distance. A tortoise can't see its own lamp, and sees another's a tick after it's lit.
- Lamps hang overhead, so tortoises drive under them. Beyond the map's edge is wall.
- Signals are held in tenths, and a link's push is rounded toward 0. Before the first tick, every
  signal was 0.
- A weight runs from -1000 to 1000, with up to two decimal places, and a map has at most 100,000
  squares to a side. Those limits keep the arithmetic within 64 bits.
- A nerve has to be declared above the links that use it. Maps, wirings, tortoises and crowds may
  come in any order, and reports list tortoises by name.
- A crowd's batteries start between half full and full.
- In an explanation, a turn lasts while the tortoise swings the same way with the same source in the
  lead. Turns of under 5 degrees are left out, though the trace has them. Of two sources that push
  equally, the lead goes to the one with the earliest link that pushed.
- A source's links are netted off before it's blamed for a turn, and shares are worked out before a
  motor's limit is applied. A turn is traced to the links into the motors, and no further back.
- A picture colors up to 8 followed tortoises one by one, and more by their wirings. Its key draws a
  letter outside A to Z as a question mark.
- The picture and the trace may replace older files, but never the arena file or each other. If two
  new names turn out to be one file, the run is refused after the trace is written.
- A trace that fails, or is stopped by Ctrl-C, leaves the older file as it was. The trace can go to a
  named pipe, but the picture can't.
