# Light-seeking toy tortoises

This program is for a lesson on how simple wiring can look like purpose. A pupil writes a text file
with a map and some toy robots, called tortoises, whose eyes and bumpers are linked to their motors.
The program runs them, draws their tracks, and says which links drove each turn.

## A first run

In arenas/moths.txt, three tortoises have the same eyes and motors, but each is wired its own way.
From this folder, build the program, and then run that file:

    stet build -o tmp/tortoises
    tmp/tortoises arenas/moths.txt --ticks 150 --explain --picture tmp/moths.png

The second command draws the tracks in tmp/moths.png, and prints this:

    What turned bold:
      ticks 1 to 150: right 102 degrees
        100%  always -> left_motor 0.5
         <1%  right_eye -> left_motor 0.8 delay 8 memory 4

    What turned fond:
      ticks 1 to 122: left 32 degrees
        100%  left_eye -> left_motor -0.7

    What turned shy:
      ticks 1 to 56: left 74 degrees
        100%  right_eye -> right_motor 0.6
      ticks 124 to 133: right 75 degrees
        100%  left_bumper -> right_motor -8 memory 10
      ticks 134 to 150: left 17 degrees
        100%  right_eye -> right_motor 0.6

    After 150 ticks:
    tortoise  wiring    squares  bumps  ticks charging  battery
    bold      crossed         8      0               0      99%
    fond      braked          6      0               0      99%
    shy       straight        7      1               0      99%

    On average:
    wiring    still going  squares  bumps  ticks charging  battery
    braked    1 of 1             6      0               0      99%
    crossed   1 of 1             8      0               0      99%
    straight  1 of 1             7      1               0      99%

A *tick* is one step of time, in which every tortoise senses, and then they all turn and move
together. The same file and options always give the same run.

The explanation comes first. It lists each tortoise's turns, and under each turn, the links that
drove it and their shares of the push. Here `shy` swung left as the light in its right eye sped up
its right wheel, and swung right when its left bumper hit something.

The summary comes last. It has a row for each tortoise, and then the averages for each wiring.

| Column | What it says |
|-|-|
| `tortoise`, `wiring` | The tortoise's name, and the name of the set of links that it has |
| `squares` | How far it drove, in squares of the map |
| `bumps` | How often a wall or another tortoise stopped it. Pushing on for many ticks is one bump |
| `ticks charging` | How many ticks it spent on a charging place |
| `battery` | How full its battery is at the end. That's rounded up, so 0% means flat |
| `still going` | How many of the wiring's tortoises aren't flat |

## Options

| Option | What it does |
|-|-|
| `--ticks N` | Runs for N ticks, in place of 2,000 |
| `--explain` | Says which links drove each turn |
| `--picture FILE` | Draws the tracks in a PNG file |
| `--trace FILE` | Writes what each tortoise did in each tick to a CSV file, for a spreadsheet |
| `--follow NAME` | Limits the explanation, tracks, trace and tortoises' rows to those that you name. It can be repeated |
| `--stages` | Gives the averages between one change and the next (see "An experiment") |
| `--seed N` | Scatters the crowds another way |

In an explanation, turns of under 5 degrees are added up, left and right apart. If a side comes to 5
degrees or more, it's told after that tortoise's turns and changes, left before right, on a line such
as `smaller turns in all: left 42 degrees`, with its links below it.

In a picture, a flat tortoise is hollow, and a lit lamp is a dot on its back.

The trace has a row for each tortoise after each tick. `turn` is in degrees clockwise, `turned_by`
lists the links that drove it, strongest source first, and `pushes` has what every link gave.

The exit code is 1 for a mistake in the arena file, 2 for a wrong option, and 3 if a file can't be
read or written. A mistyped folder for the picture or the trace is refused before the run.

## An arena file

An arena file has a map, some wirings and the tortoises that use them. There are more in arenas/.

```text
// . is floor, # is wall, * is a lamp, and H is a charging place in a hutch.
map
  ............
  ...#....*...
  ...#........
  H...........

wiring moth
  always -> left_motor 0.5
  always -> right_motor 0.4
  left_eye -> right_motor 0.8 delay 2
  right_eye -> left_motor 0.8 delay 2
  left_bumper -> right_motor -8 memory 10
  right_bumper -> left_motor -6 memory 10
  nerve dazzled
  left_eye -> dazzled 1
  always -> dazzled -0.6
  dazzled -> lamp 10

tortoise elmer moth at 0 0 facing 90 battery 80
crowd 3 moth
```

A tortoise stands `at` a column and a row, counted from 0 at the top left. It may be `facing` a
compass bearing, where 0 is up, and have a `battery` that isn't full. A `crowd` is scattered over the
floor, and its members are numbered with as many digits as the last needs: moth-1 to moth-3, or
moth-001 to moth-250.

A link is `SOURCE -> TARGET WEIGHT`. It may go on with a `delay` of up to 15 ticks, and then a
`memory` of up to 16. It passes on its weight times the average of the levels that it remembers, and
each target adds up its links.

| Source | What it says, from 0 to 100 |
|-|-|
| `left_eye`, `right_eye` | Light from lamps within 24 squares, and from tortoises' lamps within 6 |
| `left_hutch_eye`, `right_hutch_eye` | The glow of charging places within 40 squares |
| `left_bumper`, `right_bumper`, `rear_bumper` | 100 if something on that side stopped the last step |
| `battery` | How full the battery is |
| `charging` | 100 on a charging place |
| `always` | 100 |
| a nerve | What its links added up to in the tick before |

The targets are `left_motor` and `right_motor`, which run from -100 to 100, and `lamp` and the
nerves, which run from 0 to 100. Since a nerve can't go below 0, a negative link from `always` gives
it a threshold. arenas/hutch.txt builds hunger out of that.

## An experiment

Lines that start with `after` change things during a run. They go wherever a `tortoise` line may, in
any order. In arenas/experiment.txt, a tortoise is drawn to a lamp. Does it want the lamp, or only
the place? And does it need both eyes?

```text
after 150 lamp off 10 2
after 150 lamp on 9 8
after 400 cut gazer left_eye -> left_motor
after 450 join gazer left_eye -> left_motor
```

With `--ticks 600 --explain`, its explanation has the changes among the turns. The tortoise
swings toward the new lamp, veers off when one eye is cut, and turns back once it's joined.

`--stages` divides the run at every change, and gives the averages for each stage alone. A bump
belongs to the stage where it began, and "still going" and the battery are as at the stage's end.

The picture lights the floor as in the last tick, and a lamp that has gone out is a hollow ring. If
up to 8 tortoises are followed, a cross marks where each stood at each change that concerns it.

- `after N` happens between ticks N and N+1, for everyone at once. N may be 0. If the run has no tick
  N+1, the change doesn't happen and isn't reported.
- `lamp on COLUMN ROW` lights a lamp over any `.` or `*` square, and `lamp off` puts one out. That
  concerns every tortoise.
- `cut WIRING SOURCE -> TARGET` cuts every link between those two, in each tortoise of that wiring.
  They give 0 at once, whatever their delay and memory. After `join`, they at once pass on what their
  source said, even during the cut.
- `put NAME at COLUMN ROW` lifts a tortoise and puts it down in the middle of that square. It may go
  on with `facing` and a bearing. That concerns just that tortoise.
- However short the run, it's a mistake to change a lamp or link that can't be there, to switch one
  to how it already is, or to change one thing twice after the same tick. So it is to put an unknown
  tortoise, to put one off the map or in a wall, or to put two on one square after the same tick.

### Picking a tortoise up

Would it find the lamp from over there? Does it do the same again from the same spot?

```text
after 300 put elmer at 3 2
after 600 put moth-07 at 10 4 facing 90
```

Any tortoise can be put, even a flat one or a crowd's member, and even where it already stands.
Without `facing`, it keeps its heading. In the next tick it senses from its new place, and its lamp
shines from there. Its battery, its lamp, what its bumpers last felt, its nerves and its links'
memories all come with it. Being carried adds no squares, no bump and no turn to any report. In the
picture, the cross is where it was lifted, and its track starts afresh where it's put down.

**A tortoise is never put down on another.** If one is in the way, even from the next square, the
tortoise stays just as it was and the run goes on. A warning on standard error says so, as do the
explanation and the stages:

    after tick 300: put elmer at 3 2 (not done: another tortoise was in the way)

Those that are put after the same tick are all lifted first, so two can swap places.

## Limits

- **The shares ignore a motor's limit.** A link that pushes a motor which is already flat out can get
  most of the blame for a turn, though it changed nothing. To find out whether a link matters, cut it.
- **Rounding drops slight steering.** Motors that differ by less than 1 give no turn. A very slow
  tortoise can stray from its heading, and be credited with more squares than it went.
- **A picture's tracks are fainter in a longer run,** even if nobody is still moving.
- **A picture's key cuts off a long name on a narrow map.**

## Speed

arenas/class.txt is a whole class's run, with 800 tortoises. On four cores with AVX-512, 4,000 ticks
of it take:

| Output | Time | Memory |
|-|-|-|
| The summary alone | 0.25 s | 4 MB |
| `--picture` | 0.35 s | 8 MB |
| `--explain` | 0.3 s | 8 MB |
| `--trace`, which waits on the disk for its 1.4 GB | 0.75 s | 8 MB |

Moving a lamp every ten ticks adds under a tenth to those times, and a put every ten ticks adds under
a fifth.

## What's proved

The compiler proves that these rules hold in every tick that finishes, for every file that's accepted.
They're about the run itself, and none rests on a check at run time. Nothing is proved about speed or
crashes: some indexes and sums are checked as the program runs, so a bug there would stop it.

- **No tortoise ever overlaps a wall or another tortoise,** even when it's put down. So a charging
  place feeds one at a time.
- **A battery gains charge only on a charging place,** and there it always does unless it's full.
- **A lamp or a link is switched on time.** That's just before tick N+1 if a change `after N` names it,
  and never otherwise.
- **A put is made on time, unless it would land on a tortoise that stays where it is.** It changes only
  where its own tortoise stands, and its heading if the line has `facing`.
- **An eye reads 0 unless a light that's on is in reach, with no wall in the way,** even at a corner.
  That goes for lamps, hutches and other tortoises' lamps.
- **The bumpers, the battery and the charging place are felt at one instant,** after any puts and
  before anyone steps. The rule on eyes goes by that instant too.
- **The order in which tortoises are listed changes nothing.** Nor does the order of whole wirings,
  crowds or changes.
- **Nobody is favored when steps clash.** A step is stopped if it would end in a wall, or where another
  tortoise stood when the tick began. If two of the remaining steps would meet, both are stopped. All
  others are taken.
- **A step forward never presses the rear bumper, and a step in reverse never presses a front one.**
- **A link's push is its weight times the average of what its source said,** for its delay and memory,
  rounded toward 0. **A cut link's is 0.**

## What's only tested

Whole runs, including those with changes and puts, are compared in every tick with a slow, plain
model. That's what checks the rest of a tick:

- what an eye reads once a light is in view: that it sees the light at all, how brightly, and that
  hidden or dead lamps add nothing to it
- how the pushes add up into a nerve's level, a motor's speed or a lamp's brightness
- how the motors turn a tortoise and aim its step
- that a bump is felt just when a step is stopped, and on which side
- how much a battery gains or spends

Other tests check these:

- A change has no effect on earlier ticks, in any output. Tortoises whose links are all cut stay still.
- A run doesn't depend on the tortoises' names, on the order of a wiring's links, or on how far it is
  from the map's corner.
- An arena file is read as this page says, and its mistakes are refused.
- The trace, the explanation, the stages, and the picture's floor, tracks and file format each agree
  with a plain version. The summary and the picture's lamps, rings and crosses are tried on examples.
- Every turn has a cause, and each link that's named for it steers that way. An explanation leaves
  less than 5 degrees of a tortoise's turning to each side untold, apart from rounding.
- Being carried adds no squares, no bump and no turn to a report, and no line to a picture.
- Neither output replaces the other or the arena file, and a picture that's refused before the run
  costs no file.
- A trace that's cut short leaves the older file and nothing else, even if it's named by a link. A
  signal stops it within two seconds, and it's said to be stopped only if the older file is as it was.

## For programmers

NOTES.md has the finer rules. Before a change lands, it has to pass `stet prove --thorough` and
`stet test --thorough --scripts`. `slow/time.py tmp/tortoises` measures the times above.

| To find | Start in |
|-|-|
| How a file is read, and how its lines are checked | src/arena_file.stet, then src/listing.stet |
| A tick, and most of the proved rules | `World.tick` in src/world.stet |
| The rules on clashing steps, and on the order of lines | src/steps.stet and src/listing.stet |
| How the reports follow a run | src/session.stet |
| How files are saved, and what a signal does | src/saving.stet |
| The slow model and the plain reports | src/model.tests and src/plain_reports.tests |
| Tests of the whole command | src/command/, and test/ for the built program |

The work is done 16 tortoises at a time. Those of one wiring think and step as a *squad*
(src/squad.stet), and those that are near each other look around as a *flock* (src/flock.stet). A
flock estimates shadows and light in floats, along with how far out it could be. Wherever that could
change a reading, it asks the integer grid walk and the plain eye, so the run is the same on any
machine and any number of cores. Tests hold a flock to those bounds and to the plain eye, even in
mazes, and test/class.py compares a class's outputs with those of an untuned build.
