# Light-seeking toy tortoises

An arena of robots that are wired from a few nerves, for a lesson on how simple wiring can look like
purpose. Pupils write a map and some wirings in a text file. The program runs it, draws the tracks,
and says which links drove each turn. The same file always gives the same run.

    stet build -o tmp/tortoises
    tmp/tortoises arenas/moths.txt --picture tmp/moths.png
    tmp/tortoises arenas/moths.txt --ticks 300 --follow bold --explain
    tmp/tortoises arenas/hutch.txt --ticks 6000 --picture tmp/hutch.png --trace tmp/hutch.csv
    tmp/tortoises arenas/crowd.txt --seed 2 --picture tmp/crowd.png

The last has 500 tortoises, and takes about an eighth of a second for its 2,000 ticks. `--follow NAME`
limits the tracks, the trace and the explanation to the tortoises that you name. An explanation looks
like this:

    ticks 170 to 184: right 170 degrees
       87%  left_bumper -> right_motor -8 memory 10
       12%  always -> left_motor 0.5
       <1%  right_eye -> left_motor 0.8 delay 8 memory 4

Turns of under 5 degrees are added up, left and right apart. If a side comes to 5 degrees or more,
it's told after that tortoise's turns and changes, left before right, as if it were one turn:

    smaller turns in all: left 42 degrees
      100%  left_eye -> left_motor -0.7

**The shares ignore a motor's limit.** A link that pushes a motor which is already flat out can get
most of the blame for a turn, though it changed nothing. To find out whether a link matters, cut it.

The exit code is 1 for a mistake in the arena file, 2 for a wrong option, and 3 if a file can't be
read or written. A mistyped folder for the picture or the trace is refused before the run.

## An arena file

```text
// . is floor, # is wall, * is a lamp, and H is a charging place in a hutch.
map
  ............
  ...#....*...
  ...#........
  H...........

wiring moth
  always -> left_motor 0.5
  always -> right_motor 0.4
  left_eye -> right_motor 0.8 delay 2
  right_eye -> left_motor 0.8 delay 2
  left_bumper -> right_motor -8 memory 10
  right_bumper -> left_motor -6 memory 10
  nerve dazzled
  left_eye -> dazzled 1
  always -> dazzled -0.6
  dazzled -> lamp 10

tortoise elmer moth at 0 0 facing 90 battery 80
crowd 3 moth
```

A tortoise stands `at` a column and a row, counted from 0 at the top left. It may be `facing` a
compass bearing, where 0 is up, and have a `battery` that isn't full. A `crowd` is scattered over the
floor, and its members are numbered with as many digits as the last needs: moth-1 to moth-3, or
moth-001 to moth-250.

A link is `SOURCE -> TARGET WEIGHT`. It may go on with a `delay` of up to 15 ticks, and then a
`memory` of up to 16. It passes on its weight times the average of the levels that it remembers, and
each target adds up its links.

| Source | What it says, from 0 to 100 |
|-|-|
| `left_eye`, `right_eye` | Light from lamps within 24 squares, and from tortoises' lamps within 6 |
| `left_hutch_eye`, `right_hutch_eye` | The glow of charging places within 40 squares |
| `left_bumper`, `right_bumper`, `rear_bumper` | 100 if something on that side stopped the last step |
| `battery` | How full the battery is |
| `charging` | 100 on a charging place |
| `always` | 100 |
| a nerve | What its links added up to in the tick before |

The targets are `left_motor` and `right_motor`, which run from -100 to 100, and `lamp` and the
nerves, which run from 0 to 100. Since a nerve can't go below 0, a negative link from `always` gives
it a threshold. arenas/hutch.txt builds hunger out of that.

The trace has a row for each tortoise after each tick. `turn` is in degrees clockwise, `turned_by`
lists the links that drove it, strongest source first, and `pushes` has what every link gave. In a
picture, a flat tortoise is hollow, and a lit lamp is a dot on its back.

## An experiment

Lines that start with `after` change things during a run. They go wherever a `tortoise` line may, in
any order. In arenas/experiment.txt, a tortoise is drawn to a lamp. Does it want the lamp, or only
the place? And does it need both eyes?

```text
after 150 lamp off 10 2
after 150 lamp on 9 8
after 400 cut gazer left_eye -> left_motor
after 450 join gazer left_eye -> left_motor
```

    tmp/tortoises arenas/experiment.txt --ticks 600 --explain --stages --picture tmp/experiment.png

The explanation has the changes among the turns. The tortoise swings toward the new lamp, veers off
when one eye is cut, and turns back once it's joined:

    ticks 1 to 68: left 14 degrees
      100%  left_eye -> left_motor -0.7
    after tick 150: lamp off 10 2
    after tick 150: lamp on 9 8
    ticks 151 to 231: right 85 degrees
      100%  right_eye -> right_motor -0.7
    after tick 400: cut gazer left_eye -> left_motor
    ticks 401 to 419: right 34 degrees
      100%  right_eye -> right_motor -0.7
    after tick 450: join gazer left_eye -> left_motor
    ticks 451 to 489: left 110 degrees
      100%  left_eye -> left_motor -0.7

`--stages` divides the run at every change, and gives the averages for each stage alone. A bump
belongs to the stage where it began, and "still going" and the battery are as at the stage's end.

    Ticks 401 to 450:
      after tick 400: cut gazer left_eye -> left_motor
    wiring  still going  squares  bumps  ticks charging  battery
    gazer   1 of 1             2      1               0      97%

The picture lights the floor as in the last tick, and a lamp that has gone out is a hollow ring. If
up to 8 tortoises are followed, a cross marks where each stood at each change that concerns it.

- `after N` happens between ticks N and N+1, for everyone at once. N may be 0. If the run has no tick
  N+1, the change doesn't happen and isn't reported.
- `lamp on COLUMN ROW` lights a lamp over any `.` or `*` square, and `lamp off` puts one out. That
  concerns every tortoise.
- `cut WIRING SOURCE -> TARGET` cuts every link between those two, in each tortoise of that wiring.
  They give 0 at once, whatever their delay and memory. After `join`, they at once pass on what their
  source said, even during the cut.
- `put NAME at COLUMN ROW` lifts a tortoise and puts it down in the middle of that square. It may go
  on with `facing` and a bearing. That concerns just that tortoise.
- However short the run, it's a mistake to change a lamp or link that can't be there, to switch one
  to how it already is, or to change one thing twice after the same tick. So it is to put an unknown
  tortoise, to put one off the map or in a wall, or to put two on one square after the same tick.

### Picking a tortoise up

Would it find the lamp from over there? Does it do the same again from the same spot?

```text
after 300 put elmer at 3 2
after 600 put moth-07 at 10 4 facing 90
```

Any tortoise can be put, even a flat one or a crowd's member, and even where it already stands.
Without `facing`, it keeps its heading. In the next tick it senses from its new place, and its lamp
shines from there. Its battery, its lamp, what its bumpers last felt, its nerves and its links'
memories all come with it. Being carried adds no squares, no bump and no turn to any report. In the
picture, the cross is where it was lifted, and its track starts afresh where it's put down.

**A tortoise is never put down on another.** If one is in the way, even from the next square, the
tortoise stays just as it was and the run goes on. A warning on standard error says so, as do the
explanation and the stages:

    after tick 300: put elmer at 3 2 (not done: another tortoise was in the way)

Those that are put after the same tick are all lifted first, so two can swap places.

## Speed

arenas/class.txt is a whole class's run, with 800 tortoises. `slow/time.py tmp/tortoises` times 4,000
ticks of it. On four cores with AVX-512:

| Output | Time | Memory |
|-|-|-|
| The summary alone | 0.25 s | 4 MB |
| `--picture` | 0.35 s | 8 MB |
| `--explain` | 0.3 s | 8 MB |
| `--trace`, which waits on the disk for its 1.4 GB | 0.75 s | 8 MB |

Moving a lamp every ten ticks adds under a tenth to those times, and a put every ten ticks adds under
a fifth.

The work is done 16 tortoises at a time. Those of one wiring think and step as a *squad*
(src/squad.stet), and those that are near each other look around as a *flock* (src/flock.stet). A
flock estimates shadows and light in floats, along with how far out it could be. Wherever that could
change a reading, it asks the integer grid walk and the plain eye, so the run is the same on any
machine and any number of cores.

## What's proved

These rules hold in every tick that finishes, for every file that's accepted. Most are claims on
`World.tick` in src/world.stet. They're about the run itself. Reading the file, refusing its mistakes
and writing the reports and the picture are only tested, and nothing is proved about panics or speed.

- **No tortoise ever overlaps a wall or another tortoise,** even when it's put down. So a charging
  place feeds one at a time.
- **A battery gains charge only on a charging place,** and there it always does unless it's full. How
  much it gains or spends is only tested.
- **A lamp or a link is switched on time.** That's just before tick N+1 if a change `after N` names it,
  and never otherwise. That a change has no effect at all on earlier ticks is only tested.
- **A put is made on time, unless it would land on a tortoise that stays where it is.** It changes only
  where its own tortoise stands, and its heading if the line has `facing`.
- **Light never passes through a wall, and a lamp that's out gives none.** What's proved is that an eye
  reads 0 unless a light that's on is in reach, with no wall in the way, even at a corner. That goes
  for lamps, hutches and other tortoises' lamps. What an eye reads once a light is in view is only
  tested: that it sees the light at all, how brightly, and that hidden or dead lamps add nothing to it.
- **The bumpers, the battery and the charging place are felt at one instant,** after any puts and
  before anyone steps. The rule on light goes by that instant too.
- **The order in which tortoises are listed changes nothing.** Nor does the order of whole wirings,
  crowds or changes (`order_changes_nothing` in src/listing.stet). Renaming tortoises, or reordering
  the links within a wiring, is only tested.
- **Nobody is favored when steps clash.** A step is stopped if it would end in a wall, or where another
  tortoise stood. If two of the remaining steps would meet, both are stopped. All others are taken
  (src/steps.stet). How the motors turn a tortoise and aim its step is only tested.
- **A step forward never presses the rear bumper, and a step in reverse never presses a front one.**
  That a bump is felt just when a step is stopped, and on which side, is only tested.
- **A link's push is its weight times the average of what its source said,** for its delay and memory,
  rounded toward 0. **A cut link's is 0.** Adding the pushes up into a nerve's level, a motor's speed
  or a lamp's brightness is only tested.

## What's only tested

- Whole runs agree with a slow, plain model, which tries every wall and every pair. They're compared
  in each tick on places, headings, charge, motors, lamps, bumpers, pushes and every sensor's reading.
  That includes runs with changes, for which the model redraws the map and the wirings in each tick,
  and runs with puts.
- Being carried adds no squares, no bump and no turn to a report, and no line to a picture.
- A change never reaches back: a run that stops at tick N gives the same bytes in every output without
  the changes from `after N` on. Tortoises whose links are all cut stay still.
- A flock's eyes read just what the plain eye does, and the bounds on its estimate hold. That includes
  mazes, and more pillars than it will try. A run is the same at the far end of the longest map.
- The tortoises' names, and the order of a wiring's links, don't change a run. Generated worlds are
  run in shuffled order, and 600 tortoises give the same bytes in every output when their lines are
  shuffled.
- Every turn has a cause, and each link that's named for it steers that way.
- An explanation leaves less than 5 degrees of a tortoise's turning to each side untold, apart from
  rounding.
- The trace, the explanation, the stages, the floor with its shadows, the tracks and the PNG packer
  each agree with a plain version that's kept in the tests. test/class.py checks the class's outputs
  against those from an untuned build of the same rules.
- Every wall that stops a step forward is felt on its own side.
- Neither output replaces the other or the arena file, and a picture that's refused before the run
  costs no file.
- A trace that's cut short leaves the older file and nothing else, even if it's named by a link. A
  signal stops it within two seconds, and it's said to be stopped only if the older file is as it was.
- Reading arena files, writing the summary, and a picture's lamps, rings and crosses.

## What's checked as it runs

No rule above rests on a check at run time. Some indexes and sums keep their guards, so a bug there
would stop the run with a panic.
