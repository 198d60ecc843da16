# Light-seeking toy tortoises

An arena of robots that are wired from a few nerves, for a lesson on how simple wiring can look like
purpose. Pupils write a map and some wirings in a text file. The program runs it, draws the tracks,
and says which links drove each turn. The same file always gives the same run.

    stet build -o tmp/tortoises
    tmp/tortoises arenas/moths.txt --picture tmp/moths.png
    tmp/tortoises arenas/moths.txt --ticks 300 --follow bold --explain
    tmp/tortoises arenas/hutch.txt --ticks 6000 --picture tmp/hutch.png --trace tmp/hutch.csv
    tmp/tortoises arenas/crowd.txt --seed 2 --picture tmp/crowd.png

The last has 500 tortoises, and takes about an eighth of a second for its 2,000 ticks. `--follow NAME`
limits the tracks, the trace and the explanation to the tortoises that you name. An explanation looks
like this:

    ticks 170 to 184: right 170 degrees
       87%  left_bumper -> right_motor -8 memory 10
       12%  always -> left_motor 0.5
       <1%  right_eye -> left_motor 0.8 delay 8 memory 4

The exit code is 1 for a mistake in the arena file, 2 for a wrong option, and 3 if a file can't be
read or written.

## An arena file

```text
// . is floor, # is wall, * is a lamp, and H is a charging place in a hutch.
map
  ............
  ...#....*...
  ...#........
  H...........

wiring moth
  always -> left_motor 0.5
  always -> right_motor 0.4
  left_eye -> right_motor 0.8 delay 2
  right_eye -> left_motor 0.8 delay 2
  left_bumper -> right_motor -8 memory 10
  right_bumper -> left_motor -6 memory 10
  nerve dazzled
  left_eye -> dazzled 1
  always -> dazzled -0.6
  dazzled -> lamp 10

tortoise elmer moth at 0 0 facing 90 battery 80
crowd 3 moth
```

A tortoise stands `at` a column and a row, counted from 0 at the top left. It may be `facing` a
compass bearing, where 0 is up, and have a `battery` that isn't full. A `crowd` is scattered over the
floor, and its members are called moth-1, moth-2 and so on.

A link is `SOURCE -> TARGET WEIGHT`. It may go on with a `delay` of up to 15 ticks, and then a
`memory` of up to 16. It passes on its weight times the average of the levels that it remembers, and
each target adds up its links.

| Source | What it says, from 0 to 100 |
|-|-|
| `left_eye`, `right_eye` | Light from lamps within 24 squares, and from tortoises' lamps within 6 |
| `left_hutch_eye`, `right_hutch_eye` | The glow of charging places within 40 squares |
| `left_bumper`, `right_bumper`, `rear_bumper` | 100 if something on that side stopped the last step |
| `battery` | How full the battery is |
| `charging` | 100 on a charging place |
| `always` | 100 |
| a nerve | What its links added up to in the tick before |

The targets are `left_motor` and `right_motor`, which run from -100 to 100, and `lamp` and the
nerves, which run from 0 to 100. Since a nerve can't go below 0, a negative link from `always` gives
it a threshold. arenas/hutch.txt builds hunger out of that.

The trace has a row for each tortoise after each tick. `turn` is in degrees clockwise, `turned_by`
lists the links that drove it, strongest source first, and `pushes` has what every link gave. In a
picture, a flat tortoise is hollow, and a lit lamp is a dot on its back.

## Speed

arenas/class.txt is a whole class's run, with 800 tortoises. `slow/time.py tmp/tortoises` times 4,000
ticks of it. On four cores with AVX-512:

| Output | Time | Memory |
|-|-|-|
| The summary alone | 0.25 s | 4 MB |
| `--picture` | 0.35 s | 8 MB |
| `--explain` | 0.3 s | 8 MB |
| `--trace`, which waits on the disk for its 1.4 GB | 0.75 s | 8 MB |

The work is done 16 tortoises at a time. Those of one wiring think and step as a *squad*
(src/squad.stet), and those that are near each other look around as a *flock* (src/flock.stet). A
flock estimates shadows and light in floats, along with how far out it could be. Wherever that could
change a reading, it asks the integer grid walk and the plain eye, so the run is the same on any
machine and any number of cores.

## What's proved

- A signal's ring gives back the exact sum of the levels for any delay and memory. Feeding the rings,
  and weighing what they give, are only tested.
- Planning a step moves nobody and charges nobody. Taking it leaves a tortoise where it was or where
  it aimed, and adds charge only if it's marked as on a charging place. The marks are only tested.
- No point of a ray that the grid walk finds clear is in a wall, even at a corner, and the plain eye
  takes nothing from a lamp whose ray isn't clear. A flock settles most rays without them, and that
  it agrees with them is only tested.
- The plain search for a wall under a shell misses none, and the plain test for a charging place is
  exact. A squad uses a table instead, and that it agrees with them is only tested.

## What's only tested

- In a whole tick, no step ends in a wall, and a battery gains charge only on a charging place. These
  are the two `tested claim`s in src/world.stet.
- Light never passes through a wall in a run. Flocks are compared with the plain eye, and that with a
  model that tries every wall.
- The order of the tortoises changes nothing. Generated worlds are run in shuffled order, and 600
  tortoises give the same bytes in every output when their lines are shuffled.
- Tortoises never overlap each other, or share a charging place.
- Whole runs agree with a slow, plain model, which tries every wall and every pair.
- Every turn has a cause, and each link that's named for it steers that way.
- The trace, the explanation, the floor, the tracks and the PNG packer each agree with a plain version
  that's kept in the tests. test/class.py checks the class's outputs against those from before the
  program was tuned.
- Reading arena files, and writing the summary.
