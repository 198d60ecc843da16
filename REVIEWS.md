# Reviews

## 2027-01-09, at f4fdba5
This looked where the review below didn't. I found no wrong run and no panic. There are two more
small bugs in Ctrl-C. The code hasn't changed since that review, so its two bugs still stand.

### What I tried
- 3,174 random arenas with up to 700 tortoises, mazes, maps up to 1,500 squares long, and all three
  kinds of change, against a separate model in C that has the program's constants and rounding. Each
  followed tortoise's place, heading, battery, motors, lamp and bumps agreed in every tick.
- Each of their pictures, decoded and sampled at 40,000 pixels. Walls, light and shadows agreed, and
  no track strayed from the model's path. None was missing, which I checked on maps up to 150 squares
  long. The key, the crosses and the tortoises themselves I checked only by eye.
- 141,579 arena files with words and lines swapped, repeated or cut short. Each ran, or was refused in
  one line with a line number. Odd options, and outputs sent to hard links and the standard streams.
- Four runs saving to the same files at once, and an arena replaced or an output folder removed during
  a run. Ctrl-C at 150 moments through a run with a trace and a picture.
- 200 ticks of the class under valgrind, which has no AVX-512. It gave the same bytes.
- Pillars among hundreds of lamps or hutches, a map of 4,000 by 4,000, a full floor of 10,000
  tortoises, and 200,000 puts. The slowest took 3 s.

### Bugs
1. **A late Ctrl-C says that the trace was stopped, but the older trace has been replaced.**
   - Input: run `tmp/main arenas/class.txt --ticks 4000 --trace out.csv`. Run it again with
     `--seed 2`, and press Ctrl-C near the end. The window is about a tenth of a second here. To hit it
     every time, have a script send SIGINT as soon as out.csv changes. That did so in 20 of 20 runs
     of arenas/moths.txt.
   - Right answer: NOTES.md says that a trace that's "stopped by Ctrl-C leaves the older file as it
     was". So either the older trace is kept, or the program doesn't say that this one was stopped.
   - It printed `tortoises: "out.csv": it was stopped` and no summary, just as when the older trace is
     kept. But out.csv was the whole new trace, which a pupil would then take for the older run's.
2. **Ctrl-C while the picture is being saved leaves a hidden file.**
   - Input: `tmp/main arenas/class.txt --picture out.png`, with SIGINT as soon as a file appears. That
     did it in 20 of 20 runs. The window is only a few milliseconds here.
   - Right answer: nothing is left over, as for a trace. No document promises that for a picture.
   - It left `.out.png.….saving~`, and said nothing. The next picture of that name removed it.

### For the owner to decide
1. **A flashing lamp can hide a tortoise's turn toward it.** Each change ends a turn, and turns under 5
   degrees are left out. In arenas/moths.txt, switch the lamp at 12 7 off after tick 5, on after 10,
   and so on. In 400 ticks, the trace has `fond` turning 42 degrees to the left, and `--explain` says
   "It made no turn of 5 degrees or more." This is a plainer way into question 2 of the review below.
2. **Rounding drops slight steering, and neither README.md nor NOTES.md says so.**
   - Motors that differ by less than 1 don't turn a tortoise at all. With `always` at 0.1 into each and
     `battery -> left_motor 0.01`, the trace has them at about 10.9 and 10.0, and it turns 0.1 degrees
     in 2,000 ticks. With `always` in place of `battery`, they're at 11.0 and 10.0, and it turns 200.
   - With both motors at 0.01, a tortoise `facing 5` goes straight up. After 20,000 ticks it has gone
     22 squares, and the summary says 24.
3. **Tracks fade with `--ticks`, even once nobody is moving.** arenas/moths.txt has the same tracks
   at 30,000 ticks and at 200,000, when all three have long been flat. At 200,000, `fond`'s can hardly
   be seen.
4. **A picture's key can fail to tell tortoises apart.** `小明` and `小红` are both `??`, as NOTES.md
   allows. On a map 5 squares wide, `year_seven_blue_group_trial_1` and `year_seven_blue_group_trial_2`
   are both cut off at the 26th character.
5. **A mistyped folder for the picture is only found after the run.** `--trace out.csv --picture
   nowhere/out.png` replaces the older trace, exits with 3, and prints no summary or explanation.

## 2027-01-09, at 1cab791
I found no wrong answer, lost data or panic. There are two small bugs in stopping a trace.

### What I tried
- 9,424 random arenas with shuffled lines, lamp changes, cuts, joins and puts, against a separate
  model in Python that has the program's constants and rounding. The traces, explanations, stages,
  summaries and warnings all agreed. I only checked one picture, by eye.
- Odd weights, names, line ends and ticks. Arenas from pipes, outputs through links and to a full
  device, and outputs named after the arena or each other. One, two and four cores. Signals and `nohup`.
- Maps 100,000 squares long, floors of lamps or hutches, 100,000 tortoises, 5,000 wirings or nerves, a
  put in every tick, and 3,000,000 ticks. The slowest took 5 s.

### Bugs
README.md says that "a trace that's cut short leaves nothing". In both cases the older trace was
kept, and the next trace to that file removed the leftover.

1. **Ctrl-C leaves a hidden, half-written trace if the trace is named by a link.**
   - Input: `echo old > out.csv; ln -s out.csv link.csv`, and then
     `tmp/main arenas/class.txt --ticks 4000 --trace link.csv`, with Ctrl-C after 0.3 s.
   - Right answer: just out.csv and link.csv remain, as when out.csv is named directly.
   - It left `.out.csv.124e433cd265dd6d.saving~`, of 240 to 970 MB, and said nothing.
2. **Ctrl-C takes five seconds to stop a long trace of one tortoise in a crowd, and leaves it behind.**
   - Input: `tmp/main arenas/class.txt --ticks 200000 --follow moth-001 --trace out.csv`, with Ctrl-C
     after 0.5 s.
   - Right answer: it stops promptly, says `"out.csv": it was stopped`, and leaves nothing.
   - It ran on for 5 s, printed "stopped: the grace period after a signal ran out" and "waits: cores not
     shown, because they're blocked: 4", and left the same hidden file, of 17 to 32 MB. SIGTERM did
     likewise with a crowd of 2,000. A faster machine may need that larger crowd.
   - The whole class's trace (`--ticks 4000`, no `--follow`) takes about 1 s to stop. A second Ctrl-C
     in that time left 230 to 480 MB.

### For the owner to decide
README.md or NOTES.md allows each of these, but they could mislead a pupil.

1. **A put that's blocked is skipped, and the run exits with 0.** In arenas/class.txt, 224 of 1,000 puts
   to random floor squares were skipped. Without `--explain` or `--stages`, only standard error says
   so, and a saved summary or trace doesn't. Even a put to a tortoise's own square can be blocked: on
   the map `...`, drive `a` from 0 0 and `b` from 2 0 at each other at full power. Both stop in square
   1 0, and `after 40 put a at 1 0` isn't done. Should a skipped put show in the summary or the exit code?
2. **A tortoise can spin all run and be said to have made no turn.** A turn ends whenever another
   source takes the lead, and those under 5 degrees are left out. With this wiring, the trace has 7,996
   degrees to the right in 2,000 ticks, and `--explain` says "It made no turn of 5 degrees or more."
   The lessons in moths.txt and hutch.txt lose only about 1% or less of their turning this way.

       nerve tick
       nerve tock
       always -> tick 1
       tick -> tick -1
       tick -> tock 1
       tick -> left_motor 0.2
       tick -> right_motor -0.2
       tock -> left_motor 0.2
       tock -> right_motor -0.2

3. **A link that changes nothing can get the blame for a turn.** With `always -> left_motor 1.2`,
   `always -> right_motor 0.9` and `battery -> left_motor 20`, the last gets 99% of the first 20 ticks'
   turn. Without it, the tortoise moves just the same. README.md warns of this, but the explanation
   itself doesn't.
