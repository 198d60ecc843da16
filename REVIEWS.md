# Reviews

## 2027-01-09, at 1cab791
I found no wrong answer, lost data or panic. There are two small bugs in stopping a trace.

### What I tried
- 9,424 random arenas with shuffled lines, lamp changes, cuts, joins and puts, against a separate
  model in Python that has the program's constants and rounding. The traces, explanations, stages,
  summaries and warnings all agreed. I only checked one picture, by eye.
- Odd weights, names, line ends and ticks. Arenas from pipes, outputs through links and to a full
  device, and outputs named after the arena or each other. One, two and four cores. Signals and `nohup`.
- Maps 100,000 squares long, floors of lamps or hutches, 100,000 tortoises, 5,000 wirings or nerves, a
  put in every tick, and 3,000,000 ticks. The slowest took 5 s.

### Bugs
README.md says that "a trace that's cut short leaves nothing". In both cases the older trace was
kept, and the next trace to that file removed the leftover.

1. **Ctrl-C leaves a hidden, half-written trace if the trace is named by a link.**
   - Input: `echo old > out.csv; ln -s out.csv link.csv`, and then
     `tmp/main arenas/class.txt --ticks 4000 --trace link.csv`, with Ctrl-C after 0.3 s.
   - Right answer: just out.csv and link.csv remain, as when out.csv is named directly.
   - It left `.out.csv.124e433cd265dd6d.saving~`, of 240 to 970 MB, and said nothing.
2. **Ctrl-C takes five seconds to stop a long trace of one tortoise in a crowd, and leaves it behind.**
   - Input: `tmp/main arenas/class.txt --ticks 200000 --follow moth-001 --trace out.csv`, with Ctrl-C
     after 0.5 s.
   - Right answer: it stops promptly, says `"out.csv": it was stopped`, and leaves nothing.
   - It ran on for 5 s, printed "stopped: the grace period after a signal ran out" and "waits: cores not
     shown, because they're blocked: 4", and left the same hidden file, of 17 to 32 MB. SIGTERM did
     likewise with a crowd of 2,000. A faster machine may need that larger crowd.
   - The whole class's trace (`--ticks 4000`, no `--follow`) takes about 1 s to stop. A second Ctrl-C
     in that time left 230 to 480 MB.

### For the owner to decide
README.md or NOTES.md allows each of these, but they could mislead a pupil.

1. **A put that's blocked is skipped, and the run exits with 0.** In arenas/class.txt, 224 of 1,000 puts
   to random floor squares were skipped. Without `--explain` or `--stages`, only standard error says
   so, and a saved summary or trace doesn't. Even a put to a tortoise's own square can be blocked: on
   the map `...`, drive `a` from 0 0 and `b` from 2 0 at each other at full power. Both stop in square
   1 0, and `after 40 put a at 1 0` isn't done. Should a skipped put show in the summary or the exit code?
2. **A tortoise can spin all run and be said to have made no turn.** A turn ends whenever another
   source takes the lead, and those under 5 degrees are left out. With this wiring, the trace has 7,996
   degrees to the right in 2,000 ticks, and `--explain` says "It made no turn of 5 degrees or more."
   The lessons in moths.txt and hutch.txt lose only about 1% or less of their turning this way.

       nerve tick
       nerve tock
       always -> tick 1
       tick -> tick -1
       tick -> tock 1
       tick -> left_motor 0.2
       tick -> right_motor -0.2
       tock -> left_motor 0.2
       tock -> right_motor -0.2

3. **A link that changes nothing can get the blame for a turn.** With `always -> left_motor 1.2`,
   `always -> right_motor 0.9` and `battery -> left_motor 20`, the last gets 99% of the first 20 ticks'
   turn. Without it, the tortoise moves just the same. README.md warns of this, but the explanation
   itself doesn't.
