// What --stages prints.
import server/scenarios { CommandResult }
import ./tool { corridor, run_on }

test "a tortoise follows a lamp that's moved, and that begins a stage" with scenarios {
  arena = """
    map
      ..............
      ..............
      ..........*...
      ..............
      ..............
      ..............
      ..............
      ..............
      ..............

    wiring gazer
      always -> left_motor 0.4
      always -> right_motor 0.4
      left_eye -> left_motor -0.7
      right_eye -> right_motor -0.7

    tortoise fond gazer at 2 4 facing 90

    after 150 lamp on 9 8
    after 150 lamp off 10 2
    """

  expected = """
    What turned fond:
      ticks 1 to 68: left 14 degrees
        100%  left_eye -> left_motor -0.7
      after tick 150: lamp off 10 2
      after tick 150: lamp on 9 8
      ticks 151 to 231: right 85 degrees
        100%  right_eye -> right_motor -0.7

    After 400 ticks:
    tortoise  wiring  squares  bumps  ticks charging  battery
    fond      gazer         8      0               0      98%

    On average:
    wiring  still going  squares  bumps  ticks charging  battery
    gazer   1 of 1             8      0               0      98%

    Ticks 1 to 150:
    wiring  still going  squares  bumps  ticks charging  battery
    gazer   1 of 1             4      0               0      99%

    Ticks 151 to 400:
      after tick 150: lamp off 10 2
      after tick 150: lamp on 9 8
    wiring  still going  squares  bumps  ticks charging  battery
    gazer   1 of 1             4      0               0      98%

    """

  expect run_on(arena, "--ticks 400 --explain --stages") == CommandResult { stdout: expected }
}

test "each stage counts only its own squares, bumps and charging" with scenarios {
  arena = """
    map
      ....
      H...

    wiring pusher
      always -> left_motor 1
      always -> right_motor 1

    wiring sitter
      nerve restless
      always -> restless 1
      charging -> restless -1
      restless -> left_motor 0.5
      restless -> right_motor 0.5

    tortoise ram pusher at 0 0 facing 90 battery 3
    tortoise sam sitter at 0 1 facing 90 battery 10

    after 60 cut sitter charging -> restless
    after 1000 lamp on 1 1
    """

  expected = """
    After 1,200 ticks:
    tortoise  wiring  squares  bumps  ticks charging  battery
    sam       sitter        3      1              67      28%

    On average:
    wiring  still going  squares  bumps  ticks charging  battery
    pusher  0 of 1             3      1               0       0%
    sitter  1 of 1             3      1              67      28%

    Ticks 1 to 60:
    wiring  still going  squares  bumps  ticks charging  battery
    pusher  1 of 1             3      1               0       2%
    sitter  1 of 1             0      0              60      40%

    Ticks 61 to 1000:
      after tick 60: cut sitter charging -> restless
    wiring  still going  squares  bumps  ticks charging  battery
    pusher  0 of 1             0      0               0       0%
    sitter  1 of 1             3      1               7      31%

    Ticks 1001 to 1200:
      after tick 1000: lamp on 1 1
    wiring  still going  squares  bumps  ticks charging  battery
    pusher  0 of 1             0      0               0       0%
    sitter  1 of 1             0      0               0      28%

    """

  expect run_on(arena, "--ticks 1200 --stages --follow sam") == CommandResult { stdout: expected }
}

fn stage_headings(printed: Str) -> List<Text> {
  printed.lines()
    .filter(line => line.starts_with("Ticks") or line.starts_with("  after"))
    .map(line => copy line)
}

test "a run without changes is one stage, and a run of 0 ticks has none" with scenarios {
  summary = run_on(corridor, "-n 50").stdout
  averages = summary.cut_text("On average:\n").1 else panic("it has averages")
  expect run_on(corridor, "-n 50 --stages").stdout == "{summary}\nTicks 1 to 50:\n{averages}"
  expect run_on("{corridor}\nafter 0 lamp on 1 0", "-n 0 -e --stages")
    == run_on(corridor, "-n 0 -e")
}

test "no stage is empty, and a change that concerns nobody still begins one" with scenarios {
  changes = """
    wiring unused
      always -> lamp 1
    after 0 lamp on 1 0
    after 1 cut unused always -> lamp
    after 3 lamp off 1 0
    """

  expect stage_headings(run_on("{corridor}\n{changes}", "-n 3 --stages").stdout) == [
    "Ticks 1 to 1:",
    "  after tick 0: lamp on 1 0",
    "Ticks 2 to 3:",
    "  after tick 1: cut unused always -> lamp",
  ]
}

test "a run of 0 ticks reports no change, even one after tick 0" with scenarios {
  arena = """
    map
      ..*
    wiring moth
      left_eye -> right_motor 1
    tortoise ann moth at 0 0 battery 40
    after 0 lamp off 2 0
    """

  expected = """
    What turned ann:
      It made no turn of 5 degrees or more.

    After 0 ticks:
    tortoise  wiring  squares  bumps  ticks charging  battery
    ann       moth          0      0               0      40%

    On average:
    wiring  still going  squares  bumps  ticks charging  battery
    moth    1 of 1             0      0               0      40%

    """

  expect run_on(arena, "--ticks 0 --explain --stages") == CommandResult { stdout: expected }
}
