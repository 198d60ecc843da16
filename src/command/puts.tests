// Tortoises that are picked up and put down.
import server/scenarios { CommandResult }
import ./tool { corridor, refusal, run_on, traced }

const runner = """
  wiring runner
    always -> left_motor 1
    always -> right_motor 1
  """

test "a mistake in a put is refused, however short the run" with scenarios {
  arena = "map\n.....\n{runner}\ntortoise elmer runner at 0 0\n"
  (changes, message) = each(
    ("after 900 put elsie at 3 0", "line 7: there's no tortoise called 'elsie'"),
    (
      "after 9 put elmer at 3 0\nafter 9 put elmer at 1 0 facing 90",
      "line 8: line 7 already changes the place of elmer after tick 9",
    ),
  )

  expect run_on(arena + changes, "--ticks {each(0, 5)}") == refusal(1, message)
}

test "a crowd's member can be put on a charging place" with scenarios {
  arena = """
    map
      ......H
    wiring sitter
      always -> lamp 0.5
    crowd 1 sitter
    after 10 put sitter-1 at 6 0
    """

  expected = """
    After 210 ticks:
    tortoise  wiring  squares  bumps  ticks charging  battery
    sitter-1  sitter        0      0             200     100%

    On average:
    wiring  still going  squares  bumps  ticks charging  battery
    sitter  1 of 1             0      0             200     100%

    """

  expect run_on(arena, "--ticks 210") == CommandResult { stdout: expected }
}

test "being carried adds no squares, and begins a stage" with scenarios {
  arena = """
    map
      ..........
      ..........
      ..........
    wiring runner
      always -> left_motor 1
      always -> right_motor 1
    tortoise elmer runner at 0 0 facing 90
    after 50 put elmer at 0 2
    after 100 put elmer at 9 1
    """

  expected = """
    What turned elmer:
      after tick 50: put elmer at 0 2
      It made no turn of 5 degrees or more.

    After 100 ticks:
    tortoise  wiring  squares  bumps  ticks charging  battery
    elmer     runner       12      0               0      98%

    On average:
    wiring  still going  squares  bumps  ticks charging  battery
    runner  1 of 1            12      0               0      98%

    Ticks 1 to 50:
    wiring  still going  squares  bumps  ticks charging  battery
    runner  1 of 1             6      0               0      99%

    Ticks 51 to 100:
      after tick 50: put elmer at 0 2
    wiring  still going  squares  bumps  ticks charging  battery
    runner  1 of 1             6      0               0      98%

    """

  expect run_on(arena, "--ticks 100 --explain --stages") == CommandResult { stdout: expected }
}

test "a trial can be repeated from the same spot" with scenarios {
  arena = """
    map
      .......*..
      ..........
      ..........
      ..........
      ..........
      ..........
      ..........
    wiring gazer
      always -> left_motor 0.4
      always -> right_motor 0.4
      left_eye -> left_motor -0.7
      right_eye -> right_motor -0.7
    tortoise fond gazer at 1 5 facing 90
    after 100 put fond at 1 5 facing 90
    """

  expected = """
    What turned fond:
      ticks 1 to 89: left 44 degrees
        100%  left_eye -> left_motor -0.7
      after tick 100: put fond at 1 5 facing 90
      ticks 101 to 189: left 44 degrees
        100%  left_eye -> left_motor -0.7

    After 200 ticks:
    tortoise  wiring  squares  bumps  ticks charging  battery
    fond      gazer         6      0               0      99%

    On average:
    wiring  still going  squares  bumps  ticks charging  battery
    gazer   1 of 1             6      0               0      99%

    Ticks 1 to 100:
    wiring  still going  squares  bumps  ticks charging  battery
    gazer   1 of 1             3      0               0     100%

    Ticks 101 to 200:
      after tick 100: put fond at 1 5 facing 90
    wiring  still going  squares  bumps  ticks charging  battery
    gazer   1 of 1             3      0               0      99%

    """

  expect run_on(arena, "--ticks 200 --explain --stages") == CommandResult { stdout: expected }
}

test "a put ends just its own tortoise's turn, and facing another way isn't one" with scenarios {
  arena = """
    after 10   put  bea at 4 0   facing 180
    map
      .....
    wiring spinner
      always -> left_motor 0.1
      always -> right_motor -0.1
    tortoise al spinner at 0 0
    tortoise bea spinner at 2 0
    """

  expected = """
    What turned al:
      ticks 1 to 30: right 60 degrees
        100%  always -> left_motor 0.1 and always -> right_motor -0.1

    What turned bea:
      ticks 1 to 10: right 20 degrees
        100%  always -> left_motor 0.1 and always -> right_motor -0.1
      after tick 10: put bea at 4 0 facing 180
      ticks 11 to 30: right 40 degrees
        100%  always -> left_motor 0.1 and always -> right_motor -0.1

    After 30 ticks:
    tortoise  wiring   squares  bumps  ticks charging  battery
    al        spinner        0      0               0     100%
    bea       spinner        0      0               0     100%

    On average:
    wiring   still going  squares  bumps  ticks charging  battery
    spinner  2 of 2             0      0               0     100%

    """

  expect run_on(arena, "--ticks 30 --explain") == CommandResult { stdout: expected }
}

test "a tortoise's lamp shines from where it's put" with scenarios {
  arena = """
    map
      ...#...
      ...#...
      ...#...
    wiring torch
      always -> lamp 1
    wiring watcher
      right_eye -> left_motor 1
      right_eye -> right_motor -1
    tortoise glow torch at 5 1
    tortoise wes watcher at 0 1 facing 0
    after 5 put glow at 2 1
    after 5 lamp on 6 0
    after 12 put glow at 5 1
    """

  expected = """
    What turned glow:
      after tick 5: lamp on 6 0
      after tick 5: put glow at 2 1
      after tick 12: put glow at 5 1
      It made no turn of 5 degrees or more.

    What turned wes:
      after tick 5: lamp on 6 0
      ticks 6 to 12: right 20 degrees
        100%  right_eye -> left_motor 1 and right_eye -> right_motor -1

    After 20 ticks:
    tortoise  wiring   squares  bumps  ticks charging  battery
    glow      torch          0      0               0     100%
    wes       watcher        0      0               0     100%

    On average:
    wiring   still going  squares  bumps  ticks charging  battery
    torch    1 of 1             0      0               0     100%
    watcher  1 of 1             0      0               0     100%

    """

  expect run_on(arena, "--ticks 20 --explain") == CommandResult { stdout: expected }
}

test "a flat tortoise can be put down, and its links' memories come with it" with scenarios {
  arena = """
    map
      ........
      H.......
    wiring late
      always -> left_motor 1 delay 15
      always -> right_motor 1 delay 15
    tortoise flo late at 3 0 battery 0
    after 20 put flo at 0 1 facing 90
    """

  expected = """
    After 40 ticks:
    tortoise  wiring  squares  bumps  ticks charging  battery
    flo       late          2      0               4       2%

    On average:
    wiring  still going  squares  bumps  ticks charging  battery
    late    1 of 1             2      0               4       2%

    Ticks 1 to 20:
    wiring  still going  squares  bumps  ticks charging  battery
    late    0 of 1             0      0               0       0%

    Ticks 21 to 40:
      after tick 20: put flo at 0 1 facing 90
    wiring  still going  squares  bumps  ticks charging  battery
    late    1 of 1             2      0               4       2%

    """

  expect run_on(arena, "--ticks 40 --stages") == CommandResult { stdout: expected }
}

// Ann drives along the top row. She's across the line between two squares after tick 12.
test "a put that would land on another tortoise isn't made, and the pupil is told" with scenarios {
  put = "put cat at {each(1, 2)} 0 facing 90"
  (arena, notice) = (
    "{corridor}\nafter 12 {put}",
    "after tick 12: {put} (not done: another tortoise was in the way)\n",
  )

  expect traced(arena, 20) == traced(corridor, 20)
  expect run_on(arena, "-n 12") == run_on(corridor, "-n 12")
  expect run_on(arena, "-n 20 -f bob")
    == CommandResult { ..run_on(corridor, "-n 20 -f bob"), stderr: "tortoises: {notice}" }

  printed = run_on(arena, "-n 20 --explain --stages").stdout
  expect printed.contains("What turned cat:\n  {notice}")
  expect printed.contains("Ticks 13 to 20:\n  {notice}")
}

test "two tortoises can swap places" with scenarios {
  puts = "after 0 put bob at 3 2\nafter 0 put cat at 0 2"
  swapped = corridor.replace("bob car at 0", "bob car at 3").replace("cat car at 3", "cat car at 0")
  expect traced("{corridor}\n{puts}", 20) == traced(swapped, 20)
  expect run_on("{corridor}\n{puts}", "-n 20") == run_on(swapped, "-n 20")
}

// Cat blocks Bob, who then blocks Ann. Later, Ann and Cat swap.
test "a put that's blocked can block another, and each is told" with scenarios {
  arena = """
    map
      ..H
    wiring sitter
      always -> left_motor 0.1
      always -> right_motor -0.1
    tortoise ann sitter at 0 0 battery 10
    tortoise bob sitter at 1 0 battery 10
    tortoise cat sitter at 2 0 battery 10
    after 10 put ann at 1 0 facing 180
    after 10 put bob at 2 0
    after 20 put ann at 2 0
    after 20 put cat at 0 0
    """

  expected = """
    What turned ann:
      ticks 1 to 10: right 20 degrees
        100%  always -> left_motor 0.1 and always -> right_motor -0.1
      after tick 10: put ann at 1 0 facing 180 (not done: another tortoise was in the way)
      ticks 11 to 20: right 20 degrees
        100%  always -> left_motor 0.1 and always -> right_motor -0.1
      after tick 20: put ann at 2 0
      ticks 21 to 30: right 20 degrees
        100%  always -> left_motor 0.1 and always -> right_motor -0.1

    After 30 ticks:
    tortoise  wiring  squares  bumps  ticks charging  battery
    ann       sitter        0      0              10      15%

    On average:
    wiring  still going  squares  bumps  ticks charging  battery
    sitter  3 of 3             0      0              10      15%

    Ticks 1 to 10:
    wiring  still going  squares  bumps  ticks charging  battery
    sitter  3 of 3             0      0               3      12%

    Ticks 11 to 20:
      after tick 10: put ann at 1 0 facing 180 (not done: another tortoise was in the way)
      after tick 10: put bob at 2 0 (not done: another tortoise was in the way)
    wiring  still going  squares  bumps  ticks charging  battery
    sitter  3 of 3             0      0               3      14%

    Ticks 21 to 30:
      after tick 20: put ann at 2 0
      after tick 20: put cat at 0 0
    wiring  still going  squares  bumps  ticks charging  battery
    sitter  3 of 3             0      0               3      15%

    """

  warnings = """
    tortoises: after tick 10: put ann at 1 0 facing 180 (not done: another tortoise was in the way)
    tortoises: after tick 10: put bob at 2 0 (not done: another tortoise was in the way)

    """

  expect run_on(arena, "--ticks 30 --explain --stages --follow ann")
    == CommandResult { stdout: expected, stderr: warnings }
}
