// What --explain says of turns, and of their totals.
import server/scenarios { CommandResult }
import ./tool { run_on, waltz }

test "each turn is explained by its links" with scenarios {
  expected = """
    What turned dot:
      ticks 1 to 5: right 20 degrees
        100%  always -> left_motor 0.4
      ticks 6 to 8: left 30 degrees
         75%  battery -> right_motor 0.75 delay 5
         25%  always -> left_motor -0.65 delay 5

    After 8 ticks:
    """

  expect run_on(waltz, "-n 8 --explain").stdout.starts_with(expected)
  expect run_on(waltz, "-n 1 --explain").stdout.contains("no turn of 5 degrees or more")
}

test "a turn ends when another source takes the lead" with scenarios {
  story = run_on(waltz.replace("right_motor 0.75", "right_motor -0.75"), "-n 8 --explain").stdout
  expect story.contains("ticks 1 to 5: right 20 degrees\n")
  expect story.contains("ticks 6 to 8: right 15 degrees\n    100%  battery -> right_motor")
}

const moths: [u8] = embed "../../arenas/moths.txt"

test "a flashing lamp doesn't hide a tortoise's turn toward it" with scenarios {
  var arena = moths.utf8_lossy(), story = "What turned fond:\n"
  for tick in 5..400 by 5 {
    change = "lamp {if tick % 10 == 0 { "on" } else { "off" }} 12 7"
    arena.add("after {tick} {change}\n")
    story.add("  after tick {tick}: {change}\n")
  }

  ending = """
      smaller turns in all: left 42 degrees
        100%  left_eye -> left_motor -0.7

    After 400 ticks:
    tortoise  wiring  squares  bumps  ticks charging  battery
    fond      braked       15      0               0      96%

    On average:
    wiring    still going  squares  bumps  ticks charging  battery
    braked    1 of 1            15      0               0      96%
    crossed   1 of 1            20      3               0      96%
    straight  1 of 1            19      2               0      96%

    """

  expect run_on(arena, "--ticks 400 --follow fond --explain")
    == CommandResult { stdout: story + ending }
}

test "two nerves that take turns to lead share the blame for a spin" with scenarios {
  arena = """
    map
      ...
      ...
      ...
    wiring w
      nerve tick
      nerve tock
      always -> tick 1
      tick -> tick -1
      tick -> tock 1
      tick -> left_motor 0.2
      tick -> right_motor -0.2
      tock -> left_motor 0.2
      tock -> right_motor -0.2
    tortoise a w at 1 1
    """

  expected = """
    What turned a:
      smaller turns in all: right 7996 degrees
         50%  tick -> left_motor 0.2 and tick -> right_motor -0.2
         50%  tock -> left_motor 0.2 and tock -> right_motor -0.2

    After 2,000 ticks:
    tortoise  wiring  squares  bumps  ticks charging  battery
    a         w             0      0               0      85%

    On average:
    wiring  still going  squares  bumps  ticks charging  battery
    w       1 of 1             0      0               0      85%

    """

  expect run_on(arena, "--ticks 2000 --explain") == CommandResult { stdout: expected }
}

test "smaller turns are told once they come to 5 degrees before rounding" with scenarios {
  arena = """
    map
      .....
      .....
    wiring whole
      always -> left_motor 0.01
    wiring short
      always -> left_motor 0.01
    tortoise ann whole at 0 1
    tortoise bob short at 4 1
    after 25 lamp on 2 0
    after 49 cut short always -> left_motor
    """

  expected = """
    What turned ann:
      after tick 25: lamp on 2 0
      smaller turns in all: right 5 degrees
        100%  always -> left_motor 0.01

    What turned bob:
      after tick 25: lamp on 2 0
      after tick 49: cut short always -> left_motor
      It made no turn of 5 degrees or more.

    After 50 ticks:
    tortoise  wiring  squares  bumps  ticks charging  battery
    ann       whole         0      0               0     100%
    bob       short         0      0               0     100%

    On average:
    wiring  still going  squares  bumps  ticks charging  battery
    short   1 of 1             0      0               0     100%
    whole   1 of 1             0      0               0     100%

    """

  expect run_on(arena, "--ticks 50 --explain") == CommandResult { stdout: expected }
}

test "smaller turns come after the turns and changes, left before right" with scenarios {
  arena = """
    map
      .....
      .....
      .....
    wiring w
      always -> left_motor 0.1
      battery -> right_motor 0.2
    tortoise ann w at 2 1
    after 0 cut w battery -> right_motor
    after 3 lamp on 0 0
    after 6 lamp off 0 0
    after 16 join w battery -> right_motor
    after 20 lamp on 0 0
    after 24 lamp off 0 0
    """

  expected = """
    What turned ann:
      after tick 0: cut w battery -> right_motor
      after tick 3: lamp on 0 0
      after tick 6: lamp off 0 0
      ticks 7 to 16: right 10 degrees
        100%  always -> left_motor 0.1
      after tick 16: join w battery -> right_motor
      after tick 20: lamp on 0 0
      after tick 24: lamp off 0 0
      smaller turns in all: left 11 degrees
        100%  battery -> right_motor 0.2
      smaller turns in all: right 6 degrees
        100%  always -> left_motor 0.1

    After 28 ticks:
    tortoise  wiring  squares  bumps  ticks charging  battery
    ann       w             0      0               0     100%

    On average:
    wiring  still going  squares  bumps  ticks charging  battery
    w       1 of 1             0      0               0     100%

    """

  expect run_on(arena, "--ticks 28 --explain") == CommandResult { stdout: expected }
}

test "motors that differ by less than 1 give no turn" with scenarios {
  arena = """
    map
      .....
    wiring enough
      always -> left_motor 0.01
    wiring slight
      battery -> left_motor 0.01
    tortoise ann enough at 1 0
    tortoise bob slight at 3 0 battery 90
    """

  expected = """
    What turned ann:
      ticks 1 to 100: right 10 degrees
        100%  always -> left_motor 0.01

    What turned bob:
      It made no turn of 5 degrees or more.

    After 100 ticks:
    tortoise  wiring  squares  bumps  ticks charging  battery
    ann       enough        0      0               0     100%
    bob       slight        0      0               0      90%

    On average:
    wiring  still going  squares  bumps  ticks charging  battery
    enough  1 of 1             0      0               0     100%
    slight  1 of 1             0      0               0      90%

    """

  expect run_on(arena, "--ticks 100 --explain") == CommandResult { stdout: expected }
}

test "a tortoise that wavers both ways has a total for each side" with scenarios {
  arena = """
    map
      ...
      ...
    wiring waver
      always -> left_motor 0.1
      always -> right_motor 0.2 delay 4
      battery -> left_motor 0.2 delay 8
      always -> right_motor 0.2 delay 12
    tortoise wes waver at 1 0
    """

  expected = """
    What turned wes:
      smaller turns in all: left 7 degrees
        100%  always -> right_motor 0.2 delay 4 and always -> right_motor 0.2 delay 12
      smaller turns in all: right 8 degrees
        100%  battery -> left_motor 0.2 delay 8

    After 15 ticks:
    tortoise  wiring  squares  bumps  ticks charging  battery
    wes       waver         0      1               0     100%

    On average:
    wiring  still going  squares  bumps  ticks charging  battery
    waver   1 of 1             0      1               0     100%

    """

  expect run_on(arena, "--ticks 15 --explain") == CommandResult { stdout: expected }
}
