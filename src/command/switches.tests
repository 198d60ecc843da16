// Lamps that go on and off, and links that are cut and joined.
import server/scenarios { CommandResult }
import ./tool { refusal, run_on }

test "a cut and a join each end a turn, in just the tortoises of their wiring" with scenarios {
  arena = """
    after 20 join spinner always -> left_motor
    after 10 cut spinner always -> left_motor

    map
      .......
      .......
      .......

    wiring spinner
      always -> left_motor 0.1 delay 5
      always -> left_motor 0.2
      always -> right_motor -0.1

    wiring control
      always -> left_motor 0.1 delay 5
      always -> left_motor 0.2
      always -> right_motor -0.1

    tortoise ann spinner at 1 1
    tortoise bob control at 5 1
    """

  expected = """
    What turned ann:
      ticks 1 to 10: right 35 degrees
        100%  always -> left_motor 0.1 delay 5 and always -> left_motor 0.2 and always -> right_motor -0.1
      after tick 10: cut spinner always -> left_motor
      ticks 11 to 20: right 10 degrees
        100%  always -> right_motor -0.1
      after tick 20: join spinner always -> left_motor
      ticks 21 to 30: right 40 degrees
        100%  always -> left_motor 0.1 delay 5 and always -> left_motor 0.2 and always -> right_motor -0.1

    What turned bob:
      ticks 1 to 30: right 115 degrees
        100%  always -> left_motor 0.1 delay 5 and always -> left_motor 0.2 and always -> right_motor -0.1

    After 30 ticks:
    tortoise  wiring   squares  bumps  ticks charging  battery
    ann       spinner        0      0               0     100%
    bob       control        0      0               0     100%

    On average:
    wiring   still going  squares  bumps  ticks charging  battery
    control  1 of 1             0      0               0     100%
    spinner  1 of 1             0      0               0     100%

    """

  expect run_on(arena, "--ticks 30 --explain") == CommandResult { stdout: expected }
}

test "lamp changes are told to everyone, unless the run ends first" with scenarios {
  arena = """
    map
      *...#...
      ....#...
      ....#...

    wiring swivel
      left_eye -> left_motor -0.2
      left_eye -> right_motor 0.2
      right_eye -> left_motor 0.2
      right_eye -> right_motor -0.2

    tortoise east swivel at 7 2 facing 30
    tortoise west swivel at 2 1

    after 0 lamp off 0 0
    after 10 lamp on 5 0
    after 40 lamp on 0 0
    """

  expected = """
    What turned east:
      after tick 0: lamp off 0 0
      after tick 10: lamp on 5 0
      ticks 11 to 40: left 58 degrees
        100%  left_eye -> left_motor -0.2 and left_eye -> right_motor 0.2

    What turned west:
      after tick 0: lamp off 0 0
      after tick 10: lamp on 5 0
      It made no turn of 5 degrees or more.

    After 40 ticks:
    tortoise  wiring  squares  bumps  ticks charging  battery
    east      swivel        0      0               0     100%
    west      swivel        0      0               0     100%

    On average:
    wiring  still going  squares  bumps  ticks charging  battery
    swivel  2 of 2             0      0               0     100%

    """

  expect run_on(arena, "--ticks 40 --explain") == CommandResult { stdout: expected }
}

test "a link from a nerve that's called 'after' can be cut" with scenarios {
  arena = """
    map
      ...

    wiring echo
      nerve after
      always -> after 1
      after -> left_motor 0.2
      after -> right_motor -0.2
    after 5 cut echo after -> right_motor

    tortoise ann echo at 1 0
    """

  expected = """
    What turned ann:
      ticks 2 to 5: right 16 degrees
        100%  after -> left_motor 0.2 and after -> right_motor -0.2
      after tick 5: cut echo after -> right_motor
      ticks 6 to 10: right 10 degrees
        100%  after -> left_motor 0.2

    After 10 ticks:
    tortoise  wiring  squares  bumps  ticks charging  battery
    ann       echo          0      0               0     100%

    On average:
    wiring  still going  squares  bumps  ticks charging  battery
    echo    1 of 1             0      0               0     100%

    """

  expect run_on(arena, "--ticks 10 --explain") == CommandResult { stdout: expected }
}

test "a mistake in a change is refused, however short the run" with scenarios {
  arena = "map\n.*.#\nH...\n\nwiring moth\nleft_eye -> right_motor 1\n\ntortoise ann moth at 0 0\n"
  (changes, message) = each(
    ("after 9000 lamp on 3 0", "line 9: the lamp is on a wall"),
    (
      "after 300 lamp off 1 0\nafter 100 lamp off 1 0",
      "line 9: the lamp at 1 0 isn't lit after tick 300",
    ),
    (
      "after 2 cut moth left_eye -> right_motor\nafter 2 join moth left_eye -> right_motor",
      "line 10: line 9 already changes the link moth left_eye -> right_motor after tick 2",
    ),
  )

  expect run_on(arena + changes, "--ticks {each(0, 5)}") == refusal(1, message)
}
