// What the bumpers, the hutch eyes and the charging places do in a whole run.
import server/scenarios { CommandResult }
import ./tool { run_on }

test "a tortoise that backs into a wall is swung round by its rear bumper" with scenarios {
  arena = """
    map
      .....
      .....
      .....
    wiring backer
      always -> left_motor -0.5
      always -> right_motor -0.5
      rear_bumper -> left_motor 5 memory 5
      left_bumper -> right_motor 9
      right_bumper -> right_motor 9
    tortoise rex backer at 1 1 facing 90
    """

  expected = """
    What turned rex:
      ticks 20 to 24: right 50 degrees
        100%  rear_bumper -> left_motor 5 memory 5
      ticks 26 to 30: right 50 degrees
        100%  rear_bumper -> left_motor 5 memory 5

    After 40 ticks:
    tortoise  wiring  squares  bumps  ticks charging  battery
    rex       backer        2      2               0     100%

    On average:
    wiring  still going  squares  bumps  ticks charging  battery
    backer  1 of 1             2      2               0     100%

    """

  expect run_on(arena, "--ticks 40 --explain") == CommandResult { stdout: expected }
}

test "a wall hides a hutch, and hutch eyes don't see lamps" with scenarios {
  arena = """
    map
      H...#...
      ....#...
      ....#..*
    wiring homer
      left_hutch_eye -> left_motor -0.2
      left_hutch_eye -> right_motor 0.2
      right_hutch_eye -> left_motor 0.2
      right_hutch_eye -> right_motor -0.2
    tortoise near homer at 3 2
    tortoise walled homer at 5 0 facing 180
    """

  expected = """
    What turned near:
      ticks 1 to 60: left 53 degrees
        100%  left_hutch_eye -> left_motor -0.2 and left_hutch_eye -> right_motor 0.2

    What turned walled:
      It made no turn of 5 degrees or more.

    After 60 ticks:
    tortoise  wiring  squares  bumps  ticks charging  battery
    near      homer         0      0               0     100%
    walled    homer         0      0               0     100%

    On average:
    wiring  still going  squares  bumps  ticks charging  battery
    homer   2 of 2             0      0               0     100%

    """

  expect run_on(arena, "--ticks 60 --explain") == CommandResult { stdout: expected }
}

test "a race for a charging place is won by the nearer, and by neither if they tie" with scenarios {
  arena = """
    map
      ..H..
      #####
      ..H..
    wiring racer
      always -> left_motor 1
      always -> right_motor 1
      charging -> left_motor -1
      charging -> right_motor -1
    tortoise ann racer at 0 0 facing 90 battery 20
    tortoise bob racer at 4 0 facing 270 battery 20
    tortoise cat racer at 0 2 facing 90 battery 20
    tortoise dan racer at 3 2 facing 270 battery 20
    """

  expected = """
    After 100 ticks:
    tortoise  wiring  squares  bumps  ticks charging  battery
    ann       racer         2      1               0      18%
    bob       racer         2      1               0      18%
    cat       racer         1      1               0      18%
    dan       racer         1      0              95      67%

    On average:
    wiring  still going  squares  bumps  ticks charging  battery
    racer   4 of 4             1      1              24      30%

    """

  expect run_on(arena, "--ticks 100") == CommandResult { stdout: expected }
}
