// A whole class's run: eight hundred tortoises of five kinds, about half of them with lit lamps.
map
  ...............................#................................#...............................
  ...............................#................................#...............................
  ...............................#................................#...............................
  ...............................#................................#...............................
  ...............................#................................#...............................
  ...............................#................................#...............................
  ...............................#...............*................#...............................
  ...............................#................................#...............................
  ........##.....................#................................#.......##......................
  ........##.....................#................................#.......##......................
  ................................................................................................
  ................................................................................................
  ................................................................................................
  ................................................................................................
  ................*...............................................................*...............
  ................................................................................................
  ................................................................................................
  .........................................##..........##.........................................
  .........................................##..........##.........................................
  ................................................................................................
  ...............................#................................#...............................
  ...............................#................................#...............................
  ...............................#................................#...............................
  ...............................#................................#...............................
  ...............................#................................#...............................
  ...............................#................................#...............................
  ...............................#................................#...............................
  ...............................#............H...H...H...........#...............................
  ...............................#................................#...............................
  ....H.....##########......H....#................................#....H......##########.....H....
  ...............................#................................#...............................
  ...............................#................................#...............................
  ...............................#............H...H...H...........#...............................
  ...............................#................................#...............................
  ...............................#................................#...............................
  ...............................#................................#...............................
  ...............................#................................#...............................
  ...............................#................................#...............................
  ...............................#................................#...............................
  ...............................#................................#...............................
  ................................................................................................
  .........................................##..........##.........................................
  .........................................##..........##.........................................
  ................................................................................................
  ................................................................................................
  ..............*..................................................................*..............
  ................................................................................................
  ................................................................................................
  ................................................................................................
  ................................................................................................
  ......................##.......#................................#.....................##........
  ......................##.......#................................#.....................##........
  ...............................#................................#...............................
  ...............................#................*...............#...............................
  ...............................#................................#...............................
  ...............................#................................#...............................
  ...............................#................................#...............................
  ...............................#................................#...............................
  ...............................#................................#...............................
  ...............................#................................#...............................

// It chases any light, including the others' lamps.
wiring moth
  always -> left_motor 0.5
  always -> right_motor 0.5
  left_eye -> right_motor 0.5 delay 4
  right_eye -> left_motor 0.5 delay 4
  left_bumper -> right_motor -12 memory 8
  right_bumper -> left_motor -9 memory 8

// It carries a lamp, and flees from light.
wiring firefly
  always -> lamp 1
  always -> left_motor 0.5
  always -> right_motor 0.5
  left_eye -> right_motor -0.8 memory 4
  right_eye -> left_motor -0.8 memory 4
  left_bumper -> right_motor -12 memory 8
  right_bumper -> left_motor -9 memory 8

// It only cares for the hutches.
wiring homebody
  always -> left_motor 0.5
  always -> right_motor 0.5
  left_hutch_eye -> right_motor 0.5
  right_hutch_eye -> left_motor 0.5
  left_bumper -> right_motor -12 memory 8
  right_bumper -> left_motor -9 memory 8

wiring speculatrix
  // It cruises in a wide curve, and turns away from a bump for a while.
  always -> left_motor 0.55
  always -> right_motor 0.5
  left_bumper -> right_motor -12 memory 8
  right_bumper -> left_motor -9 memory 8
  rear_bumper -> left_motor 4 memory 4

  // It gets hungry below about 45%. That nerve excites itself, so it stays on until about 95%.
  nerve hungry
  always -> hungry 4.5
  battery -> hungry -10
  hungry -> hungry 6

  // While it's fed, it steers for the lamps and shows its own. Hunger shuts these nerves off.
  nerve play_left
  nerve play_right
  left_eye -> play_left 1
  right_eye -> play_right 1
  hungry -> play_left -1
  hungry -> play_right -1
  play_left -> right_motor 0.6 delay 10
  play_right -> left_motor 0.6 delay 10
  always -> lamp 1
  hungry -> lamp -1

  // While it's hungry, it steers for the hutch. Only hunger lifts these nerves above 0.
  nerve home_left
  nerve home_right
  left_hutch_eye -> home_left 1
  right_hutch_eye -> home_right 1
  always -> home_left -1
  always -> home_right -1
  hungry -> home_left 1
  hungry -> home_right 1
  home_left -> right_motor 0.5
  home_left -> left_motor -0.5
  home_right -> left_motor 0.5
  home_right -> right_motor -0.5

  // It stops to feed when it's both hungry and on a charging place.
  nerve feeding
  hungry -> feeding 1
  charging -> feeding 1
  always -> feeding -1
  feeding -> left_motor -0.55
  feeding -> right_motor -0.5
  feeding -> home_left -1
  feeding -> home_right -1

// It follows the light that it saw a moment ago, backs out of a jam, and blinks when it's dazzled.
wiring dancer
  always -> left_motor 0.45
  always -> right_motor 0.4
  left_bumper -> right_motor -10 memory 6
  right_bumper -> left_motor -8 memory 6
  rear_bumper -> right_motor 3 delay 2 memory 5
  nerve dazzled
  left_eye -> dazzled 1.5 memory 3
  right_eye -> dazzled 1.5 memory 3
  always -> dazzled -0.7
  nerve jammed
  left_bumper -> jammed 2 memory 16
  right_bumper -> jammed 2 memory 16
  always -> jammed -0.5
  left_eye -> right_motor 0.7 delay 8 memory 4
  right_eye -> left_motor 0.7 delay 8 memory 4
  dazzled -> left_motor -0.9 delay 3
  jammed -> right_motor -0.6 delay 5 memory 7
  always -> lamp 0.8
  dazzled -> lamp -1 delay 6

crowd 200 moth
crowd 160 firefly
crowd 120 homebody
crowd 180 speculatrix
crowd 140 dancer
