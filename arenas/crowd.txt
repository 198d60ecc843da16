// Five hundred tortoises of three kinds share six lamps and ten charging places.
map
  ...............................#................................#...............................
  ...............................#................................#...............................
  ...............................#................................#...............................
  ...............................#................................#...............................
  ...............................#................................#...............................
  ...............................#................................#...............................
  ...............................#...............*................#...............................
  ...............................#................................#...............................
  ........##.....................#................................#.......##......................
  ........##.....................#................................#.......##......................
  ................................................................................................
  ................................................................................................
  ................................................................................................
  ................................................................................................
  ................*...............................................................*...............
  ................................................................................................
  ................................................................................................
  .........................................##..........##.........................................
  .........................................##..........##.........................................
  ................................................................................................
  ...............................#................................#...............................
  ...............................#................................#...............................
  ...............................#................................#...............................
  ...............................#................................#...............................
  ...............................#................................#...............................
  ...............................#................................#...............................
  ...............................#................................#...............................
  ...............................#............H...H...H...........#...............................
  ...............................#................................#...............................
  ....H.....##########......H....#................................#....H......##########.....H....
  ...............................#................................#...............................
  ...............................#................................#...............................
  ...............................#............H...H...H...........#...............................
  ...............................#................................#...............................
  ...............................#................................#...............................
  ...............................#................................#...............................
  ...............................#................................#...............................
  ...............................#................................#...............................
  ...............................#................................#...............................
  ...............................#................................#...............................
  ................................................................................................
  .........................................##..........##.........................................
  .........................................##..........##.........................................
  ................................................................................................
  ................................................................................................
  ..............*..................................................................*..............
  ................................................................................................
  ................................................................................................
  ................................................................................................
  ................................................................................................
  ......................##.......#................................#.....................##........
  ......................##.......#................................#.....................##........
  ...............................#................................#...............................
  ...............................#................*...............#...............................
  ...............................#................................#...............................
  ...............................#................................#...............................
  ...............................#................................#...............................
  ...............................#................................#...............................
  ...............................#................................#...............................
  ...............................#................................#...............................

// It chases any light, including the others' lamps.
wiring moth
  always -> left_motor 0.5
  always -> right_motor 0.5
  left_eye -> right_motor 0.5 delay 4
  right_eye -> left_motor 0.5 delay 4
  left_bumper -> right_motor -12 memory 8
  right_bumper -> left_motor -9 memory 8

// It carries a lamp, and flees from light.
wiring firefly
  always -> lamp 1
  always -> left_motor 0.5
  always -> right_motor 0.5
  left_eye -> right_motor -0.8 memory 4
  right_eye -> left_motor -0.8 memory 4
  left_bumper -> right_motor -12 memory 8
  right_bumper -> left_motor -9 memory 8

// It only cares for the hutches.
wiring homebody
  always -> left_motor 0.5
  always -> right_motor 0.5
  left_hutch_eye -> right_motor 0.5
  right_hutch_eye -> left_motor 0.5
  left_bumper -> right_motor -12 memory 8
  right_bumper -> left_motor -9 memory 8

crowd 250 moth
crowd 150 firefly
crowd 100 homebody
