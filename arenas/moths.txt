// The same two eyes and two motors, wired three ways. Which one likes the lamp?
map
  ..........................
  ..........................
  ..........................
  ..........................
  ..........................
  ..................##......
  ..................##......
  ............*.............
  ..........................
  ..........................
  ..........................
  .......###................
  ..........................
  ..........................
  ..........................

// Each eye drives the far wheel, so it swings toward the light. Its news is late, so it overshoots.
wiring crossed
  always -> left_motor 0.5
  always -> right_motor 0.35
  left_eye -> right_motor 0.8 delay 8 memory 4
  right_eye -> left_motor 0.8 delay 8 memory 4
  left_bumper -> right_motor -8 memory 10
  right_bumper -> left_motor -6 memory 10

// Each eye drives the near wheel, so it swings away.
wiring straight
  always -> left_motor 0.4
  always -> right_motor 0.4
  left_eye -> left_motor 0.6
  right_eye -> right_motor 0.6
  left_bumper -> right_motor -8 memory 10
  right_bumper -> left_motor -6 memory 10

// Each eye brakes the near wheel, so it swings toward the light, slows down and stays to gaze.
wiring braked
  always -> left_motor 0.4
  always -> right_motor 0.4
  left_eye -> left_motor -0.7
  right_eye -> right_motor -0.7

tortoise bold crossed at 2 2 facing 150
tortoise shy straight at 9 3 facing 120
tortoise fond braked at 22 13 facing 330
