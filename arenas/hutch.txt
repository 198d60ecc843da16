// Four tortoises play around the lamps, and go home when they're hungry. The hutch has two places.
map
  ##########################
  #........................#
  #........................#
  #....*...................#
  #...........##......*....#
  #...........##...........#
  #........................#
  #........................#
  #........................#
  #...##...................#
  #........................#
  #........................#
  #........................#
  #..........H..H..........#
  #........................#
  #........#########.......#
  ##########################

wiring speculatrix
  // It cruises in a wide curve, and turns away from a bump for a while.
  always -> left_motor 0.55
  always -> right_motor 0.5
  left_bumper -> right_motor -12 memory 8
  right_bumper -> left_motor -9 memory 8
  rear_bumper -> left_motor 4 memory 4

  // It gets hungry below about 45%. That nerve excites itself, so it stays on until about 95%.
  nerve hungry
  always -> hungry 4.5
  battery -> hungry -10
  hungry -> hungry 6

  // While it's fed, it steers for the lamps and shows its own. Hunger shuts these nerves off.
  nerve play_left
  nerve play_right
  left_eye -> play_left 1
  right_eye -> play_right 1
  hungry -> play_left -1
  hungry -> play_right -1
  play_left -> right_motor 0.6 delay 10
  play_right -> left_motor 0.6 delay 10
  always -> lamp 1
  hungry -> lamp -1

  // While it's hungry, it steers for the hutch. Only hunger lifts these nerves above 0.
  nerve home_left
  nerve home_right
  left_hutch_eye -> home_left 1
  right_hutch_eye -> home_right 1
  always -> home_left -1
  always -> home_right -1
  hungry -> home_left 1
  hungry -> home_right 1
  home_left -> right_motor 0.5
  home_left -> left_motor -0.5
  home_right -> left_motor 0.5
  home_right -> right_motor -0.5

  // It stops to feed when it's both hungry and on a charging place.
  nerve feeding
  hungry -> feeding 1
  charging -> feeding 1
  always -> feeding -1
  feeding -> left_motor -0.55
  feeding -> right_motor -0.5
  feeding -> home_left -1
  feeding -> home_right -1

tortoise elmer speculatrix at 2 7 facing 45 battery 70
tortoise elsie speculatrix at 23 8 facing 300 battery 60
tortoise cora speculatrix at 8 2 facing 180 battery 50
tortoise irma speculatrix at 20 12 facing 0 battery 40
