// Does a gazer want the lamp, or only the place where it was? And does it need both eyes?
map
  ..............
  ..............
  ..........*...
  ..............
  ..............
  ..............
  ..............
  ..............
  ..............

wiring gazer
  always -> left_motor 0.4
  always -> right_motor 0.4
  left_eye -> left_motor -0.7
  right_eye -> right_motor -0.7

tortoise fond gazer at 2 4 facing 90

// Move the lamp.
after 150 lamp off 10 2
after 150 lamp on 9 8

// Cut one eye off, and then mend it.
after 400 cut gazer left_eye -> left_motor
after 450 join gazer left_eye -> left_motor
