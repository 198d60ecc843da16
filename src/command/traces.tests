// What --trace writes.
import server/scenarios
import ./tool { traced, waltz }

test "the trace has a row for each tick" with scenarios {
  trace = traced(waltz, 6)
  rows = trace.lines()
  expect rows.size == 7 and rows.all(row => row.count(",") == 12)
  expect rows[1]
    == "1,dot,1.501,1.475,4.0,99.9,40.0,0.0,100.0,0,4.0,always -> left_motor 0.4,"
      + "always -> left_motor 0.4 gave 40.0; always -> lamp 1 gave 100.0"
  expect rows[6].ends_with(
    ",-25.0,75.0,100.0,0,-10.0,"
      + "battery -> right_motor 0.75 delay 5; always -> left_motor -0.65 delay 5,"
      + "always -> left_motor 0.4 gave 40.0; battery -> right_motor 0.75 delay 5 gave 75.0; "
      + "always -> left_motor -0.65 delay 5 gave -65.0; always -> lamp 1 gave 100.0"
  )
}

test "a trace that takes many tapes has each tick once, in order" with scenarios {
  ticks = each(0, 48, 97, 300)
  expect traced(waltz, ticks).lines()[1..].map(row => row.cut(',').0.to_int() else 0)
    == List.filled_by(ticks, tick => tick + 1)
}

test "the trace doesn't name a link while it's cut, whatever its delay" with scenarios {
  link = "dancer battery -> right_motor"
  trace = traced("{waltz}\nafter 7 cut {link}\nafter 9 join {link}", 11)
  expect trace.lines().filter(row => row.contains("battery ->")).map(row => copy row.cut(',').0)
    == ["6", "7", "10", "11"]
}
