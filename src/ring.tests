fn expect_agreement(levels: [Level]) {
  var ring = Ring(), newest_first = List.filled(max_delay + max_memory, 0)
  for level in levels {
    var row: Levels = [full_level - level; lanes]
    row[3] = level
    ring.record(row)
    newest_first.insert(0, level)
    for delay in 0..=max_delay {
      for memory in 1..=max_memory {
        expect ring.total(delay, memory)[3] == newest_first[delay..delay + memory].sum()
      }
    }
  }
}

test "a ring agrees with a list of all that it heard" (levels: List<Level>) {
  expect_agreement(levels)
}

test "it still does after its totals have wrapped" {
  expect_agreement(List.filled_by(200, tick => Level(full_level - tick % 7)))
}
