import ./nearby { Run }

data Sample { first_tick: u32, later_ticks: u8, is_total: Bool, degrees_clockwise: i32 }

fn Sample.entry(self) -> Entry {
  turn = Kind.turn(@first_tick, Int(@first_tick) + @later_ticks)
  Entry { kind: if @is_total { :total } else { turn }, degrees_clockwise: @degrees_clockwise }
}

// Returns each of an entry's percentages with its reins.
fn Reader.causes(edit self) -> List<(Size, List<Size>)> {
  var causes = List<(Size, List<Size>)>()
  while @next_percent() is some(percent) {
    var reins = List<Size>()
    while @next_rein() is some(rein) { reins.push(rein) }
    causes.push((percent, reins))
  }

  causes
}

test "a log reads back as it was written, across its blocks" (samples: List<Sample>) {
  entries = samples.flat_map(sample => List.filled(10, sample.entry()))
  causes = [
    Cause { reins: Run { start: 0, end: 3 }, push: 999, first_link: 0 },
    Cause { reins: Run { start: 200, end: 201 }, push: 1, first_link: 200 },
  ]

  var log = TurnLog()
  for entry in entries { log.add(entry, causes, rein => rein != 1) }

  var reader = log.reader()
  for entry in entries {
    expect reader.next_entry() == entry
    expect reader.causes() == [(100, [0, 2]), (0, [200])]
  }

  expect reader.next_entry() is none
}
