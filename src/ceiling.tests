fn any_time(lengths: [Length], until: Int) -> List<Window> {
  lengths.map(minutes => Window { minutes, from: 0, until })
}

test "a ceiling leaves out the minutes that no issues can fill" {
  most = Ceiling(any_time([20, 30], until: 75), grain: 1).most
  expect [0, 20, 30, 45, 56, 75].map(minute => most[minute]) == [70, 50, 40, 30, 0, 0]
}

test "nothing runs through a guest's slot, even if that would use more minutes" {
  windows = any_time([15, 15, 15], until: 50) + [Window { minutes: 5, from: 18, until: 25 }]
  ceiling = Ceiling(windows, grain: 1)
  expect ceiling.has_room([0, 1, 3], now: 0) and not ceiling.has_room([0, 1, 2, 3], now: 0)
}

test "one short issue seems to fill every gap, unless the grain is coarser" {
  windows = any_time([1, 10, 10, 10], until: 41) + [Window { minutes: 5, from: 18, until: 23 }]
  expect Ceiling(windows, grain: 1).has_room([0, 1, 2, 3, 4], now: 0)
  expect not Ceiling(windows, grain: 5).has_room([0, 1, 2, 3, 4], now: 0)
}
