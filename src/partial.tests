fn rigid(end: Minute, waiting: Int) -> Partial {
  Partial { end, waiting, latest_end: end, stretch_cost: 0, present: 3 }
}

fn stretchy() -> Partial {
  Partial { ..rigid(20, 100), latest_end: 30, stretch_cost: 1 }
}

test "a delay uses the cheap pause first" {
  expect [20, 30, 35].map(start => stretchy().waiting_until(start)) == [100, 110, 125]
}

test "once every issue is ready, ending no later with no more waiting is enough" {
  expect rigid(20, 100).beats(rigid(20, 100), 0)
  expect rigid(20, 100).beats(rigid(30, 100), 0)
  expect not rigid(20, 101).beats(rigid(30, 100), 0)
  expect not rigid(31, 0).beats(rigid(30, 100), 0)
}

test "before then, ending early has to pay for the pause" {
  expect rigid(20, 70).beats(rigid(30, 100), 60)
  expect not rigid(20, 71).beats(rigid(30, 100), 60)
  expect rigid(20, 85).beats(rigid(30, 100), 25)
  expect not rigid(20, 86).beats(rigid(30, 100), 25)
}

test "a pause that stretches has to be beaten at both of its ends" {
  expect rigid(20, 80).beats(stretchy(), 60)
  expect not rigid(20, 81).beats(stretchy(), 60)
  expect stretchy().beats(rigid(30, 110), 60)
}

fn extensions(earliest_start: Minute, latest_end: Minute) -> List<Partial> {
  next = Next { minutes: 5, earliest_start, latest_end, idle: 2, present: 4, all_ready_at: 50 }
  stretchy().extend(next).filter_map(way => way)
}

test "an item follows at once or after a new pause, within its own times" {
  expect extensions(22, 60) == [
    Partial { end: 27, waiting: 112, latest_end: 35, stretch_cost: 1, present: 4 },
    Partial { end: 35, waiting: 120, latest_end: 50, stretch_cost: 3, present: 4 },
  ]
  expect extensions(0, 25).map(it => (it.end, it.latest_end)) == [(25, 25)]
  expect extensions(0, 24).is_empty()
}
