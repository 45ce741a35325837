fn window(minutes: Length, from: Int, until: Int, discussion: Size? = none) -> Window {
  Window { minutes, from, until, discussion }
}

fn narrowed(take windows: List<Window>) -> List<(Int, Int)>? {
  if narrow(edit windows) { windows.map(it => (it.from, it.until)) } else { none }
}

test "a vote and its discussion leave room for each other" {
  expect narrowed([window(5, 0, 40, discussion: 1), window(10, 20, 60)]) == [(30, 40), (20, 35)]
  expect narrowed([window(5, 0, 34, discussion: 1), window(10, 20, 60)]) is none
}

test "issues have to fit in the time that they share" {
  expect narrowed([window(10, 20, 41), window(11, 20, 41)]) == [(20, 41), (20, 41)]
  expect narrowed([window(10, 20, 40), window(11, 20, 40)]) is none
  expect narrowed([window(5, 30, 20)]) is none
}

test "an issue that can't be on one side of a guest's slot goes on the other" {
  expect narrowed([window(10, 20, 32), window(23, 0, 60)]) == [(20, 32), (30, 60)]
  expect narrowed([window(10, 28, 40), window(23, 0, 60)]) == [(28, 40), (0, 30)]
  expect narrowed([window(10, 20, 32), window(22, 0, 60)]) == [(20, 32), (0, 60)]
}

test "a talk that fits in no gap between guests is ruled out" {
  guests = [window(10, 50, 60), window(10, 110, 120)]
  expect narrowed(guests + [window(60, 0, 179)]) is none
  expect narrowed(guests + [window(60, 0, 180)]) == [(50, 60), (110, 120), (120, 180)]
}

expect narrowed([])?.size == 0
