import ./examples { upright }

fn heights_read(flown: Flight) -> List<Int> { readings(flown, :monday).map(it => it.height) }

test "a parachute that opens at a peak of 44 m reads 40 m and 30 m" {
  taken = readings(upright(800, 20, timer: 32), :monday)
  expect taken.map(it => (it.height, it.celsius)) == [(30, 22.0), (40, 21.7)]
}

test "a later timer reads lower heights on the same flight" {
  expect heights_read(upright(800, 20, timer: 52)) == [10, 20]
}

test "a height that's missed by less than half a meter isn't read" {
  flown = upright(750, 15, timer: 28)
  expect 29.5 < flown.peak().height() < 30.0
  expect not heights_read(flown).has(30)
}

test "a rocket that lands before its timer reads nothing" {
  flown = upright(800, 20, timer: 70)
  expect heights_read(flown).is_empty() and span(flown) is none
}

test "the heights read are the wanted ones within the logger's span" (choice: Setup, day: Day) {
  flown = flight.fly(choice, day)
  (low, high) = span(flown) else (0.0, 0.0)
  expected = day.wanted_heights().filter(height => low < F64(height) <= high)
  expect readings(flown, day).map(it => it.height) == expected
}
