import ./weather { Day }

fn sample_flight() -> Flight {
  flight.fly(Setup { water: 800, strokes: 20, tilt: 0, timer: 32 }, :monday)
}

test "the show pumps, slows for the thrust, and hurries once the logging is over" {
  flown = sample_flight()
  expect flown.burnout().ms == 644
  expect cue_at(flown, 800.0) == some(:pumping(10.0))
  expect cue_at(flown, 1600.0 + 900.5) == some(:flying(322))
  expect cue_at(flown, 3400.0 + 1000.5) == some(:flying(1644))
  expect cue_at(flown, 3400.0 + 6556.0 + 1000.1) == some(:flying(10_200))
}

test "every show runs forward, rests on the landing and ends in 20 seconds" (
  choice: Setup,
  day: Day,
) {
  flown = flight.fly(choice, day)
  var seen = -1
  for tenth in 0..200 {
    cue = cue_at(flown, F64(tenth) * 100.0) else break
    expect seen_ms(flown, cue) >= seen
    seen = seen_ms(flown, cue)
  }

  expect seen == flown.end().ms and cue_at(flown, 20_000.0) is none
}

test "the line changes phase at the burnout, the timer and the end of the logging" {
  line = stretches(sample_flight(), 9000, sample => (F64(sample.ms), 0.0))
  expect line.map(it => it.phase) == [:thrust, :coast, :logging, :drift]
  expect line.map(it => it.points[0].0) == [0.0, 644.0, 3200.0, 7220.0]
  expect line[3].points.last() == some((9000.0, 0.0))
}
