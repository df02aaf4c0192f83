import ./rules/setup { Setup, Strokes, Tilt, Timer, Water }

// The headline and then the remarks, for Monday's first flight.
fn told(water: Water, strokes: Strokes, tilt: Tilt, timer: Timer) -> List<Text> {
  attempt = survey.Survey.after(:monday, [Setup { water, strokes, tilt, timer }]).attempts[0]
  [headline(attempt)] + remarks(attempt.flight, :monday)
}

test "a good flight says what it brought back" {
  expect told(800, 20, 0, 32)
    == ["Brought back 30 and 40 m", "The logger ran between 44.1 m and 27.1 m."]
}

test "a flight over the fence says which way to tilt, and that 20 m was just missed" {
  expect told(800, 20, 20, 32) == [
    "Lost 30 m over the fence",
    "It landed 24 m past the right fence. Tilt more to the left.",
    "The logger ran between 37.8 m and 20.1 m.",
  ]
  expect told(800, 20, -30, 70)[..2]
    == ["Over the fence", "It landed 44 m past the left fence. Tilt more to the right."]
}

test "a timer that's too late or too early is pointed out" {
  expect told(800, 20, 0, 70)
    == ["Down before the parachute opened", "It peaked at 3.2 s, so try a timer near that."]
  expect told(300, 20, 0, 12)[2..] == [
    "With more water, the same strokes would fly higher.",
    "The parachute cut short a climb of 11 m/s. A later timer would fly higher.",
  ]
}

test "each kind of dud has its own reason" {
  expect told(0, 20, 0, 32)
    == ["No lift-off", "The air had no water to push against. Pour some in."]
  expect told(1200, 6, 0, 32)[1]
    == "The pressure ran out with 465 mL still aboard. Pour less, or pump more."
  expect told(100, 1, 0, 32)[1] == "The thrust couldn't lift its weight. Pump more."
}

test "a flight that logs above Monday's heights, with the valve open" {
  expect told(1300, 40, 0, 40) == [
    "No wanted height logged",
    "The logger ran between 69.8 m and 52.5 m.",
    "With less water, the same strokes would fly higher.",
    "The safety valve opened at 8.0 bar, and let the extra air out.",
  ]
}
