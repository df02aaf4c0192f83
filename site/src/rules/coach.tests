fn balance_of(water: Water) -> Balance {
  balance(Setup { water, strokes: 15, tilt: 0, timer: 30 }, :monday)
}

// With 15 strokes, these reach 0, 22, 30, 27 and 1 m.
test "the water is only faulted when another amount would do much better" {
  expect balance_of(0) == :too_little_water and balance_of(400) == :too_little_water
  expect balance_of(800) == :about_right and balance_of(1200) == :about_right
  expect balance_of(1600) == :too_much_water
}

// Both fills are far from the best, so only flying the next notch can tell them apart.
test "a change of water isn't advised if its first notch would fly lower" {
  full = Setup { water: 1600, strokes: 9, tilt: 0, timer: 10 }
  (water, height) = best_water(full, :monday)
  expect water == 550 and height.to_fixed(1) == "11.8"
  expect height > free_peak(full, :monday) * worthwhile_gain
  expect [1600, 1550, 1500, 1450].map(it => peak(Setup { ..full, water: it }, :monday).to_fixed(2))
    == ["1.61", "1.59", "1.58", "1.60"]

  expect balance(full, :monday) == :about_right
  expect balance(Setup { ..full, water: 1500 }, :monday) == :too_much_water
}

test "no launch goes above the ceiling for its strokes" (choice: Setup, day: Day) {
  expect free_peak(choice, day) <= ceiling(choice.strokes, day)
}

// Generated launches seldom come close to the ceiling. A slight tilt does, and so does a steep one
// that lets a weak thrust slide the rocket up its rail.
test "the best launch with some strokes or fewer stays under their ceiling" {
  set_time_limit(2m)
  day = each(Day.all)
  var highest = 0.0
  for strokes in 1..=max_strokes {
    for tilt in [-35, -6, -3, 3, 6, 35] {
      highest = max(highest, best_water(Setup { water: 0, strokes, tilt, timer: max_timer }, day).1)
    }

    expect highest <= ceiling(strokes, day)
  }
}

// 40 m takes 19 strokes.
test "a day is given up only when its highest missing height is out of reach" {
  dud = Setup { water: 0, strokes: 27, tilt: 0, timer: 30 }
  var survey = Survey.after(:monday, [dud, dud, dud])
  expect survey.strokes_left == 19 and out_of_reach(survey) is none
  expect survey.launch(Setup { ..dud, strokes: 2 })
  expect out_of_reach(survey) == 40
}
