import ./examples { high, low }

fn heights(survey: Survey) -> List<Int> { survey.readings().map(it => it.height) }

test "two flights fill in Monday" {
  var survey = Survey(:monday)
  expect survey.launch(high)
  expect heights(survey) == [30, 40] and survey.missing_heights() == [10, 20]
  expect survey.launch(low)
  expect heights(survey) == [10, 20, 30, 40] and survey.is_complete()
  expect survey.strokes_used() == 33
  expect not survey.launch(low)
}

test "a flight over either fence costs its strokes and 10 more, and keeps nothing" {
  survey = Survey.after(:monday, [Setup { ..high, tilt: each(-25, 20) }])
  expect not survey.attempts[0].taken.is_empty()
  expect heights(survey).is_empty() and survey.strokes_used() == 30
}

test "fetching takes what's left when that's under 10, and the launch isn't refused" {
  (spare, fetching, left) = each((11, 10, 1), (10, 10, 0), (9, 9, 0), (1, 1, 0), (0, 0, 0))
  dud = Setup { ..high, water: 0, strokes: 40 }
  var survey = Survey.after(:monday, [dud, Setup { ..dud, strokes: 40 - spare }])
  expect survey.launch(Setup { ..high, tilt: 20 })
  expect survey.attempts[2].fetching == fetching and survey.strokes_left == left
  expect survey.strokes_left_in_air() == spare
}

test "a height that's read twice is kept once" {
  survey = Survey.after(:monday, [high, high])
  expect heights(survey) == [30, 40] and survey.attempts[1].kept.is_empty()
}

test "the last stroke can be spent, but not one more" {
  dud = Setup { ..high, water: 0, strokes: 1 }
  var survey = Survey.after(:monday, List.filled(Day.monday.allowance - 1, dud))
  expect not survey.launch(Setup { ..dud, strokes: 2 })
  expect survey.launch(dud) and survey.strokes_left == 0
  expect not survey.launch(dud)
}

test "the notebook has each height at most once, with that day's temperature" (
  day: Day,
  launches: List<Setup>,
) {
  survey = Survey.after(day, launches)
  expect (heights(survey) + survey.missing_heights()).sorted() == day.wanted_heights()
  expect survey.readings().all(it => it.celsius == day.temperature_at(F64(it.height)))
}

test "a rocket isn't pushed past 40 m by water that has already gone" {
  launch = Setup { water: 300, strokes: 35, tilt: 0, timer: 28 }
  survey = Survey.after(:monday, [launch])
  expect 39.4 < survey.attempts[0].flight.peak().height() < 40.0 and heights(survey) == [30]
  expect heights(Survey.after(:monday, [Setup { ..launch, strokes: 36 }])) == [30, 40]
}

test "a larger fill isn't pushed past 60 m by water that has already gone" {
  survey = Survey.after(:thursday, [Setup { water: 500, strokes: 37, tilt: 0, timer: 27 }])
  expect survey.attempts[0].flight.peak().height() < 60.0 and heights(survey) == [50]
}
