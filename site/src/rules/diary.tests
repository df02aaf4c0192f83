import ./examples { choose, solution }
import ./flight
import ./old_weeks { old_text }

fn play(edit diary: Diary, day: Day, launches: [Setup]) {
  for launch in launches { expect diary.launch(day, launch) }
}

test "every day can be completed for three stars" {
  day = each(Day.all)
  done = Survey.after(day, solution(day))
  expect done.is_complete() and stars(day, done.strokes_used()) == 3
}

test "the best result outlasts a fresh start and a worse one, and a better one replaces it" {
  var diary = Diary {}
  play(edit diary, :monday, [choose(0, 5, 0, 30)])
  expect diary.entry(:monday).best is none
  play(edit diary, :monday, solution(:monday))
  diary.start_over(:monday)
  expect diary.entry(:monday) == Entry { best: 38 }
  play(edit diary, :monday, [choose(0, 9, 0, 30)] + solution(:monday))
  expect diary.entry(:monday).best == 38
  diary.start_over(:monday)
  play(edit diary, :monday, solution(:monday))
  expect diary.entry(:monday).best == 33
  expect diary.entry(:tuesday) == Entry {}
}

test "a launch that's refused isn't written down" {
  var diary = Diary {}
  dud = choose(0, 40, 0, 30)
  play(edit diary, :monday, [dud, dud])
  expect not diary.launch(:monday, dud)
  expect diary.entry(:monday).launches == [dud, dud]
}

type Step = launch(Day, Setup) | solve(Day) | start_over(Day)
type Steps = List<Step> where it.size <= 10

test "whatever has been played reads back from its saved text" (steps: Steps) {
  var diary = Diary()
  for step in steps {
    match step {
      :launch(day, choice) => _ = diary.launch(day, choice)
      :solve(day) => for choice in solution(day) { _ = diary.launch(day, choice) }
      :start_over(day) => diary.start_over(day)
    }

    expect json.decode<Diary>(json.encode(diary)) == diary
  }
}

type Launches = List<Setup> where it.size <= 5

test "the strokes left match a plain count, in which only new flights are fetched" (
  day: Day,
  earlier: Launches,
  later: Launches,
) {
  var diary = json.decode<Diary>(old_text(day, earlier))
  var left = day.allowance
  for choice in earlier {
    if choice.strokes <= left { left -= choice.strokes }
  }

  // Launches after the one that completes a day aren't flown, and the count doesn't know of that.
  if diary.survey(day).is_complete() { return }
  expect diary.survey(day).strokes_left == left
  for choice in later {
    if not diary.launch(day, choice) { continue }
    diary = json.decode<Diary>(json.encode(diary))
    left -= choice.strokes
    expect diary.survey(day).strokes_left_in_air() == left
    if flight.fly(choice, day).end().body.position.x.abs() > 25.0 { left = max(left - 10, 0) }
    expect diary.survey(day).strokes_left == left
  }
}

test "old flights that fetching would have left no strokes for are all still flown" {
  stray = choose(800, 20, 20, 32)
  launches = List.filled(3, stray) + solution(:monday)
  diary = json.decode<Diary>(old_text(:monday, launches))
  expect diary.survey(:monday).attempts.size == 5 and diary.best(:monday) == 93
}

test "an old launch that's left out doesn't get a new one off its fetching" {
  dud = choose(0, 35, 0, 30)
  var diary = json.decode<Diary>(old_text(:monday, [dud, dud, dud]))
  play(edit diary, :monday, [choose(500, 12, 30, 30)])
  expect diary.survey(:monday).strokes_left == 8
}

test "the next day skips those that are done, and goes round the week" {
  var diary = Diary {}
  for day in [Day.monday, Day.wednesday, Day.friday] { play(edit diary, day, solution(day)) }
  expect diary.unfinished_after(:tuesday) == some(:thursday)
  expect diary.unfinished_after(:friday) == some(:tuesday)
}

expect [45, 46, 72, 73, 100].map(used => stars(:monday, used)) == [3, 2, 2, 1, 1]
