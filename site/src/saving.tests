// What players have already saved. Their launches are flown again on each visit, so if a change
// makes one of these tests fail, it takes readings away from people who had earned them.
import json
import random
import test_tabs { BrowserTab, TabStorageArea, css, open_blank_tab, open_tab, role, wait }
import ./helpers {
  allowance, column, confirm_start_over, fly, fly_solution, notebook, open_day, open_old_week,
  stars,
}
import ./rules/examples { choose, high, low, solution }
import ./rules/old_weeks { old_text }

with test_tabs

// The first version of the page saved this, apart from the line breaks. Never bring it up to date.
// Tuesday was finished for three stars, started over, and then finished for one.
const saved_week: [u8] = embed "saved_week.json"

table strokes_in_saved_week(day: Day) -> Str {
  :monday    => "took 53 strokes"
  :tuesday   => "23 of 130 strokes left"
  :wednesday => "106 of 150 strokes left"
  :thursday  => "took 148 strokes"
  :friday    => "157 of 230 strokes left"
}

// Its launches were aimed for a rocket that flew a little too high, so three days now lack a
// height.
table notebook_in_saved_week(day: Day) -> Str {
  :monday    => "23.4 °C at 10 m, 22.5 °C at 20 m, 22.0 °C at 30 m, 21.7 °C at 40 m"
  :tuesday   => "14.2 °C at 10 m, 14.0 °C at 30 m, 13.9 °C at 40 m"
  :wednesday => "-2.1 °C at 10 m, -1.4 °C at 20 m, 2.9 °C at 40 m, 3.6 °C at 50 m"
  :thursday  => "17.8 °C at 10 m, 17.5 °C at 20 m, 17.4 °C at 30 m, 18.9 °C at 40 m, 21.6 °C at 50 m, 22.1 °C at 60 m, 22.0 °C at 70 m"
  :friday    => "13.0 °C at 10 m, 12.7 °C at 30 m, 12.9 °C at 40 m, 15.9 °C at 60 m, 18.2 °C at 70 m"
}

fn open_saved_week() -> BrowserTab { open_old_week(saved_week.utf8_lossy()) }

test "a finished week's saved text keeps its stars and its strokes, and is flown again" {
  set_time_limit(2m)
  tab = open_saved_week()
  expect tab.is_visible("Thursday's logbook") and stars(tab) == [2, 3, 3, 1, 3]
  expect tab.is_visible("The week is done, with 12 of 15 stars.")

  var earned = List<Int>()
  for day in Day.all {
    open_day(tab, day.label)
    expect notebook(tab) == notebook_in_saved_week(day)
    expect tab.has_text(css(".controls"), strokes_in_saved_week(day))
    earned.push(tab.count(css(".discovery .earned")))
  }

  expect earned == [2, 0, 0, 1, 0]
}

test "a saved day that now lacks a height keeps its best score, and can be flown on" {
  launches = [choose(600, 12, 0, 20), choose(1100, 23, -9, 44)]
  tab = open_old_week(old_text(:tuesday, launches, best: 35, form: :no_latest_day))
  open_day(tab, "Tuesday")
  expect column(tab, "Water") == ["600 mL", "1100 mL"]
  expect stars(tab) == [0, 3, 0, 0, 0] and allowance(tab) == "95 of 130 strokes left"

  fly_solution(tab, :tuesday)
  expect tab.has_text(css(".score"), "took 72 strokes") and stars(tab) == [0, 3, 0, 0, 0]
  expect json.decode<Diary>(tab.stored(:unsent, "diary") else "").entry(:tuesday).best == 35
}

test "starting one day over and launching again leaves the rest of a saved week alone" {
  tab = open_saved_week()
  confirm_start_over(tab, "Fly Thursday again")
  fly(tab, 0, 7, 0, 30)

  var expected = json.decode<Diary>(saved_week)
  expected.start_over(:thursday)
  expect expected.launch(:thursday, Setup { water: 0, strokes: 7, tilt: 0, timer: 30 })
  expect tab.stored(:unsent, "diary") == json.encode(expected)
  expect stars(tab) == [2, 3, 3, 1, 3]
}

// In the first version, the second launch flew too high to read 10 m, so no score was saved.
test "a saved day that its launches now complete has its stars, and keeps them" {
  tab = open_old_week(old_text(:monday, [high, choose(200, 31, 0, 15)], form: :only_launches))
  expect tab.count(css(".discovery .earned")) == 2
  expect stars(tab) == [2, 0, 0, 0, 0]
  confirm_start_over(tab, "Fly Monday again")
  tab.reload()
  expect notebook(tab) == "No readings yet" and stars(tab) == [2, 0, 0, 0, 0]
}

test "a player whose saved week can't be read is told so, and its text is kept" {
  damaged = saved_week.utf8_lossy().replace(`"strokes":36`, `"strokes":41`)
  tab = open_old_week(damaged)
  expect stars(tab) == [0, 0, 0, 0, 0] and tab.count(role(:alert), showing: "couldn't be read") == 1
  fly(tab, 400, 12, 0, 20)
  expect tab.stored(:local, "diary") == damaged
  expect tab.count(role(:alert), showing: "couldn't be read") == 0
}

test "a day that was finished before fetching had a cost keeps its strokes and its stars" {
  stray = Setup { water: 500, strokes: 12, tilt: 30, timer: 30 }
  tab = open_old_week(old_text(:monday, [stray] + solution(:monday), best: 45))
  expect tab.texts(css(".score")) == ["Monday took 45 strokes."]
  expect stars(tab) == [3, 0, 0, 0, 0] and tab.count(css(".discovery .earned")) == 3
  expect column(tab, "Strokes") == ["12", "20", "13"]
}

test "a stray flight from before fetching had a cost stays free, and the same one again doesn't" {
  stray = Setup { water: 1000, strokes: 27, tilt: 0, timer: 40 }
  old_remark = "It landed 27 m past the left fence. Tilt more to the right."
  tab = open_old_week(old_text(:wednesday, [stray]))
  expect allowance(tab) == "123 of 150 strokes left" and column(tab, "Strokes") == ["27"]
  expect tab.is_visible(old_remark)

  fly(tab, 1000, 27, 0, 40)
  for _ in 0..2 {
    expect allowance(tab) == "86 of 150 strokes left"
    expect column(tab, "Strokes") == ["27", "27 + 10"]
    tab.reload()
  }

  tab.click("Watch flight 1")
  tab.click("Skip to the landing")
  expect tab.is_visible(old_remark)

  confirm_start_over(tab)
  fly(tab, 1000, 27, 0, 40)
  expect allowance(tab) == "113 of 150 strokes left" and column(tab, "Strokes") == ["27 + 10"]
}

test "a week that was saved with a fetching opens as it was, and can be added to and started over" {
  set_time_limit(2m)
  launches = [choose(500, 12, 30, 30), high, low]
  tab = open_old_week(old_text(:monday, launches, best: 55, form: :with_fetching))
  for is_added_to in [false, true] {
    if is_added_to {
      open_day(tab, "Wednesday")
      fly(tab, 1000, 27, 0, 40)
      tab.reload()
      expect allowance(tab) == "113 of 150 strokes left"
      open_day(tab, "Monday")
    }

    expect column(tab, "Strokes") == ["12 + 10", "20", "13"] and stars(tab) == [2, 0, 0, 0, 0]
    expect tab.has_text(css(".score"), "Monday took 55 strokes.")
  }

  confirm_start_over(tab, "Fly Monday again")
  tab.reload()
  open_day(tab, "Monday")
  expect tab.count(css(".logbook tbody button")) == 0 and stars(tab) == [2, 0, 0, 0, 0]
  expect allowance(tab) == "100 of 100 strokes left"
}

test "an old week doesn't come back in place of a later one that can't be read" {
  tab = open_saved_week()
  tab.store(:unsent, "diary", "damaged")
  tab.reload()
  expect stars(tab) == [0, 0, 0, 0, 0] and tab.count(role(:alert), showing: "couldn't be read") == 1
  fly(tab, 400, 12, 0, 20)
  expect stars(tab) == [0, 0, 0, 0, 0] and tab.stored(:unsent, "diary.unread") == "damaged"
}

test "an old week is kept as an older tab last saved it, even if the first save here fails" {
  tab = open_blank_tab()
  tab.visit("/")
  tab.store(:local, "diary", old_text(:tuesday, solution(:tuesday)))
  tab.set_storage_full(true)
  fly(tab, 0, 5, 0, 30)
  expect stars(tab) == [0, 3, 0, 0, 0]
  tab.set_storage_full(false)
  fly(tab, 0, 7, 0, 30)
  tab.reload()
  expect stars(tab) == [0, 3, 0, 0, 0] and allowance(tab) == "88 of 100 strokes left"
}

test "another tab's launch doesn't take a page that has just opened to its day" {
  (first, second) = (open_tab("/"), open_tab("/"))
  open_day(first, "Tuesday")
  fly_solution(first, :tuesday)
  wait(100ms)
  expect stars(second) == [0, 3, 0, 0, 0] and second.is_visible("Monday's logbook")
}

// Launches or starts over on the page, and in the diary that the page should then have.
fn play_at_random(tab: BrowserTab, edit expected: Diary, edit rng: random.Rng) {
  today = Day.all[rng.below(Day.all.size)]
  open_day(tab, today.label)
  before = expected.survey(today)
  if not before.attempts.is_empty() and rng.below(2) == 0 {
    confirm_start_over(
      tab,
      if before.is_complete() { "Fly {today.label} again" } else { "Start over" },
    )
    return expected.start_over(today)
  }

  it = Setup {
    water: rng.below(33) * 50,
    strokes: rng.below(40) + 1,
    tilt: rng.below(71) - 35,
    timer: rng.below(61) + 10,
  }

  if expected.launch(today, it) { fly(tab, it.water, it.strokes, it.tilt, it.timer) }
}

// A kill can put every area but :unsent back as it was. test/killed_browser.py makes real ones.
test "whatever is played, in a new week or an old one, is all there after a kill" {
  set_time_limit(2m)
  is_old_week = each(false, true)
  var rng = random.new(each(1, 2))
  earlier: Text? = if is_old_week { saved_week.utf8_lossy() } else { none }
  tab = open_old_week(earlier)
  var expected = if is_old_week { json.decode<Diary>(saved_week) } else { Diary() }
  for _ in 0..8 { play_at_random(tab, edit expected, edit rng) }

  for area in [TabStorageArea.local, :session, :device, :tab] {
    for key in tab.stored_keys(area) { tab.store(area, key, none, is_heard: false) }
  }

  tab.store(:local, "diary", earlier, is_heard: false)
  tab.reload()
  expect stars(tab) == Day.all.map(day => expected.best_stars(day))
  for day in Day.all {
    open_day(tab, day.label)
    flown = expected.survey(day)
    expect tab.count(css(".logbook tbody button")) == flown.attempts.size
    expect flown.is_complete() or allowance(tab).starts_with("{flown.strokes_left} of")
  }
}

test "once a week is carried over, its old text is neither changed nor read" {
  earlier = old_text(:monday, [high])
  tab = open_old_week(earlier)
  fly(tab, 400, 12, 0, 20)
  expect tab.stored(:local, "diary") == earlier

  tab.store(:local, "diary", old_text(:friday, [high]))
  tab.reload()
  expect tab.is_visible("Monday's logbook") and column(tab, "Water") == ["800 mL", "400 mL"]
  expect allowance(tab) == "68 of 100 strokes left"
  open_day(tab, "Friday")
  expect column(tab, "Water") == [] and allowance(tab) == "230 of 230 strokes left"
}

test "a browser that can't save still plays" {
  tab = open_tab("/")
  tab.set_storage_full(true)
  fly(tab, 800, 20, 0, 32)
  fly(tab, 400, 12, 0, 20)
  expect allowance(tab) == "68 of 100 strokes left" and tab.is_visible("3 of 4 read")
}

test "a saved diary that overspends or can't be read doesn't break the allowance" {
  dud = choose(0, 40, 0, 30)
  overspent = old_text(:monday, [dud, dud, dud], form: :only_launches)
  refunded = overspent.replace(`40,"tilt":0,"timer":30}]`, `-40,"tilt":0,"timer":30}]`)
  (text, left) = each((overspent, 20), (refunded, 100))
  tab = open_tab("/")
  tab.store(:local, "diary", text)
  tab.reload()
  expect allowance(tab) == "{left} of 100 strokes left"
}
