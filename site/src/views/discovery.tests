import json
import test_tabs { css, open_tab, wait }
import ../helpers {
  allowance, confirm_start_over, estimated, fly, fly_solution, notebook, set_up, stars,
  winds_listed,
}

with test_tabs

test "a whole week, from Monday's first launch to the last star" {
  set_time_limit(2m)
  tab = open_tab("/")
  for day in Day.all {
    if day != :monday { tab.click("On to {day.label}") }
    fly_solution(tab, day)
    expect tab.is_visible(stories.discovery(day))
  }

  expect tab.is_visible("Friday took 75 strokes.") and estimated(tab) == []
  expect winds_listed(tab) == [
    "Wind at the ground: 4.0 m/s to the right",
    "Wind at 10 m: 5.4 m/s to the right",
    "Wind at 20 m: 5.8 m/s to the right",
    "Wind at 30 m: 5.6 m/s to the right",
    "Wind at 40 m: 4.8 m/s to the right",
    "Wind at 50 m: 3.0 m/s to the right",
    "Wind at 60 m: 0.2 m/s to the right",
    "Wind at 70 m: 3.0 m/s to the left",
    "Wind at 80 m: 4.4 m/s to the left",
  ]
  tab.reload()
  expect tab.is_visible("The week is done, with 15 of 15 stars.") and stars(tab) == [3, 3, 3, 3, 3]
}

test "stars wait for the landing, and a wasteful day earns fewer" {
  tab = open_tab("/")
  fly(tab, 0, 13, 0, 32)
  fly(tab, 800, 20, 0, 32)
  set_up(tab, 600, 13, 0, 25)
  tab.click("Launch")
  wait(500ms)
  expect stars(tab) == [0, 0, 0, 0, 0] and tab.count(css(".discovery")) == 0
  tab.click("Skip to the landing")
  expect stars(tab) == [2, 0, 0, 0, 0] and tab.count(css(".discovery .earned")) == 2
  expect tab.is_visible("Monday took 46 strokes. Three stars take 45 or fewer.")
  expect notebook(tab) == "23.4 °C at 10 m, 22.5 °C at 20 m, 22.0 °C at 30 m, 21.7 °C at 40 m"
}

test "flying a day again asks first, and keeps its stars" {
  tab = open_tab("/")
  fly(tab, 800, 20, 0, 32)
  fly(tab, 600, 13, 0, 25)
  tab.click("Fly Monday again")
  tab.click("Cancel")
  expect tab.is_visible("4 of 4 read")
  confirm_start_over(tab, "Fly Monday again")
  expect allowance(tab) == "100 of 100 strokes left" and notebook(tab) == "No readings yet"
  expect stars(tab) == [3, 0, 0, 0, 0]
}

test "starting over in mid-air drops the flight and its readings" {
  tab = open_tab("/")
  tab.set_frame_rate(2)
  tab.click("Launch")
  wait(1s)
  confirm_start_over(tab)
  wait(10s)
  expect allowance(tab) == "100 of 100 strokes left" and notebook(tab) == "No readings yet"
  expect tab.is_visible("Monday: Sunshine") and tab.is_enabled("Launch")
}

test "fetching counts toward the day's strokes, its stars and its best score" {
  tab = open_tab("/")
  fly(tab, 500, 12, 30, 30)
  fly(tab, 800, 20, 0, 32)
  fly(tab, 600, 13, 0, 25)
  for _ in 0..2 {
    expect tab.is_visible("Monday took 55 strokes. Three stars take 45 or fewer.")
    expect stars(tab) == [2, 0, 0, 0, 0] and tab.count(css(".discovery .earned")) == 2
    tab.reload()
  }

  expect json.decode<diary.Diary>(tab.stored(:unsent, "diary") else "").entry(:monday).best == 55
}
