import test_tabs { css, open_tab, wait }
import ../helpers {
  allowance, column, confirm_start_over, estimated, fly, notebook, open_day, set_up, winds_listed,
}
import ../rules/examples { choose, low }
import ../rules/old_weeks { old_text }
import ../rules/setup { Setup }

with test_tabs

test "a flight is written down when it lands, and the flights can be sorted" {
  tab = open_tab("/")
  expect tab.is_visible("Each flight is written down here once it lands.")
  fly(tab, 800, 20, 20, 32)
  fly(tab, 400, 7, 0, 14)
  tab.click("Launch")
  expect tab.texts(css(".logbook tbody tr:first-child td")) == [
    "1",
    "800 mL",
    "20 + 10",
    "20° right",
    "3.2 s",
    "37.7 m",
    "43 m right",
    "49 m right",
    "Lost 20 and 30 m over the fence",
    "Watch",
  ]
  expect column(tab, "Flight") == ["1", "2"] and tab.is_disabled("Watch flight 1")
  tab.click("Skip to the landing")
  tab.click("Peak")
  expect column(tab, "Peak") == ["6.7 m", "6.7 m", "37.7 m"]
}

test "the Strokes column adds the fetching just past the fence, and sorts by the total" {
  tab = open_tab("/")
  open_day(tab, "Tuesday")
  for (water, strokes, tilt, timer, left) in [
    (600, 13, 8, 25, 117), (600, 13, 9, 25, 94), (800, 20, -17, 32, 74),
  ] {
    fly(tab, water, strokes, tilt, timer)
    expect allowance(tab) == "{left} of 130 strokes left"
  }

  expect column(tab, "Strokes") == ["13", "13 + 10", "20"]
  expect column(tab, "Landed") == ["25 m right", "26 m right", "2 m right"]
  tab.click("Strokes")
  expect column(tab, "Flight") == ["1", "3", "2"]
}

test "watching a flight again costs nothing, and the graphs stay with it until the next launch" {
  tab = open_tab("/")
  fly(tab, 800, 20, 0, 32)
  fly(tab, 400, 7, 0, 14)
  tab.click("Watch flight 1")
  wait(300ms)
  expect tab.is_visible("Pumping…") and tab.is_visible("2 of 4 read")
  tab.click("Skip to the landing")
  expect tab.is_visible("peak of 43.9 m at 3.2 s") and allowance(tab) == "73 of 100 strokes left"
  tab.click("Watch flight 1")
  fly(tab, 400, 12, 0, 20)
  expect tab.texts(css(".report h2")) == ["Brought back 10 m"]
}

test "a flight that was picked on one day isn't looked for on another" {
  tab = open_tab("/")
  open_day(tab, "Tuesday")
  fly(tab, 0, 1, 0, 32)
  open_day(tab, "Monday")
  fly(tab, 800, 20, 0, 32)
  fly(tab, 400, 7, 0, 14)
  tab.click("Watch flight 2")
  open_day(tab, "Tuesday")
  expect tab.texts(css(".report h2")) == ["No lift-off"] and notebook(tab) == "No readings yet"
}

test "what was expected outlasts later flights and a reload, and goes with a fresh start" {
  tab = open_tab("/")
  if each(true, false) {
    open_day(tab, "Tuesday")
    fly(tab, 600, 13, 0, 25)
    expect column(tab, "Expected") == ["12 m right"] and column(tab, "Landed") == ["16 m right"]
    expect tab.texts(css(".report li")) == ["The logger ran between 22.5 m and 5.2 m."]
    fly(tab, 800, 20, -17, 32)
  } else {
    // This is how those launches were saved before there were estimates.
    tab.store(:local, "diary", old_text(:tuesday, [low, choose(800, 20, -17, 32)], form: :no_best))
  }

  tab.reload()
  expect tab.texts(css(".logbook th"))[6..8] == ["Expected", "Landed"]
  expect column(tab, "Expected") == ["12 m right", "at the stand"]
  expect column(tab, "Landed") == ["16 m right", "2 m right"]
  expect winds_listed(tab) == [
    "Wind at the ground: 2.4 m/s to the right",
    "Wind at 10 m: 3.4 m/s to the right",
    "Wind at 20 m: 3.9 m/s to the right",
    "Wind at 30 m: 4.2 m/s to the right",
  ]

  confirm_start_over(tab)
  set_up(tab, 400, 12, 0, 20)
  expect winds_listed(tab) == ["Wind at the ground: 2.4 m/s to the right"]
  expect estimated(tab) == ["Should land 8 m right", "The wind at 10 m hasn't been read."]
  expect allowance(tab) == "130 of 130 strokes left"
}

test "an estimate that bridged unread heights is written down as it was given" {
  tab = open_tab("/")
  open_day(tab, "Wednesday")
  fly(tab, 800, 20, 0, 32)
  set_up(tab, 600, 13, 0, 25)
  expect estimated(tab) == ["Should land 5 m left", "The wind at 10 m hasn't been read."]
  fly(tab, 600, 13, 0, 25)
  expect column(tab, "Expected") == ["at the stand", "5 m left"]
    and column(tab, "Landed")[1] == "2 m left"
}

test "the longest logbook there can be opens, and takes its last launch" {
  set_time_limit(2m)
  launches =
    List.filled_by(229, i => Setup { water: 50 + i % 32 * 50, strokes: 1, tilt: i / 32, timer: 20 })
  tab = open_tab("/")
  tab.store(:local, "diary", old_text(:friday, launches, form: :only_launches))
  open_day(tab, "Friday")
  fly(tab, 0, 1, 0, 20)
  expect allowance(tab) == "0 of 230 strokes left" and estimated(tab) == ["Will land at the stand"]
  expect column(tab, "Expected")[0] == "at the stand"
}
