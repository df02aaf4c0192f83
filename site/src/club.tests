import test_tabs { becomes_true, css, open_tab, wait }
import ./helpers {
  allowance, column, confirm_start_over, fly, open_day, set_up, slider, sliders, stars,
}

with test_tabs

test "each day has its own allowance, and a reload comes back to the latest launch" {
  tab = open_tab("/")
  fly(tab, 400, 12, 0, 20)
  open_day(tab, "Tuesday")
  fly(tab, 700, 17, -8, 30)
  tab.reload()
  expect allowance(tab) == "113 of 130 strokes left" and tab.value(slider("Tilt")) == "-8"
  open_day(tab, "Monday")
  expect allowance(tab) == "88 of 100 strokes left" and tab.value(slider("Water")) == "400"
}

test "a flight plays to its end by itself, and a second press in mid-air launches nothing" {
  tab = open_tab("/")
  tab.set_frame_rate(5)
  tab.double_click("Launch")
  wait(3s)
  tab.press_in(slider("Water"), "enter")
  expect tab.is_disabled("Stand clear!")
  expect becomes_true(15s, () => tab.is_visible("Launch"))
  expect allowance(tab) == "88 of 100 strokes left" and not tab.is_visible("Skip to the landing")
}

test "leaving in mid-air doesn't win the strokes back" {
  tab = open_tab("/")
  tab.click("Launch")
  wait(500ms)
  if each(true, false) {
    tab.reload()
  } else {
    open_day(tab, "Tuesday")
    expect allowance(tab) == "130 of 130 strokes left" and tab.is_enabled("Launch")
    open_day(tab, "Monday")
  }

  expect allowance(tab) == "88 of 100 strokes left" and tab.is_enabled("Launch")
}

test "two tabs draw on one allowance, even while both have a rocket in the air" {
  (first, second) = (open_tab("/"), open_tab("/"))
  set_up(first, 800, 40, 30, 30)
  set_up(second, 800, 35, 30, 30)
  first.click("Launch")
  second.click("Launch")

  // Both go over the fence. A tab shows the other's flight as landed, so only one fetching is to
  // come.
  expect allowance(first) == "5 of 100 strokes left"
  expect allowance(second) == "15 of 100 strokes left"
  expect first.is_disabled("Only 5 strokes left")
  second.click("Skip to the landing")
  expect allowance(second) == "5 of 100 strokes left"
}

test "the sliders go to a day's latest launch when the day changes, and only then" {
  tab = open_tab("/")
  fly(tab, 800, 20, 0, 32)
  set_up(tab, 1000, 30, 5, 40)
  open_day(tab, "Monday")
  expect sliders(tab) == [1000, 30, 5, 40]
  open_day(tab, "Tuesday")
  expect sliders(tab) == [400, 12, 0, 20]
  open_day(tab, "Monday")
  expect sliders(tab) == [800, 20, 0, 32]
}

test "starting over in mid-air keeps that flight's stars, and the sliders stay until a reload" {
  tab = open_tab("/")
  fly(tab, 800, 20, 0, 32)
  set_up(tab, 600, 13, 0, 25)
  tab.click("Launch")
  wait(2s)
  tab.click("Start over")
  expect tab.is_visible("Start Monday over?")
  expect tab.is_visible(
    "You'll get all 100 strokes back, and lose the day's flights and readings. Any stars stay."
  )
  tab.click(css("dialog .danger"))

  for setup in [[600, 13, 0, 25], [400, 12, 0, 20]] {
    expect column(tab, "Water") == [] and allowance(tab) == "100 of 100 strokes left"
    expect stars(tab) == [3, 0, 0, 0, 0] and sliders(tab) == setup
    tab.reload()
  }
}

test "another tab's start over stops a flight that's in the air" {
  (first, second) = (open_tab("/"), open_tab("/"))
  fly(first, 800, 20, 0, 32)
  set_up(first, 400, 12, 0, 20)
  first.click("Launch")
  wait(2s)
  expect first.is_disabled("Stand clear!")
  confirm_start_over(second)
  expect first.is_visible("Monday: Sunshine") and column(first, "Water") == []
  expect allowance(first) == "100 of 100 strokes left" and first.is_enabled("Launch")
  expect not first.is_visible("Skip to the landing")
}
