import test_tabs { BrowserTab, becomes_true, css, open_tab, wait }
import ../helpers {
  Pointer, allowance, confirm_start_over, estimated, fly, open_day, open_with, set_up, slider,
}
import ../rules/weather

with test_tabs

const unread_10 = "The wind at 10 m hasn't been read."
const unread_30 = "The wind at 30 m hasn't been read."

test "the sliders say what they're set to" {
  tab = open_tab("/")
  set_up(tab, 1000, 10, -12, 35)
  expect tab.texts(css(".slider b")) == ["1000 mL", "10 · 2.0 bar", "12° left", "3.5 s"]
  set_up(tab, 1500, 25, 0, 10)
  expect tab.texts(css(".slider b")) == ["1500 mL", "25 · valve open", "upright", "1.0 s"]
}

test "a launch can't take more strokes than are left" {
  tab = open_tab("/")
  fly(tab, 0, 40, 0, 30)
  fly(tab, 0, 40, 0, 30)
  expect allowance(tab) == "20 of 100 strokes left"
  set_up(tab, 0, 21, 0, 30)
  expect tab.is_disabled("Only 20 strokes left")
  saved = tab.stored(:unsent, "diary")
  tab.press_in(slider("Water"), "enter")
  expect allowance(tab) == "20 of 100 strokes left" and tab.stored(:unsent, "diary") == saved
  fly(tab, 0, 20, 0, 30)
  expect allowance(tab) == "0 of 100 strokes left" and tab.is_disabled("No strokes left")
}

test "the allowance's bar shows what the next launch would cost, and what that would leave" {
  tab = open_tab("/")
  fly(tab, 0, 30, 0, 30)
  set_up(tab, 0, 25, 0, 30)
  expect tab.has_text(css(".allowance p"), "70 of 100")
  expect tab.attribute(css(".spare"), "style") == "width: 45%;"
  expect tab.attribute(css(".cost"), "style") == "width: 25%;"
}

test "a launch that needs more than is left stripes the whole bar, and still has its estimate" {
  tab = open_tab("/")
  for _ in 0..2 { fly(tab, 0, 40, 0, 30) }
  set_up(tab, 800, 21, 0, 32)
  expect tab.is_disabled("Only 20 strokes left")
  expect tab.attribute(css(".spare"), "style") == "width: 0%;"
  expect tab.attribute(css(".cost"), "style") == "width: 20%;"
  expect estimated(tab) == ["Should land 7 m right", unread_10]
}

test "Enter on a slider launches" {
  tab = open_tab("/")
  tab.press_in(slider("Tilt"), "enter")
  expect allowance(tab) == "88 of 100 strokes left" and tab.is_visible("Pumping…")
}

test "the estimate follows the sliders and the readings, and costs nothing" {
  tab = open_tab("/")
  open_day(tab, "Tuesday")
  set_up(tab, 400, 12, 0, 20)
  expect estimated(tab) == ["Should land 8 m right", unread_10]
  expect allowance(tab) == "130 of 130 strokes left" and tab.stored(:unsent, "diary") is none

  fly(tab, 600, 13, 0, 25)
  set_up(tab, 400, 12, 0, 20)
  expect estimated(tab) == ["Will land 11 m right"]
  set_up(tab, 800, 20, 0, 32)
  expect estimated(tab) == ["Should land 36 m right, over the fence", unread_30]
  expect tab.count(css(".estimate .outside")) == 1
  tab.type(slider("Tilt"), "-17")
  expect estimated(tab) == ["Should land at the stand", unread_30]
  expect tab.count(css(".estimate .outside")) == 0
}

test "a launch that went over the fence will do so again, and can still be made" {
  tab = open_tab("/")
  open_day(tab, "Wednesday")
  set_up(tab, 1000, 27, 0, 40)
  expect estimated(tab) == ["Should land at the stand", unread_10]
  fly(tab, 1000, 27, 0, 40)
  expect estimated(tab) == ["Will land 52 m left, over the fence"]
  fly(tab, 1000, 27, 0, 40)
  expect allowance(tab) == "76 of 150 strokes left"
  tab.type(slider("Tilt"), "1")
  expect estimated(tab) == ["Should land 3 m right", unread_10]
}

test "each day has its own estimate, from a dud's to the farthest" {
  tab = open_tab("/")
  set_up(tab, 0, 5, 10, 20)
  expect estimated(tab) == ["Will land at the stand"]
  fly(tab, 1100, 36, 20, 40)
  open_day(tab, "Friday")
  set_up(tab, 1100, 36, 20, 40)
  expect estimated(tab) == ["Should land 130 m right, over the fence", unread_10]
}

test "the estimate is hidden while a flight plays, even from the logbook" {
  tab = open_tab("/")
  open_day(tab, "Tuesday")
  set_up(tab, 600, 13, 0, 25)
  for button in ["Launch", "Watch flight 1"] {
    tab.click(button)
    wait(300ms)
    expect estimated(tab) == []
    tab.click("Skip to the landing")
    expect estimated(tab) == ["Will land 16 m right"]
  }
}

test "the controls stay still and inside their panel, whatever the estimate says" {
  set_time_limit(2m)
  tab = open_tab("/")
  open_day(tab, "Friday")
  for width in [320, 375, 390, 820, 1280] {
    tab.resize(width, 720)
    var layouts = List<List<F64>>()
    for water in [0, 1100] {
      set_up(tab, water, 33, 20, 40)
      panel = tab.bounding_box(css(".controls"))
      parts = tab.bounding_boxes(css(".slider input, .launch"))
      expect parts.all(it => it.y + it.height <= panel.y + panel.height - 12.0)
      expect not tab.overflows_horizontally(css(".controls"))
      layouts.push(parts.map(it => (it.y - panel.y).round()))
    }

    expect (width, layouts[0]) == (width, layouts[1])
  }
}

test "each day's target for three stars is beside its allowance" {
  tab = open_tab("/")
  for i, par in [45, 60, 75, 100, 125] {
    open_day(tab, weather.Day.all[i].label)
    expect tab.texts(css(".allowance small")) == ["Three stars take {par} strokes or fewer"]
  }
}

// This lands 27 m past the left fence.
fn launch_stray() -> BrowserTab {
  tab = open_tab("/")
  tab.set_frame_rate(5)
  open_day(tab, "Wednesday")
  set_up(tab, 1000, 27, 0, 40)
  tab.click("Launch")
  tab
}

test "neither the count nor the bar shows the fetching until the rocket is down" {
  set_time_limit(2m)
  tab = launch_stray()
  for _ in 0..12 {
    expect allowance(tab) == "123 of 150 strokes left"
    expect tab.attribute(css(".spare"), "style") == "width: 64%;"
    wait(1s)
  }

  expect becomes_true(15s, () => tab.is_visible("Launch"))
  expect allowance(tab) == "113 of 150 strokes left"
}

test "leaving in mid-air doesn't avoid the fetching" {
  tab = launch_stray()
  wait(4s)
  match each("reload", "skip", "leave") {
    "reload" => tab.reload()
    "skip" => tab.click("Skip to the landing")
    else => {
      open_day(tab, "Monday")
      expect allowance(tab) == "100 of 100 strokes left"
      open_day(tab, "Wednesday")
    }
  }

  expect allowance(tab) == "113 of 150 strokes left"
}

test "each flight is fetched once, and starting over gives the strokes back" {
  tab = launch_stray()
  tab.click("Skip to the landing")
  tab.click("Watch flight 1")
  wait(4s)
  expect allowance(tab) == "113 of 150 strokes left"
  tab.click("Skip to the landing")
  expect allowance(tab) == "113 of 150 strokes left"
  tab.reload()
  expect allowance(tab) == "113 of 150 strokes left"

  tab.click("Launch")
  expect allowance(tab) == "86 of 150 strokes left"
  tab.click("Skip to the landing")
  expect allowance(tab) == "76 of 150 strokes left"
  confirm_start_over(tab)
  expect allowance(tab) == "150 of 150 strokes left"
}

// Where each match is in the panel, to the nearest pixel.
fn places(tab: BrowserTab, parts: Str) -> List<List<F64>> {
  panel = tab.bounding_box(css(".controls"))
  tab.bounding_boxes(css(parts))
    .map(it => [it.x - panel.x, it.y - panel.y, it.width, it.height].map(side => side.round()))
}

// Launches what's on the sliders, and then watches it again.
fn expect_still_controls(tab: BrowserTab, flight: Int) {
  parts = ".slider input, .launch"
  before = places(tab, parts)
  var start_over: List<List<F64>>? = none
  for button in ["Launch", "Skip to the landing", "Watch flight {flight}", "Skip to the landing"] {
    tab.click(button)
    wait(100ms)
    start_over = start_over else places(tab, ".allowance button")
    expect (button, places(tab, parts)) == (button, before)
    expect (button, some(places(tab, ".allowance button"))) == (button, start_over)
  }
}

test "the controls stay still through Monday's first flight" {
  set_time_limit(2m)
  (pointer, width, height) =
    each((Pointer.mouse, 1366, 768), (:touch, 1024, 768), (:touch, 390, 750))
  tab = open_with(pointer, width, height)
  set_up(tab, 800, 20, 0, 32)
  expect_still_controls(tab, flight: 1)
}

// Between them, these have the longest estimate and the shortest, take a digit off the count as
// they land, and leave Launch with each of its refusals.
test "no control moves, whatever is flown, on a screen of any width" {
  set_time_limit(3m)
  pointer = each(Pointer.all)
  width = each(320, 375, 410, 700, 701, 1280)
  tab = open_with(pointer, width, 720)
  open_day(tab, "Tuesday")
  at_first = places(tab, ".slider input, .launch")
  for i, (water, strokes) in [(1100, 29), (1100, 40), (0, 35), (0, 6)] {
    set_up(tab, water, strokes, 20, 40)
    expect places(tab, ".slider input, .launch") == at_first
    expect_still_controls(tab, flight: i + 1)
    expect not tab.bounding_box(css(".allowance p")).overlaps(tab.bounding_box("Start over"))
    expect not tab.overflows_horizontally(css(".controls"))
  }

  expect tab.is_disabled("No strokes left")
}
