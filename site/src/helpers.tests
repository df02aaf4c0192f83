import test_tabs { BrowserTab, css }

pub fn set_up(tab: BrowserTab, water: Int, strokes: Int, tilt: Int, timer: Int) {
  tab.type("Water", "{water}")
  tab.type("Pump strokes", "{strokes}")
  tab.type("Tilt", "{tilt}")
  tab.type("Parachute timer", "{timer}")
}

pub fn fly(tab: BrowserTab, water: Int, strokes: Int, tilt: Int, timer: Int) {
  set_up(tab, water, strokes, tilt, timer)
  tab.click("Launch")
  tab.click("Skip to the landing")
}

pub fn allowance(tab: BrowserTab) -> Text { tab.texts(css(".allowance p")).join("") }
