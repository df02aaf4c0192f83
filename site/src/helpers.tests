import test_tabs { BrowserTab, css, open_blank_tab }
import ./rules/examples
import ./rules/weather { Day }

pub fn slider(name: Str) -> Text { css("input[aria-label='{name}']") }

pub fn set_up(tab: BrowserTab, water: Int, strokes: Int, tilt: Int, timer: Int) {
  tab.type(slider("Water"), "{water}")
  tab.type(slider("Pump strokes"), "{strokes}")
  tab.type(slider("Tilt"), "{tilt}")
  tab.type(slider("Parachute timer"), "{timer}")
}

pub fn fly(tab: BrowserTab, water: Int, strokes: Int, tilt: Int, timer: Int) {
  set_up(tab, water, strokes, tilt, timer)
  tab.click("Launch")
  tab.click("Skip to the landing")
}

// The tab has to be on that day already.
pub fn fly_solution(tab: BrowserTab, day: Day) {
  for it in examples.solution(day) { fly(tab, it.water, it.strokes, it.tilt, it.timer) }
}

// Presses the button that asks, and says yes.
pub fn confirm_start_over(tab: BrowserTab, button: Str = "Start over") {
  tab.click(button)
  tab.click(css("dialog .danger"))
}

// What the four sliders are set to, in the units that `set_up` takes.
pub fn sliders(tab: BrowserTab) -> List<Int> {
  ["Water", "Pump strokes", "Tilt", "Parachute timer"].map(
    name => tab.value(slider(name)).to_int() else panic("a slider holds a number")
  )
}

pub fn allowance(tab: BrowserTab) -> Text { tab.texts(css(".allowance p")).join("") }

pub fn estimated(tab: BrowserTab) -> List<Text> { tab.texts(css(".estimate > *")) }

// Whether a canvas has exactly this color at a point.
pub fn is_painted(tab: BrowserTab, canvas: Str, x: F64, y: F64, color: Int) -> Bool {
  found = tab.color_at(css(canvas), x, y)
  found.a == 255 and found.r * 0x10000 + found.g * 0x100 + found.b == color
}

// What the picture of the air says to a screen reader.
pub fn notebook(tab: BrowserTab) -> Text { tab.name_of(css(".air canvas")) }

pub fn winds_listed(tab: BrowserTab) -> List<Text> { tab.texts(css(".air li")) }

// The cells under one of the logbook's headings.
pub fn column(tab: BrowserTab, heading: Str) -> List<Text> {
  before = tab.texts(css(".logbook th")).find_where(it => it == heading)
    else panic("the logbook has no such column")
  tab.texts(css(".logbook tbody td:nth-child({before + 1})"))
}

pub fn open_day(tab: BrowserTab, day: Str) { tab.click(css("[role=tab]", showing: day)) }

// The stars on each day's tab.
pub fn stars(tab: BrowserTab) -> List<Int> {
  List.filled_by(5, i => tab.count(css("[role=tab]:nth-child({i + 1}) .earned")))
}

// Where touch is the main pointer, the text and the controls are larger.
pub type Pointer = mouse | touch

pub fn open_with(pointer: Pointer, width: Int = 1280, height: Int = 800) -> BrowserTab {
  tab = open_blank_tab()
  if pointer == :touch { tab.add_touch_screen() }
  tab.resize(width, height)
  tab.visit("/")
  tab
}

// The page, in a browser where an earlier version has saved this text.
pub fn open_old_week(text: Str?) -> BrowserTab {
  tab = open_blank_tab()
  tab.store(:local, "diary", text)
  tab.visit("/")
  tab
}
