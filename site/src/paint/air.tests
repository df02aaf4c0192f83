import test_tabs { BrowserTab, css, open_tab, wait }
import ../helpers { fly, fly_solution, open_day }

with test_tabs

// The pixel row that a height is on.
fn row(tab: BrowserTab, day: Day, height: Int) -> F64 {
  ground = tab.bounding_box(css(".air canvas")).height - 44.0
  ground - F64(height) * ground / F64(day.top + 15)
}

// The pixels along a row of the winds' column that are mostly ink, counted from its middle.
fn inked(tab: BrowserTab, y: F64) -> List<Int> {
  canvas = css(".air canvas")
  middle = tab.bounding_box(canvas).width - 44.0
  halfway = (tab.color_at(canvas, 11, y).g + 0x31) / 2
  List
    .filled_by(64, i => i - 32)
    .filter(x => tab.color_at(canvas, middle + F64(x) + 0.5, y).g < halfway)
}

test "each known wind has an arrow that points its way and grows with it, and no other has one" {
  set_time_limit(2m)
  tab = open_tab("/")
  open_day(tab, "Thursday")
  fly(tab, 1100, 30, 0, 48)
  wait(100ms)
  for (height, speed) in [(0, -3.2), (50, 2.6), (70, 4.6)] {
    y = row(tab, :thursday, height) + 7.0
    expect F64(inked(tab, y).size).is_near(8.0 + 7.0 * speed.abs(), 1.5)
    head = inked(tab, y + 2.0)
    expect not head.is_empty() and head.all(x => F64(x) * speed > 0.0)
  }

  for height in [10, 40] {
    y = row(tab, :thursday, height)
    expect inked(tab, y - 6.0).is_empty() and inked(tab, y + 7.0).is_empty()
  }
}

// A temperature's label is 20 pixels tall, and any figure that strayed would break a plain strip.
test "a finished day's temperatures are clear of its heights and its winds, at any width" {
  set_time_limit(2m)
  day = each(Day.all)
  tab = open_tab("/")
  open_day(tab, day.label)
  fly_solution(tab, day)

  canvas = css(".air canvas")
  for width in [320, 390, 1121, 1280] {
    tab.resize(width, 720)
    wait(100ms)
    across = tab.bounding_box(canvas).width
    for height in day.wanted_heights() {
      y = row(tab, day, height)
      layer = tab.color_at(canvas, 11, y)
      for x in [51.0, across - 75.0] {
        expect [-6.0, 0.0, 7.0].all(down => tab.color_at(canvas, x, y + down) == layer)
      }
    }

    expect row(tab, day, 10) - row(tab, day, 20) > 32.0
  }
}
