import test_tabs { BrowserTab, css, open_tab, wait }
import ../helpers { fly, is_painted, set_up }
import ../rules/flight
import ../rules/setup

// The pixel for a place on Monday, when the picture is 55 m high and the stand is in the middle.
fn pixel(tab: BrowserTab, x: F64, height: F64) -> (F64, F64) {
  box = tab.bounding_box(css(".field canvas"))
  per_meter = (box.height - 44.0) / 55.0
  (box.width / 2.0 + x * per_meter, box.height - 44.0 - height * per_meter)
}

fn has_mark(tab: BrowserTab, x: F64, height: F64, color: Int, below: F64 = 0.0) -> Bool {
  (across, down) = pixel(tab, x, height)
  is_painted(tab, ".field canvas", across, down + below, color)
}

test "readings and the landing are marked where they happened" with test_tabs {
  (tilt, marker) = each((0, 0x14663a), (8, 0xc0281b))
  tab = open_tab("/")
  tab.resize(1400, 800)
  fly(tab, 800, 20, tilt, 32)
  wait(100ms)
  flown = flight.fly(setup.Setup { water: 800, strokes: 20, tilt, timer: 32 }, :monday)
  for height in [30.0, 40.0] {
    passing = flown.samples.last_where(it => it.height() > height) else panic("it reaches 40 m")
    expect has_mark(tab, passing.body.position.x, height, 0xfff3c4)
  }

  expect has_mark(tab, flown.landing().body.position.x, 0, marker, below: 11)
}

test "the fence is drawn where the rules put it" with test_tabs {
  tab = open_tab("/")
  wait(100ms)
  expect [-25.0, 25.0].all(x => has_mark(tab, x, -2, 0xfffdf6))
  expect not has_mark(tab, 24, -2, 0xfffdf6)
}

test "the camera stays still for a rocket in the field, and follows one that leaves" {
  centered = Camera(1000, 594, :monday)
  expect centered.following(25) == centered
  expect centered.following(-120).x(-120) == 120.0 and centered.following(120).x(120) == 880.0
}

test "only the heights that have been read get a green label" with test_tabs {
  tab = open_tab("/")
  fly(tab, 800, 20, 0, 32)
  wait(100ms)
  rows = [10.0, 20.0, 30.0, 40.0].map(height => pixel(tab, 0, height).1)
  expect rows.map(y => is_painted(tab, ".field canvas", 10, y, 0x14663a))
    == [false, false, true, true]
}

// After 1.2 s of pumping, it's down 9.8 m away at 1.7 s, and its water runs until 2.3 s.
test "the landing is marked as the rocket hits, even if it's still thrusting" with test_tabs {
  tab = open_tab("/")
  tab.set_frame_rate(20)
  set_up(tab, 1400, 11, 35, 20)
  tab.click("Launch")
  wait(2800ms)
  expect not has_mark(tab, 9.76, 0, 0x14663a, below: 11)
  wait(500ms)
  expect has_mark(tab, 9.76, 0, 0x14663a, below: 11)
}
