import test_tabs { BrowserTab, becomes_true, css, open_tab, wait }
import ../helpers { Pointer, fly, is_painted, open_day, open_with, set_up }
import ../rules/examples { solution }
import ../rules/flight
import ../rules/setup { Setup }
import ../rules/weather { Day }

// The pixel for a place on Monday, when the picture is 55 m high and the stand is in the middle.
fn pixel(tab: BrowserTab, x: F64, height: F64) -> (F64, F64) {
  box = tab.bounding_box(css(".field canvas"))
  per_meter = (box.height - 44.0) / 55.0
  (box.width / 2.0 + x * per_meter, box.height - 44.0 - height * per_meter)
}

fn has_mark(tab: BrowserTab, x: F64, height: F64, color: Int, below: F64 = 0.0) -> Bool {
  (across, down) = pixel(tab, x, height)
  is_painted(tab, ".field canvas", across, down + below, color)
}

test "readings and the landing are marked where they happened" with test_tabs {
  (tilt, marker) = each((0, 0x14663a), (8, 0xc0281b))
  tab = open_tab("/")
  tab.resize(1400, 800)
  fly(tab, 800, 20, tilt, 32)
  wait(100ms)
  flown = flight.fly(Setup { water: 800, strokes: 20, tilt, timer: 32 }, :monday)
  for height in [30.0, 40.0] {
    passing = flown.samples.last_where(it => it.height() > height) else panic("it reaches 40 m")
    expect has_mark(tab, passing.body.position.x, height, 0xfff3c4)
  }

  expect has_mark(tab, flown.landing_x(), 0, marker, below: 11)
}

test "the fence is drawn where the rules put it" with test_tabs {
  tab = open_tab("/")
  wait(100ms)
  expect [-25.0, 25.0].all(x => has_mark(tab, x, -2, 0xfffdf6))
  expect not has_mark(tab, 24, -2, 0xfffdf6)
}

test "the camera stays still for a rocket in the field, and follows one that leaves" {
  centered = Camera(1000, 594, :monday)
  expect centered.following(25) == centered
  expect centered.following(-120).x(-120) == 120.0 and centered.following(120).x(120) == 880.0
}

test "only the heights that have been read get a green label" with test_tabs {
  tab = open_tab("/")
  fly(tab, 800, 20, 0, 32)
  wait(100ms)
  rows = [10.0, 20.0, 30.0, 40.0].map(height => pixel(tab, 0, height).1)
  expect rows.map(y => is_painted(tab, ".field canvas", 10, y, 0x14663a))
    == [false, false, true, true]
}

// After 1.2 s of pumping, it's down 9.8 m away at 1.7 s, and its water runs until 2.3 s.
test "the landing is marked as the rocket hits, even if it's still thrusting" with test_tabs {
  tab = open_tab("/")
  tab.set_frame_rate(20)
  set_up(tab, 1400, 11, 35, 20)
  tab.click("Launch")
  wait(2800ms)
  expect not has_mark(tab, 9.76, 0, 0x14663a, below: 11)
  wait(500ms)
  expect has_mark(tab, 9.76, 0, 0x14663a, below: 11)
}

// The middle of each run of pixels along a line that pass a test.
fn runs(length: F64, holds: fn(F64) -> Bool) -> List<F64> {
  var middles = List<F64>(), start: F64? = none
  for i in 0..length.to_int_clamped() {
    if holds(F64(i)) {
      start = start else F64(i)
    } else if start.take() is some(first) {
      middles.push((first + F64(i)) / 2.0)
    }
  }

  middles
}

// Whatever the scale is, this reads it from the picture: across from the two fences' white lines,
// and up from the heights' white labels.
test "a flight that lands far away is all in the picture, with both fences and every height"
    with test_tabs {
  set_time_limit(2m)
  (width, height) = each((1280, 720), (390, 800))
  tilt = each(20, -35)
  tab = open_tab("/")
  tab.resize(width, height)
  open_day(tab, "Friday")
  fly(tab, 1100, 36, tilt, 40)
  wait(100ms)

  canvas = css(".field canvas")
  box = tab.bounding_box(canvas)
  ground = box.height - 44.0
  fences = runs(box.width, x => tab.color_at(canvas, x, ground + 40.0).b > 140)
  labels = runs(ground, y => is_painted(tab, ".field canvas", 12, y, 0xffffff))
  expect fences.size == 2 and labels.size == 8
  (stand, across) = ((fences[0] + fences[1]) / 2.0, (fences[1] - fences[0]) / 50.0)
  up = (ground - labels[0]) / 80.0

  attempt = Survey.after(:friday, [Setup { water: 1100, strokes: 36, tilt, timer: 40 }]).attempts[0]
  flown = attempt.flight
  path = flown.samples.map(it => (stand + it.body.position.x * across, ground - it.height() * up))
  expect path.count(((x, y)) => not (0.0 < x < box.width and y > 0.0)) == 0
  inset = tab.bounding_box(css(".close-up"))
  expect path.count(
    ((x, y)) => 0.0 <= box.x + x - inset.x <= inset.width
      and 0.0 <= box.y + y - inset.y <= inset.height
  ) == 0

  landing = stand + flown.landing_x() * across
  expect is_painted(tab, ".field canvas", landing, ground + 11.0, 0xc0281b)
  expect attempt.taken.size == 2
  for reading in attempt.taken {
    x = stand + flown.at(reading.ms).body.position.x * across
    expect is_painted(tab, ".field canvas", x, ground - F64(reading.height) * up, 0xfff3c4)
  }
}

// From the field on a small phone to the one on a large screen, in pixels.
type Width = Int where 300 <= it <= 900
type Height = Int where 300 <= it <= 720

fn landed(choice: Setup, day: Day) -> Scene {
  notebook = Survey.after(day, [choice])
  Scene {
    notebook: Frozen.of(notebook),
    shown: Frozen.of(notebook.attempts[0]),
    cue: none,
    played: none,
    pose: Pose.waiting(choice),
    estimate: none,
    seconds: 0.0,
  }
}

// The landing's marker is 14 pixels wide, and so is a reading's.
fn is_in_picture(camera: Camera, place: Vector) -> Bool {
  7.0 <= camera.x(place.x) <= camera.width - 7.0 and 0.0 <= camera.y(place.y) <= camera.ground_y
}

fn check_picture(choice: Setup, day: Day, width: F64, height: F64) {
  scene = landed(choice, day)
  camera = scene.camera(width, height)
  path = scene.notebook.attempts[0].flight.samples.map(sample => sample.body.position)
  fences = [Vector { x: -25.0 }, Vector { x: 25.0 }]
  expect (path + fences).first_where(place => not is_in_picture(camera, place)) is none

  // A height's label is 20 pixels tall, and none touches the next or the top of the picture.
  expect camera.y(10) - camera.y(20) > 21.0 and camera.y(F64(day.top)) > 10.0

  usual = Camera(width, height, day)
  if path.all(place => is_in_picture(usual, place)) {
    expect camera.y(10) == usual.y(10)
    expect (camera.x(10) - camera.x(0)).is_near(usual.x(10) - usual.x(0), 1e-9)
  } else {
    // The labels end 76 pixels from the left.
    expect path.all(place => camera.x(place.x) > 76.0)
  }
}

test "a landed flight is all in the picture, at the usual scale if that has room for it" (
  choice: Setup,
  day: Day,
  width: Width,
  height: Height,
) {
  check_picture(choice, day, F64(width), F64(height))
}

test "the highest flights and the farthest are all in the picture, on each shape of screen" {
  day = each(Day.all)
  for (width, height) in [(304.0, 300.0), (374.0, 368.0), (476.0, 562.0), (644.0, 416.0)] {
    for tilt in -setup.max_tilt..=setup.max_tilt by 5 {
      for timer in 10..=70 by 10 {
        check_picture(Setup { water: 1000, strokes: 40, tilt, timer }, day, width, height)
      }
    }
  }
}

test "the camera follows a flight until it lands, and then stays still for a look at its graphs" {
  after = landed(Setup { water: 1100, strokes: 36, tilt: 20, timer: 40 }, :friday)
  flown = after.notebook.attempts[0].flight
  cue = Cue.flying(flown.landing().ms - 1)
  pointed = Scene { ..after, cue, pose: Pose.at(flown, cue) }
  expect pointed.camera(374, 368) == after.camera(374, 368)
  expect Scene { ..pointed, played: cue }.camera(374, 368)
    == Camera(374, 368, :friday).following(pointed.pose.sample.body.position.x)
  expect Scene { ..after, played: :flying(flown.landing().ms) }.camera(374, 368)
    == after.camera(374, 368)
}

const estimate_blue = 0x1d6fb8
const estimate_warning = 0xb84300

// A ring has its color on both sides of the place, and not at it.
fn has_ring(tab: BrowserTab, x: F64, color: Int) -> Bool {
  (across, ground) = pixel(tab, x, 0)
  [-13.0, 0.0, 13.0].map(it => is_painted(tab, ".field canvas", across + it, ground + 7.0, color))
    == [true, false, true]
}

test "the estimate is a ring on the ground, in a warning's color if it's over the fence"
    with test_tabs {
  tab = open_tab("/")
  tab.resize(1400, 800)
  for (tilt, color) in [(-10, estimate_blue), (14, estimate_warning)] {
    next = Setup { water: 800, strokes: 20, tilt, timer: 32 }
    expected = estimate.for_next(Survey(:monday), next) else panic("Monday isn't complete")
    expect not has_ring(tab, expected.x, color)
    set_up(tab, 800, 20, tilt, 32)
    wait(100ms)
    expect has_ring(tab, expected.x, color)
  }
}

test "the ring leaves a landing's marker and label in view, and goes for a flight or a finished day"
    with test_tabs {
  tab = open_tab("/")
  fly(tab, 800, 20, 0, 32)
  wait(100ms)
  landings = solution(:monday).map(it => flight.fly(it, :monday).landing_x())
  expect has_mark(tab, landings[0], 0, 0x14663a, below: 11)
  expect has_ring(tab, landings[0], estimate_blue)

  // The ring's label waits until it's clear of the landing's. Each is 100 pixels wide or so.
  notebook = Survey.after(:monday, solution(:monday)[..1])
  for (tilt, is_labeled) in [(-12, true), (-3, false)] {
    set_up(tab, 800, 20, tilt, 32)
    wait(100ms)
    next = Setup { water: 800, strokes: 20, tilt, timer: 32 }
    expected = estimate.for_next(notebook, next) else panic("Monday isn't complete")
    expect has_mark(tab, expected.x, 0, 0xffffff, below: 32) == is_labeled
  }

  set_up(tab, 800, 20, 0, 32)
  tab.click("Watch flight 1")
  wait(100ms)
  expect not has_ring(tab, landings[0], estimate_blue)
  fly(tab, 600, 13, 0, 25)
  wait(100ms)
  expect tab.count(css(".estimate")) == 0 and not has_ring(tab, landings[1], estimate_blue)
}

test "an estimate that's out of the picture is pointed to from the edge, and the camera stays put"
    with test_tabs {
  width = each(320, 1280)
  tab = open_tab("/")
  tab.resize(width, 800)
  box = tab.bounding_box(css(".field canvas"))
  for (day, tilt) in [(Day.friday, 20), (Day.thursday, -20)] {
    open_day(tab, day.label)
    set_up(tab, 1100, 36, tilt, 40)
    wait(100ms)
    usual = Camera(box.width, box.height, day)
    y = usual.ground_y + 7.0
    expect [6.0, box.width - 6.0].map(x => is_painted(tab, ".field canvas", x, y, estimate_warning))
      == [tilt < 0, tilt > 0]
    for x in [-25.0, 25.0] {
      expect tab.color_at(css(".field canvas"), usual.x(x), usual.ground_y + 40.0).b > 140
    }
  }
}

fn is_in_window(tab: BrowserTab, target: Str, width: Int, height: Int) -> Bool {
  box = tab.bounding_box(target)
  (right, bottom) = (box.x + box.width, box.y + box.height)
  box.x >= 0.0 and box.y >= 0.0 and right <= F64(width) and bottom <= F64(height)
}

test "a phone on its side shows all of a high flight, when it's launched and when it's watched"
    with test_tabs {
  set_time_limit(2m)
  (width, height) = each((844, 390), (932, 430), (568, 320), (1024, 600))
  tab = open_with(:touch, width, height)
  tab.set_frame_rate(4)
  open_day(tab, "Friday")
  set_up(tab, 1100, 36, -8, 48)
  after = landed(Setup { water: 1100, strokes: 36, tilt: -8, timer: 48 }, :friday)
  attempt = after.notebook.attempts[0]
  expect attempt.taken.map(it => it.height).sorted() == [60, 70, 80]

  canvas = css(".field canvas")
  for button in ["Launch", "Watch flight 1"] {
    tab.tap(button)
    expect becomes_true(20s, () => tab.is_visible("Logged so far: 60, 70 and 80 m"))
    expect [canvas, "Skip to the landing"].all(it => is_in_window(tab, it, width, height))
    expect becomes_true(20s, () => not tab.is_visible("Skip to the landing"))
    wait(1s)
    expect is_in_window(tab, canvas, width, height)

    box = tab.bounding_box(canvas)
    check_picture(attempt.flight.setup, :friday, box.width, box.height)
    camera = after.camera(box.width, box.height)
    for reading in attempt.taken {
      x = camera.x(attempt.flight.at(reading.ms).body.position.x)
      expect is_painted(tab, ".field canvas", x, camera.y(F64(reading.height)), 0xfff3c4)
    }
  }
}

// The widths are on both sides of each change of layout.
test "a flight brings the whole field into any window from 320 pixels high, and it stays there"
    with test_tabs {
  set_time_limit(3m)
  height = each(320, 400, 630)
  tab = open_with(each(Pointer.all))
  open_day(tab, "Friday")
  set_up(tab, 0, 1, 0, 30)
  for width in [320, 700, 701, 1120, 1121, 1280] {
    tab.resize(width, height)
    for button in ["Launch", "Watch flight 1"] {
      tab.click(button)
      wait(100ms)
      hidden = [css(".field canvas"), "Skip to the landing"].filter(
        it => not is_in_window(tab, it, width, height)
      )
      expect (width, button, hidden) == (width, button, [])
      tab.click("Skip to the landing")
      expect is_in_window(tab, css(".field canvas"), width, height)

      // The camera is tested down to this height.
      expect tab.bounding_box(css(".field canvas")).height >= 300.0
    }
  }
}
