import test_tabs { BrowserTab, css, open_tab, wait }
import ../helpers { Pointer, fly, is_painted, notebook, open_day, open_with, set_up, winds_listed }

with test_tabs

fn captions(tab: BrowserTab) -> List<Text> { tab.texts(css(".thrust span, .height span")) }

// The pixel that's these fractions of the way along a graph's two axes.
fn pixel(tab: BrowserTab, canvas: Str, across: F64, up: F64) -> (F64, F64) {
  box = tab.bounding_box(css(canvas))
  (38.0 + (box.width - 58.0) * across, box.height - 24.0 - (box.height - 36.0) * up)
}

test "the captions say what ended the thrust, and where the flight peaked" {
  tab = open_tab("/")
  expect captions(tab) == ["no flight yet", "no flight yet"]
  fly(tab, 800, 20, 0, 40)
  expect captions(tab) == ["water gone at 0.64 s", "peak of 43.9 m at 3.2 s"]
  fly(tab, 1200, 6, 0, 40)
  expect captions(tab)[0] == "pressure gone at 1.73 s"
  fly(tab, 0, 6, 0, 40)
  expect captions(tab) == ["no water, so no thrust", "peak of 0.0 m at 0.0 s"]
}

test "the thrust graph falls from 43 N to 14 N, where the water ends it" {
  tab = open_tab("/")
  fly(tab, 800, 20, 0, 40)
  wait(100ms)

  // The air starts at 4.39 bar absolute and swells by 5/3, which leaves 1.13 bar over the outside.
  for (seconds, newtons) in [(0.002, 43.0), (0.64, 14.5), (0.643, 7.0)] {
    (x, y) = pixel(tab, ".thrust canvas", seconds / 0.8, newtons / 50.0)
    expect is_painted(tab, ".thrust canvas", x, y, 0x1e90e8)
  }

  (x, y) = pixel(tab, ".thrust canvas", 0.7 / 0.8, 5.0 / 50.0)
  expect tab.color_at(css(".thrust canvas"), x, y).a == 0
}

test "the height graph grows as the rocket flies, and is amber while it logs" {
  tab = open_tab("/")
  tab.set_frame_rate(10)
  set_up(tab, 800, 20, 0, 32)
  tab.click("Launch")
  wait(4s)
  (x, y) = pixel(tab, ".height canvas", 3.3 / 15.0, 44.0 / 50.0)
  expect not is_painted(tab, ".height canvas", x, y, 0xffb000)
  tab.click("Skip to the landing")
  wait(200ms)
  expect is_painted(tab, ".height canvas", x, y, 0xffb000)
}

test "pointing at a graph shows that moment in the close-up, until the pointer leaves" {
  tab = open_tab("/")
  fly(tab, 800, 20, 0, 32)
  (x, y) = pixel(tab, ".height canvas", 3.22 / 15.0, 0.5)
  tab.point_at(css(".height canvas"), x, y)
  expect captions(tab)[1] == "43.9 m at 3.2 s"
  expect tab.texts(css(".close-up p")) == ["43.9 m up"]
  tab.hover(css("h1"))
  expect tab.texts(css(".close-up p")) == ["800 mL at 3.4 bar"]
}

test "readings reach the picture of the air only when the rocket has landed inside the fence" {
  tab = open_tab("/")
  tab.set_frame_rate(5)
  fly(tab, 800, 20, 20, 32)
  expect notebook(tab) == "No readings yet"
  set_up(tab, 800, 20, 0, 32)
  tab.click("Launch")
  wait(10s)
  expect notebook(tab) == "No readings yet" and tab.is_visible("0 of 4 read")
  wait(4s)
  expect notebook(tab) == "22.0 °C at 30 m, 21.7 °C at 40 m"
  expect tab.is_visible("2 of 4 read")
}

test "a reading colors its own layer, and is plotted at its temperature" {
  tab = open_tab("/")
  fly(tab, 800, 20, 0, 32)
  wait(100ms)

  // Monday's picture is 55 m high, and its axis goes from 21 to 25 degrees.
  box = tab.bounding_box(css(".air canvas"))
  per_meter = (box.height - 44.0) / 55.0
  (at_20, at_30) = (35.0 * per_meter, 25.0 * per_meter)
  expect is_painted(tab, ".air canvas", box.width - 14.0, at_20, 0xeef1f5)
  expect is_painted(tab, ".air canvas", box.width - 14.0, at_30, 0xaeccdc)
  expect is_painted(tab, ".air canvas", 66.0 + (box.width - 156.0) / 4.0, at_30, 0xffffff)
}

test "the weight line falls with the water, and each reading is a dot on the height graph" {
  tab = open_tab("/")
  fly(tab, 800, 20, 0, 32)
  wait(100ms)

  // By 0.6 s only 50 mL are left, so 9 N have become 1.7 N. The line is dashed, so look along it.
  for (newtons, is_drawn) in [(1.7, true), (9.0, false)] {
    (x, y) = pixel(tab, ".thrust canvas", 0.6 / 0.8, newtons / 50.0)
    inks = [-3.0, 0.0, 3.0].map(shift => tab.color_at(css(".thrust canvas"), x + shift, y).a)
    expect inks.any(opacity => opacity > 100) == is_drawn
  }

  // It falls 4 m from its peak in 1.3 s, and the next 10 m at 4.8 m/s.
  for (seconds, meters) in [(4.5, 40.0), (6.6, 30.0)] {
    (x, y) = pixel(tab, ".height canvas", seconds / 15.0, meters / 50.0)
    expect is_painted(tab, ".height canvas", x, y, 0xfff3c4)
  }
}

test "a graph's moments can be stepped through from the keyboard, until the focus leaves" {
  tab = open_tab("/")
  fly(tab, 800, 20, 0, 32)
  tab.focus("Launch")
  for _ in 0..4 {
    if tab.count(css(".height :focus")) == 0 { tab.press("tab") }
  }

  expect tab.count(css(".height :focus")) == 1
  for _ in 0..32 { tab.press("right") }
  expect captions(tab)[1] == "43.9 m at 3.2 s"
  expect tab.texts(css(".close-up p")) == ["43.9 m up"]
  tab.press("tab")
  expect tab.texts(css(".close-up p")) == ["800 mL at 3.4 bar"]
}

// The times that the two captions name, such as "0.25 s".
fn moments(tab: BrowserTab) -> List<Text> {
  captions(tab).filter_map(caption => caption.cut_text(" at ").1.map(time => "{time}"))
}

test "every moment that pointing at any picture shows can be reached by Tab and the arrows" {
  set_time_limit(2m)
  (water, strokes) = each((200, 10), (100, 1))
  tab = open_tab("/")
  fly(tab, water, strokes, 0, 14)

  var pointed = Set<Text>()
  for picture in [".close-up", ".field", ".air", ".thrust", ".height"] {
    canvas = css("{picture} canvas")
    box = tab.bounding_box(canvas)
    for eighth in 1..8 {
      tab.point_at(canvas, box.width * F64(eighth) / 8.0, box.height * 0.7)
      for moment in moments(tab) { pointed.add(moment) }
    }
  }

  expect pointed.size > 8
  tab.hover(css("h1"))
  tab.focus("Launch")
  while tab.count(css(".logbook :focus")) == 0 {
    tab.press("tab")
    var last = List<Text>()
    while captions(tab) != last {
      last = captions(tab)
      for moment in moments(tab) { _ = pointed.swap_remove(moment) }
      tab.press("right")
    }
  }

  expect pointed.size == 0
}

test "a reading's wind is listed with the ground's once the rocket has landed" {
  tab = open_tab("/")
  tab.set_frame_rate(4)
  open_day(tab, "Tuesday")
  ground = "Wind at the ground: 2.4 m/s to the right"
  expect winds_listed(tab) == [ground]
  set_up(tab, 600, 13, 0, 25)
  tab.click("Launch")
  wait(9s)
  expect tab.is_visible("Logged so far: 10 and 20 m") and winds_listed(tab) == [ground]
  tab.click("Skip to the landing")
  expect winds_listed(tab)
    == [ground, "Wind at 10 m: 3.4 m/s to the right", "Wind at 20 m: 3.9 m/s to the right"]
}

test "no wind is listed for a reading that was lost, or for a height between two that were kept" {
  tab = open_tab("/")
  open_day(tab, "Wednesday")
  ground = "Wind at the ground: calm"
  fly(tab, 1000, 27, 0, 40)
  expect tab.is_visible("Lost 50 and 60 m over the fence") and winds_listed(tab) == [ground]
  fly(tab, 800, 20, 0, 32)
  expect winds_listed(tab)
    == [ground, "Wind at 30 m: 2.5 m/s to the left", "Wind at 40 m: 5.5 m/s to the left"]
}

// The widest stretch of a graph's times that has no gap of 5 pixels.
fn widest_time(tab: BrowserTab, graph: Str) -> Int {
  canvas = css("{graph} canvas")
  box = tab.bounding_box(canvas)
  var widest = 0, start = 0, last = 0
  for x in 30..box.width.to_int_clamped() {
    if [9.0, 11.0, 13.0].all(up => tab.color_at(canvas, F64(x), box.height - up).a < 60) {
      continue
    }

    if x - last > 5 { start = x }
    last = x
    widest = max(widest, x + 1 - start)
  }

  widest
}

test "the empty thrust graph's times are apart, on a small laptop and a tablet" {
  set_time_limit(2m)
  (pointer, width, height) = each((Pointer.mouse, 1150, 700), (:touch, 1133, 744))
  tab = open_with(pointer, width, height)
  open_day(tab, "Friday")
  wait(100ms)

  // "0.5 s" is 33 pixels wide, and "0.1" is 21.
  expect 15 <= widest_time(tab, ".thrust") <= 35
}

// The graphs are narrowest at 1121 pixels. Each launch gives the thrust's time a different step.
test "no two of a graph's times run together, whatever was flown" {
  set_time_limit(4m)
  tab = open_with(each(Pointer.all), 1121, 700)
  for (water, strokes) in [(0, 5), (600, 20), (1000, 20), (1200, 6)] {
    fly(tab, water, strokes, 0, 40)
    wait(100ms)
    for graph in [".thrust", ".height"] {
      expect (water, graph, 7 <= widest_time(tab, graph) <= 35) == (water, graph, true)
    }
  }
}
