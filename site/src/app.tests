import test_tabs { BoundingBox, css, open_tab, wait }
import ./helpers {
  Pointer, allowance, estimated, fly, is_painted, open_day, open_with, set_up, stars,
}

with test_tabs

test "the Monday in README.md runs as it's shown there" {
  tab = open_tab("/")
  set_up(tab, 800, 20, 0, 32)
  expect estimated(tab) == ["Should land 6 m right", "The wind at 10 m hasn't been read."]
  fly(tab, 800, 20, 0, 32)
  expect allowance(tab) == "80 of 100 strokes left"
  expect tab.texts(css(".report h2, .report li")) == [
    "Brought back 30 and 40 m",
    "The logger ran between 43.9 m and 26.8 m.",
    "It was expected to land 6 m right, but some of the wind was a guess.",
  ]

  set_up(tab, 600, 13, 0, 25)
  expect estimated(tab)[0] == "Should land 5 m right"
  fly(tab, 600, 13, 0, 25)
  expect tab.texts(css(".report h2")) == ["Brought back 10 and 20 m"] and stars(tab)[0] == 3
  expect tab.is_visible("Monday took 33 strokes.")
    and tab.is_visible("The air is heated from below")
}

test "each day has its own sky" {
  tab = open_tab("/")
  wait(100ms)
  sunny = tab.color_at(css(".field canvas"), 100, 200)
  open_day(tab, "Friday")
  wait(100ms)
  stormy = tab.color_at(css(".field canvas"), 100, 200)
  expect sunny.b > 230 and stormy.b < 180 and stormy.a == 255
}

test "the close-up shows the water that's poured, and the pressure rising as it's pumped" {
  tab = open_tab("/")
  bottle = css(".close-up canvas")
  box = tab.bounding_box(bottle)
  (x, y) = (box.width / 2.0 + 20.0, box.height / 2.0)
  set_up(tab, 200, 10, 0, 30)
  wait(100ms)
  expect tab.color_at(bottle, x, y).r > 120
  set_up(tab, 1500, 10, 0, 30)
  wait(100ms)
  expect tab.color_at(bottle, x, y).r == 0x1e
  expect tab.texts(css(".close-up p")) == ["1500 mL at 4.1 bar"]
  tab.click("Launch")
  wait(500ms)
  expect tab.texts(css(".close-up p")) == ["1500 mL at 2.0 bar"]
}

test "the page fits a phone, a tablet and a laptop, with the field and Launch on one screen" {
  (width, height) = each((390, 800), (820, 1100), (1280, 720))
  tab = open_tab("/")
  tab.resize(width, height)
  launch = tab.bounding_box("Launch")
  expect launch.y + launch.height <= F64(height) and tab.bounding_box(css(".field")).y >= 0.0
  fly(tab, 1300, 40, 10, 25)
  expect not tab.overflows_horizontally(css("html"))
}

// A path can go anywhere in the field's picture.
test "the close-up covers none of the field or its controls, on a screen of any width" {
  set_time_limit(2m)
  tab = open_tab("/")
  fly(tab, 800, 20, 0, 32)
  var others: List<Text> = [".field", ".sliders", ".estimate", ".allowance", ".launch"]
  if each(false, true) {
    fly(tab, 600, 13, 0, 25)
    others = [
      ".field",
      ".discovery > p:last-of-type",
      ".discovery .primary",
      ".discovery button:last-child",
    ]
  }

  for width in [320, 390, 550, 700, 701, 1120, 1121, 1280, 1920] {
    tab.resize(width, 800)
    inset = tab.bounding_box(css(".close-up"))
    expect inset.width > 80.0
    expect not tab.overflows_horizontally(css(".controls"))
    covered = others.filter(other => inset.overlaps(tab.bounding_box(css(other))))
    expect (width, covered) == (width, [])
  }
}

test "the close-up's label is clear of the rocket's nose, on a small laptop and a tablet" {
  (pointer, width, height) = each((Pointer.mouse, 1150, 700), (:touch, 1133, 744))
  tab = open_with(pointer, width, height)
  open_day(tab, "Friday")
  wait(100ms)
  expect tab.texts(css(".close-up p")) == ["400 mL at 1.5 bar"]

  picture = tab.bounding_box(css(".close-up canvas"))
  x = picture.width / 2.0 + picture.height / 16.2
  tip = List
      .filled_by(60, y => F64(y))
      .first_where(y => is_painted(tab, ".close-up canvas", x, y, 0xe5432e))
    else panic("the nose is in the picture")
  nose = BoundingBox { x: picture.x + x, y: picture.y + tip, width: 1, height: 1 }
  expect tip > 0.0 and not nose.overlaps(tab.bounding_box(css(".close-up p")))
}

// A rocket that's tilted, or under its parachute, can reach any part of the picture.
test "the close-up's label covers none of its picture, and is all in its panel" {
  set_time_limit(2m)
  tab = open_with(each(Pointer.all))
  set_up(tab, 1600, 40, -35, 30)
  for (width, height) in [(701, 320), (1120, 800), (1121, 600), (1280, 600), (1920, 1080)] {
    tab.resize(width, height)
    (panel, label) = (tab.bounding_box(css(".close-up")), tab.bounding_box(css(".close-up p")))
    picture = tab.bounding_box(css(".close-up canvas"))
    expect (width, label.overlaps(picture)) == (width, false)
    expect label.y + label.height <= panel.y + panel.height + 0.5
    expect picture.height > 130.0
  }
}

test "the sound stays off once it's been turned off" {
  tab = open_tab("/")
  expect tab.attribute("Sound", "aria-pressed") == "true"
  tab.click("Sound")
  tab.reload()
  expect tab.attribute("Sound", "aria-pressed") == "false"
}

test "nothing panics under random clicks and keys" {
  set_time_limit(2m)
  tab = open_tab("/")
  tab.set_frame_rate(2)
  fly(tab, 800, 20, 0, 32)
  tab.run_random_steps(80)
}
