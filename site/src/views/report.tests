import test_tabs { BrowserTab, css, open_tab, wait }
import ../helpers { Pointer, allowance, column, fly, notebook, open_day, open_with, set_up }

with test_tabs

fn heading(tab: BrowserTab) -> Text { tab.texts(css(".report h2")).join("") }

test "the report follows a flight from its briefing to its result" {
  tab = open_tab("/")
  tab.set_frame_rate(5)
  set_up(tab, 800, 20, 0, 32)
  var said: List<Text> = [heading(tab)]
  tab.click("Launch")
  for _ in 0..15 {
    if said.last() != heading(tab) { said.push(heading(tab)) }
    wait(1s)
  }

  expect said.filter(it => it != "It's on the ground.") == [
    "Monday: Sunshine",
    "Pumping…",
    "The air drives the water out, in slow motion…",
    "Coasting…",
    "The parachute is open, and the logger is running…",
    "Drifting down, in fast forward…",
    "Brought back 30 and 40 m",
  ]
}

test "the same flight twice brings back nothing new" {
  tab = open_tab("/")
  fly(tab, 800, 20, 0, 32)
  fly(tab, 800, 20, 0, 32)
  expect heading(tab) == "Already had 30 and 40 m" and tab.is_visible("2 of 4 read")
}

test "the report says when the day can no longer be finished" {
  tab = open_tab("/")
  fly(tab, 0, 40, 0, 32)
  fly(tab, 0, 40, 0, 32)
  expect tab.count(css(".report .danger")) == 0
  fly(tab, 0, 10, 0, 32)
  expect tab.texts(css(".report .danger"))
    == ["10 strokes can't reach 40 m. Start over to finish the day."]
}

test "each height is called out as the rocket passes it" {
  tab = open_tab("/")
  tab.set_frame_rate(5)
  set_up(tab, 800, 20, 0, 32)
  tab.click("Launch")
  wait(6s)
  expect tab.count(css(".logged")) == 0
  wait(2s)
  expect tab.texts(css(".logged")) == ["Logged so far: 40 m"]
  wait(2500ms)
  expect tab.texts(css(".logged")) == ["Logged so far: 30 and 40 m"]
}

// After 1.2 s of pumping, it's down at 1.7 s and its water runs until 2.3 s.
test "a rocket that crashes while it's thrusting is said to be down at once" {
  tab = open_tab("/")
  tab.set_frame_rate(20)
  set_up(tab, 1400, 11, 35, 20)
  tab.click("Launch")
  wait(2800ms)
  expect heading(tab) == "The air drives the water out, in slow motion…"
  wait(500ms)
  expect heading(tab) == "It's on the ground."
}

test "a rocket whose path meets the ground 4 cm past the fence loses its reading" {
  tab = open_tab("/")
  open_day(tab, "Friday")
  fly(tab, 150, 23, 28, 11)
  expect heading(tab) == "Lost 10 m over the fence"
  expect tab.is_visible(
    "It landed 1 m past the right fence, and fetching it cost 10 strokes. Tilt more to the left."
  )
  expect notebook(tab) == "No readings yet" and allowance(tab) == "197 of 230 strokes left"

  fly(tab, 150, 23, 27, 11)
  expect heading(tab) == "Brought back 10 m" and notebook(tab) == "13.0 °C at 10 m"
  expect column(tab, "Landed") == ["26 m right", "25 m right"]
}

test "a landing far from its estimate is remarked on, whenever that flight is on show" {
  tab = open_tab("/")
  open_day(tab, "Wednesday")
  guess = "It was expected to land at the stand, but some of the wind was a guess."
  fly(tab, 1000, 27, 0, 40)
  first = tab.texts(css(".report li"))
  fly(tab, 1000, 27, 0, 40)
  expect first == tab.texts(css(".report li")) + [guess]
  tab.click("Watch flight 1")
  tab.click("Skip to the landing")
  expect tab.texts(css(".report li")) == first
}

test "the remark on a missed estimate takes the place of none of the three on the flight" {
  tab = open_tab("/")
  open_day(tab, "Wednesday")
  fly(tab, 1300, 40, 0, 40)
  said = tab.texts(css(".report li"))
  expect said.size == 4 and said[2] == "With less water, the same strokes would fly higher."
  expect said[3].starts_with("It was expected to land at the stand")
}

test "the longest report has the warning, three remarks on the flight and the missed estimate" {
  tab = open_tab("/")
  open_day(tab, "Wednesday")
  for (water, strokes) in [(1000, 27), (1000, 27), (0, 22), (1300, 40)] {
    fly(tab, water, strokes, 0, 40)
  }

  // The safety valve opened too, but that would be a fourth remark on the flight.
  expect heading(tab) == "Lost 60 m over the fence"
  expect tab.texts(css(".report li")) == [
    "4 strokes can't reach 60 m. Start over to finish the day.",
    "It landed 36 m past the left fence, and fetching it cost 10 strokes. Tilt more to the right.",
    "The logger ran between 69.5 m and 52.4 m.",
    "With less water, the same strokes would fly higher.",
    "It was expected to land at the stand, but some of the wind was a guess.",
  ]
  expect tab.texts(css(".report .danger")) == tab.texts(css(".report li"))[..1]
}

test "the remark on the fence gives the cost of fetching, and the others are as they were" {
  tab = open_tab("/")
  open_day(tab, "Wednesday")
  fly(tab, 1000, 27, 0, 40)
  expect tab.texts(css(".report li")) == [
    "It landed 27 m past the left fence, and fetching it cost 10 strokes. Tilt more to the right.",
    "The logger ran between 64.3 m and 46.1 m.",
    "It was expected to land at the stand, but some of the wind was a guess.",
  ]
}

test "a dud isn't fetched, and a stray flight that logged nothing is" {
  tab = open_tab("/")
  fly(tab, 0, 5, 10, 20)
  expect heading(tab) == "No lift-off" and allowance(tab) == "95 of 100 strokes left"
  fly(tab, 500, 12, 30, 30)
  expect heading(tab) == "Over the fence" and allowance(tab) == "73 of 100 strokes left"
  expect tab.is_visible(
    "It landed 8 m past the right fence, and fetching it cost 10 strokes. Tilt more to the left."
  )
}

test "the report and the logbook give what fetching really took, when few strokes were left" {
  (spare, strokes, cost) = each(
    (3, "12 + 3", ", and fetching it cost 3 strokes"),
    (1, "12 + 1", ", and fetching it cost 1 stroke"),
    (0, "12", ""),
  )
  tab = open_tab("/")
  for dud in [40, 40, 8 - spare] { fly(tab, 0, dud, 0, 30) }
  set_up(tab, 500, 12, 30, 30)
  tab.click("Launch")
  expect allowance(tab) == "{spare} of 100 strokes left"
  tab.click("Skip to the landing")
  expect allowance(tab) == "0 of 100 strokes left"
  expect tab.texts(css(".report li"))[..2] == [
    "0 strokes can't reach 40 m. Start over to finish the day.",
    "It landed 8 m past the right fence{cost}. Tilt more to the left.",
  ]
  expect column(tab, "Strokes")[3] == strokes
}

test "each day's briefing ends with the cost of fetching, and needs no scrolling at any width" {
  set_time_limit(2m)
  tab = open_with(each(Pointer.all))
  for day in ["Monday", "Tuesday", "Wednesday", "Thursday", "Friday"] {
    open_day(tab, day)
    for width in [320, 390, 701, 1120, 1121, 1201, 1279, 1280, 1920] {
      for height in [390, 650] {
        tab.resize(width, height)
        expect (day, width, height, is_briefing_whole(tab)) == (day, width, height, true)
      }
    }
  }
}

test "on a tablet, each day's briefing is all in its panel, in text of the usual size" {
  set_time_limit(2m)
  tab = open_with(:touch)
  for day in ["Monday", "Tuesday", "Wednesday", "Thursday", "Friday"] {
    open_day(tab, day)
    for (width, height) in [(1280, 800), (1180, 820), (1133, 744), (1366, 768)] {
      tab.resize(width, height)
      expect (day, width, is_briefing_whole(tab)) == (day, width, true)

      // These are the 16 pixels that touch gives the text, at 1.4 to a line.
      lines = tab.bounding_box(css(".report > :last-child")).height / 22.4
      expect lines.is_near(lines.round(), 0.01)
    }
  }
}

// The panel scrolls once its text runs into the 12 pixels of padding.
fn is_briefing_whole(tab: BrowserTab) -> Bool {
  last = css(".report > :last-child")
  (panel, text) = (tab.bounding_box(css(".report")), tab.bounding_box(last))
  (panel.y + panel.height - text.y - text.height).round() >= 12.0
    and tab.texts(last)[0]
      .ends_with("them. Fetching a rocket from over the fence costs 10 strokes.")
}
