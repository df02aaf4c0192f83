// What players have already saved. Their launches are flown again on each visit, so if a change
// makes one of these tests fail, it takes readings away from people who had earned them.
import json
import test_tabs { BrowserTab, css, open_blank_tab, role }
import ./helpers { fly, notebook, open_day, stars }
import ./rules/survey { Survey }
import ./rules/flight

// The first version of the page saved this, apart from the line breaks. Never bring it up to date.
// Tuesday was finished for three stars, started over, and then finished for one.
const saved_week: [u8] = embed "saved_week.json"

table strokes_in_saved_week(day: Day) -> Int {
  :monday    => 53
  :tuesday   => 107
  :wednesday => 44
  :thursday  => 148
  :friday    => 73
}

// From 10 m up, in degrees Celsius.
table readings_in_saved_week(day: Day) -> Str {
  :monday    => "23.4 22.5 22.0 21.7"
  :tuesday   => "14.2 14.1 14.0 13.9 13.8"
  :wednesday => "-2.1 -1.4 0.6 2.9 3.6 3.5"
  :thursday  => "17.8 17.5 17.4 18.9 21.6 22.1 22.0"
  :friday    => "13.0 12.8 12.7 12.9 13.6 15.9 18.2 18.6"
}

fn open_saved_week() -> BrowserTab {
  tab = open_blank_tab()
  tab.store(:local, "diary", saved_week.utf8_lossy())
  tab.visit("/")
  tab
}

test "a finished week's saved text still has its readings and its stars" with test_tabs {
  set_time_limit(2m)
  tab = open_saved_week()
  expect tab.is_visible("Thursday's logbook") and stars(tab) == [2, 3, 3, 1, 3]
  expect tab.is_visible("The week is done, with 12 of 15 stars.")

  var earned = List<Int>()
  for day in Day.all {
    open_day(tab, day.label)
    degrees = readings_in_saved_week(day).split(' ').list()
    listed = List.filled_by(degrees.size, i => "{degrees[i]} °C at {i + 1}0 m")
    expect notebook(tab) == listed.join(", ")
    expect tab.has_text(css(".score"), "took {strokes_in_saved_week(day)} strokes")
    earned.push(tab.count(css(".discovery .earned")))
  }

  expect earned == [2, 1, 3, 1, 3]
}

test "starting one day over and launching again leaves the rest of a saved week alone"
    with test_tabs {
  tab = open_saved_week()
  tab.click("Fly Thursday again")
  tab.click(css("dialog .danger"))
  fly(tab, 0, 7, 0, 30)

  var expected = json.decode<Diary>(saved_week)
  expected.start_over(:thursday)
  expect expected.launch(:thursday, Setup { water: 0, strokes: 7, tilt: 0, timer: 30 })
  expect tab.stored(:local, "diary") == json.encode(expected)
  expect stars(tab) == [2, 3, 3, 1, 3]
}

// How many readings come back from 540 launches with this much water, across the week.
fn readings_with(water: setup.Water) -> Int {
  var total = 0
  for day in Day.all {
    for strokes in 7..=40 by 6 {
      for tilt in [-14, 0, 14] {
        for timer in 12..=62 by 10 {
          total += Survey.after(day, [Setup { water, strokes, tilt, timer }]).readings().size
        }
      }
    }
  }

  total
}

// These were recorded, and not worked out. They notice a change that the week above gets past.
test "launches find as much as they did when they were saved" {
  expect [250, 400, 800, 1200, 1500].map(readings_with) == [241, 265, 245, 200, 226]

  // The first version flew these too high, and found 45 and 191.
  expect [100, 200].map(readings_with) == [25, 182]
}

// This launch rises through every layer of the air, so a change to any wind moves its landing.
test "the highest launch lands where it did when it was saved" {
  highest = Setup { water: 1000, strokes: 40, tilt: 5, timer: 42 }
  landings = Day.all.map(day => flight.fly(highest, day).landing().body.position.x.to_fixed(3))
  expect landings == ["47.676", "102.216", "-74.162", "23.457", "54.814"]
}

// In the first version, the second launch flew too high to read 10 m, so no score was saved.
test "a saved day that its launches now complete has its stars, and keeps them" with test_tabs {
  launches =
    `{"water":800,"strokes":20,"tilt":0,"timer":32},{"water":200,"strokes":31,"tilt":0,"timer":15}`
  tab = open_blank_tab()
  tab.store(:local, "diary", `{"entries":{"monday":{"launches":[` + launches + "]}}}")
  tab.visit("/")
  expect tab.count(css(".discovery .earned")) == 2
  expect stars(tab) == [2, 0, 0, 0, 0]
  tab.click("Fly Monday again")
  tab.click(css("dialog .danger"))
  tab.reload()
  expect notebook(tab) == "No readings yet" and stars(tab) == [2, 0, 0, 0, 0]
}

test "a player whose saved week can't be read is told so, and its text is kept" with test_tabs {
  damaged = saved_week.utf8_lossy().replace(`"strokes":36`, `"strokes":41`)
  tab = open_blank_tab()
  tab.store(:local, "diary", damaged)
  tab.visit("/")
  expect stars(tab) == [0, 0, 0, 0, 0] and tab.count(role(:alert), showing: "couldn't be read") == 1
  fly(tab, 400, 12, 0, 20)
  expect tab.stored(:local, "diary.unread") == damaged
  expect tab.count(role(:alert), showing: "couldn't be read") == 0
}
