// What the physics and the weather did when this was recorded. Saved launches are flown again on
// each visit, so a change that fails here takes readings away from people who had earned them.
import ./flight
import ./setup { Setup }
import ./survey { Survey }
import ./weather { Day }

// How many readings come back from 540 launches with this much water, across the week.
fn readings_with(water: setup.Water) -> Int {
  var total = 0
  for day in Day.all {
    for strokes in 7..=40 by 6 {
      for tilt in [-14, 0, 14] {
        for timer in 12..=62 by 10 {
          total += Survey.after(day, [Setup { water, strokes, tilt, timer }]).readings().size
        }
      }
    }
  }

  total
}

// These were recorded, and not worked out. They notice what saved_week.json gets past.
test "launches find as much as they did when this was recorded" {
  expect [250, 400, 800, 1200, 1500].map(readings_with) == [238, 269, 245, 199, 226]
  expect [100, 200].map(readings_with) == [25, 182]
}

// This launch rises through every layer of the air, so a change to any wind moves its landing.
test "the highest launch lands where it did when this was recorded" {
  highest = Setup { water: 1000, strokes: 40, tilt: 5, timer: 42 }
  landings = Day.all.map(day => flight.fly(highest, day).landing_x().to_fixed(3))
  expect landings == ["47.501", "101.818", "-73.677", "23.056", "55.160"]
}
